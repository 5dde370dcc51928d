// Fills one-line templates whose fields may be empty, and drops the labels, brackets and separators
// that belonged to whatever is missing. README.md describes how a template is written.

pub module

import ./line
import ./mistakes
import ./parser
import ./parts { Part }

pub type TemplateError = mistakes.TemplateError
pub type Mistake = mistakes.Mistake

pub type Template { row: List<Part> }

// Reads a template. All of its mistakes are found here, so filling it can't fail.
pub fn parse(text: Str) -> Template fails TemplateError { Template { row: parser.parse(text) } }

// Returns the line for these values. A field is missing if it has no value, or one that's empty or
// all whitespace. Values that the template doesn't ask for are ignored.
pub fn Template.fill(self, values: Map<Text, Text>) -> Text {
  var filled = ""
  line.write_row(edit filled, @row, values)
  filled
}
