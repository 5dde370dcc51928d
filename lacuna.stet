// Fills one-line templates whose fields may be empty, and drops the labels, brackets and separators
// that belonged to whatever is missing. README.md describes how a template is written.

pub module

import ./grammar
import ./line
import ./mistakes
import ./needs
import ./parser
import ./parts { Part, add_field_names }
import ./rules
import ./stops { Draft }

pub type TemplateError = mistakes.TemplateError
pub type Mistake = mistakes.Mistake

// A preview was asked to leave out a field that nothing has. It's probably misspelled, and carrying
// on would show a line that looks fine because nothing was left out of it.
pub data UnknownField { name: Text }

UnknownField is Shown {
  fn text(self) -> Text { "there's no field named {@name}" }
}

pub type Template { row: List<Part> }

// Reads a template. All of its mistakes are found here, so filling it can't fail.
pub fn parse(text: Str) -> Template fails TemplateError {
  claim if succeeds { grammar.is_template(text, result.row) }
  claim never panics except ["deep recursion"]
  claim terminates

  Template { row: parser.parse(text) }
}

// Returns the line for these values. A field is missing if it has no value, or one that's empty or
// all whitespace. Values that the template doesn't ask for are ignored. The line is empty if a
// needed field outside all groups and brackets is missing. A full stop of the template's is left
// out if it would be doubled, as in "Inc.." or "Why?.".
pub fn Template.fill(self, values: Map<Text, Text>) -> Text {
  claim result.bytes == rules.finished_text(rules.line_pieces(@row, values))
  claim every part in @row {
    if part.content is :field(field) and field.is_needed and result != "" {
      values.get(field.name) is some(value) and not value.is_blank()
    }
  }

  claim never panics except ["deep recursion"]
  claim terminates

  var draft = Draft.new()
  if line.are_needs_met(@row, values) { line.write_row(edit draft, @row, values) }
  draft.finish()
}

// Returns the needed fields that held a value back, once each, in the order of the first place
// where each did. A missing one counts if its fallback, or the template if it belongs to that, has
// a value that isn't printed anywhere. It doesn't count in a fallback after one that can be used.
pub fn Template.lacking(self, values: Map<Text, Text>) -> List<Text> {
  spec printed = rules.line_places(@row, values)
  claim result == rules.with_new_names([], rules.lacking_in_row(@row, printed, values))
  claim never panics except ["deep recursion"]
  claim terminates

  needs.lacking(@row, values)
}

// Returns the name of each field once, in the order in which they're first written.
pub fn Template.fields(self) -> List<Text> {
  claim result == rules.with_new_names([], rules.written_names(@row))
  claim never panics except ["deep recursion"]
  claim terminates

  var names = Set<Text>()
  add_field_names(edit names, @row)
  names.keys()
}

// Shows the line without these fields. Each of the others stands for itself, as in "{name}".
pub fn Template.preview(self, without: [Str] = []) -> Text fails UnknownField {
  claim if succeeds { result == @fill(leave_out(stand_ins(@fields()), without)) }
  claim succeeds == every name in without { @fields().has(name) }
  claim never panics except ["deep recursion"]
  claim terminates

  @preview_with(stand_ins(@fields()), without)
}

fn stand_ins(names: [Text]) -> Map<Text, Text> {
  claim every name: Text { result.has(name) == names.has(name) }
  claim every name, value in result { value == "\{{name}}" }

  Map.of(names, name => (name, "\{{name}}"))
}

// Shows the line that these values would give if the named fields were missing too. Each name has
// to be a field of the template or a key of the values.
pub fn Template.preview_with(self, values: Map<Text, Text>, without: [Str]) -> Text
    fails UnknownField {
  claim if succeeds { result == @fill(leave_out(values, without)) }
  claim succeeds == every name in without { values.has(name) or @fields().has(name) }
  claim never panics except ["deep recursion"]
  claim terminates

  fields = Set.of(@fields())
  if without.first_where(name => not fields.has(name) and not values.has(name)) is some(name) {
    fail UnknownField { name }
  }

  @fill(leave_out(values, without))
}

fn leave_out(values: Map<Text, Text>, names: [Str]) -> Map<Text, Text> {
  claim every name: Text {
    result.get(name) == if names.has(name) { none } else { values.get(name) }
  }

  var remaining = copy values
  for name in names { _ = remaining.swap_remove(name) }
  remaining
}
