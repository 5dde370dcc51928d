// Works out which parts of a template are present, and writes them as a line.

import ./parts { Choice, Content, Group, Part, Separator }

pub type Values = Map<Text, Text>

// Writes the parts that are present, with one separator between each and the next.
pub fn write_row(edit line: Text, row: [Part], values: Values) {
  var previous: Int? = none
  for at, part in row {
    if not is_present(part.content, values) { continue }
    if previous is some(before) { line.add(strongest_separator(row[before + 1..at + 1]).text) }
    line.add(part.label)
    write_content(edit line, part.content, values)
    line.add(part.suffix)
    previous = at
  }
}

fn write_content(edit line: Text, content: Content, values: Values) {
  match content {
    :fixed(text) => line.add(text)
    :field(name) => if values.get(name) is some(value) { line.add(value) }
    :group(group) => {
      if group.brackets is some(pair) { line.add(pair.opening) }
      write_choice(edit line, group, values)
      if group.brackets is some(pair) { line.add(pair.closing) }
    }
  }
}

fn write_choice(edit line: Text, group: Group, values: Values) {
  for choice in group.choices {
    if is_usable(choice, values) { return write_row(edit line, choice.row, values) }
  }

  if group.default is some(text) { line.add(text) }
}

fn is_present(content: Content, values: Values) -> Bool {
  match content {
    :fixed(_) => true
    :field(name) => values.get(name) is some(value) and not value.is_blank()
    :group(group) =>
      group.default is not none or group.choices.any(choice => is_usable(choice, values))
  }
}

// Fixed text can't keep a choice alive, since it's only there for the sake of the fields.
fn is_usable(choice: Choice, values: Values) -> Bool {
  choice.row.any(part => part.content is not :fixed(_) and is_present(part.content, values))
}

// Chooses among the separators that stand before these parts. The first one wins a tie.
fn strongest_separator(row: [Part]) -> read Separator {
  require not row.is_empty()

  var winner = 0
  for at, part in row {
    if part.separator.strength > row[winner].separator.strength { winner = at }
  }

  row[winner].separator
}
