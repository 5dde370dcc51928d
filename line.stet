// Works out which parts of a template are present, and writes them as a line.

import ./parts { Choice, Content, Group, Part, Separator }
import ./rules
import ./stops { Draft }

pub type Values = Map<Text, Text>

// Writes the parts that are present, with one separator between each and the next.
pub fn write_row(edit line: Draft, row: [Part], values: Values) {
  claim line.continues(old line, rules.row_pieces(row, row.size, values))

  var previous: Int? = none
  for at, part in row {
    invariant (previous else -1) == rules.last_present(row, at, values)
    invariant previous is none or previous != -1
    invariant line.continues(old line, rules.row_pieces(row, at, values))

    if not is_present(part.content, values) { continue }
    if previous is some(before) {
      line.add_separator(strongest_separator(row, before + 1, at).text)
    }

    line.add_wording(part.label)
    write_content(edit line, part.content, values)
    line.add_wording(part.suffix)
    previous = at
  }
}

fn write_content(edit line: Draft, content: Content, values: Values) {
  claim line.continues(old line, rules.content_pieces(content, values))

  match content {
    :fixed(words) => line.add_wording(words)
    :field(field) => if values.get(field.name) is some(value) { line.add_verbatim(value) }
    :group(group) => {
      if group.brackets is some(pair) { line.add_verbatim(pair.opening) }
      write_choice(edit line, group, values)
      if group.brackets is some(pair) { line.add_verbatim(pair.closing) }
    }
  }
}

fn write_choice(edit line: Draft, group: Group, values: Values) {
  claim line.continues(old line, rules.choice_pieces(group, values))

  for choice in group.choices {
    if is_usable(choice, values) { return write_row(edit line, choice.row, values) }
  }

  if group.default is some(words) { line.add_wording(words) }
}

fn is_present(content: Content, values: Values) -> Bool {
  claim result == rules.present(content, values)

  match content {
    :fixed(_) => true
    :field(field) => has_value(field.name, values)
    :group(group) =>
      group.default is not none or group.choices.any(choice => is_usable(choice, values))
  }
}

// Fixed text can't keep a choice alive, since it's only there for the sake of the fields.
pub fn is_usable(choice: Choice, values: Values) -> Bool {
  claim result == rules.usable(choice, values)

  choice.row.any(part => part.content is not :fixed(_) and is_present(part.content, values))
    and (not choice.has_needs or are_needs_met(choice.row, values))
}

// Only the row's own fields count, since a need reaches no further out than its group.
pub fn are_needs_met(row: [Part], values: Values) -> Bool {
  claim result == rules.needs_met(row, values)

  not row.any(part => is_unmet_need(part.content, values))
}

pub fn is_unmet_need(content: Content, values: Values) -> Bool {
  content is :field(field) and field.is_needed and not has_value(field.name, values)
}

pub fn has_value(name: Str, values: Values) -> Bool {
  values.get(name) is some(value) and not value.is_blank()
}

// Chooses among the separators that stand before the parts from `first` to `last`.
fn strongest_separator(row: [Part], first: Int, last: Int) -> read Separator {
  require 0 <= first <= last < row.size
  claim result == row[rules.winner(row, first, last)].separator

  var winner = first
  for at in first + 1..last + 1 {
    invariant winner == rules.winner(row, first, at - 1)

    if row[at].separator.strength > row[winner].separator.strength { winner = at }
  }

  row[winner].separator
}
