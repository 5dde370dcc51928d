// Works out which parts of a template are present, and writes them as a line.

import ./parts { Content, Fallback, Group, Part, Separator }
import ./rules
import ./stops { Draft }

pub type Values = Map<Text, Text>

// Writes the parts that are present, with one separator between each and the next.
pub fn write_row(edit line: Draft, row: [Part], values: Values) {
  claim line.continues(old line, rules.row_pieces(row, row.size, values))

  var previous: Int? = none
  for at, part in row {
    invariant (previous else -1) == rules.last_present(row, at, values)
    invariant previous is none or previous != -1
    invariant line.continues(old line, rules.row_pieces(row, at, values))

    if not is_present(part.content, values) { continue }
    if previous is some(before) {
      line.add_separator(strongest_separator(row, before + 1, at).text)
    }

    line.add_wording(part.label_before)
    write_content(edit line, part.content, values)
    line.add_wording(part.label_after)
    previous = at
  }
}

fn write_content(edit line: Draft, content: Content, values: Values) {
  claim line.continues(old line, rules.content_pieces(content, values))

  match content {
    :plain(plain) => line.add_wording(plain)
    :field(field) => if values.get(field.name) is some(value) { line.add_verbatim(value) }
    :group(group) => {
      if group.brackets is some(pair) { line.add_verbatim(pair.opening) }
      write_fallback(edit line, group, values)
      if group.brackets is some(pair) { line.add_verbatim(pair.closing) }
    }
  }
}

fn write_fallback(edit line: Draft, group: Group, values: Values) {
  claim line.continues(old line, rules.fallback_pieces(group, values))

  for fallback in group.fallbacks {
    if is_usable(fallback, values) { return write_row(edit line, fallback.row, values) }
  }

  if group.plain_fallback is some(plain) { line.add_wording(plain) }
}

fn is_present(content: Content, values: Values) -> Bool {
  claim result == rules.present(content, values)

  match content {
    :plain(_) => true
    :field(field) => has_value(field.name, values)
    :group(group) => group.plain_fallback is not none
      or group.fallbacks.any(fallback => is_usable(fallback, values))
  }
}

// Plain text can't keep a fallback alive, since it's only there for the sake of the fields.
pub fn is_usable(fallback: Fallback, values: Values) -> Bool {
  claim result == rules.usable(fallback, values)

  fallback.row.any(part => part.content is not :plain(_) and is_present(part.content, values))
    and (not fallback.has_needs or are_needs_met(fallback.row, values))
}

// Only the row's own fields count, since a need reaches no further out than its group.
pub fn are_needs_met(row: [Part], values: Values) -> Bool {
  claim result == rules.needs_met(row, values)

  not row.any(part => is_unmet_need(part.content, values))
}

pub fn is_unmet_need(content: Content, values: Values) -> Bool {
  content is :field(field) and field.is_needed and not has_value(field.name, values)
}

pub fn has_value(name: Str, values: Values) -> Bool {
  values.get(name) is some(value) and not value.is_blank()
}

// Chooses among the separators that stand before the parts from `first` to `last`.
fn strongest_separator(row: [Part], first: Int, last: Int) -> read Separator {
  require 0 <= first <= last < row.size
  claim result == row[rules.winner(row, first, last)].separator

  var winner = first
  for at in first + 1..last + 1 {
    invariant winner == rules.winner(row, first, at - 1)

    if row[at].separator.strength > row[winner].separator.strength { winner = at }
  }

  row[winner].separator
}
