// Finds the needed fields whose absence kept a value out of the line.

import ./line { Values, are_needs_met, has_value, is_unmet_need, is_usable }
import ./parts { Group, Part }

pub fn lacking(row: [Part], values: Values) -> List<Text> {
  var printed = Set<Text>(), names = Set<Text>()
  if are_needs_met(row, values) { add_printed(edit printed, row, values) }
  add_lacking(edit names, row, values, printed)
  names.keys()
}

// Adds the name of each field whose value is printed if this row is.
fn add_printed(edit names: Set<Text>, row: [Part], values: Values) {
  for part in row {
    match part.content {
      :fixed(_) => {}
      :field(field) => if has_value(field.name, values) { names.add(field.name) }
      :group(group) => add_printed_choice(edit names, group, values)
    }
  }
}

fn add_printed_choice(edit names: Set<Text>, group: Group, values: Values) {
  for choice in group.choices {
    if is_usable(choice, values) { return add_printed(edit names, choice.row, values) }
  }
}

// Adds each missing needed field whose row holds a value back, in the order written.
fn add_lacking(edit names: Set<Text>, row: [Part], values: Values, printed: Set<Text>) {
  if not holds_back(row, values, printed) { return }

  for part in row {
    match part.content {
      :fixed(_) => {}
      :field(field) => if is_unmet_need(part.content, values) { names.add(field.name) }
      :group(group) => add_lacking_in_choices(edit names, group, values, printed)
    }
  }
}

fn add_lacking_in_choices(edit names: Set<Text>, group: Group, values: Values, printed: Set<Text>) {
  for choice in group.choices {
    add_lacking(edit names, choice.row, values, printed)
    if is_usable(choice, values) { return }
  }
}

// Whether the row has a field, at any depth, that's present and isn't printed anywhere.
fn holds_back(row: [Part], values: Values, printed: Set<Text>) -> Bool {
  row.any(part => match part.content {
    :fixed(_) => false
    :field(field) => has_value(field.name, values) and not printed.has(field.name)
    :group(group) => group.choices.any(choice => holds_back(choice.row, values, printed))
  })
}
