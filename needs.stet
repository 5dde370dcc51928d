// Finds the needed fields whose absence kept a value out of the line.

part proofs/needs

import ./line { Values, are_needs_met, has_value, is_unmet_need, is_usable }
import ./parts { Content, Group, Part }
import ./rules {
  given, lacking_from, lacking_in, lacking_in_row, line_places, names_add_in_turn, names_in,
  needs_met, places_from, places_in, places_in_row, present, usable, with_new_names, written_names,
}

// The code keeps the printed fields in a set. The claims use `line_places` instead, so that's
// passed along for them, and is never worked out.
type Places = ProofOnly<List<Text>>

spec fn agrees(printed: Set<Text>, places: [Text], values: Values) -> Bool {
  every name: Text {
    printed.has(name) == (given(name, values) and places.has(name))
  }
}

pub fn lacking(row: [Part], values: Values) -> List<Text> {
  claim result == with_new_names([], lacking_in_row(row, line_places(row, values), values))

  var printed = Set<Text>(), names = Set<Text>()
  if are_needs_met(row, values) { add_printed(edit printed, row, values) }
  add_lacking(edit names, row, values, printed, proof_only(line_places(row, values)))
  names.keys()
}

// Adds the name of each field whose value is printed if this row is.
fn add_printed(edit names: Set<Text>, row: [Part], values: Values) {
  claim every name: Text {
    names.has(name)
      == ((old names).has(name) or (given(name, values) and places_in_row(row, values).has(name)))
  }

  for at, part in row {
    invariant every name: Text {
      names.has(name)
        == ((old names).has(name)
          or (given(name, values) and places_in_row(row[..at], values).has(name)))
    }

    match part.content {
      :plain(_) => {}
      :field(field) => if has_value(field.name, values) { names.add(field.name) }
      :group(group) => add_printed_fallback(edit names, group, values)
    }
  }
}

fn add_printed_fallback(edit names: Set<Text>, group: Group, values: Values) {
  claim every name: Text {
    names.has(name)
      == ((old names).has(name)
        or (given(name, values) and places_from(group, 0, values).has(name)))
  }

  for at, fallback in group.fallbacks {
    invariant every name: Text {
      if given(name, values) {
        places_from(group, at, values).has(name) == places_from(group, 0, values).has(name)
      }
    }

    if is_usable(fallback, values) { return add_printed(edit names, fallback.row, values) }
    proof unusable_has_no_values(fallback, values)
  }
}

// Adds each missing needed field whose row holds a value back, in the order written.
fn add_lacking(
  edit names: Set<Text>,
  row: [Part],
  values: Values,
  printed: Set<Text>,
  places: Places,
) {
  proved require agrees(printed, places, values)
  claim names.keys() == with_new_names((old names).keys(), lacking_in_row(row, places, values))

  spec row_holds_back = rules.holds_back(row, places, values)
  has_lost_value = not are_needs_met(row, values) and holds_back(row, values, printed, places)
  for at, part in row {
    spec done =
      row[..at].flat_map(earlier => lacking_in(earlier.content, row_holds_back, places, values))

    invariant names.keys() == with_new_names((old names).keys(), done)

    proof names_add_in_turn(
      (old names).keys(),
      done,
      lacking_in(part.content, row_holds_back, places, values),
    )
    match part.content {
      :plain(_) => {}
      :field(field) => if has_lost_value and is_unmet_need(part.content, values) {
        names.add(field.name)
      }
      :group(group) => add_lacking_in_fallbacks(edit names, group, values, printed, places)
    }
  }
}

fn add_lacking_in_fallbacks(
  edit names: Set<Text>,
  group: Group,
  values: Values,
  printed: Set<Text>,
  places: Places,
) {
  proved require agrees(printed, places, values)
  claim names.keys() == with_new_names((old names).keys(), lacking_from(group, 0, places, values))

  for at, fallback in group.fallbacks {
    invariant with_new_names(names.keys(), lacking_from(group, at, places, values))
      == with_new_names((old names).keys(), lacking_from(group, 0, places, values))

    add_lacking(edit names, fallback.row, values, printed, places)
    if is_usable(fallback, values) { return }
  }
}

// Whether the row has a field, at any depth, that's present and isn't printed anywhere.
fn holds_back(row: [Part], values: Values, printed: Set<Text>, places: Places) -> Bool {
  proved require agrees(printed, places, values)
  claim result == rules.holds_back(row, places, values)

  for at, part in row {
    invariant not rules.holds_back(row[..at], places, values)

    match part.content {
      :plain(_) => {}
      :field(field) => if has_value(field.name, values) and not printed.has(field.name) {
        return true
      }
      :group(group) => for inner, fallback in group.fallbacks {
        invariant every earlier in 0..inner {
          not rules.holds_back(group.fallbacks[earlier].row, places, values)
        }

        if holds_back(fallback.row, values, printed, places) { return true }
      }
    }
  }

  false
}
