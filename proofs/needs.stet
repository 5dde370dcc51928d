// Lemmas for the claims in needs.stet.

part of needs

// A fallback that's passed over with its needs met has no value to print.
proof fn unusable_has_no_values(fallback: parts.Fallback, values: Values) {
  require not usable(fallback, values)
  claim if needs_met(fallback.row, values) {
    every name in places_in_row(fallback.row, values) { not given(name, values) }
  }

  if needs_met(fallback.row, values) {
    prove every part in fallback.row {
      every name in places_in(part.content, values) { not given(name, values) }
    } by {
      if part.content is :group(group) { missing_group_has_no_values(group, 0, values) }
    }
  }
}

proof fn missing_group_has_no_values(group: Group, at: Int, values: Values) {
  require every fallback in group.fallbacks { not usable(fallback, values) }
  claim every name in places_from(group, at, values) { not given(name, values) }

  if 0 <= at < group.fallbacks.size {
    unusable_has_no_values(group.fallbacks[at], values)
    missing_group_has_no_values(group, at + 1, values)
  }
}
