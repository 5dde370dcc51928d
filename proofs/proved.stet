// Lemmas for the laws in proved.stet.

part of proved

proof fn content_is_clean(content: Content, values: Map<Text, Text>) {
  require present(content, values)
  claim is_clean(content_pieces(content, values))

  if content is :group(group)
      and group.fallbacks.find_where(fallback => usable(fallback, values)) is some(at) {
    nothing_dangles(group.fallbacks[at].row, group.fallbacks[at].row.size, values)
  }
}

proof fn content_is_not_blank(content: Content, values: Map<Text, Text>) {
  require present(content, values)
  claim has_no_blanks(content_pieces(content, values))

  if content is :group(group)
      and group.fallbacks.find_where(fallback => usable(fallback, values)) is some(at) {
    nothing_is_blank(group.fallbacks[at].row, group.fallbacks[at].row.size, values)
  }
}

proof fn row_closes_its_own(before: [Piece], row: [Part], count: Int, values: Map<Text, Text>) {
  require 0 <= count <= row.size
  claim still_open(before + row_pieces(row, count, values)) == still_open(before)

  if count > 0 {
    row_closes_its_own(before, row, count - 1, values)
    part = row[count - 1]
    earlier = before + row_pieces(row, count - 1, values)
    separated = earlier + gap_pieces(row, count - 1, values)
    labeled = separated + [Piece.label_before(part.label_before)]
    content_closes_its_own(labeled, part.content, values)
  }
}

proof fn content_closes_its_own(before: [Piece], content: Content, values: Map<Text, Text>) {
  claim still_open(before + content_pieces(content, values)) == still_open(before)

  if content is :group(group) {
    opened = if group.brackets is some(pair) {
      before + [Piece.opening(pair.opening)]
    } else {
      before
    }

    if group.fallbacks.find_where(fallback => usable(fallback, values)) is some(at) {
      row_closes_its_own(opened, group.fallbacks[at].row, group.fallbacks[at].row.size, values)
    }

    prove still_open(opened + fallback_pieces(group, values)) == still_open(opened)
  }
}

proof fn content_keeps_order(content: Content, values: Map<Text, Text>) {
  claim given_values(places_in(content, values), values)
    == if present(content, values) { printed_values(content_pieces(content, values)) } else { [] }

  if content is :group(group) { fallbacks_keep_order(group, 0, values) }
}

proof fn fallbacks_keep_order(group: Group, at: Int, values: Map<Text, Text>) {
  require 0 <= at <= group.fallbacks.size
  require every earlier in 0..at { not usable(group.fallbacks[earlier], values) }
  claim given_values(places_from(group, at, values), values)
    == printed_values(fallback_pieces(group, values))

  if at < group.fallbacks.size {
    row = group.fallbacks[at].row
    values_keep_their_order(row, row.size, values)
    if not usable(group.fallbacks[at], values) {
      if needs_met(row, values) { plain_text_has_no_values(row, row.size, values) }
      fallbacks_keep_order(group, at + 1, values)
    }
  }
}

proof fn plain_text_has_no_values(row: [Part], count: Int, values: Map<Text, Text>) {
  require 0 <= count <= row.size
  require every part in row {
    part.content is :plain(_) or not present(part.content, values)
  }

  claim printed_values(row_pieces(row, count, values)).size == 0

  if count > 0 { plain_text_has_no_values(row, count - 1, values) }
}

proof fn every_name_is_kept(names: [Text]) {
  claim every name in names { with_new_names([], names).has(name) }

  if names.size > 0 { every_name_is_kept(names[..names.size - 1]) }
}

proof fn row_is_accounted_for(
  row: [Part],
  name: Text,
  printed: [Text],
  listed: [Text],
  values: Map<Text, Text>,
) {
  require given(name, values) and not printed.has(name) and not line_places(row, values).has(name)
  require every lacking in lacking_in_row(row, printed, values) { listed.has(lacking) }
  claim is_accounted_for(row, name, listed, values)

  spec row_holds_back = holds_back(row, printed, values)
  prove every part in row {
    every lacking in lacking_in(part.content, row_holds_back, printed, values) {
      listed.has(lacking)
    }
  }

  if needs_met(row, values) {
    prove every part in row { not places_in(part.content, values).has(name) }
    prove every part in row {
      if part.content is :group(group) { is_accounted_for_from(group, 0, name, listed, values) }
    } by {
      if part.content is :group(group) {
        fallbacks_are_accounted_for(group, 0, name, printed, listed, values)
      }
    }
  } else if written_names(row).has(name) {
    prove row_holds_back
  }
}

proof fn fallbacks_are_accounted_for(
  group: Group,
  at: Int,
  name: Text,
  printed: [Text],
  listed: [Text],
  values: Map<Text, Text>,
) {
  require given(name, values) and not printed.has(name)
  require not places_from(group, at, values).has(name)
  require every lacking in lacking_from(group, at, printed, values) { listed.has(lacking) }
  claim is_accounted_for_from(group, at, name, listed, values)

  if 0 <= at < group.fallbacks.size {
    row_is_accounted_for(group.fallbacks[at].row, name, printed, listed, values)
    if not usable(group.fallbacks[at], values) {
      fallbacks_are_accounted_for(group, at + 1, name, printed, listed, values)
    }
  }
}

spec fn are_stops(line: [u8], lone_stops: [Bool]) -> Bool {
  lone_stops.size == line.size and every at in 0..line.size {
    if lone_stops[at] { line[at] == '.' }
  }
}

proof fn lone_stops_are_stops(pieces: [Piece]) {
  claim are_stops(text_of(pieces), lone_stops_of(pieces))

  if pieces.size > 0 { lone_stops_are_stops(pieces[..pieces.size - 1]) }
}

proof fn start_lacks_only_doubled_stops(line: [u8], lone_stops: [Bool], end: Int) {
  require are_stops(line, lone_stops) and 0 <= end <= line.size
  claim lacks_only_doubled_stops(kept(line, lone_stops, 0, end), line[..end])

  if end > 0 { start_lacks_only_doubled_stops(line, lone_stops, end - 1) }
}

proof fn kept_in_two_halves(line: [u8], lone_stops: [Bool], cut: Int, end: Int) {
  require 0 <= cut <= end <= line.size
  claim kept(line, lone_stops, 0, end)
    == kept(line, lone_stops, 0, cut) + kept(line, lone_stops, cut, end)

  if cut < end { kept_in_two_halves(line, lone_stops, cut, end - 1) }
}
