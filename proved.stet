// The things that must never happen to a line. `Template.fill` is proved to print exactly the
// pieces that `row_pieces` lists, or none if the template lacks a field that it needs, and then to
// leave out the stops that `finished_text` does. These laws are about those two steps, for any
// template and any values.

import ./grammar { are_partners }
import ./parts { Content, Group, Part }
import ./rules {
  Piece, fallback_pieces, content_pieces, gap_pieces, given, holds_back, lacking_from, lacking_in,
  lacking_in_row, line_pieces, line_places, names_in, with_new_names, written_names, last_present,
  needs_met, part_pieces, places_from, places_in, places_in_row, present, row_pieces, usable,
  winner, bytes_of, finished_text, is_doubled, kept, lone_stops_of, nothing_doubled, text_of,
}

// No separator, label or bracket is left dangling: nothing that leads up to something is followed
// by the end of the line, or by a piece that needs something before it.
spec fn is_clean(pieces: [Piece]) -> Bool {
  pieces.size > 0
    and not looks_back(pieces[0])
    and not looks_ahead(pieces[pieces.size - 1])
    and every at in 1..pieces.size { not (looks_ahead(pieces[at - 1]) and looks_back(pieces[at])) }
}

spec fn looks_ahead(piece: Piece) -> Bool {
  piece is :separator(_) | :label_before(_) | :opening(_)
}

spec fn looks_back(piece: Piece) -> Bool { piece is :separator(_) | :label_after(_) | :closing(_) }

pub proof fn nothing_dangles(row: [Part], count: Int, values: Map<Text, Text>) {
  require 0 <= count <= row.size
  claim if any at in 0..count { present(row[at].content, values) } {
    last_present(row, count, values) >= 0 and is_clean(row_pieces(row, count, values))
  } else {
    last_present(row, count, values) < 0 and row_pieces(row, count, values).size == 0
  }

  if count > 0 {
    nothing_dangles(row, count - 1, values)
    if present(row[count - 1].content, values) { content_is_clean(row[count - 1].content, values) }
  }
}

proof fn content_is_clean(content: Content, values: Map<Text, Text>) {
  require present(content, values)
  claim is_clean(content_pieces(content, values))

  if content is :group(group)
      and group.fallbacks.find_where(fallback => usable(fallback, values)) is some(at) {
    nothing_dangles(group.fallbacks[at].row, group.fallbacks[at].row.size, values)
  }
}

// What separators, labels and brackets lead up to is never blank.
spec fn has_no_blanks(pieces: [Piece]) -> Bool {
  every piece in pieces {
    match piece {
      :value(text) => not text.is_blank()
      :plain(plain) => not plain.text.is_blank()
      else => true
    }
  }
}

pub proof fn nothing_is_blank(row: [Part], count: Int, values: Map<Text, Text>) {
  require 0 <= count <= row.size
  claim has_no_blanks(row_pieces(row, count, values))

  if count > 0 {
    nothing_is_blank(row, count - 1, values)
    if present(row[count - 1].content, values) {
      content_is_not_blank(row[count - 1].content, values)
    }
  }
}

proof fn content_is_not_blank(content: Content, values: Map<Text, Text>) {
  require present(content, values)
  claim has_no_blanks(content_pieces(content, values))

  if content is :group(group)
      and group.fallbacks.find_where(fallback => usable(fallback, values)) is some(at) {
    nothing_is_blank(group.fallbacks[at].row, group.fallbacks[at].row.size, values)
  }
}

// Returns the brackets that are still open, with the innermost last. It's none if a closing bracket
// comes when nothing is open, or isn't the partner of the innermost one.
spec fn still_open(pieces: [Piece]) -> [Text]? {
  last = pieces.last() else return some([])
  open = try still_open(pieces[..pieces.size - 1])
  match last {
    :opening(opening) => open + [opening]
    :closing(closing) => if open.size > 0 and are_partners(open[open.size - 1], closing) {
      open[..open.size - 1]
    } else {
      none
    }
    else => open
  }
}

// Each bracket is closed by one of its own kind, and the inner ones first.
pub proof fn brackets_match(row: [Part], count: Int, values: Map<Text, Text>) {
  require 0 <= count <= row.size
  claim still_open(row_pieces(row, count, values)) is some(open) and open.size == 0

  row_closes_its_own([], row, count, values)
}

proof fn row_closes_its_own(before: [Piece], row: [Part], count: Int, values: Map<Text, Text>) {
  require 0 <= count <= row.size
  claim still_open(before + row_pieces(row, count, values)) == still_open(before)

  if count > 0 {
    row_closes_its_own(before, row, count - 1, values)
    part = row[count - 1]
    earlier = before + row_pieces(row, count - 1, values)
    separated = earlier + gap_pieces(row, count - 1, values)
    labeled = separated + [Piece.label_before(part.label_before)]
    content_closes_its_own(labeled, part.content, values)
  }
}

proof fn content_closes_its_own(before: [Piece], content: Content, values: Map<Text, Text>) {
  claim still_open(before + content_pieces(content, values)) == still_open(before)

  if content is :group(group) {
    opened = if group.brackets is some(pair) {
      before + [Piece.opening(pair.opening)]
    } else {
      before
    }

    if group.fallbacks.find_where(fallback => usable(fallback, values)) is some(at) {
      row_closes_its_own(opened, group.fallbacks[at].row, group.fallbacks[at].row.size, values)
    }

    prove still_open(opened + fallback_pieces(group, values)) == still_open(opened)
  }
}

// Between two present parts with only missing ones between them, exactly one separator is printed.
// It's one of those that were written there, none of which is stronger, and it's the first such.
pub proof fn strongest_wins(row: [Part], left: Int, right: Int, values: Map<Text, Text>) {
  require 0 <= left < right < row.size
  require present(row[left].content, values) and present(row[right].content, values)
  require every at in left + 1..right { not present(row[at].content, values) }

  spec chosen = winner(row, left + 1, right)
  claim left < chosen <= right
  claim every at in left + 1..=right {
    row[at].separator.strength <= row[chosen].separator.strength
  }

  claim every at in left + 1..chosen { row[at].separator.strength < row[chosen].separator.strength }
  claim row_pieces(row, right + 1, values)
    == row_pieces(row, left + 1, values)
      + [Piece.separator(row[chosen].separator.text)]
      + part_pieces(row[right], values)
}

spec fn given_values(names: [Text], values: Map<Text, Text>) -> [Text] {
  names.flat_map(name => given_value(name, values))
}

spec fn given_value(name: Text, values: Map<Text, Text>) -> [Text] {
  if values.get(name) is some(value) and not value.is_blank() { [value] } else { [] }
}

spec fn printed_values(pieces: [Piece]) -> [Text] {
  pieces.flat_map(piece => if piece is :value(value) { [value] } else { [] })
}

// The values in a line are exactly those given for these places: one for each, in the same order.
pub proof fn values_keep_their_order(row: [Part], count: Int, values: Map<Text, Text>) {
  require 0 <= count <= row.size
  claim printed_values(row_pieces(row, count, values))
    == given_values(places_in_row(row[..count], values), values)

  if count > 0 {
    values_keep_their_order(row, count - 1, values)
    content_keeps_order(row[count - 1].content, values)
  }
}

proof fn content_keeps_order(content: Content, values: Map<Text, Text>) {
  claim given_values(places_in(content, values), values)
    == if present(content, values) { printed_values(content_pieces(content, values)) } else { [] }

  if content is :group(group) { fallbacks_keep_order(group, 0, values) }
}

proof fn fallbacks_keep_order(group: Group, at: Int, values: Map<Text, Text>) {
  require 0 <= at <= group.fallbacks.size
  require every earlier in 0..at { not usable(group.fallbacks[earlier], values) }
  claim given_values(places_from(group, at, values), values)
    == printed_values(fallback_pieces(group, values))

  if at < group.fallbacks.size {
    row = group.fallbacks[at].row
    values_keep_their_order(row, row.size, values)
    if not usable(group.fallbacks[at], values) {
      if needs_met(row, values) { plain_text_has_no_values(row, row.size, values) }
      fallbacks_keep_order(group, at + 1, values)
    }
  }
}

proof fn plain_text_has_no_values(row: [Part], count: Int, values: Map<Text, Text>) {
  require 0 <= count <= row.size
  require every part in row {
    part.content is :plain(_) or not present(part.content, values)
  }

  claim printed_values(row_pieces(row, count, values)).size == 0

  if count > 0 { plain_text_has_no_values(row, count - 1, values) }
}

// A fallback that lacks a field that it needs might as well not have been written.
pub proof fn lacking_fallback_is_passed_over(
  group: Group,
  shorter: Group,
  at: Int,
  values: Map<Text, Text>,
) {
  require 0 <= at < group.fallbacks.size
  require any part in group.fallbacks[at].row {
    part.content is :field(field) and field.is_needed and not given(field.name, values)
  }

  require shorter.fallbacks == group.fallbacks.without(at)
  require shorter.brackets == group.brackets and shorter.plain_fallback == group.plain_fallback
  claim present(:group(group), values) == present(:group(shorter), values)
  claim content_pieces(:group(group), values) == content_pieces(:group(shorter), values)
}

// Whether each place of this field in the row is after a fallback that's used instead, or in a row
// that lacks one of the listed fields.
spec fn is_accounted_for(row: [Part], name: Text, listed: [Text], values: Map<Text, Text>) -> Bool {
  if not needs_met(row, values) {
    return not written_names(row).has(name) or any part in row {
      part.content is :field(field)
        and field.is_needed
        and not given(field.name, values)
        and listed.has(field.name)
    }
  }

  every part in row {
    match part.content {
      :plain(_) => true
      :field(field) => field.name != name
      :group(group) => is_accounted_for_from(group, 0, name, listed, values)
    }
  }
}

spec fn is_accounted_for_from(
  group: Group,
  at: Int,
  name: Text,
  listed: [Text],
  values: Map<Text, Text>,
) -> Bool {
  if not (0 <= at < group.fallbacks.size) { return true }
  is_accounted_for(group.fallbacks[at].row, name, listed, values)
    and (usable(group.fallbacks[at], values)
      or is_accounted_for_from(group, at + 1, name, listed, values))
}

// A value is never left out of the line without a reason that the caller can see. `listed` is what
// `Template.lacking` returns.
pub proof fn no_value_is_held_back_unnoticed(row: [Part], name: Text, values: Map<Text, Text>) {
  require given(name, values)

  spec printed = line_places(row, values)
  spec listed = with_new_names([], lacking_in_row(row, printed, values))
  claim printed_values(line_pieces(row, values)) == given_values(printed, values)
  claim printed.has(name) or is_accounted_for(row, name, listed, values)

  values_keep_their_order(row, row.size, values)
  every_name_is_kept(lacking_in_row(row, printed, values))
  if not printed.has(name) { row_is_accounted_for(row, name, printed, listed, values) }
}

proof fn every_name_is_kept(names: [Text]) {
  claim every name in names { with_new_names([], names).has(name) }

  if names.size > 0 { every_name_is_kept(names[..names.size - 1]) }
}

proof fn row_is_accounted_for(
  row: [Part],
  name: Text,
  printed: [Text],
  listed: [Text],
  values: Map<Text, Text>,
) {
  require given(name, values) and not printed.has(name) and not line_places(row, values).has(name)
  require every lacking in lacking_in_row(row, printed, values) { listed.has(lacking) }
  claim is_accounted_for(row, name, listed, values)

  spec row_holds_back = holds_back(row, printed, values)
  prove every part in row {
    every lacking in lacking_in(part.content, row_holds_back, printed, values) {
      listed.has(lacking)
    }
  }

  if needs_met(row, values) {
    prove every part in row { not places_in(part.content, values).has(name) }
    prove every part in row {
      if part.content is :group(group) { is_accounted_for_from(group, 0, name, listed, values) }
    } by {
      if part.content is :group(group) {
        fallbacks_are_accounted_for(group, 0, name, printed, listed, values)
      }
    }
  } else if written_names(row).has(name) {
    prove row_holds_back
  }
}

proof fn fallbacks_are_accounted_for(
  group: Group,
  at: Int,
  name: Text,
  printed: [Text],
  listed: [Text],
  values: Map<Text, Text>,
) {
  require given(name, values) and not printed.has(name)
  require not places_from(group, at, values).has(name)
  require every lacking in lacking_from(group, at, printed, values) { listed.has(lacking) }
  claim is_accounted_for_from(group, at, name, listed, values)

  if 0 <= at < group.fallbacks.size {
    row_is_accounted_for(group.fallbacks[at].row, name, printed, listed, values)
    if not usable(group.fallbacks[at], values) {
      fallbacks_are_accounted_for(group, at + 1, name, printed, listed, values)
    }
  }
}

// Whether the shorter line is the longer one, but for some full stops that came straight after a
// `.`, `?` or `!`.
spec fn lacks_only_doubled_stops(shorter: [u8], longer: [u8]) -> Bool {
  decreases longer.size

  last = longer.last() else return shorter.size == 0
  before = longer[..longer.size - 1]
  (shorter.last() == last and lacks_only_doubled_stops(shorter[..shorter.size - 1], before))
    or (last == '.'
      and before.last() is some('.' | '?' | '!')
      and lacks_only_doubled_stops(shorter, before))
}

// Nothing else is taken out and nothing is added, so a line with no doubled stop is left alone.
pub proof fn only_doubled_stops_go(pieces: [Piece]) {
  spec line = text_of(pieces)
  claim lacks_only_doubled_stops(finished_text(pieces), line)
  claim if every at in 1..line.size { line[at] != '.' or line[at - 1] is not '.' | '?' | '!' } {
    finished_text(pieces) == line
  }

  lone_stops_are_stops(pieces)
  start_lacks_only_doubled_stops(line, lone_stops_of(pieces), line.size)
  if every at in 0..line.size { not is_doubled(line, lone_stops_of(pieces), at) } {
    nothing_doubled(line, lone_stops_of(pieces), 0, line.size)
  }
}

spec fn are_stops(line: [u8], lone_stops: [Bool]) -> Bool {
  lone_stops.size == line.size and every at in 0..line.size {
    if lone_stops[at] { line[at] == '.' }
  }
}

proof fn lone_stops_are_stops(pieces: [Piece]) {
  claim are_stops(text_of(pieces), lone_stops_of(pieces))

  if pieces.size > 0 { lone_stops_are_stops(pieces[..pieces.size - 1]) }
}

proof fn start_lacks_only_doubled_stops(line: [u8], lone_stops: [Bool], end: Int) {
  require are_stops(line, lone_stops) and 0 <= end <= line.size
  claim lacks_only_doubled_stops(kept(line, lone_stops, 0, end), line[..end])

  if end > 0 { start_lacks_only_doubled_stops(line, lone_stops, end - 1) }
}

// A value or a bracket comes through whole, between what's kept of the text on each side of it.
pub proof fn values_and_brackets_lose_nothing(pieces: [Piece], at: Int) {
  require 0 <= at < pieces.size and pieces[at] is :value(_) | :opening(_) | :closing(_)

  spec line = text_of(pieces)
  spec lone_stops = lone_stops_of(pieces)
  spec start = text_of(pieces[..at]).size
  spec end = start + bytes_of(pieces[at]).size
  claim finished_text(pieces)
    == kept(line, lone_stops, 0, start)
      + bytes_of(pieces[at])
      + kept(line, lone_stops, end, line.size)

  prove pieces == pieces[..at] + [pieces[at]] + pieces[at + 1..]
  lone_stops_are_stops(pieces[..at])
  nothing_doubled(line, lone_stops, start, end)
  kept_in_two_halves(line, lone_stops, end, line.size)
}

proof fn kept_in_two_halves(line: [u8], lone_stops: [Bool], cut: Int, end: Int) {
  require 0 <= cut <= end <= line.size
  claim kept(line, lone_stops, 0, end)
    == kept(line, lone_stops, 0, cut) + kept(line, lone_stops, cut, end)

  if cut < end { kept_in_two_halves(line, lone_stops, cut, end - 1) }
}

// However many stops go in a row, a sentence that ended with a `.`, `?` or `!` still does.
pub proof fn no_sentence_loses_its_end(pieces: [Piece], end: Int) {
  spec line = text_of(pieces)

  require 0 < end <= line.size and line[end - 1] is '.' | '?' | '!'

  claim kept(line, lone_stops_of(pieces), 0, end).last() is some('.' | '?' | '!')

  if is_doubled(line, lone_stops_of(pieces), end - 1) { no_sentence_loses_its_end(pieces, end - 1) }
}
