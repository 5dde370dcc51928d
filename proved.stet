// The things that must never happen to a line. `Template.fill` is proved to print exactly the
// pieces that `row_pieces` lists, or none if the template lacks a field that it needs, and then to
// leave out the stops that `finished_text` does. These laws are about those two steps, for any
// template and any values.

part proofs/proved

import ./grammar { are_partners }
import ./parts { Content, Group, Part }
import ./rules {
  Piece, bytes_of, content_pieces, fallback_pieces, finished_text, gap_pieces, given, holds_back,
  is_doubled, kept, lacking_from, lacking_in, lacking_in_row, last_present, line_pieces,
  line_places, lone_stops_of, names_in, needs_met, nothing_doubled, part_pieces, places_from,
  places_in, places_in_row, present, row_pieces, text_of, usable, winner, with_new_names,
  written_names,
}

// No separator, label or bracket is left dangling: nothing that leads up to something is followed
// by the end of the line, or by a piece that needs something before it.
spec fn is_clean(pieces: [Piece]) -> Bool {
  pieces.size > 0
    and not looks_back(pieces[0])
    and not looks_ahead(pieces[pieces.size - 1])
    and every at in 1..pieces.size { not (looks_ahead(pieces[at - 1]) and looks_back(pieces[at])) }
}

spec fn looks_ahead(piece: Piece) -> Bool {
  piece is :separator(_) | :label_before(_) | :opening(_)
}

spec fn looks_back(piece: Piece) -> Bool { piece is :separator(_) | :label_after(_) | :closing(_) }

// A row prints nothing if none of its parts is present, and otherwise prints a clean line.
pub proof fn nothing_dangles(row: [Part], count: Int, values: Map<Text, Text>) {
  require 0 <= count <= row.size
  claim if any at in 0..count { present(row[at].content, values) } {
    last_present(row, count, values) >= 0 and is_clean(row_pieces(row, count, values))
  } else {
    last_present(row, count, values) < 0 and row_pieces(row, count, values).size == 0
  }

  if count > 0 {
    nothing_dangles(row, count - 1, values)
    if present(row[count - 1].content, values) { content_is_clean(row[count - 1].content, values) }
  }
}

spec fn has_no_blanks(pieces: [Piece]) -> Bool {
  every piece in pieces {
    match piece {
      :value(text) => not text.is_blank()
      :plain(plain) => not plain.text.is_blank()
      else => true
    }
  }
}

// What separators, labels and brackets lead up to is never blank.
pub proof fn nothing_is_blank(row: [Part], count: Int, values: Map<Text, Text>) {
  require 0 <= count <= row.size
  claim has_no_blanks(row_pieces(row, count, values))

  if count > 0 {
    nothing_is_blank(row, count - 1, values)
    if present(row[count - 1].content, values) {
      content_is_not_blank(row[count - 1].content, values)
    }
  }
}

// Returns the brackets that are still open, with the innermost last. It's none if a closing bracket
// comes when nothing is open, or isn't the partner of the innermost one.
spec fn still_open(pieces: [Piece]) -> [Text]? {
  last = pieces.last() else return some([])
  open = try still_open(pieces[..pieces.size - 1])
  match last {
    :opening(opening) => open + [opening]
    :closing(closing) => if open.size > 0 and are_partners(open[open.size - 1], closing) {
      open[..open.size - 1]
    } else {
      none
    }
    else => open
  }
}

// Each bracket is closed by one of its own kind, and the inner ones first.
pub proof fn brackets_match(row: [Part], count: Int, values: Map<Text, Text>) {
  require 0 <= count <= row.size
  claim still_open(row_pieces(row, count, values)) is some(open) and open.size == 0

  row_closes_its_own([], row, count, values)
}

// Between two present parts with only missing ones between them, exactly one separator is printed.
// It's one of those that were written there, none of which is stronger, and it's the first such.
pub proof fn strongest_wins(row: [Part], left: Int, right: Int, values: Map<Text, Text>) {
  require 0 <= left < right < row.size
  require present(row[left].content, values) and present(row[right].content, values)
  require every at in left + 1..right { not present(row[at].content, values) }

  spec chosen = winner(row, left + 1, right)
  claim left < chosen <= right
  claim every at in left + 1..=right {
    row[at].separator.strength <= row[chosen].separator.strength
  }

  claim every at in left + 1..chosen { row[at].separator.strength < row[chosen].separator.strength }
  claim row_pieces(row, right + 1, values)
    == row_pieces(row, left + 1, values)
      + [Piece.separator(row[chosen].separator.text)]
      + part_pieces(row[right], values)
}

spec fn given_values(names: [Text], values: Map<Text, Text>) -> [Text] {
  names.flat_map(name => given_value(name, values))
}

spec fn given_value(name: Text, values: Map<Text, Text>) -> [Text] {
  if values.get(name) is some(value) and not value.is_blank() { [value] } else { [] }
}

spec fn printed_values(pieces: [Piece]) -> [Text] {
  pieces.flat_map(piece => if piece is :value(value) { [value] } else { [] })
}

// The values in a line are exactly those given for these places: one for each, in the same order.
pub proof fn values_keep_their_order(row: [Part], count: Int, values: Map<Text, Text>) {
  require 0 <= count <= row.size
  claim printed_values(row_pieces(row, count, values))
    == given_values(places_in_row(row[..count], values), values)

  if count > 0 {
    values_keep_their_order(row, count - 1, values)
    content_keeps_order(row[count - 1].content, values)
  }
}

// A fallback that lacks a field that it needs might as well not have been written.
pub proof fn lacking_fallback_is_passed_over(
  group: Group,
  shorter: Group,
  at: Int,
  values: Map<Text, Text>,
) {
  require 0 <= at < group.fallbacks.size
  require any part in group.fallbacks[at].row {
    part.content is :field(field) and field.is_needed and not given(field.name, values)
  }

  require shorter.fallbacks == group.fallbacks.without(at)
  require shorter.brackets == group.brackets and shorter.plain_fallback == group.plain_fallback
  claim present(:group(group), values) == present(:group(shorter), values)
  claim content_pieces(:group(group), values) == content_pieces(:group(shorter), values)
}

// Whether each place of this field in the row is after a fallback that's used instead, or in a row
// that lacks one of the listed fields.
spec fn is_accounted_for(row: [Part], name: Text, listed: [Text], values: Map<Text, Text>) -> Bool {
  if not needs_met(row, values) {
    return not written_names(row).has(name) or any part in row {
      part.content is :field(field)
        and field.is_needed
        and not given(field.name, values)
        and listed.has(field.name)
    }
  }

  every part in row {
    match part.content {
      :plain(_) => true
      :field(field) => field.name != name
      :group(group) => is_accounted_for_from(group, 0, name, listed, values)
    }
  }
}

spec fn is_accounted_for_from(
  group: Group,
  at: Int,
  name: Text,
  listed: [Text],
  values: Map<Text, Text>,
) -> Bool {
  if not (0 <= at < group.fallbacks.size) { return true }
  is_accounted_for(group.fallbacks[at].row, name, listed, values)
    and (usable(group.fallbacks[at], values)
      or is_accounted_for_from(group, at + 1, name, listed, values))
}

// A value is never left out of the line without a reason that the caller can see. `listed` is what
// `Template.lacking` returns.
pub proof fn no_value_is_held_back_unnoticed(row: [Part], name: Text, values: Map<Text, Text>) {
  require given(name, values)

  spec printed = line_places(row, values)
  spec listed = with_new_names([], lacking_in_row(row, printed, values))
  claim printed_values(line_pieces(row, values)) == given_values(printed, values)
  claim printed.has(name) or is_accounted_for(row, name, listed, values)

  values_keep_their_order(row, row.size, values)
  every_name_is_kept(lacking_in_row(row, printed, values))
  if not printed.has(name) { row_is_accounted_for(row, name, printed, listed, values) }
}

// Whether the shorter line is the longer one, but for some full stops that came straight after a
// `.`, `?` or `!`.
spec fn lacks_only_doubled_stops(shorter: [u8], longer: [u8]) -> Bool {
  decreases longer.size

  last = longer.last() else return shorter.size == 0
  before = longer[..longer.size - 1]
  (shorter.last() == last and lacks_only_doubled_stops(shorter[..shorter.size - 1], before))
    or (last == '.'
      and before.last() is some('.' | '?' | '!')
      and lacks_only_doubled_stops(shorter, before))
}

// Nothing else is taken out and nothing is added, so a line with no doubled stop is left alone.
pub proof fn only_doubled_stops_go(pieces: [Piece]) {
  spec line = text_of(pieces)
  claim lacks_only_doubled_stops(finished_text(pieces), line)
  claim if every at in 1..line.size { line[at] != '.' or line[at - 1] is not '.' | '?' | '!' } {
    finished_text(pieces) == line
  }

  lone_stops_are_stops(pieces)
  start_lacks_only_doubled_stops(line, lone_stops_of(pieces), line.size)
  if every at in 0..line.size { not is_doubled(line, lone_stops_of(pieces), at) } {
    nothing_doubled(line, lone_stops_of(pieces), 0, line.size)
  }
}

// A value or a bracket comes through whole, between what's kept of the text on each side of it.
pub proof fn values_and_brackets_lose_nothing(pieces: [Piece], at: Int) {
  require 0 <= at < pieces.size and pieces[at] is :value(_) | :opening(_) | :closing(_)

  spec line = text_of(pieces)
  spec lone_stops = lone_stops_of(pieces)
  spec start = text_of(pieces[..at]).size
  spec end = start + bytes_of(pieces[at]).size
  claim finished_text(pieces)
    == kept(line, lone_stops, 0, start)
      + bytes_of(pieces[at])
      + kept(line, lone_stops, end, line.size)

  prove pieces == pieces[..at] + [pieces[at]] + pieces[at + 1..]
  lone_stops_are_stops(pieces[..at])
  nothing_doubled(line, lone_stops, start, end)
  kept_in_two_halves(line, lone_stops, end, line.size)
}

// However many stops go in a row, a sentence that ended with a `.`, `?` or `!` still does.
pub proof fn no_sentence_loses_its_end(pieces: [Piece], end: Int) {
  spec line = text_of(pieces)

  require 0 < end <= line.size and line[end - 1] is '.' | '?' | '!'

  claim kept(line, lone_stops_of(pieces), 0, end).last() is some('.' | '?' | '!')

  if is_doubled(line, lone_stops_of(pieces), end - 1) { no_sentence_loses_its_end(pieces, end - 1) }
}
