// Says what a line should be, for the claims on the code. Nothing here runs. A line is described
// as a list of pieces, so that a claim can tell a separator from a comma inside a value.

part proofs/rules

import unicode
import ./grammar { char_at }
import ./parts { Content, Fallback, Group, Part }
import ./wording { Wording }

pub type Piece =
  | value(Text)
  | plain(Wording)
  | label_before(Wording)
  | label_after(Wording)
  | separator(Text)
  | opening(Text)
  | closing(Text)

pub spec fn text_of(pieces: [Piece]) -> [u8] { pieces.flat_map(piece => bytes_of(piece)) }

pub spec fn bytes_of(piece: Piece) -> [u8] {
  match piece {
    :plain(wording) | :label_before(wording) | :label_after(wording) => wording.text.bytes
    :value(text) | :separator(text) | :opening(text) | :closing(text) => text.bytes
  }
}

// The text of these pieces, without the doubled stops.
pub spec fn finished_text(pieces: [Piece]) -> [u8] {
  kept(text_of(pieces), lone_stops_of(pieces), 0, text_of(pieces).size)
}

// The bytes from `start` to `end` that aren't doubled stops.
pub spec fn kept(line: [u8], lone_stops: [Bool], start: Int, end: Int) -> [u8] {
  if not (0 <= start < end <= line.size) { return [] }
  before = kept(line, lone_stops, start, end - 1)
  if is_doubled(line, lone_stops, end - 1) { before } else { before + [line[end - 1]] }
}

pub spec fn is_doubled(line: [u8], lone_stops: [Bool], at: Int) -> Bool {
  lone_stops.get(at) == true and has_ending_at(line, at - 1) and not has_word_at(line, at + 1)
}

pub spec fn has_ending_at(line: [u8], at: Int) -> Bool { line.get(at) is some('.' | '?' | '!') }

pub spec fn has_word_at(line: [u8], at: Int) -> Bool {
  char_at(line, at) is some(c) and (unicode.is_letter(c) or unicode.is_digit(c))
}

// For each byte, whether it's a full stop that the template has, and that isn't in an ellipsis.
pub spec fn lone_stops_of(pieces: [Piece]) -> [Bool] {
  pieces.flat_map(piece => lone_stops_of_piece(piece))
}

pub spec fn lone_stops_of_piece(piece: Piece) -> [Bool] {
  match piece {
    :plain(wording) | :label_before(wording) | :label_after(wording) =>
      lone_stops_in(wording.text, wording.seams)
    :separator(text) => lone_stops_in(text, [])
    :value(text) | :opening(text) | :closing(text) => no_stops(text)
  }
}

pub spec fn lone_stops_in(text: [u8], seams: [Size]) -> [Bool] {
  range_list(0, text.size).map(at => is_lone_stop(text, seams, at))
}

pub spec fn is_lone_stop(text: [u8], seams: [Size], at: Int) -> Bool {
  text.get(at) == '.'
    and (text.get(at - 1) != '.' or any seam in seams { seam == at })
    and (text.get(at + 1) != '.' or any seam in seams { seam == at + 1 })
}

pub spec fn no_stops(text: [u8]) -> [Bool] { text.map(_ => false) }

pub spec fn given(name: Text, values: Map<Text, Text>) -> Bool {
  values.get(name) is some(value) and not value.is_blank()
}

pub spec fn present(content: Content, values: Map<Text, Text>) -> Bool {
  match content {
    :plain(_) => true
    :field(field) => given(field.name, values)
    :group(group) => group.plain_fallback is not none
      or any fallback in group.fallbacks { usable(fallback, values) }
  }
}

pub spec fn usable(fallback: Fallback, values: Map<Text, Text>) -> Bool {
  needs_met(fallback.row, values) and any part in fallback.row {
    part.content is not :plain(_) and present(part.content, values)
  }
}

pub spec fn needs_met(row: [Part], values: Map<Text, Text>) -> Bool {
  every part in row {
    if part.content is :field(field) and field.is_needed { given(field.name, values) }
  }
}

// The position of the last part that's present among the first `count`, or -1 if there's none.
pub spec fn last_present(row: [Part], count: Int, values: Map<Text, Text>) -> Int {
  claim -1 <= result < max(count, 0) and result < row.size

  if not (0 < count <= row.size) { return -1 }
  if present(row[count - 1].content, values) {
    count - 1
  } else {
    last_present(row, count - 1, values)
  }
}

// Of the parts from `first` to `last`, the position of the one whose separator wins.
pub spec fn winner(row: [Part], first: Int, last: Int) -> Int {
  claim first <= result <= max(first, last)
  claim if 0 <= first and last < row.size {
    (every at in first..last + 1 { row[at].separator.strength <= row[result].separator.strength })
      and every at in first..result { row[at].separator.strength < row[result].separator.strength }
  }

  if not (0 <= first < last < row.size) { return first }
  earlier = winner(row, first, last - 1)
  if row[last].separator.strength > row[earlier].separator.strength { last } else { earlier }
}

// What's printed between the part at `at` and the last one before it that's present.
pub spec fn gap_pieces(row: [Part], at: Int, values: Map<Text, Text>) -> [Piece] {
  previous = last_present(row, at, values)
  if previous < 0 or at >= row.size { return [] }
  [:separator(row[winner(row, previous + 1, at)].separator.text)]
}

// What a whole template prints.
pub spec fn line_pieces(row: [Part], values: Map<Text, Text>) -> [Piece] {
  if needs_met(row, values) { row_pieces(row, row.size, values) } else { [] }
}

// What the first `count` parts of a row print.
pub spec fn row_pieces(row: [Part], count: Int, values: Map<Text, Text>) -> [Piece] {
  if not (0 < count <= row.size) { return [] }
  before = row_pieces(row, count - 1, values)
  if not present(row[count - 1].content, values) { return before }
  before + gap_pieces(row, count - 1, values) + part_pieces(row[count - 1], values)
}

pub spec fn part_pieces(part: Part, values: Map<Text, Text>) -> [Piece] {
  [Piece.label_before(part.label_before)]
    + content_pieces(part.content, values)
    + [Piece.label_after(part.label_after)]
}

pub spec fn content_pieces(content: Content, values: Map<Text, Text>) -> [Piece] {
  match content {
    :plain(plain) => [:plain(plain)]
    :field(field) => if values.get(field.name) is some(value) { [:value(value)] } else { [] }
    :group(group) => {
      inside = fallback_pieces(group, values)
      pair = group.brackets else return inside
      [Piece.opening(pair.opening)] + inside + [Piece.closing(pair.closing)]
    }
  }
}

pub spec fn fallback_pieces(group: Group, values: Map<Text, Text>) -> [Piece] {
  if group.fallbacks.find_where(fallback => usable(fallback, values)) is some(at) {
    return row_pieces(group.fallbacks[at].row, group.fallbacks[at].row.size, values)
  }

  if group.plain_fallback is some(plain) { [:plain(plain)] } else { [] }
}

// The name at each place where a field is written, from left to right.
pub spec fn written_names(row: [Part]) -> [Text] { row.flat_map(part => names_in(part.content)) }

pub spec fn names_in(content: Content) -> [Text] {
  match content {
    :plain(_) => []
    :field(field) => [field.name]
    :group(group) => group.fallbacks.flat_map(fallback => written_names(fallback.row))
  }
}

// The name at each place where a field is written, from left to right, leaving out the fallbacks
// that come after one that's used, and those that lack a field that they need.
pub spec fn places_in_row(row: [Part], values: Map<Text, Text>) -> [Text] {
  row.flat_map(part => places_in(part.content, values))
}

pub spec fn places_in(content: Content, values: Map<Text, Text>) -> [Text] {
  match content {
    :plain(_) => []
    :field(field) => [field.name]
    :group(group) => places_from(group, 0, values)
  }
}

pub spec fn places_from(group: Group, at: Int, values: Map<Text, Text>) -> [Text] {
  if not (0 <= at < group.fallbacks.size) { return [] }
  row = group.fallbacks[at].row
  here: [Text] = if needs_met(row, values) { places_in_row(row, values) } else { [] }
  if usable(group.fallbacks[at], values) { here } else { here + places_from(group, at + 1, values) }
}

// A field that's present is printed exactly at these places, as `values_keep_their_order` shows.
pub spec fn line_places(row: [Part], values: Map<Text, Text>) -> [Text] {
  if needs_met(row, values) { places_in_row(row, values) } else { [] }
}

// Whether the row holds, at any depth, a field that's present and isn't printed.
pub spec fn holds_back(row: [Part], printed: [Text], values: Map<Text, Text>) -> Bool {
  any name in written_names(row) { given(name, values) and not printed.has(name) }
}

// The name at each place where a needed field is missing and its row holds a value back, from left
// to right, leaving out the fallbacks that come after one that can be used.
pub spec fn lacking_in_row(row: [Part], printed: [Text], values: Map<Text, Text>) -> [Text] {
  row.flat_map(part => lacking_in(part.content, holds_back(row, printed, values), printed, values))
}

pub spec fn lacking_in(
  content: Content,
  row_holds_back: Bool,
  printed: [Text],
  values: Map<Text, Text>,
) -> [Text] {
  match content {
    :plain(_) => []
    :field(field) => if row_holds_back and field.is_needed and not given(field.name, values) {
      [field.name]
    } else {
      []
    }
    :group(group) => lacking_from(group, 0, printed, values)
  }
}

pub spec fn lacking_from(
  group: Group,
  at: Int,
  printed: [Text],
  values: Map<Text, Text>,
) -> [Text] {
  if not (0 <= at < group.fallbacks.size) { return [] }
  here = lacking_in_row(group.fallbacks[at].row, printed, values)
  if usable(group.fallbacks[at], values) { return here }
  here + lacking_from(group, at + 1, printed, values)
}

// The known names, and then each of the others where it first appears.
pub spec fn with_new_names(known: [Text], names: [Text]) -> [Text] {
  last = names.last() else return known
  earlier = with_new_names(known, names[..names.size - 1])
  if earlier.has(last) { earlier } else { earlier + [last] }
}
