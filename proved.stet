// The things that must never happen to a line. `Template.fill` is proved to print exactly the
// pieces that `row_pieces` lists, and these laws are about those pieces, for any template and any
// values.

import ./parts { Content, Group, Part }
import ./rules {
  Piece, choice_pieces, content_pieces, last_present, part_pieces, present, row_pieces, usable,
  winner,
}

// No separator, label or bracket is left dangling: nothing that leads up to something is followed
// by the end of the line, or by a piece that needs something before it.
spec fn is_clean(pieces: [Piece]) -> Bool {
  pieces.size > 0
    and not looks_back(pieces[0])
    and not looks_ahead(pieces[pieces.size - 1])
    and every at in 1..pieces.size { not (looks_ahead(pieces[at - 1]) and looks_back(pieces[at])) }
}

spec fn looks_ahead(piece: Piece) -> Bool { piece is :separator(_) | :label(_) | :opening(_) }

spec fn looks_back(piece: Piece) -> Bool { piece is :separator(_) | :suffix(_) | :closing(_) }

pub proof fn nothing_dangles(row: [Part], count: Int, values: Map<Text, Text>) {
  require 0 <= count <= row.size
  claim if any at in 0..count { present(row[at].content, values) } {
    last_present(row, count, values) >= 0 and is_clean(row_pieces(row, count, values))
  } else {
    last_present(row, count, values) < 0 and row_pieces(row, count, values).size == 0
  }

  if count > 0 {
    nothing_dangles(row, count - 1, values)
    if present(row[count - 1].content, values) { content_is_clean(row[count - 1].content, values) }
  }
}

proof fn content_is_clean(content: Content, values: Map<Text, Text>) {
  require present(content, values)
  claim is_clean(content_pieces(content, values))

  if content is :group(group)
      and group.choices.find_where(choice => usable(choice, values)) is some(at) {
    nothing_dangles(group.choices[at].row, group.choices[at].row.size, values)
  }
}

// What separators, labels and brackets lead up to is never blank.
spec fn has_no_blanks(pieces: [Piece]) -> Bool {
  every piece in pieces {
    if piece is :value(text) | :fixed(text) { not text.is_blank() }
  }
}

pub proof fn nothing_is_blank(row: [Part], count: Int, values: Map<Text, Text>) {
  require 0 <= count <= row.size
  claim has_no_blanks(row_pieces(row, count, values))

  if count > 0 {
    nothing_is_blank(row, count - 1, values)
    if present(row[count - 1].content, values) {
      content_is_not_blank(row[count - 1].content, values)
    }
  }
}

proof fn content_is_not_blank(content: Content, values: Map<Text, Text>) {
  require present(content, values)
  claim has_no_blanks(content_pieces(content, values))

  if content is :group(group)
      and group.choices.find_where(choice => usable(choice, values)) is some(at) {
    nothing_is_blank(group.choices[at].row, group.choices[at].row.size, values)
  }
}

spec fn unclosed_brackets(pieces: [Piece]) -> Int {
  pieces.count(piece => piece is :opening(_)) - pieces.count(piece => piece is :closing(_))
}

pub proof fn brackets_keep_their_partners(row: [Part], count: Int, values: Map<Text, Text>) {
  require 0 <= count <= row.size
  claim unclosed_brackets(row_pieces(row, count, values)) == 0

  if count > 0 {
    brackets_keep_their_partners(row, count - 1, values)
    content_is_balanced(row[count - 1].content, values)
  }
}

proof fn content_is_balanced(content: Content, values: Map<Text, Text>) {
  claim unclosed_brackets(content_pieces(content, values)) == 0

  if content is :group(group)
      and group.choices.find_where(choice => usable(choice, values)) is some(at) {
    brackets_keep_their_partners(group.choices[at].row, group.choices[at].row.size, values)
  }
}

// Between two present parts with only missing ones between them, exactly one separator is printed.
// It's one of those that were written there, none of which is stronger, and it's the first such.
pub proof fn strongest_wins(row: [Part], left: Int, right: Int, values: Map<Text, Text>) {
  require 0 <= left < right < row.size
  require present(row[left].content, values) and present(row[right].content, values)
  require every at in left + 1..right { not present(row[at].content, values) }

  spec chosen = winner(row, left + 1, right)
  claim left < chosen <= right
  claim every at in left + 1..=right {
    row[at].separator.strength <= row[chosen].separator.strength
  }

  claim every at in left + 1..chosen { row[at].separator.strength < row[chosen].separator.strength }
  claim row_pieces(row, right + 1, values)
    == row_pieces(row, left + 1, values)
      + [Piece.separator(row[chosen].separator.text)]
      + part_pieces(row[right], values)
}
