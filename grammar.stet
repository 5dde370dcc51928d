// Says how a template is written, for the claims in parser.stet. Nothing here runs, and nothing is
// shared with the parser, so that a slip in one of them can't hide itself in the other.

pub spec fn partner_of(opener: Char) -> Char? {
  match opener {
    '(' => ')'
    '[' => ']'
    '⟨' => '⟩'
    '（' => '）'
    '［' => '］'
    '【' => '】'
    '〔' => '〕'
    '〈' => '〉'
    '《' => '》'
    '「' => '」'
    '『' => '』'
    else => none
  }
}

// An opening bracket and its own closing one, with nothing but spaces on their inner sides.
pub spec fn are_partners(opening: [u8], closing: [u8]) -> Bool {
  opaque

  any opener: Char {
    partner_of(opener) is some(closer)
      and appears_at(opening, "{opener}", 0)
      and are_spaces(opening, opener.utf8_size(), opening.size)
      and are_spaces(closing, 0, closing.size - closer.utf8_size())
      and appears_at(closing, "{closer}", closing.size - closer.utf8_size())
  }
}

pub spec fn are_spaces(source: [u8], start: Int, end: Int) -> Bool {
  0 <= start <= end <= source.size and every at in start..end { source[at] == ' ' }
}

// Returns the character that starts at this offset, or none at the end.
pub spec fn char_at(source: [u8], at: Int) -> Char? {
  opaque

  claim if result is some(c) { 0 <= at and at + c.utf8_size() <= source.size }

  if not (0 <= at < source.size and utf8_whole(source, at)) { return none }
  Char.of(try u32.of(utf8_point(source, at)))
}
