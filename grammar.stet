// Says how a template is written, for the claims in parser.stet. Nothing here runs, and nothing is
// shared with the parser, so that a slip in one of them can't hide itself in the other.
//
// Most of these say that the bytes of `source` from `start` to `end` are a way to write something.

import ./parts { Separator }

// A field is its name in braces, without the ASCII whitespace around it.
pub spec fn is_field(source: [u8], start: Int, end: Int, name: Text) -> Bool {
  opaque

  0 <= start < end - 1 < source.size
    and source[start] == '{'
    and source[end - 1] == '}'
    and name.bytes == source[start + 1..end - 1].trim()
    and not name.is_blank()
    and every byte in name.bytes { byte is not '{' | '}' | '<' | '>' | '|' | '\\' }
}

// A separator in < > is as strong as the number of those, and prints the spaces on each side too.
pub spec fn is_angled_separator(source: [u8], start: Int, end: Int, separator: Separator) -> Bool {
  opaque

  count = separator.strength
  0 <= start and end <= source.size and count > 0 and any left in start..=end {
    any right in left..=end {
      any text: Text {
        are_spaces(source, start, left)
          and are_all('<', source, left, left + count)
          and are_characters(source, left + count, right - count, text)
          and are_all('>', source, right - count, right)
          and are_spaces(source, right, end)
          and text.size > 0
          and separator.text.bytes == source[start..left] + text.bytes + source[right..end]
      }
    }
  }
}

// Any other separator has only spaces and unescaped marks, and is printed as it's written.
pub spec fn is_bare_separator(source: [u8], start: Int, end: Int, separator: Separator) -> Bool {
  opaque

  text = separator.text
  0 <= start <= end <= source.size
    and text.bytes == source[start..end]
    and (every c in text.chars { c == ' ' or is_mark(c) })
    and separator.strength
      == if text.size == 0 { -1 } else if every c in text.chars { c == ' ' } { 0 } else { 1 }
}

pub spec fn are_characters(source: [u8], start: Int, end: Int, text: [u8]) -> Bool {
  decreases max(end - start, 0)

  (start == end and text.size == 0) or any cut in start..end {
    any c: Char {
      size = text.size - c.utf8_size()
      is_character(source, cut, end, c)
        and appears_at(text, "{c}", size)
        and are_characters(source, start, cut, text[..size])
    }
  }
}

// A character that means something in a template is only text if there's a backslash before it.
pub spec fn is_character(source: [u8], start: Int, end: Int, c: Char) -> Bool {
  opaque

  if char_at(source, start) == '\\' {
    is_just(c, source, start + 1, end) and c is not 'a'..='z' | 'A'..='Z' | '0'..='9'
  } else {
    is_just(c, source, start, end) and not needs_escape(c)
  }
}

// Whether only spaces come before the next separator in < >, the next fallback or the group's end.
pub spec fn is_end_of_stretch(source: [u8], at: Int) -> Bool {
  next = char_at(source, after_spaces(source, at)) else return true
  next is '<' | '>' | '}' | '|' or is_closing_bracket(next)
}

pub spec fn needs_escape(c: Char) -> Bool {
  c is '{' | '}' | '<' | '>' or partner_of(c) is not none or is_closing_bracket(c)
}

pub spec fn is_mark(c: Char) -> Bool { c is ',' | ';' | ':' | '/' | '-' | '–' | '—' | '·' | '•' }

pub spec fn is_closing_bracket(c: Char) -> Bool {
  c is ')' | ']' | '⟩' | '）' | '］' | '】' | '〕' | '〉' | '》' | '」' | '』'
}

pub spec fn partner_of(opener: Char) -> Char? {
  match opener {
    '(' => ')'
    '[' => ']'
    '⟨' => '⟩'
    '（' => '）'
    '［' => '］'
    '【' => '】'
    '〔' => '〕'
    '〈' => '〉'
    '《' => '》'
    '「' => '」'
    '『' => '』'
    else => none
  }
}

// An opening bracket and its own closing one, with nothing but spaces on their inner sides.
pub spec fn are_partners(opening: [u8], closing: [u8]) -> Bool {
  opaque

  any opener: Char {
    partner_of(opener) is some(closer)
      and appears_at(opening, "{opener}", 0)
      and are_spaces(opening, opener.utf8_size(), opening.size)
      and are_spaces(closing, 0, closing.size - closer.utf8_size())
      and appears_at(closing, "{closer}", closing.size - closer.utf8_size())
  }
}

pub spec fn are_spaces(source: [u8], start: Int, end: Int) -> Bool {
  are_all(' ', source, start, end)
}

pub spec fn after_spaces(source: [u8], at: Int) -> Int {
  decreases max(source.size - at, 0)
  claim if 0 <= at <= source.size { are_spaces(source, at, result) and source.get(result) != ' ' }

  if source.get(at) == ' ' { after_spaces(source, at + 1) } else { at }
}

pub spec fn are_all(byte: u8, source: [u8], start: Int, end: Int) -> Bool {
  0 <= start <= end <= source.size and every at in start..end { source[at] == byte }
}

pub spec fn is_just(c: Char, source: [u8], start: Int, end: Int) -> Bool {
  char_at(source, start) == c and end == start + c.utf8_size()
}

// Returns the character that starts at this offset, or none at the end.
pub spec fn char_at(source: [u8], at: Int) -> Char? {
  opaque

  claim if result is some(c) { 0 <= at and at + c.utf8_size() <= source.size }

  if not (0 <= at < source.size and utf8_whole(source, at)) { return none }
  Char.of(try u32.of(utf8_point(source, at)))
}
