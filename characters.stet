// The kinds of character that mean something in a template.

import unicode
import ./grammar { after_whitespace, ends_visibly, has_whitespace_at, is_trimmed }

// These separate two fields without being put in < >.
const marks = [',', ';', ':', '/', '-', '–', '—', '·', '•']

// Quotation marks aren't here, since the same one opens in some languages and closes in others.
const bracket_pairs = [
  ('(', ')'),
  ('[', ']'),
  ('⟨', '⟩'),
  ('（', '）'),
  ('［', '］'),
  ('【', '】'),
  ('〔', '〕'),
  ('〈', '〉'),
  ('《', '》'),
  ('「', '」'),
  ('『', '』'),
]

pub fn is_mark(c: Char) -> Bool {
  claim result == grammar.is_mark(c)

  marks.has(c)
}

// Returns the closing bracket if this is an opening one.
pub fn closer_of(c: Char) -> Char? {
  claim result == grammar.partner_of(c)

  bracket_pairs.first_where(pair => pair.0 == c)?.1
}

pub fn is_closer(c: Char) -> Bool {
  claim result == grammar.is_closing_bracket(c)

  bracket_pairs.any(pair => pair.1 == c)
}

pub fn is_bracket(c: Char) -> Bool { closer_of(c) is not none or is_closer(c) }

pub fn is_line_break(c: Char) -> Bool { Int(c) is 0x0a..=0x0d | 0x85 | 0x2028 | 0x2029 }

// Only punctuation and spaces can be escaped, or \n and C:\Users would silently lose a backslash.
pub fn can_be_escaped(c: Char) -> Bool { unicode.is_punctuation_or_symbol(c) or is_whitespace(c) }

// A tab or a no-break space is printed like any other text, but it looks like a space. So it goes
// with a separator in < >, is trimmed from a name, and mustn't hide a mark.
pub fn is_whitespace(c: Char) -> Bool {
  claim result == is_blank_char(Int(c))

  // This is asked of nearly every character, and most are settled without making a text.
  c == ' ' or (c is not '!'..='~' and "{c}".is_blank())
}

// Returns the character that starts at this offset, or none at the end.
pub fn char_at(text: Str, at: Size) -> Char? {
  proved require text.is_boundary(at)
  claim result == grammar.char_at(text, at)
  claim if result is some(c) { text.is_boundary(at + c.utf8_size()) } else { at == text.size }

  var rest = text[at..]
  rest.next_char()
}

// Returns the offset of the next character that isn't whitespace, or of the end.
pub inline fn next_visible(text: Str, start: Size) -> Size {
  proved require text.is_boundary(start)
  claim result == after_whitespace(text, start) and not has_whitespace_at(text, result)
  claim start <= result and text.is_boundary(result)

  var at = start
  while char_at(text, at) is some(c) and is_whitespace(c) {
    invariant after_whitespace(text, at) == after_whitespace(text, start)
    decreases text.size - at

    at += c.utf8_size()
  }

  at
}

// Str.trim would leave a no-break space, and unicode.trim a zero-width one.
pub fn trim_whitespace(text: Str) -> Str {
  claim is_trimmed(text, result)

  start = next_visible(text, 0)
  var end = start, at = start
  while char_at(text, at) is some(c) {
    invariant after_whitespace(text, end) == at and not has_whitespace_at(text, at)
    invariant if start == end { end == at } else { ends_visibly(text, end) }
    decreases text.size - at

    end = at + c.utf8_size()
    at = next_visible(text, end)
  }

  text[start..end]
}

// The text has lost its backslashes, so escaped marks count too.
pub fn has_only_marks_and_whitespace(text: Str) -> Bool {
  claim result == grammar.are_marks_and_whitespace(text)

  text.chars.all(c => is_mark(c) or is_whitespace(c))
}
