// Says how a template is written, for the claims in parser.stet. Nothing here runs. It calls none
// of the parser's helpers, so that a slip in one can't change both.
//
// Most of these say that the bytes of `source` from `start` to `end` are a way to write something.
// The second number in a `decreases` orders the rules that may be about the very same bytes.

part proofs/grammar

import unicode
import ./parts { Brackets, Content, Fallback, Field, Group, Part, Separator }
import ./rules { usable }
import ./wording { Wording }

// Whether there's another part before and after something, in the same brackets and fallbacks.
pub spec data Neighbors { before: Bool, after: Bool }

pub spec fn alone() -> Neighbors { Neighbors { before: false, after: false } }

pub spec fn Neighbors.and_before(self) -> Neighbors { Neighbors { ..self, before: true } }

pub spec fn Neighbors.and_after(self) -> Neighbors { Neighbors { ..self, after: true } }

// Every byte of a template is accounted for, in order. One that's blank has no parts.
pub spec fn is_template(source: [u8], row: [Part]) -> Bool {
  any start in 0..=source.size {
    any end in start..=source.size {
      are_spaces(source, 0, start)
        and are_spaces(source, end, source.size)
        and is_row_or_blank(source, start, end, row, alone())
    }
  }
}

pub spec fn is_row_or_blank(
  source: [u8],
  start: Int,
  end: Int,
  row: [Part],
  around: Neighbors,
) -> Bool {
  if row.size == 0 { is_blank(source, start, end) } else { is_row(source, start, end, row, around) }
}

pub spec fn is_blank(source: [u8], start: Int, end: Int) -> Bool {
  any text: Text {
    is_text(source, start, end, text) and is_all_whitespace(text)
  }
}

// A row is one or more stretches, with a separator in < > between each and the next.
pub spec fn is_row(source: [u8], start: Int, end: Int, row: [Part], around: Neighbors) -> Bool {
  opaque

  decreases (max(end - start, 0), 6)

  if row.size == 0 { return false }
  if row[0].separator == Separator { text: "", strength: -1 }
      and is_stretch(source, start, end, row, around) {
    return true
  }

  any at in 1..row.size {
    any left in start..end {
      any right in left..=end {
        is_row(source, start, left, row[..at], around.and_after())
          and is_angled_separator(source, left, right, row[at].separator)
          and is_stretch(source, right, end, row[at..], around.and_before())
      }
    }
  }
}

// A stretch with nothing but text is one part of plain text. In any other, the only labels are the
// text before the first field or group, and the text after the last. Neither has an unescaped mark
// at an outer end that faces another part, even behind whitespace.
pub spec fn is_stretch(
  source: [u8],
  start: Int,
  end: Int,
  parts: [Part],
  around: Neighbors,
) -> Bool {
  opaque

  decreases (max(end - start, 0), 5)

  if parts.size == 0 or char_at(source, start) == ' ' { return false }
  (first, last) = (parts[0], parts[parts.size - 1])
  if first.content is :plain(plain) {
    return parts.size == 1
      and first.label_before.text == ""
      and first.label_after.text == ""
      and is_plain_part(source, start, end, plain.text, around)
  }

  (every at in 1..parts.size {
    parts[at - 1].label_after.text == "" and parts[at].label_before.text == ""
  })
    and any left in start..=end {
      any right in left..=end {
        is_text(source, start, left, first.label_before.text)
          and are_contents(source, left, right, parts, parts.size, around)
          and is_text(source, right, end, last.label_after.text)
          and not (around.before and starts_with_mark(source, start))
          and (not around.after or ends_without_mark(source, right, end, last.label_after.text))
      }
    }
}

// The fields and groups of the first `count` parts, with bare separators between them.
pub spec fn are_contents(
  source: [u8],
  start: Int,
  end: Int,
  parts: [Part],
  count: Int,
  around: Neighbors,
) -> Bool {
  opaque

  decreases (max(end - start, 0), 3)

  if not (0 < count <= parts.size) { return false }
  last = parts[count - 1]
  if count == 1 { return is_content(source, start, end, last.content, around) }

  any left in start..end {
    any right in left..end {
      are_contents(source, start, left, parts, count - 1, around.and_after())
        and is_bare_separator(source, left, right, last.separator)
        and is_content(source, right, end, last.content, around.and_before())
    }
  }
}

// A field, or a group that has a field in it.
pub spec fn is_content(
  source: [u8],
  start: Int,
  end: Int,
  content: Content,
  around: Neighbors,
) -> Bool {
  decreases (max(end - start, 0), 2)

  match content {
    :plain(_) => false
    :field(field) => is_field(source, start, end, field)
    :group(group) => group.fallbacks.size > 0 and is_group(source, start, end, group, around)
  }
}

pub spec fn is_group(source: [u8], start: Int, end: Int, group: Group, around: Neighbors) -> Bool {
  opaque

  decreases (max(end - start, 0), 1)

  inside = if group.brackets is none { around } else { alone() }
  any left in start + 1..end {
    any right in left..end {
      are_ends(source, start, left, right, end, group.brackets)
        and are_fallbacks(source, left, right, group.fallbacks, group.plain_fallback, inside)
    }
  }
}

// What a group has before `left` and after `right`. Spaces just inside braces aren't kept.
pub spec fn are_ends(
  source: [u8],
  start: Int,
  left: Int,
  right: Int,
  end: Int,
  brackets: Brackets?,
) -> Bool {
  opaque

  if not (0 <= start <= left <= right <= end <= source.size) { return false }
  if brackets is some(pair) {
    return pair.opening.bytes == source[start..left] and pair.closing.bytes == source[right..end]
  }

  char_at(source, start) == '{'
    and are_spaces(source, start + 1, left)
    and are_spaces(source, right, end - 1)
    and char_at(source, end - 1) == '}'
}

// The fallbacks and then the plain one, if there is one, with a bar between each and the next.
pub spec fn are_fallbacks(
  source: [u8],
  start: Int,
  end: Int,
  fallbacks: [Fallback],
  plain_fallback: Wording?,
  around: Neighbors,
) -> Bool {
  opaque

  decreases (max(end - start, 0), 9)

  any cut in start..=end {
    if plain_fallback is some(plain) {
      are_earlier_fallbacks(source, start, cut, fallbacks, around)
        and is_plain_row(source, cut, end, plain.text, around)
    } else {
      fallbacks.size > 0
        and are_earlier_fallbacks(source, start, cut, fallbacks[..fallbacks.size - 1], around)
        and is_fallback(source, cut, end, fallbacks[fallbacks.size - 1], around)
    }
  }
}

// No fallbacks, or some that are followed by a bar. None is used when every field is missing, or
// what's after the bar would never get its turn.
pub spec fn are_earlier_fallbacks(
  source: [u8],
  start: Int,
  end: Int,
  fallbacks: [Fallback],
  around: Neighbors,
) -> Bool {
  opaque

  decreases (max(end - start, 0), 8)

  if fallbacks.size == 0 { return start == end }
  (every fallback in fallbacks { not usable(fallback, Map()) }) and any cut in start..end {
    are_fallbacks(source, start, cut, fallbacks, none, around) and is_bar(source, cut, end)
  }
}

pub spec fn is_bar(source: [u8], start: Int, end: Int) -> Bool {
  any at in start..end {
    are_spaces(source, start, at)
      and char_at(source, at) == '|'
      and are_spaces(source, at + 1, end)
      and char_at(source, end) != ' '
  }
}

pub spec fn is_fallback(
  source: [u8],
  start: Int,
  end: Int,
  fallback: Fallback,
  around: Neighbors,
) -> Bool {
  decreases (max(end - start, 0), 7)

  is_row(source, start, end, fallback.row, around) and not is_all_plain(fallback.row)
}

pub spec fn is_all_plain(row: [Part]) -> Bool {
  every part in row { part.content is :plain(_) }
}

// A row with no field is just text, since its separators are always printed.
pub spec fn is_plain_row(
  source: [u8],
  start: Int,
  end: Int,
  text: [u8],
  around: Neighbors,
) -> Bool {
  opaque

  decreases (max(end - start, 0), 5)

  is_plain_part(source, start, end, text, around) or any left in start..end {
    any right in left..=end {
      any before in 0..=text.size {
        any after in before..=text.size {
          is_plain_row(source, start, left, text[..before], around.and_after())
            and prints_separator(source, left, right, text[before..after])
            and is_plain_part(source, right, end, text[after..], around.and_before())
        }
      }
    }
  }
}

// Like a label, plain text has no unescaped mark at an end that faces another part, unless it has
// nothing but marks and whitespace.
pub spec fn is_plain_part(
  source: [u8],
  start: Int,
  end: Int,
  text: [u8],
  around: Neighbors,
) -> Bool {
  opaque

  decreases (max(end - start, 0), 4)

  is_text(source, start, end, text)
    and (are_marks_and_whitespace(text)
      or (not (around.before and starts_with_mark(source, start))
        and (not around.after or ends_without_mark(source, start, end, text))))
}

pub spec fn are_marks_and_whitespace(text: [u8]) -> Bool {
  opaque

  any same: Text {
    same.bytes == text and every c in same.chars { is_mark(c) or is_blank_char(Int(c)) }
  }
}

pub spec fn prints_separator(source: [u8], start: Int, end: Int, text: [u8]) -> Bool {
  any separator: Separator {
    is_angled_separator(source, start, end, separator) and separator.text.bytes == text
  }
}

// Text is any number of items. None starts at the end of a stretch, so the last isn't a bare space.
pub spec fn is_text(source: [u8], start: Int, end: Int, text: [u8]) -> Bool {
  opaque

  decreases (max(end - start, 0), 3)

  (start == end and text.size == 0) or any cut in start..end {
    any size in 0..=text.size {
      is_text(source, start, cut, text[..size])
        and not is_end_of_stretch(source, cut)
        and is_text_item(source, cut, end, text[size..])
    }
  }
}

pub spec fn starts_with_mark(source: [u8], start: Int) -> Bool {
  has_mark_at(source, after_whitespace(source, start))
}

// The last item that isn't unescaped whitespace, if there is one, isn't an unescaped mark.
pub spec fn ends_without_mark(source: [u8], start: Int, end: Int, text: [u8]) -> Bool {
  opaque

  decreases (max(end - start, 0), 3)

  start == end or any cut in start..end {
    any size in 0..=text.size {
      is_text(source, start, cut, text[..size])
        and is_text_item(source, cut, end, text[size..])
        and not has_mark_at(source, cut)
        and (not has_whitespace_at(source, cut)
          or ends_without_mark(source, start, cut, text[..size]))
    }
  }
}

pub spec fn has_mark_at(source: [u8], at: Int) -> Bool {
  char_at(source, at) is some(c) and is_mark(c)
}

pub spec fn has_whitespace_at(source: [u8], at: Int) -> Bool {
  char_at(source, at) is some(c) and is_blank_char(Int(c))
}

// Some whitespace, one character, or brackets with no field in them.
pub spec fn is_text_item(source: [u8], start: Int, end: Int, text: [u8]) -> Bool {
  opaque

  decreases (max(end - start, 0), 2)

  (is_run_of_whitespace(source, start, end) and text == source[start..end])
    or (any c: Char { is_character(source, start, end, c) and text == "{c}" })
    or is_aside(source, start, end, text)
}

// It only ends in a space if it's all spaces, so it never takes in those that end a stretch.
pub spec fn is_run_of_whitespace(source: [u8], start: Int, end: Int) -> Bool {
  0 <= start <= end <= source.size
    and after_whitespace(source, start) == after_whitespace(source, end)
    and (are_spaces(source, start, end) or source[end - 1] != ' ')
}

// Brackets with no field in them, as in "Author(s)", are still partners around something.
pub spec fn is_aside(source: [u8], start: Int, end: Int, text: [u8]) -> Bool {
  opaque

  decreases (max(end - start, 0), 1)

  0 <= start and end <= source.size and any left in start + 1..end {
    any right in left..end {
      (opening, closing) = (source[start..left], source[right..end])
      after = text.size - closing.size
      opening.size <= after
        and are_partners(opening, closing)
        and text[..opening.size] == opening
        and is_plain_row(source, left, right, text[opening.size..after], alone())
        and not is_all_whitespace(text[opening.size..after])
        and text[after..] == closing
    }
  }
}

// A field is its name in braces, without the whitespace around it. It's needed if a ! follows the
// name, which can't end in one itself.
pub spec fn is_field(source: [u8], start: Int, end: Int, field: Field) -> Bool {
  opaque

  if not (0 <= start < end - 1 < source.size) { return false }
  name = field.name.bytes
  source[start] == '{'
    and source[end - 1] == '}'
    and name.last() != '!'
    and not is_all_whitespace(name)
    and (every byte in name { byte is not '{' | '}' | '<' | '>' | '|' | '\\' })
    and any written: Text {
      is_trimmed(source[start + 1..end - 1], written)
        and field.is_needed == (written.bytes.last() == '!')
        and if field.is_needed {
          is_trimmed(written.bytes[..written.size - 1], name)
        } else {
          name == written.bytes
        }
    }
}

// Whether `inner` is what's left of the text without all the whitespace, of any kind, at its ends.
pub spec fn is_trimmed(text: [u8], inner: [u8]) -> Bool {
  start = after_whitespace(text, 0)
  end = start + inner.size
  0 <= start <= end <= text.size
    and inner == text[start..end]
    and after_whitespace(text, end) == text.size
    and (start == end or ends_visibly(text, end))
}

pub spec fn ends_visibly(text: [u8], end: Int) -> Bool {
  any at in 0..end {
    char_at(text, at) is some(c) and not is_blank_char(Int(c)) and at + c.utf8_size() == end
  }
}

// A separator in < > is as strong as the number of those, and prints the whitespace on each side
// too. It has the whole run after it, and `is_text` leaves it the whole run before.
pub spec fn is_angled_separator(source: [u8], start: Int, end: Int, separator: Separator) -> Bool {
  opaque

  count = separator.strength
  0 <= start and end <= source.size and count > 0 and any left in start..=end {
    any right in left..=end {
      any text: Text {
        after_whitespace(source, start) == left
          and are_all('<', source, left, left + count)
          and are_characters(source, left + count, right - count, text)
          and are_all('>', source, right - count, right)
          and after_whitespace(source, right) == end
          and text.size > 0
          and separator.text.bytes == source[start..left] + text.bytes + source[right..end]
      }
    }
  }
}

// Any other separator has only spaces and unescaped marks, and is printed as it's written. None of
// its marks is set apart from the part before it while touching the part after it, as a sign is.
pub spec fn is_bare_separator(source: [u8], start: Int, end: Int, separator: Separator) -> Bool {
  opaque

  text = separator.text
  0 <= start <= end <= source.size
    and text.bytes == source[start..end]
    and (every c in text.chars { c == ' ' or is_mark(c) })
    and (every at in start..end { source[at] != ' ' or source[end - 1] == ' ' })
    and separator.strength
      == if text.size == 0 { -1 } else if every c in text.chars { c == ' ' } { 0 } else { 1 }
}

pub spec fn are_characters(source: [u8], start: Int, end: Int, text: [u8]) -> Bool {
  decreases max(end - start, 0)

  (start == end and text.size == 0) or any cut in start..end {
    any c: Char {
      size = text.size - c.utf8_size()
      is_character(source, cut, end, c)
        and appears_at(text, "{c}", size)
        and are_characters(source, start, cut, text[..size])
    }
  }
}

// A character that means something in a template is only text if there's a backslash before it.
// A backslash is never dropped before anything but punctuation, a symbol or whitespace.
pub spec fn is_character(source: [u8], start: Int, end: Int, c: Char) -> Bool {
  opaque

  if char_at(source, start) == '\\' {
    is_just(c, source, start + 1, end)
      and (unicode.is_punctuation_or_symbol(c) or is_blank_char(Int(c)))
  } else {
    is_just(c, source, start, end) and not needs_escape(c)
  }
}

// Whether only whitespace comes before the next separator in < >, or only spaces before the next
// fallback or the group's end.
pub spec fn is_end_of_stretch(source: [u8], at: Int) -> Bool {
  next = char_at(source, after_spaces(source, at)) else return true
  next is '>' | '}' | '|' or is_closing_bracket(next) or starts_separator(source, at)
}

pub spec fn starts_separator(source: [u8], at: Int) -> Bool {
  char_at(source, after_whitespace(source, at)) == '<'
}

pub spec fn needs_escape(c: Char) -> Bool {
  c is '{' | '}' | '<' | '>' or partner_of(c) is not none or is_closing_bracket(c)
}

pub spec fn is_mark(c: Char) -> Bool { c is ',' | ';' | ':' | '/' | '-' | '–' | '—' | '·' | '•' }

pub spec fn is_closing_bracket(c: Char) -> Bool {
  c is ')' | ']' | '⟩' | '）' | '］' | '】' | '〕' | '〉' | '》' | '」' | '』'
}

pub spec fn partner_of(opener: Char) -> Char? {
  match opener {
    '(' => ')'
    '[' => ']'
    '⟨' => '⟩'
    '（' => '）'
    '［' => '］'
    '【' => '】'
    '〔' => '〕'
    '〈' => '〉'
    '《' => '》'
    '「' => '」'
    '『' => '』'
    else => none
  }
}

// An opening bracket and its own closing one, with nothing but spaces on their inner sides.
pub spec fn are_partners(opening: [u8], closing: [u8]) -> Bool {
  opaque

  any opener: Char {
    partner_of(opener) is some(closer)
      and appears_at(opening, "{opener}", 0)
      and are_spaces(opening, opener.utf8_size(), opening.size)
      and are_spaces(closing, 0, closing.size - closer.utf8_size())
      and appears_at(closing, "{closer}", closing.size - closer.utf8_size())
  }
}

pub spec fn is_all_whitespace(text: [u8]) -> Bool {
  every c in utf8_chars(text) { is_blank_char(c) }
}

pub spec fn are_spaces(source: [u8], start: Int, end: Int) -> Bool {
  are_all(' ', source, start, end)
}

pub spec fn after_spaces(source: [u8], at: Int) -> Int {
  decreases max(source.size - at, 0)
  claim if 0 <= at <= source.size { are_spaces(source, at, result) and source.get(result) != ' ' }

  if source.get(at) == ' ' { after_spaces(source, at + 1) } else { at }
}

pub spec fn after_whitespace(source: [u8], at: Int) -> Int {
  decreases max(source.size - at, 0)

  c = char_at(source, at) else return at
  if is_blank_char(Int(c)) { after_whitespace(source, at + c.utf8_size()) } else { at }
}

pub spec fn are_all(byte: u8, source: [u8], start: Int, end: Int) -> Bool {
  0 <= start <= end <= source.size and every at in start..end { source[at] == byte }
}

pub spec fn is_just(c: Char, source: [u8], start: Int, end: Int) -> Bool {
  char_at(source, start) == c and end == start + c.utf8_size()
}

// Returns the character that starts at this offset, or none at the end.
pub spec fn char_at(source: [u8], at: Int) -> Char? {
  opaque

  claim if result is some(c) { 0 <= at and at + c.utf8_size() <= source.size }

  if not (0 <= at < source.size and utf8_whole(source, at)) { return none }
  Char.of(try u32.of(utf8_point(source, at)))
}
