// The lemmas that parser.stet's proofs use.

part of parser

proof fn peek_is_char_at(parser: Parser) {
  claim parser.input.peek() == char_at(parser.source, parser.input.offset())
}

proof fn ends_are_partners(
  source: [u8],
  start: Int,
  left: Int,
  right: Int,
  end: Int,
  opener: Char,
  closer: Char,
) {
  require partner_of(opener) == closer
  require char_at(source, start) == opener and are_spaces(source, start + opener.utf8_size(), left)
  require are_spaces(source, right, end - closer.utf8_size())
    and char_at(source, end - closer.utf8_size()) == closer
  claim 0 <= start <= left <= source.size
    and 0 <= right <= end <= source.size
    and are_partners(source[start..left], source[right..end])

  char_appears(source, start, opener)
  char_appears(source, end - closer.utf8_size(), closer)
  prove appears_at(source[start..left], "{opener}", 0)
  prove are_spaces(source[start..left], opener.utf8_size(), left - start)
  prove are_spaces(source[right..end], 0, end - right - closer.utf8_size())
  prove appears_at(source[right..end], "{closer}", end - right - closer.utf8_size())
}

proof fn char_appears(source: [u8], at: Int, c: Char) {
  require char_at(source, at) == c
  claim appears_at(source, "{c}", at)
}

proof fn one_more_character(source: [u8], start: Int, cut: Int, end: Int, text: [u8], c: Char) {
  require start <= cut < end
  require are_characters(source, start, cut, text) and is_character(source, cut, end, c)
  claim are_characters(source, start, end, text + "{c}")

  prove (text + "{c}")[..text.size] == text
  prove appears_at(text + "{c}", "{c}", text.size)
}

proof fn angled_separator_of(
  source: [u8],
  start: Int,
  left: Int,
  right: Int,
  end: Int,
  text: Text,
  separator: Separator,
) {
  spec count = separator.strength

  require count > 0 and left <= right and text.size > 0
  require are_spaces(source, start, left), are_spaces(source, right, end)
  require are_all('<', source, left, left + count), are_all('>', source, right - count, right)
  require are_characters(source, left + count, right - count, text)
  require separator.text.bytes == source[start..left] + text.bytes + source[right..end]

  claim is_angled_separator(source, start, end, separator)
}
