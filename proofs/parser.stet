// The lemmas that parser.stet's proofs use.

part of parser

proof fn peek_is_char_at(parser: Parser) {
  claim parser.input.peek() == char_at(parser.source, parser.input.offset())
}

proof fn ends_are_partners(
  source: [u8],
  start: Int,
  left: Int,
  right: Int,
  end: Int,
  opener: Char,
  closer: Char,
) {
  require partner_of(opener) == closer
  require char_at(source, start) == opener and are_spaces(source, start + opener.utf8_size(), left)
  require are_spaces(source, right, end - closer.utf8_size())
    and char_at(source, end - closer.utf8_size()) == closer
  claim 0 <= start <= left <= source.size
    and 0 <= right <= end <= source.size
    and are_partners(source[start..left], source[right..end])

  char_appears(source, start, opener)
  char_appears(source, end - closer.utf8_size(), closer)
  prove appears_at(source[start..left], "{opener}", 0)
  prove are_spaces(source[start..left], opener.utf8_size(), left - start)
  prove are_spaces(source[right..end], 0, end - right - closer.utf8_size())
  prove appears_at(source[right..end], "{closer}", end - right - closer.utf8_size())
}

proof fn char_appears(source: [u8], at: Int, c: Char) {
  require char_at(source, at) == c
  claim appears_at(source, "{c}", at)
}

proof fn one_more_character(source: [u8], start: Int, cut: Int, end: Int, text: [u8], c: Char) {
  require start <= cut < end
  require are_characters(source, start, cut, text) and is_character(source, cut, end, c)
  claim are_characters(source, start, end, text + "{c}")

  prove (text + "{c}")[..text.size] == text
  prove appears_at(text + "{c}", "{c}", text.size)
}

proof fn angled_separator_of(
  source: [u8],
  start: Int,
  left: Int,
  right: Int,
  end: Int,
  text: Text,
  separator: Separator,
) {
  spec count = separator.strength

  require count > 0 and left <= right and text.size > 0
  require are_spaces(source, start, left), are_spaces(source, right, end)
  require are_all('<', source, left, left + count), are_all('>', source, right - count, right)
  require are_characters(source, left + count, right - count, text)
  require separator.text.bytes == source[start..left] + text.bytes + source[right..end]

  claim is_angled_separator(source, start, end, separator)
}

proof fn one_more_stretch(
  source: [u8],
  start: Int,
  left: Int,
  right: Int,
  end: Int,
  row: [Part],
  stretch: [Part],
) {
  require start <= left < right <= end, row.size > 0, stretch.size > 0
  require is_row(source, start, left, row), is_stretch(source, right, end, stretch)
  require is_angled_separator(source, left, right, stretch[0].separator)
  claim is_row(source, start, end, row + stretch)

  prove (row + stretch)[..row.size] == row
  prove (row + stretch)[row.size..] == stretch
  prove (row + stretch)[row.size] == stretch[0]

  unfold is_row(source, start, end, row + stretch)
}

// A stretch as far as its last field or group, which has no suffix yet.
spec fn is_stretch_so_far(
  source: [u8],
  start: Int,
  label_end: Int,
  end: Int,
  separator: Separator,
  parts: [Part],
) -> Bool {
  opaque

  claim if parts.size == 0 { result == (start == end) }

  if parts.size == 0 { return start == end }
  start <= label_end <= end
    and parts[0].separator == separator
    and parts[0].content is not :fixed(_)
    and is_text(source, start, label_end, parts[0].label)
    and are_contents(source, label_end, end, parts, parts.size)
    and every at, part in parts { part.suffix == "" and (at == 0 or part.label == "") }
}

proof fn first_part(source: [u8], start: Int, label_end: Int, end: Int, parts: [Part]) {
  require start <= label_end <= end, parts.size == 1, parts[0].suffix == ""
  require is_text(source, start, label_end, parts[0].label)
  require is_content(source, label_end, end, parts[0].content)
  claim is_stretch_so_far(source, start, label_end, end, parts[0].separator, parts)

  unfold are_contents(source, label_end, end, parts, 1)
}

proof fn one_more_part(
  source: [u8],
  start: Int,
  label_end: Int,
  left: Int,
  right: Int,
  end: Int,
  separator: Separator,
  parts: [Part],
  part: Part,
) {
  require left <= right < end, parts.size > 0, part.label == "", part.suffix == ""
  require is_stretch_so_far(source, start, label_end, left, separator, parts)
  require is_bare_separator(source, left, right, part.separator)
  require is_content(source, right, end, part.content)
  claim is_stretch_so_far(source, start, label_end, end, separator, parts + [part])

  unfold is_stretch_so_far(source, start, label_end, left, separator, parts)
  same_contents(source, label_end, left, parts, parts + [part], parts.size)
  prove are_contents(source, label_end, end, parts + [part], parts.size + 1) by {
    unfold are_contents(source, label_end, end, parts + [part], parts.size + 1)
  }
}

proof fn finish_stretch(
  source: [u8],
  start: Int,
  label_end: Int,
  right: Int,
  end: Int,
  separator: Separator,
  parts: [Part],
  finished: [Part],
) {
  spec last = parts.size - 1

  require right <= end, parts.size > 0, finished.size == parts.size, char_at(source, start) != ' '
  require is_stretch_so_far(source, start, label_end, right, separator, parts)
  require finished
    == parts.with_item_at(last, Part { ..parts[last], suffix: finished[last].suffix })
  require is_text(source, right, end, finished[last].suffix)

  claim is_stretch(source, start, end, finished) and finished[0].separator == separator

  unfold is_stretch_so_far(source, start, label_end, right, separator, parts)
  same_contents(source, label_end, right, parts, finished, parts.size)
  unfold is_stretch(source, start, end, finished)
}

proof fn same_contents(
  source: [u8],
  start: Int,
  end: Int,
  parts: [Part],
  others: [Part],
  count: Int,
) {
  require 0 < count <= parts.size, count <= others.size
  require every at in 0..count {
    parts[at].content == others[at].content and parts[at].separator == others[at].separator
  }

  decreases count
  claim if are_contents(source, start, end, parts, count) {
    are_contents(source, start, end, others, count)
  }

  if count > 1 {
    prove every left in start..end {
      if are_contents(source, start, left, parts, count - 1) {
        are_contents(source, start, left, others, count - 1)
      }
    } by {
      same_contents(source, start, left, parts, others, count - 1)
    }
  }

  unfold are_contents(source, start, end, parts, count)
  unfold are_contents(source, start, end, others, count)
}

proof fn one_more_item(source: [u8], start: Int, cut: Int, end: Int, text: [u8], item: [u8]) {
  require start <= cut < end, not is_end_of_stretch(source, cut)
  require is_text(source, start, cut, text), is_text_item(source, cut, end, item)
  claim is_text(source, start, end, text + item)

  prove (text + item)[..text.size] == text
  prove (text + item)[text.size..] == item

  unfold is_text(source, start, end, text + item)
}

proof fn with_default(
  source: [u8],
  start: Int,
  cut: Int,
  end: Int,
  choices: [Choice],
  row: [Part],
  text: Text,
) {
  require start <= cut <= end, are_earlier_choices(source, start, cut, choices)
  require is_row(source, cut, end, row), is_all_fixed(row), text.bytes == joined(row)
  claim are_fallbacks(source, start, end, choices, text)

  fixed_row_is_plain(source, cut, end, row)
}

proof fn with_choice(
  source: [u8],
  start: Int,
  cut: Int,
  end: Int,
  choices: [Choice],
  choice: Choice,
) {
  require start <= cut <= end, are_earlier_choices(source, start, cut, choices)
  require is_choice(source, cut, end, choice)
  claim are_fallbacks(source, start, end, choices + [choice], none)

  prove (choices + [choice])[..choices.size] == choices

  unfold are_fallbacks(source, start, end, choices + [choice], none)
}

proof fn with_bar(source: [u8], start: Int, cut: Int, bar: Int, end: Int, choices: [Choice]) {
  require start <= cut, choices.size > 0, are_fallbacks(source, start, cut, choices, none)
  require are_spaces(source, cut, bar),
    char_at(source, bar) == '|',
    are_spaces(source, bar + 1, end)
  require char_at(source, end) != ' '
  claim are_earlier_choices(source, start, end, choices)

  prove is_bar(source, cut, end)

  unfold are_earlier_choices(source, start, end, choices)
}

proof fn group_of(source: [u8], start: Int, left: Int, right: Int, end: Int, group: Group) {
  require start < left <= right < end, are_ends(source, start, left, right, end, group.brackets)
  require are_fallbacks(source, left, right, group.choices, group.default)
  claim is_group(source, start, end, group)
}

spec fn joined(row: [Part]) -> [u8] {
  row.flat_map(part => part.separator.text.bytes + words_of(part))
}

spec fn words_of(part: Part) -> [u8] {
  if part.content is :fixed(words) { words.bytes } else { [] }
}

proof fn fixed_row_is_plain(source: [u8], start: Int, end: Int, row: [Part]) {
  require is_row(source, start, end, row), is_all_fixed(row)
  decreases row.size
  claim is_plain_row(source, start, end, joined(row))

  prove every at in 1..row.size {
    every left in start..end {
      every right in left..=end {
        if is_row(source, start, left, row[..at])
            and is_angled_separator(source, left, right, row[at].separator)
            and is_stretch(source, right, end, row[at..]) {
          is_plain_row(source, start, end, joined(row))
        }
      }
    }
  } by {
    fixed_row_is_plain(source, start, left, row[..at])
    unfold is_stretch(source, right, end, row[at..])
    prove at == row.size - 1
    prove joined(row) == joined(row[..at]) + row[at].separator.text.bytes + words_of(row[at])
    more_plain_text(
      source,
      start,
      left,
      right,
      end,
      joined(row[..at]),
      row[at].separator,
      words_of(row[at]),
    )
  }

  unfold is_row(source, start, end, row)
  unfold is_stretch(source, start, end, row)
  prove if row.size == 1 {
    joined(row) == words_of(row[0]) and is_text(source, start, end, joined(row))
  }

  unfold is_plain_row(source, start, end, joined(row))
}

proof fn more_plain_text(
  source: [u8],
  start: Int,
  left: Int,
  right: Int,
  end: Int,
  text: [u8],
  separator: Separator,
  more: [u8],
) {
  require start <= left <= right <= end, left < end
  require is_plain_row(source, start, left, text), is_text(source, right, end, more)
  require is_angled_separator(source, left, right, separator)

  spec all = text + separator.text.bytes + more
  claim is_plain_row(source, start, end, all)

  after = text.size + separator.text.size
  prove all[..text.size] == text
    and all[text.size..after] == separator.text.bytes
    and all[after..] == more
  prove prints_separator(source, left, right, all[text.size..after])
  unfold is_plain_row(source, start, end, all)
}

proof fn group_is_aside(
  source: [u8],
  start: Int,
  end: Int,
  group: Group,
  pair: Brackets,
  inside: Text,
) {
  require is_group(source, start, end, group), group.choices.size == 0
  require group.brackets == pair, group.default == inside

  spec text = pair.opening.bytes + inside.bytes + pair.closing.bytes
  claim is_aside(source, start, end, text)

  after = text.size - pair.closing.size
  prove text[..pair.opening.size] == pair.opening.bytes and text[after..] == pair.closing.bytes
  prove text[pair.opening.size..after] == inside.bytes
  prove every left in start + 1..end {
    every right in left..end {
      if are_ends(source, start, left, right, end, group.brackets)
          and are_fallbacks(source, left, right, group.choices, group.default) {
        is_aside(source, start, end, text)
      }
    }
  } by {
    unfold are_ends(source, start, left, right, end, group.brackets)
    prove is_plain_row(source, left, right, inside)
    unfold is_aside(source, start, end, text)
  }

  unfold is_group(source, start, end, group)
}
