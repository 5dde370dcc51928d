// The lemmas that parser.stet's proofs use. Most say that what has been read so far, with one more
// thing after it, still fits the grammar.

part of grammar

pub proof fn ends_are_partners(
  source: [u8],
  start: Int,
  left: Int,
  right: Int,
  end: Int,
  opener: Char,
  closer: Char,
) {
  require partner_of(opener) == closer
  require char_at(source, start) == opener and are_spaces(source, start + opener.utf8_size(), left)
  require are_spaces(source, right, end - closer.utf8_size())
    and char_at(source, end - closer.utf8_size()) == closer
  claim 0 <= start <= left <= source.size
    and 0 <= right <= end <= source.size
    and are_partners(source[start..left], source[right..end])
}

pub proof fn spaces_are_whitespace(source: [u8], start: Int, end: Int) {
  require are_spaces(source, start, end)
  decreases end - start

  claim after_whitespace(source, start) == after_whitespace(source, end)

  if start < end { spaces_are_whitespace(source, start + 1, end) }
}

proof fn one_more_character(source: [u8], start: Int, cut: Int, end: Int, text: [u8], c: Char) {
  about are_characters(source, start, cut, text), is_character(source, cut, end, c)

  require start <= cut < end
  require are_characters(source, start, cut, text) and is_character(source, cut, end, c)

  claim are_characters(source, start, end, text + "{c}")
}

proof fn angled_separator_of(
  source: [u8],
  start: Int,
  first: Int,
  last: Int,
  end: Int,
  text: Text,
  separator: Separator,
) {
  about is_angled_separator(source, start, end, separator),
    are_characters(source, first, last, text)
  spec count = separator.strength
  spec left = first - count
  spec right = last + count

  require count > 0 and left <= right and text.size > 0
  require 0 <= start <= left, right <= end <= source.size
  require after_whitespace(source, start) == left, after_whitespace(source, right) == end
  require are_all('<', source, left, left + count), are_all('>', source, right - count, right)
  require are_characters(source, first, last, text)
  require separator.text.bytes == source[start..left] + text.bytes + source[right..end]

  claim is_angled_separator(source, start, end, separator)
}

pub proof fn one_more_stretch(
  source: [u8],
  start: Int,
  left: Int,
  right: Int,
  end: Int,
  row: [Part],
  stretch: [Part],
) {
  require start <= left < right <= end, row.size > 0, stretch.size > 0
  require is_angled_separator(source, left, right, stretch[0].separator)
  claim every around: Neighbors {
    if is_row(source, start, left, row, around.and_after())
        and is_stretch(source, right, end, stretch, around.and_before()) {
      is_row(source, start, end, row + stretch, around)
    }
  }
}

// A stretch as far as its last field or group, which has no label after it yet.
pub spec fn is_stretch_so_far(
  source: [u8],
  start: Int,
  label_end: Int,
  end: Int,
  separator: Separator,
  parts: [Part],
  around: Neighbors,
) -> Bool {
  opaque

  claim if parts.size == 0 { result == (start == end) }

  if parts.size == 0 { return start == end }
  start <= label_end <= end
    and parts[0].separator == separator
    and parts[0].content is not :plain(_)
    and is_text(source, start, label_end, parts[0].label_before.text)
    and are_contents(source, label_end, end, parts, parts.size, around)
    and every at, part in parts {
      part.label_after.text == "" and (at == 0 or part.label_before.text == "")
    }
}

pub proof fn stretch_grows(
  source: [u8],
  start: Int,
  label_end: Int,
  left: Int,
  right: Int,
  end: Int,
  separator: Separator,
  parts: [Part],
  longer: [Part],
) {
  spec part = longer[parts.size]

  require label_end <= left <= right < end, parts.size > 0
  require longer.size == parts.size + 1, longer[..parts.size] == parts
  require is_bare_separator(source, left, right, part.separator)
  require part.label_before.text == "", part.label_after.text == ""

  claim every around: Neighbors {
    if is_stretch_so_far(source, start, label_end, left, separator, parts, around.and_after())
        and is_content(source, right, end, part.content, around.and_before()) {
      is_stretch_so_far(source, start, label_end, end, separator, longer, around)
    }
  }

  one_more_part(source, label_end, left, right, end, parts, longer)
}

proof fn one_more_part(
  source: [u8],
  start: Int,
  left: Int,
  right: Int,
  end: Int,
  parts: [Part],
  longer: [Part],
) {
  spec part = longer[parts.size]

  require start <= left <= right < end, parts.size > 0
  require longer.size == parts.size + 1, longer[..parts.size] == parts
  require is_bare_separator(source, left, right, part.separator)

  claim every around: Neighbors {
    if are_contents(source, start, left, parts, parts.size, around.and_after())
        and is_content(source, right, end, part.content, around.and_before()) {
      are_contents(source, start, end, longer, longer.size, around)
    }
  } by {
    same_contents(source, start, left, parts, longer, parts.size, around.and_after())
  }
}

proof fn finish_stretch(
  source: [u8],
  start: Int,
  label_end: Int,
  right: Int,
  end: Int,
  separator: Separator,
  parts: [Part],
  finished: [Part],
  around: Neighbors,
) {
  about is_stretch_so_far(source, start, label_end, right, separator, parts, around),
    is_stretch(source, start, end, finished, around)
  spec last = parts.size - 1

  require right <= end, parts.size > 0, finished.size == parts.size, char_at(source, start) != ' '
  require is_stretch_so_far(source, start, label_end, right, separator, parts, around)
  require finished
    == parts.with_item_at(last, Part { ..parts[last], label_after: finished[last].label_after })
  require not (around.before and starts_with_mark(source, start))
  require not around.after or ends_without_mark(source, right, end, finished[last].label_after.text)
  require is_text(source, right, end, finished[last].label_after.text)

  claim is_stretch(source, start, end, finished, around) and finished[0].separator == separator

  same_contents(source, label_end, right, parts, finished, parts.size, around)
}

proof fn same_contents(
  source: [u8],
  start: Int,
  end: Int,
  parts: [Part],
  others: [Part],
  count: Int,
  around: Neighbors,
) {
  require 0 < count <= parts.size, count <= others.size
  require every at in 0..count {
    parts[at].content == others[at].content and parts[at].separator == others[at].separator
  }

  decreases count
  claim if are_contents(source, start, end, parts, count, around) {
    are_contents(source, start, end, others, count, around)
  }

  if count > 1 {
    prove every left in start..end {
      if are_contents(source, start, left, parts, count - 1, around.and_after()) {
        are_contents(source, start, left, others, count - 1, around.and_after())
      }
    } by {
      same_contents(source, start, left, parts, others, count - 1, around.and_after())
    }
  }
}

proof fn one_more_item(source: [u8], start: Int, cut: Int, end: Int, text: [u8], item: [u8]) {
  about is_text(source, start, cut, text), is_text_item(source, cut, end, item)

  require start <= cut < end, not is_end_of_stretch(source, cut)
  require is_text(source, start, cut, text), is_text_item(source, cut, end, item)

  claim is_text(source, start, end, text + item)
  claim if not has_whitespace_at(source, cut) or ends_without_mark(source, start, cut, text) {
    has_mark_at(source, cut) or ends_without_mark(source, start, end, text + item)
  }

  prove (text + item)[text.size..] == item
}

pub spec fn joined(row: [Part]) -> [u8] {
  row.flat_map(part => part.separator.text.bytes + plain_text_in(part))
}

pub spec fn plain_text_in(part: Part) -> [u8] {
  if part.content is :plain(plain) { plain.text.bytes } else { [] }
}

proof fn plain_row_is_plain(source: [u8], start: Int, end: Int, row: [Part], around: Neighbors) {
  about is_row(source, start, end, row, around), joined(row)

  require is_row(source, start, end, row, around), is_all_plain(row)
  decreases row.size

  claim is_plain_row(source, start, end, joined(row), around)

  prove every at in 1..row.size {
    every left in start..end {
      every right in left..=end {
        if is_row(source, start, left, row[..at], around.and_after())
            and is_angled_separator(source, left, right, row[at].separator)
            and is_stretch(source, right, end, row[at..], around.and_before()) {
          is_plain_row(source, start, end, joined(row), around)
        }
      }
    }
  } by {
    plain_row_is_plain(source, start, left, row[..at], around.and_after())
    more_plain_text(
      source,
      start,
      left,
      right,
      end,
      joined(row[..at]),
      row[at].separator,
      plain_text_in(row[at]),
      around,
    )
  }
}

proof fn more_plain_text(
  source: [u8],
  start: Int,
  left: Int,
  right: Int,
  end: Int,
  text: [u8],
  separator: Separator,
  more: [u8],
  around: Neighbors,
) {
  require start <= left <= right <= end, left < end
  require is_plain_row(source, start, left, text, around.and_after())
  require is_plain_part(source, right, end, more, around.and_before())
  require is_angled_separator(source, left, right, separator)

  spec all = text + separator.text.bytes + more
  claim is_plain_row(source, start, end, all, around)

  after = text.size + separator.text.size
  prove all[..text.size] == text
    and all[text.size..after] == separator.text.bytes
    and all[after..] == more
}

pub proof fn group_is_aside(
  source: [u8],
  start: Int,
  end: Int,
  group: Group,
  pair: Brackets,
  inside: Wording,
) {
  require is_group(source, start, end, group, alone()), group.fallbacks.size == 0
  require group.brackets == pair, group.plain_fallback == inside

  spec text = pair.opening.bytes + inside.text.bytes + pair.closing.bytes
  claim is_aside(source, start, end, text)

  prove every left in start + 1..end {
    every right in left..end {
      if are_ends(source, start, left, right, end, group.brackets)
          and are_fallbacks(source, left, right, group.fallbacks, group.plain_fallback, alone()) {
        is_aside(source, start, end, text)
      }
    }
  }
}
