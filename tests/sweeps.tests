// Whatever is typed, it's refused or gives clean lines. These use no model, and look only at the
// lines.

import lacuna
import ./helpers { values_of }

// Every short string of these is tried, which covers templates that nobody would think to write.
const tokens = [`{a}`, `{b}`, `{`, `}`, "(", ")", "|", "<;>", ",", " ", "x", `\`]

fn lines_of(template: lacuna.Template) -> List<Text> {
  ["", "a", "b", "a b"].map(names => template.fill(values_of(names)))
}

fn expect_clean_or_refused(source: Str) {
  template = lacuna.parse(source) catch error {
    expect 1 <= error.column <= source.char_count() + 1
    return
  }

  lines = lines_of(template)
  if first_escape(source) is some(at) { return expect_escape_is_text(source, at, lines) }

  for line in lines {
    expect line == line.trim()
    expect line.count("(") == line.count(")")
    expect not closes_before_opening(line)

    packed = "({line.replace(" ", "")})"
    expect line.is_empty() or not ["()", "(;", ";)", ";;"].any(flaw => packed.contains(flaw))
  }

  // A comma that joins two values must never dangle. With two, the lines don't say which is which.
  if source.count(",") == 1 and lines.any(line => comma_joins_values(line)) {
    for line in lines {
      // When one of those values is missing, the comma may go on to join plain text.
      expect not line.has(',') or comma_joins_values(line.replace("x", "A"))
    }
  }
}

// These stand in for an escaped space and an escaped comma. They keep their backslashes, or they
// could be read as part of a separator.
const kept_space = "\\\u{a0}"
const kept_mark = `\·`

// Returns the offset of the first backslash that isn't a stand-in's.
fn first_escape(source: Str) -> Int? {
  for at, byte in source.bytes {
    rest = source.bytes[at..]
    if byte == '\\' and not rest.starts_with(kept_space) and not rest.starts_with(kept_mark) {
      return at
    }
  }

  none
}

// An escaped character is printed as it was written, clean or not. So a digit takes its place, and
// that template has to be clean, and to give the same lines apart from the digit.
fn expect_escape_is_text(source: Str, backslash: Size, lines: [Text]) {
  escaped = source[backslash + 1..backslash + 2]

  // Each escape gets its own digit. A space is blank even when it's escaped, so its stand-in is
  // too. Two commas can be plain text of nothing but marks, so there the stand-in is a mark.
  written: Text = match escaped {
    " " => kept_space
    "," if source.count(",") > 1 => kept_mark
    else => "{source.count(`\`)}"
  }

  stand_in = written.trim_prefix(`\`)
  plain = source[..backslash] + written + source[backslash + 2..]
  expect_clean_or_refused(plain)

  plain_lines = lines_of(lacuna.parse(plain)).map(line => line.replace(stand_in, escaped))
  expect lines.map(line => line.replace(stand_in, escaped)) == plain_lines
}

fn closes_before_opening(line: Str) -> Bool {
  any end in 0..=line.size {
    line.bytes[..end].count(b => b == ')') > line.bytes[..end].count(b => b == '(')
  }
}

fn comma_joins_values(line: Str) -> Bool {
  packed = line.replace(" ", "").replace("B", "A")
  ["A,A", "A),A", "A,(A"].any(joined => packed.contains(joined))
}

fn try_every_ending(start: Str, tokens_left: Int) {
  expect_clean_or_refused(start)
  if tokens_left == 0 { return }
  for token in tokens { try_every_ending("{start}{token}", tokens_left - 1) }
}

test "every template of up to five tokens is refused, or gives clean lines" {
  try_every_ending("", 5)
}

test "any text at all is read or refused" (source: Text) {
  template = lacuna.parse(source) catch error {
    expect 1 <= error.column <= source.char_count() + 1
    return
  }

  expect template.preview(without: template.fields()) == template.fill(Map())
}
