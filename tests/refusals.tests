// The proofs say how a template is read if it's accepted. They'd hold for a parser that refused too
// much, or for the wrong reason, so these look for that.

import lacuna
import unicode
import ./helpers { filled, line_breaks, many_characters, mistake_in, whitespace }

const brackets = "()[]⟨⟩（）［］【】〔〕\u{3008}\u{3009}《》「」『』"

fn expect_text_or_refused(c: Char) {
  (name, label, separator) = ("\{x{c}x}", "x{c}x\{a}", "\{a}<x{c}x>\{b}")
  escaped = "\\{c}\{a}<\\{c}>\{b}"
  if line_breaks.chars.has(c) {
    expect [name, label, separator, escaped].map(template => mistake_in(template))
      == [3, 2, 6, 2].map(column => some((lacuna.Mistake.line_break, column)))
    return
  }

  if unicode.category(c).label[0] is 'P' | 'S' or "{c}".is_blank() {
    expect filled(escaped, "a b") == "{c}A{c}B"
  } else {
    expect mistake_in(escaped) == (:bad_escape, 1)
  }

  if `{}<>|\`.chars.has(c) {
    expect mistake_in(name) is not none
  } else {
    expect lacuna.parse(name).fields() == ["x{c}x"]
  }

  if `{}<>\`.chars.has(c) or brackets.chars.has(c) {
    expect mistake_in(label) is not none and mistake_in(separator) is not none
  } else {
    expect filled(separator, "a b") == "Ax{c}xB"
    expect c == '|' or filled(label, "a b") == "x{c}xA"
  }
}

test "every character that has no meaning can be in a name, a label and a separator" {
  for c in many_characters() { expect_text_or_refused(c) }
}

test "a bracket is closed by its own partner and no other" {
  all = brackets.char_list()
  (left, right) = (each(0..11), each(0..11))
  (opener, closer) = (all[2 * left], all[2 * right + 1])
  template = "{opener}\{a}{closer}"
  if left == right {
    expect filled(template, "a b") == "{opener}A{closer}"
  } else {
    expect mistake_in(template) == (:unopened, 5)
  }
}

// A brace or a bracket that's still open.
type Opened { closer: Char, column: Int }

// Each opener comes with a field, so these templates have no mistakes but unpaired ends.
fn try_every_nesting(start: Str, open: [Opened], steps_left: Int) {
  at_end = open.last().map(inner => (lacuna.Mistake.unclosed, inner.column))
  expect (start, mistake_in(start)) == (start, at_end)
  if steps_left == 0 { return }

  column = start.char_count() + 1
  for (opener, closer) in [('{', '}'), ('(', ')'), ('「', '」')] {
    try_every_nesting("{start}{opener}\{a}", open + [Opened { closer, column }], steps_left - 1)
    closed = "{start}{closer}"
    if open.last()?.closer == closer {
      try_every_nesting(closed, open[..open.size - 1], steps_left - 1)
    } else if closer == '}' and open.any(outer => outer.closer == '}') {
      expect (closed, mistake_in(closed)) == (closed, at_end)
    } else {
      expect (closed, mistake_in(closed)) == (closed, some((lacuna.Mistake.unopened, column)))
    }
  }

  // An escaped brace opens nothing.
  try_every_nesting(start + `<\{>{a}`, open, steps_left - 1)
}

test "the end that has no partner is blamed, however braces and brackets are nested" {
  try_every_nesting(`{a}`, [], 6)
}

test "a mistake inside a part is found before one about where that part stands" {
  expect mistake_in(`{a} kg {{b} x {c}}`) == (:ambiguous_text, 12)
  expect mistake_in(`<,>{a|b}`) == (:bad_name, 4)
  expect mistake_in(`{{a}|x|{b|c}}`) == (:bad_name, 8)
  expect mistake_in(`{{{a}|x}|{b|c}}`) == (:bad_name, 10)
  expect mistake_in(`{{{a}|x}|{{{b}|y}|{c}}}`) == (:unreachable, 19)
  expect mistake_in(`({a|b}`) == (:bad_name, 2)
}

test "a long run of mixed whitespace is read in good time" {
  run = " \u{a0}\t".repeat(100_000)
  expect filled("x{run}\{a}{run}<:>{run}\{c}", "a b") == "x{run}A"
}

test "a long template is read and filled in full" {
  count = 20_000
  expect filled(`{a}` + `, {c} <<;>> {Tel. {b}} ({c})`.repeat(count), "a b")
    == "A" + " ; Tel. B".repeat(count)
  expect filled(`{a}` + `, {c}`.repeat(count) + `<<;>>{b}`, "a b") == "A;B"
  expect filled(`{` + `{c}|`.repeat(count) + `{b}}`, "a b") == "B"
}
