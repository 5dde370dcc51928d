// Which characters a template can hold, and which need or allow a backslash.

import lacuna
import unicode
import ./helpers { brackets, filled, line_breaks, many_characters, mistake_in }

test "a backslash makes a character ordinary text" {
  expect filled(`{a}< -\> >\<{b}\> \{\\\}`, "a b") == `A -> <B> {\}`
}

test "a backslash is refused before a letter, or at the end" {
  expect mistake_in(`C:\Users`) == (:bad_escape, 3)
  expect mistake_in(`C:\Élèves`) == (:bad_escape, 3)
  expect mistake_in(`C:\用户`) == (:bad_escape, 3)
  expect mistake_in(`a\`) == (:bad_escape, 2)
}

test "a template can't hold a line break" {
  expect mistake_in("a\nb") == (:line_break, 2)
  expect mistake_in("a\u{2028}") == (:line_break, 2)
}

fn expect_text_or_refused(c: Char) {
  (name, label, separator) = ("\{x{c}x}", "x{c}x\{a}", "\{a}<x{c}x>\{b}")
  escaped = "\\{c}\{a}<\\{c}>\{b}"
  if line_breaks.chars.has(c) {
    expect [name, label, separator, escaped].map(template => mistake_in(template))
      == [3, 2, 6, 2].map(column => some((lacuna.Mistake.line_break, column)))
    return
  }

  if unicode.category(c).label[0] is 'P' | 'S' or "{c}".is_blank() {
    expect filled(escaped, "a b") == "{c}A{c}B"
  } else {
    expect mistake_in(escaped) == (:bad_escape, 1)
  }

  if `{}<>|\`.chars.has(c) {
    expect mistake_in(name) is not none
  } else {
    expect lacuna.parse(name).fields() == ["x{c}x"]
  }

  if `{}<>\`.chars.has(c) or brackets.chars.has(c) {
    expect mistake_in(label) is not none and mistake_in(separator) is not none
  } else {
    expect filled(separator, "a b") == "Ax{c}xB"
    expect c == '|' or filled(label, "a b") == "x{c}xA"
  }
}

test "every character that has no meaning can be in a name, a label and a separator" {
  for c in many_characters() { expect_text_or_refused(c) }
}
