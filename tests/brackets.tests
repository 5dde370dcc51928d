// Brackets, and which end is blamed when they aren't paired.

import lacuna
import ./helpers { brackets, filled, mistake_in }

test "brackets go when there's nothing in them" {
  expect filled(`{name} ({title}), {city}`, "name title city") == "NAME (TITLE), CITY"
  expect filled(`{name} ({title}), {city}`, "name city") == "NAME, CITY"
  expect filled(`{name} ({title}), {city}`, "title") == "(TITLE)"
  expect filled(`{a} [see ({b}) {c}]`, "a") == "A"
  expect filled(`{a}（{b}）「{c}」`, "a c") == "A「C」"
}

test "a separator never touches the inside of a bracket" {
  expect filled(`[{year}, {p. {page}}]`, "year page") == "[YEAR, p. PAGE]"
  expect filled(`[{year}, {p. {page}}]`, "year") == "[YEAR]"
  expect filled(`[{year}, {p. {page}}]`, "page") == "[p. PAGE]"
}

test "brackets keep the spaces just inside them, and can hold fallbacks" {
  expect filled(`[ {a} {b} ]`, "a") == "[ A ]"
  expect filled(`({year} | no date)`, "year") == "(YEAR)"
  expect filled(`({year} | no date)`, "") == "(no date)"
}

test "brackets with no field in them are part of a label" {
  expect filled(`Author(s) [all]: {names}`, "names") == "Author(s) [all]: NAMES"
  expect filled(`Author(s) [all]: {names}`, "") == ""
  expect filled(`{a}, {{price} (net)}`, "a") == "A"
}

test "an escaped bracket needs no partner" {
  expect filled(`1\) {a}`, "a") == "1) A"
  expect filled(`\[ \] {task}`, "task") == "[ ] TASK"
}

test "brackets can't be empty or blank" {
  expect mistake_in(`{a} ()`) == (:empty_choice, 6)
  expect mistake_in(`[ ] {a}`) == (:empty_choice, 3)
  expect mistake_in("(\u{a0})") == (:empty_choice, 2)
}

test "brackets can't be nested more than 64 deep" {
  expect mistake_in("(".repeat(100_000)) == (:too_deep, 65)
}

test "a bracket needs its partner" {
  expect mistake_in(`({a}`) == (:unclosed, 1)
  expect mistake_in(`{({a}}`) == (:unclosed, 2)
  expect mistake_in(`({a}]`) == (:unopened, 5)
  expect mistake_in(`1) {a}`) == (:unopened, 2)
}

test "a bracket is closed by its own partner and no other" {
  all = brackets.char_list()
  (left, right) = (each(0..11), each(0..11))
  (opener, closer) = (all[2 * left], all[2 * right + 1])
  template = "{opener}\{a}{closer}"
  if left == right {
    expect filled(template, "a b") == "{opener}A{closer}"
  } else {
    expect mistake_in(template) == (:unopened, 5)
  }
}

test "a brace that closes nothing is blamed, even inside brackets" {
  expect mistake_in(each(`{name} ({title}})`, `{name} ({title}}`)) == (:unopened, 16)
  expect mistake_in(`{name} [({title}})]`) == (:unopened, 17)
  expect mistake_in(`{a} (x})`) == (:unopened, 7)
}

test "a bracket is blamed if a brace is open outside it, or if the template ends" {
  expect mistake_in(`{{name} ({title}}`) == (:unclosed, 9)
  expect mistake_in(`{name} ({title}`) == (:unclosed, 8)
}

// A brace or a bracket that's still open.
type Opened { closer: Char, column: Int }

// Each opener comes with a field, so these templates have no mistakes but unpaired ends.
fn try_every_nesting(start: Str, open: [Opened], steps_left: Int) {
  at_end = open.last().map(inner => (lacuna.Mistake.unclosed, inner.column))
  expect (start, mistake_in(start)) == (start, at_end)
  if steps_left == 0 { return }

  column = start.char_count() + 1
  for (opener, closer) in [('{', '}'), ('(', ')'), ('「', '」')] {
    try_every_nesting("{start}{opener}\{a}", open + [Opened { closer, column }], steps_left - 1)
    closed = "{start}{closer}"
    if open.last()?.closer == closer {
      try_every_nesting(closed, open[..open.size - 1], steps_left - 1)
    } else if closer == '}' and open.any(outer => outer.closer == '}') {
      expect (closed, mistake_in(closed)) == (closed, at_end)
    } else {
      expect (closed, mistake_in(closed)) == (closed, some((lacuna.Mistake.unopened, column)))
    }
  }

  // An escaped brace opens nothing.
  try_every_nesting(start + `<\{>{a}`, open, steps_left - 1)
}

test "the end that has no partner is blamed, however braces and brackets are nested" {
  try_every_nesting(`{a}`, [], 6)
}
