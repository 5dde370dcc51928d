// How a mistake is reported, and which of several. Each subject's own file has what it refuses.

import lacuna
import ./helpers { mistake_in }

test "a mistake says where it is and what to do" {
  error = lacuna.TemplateError { mistake: :lone_separator, column: 4 }
  expect "{error}" == "column 4: a separator needs a part on each side"
}

test "a mistake inside a part is found before one about where that part stands" {
  expect mistake_in(`{a} kg {{b} x {c}}`) == (:ambiguous_text, 12)
  expect mistake_in(`<,>{a|b}`) == (:bad_name, 4)
  expect mistake_in(`{{a}|x|{b|c}}`) == (:bad_name, 8)
  expect mistake_in(`{{{a}|x}|{b|c}}`) == (:bad_name, 10)
  expect mistake_in(`{{{a}|x}|{{{b}|y}|{c}}}`) == (:unreachable, 19)
  expect mistake_in(`({a|b}`) == (:bad_name, 2)
}

test "the mistake that's reported needn't be the leftmost" {
  expect lacuna.parse(`{a} kg {{b} x {c}}`) fails lacuna.TemplateError { column: 12, .. }
  expect lacuna.parse(`{a} kg {{b} {c}}`) fails lacuna.TemplateError { column: 4, .. }
}
