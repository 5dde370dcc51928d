// Which separator is printed, and which are refused. whitespace.tests has the whitespace that one
// in < > takes.

import lacuna
import ./helpers { filled, mistake_in, refusal_of }

test "two commas never touch on a contact card" {
  card = `{name}, {title}, {city}`
  expect filled(card, "name title city") == "NAME, TITLE, CITY"
  expect filled(card, "name city") == "NAME, CITY"
  expect filled(card, "title city") == "TITLE, CITY"
  expect filled(card, "name title") == "NAME, TITLE"
  expect filled(card, "title") == "TITLE"
  expect filled(card, "") == ""
}

test "more angle brackets make a stronger separator" {
  expect filled(`{a}<, >{b}<<; >>{c}`, "a c") == "A; C"
  expect filled(`{a}<<; >>{b}<, >{c}`, "a c") == "A; C"
  expect filled(`{a}<<; >>{b}<<< | >>>{c}<, >{d}`, "a d") == "A | D"
}

test "bare spaces are weaker than bare punctuation, which is as strong as one angle bracket" {
  expect filled(`{a} {b}, {c}`, "a c") == "A, C"
  expect filled(`{a} {b}< >{c}, {d}`, "a d") == "A D"
  expect filled(`{a} — {b}<, >{c}`, "a c") == "A — C"
  expect filled(`{a}<, >{b} — {c}`, "a c") == "A, C"
  expect filled(`{a} — {b}<<, >>{c}`, "a c") == "A, C"
}

test "fields that touch don't swallow a separator" {
  expect filled(`{a}{b} {c}`, "a b c") == "AB C"
  expect filled(`{a}{b} {c}`, "a c") == "A C"
}

test "the spaces around a separator go with it" {
  expect filled(`{a} <at> {b}`, "a b") == "A at B"
  expect filled(`{a} <at> {b}`, "a") == "A"
  expect filled(`{a} <at> {b}`, "b") == "B"
}

test "a separator in < > needs a part on each side, within its own group" {
  expect mistake_in(`<,>{a}`) == (:lone_separator, 1)
  expect mistake_in(`{a}<,>`) == (:lone_separator, 4)
  expect mistake_in(`{a}<,><;>{b}`) == (:lone_separator, 4)
  expect mistake_in(`{a}{<, >{b}}`) == (:lone_separator, 5)
}

test "a separator in < > needs some text, and can hold nothing else" {
  expect mistake_in(`{a}<>{b}`) == (:empty_separator, 4)
  expect mistake_in(`{name} <{email}>`) == (:inside_separator, 9)
  expect mistake_in(`{a}< (>{b}<)>{c}`) == (:inside_separator, 6)
}

test "a } in a separator has to be escaped, even with no brace open" {
  expect refusal_of(`{a} <}> {b}`)
    == `column 6: a separator holds only text, so put \ before this or before the <`
}

test "a separator needs as many > as <" {
  expect mistake_in(`{a}<<,>{b}`) == (:unclosed, 4)
  expect mistake_in(`{a}<,>>{b}`) == (:unopened, 7)
  expect mistake_in(`{a} > {b}`) == (:unopened, 5)
  expect mistake_in(`{{a} > b}`) == (:unopened, 6)
}
