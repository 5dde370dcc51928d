// Groups in braces, and how deep they can be nested.

import ./helpers { filled, mistake_in }

test "a group ties a label to its field" {
  card = `{name} {at {company}}, {Tel. {phone}}`
  expect filled(card, "name company phone") == "NAME at COMPANY, Tel. PHONE"
  expect filled(card, "name phone") == "NAME, Tel. PHONE"
  expect filled(card, "name company") == "NAME at COMPANY"
}

test "a group's label stays while any of its fields does" {
  greeting = `Dear {{first} {last}},`
  expect filled(greeting, "first") == "Dear FIRST,"
  expect filled(greeting, "last") == "Dear LAST,"
  expect filled(greeting, "") == ""
}

test "plain text alone doesn't keep a group" {
  expect filled(`{Contact<: >{name}}`, "name") == "Contact: NAME"
  expect filled(`{Contact<: >{name}}`, "") == ""
}

test "a group's separators stay inside it" {
  expect filled(`{a}, {{b}<<; >>{c}}`, "a c") == "A, C"
  expect filled(`{a}, {{b}<<; >>{c}}, {d}`, "a d") == "A, D"
}

test "a brace needs its partner" {
  expect mistake_in(`{a} {at {b}`) == (:unclosed, 5)
  expect mistake_in(`é {a`) == (:unclosed, 3)
  expect mistake_in(`{a} }`) == (:unopened, 5)
}

fn nested(depth: Size) -> Text { `{`.repeat(depth) + `{a}` + `}`.repeat(depth) }

test "groups nest 64 deep, and no deeper" {
  expect filled(nested(64), "a") == "A"
  expect mistake_in(nested(each(65, 100_000))) == (:too_deep, 65)
}

test "braces and brackets share the limit on depth" {
  (opening, closing) = (`{(`.repeat(32), `)}`.repeat(32))
  expect filled(opening + `{a}` + closing, "a") == "(".repeat(32) + "A" + ")".repeat(32)
  expect mistake_in(opening + `({a})` + closing) == (:too_deep, 65)
}
