// The names of fields, and their values. needs.tests has the ! that makes a field needed.

import lacuna
import ./helpers { filled, filled_with, mistake_in, whitespace }

test "an empty or blank value is missing" {
  values = Map<Text, Text>.of_pairs([("a", "A"), ("b", each("", " ", "\t\n", "\u{a0}"))])
  expect lacuna.parse(`{a}, {b}`).fill(values) == "A"
}

test "a zero-width value is missing, but those characters are kept beside others" {
  invisible = each("\u{200b}", "\u{200c}", "\u{200d}", "\u{2060}", "\u{feff}")
  expect filled_with(`{a} ({b})`, [("a", "A"), ("b", Text(invisible))]) == "A"
  expect filled_with(`{a} ({b})`, [("a", "A"), ("b", "\u{200b}x ")]) == "A (\u{200b}x )"
}

test "a value is never read as a template, or tidied" {
  value = each(",", ", ,", " x ", `{b}`, "()", `<, >\`, "one\ntwo", "Acme, Inc.,")
  values = Map<Text, Text>.of_pairs([("a", value), ("b", "B")])
  expect lacuna.parse(`{a}, {b}, {a}`).fill(values) == "{value}, B, {value}"
}

test "each field is listed once, in the order written" {
  expect lacuna.parse(`{{nick}|{name}} ({title}, {name})`).fields() == ["nick", "name", "title"]
  expect lacuna.parse("Hello").fields() == []
}

test "a name can be any column heading" {
  values = Map<Text, Text>.of_pairs([("Größe (cm)", "180")])
  expect lacuna.parse(`{Größe (cm)} cm`).fill(values) == "180 cm"
}

test "a name can't be blank, or hold a | or a backslash" {
  expect mistake_in(`{ }`) == (:bad_name, 1)
  expect mistake_in(`{a|b}`) == (:bad_name, 1)
  expect mistake_in(`{a\,}`) == (:bad_name, 1)
}

test "a name with a backslash is refused where its field starts" {
  expect mistake_in(`é {a\,}`) == (:bad_name, 3)
}

test "whitespace inside a name is kept" {
  expect lacuna.parse("\{first\u{a0}name}").fields() == ["first\u{a0}name"]
}

test "only the template's names are trimmed" {
  template = `{ a }, {b}`
  expect filled_with(template, [(" a", "A"), ("b", "B")]) == "B"
  expect lacuna.parse(template).preview(without: [" a"]) fails lacuna.UnknownField { name: " a" }
}

test "no whitespace around a name changes which field it is, or whether it's needed" {
  for c in whitespace() {
    name = "é{c}文"
    for before in ["", "{c}", " {c} "] {
      for after in ["", "{c}", " {c} "] {
        optional = lacuna.parse("\{a} \{{before}{name}{after}}")
        needed = lacuna.parse("\{a} \{{before}{name}{after}!{before}}")
        expect optional.fields() == ["a", name] and needed.fields() == ["a", name]
        expect optional.preview(without: [name]) == `{a}` and needed.preview(without: [name]) == ""
      }
    }
  }
}
