// Lines with chosen fields left out.

import lacuna
import ./models/filling { Name, Row, expected_line, source_of, values_for }

test "a preview needs no values" {
  card = lacuna.parse(`{{nick}|{name}} ({title}), {city}`)
  expect card.preview() == `{nick} ({title}), {city}`
  expect card.preview(without: ["title"]) == `{nick}, {city}`
  expect card.preview(without: ["city", "nick", "city"]) == `{name} ({title})`
  expect card.preview(without: card.fields()) == ""
}

test "a preview can leave fields out of real values" {
  card = lacuna.parse(`{name}, {title}, {city}`)
  values = Map<Text, Text>.of_pairs([("name", "Ann"), ("city", "Oslo"), ("age", "40")])
  expect card.preview_with(values, without: ["name"]) == "Oslo"
  expect card.preview_with(values, without: ["title", "age"]) == "Ann, Oslo"
}

test "a preview refuses a misspelled field" {
  card = lacuna.parse(`{name}, {title}`)
  expect card.preview(without: ["name", "titel"]) fails lacuna.UnknownField { name: "titel" }
  expect card.preview_with(Map(), without: ["titel"]) fails lacuna.UnknownField { name: "titel" }
}

test "a preview names the first of several unknown fields" {
  card = lacuna.parse(`{name}, {title}`)
  expect card.preview(without: ["titel", "nmae"]) fails lacuna.UnknownField { name: "titel" }

  unknown = lacuna.UnknownField { name: "titel" }
  expect "{unknown}" == "there's no field named titel"
}

test "a preview is the model's line for the fields that are left" (row: Row, hidden: List<Name>) {
  template = lacuna.parse(source_of(row))
  var left = values_for(15)
  for name in hidden { _ = left.swap_remove(name.name) }
  without = hidden.map(name => Text(name.name))
  expect template.preview_with(values_for(15), without) == expected_line(row, left)
}
