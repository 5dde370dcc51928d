import ./wording { Wording }

fn field_after(text: Str, strength: Int, name: Str) -> Part {
  field = parts.Field { name, is_needed: false }
  Part {
    separator: Separator { text, strength },
    label_before: Wording(),
    content: :field(field),
    label_after: Wording(),
  }
}

// Gives each of these fields its own name as its value.
fn line_with(row: [Part], names: [Str]) -> Text {
  var line = Draft.new()
  write_row(edit line, row, Map.of(names, name => (Text(name), Text(name))))
  line.finish()
}

test "the strongest separator between two present parts is printed" {
  row = [
    field_after("", 0, "a"),
    field_after(",", 1, "b"),
    field_after(";", 2, "c"),
    field_after("/", 1, "d"),
  ]

  expect line_with(row, ["a", "b", "c", "d"]) == "a,b;c/d"
  expect line_with(row, ["a", "c"]) == "a;c"
  expect line_with(row, ["b", "d"]) == "b;d"
  expect line_with(row, ["a", "d"]) == "a;d"
}

test "a separator outside the present parts has no say" {
  row = [field_after("", 0, "a"), field_after(";", 2, "b"), field_after(",", 1, "c")]
  expect line_with(row, ["b", "c"]) == "b,c"
  expect line_with(row, ["b"]) == "b"
  expect line_with(row, []) == ""
}

test "the first of two equally strong separators wins" {
  row = [field_after("", 0, "a"), field_after(",", 1, "b"), field_after("/", 1, "c")]
  expect line_with(row, ["a", "c"]) == "a,c"
}

test "both labels come and go with their field" {
  row = [
    Part {
      ..field_after("", 0, "a"),
      label_before: Wording("about "),
      label_after: Wording(" kg"),
    },
  ]
  expect line_with(row, ["a"]) == "about a kg"
  expect line_with(row, []) == ""
}
