// Large templates, which have to be read and filled in full, and in good time.

import lacuna
import ./helpers { filled, values_of }

test "a long template is read and filled in full" {
  count = 20_000
  expect filled(`{a}` + `, {c} <<;>> {Tel. {b}} ({c})`.repeat(count), "a b")
    == "A" + " ; Tel. B".repeat(count)
  expect filled(`{a}` + `, {c}`.repeat(count) + `<<;>>{b}`, "a b") == "A;B"
  expect filled(`{` + `{c}|`.repeat(count) + `{b}}`, "a b") == "B"
}

test "a long run of mixed whitespace is read in good time" {
  run = " \u{a0}\t".repeat(100_000)
  expect filled("x{run}\{a}{run}<:>{run}\{c}", "a b") == "x{run}A"
}

test "a long list of lacking fields is found in good time, 64 groups deep" {
  names = List.filled_by(20_000, at => "f{at}")
  fields = names.map(name => "\{{name}!}").join(" ")
  template = `{`.repeat(64) + fields + ` {a}` + `}`.repeat(64)
  expect filled(template, "a") == ""
  expect lacuna.parse(template).lacking(values_of("a")) == names
}
