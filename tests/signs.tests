// Marks that end a separator without < >, and so could be the next field's sign.

import lacuna
import ./helpers { Mark, filled, marks, mistake_in }
import ./models/filling { Row, source_of, values_for }

test "a separator is refused if its last marks could be a sign" {
  expect mistake_in(`{item}, -{discount}, {total}`) == (:ambiguous_sign, 9)
  expect mistake_in(`{cmd} --{flag} {file}`) == (:ambiguous_sign, 7)
  expect mistake_in(`{a} /({b})`) == (:ambiguous_sign, 5)
  expect mistake_in(`{a} ({b} - –{c})`) == (:ambiguous_sign, 12)
  expect mistake_in(`{a} — ·{{b}|{c}}`) == (:ambiguous_sign, 7)
}

test "a refused sign comes with both ways to mend it" {
  error = lacuna.TemplateError { mistake: :ambiguous_sign, column: 9 }
  expect "{error}".contains("< >") and "{error}".contains(`{\-{discount}}`)
  expect filled(`{item}<, ->{discount}`, "item discount") == "ITEM, -DISCOUNT"
}

test "an escaped sign in a group stays with its number" {
  receipt = `{item}, {\-{discount}}, {total}`
  expect filled(receipt, "item total") == "ITEM, TOTAL"
  expect filled(receipt, "discount total") == "-DISCOUNT, TOTAL"
}

test "a mark can touch a field in < >, in a separator with no space, or in a label" {
  expect filled(`{a} <->{b}`, "a b") == "A -B"
  expect filled(`{a} - {b}`, "a b") == "A - B"
  expect filled(`{a}://{b}`, "a b") == "A://B"
  expect filled(`{a},-{b}`, "a b") == "A,-B"
  expect filled(`Total: -{a}`, "a") == "Total: -A"
}

test "a sign takes its turn among a template's other mistakes" {
  expect mistake_in(`{a} x -{b}`) == (:ambiguous_text, 4)
  expect mistake_in(`{a} -{b|c}`) == (:bad_name, 6)
  expect mistake_in(`{a} -{, {b}}`) == (:ambiguous_sign, 5)
  expect mistake_in(`{a}{, {b}} -{c}`) == (:ambiguous_mark, 5)
}

// Every run of up to five of these is tried. The dash has three bytes, and counts as one column.
fn try_every_separator(text: Str, chars_left: Int) {
  template = "\{a}{text}\{b}"
  (before, last_marks) = text.cut_last(' ')
  if last_marks is some(ending) and ending != "" {
    expect mistake_in(template) == (:ambiguous_sign, before.char_count() + 5)
  } else {
    expect filled(template, "a b") == "A{text}B"
  }

  if chars_left == 0 { return }
  for c in " ,–".chars { try_every_separator("{text}{c}", chars_left - 1) }
}

test "a bare separator is refused exactly when marks follow its last space" {
  try_every_separator("", 5)
}

// This looks only at the lines. Field e is typed with its sign, just before each { or bracket
// and just after each } or bracket, and only that sign is a ·.
test "wherever a sign is typed after a space, it's printed with its own field and no other" (
  row: Row,
  lead: List<Mark>,
) {
  set_time_limit(120s)

  source = source_of(row).replace("·", "•")
  signed = lead.map(mark => marks[mark]).join(" ").replace("·", "•") + ` ·{e}`
  for at in 0..=source.size {
    if source.get(at) is not some('{' | '(' | '[')
        and source.get(at - 1) is not some('}' | ')' | ']') {
      continue
    }

    marked = source[..at] + signed + source[at..]
    template = lacuna.parse(marked) catch _ { continue }
    for mask in 0..32 {
      var values = values_for(mask)
      if mask >= 16 { values["e"] = "€" }
      line = template.fill(values)
      expect (marked, line) == (marked, line.replace("·", "").replace("€", "·€"))
    }
  }
}
