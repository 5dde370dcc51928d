// Which fallback is used, and which are refused. needs.tests has those that need a field.

import lacuna
import ./helpers { filled, mistake_in, refusal_of }
import ./models/fallbacks { Group, draft_of }

test "the first fallback that has something is used" {
  name = `by { {nick} | {first} {last} | an unknown<, >hand }`
  expect filled(name, "nick first last") == "by NICK"
  expect filled(name, "first last") == "by FIRST LAST"
  expect filled(name, "last") == "by LAST"
  expect filled(name, "") == "by an unknown, hand"
}

test "each fallback has its own label" {
  contact = `{name}, {Tel. {phone}|Mail: {email}}`
  expect filled(contact, "name email") == "NAME, Mail: EMAIL"
  expect filled(contact, "name") == "NAME"
}

test "a plain-text fallback keeps the group around it" {
  expect filled(`{by {{author}|Anonymous}}, {year}`, "year") == "by Anonymous, YEAR"
}

test "a fallback can't be empty or blank" {
  expect mistake_in(`{{a}|}`) == (:empty_choice, 6)
  expect mistake_in(`{{a}|\ }`) == (:empty_choice, 6)
}

test "a fallback has to be inside braces or brackets" {
  expect mistake_in(`{a} | {b}`) == (:stray_bar, 5)
  expect refusal_of(`{a} | {b}`)
    == `column 5: a fallback has to be inside { } or brackets. For a separator, write <|>`
}

test "a fallback is refused after plain text" {
  expect mistake_in(`{{a}|none|{b}}`) == (:unreachable, 11)
}

test "a fallback is refused after one that's always present" {
  expect mistake_in(`{{title} ({year}|n.d.)|{file}}`) == (:unreachable, 24)
  expect mistake_in(`{{{a}|x}|{b}}`) == (:unreachable, 10)
  expect mistake_in(`{{{a}|x}|y}`) == (:unreachable, 10)
  expect mistake_in(`{{a}|{{{b}|x}}|{c}}`) == (:unreachable, 16)
  expect mistake_in(`{name} ({{a}|?} | {b})`) == (:unreachable, 19)
  expect mistake_in(`{{{a}|x}|{b}|{c}}`) == (:unreachable, 10)
}

test "the advice for a fallback that's never used fits both kinds" {
  error = lacuna.TemplateError { mistake: :unreachable, column: 10 }
  expect "{error}"
    == "column 10: this fallback would never be used, since the one before it always has text to print"
}

test "the last fallback may be always present" {
  document = `{{file}|{title} ({year}|n.d.)}`
  expect filled(document, "file") == "FILE"
  expect filled(document, "title") == "TITLE (n.d.)"
  expect filled(document, "") == "(n.d.)"
}

test "other plain text doesn't shut a fallback out, and nor does a repeated field" {
  expect filled(each(`{Ref<: >{a}|{b}}`, `{{a} (draft)|{b}}`, `{{a} {b}|{b}}`), "b") == "B"
}

test "a fallback is refused exactly when an earlier one can be used with every field missing" (
  group: Group,
  is_padded: Bool,
) {
  draft = draft_of(group, is_padded)
  expected = draft.columns.first().map(column => (lacuna.Mistake.unreachable, column))
  expect (draft.source, mistake_in(draft.source)) == (draft.source, expected)
}

// This knows nothing of which templates are refused, and looks only at the lines.
test "each field and plain fallback of an accepted template can be printed" (group: Group) {
  draft = draft_of(group, is_padded: false)
  template = lacuna.parse(draft.source) catch _ { return }
  for word in draft.words {
    names = [word] + (draft.needs.get(word) else [])
    line = template.fill(Map.of(names, name => (name, name)))
    expect (draft.source, word, line.contains(word)) == (draft.source, word, true)
  }
}
