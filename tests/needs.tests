// Fields that a fallback or a template can't do without.

import lacuna
import ./helpers { filled, mistake_in, values_of }
import ./models/filling { Field, Group, Labeled, Name, Node, Row, expect_lines_of_model }
import ./models/needs { expect_lacking_of_model }

fn lacks(template: Str, names: Str) -> List<Text> {
  lacuna.parse(template).lacking(values_of(names))
}

const greeting = `Dear {{title} {last!}|{first}|customer},`
const life = `{name} ({born!}–{died!}|b. {born}|d. {died})`
const price_tag = `{item}, {{amount!} {unit}} <<—>> {{currency} {price!}} each`
const document = `{{title!} ({year}|n.d.)|{file}}`
const contact = `Contact<: >{name!}, {city}`
const citation = `{title}, {{journal!} {{volume!}({issue})}, {pages}}`

test "a fallback is passed over without a field that it needs" {
  expect filled(greeting, "title last first") == "Dear TITLE LAST,"
  expect filled(greeting, "last") == "Dear LAST,"
  expect filled(greeting, "title first") == "Dear FIRST,"
  expect filled(greeting, "title") == "Dear customer,"
  expect filled(greeting, "first") == "Dear FIRST,"
}

test "the ! is no part of the name" {
  template = lacuna.parse(greeting)
  expect template.fields() == ["title", "last", "first"]
  expect template.preview() == `Dear {title} {last},`
  expect template.preview(without: ["last"]) == `Dear {first},`
  expect template.preview(without: ["last!"]) fails lacuna.UnknownField { name: "last!" }
  expect template.preview_with(values_of("title last"), without: ["last"]) == "Dear customer,"
  expect filled(greeting, "title last!") == "Dear customer,"
}

test "a field is needed only at the place that says so" {
  expect filled(life, "name born died") == "NAME (BORN–DIED)"
  expect filled(life, "name born") == "NAME (b. BORN)"
  expect filled(life, "name died") == "NAME (d. DIED)"
  expect filled(life, "name") == "NAME"
  expect lacuna.parse(life).fields() == ["name", "born", "died"]
}

test "a group that lacks a field goes like any missing part" {
  expect filled(price_tag, "item unit currency price") == "ITEM — CURRENCY PRICE each"
  expect filled(price_tag, "item amount currency") == "ITEM, AMOUNT"
  expect filled(price_tag, "item unit currency") == "ITEM"
}

test "an inner plain-text fallback is passed over with the rest" {
  expect filled(document, "title") == "TITLE (n.d.)"
  expect filled(document, each("file", "year file")) == "FILE"
  expect filled(document, "") == ""
  expect filled(`{{{a!} ({b}|x)}|{c}}`, "b c") == "C"
}

test "a need doesn't save a fallback after one that can be used without it" {
  expect mistake_in(`{{{a!} {b}|x}|{c}}`) == (:unreachable, 15)
  expect mistake_in(`{{{a!}} ({b}|x)|{c}}`) == (:unreachable, 17)
}

test "a template that lacks a field prints nothing, not even its plain text" {
  expect filled(contact, "name") == "Contact: NAME"
  expect filled(contact, each("city", "")) == ""
  expect lacuna.parse(contact).fill(Map.of_pairs([("name", "  "), ("city", "CITY")])) == ""
  expect lacuna.parse(contact).preview(without: ["name"]) == ""
}

test "a need reaches no further out than its own group or brackets" {
  expect filled(citation, "title journal issue pages") == "TITLE, JOURNAL, PAGES"
  expect filled(citation, "title issue") == "TITLE"
  expect filled(`{a} ({b!} {c})`, "a c") == "A"
}

test "a need holds back the groups beside it, at any depth" {
  expect filled(`{{a!} {{b}|{c!} {d}}}`, each("b d", "d")) == ""
  expect filled(`{b}, {{a!} {c}}, {{b!} {a!} {c}}`, "c") == ""
}

test "spaces and tabs on either side of the ! are ignored" {
  template = `{{_a_!_} {b}}`.replace("_", each(" ", "\t", " \t "))
  expect filled(template, "b") == ""
  expect filled(template, "a") == "A"
}

test "so is any other whitespace, there and at the ends of a name" {
  source = each(`{title} {last_!}`, `{title} {last!_}`, `{_title_} {_last_ !_}`)
    .replace("_", each("\u{a0}", "\u{202f}", "\u{3000}", "\u{200b}"))
  expect filled(source, "title last") == "TITLE LAST"
  expect filled(source, "title") == ""
  expect lacks(source, "title") == ["last"]
  expect lacuna.parse(source).fields() == ["title", "last"]
  expect lacuna.parse(source).preview() == `{title} {last}`
}

test "whitespace doesn't hide a second !, or make a name" {
  expect mistake_in(each(`{a!_!}`, `{_!}`).replace("_", "\u{a0}")) == (:bad_name, 1)
}

test "a name can't end in !, or be blank before one" {
  field = each(`{!}`, `{a!!}`, `{ ! }`, `{a! !}`, `{!!}`, "\{\u{a0}!}", `{a\!}`)
  expect mistake_in("x {field}") == (:bad_name, 3)
}

test "the advice for a bad name mentions the !" {
  error = lacuna.TemplateError { mistake: :bad_name, column: 3 }
  expect "{error}".contains("at most one ! after it")
}

test "a ! anywhere else is ordinary text" {
  expect lacuna.parse(`{a!b}`).fields() == ["a!b"]
  expect filled(`{a!b} {!c} {d}`, "d") == "D"
  expect filled(`{{a} {b}!}`, "a") == "A"
  expect filled(`{{a} {b}!}`, "b") == "B!"
  expect filled(`{{{a}|{b}}!}<!>{c}`, "c") == "C"
}

test "words and marks beside a needed field are refused as beside any other" {
  expect mistake_in(`{a!} of {b!}`) == (:ambiguous_text, 5)
  expect mistake_in(`{a!}{, {b!}}`) == (:ambiguous_mark, 6)
}

test "a needed field is lacking only if it held a value back" {
  expect lacks(greeting, each("title first", "title")) == ["last"]
  expect lacks(greeting, each("first", "title last first")) == []
  expect lacks(price_tag, "item unit currency") == ["amount", "price"]
}

test "a value that's printed at another place wasn't held back" {
  expect lacks(life, each("name born died", "name born", "name died", "name")) == []
  expect lacks(each(`{b}, {{a!} {b}}`, `{{a!} {b}}, {b}`), "b") == []
}

test "a value was held back even if another field prints the same text" {
  values = Map<Text, Text>.of_pairs([("title", "Lee"), ("first", "Lee")])
  expect lacuna.parse(greeting).lacking(values) == ["last"]
}

test "plain text, a blank value and one that isn't asked for don't count as held back" {
  expect lacks(document, each("title", "file", "", "other")) == []
  expect lacks(document, "year file") == ["title"]
  expect lacuna.parse(document).lacking(Map.of_pairs([("year", " ")])) == []
}

test "the template's own needed field is lacking if the empty line lost a value" {
  expect lacks(contact, "city") == ["name"]
  expect lacuna.parse(contact).lacking(Map.of_pairs([("name", "  "), ("city", "CITY")])) == ["name"]
  expect lacks(contact, each("", "name")) == []
}

test "each need around a value is listed, unless it's after a fallback that can be used" {
  expect lacks(citation, "title issue") == ["journal", "volume"]
  expect lacks(`{{a!} {{b}|{c!} {d}}}`, "b d") == ["a"]
  expect lacks(`{{a!} {{b}|{c!} {d}}}`, "d") == ["a", "c"]
  expect lacks(`{{a}|{b}|({c!} {d})}`, "a d") == []
}

test "a name is listed once, in the order of the first place that qualifies" {
  expect lacks(`{b}, {{a!} {c}}, {{b!} {a!} {c}}`, "c") == ["a", "b"]
  expect lacks(`{{b!} {d}}, {{a!} {b!} {c}}`, "c") == ["a", "b"]
  expect lacks(`{{b!} {c}} {a!}`, "c") == ["b", "a"]
}

test "a template lacks what the model says, whichever fields exist" (row: Row) {
  expect_lacking_of_model(row)
}

fn row_of(first: Node, second: Node) -> Row {
  Row {
    before: [],
    middle: Labeled { labels: none, node: first },
    after: [(:space, :bare(second))],
  }
}

fn either(first: Row, second: Row, has_plain_fallback: Bool) -> Node {
  :group(Group { ends: :round, first, fallbacks: [second], has_plain_fallback })
}

// Generated rows seldom have needs at several depths. This is `(_ (_ _|_ _)|_ _) _`.
test "needs at three depths give the model's lines and lack the same fields" (
  places: [(Name, Bool); 8],
  has_plain_fallback: Bool,
) {
  fields = places.map(((name, is_needed)) => Node.field(Field { name, draws: (is_needed, true) }))
  inner = either(row_of(fields[1], fields[2]), row_of(fields[3], fields[4]), has_plain_fallback)
  outer = either(row_of(fields[0], inner), row_of(fields[5], fields[6]), has_plain_fallback: false)
  row = row_of(outer, fields[7])
  expect_lines_of_model(row)
  expect_lacking_of_model(row)
}
