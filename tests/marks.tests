// Marks at the outer end of a label or plain text. signs.tests has those that end a separator.

import lacuna
import ./helpers { filled, filled_spaced, mistake_in, spaced, whitespace }
import ./models/filling
import ./models/marks { Draft, Layers, Name, Row, expected_line, inside_layers }

test "a mark in a label is refused where it could join two parts" {
  expect mistake_in(`{name}{, {title}}{, {city}}`) == (:ambiguous_mark, 8)
  expect mistake_in(`{name}{, Tel. {phone}}`) == (:ambiguous_mark, 8)
  expect mistake_in(`{name} ({title}{, {firm}})`) == (:ambiguous_mark, 17)
  expect mistake_in(`{name}, {{title}{, {firm}}}`) == (:ambiguous_mark, 18)
  expect mistake_in(`{{name}, }{city}`) == (:ambiguous_mark, 8)
  expect mistake_in(`{name}, <at> {firm}`) == (:ambiguous_mark, 7)
  expect mistake_in(`{name} {{; {a}} {b}}`) == (:ambiguous_mark, 10)
  expect mistake_in(`{x} {-{y}}`) == (:ambiguous_mark, 6)
}

test "a refused mark comes with both ways to mend it" {
  error = lacuna.TemplateError { mistake: :ambiguous_mark, column: 8 }
  expect "{error}"
    == `column 8: move the mark between the parts, or put \ before it to keep it with its field`
}

test "an escaped mark stays with its field" {
  expect filled(`{host}{\:{port}}`, "host port") == "HOST:PORT"
  expect filled(`{host}{\:{port}}`, "port") == ":PORT"
}

test "a label keeps a mark that has no other part beyond it" {
  expect filled(`- {item}`, "item") == "- ITEM"
  expect filled(`{Dear {name},|Hello,}`, "name") == "Dear NAME,"
  expect filled(`{Dear {name},|Hello,}`, "") == "Hello,"
  expect filled(`{{a}|/{b}}`, "b") == "/B"
  expect filled(`{name} (-{discount})`, "name discount") == "NAME (-DISCOUNT)"
  expect filled(`{name} (-{discount})`, "name") == "NAME"
}

test "a mark is just text at a label's inner end" {
  expect filled(`{name}, {Tel: {phone}}`, "phone") == "Tel: PHONE"
}

test "brackets with no field aren't a part, so a mark beside them is kept" {
  expect filled(`{{a},}(x)`, "a b") == "A,(x)"
  expect filled(`(x){,{a}}`, "a b") == "(x),A"
}

test "a mark is refused even if the next part is behind brackets with no field" {
  expect mistake_in(`{{a},}(x){b}`) == (:ambiguous_mark, 5)
}

test "what follows a group follows each of its fallbacks, unless it's outside their brackets" {
  expect mistake_in(`{{a},|{b}}{c}`) == (:ambiguous_mark, 5)
  expect mistake_in(`{{a}|{b},}{c}`) == (:ambiguous_mark, 9)
  expect filled(`({{a},|{b}}){c}`, "a c") == "(A,)C"
  expect filled(`({{a},|{b}}){c}`, "c") == "C"
}

test "no kind of unescaped space hides a mark" {
  space = each(" ", "\t", "\u{a0}", "\u{202f}", "\u{3000}", "\u{200b}")
  expect mistake_in(`{a}{_: {b}}`.replace("_", space)) == (:ambiguous_mark, 6)
  expect mistake_in(`{a}{_ , {b}}`.replace("_", space)) == (:ambiguous_mark, 7)
  expect mistake_in(`{{a},_}{b}`.replace("_", space)) == (:ambiguous_mark, 5)
  expect mistake_in(`{a}, _<at> {b}`.replace("_", space)) == (:ambiguous_mark, 4)
}

test "a mark that faces another part is refused behind any whitespace" {
  for c in whitespace() {
    for mark in ",;:/-–—·•".chars {
      expect mistake_in("\{a}\{{c} {c}{mark}\{b}}") == (:ambiguous_mark, 8)
      expect mistake_in("\{\{a}{mark}{c} {c}}\{b}") == (:ambiguous_mark, 5)
    }
  }
}

test "an escaped space keeps the mark beside it in its label" {
  expect filled(`{a}{\ , {b}}`, "b") == " , B"
  expect filled(`{{a},\_}{b}`.replace("_", "\u{a0}"), "a") == "A,\u{a0}"
}

test "a mark at either end of plain text is refused where it could join two parts" {
  expect mistake_in(`{name}{, Tel.<: >{phone}}`) == (:ambiguous_mark, 8)
  expect mistake_in(`{name}{{title}|, staff}`) == (:ambiguous_mark, 16)
  expect mistake_in(spaced(`{name}{{title}|⍽, staff}`)) == (:ambiguous_mark, 17)
  expect mistake_in(`Contact:< >{name}`) == (:ambiguous_mark, 8)
  expect mistake_in(spaced(`{{title}|staff,⍽}{name}`)) == (:ambiguous_mark, 15)
  expect mistake_in(`{a}<;>-x-<;>{b}`) == (:ambiguous_mark, 7)
}

test "plain text keeps a mark that's escaped, or has no other part beyond it" {
  expect filled(`{name} ({score}|-1)`, "name") == "NAME (-1)"
  expect filled(`{name}{{title}|\, staff}`, "name") == "NAME, staff"
  expect filled(`{name}, {Tel.<: >{phone}}`, "name") == "NAME"
  expect filled(`{{score}|-1}`, "") == "-1"
}

test "plain text of nothing but marks and whitespace is accepted, escaped or not" {
  expect filled(`{name}, {{score}|-}`, "name") == "NAME, -"
  expect filled_spaced(each(`{a} {{b}|-⍽- /} {a}`, `{a} {{b}|\-⍽-\ /} {a}`), "a") == "A -⍽- / A"
  expect filled(`{a}< >—< >{b}`, "a") == "A —"
}

test "a mark that's moved between the parts never dangles, though an escaped one can" {
  expect filled(`{name}, {title}, {city}`, "title city") == "TITLE, CITY"
  expect filled(`{name}, {Tel.<: >{phone}}`, "phone") == "Tel.: PHONE"
  expect filled(`{name}{{title}|\, staff}`, "") == ", staff"
}

test "each part of a plain fallback, or of brackets with no field, has its own ends" {
  expect mistake_in(`{{a}|x,< >y}`) == (:ambiguous_mark, 7)
  expect mistake_in(`{a} (x,< >y)`) == (:ambiguous_mark, 7)
  expect filled(`{a}{{b}|,< >y}`, "") == ", y"
}

test "the first mark is reported, even if a later one is deeper" {
  expect mistake_in(`{a}{, {{b}{; {c}}}}`) == (:ambiguous_mark, 5)
  expect mistake_in(`{{a},}({b}{; {c}})`) == (:ambiguous_mark, 5)
}

test "the first mark is reported, even if its part has another mistake further on" {
  expect mistake_in(`{a}{, {{b}{; {c}} kg {d}}}`) == (:ambiguous_mark, 5)
  expect mistake_in(`{{a},}({b}{; {c}} {})`) == (:ambiguous_mark, 5)
  expect mistake_in(`{{a},}({b}{; {c}}` + "(".repeat(64)) == (:ambiguous_mark, 5)

  // These brackets have no field, so they aren't a part, and the comma is allowed.
  expect mistake_in(`{{a},|{b}{; {c}}}(\n)`) == (:ambiguous_mark, 11)
}

test "a mark takes its turn among a template's other mistakes" {
  expect mistake_in(`{a}{, {b}} {c`) == (:ambiguous_mark, 5)
  expect mistake_in(`{a}{, {b}`) == (:unclosed, 4)
  expect mistake_in(`{a} kg {b}{, {c}}`) == (:ambiguous_text, 4)
  expect mistake_in(`{a}{, {b}}` + "\n") == (:line_break, 11)
}

test "each mark that faces another part is refused in turn, and a backslash keeps it" (
  row: Row,
  names: List<Name>,
  is_padded: Bool,
) {
  var draft = Draft { padding: if is_padded { " " } else { "" } }
  draft.add_row(row, has_before: false, has_after: false)

  var source = copy draft.source
  for escaped_so_far, column in draft.columns {
    expected = (lacuna.Mistake.ambiguous_mark, column + escaped_so_far)
    expect (source, mistake_in(source)) == (source, some(expected))
    offset = source.char_list()[..column + escaped_so_far - 1].sum(c => c.utf8_size())
    source.insert(offset, `\`)
  }

  values = Map.of(names, name => (Text(name.name), name.name.upper_ascii()))
  expect lacuna.parse(source).fill(values) == expected_line(row, names, draft.padding)
}

// By the end of the last part, it's settled which of the earlier marks face another part.
test "a later mistake never hides the first mark, however deep it is" (row: Row, layers: Layers) {
  var draft = Draft { padding: "" }
  draft.add_row(inside_layers(row, layers), has_before: false, has_after: false)

  (before, after) = (draft.source[..draft.last_part_end], draft.source[draft.last_part_end..])
  column = before.char_count() + 1
  expected = if draft.columns.first() is some(first) and first < column {
    (lacuna.Mistake.ambiguous_mark, first)
  } else {
    (lacuna.Mistake.empty_separator, column)
  }

  source = "{before}<>{after}"
  expect (source, mistake_in(source)) == (source, some(expected))
}

// A longer name stands in for the !, so that the columns are the same.
test "the same mark is refused whichever fields are needed" (row: Row, needed: List<Name>) {
  var draft = Draft { padding: "" }
  draft.add_row(row, has_before: false, has_after: false)

  var with_needs = copy draft.source, without_needs = copy draft.source
  for name in needed {
    with_needs = with_needs.replace("\{{name.name}}", "\{{name.name}!}")
    without_needs = without_needs.replace("\{{name.name}}", "\{{name.name}2}")
  }

  expect (with_needs, mistake_in(with_needs)) == (with_needs, mistake_in(without_needs))
}

// Whether the line's one · has a part on each side, once the separators are taken out. A value is
// V, a labeled one starts with T and ends with x, and plain text is P.
fn mark_joins_parts(line: Str) -> Bool {
  packed = line
    .replace("Tel.", "T")
    .replace("(x)", "x")
    .char_list()
    .filter(c => not " ,;:/-–—•|".chars.has(c))
  at = packed.find('·') else return false
  packed.get(at - 1) is some('V' | 'P' | ')' | ']' | 'x')
    and packed.get(at + 1) is some('V' | 'P' | '(' | '[' | 'T')
}

// This knows nothing of which templates are refused, and looks only at the lines.
test "wherever a mark is typed, if it can join two parts it's never printed without both" (
  row: filling.Row,
) {
  set_time_limit(120s)

  // The only · is the one that's typed.
  source = filling.source_of(row)
    .replace("none", "P")
    .replace("Contact", "P")
    .replace("·", "•")
    .char_list()
  every_set =
    List.filled_by(16, mask => Map.of(filling.values_for(mask).keys(), name => (name, Text("V"))))
  for at in 0..=source.size {
    var marked = ""
    for c in source[..at] { marked.push_char(c) }
    marked.add("·")
    for c in source[at..] { marked.push_char(c) }

    template = lacuna.parse(marked) catch _ { continue }
    lines = every_set.map(values => template.fill(values)).filter(line => line.contains("·"))
    if lines.any(line => mark_joins_parts(line)) {
      expect (marked, lines.first_where(line => not mark_joins_parts(line))) == (marked, none)
    }
  }
}
