// Compares the package with a plain model, on generated templates. The model works as a person
// would with a pencil: it writes everything out, crosses out what's missing, and tidies what's
// left.

import lacuna

type Name = a | b | c | d

table Gap   | written: Str | printed: Str | strength: Int {
  space     | " "          | " "          | 0
  comma     | ", "         | ", "         | 1
  slash     | "</>"        | "/"          | 1
  dash      | " <<—>> "    | " — "        | 2
  semicolon | "<<; >>"     | "; "         | 2
  bar       | "<<< | >>>"  | " | "        | 3
}

table Ends | opener: Str | closer: Str | opening: Str | closing: Str {
  braces   | `{`         | `}`         | ""           | ""
  labeled  | `{Tel. {`   | `} (x)}`    | "Tel. "      | " (x)"
  round    | "("         | ")"         | "("          | ")"
  square   | "[ "        | " ]"        | "[ "         | " ]"
}

type Row { first: Node, rest: List<(Gap, Node)> }
type Group { ends: Ends, first: Row, fallbacks: List<Row>, has_default: Bool }
type Node = field(Name) | group(Group)

fn source_of(row: Row) -> Text {
  node_source(row.first) + row.rest.map(((gap, node)) => gap.written + node_source(node)).join("")
}

fn node_source(node: Node) -> Text {
  match node {
    :field(name) => "\{{name.name}}"
    :group(group) => {
      var choices: List<Text> = [source_of(group.first)]
      for row in group.fallbacks { choices.push(source_of(row)) }
      if group.has_default { choices.push("none") }
      "{group.ends.opener}{choices.join("|")}{group.ends.closer}"
    }
  }
}

type Mark = words(Text) | gap(Gap)

fn expected_line(row: Row, values: Map<Text, Text>) -> Text {
  var marks: List<Mark> = [:words(expected_words(row.first, values))]
  for (gap, node) in row.rest {
    marks.push(:gap(gap))
    marks.push(:words(expected_words(node, values)))
  }

  marks.retain(mark => mark != :words(""))
  while marks.first() is some(:gap(_)) { _ = marks.remove(0) }
  while marks.last() is some(:gap(_)) { _ = marks.pop() }
  while weaker_neighbor(marks) is some(at) { _ = marks.remove(at) }

  marks
    .map(mark => match mark {
      :words(text) => text
      :gap(gap) => Text(gap.printed)
    })
    .join("")
}

// Finds two separators that touch, and returns the position of the one that loses.
fn weaker_neighbor(marks: [Mark]) -> Int? {
  for at in 1..marks.size {
    if marks[at - 1] is :gap(left) and marks[at] is :gap(right) {
      return if right.strength > left.strength { at - 1 } else { at }
    }
  }

  none
}

fn expected_words(node: Node, values: Map<Text, Text>) -> Text {
  match node {
    :field(name) => values.get(name.name) else ""
    :group(group) => {
      var lines: List<Text> = [expected_line(group.first, values)]
      for row in group.fallbacks { lines.push(expected_line(row, values)) }
      if group.has_default { lines.push("none") }
      inside = lines.first_where(line => line != "") else return ""
      "{group.ends.opening}{inside}{group.ends.closing}"
    }
  }
}

// These look like the template's own punctuation, so that any tidying of a value would show.
table awkward_value(name: Name) -> Str {
  :a => "A"
  :b => ", b, "
  :c => "()"
  :d => `{a}<; >\`
}

// Each bit of the mask supplies one field.
fn values_for(mask: Int) -> Map<Text, Text> {
  supplied = Name.all.filter(name => ((mask >> Int(name)) & 1) == 1)
  Map.of(supplied, name => (Text(name.name), Text(awkward_value(name))))
}

test "a template is filled as the model fills it, whichever fields exist" (row: Row) {
  template = lacuna.parse(source_of(row))
  for mask in 0..16 {
    expect template.fill(values_for(mask)) == expected_line(row, values_for(mask))
  }
}

test "a preview is the model's line for the fields that are left" (row: Row, hidden: List<Name>) {
  template = lacuna.parse(source_of(row))
  var left = values_for(15)
  for name in hidden { _ = left.swap_remove(name.name) }
  without = hidden.map(name => Text(name.name))
  expect template.preview_with(values_for(15), without) == expected_line(row, left)
}

// Whether the line's one · has a part on each side, once the separators are taken out. A value is
// V, and a labeled one starts with T and ends with x.
fn mark_joins_parts(line: Str) -> Bool {
  packed =
    line.replace("Tel.", "T").replace("(x)", "x").char_list().filter(c => not " ,/—;|".chars.has(c))
  at = packed.find('·') else return false
  packed.get(at - 1) is some('V' | ')' | ']' | 'x')
    and packed.get(at + 1) is some('V' | '(' | '[' | 'T')
}

// This knows nothing of which templates are refused, and looks only at the lines.
test "wherever a mark is typed, if it can join two parts it's never printed without both" (
  row: Row,
) {
  // A mark in plain text is printed as it was written, so there's none of that here.
  source = source_of(row).replace("|none", "").char_list()
  every_set = List.filled_by(16, mask => Map.of(values_for(mask).keys(), name => (name, Text("V"))))
  for at in 0..=source.size {
    var marked = ""
    for c in source[..at] { marked.push_char(c) }
    marked.add("·")
    for c in source[at..] { marked.push_char(c) }

    template = lacuna.parse(marked) catch _ { continue }
    lines = every_set.map(values => template.fill(values)).filter(line => line.contains("·"))
    if lines.any(line => mark_joins_parts(line)) {
      expect (marked, lines.first_where(line => not mark_joins_parts(line))) == (marked, none)
    }
  }
}

// Every short string of these is tried, which covers templates that nobody would think to write.
const tokens = [`{a}`, `{b}`, `{`, `}`, "(", ")", "|", "<;>", " ", "x", `\`]

fn expect_clean_or_refused(source: Str) {
  template = lacuna.parse(source) catch error {
    expect 1 <= error.column <= source.char_count() + 1
    return
  }

  // What's escaped is printed as it was written, clean or not.
  if source.has('\\') { return }

  for names in ["", "a", "b", "a b"] {
    line = template.fill(Map.of(names.words().list(), name => (Text(name), name.upper_ascii())))
    expect line == line.trim()
    expect line.count("(") == line.count(")")

    packed = "({line.replace(" ", "")})"
    expect line.is_empty() or not ["()", "(;", ";)", ";;"].any(flaw => packed.contains(flaw))
  }
}

fn try_every_ending(start: Str, tokens_left: Int) {
  expect_clean_or_refused(start)
  if tokens_left == 0 { return }
  for token in tokens { try_every_ending("{start}{token}", tokens_left - 1) }
}

test "every template of up to five tokens is refused, or gives clean lines" {
  try_every_ending("", 5)
}

test "any text at all is read or refused" (source: Text) {
  template = lacuna.parse(source) catch error {
    expect 1 <= error.column <= source.char_count() + 1
    return
  }

  expect template.preview(without: template.fields()) == template.fill(Map())
}
