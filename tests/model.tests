// Compares the package with a plain model, on generated templates. The model works as a person
// would with a pencil: it writes everything out, crosses out what's missing, and tidies what's
// left.

import lacuna
import unicode
import ./helpers { Mark, marks, values_of }

type Name = a | b | c | d

table Angled | written: Str | printed: Str | strength: Int {
  slash      | "</>"        | "/"          | 1
  dash       | " <<—>> "    | " — "        | 2
  semicolon  | "<<; >>"     | "; "         | 2
  bar        | "<<< | >>>"  | " | "        | 3
}

type Joint =
  | touching
  | space
  | bare(Mark)
  | two_bare(Mark, Mark)
  | two_tight(Mark, Mark)
  | angled(Angled)

type Gap { written: Text, printed: Text, strength: Int }

// A bare separator can't stand beside a label or fixed text, so there it's put in < >.
fn gap_of(joint: Joint, is_beside_text: Bool) -> Gap {
  (text, strength): (Text, Int) = match joint {
    :touching => ("", -1)
    :space => (" ", 0)
    :bare(mark) => ("{marks[mark]} ", 1)
    :two_bare(first, second) => (" {marks[first]}{marks[second]} ", 1)
    :two_tight(first, second) => ("{marks[first]}{marks[second]}", 1)
    :angled(angled) => return Gap {
      written: angled.written,
      printed: angled.printed,
      strength: angled.strength,
    }
  }

  if is_beside_text {
    return Gap { written: "<{text} >", printed: "{text} ", strength: 1 }
  }

  Gap { written: text, printed: text, strength }
}

table Ends | opener: Str | closer: Str | opening: Str | closing: Str {
  braces   | `{`         | `}`         | ""           | ""
  labeled  | `{Tel. {`   | `} (x)}`    | "Tel. "      | " (x)"
  round    | "("         | ")"         | "("          | ")"
  square   | "[ "        | " ]"        | "[ "         | " ]"
}

table Labels | before: Str | after: Str {
  leading    | "Tel. "     | ""
  trailing   | ""          | " (x)"
  both       | "Tel. "     | " (x)"
}

// One part always has a field, or the row would be plain text.
type Row { before: List<(Part, Joint)>, middle: Labeled, after: List<(Joint, Part)> }
type Part = bare(Node) | labeled(Labeled) | fixed
type Labeled { labels: Labels?, node: Node }
type Group { ends: Ends, first: Row, fallbacks: List<Row>, has_default: Bool }
type Node = field(Field) | group(Group)

// Only one field in four is needed, so that most rows are still printed with parts missing.
type Field { name: Name, draws: (Bool, Bool) = (false, false) }

fn Field.is_needed(self) -> Bool { @draws == (true, true) }

fn parts_of(row: Row) -> List<Part> {
  row.before.map(pair => pair.0) + [Part.labeled(row.middle)] + row.after.map(pair => pair.1)
}

// Returns what stands between each part and the next.
fn gaps_of(row: Row) -> List<Gap> {
  parts = parts_of(row)
  joints = row.before.map(pair => pair.1) + row.after.map(pair => pair.0)
  List.filled_by(
    joints.size,
    at => gap_of(joints[at], text_after(parts[at]) != "" or text_before(parts[at + 1]) != ""),
  )
}

fn text_before(part: Part) -> Str {
  match part {
    :bare(_) => ""
    :labeled(labeled) => labeled.labels?.before else ""
    :fixed => "Contact"
  }
}

fn text_after(part: Part) -> Str {
  match part {
    :bare(_) => ""
    :labeled(labeled) => labeled.labels?.after else ""
    :fixed => "Contact"
  }
}

fn node_of(part: Part) -> read Node? {
  match part {
    :bare(node) => node
    :labeled(labeled) => labeled.node
    :fixed => none
  }
}

fn nodes_of(row: Row) -> List<Node> { parts_of(row).filter_map(part => copy node_of(part)) }

fn rows_of(group: Group) -> List<Row> { [group.first] + group.fallbacks }

fn source_of(row: Row) -> Text {
  gaps = gaps_of(row)
  var source = ""
  for at, part in parts_of(row) {
    if at > 0 { source.add(gaps[at - 1].written) }
    source.add(text_before(part))
    if node_of(part) is some(node) { source.add(node_source(node) + text_after(part)) }
  }

  source
}

fn node_source(node: Node) -> Text {
  match node {
    :field(field) => `{` + field.name.name + if field.is_needed() { `!}` } else { `}` }
    :group(group) => {
      rows = rows_of(group)
      var choices = rows.map(row => source_of(row))
      if group.has_default { choices.push("none") }

      // Fallbacks after one that's always present are refused, so they aren't written. The expected
      // line still takes them into account, which shows that they'd never be printed.
      if rows.find_where(row => can_be_used(row, Map())) is some(at) { choices.truncate(at + 1) }

      "{group.ends.opener}{choices.join("|")}{group.ends.closer}"
    }
  }
}

fn Field.is_wanting(self, values: Map<Text, Text>) -> Bool {
  @is_needed() and not values.has(@name.name)
}

type Piece = words(Text) | gap(Gap)

fn expected_line(row: Row, values: Map<Text, Text>) -> Text {
  if nodes_of(row).any(node => node is :field(field) and field.is_wanting(values)) { return "" }

  gaps = gaps_of(row)
  var pieces = List<Piece>()
  for at, part in parts_of(row) {
    if at > 0 { pieces.push(:gap(gaps[at - 1])) }
    pieces.push(:words(expected_part(part, values)))
  }

  pieces.retain(piece => piece != :words(""))
  while pieces.first() is some(:gap(_)) { _ = pieces.remove(0) }
  while pieces.last() is some(:gap(_)) { _ = pieces.pop() }
  while weaker_neighbor(pieces) is some(at) { _ = pieces.remove(at) }

  pieces
    .map(piece => match piece {
      :words(text) => text
      :gap(gap) => gap.printed
    })
    .join("")
}

// Finds two separators that touch, and returns the position of the one that loses.
fn weaker_neighbor(pieces: [Piece]) -> Int? {
  for at in 1..pieces.size {
    if pieces[at - 1] is :gap(left) and pieces[at] is :gap(right) {
      return if right.strength > left.strength { at - 1 } else { at }
    }
  }

  none
}

fn expected_part(part: Part, values: Map<Text, Text>) -> Text {
  node = node_of(part) else return "Contact"
  words = expected_words(node, values)
  if words == "" { "" } else { "{text_before(part)}{words}{text_after(part)}" }
}

fn expected_words(node: Node, values: Map<Text, Text>) -> Text {
  match node {
    :field(field) => values.get(field.name.name) else ""
    :group(group) => {
      var lines = rows_of(group)
        .filter(row => has_more_than_fixed_text(row, values))
        .map(row => expected_line(row, values))
      if group.has_default { lines.push("none") }
      inside = lines.first_where(line => line != "") else return ""
      "{group.ends.opening}{inside}{group.ends.closing}"
    }
  }
}

fn has_more_than_fixed_text(row: Row, values: Map<Text, Text>) -> Bool {
  parts_of(row).any(part => part is not :fixed and expected_part(part, values) != "")
}

fn can_be_used(row: Row, values: Map<Text, Text>) -> Bool {
  has_more_than_fixed_text(row, values) and expected_line(row, values) != ""
}

// These look like the template's own punctuation, so that any tidying of a value would show.
table awkward_value(name: Name) -> Str {
  :a => "A"
  :b => ", b, "
  :c => "()"
  :d => `{a}<; >\`
}

// Each bit of the mask supplies one field.
fn values_for(mask: Int) -> Map<Text, Text> {
  supplied = Name.all.filter(name => ((mask >> Int(name)) & 1) == 1)
  Map.of(supplied, name => (Text(name.name), Text(awkward_value(name))))
}

fn expect_lines_of_model(row: Row) {
  source = source_of(row)
  template = lacuna.parse(source)
  for mask in 0..16 {
    values = values_for(mask)
    expect (source, template.fill(values)) == (source, expected_line(row, values))
  }
}

test "a template is filled as the model fills it, whichever fields exist" (row: Row) {
  expect_lines_of_model(row)
}

// Generated rows are mostly short, so they'd seldom bring a given pair of separators together.
test "every two kinds of separator meet as in the model, beside every kind of part" {
  var joints: List<Joint> = [:touching, :space, :two_bare(0, 4), :two_tight(0, 4)]
  joints.extend(List.filled_by(9, mark => Joint.bare(mark)))
  joints.extend(Angled.all.map(angled => Joint.angled(angled)))

  ends = [
    Part.bare(:field(Field { name: :a })),
    :labeled(Labeled { labels: :both, node: :field(Field { name: :c }) }),
    :fixed,
  ]
  (first, last) = (each(ends), each(ends))
  middle = Labeled { labels: none, node: :field(Field { name: :b }) }
  for left in joints {
    for right in joints {
      expect_lines_of_model(Row { before: [(first, left)], middle, after: [(right, last)] })
    }
  }
}

test "a preview is the model's line for the fields that are left" (row: Row, hidden: List<Name>) {
  template = lacuna.parse(source_of(row))
  var left = values_for(15)
  for name in hidden { _ = left.swap_remove(name.name) }
  without = hidden.map(name => Text(name.name))
  expect template.preview_with(values_for(15), without) == expected_line(row, left)
}

// These leave out the fallbacks that `node_source` does.
fn written_rows(group: Group) -> List<Row> {
  var rows = rows_of(group)
  if rows.find_where(row => can_be_used(row, Map())) is some(at) { rows.truncate(at + 1) }
  rows
}

fn holds(row: Row, name: Name) -> Bool {
  nodes_of(row).any(node => match node {
    :field(field) => field.name == name
    :group(group) => written_rows(group).any(inner => holds(inner, name))
  })
}

// Returns the name at each place that qualifies, from left to right.
fn lacking_places(row: Row, values: Map<Text, Text>, left_out: [Name]) -> List<Text> {
  var places = List<Text>()
  for node in nodes_of(row) {
    match node {
      :field(field) => if field.is_wanting(values) and left_out.any(name => holds(row, name)) {
        places.push(field.name.name)
      }
      :group(group) => {
        rows = rows_of(group)
        for at, inner in rows {
          if rows[..at].any(earlier => can_be_used(earlier, values)) { continue }
          places.append(lacking_places(inner, values, left_out))
        }
      }
    }
  }

  places
}

// Each value is a digit of its own, so the real line shows which were left out.
fn expect_lacking_of_model(row: Row) {
  source = source_of(row)
  template = lacuna.parse(source)
  for mask in 0..16 {
    supplied = Name.all.filter(name => values_for(mask).has(name.name))
    values = Map.of(supplied, name => (Text(name.name), "{Int(name)}"))
    line = template.fill(values)
    left_out = supplied.filter(name => not line.contains("{Int(name)}"))
    expected = Set.of(lacking_places(row, values, left_out)).keys()
    expect (source, supplied, template.lacking(values)) == (source, supplied, expected)
  }
}

test "a template lacks what the model says, whichever fields exist" (row: Row) {
  expect_lacking_of_model(row)
}

fn row_of(first: Node, second: Node) -> Row {
  Row {
    before: [],
    middle: Labeled { labels: none, node: first },
    after: [(:space, :bare(second))],
  }
}

fn either(first: Row, second: Row, has_default: Bool) -> Node {
  :group(Group { ends: :round, first, fallbacks: [second], has_default })
}

// Generated rows seldom have needs at several depths. This is `(_ (_ _|_ _)|_ _) _`.
test "needs at three depths give the model's lines and lack the same fields" (
  places: [(Name, Bool); 8],
  has_default: Bool,
) {
  fields = places.map(((name, is_needed)) => Node.field(Field { name, draws: (is_needed, true) }))
  inner = either(row_of(fields[1], fields[2]), row_of(fields[3], fields[4]), has_default)
  outer = either(row_of(fields[0], inner), row_of(fields[5], fields[6]), has_default: false)
  row = row_of(outer, fields[7])
  expect_lines_of_model(row)
  expect_lacking_of_model(row)
}

// Whether the line's one · has a part on each side, once the separators are taken out. A value is
// V, a labeled one starts with T and ends with x, and plain text is P.
fn mark_joins_parts(line: Str) -> Bool {
  packed = line
    .replace("Tel.", "T")
    .replace("(x)", "x")
    .char_list()
    .filter(c => not " ,;:/-–—•|".chars.has(c))
  at = packed.find('·') else return false
  packed.get(at - 1) is some('V' | 'P' | ')' | ']' | 'x')
    and packed.get(at + 1) is some('V' | 'P' | '(' | '[' | 'T')
}

// This knows nothing of which templates are refused, and looks only at the lines.
test "wherever a mark is typed, if it can join two parts it's never printed without both" (
  row: Row,
) {
  set_time_limit(120s)

  // The only · is the one that's typed.
  source = source_of(row).replace("none", "P").replace("Contact", "P").replace("·", "•").char_list()
  every_set = List.filled_by(16, mask => Map.of(values_for(mask).keys(), name => (name, Text("V"))))
  for at in 0..=source.size {
    var marked = ""
    for c in source[..at] { marked.push_char(c) }
    marked.add("·")
    for c in source[at..] { marked.push_char(c) }

    template = lacuna.parse(marked) catch _ { continue }
    lines = every_set.map(values => template.fill(values)).filter(line => line.contains("·"))
    if lines.any(line => mark_joins_parts(line)) {
      expect (marked, lines.first_where(line => not mark_joins_parts(line))) == (marked, none)
    }
  }
}

// This too looks only at the lines. Field e is typed with its sign, just before each { or bracket
// and just after each } or bracket, and only that sign is a ·.
test "wherever a sign is typed after a space, it's printed with its own field and no other" (
  row: Row,
  lead: List<Mark>,
) {
  set_time_limit(120s)

  source = source_of(row).replace("·", "•")
  signed = lead.map(mark => marks[mark]).join(" ").replace("·", "•") + ` ·{e}`
  for at in 0..=source.size {
    if source.get(at) is not some('{' | '(' | '[')
        and source.get(at - 1) is not some('}' | ')' | ']') {
      continue
    }

    marked = source[..at] + signed + source[at..]
    template = lacuna.parse(marked) catch _ { continue }
    for mask in 0..32 {
      var values = values_for(mask)
      if mask >= 16 { values["e"] = "€" }
      line = template.fill(values)
      expect (marked, line) == (marked, line.replace("·", "").replace("€", "·€"))
    }
  }
}

// Every short string of these is tried, which covers templates that nobody would think to write.
const tokens = [`{a}`, `{b}`, `{`, `}`, "(", ")", "|", "<;>", ",", " ", "x", `\`]

fn lines_of(template: lacuna.Template) -> List<Text> {
  ["", "a", "b", "a b"].map(names => template.fill(values_of(names)))
}

fn expect_clean_or_refused(source: Str) {
  template = lacuna.parse(source) catch error {
    expect 1 <= error.column <= source.char_count() + 1
    return
  }

  lines = lines_of(template)
  if first_escape(source) is some(at) { return expect_escape_is_text(source, at, lines) }

  for line in lines {
    expect line == line.trim()
    expect line.count("(") == line.count(")")
    expect not closes_before_opening(line)

    packed = "({line.replace(" ", "")})"
    expect line.is_empty() or not ["()", "(;", ";)", ";;"].any(flaw => packed.contains(flaw))
  }

  // A comma that joins two values must never dangle. With two, the lines don't say which is which.
  if source.count(",") == 1 and lines.any(line => comma_joins_values(line)) {
    for line in lines {
      // When one of those values is missing, the comma may go on to join fixed text.
      expect not line.has(',') or comma_joins_values(line.replace("x", "A"))
    }
  }
}

// These stand in for an escaped space and an escaped comma. They keep their backslashes, or they
// could be read as part of a separator.
const kept_space = "\\\u{a0}"
const kept_mark = `\·`

// Returns the offset of the first backslash that isn't a stand-in's.
fn first_escape(source: Str) -> Int? {
  for at, byte in source.bytes {
    rest = source.bytes[at..]
    if byte == '\\' and not rest.starts_with(kept_space) and not rest.starts_with(kept_mark) {
      return at
    }
  }

  none
}

// An escaped character is printed as it was written, clean or not. So a digit takes its place, and
// that template has to be clean, and to give the same lines apart from the digit.
fn expect_escape_is_text(source: Str, backslash: Size, lines: [Text]) {
  escaped = source[backslash + 1..backslash + 2]

  // Each escape gets its own digit. A space is blank even when it's escaped, so its stand-in is
  // too. Two commas can be plain text of nothing but marks, so there the stand-in is a mark.
  written: Text = match escaped {
    " " => kept_space
    "," if source.count(",") > 1 => kept_mark
    else => "{source.count(`\`)}"
  }

  stand_in = written.trim_prefix(`\`)
  plain = source[..backslash] + written + source[backslash + 2..]
  expect_clean_or_refused(plain)

  plain_lines = lines_of(lacuna.parse(plain)).map(line => line.replace(stand_in, escaped))
  expect lines.map(line => line.replace(stand_in, escaped)) == plain_lines
}

fn closes_before_opening(line: Str) -> Bool {
  any end in 0..=line.size {
    line.bytes[..end].count(b => b == ')') > line.bytes[..end].count(b => b == '(')
  }
}

fn comma_joins_values(line: Str) -> Bool {
  packed = line.replace(" ", "").replace("B", "A")
  ["A,A", "A),A", "A,(A"].any(joined => packed.contains(joined))
}

fn try_every_ending(start: Str, tokens_left: Int) {
  expect_clean_or_refused(start)
  if tokens_left == 0 { return }
  for token in tokens { try_every_ending("{start}{token}", tokens_left - 1) }
}

test "every template of up to five tokens is refused, or gives clean lines" {
  try_every_ending("", 5)
}

test "any text at all is read or refused" (source: Text) {
  template = lacuna.parse(source) catch error {
    expect 1 <= error.column <= source.char_count() + 1
    return
  }

  expect template.preview(without: template.fields()) == template.fill(Map())
}

// Swaps each stop in a template for ¶ if another was written next to it, or else for §. Those are
// never left out, so the line shows where each of the template's stops would be.
fn with_stand_ins(source: Str) -> Text {
  chars = source.replace(`\.`, ".").char_list()
  var marked = ""
  for at, c in chars {
    is_in_a_row = chars.get(at - 1) == '.' or chars.get(at + 1) == '.'
    marked.push_char(if c != '.' { c } else if is_in_a_row { '¶' } else { '§' })
  }

  marked
}

fn without_doubled_stops(marked: Str) -> Text {
  chars = marked.char_list()
  var line = ""
  for at, c in chars {
    follows_ending = chars.get(at - 1) is some('.' | '§' | '¶' | '?' | '!')
    starts_word =
      chars.get(at + 1) is some(next) and (unicode.is_letter(next) or unicode.is_digit(next))
    if c == '§' and follows_ending and not starts_word { continue }
    line.push_char(if c is '§' | '¶' { '.' } else { c })
  }

  line
}

table value_with_stops(name: Name) -> Str {
  :a => "Éa?"
  :b => ". b!.."
  :c => "7 Inc."
  :d => "(d)"
}

fn expect_stops_of_model(source: Str, masks: Int) {
  marked = lacuna.parse(with_stand_ins(source)) catch _ {
    expect lacuna.parse(source) fails lacuna.TemplateError { .. }
    return
  }

  template = lacuna.parse(source)
  for mask in 0..masks {
    supplied = Name.all.filter(name => ((mask >> Int(name)) & 1) == 1)
    values = Map.of(supplied, name => (Text(name.name), Text(value_with_stops(name))))
    expect (source, template.fill(values)) == (source, without_doubled_stops(marked.fill(values)))
  }
}

const dotted_texts = [".", "..", `\.`, `.\.`, ". ", ".x", "x.", "?", "!.", ".é.", "(.<.>.)"]

type DottedText = Int where 0 <= it < 11

test "stops are left out as in the model, whatever text has them" (
  row: Row,
  picks: [DottedText; 6],
) {
  texts = picks.map(pick => Text(dotted_texts[pick]))
  source = source_of(row)
    .replace("Tel. ", texts[0])
    .replace(" (x)", texts[1])
    .replace("Contact", texts[2])
    .replace("none", "{texts[3]}<.>{texts[4]}")
    .replace("</>", "<.>")
    .replace("<<; >>", "<<. >>")
    .replace("<<< | >>>", "<<<{texts[5].replace("(.<.>.)", "...")}>>>")
  _ = lacuna.parse(source)
  expect_stops_of_model(source, masks: 16)
}

const stop_tokens = [`{a}`, `{b}`, ".", `\.`, "<.>", "<..>", "<?>", "!", "x", " "]

fn try_every_dotted_ending(frame: Str, start: Str, tokens_left: Int) {
  expect_stops_of_model(frame.replace("_", start), masks: 4)
  if tokens_left == 0 { return }
  for token in stop_tokens {
    try_every_dotted_ending(frame, "{start}{token}", tokens_left - 1)
  }
}

test "every four tokens lose the model's stops, as a template, a fallback or in brackets" {
  try_every_dotted_ending(each("_", `{a}{{b}|_}{a}`, `{a}.(_).`), "", 4)
}
