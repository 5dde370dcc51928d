// Generated templates, and a plain model of how they're filled. It works as a person would with a
// pencil: it writes everything out, crosses out what's missing, and tidies what's left.

import lacuna
import ../helpers { Mark, marks }

pub type Name = a | b | c | d

pub table Angled | written: Str | printed: Str | strength: Int {
  slash          | "</>"        | "/"          | 1
  dash           | " <<—>> "    | " — "        | 2
  semicolon      | "<<; >>"     | "; "         | 2
  bar            | "<<< | >>>"  | " | "        | 3
}

pub type Joint =
  | touching
  | space
  | bare(Mark)
  | two_bare(Mark, Mark)
  | two_tight(Mark, Mark)
  | angled(Angled)

type Gap { written: Text, printed: Text, strength: Int }

// A bare separator can't stand beside a label or plain text, so there it's put in < >.
fn gap_of(joint: Joint, is_beside_text: Bool) -> Gap {
  (text, strength): (Text, Int) = match joint {
    :touching => ("", -1)
    :space => (" ", 0)
    :bare(mark) => ("{marks[mark]} ", 1)
    :two_bare(first, second) => (" {marks[first]}{marks[second]} ", 1)
    :two_tight(first, second) => ("{marks[first]}{marks[second]}", 1)
    :angled(angled) => return Gap {
      written: angled.written,
      printed: angled.printed,
      strength: angled.strength,
    }
  }

  if is_beside_text {
    return Gap { written: "<{text} >", printed: "{text} ", strength: 1 }
  }

  Gap { written: text, printed: text, strength }
}

pub table Ends | opener: Str | closer: Str | opening: Str | closing: Str {
  braces       | `{`         | `}`         | ""           | ""
  labeled      | `{Tel. {`   | `} (x)}`    | "Tel. "      | " (x)"
  round        | "("         | ")"         | "("          | ")"
  square       | "[ "        | " ]"        | "[ "         | " ]"
}

pub table Labels | before: Str | after: Str {
  leading        | "Tel. "     | ""
  trailing       | ""          | " (x)"
  both           | "Tel. "     | " (x)"
}

// One part always has a field, or the row would be plain text.
pub data Row { before: List<(Part, Joint)>, middle: Labeled, after: List<(Joint, Part)> }
pub type Part = bare(Node) | labeled(Labeled) | plain
pub data Labeled { labels: Labels?, node: Node }
pub data Group { ends: Ends, first: Row, fallbacks: List<Row>, has_plain_fallback: Bool }
pub type Node = field(Field) | group(Group)

// Only one field in four is needed, so that most rows are still printed with parts missing.
pub data Field { name: Name, draws: (Bool, Bool) = (false, false) }

fn Field.is_needed(self) -> Bool { @draws == (true, true) }

fn parts_of(row: Row) -> List<Part> {
  row.before.map(pair => pair.0) + [Part.labeled(row.middle)] + row.after.map(pair => pair.1)
}

// Returns what stands between each part and the next.
fn gaps_of(row: Row) -> List<Gap> {
  parts = parts_of(row)
  joints = row.before.map(pair => pair.1) + row.after.map(pair => pair.0)
  List.filled_by(
    joints.size,
    at => gap_of(joints[at], text_after(parts[at]) != "" or text_before(parts[at + 1]) != ""),
  )
}

fn text_before(part: Part) -> Str {
  match part {
    :bare(_) => ""
    :labeled(labeled) => labeled.labels?.before else ""
    :plain => "Contact"
  }
}

fn text_after(part: Part) -> Str {
  match part {
    :bare(_) => ""
    :labeled(labeled) => labeled.labels?.after else ""
    :plain => "Contact"
  }
}

fn node_of(part: Part) -> read Node? {
  match part {
    :bare(node) => node
    :labeled(labeled) => labeled.node
    :plain => none
  }
}

pub fn nodes_of(row: Row) -> List<Node> { parts_of(row).filter_map(part => copy node_of(part)) }

pub fn rows_of(group: Group) -> List<Row> { [group.first] + group.fallbacks }

pub fn source_of(row: Row) -> Text {
  gaps = gaps_of(row)
  var source = ""
  for at, part in parts_of(row) {
    if at > 0 { source.add(gaps[at - 1].written) }
    source.add(text_before(part))
    if node_of(part) is some(node) { source.add(node_source(node) + text_after(part)) }
  }

  source
}

fn node_source(node: Node) -> Text {
  match node {
    :field(field) => `{` + field.name.name + if field.is_needed() { `!}` } else { `}` }
    :group(group) => {
      rows = rows_of(group)
      var fallbacks = rows.map(row => source_of(row))
      if group.has_plain_fallback { fallbacks.push("none") }

      // Fallbacks after one that's always present are refused, so they aren't written. The expected
      // line still takes them into account, which shows that they'd never be printed.
      if rows.find_where(row => can_be_used(row, Map())) is some(at) { fallbacks.truncate(at + 1) }

      "{group.ends.opener}{fallbacks.join("|")}{group.ends.closer}"
    }
  }
}

pub fn Field.is_wanting(self, values: Map<Text, Text>) -> Bool {
  @is_needed() and not values.has(@name.name)
}

type Piece = words(Text) | gap(Gap)

pub fn expected_line(row: Row, values: Map<Text, Text>) -> Text {
  if nodes_of(row).any(node => node is :field(field) and field.is_wanting(values)) { return "" }

  gaps = gaps_of(row)
  var pieces = List<Piece>()
  for at, part in parts_of(row) {
    if at > 0 { pieces.push(:gap(gaps[at - 1])) }
    pieces.push(:words(expected_part(part, values)))
  }

  pieces.retain(piece => piece != :words(""))
  while pieces.first() is some(:gap(_)) { _ = pieces.remove(0) }
  while pieces.last() is some(:gap(_)) { _ = pieces.pop() }
  while weaker_neighbor(pieces) is some(at) { _ = pieces.remove(at) }

  pieces
    .map(piece => match piece {
      :words(text) => text
      :gap(gap) => gap.printed
    })
    .join("")
}

// Finds two separators that touch, and returns the position of the one that loses.
fn weaker_neighbor(pieces: [Piece]) -> Int? {
  for at in 1..pieces.size {
    if pieces[at - 1] is :gap(left) and pieces[at] is :gap(right) {
      return if right.strength > left.strength { at - 1 } else { at }
    }
  }

  none
}

fn expected_part(part: Part, values: Map<Text, Text>) -> Text {
  node = node_of(part) else return "Contact"
  words = expected_words(node, values)
  if words == "" { "" } else { "{text_before(part)}{words}{text_after(part)}" }
}

fn expected_words(node: Node, values: Map<Text, Text>) -> Text {
  match node {
    :field(field) => values.get(field.name.name) else ""
    :group(group) => {
      var lines = rows_of(group)
        .filter(row => has_more_than_plain_text(row, values))
        .map(row => expected_line(row, values))
      if group.has_plain_fallback { lines.push("none") }
      inside = lines.first_where(line => line != "") else return ""
      "{group.ends.opening}{inside}{group.ends.closing}"
    }
  }
}

fn has_more_than_plain_text(row: Row, values: Map<Text, Text>) -> Bool {
  parts_of(row).any(part => part is not :plain and expected_part(part, values) != "")
}

pub fn can_be_used(row: Row, values: Map<Text, Text>) -> Bool {
  has_more_than_plain_text(row, values) and expected_line(row, values) != ""
}

// These look like the template's own punctuation, so that any tidying of a value would show.
table awkward_value(name: Name) -> Str {
  :a => "A"
  :b => ", b, "
  :c => "()"
  :d => `{a}<; >\`
}

// Each bit of the mask supplies one field.
pub fn values_for(mask: Int) -> Map<Text, Text> {
  supplied = Name.all.filter(name => ((mask >> Int(name)) & 1) == 1)
  Map.of(supplied, name => (Text(name.name), Text(awkward_value(name))))
}

pub fn expect_lines_of_model(row: Row) {
  source = source_of(row)
  template = lacuna.parse(source)
  for mask in 0..16 {
    values = values_for(mask)
    expect (source, template.fill(values)) == (source, expected_line(row, values))
  }
}
