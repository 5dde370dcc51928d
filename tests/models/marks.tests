// Generated templates that have labels and plain text everywhere, and a plain model of which of
// their marks are refused.

import ../helpers { Mark, marks }

// What labels and plain text are made of.
pub type Bit =
  | mark(Mark)
  | escaped_mark(Mark)
  | word
  | no_break_space
  | escaped_space
  | escaped_backslash
  | aside

fn written(bit: Bit) -> Text {
  match bit {
    :mark(mark) => marks[mark]
    :escaped_mark(mark) => `\` + marks[mark]
    :word => "é"
    :no_break_space => "\u{a0}"
    :escaped_space => `\ `
    :escaped_backslash => `\\`
    :aside => "(-x<;>y,)"
  }
}

fn printed(bit: Bit) -> Text {
  match bit {
    :mark(mark) | :escaped_mark(mark) => marks[mark]
    :word => "é"
    :no_break_space => "\u{a0}"
    :escaped_space => " "
    :escaped_backslash => `\`
    :aside => "(-x;y,)"
  }
}

pub type Label = List<Bit> where it.size <= 2
pub type Name = a | b | c
pub data Labeled { label_before: Label, node: Node, label_after: Label }
pub type Part = labeled(Labeled) | bare(Node) | plain(Plain)
pub type Node = field(Name) | group(Group)
pub data Group { is_bracketed: Bool, first: Row, fallbacks: List<Row>, plain_fallback: Plain? }

// The middle is a mark or else a word, so the text is never blank.
pub data Plain { before: Label, middle: Mark?, after: Label }

fn Plain.bits(self) -> List<Bit> {
  @before + [if @middle is some(mark) { Bit.mark(mark) } else { Bit.word }] + @after
}

// One part always has a field, or the row would be plain text.
pub data Row { before: List<Part>, middle: Labeled, after: List<Part> }

fn parts_of(row: Row) -> List<Part> { row.before + [Part.labeled(row.middle)] + row.after }

fn rows_of(group: Group) -> List<Row> { [group.first] + group.fallbacks }

fn labeled_of(part: Part) -> Labeled? {
  match part {
    :labeled(labeled) => labeled
    :bare(node) => Labeled { label_before: [], node, label_after: [] }
    :plain(_) => none
  }
}

// Two parts touch, unless there's text between them.
fn touch(left: Part, right: Part) -> Bool {
  labeled_of(left)?.label_after.size == 0 and labeled_of(right)?.label_before.size == 0
}

// A template's source, with the columns of the marks that have to be refused.
pub data Draft {
  padding: Text,
  source: Text = "",
  columns: List<Int> = [],

  // The offset just after the last field, or the last plain text that's a part of its own.
  last_part_end: Size = 0,
}

// The flags say whether the template has another part before and after the row.
pub fn Draft.add_row(edit self, row: Row, has_before: Bool, has_after: Bool) {
  parts = parts_of(row)
  @source.add(@padding)
  for at, part in parts {
    if at > 0 and not touch(parts[at - 1], part) { @source.add("{@padding}<_>{@padding}") }
    if part is :plain(plain) {
      @add_plain(plain, has_before or at > 0, has_after or at < parts.size - 1)
      @last_part_end = @source.size
    }

    if labeled_of(part) is some(labeled) {
      @add_labeled(labeled, has_before or at > 0, has_after or at < parts.size - 1)
    }
  }

  @source.add(@padding)
}

fn Draft.add_labeled(edit self, labeled: Labeled, has_before: Bool, has_after: Bool) {
  for at, bit in labeled.label_before {
    @add_bit(bit, has_before and is_spaces(labeled.label_before[..at]))
  }

  match labeled.node {
    :field(name) => {
      @source.add("\{{name.name}}")
      @last_part_end = @source.size
    }
    :group(group) => {
      is_open = not group.is_bracketed
      @source.add(if is_open { `{` } else { "[" })

      // Fallbacks after one that's always present are refused, so they aren't written.
      var is_closed = false
      for at, row in rows_of(group) {
        if is_closed { break }
        if at > 0 { @source.add("|") }
        @add_row(row, is_open and has_before, is_open and has_after)
        is_closed = is_usable(row, names: [])
      }

      if not is_closed and group.plain_fallback is some(plain) {
        @source.add("|")
        @add_plain(plain, is_open and has_before, is_open and has_after)
        @source.add(@padding)
      }

      @source.add(if is_open { `}` } else { "]" })
    }
  }

  for at, bit in labeled.label_after {
    @add_bit(bit, has_after and is_spaces(labeled.label_after[at + 1..]))
  }
}

fn Draft.add_plain(edit self, plain: Plain, has_before: Bool, has_after: Bool) {
  bits = plain.bits()
  has_other_text = bits.any(bit => bit is :word | :escaped_backslash | :aside)
  for at, bit in bits {
    faces_a_part =
      (has_before and is_spaces(bits[..at])) or (has_after and is_spaces(bits[at + 1..]))
    @add_bit(bit, has_other_text and faces_a_part)
  }
}

fn is_spaces(bits: [Bit]) -> Bool { bits.all(bit => bit is :no_break_space) }

fn Draft.add_bit(edit self, bit: Bit, faces_a_part: Bool) {
  if faces_a_part and bit is :mark(_) { @columns.push(@source.char_count() + 1) }
  @source.add(written(bit))
}

pub fn expected_line(row: Row, names: [Name], padding: Str) -> Text {
  parts = parts_of(row)
  var line = "", gap = ""
  for at, part in parts {
    if at > 0 and gap.is_empty() and not touch(parts[at - 1], part) {
      gap = "{trailing_spaces(parts[at - 1])}{padding}_{padding}{leading_spaces(part)}"
    }

    var words = expected_words(part, names, padding)
    if words.is_empty() { continue }

    // Between two parts, the no-break spaces at the outer ends of their text are the separator's.
    if at > 0 { words = words.trim_prefix(leading_spaces(part)) }
    if at < parts.size - 1 { words = words.trim_suffix(trailing_spaces(part)) }
    line = if line.is_empty() { words } else { line + gap + words }
    gap = ""
  }

  line
}

fn leading_spaces(part: Part) -> Text {
  spaces_at_start(
    if part is :plain(plain) { plain.before } else { labeled_of(part)?.label_before else [] }
  )
}

fn trailing_spaces(part: Part) -> Text {
  bits = if part is :plain(plain) { plain.after } else { labeled_of(part)?.label_after else [] }
  spaces_at_start(bits.reversed())
}

fn spaces_at_start(bits: [Bit]) -> Text {
  "\u{a0}".repeat(bits.find_where(bit => bit is not :no_break_space) else bits.size)
}

fn expected_words(part: Part, names: [Name], padding: Str) -> Text {
  if part is :plain(plain) { return plain.bits().map(printed).join("") }
  labeled = labeled_of(part) else panic("only plain text has no labels")
  inside = expected_inside(labeled.node, names, padding) else return ""
  labeled.label_before.map(printed).join("") + inside + labeled.label_after.map(printed).join("")
}

fn expected_inside(node: Node, names: [Name], padding: Str) -> Text? {
  match node {
    :field(name) => if names.has(name) { name.name.upper_ascii() } else { none }
    :group(group) => {
      used = rows_of(group).first_where(row => is_usable(row, names))
      line = if used is some(row) {
        expected_line(row, names, padding)
      } else {
        expected_words(:plain(try group.plain_fallback), names, padding)
      }

      if group.is_bracketed { "[{padding}{line}{padding}]" } else { line }
    }
  }
}

fn is_usable(row: Row, names: [Name]) -> Bool {
  parts_of(row).any(part => part is not :plain(_) and expected_words(part, names, "") != "")
}

// Generated rows seldom have marks at several depths, so these are put around one.
pub data Layer { before: Part, mark: Mark?, is_bracketed: Bool }
pub type Layers = List<Layer> where it.size <= 4

pub fn inside_layers(row: Row, layers: [Layer]) -> Row {
  Layer { before, mark, is_bracketed } = layers.first() else return row
  label_before: Label = if mark is some(leading) { [:mark(leading)] } else { [] }
  first = inside_layers(row, layers[1..])
  group = Group { is_bracketed, first, fallbacks: [], plain_fallback: none }
  Row {
    before: [before],
    middle: Labeled { label_before, node: :group(group), label_after: [] },
    after: [],
  }
}
