// Checks which fallbacks are refused, on generated templates that have fallbacks at every depth.

import lacuna

// Plain text in a row is a label, an aside or a part of its own, and none of those is a fallback.
table Extra | before: Str | after: Str {
  nothing   | ""          | ""
  label     | "by "       | ""
  aside     | ""          | " (draft)"
  part      | "Ref<: >"   | ""
}

type Node = field | group(Group)
type Row { extra: Extra, first: Node, others: List<Node> }
type Group { is_bracketed: Bool, first: Row, fallbacks: List<Row>, has_default: Bool }

fn nodes_of(row: Row) -> List<Node> { [row.first] + row.others }

fn rows_of(group: Group) -> List<Row> { [group.first] + group.fallbacks }

fn holds_one_always_present(row: Row) -> Bool {
  nodes_of(row).any(
    node => node is :group(group)
      and (group.has_default or rows_of(group).any(inner => holds_one_always_present(inner)))
  )
}

// Each field and each plain fallback has a word of its own, so a line shows which were printed.
type Draft {
  bar: Text,
  source: Text = "",
  words: List<Text> = [],

  // The columns of the fallbacks that have to be refused, in the order in which they end.
  columns: List<Int> = [],
}

fn Draft.add_word(edit self) {
  word = "#{@words.size}#"
  @source.add(word)
  @words.push(word)
}

fn Draft.add_row(edit self, row: Row) {
  @source.add(row.extra.before)
  for at, node in nodes_of(row) {
    if at > 0 { @source.add(", ") }
    match node {
      :field => {
        @source.add(`{`)
        @add_word()
        @source.add(`}`)
      }
      :group(group) => @add_group(group)
    }
  }

  @source.add(row.extra.after)
}

fn Draft.add_group(edit self, group: Group) {
  rows = rows_of(group)
  @source.add(if group.is_bracketed { "「" } else { `{` })
  for at in 0..rows.size + (if group.has_default { 1 } else { 0 }) {
    if at > 0 { @source.add(@bar) }
    column = @source.char_count() + 1
    if rows.get(at) is some(row) { @add_row(row) } else { @add_word() }
    if rows[..at].any(row => holds_one_always_present(row)) { @columns.push(column) }
  }

  @source.add(if group.is_bracketed { "」" } else { `}` })
}

fn draft_of(group: Group, is_padded: Bool) -> Draft {
  var draft = Draft { bar: if is_padded { " | " } else { "|" } }
  draft.add_group(group)
  draft
}

fn error_in(source: Str) -> lacuna.TemplateError? {
  _ = lacuna.parse(source) catch error { return error }
  none
}

test "a fallback is refused exactly when an earlier one holds a group that's always present" (
  group: Group,
  is_padded: Bool,
) {
  draft = draft_of(group, is_padded)
  expected =
    draft.columns.first().map(column => lacuna.TemplateError { mistake: :unreachable, column })
  expect (draft.source, error_in(draft.source)) == (draft.source, expected)
}

// This knows nothing of which templates are refused, and looks only at the lines.
test "each field and plain fallback of an accepted template can be printed" (group: Group) {
  draft = draft_of(group, is_padded: false)
  template = lacuna.parse(draft.source) catch _ { return }
  for word in draft.words {
    line = template.fill(Map.of_pairs([(word, word)]))
    expect (draft.source, word, line.contains(word)) == (draft.source, word, true)
  }
}
