// Generated templates that have fallbacks at every depth, and a plain model of which of those are
// refused.

// Plain text in a row is a label, an aside or a part of its own, and none of those is a fallback.
pub table Extra | before: Str | after: Str {
  nothing       | ""          | ""
  label         | "by "       | ""
  aside         | ""          | " (draft)"
  part          | "Ref<: >"   | ""
}

pub type Node = field | group(Group)
pub data Row { extra: Extra, first: Node, others: List<Node>, ends_with_needed_field: Bool }
pub data Group { is_bracketed: Bool, first: Row, fallbacks: List<Row>, has_plain_fallback: Bool }

fn nodes_of(row: Row) -> List<Node> { [row.first] + row.others }

fn rows_of(group: Group) -> List<Row> { [group.first] + group.fallbacks }

fn is_usable_with_nothing(row: Row) -> Bool {
  not row.ends_with_needed_field
    and nodes_of(row).any(
      node => node is :group(group)
        and (group.has_plain_fallback or rows_of(group).any(inner => is_usable_with_nothing(inner)))
    )
}

// Each field and each plain fallback has a word of its own, so a line shows which were printed.
pub data Draft {
  bar: Text,
  source: Text = "",
  words: List<Text> = [],

  // For each word, the needed fields of the fallbacks that it's in.
  needs: Map<Text, List<Text>> = Map(),

  // The columns of the fallbacks that have to be refused, in the order in which they end.
  columns: List<Int> = [],
}

fn Draft.add_word(edit self) {
  word = "#{@words.size}#"
  @source.add(word)
  @words.push(word)
}

fn Draft.add_row(edit self, row: Row) {
  first_word = @words.size
  @source.add(row.extra.before)
  for at, node in nodes_of(row) {
    if at > 0 { @source.add(", ") }
    match node {
      :field => {
        @source.add(`{`)
        @add_word()
        @source.add(`}`)
      }
      :group(group) => @add_group(group)
    }
  }

  if row.ends_with_needed_field {
    @source.add(` {`)
    @add_word()
    @source.add(`!}`)
    for word in @words[first_word..] {
      @needs.get_or_insert(word, []).push(@words[@words.size - 1])
    }
  }

  @source.add(row.extra.after)
}

fn Draft.add_group(edit self, group: Group) {
  rows = rows_of(group)
  @source.add(if group.is_bracketed { "「" } else { `{` })
  for at in 0..rows.size + (if group.has_plain_fallback { 1 } else { 0 }) {
    if at > 0 { @source.add(@bar) }
    column = @source.char_count() + 1
    if rows.get(at) is some(row) { @add_row(row) } else { @add_word() }
    if rows[..at].any(row => is_usable_with_nothing(row)) { @columns.push(column) }
  }

  @source.add(if group.is_bracketed { "」" } else { `}` })
}

pub fn draft_of(group: Group, is_padded: Bool) -> Draft {
  var draft = Draft { bar: if is_padded { " | " } else { "|" } }
  draft.add_group(group)
  draft
}
