// The shape of a template once it has been read: a row of parts, with separators between them.

import ./grammar
import ./rules { names_add_in_turn, names_in, with_new_names, written_names }
import ./wording { Wording }

pub data Separator { text: Text, strength: Int }

// What stands before a row's first part, and between two fields that touch. It gives way to every
// separator that prints something.
pub const no_separator = Separator { text: "", strength: -1 }

// The separator is the one before the part. The labels come and go with the content.
pub data Part {
  separator: Separator,
  label_before: Wording = Wording(),
  content: Content,
  label_after: Wording = Wording(),
}

// Text that counts as a part can't be blank, or brackets and separators would be kept for nothing.
pub type PlainText = Wording where not it.text.is_blank()

pub type Content = plain(PlainText) | field(Field) | group(Group)

// Nothing of a row is printed while a needed field that's one of its own parts is missing.
pub data Field { name: Text, is_needed: Bool }

// A group prints the first of its `fallbacks` that can be used, or else its plain-text fallback.
// Each of the former has a field in it, and a group that's written with no | has just one.
pub data Group { brackets: Brackets?, fallbacks: List<Fallback>, plain_fallback: PlainText? }

// Each includes any spaces that were written just inside it.
pub type Brackets { pub readonly opening: Text, pub readonly closing: Text }
  claim grammar.are_partners(@opening, @closing)

pub fn Brackets.new(opening: Str, closing: Str) -> Brackets {
  proved require grammar.are_partners(opening, closing)

  Brackets { opening, closing }
}

// Each group around a fallback asks whether it can be used, and `has_needs` saves those from
// searching a row that has no needed field.
pub type Fallback { pub readonly row: List<Part>, pub readonly has_needs: Bool }
  claim @has_needs == any part in @row { part.content is :field(field) and field.is_needed }

pub fn Fallback.new(take row: List<Part>) -> Fallback {
  has_needs = row.any(part => part.content is :field(field) and field.is_needed)
  Fallback { row, has_needs }
}

// Adds the name of each field, in the order in which they're written.
pub fn add_field_names(edit names: Set<Text>, row: [Part]) {
  claim names.keys() == with_new_names((old names).keys(), written_names(row))

  for at, part in row {
    invariant names.keys() == with_new_names((old names).keys(), written_names(row[..at]))

    proof names_add_in_turn((old names).keys(), written_names(row[..at]), names_in(part.content))
    match part.content {
      :plain(_) => {}
      :field(field) => names.add(field.name)
      :group(group) => add_names_in_fallbacks(edit names, group.fallbacks)
    }
  }
}

fn add_names_in_fallbacks(edit names: Set<Text>, fallbacks: [Fallback]) {
  claim names.keys() == with_new_names(
    (old names).keys(),
    fallbacks.flat_map(fallback => written_names(fallback.row)),
  )

  for at, fallback in fallbacks {
    spec done = fallbacks[..at].flat_map(earlier => written_names(earlier.row))

    invariant names.keys() == with_new_names((old names).keys(), done)

    add_field_names(edit names, fallback.row)
  }
}
