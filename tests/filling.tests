// Whole lines of generated templates, which mix separators, labels, groups and fallbacks.

import lacuna
import ./helpers { Mark, marks }
import ./models/filling {
  Angled, Field, Joint, Labeled, Name, Part, Row, expect_lines_of_model, expected_line, source_of,
  values_for,
}

test "a template is filled as the model fills it, whichever fields exist" (row: Row) {
  expect_lines_of_model(row)
}

// Generated rows are mostly short, so they'd seldom bring a given pair of separators together.
test "every two kinds of separator meet as in the model, beside every kind of part" {
  var joints: List<Joint> = [:touching, :space, :two_bare(0, 4), :two_tight(0, 4)]
  joints.extend(List.filled_by(9, mark => Joint.bare(mark)))
  joints.extend(Angled.all.map(angled => Joint.angled(angled)))

  ends = [
    Part.bare(:field(Field { name: :a })),
    :labeled(Labeled { labels: :both, node: :field(Field { name: :c }) }),
    :fixed,
  ]
  (first, last) = (each(ends), each(ends))
  middle = Labeled { labels: none, node: :field(Field { name: :b }) }
  for left in joints {
    for right in joints {
      expect_lines_of_model(Row { before: [(first, left)], middle, after: [(right, last)] })
    }
  }
}

test "a preview is the model's line for the fields that are left" (row: Row, hidden: List<Name>) {
  template = lacuna.parse(source_of(row))
  var left = values_for(15)
  for name in hidden { _ = left.swap_remove(name.name) }
  without = hidden.map(name => Text(name.name))
  expect template.preview_with(values_for(15), without) == expected_line(row, left)
}

// Whether the line's one · has a part on each side, once the separators are taken out. A value is
// V, a labeled one starts with T and ends with x, and plain text is P.
fn mark_joins_parts(line: Str) -> Bool {
  packed = line
    .replace("Tel.", "T")
    .replace("(x)", "x")
    .char_list()
    .filter(c => not " ,;:/-–—•|".chars.has(c))
  at = packed.find('·') else return false
  packed.get(at - 1) is some('V' | 'P' | ')' | ']' | 'x')
    and packed.get(at + 1) is some('V' | 'P' | '(' | '[' | 'T')
}

// This knows nothing of which templates are refused, and looks only at the lines.
test "wherever a mark is typed, if it can join two parts it's never printed without both" (
  row: Row,
) {
  set_time_limit(120s)

  // The only · is the one that's typed.
  source = source_of(row).replace("none", "P").replace("Contact", "P").replace("·", "•").char_list()
  every_set = List.filled_by(16, mask => Map.of(values_for(mask).keys(), name => (name, Text("V"))))
  for at in 0..=source.size {
    var marked = ""
    for c in source[..at] { marked.push_char(c) }
    marked.add("·")
    for c in source[at..] { marked.push_char(c) }

    template = lacuna.parse(marked) catch _ { continue }
    lines = every_set.map(values => template.fill(values)).filter(line => line.contains("·"))
    if lines.any(line => mark_joins_parts(line)) {
      expect (marked, lines.first_where(line => not mark_joins_parts(line))) == (marked, none)
    }
  }
}

// This too looks only at the lines. Field e is typed with its sign, just before each { or bracket
// and just after each } or bracket, and only that sign is a ·.
test "wherever a sign is typed after a space, it's printed with its own field and no other" (
  row: Row,
  lead: List<Mark>,
) {
  set_time_limit(120s)

  source = source_of(row).replace("·", "•")
  signed = lead.map(mark => marks[mark]).join(" ").replace("·", "•") + ` ·{e}`
  for at in 0..=source.size {
    if source.get(at) is not some('{' | '(' | '[')
        and source.get(at - 1) is not some('}' | ')' | ']') {
      continue
    }

    marked = source[..at] + signed + source[at..]
    template = lacuna.parse(marked) catch _ { continue }
    for mask in 0..32 {
      var values = values_for(mask)
      if mask >= 16 { values["e"] = "€" }
      line = template.fill(values)
      expect (marked, line) == (marked, line.replace("·", "").replace("€", "·€"))
    }
  }
}
