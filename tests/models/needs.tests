// A plain model of what `lacking` lists, for the templates that filling.tests generates.

import lacuna
import ./filling { Group, Name, Row, can_be_used, nodes_of, rows_of, source_of, values_for }

// These leave out the fallbacks that `source_of` does.
fn written_rows(group: Group) -> List<Row> {
  var rows = rows_of(group)
  if rows.find_where(row => can_be_used(row, Map())) is some(at) { rows.truncate(at + 1) }
  rows
}

fn holds(row: Row, name: Name) -> Bool {
  nodes_of(row).any(node => match node {
    :field(field) => field.name == name
    :group(group) => written_rows(group).any(inner => holds(inner, name))
  })
}

// Returns the name at each place that qualifies, from left to right.
fn lacking_places(row: Row, values: Map<Text, Text>, left_out: [Name]) -> List<Text> {
  var places = List<Text>()
  for node in nodes_of(row) {
    match node {
      :field(field) => if field.is_wanting(values) and left_out.any(name => holds(row, name)) {
        places.push(field.name.name)
      }
      :group(group) => {
        rows = rows_of(group)
        for at, inner in rows {
          if rows[..at].any(earlier => can_be_used(earlier, values)) { continue }
          places.append(lacking_places(inner, values, left_out))
        }
      }
    }
  }

  places
}

// Each value is a digit of its own, so the real line shows which were left out.
pub fn expect_lacking_of_model(row: Row) {
  source = source_of(row)
  template = lacuna.parse(source)
  for mask in 0..16 {
    supplied = Name.all.filter(name => values_for(mask).has(name.name))
    values = Map.of(supplied, name => (Text(name.name), "{Int(name)}"))
    line = template.fill(values)
    left_out = supplied.filter(name => not line.contains("{Int(name)}"))
    expected = Set.of(lacking_places(row, values, left_out)).keys()
    expect (source, supplied, template.lacking(values)) == (source, supplied, expected)
  }
}
