// Whole lines of generated templates, which mix separators, labels, groups and fallbacks.

import lacuna
import ./models/filling {
  Angled, Field, Joint, Labeled, Name, Part, Row, expect_lines_of_model, expected_line, source_of,
  values_for,
}

test "a template is filled as the model fills it, whichever fields exist" (row: Row) {
  expect_lines_of_model(row)
}

// Generated rows are mostly short, so they'd seldom bring a given pair of separators together.
test "every two kinds of separator meet as in the model, beside every kind of part" {
  var joints: List<Joint> = [:touching, :space, :two_bare(0, 4), :two_tight(0, 4)]
  joints.extend(List.filled_by(9, mark => Joint.bare(mark)))
  joints.extend(Angled.all.map(angled => Joint.angled(angled)))

  ends = [
    Part.bare(:field(Field { name: :a })),
    :labeled(Labeled { labels: :both, node: :field(Field { name: :c }) }),
    :plain,
  ]
  (first, last) = (each(ends), each(ends))
  middle = Labeled { labels: none, node: :field(Field { name: :b }) }
  for left in joints {
    for right in joints {
      expect_lines_of_model(Row { before: [(first, left)], middle, after: [(right, last)] })
    }
  }
}
