// What the tests of every subject share.

import lacuna

pub const marks = [",", ";", ":", "/", "-", "–", "—", "·", "•"]

// One of the nine, by its position in `marks`.
pub type Mark = Int where 0 <= it < 9

// Gives each of the named fields its name in capitals as its value. Spaces divide the names.
pub fn values_of(names: Str) -> Map<Text, Text> {
  Map.of(names.words().list(), name => (Text(name), name.upper_ascii()))
}

pub fn filled(template: Str, names: Str) -> Text { lacuna.parse(template).fill(values_of(names)) }

pub fn filled_with(template: Str, values: [(Text, Text)]) -> Text {
  lacuna.parse(template).fill(Map.of_pairs(values))
}

// Returns the mistake in a template and its column, or none if it's accepted.
pub fn mistake_in(template: Str) -> (lacuna.Mistake, Int)? {
  _ = lacuna.parse(template) catch error { return (error.mistake, error.column) }
  none
}
