// What the tests of every subject share.

import lacuna

pub const marks = [",", ";", ":", "/", "-", "–", "—", "·", "•"]

// One of the nine, by its position in `marks`.
pub type Mark = Int where 0 <= it < 9

// Gives each of the named fields its name in capitals as its value. Spaces divide the names.
pub fn values_of(names: Str) -> Map<Text, Text> {
  Map.of(names.words().list(), name => (Text(name), name.upper_ascii()))
}

pub fn filled(template: Str, names: Str) -> Text { lacuna.parse(template).fill(values_of(names)) }

pub fn filled_with(template: Str, values: [(Text, Text)]) -> Text {
  lacuna.parse(template).fill(Map.of_pairs(values))
}

// Returns the mistake in a template and its column, or none if it's accepted.
pub fn mistake_in(template: Str) -> (lacuna.Mistake, Int)? {
  _ = lacuna.parse(template) catch error { return (error.mistake, error.column) }
  none
}

// Returns what a template's author is told, or none if it's accepted.
pub fn refusal_of(template: Str) -> Text? {
  _ = lacuna.parse(template) catch error { return "{error}" }
  none
}

// In these two, ⍽ stands for a no-break space and ⇥ for a tab.
pub fn spaced(template: Str) -> Text { template.replace("⍽", "\u{a0}").replace("⇥", "\t") }

pub fn filled_spaced(template: Str, names: Str) -> Text {
  filled(spaced(template), names).replace("\u{a0}", "⍽").replace("\t", "⇥")
}

// Each opening bracket is followed by its partner.
pub const brackets = "()[]⟨⟩（）［］【】〔〕\u{3008}\u{3009}《》「」『』"

pub const line_breaks = "\n\u{b}\u{c}\r\u{85}\u{2028}\u{2029}"

// Returns every character of up to three bytes, and some of four.
pub fn many_characters() -> List<Char> {
  List.filled_by(0x1_0100, code => code).filter_map(code => Char.of(u32(code)))
}

// Returns every kind of whitespace that a template can hold.
pub fn whitespace() -> List<Char> {
  many_characters().filter(c => "{c}".is_blank() and not line_breaks.chars.has(c))
}
