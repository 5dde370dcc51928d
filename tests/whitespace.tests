// Where whitespace is ignored, where it's text, and where it goes with a separator in < >.
// fields.tests has the whitespace around a name.

import ./helpers { filled, filled_spaced, mistake_in, spaced, whitespace }

test "spaces at the ends of a template are ignored, unless they're escaped" {
  expect filled(`  { a }  `, "a") == "A"
  expect filled(`\ {a}\ `, "a") == " A "
  expect filled(each("", "  "), "a") == ""
}

test "a template of nothing but whitespace is empty, even if that's escaped" {
  expect filled(each(`\ `, "\t", "\u{a0}"), "a b") == ""
}

test "a no-break space goes with the separator beside it" {
  expect filled_spaced(`{role}⍽<:> {name}`, "role name") == "ROLE⍽: NAME"
  expect filled_spaced(`{role}⍽<:> {name}`, "role") == "ROLE"
  expect filled_spaced(`{role}⍽<:> {name}`, "name") == "NAME"
  expect filled_spaced(`Contact⍽<:> {name}`, "") == "Contact"
}

test "tabs are printed only if their separator wins" {
  expect filled_spaced(`{a}⇥<->⇥{b}<<; >>{c}`, "a b c") == "A⇥-⇥B; C"
  expect filled_spaced(`{a}⇥<->⇥{b}<<; >>{c}`, "a c") == "A; C"
  expect filled_spaced(`{a}⇥<->⇥{b}<<; >>{c}`, "b") == "B"
  expect filled_spaced(`{a}⇥<->⇥{b}<, >{c}`, "a c") == "A⇥-⇥C"
}

test "a separator takes the whole run of whitespace, and none from inside a label" {
  expect filled_spaced(`{a}⍽kg ⍽<;> Tel.⍽{b}`, "a b") == "A⍽kg ⍽; Tel.⍽B"
  expect filled_spaced(`{a}⍽kg ⍽<;> Tel.⍽{b}`, "a") == "A⍽kg"
  expect filled_spaced(`{a}⍽kg ⍽<;> Tel.⍽{b}`, "b") == "Tel.⍽B"
}

test "a backslash or a brace keeps whitespace from a separator" {
  expect filled_spaced(each(`{a}\⍽⇥<:> {b}`, `{{a}⍽}<:> {b}`), "a") == "A⍽"
}

test "away from a separator in < >, a no-break space or a tab is text" {
  expect mistake_in(spaced(`{a}⍽{b}`)) == (:ambiguous_text, 4)
  expect mistake_in(spaced(`{a},⍽<at> {b}`)) == (:ambiguous_mark, 4)
  expect filled_spaced(` ⍽ { ⇥ {a} ⍽ | {b} } ⇥ `, "a") == "⍽ ⇥ A ⍽ ⇥"
}

test "any whitespace comes and goes with its separator, as far as the first that's escaped" {
  for c in whitespace() {
    for run in ["{c}", " {c}", "{c} ", "{c} {c}\t"] {
      for (written, kept) in [("", ""), ("x", "x"), ("{c}\\{c}", "{c}{c}")] {
        expect filled("\{a}{written}{run}<:>{run}\{b}", "a b") == "A{kept}{run}:{run}B"
        expect filled("\{a}{written}{run}<:>{run}\{c}", "a b") == "A{kept}"
        expect filled("\{a}{written}{run}<:>{run}\{c}<<;>>\{b}", "a b") == "A{kept};B"
      }

      expect filled("\{c}{run}<:>{run}\{b}", "a b") == "B"
      expect filled("\{c}{run}<:>{run}\\{c}{run}\{b}", "a b") == "{c}{run}B"
    }
  }
}

test "a lone separator is refused where its whitespace starts" {
  expect mistake_in(`{a}_<,>_`.replace("_", each(" ", "\t", "\u{a0}"))) == (:lone_separator, 4)
}
