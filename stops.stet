// Leaves a template's doubled full stops out of a line. Whether one goes depends on what's written
// after it, so the whole line is written first.

import unicode
import ./rules
import ./wording { Wording }

// A line that still has all of its stops. `repeats` has the offset of each lone stop of the
// template's that comes straight after a `.`, `?` or `!`.
pub type Draft {
  pub readonly text: Text,
  pub readonly lone_stops: ProofOnly<List<Bool>>,
  repeats: List<Size>,
}

pub fn Draft.new() -> Draft { Draft { text: "", lone_stops: proof_only([]), repeats: [] } }

// Adds a value or a bracket, which is never changed.
pub fn Draft.add_verbatim(edit self, text: Str) {
  @text.add(text)
  @lone_stops = proof_only(@lone_stops + rules.no_stops(text))
}

pub fn Draft.add_wording(edit self, wording: Wording) { @add_own_text(wording.text, wording.seams) }

pub fn Draft.add_separator(edit self, text: Str) { @add_own_text(text, seams: []) }

fn Draft.add_own_text(edit self, text: Str, seams: [Size]) {
  start = @text.size
  @text.add(text)
  @lone_stops = proof_only(@lone_stops + rules.lone_stops_in(text, seams))
  if not may_have_repeat(text) { return }

  for at, byte in text.bytes {
    if byte == '.'
        and @text.get(start + at - 1) is some(before)
        and is_ending(before)
        and not is_inside_ellipsis(text, seams, at)
        and not is_inside_ellipsis(text, seams, at + 1) {
      @repeats.push(start + at)
    }
  }
}

// Most text has none, and this loop is many times faster than the one that lists them, since it
// has no exit and so can take several bytes at once.
fn may_have_repeat(text: [u8]) -> Bool {
  var found = text.first() == '.'
  for at in 1..text.size {
    (before, byte) = (text[at - 1], text[at])
    if byte == '.' and is_ending(before) { found = true }
  }

  found
}

fn is_ending(byte: u8) -> Bool { byte is '.' | '?' | '!' }

// Whether the bytes on each side of this offset are stops that were written in a row.
fn is_inside_ellipsis(text: Str, seams: [Size], at: Int) -> Bool {
  text.get(at - 1) == '.'
    and text.get(at) == '.'
    and seams.get(seams.partition_point(seam => seam < at)) != at
}

pub fn Draft.finish(take self) -> Text {
  if @repeats.is_empty() { return take @text }

  var line = "", start: Size = 0
  for at in @repeats {
    if starts_with_letter_or_digit(@text[at + 1..]) { continue }
    line.add(@text[start..at])
    start = at + 1
  }

  line.add(@text[start..])
  line
}

fn starts_with_letter_or_digit(text: Str) -> Bool {
  var rest = text
  rest.next_char() is some(c) and (unicode.is_letter(c) or unicode.is_digit(c))
}
