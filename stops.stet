// Leaves a template's doubled full stops out of a line. Whether one goes depends on what's written
// after it, so the whole line is written first.

import unicode
import ./rules

// A line that still has all of its stops. `repeats` has the offset of each lone stop of the
// template's that comes straight after a `.`, `?` or `!`.
pub type Draft {
  pub readonly text: Text,
  pub readonly lone_stops: ProofOnly<List<Bool>>,
  repeats: List<Size>,
}

pub fn Draft.new() -> Draft { Draft { text: "", lone_stops: proof_only([]), repeats: [] } }

// Adds a value or a bracket, which is never changed.
pub fn Draft.add_verbatim(edit self, text: Str) {
  @text.add(text)
  @lone_stops = proof_only(@lone_stops + rules.no_stops(text))
}

// Adds a label, a separator or plain text.
pub fn Draft.add_wording(edit self, wording: Str) {
  start = @text.size
  @text.add(wording)
  @lone_stops = proof_only(@lone_stops + rules.lone_stops_in(wording))
  for at, byte in wording.bytes {
    if byte == '.' and @text.get(start + at - 1) is some('.' | '?' | '!') and is_lone(wording, at) {
      @repeats.push(start + at)
    }
  }
}

// Stops that were written in a row are an ellipsis.
fn is_lone(wording: Str, at: Size) -> Bool {
  wording.get(at - 1) != '.' and wording.get(at + 1) != '.'
}

pub fn Draft.finish(take self) -> Text {
  if @repeats.is_empty() { return take @text }

  var line = "", start: Size = 0
  for at in @repeats {
    if starts_with_letter_or_digit(@text[at + 1..]) { continue }
    line.add(@text[start..at])
    start = at + 1
  }

  line.add(@text[start..])
  line
}

fn starts_with_letter_or_digit(text: Str) -> Bool {
  var rest = text
  rest.next_char() is some(c) and (unicode.is_letter(c) or unicode.is_digit(c))
}
