// Leaves a template's doubled full stops out of a line. Whether one goes depends on what's written
// after it, so the whole line is written first.

import unicode
import ./rules { has_ending_at, is_doubled, kept, nothing_doubled }
import ./wording { Wording }

// A line that still has all of its stops. A lone stop is one of the template's that isn't in an
// ellipsis, and `repeats` has the offset of each that comes straight after a `.`, `?` or `!`.
pub type Draft {
  pub readonly text: Text,
  pub readonly lone_stops: ProofOnly<List<Bool>>,
  repeats: List<Size>,
}
  claim @lone_stops.size == @text.size
  claim are_repeats_before(@text.size, @text, @lone_stops, @repeats)

spec fn are_repeats_before(end: Int, line: [u8], lone_stops: [Bool], repeats: [Size]) -> Bool {
  (every later in 1..repeats.size { repeats[later - 1] < repeats[later] })
    and (every at in repeats {
      at < end and line.get(at) == '.' and is_repeat(line, lone_stops, at)
    })
    and every at in 0..end {
      if is_repeat(line, lone_stops, at) {
        any listed in repeats { listed == at }
      }
    }
}

spec fn is_repeat(line: [u8], lone_stops: [Bool], at: Int) -> Bool {
  lone_stops.get(at) == true and has_ending_at(line, at - 1)
}

// Whether this is the earlier draft with these pieces after it.
pub spec fn Draft.continues(self, earlier: Draft, pieces: [rules.Piece]) -> Bool {
  @text.bytes == earlier.text.bytes + rules.text_of(pieces)
    and @lone_stops == earlier.lone_stops + rules.lone_stops_of(pieces)
}

pub fn Draft.new() -> Draft { Draft { text: "", lone_stops: proof_only([]), repeats: [] } }

// Adds a value or a bracket, which is never changed.
pub fn Draft.add_verbatim(edit self, text: Str) {
  @text.add(text)
  @lone_stops = proof_only(@lone_stops + rules.no_stops(text))
}

pub fn Draft.add_wording(edit self, wording: Wording) { @add_own_text(wording.text, wording.seams) }

pub fn Draft.add_separator(edit self, text: Str) { @add_own_text(text, seams: []) }

fn Draft.add_own_text(edit self, text: Str, seams: [Size]) {
  proved require seams.is_sorted()
  claim @text.bytes == old @text.bytes + text.bytes
  claim @lone_stops == old @lone_stops + rules.lone_stops_in(text, seams)

  start = @text.size
  @text.add(text)
  @lone_stops = proof_only(@lone_stops + rules.lone_stops_in(text, seams))
  if not may_have_repeat(text) { return }

  for at, byte in text.bytes {
    invariant are_repeats_before(start + at, @text, @lone_stops, @repeats)

    if byte == '.'
        and @text.get(start + at - 1) is some(before)
        and is_ending(before)
        and not is_inside_ellipsis(text, seams, at)
        and not is_inside_ellipsis(text, seams, at + 1) {
      @repeats.push(start + at)
    }
  }
}

// Most text has no repeat, and this loop is many times faster than the one that lists them, since
// it has no exit and so can take several bytes at once.
fn may_have_repeat(text: [u8]) -> Bool {
  claim result or every at in 0..text.size {
    text[at] != '.' or (at > 0 and not has_ending_at(text, at - 1))
  }

  var found = text.first() == '.'
  for at in 1..text.size {
    (before, byte) = (text[at - 1], text[at])
    if byte == '.' and is_ending(before) { found = true }
  }

  found
}

fn is_ending(byte: u8) -> Bool { byte is '.' | '?' | '!' }

// Whether the bytes on each side of this offset are stops that were written in a row.
fn is_inside_ellipsis(text: Str, seams: [Size], at: Int) -> Bool {
  proved require seams.is_sorted() and 0 <= at <= text.size
  claim result
    == (text.get(at - 1) == '.' and text.get(at) == '.' and not any seam in seams { seam == at })

  text.get(at - 1) == '.'
    and text.get(at) == '.'
    and seams.get(seams.partition_point(seam => seam < at)) != at
}

// Returns the line without its repeats, apart from those that a letter or a digit follows.
pub fn Draft.finish(take self) -> Text {
  claim result.bytes == kept(old @text, old @lone_stops, 0, old @text.size)

  proof if @repeats.is_empty() { nothing_doubled(@text, @lone_stops, 0, @text.size) }
  if @repeats.is_empty() { return take @text }

  var line = "", start: Size = 0
  for index, at in @repeats {
    invariant start <= @text.size and @text.is_boundary(start)
    invariant every later in @repeats[index..] { start <= later }
    invariant every earlier in @repeats[..index] {
      earlier < start or not is_doubled(@text, @lone_stops, earlier)
    }

    invariant line.bytes == kept(@text, @lone_stops, 0, start)

    if has_word_at(@text, at + 1) { continue }
    proof nothing_doubled(@text, @lone_stops, start, at)
    line.add(@text[start..at])
    start = at + 1
  }

  proof nothing_doubled(@text, @lone_stops, start, @text.size)
  line.add(@text[start..])
  line
}

fn has_word_at(line: Str, at: Size) -> Bool {
  proved require line.is_boundary(at)
  claim result == rules.has_word_at(line, at)

  var rest = line[at..]
  rest.next_char() is some(c) and (unicode.is_letter(c) or unicode.is_digit(c))
}
