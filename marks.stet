// Decides which marks are refused. One at the outer end of a label or plain text, with another part
// beyond it, may be meant to join the two, as in {a}{, {b}}, or be a sign, as in {x} {-{y}}. As
// text it would dangle, and as a separator it would be lost.
//
// The parser reports what it reads to a Place. A mark waits there until there's known to be a part
// on each side of it, and then `add_field` or `add_plain_text` refuses it.

import ./characters { char_at, has_only_marks_and_whitespace, is_mark, next_visible }
import ./grammar { has_mark_at }
import ./mistakes { TemplateError, error_after }

// An unescaped mark, known by all of the template that comes before it.
pub type Mark { before: Str }

// Returns the mark that starts at this offset, if one does. An escaped one starts with \.
pub fn mark_at(source: Str, at: Size) -> Mark? {
  proved require source.is_boundary(at)
  claim (result is not none) == has_mark_at(source, at)

  if is_mark(try char_at(source, at)) { Mark { before: source[..at] } } else { none }
}

// Marks aren't refused from left to right, since those inside a group may be settled before those
// that lead up to it. So reading goes on after one is refused, and this keeps the leftmost.
pub type Refusals { pub readonly first: Mark? }

pub fn Refusals.new() -> Refusals { Refusals { first: none } }

fn Refusals.add(edit self, mark: Mark?) {
  from mark

  refused = mark else return
  if @first is some(first) and first.before.size < refused.before.size { return }
  @first = refused
}

// Returns the mistake to report, given any that stopped the reading. It's the one further left.
pub fn Refusals.first_error(self, other: TemplateError?) -> TemplateError? {
  claim (result is none) == (@first is none and other is none)

  mark = @first else return other
  error = error_after(mark.before, :ambiguous_mark)
  if other is some(earlier) and earlier.column <= error.column { earlier } else { error }
}

// How far reading has got in a fallback, or in the template outside all groups.
pub type Place {
  // Whether another part comes before this place, in the same brackets and the same fallbacks.
  pub readonly follows_part: Bool = false,

  // The first mark that leads up to one of the groups or brackets around this place.
  pub readonly outer: Mark? = none,

  // The first mark that ends an earlier part of this fallback.
  pub readonly trailing: Mark? = none,

  // The mark that begins this stretch, if a part comes before it.
  pub readonly leading: Mark? = none,
}

pub fn Place.new() -> Place { Place {} }

// Returns the leftmost of the marks that a field here would put between two parts.
pub fn Place.waiting(self) -> Mark? { @outer else @trailing else @leading }

// Notes the mark that a stretch begins with, behind any whitespace, if it faces another part.
pub fn Place.start_stretch(edit self, source: Str, start: Size) {
  from source

  proved require source.is_boundary(start)

  @leading = if @follows_part { mark_at(source, next_visible(source, start)) } else { none }
}

// A field is a part, and so are all the groups and brackets around it. That holds even if one of
// them has a mistake further on.
pub fn Place.add_field(self, edit refusals: Refusals) {
  from self

  refusals.add(@waiting())
}

// Plain text is a part too, but brackets with nothing else in them aren't, so `outer` still waits.
// `last` is the mark that the text ends with, before any whitespace.
pub fn Place.add_plain_text(edit self, text: Str, last: Mark?, edit refusals: Refusals) {
  from self, last

  refusals.add(@trailing)

  // Marks with no other text, such as a - for a missing score, are meant to be printed.
  if has_only_marks_and_whitespace(text) { return }

  refusals.add(@leading)
  @end_with(last)
}

// Notes the mark that a part ends with, which waits for another part to follow.
pub fn Place.end_with(edit self, last: Mark?) {
  from last

  @trailing = @trailing else last
}

pub fn Place.pass_part(edit self) { @follows_part = true }

// The marks inside brackets have nothing to do with the parts outside, either before or after.
pub fn Place.inside_brackets(self) -> Place { Place { outer: @waiting() } }

// Each fallback of a group follows what's before the group, and doesn't follow the other fallbacks.
pub fn Place.start_of_fallback(self) -> Place {
  Place { follows_part: @follows_part, outer: @waiting() }
}

// What follows a group follows each of its fallbacks. `end` is the place where one of those ended.
pub fn Place.add_fallback(edit self, end: Place) {
  from end

  @end_with(end.trailing)
}

// Returns the offset of the marks that end a separator without < >, if a space comes before them.
// The - in {a}, -{b}, {c} may be b's sign, and as a separator it would move to c without b.
pub fn find_sign(separator: Str) -> Size? {
  space = try separator.bytes.find_last(' ')
  if space + 1 < separator.size { space + 1 } else { none }
}
