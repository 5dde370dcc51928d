// Reads a template's text, and decides which field each label belongs to.

import scan { Scanner }
import ./characters {
  can_be_escaped, closer_of, is_bracket, is_closer, is_line_break, is_mark, is_whitespace,
  next_visible, trim_whitespace,
}
import ./grammar {
  Neighbors, after_spaces, after_whitespace, are_characters, are_earlier_fallbacks, are_ends,
  are_fallbacks, are_spaces, char_at, ends_are_partners, ends_without_mark, group_is_aside,
  has_mark_at, has_whitespace_at, is_all_plain, is_angled_separator, is_bare_separator, is_blank,
  is_character, is_content, is_end_of_stretch, is_field, is_group, is_row_or_blank,
  is_run_of_whitespace, is_stretch, is_stretch_so_far, is_template, is_text, is_text_item, joined,
  needs_escape, one_more_stretch, partner_of, spaces_are_whitespace, starts_separator,
  starts_with_mark, stretch_grows,
}
import ./line
import ./marks { Place, Refusals, find_sign, mark_at }
import ./mistakes { Mistake, TemplateError, error_after }
import ./parts { Brackets, Content, Fallback, Field, Group, Part, Separator, no_separator }
import ./rules { usable }
import ./wording { Wording }

// Text is read a little at a time, and only later known to be a label, a separator or a part.
type Item = text(Wording) | content(Content)

// All the text up to the next field or group, or else to the end of the stretch.
type Run {
  wording: Wording,
  last_visible: Size,  // This is where the last item that isn't whitespace starts, if there is one.
  end: Size,
  followed_by: Content?,
}

type Parser {
  source: Str,
  input: Scanner,
  refusals: Refusals,

  // Whether a brace is open, inside or outside the nearest brackets.
  is_in_braces: Bool = false,
}
  claim @input.text == @source and @input.rest.bytes == @source.bytes[@input.offset()..]
  claim @source.is_boundary(@input.offset())

spec fn Parser.at(self) -> Int { @input.offset() }

spec fn Parser.next_char(self) -> Char? { char_at(@source, @at()) }

spec fn Parser.no_mark_refused(self) -> Bool { @refusals.first is none }

// Whether what was read between two places could have these neighbors, with no mark refused.
spec fn Parser.allows(self, around: Neighbors, start: Place, end: Place) -> Bool {
  @no_mark_refused()
    and around.before == start.follows_part
    and (not around.after or end.trailing is none)
}

pub fn parse(source: Str) -> List<Part> {
  claim terminates
  claim if succeeds { is_template(source, result) }

  var parser = Parser { source, input: scan.new(source), refusals: Refusals() }
  _ = parser.input.eat_chars_while(c => not is_line_break(c))
  if not parser.input.is_at_end() { fail parser.error(:line_break, parser.input.offset()) }

  parser.input = scan.new(source)
  var stopped_by: TemplateError? = none
  row = parser.read_template() catch error {
    stopped_by = error
    []
  }

  if parser.refusals.first_error(stopped_by) is some(error) { fail error }

  row
}

fn Parser.read_template(edit self) -> List<Part> {
  proved require @at() == 0
  claim if succeeds and @no_mark_refused() { is_template(@source, result) }

  _ = @eat_spaces()
  var place = Place()
  row = @read_row(edit place) catch TooDeep(_) { fail @error(:too_deep, @input.offset()) }
  _ = @eat_spaces()
  if @peek() == '|' { fail @error(:stray_bar, @input.offset()) }
  if not @input.is_at_end() { fail @error(:unopened, @input.offset()) }

  row
}

// Reads parts and separators, and stops before any spaces that follow the last part.
fn Parser.read_row(edit self, edit place: Place) -> List<Part> {
  proved require @next_char() != ' '
  claim every around: Neighbors {
    if succeeds and @allows(around, old place, place) {
      is_row_or_blank(@source, (old self).at(), @at(), result, around)
    }
  }

  claim if succeeds and @no_mark_refused() { (old self).no_mark_refused() }
  claim if succeeds and @no_mark_refused() and not is_all_plain(result) {
    (old place).outer is none
  }

  claim if succeeds { @input.remaining() <= old @input.remaining() }

  var row = @read_stretch(no_separator, edit place)
  while @is_at_separator() {
    decreases @input.remaining()

    // What has been read so far is a row in its own right.
    invariant every around: Neighbors {
      if @allows(around, old place, place) {
        is_row_or_blank(@source, (old self).at(), @at(), row, around)
      }
    }

    place.pass_part()
    start = @input.offset()
    separator = @read_separator()
    spec right = @at()
    stretch = @read_stretch(separator, edit place)
    if row.is_empty() or stretch.is_empty() { fail @error(:lone_separator, start) }
    proof one_more_stretch(@source, (old self).at(), start, right, @at(), row, stretch)
    row.append(stretch)
  }

  row
}

// Reads as far as the next separator in < >. Text before the first field or after the last is that
// field's label, and text between two has to be a separator.
fn Parser.read_stretch(edit self, separator: Separator, edit place: Place) -> List<Part> {
  proved require @next_char() != ' '
  claim if succeeds and result.size > 0 { result[0].separator == separator }
  claim if succeeds and @no_mark_refused() and result.size == 0 {
    is_blank(@source, (old self).at(), @at())
  }

  claim every around: Neighbors {
    if succeeds and @allows(around, old place, place) {
      result.size == 0 or is_stretch(@source, (old self).at(), @at(), result, around)
    }
  }

  claim if succeeds and @no_mark_refused() { (old self).no_mark_refused() }
  claim if succeeds and @no_mark_refused() and not is_all_plain(result) {
    (old place).outer is none
  }

  claim if succeeds { place.outer == (old place).outer }
  claim if succeeds and @no_mark_refused() and result.size > 0 { (old place).trailing is none }
  claim if succeeds { @input.remaining() <= old @input.remaining() }

  if @is_at_end_of_stretch() { return [] }
  place.start_stretch(@source, @input.offset())
  first = @read_run(edit place)
  spec label_end = first.end
  content = take first.followed_by else {
    if first.wording.text.is_blank() { return [] }
    place.add_plain_text(first.wording.text, mark_at(@source, first.last_visible), edit @refusals)
    return [Part { separator, content: :plain(first.wording) }]
  }

  var stretch: List<Part> = [Part { separator, label_before: first.wording, content }]
  while not @is_at_end_of_stretch() {
    invariant if @no_mark_refused() {
      (old self).no_mark_refused()
        and (old place).outer is none
        and (old place).trailing is none
        and not ((old place).follows_part and starts_with_mark(@source, (old self).at()))
    }

    invariant every around: Neighbors {
      if @allows(around, old place, place) {
        is_stretch_so_far(@source, (old self).at(), label_end, @at(), separator, stretch, around)
      }
    }

    place.pass_part()
    start = @input.offset()
    run = @read_run(edit place)
    spec end = run.end
    next = take run.followed_by else {
      stretch[stretch.size - 1].label_after = run.wording
      place.end_with(mark_at(@source, run.last_visible))
      return stretch
    }

    // No mark was refused, so the earlier parts can have another after them.
    spec earlier = stretch
    spec followed = Neighbors { before: (old place).follows_part, after: true }
    prove if @no_mark_refused() {
      is_stretch_so_far(@source, (old self).at(), label_end, start, separator, earlier, followed)
    }

    stretch.push(Part { separator: @bare_separator(start, run.end), content: next })
    proof stretch_grows(
      @source,
      (old self).at(),
      label_end,
      start,
      end,
      @at(),
      separator,
      earlier,
      stretch,
    )
  }

  stretch
}

// Reads a run of text, and the field or group that ends it if there is one. Brackets have to be
// read to find out which they are. It's inline to save a call at every level of nesting.
inline fn Parser.read_run(edit self, edit place: Place) -> Run {
  proved require not is_end_of_stretch(@source, @at())
  claim if succeeds { (old self).at() <= result.end <= @at() }
  claim if succeeds {
    @source.is_boundary(result.end) and @source.is_boundary(result.last_visible)
  }

  claim if succeeds and @no_mark_refused() {
    is_text(@source, (old self).at(), result.end, result.wording.text)
      and (has_mark_at(@source, result.last_visible)
        or ends_without_mark(@source, (old self).at(), result.end, result.wording.text))
  }

  claim every around: Neighbors {
    if succeeds and @allows(around, old place, place) and result.followed_by is some(content) {
      is_content(@source, result.end, @at(), content, around)
    }
  }

  claim if succeeds and @no_mark_refused() { (old self).no_mark_refused() }
  claim if succeeds and result.followed_by is some(content) {
    content is not :plain(_)
      and result.end < @at()
      and (not @no_mark_refused() or (old place).waiting() is none)
  }

  claim if succeeds and result.followed_by is none { place == old place and result.end == @at() }
  claim if succeeds { place.outer == (old place).outer }

  var wording = Wording(), last_visible = @input.offset()
  loop {
    invariant (old self).at() <= @at() and place == old place and @source.is_boundary(last_visible)
    invariant if @no_mark_refused() { (old self).no_mark_refused() }

    // The wording is all that has been read, and only the item at `last_visible` can be a mark that
    // ends it.
    invariant if @no_mark_refused() { is_text(@source, (old self).at(), @at(), wording.text) }
    invariant if @no_mark_refused() and not has_mark_at(@source, last_visible) {
      ends_without_mark(@source, (old self).at(), @at(), wording.text)
    }

    at = @input.offset()
    is_visible = not @is_at_whitespace()
    match @read_item(edit place) {
      :content(content) => return Run { wording, last_visible, end: at, followed_by: content }
      :text(more) => wording.append(more)
    }

    if is_visible { last_visible = at }
    if @is_at_end_of_stretch() {
      return Run { wording, last_visible, end: @input.offset(), followed_by: none }
    }
  }
}

// This looks at the source, so that an escaped mark is never taken for a separator.
fn Parser.bare_separator(self, start: Size, end: Size) -> Separator {
  proved require start <= end and @source.is_boundary(start) and @source.is_boundary(end)
  claim if succeeds { is_bare_separator(@source, start, end, result) }

  text = @source[start..end]
  if text.is_empty() { return no_separator }
  if not text.chars.all(c => c == ' ' or is_mark(c)) { fail @error(:ambiguous_text, start) }
  if find_sign(text) is some(at) { fail @error(:ambiguous_sign, start + at) }

  Separator { text, strength: if text.chars.all(c => c == ' ') { 0 } else { 1 } }
}

// Reads a separator in < >, whose strength is the number of those. The whitespace on each side is
// part of it, or it would be left over when the separator is dropped.
fn Parser.read_separator(edit self) -> Separator {
  proved require starts_separator(@source, @at())
  claim if succeeds { @next_char() != ' ' }
  claim if succeeds { is_angled_separator(@source, (old self).at(), @at(), result) }
  claim if succeeds { @input.remaining() < old @input.remaining() }

  before = @eat_whitespace()
  start = @input.offset()
  strength = @input.eat_while("<").size
  var text = ""
  while @peek() is some(c) and c != '>' {
    invariant are_characters(@source, start + strength, @at(), text)

    if c is '<' | '{' | '}' or is_bracket(c) { fail @error(:inside_separator, @input.offset()) }
    text.push_char(@read_character())
  }

  if not @input.eat(">".repeat(strength)) { fail @error(:unclosed, start) }
  if text.is_empty() { fail @error(:empty_separator, start) }
  if @peek() == '>' { fail @error(:unopened, @input.offset()) }

  after = @eat_whitespace()
  Separator { text: "{before}{text}{after}", strength }
}

// Reads a field, a group, a run of whitespace or one character of text.
fn Parser.read_item(edit self, edit place: Place) -> Item {
  proved require not is_end_of_stretch(@source, @at())
  claim if succeeds and @no_mark_refused() and result is :text(wording) {
    is_text_item(@source, (old self).at(), @at(), wording.text)
  }

  claim every around: Neighbors {
    if succeeds and @allows(around, old place, place) and result is :content(content) {
      is_content(@source, (old self).at(), @at(), content, around)
    }
  }

  claim if succeeds and @no_mark_refused() { (old self).no_mark_refused() }
  claim if succeeds and @no_mark_refused() and result is :content(_) {
    (old place).waiting() is none
  }

  claim if succeeds { place.outer == (old place).outer }
  claim if succeeds and result is :text(_) { place == old place }
  claim if succeeds { @input.remaining() < old @input.remaining() }

  next = @peek() else panic("the stretch hasn't ended")
  if next == '{' { return :content(@read_braces(edit place)) }
  if closer_of(next) is some(closer) { return @read_brackets(closer, place) }

  :text(Wording(if is_whitespace(next) { @read_whitespace() } else { "{@read_character()}" }))
}

// Reads a run at once, since looking past it for a separator from each of its characters would take
// quadratic time. Spaces that end it are left for the next item, as they may end the stretch too.
fn Parser.read_whitespace(edit self) -> Str {
  proved require has_whitespace_at(@source, @at())
  claim (old self).at() < @at() and is_text_item(@source, (old self).at(), @at(), result)

  start = @input.offset()
  _ = @eat_spaces()
  while @next_after_spaces() is some(c) and is_whitespace(c) {
    invariant is_run_of_whitespace(@source, start, @at())
    decreases @input.remaining()

    _ = @eat_spaces()
    _ = @eat_char()
  }

  @input.text_since(start)
}

// Braces are a field unless there's another brace in them. A name can't hold a backslash, so
// there's no need to look past one.
fn Parser.is_at_field(self) -> Bool {
  var ahead = @input
  _ = ahead.eat(`{`)
  _ = ahead.eat_until_one_of(ascii_set(`{}\`))
  ahead.peek() == '}'
}

fn Parser.read_field(edit self) -> Field {
  proved require @next_char() == '{' and @is_at_field()
  claim if succeeds { is_field(@source, (old self).at(), @at(), result) }

  start = @input.offset()
  _ = @input.eat(`{`)
  written = trim_whitespace(@input.eat_until('}'))
  _ = @input.eat(`}`)
  is_needed = written.ends_with("!")
  name = if is_needed { trim_whitespace(written[..written.size - 1]) } else { written }
  prove every byte in written.bytes { byte is not '{' | '}' | '\\' }
  prove every byte in name.bytes { byte is not '{' | '}' | '\\' }
  if name.is_blank() or name.ends_with("!") or name.find_in(ascii_set("<>|")) is not none {
    fail @error(:bad_name, start)
  }

  Field { name, is_needed }
}

fn Parser.read_braces(edit self, edit place: Place) -> Content {
  proved require @next_char() == '{'
  claim every around: Neighbors {
    if succeeds and @allows(around, old place, place) {
      is_content(@source, (old self).at(), @at(), result, around)
    }
  }

  claim if succeeds and @no_mark_refused() { (old self).no_mark_refused() }
  claim if succeeds and @no_mark_refused() { (old place).waiting() is none }
  claim if succeeds { place.outer == (old place).outer }
  claim if succeeds { @input.remaining() < old @input.remaining() }

  if @is_at_field() {
    field = @read_field()
    place.add_field(edit @refusals)
    return :field(field)
  }

  start = @input.offset()
  was_in_braces = replace(edit @is_in_braces, true)
  group = @read_group('}', edit place)
  @is_in_braces = was_in_braces
  if group.fallbacks.is_empty() { fail @error(:bad_name, start) }

  :group(group)
}

// Brackets are a group that prints its own ends. With no field in them, as in "Author(s)", they're
// just text.
fn Parser.read_brackets(edit self, closer: Char, place: Place) -> Item {
  from place

  proved require @next_char() is some(opener) and partner_of(opener) == closer
  claim if succeeds and @no_mark_refused() and result is :text(wording) {
    is_text_item(@source, (old self).at(), @at(), wording.text)
  }

  claim every around: Neighbors {
    if succeeds and @no_mark_refused() and result is :content(content) {
      is_content(@source, (old self).at(), @at(), content, around)
    }
  }

  claim if succeeds and @no_mark_refused() { (old self).no_mark_refused() }
  claim if succeeds and @no_mark_refused() and result is :content(_) { place.waiting() is none }
  claim if succeeds { @input.remaining() < old @input.remaining() }

  var inside = place.inside_brackets()
  group = @read_group(closer, edit inside)
  if group.fallbacks.is_empty()
      and group.brackets is some(pair)
      and group.plain_fallback is some(plain) {
    proof if @no_mark_refused() {
      group_is_aside(@source, (old self).at(), @at(), group, pair, plain)
    }

    var aside = Wording(pair.opening)
    aside.append(plain)
    aside.add(pair.closing)
    return :text(aside)
  }

  :content(:group(group))
}

// Reads the fallbacks between the next character and its closer.
fn Parser.read_group(edit self, closer: Char, edit place: Place) -> Group {
  proved require @next_char() is some(opener)
    and if closer == '}' { opener == '{' } else { partner_of(opener) == closer }
  proved require closer == '}' or not place.follows_part
  claim every around: Neighbors {
    if succeeds and @allows(around, old place, place) {
      is_group(@source, (old self).at(), @at(), result, around)
    }
  }

  claim if succeeds and @no_mark_refused() { (old self).no_mark_refused() }
  claim if succeeds and @no_mark_refused() and result.fallbacks.size > 0 {
    (old place).waiting() is none
  }

  claim if succeeds { place.outer == (old place).outer }
  claim if succeeds { (result.brackets is none) == (closer == '}') }
  claim if succeeds {
    result.fallbacks.size > 0 or result.plain_fallback is not none
  }

  claim if succeeds { @input.remaining() < old @input.remaining() }

  // Deeper groups could overflow a browser's stack. The advice for :too_deep names this number.
  max_depth 64

  start = @input.offset()
  _ = @eat_char()
  _ = @eat_spaces()
  opening = @input.text_since(start)
  var group = Group { brackets: none, fallbacks: [], plain_fallback: none }
  fresh = place.start_of_fallback()
  spec left = @at()
  loop {
    invariant left <= @at() and @next_char() != ' ' and group.brackets is none
    invariant if @no_mark_refused() { (old self).no_mark_refused() }
    invariant if @no_mark_refused() and group.fallbacks.size > 0 { (old place).waiting() is none }

    // This is why only the last fallback has to be asked whether it shuts the next one out.
    invariant every at in 1..group.fallbacks.size { not usable(group.fallbacks[at - 1], Map()) }
    invariant every around: Neighbors {
      if not is_closed_to_fallbacks(group) and @allows(around, old place, place) {
        are_earlier_fallbacks(@source, left, @at(), group.fallbacks, around)
      }
    }

    fallback_start = @input.offset()
    var inside = copy fresh
    row = @read_row(edit inside)
    place.add_fallback(inside)

    fallback_end = @input.offset()
    _ = @eat_spaces()
    ender_start = @input.offset()
    ender = @eat_char() else fail @error(:unclosed, start)
    if ender != '|' and ender != closer {
      if ender == '}' and @is_in_braces { fail @error(:unclosed, start) }
      fail @error(:unopened, ender_start)
    }

    if row.is_empty() { fail @error(:empty_choice, fallback_start) }
    if is_closed_to_fallbacks(group) { fail @error(:unreachable, fallback_start) }

    if row.all(part => part.content is :plain(_)) {
      // allow(slow-guard): it runs once for each plain fallback, as far as its first visible text.
      group.plain_fallback = join_plain_text(row)
    } else {
      group.fallbacks.push(Fallback.new(row))
    }

    prove every around: Neighbors {
      if @allows(around, old place, place) {
        are_fallbacks(@source, left, fallback_end, group.fallbacks, group.plain_fallback, around)
      }
    }

    if ender == closer {
      if closer != '}' {
        proof ends_are_partners(
          @source,
          start,
          start + opening.size,
          fallback_end,
          @at(),
          char_at(@source, start) else never,
          closer,
        )
        group.brackets = Brackets.new(opening, @input.text_since(fallback_end))
      }

      prove are_ends(@source, start, left, fallback_end, @at(), group.brackets)
      return group
    }

    _ = @eat_spaces()
  }
}

// Whether the last fallback so far is used even with every field missing, so that another would
// never get its turn.
fn is_closed_to_fallbacks(group: Group) -> Bool {
  group.plain_fallback is not none
    or (group.fallbacks.last() is some(last) and line.is_usable(last, Map()))
}

// Joins a row that has no fields, and so is always printed in full.
fn join_plain_text(row: [Part]) -> Wording {
  proved require is_all_plain(row)
  claim result.text.bytes == joined(row)
  claim row.size == 0 or not result.text.is_blank()

  var wording = Wording()
  for part in row {
    :plain(plain) = part.content else panic("the row has only plain text")
    if not part.separator.text.is_empty() { wording.add_separator(part.separator.text) }
    wording.append(plain)
  }

  wording
}

// Reads one character of text, with its backslash if it has one.
fn Parser.read_character(edit self) -> Char {
  proved require @next_char() is some(c) and not needs_escape(c)
  claim if succeeds { is_character(@source, (old self).at(), @at(), result) }

  start = @input.offset()
  first = @eat_char() else panic("the caller has seen a character")
  if first != '\\' { return first }

  escaped = @eat_char() else fail @error(:bad_escape, start)
  if not can_be_escaped(escaped) { fail @error(:bad_escape, start) }

  escaped
}

fn Parser.peek(self) -> Char? {
  claim result == @next_char()

  @input.peek()
}

fn Parser.eat_char(edit self) -> Char? {
  claim result == (old self).next_char()
  claim @at() == (old self).at() + (result?.utf8_size() else 0)

  @input.next()
}

fn Parser.eat_spaces(edit self) -> Str {
  claim are_spaces(@source, (old self).at(), @at()) and @next_char() != ' '
  claim result.bytes == @source.bytes[(old self).at()..@at()]
  claim after_whitespace(@source, @at()) == after_whitespace(@source, (old self).at())

  proof spaces_are_whitespace(@source, @at(), after_spaces(@source, @at()))
  @input.eat_while(" ")
}

fn Parser.eat_whitespace(edit self) -> Str {
  claim @at() == after_whitespace(@source, (old self).at()) and @next_char() != ' '
  claim result.bytes == @source.bytes[(old self).at()..@at()]

  start = @input.offset()
  while @is_at_whitespace() {
    invariant after_whitespace(@source, @at()) == after_whitespace(@source, start)
    decreases @input.remaining()

    _ = @eat_char()
  }

  @input.text_since(start)
}

fn Parser.is_at_end_of_stretch(self) -> Bool {
  claim result == is_end_of_stretch(@source, @at())

  proof spaces_are_whitespace(@source, @at(), after_spaces(@source, @at()))
  next = @next_after_spaces() else return true
  if is_whitespace(next) { return @is_at_separator() }
  next is '<' | '>' | '}' | '|' or is_closer(next)
}

fn Parser.is_at_separator(self) -> Bool {
  claim result == starts_separator(@source, @at())

  @source.get(next_visible(@source, @input.offset())) == '<'
}

fn Parser.next_after_spaces(self) -> Char? {
  claim result == char_at(@source, after_spaces(@source, @at()))

  var ahead = @input
  ahead.skip_while(" ")
  ahead.peek()
}

fn Parser.is_at_whitespace(self) -> Bool {
  claim result == has_whitespace_at(@source, @at())

  @peek() is some(c) and is_whitespace(c)
}

fn Parser.error(self, mistake: Mistake, at: Size) -> TemplateError {
  proved require @source.is_boundary(at)

  error_after(@source[..at], mistake)
}
