// Lemmas about the definitions in rules.stet.

part of rules

pub proof fn nothing_doubled(line: [u8], lone_stops: [Bool], start: Int, end: Int) {
  require 0 <= start <= end <= line.size
  require every at in start..end { not is_doubled(line, lone_stops, at) }
  claim kept(line, lone_stops, 0, end) == kept(line, lone_stops, 0, start) + line[start..end]

  if start < end { nothing_doubled(line, lone_stops, start, end - 1) }
}

pub proof fn names_add_in_turn(known: [Text], first: [Text], second: [Text]) {
  about with_new_names(with_new_names(known, first), second)
  claim with_new_names(with_new_names(known, first), second)
    == with_new_names(known, first + second)

  if second.size > 0 { names_add_in_turn(known, first, second[..second.size - 1]) }
}
