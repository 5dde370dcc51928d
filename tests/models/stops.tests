// A plain model of which full stops are left out. It has the package fill a template whose stops
// are disguised, and then goes through that line a character at a time.

import lacuna
import unicode
import ./filling { Name }

// Swaps each stop in a template for ¶ if another was written next to it, or else for §. Those are
// never left out, so the line shows where each of the template's stops would be.
fn with_stand_ins(source: Str) -> Text {
  chars = source.replace(`\.`, ".").char_list()
  var marked = ""
  for at, c in chars {
    is_in_a_row = chars.get(at - 1) == '.' or chars.get(at + 1) == '.'
    marked.push_char(if c != '.' { c } else if is_in_a_row { '¶' } else { '§' })
  }

  marked
}

fn without_doubled_stops(marked: Str) -> Text {
  chars = marked.char_list()
  var line = ""
  for at, c in chars {
    follows_ending = chars.get(at - 1) is some('.' | '§' | '¶' | '?' | '!')
    starts_word =
      chars.get(at + 1) is some(next) and (unicode.is_letter(next) or unicode.is_digit(next))
    if c == '§' and follows_ending and not starts_word { continue }
    line.push_char(if c is '§' | '¶' { '.' } else { c })
  }

  line
}

table value_with_stops(name: Name) -> Str {
  :a => "Éa?"
  :b => ". b!.."
  :c => "7 Inc."
  :d => "(d)"
}

pub fn expect_stops_of_model(source: Str, masks: Int) {
  marked = lacuna.parse(with_stand_ins(source)) catch _ {
    expect lacuna.parse(source) fails lacuna.TemplateError { .. }
    return
  }

  template = lacuna.parse(source)
  for mask in 0..masks {
    supplied = Name.all.filter(name => ((mask >> Int(name)) & 1) == 1)
    values = Map.of(supplied, name => (Text(name.name), Text(value_with_stops(name))))
    expect (source, template.fill(values)) == (source, without_doubled_stops(marked.fill(values)))
  }
}
