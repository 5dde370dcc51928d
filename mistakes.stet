// What can be wrong with a template, and what to tell its author.

// The column counts characters, from 1.
pub data TemplateError { mistake: Mistake, column: Int }

TemplateError is Shown {
  fn text(self) -> Text { "column {@column}: {@mistake.advice}" }
}

// Returns the error for a mistake that has this much of the template before it.
pub fn error_after(before: Str, mistake: Mistake) -> TemplateError {
  TemplateError { mistake, column: before.char_count() + 1 }
}

// Each of these would print something that the author didn't mean, or hide something that they did.
pub table Mistake  | advice: Str {
  line_break       | `a template has to be one line`
  bad_escape       | `a backslash goes before punctuation or a space, so write \\ to print one`
  unclosed         | `this is never closed, so close it or put \ before it`
  unopened         | `this closes nothing, so open it or put \ before it`
  bad_name         | `a field needs a name, with none of < > | \ in it, and at most one ! after it. A fallback is {{a}|{b}}`
  empty_separator  | `this separator has no text`
  inside_separator | `a separator holds only text, so put \ before this or before the <`
  lone_separator   | `a separator needs a part on each side`
  ambiguous_text   | `this text is between two fields, so put it in < >, or in { } with its field`
  empty_choice     | `there's nothing to print here`
  stray_bar        | `a fallback has to be inside { } or brackets. For a separator, write <|>`
  unreachable      | `this fallback would never be used, since the one before it always has text to print`
  too_deep         | `groups and brackets can only be nested 64 deep`
  ambiguous_mark   | `move the mark between the parts, or put \ before it to keep it with its field`
  ambiguous_sign   | `this mark could be a sign, so put the whole separator in < >, or keep the mark with its field as in {\-{discount}}`
}
