# Notes

## Rules that must always hold
1. A separator appears only between two parts that are both present. A blank value is missing, and one of only a direction mark or a soft hyphen is present.
2. When several separators meet, just one is printed, and none of the others is stronger. The first of two equal ones wins. A group's separators never meet those outside it.
3. Brackets never surround nothing, and never lose their partner. Each is closed by its own kind, the inner ones first. The brackets are those that README.md lists, and other pairs are labels.
4. My values come out exactly as I gave them, line breaks and doubled full stops too, in the order written and once for each place that's printed. A value of one of the template's fields is left out of the line only because an earlier fallback was used in its place, or for want of a field that `lacking` lists.
5. A label is printed with its field or group, and never without it. A word between two fields is refused, since it could be either one's label.
6. A preview shows what I'd really get if those fields were missing. Its limit is doubled stops: `preview` judges those by the `{name}` that stands for each value, so it can keep or leave out a stop where real values wouldn't. `preview_with` has no such limit.
7. An unescaped mark never dangles or strays. One that joins two parts is never printed with one of them missing, and outside `< >`, one that I wrote after a space and touching one field is never printed in front of another instead. The marks are the nine, `, ; : / - – — · •`.
   - That covers labels and plain text, but not plain text of nothing but marks and whitespace, escaped or not.
   - Only the mark at the outer end is refused, so escaping it keeps a whole row of marks. An escaped space or a direction mark there hides a mark, which then stays with its text.
   - A separator in `< >` divides plain text into parts, even in a plain-text fallback or in brackets with no field, and each part is judged by itself. So `{{a}|x,< >y}` is refused, and `{a}{{b}|,< >y}` is accepted.
8. Reading my template keeps every field and all of its text, in order, and puts each label with the field or group that I wrote it beside.
9. No fallback of an accepted template is shut out by plain text in an earlier one.
10. Unescaped whitespace beside a separator in `< >` is printed with that separator, and never without it. With every field present, the line has that whitespace just where I wrote it.
11. Nothing of a fallback, or of a template, is printed while a field that it needs is missing. The need reaches no further out than the nearest group or brackets.
12. Nothing but a doubled full stop is ever taken out of a line, and nothing is added. That's a stop of the template's that comes straight after a `.`, `?` or `!`, has no letter or digit straight after it, and isn't in an ellipsis. Each is judged by its neighbors before any is left out. Stops go last, so the separator, label or plain text that had one still counts as printed in the other rules, even if the stop was all of it: `{a}<!>{{b}|.}` gives `A!` without `b`.
13. Whitespace around a name never changes which field it is, or whether it's needed.

## Other rules
- Stops with a `<` or a `>` between them aren't an ellipsis, even in a plain-text fallback or in brackets with no field. A backslash between them makes no difference.
- The letters and digits that keep a stop are Unicode's letters and decimal digits, so `²`, `Ⅷ` and `_` don't.
- A template with no fields is allowed, and so is an empty one. One of nothing but whitespace is empty, even if that's escaped.
- Spaces just inside brackets are printed with the brackets.
- Whitespace is the same everywhere: Unicode's, and the zero-width U+200B to U+200D, U+2060 and U+FEFF. It's trimmed from the names in a template, but not from the keys of the values or the names that a preview leaves out.
- Two fields may touch, as in `{a}{b}`. That gap gives way to any separator that it meets.
- A separator in `< >` needs some text, and a part on each side within its own group. If it lacks a part, the error's column is where the whitespace that it takes starts. Braces and brackets in it have to be escaped, and that's the advice even for a `}` with no brace open.
- A backslash before anything but punctuation, a symbol or whitespace is refused, so that `\n`, `C:\Users` or `C:\Élèves` never loses its backslash unnoticed.
- An empty fallback is refused.
- A `}` inside brackets is blamed for closing nothing if no brace is open. If one is open outside the brackets, the innermost bracket is blamed for never being closed.
- A plain-text fallback counts as present, so it keeps the labels, brackets and groups around it, as far out as a fallback or a template that lacks a needed field.
- The mistake that's reported is the first that reading is sure of, and a line break comes before any other. Nothing after a mistake is read. A part is read to its end before the text that leads up to it is judged, apart from the mark at a label's outer end, and a fallback is read to its end before it's refused. So `{a} kg {{b} x {c}}` is refused for the `x`, and for the `kg` once that's mended.
- A column counts characters from 1. It's that of the leftmost mark that's refused, of a sign's first mark after the last space, or of the start of the first fallback that could never be printed.
- A preview that's given several unknown names fails for the first.
