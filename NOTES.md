# Notes

## Open questions
- **Is a value of nothing but whitespace missing?** SPEC.md says that fields "may be empty". Here a blank value is missing too, since `( )` would look like brackets around nothing. Any other value keeps its whitespace. One of nothing but a direction mark or a soft hyphen counts as present, though it can't be seen either.
- **What if a value holds a line break?** The result is meant to be one line, and values are meant to come out exactly as given. Here the value wins, and its line break is kept.
- **Which of two equally strong separators wins?** Here the first one does.
- **Do the separators in a group meet those outside it?** SPEC.md says that the strongest wins when several meet. Here they never meet, so `{a}, {{b}<<; >>{c}}` gives `A, C` without `b`, and `{a}{{b}, {c}}` gives `AC`. If they met, those would be `A; C` and `A, C`.
- **Whose label is a word between two fields,** as in `{weight} kg {height}`? A wrong guess would put it on the wrong value, so the template is refused until its author says.
- **Does an escaped space hide a label's mark?** Here it does, since the rule is only that unescaped spaces don't. So `{a}{\ - {b}}` is accepted, and gives ` - B` without `a`. It could be refused until the mark itself is escaped.
- **Should other marks be refused in labels too?** Only the nine in README.md are, so `{a}{，{b}}` gives `，B` without `a`, and the same goes for `、`, `،` and a period. Rule 7 below holds only as far as README.md's rule about marks goes.
- **Should other pairs count as brackets?** Those that README.md doesn't list are labels, so `〖{a} {b}〗` and `«{a} {b}»` lose their closing half without `b`.
- **Which of two mistakes is the first?** Here it's the first that reading is sure of, which isn't always the leftmost. Nothing after a mistake is read, and a part is read to its end before the text that leads up to it is judged, apart from its marks. So `{a} kg {{b} x {c}}` reports the `x`, and the `kg` only once that's mended.

## Rules that must always hold
1. A separator appears only between two parts that are both present.
2. When several separators meet, just one is printed, and none of the others is stronger.
3. Brackets never surround nothing, and never lose their partner. Each is closed by its own kind, the inner ones first.
4. My values come out exactly as I gave them, in the order written and once for each place, and none is dropped unless an earlier fallback was used in its place.
5. A label is printed with its field or group, and never without it.
6. A preview shows what I'd really get if those fields were missing.
7. An unescaped comma or other mark that joins two parts is never printed with one of them missing.
8. Reading my template keeps every field and all of its text, in order, and puts each label with the field or group that I wrote it beside.
9. No fallback of an accepted template is shut out by plain text in an earlier one.
10. Unescaped whitespace beside a separator in `< >` is printed with that separator, and never without it. With every field present, the line has that whitespace just where I wrote it.

## Other rules
- A template with no fields is allowed, and so is an empty one. One of nothing but whitespace is empty, even if that's escaped.
- Spaces and tabs around a field's name are ignored. Spaces just inside brackets are printed with the brackets.
- Two fields may touch, as in `{a}{b}`. That gap gives way to any separator that it meets.
- A separator in `< >` needs some text, and a part on each side within its own group. If it lacks a part, the error's column is where the whitespace that it takes starts. Braces and brackets in it have to be escaped.
- A backslash before anything but punctuation, a symbol or whitespace is refused, so that `\n`, `C:\Users` or `C:\Élèves` never loses its backslash unnoticed.
- Of several marks in a row, only the one at a label's outer end is refused, so escaping that one keeps them all.
- An empty fallback is refused.
- A plain-text fallback counts as present, so it keeps the labels, brackets and groups around it.
- Only a template's first mistake is reported, and a line break is reported before any other. Its column counts characters from 1.
