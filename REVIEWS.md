# Reviews

## 2027-01-08, at 0864be2
**No bug found.**

### What I tried
- I compared all six calls with a separate model of the rules in README.md and the tickets, on 571,000 templates, of which 223,000 were accepted. They were random ones full of stops, fallbacks and needed fields, some with a typing mistake, and every template of up to five of twelve tokens. The two accepted the same templates, and gave the same answers. The model doesn't give mistakes or columns, so I checked about fifteen of those by hand.
- Nearly every character of Unicode 14 after a doubled stop, and nesting 64 and 65 deep.
- Thirteen large shapes, of 100,000 and 400,000 fields, fallbacks, stops or spaces. The times grow about linearly. The slowest took 3 s for all six calls, with 400,000 missing fields inside 63 brackets.
- README.md's two programs, in another project that added the package.

### For the owner to decide
Each of these follows a ticket, README.md or NOTES.md, but could hurt a user. The likeliest come first.

1. **README.md's reference loses its last stop.** `{author}<. >{title}<. >{journal}.` gives `Lee. Cells` without a journal, since that stop is the journal's label. `{{author}<. >{title}<. >{journal}}.` gives `Lee. Cells.`, and may be the better example to copy.
2. **A comma can still dangle if it's in plain text.** `{name}{, Tel.<: >{phone}}` is accepted, and gives `, Tel.: PHONE` without a name, though `{name}{, Tel. {phone}}` is refused. `{name}{{title}|, staff}` gives `, staff` with nothing. The ticket on marks exempts plain text, but rule 7 in NOTES.md doesn't, and README.md doesn't count it among that rule's "two limits".
3. **A file name can lose a dot.** With title `Why?`, `{title}<.>{part}<.>{ext}` gives `Why?_draft.pdf` for part `_draft`, and `{title}<.>({year}).pdf` gives `Why?(1999).pdf`. The dot also goes before the Chinese zero `〇` and the Ethiopic digit `፩`, which aren't decimal digits in Unicode. The template has no way to say that a single stop must stay.
4. **A no-break space in a field silently renames it.** With `⍽` for one, and both values given, `{title} {last⍽!}` gives an empty line, and `lacking` lists `last⍽`, which looks like `last`. `{title} {last!⍽}` gives `Dr.` and lacks nothing, and so does a full-width `！`. French typing puts that space before a `!`. Such names could be refused.
5. **`preview` can leave out a stop that real values keep.** `{name}?<.>{ext}` is shown as `{name}?{ext}`, and gives `NAME?.pdf`. README.md says so, but rule 6 in NOTES.md makes no exception.
6. **A spaced ellipsis loses its first stop.** `{title}. . .` gives `Why? . .`
7. **A separator can end a line.** `{a}<!>{{b}|.}` gives `A!` without `b`. That's the open question in NOTES.md.

I also tried the limits that the owner has already decided, and they're as README.md gives them: a group's separators, an escaped space before a mark, other marks and pairs, and a value of only a direction mark.

## 2027-01-08, at f1bd22c
**One small bug, in an error's advice.** I found no wrong line, and no template that's wrongly accepted or refused.

### The bug
**One `}` too many inside brackets is blamed on the bracket.**
- **Input:** `parse` of `{name} ({title}})`.
- **Right answer:** `unopened` at column 16, "this closes nothing". No brace is open there, and the `(` is closed at column 17. NOTES.md says that the mistake reported is the first that reading is sure of. `{name} {title}}` and `{name} ({title}])` both get that answer, at the stray character.
- **What it did:** `unclosed` at column 8, "this is never closed, so close it or put \ before it". That's untrue, and both ways of following it are refused too: `{name} ({title})})` and `{name} \({title}})`.

### What I tried
I looked where the last review didn't.
- **Mistakes and columns,** on 1.5 million templates: 400,000 random ones with up to three typing mistakes and characters of one to four bytes, and every template of up to six of ten tokens. A checker listed all of each one's mistakes, and the reported one was always among them. I wrote it after reading the parser, and it blames unpaired brackets in the same way, so I tried those by hand, which found the bug.
- **Each ticket's promise to leave the rest as it was.** I built the package as it stood before each of the six tickets, and compared the versions on those templates, with eight sets of values. I saw no change that a ticket rules out.
- **Callers,** in a project that added the package: a template built as a constant, 2,000 tasks that share one nested 64 deep and parse their own, `fields()` passed as `without`, and a preview used as a value. `stet release` passes too.
- **Time and memory** on twelve large shapes of up to 3.6 MB, six of them refused. Each refusal took under half a second, and nothing needed 250 MB. The slowest was again 400,000 missing fields 63 deep, at 16 s for a parse and eight fills.
- About a hundred templates such as people write: addresses, URLs, prices, and right-to-left text.

I didn't try a JavaScript build, so 64 levels on a browser's stack are still untried.

### For the owner to decide
The last review's seven points are still open. These follow README.md too, but could hurt a user. The likeliest come first.

1. **A minus sign can move to another number.** `{item}, -{discount}, {total}` gives `Tea, -12` for a total of 12 with no discount, and `3, 12` for a discount of 3 with no item. The whole of `, -` is one separator. `{item}, {-{discount}}, {total}` is refused because the mark might be a sign, but this plainer form isn't. `{\-{discount}}` works. A run of marks with a space in it that ends touching a field could be refused.
2. **A `|` in brackets silently drops a value.** `{name} ({phone} | {email})` gives `Ann (555)` with all three, and lacks nothing, since it's read as a fallback. Outside brackets, the same `|` is refused with the advice to write `<|>`. README.md could warn of it.
3. **A direction mark defeats the rules about dangling marks.** With `→` for U+200F, `{a}{→, {b}}` is accepted, and gives `→, B` without `a`. `{a}<, >{b}<, >→` gives `A, →` without `b`, since the invisible mark is a part of its own. Right-to-left text often has these. README.md only mentions them in values.
4. **Names that look the same may not match.** `{prénom} {nom}` gives `Lee` if the key's `é` is an `e` and a combining accent, and the template's is one character. The value is ignored as one that wasn't asked for.
5. **A value's trailing space brings a doubled stop back.** `{a} <at> {b}.` gives `A at Inc. .` for `Inc. `, as a spreadsheet's cell may have it. Callers have to trim their values, and README.md could say so.
