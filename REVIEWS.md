# Reviews

## 2027-01-08, at 0864be2
**No bug found.**

### What I tried
- I compared all six calls with a separate model of the rules in README.md and the tickets, on 571,000 templates, of which 223,000 were accepted. They were random ones full of stops, fallbacks and needed fields, some with a typing mistake, and every template of up to five of twelve tokens. The two accepted the same templates, and gave the same answers. The model doesn't give mistakes or columns, so I checked about fifteen of those by hand.
- Nearly every character of Unicode 14 after a doubled stop, and nesting 64 and 65 deep.
- Thirteen large shapes, of 100,000 and 400,000 fields, fallbacks, stops or spaces. The times grow about linearly. The slowest took 3 s for all six calls, with 400,000 missing fields inside 63 brackets.
- README.md's two programs, in another project that added the package.

### For the owner to decide
Each of these follows a ticket, README.md or NOTES.md, but could hurt a user. The likeliest come first.

1. **README.md's reference loses its last stop.** `{author}<. >{title}<. >{journal}.` gives `Lee. Cells` without a journal, since that stop is the journal's label. `{{author}<. >{title}<. >{journal}}.` gives `Lee. Cells.`, and may be the better example to copy.
2. **A comma can still dangle if it's in plain text.** `{name}{, Tel.<: >{phone}}` is accepted, and gives `, Tel.: PHONE` without a name, though `{name}{, Tel. {phone}}` is refused. `{name}{{title}|, staff}` gives `, staff` with nothing. The ticket on marks exempts plain text, but rule 7 in NOTES.md doesn't, and README.md doesn't count it among that rule's "two limits".
3. **A file name can lose a dot.** With title `Why?`, `{title}<.>{part}<.>{ext}` gives `Why?_draft.pdf` for part `_draft`, and `{title}<.>({year}).pdf` gives `Why?(1999).pdf`. The dot also goes before the Chinese zero `〇` and the Ethiopic digit `፩`, which aren't decimal digits in Unicode. The template has no way to say that a single stop must stay.
4. **A no-break space in a field silently renames it.** With `⍽` for one, and both values given, `{title} {last⍽!}` gives an empty line, and `lacking` lists `last⍽`, which looks like `last`. `{title} {last!⍽}` gives `Dr.` and lacks nothing, and so does a full-width `！`. French typing puts that space before a `!`. Such names could be refused.
5. **`preview` can leave out a stop that real values keep.** `{name}?<.>{ext}` is shown as `{name}?{ext}`, and gives `NAME?.pdf`. README.md says so, but rule 6 in NOTES.md makes no exception.
6. **A spaced ellipsis loses its first stop.** `{title}. . .` gives `Why? . .`
7. **A separator can end a line.** `{a}<!>{{b}|.}` gives `A!` without `b`. That's the open question in NOTES.md.

I also tried the limits that the owner has already decided, and they're as README.md gives them: a group's separators, an escaped space before a mark, other marks and pairs, and a value of only a direction mark.
