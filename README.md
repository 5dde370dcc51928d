# lacuna
A contact card made from a name, a job title and a city looks broken when the title is missing and two commas touch. lacuna fills one-line templates whose fields may be empty, and drops the labels, brackets and separators that belonged to whatever is missing.

## Filling a template
Add the package to your project with `stet add PATH/TO/lacuna text/lacuna`. Parse a template once, and then fill it with whichever values you have.

```stet
import text/lacuna

fn main() {
  card = lacuna.parse(`{name} ({title}), {city} <<—>> Tel. {phone}`)
  ann = Map<Text, Text>.of_pairs([("name", "Ann Lee"), ("title", ""), ("phone", "555 0100")])

  Console.print(card.fill(ann))                              // Ann Lee — Tel. 555 0100
  Console.print(card.preview_with(ann, without: ["phone"]))  // Ann Lee
  Console.print(card.preview(without: ["title", "phone"]))   // {name}, {city}
}
```

Put a template between backticks, so that Stet leaves its braces alone. demo/main.stet is a longer example.

`parse` refuses a template that's malformed, or that could be read in two ways. Its `TemplateError` has the `mistake` and its `column`, and prints as advice.

```stet
import text/lacuna

fn main() {
  _ = lacuna.parse(`{weight} kg {height}`) catch error { Console.print("{error}") }
  // column 9: this text is between two fields, so put it in < >, or in { } with its field
}
```

A parsed `Template` has five methods.

| Method | What it does |
|-|-|
| `fill(values)` | Returns the line. It can't fail, and ignores values that the template doesn't ask for. |
| `preview(without)` | Returns the line without the named fields, and shows each of the others as `{name}`. |
| `preview_with(values, without)` | Returns the line without the named fields, and with real values for the others. |
| `fields()` | Lists the names of the fields, once each, in the order written. |
| `lacking(values)` | Lists the [needed fields](#needed-fields) whose absence kept a value out of the line. It can't fail. |

A preview fails with `UnknownField` if you leave out a name that's in neither the template nor the values.

## Writing a template
A template is a row of *parts* with separators between them. A part is a field, a group or a piece of plain text. In the examples, each field that exists has its name in capitals as its value.

| | Template | Fields that exist | Line |
|-|-|-|-|
| Separators | `{name}, {title}, {city}` | name, city | `NAME, CITY` |
| Any text as a separator | `{name} <at> {firm}` | firm | `FIRM` |
| A stronger separator | `{name}, {title} <<—>> {city}` | name, city | `NAME — CITY` |
| Labels | `Tel. {phone} <·> {age} years` | age | `AGE years` |
| An optional group | `{name}, {Tel. {phone}}, {city}` | name, city | `NAME, CITY` |
| A label for several fields | `Dear {{first} {last}},` | last | `Dear LAST,` |
| Brackets | `{name} ({title}, {firm})` | name, firm | `NAME (FIRM)` |
| | | name | `NAME` |
| Fallbacks | `{{nick}\|{first} {last}\|Anonymous}` | last | `LAST` |
| | | none | `Anonymous` |
| A needed field | `{item}, {{amount!} {unit}}` | item, unit | `ITEM` |
| Escapes | `{name} {\<{email}\>}` | name, email | `NAME <EMAIL>` |

### Fields
A field is a name in braces. It's *missing* if it has no value, or if its value is empty or all whitespace. Otherwise it's *present*, and its value comes out exactly as given.

### Separators
A separator is printed only between two parts that are both present, and the spaces around it go with it. When missing parts bring several separators together, the strongest is printed, and the first wins a tie.

| Strength | How it's written |
|-|-|
| 0 | Spaces between two fields or groups |
| 1 | Any of the nine *marks*, `, ; : / - – — · •`, between two fields or groups, or any text in `< >` |
| 2, 3, … | Any text in `<< >>`, `<<< >>>`, … |

### Labels and plain text
Any other text before or after a field or a group is its *label*, and comes and goes with just that one. Text with no field or group beside it, as in `Contact<: >{name}`, is *plain text*, which is always present.

Text that could belong to either of two fields is refused. For `{weight} kg {height}`, write `{{weight} kg} {height}`. For `{name}, Tel. {phone}`, write `{name}, {Tel. {phone}}` or `{name}<, >Tel. {phone}`.

A mark that joins two parts has to be a separator. In a label it would dangle when the other part is missing, so `{name}{, {title}}` is refused. Write `{name}, {title}`.

### Groups and brackets
A group is a pair of braces with fields inside. It's printed if any field or group in it is, so it ties a label to one field or to several. In `"{first} {last}"` each quotation mark belongs to one name, while `"{{first} {last}}"` keeps the pair together.

Brackets, such as `( )` and `[ ]`, are groups that print their own ends. They have to be paired, and can't be empty. With no field inside, as in `Author(s): {names}`, they're just text.

### Fallbacks
A `|` divides a group or brackets into fallbacks, and the first that can be used is printed. One *can be used* if it has a field or a group present, and lacks no field that it needs. The last may be plain text, which is printed if none of the others is.

So `({phone} | {email})` prints only one of the two. To print both with a bar between them, write `({phone} <|> {email})`.

### Needed fields
Some values mean nothing without their neighbor. A `!` after a field's name makes the field *needed* at that place. If the field is missing, its fallback or group is passed over whole. If it's outside all groups and brackets, the line is empty.

To find which records to chase, call `lacking`.

```stet
import text/lacuna

fn main() {
  greeting = lacuna.parse(`Dear {{title} {last!}|{first}|customer},`)
  ann = Map<Text, Text>.of_pairs([("title", "Dr."), ("first", "Ann")])

  Console.print(greeting.fill(ann))                // Dear Ann,
  Console.print(greeting.lacking(ann).join(", "))  // last
}
```

### Full stops
A full stop in your template is left out if it would come straight after a `.`, `?` or `!`, unless it begins a word or is in an ellipsis.

| Template | Values | Line |
|-|-|-|
| `Sold to {firm}.` | `Acme Inc.` | `Sold to Acme Inc.` |
| `{{author}<. >{title}<. >{journal}}.` | `Lee, A.`, `Why?` and `Nature` | `Lee, A. Why? Nature.` |
| | `Lee`, `Cells` and no journal | `Lee. Cells.` |
| `{title}.pdf` | `Why?` | `Why?.pdf` |
| `{title}...` | `Why?` | `Why?...` |

The reference's outer braces make its last stop the label of the whole group, so that it stays when there's no journal.

### Escapes
A backslash makes the next punctuation mark, symbol or space ordinary text, as in `1\) {item}`.

## Fine points and limits
NOTES.md has the rarest cases, including which mistake and column a refusal gives. Only one mistake is reported, and it needn't be the leftmost.

### Names and values
- A name can hold anything but `{ } < > | \`, and can't end in `!`. The `!` of a needed field is no part of its name, so values and previews use `last` for `{last!}`.
- Names have to match exactly, in case and in accents. So an `é` doesn't match an `e` with a combining accent, and a full-width `！` is part of a name.
- Values aren't trimmed, and a line break in one is kept. A value of only a direction mark or a soft hyphen is present, though it can't be seen.

### Whitespace
A template can't hold a line break. Other whitespace that's escaped is text, and what isn't escaped depends on where it stands.

| Where it stands | Ordinary spaces | Other kinds, such as a tab or a no-break space |
|-|-|-|
| Around a name or its `!` | Ignored | Ignored |
| Inside a name | Part of the name | Part of the name |
| Beside a separator in `< >` | Printed with the separator | Printed with the separator |
| Elsewhere between two fields or groups | Part of the separator | Refused, like a word |
| At the ends of a template, just inside a group's braces, or around `\|` | Ignored | Text |

A separator in `< >` takes the whole run on each side. So with `⍽` for a no-break space, `{role}⍽<:> {name}` gives `ROLE⍽: NAME`, or just `ROLE`.

### Marks
A label or plain text is refused if it has a mark at an outer end, with another part beyond it. That part may be outside any number of braces. It doesn't count if it's outside the nearest brackets, or in another fallback of the same group. So `- {item}`, `{name} (-{discount})` and `{name}, {Tel: {phone}}` are all fine.

A separator without `< >` is refused if it holds a space and ends in a mark, since that mark could be the next field's sign.

To mend either, move the mark between the parts, in `< >` if need be, or keep it with its field by a backslash.

| Refused | Write | Fields that exist | Line |
|-|-|-|-|
| `{name}, <at> {firm}` | `{name}<, at >{firm}` | name | `NAME` |
| `{host}{:{port}}` | `{host}{\:{port}}` | port | `:PORT` |
| `{name}{{title}\|, staff}` | `{name}, {{title}\|staff}` | none | `staff` |
| `{item}, -{discount}, {total}` | `{item}, {\-{discount}}, {total}` | item, total | `ITEM, TOTAL` |

These cases are accepted, and so can leave a mark in the wrong place:
- Plain text may be nothing but marks and whitespace, so that `{name}, {{score}|-}` can give `NAME, -`. So `{name}{,< >{title}}` gives `, TITLE` without a name.
- Unescaped whitespace never hides a mark, but an escaped space or a direction mark does. So `{a}{\ - {b}}` gives ` - B` without `a`.
- Marks with no space, as in `{a}://{b}`, are one separator. So `{a},-{b},{c}` gives `A,-C` without `b`.
- Punctuation other than the nine marks, such as `，`, `、`, `،` or a full stop, is ordinary text. So `{a}{，{b}}` gives `，B` without `a`. Put it in `< >` to make it a separator.

### Groups, brackets and fallbacks
- A group's separators never meet those outside it. So without `b`, `{a}, {{b}<<; >>{c}}` gives `A, C`, and `{a}{{b}, {c}}` gives `AC`.
- The brackets are `( )`, `[ ]`, `⟨ ⟩` and the East Asian `（） ［］ 【】 〔〕 〈〉 《》 「」 『』`. Other pairs are labels, so `«{a} {b}»` loses its closing half without `b`. Write `«{{a} {b}}»`.
- Groups and brackets can be nested 64 deep, counted together.
- A fallback is refused if an earlier one is plain text, or can be used with every field missing, since it could never be printed. So `{{title} ({year}|n.d.)|{file}}` is refused, and `{{title!} ({year}|n.d.)|{file}}` is fine. One that only repeats earlier fields, as in `{{a} {b}|{b}}`, is accepted.

### Needs, and what's lacking
A needed field belongs to its own fallback of the nearest group or brackets, and a group with no `|` counts as one fallback. The need reaches no further out, so a group that goes is just a missing part.

A `!` after a group is ordinary text. To need either of two fields, write a fallback for each, as in `{{title} {first!} {last}|{title} {last!}}`.

`lacking` lists a missing needed field if both of these are true:
- Its fallback, or the template if it belongs to that, holds at any depth a field that's present, and that isn't printed at any of its places in the template.
- It isn't inside a fallback, at any depth, that comes after one which can be used.

Each name is listed once, in the order of the first place that qualifies. A record with no values lacks nothing, even if its line is empty.

### Doubled stops
- The stop that goes may be in a separator, a label or plain text, and a backslash doesn't keep it. The text around it stays, and so does every stop in a value.
- A stop begins a word if a letter or a digit, in any script, comes straight after it in the line. An ellipsis is two or more stops that you wrote in a row, within one label, separator or piece of plain text.
- Only `.` is ever left out, so `{title}?` gives `Why??`. It stays after a space, a quotation mark, a closing bracket, `…` or `。`, so `“{title}”.` gives `“Why?”.`
- Stops are left out last, and each is judged by its neighbors before any goes. So a separator that's only a stop may win and then print nothing.
- Previews leave out stops too. `preview` judges them by the `{name}` that stands for each value, so it shows `{name}?<.>{ext}` as `{name}?{ext}`. Use `preview_with` to see what real values give.

## What's proved
`parse` and the five methods are proved to end, and never to panic, unless they run out of memory or stack.

### Reading
These hold for every template that `parse` accepts. The full grammar is in grammar.stet.

- Every field and all of the text is kept, in order, and nothing is added. All that's left out is the syntax, the whitespace that the table above says is ignored, and a template of nothing but whitespace.
- A field is needed exactly when a `!` follows its name. No name ends in `!`, or has whitespace at either end.
- Text just before or after a field or a group is that one's label. Text with none beside it is a part of its own, and text that touches two of them is only ever a separator.
- Each separator has the text and the strength that it was written with. One in `< >` has all the unescaped whitespace on each side too.
- Every bracket is paired with its own kind and has something in it, even in a label such as `Author(s)`. Those that are escaped or in a field's name don't count.
- No label or plain text has an unescaped mark at an outer end with another part beyond it, within the limits under "Marks". No separator without `< >` holds a space and ends in a mark.
- No fallback comes after one that would be used with every field missing.

### Filling
These hold for any template and any values. The exact line is defined in rules.stet, and the laws about it are in proved.stet.

- A separator never starts or ends a line, follows another, or touches the inside of a bracket. It always has a value or plain text on each side, and neither is blank.
- Between two neighboring parts that are present, exactly one separator is printed. It's the first of the strongest that were written between them. A group counts as one part.
- Brackets always have a value or plain text in them that isn't blank. Each is closed by its own kind, the inner ones first.
- A label is printed exactly when its field or group is.
- The values that aren't blank are printed byte for byte, in the order written, and once for each place where their field is written. The only places left out are in a fallback that comes after the one that was used, or in a fallback or a template that lacks a field that it needs.
- A template that lacks a field that it needs gives an empty line. If a fallback lacks one, its group prints just what it would if that fallback weren't there.

Those rules have two limits:
- They don't cover a comma or a bracket that's inside a value, a label or plain text. So `{name}{{title}|\, staff}` gives `, staff` with no values.
- They describe the line before its doubled stops are left out. A separator, a label or plain text that's only a stop may then vanish, so `{a}<!>{{b}|.}` gives `A!` without `b`.

### Leaving out stops
- A stop in your template is left out exactly when it comes straight after a `.`, `?` or `!`, has no letter or digit straight after it, and isn't in an ellipsis. Telling which stops in a label or plain text are an ellipsis is only tested.
- Nothing else is taken out of the line, and nothing is added. No value or bracket loses anything.
- However many stops go in a row, a `.`, `?` or `!` is left just before them.

### Lacking fields
- `lacking` lists exactly the fields that meet the two conditions under "Needs, and what's lacking", once each, in the order of the first place that qualifies.
- If a value of one of the template's fields isn't blank and isn't printed, then wherever that field is written, either an earlier fallback was used instead, or a field that `lacking` lists held it back.

### Previews and names
- `fields` lists every field once, in the order in which they're first written.
- `preview_with` gives the same line as `fill` does when those values are removed. So does `preview`, with `{name}` as each field's value.
- A preview fails exactly when you leave out a name that's in neither the template nor the values.

## What's only tested
- A valid template is accepted. The proofs would hold for a `parse` that refused too much.
- A refusal gives the right mistake and column, and a preview names the right unknown field.
- The right stops in a label or plain text count as an ellipsis. So `{title}...` keeps all three, and `{{year}|n.d.<. >Anon.}` gives `n.d. Anon.`
- Line breaks and nesting more than 64 deep are refused, and 64 levels fit on the stack.

The tests are in tests/, with a file for each subject. They compare generated templates with plain models. They also try every template of up to five tokens, every nesting of up to six braces and brackets, and about 64,000 characters in a name, a label, a separator and an escape.

That plain text isn't blank is also checked at run time, as each template is read.
