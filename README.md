# lacuna
Fills one-line templates whose fields may be empty, and drops the labels, brackets and separators that belonged to whatever is missing.

Add it to your project with `stet add PATH/TO/lacuna text/lacuna`, and then:

```stet
import text/lacuna

fn main() {
  card = lacuna.parse(`{name} ({title}), {city} <<—>> Tel. {phone}`)
  ann = Map<Text, Text>.of_pairs([("name", "Ann Lee"), ("title", ""), ("phone", "555 0100")])

  Console.print(card.fill(ann))                              // Ann Lee — Tel. 555 0100
  Console.print(card.preview_with(ann, without: ["phone"]))  // Ann Lee
  Console.print(card.preview(without: ["title", "phone"]))   // {name}, {city}
}
```

Put a template between backticks, so that Stet leaves its braces alone. demo/main.stet is a longer example.

| Call | What it does |
|-|-|
| `parse(text)` | Returns a `Template`, or fails with a `TemplateError`, which has the `mistake` and its `column`, and prints as advice. |
| `fill(values)` | Returns the line. It can't fail, and ignores values that the template doesn't ask for. |
| `lacking(values)` | Lists the needed fields that held a value back. It can't fail. |
| `preview(without)` | Returns the line without the named fields. Each of the others is shown as `{name}`. |
| `preview_with(values, without)` | The same, with real values. |
| `fields()` | Lists the names of the fields, once each, in the order written. |

A field is missing if it has no value, or its value is empty or all whitespace. Any other value comes out exactly as given, so a line break in it is kept. One of only a direction mark or a soft hyphen is present, though it can't be seen. A preview fails with `UnknownField` if you leave out a name that's in neither the template nor the values.

Only one mistake is reported, and it needn't be the leftmost. `{a} kg {{b} x {c}}` is refused for the `x`, and for the `kg` once that's mended.

## Writing a template
In these examples, each field that exists has its name in capitals as its value.

| | Template | Fields that exist | Line |
|-|-|-|-|
| Separators | `{name}, {title}, {city}` | name, city | `NAME, CITY` |
| Any text as a separator | `{name} <at> {firm}` | firm | `FIRM` |
| A stronger separator | `{name}, {title} <<—>> {city}` | name, city | `NAME — CITY` |
| Labels | `Tel. {phone} <·> {age} years` | age | `AGE years` |
| Brackets | `{name} ({title}, {firm})` | name, firm | `NAME (FIRM)` |
| | `{name} ({title}, {firm})` | name | `NAME` |
| An optional group | `{name}, {Tel. {phone}}, {city}` | name, city | `NAME, CITY` |
| A label for several fields | `Dear {{first} {last}},` | last | `Dear LAST,` |
| Fallbacks | `{{nick}\|{first} {last}\|Anonymous}` | last | `LAST` |
| | `{{nick}\|{first} {last}\|Anonymous}` | | `Anonymous` |
| A needed field | `{item}, {{amount!} {unit}}` | item, unit | `ITEM` |
| Escapes | `{name} {\<{email}\>}` | name, email | `NAME <EMAIL>` |

**Fields** are names in braces. A name can hold anything but `{ } < > | \`, and can't end in `!`. Its case matters. Whitespace of any kind, such as a no-break space, is ignored at both ends of a name, and kept inside it. Otherwise a name has to match exactly, accents too, so an `é` doesn't match an `e` with a combining accent. A full-width `！` is part of a name, and doesn't make the field needed.

**Separators** are printed only between two parts that are both present. When missing parts bring several together, the strongest is printed, and the first wins a tie. The spaces around a separator go with it.

A separator in `< >` takes unescaped whitespace of any kind, such as a tab or a no-break space. It takes the whole run on each side, up to the first character that's escaped or isn't whitespace, and that's printed as written, exactly when the separator is. So with a no-break space for `⍽`, `{role}⍽<:> {name}` gives `ROLE⍽: NAME`, or just `ROLE`.

| Strength | How it's written |
|-|-|
| 0 | Spaces between two fields or groups |
| 1 | Any of `, ; : / - – — · •` between two fields or groups, or any text in `< >` |
| 2, 3, … | Any text in `<< >>`, `<<< >>>`, … |

**A mark that could be a sign** is refused. That's a separator without `< >` that holds a space and ends in a mark, which then touches the next field, group or brackets, as in `{item}, -{discount}, {total}`. The error gives the column of the first mark after the last space. Write `{item}, {\-{discount}}, {total}` to keep the sign with its field, or put the whole separator in `< >`. The rule has a limit: marks with no space, as in `{a}://{b}` or `{a},-{b}`, are one separator. So `{a},-{b},{c}` gives `A,-C` without `b`.

**Labels** are any other text before or after a field or a group, and come and go with just that one. So in `"{first} {last}"` each quotation mark belongs to one name, and `"{{first} {last}}"` keeps the pair together. Text with only separators in `< >` beside it, as in `Contact<: >{name}`, is a part of its own, which is always present.

Text that could belong to either of two fields, as in `{weight} kg {height}`, is refused. Write `{{weight} kg} {height}`. The same goes for a label next to a bare comma: write `{name}, {Tel. {phone}}` or `{name}<, >Tel. {phone}`.

**A mark at the outer end of a label** is refused if there's another part beyond it, since it could be a separator or a sign. The marks are the nine in the table above. A label before a field or a group can't begin with one if another part comes before it, and a label after one can't end with one if another part comes after it. Unescaped whitespace of any kind, such as a no-break space or a tab, doesn't hide the mark. The same goes for both ends of plain text that's a part or a fallback of its own. The other part may be outside any number of braces, but doesn't count if it's outside the nearest brackets, or in another fallback of the same group. The error gives the column of the first such mark. Move the mark between the parts, or put a backslash before it to keep it with its field.

| Refused | Write | Fields that exist | Line |
|-|-|-|-|
| `{name}{, {title}}{, {city}}` | `{name}, {title}, {city}` | title, city | `TITLE, CITY` |
| `{name}, <at> {firm}` | `{name}<, at >{firm}` | name | `NAME` |
| `{host}{:{port}}` | `{host}{\:{port}}` | port | `:PORT` |
| `{name}{, Tel.<: >{phone}}` | `{name}, {Tel.<: >{phone}}` | phone | `Tel.: PHONE` |
| `{name}{{title}\|, staff}` | `{name}, {{title}\|staff}` | | `staff` |

So `- {item}`, `{name} (-{discount})`, `{name} ({score}|-1)` and `{name}, {Tel: {phone}}` are all fine.

The rule about marks has these limits:
- Plain text of nothing but marks and whitespace is accepted, so that `{name}, {{score}|-}` can give `NAME, -`. It can dangle, so `{name}{,< >{title}}` gives `, TITLE` without a name.
- An escaped space hides a mark, so `{a}{\ - {b}}` is accepted, and gives ` - B` without `a`.
- A direction mark in a template is ordinary text, though it can't be seen, so it hides a mark too.
- Anything but the nine, such as `，`, `、`, `،` or a period, is ordinary text, so `{a}{，{b}}` gives `，B`. Put those in `< >` to make them separators.

**Groups** are braces with fields inside them. A group is printed if any field or group in it is, unless it lacks a field that it needs. Its separators stay inside it, and never meet those outside. So without `b`, `{a}, {{b}<<; >>{c}}` gives `A, C`, and `{a}{{b}, {c}}` gives `AC`.

**Brackets** are groups that print their own ends. They are `( )`, `[ ]`, `⟨ ⟩` and the East Asian `（） ［］ 【】 〔〕 〈〉 《》 「」 『』`. They have to be paired, and can't be empty. With no field inside, as in `Author(s): {names}`, they're just text. Other pairs are labels, so `«{a} {b}»` loses its closing half without `b`. Write `«{{a} {b}}»`. Groups and brackets can be nested 64 deep.

**Fallbacks** are divided by `|`, inside a group or brackets. One *can be used* if it has a field or a group present, and all of its own needed fields are present. The first that can be used is printed. The last may be plain text, which is printed if none of the others is. So `({phone} | {email})` prints only one of the two. `({phone} <|> {email})` prints both.

A fallback is refused if an earlier one is plain text, or can be used with every field missing, since it could never be printed. The error gives the column where the first such fallback starts. So `{{a}|x|{b}}` and `{{title} ({year}|n.d.)|{file}}` are refused, but `{{file}|{title} ({year}|n.d.)}` and `{{title!} ({year}|n.d.)|{file}}` are fine. A fallback that only repeats earlier fields, as in `{{a} {b}|{b}}`, is accepted, though it's never used either.

**A backslash** makes the next punctuation mark or space ordinary text, as in `1\) {item}`. Unescaped spaces are ignored at the ends of a template, just inside braces, and around `|`. Only ordinary spaces are ignored, or can be in a separator that has no `< >`. A tab or a no-break space is text, unless it's beside a separator in `< >` or around a name. A template can't hold a line break.

## Needed fields
Some values mean nothing without their neighbor. A `!` after a field's name, as in `{last!}`, makes the field *needed* at that place. Whitespace of any kind on either side of the `!` is ignored. It's no part of the name, so values, previews and `fields` all use `last`.

| Template | Fields that exist | Line |
|-|-|-|
| `Dear {{title} {last!}\|{first}\|customer},` | title, last, first | `Dear TITLE LAST,` |
| | title, first | `Dear FIRST,` |
| | title | `Dear customer,` |
| `{name} ({born!}–{died!}\|b. {born}\|d. {died})` | name, born, died | `NAME (BORN–DIED)` |
| | name, born | `NAME (b. BORN)` |
| | name, died | `NAME (d. DIED)` |
| | name | `NAME` |

A needed field belongs to its own fallback of the nearest group or brackets, and a group with no `|` counts as one fallback. Without the field, that fallback is passed over whole, with its other values, its plain text and its inner groups. The need reaches no further out, so a group that goes is just a missing part. A needed field outside all groups and brackets belongs to the whole template, and without it the line is empty.

**Only a field can be needed.** A `!` after a group is ordinary text. To need either of two fields, write a fallback for each. `{{title} {first!} {last}|{title} {last!}}` prints the title with a first name, a last name or both, but never alone.

**To find which records to chase,** call `lacking`:

```stet
import text/lacuna

fn main() {
  greeting = lacuna.parse(`Dear {{title} {last!}|{first}|customer},`)
  ann = Map<Text, Text>.of_pairs([("title", "Dr."), ("first", "Ann")])

  Console.print(greeting.fill(ann))                // Dear Ann,
  Console.print(greeting.lacking(ann).join(", "))  // last
}
```

It lists a missing needed field if both of these are true:
- Its fallback, or the template if it belongs to that, holds at any depth a field that's present, and that isn't printed at any of its places in the template.
- It isn't inside a fallback, at any depth, that comes after one which can be used.

Each name is listed once, in the order of the first place that qualifies. So without her title Ann would lack nothing, since no value would be held back. A record with no values lacks nothing either, even if its line is empty.

## Doubled full stops
A full stop in your template is left out if it would come straight after a `.`, `?` or `!` in the line. Only the stop goes, and the spaces and other text around it stay. It may be in a separator, a label or plain text, inside a group or outside, and a backslash doesn't keep it. Previews do the same.

| Template | Values | Line |
|-|-|-|
| `{{author}<. >{title}<. >{journal}}.` | `Lee, A.`, `Why?` and `Nature` | `Lee, A. Why? Nature.` |
| | `Lee`, `Cells` and `Nature` | `Lee. Cells. Nature.` |
| | `Lee`, `Cells` and no journal | `Lee. Cells.` |
| `Sold to {firm}.` | `Acme Inc.` | `Sold to Acme Inc.` |

The reference's outer braces make its last stop the label of the whole group, so that it's printed if any of the three fields is. Without them it's the journal's label, and a work with no journal gives `Lee. Cells`.

The rule has two exceptions:
- A stop stays if a letter or a digit, in any script, comes straight after it in the line. So `{title}.pdf` gives `Why?.pdf`.
- Two or more stops that you wrote in a row, within one label, separator or piece of plain text, are an ellipsis, and all of them stay. So `{title}...` gives `Why?...`.

Each stop is judged by its neighbors before any is left out. The rule has these limits:
- Only `.` is ever left out, so `{title}?` gives `Why??`.
- It only goes after those three characters. After a space, a quotation mark, a closing bracket, `…` or `。`, it stays, so `“{title}”.` gives `“Why?”.`
- Values aren't trimmed, so a stop stays after `Inc. `, with its trailing space.
- A stop in a value always stays, even at its start, since values come out exactly as given.
- It has no say in which parts are present or which separator wins. A separator that's only a stop may win and then print nothing.
- In `preview`, a field begins with `{` and ends with `}`, whatever its value would. So `{name}?<.>{ext}` is shown as `{name}?{ext}`. Use `preview_with` to see what real values give.

## What's proved
**Reading.** These hold for every template that `parse` accepts. The full grammar is in grammar.stet.

- Every field and all of the text is kept, in order, and nothing is added. All that's left out is the syntax, the spaces that are said above to be ignored, whitespace around a name or its `!`, and a template of nothing but whitespace.
- A field is needed exactly when a `!` follows its name, with or without whitespace on either side. No name ends in `!`, or has whitespace at either end.
- Text just before or after a field or a group is that one's label. Text with none beside it is a part of its own, and text that touches two of them is only ever a separator.
- Each separator has the text and the strength that it was written with. The text of one in `< >` includes all the unescaped whitespace on each side, so none of that is left in a label or another part.
- A separator without `< >` that holds a space never ends in a mark.
- Every bracket is paired with its own kind and has something in it, even in a label such as `Author(s)`. Those that are escaped or in a field's name don't count.
- No label has an unescaped mark at its outer end with another part beyond it, even behind unescaped whitespace. Nor has plain text at either end, unless it's nothing but marks and whitespace, escaped or not.
- No fallback comes after one that would be used with every field missing, so plain text never shuts one out.

**Filling.** These hold for any template and any values. The exact line is defined in rules.stet, and the laws about it are in proved.stet.

- A separator never starts or ends a line, follows another, or touches the inside of a bracket. It always has a value or plain text on each side, and neither is blank.
- Between two neighboring parts that are present, exactly one separator is printed. It's the first of the strongest that were written between them. A group counts as one part, so a separator inside it has no say, however strong.
- Brackets always have a value or plain text in them that isn't blank. Each is closed by its own kind, the inner ones first, and none is closed before it's opened.
- A label is printed exactly when its field or group is.
- The values that aren't blank are printed byte for byte, in the order written, and once for each place where their field is written. The only places left out are in a fallback that comes after the one that was used, or in a fallback or a template that lacks a field that it needs.
- A template that lacks a field that it needs gives an empty line. If a fallback lacks one, its group prints just what it would if that fallback weren't there.

Those rules have two limits:
- They don't cover a comma or a bracket that's inside a value, a label or plain text. So `{name}{{title}|\, staff}` gives `, staff` with no values.
- They describe the line before its doubled stops are left out. A separator, a label or plain text that's only a stop may then vanish, so `{a}<!>{{b}|.}` gives `A!` without `b`.

**Full stops.**

- A stop in your template is left out exactly when it comes straight after a `.`, `?` or `!`, has no letter or digit straight after it, and isn't in an ellipsis. Telling which stops in a label or plain text are an ellipsis is only tested.
- Nothing is taken out of the line but full stops that came straight after a `.`, `?` or `!`, and nothing is added. A line with no such stop loses nothing.
- No value or bracket loses anything.
- However many stops go in a row, a `.`, `?` or `!` is left just before them.

**What's lacking.**

- `lacking` lists exactly the fields that meet the two conditions under "Needed fields", once each, in the order of the first place that qualifies.
- If a value of one of the template's fields isn't blank and isn't printed, then wherever that field is written, either an earlier fallback was used instead, or a field that `lacking` lists held it back.

**Previews and fields.**

- `fields` lists every field once, in the order in which they're first written.
- `preview_with` gives the same line as `fill` does when those values are removed. So does `preview`, with `{name}` as each field's value.
- A preview fails exactly when you leave out a name that's in neither the template nor the values.

All six calls are also proved to end, and never to panic, unless they run out of memory or stack.

## What's only tested
- **That a valid template is accepted.** The proofs would hold for a `parse` that refused too much.
- Which mistake and which column a refusal gives, and which name a preview refuses.
- Which stops in a label or plain text are an ellipsis: that `{title}...` keeps all three, and that `{{year}|n.d.<. >Anon.}` gives `n.d. Anon.`
- That line breaks and nesting more than 64 deep are refused, and that 64 levels fit on the stack.

The tests compare generated templates with plain models, and type a mark at every position in them, and a field with a sign beside every brace and bracket. They also bring every two kinds of separator together, try about 64,000 characters in a name, a label, a separator and an escape, and try every template of up to five tokens and every nesting of up to six braces and brackets. For full stops, they try every four tokens as a template, as a fallback and in brackets.

That plain text isn't blank is also checked at run time, as each template is read.
