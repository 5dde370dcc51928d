// The examples in README.md, in its order.

import lacuna
import ./helpers { filled, filled_with, mistake_in, refusal_of }

test "the first example" {
  card = lacuna.parse(`{name} ({title}), {city} <<—>> Tel. {phone}`)
  ann = Map<Text, Text>.of_pairs([("name", "Ann Lee"), ("title", ""), ("phone", "555 0100")])

  expect card.fill(ann) == "Ann Lee — Tel. 555 0100"
  expect card.preview_with(ann, without: ["phone"]) == "Ann Lee"
  expect card.preview(without: ["title", "phone"]) == `{name}, {city}`
}

test "the example of a refusal" {
  expect refusal_of(`{weight} kg {height}`)
    == `column 9: this text is between two fields, so put it in < >, or in { } with its field`
}

test "the table of templates" {
  expect filled(`{name}, {title}, {city}`, "name city") == "NAME, CITY"
  expect filled(`{name} <at> {firm}`, "firm") == "FIRM"
  expect filled(`{name}, {title} <<—>> {city}`, "name city") == "NAME — CITY"
  expect filled(`Tel. {phone} <·> {age} years`, "age") == "AGE years"
  expect filled(`{name}, {Tel. {phone}}, {city}`, "name city") == "NAME, CITY"
  expect filled(`Dear {{first} {last}},`, "last") == "Dear LAST,"
  expect filled(`{name} ({title}, {firm})`, "name firm") == "NAME (FIRM)"
  expect filled(`{name} ({title}, {firm})`, "name") == "NAME"
  expect filled(`{{nick}|{first} {last}|Anonymous}`, "last") == "LAST"
  expect filled(`{{nick}|{first} {last}|Anonymous}`, "") == "Anonymous"
  expect filled(`{item}, {{amount!} {unit}}`, "item unit") == "ITEM"
  expect filled(`{name} {\<{email}\>}`, "name email") == "NAME <EMAIL>"
}

test "each bare mark that's listed is a separator" {
  mark = each(",", ";", ":", "/", "-", "–", "—", "·", "•")
  expect filled("\{a} \{b}{mark}\{c}", "a c") == "A{mark}C"
}

test "text that could belong to either of two fields is refused, and can be mended" {
  expect mistake_in(`{name}, Tel. {phone}`) == (:ambiguous_text, 7)
  expect filled(`{{weight} kg} {height}`, "height") == "HEIGHT"
  expect filled(`{name}<, >Tel. {phone}`, "phone") == "Tel. PHONE"
  expect mistake_in(`{name}{, {title}}`) == (:ambiguous_mark, 8)
}

test "a group keeps a pair of quotation marks together" {
  expect filled(`"{{first} {last}}"`, "last") == `"LAST"`
}

test "a bare | divides fallbacks, and one in < > is a separator" {
  expect filled(`({phone} | {email})`, "phone email") == "(PHONE)"
  expect filled(`({phone} <|> {email})`, "phone email") == "(PHONE | EMAIL)"
}

test "the example of what's lacking" {
  greeting = lacuna.parse(`Dear {{title} {last!}|{first}|customer},`)
  ann = Map<Text, Text>.of_pairs([("title", "Dr."), ("first", "Ann")])

  expect greeting.fill(ann) == "Dear Ann,"
  expect greeting.lacking(ann).join(", ") == "last"
}

test "a stop goes after an abbreviation, unless the value ends in a space" {
  expect filled_with(`Sold to {firm}.`, [("firm", "Acme Inc.")]) == "Sold to Acme Inc."
  expect filled_with(`Sold to {firm}.`, [("firm", "Acme Inc. ")]) == "Sold to Acme Inc. ."
}

test "a reference in braces keeps its last stop without a journal" {
  reference = lacuna.parse(`{{author}<. >{title}<. >{journal}}.`)
  why = Map<Text, Text>.of_pairs([("author", "Lee, A."), ("title", "Why?"), ("journal", "Nature")])
  cells = Map<Text, Text>.of_pairs([("author", "Lee"), ("title", "Cells")])

  expect reference.fill(why) == "Lee, A. Why? Nature."
  expect reference.fill(cells) == "Lee. Cells."
  expect reference.fill(Map.of_pairs([
    ("author", "Lee"),
    ("title", "Cells"),
    ("journal", "Nature"),
  ])) == "Lee. Cells. Nature."
  expect reference.fill(Map()) == ""
  expect lacuna.parse(`{author}<. >{title}<. >{journal}.`).fill(cells) == "Lee. Cells"
}

test "a name has to match exactly" {
  expect filled("\{pr\u{e9}nom} \{nom}", "pre\u{301}nom nom") == "NOM"
  expect lacuna.parse(`{title} {last！}`).fields() == ["title", "last！"]
  expect filled(`{title} {last！}`, "title last") == "TITLE"
}

test "a value that can't be seen is present unless it's whitespace, and keeps its line break" {
  value = each("\u{200e}", "\u{200f}", "\u{ad}", "x\ny")
  expect lacuna.parse(`({a})`).fill(Map.of_pairs([("a", Text(value))])) == "({value})"
}

test "a separator in < > takes a no-break space" {
  expect filled("\{role}\u{a0}<:> \{name}", "role name") == "ROLE\u{a0}: NAME"
  expect filled("\{role}\u{a0}<:> \{name}", "role") == "ROLE"
}

test "a mark at the outer end of a label is refused" {
  template = each(
    `{name}{, {title}}{, {city}}`,
    `{name}, <at> {firm}`,
    `{host}{:{port}}`,
    `{name}{, Tel.<: >{phone}}`,
    `{name}{{title}|, staff}`,
  )
  expect lacuna.parse(template) fails lacuna.TemplateError { mistake: :ambiguous_mark, .. }
}

test "the ways to mend a mark" {
  expect filled(`{name}<, at >{firm}`, "name") == "NAME"
  expect filled(`{host}{\:{port}}`, "port") == ":PORT"
  expect filled(`{name}, {{title}|staff}`, "") == "staff"
}

test "the marks that can still end up in the wrong place" {
  expect filled(`{name}{,< >{title}}`, "title") == ", TITLE"
  expect filled("\{a}\{\u{200f}, \{b}}", "b") == "\u{200f}, B"
  expect filled(`{a},-{b},{c}`, "a c") == "A,-C"
}

test "only the nine marks are refused, and an escaped space hides one" {
  expect filled(`{a}{\ - {b}}`, "b") == " - B"

  mark = each("，", "、", "،", ".")
  expect filled("\{a}\{{mark}\{b}}", "b") == "{mark}B"
  expect filled("\{a}<{mark}>\{b}", "b") == "B"
}

test "a group's separators never meet those outside it" {
  expect filled(`{a}, {{b}<<; >>{c}}`, "a c") == "A, C"
  expect filled(`{a}{{b}, {c}}`, "a c") == "AC"
}

test "each pair that's listed is a pair of brackets" {
  pair = each("()", "[]", "⟨⟩", "（）", "［］", "【】", "〔〕", "〈〉", "《》", "「」", "『』")
    .char_list()
  expect filled("{pair[0]}\{a}, \{b}{pair[1]}", "b") == "{pair[0]}B{pair[1]}"
}

test "other pairs are labels" {
  expect filled(`«{a} {b}»`, "a") == "«A"
  expect filled(`«{{a} {b}}»`, "a") == "«A»"
}

test "a fallback that plain text shuts out is refused" {
  template = each(`{{a}|x|{b}}`, `{{title} ({year}|n.d.)|{file}}`)
  expect lacuna.parse(template) fails lacuna.TemplateError { mistake: :unreachable, .. }
}

test "a fallback is accepted before plain text, or if it only repeats fields" {
  expect filled(`{{file}|{title} ({year}|n.d.)}`, "file") == "FILE"
  expect filled(`{{a} {b}|{b}}`, "b") == "B"
}

test "fallbacks can need either of two fields" {
  template = `{{title} {first!} {last}|{title} {last!}}`
  expect filled(template, "title first last") == "TITLE FIRST LAST"
  expect filled(template, "title first") == "TITLE FIRST"
  expect filled(template, "title last") == "TITLE LAST"
  expect filled(template, "title") == ""
}

test "a preview's stand-in isn't a letter, so it doesn't keep a stop" {
  file = lacuna.parse(`{name}?<.>{ext}`)
  values = Map<Text, Text>.of_pairs([("name", "Why"), ("ext", "pdf")])

  expect file.preview() == `{name}?{ext}`
  expect file.preview_with(values, without: []) == "Why?.pdf"
}

test "plain text that's only a stop can vanish, and leave its separator" {
  expect filled(`{a}<!>{{b}|.}`, "a") == "A!"
}
