import ./tests/helpers { filled, filled_spaced, mistake_in, spaced }

test "two commas never touch on a contact card" {
  card = `{name}, {title}, {city}`
  expect filled(card, "name title city") == "NAME, TITLE, CITY"
  expect filled(card, "name city") == "NAME, CITY"
  expect filled(card, "title city") == "TITLE, CITY"
  expect filled(card, "name title") == "NAME, TITLE"
  expect filled(card, "title") == "TITLE"
  expect filled(card, "") == ""
}

test "more angle brackets make a stronger separator" {
  expect filled(`{a}<, >{b}<<; >>{c}`, "a c") == "A; C"
  expect filled(`{a}<<; >>{b}<, >{c}`, "a c") == "A; C"
  expect filled(`{a}<<; >>{b}<<< | >>>{c}<, >{d}`, "a d") == "A | D"
}

test "bare spaces are weaker than bare punctuation, which is as strong as one angle bracket" {
  expect filled(`{a} {b}, {c}`, "a c") == "A, C"
  expect filled(`{a} {b}< >{c}, {d}`, "a d") == "A D"
  expect filled(`{a} — {b}<, >{c}`, "a c") == "A — C"
  expect filled(`{a}<, >{b} — {c}`, "a c") == "A, C"
  expect filled(`{a} — {b}<<, >>{c}`, "a c") == "A, C"
}

test "fields that touch don't swallow a separator" {
  expect filled(`{a}{b} {c}`, "a b c") == "AB C"
  expect filled(`{a}{b} {c}`, "a c") == "A C"
}

test "the spaces around a separator go with it" {
  expect filled(`{a} <at> {b}`, "a b") == "A at B"
  expect filled(`{a} <at> {b}`, "a") == "A"
  expect filled(`{a} <at> {b}`, "b") == "B"
}

test "a no-break space goes with the separator beside it" {
  expect filled_spaced(`{role}⍽<:> {name}`, "role name") == "ROLE⍽: NAME"
  expect filled_spaced(`{role}⍽<:> {name}`, "role") == "ROLE"
  expect filled_spaced(`{role}⍽<:> {name}`, "name") == "NAME"
  expect filled_spaced(`Contact⍽<:> {name}`, "") == "Contact"
}

test "tabs are printed only if their separator wins" {
  expect filled_spaced(`{a}⇥<->⇥{b}<<; >>{c}`, "a b c") == "A⇥-⇥B; C"
  expect filled_spaced(`{a}⇥<->⇥{b}<<; >>{c}`, "a c") == "A; C"
  expect filled_spaced(`{a}⇥<->⇥{b}<<; >>{c}`, "b") == "B"
  expect filled_spaced(`{a}⇥<->⇥{b}<, >{c}`, "a c") == "A⇥-⇥C"
}

test "a separator takes the whole run of whitespace, and none from inside a label" {
  expect filled_spaced(`{a}⍽kg ⍽<;> Tel.⍽{b}`, "a b") == "A⍽kg ⍽; Tel.⍽B"
  expect filled_spaced(`{a}⍽kg ⍽<;> Tel.⍽{b}`, "a") == "A⍽kg"
  expect filled_spaced(`{a}⍽kg ⍽<;> Tel.⍽{b}`, "b") == "Tel.⍽B"
}

test "a backslash or a brace keeps whitespace from a separator" {
  expect filled_spaced(each(`{a}\⍽⇥<:> {b}`, `{{a}⍽}<:> {b}`), "a") == "A⍽"
}

test "away from a separator in < >, a no-break space or a tab is text" {
  expect mistake_in(spaced(`{a}⍽{b}`)) == (:ambiguous_text, 4)
  expect mistake_in(spaced(`{a},⍽<at> {b}`)) == (:ambiguous_mark, 4)
  expect filled_spaced(` ⍽ { ⇥ {a} ⍽ | {b} } ⇥ `, "a") == "⍽ ⇥ A ⍽ ⇥"
}

test "spaces at the ends of a template are ignored, unless they're escaped" {
  expect filled(`  { a }  `, "a") == "A"
  expect filled(`\ {a}\ `, "a") == " A "
  expect filled(each("", "  "), "a") == ""
}

test "a label belongs to the field next to it" {
  expect filled(`Tel. {phone}<, >{weight} kg`, "phone weight") == "Tel. PHONE, WEIGHT kg"
  expect filled(`Tel. {phone}<, >{weight} kg`, "weight") == "WEIGHT kg"
  expect filled(`${price} {unit}!`, "unit") == "UNIT!"
  expect filled(`${price} {unit}!`, "price") == "$PRICE"
}

test "text with no field beside it is a part of its own" {
  expect filled(`Contact<: >{name}`, "name") == "Contact: NAME"
  expect filled(`Contact<: >{name}`, "") == "Contact"
}

test "a backslash makes a character ordinary text" {
  expect filled(`{a}< -\> >\<{b}\> \{\\\}`, "a b") == `A -> <B> {\}`
}

test "an empty or blank value is missing" {
  values = Map<Text, Text>.of_pairs([("a", "A"), ("b", each("", " ", "\t\n", "\u{a0}"))])
  expect parse(`{a}, {b}`).fill(values) == "A"
}

test "a value is never read as a template, or tidied" {
  value = each(",", ", ,", " x ", `{b}`, "()", `<, >\`, "one\ntwo", "Acme, Inc.,")
  values = Map<Text, Text>.of_pairs([("a", value), ("b", "B")])
  expect parse(`{a}, {b}, {a}`).fill(values) == "{value}, B, {value}"
}

test "a name can be any column heading" {
  values = Map<Text, Text>.of_pairs([("Größe (cm)", "180")])
  expect parse(`{Größe (cm)} cm`).fill(values) == "180 cm"
}

test "a group ties a label to its field" {
  card = `{name} {at {company}}, {Tel. {phone}}`
  expect filled(card, "name company phone") == "NAME at COMPANY, Tel. PHONE"
  expect filled(card, "name phone") == "NAME, Tel. PHONE"
  expect filled(card, "name company") == "NAME at COMPANY"
}

test "a group's label stays while any of its fields does" {
  greeting = `Dear {{first} {last}},`
  expect filled(greeting, "first") == "Dear FIRST,"
  expect filled(greeting, "last") == "Dear LAST,"
  expect filled(greeting, "") == ""
}

test "fixed text alone doesn't keep a group" {
  expect filled(`{Contact<: >{name}}`, "name") == "Contact: NAME"
  expect filled(`{Contact<: >{name}}`, "") == ""
}

test "a group's separators stay inside it" {
  expect filled(`{a}, {{b}<<; >>{c}}`, "a c") == "A, C"
  expect filled(`{a}, {{b}<<; >>{c}}, {d}`, "a d") == "A, D"
}

test "the first fallback that has something is used" {
  name = `by { {nick} | {first} {last} | an unknown<, >hand }`
  expect filled(name, "nick first last") == "by NICK"
  expect filled(name, "first last") == "by FIRST LAST"
  expect filled(name, "last") == "by LAST"
  expect filled(name, "") == "by an unknown, hand"
}

test "each fallback has its own label" {
  contact = `{name}, {Tel. {phone}|Mail: {email}}`
  expect filled(contact, "name email") == "NAME, Mail: EMAIL"
  expect filled(contact, "name") == "NAME"
}

test "a fixed fallback keeps the group around it" {
  expect filled(`{by {{author}|Anonymous}}, {year}`, "year") == "by Anonymous, YEAR"
}

test "a fallback is refused after one that's always present" {
  expect mistake_in(`{{title} ({year}|n.d.)|{file}}`) == (:unreachable, 24)
  expect mistake_in(`{{{a}|x}|{b}}`) == (:unreachable, 10)
  expect mistake_in(`{{{a}|x}|y}`) == (:unreachable, 10)
  expect mistake_in(`{{a}|{{{b}|x}}|{c}}`) == (:unreachable, 16)
  expect mistake_in(`{name} ({{a}|?} | {b})`) == (:unreachable, 19)
  expect mistake_in(`{{{a}|x}|{b}|{c}}`) == (:unreachable, 10)
}

test "the advice for a fallback that's never used fits both kinds" {
  error = TemplateError { mistake: :unreachable, column: 10 }
  expect "{error}"
    == "column 10: this fallback would never be used, since the one before it always has text to print"
}

test "the last fallback may be always present" {
  document = `{{file}|{title} ({year}|n.d.)}`
  expect filled(document, "file") == "FILE"
  expect filled(document, "title") == "TITLE (n.d.)"
  expect filled(document, "") == "(n.d.)"
}

test "other plain text doesn't shut a fallback out, and nor does a repeated field" {
  expect filled(each(`{Ref<: >{a}|{b}}`, `{{a} (draft)|{b}}`, `{{a} {b}|{b}}`), "b") == "B"
}

test "brackets go when there's nothing in them" {
  expect filled(`{name} ({title}), {city}`, "name title city") == "NAME (TITLE), CITY"
  expect filled(`{name} ({title}), {city}`, "name city") == "NAME, CITY"
  expect filled(`{name} ({title}), {city}`, "title") == "(TITLE)"
  expect filled(`{a} [see ({b}) {c}]`, "a") == "A"
  expect filled(`{a}（{b}）「{c}」`, "a c") == "A「C」"
}

test "a separator never touches the inside of a bracket" {
  expect filled(`[{year}, {p. {page}}]`, "year page") == "[YEAR, p. PAGE]"
  expect filled(`[{year}, {p. {page}}]`, "year") == "[YEAR]"
  expect filled(`[{year}, {p. {page}}]`, "page") == "[p. PAGE]"
}

test "brackets keep the spaces just inside them, and can hold fallbacks" {
  expect filled(`[ {a} {b} ]`, "a") == "[ A ]"
  expect filled(`({year} | no date)`, "year") == "(YEAR)"
  expect filled(`({year} | no date)`, "") == "(no date)"
}

test "brackets with no field in them are part of a label" {
  expect filled(`Author(s) [all]: {names}`, "names") == "Author(s) [all]: NAMES"
  expect filled(`Author(s) [all]: {names}`, "") == ""
  expect filled(`{a}, {{price} (net)}`, "a") == "A"
}

test "an escaped bracket needs no partner" {
  expect filled(`1\) {a}`, "a") == "1) A"
  expect filled(`\[ \] {task}`, "task") == "[ ] TASK"
}

expect mistake_in(`{a} ()`) == (:empty_choice, 6)
expect mistake_in(`[ ] {a}`) == (:empty_choice, 3)
expect mistake_in("(\u{a0})") == (:empty_choice, 2)
expect mistake_in(`({a}`) == (:unclosed, 1)
expect mistake_in(`{({a}}`) == (:unclosed, 2)
expect mistake_in(`({a}]`) == (:unopened, 5)
expect mistake_in(`1) {a}`) == (:unopened, 2)
expect mistake_in(`{a}< (>{b}<)>{c}`) == (:inside_separator, 6)
expect mistake_in("(".repeat(100_000)) == (:too_deep, 65)

test "each field is listed once, in the order written" {
  expect parse(`{{nick}|{name}} ({title}, {name})`).fields() == ["nick", "name", "title"]
  expect parse("Hello").fields() == []
}

test "a preview needs no values" {
  card = parse(`{{nick}|{name}} ({title}), {city}`)
  expect card.preview() == `{nick} ({title}), {city}`
  expect card.preview(without: ["title"]) == `{nick}, {city}`
  expect card.preview(without: ["city", "nick", "city"]) == `{name} ({title})`
  expect card.preview(without: card.fields()) == ""
}

test "a preview can leave fields out of real values" {
  card = parse(`{name}, {title}, {city}`)
  values = Map<Text, Text>.of_pairs([("name", "Ann"), ("city", "Oslo"), ("age", "40")])
  expect card.preview_with(values, without: ["name"]) == "Oslo"
  expect card.preview_with(values, without: ["title", "age"]) == "Ann, Oslo"
}

test "a preview refuses a misspelled field" {
  card = parse(`{name}, {title}`)
  expect card.preview(without: ["name", "titel"]) fails UnknownField { name: "titel" }
  expect card.preview_with(Map(), without: ["titel"]) fails UnknownField { name: "titel" }
}

fn nested(depth: Size) -> Text { `{`.repeat(depth) + `{a}` + `}`.repeat(depth) }

test "groups nest 64 deep, and no deeper" {
  expect filled(nested(64), "a") == "A"
  expect mistake_in(nested(each(65, 100_000))) == (:too_deep, 65)
}

expect mistake_in(`{a} {at {b}`) == (:unclosed, 5)
expect mistake_in(`{{a} > b}`) == (:unopened, 6)
expect mistake_in(`{a\,}`) == (:bad_name, 1)
expect mistake_in(`{{a}|}`) == (:empty_choice, 6)
expect mistake_in(`{{a}|\ }`) == (:empty_choice, 6)
expect mistake_in(`{{a}|none|{b}}`) == (:unreachable, 11)
expect mistake_in(`{a} | {b}`) == (:stray_bar, 5)
expect mistake_in(`{a}{<, >{b}}`) == (:lone_separator, 5)
expect mistake_in("a\nb") == (:line_break, 2)
expect mistake_in("a\u{2028}") == (:line_break, 2)
expect mistake_in(`C:\Users`) == (:bad_escape, 3)
expect mistake_in(`C:\Élèves`) == (:bad_escape, 3)
expect mistake_in(`C:\用户`) == (:bad_escape, 3)
expect mistake_in(`a\`) == (:bad_escape, 2)
expect mistake_in(`é {a`) == (:unclosed, 3)
expect mistake_in(`{a}<<,>{b}`) == (:unclosed, 4)
expect mistake_in(`{a} }`) == (:unopened, 5)
expect mistake_in(`{a}<,>>{b}`) == (:unopened, 7)
expect mistake_in(`{a} > {b}`) == (:unopened, 5)
expect mistake_in(`{ }`) == (:bad_name, 1)
expect mistake_in(`{a|b}`) == (:bad_name, 1)
expect mistake_in(`{a}<>{b}`) == (:empty_separator, 4)
expect mistake_in(`{name} <{email}>`) == (:inside_separator, 9)
expect mistake_in(`<,>{a}`) == (:lone_separator, 1)
expect mistake_in(`{a}<,>`) == (:lone_separator, 4)
expect mistake_in(`{a}<,><;>{b}`) == (:lone_separator, 4)
expect mistake_in(`{weight} kg {height}`) == (:ambiguous_text, 9)
expect mistake_in(`{name} \<{email}\>`) == (:ambiguous_text, 7)
expect mistake_in(`{a} \-{b}`) == (:ambiguous_text, 4)

test "a mistake says where it is and what to do" {
  error = TemplateError { mistake: :lone_separator, column: 4 }
  expect "{error}" == "column 4: a separator needs a part on each side"
}

test "a brace that closes nothing is blamed, even inside brackets" {
  expect mistake_in(each(`{name} ({title}})`, `{name} ({title}}`)) == (:unopened, 16)
  expect mistake_in(`{name} [({title}})]`) == (:unopened, 17)
  expect mistake_in(`{a} (x})`) == (:unopened, 7)
}

test "a bracket is blamed if a brace is open outside it, or if the template ends" {
  expect mistake_in(`{{name} ({title}}`) == (:unclosed, 9)
  expect mistake_in(`{name} ({title}`) == (:unclosed, 8)
}
