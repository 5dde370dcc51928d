import ./tests/helpers { filled, filled_spaced, mistake_in, spaced }

test "a backslash makes a character ordinary text" {
  expect filled(`{a}< -\> >\<{b}\> \{\\\}`, "a b") == `A -> <B> {\}`
}

test "a group ties a label to its field" {
  card = `{name} {at {company}}, {Tel. {phone}}`
  expect filled(card, "name company phone") == "NAME at COMPANY, Tel. PHONE"
  expect filled(card, "name phone") == "NAME, Tel. PHONE"
  expect filled(card, "name company") == "NAME at COMPANY"
}

test "a group's label stays while any of its fields does" {
  greeting = `Dear {{first} {last}},`
  expect filled(greeting, "first") == "Dear FIRST,"
  expect filled(greeting, "last") == "Dear LAST,"
  expect filled(greeting, "") == ""
}

test "fixed text alone doesn't keep a group" {
  expect filled(`{Contact<: >{name}}`, "name") == "Contact: NAME"
  expect filled(`{Contact<: >{name}}`, "") == ""
}

test "a group's separators stay inside it" {
  expect filled(`{a}, {{b}<<; >>{c}}`, "a c") == "A, C"
  expect filled(`{a}, {{b}<<; >>{c}}, {d}`, "a d") == "A, D"
}

test "the first fallback that has something is used" {
  name = `by { {nick} | {first} {last} | an unknown<, >hand }`
  expect filled(name, "nick first last") == "by NICK"
  expect filled(name, "first last") == "by FIRST LAST"
  expect filled(name, "last") == "by LAST"
  expect filled(name, "") == "by an unknown, hand"
}

test "each fallback has its own label" {
  contact = `{name}, {Tel. {phone}|Mail: {email}}`
  expect filled(contact, "name email") == "NAME, Mail: EMAIL"
  expect filled(contact, "name") == "NAME"
}

test "a fixed fallback keeps the group around it" {
  expect filled(`{by {{author}|Anonymous}}, {year}`, "year") == "by Anonymous, YEAR"
}

test "a fallback is refused after one that's always present" {
  expect mistake_in(`{{title} ({year}|n.d.)|{file}}`) == (:unreachable, 24)
  expect mistake_in(`{{{a}|x}|{b}}`) == (:unreachable, 10)
  expect mistake_in(`{{{a}|x}|y}`) == (:unreachable, 10)
  expect mistake_in(`{{a}|{{{b}|x}}|{c}}`) == (:unreachable, 16)
  expect mistake_in(`{name} ({{a}|?} | {b})`) == (:unreachable, 19)
  expect mistake_in(`{{{a}|x}|{b}|{c}}`) == (:unreachable, 10)
}

test "the advice for a fallback that's never used fits both kinds" {
  error = TemplateError { mistake: :unreachable, column: 10 }
  expect "{error}"
    == "column 10: this fallback would never be used, since the one before it always has text to print"
}

test "the last fallback may be always present" {
  document = `{{file}|{title} ({year}|n.d.)}`
  expect filled(document, "file") == "FILE"
  expect filled(document, "title") == "TITLE (n.d.)"
  expect filled(document, "") == "(n.d.)"
}

test "other plain text doesn't shut a fallback out, and nor does a repeated field" {
  expect filled(each(`{Ref<: >{a}|{b}}`, `{{a} (draft)|{b}}`, `{{a} {b}|{b}}`), "b") == "B"
}

test "brackets go when there's nothing in them" {
  expect filled(`{name} ({title}), {city}`, "name title city") == "NAME (TITLE), CITY"
  expect filled(`{name} ({title}), {city}`, "name city") == "NAME, CITY"
  expect filled(`{name} ({title}), {city}`, "title") == "(TITLE)"
  expect filled(`{a} [see ({b}) {c}]`, "a") == "A"
  expect filled(`{a}（{b}）「{c}」`, "a c") == "A「C」"
}

test "a separator never touches the inside of a bracket" {
  expect filled(`[{year}, {p. {page}}]`, "year page") == "[YEAR, p. PAGE]"
  expect filled(`[{year}, {p. {page}}]`, "year") == "[YEAR]"
  expect filled(`[{year}, {p. {page}}]`, "page") == "[p. PAGE]"
}

test "brackets keep the spaces just inside them, and can hold fallbacks" {
  expect filled(`[ {a} {b} ]`, "a") == "[ A ]"
  expect filled(`({year} | no date)`, "year") == "(YEAR)"
  expect filled(`({year} | no date)`, "") == "(no date)"
}

test "brackets with no field in them are part of a label" {
  expect filled(`Author(s) [all]: {names}`, "names") == "Author(s) [all]: NAMES"
  expect filled(`Author(s) [all]: {names}`, "") == ""
  expect filled(`{a}, {{price} (net)}`, "a") == "A"
}

test "an escaped bracket needs no partner" {
  expect filled(`1\) {a}`, "a") == "1) A"
  expect filled(`\[ \] {task}`, "task") == "[ ] TASK"
}

expect mistake_in(`{a} ()`) == (:empty_choice, 6)
expect mistake_in(`[ ] {a}`) == (:empty_choice, 3)
expect mistake_in("(\u{a0})") == (:empty_choice, 2)
expect mistake_in(`({a}`) == (:unclosed, 1)
expect mistake_in(`{({a}}`) == (:unclosed, 2)
expect mistake_in(`({a}]`) == (:unopened, 5)
expect mistake_in(`1) {a}`) == (:unopened, 2)
expect mistake_in("(".repeat(100_000)) == (:too_deep, 65)

fn nested(depth: Size) -> Text { `{`.repeat(depth) + `{a}` + `}`.repeat(depth) }

test "groups nest 64 deep, and no deeper" {
  expect filled(nested(64), "a") == "A"
  expect mistake_in(nested(each(65, 100_000))) == (:too_deep, 65)
}

expect mistake_in(`{a} {at {b}`) == (:unclosed, 5)
expect mistake_in(`{{a}|}`) == (:empty_choice, 6)
expect mistake_in(`{{a}|\ }`) == (:empty_choice, 6)
expect mistake_in(`{{a}|none|{b}}`) == (:unreachable, 11)
expect mistake_in(`{a} | {b}`) == (:stray_bar, 5)
expect mistake_in("a\nb") == (:line_break, 2)
expect mistake_in("a\u{2028}") == (:line_break, 2)
expect mistake_in(`C:\Users`) == (:bad_escape, 3)
expect mistake_in(`C:\Élèves`) == (:bad_escape, 3)
expect mistake_in(`C:\用户`) == (:bad_escape, 3)
expect mistake_in(`a\`) == (:bad_escape, 2)
expect mistake_in(`é {a`) == (:unclosed, 3)
expect mistake_in(`{a} }`) == (:unopened, 5)

test "a mistake says where it is and what to do" {
  error = TemplateError { mistake: :lone_separator, column: 4 }
  expect "{error}" == "column 4: a separator needs a part on each side"
}

test "a brace that closes nothing is blamed, even inside brackets" {
  expect mistake_in(each(`{name} ({title}})`, `{name} ({title}}`)) == (:unopened, 16)
  expect mistake_in(`{name} [({title}})]`) == (:unopened, 17)
  expect mistake_in(`{a} (x})`) == (:unopened, 7)
}

test "a bracket is blamed if a brace is open outside it, or if the template ends" {
  expect mistake_in(`{{name} ({title}}`) == (:unclosed, 9)
  expect mistake_in(`{name} ({title}`) == (:unclosed, 8)
}
