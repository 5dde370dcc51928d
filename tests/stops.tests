// Full stops that are left out because they'd be doubled.

import lacuna
import ./helpers { filled_with }
import ./models/filling { Row, source_of }
import ./models/stops { expect_stops_of_model }

fn titled(template: Str, title: Str) -> Text { filled_with(template, [("title", Text(title))]) }

const reference = `{author}<. >{title}<. >{journal}.`
const paper: List<(Text, Text)> = [("author", "Lee, A."), ("title", "Why?"), ("journal", "Nature")]

test "a reference has no doubled stops" {
  expect filled_with(reference, paper) == "Lee, A. Why? Nature."
  expect filled_with(reference, [("author", "Lee"), ("title", "Cells"), ("journal", "Nature")])
    == "Lee. Cells. Nature."
}

test "a preview has none either" {
  template = lacuna.parse(reference)
  expect template.preview_with(Map.of_pairs(paper), without: ["journal"]) == "Lee, A. Why?"
  expect template.preview_with(Map.of_pairs(paper), without: ["title"]) == "Lee, A. Nature."
  expect lacuna.parse(`{{author}, ed.}<. >{title}`).preview() == `{author}, ed. {title}`
}

test "a label's stop goes, escaped or not" {
  sale = each(`Sold to {{firm}|an unknown buyer}.`, `Sold to {firm}\.`)
  expect filled_with(sale, [("firm", "Acme Inc.")]) == "Sold to Acme Inc."
  expect filled_with(sale, [("firm", "Yahoo!")]) == "Sold to Yahoo!"
  expect filled_with(`Sold to {{firm}|an unknown buyer}.`, []) == "Sold to an unknown buyer."
}

test "a stop goes after the template's own text too" {
  expect titled(`{{year}|n.d.}<. >{title}`, "Cells") == "n.d. Cells"
  expect filled_with(`{{author}, ed.}<. >{title}`, [("author", "Lee"), ("title", "Cells")])
    == "Lee, ed. Cells"
  expect titled(`Really?. {title}!.`, "Cells") == "Really? Cells!"
}

test "a stop goes after a fallback, whether or not a needed field was lacking" {
  template = lacuna.parse(`{{author!}<. >{title}|Anon.}<. >{year}.`)
  var values = Map<Text, Text>.of_pairs([("title", "Why?"), ("year", "1999")])
  expect template.fill(values) == "Anon. 1999." and template.lacking(values) == ["author"]

  values["author"] = "Lee, A."
  expect template.fill(values) == "Lee, A. Why? 1999." and template.lacking(values) == []
}

test "plain text loses its stop, and is still present" {
  expect titled(`{title}{{note}|. No notes}`, "Why?") == "Why? No notes"
  expect titled(`{title}<!>{{note}|.}`, "Cells") == "Cells!"
}

test "each stop is judged by its neighbors before any is left out" {
  template = `{{author}.}<. >{title}`
  expect filled_with(template, [("author", "Lee, A."), ("title", "Cells")]) == "Lee, A. Cells"
  expect filled_with(template, [("author", "Lee"), ("title", "Cells")]) == "Lee. Cells"
  expect titled(`{{title}.}{.{title}}`, "Why?") == "Why?.Why?"
}

test "the same separator wins, even if it then loses its stop" {
  template = `{author}, {year}<<. >>{title}`
  expect filled_with(template, [("author", "Lee, A."), ("title", "Cells")]) == "Lee, A. Cells"
  expect filled_with(template, [("author", "Lee, A."), ("year", "1999"), ("title", "Cells")])
    == "Lee, A., 1999. Cells"
  expect titled(`{title}, {year}<<.>>({title})`, "Why?") == "Why?(Why?)"
}

test "a stop stays before a letter or a digit, in any script" {
  expect titled(`{title}.pdf`, "Why?") == "Why?.pdf"

  ext = each("7z", "рф", "文", "٣", "𝐀")
  expect filled_with(`{title}<.>{ext}`, [("title", "Why?"), ("ext", Text(ext))]) == "Why?.{ext}"
}

test "a stop goes before anything else" {
  expect titled(`“{title}.”`, "Why?") == "“Why?”"
  expect titled(`({title}.)`, "Why?") == "(Why?)"

  next = each("²", "Ⅷ", "_", "\u{a0}", "😀")
  expect titled("\{title}.{next}x", "Why?") == "Why?{next}x"
}

test "an ellipsis stays whole" {
  expect titled(`{title}...`, "Why?") == "Why?..."
  expect titled(each(`{title}..`, `{title}\.\.`, `{title}.\.`, `{title}\..`), "Why?") == "Why?.."
  expect titled(`{title}<... >{title}`, "Inc.") == "Inc.... Inc."
  expect filled_with(`{title}...<. >{journal}`, [("title", "Cells"), ("journal", "Nature")])
    == "Cells... Nature"
}

test "stops on each side of a < or a > aren't an ellipsis, wherever they are" {
  expect filled_with(`n.d.<. >Anon.`, []) == "n.d. Anon."
  expect filled_with(`{{year}|n.d.<. >Anon.}`, []) == "n.d. Anon."
  expect filled_with(`({year}|n.d.<.>.)`, []) == "(n.d.)"
  expect titled(`{title} (rev. ed.<. >abr.)`, "Cells") == "Cells (rev. ed. abr.)"
  expect filled_with(`{{year}|é<,>[x (ed.<. >y)]}`, []) == "é,[x (ed. y)]"
}

test "plain text with a separator in it keeps its ellipses, and its stop before a letter" {
  expect filled_with(`{{year}|so...<. >on.<..>!}`, []) == "so... on...!"
  expect titled(`{{year}|x.<.>.}{title}`, "pdf") == "x..pdf"
}

test "only a stop goes, and only straight after . ? or !" {
  expect titled(`“{title}”.`, "Why?") == "“Why?”."
  expect titled(`({title}).`, "Why?") == "(Why?)."
  expect titled(`{title} .`, "Why?") == "Why? ."
  expect titled(`{title}?`, "Why?") == "Why??"
  expect titled(`{title}。`, "Why?") == "Why?。"

  title = each("Well…", "完。", "何？")
  expect titled(`{title}.`, title) == "{title}."
}

test "a value keeps every stop of its own" {
  title = each("Why?.", "Inc.. x", ".", ". x", "..")
  expect titled(`{title}`, title) == title
  expect titled(`Why?{title}`, title) == "Why?{title}"
  expect titled(`{title}{title}`, title) == "{title}{title}"
}

test "so does a field's name in a preview" {
  expect lacuna.parse(`{why?.}.`).preview() == `{why?.}.`
}

const dotted_texts = [".", "..", `\.`, `.\.`, ". ", ".x", "x.", "?", "!.", ".é.", "(.<.>.)"]

type DottedText = Int where 0 <= it < 11

test "stops are left out as in the model, whatever text has them" (
  row: Row,
  picks: [DottedText; 6],
) {
  texts = picks.map(pick => Text(dotted_texts[pick]))
  source = source_of(row)
    .replace("Tel. ", texts[0])
    .replace(" (x)", texts[1])
    .replace("Contact", texts[2])
    .replace("none", "{texts[3]}<.>{texts[4]}")
    .replace("</>", "<.>")
    .replace("<<; >>", "<<. >>")
    .replace("<<< | >>>", "<<<{texts[5].replace("(.<.>.)", "...")}>>>")
  _ = lacuna.parse(source)
  expect_stops_of_model(source, masks: 16)
}

const stop_tokens = [`{a}`, `{b}`, ".", `\.`, "<.>", "<..>", "<?>", "!", "x", " "]

fn try_every_dotted_ending(frame: Str, start: Str, tokens_left: Int) {
  expect_stops_of_model(frame.replace("_", start), masks: 4)
  if tokens_left == 0 { return }
  for token in stop_tokens {
    try_every_dotted_ending(frame, "{start}{token}", tokens_left - 1)
  }
}

test "every four tokens lose the model's stops, as a template, a fallback or in brackets" {
  try_every_dotted_ending(each("_", `{a}{{b}|_}{a}`, `{a}.(_).`), "", 4)
}
