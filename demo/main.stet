// Prints a contact card for each of a few people, and then previews the card without each field.

import lacuna

fn main() {
  card = lacuna.parse(`{{nickname}|{first} {last}} ({title}), {city} <<—>> Tel. {phone}`)

  people: List<Map<Text, Text>> = [
    Map.of_pairs([("first", "Ada"), ("last", "King"), ("title", "Analyst"), ("city", "London")]),
    Map.of_pairs([("nickname", "Bo"), ("title", ""), ("phone", "555 0100")]),
    Map.of_pairs([("last", "Okafor, Jr."), ("city", "Lagos"), ("phone", "(01) 555 0199")]),
  ]

  for person in people { Console.print(card.fill(person)) }

  Console.print("")
  for name in card.fields() {
    Console.print("Without {name.pad_end(8)}  {card.preview(without: [name])}")
  }
}
