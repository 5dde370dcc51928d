// Which text is a label, which is plain text, and which is refused because it could be either
// field's. marks.tests has the marks at their ends.

import ./helpers { filled, mistake_in, refusal_of }

test "a label belongs to the field next to it" {
  expect filled(`Tel. {phone}<, >{weight} kg`, "phone weight") == "Tel. PHONE, WEIGHT kg"
  expect filled(`Tel. {phone}<, >{weight} kg`, "weight") == "WEIGHT kg"
  expect filled(`${price} {unit}!`, "unit") == "UNIT!"
  expect filled(`${price} {unit}!`, "price") == "$PRICE"
}

test "text with no field beside it is a part of its own" {
  expect filled(`Contact<: >{name}`, "name") == "Contact: NAME"
  expect filled(`Contact<: >{name}`, "") == "Contact"
}

test "text between two fields is refused, even if it's an escaped mark" {
  expect mistake_in(`{weight} kg {height}`) == (:ambiguous_text, 9)
  expect mistake_in(`{name} \<{email}\>`) == (:ambiguous_text, 7)
  expect mistake_in(`{a} \-{b}`) == (:ambiguous_text, 4)
}

test "text between two fields comes with both ways to mend it" {
  expect refusal_of(`{a} kg {b}`)
    == `column 4: this text is between two fields, so put it in < >, or in { } with its field`
}
