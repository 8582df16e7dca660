fn letters_of(text: Str) -> Text { split(text).map(word => word.letters).join(" ") }

fn amounts(text: Str) -> Text {
  split(text).filter(word => word.kind is :amount).map(word => text[word.start..word.end]).join(" ")
}

expect letters_of("Men's BIKE,26in -- $1,200.50!") == "mens bike 26 in $ 120050"
expect letters_of("bi\u{200b}ke cafe\u{301}s 自行车") == "bike cafes 自 行 车"
expect letters_of("?! ") == ""

expect amounts("iPhone 12 $300, 120 eur 2 chairs, 5€ or USD 7") == "300 120 5 7"
expect amounts("Size 9\n$ only") == ""

test "the words have all of a text's letters, and each is where it says" (text: Text) {
  expect split(text).map(word => word.letters).join("") == letters.of(text)
  expect split(text).all(word => letters.of(text[word.start..word.end]) == word.letters)
}
