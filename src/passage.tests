fn percent(text: Str, other: Str) -> Int? { Passage(text).percent_in(Passage(other)) }

fn phrases(text: Str, other: Str) -> List<Text> { Passage(text).phrases_in(Passage(other)) }

expect percent("Red bikes", "Selling my bicycle, red") == 100
expect percent("M o u n t a i n bike", "mountainbike") == 100
expect percent("mountainbike", "M o u n t a i n bike") == 100
expect percent("Blue bike for sale, $20", "Red bike for sale, $20") == 50
expect percent("washable 3-seater", "Seats three, can be washed") == 100
expect percent("table", "portable") == 0
expect percent("For sale", "For sale") is none

expect phrases("Old TREK frame, 21 gears and a bell", "Bell. Trek frame with 21 gears")
  == ["TREK frame, 21 gears", "bell"]

expect phrases("Red bike\nLeeds", "red bike leeds") == ["Red bike", "Leeds"]

test "a text shares all of itself, and each phrase is quoted from it" (text: Text, other: Text) {
  expect percent(text, text) is none | some(100)
  expect phrases(text, other + text).all(phrase => text.contains(phrase))
}
