fn percent(text: Str, other: Str) -> Int? { Passage(text).percent_in(Passage(other)) }

fn phrases(text: Str, other: Str) -> List<Text> { Passage(text).phrases_in(Passage(other)) }

expect percent("Red bikes", "Selling my bicycle, red") == 100
expect percent("M o u n t a i n bike", "mountainbike") == 100
expect percent("mountainbike", "M o u n t a i n bike") == 100
expect percent("Blue bike for sale, $20", "Red bike for sale, $20") == 50
expect percent("washable 3-seater", "Seats three, can be washed") == 100
expect percent("table", "portable") == 0
expect percent("For sale", "For sale") is none

expect phrases("Old TREK frame, 21 gears and a bell", "Bell. Trek frame with 21 gears")
  == ["TREK frame, 21 gears", "bell"]

expect phrases("Red bike\nLeeds", "red bike leeds") == ["Red bike", "Leeds"]

test "a text shares all of itself, and each phrase is quoted from it" (text: Text, other: Text) {
  expect percent(text, text) is none | some(100)
  expect phrases(text, other + text).all(phrase => text.contains(phrase))
}

fn lacks(other: Str, text: Str) -> Bool { Passage(text).has_word_not_in(Passage(other)) }

expect not lacks("Bicycles, gray", "Nice grey bike for sale, $20")
expect not lacks("Red mountainbike", "Mountain bike")
expect not lacks("Red m0untain bike", "mountain")
expect lacks("Toys", "Boys")
expect lacks("Lego 75192", "Lego 75193")

// Returns every word that's one typo away from this one, in the letters that are given.
fn with_a_typo(word: Str, alphabet: [Text]) -> List<Text> {
  var found = List<Text>()
  for at in 0..=word.size {
    (before, after) = (word[..at], word[at..])
    for c in alphabet { found.push("{before}{c}{after}") }
    if after.size < 1 { continue }
    found.push("{before}{after[1..]}")
    for c in alphabet { found.push("{before}{c}{after[1..]}") }
    if after.size >= 2 { found.push("{before}{after[1..2]}{after[..1]}{after[2..]}") }
  }

  found
}

test "a word of five letters is found with one typo and not with two, and a shorter one with none" {
  alphabet: List<Text> = ["x", "y", "z"]
  var all: List<Text> = [""], at = 0
  while all[at].size < 7 {
    all.append(alphabet.map(c => all[at] + c))
    at += 1
  }

  word = each("xyzx", "xyzxy", "xxyyz", "xxxxx", "xyxyx")
  allowed = Set.of(if word.size >= 5 { with_a_typo(word, alphabet) } else { [Text(word)] })
  for other in all { expect lacks(other, word) == not allowed.has(other) }
}
