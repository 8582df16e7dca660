expect of("Re-d  BIKE, $1.50!") == "redbike$150"
expect of("Straße İ ı Café Ｂｉｋｅ") == "strasseiicafebike"
expect of("bi\u{200b}ke\u{3164} 🚲") == "bike"
expect of("Велосипед。自行车") == "велосипед自行车"

expect fingerprint("Red bike", "Fast", "Leeds") == fingerprint("RED", "bike - fast!", " leeds.")
expect fingerprint("Red bike", "", "Leeds") != fingerprint("Red bike", "", "York")
expect fingerprint("Red bike", "", "Leeds") != fingerprint("Red", "", "bike Leeds")

test "every character has the same letters in either case, and punctuation and spaces have none" {
  set_time_limit(120s)
  for code in 0..=0x10ffff {
    c = Char.of(u32(code)) else continue
    kind = unicode.category(c).label
    if kind == "Cn" or kind == "Co" { continue }
    text = "{c}"
    expect of(unicode.upper(text)) == of(text) and of(unicode.lower(text)) == of(text)
    if kind.starts_with("P") or kind.starts_with("Z") or kind == "Cc" { expect of(text) == "" }
  }
}

type Noise = Char where it is ' ' | '\n' | '.' | '-' | '!' | '\u{a0}' | '…' | '“'

test "capitals, spacing and punctuation don't change a text's letters" (
  text: Text,
  noise: List<Noise>,
) {
  var disguised = ""
  for at, c in text.char_list() {
    disguised.add(if at % 2 == 0 { unicode.upper("{c}") } else { unicode.lower("{c}") })
    if noise.get(at) is some(extra) { disguised.push_char(extra) }
  }

  expect of(disguised) == of(text)
}
