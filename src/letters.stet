// Reduces text to what it says, without its capitals, spacing or punctuation.
import codec
import sha256
import unicode

pub fn is_currency_sign(c: Char) -> Bool { unicode.category(c) is :currency_symbol }

fn is_kept(c: Char) -> Bool {
  (unicode.is_letter(c) or unicode.is_digit(c) or is_currency_sign(c))
    and not unicode.is_default_ignorable(c)
}

// Adds the plain lower-case form of a letter, a digit or a currency sign, and nothing for any
// other character. Accents go too, as do styles such as full width.
pub fn add_letter(edit out: Text, c: Char) {
  if c is '\u{0}'..='\u{7f}' {
    if c is 'a'..='z' | 'A'..='Z' | '0'..='9' | '$' { out.push_char(c.lower_ascii()) }
    return
  }

  // Going by way of the capital joins letters that share one, such as the Turkish ı and i.
  for piece in unicode.nfkd("{c}").chars {
    for folded in unicode.nfkd(unicode.fold_full(unicode.upper("{piece}"))).chars {
      if is_kept(folded) { out.push_char(folded) }
    }
  }
}

pub fn of(text: Str) -> Text {
  var out = ""
  for c in text.chars { add_letter(edit out, c) }
  out
}

// Two ads with the same fingerprint are the same ad, whatever their prices and categories.
pub type Fingerprint = Text

pub fn fingerprint(title: Str, description: Str, location: Str) -> Fingerprint {
  codec.hex(sha256.sha256("{of(title)}{of(description)}|{of(location)}"))
}
