// Splits an ad's text into words, and finds the prices among them.
import unicode
import ./letters

// A filler is a word that any ad might have. An amount is a number that's next to a currency.
pub type Kind = plain | filler | number | amount | currency

// What separates a word from the one before it, from the weakest to the strongest.
pub type Gap = nothing | space | clause | line

// `start` and `end` are byte offsets in the text.
pub data Word { letters: Text, kind: Kind, gap: Gap, start: Size, end: Size }

pub fn word_set(text: Str) -> Set<Text> { Set.of(text.words().map(word => Text(word))) }

const fillers = word_set("""
  a an the and or but with without for of in on at to from by as is are was it its this that these
  i im my me we our you your has have had be been very just only also too all no not now so if
  sale sell selling sold offer offers asking price priced each obo ono firm cheap bargain urgent
  must go new used like good great nice excellent perfect condition available
  """)

const currency_names = word_set("usd eur euro euros gbp dollar dollars bucks quid")

// A script that has no spaces gets a word for each character.
type Class = letter | digit | sign | ideograph

fn class_of(c: Char) -> Class {
  if unicode.is_digit(c) { return :digit }
  if letters.is_currency_sign(c) { return :sign }
  if unicode.script(c) is :han | :hiragana | :katakana { :ideograph } else { :letter }
}

fn gap_made_by(c: Char) -> Gap {
  if c is '\n' | '\r' { return :line }
  if c is '.' | ',' | ';' | '!' | '?' | '(' | ')' | '|' | '•' | '。' | '，' { return :clause }
  is_inside_word = c is '\'' | '’'
    or unicode.is_default_ignorable(c)
    or unicode.category(c) is :nonspacing_mark | :spacing_mark
  if is_inside_word { :nothing } else { :space }
}

pub fn split(text: Str) -> List<Word> {
  var words = List<Word>(), gap = Gap.line, last_class = Class.sign, piece = ""
  for (start, c) in unicode.char_indices(text) {
    piece.clear()
    letters.add_letter(edit piece, c)
    (first, _) = piece.decode_char(0) else {
      if Int(gap_made_by(c)) > Int(gap) { gap = gap_made_by(c) }
      continue
    }

    (class, end) = (class_of(first), start + c.utf8_size())
    if class == last_class
        and edit words.last() is some(word)
        and continues(text[word.end..start], gap, class) {
      word.letters.add(piece)
      word.end = end
    } else {
      kind: Kind = match class {
        :digit => :number
        :sign => :currency
        :letter | :ideograph => :plain
      }

      words.push(Word { letters: piece, kind, gap, start, end })
    }

    gap = :nothing
    last_class = class
  }

  for edit word in words {
    if fillers.has(word.letters) { word.kind = :filler }
    if currency_names.has(word.letters) { word.kind = :currency }
  }

  mark_amounts(edit words)
  words
}

fn continues(between: Str, gap: Gap, class: Class) -> Bool {
  match class {
    :letter => gap is :nothing
    :digit => gap is :nothing or between == "." or between == ","
    :sign | :ideograph => false
  }
}

// In "21 $120" the sign goes with 120, and in "120 eur 2 chairs" the name does.
fn mark_amounts(edit words: List<Word>) {
  for at in 0..words.size {
    if words[at].kind is not :currency { continue }
    has_before = at > 0 and words[at - 1].kind is :number and is_close(words[at].gap)
    has_after = words.get(at + 1) is some(next) and next.kind is :number and is_close(next.gap)
    if has_after and (not has_before or words[at + 1].gap is :nothing) {
      words[at + 1].kind = :amount
    } else if has_before {
      words[at - 1].kind = :amount
    }
  }
}

pub fn is_close(gap: Gap) -> Bool { gap is :nothing | :space }

// Whether such a word says something about what's for sale.
pub fn Kind.is_telling(self) -> Bool { self is :plain | :number }
