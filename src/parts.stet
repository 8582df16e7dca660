// Finds the separately priced items in an ad, as in "Desk $40, lamp $10".
import unicode
import ./ad { Ad, Cents }
import ./words { is_close, Word, word_set }

// An ad with more counts as having this many, which is already far over any allowance.
pub const max_parts = 12

pub data Part { name: Text, cents: Cents }

// These mark a price that isn't for an item, as in "paid $400" and "$10 for delivery".
const marks_aside = word_set("""
  was were paid cost costs bought retail retails rrp msrp originally worth reduced save discount
  delivery deliver shipping postage deposit bills fee fees total together both everything
  """)

const marks_aside_after = word_set("new off extra all lot")

const price_talk = word_set("will would can take accept cash yours lowest best least about around")
  .union(marks_aside)
  .union(marks_aside_after)

// A number that follows one of these describes an item, as in "Seat height 45".
const details = word_set("""
  width depth height length diameter size weight capacity age year mileage miles gears owners
  bedrooms bathrooms quantity qty
  """)

// The words `first..end` are an amount and its currency.
data Price { first: Size, end: Size, cents: Cents }

// The words `from..to` say what the price is for.
data Named { price: Price, from: Size, to: Size }

type Period = hour | day | night | week | month | year

// The words from the end of a price up to `end` are like "per week".
data Rate { period: Period, end: Size }

// An ad's title and description, with the amounts in them that have a currency.
data Reading {
  text: Text,
  all: List<Word>,
  written: List<Price>,  // Every such amount.
  marked: List<Price>,   // Those that aren't remarks in brackets.
  prices: List<Price>,   // The same, less the title's that the description repeats.
}

fn Reading.new(ad: Ad) -> Reading {
  text = "{ad.title}\n{ad.description}"
  all = words.split(text)
  written = prices_in(text, all)
  marked = without_remarks(written, text, all)
  prices = without_title_repeats(marked, all, ad.title.size)
  Reading { text, all, written, marked, prices }
}

// Where a name begins, on a line that has several prices.
type NameStart = after_last_price | at_its_sentence

// Returns no parts for an ad that offers one item, however many prices it mentions.
pub fn of(ad: Ad) -> List<Part> {
  reading = Reading(ad)
  (priced, listed) = (reading.parts(ad, :at_its_sentence), in_price_list(ad))
  if priced.size >= 2 and (listed.size >= 2 or reading.is_bundle(ad)) {
    return copy priced.first_items(max_parts)
  }

  if listed.size >= 2 { copy listed.first_items(max_parts) } else { [] }
}

// Returns a saved bundle's parts by the names that they'd be given now, so that its edits match it.
// A name used to take in the sentences about the item before.
pub fn renamed(saved: [Part], ad: Ad) -> List<Part> {
  if not saved.any(part => has_sentence_end(part.name)) { return copy saved }
  priced = Reading(ad).parts(ad, :at_its_sentence).first_items(max_parts)
  if priced.map(part => part.cents) == saved.map(part => part.cents) {
    copy priced
  } else {
    copy saved
  }
}

// Returns what each price seems to be for, whether or not they make a bundle.
pub fn with_currency(ad: Ad) -> List<Part> { Reading(ad).parts(ad, :after_last_price) }

fn Reading.parts(self, ad: Ad, start: NameStart) -> List<Part> {
  Reading { text, all, prices, .. } = self
  var parts = List<Part>()
  found = with_names(prices, all, all)
  for at, named in found {
    Named { price, from, to } = named

    // In "Also a helmet for $20", the ad's own item has no price in the text.
    also = all[from..to].find_last_where(word => word.letters == "also")
    if parts.is_empty() and also is not none and price.cents != ad.price_cents {
      parts.push(Part { name: ad.title, cents: ad.price_cents })
    }

    var first = from + (also else 0)
    if start is :at_its_sentence and shares_a_line(found, at, all) and to == price.first {
      first = sentence_start(text, all, first, price) else first
    }

    parts.push(Part { name: text[all[first].start..all[to - 1].end], cents: price.cents })
  }

  parts
}

// Whether the price at `at` is on one line with another.
fn shares_a_line(found: [Named], at: Size, all: [Word]) -> Bool {
  [at - 1, at + 1].any(other => {
    neighbor = found.get(other) else return false
    line_start_of(all, neighbor.price) == line_start_of(all, found[at].price)
  })
}

// In a paragraph, an item begins with the sentence that has its price, if that names anything.
// Returns that sentence's first word, if it's after `from`.
fn sentence_start(text: Str, all: [Word], from: Size, price: Price) -> Size? {
  for at in reverse from + 1..price.first + 1 {
    if not has_sentence_end(text[all[at - 1].end..all[at].start]) { continue }
    return if names_item(all[at..price.first]) { at } else { none }
  }

  none
}

fn has_sentence_end(text: Str) -> Bool {
  text.chars.any(c => c is '.' | '!' | '?' | ';' | '|' | '•' | '。')
}

// Leaves out the asides, and the prices that nothing names. `naming` is `all`, perhaps with more
// fillers.
fn with_names(prices: [Price], all: [Word], naming: [Word]) -> List<Named> {
  var named = List<Named>(), used = 0
  for at, price in prices {
    next = prices.get(at + 1)?.first else all.size
    if is_aside(all, price) { continue }
    (from, to) = name_of(naming, price, used, next) else continue
    used = max(to, price.end)
    named.push(Named { price, from, to })
  }

  named
}

// Whether two prices of one kind each have a name of their own, or "also" adds an item.
fn Reading.is_bundle(self, ad: Ad) -> Bool {
  Reading { text, all, .. } = self

  // "Per week" says what kind of price it is, and not what it's for.
  var naming = copy all
  for price in @written {
    rate = rate_of(price, text, all) else continue
    for edit word in naming[price.end..rate.end] { word.kind = :filler }
  }

  // The title may be a bundle by itself, though the description repeats its prices.
  title_words = all.count(word => word.start < ad.title.size)
  in_title = @marked.filter(price => price.first < title_words)
  for prices in [@prices, in_title] {
    var kinds = List<Period?>()
    for at, named in with_names(prices, all, naming) {
      is_main_item = at == 0 and named.price.cents == ad.price_cents
      if not is_main_item and is_added(named, all) { return true }
      if not has_own_name(named, naming, title_words) { continue }
      kind = rate_of(named.price, text, all)?.period
      if kinds.has(kind) { return true }
      kinds.push(kind)
    }
  }

  false
}

// Reads "per week", "a year" or "/night" after a price, but not the age in "$40. A year old".
fn rate_of(price: Price, text: Str, all: [Word]) -> Rate? {
  next = try all.get(price.end)
  if next.letters == "per" or (next.letters is "a" | "an" and is_close(next.gap)) {
    unit = try all.get(price.end + 1)
    if not is_close(unit.gap) { return none }
    return Rate { period: try Period.from_name(unit.letters), end: price.end + 2 }
  }

  if not text[all[price.end - 1].end..next.start].contains("/") { return none }
  Rate { period: try Period.from_name(next.letters), end: price.end + 1 }
}

// The title can name its own prices, but not one in the description.
fn has_own_name(named: Named, naming: [Word], title_words: Size) -> Bool {
  named.price.first < title_words
    or names_item(naming[max(named.from, title_words)..max(named.to, title_words)])
}

// Whether "also" leads up to a price, or is in its clause. In "$220 delivered. Also has cushions"
// it's neither.
fn is_added(named: Named, all: [Word]) -> Bool {
  Named { price, from, .. } = named
  previous = all[..price.first].find_last_where(word => word.kind is :amount) else 0
  start = min(from, max(previous, line_start_of(all, price)))
  size = all[price.end..].find_where(word => not is_close(word.gap) or word.kind is :amount)
    else all.size - price.end
  all[start..price.end + size].any(word => word.letters == "also")
}

fn prices_in(text: Str, all: [Word]) -> List<Price> {
  var prices = List<Price>()
  for at, word in all {
    if word.kind is not :amount { continue }
    cents = cents_of(word, text[word.start..word.end]) else continue
    is_free = at > (prices.last()?.end else 0)  // The word before isn't part of another price.
    if is_free and all[at - 1].kind is :currency and is_close(word.gap) {
      prices.push(Price { first: at - 1, end: at + 1, cents })
    } else {
      prices.push(Price { first: at, end: min(at + 2, all.size), cents })
    }
  }

  prices
}

// Reads "1,200", "1.200" and "12,50". Returns none for a number that's too large to be a price.
fn cents_of(word: Word, written: Str) -> Cents? {
  var digits: Cents = 0
  for c in word.letters.chars {
    digits = try Cents.of(digits * 10 + try unicode.digit_value(c))
  }

  match written.bytes {
    [.., '.' | ',', _, _] => digits
    [.., '.' | ',', _] => Cents.of(digits * 10)
    else => Cents.of(digits * 100)
  }
}

// In "New tires ($60), asking $250" the price in brackets is a remark, but not if they all are.
fn without_remarks(prices: [Price], text: Str, all: [Word]) -> List<Price> {
  plain = prices.filter(price => not text[..all[price.first].start].ends_with("("))
  if plain.is_empty() { copy prices } else { plain }
}

// Reads lines with no currency, such as "Desk: 40". "Shelves: 4" looks the same, so the numbers
// count as prices only if the ad's price is one of them, or their total.
fn in_price_list(ad: Ad) -> List<Part> {
  parts = ad.description.lines().filter_map(line => {
    all = words.split(line)
    number = try all.last()
    name = all[..all.size - 1]
    if number.kind is not :number or not names_item(name) { return none }
    cents = try cents_of(number, line[number.start..number.end])
    if all.any(is_phone_number) or is_detail(name) or ends_in_aside(all, cents) { return none }
    Part { name: line[name[0].start..name[name.size - 1].end], cents }
  })

  has_price = parts.any(part => part.cents == ad.price_cents)
    or parts.sum(part => part.cents) == ad.price_cents
  if has_price { parts } else { [] }
}

fn is_phone_number(word: Word) -> Bool { word.letters.starts_with("0") and word.letters.size >= 4 }

// In "Racer with 21 gears 120" the detail has a number of its own.
fn is_detail(name: [Word]) -> Bool {
  name.last() is some(word) and details.has(word.letters) and name.all(it => it.kind is not :number)
}

// In "Desk was 60 now 40" the remark is about the first number.
fn ends_in_aside(line: [Word], cents: Cents) -> Bool {
  start = line[..line.size - 1].find_last_where(word => word.kind is :number) else 0
  stretch = line[start..]
  is_aside(stretch, Price { first: stretch.size - 1, end: stretch.size, cents })
}

fn without_title_repeats(prices: [Price], all: [Word], title_size: Size) -> List<Price> {
  below = prices.filter(price => all[price.first].start > title_size)
  prices.filter(price => below.has(price) or below.all(other => other.cents != price.cents))
}

// Looks at the few words on each side of a price that are in its clause.
fn is_aside(all: [Word], price: Price) -> Bool {
  for at in reverse max(price.first - 3, 0)..price.first {
    if not is_close(all[at + 1].gap) or all[at].kind is :amount | :currency { break }
    if marks_aside.has(all[at].letters) { return true }
  }

  // The words after it count only if they name nothing, since "$10 new lamp" is an item.
  size = all[price.end..].find_where(word => not is_close(word.gap)) else all.size - price.end
  after = all[price.end..price.end + size]
  after.any(word => marks_aside.has(word.letters) or marks_aside_after.has(word.letters))
    and after.all(word => word.kind is not :amount)
    and not names_item(after)
}

fn names_item(stretch: [Word]) -> Bool {
  stretch.any(word => word.kind is :plain and not price_talk.has(word.letters))
}

// Returns the range of words that say what a price is for. Those before `used` name earlier items.
fn name_of(all: [Word], price: Price, used: Size, next: Size) -> (Size, Size)? {
  line_start = line_start_of(all, price)
  line_size = all[price.end..].find_where(word => word.gap is :line) else all.size - price.end
  name_end = min(next, price.end + line_size)
  if has_prices_first(all[line_start..price.end + line_size])
      and price.end < name_end
      and names_item(all[price.end..name_end]) {
    return (price.end, name_end)
  }

  for from in [max(line_start, used), used] {
    if from < price.first and names_item(all[from..price.first]) { return (from, price.first) }
  }

  none
}

fn line_start_of(all: [Word], price: Price) -> Size {
  all[..price.first + 1].find_last_where(word => word.gap is :line) else 0
}

// Whether a line is like "$40 desk, $10 lamp".
fn has_prices_first(line: [Word]) -> Bool {
  first = line.find_where(word => word.kind is :amount) else return false
  last = line.find_last_where(word => word.kind is :amount) else return false
  not names_item(line[..first]) and names_item(line[last..])
}
