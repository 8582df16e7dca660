import unicode
import ./entry { term }
import ./samples { sample }

// A plain record of one thing for sale, with every wording that it has had.
data Slot { versions: List<Coat>, ids: List<Text>, listed: Text? }

fn Slot.is_open_to(self, coat: Coat) -> Bool {
  @listed is none or @versions.any(version => {
    not (version.has_title_word_not_in(coat) and coat.has_title_word_not_in(version))
  })
}

type Extra = gloves | scarf | umbrella

// Pieces that the readers of prices and words treat specially, to be joined in any order.
const pieces: List<Text> = (
  "desk|Lamp|also|paid|for|per|a|week|/|$|£|eur|0|40|1,200|9999999999999999"
    + "| | | |\n|.|, |(|)|:|é|ß|ﬃ|山|\u{200b}"
).split('|').map(piece => Text(piece))

type Pieces = List<u8> where it.size <= 30

fn text_of(numbers: [u8]) -> Text {
  numbers.map(number => pieces[Int(number) % pieces.size]).join("")
}

type Disguise = capitals | spaced_out | run_together | dotted

fn Disguise.on(self, text: Str) -> Text {
  match self {
    :capitals => unicode.upper(text)
    :spaced_out => text.char_list().map(c => "{c}").join(" ")
    :run_together => text.replace(" ", "").replace("\n", "").replace(",", "")
    :dotted => text.replace(" ", ".\n")
  }
}

table Piece | pounds: Int | about: Str {
  desk      | 40          | "Solid oak, with three drawers"
  lamp      | 10          | "Brass, with a green shade"
  bookcase  | 25          | "Five adjustable shelves. Slightly scratched"
}

table Stop    | mark: Str {
  period      | "."
  exclamation | "!"
  semicolon   | ";"
}

data Mention { piece: Piece, is_described: Bool }
data Notice { mentions: [Mention; 3], has_greeting: Bool, stop: Stop }

// `between` goes between its items. If it has only one, it's an ad for that alone.
fn Notice.ad(self, between: Str) -> Ad {
  var seen = List<Piece>(), items = List<Text>()
  if @has_greeting { items.push("Emigrating next month{@stop.mark}") }
  for Mention { piece, is_described } in @mentions {
    if seen.has(piece) { continue }
    seen.push(piece)
    about = if is_described { " {piece.about}{@stop.mark}" } else { "" }
    items.push("{piece.name} £{piece.pounds}{@stop.mark}{about}")
  }

  if seen is [one] { return sample(one.name, one.about, one.pounds) }
  sample("Furniture", items.join(between), 50)
}

type Model = focus | astra | civic
type Repairs = unpriced | priced | with_battery | only_tyres

// The titles tell any two models apart, though their ads are nearly the same.
data Car { model: Model, repairs: Repairs, has_keys: Bool }

fn Car.ad(self) -> Ad {
  repairs = match @repairs {
    :unpriced => "New clutch, new tyres."
    :priced => "New clutch $450, new tyres $200."
    :with_battery => "New clutch $450, new tyres $200, new battery $90."
    :only_tyres => "New tyres $200."
  }

  keys = if @has_keys { " Two keys." } else { "" }
  sample("Silver hatchback {@model.name}", "{repairs} Drives well, long MOT.{keys}", 450)
}

// An ad that prices each of the wares, and has the first as its title.
fn headed_list(wares: [Ware]) -> Ad { Ad { ..price_list(wares, ""), title: wares[0].name } }

// What may lead another ad to the slot of one that's counted as one item.
type ProtectionStep =
  | post(Ware, others: List<Ware>)
  | count(ad: u8, count: Count?)
  | different(u8, u8)

test "an ad leaves the list only for its own item, and is new only if it has to be" (
  steps: List<CoatStep>,
) {
  var seller = Seller(), slots = List<Slot>()
  for step in steps.first_items(30) {
    match step {
      :post(coat) => {
        entry = seller.post(coat.ad())
        if slots.any(slot => slot.is_open_to(coat)) {
          :repeat(earlier) = entry.items[0].source else panic("a rewording took a slot")
          edit slot = slots.first_where(each => each.ids.has(earlier.ad)) else panic("no such ad")
          expect slot.is_open_to(coat)
          expect entry.verdict() == if slot.listed is none { :repost } else { :edit_ }
          slot.versions.push(coat)
          slot.ids.push(entry.id)
          slot.listed = entry.id
        } else {
          expect entry.verdict() is :new
          slots.push(Slot { versions: [coat], ids: [entry.id], listed: entry.id })
        }
      }
      :delete(number) => {
        if slots.is_empty() { continue }
        seller.delete(slots[Int(number) % slots.size].listed.take() else continue)
      }
    }

    expect seller.listed() == slots.filter_map(slot => slot.listed).sorted()
  }
}

test "a coat stays up beside one that the titles tell from it, whatever extras that one names" (
  first: Coat,
  second: Coat,
  extras: List<Extra>,
  is_in_title: Bool,
) {
  var seller = Seller()
  listed = seller.post(first.ad())
  for extra in Extra.all { _ = seller.post(sample(extra.name)) }

  (plain, mention) = (second.ad(), extras.first_items(3).map(it => " with {it.name}").join(""))
  _ = seller.post(
    if is_in_title {
      sample(plain.title + mention, plain.description)
    } else {
      sample(plain.title, plain.description + mention)
    }
  )

  if first.has_title_word_not_in(second) and second.has_title_word_not_in(first) {
    expect seller.listed().has(listed.id)
  }
}

test "whatever an ad says, other capitals, spacing or punctuation get it no slot" (
  ads: List<(Pieces, Pieces)>,
  disguise: Disguise,
  is_deleted: Bool,
  is_free: Bool,
  has_price_list: Bool,
) {
  var seller = Seller()
  price_list = if has_price_list { "\nRug 1 eur, vase 2 eur, pan 3 eur, mug 4 eur" } else { "" }
  for (title, description) in ads.first_items(5) {
    ad = sample(
      "x {text_of(title.first_items(3))}",
      text_of(description) + price_list,
      if is_free { 0 } else { 40 },
    )
    first = seller.post(ad)
    if is_deleted and not first.is_held_back { seller.delete(first.id) }
    again = seller.post(Ad {
      ..ad,
      title: disguise.on(ad.title),
      description: disguise.on(ad.description),
    })

    if first.is_held_back {
      expect again.thing_count() >= first.thing_count()
    } else {
      expect again.slots() == 0 and again.things() == first.things()
    }
  }
}

test "a bundle in one paragraph gets the answers that it gets with each item on a line" (
  notices: List<Notice>,
) {
  var in_paragraphs = Seller(), in_lines = Seller()
  for notice in notices.first_items(6) {
    expect in_paragraphs.post(notice.ad(" ")) == in_lines.post(notice.ad("\n"))
  }
}

test "an ad that's counted as one item, or its edit, stays up whatever other model is posted" (
  first: Car,
  edits: List<(Repairs, Bool)>,
  counted: u8,
  others: List<Car>,
) {
  var seller = Seller()
  _ = seller.post(first.ad())
  for (repairs, has_keys) in edits.first_items(3) {
    _ = seller.post(Car { ..first, repairs, has_keys }.ad())
  }

  (version, last) = (Int(counted) % seller.sent, "{seller.sent - 1}")
  seller.count("{version}", 1)

  // The listed ad needs a count of its own if it offers anything else.
  entries = seller.ledger().entries
  if entries[seller.sent - 1].things() != entries[version].things() { seller.count(last, 1) }

  for other in others.first_items(4).filter(car => car.model != first.model) {
    _ = seller.post(other.ad())
    expect seller.listed().has(last)
  }
}

test "an ad that's counted as one item is protected only while it's listed, and by other titles" {
  var seller = Seller()
  focus = Car { model: :focus, repairs: :priced, has_keys: false }
  seller.count(seller.post(focus.ad()).id, 1)
  if each(true, false) {
    seller.delete("0")
    expect seller.post(Car { ..focus, model: :astra }.ad()).verdict() is :repost
  } else {
    expect seller.post(sample("Cars", "{focus.ad().title} $450, van $900")).slots() == 1
  }
}

test "a counted car stays up, if another would repeat a counted version's spare slot twice" {
  var seller = Seller()
  astra = Car { model: :astra, repairs: :priced, has_keys: false }
  for repairs in [Repairs.priced, :unpriced, :with_battery, :only_tyres] {
    _ = seller.post(Car { ..astra, repairs, has_keys: repairs is :unpriced }.ad())
  }

  seller.count("0", 1)
  _ = seller.post(Car { ..astra, model: :civic, repairs: :unpriced }.ad())
  _ = seller.post(Car { ..astra, model: :focus }.ad())
  expect seller.listed().has("3")
}

test "a counted item isn't taken down by way of its line in a bundle" {
  var seller = Seller()
  _ = seller.post(sample("Bike and helmet", "Bike $120, helmet $20", 140))
  seller.count(seller.post(sample("Trek bike", "", 120)).id, 1)
  expect seller.post(sample("Kids bike")).verdict() is :new and seller.listed() == ["1", "2"]
}

test "a counted item isn't taken down by way of a whole ad that had its slot for another" {
  var seller = with_counted_bundle(2)
  _ = seller.post(headed_list([:kayak, :tent]))
  pair = seller.post(headed_list([:dartboard, :guitar])).id
  guitar = seller.post(headed_list([:guitar])).id
  seller.count(pair, 1)
  _ = seller.post(headed_list([:dartboard, :tent, :kayak]))
  expect seller.listed().has(guitar)
}

test "a counted item isn't taken down by one that's ruled out of its bundle's other slot" {
  var seller = Seller()
  _ = seller.post(headed_list([:tent]))
  seller.now = seller.now + term * 2
  seller.count(seller.post(price_list([:kayak, :dartboard, :tent], "")).id, 2)
  seller.count(seller.post(headed_list([:kayak])).id, 1)
  _ = seller.post(headed_list([:dartboard, :guitar]))
  seller.rule_different(3, 0)
  expect seller.post(headed_list([:tent])).verdict() is :new and seller.listed().has("2")
}

test "whatever has been ruled, no ad takes down a counted one that the titles tell from it" (
  deeds: [ProtectionStep; 12],
) {
  var seller = with_counted_bundle(each(2, 3))
  for deed in deeds {
    match deed {
      :post(ware, others) => {
        ad = headed_list(Set.of([ware] + others.first_items(2)).keys())
        counted = seller.ledger().counted_as_one(seller.now)
        protected = counted.map(entry => entry.id).filter(id => {
          matching.are_told_apart(ad, seller.account.wording(seller.state, id).ad)
        })

        is_copy = seller.post(ad).copy_of is not none
        expect is_copy or protected.all(id => seller.listed().has(id))
      }
      :count(ad, count) =>
        seller.store(seller.if_counted(Int(ad) % seller.sent, count else 1) else continue)
      :different(a, b) => seller.rule_different(Int(a) % seller.sent, Int(b) % seller.sent)
    }
  }
}
