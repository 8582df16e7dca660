import unicode
import server/saved_state
import ./access
import ./ad { Category }
import ./entry { term }
import ./ledger { ItemCount, max_submissions, Objection, Refusal }
import ./samples { bike, Offered, reworded_bike, sample }

fn submit(
  edit state: State,
  account: Account,
  id: Str,
  ad: Ad,
  short: Shortlist,
  now: Moment,
) -> Ledger {
  admission = decide(state, account, id, ad, short, now)
  save(edit state, account, id, admission, now)
  admission.ledger
}

// One seller's ads, and a clock that stands still unless a test moves it.
type Seller {
  state: State = State {},
  account: Account,
  now: Moment = Moment.epoch(),
  sent: Int = 0,
}

fn Seller.new() -> Seller {
  Seller { account: access.writer_account(saved_state.fake_tx("ann", Moment.epoch())) }
}

fn Seller.ledger(self) -> Ledger { @account.ledger(@state) }

fn Seller.store(edit self, ledger: Ledger) { board.save(edit @state, @account, ledger, @now) }

// Saves nothing if the edit fails.
fn Seller.change(edit self, make_edit: fn(edit Ledger, Moment) fails Refusal | Objection) {
  var ledger = @ledger()
  make_edit(edit ledger, @now)
  @store(ledger)
}

fn Seller.slots_used(self) -> Int {
  ledger = @ledger()
  Category.all.sum(category => ledger.slots_used(category, @now))
}

fn Seller.shortlist(self, ad: Ad) -> Shortlist { shortlist(@state, @account, ad, @now) }

// Each ad goes in the first category where it isn't held back, if there is one.
fn Seller.finish(edit self, ad: Ad, short: Shortlist) -> Entry {
  id = "{@sent}"
  @sent += 1
  category = Category.all.first_where(category => {
    tried = decide(@state, @account, id, Ad { ..ad, category }, short, @now).ledger
    not tried.entries[tried.position(id)].is_held_back
  }) else ad.category

  ledger = submit(edit @state, @account, id, Ad { ..ad, category }, short, @now)
  ledger.entries[ledger.position(id)]
}

fn Seller.post(edit self, ad: Ad) -> Entry { @finish(ad, @shortlist(ad)) }

fn Seller.delete(edit self, id: Str) {
  @change((ledger, now) => ledger.remove(ledger.position(id), now))
}

// Deletes one of the listed ads, if there are any.
fn Seller.delete_any(edit self, drawn: u8) {
  listed = @listed()
  if not listed.is_empty() { @delete(listed[Int(drawn) % listed.size]) }
}

fn Seller.move(edit self, id: Str) {
  @change((ledger, now) => ledger.move_to_top(ledger.position(id), now))
}

fn Seller.rule_same(edit self, a: Size, b: Size) {
  @change((ledger, now) => {
    _ = ledger.rule(ledger.pair_ruling(a, b, (0, 0), "mo", now), is_priced: false)
  })
}

fn Seller.listed(self) -> List<Text> { @state.listings.all().keys().sorted() }

// Any two of these ads share enough wording to match, so only their titles can tell them apart.
type Wearer = girls | boys | mens
type Color = red | blue
data Coat { wearer: Wearer, color: Color?, lining: Color? }

fn Coat.ad(self) -> Ad {
  title = "{@wearer.name} waterproof winter coat {@color?.name else ""}"
  sample(title, "Collection only. {@lining?.name else ""}")
}

fn Coat.has_title_word_not_in(self, other: Coat) -> Bool {
  @wearer != other.wearer or (@color is not none and not [other.color, other.lining].has(@color))
}

// A plain record of one thing for sale, with every wording that it has had.
data Slot { versions: List<Coat>, ids: List<Text>, listed: Text? }

fn Slot.is_open_to(self, coat: Coat) -> Bool {
  @listed is none or @versions.any(version => {
    not (version.has_title_word_not_in(coat) and coat.has_title_word_not_in(version))
  })
}

// Builds up a list of look-alikes, for the tests of titles.
type CoatStep = post(Coat) | delete(slot: u8)

test "an ad leaves the list only for its own item, and is new only if it has to be" (
  steps: List<CoatStep>,
) {
  var seller = Seller(), slots = List<Slot>()
  for step in steps.first_items(30) {
    match step {
      :post(coat) => {
        entry = seller.post(coat.ad())
        if slots.any(slot => slot.is_open_to(coat)) {
          :repeat(earlier) = entry.items[0].source else panic("a rewording took a slot")
          edit slot = slots.first_where(each => each.ids.has(earlier.ad)) else panic("no such ad")
          expect slot.is_open_to(coat)
          expect entry.verdict() == if slot.listed is none { :repost } else { :edit_ }
          slot.versions.push(coat)
          slot.ids.push(entry.id)
          slot.listed = entry.id
        } else {
          expect entry.verdict() is :new
          slots.push(Slot { versions: [coat], ids: [entry.id], listed: entry.id })
        }
      }
      :delete(number) => {
        if slots.is_empty() { continue }
        seller.delete(slots[Int(number) % slots.size].listed.take() else continue)
      }
    }

    expect seller.listed() == slots.filter_map(slot => slot.listed).sorted()
  }
}

type Extra = gloves | scarf | umbrella

test "a coat stays up beside one that the titles tell from it, whatever extras that one names" (
  first: Coat,
  second: Coat,
  extras: List<Extra>,
  is_in_title: Bool,
) {
  var seller = Seller()
  listed = seller.post(first.ad())
  for extra in Extra.all { _ = seller.post(sample(extra.name)) }

  (plain, mention) = (second.ad(), extras.first_items(3).map(it => " with {it.name}").join(""))
  _ = seller.post(
    if is_in_title {
      sample(plain.title + mention, plain.description)
    } else {
      sample(plain.title, plain.description + mention)
    }
  )

  if first.has_title_word_not_in(second) and second.has_title_word_not_in(first) {
    expect seller.listed().has(listed.id)
  }
}

// Whether an ad can be repeated depends on the list, which may change once the shortlist is made.
test "an ad that arrives between the shortlist and the change counts as if it had come first" (
  steps: List<CoatStep>,
  first: Coat,
  second: Coat,
) {
  var seller = Seller()
  for step in steps.first_items(20) {
    match step {
      :post(coat) => _ = seller.post(coat.ad())
      :delete(number) => seller.delete_any(number)
    }
  }

  early = seller.shortlist(second.ad())
  _ = seller.post(first.ad())
  var in_turn = copy seller
  expect seller.finish(second.ad(), early) == in_turn.post(second.ad())
}

test "an ad repeats the next closest, if the closest is listed again while it's being compared" {
  var seller = Seller()
  (girls, boys) = (sample("Girls winter coat", "", 100), sample("Boys winter coat", "", 80))
  for ad in [girls, boys] { _ = seller.post(ad) }
  for id in ["0", "1"] { seller.delete(id) }

  kids = sample("Kids winter coat", "", 105)
  early = seller.shortlist(kids)
  expect early.closest[0] == "0" and seller.post(girls).verdict() is :repost
  expect seller.finish(kids, early).verdict() is :repost
}

test "an ad is known by its prices' names, if it's deleted while another is being compared" {
  var seller = Seller()
  _ = seller.post(sample("Bike", "Only $120. Helmet $20", 120))
  _ = seller.post(sample("Hook", "For a helmet", 35))

  ad = each(sample("Helmet", "", 20), sample("Hook sale", "Helmet $20, pump $5", 25))
  early = seller.shortlist(ad)
  seller.delete("0")
  expect seller.finish(ad, early).items[0].source == :repeat(ItemId { ad: "0", index: 0 })
}

test "the shortlist has a counted bundle's copy, in case that's deleted meanwhile" {
  var seller = Seller()
  bundle = Offered.priced(:helmet, :bike_with_helmet).ad()
  _ = seller.post(bundle)
  seller.count(seller.post(Offered.priced(:helmet, :bike).ad()).id, 1)
  _ = seller.post(bundle)
  seller.expect_shortlist_to_suffice(
    Offered.single(:bike_with_helmet, false).ad(),
    HistoryStep.delete(0),
  )
}

// Builds up a history of overlapping ads and bundles, for a shortlist to choose from.
type HistoryStep = post(Offered) | delete(u8)

fn Seller.take_part_in(edit self, event: HistoryStep) {
  match event {
    :post(offered) => _ = @post(offered.ad())
    :delete(number) => @delete_any(number)
  }
}

fn Seller.expect_shortlist_to_suffice(self, ad: Ad, meanwhile: HistoryStep?) {
  var quick = copy self
  short = quick.shortlist(ad)
  if meanwhile is some(event) { quick.take_part_in(event) }
  var slow = copy quick
  expect quick.finish(ad, short) == slow.finish(ad, everything)
}

test "the shortlist gives the verdict that comparing every ad would" (
  events: List<HistoryStep>,
  offered: Offered,
  meanwhile: HistoryStep?,
) {
  var seller = Seller()
  for event in events.first_items(20) { seller.take_part_in(event) }
  seller.expect_shortlist_to_suffice(offered.ad(), meanwhile)
}

test "the shortlist gives that verdict too if an ad ends meanwhile, by time or by a ruling" (
  coats: [Coat; 3],
  coat: Coat,
) {
  var seller = Seller()
  for earlier in coats {
    _ = seller.post(earlier.ad())
    seller.now = seller.now + 24h
  }

  for id in seller.listed() { seller.delete(id) }

  // Either the first ad is about to end, or it has, and the second is ruled to be the same.
  is_ruled = each(false, true) and coats[0] != coats[1]
  seller.now = Moment.epoch() + term - if is_ruled { 0ms } else { 1ms }
  short = seller.shortlist(coat.ad())
  if is_ruled { seller.rule_same(1, 0) } else { seller.now = seller.now + 1ms }

  var slow = copy seller
  expect seller.finish(coat.ad(), short) == slow.finish(coat.ad(), everything)
}

// Returns the ledger with a count of its ad at `at`, or none if that's refused.
fn Seller.if_counted(self, at: Size, count: ItemCount) -> Ledger? {
  var ledger = @ledger()
  _ = ledger.rule(ledger.count_ruling(at, count, "mo", @now), is_priced: false) catch _ {
    return none
  }

  ledger
}

test "the shortlist gives that verdict too for an ad that's sent in one change with a ruling" (
  events: List<HistoryStep>,
  offered: Offered,
  meanwhile: List<HistoryStep>,
  ruled: u8,
) {
  var seller = Seller()
  for event in events.first_items(12) + [:post(offered)] { seller.take_part_in(event) }
  (at, count) = (Int(ruled) % seller.sent, each(1, 2))
  expected = seller.if_counted(at, count) else return
  early = shortlist_after(expected, seller.state, seller.account, offered.ad(), seller.now)
  for event in meanwhile.first_items(2) { seller.take_part_in(event) }

  ledger = seller.if_counted(at, count) else return
  short = early.across_ruling(seller.ledger(), ledger)
  seller.store(ledger)
  var slow = copy seller
  expect seller.finish(offered.ad(), short) == slow.finish(offered.ad(), everything)
}

test "an ad that's sent with a ruling is sent back only if too many others arrived" {
  var seller = Seller()
  for _ in 0..40 { _ = seller.post(bike()) }
  expected = seller.if_counted(0, 1) else panic("refused")
  early = shortlist_after(expected, seller.state, seller.account, reworded_bike(), seller.now)
  count = each(30, 31)
  for _ in 0..count { _ = seller.post(bike()) }

  ledger = seller.if_counted(0, 1) else panic("refused")
  short = early.across_ruling(seller.ledger(), ledger)
  seller.store(ledger)
  if count == 30 {
    expect seller.finish(reworded_bike(), short).verdict() is :edit_
  } else {
    expect seller.finish(reworded_bike(), short) fails error.Error { code: "busy", .. }
  }
}

test "the shortlist keeps each ad that a bundle's verdict turns on" {
  case: (List<Offered>, Offered, Offered?) = each(
    // The oak table took the helmet's slot.
    (
      [:priced(:bike, :bike_with_helmet), :priced(:helmet, :bike)],
      :priced(:oak_table, :bike_with_helmet),
      none,
    ),
    // The helmet was charged a second slot.
    (
      [:joined(:helmet, :oak_chairs), :priced(:oak_table, :helmet)],
      :priced(:helmet, :bike_with_helmet),
      :priced(:bike, :bike_with_helmet),
    ),
    // One of the two items was missed.
    (
      [:priced(:red_bike, :bike), :priced(:oak_table, :helmet), :joined(:bike, :bike_with_helmet)],
      :joined(:bike_with_helmet, :bike),
      :priced(:bike, :bike_with_helmet),
    ),
  )
  (earlier, offered, meanwhile) = case
  var seller = Seller()
  for each_ad in earlier { _ = seller.post(each_ad.ad()) }
  seller.expect_shortlist_to_suffice(offered.ad(), meanwhile.map(other => HistoryStep.post(other)))
}

test "an ad is sent back if too many others arrived while it was compared" {
  var seller = Seller()
  (short, count) = (seller.shortlist(reworded_bike()), each(30, 31))
  for _ in 0..count { _ = seller.post(bike()) }
  if count == 30 {
    expect seller.finish(reworded_bike(), short).verdict() is :edit_
  } else {
    expect seller.finish(reworded_bike(), short) fails error.Error { code: "busy", .. }
  }
}

test "an ad that went uncompared, since its seller had sent too many, isn't taken for new" {
  var seller = Seller()
  _ = seller.post(sample("Kayak"))
  end = Moment.epoch() + term
  for number in 1..max_submissions {
    short = shortlist(seller.state, seller.account, bike(), end - 1h)
    _ = submit(edit seller.state, seller.account, "{number}", bike(), short, end - 1h)
  }

  // The kayak stops counting between the shortlist and the change.
  ad = reworded_bike()
  early = shortlist(seller.state, seller.account, ad, end - 1ms)
  expect submit(edit seller.state, seller.account, "late", ad, early, end) fails error.Error {
    code: "busy",
    ..,
  }
}

test "an ad repeats the next closest, if the closest ends while it's being compared" {
  var seller = Seller()
  _ = seller.post(sample("Girls winter coat", "", 100))
  seller.now = seller.now + 24h
  _ = seller.post(sample("Boys winter coat", "", 80))
  seller.delete("1")

  seller.now = Moment.epoch() + term - 1ms
  again = sample("Girls winter coat", "Warm", 100)
  early = seller.shortlist(again)
  seller.now = seller.now + 1ms
  expect seller.finish(again, early).verdict() is :repost
}

type Gear = kayak | dartboard | tent

// What a seller might try, to get an item to the top twice in a week.
type WeekStep =
  | post(Gear, is_reworded: Bool)
  | bundle(without: Gear, is_reworded: Bool)
  | delete
  | move

type Days = Int where 0 <= it <= 9

// When an item was last on top and when its slot ends, whichever ads it has been in.
data History { top_at: Moment, ends_at: Moment }

fn ad_for(gear: [Gear], is_reworded: Bool) -> Ad {
  if gear is [one] {
    return sample(one.name, if is_reworded { "Collect" } else { "" })
  }

  lines = gear.map(each => "{each.name} $100")
  sample("Moving", (if is_reworded { lines.reversed() } else { lines }).join("\n"))
}

test "an item is on top once a week and no more, whichever ad it's in" (
  steps: List<(Days, WeekStep)>,
) {
  var seller = Seller(), histories = Map<Gear, History>(), offered = Map<Text, List<Gear>>()

  // The steps begin near the end of each item's slot.
  first: List<(Days, WeekStep)> = [(0, :post(:tent, false)), (2, :bundle(:tent, false)), (9, :move)]
  for (days, action) in first + [(9, WeekStep.move), (7, WeekStep.move)] + steps.first_items(20) {
    seller.now = seller.now + 24h * days
    now = seller.now
    listed = seller.listed().filter(id => offered[id].all(each => now < histories[each].ends_at))
    (gear, is_reworded): (List<Gear>, Bool) = match action {
      :post(one, is_reworded) => ([one], is_reworded)
      :bundle(without, is_reworded) => (Gear.all.filter(each => each != without), is_reworded)
      :delete => {
        seller.delete(listed.last() else continue)
        continue
      }
      :move => {
        for id in listed {
          if offered[id].any(each => now < histories[each].top_at + 24h * 7) {
            expect seller.move(id) fails :too_soon
            continue
          }

          seller.move(id)
          for each in offered[id] { histories[each].top_at = now }
        }

        continue
      }
    }

    entry = seller.post(ad_for(gear, is_reworded))
    offered[entry.id] = gear
    ended = gear.filter(each => now >= (histories.get(each)?.ends_at else now))
    expect entry.slots() == ended.size
    for each in ended {
      last = histories.get(each)?.top_at else now
      histories[each] = History {
        top_at: if now < last + 24h * 7 { last } else { now },
        ends_at: now + term,
      }
    }

    (ledger, tops) = (seller.ledger(), gear.map(each => histories[each].top_at))
    expect ledger.top_at(entry) == tops.min() and ledger.next_move_at(entry) - 24h * 7 == tops.max()
  }
}

fn day(number: Int) -> Moment { Moment.epoch() + 24h * number }

// Returns the top_at and next_move_at of an ad that's posted on day 31, if the listed ones all
// moved on day 28.
fn Seller.times_after_end(edit self, ad: Ad) -> (Moment, Moment) {
  @now = day(28)
  for id in @listed() { @move(id) }
  @now = day(31)
  entry = @post(ad)
  ledger = @ledger()
  (ledger.top_at(entry), ledger.next_move_at(entry))
}

test "an ended bundle's week is kept however it's posted again" {
  var seller = Seller()
  _ = seller.post(sample("Kayak"))
  seller.now = day(each(0, 10))
  _ = seller.post(sample("Tent"))
  bundle = each(sample("Kayak and tent"), sample("Camping gear", "Kayak $100, tent $100"))
  _ = seller.post(bundle)
  again =
    each(bundle, Ad { ..bundle, description: bundle.description.replace("$", "") + " Collect." })
  expect seller.times_after_end(again) == (day(28), day(35))
}

test "a new item doesn't take the week that another in its bundle has kept" {
  var seller = Seller()
  for gear in [[Gear.kayak, Gear.dartboard][..], [Gear.kayak][..]] {
    _ = seller.post(ad_for(gear, false))
  }

  expect seller.times_after_end(ad_for([:kayak], false)) == (day(28), day(35))
  bundle = seller.post(ad_for([:kayak, :tent], false))
  expect seller.ledger().next_move_at(bundle) == day(38)
}

test "rulings of same and of a count decide whose week an ad keeps" {
  var seller = Seller()
  for ad in [sample("Kayak"), sample("Canoe for two")] { _ = seller.post(ad) }
  seller.rule_same(1, 0)
  seller.count("1", each(1, 3))
  expect seller.times_after_end(sample(each("Kayak", "Canoe for two"))) == (day(28), day(35))
}

test "an ad keeps the next closest one's week, if the closest's ends while it's being compared" {
  var seller = Seller()
  for ad in [sample("Girls winter coat", "", 100), sample("Boys winter coat", "", 80)] {
    _ = seller.post(ad)
  }

  for number in 0..2 {
    seller.now = day(27 + number)
    seller.move("{number}")
    seller.delete("{number}")
  }

  seller.now = day(34) - 1ms
  again = sample("Girls winter coat", "Warm", 100)
  early = seller.shortlist(again)
  seller.now = day(34)
  entry = seller.finish(again, early)
  expect seller.ledger().top_at(entry) == day(28)
}

// Pieces that the readers of prices and words treat specially, to be joined in any order.
const pieces: List<Text> = (
  "desk|Lamp|also|paid|for|per|a|week|/|$|£|eur|0|40|1,200|9999999999999999"
    + "| | | |\n|.|, |(|)|:|é|ß|ﬃ|山|\u{200b}"
).split('|').map(piece => Text(piece))

type Pieces = List<u8> where it.size <= 30

fn text_of(numbers: [u8]) -> Text {
  numbers.map(number => pieces[Int(number) % pieces.size]).join("")
}

type Disguise = capitals | spaced_out | run_together | dotted

fn Disguise.on(self, text: Str) -> Text {
  match self {
    :capitals => unicode.upper(text)
    :spaced_out => text.char_list().map(c => "{c}").join(" ")
    :run_together => text.replace(" ", "").replace("\n", "").replace(",", "")
    :dotted => text.replace(" ", ".\n")
  }
}

test "whatever an ad says, other capitals, spacing or punctuation get it no slot" (
  ads: List<(Pieces, Pieces)>,
  disguise: Disguise,
  is_deleted: Bool,
  is_free: Bool,
  has_price_list: Bool,
) {
  var seller = Seller()
  price_list = if has_price_list { "\nRug 1 eur, vase 2 eur, pan 3 eur, mug 4 eur" } else { "" }
  for (title, description) in ads.first_items(5) {
    ad = sample(
      "x {text_of(title.first_items(3))}",
      text_of(description) + price_list,
      if is_free { 0 } else { 40 },
    )
    first = seller.post(ad)
    if is_deleted and not first.is_held_back { seller.delete(first.id) }
    again = seller.post(Ad {
      ..ad,
      title: disguise.on(ad.title),
      description: disguise.on(ad.description),
    })

    if first.is_held_back {
      expect again.thing_count() >= first.thing_count()
    } else {
      expect again.slots() == 0 and again.things() == first.things()
    }
  }
}

table Piece | pounds: Int | about: Str {
  desk      | 40          | "Solid oak, with three drawers"
  lamp      | 10          | "Brass, with a green shade"
  bookcase  | 25          | "Five adjustable shelves. Slightly scratched"
}

table Stop    | mark: Str {
  period      | "."
  exclamation | "!"
  semicolon   | ";"
}

data Mention { piece: Piece, is_described: Bool }
data Notice { mentions: [Mention; 3], has_greeting: Bool, stop: Stop }

// `between` goes between its items. If it has only one, it's an ad for that alone.
fn Notice.ad(self, between: Str) -> Ad {
  var seen = List<Piece>(), items = List<Text>()
  if @has_greeting { items.push("Emigrating next month{@stop.mark}") }
  for Mention { piece, is_described } in @mentions {
    if seen.has(piece) { continue }
    seen.push(piece)
    about = if is_described { " {piece.about}{@stop.mark}" } else { "" }
    items.push("{piece.name} £{piece.pounds}{@stop.mark}{about}")
  }

  if seen is [one] { return sample(one.name, one.about, one.pounds) }
  sample("Furniture", items.join(between), 50)
}

test "a bundle in one paragraph gets the answers that it gets with each item on a line" (
  notices: List<Notice>,
) {
  var in_paragraphs = Seller(), in_lines = Seller()
  for notice in notices.first_items(6) {
    expect in_paragraphs.post(notice.ad(" ")) == in_lines.post(notice.ad("\n"))
  }
}

fn Seller.count(edit self, id: Str, count: ItemCount) {
  @store(@if_counted(@ledger().position(id), count) else panic("refused"))
}

type Model = focus | astra | civic
type Repairs = unpriced | priced | with_battery | only_tyres

// The titles tell any two models apart, though their ads are nearly the same.
data Car { model: Model, repairs: Repairs, has_keys: Bool }

fn Car.ad(self) -> Ad {
  repairs = match @repairs {
    :unpriced => "New clutch, new tyres."
    :priced => "New clutch $450, new tyres $200."
    :with_battery => "New clutch $450, new tyres $200, new battery $90."
    :only_tyres => "New tyres $200."
  }

  keys = if @has_keys { " Two keys." } else { "" }
  sample("Silver hatchback {@model.name}", "{repairs} Drives well, long MOT.{keys}", 450)
}

test "an ad that's counted as one item, or its edit, stays up whatever other model is posted" (
  first: Car,
  edits: List<(Repairs, Bool)>,
  counted: u8,
  others: List<Car>,
) {
  var seller = Seller()
  _ = seller.post(first.ad())
  for (repairs, has_keys) in edits.first_items(3) {
    _ = seller.post(Car { ..first, repairs, has_keys }.ad())
  }

  (version, last) = (Int(counted) % seller.sent, "{seller.sent - 1}")
  seller.count("{version}", 1)

  // The listed ad needs a count of its own if it offers anything else.
  entries = seller.ledger().entries
  if entries[seller.sent - 1].things() != entries[version].things() { seller.count(last, 1) }

  for other in others.first_items(4).filter(car => car.model != first.model) {
    _ = seller.post(other.ad())
    expect seller.listed().has(last)
  }
}

test "a counted car stays up, if another would repeat a counted version's spare slot twice" {
  var seller = Seller()
  astra = Car { model: :astra, repairs: :priced, has_keys: false }
  for repairs in [Repairs.priced, :unpriced, :with_battery, :only_tyres] {
    _ = seller.post(Car { ..astra, repairs, has_keys: repairs is :unpriced }.ad())
  }

  seller.count("0", 1)
  _ = seller.post(Car { ..astra, model: :civic, repairs: :unpriced }.ad())
  _ = seller.post(Car { ..astra, model: :focus }.ad())
  expect seller.listed().has("3")
}

test "the shortlist gives the right verdict if a counted ad comes or goes meanwhile" (
  events: List<HistoryStep>,
  counted: Offered,
  offered: Offered,
  meanwhile: HistoryStep?,
) {
  var seller = Seller()
  for event in events.first_items(8) { seller.take_part_in(event) }
  seller.count(seller.post(counted.ad()).id, 1)
  for event in events.last_items(2) { seller.take_part_in(event) }
  seller.expect_shortlist_to_suffice(offered.ad(), meanwhile)
}

test "an ad that's counted as one item is protected only while it's listed, and by other titles" {
  var seller = Seller()
  focus = Car { model: :focus, repairs: :priced, has_keys: false }
  seller.count(seller.post(focus.ad()).id, 1)
  if each(true, false) {
    seller.delete("0")
    expect seller.post(Car { ..focus, model: :astra }.ad()).verdict() is :repost
  } else {
    expect seller.post(sample("Cars", "{focus.ad().title} $450, van $900")).slots() == 1
  }
}

test "a counted item isn't taken down by way of its line in a bundle" {
  var seller = Seller()
  _ = seller.post(sample("Bike and helmet", "Bike $120, helmet $20", 140))
  seller.count(seller.post(sample("Trek bike", "", 120)).id, 1)
  expect seller.post(sample("Kids bike")).verdict() is :new and seller.listed() == ["1", "2"]
}

type Ware = kayak | dartboard | tent | guitar
type Count = Int where 2 <= it <= 4

// What may change which item has which of a counted bundle's slots.
type SharingStep =
  | post_alone(Ware, is_reworded: Bool)
  | reword_bundle(is_reversed: Bool)
  | leave_out(Ware)
  | count(Count)

fn price_list(wares: [Ware], ending: Str) -> Ad {
  sample("Moving", wares.map(ware => "{ware.name} $100. ").join("") + ending)
}

test "items that are posted alone each have a counted ad's slot, as far as the count goes" (
  moves: List<SharingStep>,
) {
  // It takes a moderator to get four items on one list.
  var seller = Seller(), count = 4, alone = Set<Ware>(), listed = Map<Ware, Text>()
  seller.count(seller.post(price_list(Ware.all, "")).id, 1)
  first = seller.post(price_list(Ware.all, "")).id
  seller.count(first, 4)

  for number, move in [SharingStep.count(each(2, 3))] + moves.first_items(12) {
    match move {
      :post_alone(ware, is_reworded) => {
        alone.add(ware)
        listed[ware] = seller.post(ad_alone(ware, is_reworded)).id
      }
      :reword_bundle(is_reversed) => {
        wares: [Ware] = if is_reversed { Ware.all.reversed() } else { Ware.all }
        expect seller.post(price_list(wares, "No. {number}")).thing_count() == count
        listed.clear()
      }
      :leave_out(ware) => {
        _ = seller.post(price_list(Ware.all.filter(other => other != ware), "No. {number}"))
        listed.clear()
      }
      :count(ruled) => {
        seller.count(first, ruled)
        count = ruled
      }
    }

    expect seller.slots_used() == count
    if alone.size > count { return }
    expect listed.values().all(id => seller.listed().has(id))
  }
}

fn ad_alone(ware: Ware, is_reworded: Bool) -> Ad {
  sample(ware.name, if is_reworded { "Collect" } else { "" })
}

test "a counted bundle is posted whole for nothing, after an edit that was left one thing" {
  var seller = Seller()
  first = seller.post(price_list([:kayak, :dartboard, :tent], "")).id
  seller.count(first, 2)
  _ = seller.post(ad_alone(:dartboard, false))
  expect seller.post(price_list([:kayak, :tent], "")).thing_count() == 1
  expect seller.post(price_list([:tent, :dartboard, :kayak], "")).slots() == 0
}

test "two items have a slot each, whichever version of their bundle is counted as two" {
  wares = [Ware.kayak, Ware.dartboard, Ware.tent]
  var seller = Seller()
  _ = seller.post(price_list(wares, ""))
  turn = each(0..3)
  _ = seller.post(price_list(wares[turn..] + wares[..turn], "Collect"))

  (first, step) = (each(0..3), each(1, 2))
  (ruled, posted_first) = (each("0", "1"), each(0..=2))
  for at in 0..=2 {
    if at == posted_first { seller.count(ruled, 2) }
    if at < 2 {
      _ = seller.post(ad_alone(wares[(first + at * step) % 3], false))
    }
  }

  expect seller.listed() == ["2", "3"]
  expect seller.ledger().entries.sum(entry => entry.slots()) == 2
}

test "a counted bundle's real items each have a slot, whichever of its prices they're posted with" (
  item_of: [u8; 4],
  postings: List<(u8, Bool)>,
) {
  count = each(2, 3)
  var seller = with_counted_bundle(count), listed = Map<Int, Text>()
  for (drawn, is_reversed) in postings.first_items(6) {
    item = Int(drawn) % count
    var wares = Ware.all.filter(ware => Int(item_of[Int(ware)]) % count == item)
    title = wares.first()?.name else continue
    if is_reversed { wares.reverse() }
    id = seller.post(Ad { ..price_list(wares, ""), title }).id
    listed[item] = id
    for is_counted in [false, true] {
      if is_counted { seller.count(id, 1) }
      expect seller.listed() == listed.values().sorted()
      expect seller.slots_used() == count
    }
  }
}

// An ad that prices each of the wares, and has the first as its title.
fn headed_list(wares: [Ware]) -> Ad { Ad { ..price_list(wares, ""), title: wares[0].name } }

// Returns a seller whose ad "1" prices all four wares, and has this count.
fn with_counted_bundle(count: Count) -> Seller {
  var seller = Seller()
  seller.count(seller.post(price_list(Ware.all, "")).id, count)
  _ = seller.post(price_list(Ware.all, ""))
  seller
}

// Does nothing if the ruling is refused.
fn Seller.rule_different(edit self, a: Size, b: Size) {
  @change((ledger, now) => {
    _ = ledger.rule(ledger.pair_ruling(a, b, none, "mo", now), is_priced: true)
  }) catch _ {}
}

test "a counted item isn't taken down by way of a whole ad that had its slot for another" {
  var seller = with_counted_bundle(2)
  _ = seller.post(headed_list([:kayak, :tent]))
  pair = seller.post(headed_list([:dartboard, :guitar])).id
  guitar = seller.post(headed_list([:guitar])).id
  seller.count(pair, 1)
  _ = seller.post(headed_list([:dartboard, :tent, :kayak]))
  expect seller.listed().has(guitar)
}

test "a counted item isn't taken down by one that's ruled out of its bundle's other slot" {
  var seller = Seller()
  _ = seller.post(headed_list([:tent]))
  seller.now = seller.now + term * 2
  seller.count(seller.post(price_list([:kayak, :dartboard, :tent], "")).id, 2)
  seller.count(seller.post(headed_list([:kayak])).id, 1)
  _ = seller.post(headed_list([:dartboard, :guitar]))
  seller.rule_different(3, 0)
  expect seller.post(headed_list([:tent])).verdict() is :new and seller.listed().has("2")
}

// What may lead another ad to the slot of one that's counted as one item.
type ProtectionStep =
  | post(Ware, others: List<Ware>)
  | count(ad: u8, count: Count?)
  | different(u8, u8)

test "whatever has been ruled, no ad takes down a counted one that the titles tell from it" (
  deeds: [ProtectionStep; 12],
) {
  var seller = with_counted_bundle(each(2, 3))
  for deed in deeds {
    match deed {
      :post(ware, others) => {
        ad = headed_list(Set.of([ware] + others.first_items(2)).keys())
        counted = seller.ledger().counted_as_one(seller.now)
        protected = counted.map(entry => entry.id).filter(id => {
          matching.are_told_apart(ad, seller.account.wording(seller.state, id).ad)
        })

        is_copy = seller.post(ad).copy_of is not none
        expect is_copy or protected.all(id => seller.listed().has(id))
      }
      :count(ad, count) =>
        seller.store(seller.if_counted(Int(ad) % seller.sent, count else 1) else continue)
      :different(a, b) => seller.rule_different(Int(a) % seller.sent, Int(b) % seller.sent)
    }
  }
}
