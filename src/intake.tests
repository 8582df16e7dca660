// Takes real wordings through to a saved ledger. The tests of this module's parts use these helpers
// too.
import server/saved_state
import ./access
import ./ad { Category }
import ./entry { term }
import ./ledger { ItemCount, Objection, Refusal }
import ./samples { sample }

fn day(number: Int) -> Moment { Moment.epoch() + 24h * number }

fn submit(
  edit state: State,
  account: Account,
  id: Str,
  ad: Ad,
  short: Shortlist,
  now: Moment,
) -> Ledger {
  admission = decide(state, account, id, ad, short, now)
  save(edit state, account, id, admission, now)
  admission.ledger
}

// One seller's ads, and a clock that stands still unless a test moves it.
type Seller {
  state: State = State {},
  account: Account,
  now: Moment = Moment.epoch(),
  sent: Int = 0,
}

fn Seller.new() -> Seller {
  Seller { account: access.writer_account(saved_state.fake_tx("ann", Moment.epoch())) }
}

fn Seller.ledger(self) -> Ledger { @account.ledger(@state) }

fn Seller.store(edit self, ledger: Ledger) { board.save(edit @state, @account, ledger, @now) }

// Saves nothing if the edit fails.
fn Seller.change(edit self, make_edit: fn(edit Ledger, Moment) fails Refusal | Objection) {
  var ledger = @ledger()
  make_edit(edit ledger, @now)
  @store(ledger)
}

fn Seller.listed(self) -> List<Text> { @state.listings.all().keys().sorted() }

fn Seller.slots_used(self) -> Int {
  ledger = @ledger()
  Category.all.sum(category => ledger.slots_used(category, @now))
}

fn Seller.shortlist(self, ad: Ad) -> Shortlist { shortlist(@state, @account, ad, @now) }

// Each ad goes in the first category where it isn't held back, if there is one.
fn Seller.finish(edit self, ad: Ad, short: Shortlist) -> Entry {
  id = "{@sent}"
  @sent += 1
  category = Category.all.first_where(category => {
    tried = decide(@state, @account, id, Ad { ..ad, category }, short, @now).ledger
    not tried.entries[tried.position(id)].is_held_back
  }) else ad.category

  ledger = submit(edit @state, @account, id, Ad { ..ad, category }, short, @now)
  ledger.entries[ledger.position(id)]
}

fn Seller.post(edit self, ad: Ad) -> Entry { @finish(ad, @shortlist(ad)) }

fn Seller.delete(edit self, id: Str) {
  @change((ledger, now) => ledger.remove(ledger.position(id), now))
}

// Deletes one of the listed ads, if there are any.
fn Seller.delete_any(edit self, drawn: u8) {
  listed = @listed()
  if not listed.is_empty() { @delete(listed[Int(drawn) % listed.size]) }
}

fn Seller.move(edit self, id: Str) {
  @change((ledger, now) => ledger.move_to_top(ledger.position(id), now))
}

fn Seller.rule_same(edit self, a: Size, b: Size) {
  @change((ledger, now) => {
    _ = ledger.rule(ledger.pair_ruling(a, b, (0, 0), "mo", now), is_priced: false)
  })
}

// Does nothing if the ruling is refused.
fn Seller.rule_different(edit self, a: Size, b: Size) {
  @change((ledger, now) => {
    _ = ledger.rule(ledger.pair_ruling(a, b, none, "mo", now), is_priced: true)
  }) catch _ {}
}

// Returns the ledger with a count of its ad at `at`, or none if that's refused.
fn Seller.if_counted(self, at: Size, count: ItemCount) -> Ledger? {
  var ledger = @ledger()
  _ = ledger.rule(ledger.count_ruling(at, count, "mo", @now), is_priced: false) catch _ {
    return none
  }

  ledger
}

fn Seller.count(edit self, id: Str, count: ItemCount) {
  @store(@if_counted(@ledger().position(id), count) else panic("refused"))
}

// Any two of these ads share enough wording to match, so only their titles can tell them apart.
type Wearer = girls | boys | mens
type Color = red | blue
data Coat { wearer: Wearer, color: Color?, lining: Color? }

fn Coat.ad(self) -> Ad {
  title = "{@wearer.name} waterproof winter coat {@color?.name else ""}"
  sample(title, "Collection only. {@lining?.name else ""}")
}

fn Coat.has_title_word_not_in(self, other: Coat) -> Bool {
  @wearer != other.wearer or (@color is not none and not [other.color, other.lining].has(@color))
}

// Builds up a list of look-alikes, for the tests of titles.
type CoatStep = post(Coat) | delete(slot: u8)

type Ware = kayak | dartboard | tent | guitar
type Count = Int where 2 <= it <= 4

fn price_list(wares: [Ware], ending: Str) -> Ad {
  sample("Moving", wares.map(ware => "{ware.name} $100. ").join("") + ending)
}

fn ad_alone(ware: Ware, is_reworded: Bool) -> Ad {
  sample(ware.name, if is_reworded { "Collect" } else { "" })
}

// Returns a seller whose ad "1" prices all four wares, and has this count.
fn with_counted_bundle(count: Count) -> Seller {
  var seller = Seller()
  seller.count(seller.post(price_list(Ware.all, "")).id, count)
  _ = seller.post(price_list(Ware.all, ""))
  seller
}

// What may change which item has which of a counted bundle's slots.
type SharingStep =
  | post_alone(Ware, is_reworded: Bool)
  | reword_bundle(is_reversed: Bool)
  | leave_out(Ware)
  | count(Count)

type Gear = kayak | dartboard | tent

// What a seller might try, to get an item to the top twice in a week.
type WeekStep =
  | post(Gear, is_reworded: Bool)
  | bundle(without: Gear, is_reworded: Bool)
  | delete
  | move

type Days = Int where 0 <= it <= 9

// When an item was last on top and when its slot ends, whichever ads it has been in.
data History { top_at: Moment, ends_at: Moment }

fn ad_for(gear: [Gear], is_reworded: Bool) -> Ad {
  if gear is [one] {
    return sample(one.name, if is_reworded { "Collect" } else { "" })
  }

  lines = gear.map(each => "{each.name} $100")
  sample("Moving", (if is_reworded { lines.reversed() } else { lines }).join("\n"))
}

// Returns the top_at and next_move_at of an ad that's posted on day 31, if the listed ones all
// moved on day 28.
fn Seller.times_after_end(edit self, ad: Ad) -> (Moment, Moment) {
  @now = day(28)
  for id in @listed() { @move(id) }
  @now = day(31)
  entry = @post(ad)
  ledger = @ledger()
  (ledger.top_at(entry), ledger.next_move_at(entry))
}

test "an item is on top once a week and no more, whichever ad it's in" (
  steps: List<(Days, WeekStep)>,
) {
  var seller = Seller(), histories = Map<Gear, History>(), offered = Map<Text, List<Gear>>()

  // The steps begin near the end of each item's slot.
  first: List<(Days, WeekStep)> = [(0, :post(:tent, false)), (2, :bundle(:tent, false)), (9, :move)]
  for (days, action) in first + [(9, WeekStep.move), (7, WeekStep.move)] + steps.first_items(20) {
    seller.now = seller.now + 24h * days
    now = seller.now
    listed = seller.listed().filter(id => offered[id].all(each => now < histories[each].ends_at))
    (gear, is_reworded): (List<Gear>, Bool) = match action {
      :post(one, is_reworded) => ([one], is_reworded)
      :bundle(without, is_reworded) => (Gear.all.filter(each => each != without), is_reworded)
      :delete => {
        seller.delete(listed.last() else continue)
        continue
      }
      :move => {
        for id in listed {
          if offered[id].any(each => now < histories[each].top_at + 24h * 7) {
            expect seller.move(id) fails :too_soon
            continue
          }

          seller.move(id)
          for each in offered[id] { histories[each].top_at = now }
        }

        continue
      }
    }

    entry = seller.post(ad_for(gear, is_reworded))
    offered[entry.id] = gear
    ended = gear.filter(each => now >= (histories.get(each)?.ends_at else now))
    expect entry.slots() == ended.size
    for each in ended {
      last = histories.get(each)?.top_at else now
      histories[each] = History {
        top_at: if now < last + 24h * 7 { last } else { now },
        ends_at: now + term,
      }
    }

    (ledger, tops) = (seller.ledger(), gear.map(each => histories[each].top_at))
    expect ledger.top_at(entry) == tops.min() and ledger.next_move_at(entry) - 24h * 7 == tops.max()
  }
}

test "an ended bundle's week is kept however it's posted again" {
  var seller = Seller()
  _ = seller.post(sample("Kayak"))
  seller.now = day(each(0, 10))
  _ = seller.post(sample("Tent"))
  bundle = each(sample("Kayak and tent"), sample("Camping gear", "Kayak $100, tent $100"))
  _ = seller.post(bundle)
  again =
    each(bundle, Ad { ..bundle, description: bundle.description.replace("$", "") + " Collect." })
  expect seller.times_after_end(again) == (day(28), day(35))
}

test "a new item doesn't take the week that another in its bundle has kept" {
  var seller = Seller()
  for gear in [[Gear.kayak, Gear.dartboard][..], [Gear.kayak][..]] {
    _ = seller.post(ad_for(gear, false))
  }

  expect seller.times_after_end(ad_for([:kayak], false)) == (day(28), day(35))
  bundle = seller.post(ad_for([:kayak, :tent], false))
  expect seller.ledger().next_move_at(bundle) == day(38)
}

test "rulings of same and of a count decide whose week an ad keeps" {
  var seller = Seller()
  for ad in [sample("Kayak"), sample("Canoe for two")] { _ = seller.post(ad) }
  seller.rule_same(1, 0)
  seller.count("1", each(1, 3))
  expect seller.times_after_end(sample(each("Kayak", "Canoe for two"))) == (day(28), day(35))
}

test "items that are posted alone each have a counted ad's slot, as far as the count goes" (
  moves: List<SharingStep>,
) {
  // It takes a moderator to get four items on one list.
  var seller = Seller(), count = 4, alone = Set<Ware>(), listed = Map<Ware, Text>()
  seller.count(seller.post(price_list(Ware.all, "")).id, 1)
  first = seller.post(price_list(Ware.all, "")).id
  seller.count(first, 4)

  for number, move in [SharingStep.count(each(2, 3))] + moves.first_items(12) {
    match move {
      :post_alone(ware, is_reworded) => {
        alone.add(ware)
        listed[ware] = seller.post(ad_alone(ware, is_reworded)).id
      }
      :reword_bundle(is_reversed) => {
        wares: [Ware] = if is_reversed { Ware.all.reversed() } else { Ware.all }
        expect seller.post(price_list(wares, "No. {number}")).thing_count() == count
        listed.clear()
      }
      :leave_out(ware) => {
        _ = seller.post(price_list(Ware.all.filter(other => other != ware), "No. {number}"))
        listed.clear()
      }
      :count(ruled) => {
        seller.count(first, ruled)
        count = ruled
      }
    }

    expect seller.slots_used() == count
    if alone.size > count { return }
    expect listed.values().all(id => seller.listed().has(id))
  }
}

test "a counted bundle is posted whole for nothing, after an edit that was left one thing" {
  var seller = Seller()
  first = seller.post(price_list([:kayak, :dartboard, :tent], "")).id
  seller.count(first, 2)
  _ = seller.post(ad_alone(:dartboard, false))
  expect seller.post(price_list([:kayak, :tent], "")).thing_count() == 1
  expect seller.post(price_list([:tent, :dartboard, :kayak], "")).slots() == 0
}

test "two items have a slot each, whichever version of their bundle is counted as two" {
  wares = [Ware.kayak, Ware.dartboard, Ware.tent]
  var seller = Seller()
  _ = seller.post(price_list(wares, ""))
  turn = each(0..3)
  _ = seller.post(price_list(wares[turn..] + wares[..turn], "Collect"))

  (first, step) = (each(0..3), each(1, 2))
  (ruled, posted_first) = (each("0", "1"), each(0..=2))
  for at in 0..=2 {
    if at == posted_first { seller.count(ruled, 2) }
    if at < 2 {
      _ = seller.post(ad_alone(wares[(first + at * step) % 3], false))
    }
  }

  expect seller.listed() == ["2", "3"]
  expect seller.ledger().entries.sum(entry => entry.slots()) == 2
}

test "a counted bundle's real items each have a slot, whichever of its prices they're posted with" (
  item_of: [u8; 4],
  postings: List<(u8, Bool)>,
) {
  count = each(2, 3)
  var seller = with_counted_bundle(count), listed = Map<Int, Text>()
  for (drawn, is_reversed) in postings.first_items(6) {
    item = Int(drawn) % count
    var wares = Ware.all.filter(ware => Int(item_of[Int(ware)]) % count == item)
    title = wares.first()?.name else continue
    if is_reversed { wares.reverse() }
    id = seller.post(Ad { ..price_list(wares, ""), title }).id
    listed[item] = id
    for is_counted in [false, true] {
      if is_counted { seller.count(id, 1) }
      expect seller.listed() == listed.values().sorted()
      expect seller.slots_used() == count
    }
  }
}
