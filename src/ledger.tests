// The tests of this module's parts use these helpers too.
type Few = Int where 0 <= it < 6
type Three = Int where 1 <= it <= 3

fn day(number: Int) -> Moment { Moment.epoch() + 24h * number }

fn item(ad: Str, index: Size = 0) -> ItemId? { ItemId { ad, index } }

// Submits an ad whose fingerprint is the first word of its id, so "a 2" is a copy of "a".
fn Ledger.post(
  edit self,
  id: Str,
  category: Category,
  at: Moment,
  repeats: [ItemId?] = [none],
) -> Entry {
  @submit(Arrival { id, category, fingerprint: id.cut(' ').0, at, repeats })
}

// Submits an ad that's taken to repeat the whole of an earlier one.
fn Ledger.reword(
  edit self,
  id: Str,
  earlier: Str,
  at: Moment,
  category: Category = :sports,
) -> Entry {
  @post(id, category, at, List.filled_by(@entry(earlier).items.size, index => item(earlier, index)))
}

fn Ledger.correct(edit self, id: Str, category: Category, at: Moment) {
  @recategorize(@position(id), category, at)
}

fn Ledger.rule_pair(edit self, a: Str, b: Str, items: (Size, Size)?, at: Moment) -> Int {
  @rule(@pair_ruling(@position(a), @position(b), items, "mo", at), is_priced: true)
}

fn Ledger.same(edit self, a: Str, b: Str, at: Moment) -> Int { @rule_pair(a, b, (0, 0), at) }

fn Ledger.different(edit self, a: Str, b: Str, at: Moment) -> Int { @rule_pair(a, b, none, at) }

fn Ledger.has_items(edit self, id: Str, count: ItemCount, at: Moment) -> Int {
  @rule(@count_ruling(@position(id), count, "mo", at), is_priced: true)
}

fn Ledger.entry(self, id: Str) -> Entry { @entries[@position(id)] }

fn Ledger.listed(self, now: Moment) -> List<Text> {
  @entries.filter(entry => @status(entry, now) is :listed).map(entry => entry.id)
}

// Returns each category that has slots in use, as in "garden 1, sports 2".
fn Ledger.in_use(self, now: Moment) -> Text {
  used = Category.all.filter(category => @slots_used(category, now) > 0)
  used.map(category => "{category.name} {@slots_used(category, now)}").join(", ")
}

// Returns the position of one of the last few ads.
fn Ledger.recent(self, back: Few) -> Size? {
  if @entries.is_empty() { none } else { @entries.size - 1 - back % @entries.size }
}

fn Ledger.proposal(self, like: Few?) -> ItemId? { item(@entries[try @recent(try like)].id) }

// `sources` has the earlier ad that each one is taken to repeat. The ads come two days apart, each
// in a category of its own so that none is over the limit.
fn ledger_of(sources: [Int?]) -> Ledger {
  var ledger = Ledger()
  for at, source in sources {
    _ = ledger.post("{at}", Category.all[at], day(2 * at), [
      source.map(ad => ItemId { ad: "{ad}", index: 0 }),
    ])
  }

  ledger
}

// A running ad, with its copies, that the ruling at this position is known not to bind.
data Unbound { ruling: Size, ad: Text }

fn Ledger.expect_no_harm(self, now: Moment, unbound: [Unbound] = []) {
  listed = @entries.filter(entry => @status(entry, now) is :listed)
  things = listed.flat_map(entry => entry.things())
  expect things.all(thing => things.count(other => other == thing) == 1)
  expect listed.all(a => listed.count(b => b.fingerprint == a.fingerprint) == 1)
  for category in [Category.sports, Category.garden] {
    // Each running thing has exactly one slot, and everything on the list has one.
    var running = List<Thing>()
    for entry in @entries.filter(each => not each.is_held_back) {
      for thing in entry.things() {
        if thing.category == category and now < thing.since + 24h * 30 {
          running.push_unique(thing)
        }
      }
    }

    expect running.size == @slots_used(category, now)
    expect listed.count(entry => entry.listed_under() == category) <= running.size
  }

  for at, ruling in @rulings {
    excused = unbound.filter(each => each.ruling == at).map(each => each.ad)
    if not ruling.is_overturned { @expect_to_hold(ruling, excused, now) }
  }
}

fn Ledger.running_copies(self, ad: Named, excused: [Text], now: Moment) -> List<Entry> {
  @entries.filter(each => {
    each.fingerprint == ad.fingerprint
      and each.is_running(now)
      and not excused.has(each.original_id())
  })
}

// Every running copy of the ruling's ads has to agree with it. A ruling of `same` may give way if
// one of its ads has been ruled on as part of another pair.
fn Ledger.expect_to_hold(self, ruling: Ruling, excused: [Text], now: Moment) {
  ours = @running_copies(ruling.ad, excused, now)
  match ruling.decision {
    :items(count) => expect ours.all(each => each.thing_count() == count)
    :different(other) => {
      expect ours.all(a => @running_copies(other, excused, now).all(b => not a.overlaps(b)))
    }
    :same(item, other, other_item) => {
      on_pairs = @rulings.count(each => {
        is_related = each.is_about(ruling.ad.fingerprint) or each.is_about(other.fingerprint)
        is_related and not each.is_overturned and each.decision is not :items(_)
      })

      if on_pairs > 1 { return }
      for theirs in @running_copies(other, excused, now) {
        expect ours.all(each => each.thing_at(item) == theirs.thing_at(other_item))
      }
    }
  }
}

test "each category has three slots, which last 30 days" {
  var ledger = Ledger()
  for number in 0..3 {
    expect not ledger.post("{number}", :sports, day(number)).is_held_back
  }

  expect ledger.post("fourth", :sports, day(30) - 1ms).is_held_back
  expect not ledger.post("elsewhere", :garden, day(30) - 1ms).is_held_back
  expect ledger.slot_ends(:sports, day(29)) == [day(30), day(31), day(32)]
  expect not ledger.post("later", :sports, day(30)).is_held_back
  expect ledger.slots_used(:sports, day(30)) == 3
}

test "setting the clock back frees no slot" {
  var ledger = Ledger()
  for number in 0..3 { _ = ledger.post("{number}", :sports, day(100)) }
  expect ledger.post("fourth", :sports, day(0)).is_held_back
}

test "an ad moves to the top once a week, until it ends" {
  var ledger = Ledger()
  _ = ledger.post("a", :sports, day(0))
  expect ledger.move_to_top(0, day(7) - 1ms) fails :too_soon
  ledger.move_to_top(0, day(7))
  expect ledger.top_at(ledger.entries[0]) == day(7)
  expect ledger.move_to_top(0, day(14) - 1ms) fails :too_soon
  expect ledger.move_to_top(0, day(30)) fails :not_listed
}

test "a removed ad keeps its slot, and can't be moved" {
  var ledger = Ledger()
  _ = ledger.post("a", :sports, day(0))
  ledger.remove(0, day(1))
  expect ledger.slots_used(:sports, day(1)) == 1
  expect ledger.move_to_top(0, day(8)) fails :not_listed
}

test "a copy of a listed ad is an edit, and a copy of a removed one is a repost" {
  var ledger = Ledger()
  expect ledger.post("a", :sports, day(0)).verdict() is :new
  expect ledger.post("a 2", :sports, day(1)).verdict() is :edit_
  expect ledger.status(ledger.entries[0], day(1)) is :replaced
  ledger.remove(1, day(1))
  expect ledger.status(ledger.entries[0], day(1)) is :replaced
  expect ledger.post("a 3", :sports, day(2)).verdict() is :repost
  expect ledger.slots_used(:sports, day(2)) == 1
}

test "a repost keeps the original's place, waiting period, category and end" {
  var ledger = Ledger()
  for id in ["a", "b", "c"] { _ = ledger.post(id, :sports, day(0)) }
  ledger.move_to_top(0, day(8))
  ledger.remove(0, day(9))
  repost = ledger.post("a 2", :garden, day(10))
  expect ledger.status(repost, day(10)) is :listed and repost.listed_under() is :sports
  expect ledger.top_at(repost) == day(8) and repost.ends_at() == day(30)
  expect ledger.move_to_top(3, day(15) - 1ms) fails :too_soon
  ledger.move_to_top(3, day(15))
  expect ledger.slots_used(:sports, day(15)) == 3 and ledger.slots_used(:garden, day(15)) == 0
  expect ledger.post("a 3", :sports, day(30)).verdict() is :new
}

test "sending an ad that was over the limit again doesn't get it listed" {
  var ledger = Ledger()
  for id in ["a", "b", "c", "d"] { _ = ledger.post(id, :sports, day(0)) }
  expect ledger.post("d 2", :sports, day(1)).is_held_back
}

test "a chain of rewordings shares one slot, even when the category is full" {
  var ledger = Ledger()
  for id in ["a", "b", "c"] { _ = ledger.post(id, :sports, day(0)) }
  _ = ledger.post("d", :sports, day(1), [item("a")])
  last = ledger.post("e", :sports, day(2), [item("d")])
  expect ledger.status(last, day(2)) is :listed and ledger.next_move_at(last) == day(7)
  expect ledger.slots_used(:sports, day(2)) == 3
}

test "a copy repeats its twin, whatever was proposed" {
  var ledger = Ledger()
  for id in ["a", "b"] { _ = ledger.post(id, :sports, day(0)) }
  proposed: List<ItemId?> = each([none], [item("b")], [none, none])
  expect ledger.post("a 2", :sports, day(1), proposed).items.map(it => it.thing.first_item.ad)
    == ["a"]
}

test "a bundle takes a slot for each item that has none, or else isn't listed" {
  var ledger = Ledger()
  _ = ledger.post("a", :sports, day(0))
  expect ledger.post("big", :sports, day(1), [none, none, none]).is_held_back
  bundle = ledger.post("b", :sports, day(2), [none, item("a"), none])
  expect bundle.verdict() is :bundle and ledger.slots_used(:sports, day(2)) == 3
  expect ledger.status(ledger.entries[0], day(2)) is :replaced

  // The new items don't lift the old one or lengthen its life, and it doesn't shorten their wait.
  expect ledger.top_at(bundle) == day(0) and bundle.ends_at() == day(30)
  expect ledger.next_move_at(bundle) == day(9)
}

test "an item that leaves its bundle keeps the bundle's waiting period" {
  var ledger = Ledger()
  _ = ledger.post("a", :sports, day(0), [none, none])
  ledger.move_to_top(0, day(7))
  single = ledger.post("b", :sports, day(8), [item("a", 1)])
  expect ledger.next_move_at(single) == day(14) and ledger.slots_used(:sports, day(8)) == 2
}

data Posting { is_sports: Bool, like: [Few?; 3], size: Three, is_next_week: Bool }

test "nobody posts their way to more than three items on one list" (postings: List<Posting>) {
  var ledger = Ledger(), now = day(0)
  for number in 0..6 {
    _ = ledger.post("single{number}", if number < 3 { :sports } else { :garden }, now)
  }

  for number, posting in postings {
    if posting.is_next_week { now = now + 24h * 7 }
    proposed = posting.like[..posting.size].map(like => ledger.proposal(like))
    _ = ledger.post("{number}", if posting.is_sports { :sports } else { :garden }, now, proposed)

    listed = ledger.entries.filter(entry => ledger.status(entry, now) is :listed)
    for category in [Category.sports, Category.garden] {
      expect listed.filter(it => it.listed_under() == category).sum(it => it.thing_count()) <= 3
    }
  }
}

test "a mixed bundle is held back as that even if it's over the limit, and can be ruled on" {
  var ledger = Ledger()
  for id in ["a", "b", "c"] { _ = ledger.post(id, :sports, day(0)) }
  _ = ledger.post("d", :garden, day(0))
  mixed = ledger.post("mixed", :sports, day(1), [item("d"), each(item("a"), none)])
  expect ledger.status(mixed, day(1)) is :mixed_categories
  expect ledger.listed(day(1)) == ["a", "b", "c", "d"] and ledger.all_slots(day(1)) == 4
  expect ledger.post("mixed 2", :sports, day(1), [item("d")]).is_mixed

  expect ledger.has_items("mixed", 1, day(2)) == 0 and ledger.all_slots(day(2)) == 4
  _ = ledger.post("mixed 3", :sports, day(2), [item("d")])
  expect ledger.listed(day(2)) == ["a", "b", "c", "mixed 3"]
}

test "a bundle that a ruling has mixed can be edited and reposted, and stays on its list" {
  var ledger = Ledger()
  _ = ledger.post("a", :garden, day(0))
  _ = ledger.post("b", :hobbies, day(0))
  _ = ledger.post("c", :sports, day(0), [none, none, none])
  for index, other in ["a", "b"] { _ = ledger.rule_pair("c", other, (index, 0), day(1)) }
  if each(false, true) { ledger.remove(2, day(1)) }

  proposed: List<ItemId?> = each([item("c"), item("c", 1), item("c", 2)], [item("c"), item("c", 1)])
  again = ledger.post(each("c 2", "d"), each(:sports, :garden), day(2), proposed)
  expect ledger.listed(day(2)) == [again.id] and again.listed_under() is :sports
  expect ledger.post("larger", :sports, day(2), proposed + [none]).is_mixed
}
