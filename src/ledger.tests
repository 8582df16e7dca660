import random

fn day(number: Int) -> Moment { Moment.epoch() + 24h * number }

// Submits an ad whose fingerprint is the first word of its id, so "a 2" is a copy of "a".
fn Ledger.post(
  edit self,
  id: Str,
  category: Category,
  at: Moment,
  repeats: [ItemId?] = [none],
) -> Entry {
  @submit(Arrival { id, category, fingerprint: id.cut(' ').0, at, repeats })
}

test "each category has three slots, which last 30 days" {
  var ledger = Ledger()
  for number in 0..3 {
    expect not ledger.post("{number}", :sports, day(number)).is_held_back
  }

  expect ledger.post("fourth", :sports, day(30) - 1ms).is_held_back
  expect not ledger.post("elsewhere", :garden, day(30) - 1ms).is_held_back
  expect ledger.slot_ends(:sports, day(29)) == [day(30), day(31), day(32)]
  expect not ledger.post("later", :sports, day(30)).is_held_back
  expect ledger.slots_used(:sports, day(30)) == 3
}

test "setting the clock back frees no slot" {
  var ledger = Ledger()
  for number in 0..3 { _ = ledger.post("{number}", :sports, day(100)) }
  expect ledger.post("fourth", :sports, day(0)).is_held_back
}

test "an ad moves to the top once a week, until it ends" {
  var ledger = Ledger()
  _ = ledger.post("a", :sports, day(0))
  expect ledger.move_to_top(0, day(7) - 1ms) fails :too_soon
  ledger.move_to_top(0, day(7))
  expect ledger.top_at(ledger.entries[0]) == day(7)
  expect ledger.move_to_top(0, day(14) - 1ms) fails :too_soon
  expect ledger.move_to_top(0, day(30)) fails :not_listed
}

test "a removed ad keeps its slot, and can't be moved" {
  var ledger = Ledger()
  _ = ledger.post("a", :sports, day(0))
  ledger.remove(0, day(1))
  expect ledger.slots_used(:sports, day(1)) == 1
  expect ledger.move_to_top(0, day(8)) fails :not_listed
}

test "a copy of a listed ad is an edit, and a copy of a removed one is a repost" {
  var ledger = Ledger()
  expect ledger.post("a", :sports, day(0)).verdict() is :new
  expect ledger.post("a 2", :sports, day(1)).verdict() is :edit_
  expect ledger.status(ledger.entries[0], day(1)) is :replaced
  ledger.remove(1, day(1))
  expect ledger.status(ledger.entries[0], day(1)) is :replaced
  expect ledger.post("a 3", :sports, day(2)).verdict() is :repost
  expect ledger.slots_used(:sports, day(2)) == 1
}

test "a repost keeps the original's place, waiting period, category and end" {
  var ledger = Ledger()
  for id in ["a", "b", "c"] { _ = ledger.post(id, :sports, day(0)) }
  ledger.move_to_top(0, day(8))
  ledger.remove(0, day(9))
  repost = ledger.post("a 2", :garden, day(10))
  expect ledger.status(repost, day(10)) is :listed and repost.listed_under() is :sports
  expect ledger.top_at(repost) == day(8) and repost.ends_at() == day(30)
  expect ledger.move_to_top(3, day(15) - 1ms) fails :too_soon
  ledger.move_to_top(3, day(15))
  expect ledger.slots_used(:sports, day(15)) == 3 and ledger.slots_used(:garden, day(15)) == 0
  expect ledger.post("a 3", :sports, day(30)).verdict() is :new
}

test "sending an ad that was over the limit again doesn't get it listed" {
  var ledger = Ledger()
  for id in ["a", "b", "c", "d"] { _ = ledger.post(id, :sports, day(0)) }
  expect ledger.post("d 2", :sports, day(1)).is_held_back
}

fn item(ad: Str, index: Size = 0) -> ItemId? { ItemId { ad, index } }

test "a chain of rewordings shares one slot, even when the category is full" {
  var ledger = Ledger()
  for id in ["a", "b", "c"] { _ = ledger.post(id, :sports, day(0)) }
  _ = ledger.post("d", :sports, day(1), [item("a")])
  last = ledger.post("e", :sports, day(2), [item("d")])
  expect ledger.status(last, day(2)) is :listed and ledger.next_move_at(last) == day(7)
  expect ledger.slots_used(:sports, day(2)) == 3
}

test "a copy repeats its twin, whatever was proposed" {
  var ledger = Ledger()
  for id in ["a", "b"] { _ = ledger.post(id, :sports, day(0)) }
  proposed: List<ItemId?> = each([none], [item("b")], [none, none])
  expect ledger.post("a 2", :sports, day(1), proposed).items.map(it => it.thing.first_item.ad)
    == ["a"]
}

test "a bundle takes a slot for each item that has none, or else isn't listed" {
  var ledger = Ledger()
  _ = ledger.post("a", :sports, day(0))
  expect ledger.post("big", :sports, day(1), [none, none, none]).is_held_back
  bundle = ledger.post("b", :sports, day(2), [none, item("a"), none])
  expect bundle.verdict() is :bundle and ledger.slots_used(:sports, day(2)) == 3
  expect ledger.status(ledger.entries[0], day(2)) is :replaced

  // The new items don't lift the old one or lengthen its life, and it doesn't shorten their wait.
  expect ledger.top_at(bundle) == day(0) and bundle.ends_at() == day(30)
  expect ledger.next_move_at(bundle) == day(9)
}

test "an item that leaves its bundle keeps the bundle's waiting period" {
  var ledger = Ledger()
  _ = ledger.post("a", :sports, day(0), [none, none])
  ledger.move_to_top(0, day(7))
  single = ledger.post("b", :sports, day(8), [item("a", 1)])
  expect ledger.next_move_at(single) == day(14) and ledger.slots_used(:sports, day(8)) == 2
}

fn Ledger.rule_pair(edit self, a: Str, b: Str, items: (Size, Size)?, at: Moment) -> Int {
  @rule(@pair_ruling(@position(a), @position(b), items, "mo", at), is_priced: true)
}

fn Ledger.same(edit self, a: Str, b: Str, at: Moment) -> Int { @rule_pair(a, b, (0, 0), at) }

fn Ledger.different(edit self, a: Str, b: Str, at: Moment) -> Int { @rule_pair(a, b, none, at) }

fn Ledger.has_items(edit self, id: Str, count: ItemCount, at: Moment) -> Int {
  @rule(@count_ruling(@position(id), count, "mo", at), is_priced: true)
}

fn Ledger.entry(self, id: Str) -> Entry { @entries[@position(id)] }

fn Ledger.listed(self, now: Moment) -> List<Text> {
  @entries.filter(entry => @status(entry, now) is :listed).map(entry => entry.id)
}

test "an ad that was wrongly new gives back its slot once, and takes the original's wait" {
  var ledger = Ledger()
  _ = ledger.post("a", :sports, day(0))
  _ = ledger.post("b", :garden, day(3))
  _ = ledger.post("c", :garden, day(4), [item("b")])
  expect ledger.same("c", "a", day(5)) fails :took_no_slot
  expect ledger.same("a", "b", day(5)) == 1
  expect ledger.same("b", "a", day(5)) == 0
  expect ledger.slots_used(:sports, day(5)) == 1 and ledger.slots_used(:garden, day(5)) == 0
  expect ledger.listed(day(5)) == ["c"] and ledger.next_move_at(ledger.entry("c")) == day(7)
}

test "a wrong edit gives back the replaced ad, its weekly move, and the new ad's place and term" {
  var ledger = Ledger()
  _ = ledger.post("a", :sports, day(0))
  _ = ledger.post("b", :sports, day(5), [item("a")])
  _ = ledger.post("b 2", :sports, day(6))
  ledger.move_to_top(2, day(7))
  expect ledger.different("b 2", "a", day(8)) == -1
  expect ledger.listed(day(8)) == ["a", "b 2"] and ledger.entry("b").verdict() is :new
  expect ledger.next_move_at(ledger.entry("a")) == day(7)
  expect ledger.entry("b 2").ends_at() == day(35)
}

test "a wrong bundle gives back its extra slots, and a missed one takes them" {
  var ledger = Ledger()
  _ = ledger.post("a", :sports, day(0), [none, none, none])
  _ = ledger.post("a 2", :sports, day(1))
  expect ledger.has_items("a 2", 1, day(2)) == 2
  expect ledger.entry("a").verdict() is :new and ledger.entry("a 2").verdict() is :edit_
  expect ledger.has_items("a", 5, day(2)) == -4
  expect ledger.entry("a 2").thing_count() == 5 and ledger.slots_used(:sports, day(2)) == 5
  expect not ledger.post("a 3", :sports, day(3)).is_held_back
}

test "a count that's raised again brings back a repeat before it charges a slot" {
  var ledger = Ledger()
  for id in ["a", "b"] { _ = ledger.post(id, :sports, day(0)) }
  _ = ledger.post("c", :sports, day(0), [none, item("a"), item("b")])
  expect ledger.has_items("c", 1, day(1)) == 1 and ledger.has_items("c", 2, day(1)) == 0
}

test "a count can be raised after an item that it folded was ruled different" {
  var ledger = Ledger()
  for id in ["a", "b"] { _ = ledger.post(id, :garden, day(0)) }
  _ = ledger.post("c", :sports, day(0), [item("a"), item("b")])
  expect ledger.has_items("c", 1, day(1)) == 0 and ledger.different("c", "b", day(1)) == 0
  expect ledger.has_items("c", 2, day(1)) == -1 and ledger.listed(day(1)) == ["b", "c"]
}

test "joining a listed ad to a duplicate that the seller removed leaves it listed" {
  var ledger = Ledger()
  for id in ["a", "b"] { _ = ledger.post(id, :sports, day(0)) }
  ledger.remove(1, day(1))
  expect ledger.same("b", "a", day(2)) == 1 and ledger.listed(day(2)) == ["a"]
}

test "no ruling makes a copy new, or gives back a slot that wasn't wrongly taken" {
  var ledger = Ledger()
  for id in ["a", "a 2"] { _ = ledger.post(id, :sports, day(0)) }
  expect ledger.different("a 2", "a", day(1)) fails :is_copy
  _ = ledger.post("big", :sports, day(1), [none, none, none])
  expect ledger.has_items("big", 1, day(1)) == 0 and ledger.slots_used(:sports, day(1)) == 1
  _ = ledger.post("b", :sports, day(30))
  expect ledger.same("b", "a", day(30)) fails :too_old
  expect ledger.same("b", "big", day(30)) fails :other_over_limit
  expect ledger.has_items("a", 2, day(30)) fails :too_old
}

test "a ruling of different holds when both ads are posted again, in either order" {
  var ledger = Ledger()
  _ = ledger.post("a", :sports, day(0))
  _ = ledger.post("b", :sports, day(0), [item("a")])
  _ = ledger.different("b", "a", day(1))
  _ = ledger.post("b 2", :sports, day(2), [item("a")])
  expect ledger.listed(day(2)) == ["a", "b 2"]

  expect ledger.forget_old(day(200)).size == 3
  (first, second) = each(("a 3", "b 3"), ("b 3", "a 3"))
  _ = ledger.post(first, :sports, day(200))
  _ = ledger.post("c", :sports, day(200), [item(first)])
  expect ledger.post(second, :sports, day(200), [item("c")]).verdict() is :new
}

test "rulings of same and of a count hold when the ads are posted again" {
  var ledger = Ledger()
  for id in ["a", "b"] { _ = ledger.post(id, :sports, day(0)) }
  _ = ledger.same("b", "a", day(1))
  _ = ledger.post("c", :garden, day(0), [none, none, none, none])
  _ = ledger.has_items("c", 1, day(1))
  expect ledger.post("c 2", :garden, day(1), [none, none, none, none]).slots() == 1

  (first, second) = each(("a 2", "b 2"), ("b 2", "a 2"))
  _ = ledger.post(first, :sports, day(40))
  expect ledger.post(second, :sports, day(41)).verdict() is :edit_
}

test "a ruling of same on a bundle's item holds though its wording now reads as one item" {
  var ledger = Ledger()
  _ = ledger.post("a", :sports, day(0))
  _ = ledger.post("b", :sports, day(0), [none, none])
  expect ledger.rule_pair("b", "a", (1, 0), day(1)) == 1
  expect ledger.forget_old(day(200)).size == 2

  for id in each(["a 2", "b 2"], ["b 2", "a 2"]) { _ = ledger.post(id, :sports, day(200)) }
  expect ledger.entry("b 2").thing_at(1) == ledger.entry("a 2").thing_at(0)
  expect ledger.slots_used(:sports, day(200)) == 2
}

test "a ruling of same holds for an item that outlasts its bundle" {
  var ledger = Ledger()
  _ = ledger.post("a", :sports, day(0))
  _ = ledger.post("b", :sports, day(0), [none, none])
  _ = ledger.rule_pair("b", "a", (1, 0), day(1))

  _ = ledger.post("old", :garden, day(40))
  _ = ledger.post("b 2", :garden, day(60), [item("old"), none])
  expect ledger.post("a 2", :sports, day(71)).verdict() is :repost
}

// Rules that "b" has `count` items, and that its second is what "a" offers. Both have ended by
// day 40.
fn ruled_bundle(count: ItemCount) -> Ledger {
  var ledger = Ledger()
  _ = ledger.post("a", :sports, day(0))
  _ = ledger.post("b", :sports, day(0), [none, none])
  _ = ledger.rule_pair("b", "a", (1, 0), day(1))
  _ = ledger.has_items("b", count, day(1))
  ledger
}

test "rulings of same and of a count hold together, however the ad is read next time" {
  count = each(1, 2)
  var ledger = ruled_bundle(count)
  _ = ledger.post("other", :sports, day(40))
  _ = ledger.post("a 2", :sports, day(40))
  proposed: List<ItemId?> = each([none], [none, none], [item("a 2")], [item("other"), none])
  again = ledger.post("b 2", :sports, day(40), proposed)
  expect again.thing_count() == count and again.thing_at(1) == ledger.entry("a 2").thing_at(0)
}

test "a ruling of same holds for an item that a count has folded, if its partner comes later" {
  var ledger = ruled_bundle(1)
  _ = ledger.post("b 2", :sports, day(40))
  expect ledger.post("a 2", :sports, day(40)).verdict() is :edit_
}

test "an ad that was ruled the same as two separate ones follows the later ruling" {
  var ledger = Ledger()
  for id in ["a", "b", "c"] { _ = ledger.post(id, :sports, day(0)) }
  expect ledger.same("b", "a", day(1)) == 1 and ledger.same("c", "a", day(1)) == 1

  for id in ["b 2", "c 2"] { _ = ledger.post(id, :sports, day(40)) }
  expect ledger.post("a 2", :sports, day(40)).slots() == 0
  expect ledger.listed(day(40)) == ["b 2", "a 2"]
}

test "different wins over same, if a third ad has made them clash" {
  var ledger = Ledger()
  for id in ["a", "b", "c"] { _ = ledger.post(id, :sports, day(0)) }
  expect ledger.different("c", "b", day(1)) == 0 and ledger.same("b", "a", day(1)) == 1

  _ = ledger.post("a 2", :sports, day(40))
  _ = ledger.post("c 2", :sports, day(40), [item("a 2")])
  expect ledger.post("b 2", :sports, day(40)).verdict() is :new
  expect ledger.listed(day(40)) == ["c 2", "b 2"]
}

test "a ruling is undone only by another on the same pair" {
  var ledger = Ledger()
  for id in ["a", "b", "c"] { _ = ledger.post(id, :sports, day(0)) }
  expect ledger.different("c", "b", day(1)) == 0 and ledger.same("b", "a", day(1)) == 1
  expect ledger.same("c", "a", day(1)) fails :contradicts_ruling
  expect ledger.same("c", "b", day(1)) == 1
  expect ledger.different("c", "a", day(1)) fails :contradicts_ruling
  expect ledger.different("b", "c", day(1)) == -1
  expect ledger.rulings.map(ruling => ruling.is_overturned) == [true, false, true, false]
}

test "a ruling doesn't revive an ad that has been posted again" {
  var ledger = Ledger()
  _ = ledger.post("a", :sports, day(0))
  _ = ledger.post("b", :sports, day(29), [item("a")])
  _ = ledger.post("b 2", :sports, day(31))
  expect ledger.different("b", "a", day(32)) fails :posted_again
}

// The tests below take random steps. A step names ads by small numbers, so that they often meet.
type Few = Int where 0 <= it < 6
type Days = Int where 0 <= it <= 16

type Step =
  | post(wording: Few, is_sports: Bool, like: Few?)
  | post_bundle(wording: Few, like: Few?, other_like: Few?)
  | remove(Few)
  | move(Few)
  | correct(Few, is_sports: Bool)
  | wait(Days)
  | same(Few, Few, item: Bool)
  | different(Few, Few)
  | count(Few, Few)

// Returns the position of one of the last few ads.
fn Ledger.recent(self, back: Few) -> Size? {
  if @entries.is_empty() { none } else { @entries.size - 1 - back % @entries.size }
}

fn Ledger.proposal(self, like: Few?) -> ItemId? { item(@entries[try @recent(try like)].id) }

// A plain version of the rules for single ads, which keeps a record for each slot.
data Slot {
  is_sports: Bool,
  ends: Int,
  may_move: Int,
  wordings: List<Int>,
  ads: List<Int>,
  listed: Int?,
}

test "without rulings, the ledger agrees with a plain list of slots" (steps: List<Step>) {
  compare_with_slots(steps)
}

test "it agrees over long runs too, which fill the categories" {
  for seed in 0..200 { compare_with_slots(long_walk(seed)) }
}

fn compare_with_slots(steps: [Step]) {
  var ledger = Ledger(), slots = List<Slot>(), today = 0
  for step in steps {
    now = day(today)
    match step {
      :post(wording, is_sports, like) => {
        (number, alike) = (ledger.entries.size, like.map(back => ledger.recent(back) else -1))
        category: Category = if is_sports { :sports } else { :garden }
        entry = ledger.post("{wording} {number}", category, now, [ledger.proposal(like)])
        found = slots.find_where(slot => slot.wordings.has(wording))
          else slots.find_where(slot => slot.ads.has(alike else -1))
        if found is some(at) {
          expect entry.verdict() == if slots[at].listed is none { :repost } else { :edit_ }
          expect not entry.is_held_back
          slots[at].wordings.push(wording)
          slots[at].ads.push(number)
          slots[at].listed = number
        } else {
          is_full = slots.count(slot => slot.is_sports == is_sports) == 3
          expect entry.verdict() is :new and entry.is_held_back == is_full
          if is_full { continue }
          slots.push(Slot {
            is_sports,
            ends: today + 30,
            may_move: today + 7,
            wordings: [wording],
            ads: [number],
            listed: number,
          })
        }
      }
      :remove(back) => {
        at = ledger.recent(back) else continue
        slot = slots.find_where(each => each.listed == some(at)) else {
          expect ledger.remove(at, now) fails :not_listed
          continue
        }

        ledger.remove(at, now)
        slots[slot].listed = none
      }
      :move(back) => {
        at = ledger.recent(back) else continue
        slot = slots.find_where(each => each.listed == some(at)) else {
          expect ledger.move_to_top(at, now) fails :not_listed
          continue
        }

        if today < slots[slot].may_move {
          expect ledger.move_to_top(at, now) fails :too_soon
        } else {
          ledger.move_to_top(at, now)
          slots[slot].may_move = today + 7
        }
      }
      :correct(back, is_sports) => {
        at = ledger.recent(back) else continue
        category: Category = if is_sports { :sports } else { :garden }
        slot = slots.find_where(each => each.listed == some(at)) else {
          expect ledger.recategorize(at, category, now) fails :not_listed
          continue
        }

        is_full = slots.count(each => each.is_sports == is_sports) == 3
        if today >= slots[slot].ends - 30 + 1 {
          expect ledger.recategorize(at, category, now) fails :too_late
        } else if is_full and slots[slot].is_sports != is_sports {
          expect ledger.recategorize(at, category, now) fails :over_limit
        } else {
          ledger.recategorize(at, category, now)
          slots[slot].is_sports = is_sports
        }
      }
      :wait(days) => {
        today += days
        slots.retain(slot => today < slot.ends)
      }
      else => {}
    }

    expect ledger.slots_used(:sports, day(today)) == slots.count(slot => slot.is_sports)
    expect ledger.slots_used(:garden, day(today)) == slots.count(slot => not slot.is_sports)
    listed = slots.filter_map(slot => slot.listed).sorted().map(at => ledger.entries[at].id)
    expect ledger.listed(day(today)) == listed
    for slot in slots {
      expect (ledger.entries[slot.listed else continue].listed_under() is :sports) == slot.is_sports
    }
  }
}

// Returns the ruling that a step asks for, if it's one and its ads exist.
fn Ledger.ruling_in(self, step: Step, now: Moment) -> Ruling? {
  match step {
    :same(a, b, item) =>
      @pair_ruling(try @recent(a), try @recent(b), (if item { 1 } else { 0 }, 0), "mo", now)
    :different(a, b) => @pair_ruling(try @recent(a), try @recent(b), none, "mo", now)
    :count(a, count) => @count_ruling(try @recent(a), count + 1, "mo", now)
    else => none
  }
}

fn Ledger.expect_no_harm(self, now: Moment) {
  listed = @entries.filter(entry => @status(entry, now) is :listed)
  things = listed.flat_map(entry => entry.things())
  expect things.all(thing => things.count(other => other == thing) == 1)
  expect listed.all(a => listed.count(b => b.fingerprint == a.fingerprint) == 1)
  for category in [Category.sports, Category.garden] {
    // Each running thing has exactly one slot, and everything on the list has one.
    var running = List<Thing>()
    for entry in @entries.filter(each => not each.is_held_back) {
      for thing in entry.things() {
        if thing.category == category and now < thing.since + 24h * 30 {
          running.push_unique(thing)
        }
      }
    }

    expect running.size == @slots_used(category, now)
    expect listed.count(entry => entry.listed_under() == category) <= running.size
  }

  for ruling in @rulings {
    if not ruling.is_overturned { @expect_to_hold(ruling, now) }
  }
}

fn Ledger.running_copies(self, ad: Named, now: Moment) -> List<Entry> {
  @entries.filter(each => each.fingerprint == ad.fingerprint and each.is_running(now))
}

// Every running copy of the ruling's ads has to agree with it. A ruling of `same` may give way if
// one of its ads has been ruled on as part of another pair.
fn Ledger.expect_to_hold(self, ruling: Ruling, now: Moment) {
  ours = @running_copies(ruling.ad, now)
  match ruling.decision {
    :items(count) => expect ours.all(each => each.thing_count() == count)
    :different(other) => {
      expect ours.all(a => @running_copies(other, now).all(b => not a.overlaps(b)))
    }
    :same(item, other, other_item) => {
      on_pairs = @rulings.count(each => {
        is_related = each.is_about(ruling.ad.fingerprint) or each.is_about(other.fingerprint)
        is_related and not each.is_overturned and each.decision is not :items(_)
      })

      if on_pairs > 1 { return }
      for theirs in @running_copies(other, now) {
        expect ours.all(each => each.thing_at(item) == theirs.thing_at(other_item))
      }
    }
  }
}

// No ad's times, verdict or status have changed, and no listed ad but this one has changed lists.
fn Ledger.expect_only_moved(self, before: Ledger, moved: Size, now: Moment) {
  expect @all_slots(now) == before.all_slots(now)
  for at, was in before.entries {
    entry = @entries[at]
    expect @top_at(entry) == before.top_at(was) and @next_move_at(entry) == before.next_move_at(was)
    expect entry.ends_at() == was.ends_at() and entry.verdict() == was.verdict()
    expect @status(entry, now) == before.status(was, now)
    if at != moved and @status(entry, now) is :listed {
      expect entry.listed_under() == was.listed_under()
    }
  }
}

fn take_steps(steps: [Step]) {
  var ledger = Ledger(), now = day(0)
  for number, step in steps {
    before = copy ledger
    match step {
      :post(wording, is_sports, like) => {
        category: Category = if is_sports { :sports } else { :garden }
        _ = ledger.forget_old(now)
        _ = ledger.post("{wording} {number}", category, now, [ledger.proposal(like)])
      }
      :post_bundle(wording, a, b) => {
        _ = ledger.post("{wording} {number}", :sports, now, [
          ledger.proposal(a),
          ledger.proposal(b),
        ])
      }
      :remove(back) => ledger.remove(ledger.recent(back) else continue, now) catch _ {}
      :move(back) => ledger.move_to_top(ledger.recent(back) else continue, now) catch _ {}
      :correct(back, is_sports) => {
        at = ledger.recent(back) else continue
        ledger.recategorize(at, if is_sports { :sports } else { :garden }, now) catch _ {}
        ledger.expect_only_moved(before, at, now)
      }
      :wait(days) => now = now + 24h * days
      else => {
        ruling = (ledger.ruling_in(step, now) catch _ { none }) else continue
        is_priced = number % 2 == 0
        restored = ledger.rule(ruling, is_priced) catch _ {
          expect ledger == before
          continue
        }

        expect ledger.all_slots(now) == before.all_slots(now) - restored
        var again = copy ledger
        expect again.rule(ruling, is_priced) == 0 and again.listed(now) == ledger.listed(now)
      }
    }

    ledger.expect_no_harm(now)
  }
}

test "no mix of posts and rulings does harm" (steps: List<Step>) { take_steps(steps) }

test "a higher count of part of a bundle changes nothing when it's made again" {
  take_steps([
    :post_bundle(0, none, none),
    :post(1, false, none),
    :post(0, false, none),
    :post_bundle(2, some(0), none),
    :count(0, 0),
    :post_bundle(1, none, none),
    :post(0, false, none),
    :count(1, 1),
    :post_bundle(1, none, none),
    :same(0, 1, true),
    :count(0, 0),
    :post(2, false, none),
    :count(0, 1),
  ])
}

test "an item keeps its share of a counted bundle's slots when its own count is raised" {
  var ledger = Ledger()
  _ = ledger.post("all", :sports, day(0), [none, none, none])
  _ = ledger.has_items("all", 2, day(0))
  for index in [0, 2] {
    _ = ledger.post("{index}", :sports, day(0), [item("all", index)])
  }

  for count in [1, 2] {
    expect ledger.has_items("2", count, day(0)) == 1 - count and ledger.listed(day(0)) == ["0", "2"]
  }
}

test "an item that a count folded doesn't get the slot of one that an edit added" {
  var ledger = Ledger()
  _ = ledger.post("both", :sports, day(0), [none, none])
  _ = ledger.has_items("both", 1, day(0))
  _ = ledger.post("a", :sports, day(0), [item("both", 1)])
  _ = ledger.post("grown", :sports, day(0), [item("both"), none])
  for index in [0, 1] {
    _ = ledger.post("{index}", :sports, day(0), [item("grown", index)])
  }

  expect ledger.listed(day(0)) == ["0", "1"]
}

test "different isn't charged twice for two ended ads that are joined in two ways" {
  take_steps([
    :post(3, false, none),
    :post(2, false, none),
    :wait(12),
    :same(0, 1, false),
    :post(0, false, none),
    :wait(13),
    :wait(5),
    :post(3, false, some(0)),
    :post(0, false, none),
    :post_bundle(2, none, some(0)),
    :wait(12),
    :post(0, false, none),
    :different(2, 1),
  ])
}

test "a count that's raised and put back leaves each item its own slot" {
  take_steps([
    :post_bundle(0, none, none),
    :count(0, 2),
    :count(0, 1),
    :post_bundle(1, none, some(0)),
    :post_bundle(4, none, none),
    :post(0, false, none),
    :post(0, false, none),
    :post(1, false, none),
    :post(2, false, some(0)),
    :same(4, 2, false),
    :count(1, 0),
    :post_bundle(4, none, none),
    :count(0, 0),
  ])
}

test "different doesn't revive a second posting that its wording's count wasn't made on" {
  var ledger = Ledger()
  _ = ledger.post("a", :sports, day(0))
  _ = ledger.post("both", :sports, day(27), [none, item("a")])
  _ = ledger.post("both 2", :sports, day(30), [none, none])
  _ = ledger.has_items("both", 1, day(30))
  expect ledger.different("both", "a", day(30)) fails :contradicts_ruling
}

test "a ruling of different on a third ad doesn't give an ad another of a bundle's things" {
  var ledger = Ledger()
  _ = ledger.post("both", :sports, day(0), [none, none])
  _ = ledger.post("a", :sports, day(0), [item("both")])
  _ = ledger.post("b", :sports, day(0))
  expect ledger.different("b", "a", day(1)) == 0
  expect ledger.same("b", "both", day(1)) fails :contradicts_ruling
}

// Generated lists are mostly short, so this also takes long walks.
test "no long run of posts and rulings does harm" {
  set_time_limit(120s)
  for seed in 0..400 { take_steps(long_walk(seed)) }
}

fn long_walk(seed: Int) -> List<Step> {
  var rng = random.new(u64(seed))
  List.filled_by(80, _ => {
    (a, b) = (rng.below(6), rng.below(6))
    like: Few? = if rng.below(2) == 0 { none } else { b }
    match rng.below(14) {
      0..=2 => Step.post(a, rng.below(2) == 0, like)
      3 => :post_bundle(a, like, if a < 3 { none } else { rng.below(6) })
      4 => :remove(a)
      5 => :move(a)
      6 | 7 => :wait(rng.below(17))
      8 => :same(a, b, rng.below(4) == 0)
      9 | 10 => :different(a, b)
      11 => :count(a, b % 3)
      else => :correct(a % 3, b < 3)
    }
  })
}

// `sources` has the earlier ad that each one is taken to repeat. The ads come two days apart, each
// in a category of its own so that none is over the limit.
fn ledger_of(sources: [Int?]) -> Ledger {
  var ledger = Ledger()
  for at, source in sources {
    _ = ledger.post("{at}", Category.all[at], day(2 * at), [
      source.map(ad => ItemId { ad: "{ad}", index: 0 }),
    ])
  }

  ledger
}

test "after a ruling, everything is as if the verdict had been right from the start" {
  now = day(9)
  truth: List<Int?> = [
    none,
    each(none, some(0)),
    each(none, some(0), some(1)),
    each(none, some(1), some(2)),
  ]
  var judged = copy truth
  wrong = each(1..4)
  other = truth[wrong] else each(0..wrong)
  judged[wrong] = if truth[wrong] is none { some(other) } else { none }

  var ledger = ledger_of(judged)
  _ = ledger.rule_pair("{wrong}", "{other}", truth[wrong].map(_ => (0, 0)), now)
  right = ledger_of(truth)
  expect ledger.listed(now) == right.listed(now)
  expect Category.all.all(it => ledger.slot_ends(it, now) == right.slot_ends(it, now))
  for at, entry in ledger.entries {
    expect ledger.next_move_at(entry) == right.next_move_at(right.entries[at])
    expect ledger.top_at(entry) == right.top_at(right.entries[at])
    expect entry.ends_at() == right.entries[at].ends_at()
  }
}

// Returns a ledger with a bundle, and an earlier ad "n" for each item n that `is_repeat`.
fn ledger_with_bundle(is_repeat: [Bool]) -> Ledger {
  var ledger = Ledger()
  for at in 0..is_repeat.size {
    _ = ledger.post("{at}", if is_repeat[at] { :sports } else { :garden }, day(0))
  }

  bundle = ledger.post(
    "bundle",
    :sports,
    day(1),
    List.filled_by(is_repeat.size, at => {
      if is_repeat[at] { item("{at}") } else { none }
    }),
  )

  expect not bundle.is_held_back
  ledger
}

test "a count that's been corrected costs what the right count would have" {
  var right = ledger_with_bundle([each(true, false), each(true, false), each(true, false)])
  var corrected = copy right
  _ = corrected.has_items("bundle", each(1..=4), day(2))

  // A count doesn't say which items it keeps, so one with a `different` is put back to all three.
  (count, other): (ItemCount, Int?) = if each(true, false) {
    (each(1..=4), none)
  } else {
    (3, each(0..3))
  }

  if other is some(at) {
    _ = right.different("bundle", "{at}", day(2))
    _ = corrected.different("bundle", "{at}", day(2))
  }

  _ = right.has_items("bundle", count, day(2))
  _ = corrected.has_items("bundle", count, day(2))
  expect corrected.all_slots(day(2)) == right.all_slots(day(2))
  expect corrected.listed(day(2)) == right.listed(day(2))
}

// Submits an ad that's taken to repeat the whole of an earlier one.
fn Ledger.reword(
  edit self,
  id: Str,
  earlier: Str,
  at: Moment,
  category: Category = :sports,
) -> Entry {
  @post(id, category, at, List.filled_by(@entry(earlier).items.size, index => item(earlier, index)))
}

type Three = Int where 1 <= it <= 3

test "a lower count on any version of a bundle leaves the seller paying for that many" (
  size: Three,
  count: Three,
  sources: List<Few>,
  ruled: Few,
) {
  var ledger = Ledger()
  _ = ledger.post("first", :sports, day(0), List<ItemId?>.filled(size, none))
  for number, back in sources.first_items(5) {
    _ = ledger.reword("{number}", ledger.entries[ledger.recent(back) else 0].id, day(number))
  }

  (listed, right) = (ledger.listed(day(9)), min(count, size))
  expect ledger.has_items(ledger.entries[ledger.recent(ruled) else 0].id, right, day(9))
    == size - right
  expect ledger.all_slots(day(9)) == right and ledger.listed(day(9)) == listed
  expect ledger.entries.all(entry => entry.thing_count() == right)
}

test "a lower count leaves alone a counted version, and an ad with other items" {
  var ledger = Ledger()
  _ = ledger.post("a", :sports, day(0), [none, none])
  _ = ledger.reword("counted", "a", day(1))
  _ = ledger.post("part", :sports, day(2), [item("a")])
  _ = ledger.post("larger", :sports, day(3), [item("a"), item("a", 1), none])
  expect ledger.has_items("part", 1, day(4)) == 0 and ledger.has_items("a", 2, day(4)) == 0
  expect ledger.has_items("counted", 1, day(4)) == 0
  expect ledger.entries.map(entry => entry.thing_count()) == [2, 1, 1, 3]
}

test "a ledger that was saved without judged sizes gets them, and is otherwise the same" {
  var ledger = Ledger()
  _ = ledger.post("missed", :sports, day(0))
  _ = ledger.post("priced", :garden, day(0), [none, none, none])
  _ = ledger.has_items("missed", 3, day(1))
  _ = ledger.has_items("priced", 2, day(1))
  for id in ["missed", "priced"] {
    _ = ledger.reword("reworded_{id}", id, day(2))
    _ = ledger.post("{id} copy", :sports, day(2))
  }

  expect ledger.entries.map(entry => entry.judged_size) == [1, 3, 1, 1, 3, 3]
  entries = ledger.entries.map(entry => Entry { ..entry, judged_size: 1 })
  expect LedgerV1 { entries, rulings: ledger.rulings, turns: ledger.turns }.upgraded() == ledger
}

type Change = reword(Few, is_sports: Bool) | send_again(Few) | count(Few, Few)

// Makes each change to the versions of one ad, which are the ledger's entries from `first` on. Its
// other items have their slots in earlier ads.
fn Ledger.change_versions(edit self, first: Size, changes: [Change], now: Moment) {
  for change in changes {
    (id, before) = ("{@entries.size}", @all_slots(now))
    match change {
      :reword(which, is_sports) => {
        category: Category = if is_sports { :sports } else { :garden }
        _ = @reword(id, @version(first, which).id, now, category)
      }
      :send_again(which) => _ = @post("{@version(first, which).fingerprint} {id}", :sports, now)
      :count(which, count) => {
        ruled = @version(first, which).id
        expect @has_items(ruled, count + 1, now) == before - @all_slots(now)
        expect @entry(ruled).thing_count() == count + 1
      }
    }

    most = @entries[first..].map(entry => entry.thing_count()).max() else 0
    expect @all_slots(now) == max(most, first)
    @expect_no_harm(now)
    expect @listed(now).filter(each => @position(each) >= first) == [@entries[@entries.size - 1].id]
  }
}

fn Ledger.version(self, first: Size, which: Few) -> Entry {
  @entries[first + which % (@entries.size - first)]
}

test "versions take as many slots as the one with the most items, whatever is counted" (
  size: Three,
  repeated: Few,
  changes: List<Change>,
) {
  var ledger = Ledger()
  singles = repeated % (size + 1)
  for number in 0..singles { _ = ledger.post("single{number}", :sports, day(0)) }
  proposed = List.filled_by(size, at => if at < singles { item("single{at}") } else { none })
  _ = ledger.post("first", :sports, day(1), proposed.reversed())
  ledger.change_versions(if size == 1 { 0 } else { singles }, changes, day(2))
}

test "counted versions share their slots when they're posted again next month" (
  counts: [Three; 4],
  sources: [Few; 4],
) {
  var ledger = Ledger()
  _ = ledger.post("0", :sports, day(0))
  for number in 1..4 { _ = ledger.reword("{number}", "0", day(0)) }
  for number, count in counts { _ = ledger.has_items("{number}", count, day(1)) }

  _ = ledger.post("0 again", :sports, day(40))
  for number in 1..4 {
    again = ledger.reword("{number} again", "{sources[number] % number} again", day(40))
    expect again.thing_count() == counts[number] and ledger.listed(day(40)) == [again.id]
    expect ledger.all_slots(day(40)) == (counts[..number + 1].max() else 0)
  }
}

test "an ad that's the same as an added item stays with it, whichever version has the slot" {
  var ledger = Ledger()
  _ = ledger.post("a", :sports, day(0))
  _ = ledger.reword("b", "a", day(1))
  _ = ledger.post("lamp", :garden, day(2))
  expect ledger.has_items("b", 3, day(3)) == -2
    and ledger.rule_pair("lamp", "b", (0, 1), day(3)) == 1
  for count in [3, 1, 2] {
    expect ledger.has_items("a", count, day(3)) == 0
    expect ledger.entry("lamp").thing_at(0) != ledger.entry("a").thing_at(0)
  }

  expect ledger.slot_ends(:sports, day(3)) == [day(30), day(30), day(31)]
}

// Makes a ruling of `different`, where ad "n" matched its source with `scores[n]`.
fn Ledger.different_by(
  edit self,
  a: Str,
  b: Str,
  scores: [Int],
  at: Moment,
  is_priced: Bool = false,
) -> Int {
  by_item = Map.of_pairs(
    List.filled_by(scores.size, number => (ItemId { ad: "{number}", index: 0 }, scores[number]))
  )
  @rule(@pair_ruling(@position(a), @position(b), none, "mo", at), is_priced, scores: by_item)
}

test "different is as if the weakest match between two ads had never been made" (
  picks: [Few; 6],
  scores: [Three; 6],
  a: Few,
  b: Few,
) {
  if a == b { return }
  sources = List.filled_by(6, at => if at == 0 { none } else { some(picks[at] % at) })
  var way = List<Int>(), ends = [a, b]
  while ends[0] != ends[1] {
    ends.sort()
    way.push(ends[1])
    ends[1] = picks[ends[1]] % ends[1]
  }

  // The way has the latest first.
  var truth = copy sources, ledger = ledger_of(sources)
  truth[way.min_by(at => scores[at]) else 0] = none
  (right, now) = (ledger_of(truth), day(11))
  expect ledger.different_by("{a}", "{b}", scores.map(it => Int(it)), now) == -1
  expect ledger.listed(now) == right.listed(now)
  expect ledger.entries.map(it => it.items) == right.entries.map(it => it.items)
  expect ledger.rulings.map(ruling => ruling.ad.id) == ["{max(a, b)}"]
}

test "different undoes no match that a ruling of same depends on" {
  var ledger = ledger_of([none, 0, 1, 2])
  scores = [0, 70, 80, 90]
  expect ledger.same("2", "0", day(7)) == 0

  var tied = copy ledger
  _ = tied.same("3", "2", day(7))
  expect tied.different_by("3", "0", scores, day(7)) fails :contradicts_ruling

  expect ledger.different_by("3", "0", scores, day(7)) == -1 and ledger.listed(day(7)) == ["2", "3"]
  expect ledger.different_by("2", "0", scores, day(7)) == -1
  expect ledger.listed(day(7)) == ["0", "2", "3"] and ledger.entry("1").verdict() is :new
}

test "a moderator can mend a wrong guess at the match to undo" {
  var ledger = ledger_of([none, 0, 1])
  expect ledger.different_by("2", "0", [0, 90, 70], day(5)) == -1
    and ledger.listed(day(5)) == ["1", "2"]
  expect ledger.different("1", "0", day(5)) == -1 and ledger.same("2", "1", day(5)) == 1
  expect ledger.listed(day(5)) == ["0", "2"]
}

test "different corrects the later ad, if one that's a version of neither joins the two" {
  var ledger = Ledger()
  _ = ledger.post("0", :sports, day(0))
  _ = ledger.post("1", :sports, day(0), [item("0"), none])
  _ = ledger.post("2", :sports, day(0), [item("1")])
  expect ledger.different_by("2", "0", [0, 70, 100], day(1)) == -1
  expect ledger.entries.map(entry => entry.slots()) == [1, 1, 1]
}

test "undoing a match between two versions of a bundle parts only the item that was ruled on" {
  var ledger = Ledger()
  _ = ledger.post("0", :sports, day(0))
  _ = ledger.post("1", :sports, day(0), [item("0"), none])
  _ = ledger.reword("2", "1", day(0))
  expect ledger.different_by("2", "0", [0, 100, 70], day(1), is_priced: true) == -1
  expect ledger.entries.map(entry => entry.slots()) == [1, 1, 1]
}

data Posting { is_sports: Bool, like: [Few?; 3], size: Three, is_next_week: Bool }

test "nobody posts their way to more than three items on one list" (postings: List<Posting>) {
  var ledger = Ledger(), now = day(0)
  for number in 0..6 {
    _ = ledger.post("single{number}", if number < 3 { :sports } else { :garden }, now)
  }

  for number, posting in postings {
    if posting.is_next_week { now = now + 24h * 7 }
    proposed = posting.like[..posting.size].map(like => ledger.proposal(like))
    _ = ledger.post("{number}", if posting.is_sports { :sports } else { :garden }, now, proposed)

    listed = ledger.entries.filter(entry => ledger.status(entry, now) is :listed)
    for category in [Category.sports, Category.garden] {
      expect listed.filter(it => it.listed_under() == category).sum(it => it.thing_count()) <= 3
    }
  }
}

test "a mixed bundle is held back as that even if it's over the limit, and can be ruled on" {
  var ledger = Ledger()
  for id in ["a", "b", "c"] { _ = ledger.post(id, :sports, day(0)) }
  _ = ledger.post("d", :garden, day(0))
  mixed = ledger.post("mixed", :sports, day(1), [item("d"), each(item("a"), none)])
  expect ledger.status(mixed, day(1)) is :mixed_categories
  expect ledger.listed(day(1)) == ["a", "b", "c", "d"] and ledger.all_slots(day(1)) == 4
  expect ledger.post("mixed 2", :sports, day(1), [item("d")]).is_mixed

  expect ledger.has_items("mixed", 1, day(2)) == 0 and ledger.all_slots(day(2)) == 4
  _ = ledger.post("mixed 3", :sports, day(2), [item("d")])
  expect ledger.listed(day(2)) == ["a", "b", "c", "mixed 3"]
}

test "a bundle that a ruling has mixed can be edited and reposted, and stays on its list" {
  var ledger = Ledger()
  _ = ledger.post("a", :garden, day(0))
  _ = ledger.post("b", :hobbies, day(0))
  _ = ledger.post("c", :sports, day(0), [none, none, none])
  for index, other in ["a", "b"] { _ = ledger.rule_pair("c", other, (index, 0), day(1)) }
  if each(false, true) { ledger.remove(2, day(1)) }

  proposed: List<ItemId?> = each([item("c"), item("c", 1), item("c", 2)], [item("c"), item("c", 1)])
  again = ledger.post(each("c 2", "d"), each(:sports, :garden), day(2), proposed)
  expect ledger.listed(day(2)) == [again.id] and again.listed_under() is :sports
  expect ledger.post("larger", :sports, day(2), proposed + [none]).is_mixed
}

fn Ledger.correct(edit self, id: Str, category: Category, at: Moment) {
  @recategorize(@position(id), category, at)
}

// Returns each category that has slots in use, as in "garden 1, sports 2".
fn Ledger.in_use(self, now: Moment) -> Text {
  used = Category.all.filter(category => @slots_used(category, now) > 0)
  used.map(category => "{category.name} {@slots_used(category, now)}").join(", ")
}

test "a category is corrected within 24 hours of an ad's oldest item, as often as need be" {
  var ledger = Ledger()
  _ = ledger.post("a", :garden, day(0))
  _ = ledger.post("b", :garden, day(0) + 12h, [none, item("a")])
  expect ledger.correct("a", :sports, day(1)) fails :not_listed
  for category in [Category.hobbies, Category.sports] {
    ledger.correct("b", category, day(1) - 1ms)
  }

  expect ledger.correct("b", each(:garden, :sports), day(1)) fails :too_late
  expect ledger.slot_ends(:sports, day(1)) == [day(30), day(30) + 12h]
  expect ledger.in_use(day(1)) == "sports 2"
}

test "a correction needs room for all of an ad's slots, unless it's there already" {
  var ledger = Ledger()
  for id in ["a", "b"] { _ = ledger.post(id, :sports, day(0)) }
  _ = ledger.post("c", :garden, day(0), [none, none])
  expect ledger.correct("c", :sports, day(0)) fails :over_limit

  _ = ledger.has_items("c", 4, day(0))
  before = copy ledger
  expect ledger.correct("c", :hobbies, day(0)) fails :over_limit
  ledger.correct("c", :garden, day(0))
  expect ledger == before
}

test "a corrected ad's later counts are charged in its new category, on any version" {
  var ledger = Ledger()
  _ = ledger.post("a", :other, day(0), [none, none])
  _ = ledger.reword("b", "a", day(0), :hobbies)
  expect ledger.has_items("b", 1, day(0)) == 1
  ledger.correct("b", :vehicles, day(0))
  expect ledger.has_items(each("a", "b"), 3, day(2)) == -2 and ledger.in_use(day(2)) == "vehicles 3"
  expect ledger.entry("b").listed_under() is :vehicles
}

// Makes the ledger one that was saved before an ad had a record of its correction.
fn Ledger.forget_corrections(edit self) {
  @entries = @entries.map(entry => Entry { ..entry, correction: none, sent_to: none })
}

test "different takes a correction off the replaced ad, unless it has no record" {
  var ledger = Ledger()
  _ = ledger.post("a", :garden, day(0))
  _ = ledger.post("b", :hobbies, day(0), [item("a")])
  ledger.correct("b", :sports, day(0))
  is_old = each(false, true)
  if is_old { ledger.forget_corrections() }
  expect ledger.different("b", "a", day(2)) == -1
  expect ledger.in_use(day(2)) == if is_old { "sports 2" } else { "garden 1, sports 1" }
}

test "different brings back a bundle's slot that a correction of the wrong ad had taken away" {
  var ledger = Ledger()
  _ = ledger.post("both", :other, day(0), [none, none])
  ledger.correct("both", :garden, day(0))
  _ = ledger.post("a", :garden, day(0), [item("both")])
  ledger.correct("a", :sports, day(0))
  expect ledger.different("a", "both", day(1)) == -1
  expect ledger.lists(day(1)) == [("both", :garden), ("a", :sports)]
  expect ledger.in_use(day(1)) == "garden 2, sports 1"
}

test "same goes by the latest correction, if that was in the earlier ad's 24 hours" {
  var ledger = Ledger()
  _ = ledger.post("a", :garden, day(0))
  ledger.correct("a", :hobbies, day(0))
  _ = ledger.post("b", :garden, day(0) + 12h)
  ledger.correct("b", :other, day(0) + 12h)
  _ = ledger.reword("c", "b", day(0) + 12h)
  (id, at, expected) = each(
    ("a", day(1) - 1ms, "sports 1"),
    ("c", day(1) - 1ms, "sports 1"),
    ("c", day(1), "hobbies 1"),
  )
  ledger.correct(id, :sports, at)
  expect ledger.same("b", "a", day(2)) == 1 and ledger.in_use(day(2)) == expected

  // Parting them again gives each its own correction.
  expect ledger.different("b", "a", day(2)) == -1
  expect ledger.lists(day(2))
    == if id == "a" { [("a", :sports), ("c", :other)] } else { [("a", :hobbies), ("c", :sports)] }
}

test "same moves an earlier item's slot only if a corrected bundle would leave its list" {
  var ledger = Ledger()
  for id in ["a", "b"] { _ = ledger.post(id, :garden, day(0)) }
  _ = ledger.post("c", :sports, day(0), [none, none])
  ledger.correct("c", :hobbies, day(0))
  for index, other in ["a", "b"] {
    expect ledger.rule_pair("c", other, (index, 0), day(1)) == 1
    expect ledger.in_use(day(1)) == "garden {2 - index}, hobbies 1"
    expect ledger.entry("c").listed_under() is :hobbies
  }
}

test "an item that a count added goes with its ad when different moves that" {
  var ledger = Ledger()
  _ = ledger.post("a", :garden, day(0))
  _ = ledger.post("b", :hobbies, day(0), [item("a")])
  _ = ledger.reword("c", "b", day(0), :other)
  expect ledger.has_items(each("b", "c"), 2, day(0)) == -1 and ledger.in_use(day(0)) == "garden 2"
  expect ledger.different("b", "a", day(1)) == -1 and ledger.in_use(day(1)) == "garden 1, hobbies 2"
}

test "a corrected item keeps its category, whichever of a counted bundle's slots it has" {
  var ledger = Ledger()
  _ = ledger.post("all", :garden, day(0), [none, none, none])
  for index in each([0, 2], [2, 0], [1, 2]) {
    _ = ledger.post("{index}", :garden, day(0), [item("all", index)])
  }

  ledger.correct("2", :sports, day(0))
  lists = ledger.lists(day(0))
  for count in [2, 3, 2] {
    _ = ledger.has_items("all", count, day(2))
    expect ledger.lists(day(2)) == lists
    expect ledger.in_use(day(2)) == "garden {count - 1}, sports 1"
  }
}

test "correcting one item of a bundle moves its slot alone, and the bundle is then mixed" {
  var ledger = Ledger()
  _ = ledger.post("both", :garden, day(0), [none, none])
  for index, id in ["a", "b"] { _ = ledger.post(id, :garden, day(0), [item("both", index)]) }
  ledger.correct("a", :sports, day(0))
  expect ledger.in_use(day(0)) == "garden 1, sports 1"
    and ledger.entry("b").listed_under() is :garden
  expect ledger.reword(each("both 2", "reworded"), "both", day(0), each(:garden, :sports)).is_mixed

  ledger.correct("b", :sports, day(0))
  again = ledger.post("both 3", :garden, day(0))
  expect ledger.listed(day(0)) == [again.id] and again.listed_under() is :sports
}

test "a split bundle that a ruling has listed again can be edited" {
  var ledger = Ledger()
  _ = ledger.post("both", :garden, day(0), [none, none])
  _ = ledger.post("a", :garden, day(0), [item("both")])
  ledger.correct("a", :sports, day(0))
  if each(false, true) { ledger.forget_corrections() }
  expect ledger.different("a", "both", day(1)) == -1
  expect ledger.post("both 2", :sports, day(1)).listed_under() is :garden
  expect ledger.listed(day(1)) == ["a", "both 2"]
}

test "a correction brings together a bundle that a ruling has mixed, for good" {
  var ledger = Ledger()
  for id in ["a", "b"] { _ = ledger.post(id, :garden, day(0)) }
  _ = ledger.post("c", :sports, day(0), [none, none])
  _ = ledger.rule_pair("c", "a", (0, 0), day(0))
  expect ledger.post("c 2", :garden, day(0)).listed_under() is :sports
  ledger.correct("c 2", :hobbies, day(0))
  expect ledger.in_use(day(0)) == "garden 1, hobbies 2"
  expect ledger.rule_pair("c", "b", (1, 0), day(0)) == 1
  expect ledger.entry("c 2").listed_under() is :hobbies
}

test "nobody posts and corrects their way to more than three items on one list" {
  categories = [Category.sports, Category.garden, Category.hobbies]
  for seed in 0..300 {
    var ledger = Ledger(), rng = random.new(u64(seed))
    for number in 0..25 {
      category = categories[rng.below(3)]
      match (rng.below(5), ledger.recent(rng.below(6))) {
        (0 | 1, some(at)) => ledger.recategorize(at, category, day(0)) catch _ {}
        (2, some(at)) => _ = ledger.reword("{number}", ledger.entries[at].id, day(0), category)
        else => {
          proposed = List.filled_by(1 + rng.below(3), _ => {
            if rng.below(2) == 0 { none } else { ledger.proposal(rng.below(6)) }
          })

          _ = ledger.post("{number}", category, day(0), proposed)
        }
      }

      // Each item on a list has its slot there.
      for entry in ledger.entries.filter(each => ledger.status(each, day(0)) is :listed) {
        expect entry.things().all(thing => thing.category == entry.listed_under())
      }

      expect categories.all(each => ledger.slots_used(each, day(0)) <= 3)
    }
  }
}

// Posts the versions of two ads, "0", "1" and so on, in which each repeats the one before. But the
// second ad's first version repeats only that many items of the first ad's last.
fn two_ads(sizes: [Size], versions: [Size], wrongly_shared: Size) -> Ledger {
  var ledger = Ledger()
  for at in 0..versions.sum() {
    shared = if at == 0 { 0 } else if at == versions[0] { wrongly_shared } else { 3 }
    proposed = List.filled_by(sizes[Int(at >= versions[0])], index => {
      if index < shared { item("{at - 1}", index) } else { none }
    })

    expect not ledger.post("{at}", :sports, day(0), proposed).is_held_back
  }

  ledger
}

test "different on any versions of two ads pays for each item once, and lists both" (
  sizes: [Three; 2],
  versions: [Three; 2],
  overlap: Three,
  pairs: List<(Few, Few)>,
) {
  // Both ads have to fit in the category while they're wrongly joined.
  shared = min(overlap, min(sizes[0], sizes[1])).clamp(max(sizes.sum() - 3, 1), 3)
  var ledger = two_ads([sizes[0], sizes[1]], [versions[0], versions[1]], shared)
  scores = List.filled_by(versions.sum(), at => if at == versions[0] { 70 } else { 100 })
  for number, (a, b) in pairs.first_items(4) {
    (earlier, later) = (a % versions[0], versions[0] + b % versions[1])
    expect ledger.different_by("{later}", "{earlier}", scores, day(1), is_priced: true)
      == if number == 0 { -shared } else { 0 }
    expect ledger.all_slots(day(1)) == sizes.sum()
    expect ledger.listed(day(1)) == ["{versions[0] - 1}", "{versions.sum() - 1}"]
  }
}

type Place = Int where 0 <= it < 10

// An ad for one of two items, which is sent to one category and may be corrected to another.
data Sending { is_second: Bool, sent_to: Place, corrected_to: Place? }

// Sends the ads, an hour apart. Each repeats the last ad for its item, except that the first for
// the later item repeats the ad before it if the two `are_joined`. Returns that ad's position too.
fn sent(sendings: [Sending], are_joined: Bool) -> (Ledger, Size?) {
  var ledger = Ledger()
  turn = sendings.find_where(each => each.is_second != sendings[0].is_second)
  for at, Sending { is_second, sent_to, corrected_to } in sendings {
    now = day(0) + 1h * at
    last = sendings[..at].find_last_where(each => each.is_second == is_second)
    source = if at == turn and are_joined { some(at - 1) } else { last }
    _ = ledger.post("{at}", Category.all[sent_to], now, [
      source.map(ad => ItemId { ad: "{ad}", index: 0 }),
    ])
    if corrected_to is some(place) { ledger.correct("{at}", Category.all[place], now) }
  }

  (ledger, turn)
}

fn Ledger.lists(self, now: Moment) -> List<(Text, Category)> {
  @listed(now).map(id => (id, @entry(id).listed_under()))
}

test "after a ruling on a pair, corrected ads are where a right verdict would have put them" (
  drawn: List<Sending>,
  are_same: Bool,
) {
  // A correction to the list that an ad is on does nothing, so each of these is to a new one.
  sendings = List.filled_by(min(drawn.size, 6), at => {
    Sending { is_second, sent_to, corrected_to } = drawn[at]
    Sending { is_second, sent_to: sent_to % 4, corrected_to: corrected_to.map(_ => 4 + at) }
  })

  var (ledger, turn) = sent(sendings, are_joined: not are_same)
  (at, now) = (turn else return, day(2))
  _ = ledger.rule_pair("{at}", "{at - 1}", if are_same { some((0, 0)) } else { none }, now)
  (right, _) = sent(sendings, are_joined: are_same)
  expect ledger.lists(now) == right.lists(now) and ledger.in_use(now) == right.in_use(now)
}

test "no count moves a listed ad, or a slot, off its list" (
  drawn: List<Sending>,
  counts: List<(Few, Three)>,
) {
  sendings = drawn.first_items(6).map(each => Sending { ..each, is_second: false })
  var (ledger, _) = sent(sendings, are_joined: false)
  now = day(2)
  [(id, list)] = ledger.lists(now) else return
  for (back, count) in counts.first_items(5) {
    _ = ledger.has_items("{back % sendings.size}", count, now)
    expect ledger.lists(now) == [(id, list)]
    expect ledger.slots_used(list, now) == ledger.all_slots(now)
  }
}

test "a count's added item isn't shared with a version's, if that's spared" {
  var ledger = Ledger()
  _ = ledger.post("counted", :sports, day(0))
  _ = ledger.has_items("counted", 2, day(0))
  _ = ledger.post("a", :sports, day(40))
  _ = ledger.has_items("a", 2, day(40))
  spared = ledger.post("lamp", :sports, day(40), [item("a", 1)]).things()
  _ = ledger.submit(Arrival {
    id: "counted 2",
    category: :sports,
    fingerprint: "counted",
    at: day(40),
    repeats: [item("a")],
    spared,
  })

  expect ledger.listed(day(40)) == ["lamp", "counted 2"]
}
