fn day(number: Int) -> Moment { Moment.epoch() + 24h * number }

// Submits an ad whose fingerprint is the first word of its id, so "a 2" is a copy of "a".
fn Ledger.post(
  edit self,
  id: Str,
  category: Category,
  at: Moment,
  repeats: [ItemId?] = [none],
) -> Entry {
  @submit(Arrival { id, category, fingerprint: id.cut(' ').0, at, repeats })
}

test "each category has three slots, which last 30 days" {
  var ledger = Ledger()
  for number in 0..3 {
    expect not ledger.post("{number}", :sports, day(number)).is_over_limit
  }

  expect ledger.post("fourth", :sports, day(30) - 1ms).is_over_limit
  expect not ledger.post("elsewhere", :garden, day(30) - 1ms).is_over_limit
  expect ledger.slot_ends(:sports, day(29)) == [day(30), day(31), day(32)]
  expect not ledger.post("later", :sports, day(30)).is_over_limit
  expect ledger.slots_used(:sports, day(30)) == 3
}

test "setting the clock back frees no slot" {
  var ledger = Ledger()
  for number in 0..3 { _ = ledger.post("{number}", :sports, day(100)) }
  expect ledger.post("fourth", :sports, day(0)).is_over_limit
}

test "an ad moves to the top once a week, until it ends" {
  var ledger = Ledger()
  _ = ledger.post("a", :sports, day(0))
  expect ledger.move_to_top(0, day(7) - 1ms) fails :too_soon
  ledger.move_to_top(0, day(7))
  expect ledger.top_at(ledger.entries[0]) == day(7)
  expect ledger.move_to_top(0, day(14) - 1ms) fails :too_soon
  expect ledger.move_to_top(0, day(30)) fails :not_listed
}

test "a removed ad keeps its slot, and can't be moved" {
  var ledger = Ledger()
  _ = ledger.post("a", :sports, day(0))
  ledger.remove(0, day(1))
  expect ledger.slots_used(:sports, day(1)) == 1
  expect ledger.move_to_top(0, day(8)) fails :not_listed
}

test "a copy of a listed ad is an edit, and a copy of a removed one is a repost" {
  var ledger = Ledger()
  expect ledger.post("a", :sports, day(0)).verdict() is :new
  expect ledger.post("a 2", :sports, day(1)).verdict() is :edit_
  expect ledger.status(ledger.entries[0], day(1)) is :replaced
  ledger.remove(1, day(1))
  expect ledger.status(ledger.entries[0], day(1)) is :replaced
  expect ledger.post("a 3", :sports, day(2)).verdict() is :repost
  expect ledger.slots_used(:sports, day(2)) == 1
}

test "a repost keeps the original's place, waiting period, category and end" {
  var ledger = Ledger()
  for id in ["a", "b", "c"] { _ = ledger.post(id, :sports, day(0)) }
  ledger.move_to_top(0, day(8))
  ledger.remove(0, day(9))
  repost = ledger.post("a 2", :garden, day(10))
  expect ledger.status(repost, day(10)) is :listed and repost.listed_under() is :sports
  expect ledger.top_at(repost) == day(8) and repost.ends_at() == day(30)
  expect ledger.move_to_top(3, day(15) - 1ms) fails :too_soon
  ledger.move_to_top(3, day(15))
  expect ledger.slots_used(:sports, day(15)) == 3 and ledger.slots_used(:garden, day(15)) == 0
  expect ledger.post("a 3", :sports, day(30)).verdict() is :new
}

test "sending an ad that was over the limit again doesn't get it listed" {
  var ledger = Ledger()
  for id in ["a", "b", "c", "d"] { _ = ledger.post(id, :sports, day(0)) }
  expect ledger.post("d 2", :sports, day(1)).is_over_limit
}

fn item(ad: Str, index: Size = 0) -> ItemId? { ItemId { ad, index } }

test "a chain of rewordings shares one slot, even when the category is full" {
  var ledger = Ledger()
  for id in ["a", "b", "c"] { _ = ledger.post(id, :sports, day(0)) }
  _ = ledger.post("d", :sports, day(1), [item("a")])
  last = ledger.post("e", :sports, day(2), [item("d")])
  expect ledger.status(last, day(2)) is :listed and ledger.next_move_at(last) == day(7)
  expect ledger.slots_used(:sports, day(2)) == 3
}

test "a copy repeats its twin, whatever was proposed" {
  var ledger = Ledger()
  for id in ["a", "b"] { _ = ledger.post(id, :sports, day(0)) }
  proposed: List<ItemId?> = each([none], [item("b")], [none, none])
  expect ledger.post("a 2", :sports, day(1), proposed).items.map(it => it.thing.first_item.ad)
    == ["a"]
}

test "a bundle takes a slot for each item that has none, or else isn't listed" {
  var ledger = Ledger()
  _ = ledger.post("a", :sports, day(0))
  expect ledger.post("big", :sports, day(1), [none, none, none]).is_over_limit
  bundle = ledger.post("b", :sports, day(2), [none, item("a"), none])
  expect bundle.verdict() is :bundle and ledger.slots_used(:sports, day(2)) == 3
  expect ledger.status(ledger.entries[0], day(2)) is :replaced

  // The new items don't lift the old one or lengthen its life, and it doesn't shorten their wait.
  expect ledger.top_at(bundle) == day(0) and bundle.ends_at() == day(30)
  expect ledger.next_move_at(bundle) == day(9)
}

test "an item that leaves its bundle keeps the bundle's waiting period" {
  var ledger = Ledger()
  _ = ledger.post("a", :sports, day(0), [none, none])
  ledger.move_to_top(0, day(7))
  single = ledger.post("b", :sports, day(8), [item("a", 1)])
  expect ledger.next_move_at(single) == day(14) and ledger.slots_used(:sports, day(8)) == 2
}

fn Ledger.rule_pair(edit self, a: Str, b: Str, items: (Size, Size)?, at: Moment) -> Int {
  @rule(@pair_ruling(@position(a), @position(b), items, "mo", at))
}

fn Ledger.same(edit self, a: Str, b: Str, at: Moment) -> Int { @rule_pair(a, b, (0, 0), at) }

fn Ledger.different(edit self, a: Str, b: Str, at: Moment) -> Int { @rule_pair(a, b, none, at) }

fn Ledger.has_items(edit self, id: Str, count: ItemCount, at: Moment) -> Int {
  @rule(@count_ruling(@position(id), count, "mo", at))
}

fn Ledger.entry(self, id: Str) -> Entry { @entries[@position(id)] }

fn Ledger.listed(self, now: Moment) -> List<Text> {
  @entries.filter(entry => @status(entry, now) is :listed).map(entry => entry.id)
}

test "an ad that was wrongly new gives back its slot once, and takes the original's wait" {
  var ledger = Ledger()
  _ = ledger.post("a", :sports, day(0))
  _ = ledger.post("b", :garden, day(3))
  _ = ledger.post("c", :garden, day(4), [item("b")])
  expect ledger.same("c", "a", day(5)) fails :took_no_slot
  expect ledger.same("a", "b", day(5)) == 1
  expect ledger.same("b", "a", day(5)) == 0
  expect ledger.slots_used(:sports, day(5)) == 1 and ledger.slots_used(:garden, day(5)) == 0
  expect ledger.listed(day(5)) == ["c"] and ledger.next_move_at(ledger.entry("c")) == day(7)
}

test "a wrong edit gives back the replaced ad, its weekly move, and the new ad's place and term" {
  var ledger = Ledger()
  _ = ledger.post("a", :sports, day(0))
  _ = ledger.post("b", :sports, day(5), [item("a")])
  _ = ledger.post("b 2", :sports, day(6))
  ledger.move_to_top(2, day(7))
  expect ledger.different("b 2", "a", day(8)) == -1
  expect ledger.listed(day(8)) == ["a", "b 2"] and ledger.entry("b").verdict() is :new
  expect ledger.next_move_at(ledger.entry("a")) == day(7)
  expect ledger.entry("b 2").ends_at() == day(35)
}

test "a wrong bundle gives back its extra slots, and a missed one takes them" {
  var ledger = Ledger()
  _ = ledger.post("a", :sports, day(0), [none, none, none])
  _ = ledger.post("a 2", :sports, day(1))
  expect ledger.has_items("a 2", 1, day(2)) == 2
  expect ledger.entry("a").verdict() is :new and ledger.entry("a 2").verdict() is :edit_
  expect ledger.has_items("a", 5, day(2)) == -4
  expect ledger.entry("a 2").thing_count() == 5 and ledger.slots_used(:sports, day(2)) == 5
  expect not ledger.post("a 3", :sports, day(3)).is_over_limit
}

test "joining a listed ad to a duplicate that the seller removed leaves it listed" {
  var ledger = Ledger()
  for id in ["a", "b"] { _ = ledger.post(id, :sports, day(0)) }
  ledger.remove(1, day(1))
  expect ledger.same("b", "a", day(2)) == 1 and ledger.listed(day(2)) == ["a"]
}

test "no ruling makes a copy new, or gives back a slot that wasn't wrongly taken" {
  var ledger = Ledger()
  for id in ["a", "a 2"] { _ = ledger.post(id, :sports, day(0)) }
  expect ledger.different("a 2", "a", day(1)) fails :is_copy
  _ = ledger.post("big", :sports, day(1), [none, none, none])
  expect ledger.has_items("big", 1, day(1)) == 0 and ledger.slots_used(:sports, day(1)) == 1
  _ = ledger.post("b", :sports, day(30))
  expect ledger.same("b", "a", day(30)) fails :too_old
  expect ledger.same("b", "big", day(30)) fails :other_over_limit
  expect ledger.has_items("a", 2, day(30)) fails :too_old
}

test "a ruling of different holds when both ads are posted again, in either order" {
  var ledger = Ledger()
  _ = ledger.post("a", :sports, day(0))
  _ = ledger.post("b", :sports, day(0), [item("a")])
  _ = ledger.different("b", "a", day(1))
  _ = ledger.post("b 2", :sports, day(2), [item("a")])
  expect ledger.listed(day(2)) == ["a", "b 2"]

  expect ledger.forget_old(day(200)).size == 3
  (first, second) = each(("a 3", "b 3"), ("b 3", "a 3"))
  _ = ledger.post(first, :sports, day(200))
  _ = ledger.post("c", :sports, day(200), [item(first)])
  expect ledger.post(second, :sports, day(200), [item("c")]).verdict() is :new
}

test "rulings of same and of a count hold when the ads are posted again" {
  var ledger = Ledger()
  for id in ["a", "b"] { _ = ledger.post(id, :sports, day(0)) }
  _ = ledger.same("b", "a", day(1))
  _ = ledger.post("c", :garden, day(0), [none, none, none, none])
  _ = ledger.has_items("c", 1, day(1))
  expect ledger.post("c 2", :garden, day(1), [none, none, none, none]).slots() == 1

  (first, second) = each(("a 2", "b 2"), ("b 2", "a 2"))
  _ = ledger.post(first, :sports, day(40))
  expect ledger.post(second, :sports, day(41)).verdict() is :edit_
}

test "a ruling is undone only by another on the same pair" {
  var ledger = Ledger()
  for id in ["a", "b", "c"] { _ = ledger.post(id, :sports, day(0)) }
  expect ledger.different("c", "b", day(1)) == 0 and ledger.same("b", "a", day(1)) == 1
  expect ledger.same("c", "a", day(1)) fails :contradicts_ruling
  expect ledger.same("c", "b", day(1)) == 1
  expect ledger.different("c", "a", day(1)) fails :contradicts_ruling
  expect ledger.different("b", "c", day(1)) == -1
  expect ledger.rulings.map(ruling => ruling.is_overturned) == [true, false, true, false]
}

test "a ruling doesn't revive an ad that has been posted again" {
  var ledger = Ledger()
  _ = ledger.post("a", :sports, day(0))
  _ = ledger.post("b", :sports, day(29), [item("a")])
  _ = ledger.post("b 2", :sports, day(31))
  expect ledger.different("b", "a", day(32)) fails :posted_again
}
