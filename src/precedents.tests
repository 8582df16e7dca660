// Rules that "b" has `count` items, and that its second is what "a" offers. Both have ended by
// day 40.
fn ruled_bundle(count: ItemCount) -> Ledger {
  var ledger = Ledger()
  _ = ledger.post("a", :sports, day(0))
  _ = ledger.post("b", :sports, day(0), [none, none])
  _ = ledger.rule_pair("b", "a", (1, 0), day(1))
  _ = ledger.has_items("b", count, day(1))
  ledger
}

test "a ruling of different holds when both ads are posted again, in either order" {
  var ledger = Ledger()
  _ = ledger.post("a", :sports, day(0))
  _ = ledger.post("b", :sports, day(0), [item("a")])
  _ = ledger.different("b", "a", day(1))
  _ = ledger.post("b 2", :sports, day(2), [item("a")])
  expect ledger.listed(day(2)) == ["a", "b 2"]

  expect ledger.forget_old(day(200)).size == 3
  (first, second) = each(("a 3", "b 3"), ("b 3", "a 3"))
  _ = ledger.post(first, :sports, day(200))
  _ = ledger.post("c", :sports, day(200), [item(first)])
  expect ledger.post(second, :sports, day(200), [item("c")]).verdict() is :new
}

test "rulings of same and of a count hold when the ads are posted again" {
  var ledger = Ledger()
  for id in ["a", "b"] { _ = ledger.post(id, :sports, day(0)) }
  _ = ledger.same("b", "a", day(1))
  _ = ledger.post("c", :garden, day(0), [none, none, none, none])
  _ = ledger.has_items("c", 1, day(1))
  expect ledger.post("c 2", :garden, day(1), [none, none, none, none]).slots() == 1

  (first, second) = each(("a 2", "b 2"), ("b 2", "a 2"))
  _ = ledger.post(first, :sports, day(40))
  expect ledger.post(second, :sports, day(41)).verdict() is :edit_
}

test "a ruling of same on a bundle's item holds though its wording now reads as one item" {
  var ledger = Ledger()
  _ = ledger.post("a", :sports, day(0))
  _ = ledger.post("b", :sports, day(0), [none, none])
  expect ledger.rule_pair("b", "a", (1, 0), day(1)) == 1
  expect ledger.forget_old(day(200)).size == 2

  for id in each(["a 2", "b 2"], ["b 2", "a 2"]) { _ = ledger.post(id, :sports, day(200)) }
  expect ledger.entry("b 2").thing_at(1) == ledger.entry("a 2").thing_at(0)
  expect ledger.slots_used(:sports, day(200)) == 2
}

test "a ruling of same holds for an item that outlasts its bundle" {
  var ledger = Ledger()
  _ = ledger.post("a", :sports, day(0))
  _ = ledger.post("b", :sports, day(0), [none, none])
  _ = ledger.rule_pair("b", "a", (1, 0), day(1))

  _ = ledger.post("old", :garden, day(40))
  _ = ledger.post("b 2", :garden, day(60), [item("old"), none])
  expect ledger.post("a 2", :sports, day(71)).verdict() is :repost
}

test "rulings of same and of a count hold together, however the ad is read next time" {
  count = each(1, 2)
  var ledger = ruled_bundle(count)
  _ = ledger.post("other", :sports, day(40))
  _ = ledger.post("a 2", :sports, day(40))
  proposed: List<ItemId?> = each([none], [none, none], [item("a 2")], [item("other"), none])
  again = ledger.post("b 2", :sports, day(40), proposed)
  expect again.thing_count() == count and again.thing_at(1) == ledger.entry("a 2").thing_at(0)
}

test "a ruling of same holds for an item that a count has folded, if its partner comes later" {
  var ledger = ruled_bundle(1)
  _ = ledger.post("b 2", :sports, day(40))
  expect ledger.post("a 2", :sports, day(40)).verdict() is :edit_
}

test "an ad that was ruled the same as two separate ones follows the later ruling" {
  var ledger = Ledger()
  for id in ["a", "b", "c"] { _ = ledger.post(id, :sports, day(0)) }
  expect ledger.same("b", "a", day(1)) == 1 and ledger.same("c", "a", day(1)) == 1

  for id in ["b 2", "c 2"] { _ = ledger.post(id, :sports, day(40)) }
  expect ledger.post("a 2", :sports, day(40)).slots() == 0
  expect ledger.listed(day(40)) == ["b 2", "a 2"]
}

test "different wins over same, if a third ad has made them clash" {
  var ledger = Ledger()
  for id in ["a", "b", "c"] { _ = ledger.post(id, :sports, day(0)) }
  expect ledger.different("c", "b", day(1)) == 0 and ledger.same("b", "a", day(1)) == 1

  _ = ledger.post("a 2", :sports, day(40))
  _ = ledger.post("c 2", :sports, day(40), [item("a 2")])
  expect ledger.post("b 2", :sports, day(40)).verdict() is :new
  expect ledger.listed(day(40)) == ["c 2", "b 2"]
}

test "a ruling is undone only by another on the same pair" {
  var ledger = Ledger()
  for id in ["a", "b", "c"] { _ = ledger.post(id, :sports, day(0)) }
  expect ledger.different("c", "b", day(1)) == 0 and ledger.same("b", "a", day(1)) == 1
  expect ledger.same("c", "a", day(1)) fails :contradicts_ruling
  expect ledger.same("c", "b", day(1)) == 1
  expect ledger.different("c", "a", day(1)) fails :contradicts_ruling
  expect ledger.different("b", "c", day(1)) == -1
  expect ledger.rulings.map(ruling => ruling.is_overturned) == [true, false, true, false]
}
