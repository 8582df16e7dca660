// Returns a ledger with a bundle, and an earlier ad "n" for each item n that `is_repeat`.
fn ledger_with_bundle(is_repeat: [Bool]) -> Ledger {
  var ledger = Ledger()
  for at in 0..is_repeat.size {
    _ = ledger.post("{at}", if is_repeat[at] { :sports } else { :garden }, day(0))
  }

  bundle = ledger.post(
    "bundle",
    :sports,
    day(1),
    List.filled_by(is_repeat.size, at => {
      if is_repeat[at] { item("{at}") } else { none }
    }),
  )

  expect not bundle.is_held_back
  ledger
}

test "an ad that was wrongly new gives back its slot once, and takes the original's wait" {
  var ledger = Ledger()
  _ = ledger.post("a", :sports, day(0))
  _ = ledger.post("b", :garden, day(3))
  _ = ledger.post("c", :garden, day(4), [item("b")])
  expect ledger.same("c", "a", day(5)) fails :took_no_slot
  expect ledger.same("a", "b", day(5)) == 1
  expect ledger.same("b", "a", day(5)) == 0
  expect ledger.slots_used(:sports, day(5)) == 1 and ledger.slots_used(:garden, day(5)) == 0
  expect ledger.listed(day(5)) == ["c"] and ledger.next_move_at(ledger.entry("c")) == day(7)
}

test "a wrong edit gives back the replaced ad, its weekly move, and the new ad's place and term" {
  var ledger = Ledger()
  _ = ledger.post("a", :sports, day(0))
  _ = ledger.post("b", :sports, day(5), [item("a")])
  _ = ledger.post("b 2", :sports, day(6))
  ledger.move_to_top(2, day(7))
  expect ledger.different("b 2", "a", day(8)) == -1
  expect ledger.listed(day(8)) == ["a", "b 2"] and ledger.entry("b").verdict() is :new
  expect ledger.next_move_at(ledger.entry("a")) == day(7)
  expect ledger.entry("b 2").ends_at() == day(35)
}

test "a wrong bundle gives back its extra slots, and a missed one takes them" {
  var ledger = Ledger()
  _ = ledger.post("a", :sports, day(0), [none, none, none])
  _ = ledger.post("a 2", :sports, day(1))
  expect ledger.has_items("a 2", 1, day(2)) == 2
  expect ledger.entry("a").verdict() is :new and ledger.entry("a 2").verdict() is :edit_
  expect ledger.has_items("a", 5, day(2)) == -4
  expect ledger.entry("a 2").thing_count() == 5 and ledger.slots_used(:sports, day(2)) == 5
  expect not ledger.post("a 3", :sports, day(3)).is_held_back
}

test "a count that's raised again brings back a repeat before it charges a slot" {
  var ledger = Ledger()
  for id in ["a", "b"] { _ = ledger.post(id, :sports, day(0)) }
  _ = ledger.post("c", :sports, day(0), [none, item("a"), item("b")])
  expect ledger.has_items("c", 1, day(1)) == 1 and ledger.has_items("c", 2, day(1)) == 0
}

test "a count can be raised after an item that it folded was ruled different" {
  var ledger = Ledger()
  for id in ["a", "b"] { _ = ledger.post(id, :garden, day(0)) }
  _ = ledger.post("c", :sports, day(0), [item("a"), item("b")])
  expect ledger.has_items("c", 1, day(1)) == 0 and ledger.different("c", "b", day(1)) == 0
  expect ledger.has_items("c", 2, day(1)) == -1 and ledger.listed(day(1)) == ["b", "c"]
}

test "joining a listed ad to a duplicate that the seller removed leaves it listed" {
  var ledger = Ledger()
  for id in ["a", "b"] { _ = ledger.post(id, :sports, day(0)) }
  ledger.remove(1, day(1))
  expect ledger.same("b", "a", day(2)) == 1 and ledger.listed(day(2)) == ["a"]
}

test "no ruling makes a copy new, or gives back a slot that wasn't wrongly taken" {
  var ledger = Ledger()
  for id in ["a", "a 2"] { _ = ledger.post(id, :sports, day(0)) }
  expect ledger.different("a 2", "a", day(1)) fails :is_copy
  _ = ledger.post("big", :sports, day(1), [none, none, none])
  expect ledger.has_items("big", 1, day(1)) == 0 and ledger.slots_used(:sports, day(1)) == 1
  _ = ledger.post("b", :sports, day(30))
  expect ledger.same("b", "a", day(30)) fails :too_old
  expect ledger.same("b", "big", day(30)) fails :other_over_limit
  expect ledger.has_items("a", 2, day(30)) fails :too_old
}

test "a ruling doesn't revive an ad that has been posted again" {
  var ledger = Ledger()
  _ = ledger.post("a", :sports, day(0))
  _ = ledger.post("b", :sports, day(29), [item("a")])
  _ = ledger.post("b 2", :sports, day(31))
  expect ledger.different("b", "a", day(32)) fails :posted_again
}

test "different doesn't revive a second posting that its wording's count wasn't made on" {
  var ledger = Ledger()
  _ = ledger.post("a", :sports, day(0))
  _ = ledger.post("both", :sports, day(27), [none, item("a")])
  _ = ledger.post("both 2", :sports, day(30), [none, none])
  _ = ledger.has_items("both", 1, day(30))
  expect ledger.different("both", "a", day(30)) fails :contradicts_ruling
}

test "after a ruling, everything is as if the verdict had been right from the start" {
  now = day(9)
  truth: List<Int?> = [
    none,
    each(none, some(0)),
    each(none, some(0), some(1)),
    each(none, some(1), some(2)),
  ]
  var judged = copy truth
  wrong = each(1..4)
  other = truth[wrong] else each(0..wrong)
  judged[wrong] = if truth[wrong] is none { some(other) } else { none }

  var ledger = ledger_of(judged)
  _ = ledger.rule_pair("{wrong}", "{other}", truth[wrong].map(_ => (0, 0)), now)
  right = ledger_of(truth)
  expect ledger.listed(now) == right.listed(now)
  expect Category.all.all(it => ledger.slot_ends(it, now) == right.slot_ends(it, now))
  for at, entry in ledger.entries {
    expect ledger.next_move_at(entry) == right.next_move_at(right.entries[at])
    expect ledger.top_at(entry) == right.top_at(right.entries[at])
    expect entry.ends_at() == right.entries[at].ends_at()
  }
}

test "a count that's been corrected costs what the right count would have" {
  var right = ledger_with_bundle([each(true, false), each(true, false), each(true, false)])
  var corrected = copy right
  _ = corrected.has_items("bundle", each(1..=4), day(2))

  // A count doesn't say which items it keeps, so one with a `different` is put back to all three.
  (count, other): (ItemCount, Int?) = if each(true, false) {
    (each(1..=4), none)
  } else {
    (3, each(0..3))
  }

  if other is some(at) {
    _ = right.different("bundle", "{at}", day(2))
    _ = corrected.different("bundle", "{at}", day(2))
  }

  _ = right.has_items("bundle", count, day(2))
  _ = corrected.has_items("bundle", count, day(2))
  expect corrected.all_slots(day(2)) == right.all_slots(day(2))
  expect corrected.listed(day(2)) == right.listed(day(2))
}
