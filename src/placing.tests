// Makes the ledger one that was saved before an ad had a record of its correction.
fn Ledger.forget_corrections(edit self) {
  @entries = @entries.map(entry => Entry { ..entry, correction: none, sent_to: none })
}

type Place = Int where 0 <= it < 10

// An ad for one of two items, which is sent to one category and may be corrected to another.
data Sending { is_second: Bool, sent_to: Place, corrected_to: Place? }

// Sends the ads, an hour apart. Each repeats the last ad for its item, except that the first for
// the later item repeats the ad before it if the two `are_joined`. Returns that ad's position too.
fn sent(sendings: [Sending], are_joined: Bool) -> (Ledger, Size?) {
  var ledger = Ledger()
  turn = sendings.find_where(each => each.is_second != sendings[0].is_second)
  for at, Sending { is_second, sent_to, corrected_to } in sendings {
    now = day(0) + 1h * at
    last = sendings[..at].find_last_where(each => each.is_second == is_second)
    source = if at == turn and are_joined { some(at - 1) } else { last }
    _ = ledger.post("{at}", Category.all[sent_to], now, [
      source.map(ad => ItemId { ad: "{ad}", index: 0 }),
    ])
    if corrected_to is some(place) { ledger.correct("{at}", Category.all[place], now) }
  }

  (ledger, turn)
}

fn Ledger.lists(self, now: Moment) -> List<(Text, Category)> {
  @listed(now).map(id => (id, @entry(id).listed_under()))
}

test "a corrected ad's later counts are charged in its new category, on any version" {
  var ledger = Ledger()
  _ = ledger.post("a", :other, day(0), [none, none])
  _ = ledger.reword("b", "a", day(0), :hobbies)
  expect ledger.has_items("b", 1, day(0)) == 1
  ledger.correct("b", :vehicles, day(0))
  expect ledger.has_items(each("a", "b"), 3, day(2)) == -2 and ledger.in_use(day(2)) == "vehicles 3"
  expect ledger.entry("b").listed_under() is :vehicles
}

test "no count moves a listed ad, or a slot, off its list" (
  drawn: List<Sending>,
  counts: List<(Few, Three)>,
) {
  sendings = drawn.first_items(6).map(each => Sending { ..each, is_second: false })
  var (ledger, _) = sent(sendings, are_joined: false)
  now = day(2)
  [(id, list)] = ledger.lists(now) else return
  for (back, count) in counts.first_items(5) {
    _ = ledger.has_items("{back % sendings.size}", count, now)
    expect ledger.lists(now) == [(id, list)]
    expect ledger.slots_used(list, now) == ledger.all_slots(now)
  }
}

test "a corrected item keeps its category, whichever of a counted bundle's slots it has" {
  var ledger = Ledger()
  _ = ledger.post("all", :garden, day(0), [none, none, none])
  for index in each([0, 2], [2, 0], [1, 2]) {
    _ = ledger.post("{index}", :garden, day(0), [item("all", index)])
  }

  ledger.correct("2", :sports, day(0))
  lists = ledger.lists(day(0))
  for count in [2, 3, 2] {
    _ = ledger.has_items("all", count, day(2))
    expect ledger.lists(day(2)) == lists
    expect ledger.in_use(day(2)) == "garden {count - 1}, sports 1"
  }
}

test "different takes a correction off the replaced ad, unless it has no record" {
  var ledger = Ledger()
  _ = ledger.post("a", :garden, day(0))
  _ = ledger.post("b", :hobbies, day(0), [item("a")])
  ledger.correct("b", :sports, day(0))
  is_old = each(false, true)
  if is_old { ledger.forget_corrections() }
  expect ledger.different("b", "a", day(2)) == -1
  expect ledger.in_use(day(2)) == if is_old { "sports 2" } else { "garden 1, sports 1" }
}

test "different brings back a bundle's slot that a correction of the wrong ad had taken away" {
  var ledger = Ledger()
  _ = ledger.post("both", :other, day(0), [none, none])
  ledger.correct("both", :garden, day(0))
  _ = ledger.post("a", :garden, day(0), [item("both")])
  ledger.correct("a", :sports, day(0))
  expect ledger.different("a", "both", day(1)) == -1
  expect ledger.lists(day(1)) == [("both", :garden), ("a", :sports)]
  expect ledger.in_use(day(1)) == "garden 2, sports 1"
}

test "an item that a count added goes with its ad when different moves that" {
  var ledger = Ledger()
  _ = ledger.post("a", :garden, day(0))
  _ = ledger.post("b", :hobbies, day(0), [item("a")])
  _ = ledger.reword("c", "b", day(0), :other)
  expect ledger.has_items(each("b", "c"), 2, day(0)) == -1 and ledger.in_use(day(0)) == "garden 2"
  expect ledger.different("b", "a", day(1)) == -1 and ledger.in_use(day(1)) == "garden 1, hobbies 2"
}

test "a split bundle that a ruling has listed again can be edited" {
  var ledger = Ledger()
  _ = ledger.post("both", :garden, day(0), [none, none])
  _ = ledger.post("a", :garden, day(0), [item("both")])
  ledger.correct("a", :sports, day(0))
  if each(false, true) { ledger.forget_corrections() }
  expect ledger.different("a", "both", day(1)) == -1
  expect ledger.post("both 2", :sports, day(1)).listed_under() is :garden
  expect ledger.listed(day(1)) == ["a", "both 2"]
}

test "same goes by the latest correction, if that was in the earlier ad's 24 hours" {
  var ledger = Ledger()
  _ = ledger.post("a", :garden, day(0))
  ledger.correct("a", :hobbies, day(0))
  _ = ledger.post("b", :garden, day(0) + 12h)
  ledger.correct("b", :other, day(0) + 12h)
  _ = ledger.reword("c", "b", day(0) + 12h)
  (id, at, expected) = each(
    ("a", day(1) - 1ms, "sports 1"),
    ("c", day(1) - 1ms, "sports 1"),
    ("c", day(1), "hobbies 1"),
  )
  ledger.correct(id, :sports, at)
  expect ledger.same("b", "a", day(2)) == 1 and ledger.in_use(day(2)) == expected

  // Parting them again gives each its own correction.
  expect ledger.different("b", "a", day(2)) == -1
  expect ledger.lists(day(2))
    == if id == "a" { [("a", :sports), ("c", :other)] } else { [("a", :hobbies), ("c", :sports)] }
}

test "same moves an earlier item's slot only if a corrected bundle would leave its list" {
  var ledger = Ledger()
  for id in ["a", "b"] { _ = ledger.post(id, :garden, day(0)) }
  _ = ledger.post("c", :sports, day(0), [none, none])
  ledger.correct("c", :hobbies, day(0))
  for index, other in ["a", "b"] {
    expect ledger.rule_pair("c", other, (index, 0), day(1)) == 1
    expect ledger.in_use(day(1)) == "garden {2 - index}, hobbies 1"
    expect ledger.entry("c").listed_under() is :hobbies
  }
}

test "after a ruling on a pair, corrected ads are where a right verdict would have put them" (
  drawn: List<Sending>,
  are_same: Bool,
) {
  // A correction to the list that an ad is on does nothing, so each of these is to a new one.
  sendings = List.filled_by(min(drawn.size, 6), at => {
    Sending { is_second, sent_to, corrected_to } = drawn[at]
    Sending { is_second, sent_to: sent_to % 4, corrected_to: corrected_to.map(_ => 4 + at) }
  })

  var (ledger, turn) = sent(sendings, are_joined: not are_same)
  (at, now) = (turn else return, day(2))
  _ = ledger.rule_pair("{at}", "{at - 1}", if are_same { some((0, 0)) } else { none }, now)
  (right, _) = sent(sendings, are_joined: are_same)
  expect ledger.lists(now) == right.lists(now) and ledger.in_use(now) == right.in_use(now)
}
