import random

test "a category is corrected within 24 hours of an ad's oldest item, as often as need be" {
  var ledger = Ledger()
  _ = ledger.post("a", :garden, day(0))
  _ = ledger.post("b", :garden, day(0) + 12h, [none, item("a")])
  expect ledger.correct("a", :sports, day(1)) fails :not_listed
  for category in [Category.hobbies, Category.sports] {
    ledger.correct("b", category, day(1) - 1ms)
  }

  expect ledger.correct("b", each(:garden, :sports), day(1)) fails :too_late
  expect ledger.slot_ends(:sports, day(1)) == [day(30), day(30) + 12h]
  expect ledger.in_use(day(1)) == "sports 2"
}

test "a correction needs room for all of an ad's slots, unless it's there already" {
  var ledger = Ledger()
  for id in ["a", "b"] { _ = ledger.post(id, :sports, day(0)) }
  _ = ledger.post("c", :garden, day(0), [none, none])
  expect ledger.correct("c", :sports, day(0)) fails :over_limit

  _ = ledger.has_items("c", 4, day(0))
  before = copy ledger
  expect ledger.correct("c", :hobbies, day(0)) fails :over_limit
  ledger.correct("c", :garden, day(0))
  expect ledger == before
}

test "correcting one item of a bundle moves its slot alone, and the bundle is then mixed" {
  var ledger = Ledger()
  _ = ledger.post("both", :garden, day(0), [none, none])
  for index, id in ["a", "b"] { _ = ledger.post(id, :garden, day(0), [item("both", index)]) }
  ledger.correct("a", :sports, day(0))
  expect ledger.in_use(day(0)) == "garden 1, sports 1"
    and ledger.entry("b").listed_under() is :garden
  expect ledger.reword(each("both 2", "reworded"), "both", day(0), each(:garden, :sports)).is_mixed

  ledger.correct("b", :sports, day(0))
  again = ledger.post("both 3", :garden, day(0))
  expect ledger.listed(day(0)) == [again.id] and again.listed_under() is :sports
}

test "a correction brings together a bundle that a ruling has mixed, for good" {
  var ledger = Ledger()
  for id in ["a", "b"] { _ = ledger.post(id, :garden, day(0)) }
  _ = ledger.post("c", :sports, day(0), [none, none])
  _ = ledger.rule_pair("c", "a", (0, 0), day(0))
  expect ledger.post("c 2", :garden, day(0)).listed_under() is :sports
  ledger.correct("c 2", :hobbies, day(0))
  expect ledger.in_use(day(0)) == "garden 1, hobbies 2"
  expect ledger.rule_pair("c", "b", (1, 0), day(0)) == 1
  expect ledger.entry("c 2").listed_under() is :hobbies
}

test "nobody posts and corrects their way to more than three items on one list" {
  categories = [Category.sports, Category.garden, Category.hobbies]
  for seed in 0..300 {
    var ledger = Ledger(), rng = random.new(u64(seed))
    for number in 0..25 {
      category = categories[rng.below(3)]
      match (rng.below(5), ledger.recent(rng.below(6))) {
        (0 | 1, some(at)) => ledger.recategorize(at, category, day(0)) catch _ {}
        (2, some(at)) => _ = ledger.reword("{number}", ledger.entries[at].id, day(0), category)
        else => {
          proposed = List.filled_by(1 + rng.below(3), _ => {
            if rng.below(2) == 0 { none } else { ledger.proposal(rng.below(6)) }
          })

          _ = ledger.post("{number}", category, day(0), proposed)
        }
      }

      // Each item on a list has its slot there.
      for entry in ledger.entries.filter(each => ledger.status(each, day(0)) is :listed) {
        expect entry.things().all(thing => thing.category == entry.listed_under())
      }

      expect categories.all(each => ledger.slots_used(each, day(0)) <= 3)
    }
  }
}
