test "an item keeps its share of a counted bundle's slots when its own count is raised" {
  var ledger = Ledger()
  _ = ledger.post("all", :sports, day(0), [none, none, none])
  _ = ledger.has_items("all", 2, day(0))
  for index in [0, 2] {
    _ = ledger.post("{index}", :sports, day(0), [item("all", index)])
  }

  for count in [1, 2] {
    expect ledger.has_items("2", count, day(0)) == 1 - count and ledger.listed(day(0)) == ["0", "2"]
  }
}

test "an item that a count folded doesn't get the slot of one that an edit added" {
  var ledger = Ledger()
  _ = ledger.post("both", :sports, day(0), [none, none])
  _ = ledger.has_items("both", 1, day(0))
  _ = ledger.post("a", :sports, day(0), [item("both", 1)])
  _ = ledger.post("grown", :sports, day(0), [item("both"), none])
  for index in [0, 1] {
    _ = ledger.post("{index}", :sports, day(0), [item("grown", index)])
  }

  expect ledger.listed(day(0)) == ["0", "1"]
}

test "a ruling of different on a third ad doesn't give an ad another of a bundle's things" {
  var ledger = Ledger()
  _ = ledger.post("both", :sports, day(0), [none, none])
  _ = ledger.post("a", :sports, day(0), [item("both")])
  _ = ledger.post("b", :sports, day(0))
  expect ledger.different("b", "a", day(1)) == 0
  expect ledger.same("b", "both", day(1)) fails :contradicts_ruling
}
