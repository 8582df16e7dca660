test "a ledger that was saved without judged sizes gets them, and is otherwise the same" {
  var ledger = Ledger()
  _ = ledger.post("missed", :sports, day(0))
  _ = ledger.post("priced", :garden, day(0), [none, none, none])
  _ = ledger.has_items("missed", 3, day(1))
  _ = ledger.has_items("priced", 2, day(1))
  for id in ["missed", "priced"] {
    _ = ledger.reword("reworded_{id}", id, day(2))
    _ = ledger.post("{id} copy", :sports, day(2))
  }

  expect ledger.entries.map(entry => entry.judged_size) == [1, 3, 1, 1, 3, 3]
  entries = ledger.entries.map(entry => Entry { ..entry, judged_size: 1 })
  expect LedgerV1 { entries, rulings: ledger.rulings, turns: ledger.turns }.upgraded() == ledger
}
