fn day(number: Int) -> Moment { Moment.epoch() + 24h * number }

test "each category has three slots, which last 30 days" {
  var ledger = Ledger()
  for number in 0..3 {
    expect not ledger.submit("{number}", :sports, day(number)).is_over_limit
  }

  expect ledger.submit("fourth", :sports, day(30) - 1ms).is_over_limit
  expect not ledger.submit("elsewhere", :garden, day(30) - 1ms).is_over_limit
  expect ledger.slot_ends(:sports, day(29)) == [day(30), day(31), day(32)]
  expect not ledger.submit("later", :sports, day(30)).is_over_limit
  expect ledger.slots_used(:sports, day(30)) == 3
}

test "setting the clock back frees no slot" {
  var ledger = Ledger()
  for number in 0..3 { _ = ledger.submit("{number}", :sports, day(100)) }
  expect ledger.submit("fourth", :sports, day(0)).is_over_limit
}

test "an ad moves to the top once a week, until it ends" {
  var ledger = Ledger()
  _ = ledger.submit("a", :sports, day(0))
  expect ledger.move_to_top(0, day(7) - 1ms) fails :too_soon
  ledger.move_to_top(0, day(7))
  expect ledger.top_at(ledger.entries[0]) == day(7)
  expect ledger.move_to_top(0, day(14) - 1ms) fails :too_soon
  expect ledger.move_to_top(0, day(30)) fails :not_listed
}

test "a removed ad keeps its slot, and can't be moved" {
  var ledger = Ledger()
  _ = ledger.submit("a", :sports, day(0))
  ledger.remove(0, day(1))
  expect ledger.slots_used(:sports, day(1)) == 1
  expect ledger.move_to_top(0, day(8)) fails :not_listed
}
