fn day(number: Int) -> Moment { Moment.epoch() + 24h * number }

test "each category has three slots, which last 30 days" {
  var ledger = Ledger()
  for number in 0..3 {
    expect not ledger.submit("{number}", :sports, day(number)).is_over_limit
  }

  expect ledger.submit("fourth", :sports, day(30) - 1ms).is_over_limit
  expect not ledger.submit("elsewhere", :garden, day(30) - 1ms).is_over_limit
  expect ledger.slot_ends(:sports, day(29)) == [day(30), day(31), day(32)]
  expect not ledger.submit("later", :sports, day(30)).is_over_limit
  expect ledger.slots_used(:sports, day(30)) == 3
}

test "setting the clock back frees no slot" {
  var ledger = Ledger()
  for number in 0..3 { _ = ledger.submit("{number}", :sports, day(100)) }
  expect ledger.submit("fourth", :sports, day(0)).is_over_limit
}
