import ./entry { term }
import ./ledger { max_submissions }
import ./samples { bike, Offered, reworded_bike, sample }

// Builds up a history of overlapping ads and bundles, for a shortlist to choose from.
type HistoryStep = post(Offered) | delete(u8)

fn Seller.take_part_in(edit self, event: HistoryStep) {
  match event {
    :post(offered) => _ = @post(offered.ad())
    :delete(number) => @delete_any(number)
  }
}

fn Seller.expect_shortlist_to_suffice(self, ad: Ad, meanwhile: HistoryStep?) {
  var quick = copy self
  short = quick.shortlist(ad)
  if meanwhile is some(event) { quick.take_part_in(event) }
  var slow = copy quick
  expect quick.finish(ad, short) == slow.finish(ad, everything)
}

test "the shortlist gives the verdict that comparing every ad would" (
  events: List<HistoryStep>,
  offered: Offered,
  meanwhile: HistoryStep?,
) {
  var seller = Seller()
  for event in events.first_items(20) { seller.take_part_in(event) }
  seller.expect_shortlist_to_suffice(offered.ad(), meanwhile)
}

test "the shortlist keeps each ad that a bundle's verdict turns on" {
  case: (List<Offered>, Offered, Offered?) = each(
    // The oak table took the helmet's slot.
    (
      [:priced(:bike, :bike_with_helmet), :priced(:helmet, :bike)],
      :priced(:oak_table, :bike_with_helmet),
      none,
    ),
    // The helmet was charged a second slot.
    (
      [:joined(:helmet, :oak_chairs), :priced(:oak_table, :helmet)],
      :priced(:helmet, :bike_with_helmet),
      :priced(:bike, :bike_with_helmet),
    ),
    // One of the two items was missed.
    (
      [:priced(:red_bike, :bike), :priced(:oak_table, :helmet), :joined(:bike, :bike_with_helmet)],
      :joined(:bike_with_helmet, :bike),
      :priced(:bike, :bike_with_helmet),
    ),
  )
  (earlier, offered, meanwhile) = case
  var seller = Seller()
  for each_ad in earlier { _ = seller.post(each_ad.ad()) }
  seller.expect_shortlist_to_suffice(offered.ad(), meanwhile.map(other => HistoryStep.post(other)))
}

// Whether an ad can be repeated depends on the list, which may change once the shortlist is made.
test "an ad that arrives between the shortlist and the change counts as if it had come first" (
  steps: List<CoatStep>,
  first: Coat,
  second: Coat,
) {
  var seller = Seller()
  for step in steps.first_items(20) {
    match step {
      :post(coat) => _ = seller.post(coat.ad())
      :delete(number) => seller.delete_any(number)
    }
  }

  early = seller.shortlist(second.ad())
  _ = seller.post(first.ad())
  var in_turn = copy seller
  expect seller.finish(second.ad(), early) == in_turn.post(second.ad())
}

test "an ad repeats the next closest, if the closest is listed again while it's being compared" {
  var seller = Seller()
  (girls, boys) = (sample("Girls winter coat", "", 100), sample("Boys winter coat", "", 80))
  for ad in [girls, boys] { _ = seller.post(ad) }
  for id in ["0", "1"] { seller.delete(id) }

  kids = sample("Kids winter coat", "", 105)
  early = seller.shortlist(kids)
  expect early.closest[0] == "0" and seller.post(girls).verdict() is :repost
  expect seller.finish(kids, early).verdict() is :repost
}

test "an ad is known by its prices' names, if it's deleted while another is being compared" {
  var seller = Seller()
  _ = seller.post(sample("Bike", "Only $120. Helmet $20", 120))
  _ = seller.post(sample("Hook", "For a helmet", 35))

  ad = each(sample("Helmet", "", 20), sample("Hook sale", "Helmet $20, pump $5", 25))
  early = seller.shortlist(ad)
  seller.delete("0")
  expect seller.finish(ad, early).items[0].source == :repeat(ItemId { ad: "0", index: 0 })
}

test "the shortlist has a counted bundle's copy, in case that's deleted meanwhile" {
  var seller = Seller()
  bundle = Offered.priced(:helmet, :bike_with_helmet).ad()
  _ = seller.post(bundle)
  seller.count(seller.post(Offered.priced(:helmet, :bike).ad()).id, 1)
  _ = seller.post(bundle)
  seller.expect_shortlist_to_suffice(
    Offered.single(:bike_with_helmet, false).ad(),
    HistoryStep.delete(0),
  )
}

test "the shortlist gives the right verdict if a counted ad comes or goes meanwhile" (
  events: List<HistoryStep>,
  counted: Offered,
  offered: Offered,
  meanwhile: HistoryStep?,
) {
  var seller = Seller()
  for event in events.first_items(8) { seller.take_part_in(event) }
  seller.count(seller.post(counted.ad()).id, 1)
  for event in events.last_items(2) { seller.take_part_in(event) }
  seller.expect_shortlist_to_suffice(offered.ad(), meanwhile)
}

test "the shortlist gives that verdict too if an ad ends meanwhile, by time or by a ruling" (
  coats: [Coat; 3],
  coat: Coat,
) {
  var seller = Seller()
  for earlier in coats {
    _ = seller.post(earlier.ad())
    seller.now = seller.now + 24h
  }

  for id in seller.listed() { seller.delete(id) }

  // Either the first ad is about to end, or it has, and the second is ruled to be the same.
  is_ruled = each(false, true) and coats[0] != coats[1]
  seller.now = Moment.epoch() + term - if is_ruled { 0ms } else { 1ms }
  short = seller.shortlist(coat.ad())
  if is_ruled { seller.rule_same(1, 0) } else { seller.now = seller.now + 1ms }

  var slow = copy seller
  expect seller.finish(coat.ad(), short) == slow.finish(coat.ad(), everything)
}

test "an ad repeats the next closest, if the closest ends while it's being compared" {
  var seller = Seller()
  _ = seller.post(sample("Girls winter coat", "", 100))
  seller.now = seller.now + 24h
  _ = seller.post(sample("Boys winter coat", "", 80))
  seller.delete("1")

  seller.now = Moment.epoch() + term - 1ms
  again = sample("Girls winter coat", "Warm", 100)
  early = seller.shortlist(again)
  seller.now = seller.now + 1ms
  expect seller.finish(again, early).verdict() is :repost
}

test "an ad keeps the next closest one's week, if the closest's ends while it's being compared" {
  var seller = Seller()
  for ad in [sample("Girls winter coat", "", 100), sample("Boys winter coat", "", 80)] {
    _ = seller.post(ad)
  }

  for number in 0..2 {
    seller.now = day(27 + number)
    seller.move("{number}")
    seller.delete("{number}")
  }

  seller.now = day(34) - 1ms
  again = sample("Girls winter coat", "Warm", 100)
  early = seller.shortlist(again)
  seller.now = day(34)
  entry = seller.finish(again, early)
  expect seller.ledger().top_at(entry) == day(28)
}

test "the shortlist gives that verdict too for an ad that's sent in one change with a ruling" (
  events: List<HistoryStep>,
  offered: Offered,
  meanwhile: List<HistoryStep>,
  ruled: u8,
) {
  var seller = Seller()
  for event in events.first_items(12) + [:post(offered)] { seller.take_part_in(event) }
  (at, count) = (Int(ruled) % seller.sent, each(1, 2))
  expected = seller.if_counted(at, count) else return
  early = shortlist_after(expected, seller.state, seller.account, offered.ad(), seller.now)
  for event in meanwhile.first_items(2) { seller.take_part_in(event) }

  ledger = seller.if_counted(at, count) else return
  short = early.across_ruling(seller.ledger(), ledger)
  seller.store(ledger)
  var slow = copy seller
  expect seller.finish(offered.ad(), short) == slow.finish(offered.ad(), everything)
}

test "an ad that's sent with a ruling is sent back only if too many others arrived" {
  var seller = Seller()
  for _ in 0..40 { _ = seller.post(bike()) }
  expected = seller.if_counted(0, 1) else panic("refused")
  early = shortlist_after(expected, seller.state, seller.account, reworded_bike(), seller.now)
  count = each(30, 31)
  for _ in 0..count { _ = seller.post(bike()) }

  ledger = seller.if_counted(0, 1) else panic("refused")
  short = early.across_ruling(seller.ledger(), ledger)
  seller.store(ledger)
  if count == 30 {
    expect seller.finish(reworded_bike(), short).verdict() is :edit_
  } else {
    expect seller.finish(reworded_bike(), short) fails error.Error { code: "busy", .. }
  }
}

test "an ad is sent back if too many others arrived while it was compared" {
  var seller = Seller()
  (short, count) = (seller.shortlist(reworded_bike()), each(30, 31))
  for _ in 0..count { _ = seller.post(bike()) }
  if count == 30 {
    expect seller.finish(reworded_bike(), short).verdict() is :edit_
  } else {
    expect seller.finish(reworded_bike(), short) fails error.Error { code: "busy", .. }
  }
}

test "an ad that went uncompared, since its seller had sent too many, isn't taken for new" {
  var seller = Seller()
  _ = seller.post(sample("Kayak"))
  end = Moment.epoch() + term
  for number in 1..max_submissions {
    short = shortlist(seller.state, seller.account, bike(), end - 1h)
    _ = submit(edit seller.state, seller.account, "{number}", bike(), short, end - 1h)
  }

  // The kayak stops counting between the shortlist and the change.
  ad = reworded_bike()
  early = shortlist(seller.state, seller.account, ad, end - 1ms)
  expect submit(edit seller.state, seller.account, "late", ad, early, end) fails error.Error {
    code: "busy",
    ..,
  }
}
