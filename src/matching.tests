import ./samples { bike, oak, oak_chairs, oak_table, reworded_bike, sample, unrelated }

// Each of these ads' items is a thing of its own, and is on the list.
fn as_earlier(ads: [Ad]) -> List<Earlier> {
  List.filled_by(ads.size, at => {
    priced = parts.of(ads[at])
    things = List.filled_by(max(priced.size, 1), index => {
      some(Thing {
        first_item: ItemId { ad: "{at}", index },
        category: :sports,
        since: Moment.epoch(),
      })
    })

    Earlier { id: "{at}", ad: ads[at], parts: priced, things, is_listed: true }
  })
}

// Returns what each of the ad's items repeats, as in "2.0" for the third ad's first item.
fn repeats_among(ad: Ad, earlier: [Earlier]) -> Text {
  judge(ad, parts.of(ad), earlier).repeats
    .map(repeat => repeat.map(item => "{item.ad}.{item.index}") else "new")
    .join(" ")
}

fn repeats(ad: Ad, earlier: [Ad]) -> Text { repeats_among(ad, as_earlier(earlier)) }

expect repeats(bike(), []) == "new"
expect repeats(bike(), [unrelated(0), unrelated(1)]) == "new"
expect repeats(reworded_bike(), [unrelated(0), bike(), unrelated(1)]) == "1.0"

test "the closest ad wins, and then the latest" {
  expect repeats(bike(), [bike(), reworded_bike()]) == "0.0"
  expect repeats(bike(), [bike(), bike()]) == "1.0"
}

test "a new ad has a finding too, about the ad that came closest" {
  helmet = sample("Bike helmet", "Barely used.", 20)
  [found] = judge(helmet, [], as_earlier([bike()])).findings else panic("one finding")
  expect not found.is_match and found.phrases == ["Barely used", "Bike"]
}

test "an ad that's told apart from the closest may repeat another, or else is shown the closest" {
  dining_set = sample("Dining chairs", "Oak, set of four. Collection only.", 60)
  expect repeats(oak_chairs(), [dining_set, oak_table()]) == "0.0"

  earlier = as_earlier([oak_table(), bike()])
  [found] = judge(oak_chairs(), [], earlier).findings else panic("one finding")
  expect found.earlier_ad == "0" and not found.is_match and found.score >= offer.match_score
  expect found.phrases == ["Solid oak. Collection only", "Oak dining"]
}

test "titles don't tell an ad from one that's off the list, or from a bundle's item" {
  var deleted = as_earlier([oak_table()])
  deleted[0].is_listed = false
  expect repeats_among(oak_chairs(), deleted) == "0.0"

  bundle = sample("Moving sale", "Oak dining table $150, lamp $10")
  expect repeats(oak_chairs(), [bundle]) == "0.0"
  expect repeats(sample("Moving sale", "Oak dining chairs $140, lamp $10"), [oak_table()])
    == "0.0 new"
}

test "the name of a price finds a single item only once that's off the list" {
  var earlier = as_earlier([sample("Bike", "Only $120. Helmet $20", 120)])
  expect repeats_among(sample("Helmet", "", 20), earlier) == "new"
  earlier[0].is_listed = false
  expect repeats_among(sample("Helmet", "", 20), earlier) == "0.0"
}

test "a bundle that was ruled to be one item is told apart by its title" {
  var earlier = as_earlier([sample("Tennis lessons", "Child $10, adult lessons $20")])
  earlier[0].things[1] = earlier[0].things[0]
  expect repeats_among(sample("Golf lessons", "Adult", 20), earlier) == "new"
}

fn lot(description: Str) -> Ad { sample("Desk, lamp and more", description, 40) }

test "each part of a bundle is matched by itself" {
  expect repeats(lot("Desk $40, lamp $10"), []) == "new new"
  expect repeats(lot("Desk $40, red mountain bike $115"), [bike()]) == "new 0.0"
  expect repeats(lot("Lamp $9, kayak $90, desk $40"), [lot("Desk $40, lamp $10")]) == "0.1 new 0.0"
}

test "a bundle is recognized without its prices, and so is one of its items" {
  earlier = [lot("Oak desk $40, brass lamp $10")]
  expect repeats(lot("Oak desk and brass lamp"), earlier) == "0.0 0.1"
  expect repeats(sample("Brass lamp", "Works well.", 10), earlier) == "0.1"
}

test "a bundle that was saved with a sentence in an item's name is matched by today's names" {
  saved = lot("Desk $40. Solid oak, with three drawers. Lamp $10.")
  var earlier = as_earlier([saved])
  earlier[0].parts[1].name = "Solid oak, with three drawers. Lamp"
  expect repeats_among(lot("{saved.description} Thanks."), earlier) == "0.0 0.1"
}

test "an ad that gains a priced extra keeps its slot" {
  grown = Ad { ..bike(), description: "{bike().description}\nYours today at $120\nHelmet $20" }
  expect repeats(grown, [bike()]) == "0.0 new"
}

test "two items can't both repeat the versions of one ad" {
  var versions = as_earlier([sample("Chair", "", 10), sample("Chair", "", 11)])
  versions[1].things = versions[0].things
  expect repeats_among(sample("Seats", "Chair $10, chair $10", 10), versions) == "1.0 new"
}

test "an item whose slot has ended isn't repeated, though the rest of its bundle is" {
  var earlier = as_earlier([lot("Desk $40, lamp $10")])
  earlier[0].things[0] = none
  expect repeats_among(lot("Desk $40, lamp $10"), earlier) == "new 0.1"
}

test "an ad that joins two earlier ads is a bundle, though it has no prices" {
  kayak = sample("Sea kayak", "Fibreglass, with a paddle.", 300)
  joined = each(
    sample(
      "Summer gear",
      "{bike().title}. {bike().description}\n{kayak.title}. {kayak.description}",
    ),
    sample("Sea kayak and red mountain bike"),
    sample("Sea kayak and mountain bike"),
  )
  expect repeats(joined, [bike(), kayak]) == "0.0 1.0"
}

test "an ad joins two that are alike only if it has the whole of both titles" {
  coats = [sample("Girls waterproof winter coat, red"), sample("Boys waterproof winter coat, blue")]
  expect repeats(sample("Boys waterproof winter coat, red"), coats) == "new"
  expect repeats(oak("Oak dining table and chairs", 250), [oak_table(), oak_chairs()]) == "0.0 1.0"
}

test "an ad that only mentions other ads isn't a bundle" {
  earlier = [sample("Kayak"), sample("Paddle")]
  expect repeats(sample("Roof rack", "Steel bars that carried my kayak and paddle."), earlier)
    == "new"
  both = sample("Bike with helmet")
  expect repeats(sample("Bicycle with a helmet"), [both, sample("Helmet")]) == "0.0"
}
