import ./samples { bike, reworded_bike, sample, unrelated }

// Returns what each of the ad's items repeats, as in "2.0" for the third ad's first item.
fn repeats(ad: Ad, earlier: [Ad]) -> Text {
  known = List.filled_by(earlier.size, at => Earlier { id: "{at}", ad: earlier[at] })
  judge(ad, known).repeats
    .map(repeat => repeat.map(item => "{item.ad}.{item.index}") else "new")
    .join(" ")
}

expect repeats(bike(), []) == "new"
expect repeats(bike(), [unrelated(0), unrelated(1)]) == "new"
expect repeats(reworded_bike(), [unrelated(0), bike(), unrelated(1)]) == "1.0"

test "the closest ad wins, and then the latest" {
  expect repeats(bike(), [bike(), reworded_bike()]) == "0.0"
  expect repeats(bike(), [bike(), bike()]) == "1.0"
}

test "a new ad has a finding too, about the ad that came closest" {
  helmet = sample("Bike helmet", "Barely used.", 20)
  [found] = judge(helmet, [Earlier { id: "a", ad: bike() }]).findings else panic("one finding")
  expect not found.is_match and found.phrases == ["Barely used", "Bike"]
}
