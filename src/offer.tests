import ./samples { bike, reworded_bike, sample }

fn is_match(a: Ad, b: Ad) -> Bool {
  likeness = compare(Offer.of_ad(a), Offer.of_ad(b))
  expect compare(Offer.of_ad(b), Offer.of_ad(a)) == likeness
  likeness.is_match()
}

test "a reworded ad matches" {
  reworded = each(
    reworded_bike(),
    sample("BARGAIN!!!", bike().description, 120),
    sample("Trek with disc brakes", bike().description, 115),
    sample("Red mountain bike", "", 120),
    sample("Red mountain bike #2", "{bike().description} Call after six, collection only.", 90),
    sample("R e d m0untain bike", "Trekframe, 21gears & disc-brakes", 120),
    Ad { ..bike(), price_cents: 1, location: "York" },
  )
  expect is_match(bike(), reworded)
}

test "an ad that's rewritten from end to end matches" {
  sofa = sample("Grey 3-seater sofa", "IKEA Kivik, washable covers, no pets. Must collect.", 200)
  couch =
    sample("Comfy gray couch, seats three", "Kivik from Ikea. Covers can be washed. Pet free.", 190)
  expect is_match(sofa, couch)
}

test "another item doesn't match, even at the same price and place" {
  other = each(
    sample("Bike helmet", "Red, size M. Barely used.", 120),
    sample("Blue road bike", "Carbon Bianchi with 18 gears and rim brakes.", 120),
    sample("Kids bike", "With stabilisers and a bell. Barely used.", 120),
    sample("For sale", "", 120),
  )
  expect not is_match(bike(), other)
}

test "the same terms of sale don't make two items match" {
  terms = "Collection only, evenings and weekends. Cash please, no time wasters. Smoke free home."
  expect not is_match(sample("Oak dining table", terms), sample("Pine wardrobe", terms))
}

test "another model doesn't match, but another price in the title does" {
  about = "Unlocked, with box and charger."
  expect not is_match(sample("iPhone 12", about, 300), sample("iPhone 13", about, 320))
  expect is_match(sample("iPhone 12, $300", about, 300), sample("iPhone 12, $280", about, 280))
}

test "price and location decide a close case" {
  (red, blue) = (sample("Red bike"), sample("Blue bike"))
  expect is_match(red, blue)
  expect not is_match(red, Ad { ..blue, price_cents: 4_000 })
  expect not is_match(red, Ad { ..blue, location: "York" })
}

fn is_apart(a: Ad, b: Ad) -> Bool {
  (first, second) = (Offer.of_ad(a), Offer.of_ad(b))
  expect are_told_apart(first, second) == are_told_apart(second, first)
  are_told_apart(first, second)
}

test "two ads are told apart only if each title has a word that the other ad lacks" {
  expect is_apart(sample("Red bike"), sample("Blue bike"))
  expect not is_apart(sample("Red bike"), sample("Large red bike"))
  expect not is_apart(sample("Red bike"), sample("Trek bike", "In red."))
  expect not is_apart(sample("Red bike", "Trek"), sample("Red bike", "Bianchi"))
}

test "other scripts are compared too" {
  expect is_match(sample("Продам горный велосипед"), sample("ВЕЛОСИПЕД горный, срочно"))
  expect is_match(sample("出售红色山地自行车"), sample("山地自行车，红色"))
  expect not is_match(sample("出售红色山地自行车"), sample("出售实木餐桌"))
}
