// Which ads are bundles, and what they cost.
import server/scenarios { day, wait }
import /src/ad { Ad, Category }
import /src/main { with_server }
import /src/samples { ad_in, bike, sample, unrelated }
import /src/scenes { judged, listed, log_in, posted, sign_up, slots_used, submit }

fn cars(lines: [Str], category: Category) -> Ad {
  Ad { ..sample("Cars for sale", lines.join("\n"), 2000), category }
}

const desk = "Desk £40. Solid oak, with three drawers."
const lamp = "Lamp £10. Brass, with a green shade."

fn desk_and_lamp() -> Ad { ad_in(:furniture, "Desk and lamp", "{desk} {lamp}", 50) }

test "a bundle takes a slot for each item, and its copy takes none" with scenarios {
  with_server(() => {
    ann = sign_up("ann")
    bundle = submit(ann, sample("Clearing out", "Kayak $200, golf clubs $80"))
    expect bundle.text_at("verdict") == "bundle" and bundle.int_at("slots") == 2
    again = submit(ann, sample("CLEARING OUT", "kayak $2 00 golfclubs $8.0"))
    expect again.int_at("items") == 2 and again.int_at("slots") == 0
    expect submit(ann, sample("More", "Skis $50, dartboard $5")).text_at("status") == "over_limit"
    expect listed() == [again.text_at("id")] and slots_used(ann) == 2
  })
}

test "two named prices of one kind make a bundle, and so does also" with scenarios {
  (ad, items) = each(
    (sample("Rooms to let", "Attic room £100 per week\nGarden room £120 per week", 100), 2),
    (sample("Red bike", "£120. Also a helmet for £20", 120), 2),
    (sample("Moving sale", "£40 desk, £10 lamp", 40), 2),
    (sample("Red bike", "£120. Helmet £20. Lock £10.", 120), 3),
  )
  with_server(() => {
    ann = sign_up("ann")
    reply = submit(ann, ad)
    expect reply.text_at("verdict") == "bundle" and reply.int_at("items") == items
    expect slots_used(ann) == items
  })
}

test "one item with a second price takes one slot" with scenarios {
  ad = each(
    sample("Sofa", "£200, or £220 delivered", 200),
    sample("Canon camera", "Selling for £300. These go for £450 on eBay.", 300),
    sample("Double room", "£110 per week or £475 per month", 475),
    sample(
      "Ford Fiesta 2014",
      "Road tax £30 a year. New clutch fitted at £450. Price £3400.",
      3400,
    ),
  )
  with_server(() => {
    ann = sign_up("ann")
    reply = submit(ann, ad)
    expect reply.text_at("verdict") == "new" and reply.int_at("items") == 1
    expect slots_used(ann) == 1
  })
}

test "one item whose details are listed with numbers takes one slot" with scenarios {
  ad = each(
    sample("Desk", "Width 120\nDepth 60\nHeight 75", 60),
    sample("Flat to let", "Rent: 475\nBedrooms: 2\nBathrooms: 1", 475),
    sample("Sofa", "Grey sofa 200\nCall Ann on 07700 900123", 200),
    sample("Sofa", "Comfy sofa, was 400\nGrey sofa now 200", 200),
  )
  with_server(() => {
    ann = sign_up("ann")
    expect submit(ann, ad).text_at("verdict") == "new" and slots_used(ann) == 1
  })
}

test "a deleted ad with a second price is a repost when it's reworded" with scenarios {
  with_server(() => {
    ann = sign_up("ann")
    sofa = posted(ann, sample("Sofa", "£200, or £220 delivered", 200))
    expect ann.delete("/ads/{sofa}").status() == 204
    couch = submit(ann, sample("Grey couch", "Seats five, from DFS, three years old", 200))
    expect couch.text_at("verdict") == "repost" and slots_used(ann) == 1
  })
}

test "a bundle of items with slots in two categories isn't listed" with scenarios {
  with_server(() => {
    ann = sign_up("ann")
    fiesta = posted(ann, ad_in(:vehicles, "Ford Fiesta", "", 2000))
    civic = posted(ann, ad_in(:other, "Honda Civic", "", 3000))
    both = submit(ann, cars(["Ford Fiesta £2000", "Honda Civic £3000"], :vehicles))
    expect both.status() == 202 and both.text_at("verdict") == "bundle"
    expect both.text_at("status") == "mixed_categories"
    expect listed(:vehicles) == [fiesta] and listed(:other) == [civic]
    expect slots_used(ann, :vehicles) == 1 and slots_used(ann, :other) == 1
  })
}

test "a bundle's new items count in the category that it was sent to" with scenarios {
  with_server(() => {
    ann = sign_up("ann")
    _ = posted(ann, ad_in(:other, "Ford Fiesta", "", 2000))
    _ = posted(ann, ad_in(:other, "Honda Civic", "", 3000))
    lines = ["Ford Fiesta £2000", "Honda Civic £3000", "Skoda Fabia £1800"]
    two = submit(ann, cars(lines[..2], :vehicles))
    expect two.int_at("slots") == 0 and listed(:other) == [two.text_at("id")]

    expect submit(ann, cars(lines, :vehicles)).text_at("status") == "mixed_categories"
    expect slots_used(ann, :vehicles) == 0 and listed(:other) == [two.text_at("id")]
    three = posted(ann, cars(lines, :other))
    expect listed(:other) == [three] and slots_used(ann, :other) == 3
  })
}

test "a bundle that was over the limit isn't made new by other spacing" with scenarios {
  with_server(() => {
    ann = sign_up("ann")
    text = "Desk 40 eur, lamp 10 eur, rug 5 eur, vase 2 eur"
    expect submit(ann, sample("Moving", text)).status() == 202
    again = submit(ann, sample("Moving", text.replace("eur", "e u r")))
    expect again.text_at("verdict") == "bundle" and again.status() == 202
  })
}

test "a bundle that has ended isn't charged again for an item that's still running" with scenarios {
  (bundle, again) = each(
    (sample("Kayak and red mountain bike"), sample("Kayak and red mountain bike")),
    (
      sample("Clearing out", "Red mountain bike 120 eur, kayak 100 eur"),
      sample("Clearing out", "Red mountain bike 120 e u r, kayak 100 e u r"),
    ),
  )
  with_server(() => {
    _ = posted(sign_up("ann"), bike())
    wait(day * 20)
    for ad in [sample("Kayak", "Fibreglass, with a paddle."), bundle] {
      _ = posted(log_in("ann"), ad)
    }

    // The bike's slot has ended, and the bundle with it.
    wait(day * 11)
    ann = log_in("ann")
    reply = submit(ann, again)
    expect reply.int_at("items") == 2 and reply.int_at("slots") == 1 and slots_used(ann) == 2
  })
}

test "a bundle that was over the limit keeps its repeats, whatever its spacing" with scenarios {
  with_server(() => {
    ann = sign_up("ann")
    for ad in [bike(), unrelated(0), unrelated(1)] { _ = posted(ann, ad) }
    text = "Red mountain bike 120 eur, tent 40 eur"
    expect submit(ann, sample("Clearing out", text)).int_at("slots") == 1
    expect submit(ann, sample("Clearing out", text.replace("eur", "e u r"))).int_at("slots") == 1
  })
}

test "a deleted bundle that comes back with its items swapped is a repost of both" with scenarios {
  with_server(() => {
    ann = sign_up("ann")
    first = submit(ann, desk_and_lamp())
    expect ann.delete("/ads/{first.text_at("id")}").status() == 204

    wait(day)
    again = submit(ann, ad_in(:other, "Desk and lamp", "{lamp} {desk}", 50))
    expect judged(again) == "bundle 2 0" and listed(:furniture) == [again.text_at("id")]
    for field in ["top_at", "next_move_at"] { expect again.text_at(field) == first.text_at(field) }
    expect slots_used(ann, :furniture) == 2 and slots_used(ann, :other) == 0
  })
}

test "a bundle in one paragraph is cut down for nothing" with scenarios {
  (ad, expected) = each(
    (Ad { ..desk_and_lamp(), description: "Desk £40. {lamp}" }, "bundle 2 0"),
    (ad_in(:furniture, "Lamp", "Brass, with a green shade.", 10), "edit 1 0"),
    (ad_in(:furniture, "Desk", "Solid oak, with three drawers.", 40), "edit 1 0"),
  )
  with_server(() => {
    ann = sign_up("ann")
    _ = posted(ann, desk_and_lamp())
    again = submit(ann, ad)
    expect judged(again) == expected and listed(:furniture) == [again.text_at("id")]
    expect slots_used(ann, :furniture) == 2
  })
}
