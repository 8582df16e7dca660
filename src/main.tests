// These tests run the real server on a simulated network, disk and clock.
import json
import tasks
import time
import server/access_test { Customer }
import server/request_search
import server/scenarios { Reply, TestClient, anonymous, as_user, day, kill, start, wait }
import server/two_worlds
import ./ad { Ad, Category }
import ./orders { Order, Same }
import ./samples {
  ad_in, bike, Goods, oak, oak_chairs, oak_table, Offered, reworded_bike, sample, unrelated,
}
import ./scenes {
  answer, latest_appeal, rule_as, appeal_ids, appealed, appointed, correct, restored_by, count_of,
  different_from, forecast, queued, listed, log_in, posted, refusal, same_as, send_appeal, sign_up,
  slots_used, submit,
}

fn with_server(scenario: fn()) {
  scenarios.run(main, settings: ["ADMIN_NAME=admin", "ADMIN_PASSWORD=admin password"], scenario)
}

test "an ad is saved once for each idempotency key, even across a crash" with scenarios {
  with_server(() => {
    ann = sign_up("ann").with_header("idempotency-key", "k")
    id = submit(ann, bike()).text_at("id")
    kill()
    start([])
    expect submit(ann, bike()).text_at("id") == id
    expect slots_used(ann) == 1
  })
}

test "a stranger's ad, or one that isn't valid, is refused" with scenarios {
  with_server(() => {
    expect submit(anonymous(), bike()).status() == 401
    ann = sign_up("ann")
    valid = `{"category":"sports","title":"Bike","price_cents":100,"location":"Leeds"}`
    expect ann.post("/ads", valid).status() == 201
    for (right, wrong) in [("sports", "boats"), ("Bike", "?!"), ("100", "-1"), ("Leeds", "")] {
      expect ann.post("/ads", valid.replace(right, wrong)).status() == 400
    }
  })
}

test "of five ads that are sent at once, three get a slot" with scenarios {
  with_server(() => {
    (ann, bo) = (sign_up("ann"), sign_up("bo"))
    statuses = simulate(only: [], () => tasks.map_index(5, i => submit(ann, unrelated(i)).status()))
    expect statuses.sorted() == [201, 201, 201, 202, 202]
    expect slots_used(ann) == 3 and slots_used(bo) == 0
  })
}

test "the list has the latest move on top, and drops removed and ended ads" with scenarios {
  with_server(() => {
    (ann, bo) = (sign_up("ann"), sign_up("bo"))
    (first, second, third) = (posted(ann, bike()), posted(bo, bike()), posted(ann, unrelated(0)))
    expect listed() == [third, second, first]
    next = anonymous().get("/categories/sports/ads?limit=2").text_at("next")
    expect anonymous().get("/categories/sports/ads?from={next}").text_at("ads.0.id") == first
    expect ann.post("/ads/{first}/top", "").text_at("error") == "too_soon"

    wait(day * 7)
    expect bo.post("/ads/{first}/top", "").status() == 404
    expect bo.delete("/ads/{first}").status() == 404
    expect ann.post("/ads/{first}/top", "").status() == 200
    expect ann.delete("/ads/{third}").status() == 204
    expect listed() == [first, second] and slots_used(ann) == 2

    wait(day * 23)
    expect listed().is_empty()
  })
}

fn trek() -> Ad { sample("Red mountain bike", "Trek, 21 gears", 120) }

fn reworded_trek() -> Ad { sample("Mountain bicycle, red", "21 gears. Trek!", 110) }

// Has Ann post an ad today, and move it to the top on another day. Returns that move's reply, on
// day 31.
fn moved_and_ended(ad: Ad, moved_on: Int) -> Reply {
  id = posted(sign_up("ann"), ad)
  wait(day * moved_on)
  moved = log_in("ann").post("/ads/{id}/top", "")
  wait(day * (31 - moved_on))
  moved
}

fn moment(reply: Reply, field: Str) -> Moment {
  time.parse(reply.text_at(field)) else panic("no time")
}

test "an ad that's posted again after its end waits out its week" with scenarios {
  with_server(() => {
    moved = moved_and_ended(trek(), 28)
    other = posted(sign_up("bo"), unrelated(0))
    again = submit(log_in("ann"), each(reworded_trek(), trek()))
    expect again.text_at("verdict") == "new" and again.int_at("slots") == 1
    for field in ["top_at", "next_move_at"] { expect again.text_at(field) == moved.text_at(field) }
    expect moment(again, "ends_at") == moment(again, "posted_at") + day * 30
    expect listed() == [other, again.text_at("id")]

    path = "/ads/{again.text_at("id")}/top"
    wait(day * 3)
    expect log_in("ann").post(path, "").text_at("error") == "too_soon"
    wait(day)
    expect log_in("ann").post(path, "").status() == 200
  })
}

test "an ad that waits out a week stays on the list for all of its 30 days" with scenarios {
  with_server(() => {
    _ = moved_and_ended(trek(), 25)
    again = posted(log_in("ann"), reworded_trek())
    wait(day * 30 - 1m)
    expect listed() == [again]
    wait(1m)
    expect listed().is_empty()
  })
}

test "a moderator sees why an ad waits out a week, and different lifts that" with scenarios {
  with_server(() => {
    ended = moved_and_ended(trek(), 28).text_at("id")
    (ann, admin) = (log_in("ann"), log_in("admin"))
    again = submit(ann, reworded_trek())
    expect admin.get("/moderation/ads/{again.text_at("id")}").text_at("findings.0.earlier_ad")
      == ended

    edited = submit(ann, Ad { ..reworded_trek(), description: "21 gears. Trek! Collect." })
    expect edited.text_at("top_at") == again.text_at("top_at")
    outcome = rule_as(admin, each(again, edited).text_at("id"), different_from(ended))
    expect outcome.int_at("slots_restored") == 0
    expect outcome.text_at("corrected.top_at") == again.text_at("posted_at")
    expect anonymous().get("/categories/sports/ads").text_at("ads.0.top_at")
      == again.text_at("posted_at")
  })
}

test "another item doesn't wait out the week of an ad that the titles tell it from" with scenarios {
  with_server(() => {
    _ = moved_and_ended(oak_table(), 28)
    chairs = submit(log_in("ann"), oak_chairs())
    expect chairs.text_at("top_at") == chairs.text_at("posted_at")
  })
}

test "an ad that's posted again once its week is up goes to the top" with scenarios {
  with_server(() => {
    _ = moved_and_ended(trek(), 21)
    again = submit(log_in("ann"), reworded_trek())
    expect again.text_at("top_at") == again.text_at("posted_at")
    expect moment(again, "next_move_at") == moment(again, "posted_at") + day * 7
  })
}

test "of two moves that are sent at once, one succeeds" with scenarios {
  with_server(() => {
    ann = sign_up("ann")
    path = "/ads/{posted(ann, bike())}/top"
    wait(day * 7)
    statuses = simulate(only: [], () => tasks.map_index(2, _ => ann.post(path, "").status()))
    expect statuses.sorted() == [200, 409]
  })
}

test "an ad that's deleted and posted again in capitals is a repost" with scenarios {
  with_server(() => {
    ann = sign_up("ann")
    original = submit(ann, bike())
    other = posted(ann, unrelated(0))
    expect ann.delete("/ads/{original.text_at("id")}").status() == 204

    wait(day)
    repost = submit(ann, Ad { ..bike(), title: "R E D mountain-BIKE!!!", category: :vehicles })
    expect repost.text_at("verdict") == "repost" and repost.text_at("ad.category") == "sports"
    expect repost.text_at("repeats.0") == original.text_at("id")
    expect repost.text_at("next_move_at") == original.text_at("next_move_at")
    expect listed() == [other, repost.text_at("id")] and slots_used(ann) == 2
  })
}

test "a reworded ad is an edit or a repost, but only of its own seller's ad" with scenarios {
  with_server(() => {
    (ann, bo) = (sign_up("ann"), sign_up("bo"))
    original = posted(ann, bike())
    is_deleted = each(false, true)
    if is_deleted { expect ann.delete("/ads/{original}").status() == 204 }

    again = submit(ann, reworded_bike())
    expect again.text_at("verdict") == if is_deleted { "repost" } else { "edit" }
    expect listed() == [again.text_at("id")] and slots_used(ann) == 1
    expect submit(bo, reworded_bike()).text_at("verdict") == "new"
  })
}

test "another item in much the same words is new, and both are listed" with scenarios {
  history = "Full service history, long MOT"
  (first, second) = each(
    (oak_table(), oak_chairs()),
    (sample("Ford Fiesta 2014", history, 3400), sample("Ford Focus 2014", history, 3900)),
    (sample("Girls winter coat"), sample("Boys winter coat")),
  )
  with_server(() => {
    ann = sign_up("ann")
    (earlier, later) = (posted(ann, first), submit(ann, second))
    expect later.text_at("verdict") == "new"
    expect listed() == [later.text_at("id"), earlier] and slots_used(ann) == 2
  })
}

test "another item doesn't repeat an old version of a listed ad either" with scenarios {
  with_server(() => {
    ann = sign_up("ann")
    _ = posted(ann, oak_table())
    (large, chairs) = (submit(ann, oak("Large oak dining table", 140)), submit(ann, oak_chairs()))
    expect large.text_at("verdict") == "edit" and chairs.text_at("verdict") == "new"
    expect listed() == [chairs.text_at("id"), large.text_at("id")] and slots_used(ann) == 2
  })
}

test "another item that mentions a listed extra doesn't take down its look-alike" with scenarios {
  (first, extra, second) = each(
    (
      sample("Girls waterproof winter coat"),
      sample("Gloves", "", 10),
      sample("Boys waterproof winter coat", "With gloves"),
    ),
    (
      sample("Ford Fiesta Zetec hatchback 2014", "Full service history", 3400),
      sample("Roof bars", "", 40),
      sample("Ford Fiesta Zetec hatchback 2016", "Full service history. Roof bars.", 4400),
    ),
  )
  with_server(() => {
    ann = sign_up("ann")
    (earlier, other, later) = (posted(ann, first), posted(ann, extra), submit(ann, second))
    expect later.text_at("verdict") == "new"
    expect listed() == [later.text_at("id"), other, earlier] and slots_used(ann) == 3
  })
}

test "mending a typo in the title is an edit" with scenarios {
  with_server(() => {
    ann = sign_up("ann")
    _ = posted(ann, sample("Red mountian bike", "Trek, 21 gears", 120))
    mended = submit(ann, sample("Red mountain bike", "Trek, 21 gears", 120))
    expect mended.text_at("verdict") == "edit" and slots_used(ann) == 1
  })
}

test "a deleted ad that comes back with other words in its title is a repost" with scenarios {
  with_server(() => {
    ann = sign_up("ann")
    sofa = submit(ann, sample("Grey corner sofa", "Seats five, from DFS, three years old", 300))
    expect ann.delete("/ads/{sofa.text_at("id")}").status() == 204

    wait(day)
    couch = submit(ann, sample("L-shaped couch in gray", "DFS, 3 years old, seats 5", 280))
    expect couch.text_at("verdict") == "repost" and slots_used(ann) == 1
    expect couch.text_at("next_move_at") == sofa.text_at("next_move_at")
  })
}

test "a ruling of same holds for two ads whose titles tell them apart" with scenarios {
  with_server(() => {
    (ann, moderator) = (sign_up("ann"), appointed("mo"))
    (first, second) = (posted(ann, oak_table()), posted(ann, oak_chairs()))
    expect restored_by(moderator, second, same_as(first)) == 1
    expect listed() == [second]
    expect submit(ann, oak_table()).text_at("verdict") == "edit" and slots_used(ann) == 1

    wait(day * 31)
    again = log_in("ann")
    expect submit(again, oak_chairs()).text_at("verdict") == "new"
    expect submit(again, oak_table()).text_at("verdict") == "edit" and slots_used(again) == 1
  })
}

test "a bundle takes a slot for each item, and its copy takes none" with scenarios {
  with_server(() => {
    ann = sign_up("ann")
    bundle = submit(ann, sample("Clearing out", "Kayak $200, golf clubs $80"))
    expect bundle.text_at("verdict") == "bundle" and bundle.int_at("slots") == 2
    again = submit(ann, sample("CLEARING OUT", "kayak $2 00 golfclubs $8.0"))
    expect again.int_at("items") == 2 and again.int_at("slots") == 0
    expect submit(ann, sample("More", "Skis $50, dartboard $5")).text_at("status") == "over_limit"
    expect listed() == [again.text_at("id")] and slots_used(ann) == 2
  })
}

fn cars(lines: [Str], category: Category) -> Ad {
  Ad { ..sample("Cars for sale", lines.join("\n"), 2000), category }
}

test "a bundle of items with slots in two categories isn't listed" with scenarios {
  with_server(() => {
    ann = sign_up("ann")
    fiesta = posted(ann, ad_in(:vehicles, "Ford Fiesta", "", 2000))
    civic = posted(ann, ad_in(:other, "Honda Civic", "", 3000))
    both = submit(ann, cars(["Ford Fiesta £2000", "Honda Civic £3000"], :vehicles))
    expect both.status() == 202 and both.text_at("verdict") == "bundle"
    expect both.text_at("status") == "mixed_categories"
    expect listed(:vehicles) == [fiesta] and listed(:other) == [civic]
    expect slots_used(ann, :vehicles) == 1 and slots_used(ann, :other) == 1
  })
}

test "a bundle's new items count in the category that it was sent to" with scenarios {
  with_server(() => {
    ann = sign_up("ann")
    _ = posted(ann, ad_in(:other, "Ford Fiesta", "", 2000))
    _ = posted(ann, ad_in(:other, "Honda Civic", "", 3000))
    lines = ["Ford Fiesta £2000", "Honda Civic £3000", "Skoda Fabia £1800"]
    two = submit(ann, cars(lines[..2], :vehicles))
    expect two.int_at("slots") == 0 and listed(:other) == [two.text_at("id")]

    expect submit(ann, cars(lines, :vehicles)).text_at("status") == "mixed_categories"
    expect slots_used(ann, :vehicles) == 0 and listed(:other) == [two.text_at("id")]
    three = posted(ann, cars(lines, :other))
    expect listed(:other) == [three] and slots_used(ann, :other) == 3
  })
}

test "one item with a second price takes one slot" with scenarios {
  ad = each(
    sample("Sofa", "£200, or £220 delivered", 200),
    sample("Canon camera", "Selling for £300. These go for £450 on eBay.", 300),
    sample("Double room", "£110 per week or £475 per month", 475),
    sample(
      "Ford Fiesta 2014",
      "Road tax £30 a year. New clutch fitted at £450. Price £3400.",
      3400,
    ),
  )
  with_server(() => {
    ann = sign_up("ann")
    reply = submit(ann, ad)
    expect reply.text_at("verdict") == "new" and reply.int_at("items") == 1
    expect slots_used(ann) == 1
  })
}

test "one item whose details are listed with numbers takes one slot" with scenarios {
  ad = each(
    sample("Desk", "Width 120\nDepth 60\nHeight 75", 60),
    sample("Flat to let", "Rent: 475\nBedrooms: 2\nBathrooms: 1", 475),
    sample("Sofa", "Grey sofa 200\nCall Ann on 07700 900123", 200),
    sample("Sofa", "Comfy sofa, was 400\nGrey sofa now 200", 200),
  )
  with_server(() => {
    ann = sign_up("ann")
    expect submit(ann, ad).text_at("verdict") == "new" and slots_used(ann) == 1
  })
}

test "a deleted ad with a second price is a repost when it's reworded" with scenarios {
  with_server(() => {
    ann = sign_up("ann")
    sofa = posted(ann, sample("Sofa", "£200, or £220 delivered", 200))
    expect ann.delete("/ads/{sofa}").status() == 204
    couch = submit(ann, sample("Grey couch", "Seats five, from DFS, three years old", 200))
    expect couch.text_at("verdict") == "repost" and slots_used(ann) == 1
  })
}

test "two named prices of one kind make a bundle, and so does also" with scenarios {
  (ad, items) = each(
    (sample("Rooms to let", "Attic room £100 per week\nGarden room £120 per week", 100), 2),
    (sample("Red bike", "£120. Also a helmet for £20", 120), 2),
    (sample("Moving sale", "£40 desk, £10 lamp", 40), 2),
    (sample("Red bike", "£120. Helmet £20. Lock £10.", 120), 3),
  )
  with_server(() => {
    ann = sign_up("ann")
    reply = submit(ann, ad)
    expect reply.text_at("verdict") == "bundle" and reply.int_at("items") == items
    expect slots_used(ann) == items
  })
}

test "a bundle that was over the limit isn't made new by other spacing" with scenarios {
  with_server(() => {
    ann = sign_up("ann")
    text = "Desk 40 eur, lamp 10 eur, rug 5 eur, vase 2 eur"
    expect submit(ann, sample("Moving", text)).status() == 202
    again = submit(ann, sample("Moving", text.replace("eur", "e u r")))
    expect again.text_at("verdict") == "bundle" and again.status() == 202
  })
}

test "a bundle that has ended isn't charged again for an item that's still running" with scenarios {
  (bundle, again) = each(
    (sample("Kayak and red mountain bike"), sample("Kayak and red mountain bike")),
    (
      sample("Clearing out", "Red mountain bike 120 eur, kayak 100 eur"),
      sample("Clearing out", "Red mountain bike 120 e u r, kayak 100 e u r"),
    ),
  )
  with_server(() => {
    _ = posted(sign_up("ann"), bike())
    wait(day * 20)
    for ad in [sample("Kayak", "Fibreglass, with a paddle."), bundle] {
      _ = posted(log_in("ann"), ad)
    }

    // The bike's slot has ended, and the bundle with it.
    wait(day * 11)
    ann = log_in("ann")
    reply = submit(ann, again)
    expect reply.int_at("items") == 2 and reply.int_at("slots") == 1 and slots_used(ann) == 2
  })
}

test "a bundle that was over the limit keeps its repeats, whatever its spacing" with scenarios {
  with_server(() => {
    ann = sign_up("ann")
    for ad in [bike(), unrelated(0), unrelated(1)] { _ = posted(ann, ad) }
    text = "Red mountain bike 120 eur, tent 40 eur"
    expect submit(ann, sample("Clearing out", text)).int_at("slots") == 1
    expect submit(ann, sample("Clearing out", text.replace("eur", "e u r"))).int_at("slots") == 1
  })
}

test "a seller sends at most 200 ads in 30 days, and each is kept for 90" with scenarios {
  set_time_limit(120s)
  with_server(() => {
    ann = sign_up("ann")
    first = posted(ann, bike())
    for _ in 1..200 { _ = posted(ann, bike()) }
    expect submit(ann, bike()).text_at("error") == "too_many_submissions"

    wait(day * 30)
    second = posted(log_in("ann"), bike())
    expect log_in("ann").get("/ads/{first}").text_at("status") == "ended"

    wait(day * 60)
    third = posted(log_in("ann"), bike())
    kept = log_in("ann").get("/ads")
    expect kept.int_at("ads.size") == 2
    expect kept.text_at("ads.0.id") == third and kept.text_at("ads.1.id") == second
  })
}

test "an ad and its rewording, sent at once, take one slot" with scenarios {
  with_server(() => {
    (ann, ads) = (sign_up("ann"), [bike(), reworded_bike()])
    verdicts =
      simulate(only: [], () => tasks.map_index(2, i => submit(ann, ads[i]).text_at("verdict")))
    expect verdicts.sorted() == ["edit", "new"] and slots_used(ann) == 1
  })
}

test "two items in much the same words, sent at once, are both listed" with scenarios {
  with_server(() => {
    (ann, ads) = (sign_up("ann"), [oak_table(), oak_chairs()])
    verdicts =
      simulate(only: [], () => tasks.map_index(2, i => submit(ann, ads[i]).text_at("verdict")))
    expect verdicts == ["new", "new"] and listed().size == 2
  })
}

test "the same ad, sent three times at once, takes one slot" with scenarios {
  with_server(() => {
    ann = sign_up("ann")
    verdicts = simulate(only: [], () => {
      tasks.map_index(3, _ => submit(ann, bike()).text_at("verdict"))
    })

    expect verdicts.sorted() == ["edit", "edit", "new"]
    expect slots_used(ann) == 1 and listed().size == 1
  })
}

test "a moderator sees why an ad was taken for a repost, and its seller doesn't" with scenarios {
  with_server(() => {
    (ann, moderator) = (sign_up("ann"), appointed("mo"))
    original = posted(ann, bike())
    _ = ann.delete("/ads/{original}")
    repost = posted(ann, reworded_bike())

    expect moderator.get("/moderation/ads").int_at("ads.size") == 2
    queue = moderator.get("/moderation/ads?verdict=repost")
    expect queue.int_at("ads.size") == 1 and queue.text_at("ads.0.id") == repost

    expect moderator.get("/moderation/ads?verdict=edit").int_at("ads.size") == 0

    review = moderator.get("/moderation/ads/{repost}")
    expect review.text_at("findings.0.earlier_ad") == original
    expect review.json_at("findings.0.phrases")
      == `["disc brakes and 21 gears","Mountain bicycle, red","Hardly used Trek"]`
    expect review.text_at("findings.0.earlier_phrases.0") == "disc brakes. Barely used"
    expect review.int_at("findings.0.likeness.price_gap_percent") == 8

    seller = "/moderation/sellers/{review.text_at("seller")}"
    expect moderator.get("{seller}/ads").int_at("ads.size") == 2
    expect moderator.get("{seller}/allowance").body == ann.get("/allowance").body
    expect ann.get("/moderation/ads/{repost}").status() == 403
    expect not ann.get("/ads/{repost}").contains("phrases")
  })
}

test "a ruling of different puts both ads on the list, and holds a month later" with scenarios {
  with_server(() => {
    (ann, moderator) = (sign_up("ann"), appointed("mo"))
    (first, second) = (posted(ann, bike()), posted(ann, reworded_bike()))
    outcome = rule_as(moderator, second, different_from(first))
    expect outcome.int_at("slots_restored") == -1 and outcome.text_at("corrected.verdict") == "new"
    expect listed() == [second, first] and slots_used(ann) == 2
    expect moderator.get("/moderation/ads/{first}").text_at("rulings.0.ruling.decision")
      == "different"

    wait(day * 31)
    again = log_in("ann")
    for ad in [reworded_bike(), bike()] { expect submit(again, ad).text_at("verdict") == "new" }
  })
}

test "one item that was taken for a bundle pays one slot when it's ruled different" with scenarios {
  with_server(() => {
    (ann, moderator) = (sign_up("ann"), appointed("mo"))
    set = sample("Oak dining set", "Table £150, chairs £120. Solid oak. Collection only.", 150)
    (first, bench) = (posted(ann, set), posted(ann, oak("Oak dining bench", 140)))
    outcome = rule_as(moderator, bench, different_from(first))
    expect outcome.int_at("slots_restored") == -1 and outcome.text_at("corrected.verdict") == "new"
    expect listed() == [bench, first] and slots_used(ann) == 3
  })
}

test "an ad that's ruled different from all the others takes the slots that it would alone" (
  a: Goods,
  b: Goods,
) with scenarios {
  offered: Offered = each(:single(a, true), :priced(b, a), :joined(b, a))
  earlier: List<Offered> =
    each([:single(a, false), :single(b, false)], [:priced(a, b)], [:joined(a, b), :priced(a, b)])
  others = earlier.map(it => it.ad()).filter(it => it.fingerprint() != offered.ad().fingerprint())
  with_server(() => {
    (ann, bo, admin) = (sign_up("ann"), sign_up("bo"), log_in("admin"))
    ids = others.map(other => posted(ann, other))
    id = posted(ann, offered.ad())
    for other in ids {
      expect rule_as(admin, id, different_from(other)).status() == 201
    }

    _ = posted(bo, offered.ad())
    expect ann.get("/ads/{id}").int_at("slots") == slots_used(bo)
  })
}

test "an ad that was kept off the list as a bundle gets on it after a ruling" with scenarios {
  with_server(() => {
    (ann, moderator) = (sign_up("ann"), appointed("mo"))
    lessons = sample("Tennis lessons", "Child $10, adult $20, couple $30, group $40")
    path = "/moderation/ads/{submit(ann, lessons).text_at("id")}/rulings"
    expect listed().is_empty()
    expect moderator.post(path, `{"decision":"items","count":1}`).int_at("slots_restored") == 0
    expect submit(ann, lessons).text_at("verdict") == "new"

    edited = Ad { ..lessons, description: "Adult $22, child $11, couple $30, group $40. Evenings." }
    expect submit(ann, edited).text_at("verdict") == "edit" and slots_used(ann) == 1
  })
}

test "a count on a rewording of a wrong bundle gives back the slot, once" with scenarios {
  with_server(() => {
    (ann, moderator) = (sign_up("ann"), appointed("mo"))
    car = sample("Ford Focus", "New clutch £450, new tyres £200. Drives well, long MOT.", 1500)
    bundle = submit(ann, car)
    expect bundle.text_at("verdict") == "bundle" and slots_used(ann) == 2

    first = bundle.text_at("id")
    second = posted(ann, Ad { ..car, description: "New clutch, new tyres. Drives well, long MOT." })
    expect restored_by(moderator, second, count_of(1)) == 1
    expect slots_used(ann) == 1 and listed() == [second]
    for id in [first, second] { expect ann.get("/ads/{id}").int_at("items") == 1 }
    expect restored_by(moderator, first, count_of(1)) == 0
  })
}

// Posts an ad for three items that's taken for one, and then an edit of it.
fn missed_bundle(seller: TestClient) -> List<Text> {
  ad = sample("Desk, lamp and bookcase", "Message for prices", 80)
  first = posted(seller, ad)
  edited = submit(seller, Ad { ..ad, description: "{ad.description}. Collection only." })
  expect edited.text_at("verdict") == "edit"
  [first, edited.text_at("id")]
}

test "a count on each of two versions charges for each item once" with scenarios {
  with_server(() => {
    (ann, moderator) = (sign_up("ann"), appointed("mo"))
    ids = missed_bundle(ann)
    order = each(ids, ids.reversed())
    expect order.map(id => restored_by(moderator, id, count_of(3))) == [-2, 0]
      and slots_used(ann) == 3
    expect listed() == [ids[1]]
    expect restored_by(moderator, ids[1], count_of(1)) == 0
      and restored_by(moderator, ids[0], count_of(1)) == 2
    expect slots_used(ann) == 1
  })
}

test "two moderators who count two versions at once charge for each item once" with scenarios {
  with_server(() => {
    (ann, moderators) = (sign_up("ann"), [appointed("mo"), appointed("max")])
    ids = missed_bundle(ann)
    restored = simulate(
      only: [],
      () => tasks.map_index(2, i => restored_by(moderators[i], ids[i], count_of(3))),
    )
    expect restored.sorted() == [-2, 0] and slots_used(ann) == 3
  })
}

// Returns an ad whose description has been added to that many times.
fn coat(wearer: Str, edits: Size) -> Ad {
  added = [". Collection only.", " Lined.", " Hooded.", " Belted."].first_items(edits).join("")
  sample("{wearer} winter coat", "Warm wool, navy, hardly worn{added}", 30)
}

test "different on an edit of a wrong match lists each item once" with scenarios {
  with_server(() => {
    (ann, moderator) = (sign_up("ann"), appointed("mo"))
    (a, b) = (posted(ann, coat("Womens", 0)), posted(ann, coat("Mens", 0)))
    c = posted(ann, coat("Mens", 1))
    expect [b, c].map(id => moderator.get("/moderation/ads/{id}").int_at("findings.0.score"))
      == [101, 108]
    expect restored_by(moderator, c, different_from(a)) == -1
    expect listed() == [c, a] and slots_used(ann) == 2
    expect restored_by(moderator, b, different_from(a)) == 0
    expect listed() == [c, a] and slots_used(ann) == 2
  })
}

test "different on a wrong match with an edit lists that edit again" with scenarios {
  with_server(() => {
    (ann, moderator) = (sign_up("ann"), appointed("mo"))
    (a, b) = (posted(ann, coat("Womens", 0)), posted(ann, coat("Womens", 1)))
    c = posted(ann, coat("Mens", 1))
    expect [b, c].map(id => moderator.get("/moderation/ads/{id}").int_at("findings.0.score"))
      == [109, 102]
    expect restored_by(moderator, c, different_from(a)) == -1
    expect listed() == [c, b] and slots_used(ann) == 2
  })
}

test "different on any version of each of two items lists the latest of each" with scenarios {
  (edits, later_edits, has_copies) = (each(0..3), each(0..3), each(false, true))
  (i, j) = (each(0..=edits), each(0..=later_edits))
  with_server(() => {
    (ann, admin) = (sign_up("ann"), log_in("admin"))
    var womens = List<Text>(), mens = List<Text>()
    for number in 0..=edits {
      if has_copies { _ = posted(ann, coat("Womens", number)) }
      womens.push(posted(ann, coat("Womens", number)))
    }

    for number in edits..=edits + later_edits {
      if has_copies { _ = posted(ann, coat("Mens", number)) }
      mens.push(posted(ann, coat("Mens", number)))
    }

    expect restored_by(admin, mens[j], different_from(womens[i])) == -1
    expect listed() == [mens[later_edits], womens[edits]] and slots_used(ann) == 2
  })
}

test "two moderators who rule at once give back one slot between them" with scenarios {
  with_server(() => {
    (ann, moderators) = (sign_up("ann"), [appointed("mo"), appointed("max")])
    (first, second) = (posted(ann, unrelated(0)), posted(ann, unrelated(1)))
    restored = simulate(only: [], () => {
      tasks.map_index(2, i => restored_by(moderators[i], second, same_as(first)))
    })

    expect restored.sorted() == [0, 1] and slots_used(ann) == 1 and listed() == [second]
  })
}

test "a ruling is by a moderator, on two ads of one other seller" with scenarios {
  with_server(() => {
    (ann, moderator) = (sign_up("ann"), appointed("mo"))
    (first, second) = (posted(ann, unrelated(0)), posted(ann, unrelated(1)))
    (own, other_own) = (posted(moderator, unrelated(0)), posted(moderator, unrelated(1)))
    expect rule_as(ann, second, same_as(first)).status() == 403
    expect rule_as(moderator, other_own, same_as(own)).status() == 403
    expect rule_as(moderator, second, same_as(own)).status() == 404
    expect rule_as(moderator, second, same_as(second)).text_at("error") == "is_copy"
    expect slots_used(ann) == 2 and slots_used(moderator) == 2
  })
}

test "a ruling that can't be made gets 409, and says why" with scenarios {
  with_server(() => {
    (ann, moderator) = (sign_up("ann"), appointed("mo"))
    (first, edited) = (posted(ann, bike()), posted(ann, reworded_bike()))
    (second, third) = (posted(ann, unrelated(0)), posted(ann, unrelated(1)))
    held = submit(ann, unrelated(2)).text_at("id")
    later = posted(ann, Ad { ..unrelated(3), category: :garden })
    expect rule_as(moderator, third, different_from(second)).status() == 201
    expect rule_as(moderator, second, same_as(first)).status() == 201
    expect rule_as(moderator, later, same_as(first)).status() == 201

    far = json.object().put("decision", "same").put("other", first).put("item", 1).finish()
    for (reply, code) in [
      (moderator.post("/moderation/ads/{third}/rulings", far), "no_such_item"),
      (rule_as(moderator, later, same_as(held)), "other_over_limit"),
      (rule_as(moderator, later, same_as(third)), "took_no_slot"),
      (rule_as(moderator, third, same_as(edited)), "contradicts_ruling"),
    ] {
      expect reply.status() == 409 and reply.text_at("error") == code
    }

    expect slots_used(ann) == 2
    wait(day * 30)
    expect rule_as(log_in("mo"), third, same_as(first)).text_at("error") == "too_old"
  })
}

test "a ruling of same on one of a bundle's items gives back that item's slot" with scenarios {
  with_server(() => {
    (ann, moderator) = (sign_up("ann"), appointed("mo"))
    single = posted(ann, unrelated(0))
    wait(day)
    bundle = posted(ann, sample("Clearing out", "Desk $40, lamp $10"))
    expect slots_used(ann) == 3

    // Whichever ad the ruling is sent to, `item` is that ad's and `other_item` is the other's.
    (id, other, field) = each((bundle, single, "item"), (single, bundle, "other_item"))
    order = json.object().put("decision", "same").put("other", other).put(field, 1).finish()
    outcome = moderator.post("/moderation/ads/{id}/rulings", order)
    expect outcome.int_at("slots_restored") == 1 and outcome.text_at("corrected.id") == bundle
    expect submit(ann, sample("Lamp", "", 10)).text_at("ends_at")
      == ann.get("/ads/{single}").text_at("ends_at")
    expect slots_used(ann) == 2
  })
}

// This runs many times, with a crash, a power loss or a disk fault at each write in turn.
test "whatever fails, an acknowledged ruling is kept, and the list agrees with the slots"
    with scenarios {
  with_server(() => {
    (ann, moderator) = (sign_up("ann"), appointed("mo"))
    (first, second) = (posted(ann, unrelated(0)), posted(ann, unrelated(1)))
    replies = simulate(() => tasks.map_index(2, i => {
      if i == 0 { rule_as(moderator, second, same_as(first)) } else { submit(ann, bike()) }
    }))

    expect listed().size == slots_used(ann)
    if replies[0].end is :status(201) { expect not listed().has(first) }
    if replies[1].end is :status(201) { expect listed().has(replies[1].text_at("id")) }

    expect rule_as(moderator, second, same_as(first)).status() == 201
    expect submit(ann, bike()).status() == 201 and slots_used(ann) == 2
  })
}

test "only the admin appoints and dismisses moderators" with scenarios {
  with_server(() => {
    (ann, moderator, admin) = (sign_up("ann"), appointed("mo"), log_in("admin"))
    expect ann.put("/moderators/ann", "").status() == 403
    expect moderator.put("/moderators/ann", "").status() == 403
    expect admin.put("/moderators/nobody", "").status() == 404
    expect admin.delete("/moderators/admin").status() == 403
    expect admin.delete("/moderators/mo").status() == 204
    expect moderator.get("/moderation/ads").status() == 403
  })
}

fn set_up_customer(name: Str) -> Customer {
  // A session that's a week old needs the password to leave, so show the search how to send it.
  login = anonymous().post("/join", "name={name}2&password={name}+password", :form)
  password = json.object().put("password", "{name} password").finish()
  expect as_user("{name}2").with_login(login).call("DELETE", "/me", password).status() == 204

  id = posted(sign_up(name), bike())
  wait(day * 7)
  (seller, spare) = (log_in(name), log_in(name))
  expect seller.post("/ads/{id}/top", "").status() == 200
  expect correct(seller, posted(seller, unrelated(3)), :hobbies).status() == 200
  moderator = appointed("{name}3")
  edited = posted(seller, reworded_bike())
  expect rule_as(moderator, edited, different_from(id)).status() == 201
  counted = moderator.post("/moderation/ads/{edited}/rulings", `{"decision":"items","count":2}`)
  expect counted.status() == 201
  for number, asks in [same_as(id), different_from(id), count_of(2)] {
    ad = posted(seller, Ad { ..unrelated(number), category: :garden })
    expect seller.delete("/appeals/{appealed(seller, ad, asks)}").status() == 204
  }

  expect answer(moderator, appealed(seller, id, count_of(1)), true, "{name} is right").status()
    == 200
  _ = appealed(seller, edited, count_of(1))
  Customer {
    people: [seller],
    staff: [log_in("admin"), moderator],
    staff_only: ["/moderation/*", "/moderators/*"],
    leavers: [(spare, spare.new_request("POST", "/logout", ""))],
  }
}

test "each route keeps sellers apart" with scenarios {
  set_time_limit(5m)
  access_test.run(with_server, set_up_customer, [:shared_reply("GET /categories/:category/ads")])
}

test "no reply to a seller or a stranger has scores or phrases" with scenarios {
  with_server(() => {
    ann = sign_up("ann")
    _ = posted(ann, bike())
    wait(day * 7)
    again = submit(ann, reworded_bike())
    path = "/ads/{again.text_at("id")}"
    for reply in [
      again,
      correct(ann, posted(ann, unrelated(0)), :garden),
      ann.get(path),
      ann.post("{path}/top", ""),
      ann.get("/ads"),
      ann.get("/allowance"),
      anonymous().get("/categories/sports/ads"),
    ] {
      expect reply.status() < 300
      expect not ["score", "percent", "phrases", "is_match"].any(word => reply.contains(word))
    }
  })
}

test "nobody else can tell what a seller sent that isn't listed" with scenarios {
  set_time_limit(5m)
  two_worlds.run(with_server, worlds => {
    (ann, bo) = (sign_up("ann"), sign_up("bo"))
    for number in 0..3 { _ = posted(ann, unrelated(number)) }
    own = posted(bo, unrelated(0))
    wait(day * 7)
    held = worlds.secretly(owner: ann, outsiders: [bo, anonymous()], () => submit(ann, bike()))
    for id in [own, held.text_at("id")] { _ = bo.post("/ads/{id}/top", "") }
    for id in [own, held.text_at("id")] { _ = correct(bo, id, :garden) }
    for ad in [reworded_bike(), bike()] { _ = posted(bo, ad) }
    worlds.also_get(["/ads?limit=1", "/categories/sports/ads?limit=1"])
  })
}

test "a ruling on one seller's ads makes no difference to another's" with scenarios {
  set_time_limit(5m)
  two_worlds.run(with_server, worlds => {
    (ann, bo, moderator) = (sign_up("ann"), sign_up("bo"), appointed("mo"))
    (first, second) = (posted(ann, unrelated(0)), posted(ann, unrelated(1)))
    for id in [first, second] { expect ann.delete("/ads/{id}").status() == 204 }
    _ = worlds.secretly(
      owner: moderator,
      outsiders: [bo, anonymous()],
      () => rule_as(moderator, second, same_as(first)),
    )
    own = [0, 1].map(number => posted(bo, unrelated(number)))
    wait(day * 7)
    for id in own + [first, second] { _ = bo.post("/ads/{id}/top", "") }
  })
}

// This fails if a generated request breaks a rule in state.stet, causes a panic or gets a 500.
test "no sequence of requests breaks a rule" (seed: request_search.Seed) with scenarios {
  request_search.run(with_server, seed, set_up_customer)
}

test "an old session needs the password to delete the account" with scenarios {
  with_server(() => {
    ann = sign_up("ann")
    wait(day)
    expect ann.delete("/me").status() == 403
    expect ann.call("DELETE", "/me", `{"password":"ann password"}`).status() == 204
  })
}

fn focus() -> Ad {
  sample("Ford Focus", "New clutch £450, new tyres £200. Drives well, long MOT.", 1500)
}

test "a seller opens appeals, lists them latest first, and withdraws one" with scenarios {
  with_server(() => {
    (ann, bo) = (sign_up("ann"), sign_up("bo"))
    (a, b) = (posted(ann, unrelated(0)), posted(ann, unrelated(1)))
    opened = send_appeal(ann, b, different_from(a), "Two things")
    expect opened.status() == 201 and opened.text_at("status") == "open"
    expect opened.text_at("ad") == b and opened.text_at("reason") == "Two things"
    expect opened.text_at("asks.decision") == "different" and opened.text_at("asks.other") == a
    expect moment(opened, "opened_at") >= moment(ann.get("/ads/{b}"), "posted_at")

    (first, second) = (opened.text_at("id"), appealed(ann, a, count_of(2)))
    expect appeal_ids(ann.get("/appeals")) == [second, first]
    expect appeal_ids(bo.get("/appeals")).is_empty()
    next = ann.get("/appeals?limit=1").text_at("next")
    expect ann.get("/appeals?from={next}").json_at("appeals.0") == opened.body

    expect ann.delete("/appeals/{first}").status() == 204
    expect ann.get("/appeals").text_at("appeals.1.status") == "withdrawn"
    expect refusal(ann.delete("/appeals/{first}")) == "409 not_open"
  })
}

test "a reason has 1 to 500 characters, and not all spaces" with scenarios {
  with_server(() => {
    ann = sign_up("ann")
    id = posted(ann, focus())
    for reason in ["", "   ", "\t\u{a0}\u{3000}\n", "é".repeat(501)] {
      expect send_appeal(ann, id, count_of(1), reason).status() == 400
    }

    expect send_appeal(ann, id, count_of(1), "é".repeat(500)).status() == 201
  })
}

test "a question is appealed once, in either order and in any capitals" with scenarios {
  with_server(() => {
    ann = sign_up("ann")
    (a, b) = (posted(ann, coat("Womens", 0)), posted(ann, coat("Mens", 0)))
    loud = posted(ann, Ad { ..coat("Mens", 0), title: "MENS WINTER COAT!" })
    _ = appealed(ann, b, different_from(a))
    _ = appealed(ann, b, count_of(2))
    for (id, asks) in [(a, same_as(b)), (loud, different_from(a)), (loud, count_of(3))] {
      expect refusal(send_appeal(ann, id, asks)) == "409 already_appealed"
    }

    _ = appealed(ann, a, count_of(2))
    _ = appealed(ann, loud, different_from(b))
  })
}

test "an appeal's refusals come in order, and its limits last 30 days" with scenarios {
  with_server(() => {
    (ann, others) = (sign_up("ann"), posted(sign_up("bo"), bike()))
    first = posted(ann, bike())
    wait(day)
    second = posted(ann, unrelated(0))
    _ = appealed(ann, second, same_as(first))
    _ = appealed(ann, first, count_of(2))
    for _ in 2..10 {
      expect ann.delete("/appeals/{appealed(ann, second, count_of(2))}").status() == 204
    }

    wait(day * 29)
    later = log_in("ann")
    expect send_appeal(later, first, same_as(others)).status() == 404
    expect refusal(send_appeal(later, first, same_as(second))) == "409 too_old"
    expect refusal(send_appeal(later, second, same_as(first))) == "409 already_appealed"
    again = posted(later, bike())
    expect refusal(send_appeal(later, again, count_of(2))) == "409 too_many_appeals"

    // The first ad's appeal has expired, so its question is free.
    wait(day)
    _ = appealed(log_in("ann"), again, count_of(2))
  })
}

test "of two appeals on one question that are sent at once, one is opened" with scenarios {
  with_server(() => {
    ann = sign_up("ann")
    id = posted(ann, focus())
    statuses =
      simulate(only: [], () => tasks.map_index(2, _ => send_appeal(ann, id, count_of(1)).status()))
    expect statuses.sorted() == [201, 409]
  })
}

test "an appeal is deleted with its ad's record" with scenarios {
  with_server(() => {
    ann = sign_up("ann")
    first = posted(ann, bike())
    _ = appealed(ann, first, count_of(2))
    wait(day * 70)
    later = log_in("ann")
    kept = appealed(later, posted(later, unrelated(0)), same_as(first))
    wait(day * 20)
    expect appeal_ids(log_in("ann").get("/appeals")).size == 2
    _ = posted(log_in("ann"), unrelated(1))
    expect appeal_ids(log_in("ann").get("/appeals")) == [kept]

    admin = log_in("admin")
    expect admin.get("/moderation/appeals/{kept}").json_at("other_wording") == "null"
    expect queued(admin) == [kept] and forecast(admin, kept) == "null null"
    expect answer(admin, kept, true).status() == 404 and answer(admin, kept, false).status() == 200
  })
}

test "the queue has everyone's appeals in order, and sellers can't reach each other's"
    with scenarios {
  with_server(() => {
    (ann, bo, moderator) = (sign_up("ann"), sign_up("bo"), appointed("mo"))
    (own, anns) = (posted(bo, focus()), posted(ann, focus()))
    (first, second) = (appealed(ann, anns, count_of(1)), appealed(bo, own, count_of(1)))
    expect queued(moderator) == [first, second]
    kill()
    start([])
    expect queued(moderator) == [first, second]

    page = moderator.get("/moderation/appeals?limit=1")
    expect page.text_at("appeals.0.seller")
      == moderator.get("/moderation/ads/{anns}").text_at("seller")
    expect appeal_ids(moderator.get("/moderation/appeals?from={page.text_at("next")}")) == [second]

    expect send_appeal(bo, anns, count_of(1)).status() == 404
    for asks in [same_as(anns), different_from(anns)] {
      expect send_appeal(bo, own, asks).status() == 404
    }

    expect bo.delete("/appeals/{first}").status() == 404
    expect bo.get("/moderation/appeals").status() == 403
    expect ann.delete("/me").status() == 204
    expect queued(moderator) == [second]
    expect moderator.get("/moderation/appeals/{first}").status() == 404
  })
}

test "a moderator sees an appeal's ads and what it would do, which changes nothing" with scenarios {
  with_server(() => {
    (ann, moderator) = (sign_up("ann"), appointed("mo"))
    (car, racket) = (posted(ann, focus()), posted(ann, unrelated(0)))
    (lower, higher) = (appealed(ann, car, count_of(1)), appealed(ann, racket, count_of(2)))
    expect forecast(moderator, lower) == "1 false" and forecast(moderator, higher) == "-1 true"

    review = moderator.get("/moderation/appeals/{appealed(ann, racket, same_as(car))}")
    expect review.json_at("wording") == json.encode(unrelated(0))
    expect review.json_at("other_wording") == json.encode(focus())
    expect slots_used(ann) == 3 and listed() == [racket, car]

    expect ann.delete("/appeals/{lower}").status() == 204
    expect moderator.get("/moderation/appeals/{lower}").text_at("status") == "withdrawn"
    expect forecast(moderator, lower) == "null null" and not queued(moderator).has(lower)

    own = appealed(moderator, posted(moderator, focus()), count_of(1))
    expect forecast(moderator, own) == "null null" and forecast(log_in("admin"), own) == "1 false"
  })
}

test "an appeal leaves the queue when its ad is 30 days old" with scenarios {
  with_server(() => {
    car = posted(sign_up("ann"), focus())
    wait(day * 29)
    (ann, moderator) = (log_in("ann"), appointed("mo"))
    id = appealed(ann, car, count_of(1))
    wait(day - 1m)
    expect queued(moderator) == [id]

    wait(2m)
    expect ann.get("/appeals").text_at("appeals.0.status") == "expired"
    expect queued(moderator).is_empty()
    expect refusal(ann.delete("/appeals/{id}")) == "409 not_open"
    expect refusal(answer(moderator, id, each(true, false))) == "409 not_open"
    expect refusal(send_appeal(ann, car, count_of(1))) == "409 too_old"
  })
}

test "of two moderators who grant an appeal at once, one makes the ruling" with scenarios {
  with_server(() => {
    (ann, moderators) = (sign_up("ann"), [appointed("mo"), appointed("max")])
    a = posted(ann, sample("PS5 disc edition", "One controller, boxed", 320))
    second = submit(ann, sample("PlayStation 5 disc edition", "Boxed with one controller", 310))
    expect second.text_at("verdict") == "new"
    b = second.text_at("id")
    id = appealed(ann, b, same_as(a))
    expect slots_used(ann) == 2 and queued(moderators[0]) == [id]
    expect forecast(moderators[0], id) == "1 false"
    queue = moderators[0].get("/moderation/appeals")
    expect queue.int_at("appeals.0.would_restore") == 1
    expect queue.json_at("appeals.0.would_exceed") == "false"

    replies = simulate(only: [], () => tasks.map_index(2, i => answer(moderators[i], id, true)))
    winner = if replies[0].status() == 200 { 0 } else { 1 }
    expect replies[winner].text_at("status") == "granted"
    expect refusal(replies[1 - winner]) == "409 not_open"
    review = moderators[0].get("/moderation/ads/{b}")
    expect review.int_at("rulings.size") == 1
    own = moderators[0].get(
      "/moderation/ads/{posted(moderators[winner], ad_in(:other, "Van", "", 900))}"
    )
    expect review.text_at("rulings.0.moderator") == own.text_at("seller")

    seen = ann.get("/appeals")
    expect seen.text_at("appeals.0.status") == "granted"
    expect seen.int_at("appeals.0.slots_restored") == 1
    expect seen.text_at("appeals.0.answered_at") == review.text_at("rulings.0.at")
    expect seen.json_at("appeals.0.resent") == "null"
    expect not seen.contains(own.text_at("seller"))
    expect listed() == [b] and slots_used(ann) == 1 and queued(moderators[0]).is_empty()
  })
}

test "a rejected appeal has its note, makes no ruling, and closes its question" with scenarios {
  with_server(() => {
    (ann, moderator) = (sign_up("ann"), appointed("mo"))
    for ad in [sample("Leather boots", "", 30), sample("Silk scarf", "", 10)] {
      _ = posted(ann, ad)
    }

    (a, b) = (posted(ann, coat("Womens", 0)), posted(ann, coat("Mens", 0)))
    ads = ann.get("/ads")
    expect ads.text_at("ads.0.verdict") == "edit"
    id = appealed(ann, b, different_from(a))
    expect forecast(moderator, id) == "-1 true"

    expect answer(moderator, id, false, "x".repeat(501)).status() == 400
    expect answer(moderator, id, false, "Wait for a free slot").text_at("status") == "rejected"
    seen = ann.get("/appeals")
    expect seen.text_at("appeals.0.note") == "Wait for a free slot"
    expect seen.json_at("appeals.0.slots_restored") == "null"
    expect slots_used(ann) == 3 and ann.get("/ads").body == ads.body
    for ad in [a, b] {
      expect moderator.get("/moderation/ads/{ad}").int_at("rulings.size") == 0
    }

    expect refusal(ann.delete("/appeals/{id}")) == "409 not_open"
    expect refusal(send_appeal(ann, a, different_from(b))) == "409 already_appealed"
    loud = posted(ann, Ad { ..coat("Mens", 0), title: "MENS WINTER COAT!" })
    expect refusal(send_appeal(ann, loud, different_from(a))) == "409 already_appealed"
  })
}

test "a grant that's refused leaves the appeal open, and a seller gets ten tries" with scenarios {
  with_server(() => {
    (ann, moderator) = (sign_up("ann"), appointed("mo"))
    (a, b) = (posted(ann, trek()), posted(ann, sample("RED MOUNTAIN BIKE!", "Trek 21 gears", 120)))
    id = appealed(ann, b, different_from(a))
    expect forecast(moderator, id) == "null null"
    expect refusal(answer(moderator, id, true)) == "409 is_copy" and queued(moderator) == [id]
    expect ann.delete("/appeals/{id}").status() == 204
    expect refusal(ann.delete("/appeals/{id}")) == "409 not_open"

    for _ in 0..9 {
      expect ann.delete("/appeals/{appealed(ann, b, different_from(a))}").status() == 204
    }

    expect refusal(send_appeal(ann, b, different_from(a))) == "409 too_many_appeals"
  })
}

test "nobody answers their own appeal" with scenarios {
  with_server(() => {
    (seller, code) = each(("ann", "403 forbidden"), ("mo", "403 own_ad"))
    client = if seller == "mo" { appointed(seller) } else { sign_up(seller) }
    id = appealed(client, posted(client, focus()), count_of(1))
    expect refusal(answer(client, id, each(true, false))) == code
    expect queued(log_in("admin")) == [id] and slots_used(client) == 2
  })
}

test "of a grant and a withdrawal that are sent at once, one ends the appeal" with scenarios {
  with_server(() => {
    (ann, moderator) = (sign_up("ann"), appointed("mo"))
    id = appealed(ann, posted(ann, focus()), count_of(1))
    statuses = simulate(only: [], () => tasks.map_index(2, i => {
      if i == 0 {
        answer(moderator, id, true).status()
      } else {
        ann.delete("/appeals/{id}").status()
      }
    }))

    status = ann.get("/appeals").text_at("appeals.0.status")
    expect (statuses, status, slots_used(ann))
      == if statuses[0] == 200 { ([200, 409], "granted", 1) } else { ([409, 204], "withdrawn", 2) }
  })
}

test "a direct count answers the appeal on it, and later ones don't change that" with scenarios {
  with_server(() => {
    (ann, moderator) = (sign_up("ann"), appointed("mo"))
    id = posted(ann, focus())
    _ = appealed(ann, id, count_of(1))
    expect slots_used(ann) == 2

    count = each(1, 2)
    expect restored_by(moderator, id, count_of(count)) == 2 - count and queued(moderator).is_empty()
    expect latest_appeal(ann, "status") == if count == 1 { `"granted"` } else { `"rejected"` }
    expect latest_appeal(ann, "slots_restored") == if count == 1 { "1" } else { "null" }

    answered = ann.get("/appeals").body
    expect restored_by(moderator, id, count_of(3 - count)) == if count == 1 { -1 } else { 1 }
    expect ann.get("/appeals").body == answered
  })
}

test "a direct ruling on a pair grants just what was asked, in either order" with scenarios {
  with_server(() => {
    (ann, admin) = (sign_up("ann"), log_in("admin"))
    single = posted(ann, unrelated(0))
    bundle = posted(ann, sample("Clearing out", "Desk $40, lamp $10"))
    loud = posted(ann, sample("CLEARING OUT!", "Desk $40, lamp $10"))
    counted = appealed(ann, bundle, count_of(1))
    if each(true, false) {
      _ = appealed(ann, loud, :same(Same { other: single, item: 1 }))
    } else {
      _ = appealed(ann, single, :same(Same { other: bundle, other_item: 1 }))
    }

    (id, order, status): (Text, Order, Str) = each(
      (bundle, Order.same(Same { other: single, item: 1 }), `"granted"`),
      (single, Order.same(Same { other: loud, other_item: 1 }), `"granted"`),
      (bundle, same_as(single), `"rejected"`),
      (single, different_from(bundle), `"rejected"`),
    )
    expect rule_as(admin, id, order).status() == 201
    expect latest_appeal(ann, "status") == status and queued(admin) == [counted]
  })
}

test "a direct ruling that's refused, or comes after a withdrawal, answers nothing" with scenarios {
  with_server(() => {
    (ann, admin) = (sign_up("ann"), log_in("admin"))
    (a, b) = (posted(ann, unrelated(0)), posted(ann, unrelated(1)))
    id = appealed(ann, b, same_as(a))
    expect refusal(rule_as(admin, b, :same(Same { other: a, item: 1 }))) == "409 no_such_item"
    expect ann.delete("/appeals/{id}").status() == 204
    expect rule_as(admin, b, same_as(a)).status() == 201
    expect latest_appeal(ann, "status") == `"withdrawn"`
  })
}

// Fills two slots, and appeals the Focus, which is then over the limit. Returns its id and the
// appeal's.
fn held_focus(seller: TestClient) -> (Text, Text) {
  for ad in [ad_in(:sports, "Honda Civic", "", 3000), ad_in(:sports, "Skoda Fabia", "", 1800)] {
    _ = posted(seller, ad)
  }

  held = submit(seller, focus())
  expect held.text_at("status") == "over_limit"
  (held.text_at("id"), appealed(seller, held.text_at("id"), count_of(1)))
}

// Grants an appeal for a count of 1, by answering it or by a direct ruling.
fn grant_count(moderator: TestClient, ad: Str, id: Str, is_direct: Bool) -> Reply {
  if is_direct { rule_as(moderator, ad, count_of(1)) } else { answer(moderator, id, true) }
}

fn resent_ad(seller: TestClient) -> Reply {
  seller.get("/ads/{seller.get("/appeals").text_at("appeals.0.resent")}")
}

test "a grant sends a held-back ad again, as if by its seller at that moment" with scenarios {
  with_server(() => {
    (ann, moderator) = (sign_up("ann"), appointed("mo"))
    (held, id) = held_focus(ann)
    wait(day)
    expect grant_count(moderator, held, id, each(false, true)).int_at("slots_restored") == 0

    again = resent_ad(ann)
    expect again.text_at("verdict") == "new" and again.text_at("status") == "listed"
    expect again.int_at("items") == 1 and again.json_at("ad") == json.encode(focus())
    for field in ["posted_at", "top_at"] {
      expect again.json_at(field) == latest_appeal(ann, "answered_at")
    }

    expect slots_used(ann) == 3 and listed()[0] == again.text_at("id")
    expect ann.get("/ads/{held}").text_at("status") == "over_limit"
  })
}

test "an ad that's sent again is held back again if there's no slot for it" with scenarios {
  with_server(() => {
    (ann, moderator) = (sign_up("ann"), appointed("mo"))
    (_, id) = held_focus(ann)
    _ = posted(ann, ad_in(:sports, "Vauxhall Corsa", "", 900))
    expect answer(moderator, id, true).status() == 200
    expect resent_ad(ann).text_at("status") == "over_limit" and slots_used(ann) == 3
  })
}

test "an ad isn't sent again over a later rewording, even a deleted one" with scenarios {
  with_server(() => {
    (ann, moderator) = (sign_up("ann"), appointed("mo"))
    (_, id) = held_focus(ann)
    later =
      posted(ann, Ad { ..focus(), description: "New clutch, new tyres. Drives well, long MOT." })
    is_deleted = each(false, true)
    if is_deleted { expect ann.delete("/ads/{later}").status() == 204 }

    before = listed()
    granted = answer(moderator, id, true)
    expect granted.text_at("status") == "granted" and granted.json_at("resent") == "null"
    expect listed() == before and before.has(later) == not is_deleted
    expect ann.get("/ads").int_at("ads.size") == 4
  })
}

test "an ad that's sent again may replace an earlier one, but not that one's later edit"
    with scenarios {
  with_server(() => {
    (ann, admin) = (sign_up("ann"), log_in("admin"))
    for number in 0..2 { _ = posted(ann, unrelated(number)) }
    (first, held) = (posted(ann, bike()), submit(ann, sample("Pushbike")).text_at("id"))
    id = appealed(ann, held, same_as(first))
    edited: Text? = if each(false, true) { posted(ann, reworded_bike()) } else { none }

    granted = answer(admin, id, true)
    expect listed()[0] == (edited else granted.text_at("resent")) and listed().size == 3
    expect (granted.json_at("resent") == "null") == (edited is not none)
  })
}

test "a held-back ad is sent once for all of its appeals, and only for its own" with scenarios {
  with_server(() => {
    (ann, admin) = (sign_up("ann"), log_in("admin"))
    (held, id) = held_focus(ann)
    (civic, fabia) = (listed()[1], listed()[0])
    copied = submit(ann, focus()).text_at("id")
    (other_way, second) =
      (appealed(ann, civic, different_from(held)), appealed(ann, copied, different_from(fabia)))
    expect answer(admin, other_way, true).json_at("resent") == "null"
    expect answer(admin, id, true).text_at("resent") == listed()[0]
    expect answer(admin, second, true).json_at("resent") == "null"
    expect ann.get("/ads").int_at("ads.size") == 5
  })
}

test "an appeal that's rejected or withdrawn sends nothing" with scenarios {
  with_server(() => {
    (ann, admin) = (sign_up("ann"), log_in("admin"))
    (held, id) = held_focus(ann)
    before = (listed(), ann.get("/allowance").body)
    match each(0..3) {
      0 => expect answer(admin, id, false).status() == 200
      1 => expect restored_by(admin, held, count_of(2)) == 0
      else => expect ann.delete("/appeals/{id}").status() == 204
    }

    expect restored_by(admin, held, count_of(1)) == 0
    expect (listed(), ann.get("/allowance").body) == before
    expect ann.get("/ads").int_at("ads.size") == 3
  })
}

test "an ad is sent again after many others, unless the 200 are used up" with scenarios {
  set_time_limit(120s)
  with_server(() => {
    (ann, admin) = (sign_up("ann"), log_in("admin"))
    (held, id) = held_focus(ann)
    (sent, is_direct) = each((40, true), (199, false), (200, false))
    for _ in 3..sent { _ = posted(ann, ad_in(:garden, "Lawnmower", "", 50)) }
    expect grant_count(admin, held, id, is_direct).status() < 300
    expect latest_appeal(ann, "status") == `"granted"`
    expect (latest_appeal(ann, "resent") == "null") == (sent == 200)
    expect (submit(ann, bike()).status() == 409) == (sent >= 199)
  })
}

test "sending an ad again deletes old records, as its seller's would" with scenarios {
  with_server(() => {
    ann = sign_up("ann")
    first = posted(ann, bike())
    _ = appealed(ann, first, count_of(2))
    wait(day * 89)
    (_, id) = held_focus(log_in("ann"))
    wait(day)
    expect answer(log_in("admin"), id, true).text_at("resent") == listed()[0]
    expect log_in("ann").get("/ads/{first}").status() == 404
    expect appeal_ids(log_in("ann").get("/appeals")) == [id]
  })
}

test "a grant and its seller's rewording, sent at once, take one slot" with scenarios {
  with_server(() => {
    (ann, admin) = (sign_up("ann"), log_in("admin"))
    (_, id) = held_focus(ann)
    for _ in 0..31 { _ = posted(ann, ad_in(:garden, "Lawnmower", "", 50)) }
    reworded = Ad { ..focus(), description: "New clutch, new tyres. Drives well, long MOT." }
    replies = simulate(only: [], () => tasks.map_index(2, i => {
      if i == 0 { answer(admin, id, true) } else { submit(ann, reworded) }
    }))

    expect replies[0].status() == 200 and slots_used(ann) == 3
    if replies[1].status() == 201 {
      expect listed()[0] == replies[1].text_at("id")
    } else {
      expect refusal(replies[1]) == "409 busy" and listed()[0] == replies[0].text_at("resent")
    }
  })
}

test "whatever fails, the ruling, the answer and the sending happen together" with scenarios {
  with_server(() => {
    (ann, admin) = (sign_up("ann"), log_in("admin"))
    (held, id) = held_focus(ann)
    is_direct = each(false, true)
    reply = simulate(() => grant_count(admin, held, id, is_direct))

    is_granted = queued(admin).is_empty()
    if reply.end is :status(200 | 201) { expect is_granted }
    expect admin.get("/moderation/ads/{held}").int_at("rulings.size") == Int(is_granted)
    expect listed().size == 2 + Int(is_granted) and slots_used(ann) == listed().size
  })
}

type Few = Int where 0 <= it <= 4
type Asked = same(Few) | different(Few) | count(Few)

fn Asked.order(self, ids: [Text]) -> Order {
  match self {
    :same(other) => same_as(ids[other])
    :different(other) => different_from(ids[other])
    :count(count) => count_of(count + 1)
  }
}

test "a grant does what was forecast, and what a ruling and the seller's own sending would" (
  offered: [Offered; 5],
  which: Few,
  asked: Asked,
) with scenarios {
  set_time_limit(120s)
  with_server(() => {
    (ann, bo, admin) = (sign_up("ann"), sign_up("bo"), log_in("admin"))
    anns = offered.map(it => submit(ann, it.ad()).text_at("id"))
    bos = offered.map(it => submit(bo, it.ad()).text_at("id"))
    id = appealed(ann, anns[which], asked.order(anns))
    expected = forecast(admin, id)
    (granted, ruled) = (answer(admin, id, true), rule_as(admin, bos[which], asked.order(bos)))
    if ruled.status() != 201 {
      expect refusal(granted) == refusal(ruled)
        and expected == "null null"
        and queued(admin) == [id]
      return
    }

    expect granted.int_at("slots_restored") == ruled.int_at("slots_restored")
    expect expected == "{ruled.int_at("slots_restored")} {slots_used(ann) > 3}"
    is_held_back = ann.get("/ads/{anns[which]}").text_at("status") == "over_limit"
    is_resent = granted.json_at("resent") != "null"
    if is_resent { _ = submit(bo, offered[which].ad()) }
    expect (is_held_back or not is_resent) and (is_resent or not is_held_back or which < 4)

    (own, other) = (ann.get("/ads"), bo.get("/ads"))
    expect own.int_at("ads.size") == 5 + Int(is_resent)
    for at in 0..own.int_at("ads.size") {
      for field in ["ad", "verdict", "status", "items", "slots"] {
        expect own.json_at("ads.{at}.{field}") == other.json_at("ads.{at}.{field}")
      }
    }
  })
}

fn garden_trek() -> Ad { Ad { ..trek(), category: :garden } }

fn garden_edit() -> Ad { Ad { ..reworded_trek(), category: :garden } }

fn expect_same_times(a: Reply, b: Reply) {
  for field in ["id", "verdict", "posted_at", "top_at", "next_move_at", "ends_at"] {
    expect a.text_at(field) == b.text_at(field)
  }
}

test "a corrected ad takes its slot to the new list, and keeps its times" with scenarios {
  with_server(() => {
    (ann, moderator) = (sign_up("ann"), appointed("mo"))
    first = submit(ann, garden_trek())
    id = first.text_at("id")
    wait(1h)
    corrected = correct(ann, id, :sports)
    expect corrected.status() == 200 and corrected.json_at("ad") == json.encode(trek())
    expect_same_times(corrected, first)
    if each(false, true) {
      kill()
      start([])
    }

    expect ann.get("/ads/{id}").body == corrected.body
    expect listed(:sports) == [id] and listed(:garden).is_empty()
    expect slots_used(ann, :sports) == 1 and slots_used(ann, :garden) == 0
    expect ann.get("/allowance").text_at("categories.{Int(Category.sports)}.slots_end_at.0")
      == first.text_at("ends_at")
    expect moderator.get("/moderation/ads/{id}").text_at("current.ad.category") == "sports"
  })
}

test "a corrected ad's edits and reposts go to its new category" with scenarios {
  with_server(() => {
    ann = sign_up("ann")
    expect correct(ann, posted(ann, garden_trek()), :sports).status() == 200
    edited = submit(ann, garden_edit())
    expect edited.text_at("verdict") == "edit" and edited.int_at("slots") == 0
    expect listed(:sports) == [edited.text_at("id")]

    expect ann.delete("/ads/{edited.text_at("id")}").status() == 204
    again = submit(ann, Ad { ..trek(), category: :hobbies })
    expect again.text_at("verdict") == "repost" and listed(:sports) == [again.text_at("id")]
    expect slots_used(ann, :sports) == 1
  })
}

test "a corrected ad doesn't go to the top of its new list" with scenarios {
  with_server(() => {
    (ann, bo) = (sign_up("ann"), sign_up("bo"))
    id = posted(ann, garden_trek())
    wait(1m)
    racket = posted(bo, sample("Tennis racket", "", 25))
    expect correct(ann, id, :sports).status() == 200 and listed(:sports) == [racket, id]
  })
}

test "a corrected ad keeps its appeal, which gives a slot back in the new category" with scenarios {
  with_server(() => {
    (ann, moderator) = (sign_up("ann"), appointed("mo"))
    ad = posted(ann, Ad { ..focus(), category: :other })
    expect slots_used(ann, :other) == 2
    id = appealed(ann, ad, count_of(1))
    expect correct(ann, ad, :vehicles).status() == 200
    expect slots_used(ann, :vehicles) == 2 and latest_appeal(ann, "status") == `"open"`

    expect answer(moderator, id, true).int_at("slots_restored") == 1
    expect slots_used(ann, :vehicles) == 1 and listed(:vehicles) == [ad]
  })
}

test "an edit doesn't restart the 24 hours for correcting a category" with scenarios {
  with_server(() => {
    ann = sign_up("ann")
    _ = posted(ann, garden_trek())
    wait(23h)
    edited = posted(ann, garden_edit())
    wait(59m)
    expect correct(ann, edited, :hobbies).status() == 200
    wait(2m)
    expect refusal(correct(ann, edited, :sports)) == "409 too_late" and listed(:hobbies) == [edited]
  })
}

test "only its seller corrects a category, and only while the ad is listed" with scenarios {
  with_server(() => {
    (ann, bo, moderator) = (sign_up("ann"), sign_up("bo"), appointed("mo"))
    first = submit(ann, garden_trek())
    id = first.text_at("id")
    for other in [bo, moderator] { expect correct(other, id, :sports).status() == 404 }
    for body in [`{"category":"boats"}`, `{}`] {
      for caller in [ann, bo] {
        expect caller.put("/ads/{id}/category", body).status() == 400
      }
    }

    unchanged = correct(ann, id, :garden)
    expect unchanged.status() == 200 and unchanged.body == first.body and listed(:garden) == [id]

    edited = posted(ann, garden_edit())
    expect refusal(correct(ann, id, :sports)) == "409 not_listed"
    expect ann.delete("/ads/{edited}").status() == 204
    expect refusal(correct(ann, edited, :sports)) == "409 not_listed"
  })
}

test "a corrected ad still waits out the week of the ended one that it followed" with scenarios {
  with_server(() => {
    moved = moved_and_ended(garden_trek(), 28)
    ann = log_in("ann")
    again = submit(ann, garden_trek())
    expect again.text_at("top_at") == moved.text_at("top_at")
    expect_same_times(correct(ann, again.text_at("id"), :sports), again)
  })
}

test "of two corrections and an ad that are sent at once, one gets the last slot" with scenarios {
  with_server(() => {
    ann = sign_up("ann")
    for number in 0..2 { _ = posted(ann, unrelated(number)) }
    ids = [2, 3].map(number => posted(ann, Ad { ..unrelated(number), category: :garden }))
    replies = simulate(only: [], () => tasks.map_index(3, i => {
      if i < 2 { correct(ann, ids[i], :sports) } else { submit(ann, bike()) }
    }))

    expect replies.count(reply => reply.status() is 200 | 201) == 1
    for at, id in ids {
      if replies[at].status() == 200 { continue }
      expect refusal(replies[at]) == "409 over_limit" and listed(:garden).has(id)
    }

    expect slots_used(ann) == 3 and listed().size == 3
  })
}

test "whatever fails, a corrected ad is on one list, and its slot is there" with scenarios {
  with_server(() => {
    ann = sign_up("ann")
    id = posted(ann, garden_trek())
    reply = simulate(() => correct(ann, id, :sports))
    expect listed(:garden) + listed(:sports) == [id]
    expect Category.all.all(category => slots_used(ann, category) == listed(category).size)
    if reply.end is :status(200) { expect listed(:sports) == [id] }
  })
}

test "an appeal's wordings show the categories that they were sent or corrected to" with scenarios {
  with_server(() => {
    (ann, moderator) = (sign_up("ann"), appointed("mo"))
    first = posted(ann, garden_trek())
    edited = posted(ann, Ad { ..reworded_trek(), category: :hobbies })
    path = "/moderation/appeals/{appealed(ann, edited, different_from(first))}"
    expect moderator.get(path).text_at("wording.category") == "hobbies"

    expect correct(ann, edited, :sports).status() == 200
    review = moderator.get(path)
    expect review.json_at("wording") == json.encode(reworded_trek())
    expect review.json_at("other_wording") == json.encode(trek())
  })
}

// Returns an ad's verdict, `items` and `slots`, as in "bundle 2 0".
fn judged(reply: Reply) -> Text {
  "{reply.text_at("verdict")} {reply.int_at("items")} {reply.int_at("slots")}"
}

const desk = "Desk £40. Solid oak, with three drawers."
const lamp = "Lamp £10. Brass, with a green shade."

fn desk_and_lamp() -> Ad { ad_in(:furniture, "Desk and lamp", "{desk} {lamp}", 50) }

test "a deleted bundle that comes back with its items swapped is a repost of both" with scenarios {
  with_server(() => {
    ann = sign_up("ann")
    first = submit(ann, desk_and_lamp())
    expect ann.delete("/ads/{first.text_at("id")}").status() == 204

    wait(day)
    again = submit(ann, ad_in(:other, "Desk and lamp", "{lamp} {desk}", 50))
    expect judged(again) == "bundle 2 0" and listed(:furniture) == [again.text_at("id")]
    for field in ["top_at", "next_move_at"] { expect again.text_at(field) == first.text_at(field) }
    expect slots_used(ann, :furniture) == 2 and slots_used(ann, :other) == 0
  })
}

test "a bundle in one paragraph is cut down for nothing" with scenarios {
  (ad, expected) = each(
    (Ad { ..desk_and_lamp(), description: "Desk £40. {lamp}" }, "bundle 2 0"),
    (ad_in(:furniture, "Lamp", "Brass, with a green shade.", 10), "edit 1 0"),
    (ad_in(:furniture, "Desk", "Solid oak, with three drawers.", 40), "edit 1 0"),
  )
  with_server(() => {
    ann = sign_up("ann")
    _ = posted(ann, desk_and_lamp())
    again = submit(ann, ad)
    expect judged(again) == expected and listed(:furniture) == [again.text_at("id")]
    expect slots_used(ann, :furniture) == 2
  })
}

fn astra() -> Ad {
  ad_in(:vehicles, "Vauxhall Astra", "New clutch £400, new tyres £180. Diesel estate.", 2500)
}

test "a car that's counted as one item stays up beside another with the same repairs"
    with scenarios {
  with_server(() => {
    (ann, admin) = (sign_up("ann"), log_in("admin"))
    ad = Ad { ..focus(), category: :vehicles }
    var first = posted(ann, ad)
    expect restored_by(admin, first, count_of(1)) == 1
    if each(false, true) {
      edited = submit(ann, ad_in(:vehicles, ad.title, "{ad.description} Two keys.", 1450))
      expect judged(edited) == "edit 1 0"
      first = edited.text_at("id")
    }

    second = submit(ann, astra())
    id = second.text_at("id")
    expect judged(second) == "bundle 2 2"
    expect listed(:vehicles) == [id, first] and slots_used(ann, :vehicles) == 3
    expect admin.get("/moderation/ads/{id}").json_at("findings.0.is_match") == "false"
    expect restored_by(admin, id, count_of(1)) == 1 and listed(:vehicles) == [id, first]
  })
}

test "two cars that are both still bundles are left to their scores" with scenarios {
  with_server(() => {
    ann = sign_up("ann")
    _ = posted(ann, Ad { ..focus(), category: :vehicles })
    second = submit(ann, astra())
    expect judged(second) == "bundle 2 0" and listed(:vehicles) == [second.text_at("id")]
  })
}

test "a car that was held back spares a counted one when it's sent again" with scenarios {
  with_server(() => {
    (ann, admin) = (sign_up("ann"), log_in("admin"))
    (first, civic) = (posted(ann, focus()), posted(ann, ad_in(:sports, "Honda Civic", "", 3000)))
    ad = sample("Vauxhall Astra", "New clutch £400, new tyres £180, new battery £90.", 2500)
    expect submit(ann, ad).status() == 202 and restored_by(admin, first, count_of(1)) == 1
    expect judged(submit(ann, ad)) == "bundle 3 3" and listed() == [civic, first]
  })
}

fn status_of(seller: TestClient, id: Str) -> Text { seller.get("/ads/{id}").text_at("status") }

test "different on an edit lists the bundle that it wrongly replaced" with scenarios {
  with_server(() => {
    (ann, admin) = (sign_up("ann"), log_in("admin"))
    bundle = posted(ann, ad_in(:other, "Bike and helmet", "Bike £120, helmet £20", 140))
    first = posted(ann, ad_in(:other, "Kids bike", "Blue, 16 inch wheels", 100))
    edited = posted(ann, ad_in(:other, "Kids bike", "Blue, 16 inch wheels, stabilisers", 100))
    granted = answer(admin, appealed(ann, edited, different_from(bundle)), true)
    expect granted.int_at("slots_restored") == -1
    for _ in 0..2 {
      expect listed(:other) == [edited, bundle] and status_of(ann, first) == "replaced"
      expect slots_used(ann, :other) == 3
      expect restored_by(admin, first, different_from(bundle)) == 0
    }
  })
}

test "different on an edit of a bundle lists the ad that it wrongly replaced" with scenarios {
  with_server(() => {
    (ann, admin) = (sign_up("ann"), log_in("admin"))
    oak_one = posted(ann, ad_in(:other, "Oak table", "", 200))
    title = "Pine bedroom furniture"
    first = posted(ann, ad_in(:other, title, "Table £150, wardrobe £100", 250))
    edited = posted(ann, ad_in(:other, title, "Table £140, wardrobe £100", 240))
    for (id, restored) in [(edited, -1), (first, 0)] {
      expect restored_by(admin, id, different_from(oak_one)) == restored
      expect listed(:other) == [edited, oak_one] and slots_used(ann, :other) == 3
    }
  })
}

test "a bundle's weak match on another item isn't the one that different undoes" with scenarios {
  with_server(() => {
    (ann, admin) = (sign_up("ann"), log_in("admin"))
    first = posted(ann, sample("Bike and helmet", "Bike £120, helmet £20", 140))
    edited = posted(ann, sample("Bike and helmet", "Bike £120, cycling helmet £14", 134))
    kids = posted(ann, sample("Kids bike", "Blue, 16 inch wheels", 100))
    expect admin.get("/moderation/ads/{edited}").int_at("findings.1.score")
      < admin.get("/moderation/ads/{kids}").int_at("findings.0.score")
    expect restored_by(admin, kids, different_from(first)) == -1
    expect listed() == [kids, edited] and slots_used(ann) == 3
  })
}

test "different on an edit with no prices charges for the priced items that it began as"
    with scenarios {
  with_server(() => {
    (ann, admin) = (sign_up("ann"), log_in("admin"))
    oak_ones = posted(ann, sample("Oak furniture", "Table £200, wardrobe £150", 350))
    _ = posted(ann, sample("Pine bedroom furniture", "Table £100, wardrobe £70", 170))
    edited = posted(ann, sample("Pine bedroom furniture", "Table, wardrobe", 170))
    expect restored_by(admin, edited, different_from(oak_ones)) == -2
    expect listed() == [edited, oak_ones]
  })
}

// The tyres are on the bike, so this has two items whichever order its sentences are in.
fn bike_and_helmet(order: [Int] = [0, 1, 2]) -> Ad {
  sentences: List<Text> = ["Trek bike £120.", "New tyres £30.", "Giro helmet £20."]
  ad_in(:other, "Bike and helmet", order.map(at => sentences[at]).join(" "), 120)
}

fn trek_alone() -> Ad { ad_in(:other, "Trek bike", "", 120) }

fn helmet_alone() -> Ad { ad_in(:other, "Giro helmet", "", 20) }

test "after a count of 2, each of two items that's posted alone has a slot" with scenarios {
  order = each([0, 1, 2], [0, 2, 1], [1, 0, 2], [1, 2, 0], [2, 0, 1], [2, 1, 0])
  posted_first = each(0..=2)
  with_server(() => {
    (ann, admin) = (sign_up("ann"), log_in("admin"))
    (bundle, alone) = (posted(ann, bike_and_helmet(order)), [trek_alone(), helmet_alone()])
    expect slots_used(ann, :other) == 3
    early = alone[..posted_first].map(ad => posted(ann, ad))
    expect restored_by(admin, bundle, count_of(2)) == 1
    ids = early + alone[posted_first..].map(ad => posted(ann, ad))
    expect ids.all(id => ann.get("/ads/{id}").int_at("slots") == 0)
    expect listed(:other).sorted() == ids.sorted() and slots_used(ann, :other) == 2

    expect restored_by(admin, ids[1], different_from(ids[0])) == 0
    expect listed(:other).sorted() == ids.sorted()
  })
}

test "an item that's ruled the same as a counted bundle's has a slot to itself" with scenarios {
  with_server(() => {
    (ann, admin) = (sign_up("ann"), log_in("admin"))
    bundle = posted(ann, bike_and_helmet())
    expect restored_by(admin, bundle, count_of(2)) == 1
    ids = [trek_alone(), ad_in(:other, "Cycling headgear", "", 20)].map(ad => posted(ann, ad))
    for restored in [1, 0] {
      outcome = rule_as(admin, ids[1], :same(Same { other: bundle, other_item: 2 }))
      expect outcome.int_at("slots_restored") == restored
      expect listed(:other).sorted() == ids.sorted() and slots_used(ann, :other) == 2
    }
  })
}

test "a counted bundle's items have a slot each, even if one is then counted as one"
    with scenarios {
  with_server(() => {
    (ann, admin) = (sign_up("ann"), log_in("admin"))
    expect restored_by(admin, posted(ann, bike_and_helmet()), count_of(2)) == 1
    ads = each([trek_alone(), helmet_alone()], [helmet_alone(), trek_alone()])
    first = posted(ann, ads[0])
    expect restored_by(admin, first, count_of(1)) == 0
    second = posted(ann, ads[1])
    expect listed(:other).sorted() == [first, second] and slots_used(ann, :other) == 2
  })
}

test "two of a counted bundle's items that are sent at once each have a slot" with scenarios {
  with_server(() => {
    ann = sign_up("ann")
    expect restored_by(log_in("admin"), posted(ann, bike_and_helmet()), count_of(2)) == 1
    ads = [trek_alone(), helmet_alone()]
    ids = simulate(only: [], () => tasks.map_index(2, i => posted(ann, ads[i])))
    expect listed(:other).sorted() == ids.sorted() and slots_used(ann, :other) == 2

    // With a third, they're more than the count allows.
    expect judged(submit(ann, ad_in(:other, "New tyres", "", 30))) == "edit 1 0"
    expect listed(:other).size == 2 and slots_used(ann, :other) == 2
  })
}

// Returns each category that has slots in use, as in "garden 1, sports 2".
fn in_use(seller: TestClient) -> Text {
  used = Category.all.map(category => (category.name, slots_used(seller, category)))
  used.filter(each => each.1 > 0).map(each => "{each.0} {each.1}").join(", ")
}

test "a count leaves an edit on its list, and charges it there" with scenarios {
  with_server(() => {
    (ann, admin) = (sign_up("ann"), log_in("admin"))
    first = posted(ann, Ad { ..trek(), category: each(:garden, :hobbies) })
    expect correct(ann, first, :hobbies).status() == 200
    edited = submit(ann, garden_edit())
    id = edited.text_at("id")
    expect edited.text_at("verdict") == "edit" and restored_by(admin, id, count_of(2)) == -1
    expect listed(:hobbies) == [id] and in_use(ann) == "hobbies 2"
  })
}

test "same keeps a correction that was made in the earlier ad's 24 hours" with scenarios {
  (gap, category) = each((0h, Category.sports), (25h, Category.garden))
  with_server(() => {
    (ann, admin) = (sign_up("ann"), log_in("admin"))
    first = posted(ann, garden_trek())
    expect ann.delete("/ads/{first}").status() == 204
    wait(gap)
    second = submit(ann, ad_in(:garden, "Trek hardtail", "Crimson, 21 speed", 120))
    id = second.text_at("id")
    expect second.text_at("verdict") == "new" and correct(ann, id, :sports).status() == 200
    expect restored_by(admin, id, same_as(first)) == 1
    expect listed(category) == [id] and in_use(ann) == "{category.name} 1"
  })
}

test "different puts a wrongly replaced ad back where it was, even after a restart" with scenarios {
  with_server(() => {
    (ann, admin) = (sign_up("ann"), log_in("admin"))
    others = [
      ad_in(:furniture, "Leather sofa", "", 300),
      ad_in(:furniture, "Pine wardrobe", "", 90),
    ]
    ids = others.map(ad => posted(ann, ad))
    about = "Solid oak, seats six, good condition"
    first = posted(ann, ad_in(:garden, "Garden table", about, 80))
    second = submit(ann, ad_in(:furniture, "Table", about, 85))
    id = second.text_at("id")
    expect second.text_at("verdict") == "edit" and correct(ann, id, :furniture).status() == 200
    path = "/moderation/appeals/{appealed(ann, id, different_from(first))}"
    kill()
    start([])

    expect restored_by(admin, id, different_from(first)) == -1
    expect listed(:garden) == [first] and listed(:furniture) == [id, ids[1], ids[0]]
    expect in_use(ann) == "furniture 3, garden 1"
    expect admin.get(path).text_at("other_wording.category") == "garden"
  })
}

test "a counted bundle's helmet stays up beside its bike, posted with the price of the tyres"
    with scenarios {
  order = each([0, 1, 2], [0, 2, 1], [1, 0, 2], [1, 2, 0], [2, 0, 1], [2, 1, 0])
  with_tyres = ad_in(:other, "Trek bike", "Trek bike £120. New tyres £30.", 120)
  ads = each([helmet_alone(), with_tyres], [with_tyres, helmet_alone()])
  with_server(() => {
    (ann, admin) = (sign_up("ann"), log_in("admin"))
    expect restored_by(admin, posted(ann, bike_and_helmet(order)), count_of(2)) == 1
    first = posted(ann, ads[0])
    expect restored_by(admin, first, count_of(1)) == 0
    second = posted(ann, ads[1])
    for _ in 0..2 {
      expect listed(:other).sorted() == [first, second] and slots_used(ann, :other) == 2
      expect restored_by(admin, second, count_of(1)) == 0
    }
  })
}

test "a moderator finds an ad by its first verdict, whatever a ruling has made it" with scenarios {
  with_server(() => {
    (ann, admin) = (sign_up("ann"), log_in("admin"))
    first = posted(ann, Ad { ..trek(), category: :other })
    second = posted(ann, Ad { ..reworded_trek(), category: :other })
    expect restored_by(admin, second, different_from(first)) == -1

    review = admin.get("/moderation/ads/{second}")
    expect review.text_at("first_verdict") == "edit" and review.text_at("current.verdict") == "new"
    for (verdict, id) in [("edit", second), ("new", first)] {
      page = admin.get("/moderation/ads?verdict={verdict}")
      expect page.int_at("ads.size") == 1 and page.text_at("ads.0.id") == id
    }
  })
}

test "same overturns different, and a moderator sees both rulings on either ad" with scenarios {
  with_server(() => {
    (ann, admin) = (sign_up("ann"), log_in("admin"))
    first = posted(ann, Ad { ..trek(), category: :other })
    second = posted(ann, Ad { ..reworded_trek(), category: :other })
    expect restored_by(admin, second, different_from(first)) == -1
    expect restored_by(admin, second, same_as(first)) == 1

    for id in [first, second] {
      review = admin.get("/moderation/ads/{id}")
      expect review.int_at("rulings.size") == 2
      for at, (decision, is_overturned) in [("different", "true"), ("same", "false")] {
        expect review.text_at("rulings.{at}.ruling.decision") == decision
        expect review.json_at("rulings.{at}.is_overturned") == is_overturned
      }
    }

    expect listed(:other) == [second] and slots_used(ann, :other) == 1
  })
}

test "an edit that adds a price to a counted ad is a bundle until it's counted too" with scenarios {
  with_server(() => {
    (ann, admin) = (sign_up("ann"), log_in("admin"))
    ad = Ad { ..focus(), category: :other }
    first = posted(ann, ad)
    expect restored_by(admin, first, count_of(1)) == 1

    description = ad.description.replace("£200", "£200, new battery £90")
    edited = submit(ann, Ad { ..ad, description })
    id = edited.text_at("id")
    expect judged(edited) == "bundle 2 1" and status_of(ann, first) == "replaced"
    expect restored_by(admin, id, count_of(1)) == 1
    expect listed(:other) == [id] and slots_used(ann, :other) == 1
  })
}

test "a moderator sees a bundle's parts, and which ad a copy is of" with scenarios {
  with_server(() => {
    (ann, admin) = (sign_up("ann"), log_in("admin"))
    first = posted(ann, bike_and_helmet())
    review = admin.get("/moderation/ads/{first}")
    expect review.int_at("parts.size") == 3
    for at, (name, cents) in [("Trek bike", 12000), ("New tyres", 3000), ("Giro helmet", 2000)] {
      expect review.text_at("parts.{at}.name") == name
      expect review.int_at("parts.{at}.cents") == cents
    }

    loud = submit(ann, Ad { ..bike_and_helmet(), title: "BIKE AND HELMET" })
    expect judged(loud) == "bundle 3 0"
    loud_review = admin.get("/moderation/ads/{loud.text_at("id")}")
    expect loud_review.text_at("copy_of") == first and loud_review.int_at("parts.size") == 0
  })
}

test "a count is from 1 to 12, and may put a seller over the limit" with scenarios {
  with_server(() => {
    (ann, admin) = (sign_up("ann"), log_in("admin"))
    id = posted(ann, Ad { ..trek(), category: :other })
    for body in [`{"decision":"items","count":0}`, `{"decision":"items","count":13}`] {
      expect admin.post("/moderation/ads/{id}/rulings", body).status() == 400
    }

    expect restored_by(admin, id, count_of(12)) == -11 and slots_used(ann, :other) == 12
    expect submit(ann, ad_in(:other, "Kayak", "", 100)).text_at("status") == "over_limit"
    expect listed(:other) == [id]
  })
}

test "a page has 1 to 200 ads" with scenarios {
  with_server(() => {
    ann = sign_up("ann")
    expect [0, 200, 201].map(limit => ann.get("/ads?limit={limit}").status()) == [400, 200, 400]
  })
}

test "a moderator gets 404 for an unknown seller" with scenarios {
  with_server(() => {
    moderator = appointed("mo")
    for page in ["ads", "allowance"] {
      expect moderator.get("/moderation/sellers/nobody/{page}").status() == 404
    }
  })
}

test "logging out ends just that session, and the health check needs none" with scenarios {
  with_server(() => {
    (first, second) = (sign_up("ann"), log_in("ann"))
    expect first.post("/logout", "").status() == 204
    expect first.get("/ads").status() == 401 and second.get("/ads").status() == 200
    expect anonymous().get("/healthz").status() == 200
  })
}

// The other scenes send what `Order` encodes to, so they wouldn't notice if that changed.
test "a ruling is read as README.md words it, and same needn't name an item" with scenarios {
  with_server(() => {
    (ann, admin) = (sign_up("ann"), log_in("admin"))
    (first, second) = (posted(ann, unrelated(0)), posted(ann, unrelated(1)))
    for (body, restored) in [
      (`{"decision": "same", "other": "ID"}`, 1),
      (`{"decision": "different", "other": "ID"}`, -1),
      (`{"decision": "items", "count": 3}`, -2),
    ] {
      outcome = admin.post("/moderation/ads/{second}/rulings", body.replace("ID", first))
      expect outcome.int_at("slots_restored") == restored
    }
  })
}
