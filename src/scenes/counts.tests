// Rulings on how many items an ad has.
import tasks
import server/scenarios { TestClient }
import /src/ad { Ad }
import /src/main { with_server }
import /src/orders { Same }
import /src/samples { ad_in, bike_and_helmet, focus, sample, trek }
import /src/scenes {
  appointed, count_of, different_from, judged, listed, log_in, posted, restored_by, rule_as,
  sign_up, slots_used, status_of, submit,
}

// Posts an ad for three items that's taken for one, and then an edit of it.
fn missed_bundle(seller: TestClient) -> List<Text> {
  ad = sample("Desk, lamp and bookcase", "Message for prices", 80)
  first = posted(seller, ad)
  edited = submit(seller, Ad { ..ad, description: "{ad.description}. Collection only." })
  expect edited.text_at("verdict") == "edit"
  [first, edited.text_at("id")]
}

fn astra() -> Ad {
  ad_in(:vehicles, "Vauxhall Astra", "New clutch £400, new tyres £180. Diesel estate.", 2500)
}

fn trek_alone() -> Ad { ad_in(:other, "Trek bike", "", 120) }

fn helmet_alone() -> Ad { ad_in(:other, "Giro helmet", "", 20) }

test "a count is from 1 to 12, and may put a seller over the limit" with scenarios {
  with_server(() => {
    (ann, admin) = (sign_up("ann"), log_in("admin"))
    id = posted(ann, Ad { ..trek(), category: :other })
    for body in [`{"decision":"items","count":0}`, `{"decision":"items","count":13}`] {
      expect admin.post("/moderation/ads/{id}/rulings", body).status() == 400
    }

    expect restored_by(admin, id, count_of(12)) == -11 and slots_used(ann, :other) == 12
    expect submit(ann, ad_in(:other, "Kayak", "", 100)).text_at("status") == "over_limit"
    expect listed(:other) == [id]
  })
}

test "an ad that was kept off the list as a bundle gets on it after a ruling" with scenarios {
  with_server(() => {
    (ann, moderator) = (sign_up("ann"), appointed("mo"))
    lessons = sample("Tennis lessons", "Child $10, adult $20, couple $30, group $40")
    path = "/moderation/ads/{submit(ann, lessons).text_at("id")}/rulings"
    expect listed().is_empty()
    expect moderator.post(path, `{"decision":"items","count":1}`).int_at("slots_restored") == 0
    expect submit(ann, lessons).text_at("verdict") == "new"

    edited = Ad { ..lessons, description: "Adult $22, child $11, couple $30, group $40. Evenings." }
    expect submit(ann, edited).text_at("verdict") == "edit" and slots_used(ann) == 1
  })
}

test "a count on a rewording of a wrong bundle gives back the slot, once" with scenarios {
  with_server(() => {
    (ann, moderator) = (sign_up("ann"), appointed("mo"))
    car = sample("Ford Focus", "New clutch £450, new tyres £200. Drives well, long MOT.", 1500)
    bundle = submit(ann, car)
    expect bundle.text_at("verdict") == "bundle" and slots_used(ann) == 2

    first = bundle.text_at("id")
    second = posted(ann, Ad { ..car, description: "New clutch, new tyres. Drives well, long MOT." })
    expect restored_by(moderator, second, count_of(1)) == 1
    expect slots_used(ann) == 1 and listed() == [second]
    for id in [first, second] { expect ann.get("/ads/{id}").int_at("items") == 1 }
    expect restored_by(moderator, first, count_of(1)) == 0
  })
}

test "a count on each of two versions charges for each item once" with scenarios {
  with_server(() => {
    (ann, moderator) = (sign_up("ann"), appointed("mo"))
    ids = missed_bundle(ann)
    order = each(ids, ids.reversed())
    expect order.map(id => restored_by(moderator, id, count_of(3))) == [-2, 0]
      and slots_used(ann) == 3
    expect listed() == [ids[1]]
    expect restored_by(moderator, ids[1], count_of(1)) == 0
      and restored_by(moderator, ids[0], count_of(1)) == 2
    expect slots_used(ann) == 1
  })
}

test "two moderators who count two versions at once charge for each item once" with scenarios {
  with_server(() => {
    (ann, moderators) = (sign_up("ann"), [appointed("mo"), appointed("max")])
    ids = missed_bundle(ann)
    restored = simulate(
      only: [],
      () => tasks.map_index(2, i => restored_by(moderators[i], ids[i], count_of(3))),
    )
    expect restored.sorted() == [-2, 0] and slots_used(ann) == 3
  })
}

test "an edit that adds a price to a counted ad is a bundle until it's counted too" with scenarios {
  with_server(() => {
    (ann, admin) = (sign_up("ann"), log_in("admin"))
    ad = Ad { ..focus(), category: :other }
    first = posted(ann, ad)
    expect restored_by(admin, first, count_of(1)) == 1

    description = ad.description.replace("£200", "£200, new battery £90")
    edited = submit(ann, Ad { ..ad, description })
    id = edited.text_at("id")
    expect judged(edited) == "bundle 2 1" and status_of(ann, first) == "replaced"
    expect restored_by(admin, id, count_of(1)) == 1
    expect listed(:other) == [id] and slots_used(ann, :other) == 1
  })
}

test "a car that's counted as one item stays up beside another with the same repairs"
    with scenarios {
  with_server(() => {
    (ann, admin) = (sign_up("ann"), log_in("admin"))
    ad = Ad { ..focus(), category: :vehicles }
    var first = posted(ann, ad)
    expect restored_by(admin, first, count_of(1)) == 1
    if each(false, true) {
      edited = submit(ann, ad_in(:vehicles, ad.title, "{ad.description} Two keys.", 1450))
      expect judged(edited) == "edit 1 0"
      first = edited.text_at("id")
    }

    second = submit(ann, astra())
    id = second.text_at("id")
    expect judged(second) == "bundle 2 2"
    expect listed(:vehicles) == [id, first] and slots_used(ann, :vehicles) == 3
    expect admin.get("/moderation/ads/{id}").json_at("findings.0.is_match") == "false"
    expect restored_by(admin, id, count_of(1)) == 1 and listed(:vehicles) == [id, first]
  })
}

test "two cars that are both still bundles are left to their scores" with scenarios {
  with_server(() => {
    ann = sign_up("ann")
    _ = posted(ann, Ad { ..focus(), category: :vehicles })
    second = submit(ann, astra())
    expect judged(second) == "bundle 2 0" and listed(:vehicles) == [second.text_at("id")]
  })
}

test "a car that was held back spares a counted one when it's sent again" with scenarios {
  with_server(() => {
    (ann, admin) = (sign_up("ann"), log_in("admin"))
    (first, civic) = (posted(ann, focus()), posted(ann, ad_in(:sports, "Honda Civic", "", 3000)))
    ad = sample("Vauxhall Astra", "New clutch £400, new tyres £180, new battery £90.", 2500)
    expect submit(ann, ad).status() == 202 and restored_by(admin, first, count_of(1)) == 1
    expect judged(submit(ann, ad)) == "bundle 3 3" and listed() == [civic, first]
  })
}

test "after a count of 2, each of two items that's posted alone has a slot" with scenarios {
  order = each([0, 1, 2], [0, 2, 1], [1, 0, 2], [1, 2, 0], [2, 0, 1], [2, 1, 0])
  posted_first = each(0..=2)
  with_server(() => {
    (ann, admin) = (sign_up("ann"), log_in("admin"))
    (bundle, alone) = (posted(ann, bike_and_helmet(order)), [trek_alone(), helmet_alone()])
    expect slots_used(ann, :other) == 3
    early = alone[..posted_first].map(ad => posted(ann, ad))
    expect restored_by(admin, bundle, count_of(2)) == 1
    ids = early + alone[posted_first..].map(ad => posted(ann, ad))
    expect ids.all(id => ann.get("/ads/{id}").int_at("slots") == 0)
    expect listed(:other).sorted() == ids.sorted() and slots_used(ann, :other) == 2

    expect restored_by(admin, ids[1], different_from(ids[0])) == 0
    expect listed(:other).sorted() == ids.sorted()
  })
}

test "an item that's ruled the same as a counted bundle's has a slot to itself" with scenarios {
  with_server(() => {
    (ann, admin) = (sign_up("ann"), log_in("admin"))
    bundle = posted(ann, bike_and_helmet())
    expect restored_by(admin, bundle, count_of(2)) == 1
    ids = [trek_alone(), ad_in(:other, "Cycling headgear", "", 20)].map(ad => posted(ann, ad))
    for restored in [1, 0] {
      outcome = rule_as(admin, ids[1], :same(Same { other: bundle, other_item: 2 }))
      expect outcome.int_at("slots_restored") == restored
      expect listed(:other).sorted() == ids.sorted() and slots_used(ann, :other) == 2
    }
  })
}

test "a counted bundle's items have a slot each, even if one is then counted as one"
    with scenarios {
  with_server(() => {
    (ann, admin) = (sign_up("ann"), log_in("admin"))
    expect restored_by(admin, posted(ann, bike_and_helmet()), count_of(2)) == 1
    ads = each([trek_alone(), helmet_alone()], [helmet_alone(), trek_alone()])
    first = posted(ann, ads[0])
    expect restored_by(admin, first, count_of(1)) == 0
    second = posted(ann, ads[1])
    expect listed(:other).sorted() == [first, second] and slots_used(ann, :other) == 2
  })
}

test "two of a counted bundle's items that are sent at once each have a slot" with scenarios {
  with_server(() => {
    ann = sign_up("ann")
    expect restored_by(log_in("admin"), posted(ann, bike_and_helmet()), count_of(2)) == 1
    ads = [trek_alone(), helmet_alone()]
    ids = simulate(only: [], () => tasks.map_index(2, i => posted(ann, ads[i])))
    expect listed(:other).sorted() == ids.sorted() and slots_used(ann, :other) == 2

    // With a third, they're more than the count allows.
    expect judged(submit(ann, ad_in(:other, "New tyres", "", 30))) == "edit 1 0"
    expect listed(:other).size == 2 and slots_used(ann, :other) == 2
  })
}

test "a counted bundle's helmet stays up beside its bike, posted with the price of the tyres"
    with scenarios {
  order = each([0, 1, 2], [0, 2, 1], [1, 0, 2], [1, 2, 0], [2, 0, 1], [2, 1, 0])
  with_tyres = ad_in(:other, "Trek bike", "Trek bike £120. New tyres £30.", 120)
  ads = each([helmet_alone(), with_tyres], [with_tyres, helmet_alone()])
  with_server(() => {
    (ann, admin) = (sign_up("ann"), log_in("admin"))
    expect restored_by(admin, posted(ann, bike_and_helmet(order)), count_of(2)) == 1
    first = posted(ann, ads[0])
    expect restored_by(admin, first, count_of(1)) == 0
    second = posted(ann, ads[1])
    for _ in 0..2 {
      expect listed(:other).sorted() == [first, second] and slots_used(ann, :other) == 2
      expect restored_by(admin, second, count_of(1)) == 0
    }
  })
}
