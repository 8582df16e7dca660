// Rulings of `same` and `different`.
import json
import tasks
import server/scenarios { day, wait }
import /src/ad { Ad }
import /src/main { with_server }
import /src/orders { Same }
import /src/samples {
  ad_in, bike, coat, Goods, oak, oak_chairs, oak_table, Offered, reworded_bike, sample, unrelated,
}
import /src/scenes {
  answer, appealed, appointed, count_of, different_from, judged, listed, log_in, posted,
  restored_by, rule_as, same_as, sign_up, slots_used, status_of, submit,
}

// The other scenes send what `Order` encodes to, so they wouldn't notice if that changed.
test "a ruling is read as README.md words it, and same needn't name an item" with scenarios {
  with_server(() => {
    (ann, admin) = (sign_up("ann"), log_in("admin"))
    (first, second) = (posted(ann, unrelated(0)), posted(ann, unrelated(1)))
    for (body, restored) in [
      (`{"decision": "same", "other": "ID"}`, 1),
      (`{"decision": "different", "other": "ID"}`, -1),
      (`{"decision": "items", "count": 3}`, -2),
    ] {
      outcome = admin.post("/moderation/ads/{second}/rulings", body.replace("ID", first))
      expect outcome.int_at("slots_restored") == restored
    }
  })
}

test "a ruling is by a moderator, on two ads of one other seller" with scenarios {
  with_server(() => {
    (ann, moderator) = (sign_up("ann"), appointed("mo"))
    (first, second) = (posted(ann, unrelated(0)), posted(ann, unrelated(1)))
    (own, other_own) = (posted(moderator, unrelated(0)), posted(moderator, unrelated(1)))
    expect rule_as(ann, second, same_as(first)).status() == 403
    expect rule_as(moderator, other_own, same_as(own)).status() == 403
    expect rule_as(moderator, second, same_as(own)).status() == 404
    expect rule_as(moderator, second, same_as(second)).text_at("error") == "is_copy"
    expect slots_used(ann) == 2 and slots_used(moderator) == 2
  })
}

test "a ruling that can't be made gets 409, and says why" with scenarios {
  with_server(() => {
    (ann, moderator) = (sign_up("ann"), appointed("mo"))
    (first, edited) = (posted(ann, bike()), posted(ann, reworded_bike()))
    (second, third) = (posted(ann, unrelated(0)), posted(ann, unrelated(1)))
    held = submit(ann, unrelated(2)).text_at("id")
    later = posted(ann, Ad { ..unrelated(3), category: :garden })
    expect rule_as(moderator, third, different_from(second)).status() == 201
    expect rule_as(moderator, second, same_as(first)).status() == 201
    expect rule_as(moderator, later, same_as(first)).status() == 201

    far = json.object().put("decision", "same").put("other", first).put("item", 1).finish()
    for (reply, code) in [
      (moderator.post("/moderation/ads/{third}/rulings", far), "no_such_item"),
      (rule_as(moderator, later, same_as(held)), "other_over_limit"),
      (rule_as(moderator, later, same_as(third)), "took_no_slot"),
      (rule_as(moderator, third, same_as(edited)), "contradicts_ruling"),
    ] {
      expect reply.status() == 409 and reply.text_at("error") == code
    }

    expect slots_used(ann) == 2
    wait(day * 30)
    expect rule_as(log_in("mo"), third, same_as(first)).text_at("error") == "too_old"
  })
}

test "a ruling of same holds for two ads whose titles tell them apart" with scenarios {
  with_server(() => {
    (ann, moderator) = (sign_up("ann"), appointed("mo"))
    (first, second) = (posted(ann, oak_table()), posted(ann, oak_chairs()))
    expect restored_by(moderator, second, same_as(first)) == 1
    expect listed() == [second]
    expect submit(ann, oak_table()).text_at("verdict") == "edit" and slots_used(ann) == 1

    wait(day * 31)
    again = log_in("ann")
    expect submit(again, oak_chairs()).text_at("verdict") == "new"
    expect submit(again, oak_table()).text_at("verdict") == "edit" and slots_used(again) == 1
  })
}

test "a ruling of same on one of a bundle's items gives back that item's slot" with scenarios {
  with_server(() => {
    (ann, moderator) = (sign_up("ann"), appointed("mo"))
    single = posted(ann, unrelated(0))
    wait(day)
    bundle = posted(ann, sample("Clearing out", "Desk $40, lamp $10"))
    expect slots_used(ann) == 3

    // Whichever ad the ruling is sent to, `item` is that ad's and `other_item` is the other's.
    (id, other, field) = each((bundle, single, "item"), (single, bundle, "other_item"))
    order = json.object().put("decision", "same").put("other", other).put(field, 1).finish()
    outcome = moderator.post("/moderation/ads/{id}/rulings", order)
    expect outcome.int_at("slots_restored") == 1 and outcome.text_at("corrected.id") == bundle
    expect submit(ann, sample("Lamp", "", 10)).text_at("ends_at")
      == ann.get("/ads/{single}").text_at("ends_at")
    expect slots_used(ann) == 2
  })
}

// README.md lists this as a known fault.
test "same on an ended ad's second item doesn't bind a running one-item ad with that wording"
    with scenarios {
  (item, verdict, slots) = each((0, "edit", 1), (1, "new", 2))
  with_server(() => {
    (girls, boys) = (sample("Girls winter coat"), sample("Boys winter coat"))
    first = posted(sign_up("ann"), girls)
    expect log_in("ann").delete("/ads/{first}").status() == 204
    wait(day * 20)
    ended = posted(log_in("ann"), boys)
    expect restored_by(log_in("admin"), ended, count_of(2)) == -1
    expect restored_by(log_in("admin"), ended, count_of(1)) == 1

    wait(day * 11)
    ann = log_in("ann")
    expect judged(submit(ann, boys)) == "new 1 1"
    expect restored_by(log_in("admin"), ended, :same(Same { other: first, item })) == 0
    expect submit(ann, girls).text_at("verdict") == verdict and slots_used(ann) == slots
  })
}

test "two moderators who rule at once give back one slot between them" with scenarios {
  with_server(() => {
    (ann, moderators) = (sign_up("ann"), [appointed("mo"), appointed("max")])
    (first, second) = (posted(ann, unrelated(0)), posted(ann, unrelated(1)))
    restored = simulate(only: [], () => {
      tasks.map_index(2, i => restored_by(moderators[i], second, same_as(first)))
    })

    expect restored.sorted() == [0, 1] and slots_used(ann) == 1 and listed() == [second]
  })
}

// This runs many times, with a crash, a power loss or a disk fault at each write in turn.
test "whatever fails, an acknowledged ruling is kept, and the list agrees with the slots"
    with scenarios {
  with_server(() => {
    (ann, moderator) = (sign_up("ann"), appointed("mo"))
    (first, second) = (posted(ann, unrelated(0)), posted(ann, unrelated(1)))
    replies = simulate(() => tasks.map_index(2, i => {
      if i == 0 { rule_as(moderator, second, same_as(first)) } else { submit(ann, bike()) }
    }))

    expect listed().size == slots_used(ann)
    if replies[0].end is :status(201) { expect not listed().has(first) }
    if replies[1].end is :status(201) { expect listed().has(replies[1].text_at("id")) }

    expect rule_as(moderator, second, same_as(first)).status() == 201
    expect submit(ann, bike()).status() == 201 and slots_used(ann) == 2
  })
}

test "a ruling of different puts both ads on the list, and holds a month later" with scenarios {
  with_server(() => {
    (ann, moderator) = (sign_up("ann"), appointed("mo"))
    (first, second) = (posted(ann, bike()), posted(ann, reworded_bike()))
    outcome = rule_as(moderator, second, different_from(first))
    expect outcome.int_at("slots_restored") == -1 and outcome.text_at("corrected.verdict") == "new"
    expect listed() == [second, first] and slots_used(ann) == 2
    expect moderator.get("/moderation/ads/{first}").text_at("rulings.0.ruling.decision")
      == "different"

    wait(day * 31)
    again = log_in("ann")
    for ad in [reworded_bike(), bike()] { expect submit(again, ad).text_at("verdict") == "new" }
  })
}

test "one item that was taken for a bundle pays one slot when it's ruled different" with scenarios {
  with_server(() => {
    (ann, moderator) = (sign_up("ann"), appointed("mo"))
    set = sample("Oak dining set", "Table £150, chairs £120. Solid oak. Collection only.", 150)
    (first, bench) = (posted(ann, set), posted(ann, oak("Oak dining bench", 140)))
    outcome = rule_as(moderator, bench, different_from(first))
    expect outcome.int_at("slots_restored") == -1 and outcome.text_at("corrected.verdict") == "new"
    expect listed() == [bench, first] and slots_used(ann) == 3
  })
}

test "an ad that's ruled different from all the others takes the slots that it would alone" (
  a: Goods,
  b: Goods,
) with scenarios {
  offered: Offered = each(:single(a, true), :priced(b, a), :joined(b, a))
  earlier: List<Offered> =
    each([:single(a, false), :single(b, false)], [:priced(a, b)], [:joined(a, b), :priced(a, b)])
  others = earlier.map(it => it.ad()).filter(it => it.fingerprint() != offered.ad().fingerprint())
  with_server(() => {
    (ann, bo, admin) = (sign_up("ann"), sign_up("bo"), log_in("admin"))
    ids = others.map(other => posted(ann, other))
    id = posted(ann, offered.ad())
    for other in ids {
      expect rule_as(admin, id, different_from(other)).status() == 201
    }

    _ = posted(bo, offered.ad())
    expect ann.get("/ads/{id}").int_at("slots") == slots_used(bo)
  })
}

test "different on an edit of a wrong match lists each item once" with scenarios {
  with_server(() => {
    (ann, moderator) = (sign_up("ann"), appointed("mo"))
    (a, b) = (posted(ann, coat("Womens", 0)), posted(ann, coat("Mens", 0)))
    c = posted(ann, coat("Mens", 1))
    expect [b, c].map(id => moderator.get("/moderation/ads/{id}").int_at("findings.0.score"))
      == [101, 108]
    expect restored_by(moderator, c, different_from(a)) == -1
    expect listed() == [c, a] and slots_used(ann) == 2
    expect restored_by(moderator, b, different_from(a)) == 0
    expect listed() == [c, a] and slots_used(ann) == 2
  })
}

test "different on a wrong match with an edit lists that edit again" with scenarios {
  with_server(() => {
    (ann, moderator) = (sign_up("ann"), appointed("mo"))
    (a, b) = (posted(ann, coat("Womens", 0)), posted(ann, coat("Womens", 1)))
    c = posted(ann, coat("Mens", 1))
    expect [b, c].map(id => moderator.get("/moderation/ads/{id}").int_at("findings.0.score"))
      == [109, 102]
    expect restored_by(moderator, c, different_from(a)) == -1
    expect listed() == [c, b] and slots_used(ann) == 2
  })
}

test "different on any version of each of two items lists the latest of each" with scenarios {
  (edits, later_edits, has_copies) = (each(0..3), each(0..3), each(false, true))
  (i, j) = (each(0..=edits), each(0..=later_edits))
  with_server(() => {
    (ann, admin) = (sign_up("ann"), log_in("admin"))
    var womens = List<Text>(), mens = List<Text>()
    for number in 0..=edits {
      if has_copies { _ = posted(ann, coat("Womens", number)) }
      womens.push(posted(ann, coat("Womens", number)))
    }

    for number in edits..=edits + later_edits {
      if has_copies { _ = posted(ann, coat("Mens", number)) }
      mens.push(posted(ann, coat("Mens", number)))
    }

    expect restored_by(admin, mens[j], different_from(womens[i])) == -1
    expect listed() == [mens[later_edits], womens[edits]] and slots_used(ann) == 2
  })
}

test "different on an edit lists the bundle that it wrongly replaced" with scenarios {
  with_server(() => {
    (ann, admin) = (sign_up("ann"), log_in("admin"))
    bundle = posted(ann, ad_in(:other, "Bike and helmet", "Bike £120, helmet £20", 140))
    first = posted(ann, ad_in(:other, "Kids bike", "Blue, 16 inch wheels", 100))
    edited = posted(ann, ad_in(:other, "Kids bike", "Blue, 16 inch wheels, stabilisers", 100))
    granted = answer(admin, appealed(ann, edited, different_from(bundle)), true)
    expect granted.int_at("slots_restored") == -1
    for _ in 0..2 {
      expect listed(:other) == [edited, bundle] and status_of(ann, first) == "replaced"
      expect slots_used(ann, :other) == 3
      expect restored_by(admin, first, different_from(bundle)) == 0
    }
  })
}

test "different on an edit of a bundle lists the ad that it wrongly replaced" with scenarios {
  with_server(() => {
    (ann, admin) = (sign_up("ann"), log_in("admin"))
    oak_one = posted(ann, ad_in(:other, "Oak table", "", 200))
    title = "Pine bedroom furniture"
    first = posted(ann, ad_in(:other, title, "Table £150, wardrobe £100", 250))
    edited = posted(ann, ad_in(:other, title, "Table £140, wardrobe £100", 240))
    for (id, restored) in [(edited, -1), (first, 0)] {
      expect restored_by(admin, id, different_from(oak_one)) == restored
      expect listed(:other) == [edited, oak_one] and slots_used(ann, :other) == 3
    }
  })
}

test "a bundle's weak match on another item isn't the one that different undoes" with scenarios {
  with_server(() => {
    (ann, admin) = (sign_up("ann"), log_in("admin"))
    first = posted(ann, sample("Bike and helmet", "Bike £120, helmet £20", 140))
    edited = posted(ann, sample("Bike and helmet", "Bike £120, cycling helmet £14", 134))
    kids = posted(ann, sample("Kids bike", "Blue, 16 inch wheels", 100))
    expect admin.get("/moderation/ads/{edited}").int_at("findings.1.score")
      < admin.get("/moderation/ads/{kids}").int_at("findings.0.score")
    expect restored_by(admin, kids, different_from(first)) == -1
    expect listed() == [kids, edited] and slots_used(ann) == 3
  })
}

test "different on an edit with no prices charges for the priced items that it began as"
    with scenarios {
  with_server(() => {
    (ann, admin) = (sign_up("ann"), log_in("admin"))
    oak_ones = posted(ann, sample("Oak furniture", "Table £200, wardrobe £150", 350))
    _ = posted(ann, sample("Pine bedroom furniture", "Table £100, wardrobe £70", 170))
    edited = posted(ann, sample("Pine bedroom furniture", "Table, wardrobe", 170))
    expect restored_by(admin, edited, different_from(oak_ones)) == -2
    expect listed() == [edited, oak_ones]
  })
}
