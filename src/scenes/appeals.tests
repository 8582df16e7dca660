// Opening, withdrawing and answering appeals.
import json
import tasks
import server/scenarios { day, kill, start, wait }
import /src/ad { Ad }
import /src/main { with_server }
import /src/orders { Order, Same }
import /src/samples { ad_in, bike, coat, focus, Offered, sample, trek, unrelated }
import /src/scenes {
  answer, appeal_ids, appealed, appointed, count_of, different_from, forecast, latest_appeal,
  listed, log_in, moment, posted, queued, refusal, restored_by, rule_as, same_as, send_appeal,
  sign_up, slots_used, submit,
}

type Few = Int where 0 <= it <= 4
type Asked = same(Few) | different(Few) | count(Few)

fn Asked.order(self, ids: [Text]) -> Order {
  match self {
    :same(other) => same_as(ids[other])
    :different(other) => different_from(ids[other])
    :count(count) => count_of(count + 1)
  }
}

test "a seller opens appeals, lists them latest first, and withdraws one" with scenarios {
  with_server(() => {
    (ann, bo) = (sign_up("ann"), sign_up("bo"))
    (a, b) = (posted(ann, unrelated(0)), posted(ann, unrelated(1)))
    opened = send_appeal(ann, b, different_from(a), "Two things")
    expect opened.status() == 201 and opened.text_at("status") == "open"
    expect opened.text_at("ad") == b and opened.text_at("reason") == "Two things"
    expect opened.text_at("asks.decision") == "different" and opened.text_at("asks.other") == a
    expect moment(opened, "opened_at") >= moment(ann.get("/ads/{b}"), "posted_at")

    (first, second) = (opened.text_at("id"), appealed(ann, a, count_of(2)))
    expect appeal_ids(ann.get("/appeals")) == [second, first]
    expect appeal_ids(bo.get("/appeals")).is_empty()
    next = ann.get("/appeals?limit=1").text_at("next")
    expect ann.get("/appeals?from={next}").json_at("appeals.0") == opened.body

    expect ann.delete("/appeals/{first}").status() == 204
    expect ann.get("/appeals").text_at("appeals.1.status") == "withdrawn"
    expect refusal(ann.delete("/appeals/{first}")) == "409 not_open"
  })
}

test "a reason has 1 to 500 characters, and not all spaces" with scenarios {
  with_server(() => {
    ann = sign_up("ann")
    id = posted(ann, focus())
    for reason in ["", "   ", "\t\u{a0}\u{3000}\n", "é".repeat(501)] {
      expect send_appeal(ann, id, count_of(1), reason).status() == 400
    }

    expect send_appeal(ann, id, count_of(1), "é".repeat(500)).status() == 201
  })
}

test "a question is appealed once, in either order and in any capitals" with scenarios {
  with_server(() => {
    ann = sign_up("ann")
    (a, b) = (posted(ann, coat("Womens", 0)), posted(ann, coat("Mens", 0)))
    loud = posted(ann, Ad { ..coat("Mens", 0), title: "MENS WINTER COAT!" })
    _ = appealed(ann, b, different_from(a))
    _ = appealed(ann, b, count_of(2))
    for (id, asks) in [(a, same_as(b)), (loud, different_from(a)), (loud, count_of(3))] {
      expect refusal(send_appeal(ann, id, asks)) == "409 already_appealed"
    }

    _ = appealed(ann, a, count_of(2))
    _ = appealed(ann, loud, different_from(b))
  })
}

test "an appeal's refusals come in order, and its limits last 30 days" with scenarios {
  with_server(() => {
    (ann, others) = (sign_up("ann"), posted(sign_up("bo"), bike()))
    first = posted(ann, bike())
    wait(day)
    second = posted(ann, unrelated(0))
    _ = appealed(ann, second, same_as(first))
    _ = appealed(ann, first, count_of(2))
    for _ in 2..10 {
      expect ann.delete("/appeals/{appealed(ann, second, count_of(2))}").status() == 204
    }

    wait(day * 29)
    later = log_in("ann")
    expect send_appeal(later, first, same_as(others)).status() == 404
    expect refusal(send_appeal(later, first, same_as(second))) == "409 too_old"
    expect refusal(send_appeal(later, second, same_as(first))) == "409 already_appealed"
    again = posted(later, bike())
    expect refusal(send_appeal(later, again, count_of(2))) == "409 too_many_appeals"

    // The first ad's appeal has expired, so its question is free.
    wait(day)
    _ = appealed(log_in("ann"), again, count_of(2))
  })
}

test "of two appeals on one question that are sent at once, one is opened" with scenarios {
  with_server(() => {
    ann = sign_up("ann")
    id = posted(ann, focus())
    statuses =
      simulate(only: [], () => tasks.map_index(2, _ => send_appeal(ann, id, count_of(1)).status()))
    expect statuses.sorted() == [201, 409]
  })
}

test "an appeal is deleted with its ad's record" with scenarios {
  with_server(() => {
    ann = sign_up("ann")
    first = posted(ann, bike())
    _ = appealed(ann, first, count_of(2))
    wait(day * 70)
    later = log_in("ann")
    kept = appealed(later, posted(later, unrelated(0)), same_as(first))
    wait(day * 20)
    expect appeal_ids(log_in("ann").get("/appeals")).size == 2
    _ = posted(log_in("ann"), unrelated(1))
    expect appeal_ids(log_in("ann").get("/appeals")) == [kept]

    admin = log_in("admin")
    expect admin.get("/moderation/appeals/{kept}").json_at("other_wording") == "null"
    expect queued(admin) == [kept] and forecast(admin, kept) == "null null"
    expect answer(admin, kept, true).status() == 404 and answer(admin, kept, false).status() == 200
  })
}

test "the queue has everyone's appeals in order, and sellers can't reach each other's"
    with scenarios {
  with_server(() => {
    (ann, bo, moderator) = (sign_up("ann"), sign_up("bo"), appointed("mo"))
    (own, anns) = (posted(bo, focus()), posted(ann, focus()))
    (first, second) = (appealed(ann, anns, count_of(1)), appealed(bo, own, count_of(1)))
    expect queued(moderator) == [first, second]
    kill()
    start([])
    expect queued(moderator) == [first, second]

    page = moderator.get("/moderation/appeals?limit=1")
    expect page.text_at("appeals.0.seller")
      == moderator.get("/moderation/ads/{anns}").text_at("seller")
    expect appeal_ids(moderator.get("/moderation/appeals?from={page.text_at("next")}")) == [second]

    expect send_appeal(bo, anns, count_of(1)).status() == 404
    for asks in [same_as(anns), different_from(anns)] {
      expect send_appeal(bo, own, asks).status() == 404
    }

    expect bo.delete("/appeals/{first}").status() == 404
    expect bo.get("/moderation/appeals").status() == 403
    expect ann.delete("/me").status() == 204
    expect queued(moderator) == [second]
    expect moderator.get("/moderation/appeals/{first}").status() == 404
  })
}

test "a moderator sees an appeal's ads and what it would do, which changes nothing" with scenarios {
  with_server(() => {
    (ann, moderator) = (sign_up("ann"), appointed("mo"))
    (car, racket) = (posted(ann, focus()), posted(ann, unrelated(0)))
    (lower, higher) = (appealed(ann, car, count_of(1)), appealed(ann, racket, count_of(2)))
    expect forecast(moderator, lower) == "1 false" and forecast(moderator, higher) == "-1 true"

    review = moderator.get("/moderation/appeals/{appealed(ann, racket, same_as(car))}")
    expect review.json_at("wording") == json.encode(unrelated(0))
    expect review.json_at("other_wording") == json.encode(focus())
    expect slots_used(ann) == 3 and listed() == [racket, car]

    expect ann.delete("/appeals/{lower}").status() == 204
    expect moderator.get("/moderation/appeals/{lower}").text_at("status") == "withdrawn"
    expect forecast(moderator, lower) == "null null" and not queued(moderator).has(lower)

    own = appealed(moderator, posted(moderator, focus()), count_of(1))
    expect forecast(moderator, own) == "null null" and forecast(log_in("admin"), own) == "1 false"
  })
}

test "an appeal leaves the queue when its ad is 30 days old" with scenarios {
  with_server(() => {
    car = posted(sign_up("ann"), focus())
    wait(day * 29)
    (ann, moderator) = (log_in("ann"), appointed("mo"))
    id = appealed(ann, car, count_of(1))
    wait(day - 1m)
    expect queued(moderator) == [id]

    wait(2m)
    expect ann.get("/appeals").text_at("appeals.0.status") == "expired"
    expect queued(moderator).is_empty()
    expect refusal(ann.delete("/appeals/{id}")) == "409 not_open"
    expect refusal(answer(moderator, id, each(true, false))) == "409 not_open"
    expect refusal(send_appeal(ann, car, count_of(1))) == "409 too_old"
  })
}

test "of two moderators who grant an appeal at once, one makes the ruling" with scenarios {
  with_server(() => {
    (ann, moderators) = (sign_up("ann"), [appointed("mo"), appointed("max")])
    a = posted(ann, sample("PS5 disc edition", "One controller, boxed", 320))
    second = submit(ann, sample("PlayStation 5 disc edition", "Boxed with one controller", 310))
    expect second.text_at("verdict") == "new"
    b = second.text_at("id")
    id = appealed(ann, b, same_as(a))
    expect slots_used(ann) == 2 and queued(moderators[0]) == [id]
    expect forecast(moderators[0], id) == "1 false"
    queue = moderators[0].get("/moderation/appeals")
    expect queue.int_at("appeals.0.would_restore") == 1
    expect queue.json_at("appeals.0.would_exceed") == "false"

    replies = simulate(only: [], () => tasks.map_index(2, i => answer(moderators[i], id, true)))
    winner = if replies[0].status() == 200 { 0 } else { 1 }
    expect replies[winner].text_at("status") == "granted"
    expect refusal(replies[1 - winner]) == "409 not_open"
    review = moderators[0].get("/moderation/ads/{b}")
    expect review.int_at("rulings.size") == 1
    own = moderators[0].get(
      "/moderation/ads/{posted(moderators[winner], ad_in(:other, "Van", "", 900))}"
    )
    expect review.text_at("rulings.0.moderator") == own.text_at("seller")

    seen = ann.get("/appeals")
    expect seen.text_at("appeals.0.status") == "granted"
    expect seen.int_at("appeals.0.slots_restored") == 1
    expect seen.text_at("appeals.0.answered_at") == review.text_at("rulings.0.at")
    expect seen.json_at("appeals.0.resent") == "null"
    expect not seen.contains(own.text_at("seller"))
    expect listed() == [b] and slots_used(ann) == 1 and queued(moderators[0]).is_empty()
  })
}

test "a rejected appeal has its note, makes no ruling, and closes its question" with scenarios {
  with_server(() => {
    (ann, moderator) = (sign_up("ann"), appointed("mo"))
    for ad in [sample("Leather boots", "", 30), sample("Silk scarf", "", 10)] {
      _ = posted(ann, ad)
    }

    (a, b) = (posted(ann, coat("Womens", 0)), posted(ann, coat("Mens", 0)))
    ads = ann.get("/ads")
    expect ads.text_at("ads.0.verdict") == "edit"
    id = appealed(ann, b, different_from(a))
    expect forecast(moderator, id) == "-1 true"

    expect answer(moderator, id, false, "x".repeat(501)).status() == 400
    expect answer(moderator, id, false, "Wait for a free slot").text_at("status") == "rejected"
    seen = ann.get("/appeals")
    expect seen.text_at("appeals.0.note") == "Wait for a free slot"
    expect seen.json_at("appeals.0.slots_restored") == "null"
    expect slots_used(ann) == 3 and ann.get("/ads").body == ads.body
    for ad in [a, b] {
      expect moderator.get("/moderation/ads/{ad}").int_at("rulings.size") == 0
    }

    expect refusal(ann.delete("/appeals/{id}")) == "409 not_open"
    expect refusal(send_appeal(ann, a, different_from(b))) == "409 already_appealed"
    loud = posted(ann, Ad { ..coat("Mens", 0), title: "MENS WINTER COAT!" })
    expect refusal(send_appeal(ann, loud, different_from(a))) == "409 already_appealed"
  })
}

test "a grant that's refused leaves the appeal open, and a seller gets ten tries" with scenarios {
  with_server(() => {
    (ann, moderator) = (sign_up("ann"), appointed("mo"))
    (a, b) = (posted(ann, trek()), posted(ann, sample("RED MOUNTAIN BIKE!", "Trek 21 gears", 120)))
    id = appealed(ann, b, different_from(a))
    expect forecast(moderator, id) == "null null"
    expect refusal(answer(moderator, id, true)) == "409 is_copy" and queued(moderator) == [id]
    expect ann.delete("/appeals/{id}").status() == 204
    expect refusal(ann.delete("/appeals/{id}")) == "409 not_open"

    for _ in 0..9 {
      expect ann.delete("/appeals/{appealed(ann, b, different_from(a))}").status() == 204
    }

    expect refusal(send_appeal(ann, b, different_from(a))) == "409 too_many_appeals"
  })
}

test "nobody answers their own appeal" with scenarios {
  with_server(() => {
    (seller, code) = each(("ann", "403 forbidden"), ("mo", "403 own_ad"))
    client = if seller == "mo" { appointed(seller) } else { sign_up(seller) }
    id = appealed(client, posted(client, focus()), count_of(1))
    expect refusal(answer(client, id, each(true, false))) == code
    expect queued(log_in("admin")) == [id] and slots_used(client) == 2
  })
}

test "of a grant and a withdrawal that are sent at once, one ends the appeal" with scenarios {
  with_server(() => {
    (ann, moderator) = (sign_up("ann"), appointed("mo"))
    id = appealed(ann, posted(ann, focus()), count_of(1))
    statuses = simulate(only: [], () => tasks.map_index(2, i => {
      if i == 0 {
        answer(moderator, id, true).status()
      } else {
        ann.delete("/appeals/{id}").status()
      }
    }))

    status = ann.get("/appeals").text_at("appeals.0.status")
    expect (statuses, status, slots_used(ann))
      == if statuses[0] == 200 { ([200, 409], "granted", 1) } else { ([409, 204], "withdrawn", 2) }
  })
}

test "a direct count answers the appeal on it, and later ones don't change that" with scenarios {
  with_server(() => {
    (ann, moderator) = (sign_up("ann"), appointed("mo"))
    id = posted(ann, focus())
    _ = appealed(ann, id, count_of(1))
    expect slots_used(ann) == 2

    count = each(1, 2)
    expect restored_by(moderator, id, count_of(count)) == 2 - count and queued(moderator).is_empty()
    expect latest_appeal(ann, "status") == if count == 1 { `"granted"` } else { `"rejected"` }
    expect latest_appeal(ann, "slots_restored") == if count == 1 { "1" } else { "null" }

    answered = ann.get("/appeals").body
    expect restored_by(moderator, id, count_of(3 - count)) == if count == 1 { -1 } else { 1 }
    expect ann.get("/appeals").body == answered
  })
}

test "a direct ruling on a pair grants just what was asked, in either order" with scenarios {
  with_server(() => {
    (ann, admin) = (sign_up("ann"), log_in("admin"))
    single = posted(ann, unrelated(0))
    bundle = posted(ann, sample("Clearing out", "Desk $40, lamp $10"))
    loud = posted(ann, sample("CLEARING OUT!", "Desk $40, lamp $10"))
    counted = appealed(ann, bundle, count_of(1))
    if each(true, false) {
      _ = appealed(ann, loud, :same(Same { other: single, item: 1 }))
    } else {
      _ = appealed(ann, single, :same(Same { other: bundle, other_item: 1 }))
    }

    (id, order, status): (Text, Order, Str) = each(
      (bundle, Order.same(Same { other: single, item: 1 }), `"granted"`),
      (single, Order.same(Same { other: loud, other_item: 1 }), `"granted"`),
      (bundle, same_as(single), `"rejected"`),
      (single, different_from(bundle), `"rejected"`),
    )
    expect rule_as(admin, id, order).status() == 201
    expect latest_appeal(ann, "status") == status and queued(admin) == [counted]
  })
}

test "a direct ruling that's refused, or comes after a withdrawal, answers nothing" with scenarios {
  with_server(() => {
    (ann, admin) = (sign_up("ann"), log_in("admin"))
    (a, b) = (posted(ann, unrelated(0)), posted(ann, unrelated(1)))
    id = appealed(ann, b, same_as(a))
    expect refusal(rule_as(admin, b, :same(Same { other: a, item: 1 }))) == "409 no_such_item"
    expect ann.delete("/appeals/{id}").status() == 204
    expect rule_as(admin, b, same_as(a)).status() == 201
    expect latest_appeal(ann, "status") == `"withdrawn"`
  })
}

test "a grant does what was forecast, and what a ruling and the seller's own sending would" (
  offered: [Offered; 5],
  which: Few,
  asked: Asked,
) with scenarios {
  set_time_limit(120s)
  with_server(() => {
    (ann, bo, admin) = (sign_up("ann"), sign_up("bo"), log_in("admin"))
    anns = offered.map(it => submit(ann, it.ad()).text_at("id"))
    bos = offered.map(it => submit(bo, it.ad()).text_at("id"))
    id = appealed(ann, anns[which], asked.order(anns))
    expected = forecast(admin, id)
    (granted, ruled) = (answer(admin, id, true), rule_as(admin, bos[which], asked.order(bos)))
    if ruled.status() != 201 {
      expect refusal(granted) == refusal(ruled)
        and expected == "null null"
        and queued(admin) == [id]
      return
    }

    expect granted.int_at("slots_restored") == ruled.int_at("slots_restored")
    expect expected == "{ruled.int_at("slots_restored")} {slots_used(ann) > 3}"
    is_held_back = ann.get("/ads/{anns[which]}").text_at("status") == "over_limit"
    is_resent = granted.json_at("resent") != "null"
    if is_resent { _ = submit(bo, offered[which].ad()) }
    expect (is_held_back or not is_resent) and (is_resent or not is_held_back or which < 4)

    (own, other) = (ann.get("/ads"), bo.get("/ads"))
    expect own.int_at("ads.size") == 5 + Int(is_resent)
    for at in 0..own.int_at("ads.size") {
      for field in ["ad", "verdict", "status", "items", "slots"] {
        expect own.json_at("ads.{at}.{field}") == other.json_at("ads.{at}.{field}")
      }
    }
  })
}
