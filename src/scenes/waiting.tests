// The order of the list, and the week between two moves to its top.
import tasks
import server/scenarios { Reply, anonymous, day, wait }
import /src/ad { Ad }
import /src/main { with_server }
import /src/samples { bike, oak_chairs, oak_table, reworded_trek, trek, unrelated }
import /src/scenes {
  correct, different_from, expect_same_times, listed, log_in, moment, posted, rule_as, sign_up,
  slots_used, submit,
}

// Has Ann post an ad today, and move it to the top on another day. Returns that move's reply, on
// day 31.
fn moved_and_ended(ad: Ad, moved_on: Int) -> Reply {
  id = posted(sign_up("ann"), ad)
  wait(day * moved_on)
  moved = log_in("ann").post("/ads/{id}/top", "")
  wait(day * (31 - moved_on))
  moved
}

test "the list has the latest move on top, and drops removed and ended ads" with scenarios {
  with_server(() => {
    (ann, bo) = (sign_up("ann"), sign_up("bo"))
    (first, second, third) = (posted(ann, bike()), posted(bo, bike()), posted(ann, unrelated(0)))
    expect listed() == [third, second, first]
    next = anonymous().get("/categories/sports/ads?limit=2").text_at("next")
    expect anonymous().get("/categories/sports/ads?from={next}").text_at("ads.0.id") == first
    expect ann.post("/ads/{first}/top", "").text_at("error") == "too_soon"

    wait(day * 7)
    expect bo.post("/ads/{first}/top", "").status() == 404
    expect bo.delete("/ads/{first}").status() == 404
    expect ann.post("/ads/{first}/top", "").status() == 200
    expect ann.delete("/ads/{third}").status() == 204
    expect listed() == [first, second] and slots_used(ann) == 2

    wait(day * 23)
    expect listed().is_empty()
  })
}

test "of two moves that are sent at once, one succeeds" with scenarios {
  with_server(() => {
    ann = sign_up("ann")
    path = "/ads/{posted(ann, bike())}/top"
    wait(day * 7)
    statuses = simulate(only: [], () => tasks.map_index(2, _ => ann.post(path, "").status()))
    expect statuses.sorted() == [200, 409]
  })
}

test "an ad that's posted again after its end waits out its week" with scenarios {
  with_server(() => {
    moved = moved_and_ended(trek(), 28)
    other = posted(sign_up("bo"), unrelated(0))
    again = submit(log_in("ann"), each(reworded_trek(), trek()))
    expect again.text_at("verdict") == "new" and again.int_at("slots") == 1
    for field in ["top_at", "next_move_at"] { expect again.text_at(field) == moved.text_at(field) }
    expect moment(again, "ends_at") == moment(again, "posted_at") + day * 30
    expect listed() == [other, again.text_at("id")]

    path = "/ads/{again.text_at("id")}/top"
    wait(day * 3)
    expect log_in("ann").post(path, "").text_at("error") == "too_soon"
    wait(day)
    expect log_in("ann").post(path, "").status() == 200
  })
}

test "an ad that waits out a week stays on the list for all of its 30 days" with scenarios {
  with_server(() => {
    _ = moved_and_ended(trek(), 25)
    again = posted(log_in("ann"), reworded_trek())
    wait(day * 30 - 1m)
    expect listed() == [again]
    wait(1m)
    expect listed().is_empty()
  })
}

test "a moderator sees why an ad waits out a week, and different lifts that" with scenarios {
  with_server(() => {
    ended = moved_and_ended(trek(), 28).text_at("id")
    (ann, admin) = (log_in("ann"), log_in("admin"))
    again = submit(ann, reworded_trek())
    expect admin.get("/moderation/ads/{again.text_at("id")}").text_at("findings.0.earlier_ad")
      == ended

    edited = submit(ann, Ad { ..reworded_trek(), description: "21 gears. Trek! Collect." })
    expect edited.text_at("top_at") == again.text_at("top_at")
    outcome = rule_as(admin, each(again, edited).text_at("id"), different_from(ended))
    expect outcome.int_at("slots_restored") == 0
    expect outcome.text_at("corrected.top_at") == again.text_at("posted_at")
    expect anonymous().get("/categories/sports/ads").text_at("ads.0.top_at")
      == again.text_at("posted_at")
  })
}

test "another item doesn't wait out the week of an ad that the titles tell it from" with scenarios {
  with_server(() => {
    _ = moved_and_ended(oak_table(), 28)
    chairs = submit(log_in("ann"), oak_chairs())
    expect chairs.text_at("top_at") == chairs.text_at("posted_at")
  })
}

test "an ad that's posted again once its week is up goes to the top" with scenarios {
  with_server(() => {
    _ = moved_and_ended(trek(), 21)
    again = submit(log_in("ann"), reworded_trek())
    expect again.text_at("top_at") == again.text_at("posted_at")
    expect moment(again, "next_move_at") == moment(again, "posted_at") + day * 7
  })
}

test "a corrected ad still waits out the week of the ended one that it followed" with scenarios {
  with_server(() => {
    ad = Ad { ..trek(), category: :garden }
    moved = moved_and_ended(ad, 28)
    ann = log_in("ann")
    again = submit(ann, ad)
    expect again.text_at("top_at") == moved.text_at("top_at")
    expect_same_times(correct(ann, again.text_at("id"), :sports), again)
  })
}
