// Sending a held-back ad again when its appeal is granted.
import json
import tasks
import server/scenarios { Reply, TestClient, day, wait }
import /src/ad { Ad }
import /src/main { with_server }
import /src/samples { ad_in, bike, focus, reworded_bike, sample, unrelated }
import /src/scenes {
  answer, appeal_ids, appealed, appointed, count_of, different_from, latest_appeal, listed, log_in,
  posted, queued, refusal, restored_by, rule_as, same_as, sign_up, slots_used, submit,
}

// Fills two slots, and appeals the Focus, which is then over the limit. Returns its id and the
// appeal's.
fn held_focus(seller: TestClient) -> (Text, Text) {
  for ad in [ad_in(:sports, "Honda Civic", "", 3000), ad_in(:sports, "Skoda Fabia", "", 1800)] {
    _ = posted(seller, ad)
  }

  held = submit(seller, focus())
  expect held.text_at("status") == "over_limit"
  (held.text_at("id"), appealed(seller, held.text_at("id"), count_of(1)))
}

// Grants an appeal for a count of 1, by answering it or by a direct ruling.
fn grant_count(moderator: TestClient, ad: Str, id: Str, is_direct: Bool) -> Reply {
  if is_direct { rule_as(moderator, ad, count_of(1)) } else { answer(moderator, id, true) }
}

fn resent_ad(seller: TestClient) -> Reply {
  seller.get("/ads/{seller.get("/appeals").text_at("appeals.0.resent")}")
}

test "a grant sends a held-back ad again, as if by its seller at that moment" with scenarios {
  with_server(() => {
    (ann, moderator) = (sign_up("ann"), appointed("mo"))
    (held, id) = held_focus(ann)
    wait(day)
    expect grant_count(moderator, held, id, each(false, true)).int_at("slots_restored") == 0

    again = resent_ad(ann)
    expect again.text_at("verdict") == "new" and again.text_at("status") == "listed"
    expect again.int_at("items") == 1 and again.json_at("ad") == json.encode(focus())
    for field in ["posted_at", "top_at"] {
      expect again.json_at(field) == latest_appeal(ann, "answered_at")
    }

    expect slots_used(ann) == 3 and listed()[0] == again.text_at("id")
    expect ann.get("/ads/{held}").text_at("status") == "over_limit"
  })
}

test "an ad that's sent again is held back again if there's no slot for it" with scenarios {
  with_server(() => {
    (ann, moderator) = (sign_up("ann"), appointed("mo"))
    (_, id) = held_focus(ann)
    _ = posted(ann, ad_in(:sports, "Vauxhall Corsa", "", 900))
    expect answer(moderator, id, true).status() == 200
    expect resent_ad(ann).text_at("status") == "over_limit" and slots_used(ann) == 3
  })
}

test "an ad isn't sent again over a later rewording, even a deleted one" with scenarios {
  with_server(() => {
    (ann, moderator) = (sign_up("ann"), appointed("mo"))
    (_, id) = held_focus(ann)
    later =
      posted(ann, Ad { ..focus(), description: "New clutch, new tyres. Drives well, long MOT." })
    is_deleted = each(false, true)
    if is_deleted { expect ann.delete("/ads/{later}").status() == 204 }

    before = listed()
    granted = answer(moderator, id, true)
    expect granted.text_at("status") == "granted" and granted.json_at("resent") == "null"
    expect listed() == before and before.has(later) == not is_deleted
    expect ann.get("/ads").int_at("ads.size") == 4
  })
}

test "an ad that's sent again may replace an earlier one, but not that one's later edit"
    with scenarios {
  with_server(() => {
    (ann, admin) = (sign_up("ann"), log_in("admin"))
    for number in 0..2 { _ = posted(ann, unrelated(number)) }
    (first, held) = (posted(ann, bike()), submit(ann, sample("Pushbike")).text_at("id"))
    id = appealed(ann, held, same_as(first))
    edited: Text? = if each(false, true) { posted(ann, reworded_bike()) } else { none }

    granted = answer(admin, id, true)
    expect listed()[0] == (edited else granted.text_at("resent")) and listed().size == 3
    expect (granted.json_at("resent") == "null") == (edited is not none)
  })
}

test "a held-back ad is sent once for all of its appeals, and only for its own" with scenarios {
  with_server(() => {
    (ann, admin) = (sign_up("ann"), log_in("admin"))
    (held, id) = held_focus(ann)
    (civic, fabia) = (listed()[1], listed()[0])
    copied = submit(ann, focus()).text_at("id")
    (other_way, second) =
      (appealed(ann, civic, different_from(held)), appealed(ann, copied, different_from(fabia)))
    expect answer(admin, other_way, true).json_at("resent") == "null"
    expect answer(admin, id, true).text_at("resent") == listed()[0]
    expect answer(admin, second, true).json_at("resent") == "null"
    expect ann.get("/ads").int_at("ads.size") == 5
  })
}

test "an appeal that's rejected or withdrawn sends nothing" with scenarios {
  with_server(() => {
    (ann, admin) = (sign_up("ann"), log_in("admin"))
    (held, id) = held_focus(ann)
    before = (listed(), ann.get("/allowance").body)
    match each(0..3) {
      0 => expect answer(admin, id, false).status() == 200
      1 => expect restored_by(admin, held, count_of(2)) == 0
      else => expect ann.delete("/appeals/{id}").status() == 204
    }

    expect restored_by(admin, held, count_of(1)) == 0
    expect (listed(), ann.get("/allowance").body) == before
    expect ann.get("/ads").int_at("ads.size") == 3
  })
}

test "an ad is sent again after many others, unless the 200 are used up" with scenarios {
  set_time_limit(120s)
  with_server(() => {
    (ann, admin) = (sign_up("ann"), log_in("admin"))
    (held, id) = held_focus(ann)
    (sent, is_direct) = each((40, true), (199, false), (200, false))
    for _ in 3..sent { _ = posted(ann, ad_in(:garden, "Lawnmower", "", 50)) }
    expect grant_count(admin, held, id, is_direct).status() < 300
    expect latest_appeal(ann, "status") == `"granted"`
    expect (latest_appeal(ann, "resent") == "null") == (sent == 200)
    expect (submit(ann, bike()).status() == 409) == (sent >= 199)
  })
}

test "sending an ad again deletes old records, as its seller's would" with scenarios {
  with_server(() => {
    ann = sign_up("ann")
    first = posted(ann, bike())
    _ = appealed(ann, first, count_of(2))
    wait(day * 89)
    (_, id) = held_focus(log_in("ann"))
    wait(day)
    expect answer(log_in("admin"), id, true).text_at("resent") == listed()[0]
    expect log_in("ann").get("/ads/{first}").status() == 404
    expect appeal_ids(log_in("ann").get("/appeals")) == [id]
  })
}

test "a grant and its seller's rewording, sent at once, take one slot" with scenarios {
  with_server(() => {
    (ann, admin) = (sign_up("ann"), log_in("admin"))
    (_, id) = held_focus(ann)
    for _ in 0..31 { _ = posted(ann, ad_in(:garden, "Lawnmower", "", 50)) }
    reworded = Ad { ..focus(), description: "New clutch, new tyres. Drives well, long MOT." }
    replies = simulate(only: [], () => tasks.map_index(2, i => {
      if i == 0 { answer(admin, id, true) } else { submit(ann, reworded) }
    }))

    expect replies[0].status() == 200 and slots_used(ann) == 3
    if replies[1].status() == 201 {
      expect listed()[0] == replies[1].text_at("id")
    } else {
      expect refusal(replies[1]) == "409 busy" and listed()[0] == replies[0].text_at("resent")
    }
  })
}

test "whatever fails, the ruling, the answer and the sending happen together" with scenarios {
  with_server(() => {
    (ann, admin) = (sign_up("ann"), log_in("admin"))
    (held, id) = held_focus(ann)
    is_direct = each(false, true)
    reply = simulate(() => grant_count(admin, held, id, is_direct))

    is_granted = queued(admin).is_empty()
    if reply.end is :status(200 | 201) { expect is_granted }
    expect admin.get("/moderation/ads/{held}").int_at("rulings.size") == Int(is_granted)
    expect listed().size == 2 + Int(is_granted) and slots_used(ann) == listed().size
  })
}
