// Correcting an ad's category, and how rulings keep to that.
import json
import tasks
import server/scenarios { kill, start, wait }
import /src/ad { Ad, Category }
import /src/main { with_server }
import /src/samples { ad_in, bike, focus, reworded_trek, sample, trek, unrelated }
import /src/scenes {
  answer, appealed, appointed, correct, count_of, different_from, expect_same_times, in_use,
  latest_appeal, listed, log_in, posted, refusal, restored_by, same_as, sign_up, slots_used, submit,
}

fn garden_trek() -> Ad { Ad { ..trek(), category: :garden } }

fn garden_edit() -> Ad { Ad { ..reworded_trek(), category: :garden } }

test "a corrected ad takes its slot to the new list, and keeps its times" with scenarios {
  with_server(() => {
    (ann, moderator) = (sign_up("ann"), appointed("mo"))
    first = submit(ann, garden_trek())
    id = first.text_at("id")
    wait(1h)
    corrected = correct(ann, id, :sports)
    expect corrected.status() == 200 and corrected.json_at("ad") == json.encode(trek())
    expect_same_times(corrected, first)
    if each(false, true) {
      kill()
      start([])
    }

    expect ann.get("/ads/{id}").body == corrected.body
    expect listed(:sports) == [id] and listed(:garden).is_empty()
    expect slots_used(ann, :sports) == 1 and slots_used(ann, :garden) == 0
    expect ann.get("/allowance").text_at("categories.{Int(Category.sports)}.slots_end_at.0")
      == first.text_at("ends_at")
    expect moderator.get("/moderation/ads/{id}").text_at("current.ad.category") == "sports"
  })
}

test "a corrected ad's edits and reposts go to its new category" with scenarios {
  with_server(() => {
    ann = sign_up("ann")
    expect correct(ann, posted(ann, garden_trek()), :sports).status() == 200
    edited = submit(ann, garden_edit())
    expect edited.text_at("verdict") == "edit" and edited.int_at("slots") == 0
    expect listed(:sports) == [edited.text_at("id")]

    expect ann.delete("/ads/{edited.text_at("id")}").status() == 204
    again = submit(ann, Ad { ..trek(), category: :hobbies })
    expect again.text_at("verdict") == "repost" and listed(:sports) == [again.text_at("id")]
    expect slots_used(ann, :sports) == 1
  })
}

test "a corrected ad doesn't go to the top of its new list" with scenarios {
  with_server(() => {
    (ann, bo) = (sign_up("ann"), sign_up("bo"))
    id = posted(ann, garden_trek())
    wait(1m)
    racket = posted(bo, sample("Tennis racket", "", 25))
    expect correct(ann, id, :sports).status() == 200 and listed(:sports) == [racket, id]
  })
}

test "a corrected ad keeps its appeal, which gives a slot back in the new category" with scenarios {
  with_server(() => {
    (ann, moderator) = (sign_up("ann"), appointed("mo"))
    ad = posted(ann, Ad { ..focus(), category: :other })
    expect slots_used(ann, :other) == 2
    id = appealed(ann, ad, count_of(1))
    expect correct(ann, ad, :vehicles).status() == 200
    expect slots_used(ann, :vehicles) == 2 and latest_appeal(ann, "status") == `"open"`

    expect answer(moderator, id, true).int_at("slots_restored") == 1
    expect slots_used(ann, :vehicles) == 1 and listed(:vehicles) == [ad]
  })
}

test "an edit doesn't restart the 24 hours for correcting a category" with scenarios {
  with_server(() => {
    ann = sign_up("ann")
    _ = posted(ann, garden_trek())
    wait(23h)
    edited = posted(ann, garden_edit())
    wait(59m)
    expect correct(ann, edited, :hobbies).status() == 200
    wait(2m)
    expect refusal(correct(ann, edited, :sports)) == "409 too_late" and listed(:hobbies) == [edited]
  })
}

test "only its seller corrects a category, and only while the ad is listed" with scenarios {
  with_server(() => {
    (ann, bo, moderator) = (sign_up("ann"), sign_up("bo"), appointed("mo"))
    first = submit(ann, garden_trek())
    id = first.text_at("id")
    for other in [bo, moderator] { expect correct(other, id, :sports).status() == 404 }
    for body in [`{"category":"boats"}`, `{}`] {
      for caller in [ann, bo] {
        expect caller.put("/ads/{id}/category", body).status() == 400
      }
    }

    unchanged = correct(ann, id, :garden)
    expect unchanged.status() == 200 and unchanged.body == first.body and listed(:garden) == [id]

    edited = posted(ann, garden_edit())
    expect refusal(correct(ann, id, :sports)) == "409 not_listed"
    expect ann.delete("/ads/{edited}").status() == 204
    expect refusal(correct(ann, edited, :sports)) == "409 not_listed"
  })
}

test "of two corrections and an ad that are sent at once, one gets the last slot" with scenarios {
  with_server(() => {
    ann = sign_up("ann")
    for number in 0..2 { _ = posted(ann, unrelated(number)) }
    ids = [2, 3].map(number => posted(ann, Ad { ..unrelated(number), category: :garden }))
    replies = simulate(only: [], () => tasks.map_index(3, i => {
      if i < 2 { correct(ann, ids[i], :sports) } else { submit(ann, bike()) }
    }))

    expect replies.count(reply => reply.status() is 200 | 201) == 1
    for at, id in ids {
      if replies[at].status() == 200 { continue }
      expect refusal(replies[at]) == "409 over_limit" and listed(:garden).has(id)
    }

    expect slots_used(ann) == 3 and listed().size == 3
  })
}

test "whatever fails, a corrected ad is on one list, and its slot is there" with scenarios {
  with_server(() => {
    ann = sign_up("ann")
    id = posted(ann, garden_trek())
    reply = simulate(() => correct(ann, id, :sports))
    expect listed(:garden) + listed(:sports) == [id]
    expect Category.all.all(category => slots_used(ann, category) == listed(category).size)
    if reply.end is :status(200) { expect listed(:sports) == [id] }
  })
}

test "an appeal's wordings show the categories that they were sent or corrected to" with scenarios {
  with_server(() => {
    (ann, moderator) = (sign_up("ann"), appointed("mo"))
    first = posted(ann, garden_trek())
    edited = posted(ann, Ad { ..reworded_trek(), category: :hobbies })
    path = "/moderation/appeals/{appealed(ann, edited, different_from(first))}"
    expect moderator.get(path).text_at("wording.category") == "hobbies"

    expect correct(ann, edited, :sports).status() == 200
    review = moderator.get(path)
    expect review.json_at("wording") == json.encode(reworded_trek())
    expect review.json_at("other_wording") == json.encode(trek())
  })
}

test "a count leaves an edit on its list, and charges it there" with scenarios {
  with_server(() => {
    (ann, admin) = (sign_up("ann"), log_in("admin"))
    first = posted(ann, Ad { ..trek(), category: each(:garden, :hobbies) })
    expect correct(ann, first, :hobbies).status() == 200
    edited = submit(ann, garden_edit())
    id = edited.text_at("id")
    expect edited.text_at("verdict") == "edit" and restored_by(admin, id, count_of(2)) == -1
    expect listed(:hobbies) == [id] and in_use(ann) == "hobbies 2"
  })
}

test "same keeps a correction that was made in the earlier ad's 24 hours" with scenarios {
  (gap, category) = each((0h, Category.sports), (25h, Category.garden))
  with_server(() => {
    (ann, admin) = (sign_up("ann"), log_in("admin"))
    first = posted(ann, garden_trek())
    expect ann.delete("/ads/{first}").status() == 204
    wait(gap)
    second = submit(ann, ad_in(:garden, "Trek hardtail", "Crimson, 21 speed", 120))
    id = second.text_at("id")
    expect second.text_at("verdict") == "new" and correct(ann, id, :sports).status() == 200
    expect restored_by(admin, id, same_as(first)) == 1
    expect listed(category) == [id] and in_use(ann) == "{category.name} 1"
  })
}

test "different puts a wrongly replaced ad back where it was, even after a restart" with scenarios {
  with_server(() => {
    (ann, admin) = (sign_up("ann"), log_in("admin"))
    others = [
      ad_in(:furniture, "Leather sofa", "", 300),
      ad_in(:furniture, "Pine wardrobe", "", 90),
    ]
    ids = others.map(ad => posted(ann, ad))
    about = "Solid oak, seats six, good condition"
    first = posted(ann, ad_in(:garden, "Garden table", about, 80))
    second = submit(ann, ad_in(:furniture, "Table", about, 85))
    id = second.text_at("id")
    expect second.text_at("verdict") == "edit" and correct(ann, id, :furniture).status() == 200
    path = "/moderation/appeals/{appealed(ann, id, different_from(first))}"
    kill()
    start([])

    expect restored_by(admin, id, different_from(first)) == -1
    expect listed(:garden) == [first] and listed(:furniture) == [id, ids[1], ids[0]]
    expect in_use(ann) == "furniture 3, garden 1"
    expect admin.get(path).text_at("other_wording.category") == "garden"
  })
}
