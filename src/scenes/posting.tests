// Posting single ads: which are new, edits or reposts, and what they cost.
import tasks
import server/scenarios { anonymous, day, wait }
import /src/ad { Ad }
import /src/main { with_server }
import /src/samples { bike, oak, oak_chairs, oak_table, reworded_bike, sample, unrelated }
import /src/scenes { listed, log_in, posted, sign_up, slots_used, submit }

test "a stranger's ad, or one that isn't valid, is refused" with scenarios {
  with_server(() => {
    expect submit(anonymous(), bike()).status() == 401
    ann = sign_up("ann")
    valid = `{"category":"sports","title":"Bike","price_cents":100,"location":"Leeds"}`
    expect ann.post("/ads", valid).status() == 201
    for (right, wrong) in [("sports", "boats"), ("Bike", "?!"), ("100", "-1"), ("Leeds", "")] {
      expect ann.post("/ads", valid.replace(right, wrong)).status() == 400
    }
  })
}

test "of five ads that are sent at once, three get a slot" with scenarios {
  with_server(() => {
    (ann, bo) = (sign_up("ann"), sign_up("bo"))
    statuses = simulate(only: [], () => tasks.map_index(5, i => submit(ann, unrelated(i)).status()))
    expect statuses.sorted() == [201, 201, 201, 202, 202]
    expect slots_used(ann) == 3 and slots_used(bo) == 0
  })
}

test "an ad that's deleted and posted again in capitals is a repost" with scenarios {
  with_server(() => {
    ann = sign_up("ann")
    original = submit(ann, bike())
    other = posted(ann, unrelated(0))
    expect ann.delete("/ads/{original.text_at("id")}").status() == 204

    wait(day)
    repost = submit(ann, Ad { ..bike(), title: "R E D mountain-BIKE!!!", category: :vehicles })
    expect repost.text_at("verdict") == "repost" and repost.text_at("ad.category") == "sports"
    expect repost.text_at("repeats.0") == original.text_at("id")
    expect repost.text_at("next_move_at") == original.text_at("next_move_at")
    expect listed() == [other, repost.text_at("id")] and slots_used(ann) == 2
  })
}

test "a reworded ad is an edit or a repost, but only of its own seller's ad" with scenarios {
  with_server(() => {
    (ann, bo) = (sign_up("ann"), sign_up("bo"))
    original = posted(ann, bike())
    is_deleted = each(false, true)
    if is_deleted { expect ann.delete("/ads/{original}").status() == 204 }

    again = submit(ann, reworded_bike())
    expect again.text_at("verdict") == if is_deleted { "repost" } else { "edit" }
    expect listed() == [again.text_at("id")] and slots_used(ann) == 1
    expect submit(bo, reworded_bike()).text_at("verdict") == "new"
  })
}

test "another item in much the same words is new, and both are listed" with scenarios {
  history = "Full service history, long MOT"
  (first, second) = each(
    (oak_table(), oak_chairs()),
    (sample("Ford Fiesta 2014", history, 3400), sample("Ford Focus 2014", history, 3900)),
    (sample("Girls winter coat"), sample("Boys winter coat")),
  )
  with_server(() => {
    ann = sign_up("ann")
    (earlier, later) = (posted(ann, first), submit(ann, second))
    expect later.text_at("verdict") == "new"
    expect listed() == [later.text_at("id"), earlier] and slots_used(ann) == 2
  })
}

test "another item doesn't repeat an old version of a listed ad either" with scenarios {
  with_server(() => {
    ann = sign_up("ann")
    _ = posted(ann, oak_table())
    (large, chairs) = (submit(ann, oak("Large oak dining table", 140)), submit(ann, oak_chairs()))
    expect large.text_at("verdict") == "edit" and chairs.text_at("verdict") == "new"
    expect listed() == [chairs.text_at("id"), large.text_at("id")] and slots_used(ann) == 2
  })
}

test "another item that mentions a listed extra doesn't take down its look-alike" with scenarios {
  (first, extra, second) = each(
    (
      sample("Girls waterproof winter coat"),
      sample("Gloves", "", 10),
      sample("Boys waterproof winter coat", "With gloves"),
    ),
    (
      sample("Ford Fiesta Zetec hatchback 2014", "Full service history", 3400),
      sample("Roof bars", "", 40),
      sample("Ford Fiesta Zetec hatchback 2016", "Full service history. Roof bars.", 4400),
    ),
  )
  with_server(() => {
    ann = sign_up("ann")
    (earlier, other, later) = (posted(ann, first), posted(ann, extra), submit(ann, second))
    expect later.text_at("verdict") == "new"
    expect listed() == [later.text_at("id"), other, earlier] and slots_used(ann) == 3
  })
}

test "mending a typo in the title is an edit" with scenarios {
  with_server(() => {
    ann = sign_up("ann")
    _ = posted(ann, sample("Red mountian bike", "Trek, 21 gears", 120))
    mended = submit(ann, sample("Red mountain bike", "Trek, 21 gears", 120))
    expect mended.text_at("verdict") == "edit" and slots_used(ann) == 1
  })
}

test "a deleted ad that comes back with other words in its title is a repost" with scenarios {
  with_server(() => {
    ann = sign_up("ann")
    sofa = submit(ann, sample("Grey corner sofa", "Seats five, from DFS, three years old", 300))
    expect ann.delete("/ads/{sofa.text_at("id")}").status() == 204

    wait(day)
    couch = submit(ann, sample("L-shaped couch in gray", "DFS, 3 years old, seats 5", 280))
    expect couch.text_at("verdict") == "repost" and slots_used(ann) == 1
    expect couch.text_at("next_move_at") == sofa.text_at("next_move_at")
  })
}

test "an ad and its rewording, sent at once, take one slot" with scenarios {
  with_server(() => {
    (ann, ads) = (sign_up("ann"), [bike(), reworded_bike()])
    verdicts =
      simulate(only: [], () => tasks.map_index(2, i => submit(ann, ads[i]).text_at("verdict")))
    expect verdicts.sorted() == ["edit", "new"] and slots_used(ann) == 1
  })
}

test "two items in much the same words, sent at once, are both listed" with scenarios {
  with_server(() => {
    (ann, ads) = (sign_up("ann"), [oak_table(), oak_chairs()])
    verdicts =
      simulate(only: [], () => tasks.map_index(2, i => submit(ann, ads[i]).text_at("verdict")))
    expect verdicts == ["new", "new"] and listed().size == 2
  })
}

test "the same ad, sent three times at once, takes one slot" with scenarios {
  with_server(() => {
    ann = sign_up("ann")
    verdicts = simulate(only: [], () => {
      tasks.map_index(3, _ => submit(ann, bike()).text_at("verdict"))
    })

    expect verdicts.sorted() == ["edit", "edit", "new"]
    expect slots_used(ann) == 1 and listed().size == 1
  })
}

test "a seller sends at most 200 ads in 30 days, and each is kept for 90" with scenarios {
  set_time_limit(120s)
  with_server(() => {
    ann = sign_up("ann")
    first = posted(ann, bike())
    for _ in 1..200 { _ = posted(ann, bike()) }
    expect submit(ann, bike()).text_at("error") == "too_many_submissions"

    wait(day * 30)
    second = posted(log_in("ann"), bike())
    expect log_in("ann").get("/ads/{first}").text_at("status") == "ended"

    wait(day * 60)
    third = posted(log_in("ann"), bike())
    kept = log_in("ann").get("/ads")
    expect kept.int_at("ads.size") == 2
    expect kept.text_at("ads.0.id") == third and kept.text_at("ads.1.id") == second
  })
}
