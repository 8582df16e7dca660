// What a moderator is shown.
import server/scenarios
import /src/ad { Ad }
import /src/main { with_server }
import /src/samples { bike, bike_and_helmet, reworded_bike, reworded_trek, trek }
import /src/scenes {
  appointed, different_from, judged, listed, log_in, posted, restored_by, same_as, sign_up,
  slots_used, submit,
}

test "a moderator sees why an ad was taken for a repost, and its seller doesn't" with scenarios {
  with_server(() => {
    (ann, moderator) = (sign_up("ann"), appointed("mo"))
    original = posted(ann, bike())
    _ = ann.delete("/ads/{original}")
    repost = posted(ann, reworded_bike())

    expect moderator.get("/moderation/ads").int_at("ads.size") == 2
    queue = moderator.get("/moderation/ads?verdict=repost")
    expect queue.int_at("ads.size") == 1 and queue.text_at("ads.0.id") == repost

    expect moderator.get("/moderation/ads?verdict=edit").int_at("ads.size") == 0

    review = moderator.get("/moderation/ads/{repost}")
    expect review.text_at("findings.0.earlier_ad") == original
    expect review.json_at("findings.0.phrases")
      == `["disc brakes and 21 gears","Mountain bicycle, red","Hardly used Trek"]`
    expect review.text_at("findings.0.earlier_phrases.0") == "disc brakes. Barely used"
    expect review.int_at("findings.0.likeness.price_gap_percent") == 8

    seller = "/moderation/sellers/{review.text_at("seller")}"
    expect moderator.get("{seller}/ads").int_at("ads.size") == 2
    expect moderator.get("{seller}/allowance").body == ann.get("/allowance").body
    expect ann.get("/moderation/ads/{repost}").status() == 403
    expect not ann.get("/ads/{repost}").contains("phrases")
  })
}

test "a moderator finds an ad by its first verdict, whatever a ruling has made it" with scenarios {
  with_server(() => {
    (ann, admin) = (sign_up("ann"), log_in("admin"))
    first = posted(ann, Ad { ..trek(), category: :other })
    second = posted(ann, Ad { ..reworded_trek(), category: :other })
    expect restored_by(admin, second, different_from(first)) == -1

    review = admin.get("/moderation/ads/{second}")
    expect review.text_at("first_verdict") == "edit" and review.text_at("current.verdict") == "new"
    for (verdict, id) in [("edit", second), ("new", first)] {
      page = admin.get("/moderation/ads?verdict={verdict}")
      expect page.int_at("ads.size") == 1 and page.text_at("ads.0.id") == id
    }
  })
}

test "same overturns different, and a moderator sees both rulings on either ad" with scenarios {
  with_server(() => {
    (ann, admin) = (sign_up("ann"), log_in("admin"))
    first = posted(ann, Ad { ..trek(), category: :other })
    second = posted(ann, Ad { ..reworded_trek(), category: :other })
    expect restored_by(admin, second, different_from(first)) == -1
    expect restored_by(admin, second, same_as(first)) == 1

    for id in [first, second] {
      review = admin.get("/moderation/ads/{id}")
      expect review.int_at("rulings.size") == 2
      for at, (decision, is_overturned) in [("different", "true"), ("same", "false")] {
        expect review.text_at("rulings.{at}.ruling.decision") == decision
        expect review.json_at("rulings.{at}.is_overturned") == is_overturned
      }
    }

    expect listed(:other) == [second] and slots_used(ann, :other) == 1
  })
}

test "a moderator sees a bundle's parts, and which ad a copy is of" with scenarios {
  with_server(() => {
    (ann, admin) = (sign_up("ann"), log_in("admin"))
    first = posted(ann, bike_and_helmet())
    review = admin.get("/moderation/ads/{first}")
    expect review.int_at("parts.size") == 3
    for at, (name, cents) in [("Trek bike", 12000), ("New tyres", 3000), ("Giro helmet", 2000)] {
      expect review.text_at("parts.{at}.name") == name
      expect review.int_at("parts.{at}.cents") == cents
    }

    loud = submit(ann, Ad { ..bike_and_helmet(), title: "BIKE AND HELMET" })
    expect judged(loud) == "bundle 3 0"
    loud_review = admin.get("/moderation/ads/{loud.text_at("id")}")
    expect loud_review.text_at("copy_of") == first and loud_review.int_at("parts.size") == 0
  })
}

test "a moderator gets 404 for an unknown seller" with scenarios {
  with_server(() => {
    moderator = appointed("mo")
    for page in ["ads", "allowance"] {
      expect moderator.get("/moderation/sellers/nobody/{page}").status() == 404
    }
  })
}
