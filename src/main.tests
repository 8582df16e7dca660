// Who may send each request and see its reply, on the real server with a simulated network, disk
// and clock. scenes/ has such tests of each feature.
import json
import server/access_test { Customer }
import server/request_search
import server/scenarios { anonymous, as_user, day, kill, start, wait }
import server/two_worlds
import ./ad { Ad }
import ./samples { bike, reworded_bike, unrelated }
import ./scenes {
  answer, appealed, appointed, correct, count_of, different_from, log_in, posted, rule_as, same_as,
  sign_up, slots_used, submit,
}

pub fn with_server(scenario: fn()) {
  scenarios.run(main, settings: ["ADMIN_NAME=admin", "ADMIN_PASSWORD=admin password"], scenario)
}

fn set_up_customer(name: Str) -> Customer {
  // A session that's a week old needs the password to leave, so show the search how to send it.
  login = anonymous().post("/join", "name={name}2&password={name}+password", :form)
  password = json.object().put("password", "{name} password").finish()
  expect as_user("{name}2").with_login(login).call("DELETE", "/me", password).status() == 204

  id = posted(sign_up(name), bike())
  wait(day * 7)
  (seller, spare) = (log_in(name), log_in(name))
  expect seller.post("/ads/{id}/top", "").status() == 200
  expect correct(seller, posted(seller, unrelated(3)), :hobbies).status() == 200
  moderator = appointed("{name}3")
  edited = posted(seller, reworded_bike())
  expect rule_as(moderator, edited, different_from(id)).status() == 201
  counted = moderator.post("/moderation/ads/{edited}/rulings", `{"decision":"items","count":2}`)
  expect counted.status() == 201
  for number, asks in [same_as(id), different_from(id), count_of(2)] {
    ad = posted(seller, Ad { ..unrelated(number), category: :garden })
    expect seller.delete("/appeals/{appealed(seller, ad, asks)}").status() == 204
  }

  expect answer(moderator, appealed(seller, id, count_of(1)), true, "{name} is right").status()
    == 200
  _ = appealed(seller, edited, count_of(1))
  Customer {
    people: [seller],
    staff: [log_in("admin"), moderator],
    staff_only: ["/moderation/*", "/moderators/*"],
    leavers: [(spare, spare.new_request("POST", "/logout", ""))],
  }
}

test "an ad is saved once for each idempotency key, even across a crash" with scenarios {
  with_server(() => {
    ann = sign_up("ann").with_header("idempotency-key", "k")
    id = submit(ann, bike()).text_at("id")
    kill()
    start([])
    expect submit(ann, bike()).text_at("id") == id
    expect slots_used(ann) == 1
  })
}

test "a page has 1 to 200 ads" with scenarios {
  with_server(() => {
    ann = sign_up("ann")
    expect [0, 200, 201].map(limit => ann.get("/ads?limit={limit}").status()) == [400, 200, 400]
  })
}

test "logging out ends just that session, and the health check needs none" with scenarios {
  with_server(() => {
    (first, second) = (sign_up("ann"), log_in("ann"))
    expect first.post("/logout", "").status() == 204
    expect first.get("/ads").status() == 401 and second.get("/ads").status() == 200
    expect anonymous().get("/healthz").status() == 200
  })
}

test "an old session needs the password to delete the account" with scenarios {
  with_server(() => {
    ann = sign_up("ann")
    wait(day)
    expect ann.delete("/me").status() == 403
    expect ann.call("DELETE", "/me", `{"password":"ann password"}`).status() == 204
  })
}

test "only the admin appoints and dismisses moderators" with scenarios {
  with_server(() => {
    (ann, moderator, admin) = (sign_up("ann"), appointed("mo"), log_in("admin"))
    expect ann.put("/moderators/ann", "").status() == 403
    expect moderator.put("/moderators/ann", "").status() == 403
    expect admin.put("/moderators/nobody", "").status() == 404
    expect admin.delete("/moderators/admin").status() == 403
    expect admin.delete("/moderators/mo").status() == 204
    expect moderator.get("/moderation/ads").status() == 403
  })
}

test "each route keeps sellers apart" with scenarios {
  set_time_limit(5m)
  access_test.run(with_server, set_up_customer, [:shared_reply("GET /categories/:category/ads")])
}

test "no reply to a seller or a stranger has scores or phrases" with scenarios {
  with_server(() => {
    ann = sign_up("ann")
    _ = posted(ann, bike())
    wait(day * 7)
    again = submit(ann, reworded_bike())
    path = "/ads/{again.text_at("id")}"
    for reply in [
      again,
      correct(ann, posted(ann, unrelated(0)), :garden),
      ann.get(path),
      ann.post("{path}/top", ""),
      ann.get("/ads"),
      ann.get("/allowance"),
      anonymous().get("/categories/sports/ads"),
    ] {
      expect reply.status() < 300
      expect not ["score", "percent", "phrases", "is_match"].any(word => reply.contains(word))
    }
  })
}

test "nobody else can tell what a seller sent that isn't listed" with scenarios {
  set_time_limit(5m)
  two_worlds.run(with_server, worlds => {
    (ann, bo) = (sign_up("ann"), sign_up("bo"))
    for number in 0..3 { _ = posted(ann, unrelated(number)) }
    own = posted(bo, unrelated(0))
    wait(day * 7)
    held = worlds.secretly(owner: ann, outsiders: [bo, anonymous()], () => submit(ann, bike()))
    for id in [own, held.text_at("id")] { _ = bo.post("/ads/{id}/top", "") }
    for id in [own, held.text_at("id")] { _ = correct(bo, id, :garden) }
    for ad in [reworded_bike(), bike()] { _ = posted(bo, ad) }
    worlds.also_get(["/ads?limit=1", "/categories/sports/ads?limit=1"])
  })
}

test "a ruling on one seller's ads makes no difference to another's" with scenarios {
  set_time_limit(5m)
  two_worlds.run(with_server, worlds => {
    (ann, bo, moderator) = (sign_up("ann"), sign_up("bo"), appointed("mo"))
    (first, second) = (posted(ann, unrelated(0)), posted(ann, unrelated(1)))
    for id in [first, second] { expect ann.delete("/ads/{id}").status() == 204 }
    _ = worlds.secretly(
      owner: moderator,
      outsiders: [bo, anonymous()],
      () => rule_as(moderator, second, same_as(first)),
    )
    own = [0, 1].map(number => posted(bo, unrelated(number)))
    wait(day * 7)
    for id in own + [first, second] { _ = bo.post("/ads/{id}/top", "") }
  })
}

// This fails if a generated request breaks a rule in state.stet, causes a panic or gets a 500.
test "no sequence of requests breaks a rule" (seed: request_search.Seed) with scenarios {
  request_search.run(with_server, seed, set_up_customer)
}
