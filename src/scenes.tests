// Helpers for the tests that run the real server on a simulated network, disk and clock.
import json
import server/scenarios { Reply, TestClient, anonymous, as_user }
import ./ad { Ad, Category }

pub fn sign_up(name: Str) -> TestClient {
  as_user(name).with_login(anonymous().post("/join", "name={name}&password={name}+password", :form))
}

pub fn log_in(name: Str) -> TestClient {
  as_user(name)
    .with_login(anonymous().post("/login", "name={name}&password={name}+password", :form))
}

pub fn submit(seller: TestClient, ad: Ad) -> Reply { seller.post("/ads", json.encode(ad)) }

pub fn slots_used(seller: TestClient, category: Category = :sports) -> Int {
  seller.get("/allowance").int_at("categories.{Int(category)}.used")
}

// Returns the ids on a public list, from the top down.
pub fn listed(category: Category = :sports) -> List<Text> {
  reply = anonymous().get("/categories/{category.name}/ads")
  List.filled_by(reply.int_at("ads.size"), i => reply.text_at("ads.{i}.id"))
}

// Submits an ad that has to be accepted, and returns its id.
pub fn posted(seller: TestClient, ad: Ad) -> Text {
  reply = submit(seller, ad)
  expect reply.status() == 201
  reply.text_at("id")
}

// Signs up a member, whom the admin makes a moderator.
pub fn appointed(name: Str) -> TestClient {
  member = sign_up(name)
  expect log_in("admin").put("/moderators/{name}", "").status() == 204
  member
}

// `decision` is "same" or "different".
pub fn rule_on(moderator: TestClient, id: Str, decision: Str, other: Str) -> Reply {
  body = json.object().put("decision", decision).put("other", other).finish()
  moderator.post("/moderation/ads/{id}/rulings", body)
}

// Rules that an ad has `count` items, and returns how many slots that gave back.
pub fn count_items(moderator: TestClient, id: Str, count: Int) -> Int {
  body = json.object().put("decision", "items").put("count", count).finish()
  moderator.post("/moderation/ads/{id}/rulings", body).int_at("slots_restored")
}
