// Helpers for main.tests and scenes/, which run the real server on a simulated network, disk and
// clock.
import json
import time
import server/scenarios { Reply, TestClient, anonymous, as_user }
import ./ad { Ad, Category }
import ./ledger { ItemCount }
import ./orders { Count, Different, Order, Same }

pub fn sign_up(name: Str) -> TestClient {
  as_user(name).with_login(anonymous().post("/join", "name={name}&password={name}+password", :form))
}

pub fn log_in(name: Str) -> TestClient {
  as_user(name)
    .with_login(anonymous().post("/login", "name={name}&password={name}+password", :form))
}

pub fn submit(seller: TestClient, ad: Ad) -> Reply { seller.post("/ads", json.encode(ad)) }

pub fn slots_used(seller: TestClient, category: Category = :sports) -> Int {
  seller.get("/allowance").int_at("categories.{Int(category)}.used")
}

// Returns the ids on a public list, from the top down.
pub fn listed(category: Category = :sports) -> List<Text> {
  reply = anonymous().get("/categories/{category.name}/ads")
  List.filled_by(reply.int_at("ads.size"), i => reply.text_at("ads.{i}.id"))
}

// Submits an ad that has to be accepted, and returns its id.
pub fn posted(seller: TestClient, ad: Ad) -> Text {
  reply = submit(seller, ad)
  expect reply.status() == 201
  reply.text_at("id")
}

pub fn correct(seller: TestClient, id: Str, category: Category) -> Reply {
  seller.put("/ads/{id}/category", json.object().put("category", category.name).finish())
}

pub fn moment(reply: Reply, field: Str) -> Moment {
  time.parse(reply.text_at(field)) else panic("no time")
}

// Returns an ad's verdict, `items` and `slots`, as in "bundle 2 0".
pub fn judged(reply: Reply) -> Text {
  "{reply.text_at("verdict")} {reply.int_at("items")} {reply.int_at("slots")}"
}

pub fn status_of(seller: TestClient, id: Str) -> Text { seller.get("/ads/{id}").text_at("status") }

// Returns each category that has slots in use, as in "garden 1, sports 2".
pub fn in_use(seller: TestClient) -> Text {
  used = Category.all.map(category => (category.name, slots_used(seller, category)))
  used.filter(each => each.1 > 0).map(each => "{each.0} {each.1}").join(", ")
}

pub fn expect_same_times(a: Reply, b: Reply) {
  for field in ["id", "verdict", "posted_at", "top_at", "next_move_at", "ends_at"] {
    expect a.text_at(field) == b.text_at(field)
  }
}

// Signs up a member, whom the admin makes a moderator.
pub fn appointed(name: Str) -> TestClient {
  member = sign_up(name)
  expect log_in("admin").put("/moderators/{name}", "").status() == 204
  member
}

pub fn rule_as(moderator: TestClient, id: Str, order: Order) -> Reply {
  moderator.post("/moderation/ads/{id}/rulings", json.encode(order))
}

// Makes a ruling that has to be accepted, and returns how many slots it gave back.
pub fn restored_by(moderator: TestClient, id: Str, order: Order) -> Int {
  rule_as(moderator, id, order).int_at("slots_restored")
}

pub fn same_as(other: Str) -> Order { :same(Same { other }) }

pub fn different_from(other: Str) -> Order { :different(Different { other }) }

pub fn count_of(count: ItemCount) -> Order { :items(Count { count }) }

pub fn send_appeal(seller: TestClient, ad: Str, asks: Order, reason: Str = "It's wrong") -> Reply {
  seller.post("/ads/{ad}/appeals", json.object().put("asks", asks).put("reason", reason).finish())
}

// Makes an appeal that has to be accepted, and returns its id.
pub fn appealed(seller: TestClient, ad: Str, asks: Order) -> Text {
  reply = send_appeal(seller, ad, asks)
  expect reply.status() == 201
  reply.text_at("id")
}

// Returns the ids on a page of appeals.
pub fn appeal_ids(page: Reply) -> List<Text> {
  List.filled_by(page.int_at("appeals.size"), i => page.text_at("appeals.{i}.id"))
}

// Returns a refusal's status and code, as in "409 not_open".
pub fn refusal(reply: Reply) -> Text { "{reply.status()} {reply.text_at("error")}" }

pub fn queued(moderator: TestClient) -> List<Text> {
  appeal_ids(moderator.get("/moderation/appeals"))
}

// Returns an appeal's `would_restore` and `would_exceed`, as in "1 false".
pub fn forecast(moderator: TestClient, id: Str) -> Text {
  review = moderator.get("/moderation/appeals/{id}")
  "{review.json_at("would_restore")} {review.json_at("would_exceed")}"
}

pub fn answer(moderator: TestClient, id: Str, grant: Bool, note: Str? = none) -> Reply {
  var body = json.object().put("grant", grant)
  if note is some(text) { body = body.put("note", text) }
  moderator.post("/moderation/appeals/{id}/answer", body.finish())
}

// Returns a field of a seller's latest appeal, as JSON.
pub fn latest_appeal(seller: TestClient, field: Str) -> Text {
  seller.get("/appeals").json_at("appeals.0.{field}")
}
