// Helpers for the tests that run the real server on a simulated network, disk and clock.
import json
import server/scenarios { Reply, TestClient, anonymous, as_user }
import ./ad { Ad }

pub fn sign_up(name: Str) -> TestClient {
  as_user(name).with_login(anonymous().post("/join", "name={name}&password={name}+password", :form))
}

pub fn log_in(name: Str) -> TestClient {
  as_user(name)
    .with_login(anonymous().post("/login", "name={name}&password={name}+password", :form))
}

pub fn submit(seller: TestClient, ad: Ad) -> Reply { seller.post("/ads", json.encode(ad)) }

// Returns how many of the seller's slots for sports are in use.
pub fn slots_used(seller: TestClient) -> Int {
  seller.get("/allowance").int_at("categories.7.used")
}
