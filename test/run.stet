// Runs the built server, for what a simulation can't show: real sockets and files, and speed.
import exec
import json { Json }
import settings
import unix
import web

data Login is Json { name: Text, password: Text }
data Joined is Json { token: Text }
data Ad is Json { category: Text, title: Text, description: Text, price_cents: Int, location: Text }
data Posted is Json { id: Text, verdict: Text }
data Listed is Json { ads: List<Entry> }
data Entry { id: Text }
data Appeal is Json { id: Text, status: Text }
data Appeals is Json { appeals: List<Appeal> }

// Returns an ad with every field at its limit, which differs from the others only in a number.
fn longest_ad(version: Int) -> Ad {
  words = List.filled_by(400, at => (at * 7919).to_radix(36, 4)).join(" ")
  Ad {
    category: "sports",
    title: "Red mountain bike ".repeat(7).first_bytes(120),
    description: "{version} {words}".first_bytes(2_000),
    price_cents: 1_000_000_000_000,
    location: "L".repeat(80),
  }
}

// Starts the server, and waits until it says that it's ready.
fn start() -> exec.Child {
  program = settings.program("PROGRAM") else panic("PROGRAM isn't set")
  options = exec.Start { output: :pipe, error: :inherit, overrides: exec.any_environment() }
  :started(server) = exec.start(program, options) else panic("the server didn't start")
  if Exec.stream(server, :output)?.next() is none { panic("the server didn't start") }
  server
}

fn main() {
  url = settings.url("URL") else panic("URL isn't set")
  var api = web.Client { site: web.site(url) }, server = start()
  login = Login { name: "ann", password: "a long password" }
  token = api.post_json<Joined>("/join", json.encode(login)).token
  api.auth = web.bearer_from_secret(copy token, url)
  var latest = ""
  for version in 0..200 {
    posted = api.post_json<Posted>("/ads", json.encode(longest_ad(version)))
    if posted.verdict != (if version == 0 { "new" } else { "edit" }) {
      panic("the verdict is wrong")
    }

    latest = posted.id
  }

  asked = json.object().object("asks", json.object().put("decision", "items").put("count", 2))
  longest_reason = asked.put("reason", "𝄞".repeat(500)).finish()
  opened = api.post_json<Appeal>("/ads/{latest}/appeals", longest_reason)

  // A correction isn't a submission, so it's allowed once the 200 are used up.
  correction = web.Request {
    method: "PUT",
    body: :bytes("application/json", `{"category":"garden"}`),
  }

  _ = api.request("/ads/{latest}/category", correction)

  // The ads, the appeal and the correction are really on the disk.
  _ = exec.stop(server, :kill, 0s)
  server = start()
  if api.get_json<Listed>("/ads?limit=200").ads.size != 200 { panic("an ad is lost") }
  if not api.get_json<Listed>("/categories/sports/ads").ads.is_empty() {
    panic("the ad didn't move")
  }

  listed = api.get_json<Listed>("/categories/garden/ads").ads
  if listed != [Entry { id: latest }] { panic("the list is wrong") }
  if api.get_json<Appeals>("/appeals").appeals != [opened] { panic("the appeal is lost") }

  // On Windows, :term is a kill.
  stopped = exec.stop(server, :term, 10s)
  if stopped is not :exited(0) and Process.system() is not :windows {
    panic("the server didn't stop cleanly")
  }
}
