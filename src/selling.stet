// The routes for sellers.
import error
import server/http { Request, Response, SignedIn }
import server/verbs { Verbs }
import ./access
import ./ad { Ad }
import ./board
import ./intake
import ./ledger { Refusal }
import ./state { database }
import ./views { AdsView, AdView, AllowanceView, Paging }

pub fn add_routes(edit router: http.Router<Text>) {
  router.write("POST /ads", submit)
  router.read("GET /ads", list)
  router.read("GET /ads/:id", show)
  router.write("DELETE /ads/:id", remove)
  router.write("POST /ads/:id/top", move_to_top)
  router.read("GET /allowance", show_allowance)
}

// An ad that's over the limit gets 202. It isn't listed, but it's kept for a moderator to look at.
fn submit(caller: SignedIn<Text>, request: Request, ad: Ad) -> Response {
  now = Clock.now()
  short = database.read(request, state => {
    intake.shortlist(state, access.own_account(caller), ad, now)
  })

  database.write(request, caller, (state, tx) => {
    ledger = intake.submit(edit state, access.writer_account(tx), tx.new_id(), ad, short, tx.now)
    entry = ledger.entries[ledger.entries.size - 1]
    status: u16 = if entry.is_over_limit { 202 } else { 201 }
    http.json_of(status, views.ad_view(ledger, entry, ad, tx.now))
  })
}

fn list(caller: SignedIn<Text>, request: Request, paging: Paging) -> AdsView {
  now = Clock.now()
  database.read(request, state => views.ads(state, access.own_account(caller), paging, now))
}

fn show(caller: SignedIn<Text>, request: Request, id: Str) -> AdView {
  now = Clock.now()
  database.read(request, state => {
    account = access.own_account(caller)
    ledger = account.ledger(state)
    at = error.found(ledger.find(id))
    views.ad_view(ledger, ledger.entries[at], account.submission(state, id).ad, now)
  })
}

fn remove(caller: SignedIn<Text>, request: Request, id: Str) -> Response {
  database.write(request, caller, (state, tx) => {
    account = access.writer_account(tx)
    var ledger = account.ledger(state)
    at = error.found(ledger.find(id))
    ledger.remove(at, tx.now) catch refusal { fail explained(refusal) }
    board.save(edit state, account, ledger, tx.now)
    http.empty(204)
  })
}

fn move_to_top(caller: SignedIn<Text>, request: Request, id: Str) -> Response {
  database.write(request, caller, (state, tx) => {
    account = access.writer_account(tx)
    var ledger = account.ledger(state)
    at = error.found(ledger.find(id))
    ledger.move_to_top(at, tx.now) catch refusal { fail explained(refusal) }
    board.save(edit state, account, ledger, tx.now)
    ad = account.submission(state, id).ad
    http.json_of(200, views.ad_view(ledger, ledger.entries[at], ad, tx.now))
  })
}

fn show_allowance(caller: SignedIn<Text>, request: Request) -> AllowanceView {
  now = Clock.now()
  database.read(request, state => views.allowance(access.own_account(caller).ledger(state), now))
}

fn explained(refusal: Refusal) -> error.Error {
  match refusal {
    :not_listed => error.conflict("This ad isn't on the list.", code: "not_listed")
    :too_soon => error.conflict("An ad can move to the top once a week.", code: "too_soon")
  }
}
