// The routes for sellers.
import json { Json }
import server/http { Request, Response, SignedIn }
import server/private_rows { Private }
import server/verbs { Verbs }
import ./access
import ./ad { Ad }
import ./state { database, Submission }
import ./views { AllowanceView }

pub fn add_routes(edit router: http.Router<Text>) {
  router.write("POST /ads", submit)
  router.read("GET /allowance", show_allowance)
}

data AdView is Json { id: Text, ad: Ad }

// An ad that's over the limit gets 202. It isn't listed, but it's kept for a moderator to look at.
fn submit(caller: SignedIn<Text>, request: Request, ad: Ad) -> Response {
  database.write(request, caller, (state, tx) => {
    account = access.writer_account(tx)
    var ledger = account.ledger(state)
    id = tx.new_id()
    entry = ledger.submit(id, ad.category, tx.now)
    state.submissions.insert(id, Private(account.seller(), Submission { ad }))
    state.ledgers.put(account.seller(), Private(account.seller(), ledger))
    http.json_of(if entry.is_over_limit { 202 } else { 201 }, AdView { id, ad })
  })
}

fn show_allowance(caller: SignedIn<Text>, request: Request) -> AllowanceView {
  now = Clock.now()
  database.read(request, state => views.allowance(access.own_account(caller).ledger(state), now))
}
