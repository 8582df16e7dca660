// The routes for sellers.
import json { Json }
import server/http { Request, Response, SignedIn }
import server/verbs { Verbs }
import ./access
import ./actions
import ./ad { Ad, Category }
import ./appealing { AppealsView, NewAppeal }
import ./intake
import ./state { database }
import ./views { AdsView, AdView, AllowanceView, Paging }

pub fn add_routes(edit router: http.Router<Text>) {
  router.write("POST /ads", submit)
  router.read("GET /ads", list)
  router.read("GET /ads/:id", show)
  router.write("DELETE /ads/:id", remove)
  router.write("POST /ads/:id/top", move_to_top)
  router.write("PUT /ads/:id/category", recategorize)
  router.read("GET /allowance", show_allowance)
  router.write("POST /ads/:id/appeals", open_appeal)
  router.read("GET /appeals", list_appeals)
  router.write("DELETE /appeals/:id", withdraw_appeal)
}

fn submit(caller: SignedIn<Text>, request: Request, ad: Ad) -> Response {
  now = Clock.now()
  short = database.read(request, state => {
    intake.shortlist(state, access.own_account(caller), ad, now)
  })

  database.write(request, caller, (state, tx) => {
    view = actions.submit(edit state, access.writer_account(tx), tx.new_id(), ad, short, tx.now)

    // An ad that's held back isn't listed, but it's kept for a moderator to look at.
    status: u16 = if view.status is :over_limit | :mixed_categories { 202 } else { 201 }
    http.json_of(status, view)
  })
}

fn list(caller: SignedIn<Text>, request: Request, paging: Paging) -> AdsView {
  now = Clock.now()
  database.read(request, state => views.ads(state, access.own_account(caller), paging, now))
}

fn show(caller: SignedIn<Text>, request: Request, id: Str) -> AdView {
  now = Clock.now()
  database.read(request, state => views.one_ad(state, access.own_account(caller), id, now))
}

fn remove(caller: SignedIn<Text>, request: Request, id: Str) -> Response {
  database.write(request, caller, (state, tx) => {
    actions.remove(edit state, access.writer_account(tx), id, tx.now)
    http.empty(204)
  })
}

fn move_to_top(caller: SignedIn<Text>, request: Request, id: Str) -> Response {
  database.write(request, caller, (state, tx) => {
    http.json_of(200, actions.move_to_top(edit state, access.writer_account(tx), id, tx.now))
  })
}

data NewCategory is Json { category: Category }

fn recategorize(caller: SignedIn<Text>, request: Request, id: Str, new: NewCategory) -> Response {
  database.write(request, caller, (state, tx) => {
    account = access.writer_account(tx)
    http.json_of(200, actions.recategorize(edit state, account, id, new.category, tx.now))
  })
}

fn show_allowance(caller: SignedIn<Text>, request: Request) -> AllowanceView {
  now = Clock.now()
  database.read(request, state => views.allowance(access.own_account(caller).ledger(state), now))
}

fn open_appeal(caller: SignedIn<Text>, request: Request, id: Str, new: NewAppeal) -> Response {
  database.write(request, caller, (state, tx) => {
    account = access.writer_account(tx)
    http.json_of(201, appealing.open(edit state, account, tx.new_id(), id, new, tx.now))
  })
}

fn list_appeals(caller: SignedIn<Text>, request: Request, paging: Paging) -> AppealsView {
  now = Clock.now()
  database.read(request, state => appealing.list(state, access.own_account(caller), paging, now))
}

fn withdraw_appeal(caller: SignedIn<Text>, request: Request, id: Str) -> Response {
  database.write(request, caller, (state, tx) => {
    appealing.withdraw(edit state, access.writer_account(tx), id, tx.now)
    http.empty(204)
  })
}
