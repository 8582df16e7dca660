// The routes for moderators.
import error
import json { Json }
import server/http { Request, Response, Staff }
import server/verbs { Verbs }
import ./access
import ./answering { NewAnswer }
import ./entry { Verdict }
import ./ledger { Ruling }
import ./matching { Finding }
import ./orders { Order }
import ./parts { Part }
import ./state { database }
import ./views { AdsView, AdView, AllowanceView, Paging }

pub fn add_routes(edit router: http.Router<Text>) {
  claim before http.Router.adds(_, route, _) { route.entry is :staff }

  router.read("GET /moderation/ads", list)
  router.read("GET /moderation/ads/:id", show)
  router.write("POST /moderation/ads/:id/rulings", rule)
  router.read("GET /moderation/sellers/:seller/ads", list_of_seller)
  router.read("GET /moderation/sellers/:seller/allowance", show_allowance)
  router.read("GET /moderation/appeals", list_appeals)
  router.read("GET /moderation/appeals/:id", show_appeal)
  router.write("POST /moderation/appeals/:id/answer", answer_appeal)
}

data Filter is http.Query { verdict: Verdict? = none }

data Summary { id: Text, seller: Text, title: Text, first_verdict: Verdict }
data Queue { ads: List<Summary>, next: Text? }
Queue is Json { writes_null = true }

// Lists every seller's submissions, latest first.
fn list(moderator: Staff<Text>, request: Request, filter: Filter, paging: Paging) -> Queue {
  database.read(request, state => {
    rows = state.submissions.all_with_key(it => it.verdict, filter.verdict?.name else "")
    page = rows.reversed().page(paging.from, paging.limit, (id, stored) => {
      known = access.reviewed_account(moderator, stored.owner).submission(state, id)
      some(Summary {
        id,
        seller: stored.owner,
        title: known.ad.title,
        first_verdict: known.first_verdict,
      })
    })

    Queue { ads: page.items, next: page.next }
  })
}

data RulingView { ad: Text, ruling: Order, moderator: Text, at: Moment, is_overturned: Bool }

fn view_of(ruling: Ruling) -> RulingView {
  Ruling { ad, decision, moderator, at, is_overturned } = ruling
  RulingView { ad: ad.id, ruling: orders.order_of(decision), moderator, at, is_overturned }
}

data Review is Json {
  seller: Text,
  current: AdView,
  first_verdict: Verdict,
  copy_of: Text?,
  parts: List<Part>,
  findings: List<Finding>,
  rulings: List<RulingView>,
}

fn show(moderator: Staff<Text>, request: Request, id: Str) -> Review {
  now = Clock.now()
  database.read(request, state => {
    account = access.reviewed_account(moderator, error.found(state.submissions.get(id)).owner)
    (ledger, known) = (account.ledger(state), account.submission(state, id))
    entry = ledger.entries[ledger.position(id)]
    Review {
      seller: account.seller(),
      current: views.ad_view(ledger, entry, known.ad, now),
      first_verdict: known.first_verdict,
      copy_of: entry.copy_of,
      parts: known.parts,
      findings: known.findings_for(moderator),
      rulings: ledger.rulings.filter(ruling => ruling.is_about(entry.fingerprint)).map(view_of),
    }
  })
}

data Outcome { slots_restored: Int, ruled_ad: AdView }
Outcome is Json { ruled_ad as "corrected" }

fn rule(moderator: Staff<Text>, request: Request, id: Str, order: Order) -> Response {
  now = Clock.now()
  prepared =
    database.read(request, state => answering.prepare_ruling(state, moderator, id, order, now))
  database.write(request, moderator, (state, tx) => {
    account = access.ruled_account(moderator, tx, error.found(state.submissions.get(id)).owner)
    ruled = orders.work_out(state, account, id, order, moderator, tx.user_id, tx.now)
    answering.save_ruling(edit state, account, edit tx, ruled, prepared)
    ruled_ad = views.one_ad(state, account, ruled.ruling.ad.id, tx.now)
    http.json_of(201, Outcome { slots_restored: ruled.slots_restored, ruled_ad })
  })
}

fn list_of_seller(
  moderator: Staff<Text>,
  request: Request,
  seller: Str,
  paging: Paging,
) -> AdsView {
  now = Clock.now()
  database.read(request, state => {
    if not state.ledgers.has(seller) { fail error.not_found() }
    views.ads(state, access.reviewed_account(moderator, seller), paging, now)
  })
}

fn show_allowance(moderator: Staff<Text>, request: Request, seller: Str) -> AllowanceView {
  now = Clock.now()
  database.read(request, state => {
    if not state.ledgers.has(seller) { fail error.not_found() }
    views.allowance(access.reviewed_account(moderator, seller).ledger(state), now)
  })
}

fn list_appeals(moderator: Staff<Text>, request: Request, paging: Paging) -> answering.Queue {
  (now, members) = (Clock.now(), database.members())
  database.read(request, state => answering.queue(state, members, moderator, paging, now))
}

fn show_appeal(moderator: Staff<Text>, request: Request, id: Str) -> answering.Review {
  (now, members) = (Clock.now(), database.members())
  database.read(request, state => answering.review(state, members, moderator, id, now))
}

fn answer_appeal(moderator: Staff<Text>, request: Request, id: Str, new: NewAnswer) -> Response {
  now = Clock.now()
  prepared = database.read(request, state => {
    if new.grant { answering.prepare_grant(state, moderator, id, now) } else { none }
  })

  database.write(request, moderator, (state, tx) => {
    account = access.ruled_account(moderator, tx, answering.seller_of(state, tx.members, id))
    http.json_of(200, answering.answer(edit state, account, moderator, edit tx, id, new, prepared))
  })
}
