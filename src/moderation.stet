// The routes for moderators.
import error
import json { Json }
import server/http { Request, Staff }
import server/verbs { Verbs }
import ./access
import ./entry { Verdict }
import ./matching { Finding }
import ./parts { Part }
import ./state { database }
import ./views { AdsView, AdView, AllowanceView, Paging }

pub fn add_routes(edit router: http.Router<Text>) {
  router.read("GET /moderation/ads", list)
  router.read("GET /moderation/ads/:id", show)
  router.read("GET /moderation/sellers/:seller/ads", list_of_seller)
  router.read("GET /moderation/sellers/:seller/allowance", show_allowance)
}

data Filter is http.Query { verdict: Verdict? = none }

data Summary { id: Text, seller: Text, title: Text, first_verdict: Verdict }
data Queue { ads: List<Summary>, next: Text? }
Queue is Json { writes_null = true }

// Lists every seller's submissions, latest first.
fn list(moderator: Staff<Text>, request: Request, filter: Filter, paging: Paging) -> Queue {
  database.read(request, state => {
    rows = state.submissions.all_with_key(it => it.verdict, filter.verdict?.name else "")
    page = rows.reversed().page(paging.from, paging.limit, (id, stored) => {
      known = access.reviewed_account(moderator, stored.owner).submission(state, id)
      some(Summary {
        id,
        seller: stored.owner,
        title: known.ad.title,
        first_verdict: known.first_verdict,
      })
    })

    Queue { ads: page.items, next: page.next }
  })
}

data Review is Json {
  seller: Text,
  current: AdView,
  first_verdict: Verdict,
  copy_of: Text?,
  parts: List<Part>,
  findings: List<Finding>,
}

fn show(moderator: Staff<Text>, request: Request, id: Str) -> Review {
  now = Clock.now()
  database.read(request, state => {
    account = access.reviewed_account(moderator, error.found(state.submissions.get(id)).owner)
    (ledger, known) = (account.ledger(state), account.submission(state, id))
    entry = ledger.entries[ledger.position(id)]
    Review {
      seller: account.seller(),
      current: views.ad_view(ledger, entry, known.ad, now),
      first_verdict: known.first_verdict,
      copy_of: entry.copy_of,
      parts: known.parts,
      findings: known.findings,
    }
  })
}

fn list_of_seller(
  moderator: Staff<Text>,
  request: Request,
  seller: Str,
  paging: Paging,
) -> AdsView {
  now = Clock.now()
  database.read(request, state => {
    if not state.ledgers.has(seller) { fail error.not_found() }
    views.ads(state, access.reviewed_account(moderator, seller), paging, now)
  })
}

fn show_allowance(moderator: Staff<Text>, request: Request, seller: Str) -> AllowanceView {
  now = Clock.now()
  database.read(request, state => {
    if not state.ledgers.has(seller) { fail error.not_found() }
    views.allowance(access.reviewed_account(moderator, seller).ledger(state), now)
  })
}
