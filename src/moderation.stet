// The routes for moderators.
import error
import json { Json }
import server/http { Request, Response, Staff }
import server/saved_state { Tx }
import server/verbs { Verbs }
import ./access { Account }
import ./board
import ./entry { Verdict }
import ./ledger { ItemCount, Ledger, Objection, Ruling }
import ./matching { Finding }
import ./parts { Part }
import ./state { database, State }
import ./views { AdsView, AdView, AllowanceView, Paging }

pub fn add_routes(edit router: http.Router<Text>) {
  claim before http.Router.adds(_, route, _) { route.entry is :staff }

  router.read("GET /moderation/ads", list)
  router.read("GET /moderation/ads/:id", show)
  router.write("POST /moderation/ads/:id/rulings", rule)
  router.read("GET /moderation/sellers/:seller/ads", list_of_seller)
  router.read("GET /moderation/sellers/:seller/allowance", show_allowance)
}

data Filter is http.Query { verdict: Verdict? = none }

data Summary { id: Text, seller: Text, title: Text, first_verdict: Verdict }
data Queue { ads: List<Summary>, next: Text? }
Queue is Json { writes_null = true }

// Lists every seller's submissions, latest first.
fn list(moderator: Staff<Text>, request: Request, filter: Filter, paging: Paging) -> Queue {
  database.read(request, state => {
    rows = state.submissions.all_with_key(it => it.verdict, filter.verdict?.name else "")
    page = rows.reversed().page(paging.from, paging.limit, (id, stored) => {
      known = access.reviewed_account(moderator, stored.owner).submission(state, id)
      some(Summary {
        id,
        seller: stored.owner,
        title: known.ad.title,
        first_verdict: known.first_verdict,
      })
    })

    Queue { ads: page.items, next: page.next }
  })
}

data Different { other: Text }
data Same { other: Text, item: Size = 0, other_item: Size = 0 }
data Count { count: ItemCount }

type Order = different(Different) | same(Same) | items(Count)
Order is Json { tag = :member("decision") }

data RulingView { ad: Text, ruling: Order, moderator: Text, at: Moment, is_overturned: Bool }

fn view_of(ruling: Ruling) -> RulingView {
  Ruling { ad, decision, moderator, at, is_overturned } = ruling
  order: Order = match decision {
    :different(other) => :different(Different { other: other.id })
    :same(item, other, other_item) => :same(Same { other: other.id, item, other_item })
    :items(count) => :items(Count { count })
  }

  RulingView { ad: ad.id, ruling: order, moderator, at, is_overturned }
}

data Review is Json {
  seller: Text,
  current: AdView,
  first_verdict: Verdict,
  copy_of: Text?,
  parts: List<Part>,
  findings: List<Finding>,
  rulings: List<RulingView>,
}

fn show(moderator: Staff<Text>, request: Request, id: Str) -> Review {
  now = Clock.now()
  database.read(request, state => {
    account = access.reviewed_account(moderator, error.found(state.submissions.get(id)).owner)
    (ledger, known) = (account.ledger(state), account.submission(state, id))
    entry = ledger.entries[ledger.position(id)]
    Review {
      seller: account.seller(),
      current: views.ad_view(ledger, entry, known.ad, now),
      first_verdict: known.first_verdict,
      copy_of: entry.copy_of,
      parts: known.parts,
      findings: known.findings_for(moderator),
      rulings: ledger.rulings.filter(ruling => ruling.is_about(entry.fingerprint)).map(view_of),
    }
  })
}

data Outcome is Json { slots_restored: Int, corrected: AdView }

fn rule(moderator: Staff<Text>, request: Request, id: Str, order: Order) -> Response {
  database.write(request, moderator, (state, tx) => {
    account = access.ruled_account(moderator, tx, error.found(state.submissions.get(id)).owner)
    var ledger = account.ledger(state)
    (ruling, slots_restored) = {
      made = ruling_for(ledger, ledger.position(id), order, tx)
      is_priced = ledger.entries.any(entry => {
        entry.fingerprint == made.ad.fingerprint
          and not account.wording(state, entry.id).parts.is_empty()
      })

      (made, ledger.rule(made, is_priced, match_scores(state, account, ledger, moderator)))
    } catch Objection(objection) {
      fail explained(objection)
    }

    board.save(edit state, account, ledger, tx.now)
    entry = ledger.entries[ledger.position(ruling.ad.id)]
    corrected = views.ad_view(ledger, entry, account.submission(state, entry.id).ad, tx.now)
    http.json_of(201, Outcome { slots_restored, corrected })
  })
}

// Returns the score of each ad that was a match, or the lowest if it matched several items.
fn match_scores(
  state: State,
  account: Account,
  ledger: Ledger,
  moderator: Staff<Text>,
) -> Map<Text, Int> {
  var scores = Map<Text, Int>()
  for entry in ledger.entries {
    matches = account.submission(state, entry.id).findings_for(moderator).filter(it => it.is_match)
    scores[entry.id] = matches.map(found => found.score).min() else continue
  }

  scores
}

// Both ads of a pair have to be the same seller's.
fn ruling_for(ledger: Ledger, at: Size, order: Order, tx: Tx) -> Ruling {
  match order {
    :items(Count { count }) => ledger.count_ruling(at, count, tx.user_id, tx.now)
    :different(Different { other }) => {
      ledger.pair_ruling(at, error.found(ledger.find(other)), none, tx.user_id, tx.now)
    }
    :same(Same { other, item, other_item }) => {
      ledger.pair_ruling(
        at,
        error.found(ledger.find(other)),
        (item, other_item),
        tx.user_id,
        tx.now,
      )
    }
  }
}

fn explained(objection: Objection) -> error.Error {
  match objection {
    :too_old => error.conflict("One of these ads is too old for that ruling.", code: "too_old")
    :is_copy => error.conflict("These ads have the same wording and location.", code: "is_copy")
    :other_over_limit =>
      error.conflict("The earlier ad was never listed.", code: "other_over_limit")
    :no_such_item => error.conflict("The ad has no item with that number.", code: "no_such_item")
    :took_no_slot => error.conflict(
      "The later ad took no slot. Rule on the one that it repeats.",
      code: "took_no_slot",
    )
    :contradicts_ruling => error.conflict(
      "That can't hold together with the other rulings and running ads.",
      code: "contradicts_ruling",
    )
    :posted_again =>
      error.conflict("The seller has since posted that ad as a new one.", code: "posted_again")
  }
}

fn list_of_seller(
  moderator: Staff<Text>,
  request: Request,
  seller: Str,
  paging: Paging,
) -> AdsView {
  now = Clock.now()
  database.read(request, state => {
    if not state.ledgers.has(seller) { fail error.not_found() }
    views.ads(state, access.reviewed_account(moderator, seller), paging, now)
  })
}

fn show_allowance(moderator: Staff<Text>, request: Request, seller: Str) -> AllowanceView {
  now = Clock.now()
  database.read(request, state => {
    if not state.ledgers.has(seller) { fail error.not_found() }
    views.allowance(access.reviewed_account(moderator, seller).ledger(state), now)
  })
}
