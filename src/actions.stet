// What a seller can do, apart from HTTP.
import error
import ./access { Account }
import ./ad { Ad, Category }
import ./board
import ./intake { Shortlist }
import ./ledger { Refusal }
import ./state { State }
import ./views { AdView }

pub fn submit(
  edit state: State,
  account: Account,
  id: Str,
  ad: Ad,
  short: Shortlist,
  now: Moment,
) -> AdView {
  admission = intake.decide(state, account, id, ad, short, now)
  intake.save(edit state, account, id, admission, now)
  ledger = admission.ledger
  views.ad_view(ledger, ledger.entries[ledger.entries.size - 1], ad, now)
}

pub fn remove(edit state: State, account: Account, id: Str, now: Moment) {
  var ledger = account.ledger(state)
  at = error.found(ledger.find(id))
  ledger.remove(at, now) catch refusal { fail explained(refusal) }
  board.save(edit state, account, ledger, now)
}

pub fn move_to_top(edit state: State, account: Account, id: Str, now: Moment) -> AdView {
  var ledger = account.ledger(state)
  at = error.found(ledger.find(id))
  ledger.move_to_top(at, now) catch refusal { fail explained(refusal) }
  board.save(edit state, account, ledger, now)
  views.ad_view(ledger, ledger.entries[at], account.wording(state, id).ad, now)
}

pub fn recategorize(
  edit state: State,
  account: Account,
  id: Str,
  category: Category,
  now: Moment,
) -> AdView {
  var ledger = account.ledger(state)
  at = error.found(ledger.find(id))
  ledger.recategorize(at, category, now) catch refusal { fail explained(refusal) }
  board.save(edit state, account, ledger, now)
  views.ad_view(ledger, ledger.entries[at], account.wording(state, id).ad, now)
}

fn explained(refusal: Refusal) -> error.Error {
  match refusal {
    :not_listed => error.conflict("This ad isn't on the list.", code: "not_listed")
    :too_soon => error.conflict("An ad can move to the top once a week.", code: "too_soon")
    :too_late => error.conflict(
      "A category can be corrected only in an ad's first 24 hours.",
      code: "too_late",
    )
    :over_limit => error.conflict("That category has no room for this ad.", code: "over_limit")
  }
}
