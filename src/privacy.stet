// Proves that what a seller is sent doesn't depend on scores, phrases or another seller's rows.
// Each proof makes a reply twice, with a secret changed in between. Nothing calls them, so add one
// for each new route in selling.stet.
import error
import server/private_rows { Private }
import ./access { Account }
import ./actions
import ./ad { Ad, Category }
import ./appeal { Appeal }
import ./appealing { NewAppeal }
import ./intake { Shortlist }
import ./ledger { Ledger }
import ./matching { Finding }
import ./state { State, Submission }
import ./views

// A change to the stored data that the seller mustn't be able to see. None removes the row.
pub type Secret =
  | findings(id: Text, List<Finding>)
  | submission(id: Text, Private<Submission>?)
  | ledger(seller: Text, Private<Ledger>?)
  | appeal(id: Text, Private<Appeal>?)

type Outcome<T> = replied(T) | refused(error.Error)

fn outcome<T>(reply: fn() -> T fails error.Error) -> Outcome<T> {
  :replied(reply() catch refusal { return :refused(refusal) })
}

// Returns the state with that change made, unless it would touch one of the seller's own rows.
fn with_other(state: State, account: Account, secret: Secret) -> State {
  claim every id: Text? {
    identical(account.stored_wording(state, id), account.stored_wording(result, id))
  }

  claim identical(state.ledgers.row(account.seller()), result.ledgers.row(account.seller()))
  claim every id: Text {
    account.stored_appeal(state, id) == account.stored_appeal(result, id)
  }

  var other = copy state
  match secret {
    :findings(id, findings) => {
      known = account.submission(state, id) catch _ { return other }
      other.submissions.put(
        id,
        Private(account.seller(), Submission(known.ad, known.parts, known.first_verdict, findings)),
      )
    }
    :submission(id, row) => {
      if state.submissions.get(id)?.owner == account.seller() or row?.owner == account.seller() {
        return other
      }

      if row is some(stored) {
        other.submissions.put(id, stored)
      } else {
        other.submissions.remove(id)
      }
    }
    :ledger(seller, row) => {
      if seller == account.seller() { return other }
      if row is some(stored) {
        other.ledgers.put(seller, stored)
      } else {
        other.ledgers.remove(seller)
      }
    }
    :appeal(id, row) => {
      if state.appeals.get(id)?.owner == account.seller() or row?.owner == account.seller() {
        return other
      }

      if row is some(stored) { other.appeals.put(id, stored) } else { other.appeals.remove(id) }
    }
  }

  other
}

// GET /ads/:id
pub fn one_ad_is_private(
  state: State,
  account: Account,
  secret: Secret,
  id: Str,
  now: Moment,
) -> ProofOnly<Bool> fails nothing {
  claim result

  other = with_other(state, account, secret)
  reply = outcome(() => views.one_ad(state, account, id, now))
  other_reply = outcome(() => views.one_ad(other, account, id, now))
  proof_only(identical(reply, other_reply))
}

// GET /ads, once the store's index has chosen the ids on the page
pub fn list_is_private(
  state: State,
  account: Account,
  secret: Secret,
  ids: [Text],
  now: Moment,
) -> ProofOnly<Bool> fails nothing {
  claim result

  other = with_other(state, account, secret)
  reply = views.some_ads(state, account, ids, now)
  other_reply = views.some_ads(other, account, ids, now)
  proof_only(identical(reply, other_reply))
}

// GET /allowance
pub fn allowance_is_private(
  state: State,
  account: Account,
  secret: Secret,
  now: Moment,
) -> ProofOnly<Bool> fails nothing {
  claim result

  other = with_other(state, account, secret)
  reply = views.allowance(account.ledger(state), now)
  other_reply = views.allowance(account.ledger(other), now)
  proof_only(identical(reply, other_reply))
}

// POST /ads, in the read that comes before its change
pub fn shortlist_is_private(
  state: State,
  account: Account,
  secret: Secret,
  ad: Ad,
  now: Moment,
) -> ProofOnly<Bool> fails nothing {
  claim result

  other = with_other(state, account, secret)
  reply = intake.shortlist(state, account, ad, now)
  other_reply = intake.shortlist(other, account, ad, now)
  proof_only(identical(reply, other_reply))
}

// POST /ads
pub fn submitting_is_private(
  edit state: State,
  account: Account,
  secret: Secret,
  id: Str,
  ad: Ad,
  short: Shortlist,
  now: Moment,
) -> ProofOnly<Bool> fails nothing {
  claim result

  var other = with_other(state, account, secret)
  reply = outcome(() => actions.submit(edit state, account, id, ad, short, now))

  // allow(lost-edit): only the replies are compared
  other_reply = outcome(() => actions.submit(edit other, account, id, ad, short, now))
  proof_only(identical(reply, other_reply))
}

// DELETE /ads/:id
pub fn removing_is_private(
  edit state: State,
  account: Account,
  secret: Secret,
  id: Str,
  now: Moment,
) -> ProofOnly<Bool> fails nothing {
  claim result

  var other = with_other(state, account, secret)
  reply = outcome(() => actions.remove(edit state, account, id, now))

  // allow(lost-edit): only the replies are compared
  other_reply = outcome(() => actions.remove(edit other, account, id, now))
  proof_only(identical(reply, other_reply))
}

// POST /ads/:id/top
pub fn moving_is_private(
  edit state: State,
  account: Account,
  secret: Secret,
  id: Str,
  now: Moment,
) -> ProofOnly<Bool> fails nothing {
  claim result

  var other = with_other(state, account, secret)
  reply = outcome(() => actions.move_to_top(edit state, account, id, now))

  // allow(lost-edit): only the replies are compared
  other_reply = outcome(() => actions.move_to_top(edit other, account, id, now))
  proof_only(identical(reply, other_reply))
}

// PUT /ads/:id/category
pub fn recategorizing_is_private(
  edit state: State,
  account: Account,
  secret: Secret,
  id: Str,
  category: Category,
  now: Moment,
) -> ProofOnly<Bool> fails nothing {
  claim result

  var other = with_other(state, account, secret)
  reply = outcome(() => actions.recategorize(edit state, account, id, category, now))

  // allow(lost-edit): only the replies are compared
  other_reply = outcome(() => actions.recategorize(edit other, account, id, category, now))
  proof_only(identical(reply, other_reply))
}

// POST /ads/:id/appeals, once the store's index has found the seller's earlier appeals
pub fn appealing_is_private(
  edit state: State,
  account: Account,
  secret: Secret,
  earlier: [Text],
  id: Str,
  ad: Str,
  new: NewAppeal,
  now: Moment,
) -> ProofOnly<Bool> fails nothing {
  claim result

  var other = with_other(state, account, secret)
  reply = outcome(() => appealing.open_beside(edit state, account, earlier, id, ad, new, now))

  // allow(lost-edit): only the replies are compared
  other_reply = outcome(() => appealing.open_beside(edit other, account, earlier, id, ad, new, now))
  proof_only(identical(reply, other_reply))
}

// GET /appeals, once the store's index has chosen the ids on the page
pub fn appeals_are_private(
  state: State,
  account: Account,
  secret: Secret,
  ids: [Text],
  now: Moment,
) -> ProofOnly<Bool> fails nothing {
  claim result

  other = with_other(state, account, secret)
  reply = outcome(() => appealing.some_appeals(state, account, ids, now))
  other_reply = outcome(() => appealing.some_appeals(other, account, ids, now))
  proof_only(identical(reply, other_reply))
}

// DELETE /appeals/:id
pub fn withdrawing_is_private(
  edit state: State,
  account: Account,
  secret: Secret,
  id: Str,
  now: Moment,
) -> ProofOnly<Bool> fails nothing {
  claim result

  var other = with_other(state, account, secret)
  reply = outcome(() => appealing.withdraw(edit state, account, id, now))

  // allow(lost-edit): only the replies are compared
  other_reply = outcome(() => appealing.withdraw(edit other, account, id, now))
  proof_only(identical(reply, other_reply))
}
