// Sends a held-back ad again when an appeal on it is granted. That's the only way that anyone but
// its seller posts an ad, so `State.rules` checks it too.
import error
import ./access { Account }
import ./board
import ./intake { Shortlist }
import ./ledger { Ledger }
import ./state { State }

// The comparing for one ad, done in a read before the change, as it is for a seller's submission.
pub data Prepared { ad: Text, short: Shortlist }

// `ruled` is the seller's ledger as the grant would leave it.
pub fn prepare(state: State, account: Account, ruled: Ledger, ad: Str, now: Moment) -> Prepared? {
  if not may_resend(ruled, ad, now) { return none }
  wording = account.wording(state, ad).ad
  Prepared { ad, short: intake.shortlist_after(ruled, state, account, wording, now) }
}

fn may_resend(ledger: Ledger, ad: Str, now: Moment) -> Bool {
  ledger.entries[ledger.position(ad)].is_held_back and not ledger.is_flooded(now)
}

// Saves the `ruled` ledger, and then sends the ad again as `new_id`. Returns whether it was sent.
pub fn save_and_resend(
  edit state: State,
  account: Account,
  ruled: Ledger,
  ad: Str,
  new_id: Str,
  prepared: Prepared?,
  now: Moment,
) -> Bool {
  short = if prepared is some(made) and made.ad == ad {
    made.short.across_ruling(account.ledger(state), ruled)
  } else {
    intake.everything
  }

  board.save(edit state, account, ruled, now)
  if not may_resend(ruled, ad, now) { return false }
  admission = intake.decide(
    state,
    account,
    new_id,
    account.wording(state, ad).ad,
    short,
    now,
  ) catch _ {
    fail error.conflict("The seller's ads have just changed. Send this again.", code: "busy")
  }

  if repeats_later_ad(admission.ledger, ad) { return false }
  intake.save(edit state, account, new_id, admission, now)
  true
}

// Whether the ledger's last ad shares an item with one that was sent after `ad`. It would replace
// that one, or bring it back, whichever of the item's versions it matched.
fn repeats_later_ad(ledger: Ledger, ad: Str) -> Bool {
  last = ledger.entries.size - 1
  ledger.entries[ledger.position(ad) + 1..last].any(later => {
    not later.is_held_back and later.overlaps(ledger.entries[last])
  })
}
