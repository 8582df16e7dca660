// Sends a held-back ad again when an appeal on it is granted. That's the only way that anyone but
// its seller posts an ad, so `State.rules` checks it too.
import error
import ./access { Account }
import ./board
import ./intake { Shortlist }
import ./ledger { is_old, Ledger, old_ids }
import ./state { State }

// The comparing for one ad, done in a read before the change, as it is for a seller's submission.
pub data Prepared { ad: Text, short: Shortlist }

// `ruled` is the seller's ledger as the grant would leave it.
pub fn prepare(state: State, account: Account, ruled: Ledger, ad: Str, now: Moment) -> Prepared? {
  if not may_resend(ruled, ad, now) { return none }
  wording = account.wording(state, ad).ad
  Prepared { ad, short: intake.shortlist_after(ruled, state, account, wording, now) }
}

fn may_resend(ledger: Ledger, ad: Str, now: Moment) -> Bool {
  ledger.entries[ledger.position(ad)].is_held_back and not ledger.is_flooded(now)
}

// Saves the `ruled` ledger, and then sends the ad again as `new_id`. Returns whether it was sent.
pub fn save_and_resend(
  edit state: State,
  account: Account,
  ruled: Ledger,
  ad: Str,
  new_id: Str,
  prepared: Prepared?,
  now: Moment,
) -> Bool {
  claim if succeeds {
    board.saves_a_ledger(state, old state, account)
      and account.stored_ledger(state)?.rulings == ruled.rulings
  }

  claim if succeeds and not result {
    account.stored_ledger(state) == ruled
      and identical(state.submissions, old state.submissions)
      and identical(state.appeals, old state.appeals)
  }

  // It sends only that ad, as it was, if it was held back and the seller could have sent it.
  claim if succeeds and result {
    any entry in ruled.entries { entry.id == ad and entry.is_held_back }
      and ruled.entries.count(entry => now < entry.posted_at + 24h * 30) < 200
      and account.stored_wording(old state, Text(ad)) is some(original)
      and account.stored_wording(state, Text(new_id))?.ad == original.ad
      and account.stored_ledger(state) is some(after)
      and intake.is_posted(
        after.entries,
        ruled.entries.filter(entry => not is_old(entry, now)),
        new_id,
        now,
      )
      and intake.replaces_records(old_ids(ruled.entries, now), new_id, state, old state, account)
  }

  // It takes down no ad that was sent after that one, and brings none back.
  claim if succeeds and result and account.stored_ledger(state) is some(after) {
    entries = after.entries
    after.find(ad) is some(held) and every at in held + 1..entries.size - 1 {
      entries[at].is_held_back or not entries[at].overlaps(entries[entries.size - 1])
    }
  }

  short = if prepared is some(made) and made.ad == ad {
    made.short.across_ruling(account.ledger(state), ruled)
  } else {
    intake.everything
  }

  board.save(edit state, account, ruled, now)
  if not may_resend(ruled, ad, now) { return false }
  admission = intake.decide(
    state,
    account,
    new_id,
    account.wording(state, ad).ad,
    short,
    now,
  ) catch _ {
    fail error.conflict("The seller's ads have just changed. Send this again.", code: "busy")
  }

  if repeats_later_ad(admission.ledger, ad) { return false }
  intake.save(edit state, account, new_id, admission, now)
  true
}

// Whether the ledger's last ad shares an item with one that was sent after `ad`. It would replace
// that one, or bring it back, whichever of the item's versions it matched.
fn repeats_later_ad(ledger: Ledger, ad: Str) -> Bool {
  last = ledger.entries.size - 1
  ledger.entries[ledger.position(ad) + 1..last].any(later => {
    not later.is_held_back and later.overlaps(ledger.entries[last])
  })
}
