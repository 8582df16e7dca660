// Takes in a submission, and saves it with its verdict. shortlisting.stet chooses the ads to
// compare it with, and judging.stet reaches the verdict.
part judging
part shortlisting
part proofs/earlier_ads

import error
import server/private_rows { Private }
import ./access { Account, Wording }
import ./ad { Ad, Category }
import ./board
import ./entry { Entry, ItemId, Thing, thing_in }
import ./ledger {
  Arrival, is_as_proposed, is_old, Ledger, old_ids, repeatable, slots_taken, waiting_period,
}
import ./letters { Fingerprint }
import ./matching { Earlier, Judgment }
import ./parts { Part }
import ./state { State, Submission }

// The ledger's last entry is the new ad's, and `forgotten` has the ids of those that it has
// dropped.
pub data Admission { ledger: Ledger, submission: Submission, forgotten: List<Text> }

// Works out what a submission does, for `save` to store.
pub fn decide(
  state: State,
  account: Account,
  id: Str,
  ad: Ad,
  short: Shortlist,
  now: Moment,
) -> Admission {
  claim if succeeds {
    before = account.ledger(state)
    result.ledger.rulings == before.rulings and every category: Category {
      slots_taken(result.ledger.entries, category, now)
        <= max(3, slots_taken(before.entries, category, now))
    }
  }

  // It adds the ad as it was sent, and drops none but old ones.
  claim if succeeds {
    before = account.ledger(state)
    result.submission.ad == ad
      and is_posted(
        result.ledger.entries,
        before.entries.filter(entry => not is_old(entry, now)),
        id,
        now,
      )
      and result.forgotten == old_ids(before.entries, now)
  }

  // No ad is refused for what it says.
  claim {
    before = account.ledger(state)
    seen_turns =
      short.as_of(before, protected_from(ad, before, state, account, now), now).seen_turns
    fails == (before.is_flooded(now) or before.entries.count(entry => entry.turn > seen_turns) > 30)
  }

  var ledger = account.ledger(state)
  if ledger.is_flooded(now) {
    fail error.conflict("You've sent too many ads in 30 days.", code: "too_many_submissions")
  }

  protected = protected_from(ad, ledger, state, account, now)
  current = short.as_of(ledger, protected, now)
  if ledger.entries.count(entry => entry.turn > current.seen_turns) > max_unseen {
    fail error.conflict("You've sent too many ads at once. Send this one again.", code: "busy")
  }

  forgotten = ledger.forget_old(now)
  wordings = account.wordings(state, to_compare(ledger, ad, current, now))
  submission = admit(edit ledger, wordings, protected, id, ad, now)
  Admission { ledger, submission, forgotten }
}

// The entries are those `before`, and then an ad that takes no slot past the limit.
pub spec fn is_posted(entries: [Entry], before: [Entry], id: Str, now: Moment) -> Bool {
  posted = entries.last() else return false
  entries == before + [posted]
    and posted.id == id
    and not posted.is_removed
    and posted.moved_at is none
    and (posted.is_held_back
      or posted.slots() == 0
      or slots_taken(entries, posted.category, now) <= 3)
}

pub fn save(edit state: State, account: Account, id: Str, admission: Admission, now: Moment)
    fails nothing {
  claim board.saves_only(state, old state, account, admission.ledger)
  claim every each: Text {
    (was, is_now) = ((old state).submissions.row(each), state.submissions.row(each))
    was == is_now
      or (was is none and is_now?.owner == account.seller())
      or (is_now is none and was?.owner == account.seller())
  }

  // The one that's added is the new ad, and the others were forgotten, along with their appeals.
  claim state.submissions.row(Text(id)) == Private(account.seller(), admission.submission)
  claim replaces_records(admission.forgotten, id, state, old state, account)

  if state.submissions.has(id) { panic("a new id is unused") }
  for old_id in admission.forgotten {
    invariant drops_appeals_on(admission.forgotten, state, old state, account)

    if state.submissions.get(old_id)?.owner != account.seller() {
      panic("an entry's submission is its seller's")
    }

    state.submissions.remove(old_id)
    for each in state.appeals.all_with_key(it => it.ad, old_id).keys() {
      invariant drops_appeals_on(admission.forgotten, state, old state, account)

      if state.appeals.get(each)?.owner != account.seller() {
        panic("only its seller appeals an ad")
      }

      state.appeals.remove(each)
    }
  }

  state.submissions.insert(id, Private(account.seller(), admission.submission))
  board.save(edit state, account, admission.ledger, now)
}

// The seller has one more submission, and has lost just the forgotten ones and appeals on them.
pub spec fn replaces_records(
  forgotten: [Text],
  id: Str,
  after: State,
  before: State,
  account: Account,
) -> Bool {
  before.submissions.row(Text(id)) is none
    and after.submissions.row(Text(id))?.owner == account.seller()
    and drops_appeals_on(forgotten, after, before, account)
    and every each: Text {
      (was, now) = (before.submissions.row(each), after.submissions.row(each))
      if forgotten.has(each) {
        was?.owner == account.seller() and now is none
      } else {
        each == id or now == was
      }
    }
}

// The only appeals that have changed were the seller's on these ads, and are gone.
spec fn drops_appeals_on(ads: [Text], after: State, before: State, account: Account) -> Bool {
  every id: Text {
    after.appeals.row(id) == before.appeals.row(id)
      or (after.appeals.row(id) is none
        and account.stored_appeal(before, id) is some(gone)
        and ads.has(gone.ad.id))
  }
}
