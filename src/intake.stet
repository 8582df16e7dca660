// Takes in a submission: compares it with the seller's recent ads, and saves it with its verdict.
import error
import server/private_rows { Private }
import ./access { Account }
import ./ad { Ad }
import ./board
import ./ledger { Arrival, Ledger, repeatable }
import ./matching { Earlier }
import ./parts
import ./state { State, Submission }

// Returns the seller's ledger, whose last entry is this ad's.
pub fn submit(edit state: State, account: Account, id: Str, ad: Ad, now: Moment) -> Ledger {
  var ledger = account.ledger(state)
  if ledger.is_flooded(now) {
    fail error.conflict("You've sent too many ads in 30 days.", code: "too_many_submissions")
  }

  for old_id in ledger.forget_old(now) { state.submissions.remove(old_id) }
  fingerprint = ad.fingerprint()
  twin = ledger.twin(fingerprint, now)?.id

  // A copy has its twin's items, however it's punctuated, and is compared only for the findings.
  priced = if twin is none { parts.of(ad) } else { [] }
  ruled_out = ledger.ruled_out(fingerprint)
  var earlier = List<Earlier>()
  for entry in ledger.entries {
    things = repeatable(entry, ruled_out, now)
    if things.all(thing => thing is none) or (twin is not none and twin != some(entry.id)) {
      continue
    }

    known = account.submission(state, entry.id)
    earlier.push(Earlier { id: entry.id, ad: known.ad, parts: known.parts, things })
  }

  judgment = matching.judge(ad, priced, earlier)
  arrival = Arrival { id, category: ad.category, fingerprint, at: now, repeats: judgment.repeats }
  first_verdict = ledger.submit(arrival).verdict()
  submission = Submission { ad, parts: priced, first_verdict, findings: judgment.findings }
  state.submissions.insert(id, Private(account.seller(), submission))
  board.save(edit state, account, ledger, now)
  ledger
}
