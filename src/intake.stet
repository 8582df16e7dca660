// Takes in a submission: compares it with the seller's recent ads, and saves it with its verdict.
import server/private_rows { Private }
import ./access { Account }
import ./ad { Ad }
import ./board
import ./ledger { Arrival, Ledger }
import ./letters { Fingerprint }
import ./matching { Earlier }
import ./state { State, Submission }

// Returns the seller's ledger, whose last entry is this ad's.
pub fn submit(edit state: State, account: Account, id: Str, ad: Ad, now: Moment) -> Ledger {
  var ledger = account.ledger(state)
  fingerprint = ad.fingerprint()
  judgment = matching.judge(ad, comparable(state, account, ledger, fingerprint, now))
  arrival = Arrival { id, category: ad.category, fingerprint, at: now, repeats: judgment.repeats }
  first_verdict = ledger.submit(arrival).verdict()
  submission = Submission { ad, first_verdict, findings: judgment.findings }
  state.submissions.insert(id, Private(account.seller(), submission))
  board.save(edit state, account, ledger, now)
  ledger
}

fn comparable(
  state: State,
  account: Account,
  ledger: Ledger,
  fingerprint: Fingerprint,
  now: Moment,
) -> List<Earlier> {
  // A copy repeats its twin whatever else it's like, so it's compared only for the findings.
  entries = if ledger.twin(fingerprint, now) is some(twin) {
    [twin]
  } else {
    ledger.entries.filter(entry => entry.is_running(now))
  }

  entries.map(entry => Earlier { id: entry.id, ad: account.submission(state, entry.id).ad })
}
