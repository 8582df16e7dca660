// Takes in a submission: compares it with the seller's recent ads, and saves it with its verdict.
import error
import server/private_rows { Private }
import ./access { Account }
import ./ad { Ad }
import ./board
import ./entry { Entry }
import ./ledger { Arrival, Ledger, repeatable }
import ./matching { Earlier, Judgment }
import ./parts { Part }
import ./state { State, Submission }

// Comparing an ad with hundreds of long ones can take a second, and every other writer waits for a
// change. So that's done in a read first. The change then judges the ad against just the closest
// ones, and any that have arrived since.
pub data Shortlist { closest: List<Text> = [], seen_turns: Int }

const max_unseen = 30

pub fn shortlist(state: State, account: Account, ad: Ad, now: Moment) -> Shortlist {
  ledger = account.ledger(state)
  if ledger.is_flooded(now) { return Shortlist { seen_turns: ledger.turns } }
  (_, judgment) = judge(state, account, ledger, ad, now, _ => true)
  closest = judgment.findings.map(found => found.earlier_ad) + judgment.contenders
  Shortlist { closest, seen_turns: ledger.turns }
}

// Returns the seller's ledger, whose last entry is this ad's.
pub fn submit(
  edit state: State,
  account: Account,
  id: Str,
  ad: Ad,
  short: Shortlist,
  now: Moment,
) -> Ledger {
  var ledger = account.ledger(state)
  if ledger.is_flooded(now) {
    fail error.conflict("You've sent too many ads in 30 days.", code: "too_many_submissions")
  }

  if ledger.entries.count(entry => entry.turn > short.seen_turns) > max_unseen {
    fail error.conflict("You've sent too many ads at once. Send this one again.", code: "busy")
  }

  for old_id in ledger.forget_old(now) { state.submissions.remove(old_id) }
  (priced, Judgment { repeats, findings, .. }) = judge(state, account, ledger, ad, now, entry => {
    entry.turn > short.seen_turns or short.closest.has(entry.id)
  })

  arrival = Arrival { id, category: ad.category, fingerprint: ad.fingerprint(), at: now, repeats }
  first_verdict = ledger.submit(arrival).verdict()
  submission = Submission { ad, parts: priced, first_verdict, findings }
  state.submissions.insert(id, Private(account.seller(), submission))
  board.save(edit state, account, ledger, now)
  ledger
}

fn judge(
  state: State,
  account: Account,
  ledger: Ledger,
  ad: Ad,
  now: Moment,
  is_wanted: fn(Entry) -> Bool,
) -> (List<Part>, Judgment) {
  fingerprint = ad.fingerprint()
  twin = ledger.twin(fingerprint, now)?.id
  ruled_out = ledger.ruled_out(fingerprint)

  // A copy has its twin's items, however it's punctuated, and is compared only for the findings.
  priced = if twin is none { parts.of(ad) } else { [] }
  listed = if twin is none { ledger.listed_things(now) } else { [] }
  var earlier = List<Earlier>()
  for entry in ledger.entries {
    is_compared = if twin is some(id) { entry.id == id } else { is_wanted(entry) }
    if not is_compared { continue }
    things = repeatable(entry, ruled_out, now)
    if things.all(thing => thing is none) { continue }
    known = account.submission(state, entry.id)
    is_listed = listed.any(thing => entry.offers(thing))
    earlier.push(Earlier { id: entry.id, ad: known.ad, parts: known.parts, things, is_listed })
  }

  judgment = matching.judge(ad, priced, earlier)
  (priced, judgment)
}
