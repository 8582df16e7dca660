// Takes in a submission: compares it with the seller's recent ads, and saves it with its verdict.
part proofs/earlier_ads

import error
import server/private_rows { Private }
import ./access { Account }
import ./ad { Ad }
import ./board
import ./entry { Entry, ItemId, Thing, thing_in }
import ./ledger { Arrival, Ledger, repeatable }
import ./letters { Fingerprint }
import ./matching { Earlier, Judgment }
import ./parts { Part }
import ./state { State, Submission }

// Comparing an ad with hundreds of long ones can take a second, and every other writer waits for a
// change. So that's done in a read first. The change then judges the ad against just the closest
// ones, and any that have arrived since.
pub data Shortlist { closest: List<Text> = [], seen_turns: Int }

const max_unseen = 30

pub fn shortlist(state: State, account: Account, ad: Ad, now: Moment) -> Shortlist {
  ledger = account.ledger(state)

  // The change will refuse this ad. It's seen nothing, in case the seller has room again by then.
  if ledger.is_flooded(now) { return Shortlist { seen_turns: 0 } }
  (_, judgment) = judge(state, account, ledger, ad, now, _ => true)
  closest = judgment.findings.map(found => found.earlier_ad) + judgment.contenders
  Shortlist { closest, seen_turns: ledger.turns }
}

// Returns the seller's ledger, whose last entry is this ad's.
pub fn submit(
  edit state: State,
  account: Account,
  id: Str,
  ad: Ad,
  short: Shortlist,
  now: Moment,
) -> Ledger {
  var ledger = account.ledger(state)
  if ledger.is_flooded(now) {
    fail error.conflict("You've sent too many ads in 30 days.", code: "too_many_submissions")
  }

  if ledger.entries.count(entry => entry.turn > short.seen_turns) > max_unseen {
    fail error.conflict("You've sent too many ads at once. Send this one again.", code: "busy")
  }

  for old_id in ledger.forget_old(now) { state.submissions.remove(old_id) }
  submission = admit(state, account, edit ledger, id, ad, short, now)
  state.submissions.insert(id, Private(account.seller(), submission))
  board.save(edit state, account, ledger, now)
  ledger
}

// Judges the ad, and adds it to the ledger.
fn admit(
  state: State,
  account: Account,
  edit ledger: Ledger,
  id: Str,
  ad: Ad,
  short: Shortlist,
  now: Moment,
) -> Submission {
  spec is_by_wording = goes_by_wording(old ledger, ad.fingerprint(), parts.of(ad), now)

  // A listed item stays up if the titles tell the submission from each of its versions.
  claim if succeeds and is_by_wording and result.first_verdict is not :bundle {
    every listed in (old ledger).entries {
      is_another_item = every version in (old ledger).entries {
        if version.overlaps(listed) {
          is_single(version)
            and account.ad(state, version.id) is some(known)
            and matching.are_told_apart(ad, known)
        }
      }

      is_fresh = every item in listed.items { item.thing.first_item.ad != id }
      if is_another_item and is_fresh and (old ledger).status(listed, now) is :listed {
        ledger.status(listed, now) is :listed
      }
    }
  }

  // A rewording of an ad that's off the list is never new, whatever the titles.
  claim if succeeds and is_by_wording {
    every gone in (old ledger).entries {
      if short.has(gone)
          and is_off_list(gone, old ledger, now)
          and account.ad(state, gone.id) is some(known)
          and matching.is_alike(ad, known) {
        result.first_verdict is not :new
      }
    }
  }

  claim if succeeds { ledger.entries.last()?.verdict() == result.first_verdict }

  (priced, Judgment { repeats, findings, .. }) =
    judge(state, account, ledger, ad, now, entry => short.has(entry))
  arrival = Arrival { id, category: ad.category, fingerprint: ad.fingerprint(), at: now, repeats }
  first_verdict = ledger.submit(arrival).verdict()
  Submission { ad, parts: priced, first_verdict, findings }
}

fn Shortlist.has(self, entry: Entry) -> Bool { entry.turn > @seen_turns or @closest.has(entry.id) }

// The submission is no copy, has no rulings, and isn't a bundle by its prices.
spec fn goes_by_wording(
  ledger: Ledger,
  fingerprint: Fingerprint,
  priced: [Part],
  now: Moment,
) -> Bool {
  ledger.is_unsettled(fingerprint, now)
    and priced.is_empty()
    and ledger.entries.all_distinct(entry => entry.id)
}

spec fn is_single(entry: Entry) -> Bool {
  every a in entry.items {
    every b in entry.items { a.is_folded or b.is_folded or a.thing == b.thing }
  }
}

// The ad is still running, but nothing that it offers is on the list.
spec fn is_off_list(entry: Entry, ledger: Ledger, now: Moment) -> Bool {
  entry.is_running(now)
    and every item in entry.items { item.is_folded or not ledger.is_on_list(item.thing, now) }
}

fn judge(
  state: State,
  account: Account,
  ledger: Ledger,
  ad: Ad,
  now: Moment,
  is_wanted: fn(Entry) -> Bool,
) -> (List<Part>, Judgment) {
  spec is_by_wording = goes_by_wording(ledger, ad.fingerprint(), parts.of(ad), now)
  claim if succeeds and is_by_wording and not joins_two_things(result.1.repeats, ledger, now) {
    every repeat in result.1.repeats {
      if repeat is some(item) {
        ledger.running_thing(item, now) is some(thing) and any entry in ledger.entries {
          entry.offers(thing)
            and account.ad(state, entry.id) is some(known)
            and not (ledger.is_on_list(thing, now)
              and is_single(entry)
              and matching.are_told_apart(ad, known))
        }
      }
    }
  }

  claim if succeeds and is_by_wording and any gone in ledger.entries {
    is_wanted(gone)
      and is_off_list(gone, ledger, now)
      and account.ad(state, gone.id) is some(known)
      and matching.is_alike(ad, known)
  } {
    every repeat in result.1.repeats {
      repeat is some(item) and ledger.running_thing(item, now) is not none
    }
  }

  // A copy has its twin's items, however it's punctuated, and is compared only for the findings.
  fingerprint = ad.fingerprint()
  priced = if ledger.twin(fingerprint, now) is none { parts.of(ad) } else { [] }
  earlier = earlier_ads(state, account, ledger, fingerprint, now, is_wanted)
  judgment = matching.judge(ad, priced, earlier)
  prove every known in earlier {
    if is_by_wording { is_truthful(known, state, account, ledger, now) }
  } by {
    is_described(known, state, account, ledger, now)
  }

  prove if is_by_wording and matching.joins_two_things(judgment, earlier) {
    joins_two_things(judgment.repeats, ledger, now)
  }

  prove if is_by_wording {
    every gone in ledger.entries {
      if is_wanted(gone) and is_off_list(gone, ledger, now) {
        any known in earlier {
          account.ad(state, gone.id) == known.ad
            and not known.is_listed
            and matching.is_repeatable(known)
        }
      }
    }
  }

  (priced, judgment)
}

// Returns the ads to compare a submission with: its twin, or else those that it could repeat.
fn earlier_ads(
  state: State,
  account: Account,
  ledger: Ledger,
  fingerprint: Fingerprint,
  now: Moment,
  is_wanted: fn(Entry) -> Bool,
) -> List<Earlier> {
  claim if succeeds and ledger.is_unsettled(fingerprint, now) {
    every known in result {
      any entry in ledger.entries {
        describes(known, entry, ledger, now) and account.ad(state, entry.id) == known.ad
      }
    }
  }

  claim if succeeds and ledger.is_unsettled(fingerprint, now) {
    every entry in ledger.entries {
      if is_wanted(entry) and entry.is_running(now) {
        any known in result {
          describes(known, entry, ledger, now) and account.ad(state, entry.id) == known.ad
        }
      }
    }
  }

  twin = ledger.twin(fingerprint, now)?.id
  ruled_out = ledger.ruled_out(fingerprint)
  listed = if twin is none { ledger.listed_things(now) } else { [] }
  spec is_unsettled = ledger.is_unsettled(fingerprint, now)
  prove if is_unsettled {
    every thing: Thing { not ruled_out.has(thing) }
  }

  var earlier = List<Earlier>()
  for done, entry in ledger.entries {
    invariant if is_unsettled {
      every known in earlier {
        any each in ledger.entries {
          describes(known, each, ledger, now) and account.ad(state, each.id) == known.ad
        }
      }
    }

    invariant if is_unsettled {
      every each in ledger.entries[..done] {
        if is_wanted(each) and each.is_running(now) {
          any known in earlier {
            describes(known, each, ledger, now) and account.ad(state, each.id) == known.ad
          }
        }
      }
    }

    is_compared = if twin is some(id) { entry.id == id } else { is_wanted(entry) }
    if not is_compared { continue }
    things = repeatable(entry, ruled_out, now)
    prove if is_unsettled and entry.is_running(now) { things[0] is not none }
    if things.all(thing => thing is none) { continue }
    known = account.submission(state, entry.id)
    is_listed = listed.any(thing => entry.offers(thing))
    earlier.push(Earlier { id: entry.id, ad: known.ad, parts: known.parts, things, is_listed })
    prove if is_unsettled { describes(earlier[earlier.size - 1], entry, ledger, now) }
  }

  earlier
}
