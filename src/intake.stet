// Takes in a submission: compares it with the seller's recent ads, and saves it with its verdict.
part proofs/earlier_ads

import error
import server/private_rows { Private }
import ./access { Account, Wording }
import ./ad { Ad, Category }
import ./board
import ./entry { Entry, ItemId, Thing, thing_in }
import ./ledger {
  Arrival, is_as_proposed, is_old, Ledger, old_ids, repeatable, slots_taken, waiting_period,
}
import ./letters { Fingerprint }
import ./matching { Earlier, Judgment }
import ./parts { Part }
import ./state { State, Submission }

// Comparing an ad with hundreds of long ones can take a second, and every other writer waits for a
// change. So that's done in a read first. The change then judges the ad against just the closest
// ones, and any that have arrived since.
pub data Shortlist {
  closest: List<Text> = [],
  seen_turns: Int,
  seen_rulings: Int = 0,
  made_at: Moment = Moment.epoch(),
  spared: List<Thing> = [],
}

// Turns count from 1, so this has every entry.
pub const everything = Shortlist { seen_turns: 0 }

const max_unseen = 30

pub fn shortlist(state: State, account: Account, ad: Ad, now: Moment) -> Shortlist {
  shortlist_in(account.ledger(state), state, account, ad, now)
}

fn shortlist_in(ledger: Ledger, state: State, account: Account, ad: Ad, now: Moment) -> Shortlist {
  // The change will refuse this ad. Nothing has been ruled out, in case there's room again by then.
  if ledger.is_flooded(now) { return everything }
  wordings = account.wordings(state, to_compare(ledger, ad, everything, now))
  spared = spared_by(ad, ledger, state, account, now)
  (priced, judgment) = judge(ledger, wordings, spared, ad, now)
  unended = judge_unended(ledger, wordings, spared, judgment, ad, now)
  earlier = earlier_ads(ledger, wordings, ad.fingerprint(), now)
  closest = judgment.closest_ads()
    + (unended?.closest_ads() else [])
    + matching.contenders_by_price_names(ad, priced, earlier)
  Shortlist {
    closest,
    seen_turns: ledger.turns,
    seen_rulings: ledger.rulings.size,
    made_at: now,
    spared,
  }
}

// Returns the things that are counted as one item, and whose listed ad the titles tell from this
// one. It goes by the list of a week ago, so as to have the ads whose weeks may still be running.
fn spared_by(ad: Ad, ledger: Ledger, state: State, account: Account, now: Moment) -> List<Thing> {
  counted = ledger.counted_as_one(now - waiting_period)
  things_told_from(ad, counted, account.wordings(state, counted.map(entry => some(entry.id))))
}

fn things_told_from(ad: Ad, entries: [Entry], wordings: [Wording?]) -> List<Thing> {
  var things = List<Thing>()
  for at, entry in entries {
    if wordings[at] is some(known) and matching.are_told_apart(ad, known.ad) {
      things.append(entry.things())
    }
  }

  things
}

// The same for an ad that's sent in one change with a ruling, which would leave the ledger `ruled`.
// That change has to pass it through `across_ruling`.
pub fn shortlist_after(
  ruled: Ledger,
  state: State,
  account: Account,
  ad: Ad,
  now: Moment,
) -> Shortlist {
  Shortlist {
    ..shortlist_in(ruled, state, account, ad, now),
    seen_turns: account.ledger(state).turns,
  }
}

// A ruling gives the listed ads new turns, which would hide which ads have really arrived.
pub fn Shortlist.across_ruling(self, before: Ledger, after: Ledger) -> Shortlist {
  arrived = before.entries.filter(entry => entry.turn > @seen_turns).map(entry => entry.id)
  if arrived.size > max_unseen { return everything }
  Shortlist { ..self, closest: @closest + arrived, seen_turns: after.turns }
}

// The ledger's last entry is the new ad's, and `forgotten` has the ids of those that it has
// dropped.
pub data Admission { ledger: Ledger, submission: Submission, forgotten: List<Text> }

// Works out what a submission does, for `save` to store.
pub fn decide(
  state: State,
  account: Account,
  id: Str,
  ad: Ad,
  short: Shortlist,
  now: Moment,
) -> Admission {
  claim if succeeds {
    before = account.ledger(state)
    result.ledger.rulings == before.rulings and every category: Category {
      slots_taken(result.ledger.entries, category, now)
        <= max(3, slots_taken(before.entries, category, now))
    }
  }

  // It adds the ad as it was sent, and drops none but old ones.
  claim if succeeds {
    before = account.ledger(state)
    result.submission.ad == ad
      and is_posted(
        result.ledger.entries,
        before.entries.filter(entry => not is_old(entry, now)),
        id,
        now,
      )
      and result.forgotten == old_ids(before.entries, now)
  }

  // No ad is refused for what it says.
  claim {
    before = account.ledger(state)
    seen_turns = short.as_of(before, spared_by(ad, before, state, account, now), now).seen_turns
    fails == (before.is_flooded(now) or before.entries.count(entry => entry.turn > seen_turns) > 30)
  }

  var ledger = account.ledger(state)
  if ledger.is_flooded(now) {
    fail error.conflict("You've sent too many ads in 30 days.", code: "too_many_submissions")
  }

  spared = spared_by(ad, ledger, state, account, now)
  current = short.as_of(ledger, spared, now)
  if ledger.entries.count(entry => entry.turn > current.seen_turns) > max_unseen {
    fail error.conflict("You've sent too many ads at once. Send this one again.", code: "busy")
  }

  forgotten = ledger.forget_old(now)
  wordings = account.wordings(state, to_compare(ledger, ad, current, now))
  submission = admit(edit ledger, wordings, spared, id, ad, now)
  Admission { ledger, submission, forgotten }
}

// The entries are those `before`, and then an ad that takes no slot past the limit.
pub spec fn is_posted(entries: [Entry], before: [Entry], id: Str, now: Moment) -> Bool {
  posted = entries.last() else return false
  entries == before + [posted]
    and posted.id == id
    and not posted.is_removed
    and posted.moved_at is none
    and (posted.is_held_back
      or posted.slots() == 0
      or slots_taken(entries, posted.category, now) <= 3)
}

pub fn save(edit state: State, account: Account, id: Str, admission: Admission, now: Moment)
    fails nothing {
  claim board.saves_only(state, old state, account, admission.ledger)
  claim every each: Text {
    (was, is_now) = ((old state).submissions.row(each), state.submissions.row(each))
    was == is_now
      or (was is none and is_now?.owner == account.seller())
      or (is_now is none and was?.owner == account.seller())
  }

  // The one that's added is the new ad, and the others were forgotten, along with their appeals.
  claim state.submissions.row(Text(id)) == Private(account.seller(), admission.submission)
  claim replaces_records(admission.forgotten, id, state, old state, account)

  if state.submissions.has(id) { panic("a new id is unused") }
  for old_id in admission.forgotten {
    invariant drops_appeals_on(admission.forgotten, state, old state, account)

    if state.submissions.get(old_id)?.owner != account.seller() {
      panic("an entry's submission is its seller's")
    }

    state.submissions.remove(old_id)
    for each in state.appeals.all_with_key(it => it.ad, old_id).keys() {
      invariant drops_appeals_on(admission.forgotten, state, old state, account)

      if state.appeals.get(each)?.owner != account.seller() {
        panic("only its seller appeals an ad")
      }

      state.appeals.remove(each)
    }
  }

  state.submissions.insert(id, Private(account.seller(), admission.submission))
  board.save(edit state, account, admission.ledger, now)
}

// The seller has one more submission, and has lost just the forgotten ones and appeals on them.
pub spec fn replaces_records(
  forgotten: [Text],
  id: Str,
  after: State,
  before: State,
  account: Account,
) -> Bool {
  before.submissions.row(Text(id)) is none
    and after.submissions.row(Text(id))?.owner == account.seller()
    and drops_appeals_on(forgotten, after, before, account)
    and every each: Text {
      (was, now) = (before.submissions.row(each), after.submissions.row(each))
      if forgotten.has(each) {
        was?.owner == account.seller() and now is none
      } else {
        each == id or now == was
      }
    }
}

// The only appeals that have changed were the seller's on these ads, and are gone.
spec fn drops_appeals_on(ads: [Text], after: State, before: State, account: Account) -> Bool {
  every id: Text {
    after.appeals.row(id) == before.appeals.row(id)
      or (after.appeals.row(id) is none
        and account.stored_appeal(before, id) is some(gone)
        and ads.has(gone.ad.id))
  }
}

// Returns the id of each entry that the ad is to be compared with, and none for the others. That's
// its twin, or else the shortlisted ones whose slot or week is running.
fn to_compare(ledger: Ledger, ad: Ad, short: Shortlist, now: Moment) -> List<Text?> {
  claim result.size == ledger.entries.size and every at, entry in ledger.entries {
    if result[at] is some(id) {
      id == entry.id
    } else {
      ledger.twin(ad.fingerprint(), now) is not none
        or not short.has(entry)
        or every item in entry.items { not item.thing.is_running(now) }
    }
  }

  twin = ledger.twin(ad.fingerprint(), now)?.id
  ledger.entries.map(entry => {
    is_wanted = if twin is some(id) { entry.id == id } else { short.has(entry) }
    if is_wanted
        and (entry.items.any(item => item.thing.is_running(now)) or ledger.has_lapsed(entry, now)) {
      some(entry.id)
    } else {
      none
    }
  })
}

// Judges the ad, and adds it to the ledger.
fn admit(
  edit ledger: Ledger,
  wordings: [Wording?],
  spared: [Thing],
  id: Str,
  ad: Ad,
  now: Moment,
) -> Submission {
  // A listed item stays up if the titles tell the submission from each of its versions.
  claim if goes_by_wording(old ledger, ad.fingerprint(), parts.of(ad), now)
      and result.first_verdict is not :bundle {
    every listed in (old ledger).entries {
      is_another_item = every at, version in (old ledger).entries {
        if version.overlaps(listed) and ad_at(wordings, at) is some(known) {
          is_single(version) and matching.are_told_apart(ad, known)
        }
      }

      is_fresh = every item in listed.items { item.thing.first_item.ad != id }
      if is_another_item and is_fresh and (old ledger).status(listed, now) is :listed {
        ledger.status(listed, now) is :listed
      }
    }
  }

  // A rewording of an ad that's off the list is never new, whatever the titles.
  claim if goes_by_wording(old ledger, ad.fingerprint(), parts.of(ad), now) {
    every at, gone in (old ledger).entries {
      if is_off_list(gone, old ledger, now)
          and ad_at(wordings, at) is some(known)
          and matching.is_alike(ad, known) {
        result.first_verdict is not :new
      }
    }
  }

  claim ledger.rulings == (old ledger).rulings and every category: Category {
    slots_taken(ledger.entries, category, now)
      <= max(3, slots_taken((old ledger).entries, category, now))
  }

  claim ledger.entries.last()?.verdict() == result.first_verdict
  claim result.ad == ad and is_posted(ledger.entries, (old ledger).entries, id, now)

  (priced, judgment) = judge(ledger, wordings, spared, ad, now)
  Judgment { repeats, .. } = judgment
  arrival = Arrival {
    id,
    category: ad.category,
    fingerprint: ad.fingerprint(),
    at: now,
    repeats,
    spared,
  }

  unended = judge_unended(ledger, wordings, spared, judgment, ad, now)
  unended_items = unended.map(would => ledger.items_if_unended(arrival, would.repeats))
  entry = ledger.submit(arrival)
  first_verdict = entry.verdict()
  spec is_by_wording = goes_by_wording(old ledger, arrival.fingerprint, priced, now)
  prove if is_by_wording and first_verdict is not :bundle {
    is_as_proposed(entry.items, arrival, old ledger, may_be_allotted: true)
  }

  proof if is_by_wording
      and first_verdict is not :bundle
      and joins_two_things(arrival.repeats, old ledger, now) {
    shares_a_bundles_thing(entry, arrival, old ledger)
  }

  proof if is_by_wording and first_verdict is :new { new_has_no_match(entry, arrival, old ledger) }

  prove every item in entry.items {
    if is_by_wording
        and first_verdict is not :bundle
        and item.thing.first_item.ad != id
        and (old ledger).is_on_list(item.thing, now) {
      any at, version in (old ledger).entries {
        version.offers(item.thing)
          and ad_at(wordings, at) is some(known)
          and not (is_single(version) and matching.are_told_apart(ad, known))
      }
    }
  }

  // Moderators see why an ad waits out another's week, so that they can rule on that pair.
  var findings = copy judgment.findings
  if unended is some(would) and unended_items is some(items) and ledger.keep_weeks(entry, items) {
    for found in would.findings {
      if found.is_match { findings.push_unique(found) }
    }
  }

  Submission(ad, priced, first_verdict, findings)
}

// Judges the ad as if the ones that have lapsed were still running, as they all were a week ago. Of
// the others, it takes just the closest. Returns none if it has no lapsed ad to be compared with.
fn judge_unended(
  ledger: Ledger,
  wordings: [Wording?],
  spared: [Thing],
  judgment: Judgment,
  ad: Ad,
  now: Moment,
) -> Judgment? {
  lapsed = List.filled_by(
    wordings.size,
    at => wordings[at] is not none and ledger.has_lapsed(ledger.entries[at], now),
  )
  if not lapsed.has(true) { return none }

  closest = judgment.closest_ads()
  recalled = List.filled_by(wordings.size, at => {
    if lapsed[at] or closest.has(ledger.entries[at].id) { wordings[at] } else { none }
  })

  judge(ledger, recalled, spared, ad, now - waiting_period).1
}

// If a thing or a lapsed ad's week has ended since, a moderator has ruled, or other things are now
// spared, the closest ads may be out of the running, and any other could win.
fn Shortlist.as_of(self, ledger: Ledger, spared: [Thing], now: Moment) -> Shortlist {
  has_any_ended = ledger.entries.any(entry => {
    entry.items.any(item => item.thing.is_running(@made_at) and not item.thing.is_running(now))
      or (@closest.has(entry.id)
        and ledger.has_lapsed(entry, @made_at)
        and not ledger.has_lapsed(entry, now))
  })

  spares_the_same = spared.all(it => @spared.has(it)) and @spared.all(it => spared.has(it))
  if has_any_ended or ledger.rulings.size != @seen_rulings or not spares_the_same {
    everything
  } else {
    self
  }
}

fn Shortlist.has(self, entry: Entry) -> Bool { entry.turn > @seen_turns or @closest.has(entry.id) }

// The submission is no copy, has no rulings, and isn't a bundle by its prices.
spec fn goes_by_wording(
  ledger: Ledger,
  fingerprint: Fingerprint,
  priced: [Part],
  now: Moment,
) -> Bool {
  ledger.has_no_precedent(fingerprint, now)
    and priced.is_empty()
    and ledger.entries.all_distinct(entry => entry.id)
}

spec fn ad_at(wordings: [Wording?], at: Int) -> Ad? { (try (try wordings.get(at))).ad }

spec fn is_single(entry: Entry) -> Bool {
  every a in entry.items {
    every b in entry.items { a.is_folded or b.is_folded or a.thing == b.thing }
  }
}

// The ad is still running, but nothing that it offers is on the list.
spec fn is_off_list(entry: Entry, ledger: Ledger, now: Moment) -> Bool {
  entry.is_running(now)
    and every item in entry.items { item.is_folded or not ledger.is_on_list(item.thing, now) }
}

fn judge(
  ledger: Ledger,
  wordings: [Wording?],
  spared: [Thing],
  ad: Ad,
  now: Moment,
) -> (List<Part>, Judgment) {
  claim ledger.twin(ad.fingerprint(), now) is not none or result.0 == parts.of(ad)
  claim if goes_by_wording(ledger, ad.fingerprint(), result.0, now)
      and not joins_two_things(result.1.repeats, ledger, now) {
    every repeat in result.1.repeats {
      if repeat is some(item) {
        ledger.running_thing(item, now) is some(thing) and any at, entry in ledger.entries {
          entry.id == item.ad
            and entry.offers(thing)
            and ad_at(wordings, at) is some(known)
            and not (ledger.is_on_list(thing, now)
              and is_single(entry)
              and matching.are_told_apart(ad, known))
        }
      }
    }
  }

  claim if goes_by_wording(ledger, ad.fingerprint(), result.0, now) {
    every repeat in result.1.repeats {
      if repeat is some(item) {
        any at, entry in ledger.entries { entry.id == item.ad and ad_at(wordings, at) is not none }
      }
    }
  }

  claim if goes_by_wording(ledger, ad.fingerprint(), result.0, now)
      and any at, gone in ledger.entries {
        is_off_list(gone, ledger, now)
          and ad_at(wordings, at) is some(known)
          and matching.is_alike(ad, known)
      } {
    every repeat in result.1.repeats {
      repeat is some(item) and ledger.running_thing(item, now) is not none
    }
  }

  // A copy has its twin's items, however it's punctuated, and is compared only for the findings.
  fingerprint = ad.fingerprint()
  priced = if ledger.twin(fingerprint, now) is none { parts.of(ad) } else { [] }
  earlier = earlier_ads(ledger, wordings, fingerprint, now)
  judgment = matching.judge(ad, priced, earlier, ledger.items_for(spared, fingerprint, now))
  spec is_by_wording = goes_by_wording(ledger, fingerprint, priced, now)
  prove every known in earlier {
    if is_by_wording { is_truthful(known, ledger, wordings, now) }
  } by {
    is_described(known, ledger, wordings, now)
  }

  prove if is_by_wording {
    every at, gone in ledger.entries {
      if ad_at(wordings, at) is not none and is_off_list(gone, ledger, now) {
        any known in earlier {
          ad_at(wordings, at) == known.ad and not known.is_listed and matching.is_repeatable(known)
        }
      }
    }
  }

  (priced, judgment)
}

// Returns what matching needs to know of each ad that has something to repeat.
fn earlier_ads(
  ledger: Ledger,
  wordings: [Wording?],
  fingerprint: Fingerprint,
  now: Moment,
) -> List<Earlier> {
  claim if ledger.has_no_precedent(fingerprint, now) {
    every known in result {
      any at, entry in ledger.entries {
        describes(known, entry, ledger, now) and ad_at(wordings, at) == known.ad
      }
    }
  }

  claim if ledger.has_no_precedent(fingerprint, now) {
    every at, entry in ledger.entries {
      if ad_at(wordings, at) is not none and entry.is_running(now) {
        any known in result {
          describes(known, entry, ledger, now) and ad_at(wordings, at) == known.ad
        }
      }
    }
  }

  ruled_out = ledger.ruled_out(fingerprint)
  listed = if ledger.twin(fingerprint, now) is none { ledger.listed_things(now) } else { [] }
  spec has_no_precedent = ledger.has_no_precedent(fingerprint, now)
  prove if has_no_precedent {
    every thing: Thing { not ruled_out.has(thing) }
  }

  all_origins = ledger.origins()
  var earlier = List<Earlier>()
  for at, entry in ledger.entries {
    invariant if has_no_precedent {
      every i, each in ledger.entries[..at] {
        if ad_at(wordings, i) is not none and each.is_running(now) {
          any known in earlier {
            describes(known, each, ledger, now) and ad_at(wordings, i) == known.ad
          }
        }
      }
    }

    known = wordings[at] else continue
    things = repeatable(entry, ruled_out, now)
    if things.all(thing => thing is none) { continue }
    is_listed = listed.any(thing => entry.offers(thing))
    origins = List.filled_by(
      things.size,
      index => all_origins.get(ItemId { ad: entry.id, index }).map(it => copy it),
    )
    earlier.push(Earlier {
      id: entry.id,
      ad: known.ad,
      parts: known.parts,
      things,
      is_listed,
      origins,
    })
  }

  earlier
}
