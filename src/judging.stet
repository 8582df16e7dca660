// Asks matching which earlier items a submission repeats, and gives that answer to the ledger.
part of intake

// Judges the ad, and adds it to the ledger.
fn admit(
  edit ledger: Ledger,
  wordings: [Wording?],
  protected: [Thing],
  id: Str,
  ad: Ad,
  now: Moment,
) -> Submission {
  // A listed item stays up if the titles tell the submission from each of its versions.
  claim if goes_by_wording(old ledger, ad.fingerprint(), parts.of(ad), now)
      and result.first_verdict is not :bundle {
    every listed in (old ledger).entries {
      is_another_item = every at, version in (old ledger).entries {
        if version.overlaps(listed) and ad_at(wordings, at) is some(known) {
          is_single(version) and matching.are_told_apart(ad, known)
        }
      }

      is_fresh = every item in listed.items { item.thing.first_item.ad != id }
      if is_another_item and is_fresh and (old ledger).status(listed, now) is :listed {
        ledger.status(listed, now) is :listed
      }
    }
  }

  // A rewording of an ad that's off the list is never new, whatever the titles.
  claim if goes_by_wording(old ledger, ad.fingerprint(), parts.of(ad), now) {
    every at, gone in (old ledger).entries {
      if is_off_list(gone, old ledger, now)
          and ad_at(wordings, at) is some(known)
          and matching.is_alike(ad, known) {
        result.first_verdict is not :new
      }
    }
  }

  claim ledger.rulings == (old ledger).rulings and every category: Category {
    slots_taken(ledger.entries, category, now)
      <= max(3, slots_taken((old ledger).entries, category, now))
  }

  claim ledger.entries.last()?.verdict() == result.first_verdict
  claim result.ad == ad and is_posted(ledger.entries, (old ledger).entries, id, now)

  (priced, judgment) = judge(ledger, wordings, protected, ad, now)
  Judgment { repeats, .. } = judgment
  arrival = Arrival {
    id,
    category: ad.category,
    fingerprint: ad.fingerprint(),
    at: now,
    repeats,
    protected,
  }

  unended = judge_unended(ledger, wordings, protected, judgment, ad, now)
  unended_items = unended.map(would => ledger.items_if_unended(arrival, would.repeats))
  entry = ledger.submit(arrival)
  first_verdict = entry.verdict()
  spec is_by_wording = goes_by_wording(old ledger, arrival.fingerprint, priced, now)
  prove if is_by_wording and first_verdict is not :bundle {
    is_as_proposed(entry.items, arrival, old ledger, may_be_allotted: true)
  }

  proof if is_by_wording
      and first_verdict is not :bundle
      and joins_two_things(arrival.repeats, old ledger, now) {
    shares_a_bundles_thing(entry, arrival, old ledger)
  }

  proof if is_by_wording and first_verdict is :new { new_has_no_match(entry, arrival, old ledger) }

  prove every item in entry.items {
    if is_by_wording
        and first_verdict is not :bundle
        and item.thing.first_item.ad != id
        and (old ledger).is_on_list(item.thing, now) {
      any at, version in (old ledger).entries {
        version.offers(item.thing)
          and ad_at(wordings, at) is some(known)
          and not (is_single(version) and matching.are_told_apart(ad, known))
      }
    }
  }

  // Moderators see why an ad waits out another's week, so that they can rule on that pair.
  var findings = copy judgment.findings
  if unended is some(would) and unended_items is some(items) and ledger.keep_weeks(entry, items) {
    for found in would.findings {
      if found.is_match { findings.push_unique(found) }
    }
  }

  Submission(ad, priced, first_verdict, findings)
}

fn judge(
  ledger: Ledger,
  wordings: [Wording?],
  protected: [Thing],
  ad: Ad,
  now: Moment,
) -> (List<Part>, Judgment) {
  claim ledger.twin(ad.fingerprint(), now) is not none or result.0 == parts.of(ad)
  claim if goes_by_wording(ledger, ad.fingerprint(), result.0, now)
      and not joins_two_things(result.1.repeats, ledger, now) {
    every repeat in result.1.repeats {
      if repeat is some(item) {
        ledger.running_thing(item, now) is some(thing) and any at, entry in ledger.entries {
          entry.id == item.ad
            and entry.offers(thing)
            and ad_at(wordings, at) is some(known)
            and not (ledger.is_on_list(thing, now)
              and is_single(entry)
              and matching.are_told_apart(ad, known))
        }
      }
    }
  }

  claim if goes_by_wording(ledger, ad.fingerprint(), result.0, now) {
    every repeat in result.1.repeats {
      if repeat is some(item) {
        any at, entry in ledger.entries { entry.id == item.ad and ad_at(wordings, at) is not none }
      }
    }
  }

  claim if goes_by_wording(ledger, ad.fingerprint(), result.0, now)
      and any at, gone in ledger.entries {
        is_off_list(gone, ledger, now)
          and ad_at(wordings, at) is some(known)
          and matching.is_alike(ad, known)
      } {
    every repeat in result.1.repeats {
      repeat is some(item) and ledger.running_thing(item, now) is not none
    }
  }

  // A copy has its twin's items, however it's punctuated, and is compared only for the findings.
  fingerprint = ad.fingerprint()
  priced = if ledger.twin(fingerprint, now) is none { parts.of(ad) } else { [] }
  earlier = earlier_ads(ledger, wordings, fingerprint, now)
  barred = ledger.items_leading_to(protected, fingerprint, now)
  judgment = matching.judge(ad, priced, earlier, barred)
  spec is_by_wording = goes_by_wording(ledger, fingerprint, priced, now)
  prove every known in earlier {
    if is_by_wording { is_truthful(known, ledger, wordings, now) }
  } by {
    is_described(known, ledger, wordings, now)
  }

  prove if is_by_wording {
    every at, gone in ledger.entries {
      if ad_at(wordings, at) is not none and is_off_list(gone, ledger, now) {
        any known in earlier {
          ad_at(wordings, at) == known.ad and not known.is_listed and matching.is_repeatable(known)
        }
      }
    }
  }

  (priced, judgment)
}

// Judges the ad as if the ones that have lapsed were still running, as they all were a week ago. Of
// the others, it takes just the closest. Returns none if it has no lapsed ad to be compared with.
fn judge_unended(
  ledger: Ledger,
  wordings: [Wording?],
  protected: [Thing],
  judgment: Judgment,
  ad: Ad,
  now: Moment,
) -> Judgment? {
  lapsed = List.filled_by(
    wordings.size,
    at => wordings[at] is not none and ledger.has_lapsed(ledger.entries[at], now),
  )
  if not lapsed.has(true) { return none }

  closest = judgment.closest_ads()
  recalled = List.filled_by(wordings.size, at => {
    if lapsed[at] or closest.has(ledger.entries[at].id) { wordings[at] } else { none }
  })

  judge(ledger, recalled, protected, ad, now - waiting_period).1
}

// Returns what matching needs to know of each ad that has something to repeat.
fn earlier_ads(
  ledger: Ledger,
  wordings: [Wording?],
  fingerprint: Fingerprint,
  now: Moment,
) -> List<Earlier> {
  claim if ledger.has_no_precedent(fingerprint, now) {
    every known in result {
      any at, entry in ledger.entries {
        describes(known, entry, ledger, now) and ad_at(wordings, at) == known.ad
      }
    }
  }

  claim if ledger.has_no_precedent(fingerprint, now) {
    every at, entry in ledger.entries {
      if ad_at(wordings, at) is not none and entry.is_running(now) {
        any known in result {
          describes(known, entry, ledger, now) and ad_at(wordings, at) == known.ad
        }
      }
    }
  }

  ruled_out = ledger.ruled_out(fingerprint)
  listed = if ledger.twin(fingerprint, now) is none { ledger.listed_things(now) } else { [] }
  spec has_no_precedent = ledger.has_no_precedent(fingerprint, now)
  prove if has_no_precedent {
    every thing: Thing { not ruled_out.has(thing) }
  }

  all_origins = ledger.origins()
  var earlier = List<Earlier>()
  for at, entry in ledger.entries {
    invariant if has_no_precedent {
      every i, each in ledger.entries[..at] {
        if ad_at(wordings, i) is not none and each.is_running(now) {
          any known in earlier {
            describes(known, each, ledger, now) and ad_at(wordings, i) == known.ad
          }
        }
      }
    }

    known = wordings[at] else continue
    things = repeatable(entry, ruled_out, now)
    if things.all(thing => thing is none) { continue }
    is_listed = listed.any(thing => entry.offers(thing))
    origins = List.filled_by(
      things.size,
      index => all_origins.get(ItemId { ad: entry.id, index }).map(it => copy it),
    )
    earlier.push(Earlier {
      id: entry.id,
      ad: known.ad,
      parts: known.parts,
      things,
      is_listed,
      origins,
    })
  }

  earlier
}

// A thing is protected from an ad if it's counted as one item, and the titles tell its listed ad
// from that one. The ad could come to offer it in two ways. So matching is barred from each earlier
// item that leads to it, and the ledger leaves it out when it shares slots.
//
// This goes by the list of a week ago, so as to have the ads whose weeks may still be running.
fn protected_from(
  ad: Ad,
  ledger: Ledger,
  state: State,
  account: Account,
  now: Moment,
) -> List<Thing> {
  counted = ledger.counted_as_one(now - waiting_period)
  things_told_from(ad, counted, account.wordings(state, counted.map(entry => some(entry.id))))
}

fn things_told_from(ad: Ad, entries: [Entry], wordings: [Wording?]) -> List<Thing> {
  var things = List<Thing>()
  for at, entry in entries {
    if wordings[at] is some(known) and matching.are_told_apart(ad, known.ad) {
      things.append(entry.things())
    }
  }

  things
}

// The submission is no copy, has no rulings, and isn't a bundle by its prices.
spec fn goes_by_wording(
  ledger: Ledger,
  fingerprint: Fingerprint,
  priced: [Part],
  now: Moment,
) -> Bool {
  ledger.has_no_precedent(fingerprint, now)
    and priced.is_empty()
    and ledger.entries.all_distinct(entry => entry.id)
}

spec fn ad_at(wordings: [Wording?], at: Int) -> Ad? { (try (try wordings.get(at))).ad }

spec fn is_single(entry: Entry) -> Bool {
  every a in entry.items {
    every b in entry.items { a.is_folded or b.is_folded or a.thing == b.thing }
  }
}

// The ad is still running, but nothing that it offers is on the list.
spec fn is_off_list(entry: Entry, ledger: Ledger, now: Moment) -> Bool {
  entry.is_running(now)
    and every item in entry.items { item.is_folded or not ledger.is_on_list(item.thing, now) }
}
