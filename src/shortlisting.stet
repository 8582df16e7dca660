// Chooses which of the seller's ads a submission is compared with while other writers wait.
part of intake

// Comparing an ad with hundreds of long ones can take a second, and every other writer waits for a
// change. So that's done in a read first. The change then judges the ad against just the closest
// ones, and any that have arrived since.
pub data Shortlist {
  closest: List<Text> = [],
  seen_turns: Int,
  seen_rulings: Int = 0,
  made_at: Moment = Moment.epoch(),
  protected: List<Thing> = [],  // What `protected_from` gave when this was made.
}

// Turns count from 1, so this has every entry.
pub const everything = Shortlist { seen_turns: 0 }

const max_unseen = 30

fn Shortlist.has(self, entry: Entry) -> Bool { entry.turn > @seen_turns or @closest.has(entry.id) }

// If a thing or a lapsed ad's week has ended since, a moderator has ruled, or other things are now
// protected, the closest ads may be out of the running, and any other could win.
fn Shortlist.as_of(self, ledger: Ledger, protected: [Thing], now: Moment) -> Shortlist {
  has_any_ended = ledger.entries.any(entry => {
    entry.items.any(item => item.thing.is_running(@made_at) and not item.thing.is_running(now))
      or (@closest.has(entry.id)
        and ledger.has_lapsed(entry, @made_at)
        and not ledger.has_lapsed(entry, now))
  })

  protects_the_same =
    protected.all(it => @protected.has(it)) and @protected.all(it => protected.has(it))
  if has_any_ended or ledger.rulings.size != @seen_rulings or not protects_the_same {
    everything
  } else {
    self
  }
}

// A ruling gives the listed ads new turns, which would hide which ads have really arrived.
pub fn Shortlist.across_ruling(self, before: Ledger, after: Ledger) -> Shortlist {
  arrived = before.entries.filter(entry => entry.turn > @seen_turns).map(entry => entry.id)
  if arrived.size > max_unseen { return everything }
  Shortlist { ..self, closest: @closest + arrived, seen_turns: after.turns }
}

pub fn shortlist(state: State, account: Account, ad: Ad, now: Moment) -> Shortlist {
  shortlist_in(account.ledger(state), state, account, ad, now)
}

// The same for an ad that's sent in one change with a ruling, which would leave the ledger `ruled`.
// That change has to pass it through `across_ruling`.
pub fn shortlist_after(
  ruled: Ledger,
  state: State,
  account: Account,
  ad: Ad,
  now: Moment,
) -> Shortlist {
  Shortlist {
    ..shortlist_in(ruled, state, account, ad, now),
    seen_turns: account.ledger(state).turns,
  }
}

fn shortlist_in(ledger: Ledger, state: State, account: Account, ad: Ad, now: Moment) -> Shortlist {
  // The change will refuse this ad. Nothing has been ruled out, in case there's room again by then.
  if ledger.is_flooded(now) { return everything }
  wordings = account.wordings(state, to_compare(ledger, ad, everything, now))
  protected = protected_from(ad, ledger, state, account, now)
  (priced, judgment) = judge(ledger, wordings, protected, ad, now)
  unended = judge_unended(ledger, wordings, protected, judgment, ad, now)
  earlier = earlier_ads(ledger, wordings, ad.fingerprint(), now)
  closest = judgment.closest_ads()
    + (unended?.closest_ads() else [])
    + matching.contenders_by_price_names(ad, priced, earlier)
  Shortlist {
    closest,
    seen_turns: ledger.turns,
    seen_rulings: ledger.rulings.size,
    made_at: now,
    protected,
  }
}

// Returns the id of each entry that the ad is to be compared with, and none for the others. That's
// its twin, or else the shortlisted ones whose slot or week is running.
fn to_compare(ledger: Ledger, ad: Ad, short: Shortlist, now: Moment) -> List<Text?> {
  claim result.size == ledger.entries.size and every at, entry in ledger.entries {
    if result[at] is some(id) {
      id == entry.id
    } else {
      ledger.twin(ad.fingerprint(), now) is not none
        or not short.has(entry)
        or every item in entry.items { not item.thing.is_running(now) }
    }
  }

  twin = ledger.twin(ad.fingerprint(), now)?.id
  ledger.entries.map(entry => {
    is_wanted = if twin is some(id) { entry.id == id } else { short.has(entry) }
    if is_wanted
        and (entry.items.any(item => item.thing.is_running(now)) or ledger.has_lapsed(entry, now)) {
      some(entry.id)
    } else {
      none
    }
  })
}
