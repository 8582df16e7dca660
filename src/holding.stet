// What it means for a ruling to hold, in the terms that the claims use. These read the rulings
// without the helpers in precedents.stet, so that a slip in one of those can't change both.
part of ledger

// Whether a ruling of `different` stands on these two wordings, in either order.
spec fn are_ruled_different(a: Fingerprint, b: Fingerprint, rulings: [Ruling]) -> Bool {
  any ruling in rulings {
    not ruling.is_overturned
      and ruling.decision is :different(other)
      and ((ruling.ad.fingerprint == a and other.fingerprint == b)
        or (ruling.ad.fingerprint == b and other.fingerprint == a))
  }
}

spec fn is_ruled_out(thing: Thing, fingerprint: Fingerprint, ledger: Ledger) -> Bool {
  any other in ledger.entries {
    not other.is_held_back
      and other.offers(thing)
      and are_ruled_different(fingerprint, other.fingerprint, ledger.rulings)
  }
}

// The ad repeats nothing that's offered by one that it was ruled `different` from.
spec fn keeps_apart(entry: Entry, ledger: Ledger) -> Bool {
  every item in entry.items {
    item.source is :own or not is_ruled_out(item.thing, entry.fingerprint, ledger)
  }
}

spec fn count_in(ruling: Ruling, fingerprint: Fingerprint) -> Int? {
  if ruling.is_overturned or ruling.ad.fingerprint != fingerprint { return none }
  if ruling.decision is :items(count) { count } else { none }
}

spec fn is_counted(fingerprint: Fingerprint, rulings: [Ruling]) -> Bool {
  any ruling in rulings { count_in(ruling, fingerprint) is not none }
}

// The ad offers as many things as the latest count of it says.
spec fn has_ruled_count(entry: Entry, rulings: [Ruling]) -> Bool {
  every at, ruling in rulings {
    is_latest = every later in at + 1..rulings.size {
      count_in(rulings[later], entry.fingerprint) is none
    }

    if is_latest and count_in(ruling, entry.fingerprint) is some(count) {
      things_in(entry.items).size == count
    }
  }
}

// A ruling of `same`, as one of its two ads sees it.
spec data Tie { item: Int, partner: Fingerprint, partner_item: Int }

spec fn tie_in(ruling: Ruling, fingerprint: Fingerprint) -> Tie? {
  :same(item, other, other_item) = ruling.decision else return none
  if ruling.is_overturned { return none }
  if ruling.ad.fingerprint == fingerprint {
    return Tie { item, partner: other.fingerprint, partner_item: other_item }
  }

  if other.fingerprint != fingerprint { return none }
  Tie { item: other_item, partner: ruling.ad.fingerprint, partner_item: item }
}

// Returns the item that the ruling at `at` is about, and the running thing that it has to be. The
// ruling gives way to a later one on that item, and to a ruling of `different`.
spec fn owed_thing(
  ledger: Ledger,
  at: Int,
  fingerprint: Fingerprint,
  now: Moment,
) -> (Int, Thing)? {
  tie = try tie_in(try ledger.rulings.get(at), fingerprint)
  if any later in at + 1..ledger.rulings.size {
    tie_in(ledger.rulings[later], fingerprint)?.item == tie.item
  } {
    return none
  }

  // An item may outlast its bundle.
  partner = try (ledger.twin(tie.partner, now)
    else ledger.entries.last_where(it => it.fingerprint == tie.partner and not it.is_held_back))
  thing = try thing_in(partner.items, tie.partner_item)
  is_owed = thing.is_running(now) and not is_ruled_out(thing, fingerprint, ledger)
  if is_owed { (tie.item, thing) } else { none }
}

spec fn follows_ties(entry: Entry, tied: [Thing], ledger: Ledger, done: Int) -> Bool {
  every at in 0..done {
    if owed_thing(ledger, at, entry.fingerprint, entry.posted_at) is some((index, thing)) {
      tied.has(thing)
        and entry.items.get(index) is some(item)
        and item.source is not :own
        and not item.is_folded
        and item.thing == thing
    }
  }
}

// The ad offers what its rulings of `same` call for, unless they're more than its ruled count.
spec fn keeps_together(entry: Entry, ledger: Ledger) -> Bool {
  ties = ledger.rulings.count(ruling => tie_in(ruling, entry.fingerprint) is not none)
  if any ruling in ledger.rulings {
    count_in(ruling, entry.fingerprint) is some(count) and count < ties
  } {
    return true
  }

  every at in 0..ledger.rulings.size {
    if owed_thing(ledger, at, entry.fingerprint, entry.posted_at) is some((item, thing)) {
      thing_in(entry.items, item) == thing
    }
  }
}

// The ruling is kept, and overturns none but those on the same ad or pair.
spec fn is_recorded(ruling: Ruling, before: [Ruling], after: [Ruling]) -> Bool {
  after.size == before.size + 1 and after.last() == ruling and every at, was in before {
    after[at] == Ruling { ..was, is_overturned: was.is_overturned or answers_again(ruling, was) }
  }
}

// The running ads agree with the new ruling, and with every other that they agreed with before.
spec fn keeps_rulings(before: Ledger, after: Ledger, now: Moment) -> Bool {
  every at, ruling in after.rulings {
    is_due = at == before.rulings.size or agrees_with(ruling, before, now)
    if is_due and not ruling.is_overturned { agrees_with(ruling, after, now) }
  }
}

spec fn agrees_with(ruling: Ruling, ledger: Ledger, now: Moment) -> Bool {
  entry = ledger.twin(ruling.ad.fingerprint, now) else return true
  match ruling.decision {
    :items(count) => things_in(entry.items).size == count
    :different(other) => {
      partner = ledger.twin(other.fingerprint, now) else return true
      every item in entry.items { item.is_folded or not is_offered(item.thing, partner.items) }
    }
    :same(item, other, other_item) => {
      partner = ledger.twin(other.fingerprint, now) else return true
      is_one_item(entry, item, partner, other_item, ledger)
    }
  }
}

// The two items offer the same thing. Or else they would but for a count, and the first has been
// given another of the second ad's things.
spec fn is_one_item(
  entry: Entry,
  index: Int,
  other: Entry,
  other_index: Int,
  ledger: Ledger,
) -> Bool {
  thing_in(entry.items, index) == thing_in(other.items, other_index)
    or (entry.items.get(index) is some(item)
      and other.items.get(other_index) is some(theirs)
      and not item.is_folded
      and is_offered(item.thing, other.items)
      and origin_of(item, ledger.origins()) == origin_of(theirs, ledger.origins()))
}

// Whether two rulings count the same ad, or are about the same pair. Two of `same` have to be about
// the same items too.
spec fn answers_again(later: Ruling, earlier: Ruling) -> Bool {
  is_in_order = later.ad.fingerprint == earlier.ad.fingerprint
  match (later.decision, earlier.decision) {
    (:items(_), :items(_)) => is_in_order
    (:items(_), _) | (_, :items(_)) => false
    (:same(a, other, b), :same(x, earlier_other, y)) => is_same_pair(
      later.ad, other, earlier.ad, earlier_other,
    ) and (a, b) == if is_in_order { (x, y) } else { (y, x) }
    (
      :same(_, other, _) | :different(other),
      :same(_, earlier_other, _) | :different(earlier_other),
    ) => is_same_pair(later.ad, other, earlier.ad, earlier_other)
  }
}

pub spec fn is_same_pair(a: Named, b: Named, x: Named, y: Named) -> Bool {
  (a.fingerprint == x.fingerprint and b.fingerprint == y.fingerprint)
    or (a.fingerprint == y.fingerprint and b.fingerprint == x.fingerprint)
}
