// What a count leaves an ad's versions paying, and the lemmas that show it.
part of ledger

// Returns the things whose running slots are in the versions that `bounds` has.
spec fn paid_by(entries: [Entry], bounds: Map<Size, Bounds>, now: Moment) -> [Thing] {
  claim every thing: Thing {
    result.has(thing) == any at, entry in entries {
      bounds.has(at) and is_chargeable(entry, now) and holds_slot_for(entry, thing)
    }
  }

  last = entries.last() else return []
  own = if bounds.has(entries.size - 1) { slotted_by(last, now) } else { [] }
  paid_by(entries[..entries.size - 1], bounds, now) + own
}

// Returns the things in an ad that began with one of the versions, and haven't ended.
spec fn own_among(
  entry: Entry,
  entries: [Entry],
  bounds: Map<Size, Bounds>,
  now: Moment,
) -> [Thing] {
  things_in(entry.items).filter(thing => {
    now < thing.since + term
      and any at, version in entries { bounds.has(at) and version.id == thing.first_item.ad }
  })
}

// Each version that's under 30 days old has as many things as its bounds allow.
spec fn are_within(entries: [Entry], bounds: Map<Size, Bounds>, now: Moment) -> Bool {
  every at, version in entries {
    if bounds.get(at) is some(due) and now < version.posted_at + term {
      due.least <= things_in(version.items).size <= due.most
    }
  }
}

// Between them, the versions take at least as many slots as any one has things of their own. Unless
// one was ruled `different` from some ad, they take no more than that for the one with the most.
spec fn pay_once(
  entries: [Entry],
  bounds: Map<Size, Bounds>,
  rulings: [Ruling],
  now: Moment,
) -> Bool {
  paid = paid_by(entries, bounds, now).size
  every at, version in entries {
    if bounds.has(at) { own_among(version, entries, bounds, now).size <= paid }
  }
    and (paid == 0 or any at, version in entries {
      bounds.has(at)
        and now < version.posted_at + term
        and (was_parted(version.fingerprint, rulings)
          or own_among(version, entries, bounds, now).size == paid)
    })
}

// The wording has a standing ruling of `different`, which may stop it from sharing a slot.
spec fn was_parted(fingerprint: Fingerprint, rulings: [Ruling]) -> Bool {
  any ruling in rulings {
    not ruling.is_overturned
      and ruling.decision is :different(other)
      and (ruling.ad.fingerprint == fingerprint or other.fingerprint == fingerprint)
  }
}

spec fn are_all_foreign(earlier: [Entry], entry: Entry) -> Bool {
  every other in earlier {
    every item in other.items { is_foreign(item.thing, entry) }
  }
}

// The ad takes no slot, or else it offers each running thing that these items have one for.
spec fn shares_slots_of(entry: Entry, items: [Item]) -> Bool {
  every own in entry.items { not own.takes_slot() } or every item in items {
    if item.takes_slot()
        and item.thing.is_running(entry.posted_at)
        and item.thing.first_item.ad != entry.id {
      is_offered(item.thing, entry.items)
    }
  }
}

spec fn shares_every_slot(entry: Entry, earlier: [Entry], versions: [Size]) -> Bool {
  every at in versions {
    if earlier.get(at) is some(version) and not version.is_held_back {
      shares_slots_of(entry, version.items)
    }
  }
}

// Each version before `end` is within its bounds, and shares the slots of those before it.
spec fn are_fitted(
  entries: [Entry],
  end: Int,
  bounds: Map<Size, Bounds>,
  rulings: [Ruling],
  now: Moment,
) -> Bool {
  every at, entry in entries {
    if at < end and bounds.get(at) is some(due) and now < entry.posted_at + term {
      due.least <= things_in(entry.items).size <= due.most
        and (was_parted(entry.fingerprint, rulings) or every from, version in entries {
          if from < at and bounds.has(from) and not version.is_held_back {
            shares_slots_of(entry, version.items)
          }
        })
    }
  }
}

proof fn fits_one_more(
  entries: [Entry],
  at: Size,
  entry: Entry,
  versions: [Size],
  bounds: Map<Size, Bounds>,
  rulings: [Ruling],
) {
  require at < entries.size, is_refit(entry, entries[at], entries[..at])
  require every each in 0..at {
    if bounds.has(each) { versions.has(each) }
  }

  require if has_separate_things(entries[at])
      and are_all_foreign(entries[..at], entries[at])
      and bounds.get(at) is some(due) {
    due.least <= things_in(entry.items).size <= due.most
  }

  require if owns_its_things(entries[at]) and not was_parted(entry.fingerprint, rulings) {
    shares_every_slot(entry, entries[..at], versions)
  }

  claim every now: Moment {
    if is_sound_up_to(entries, at + 1, now) and are_fitted(entries, at, bounds, rulings, now) {
      are_fitted(entries.with_item_at(at, entry), at + 1, bounds, rulings, now)
    }
  } by {
    if now < entry.posted_at + term { is_separate_so_far(entries, at, now) }
  }
}

proof fn is_separate_so_far(entries: [Entry], at: Size, now: Moment) {
  require at < entries.size,
    is_sound_up_to(entries, at + 1, now),
    now < entries[at].posted_at + term

  claim has_separate_things(entries[at]) and are_all_foreign(entries[..at], entries[at])

  own_things_are_new(entries[..at + 1], at, now)
}

proof fn paid_once(entries: [Entry], bounds: Map<Size, Bounds>, now: Moment) {
  require is_in_order(entries, now)

  claim paid_by(entries, bounds, now).all_distinct(thing => thing)

  last = entries.last() else return
  paid_once(entries[..entries.size - 1], bounds, now)
  prove every thing in paid_by(entries[..entries.size - 1], bounds, now) {
    thing.first_item.ad != last.id
  }
}

proof fn pays_for_own(entries: [Entry], at: Size, bounds: Map<Size, Bounds>, now: Moment) {
  require is_sound(entries, now), at < entries.size, not entries[at].is_held_back

  own = own_among(entries[at], entries, bounds, now)
  claim own.size <= paid_by(entries, bounds, now).size

  prove every item in entries[at].items {
    if not item.is_folded and own.has(item.thing) { paid_by(entries, bounds, now).has(item.thing) }
  } by {
    if item.source is not :own { has_a_holder(entries, at, item, now) }
  }

  pigeonhole(own, thing => thing, paid_by(entries, bounds, now))
}

// The last version that takes a slot offers all that the others have one for.
proof fn pays_for_no_more(entries: [Entry], last: Size, bounds: Map<Size, Bounds>, now: Moment) {
  require is_in_order(entries, now), last < entries.size
  require any item in entries[last].items { item.takes_slot() }
  require every at, version in entries {
    if bounds.has(at) and is_chargeable(version, now) {
      if at < last {
        shares_slots_of(entries[last], version.items)
      } else {
        at == last or every item in version.items { not item.takes_slot() }
      }
    }
  }

  paid = paid_by(entries, bounds, now)
  claim paid.size <= own_among(entries[last], entries, bounds, now).size

  paid_once(entries, bounds, now)
  prove every thing in paid { is_offered(thing, entries[last].items) }
  prove every thing in paid { own_among(entries[last], entries, bounds, now).has(thing) }
  pigeonhole(paid, thing => thing, own_among(entries[last], entries, bounds, now))
}

proof fn fitted_versions_pay_once(
  entries: [Entry],
  bounds: Map<Size, Bounds>,
  rulings: [Ruling],
  now: Moment,
) {
  require is_sound(entries, now), are_fitted(entries, entries.size, bounds, rulings, now)
  require every at, version in entries {
    if bounds.has(at) { not version.is_held_back }
  }

  claim are_within(entries, bounds, now) and pay_once(entries, bounds, rulings, now)

  prove every at, version in entries {
    if bounds.has(at) {
      own_among(version, entries, bounds, now).size <= paid_by(entries, bounds, now).size
    }
  } by {
    pays_for_own(entries, at, bounds, now)
  }

  first = paid_by(entries, bounds, now).first() else return
  prove paid_by(entries, bounds, now).has(first)
  last = last_payer(entries, bounds, now)
  if not was_parted(entries[last].fingerprint, rulings) {
    pays_for_no_more(entries, last, bounds, now)
  }
}

// Returns the position of the last version that takes a running slot, or -1.
spec fn last_payer(entries: [Entry], bounds: Map<Size, Bounds>, now: Moment) -> Int {
  claim -1 <= result < entries.size
  claim every at, entry in entries {
    if at >= result { (at == result) == (bounds.has(at) and is_paying(entry, now)) }
  }

  last = entries.last() else return -1
  if bounds.has(entries.size - 1) and is_paying(last, now) { return entries.size - 1 }
  last_payer(entries[..entries.size - 1], bounds, now)
}

spec fn is_paying(entry: Entry, now: Moment) -> Bool {
  is_chargeable(entry, now) and any item in entry.items { item.takes_slot() }
}

spec fn slots_in_all(entries: [Entry], now: Moment) -> Int {
  entries.sum(entry => slots_charged(entry, now))
}

proof fn adds_up_categories(entries: [Entry], now: Moment) {
  claim Category.all.sum(category => slots_taken(entries, category, now))
    == slots_in_all(entries, now)

  last = entries.last() else return
  adds_up_categories(entries[..entries.size - 1], now)
  adds_up_items(last.items)
}

proof fn adds_up_items(items: [Item]) {
  claim Category.all.sum(category => {
    items.count(
      item => item.source is :own and not item.is_folded and item.thing.category == category
    )
  }) == items.count(item => item.takes_slot())

  if items.size > 0 { adds_up_items(items[..items.size - 1]) }
}

// If no other ad's slots change, the seller's use changes by as much as the versions' does.
proof fn only_versions_differ(a: [Entry], b: [Entry], bounds: Map<Size, Bounds>, now: Moment) {
  require has_same_ads(b, a)
  require every at, entry in a { bounds.has(at) or b[at].slots() == entry.slots() }
  decreases a.size

  claim slots_in_all(a, now) - slots_in_all(b, now)
    == paid_by(a, bounds, now).size - paid_by(b, bounds, now).size

  if a.size > 0 {
    only_versions_differ(a[..a.size - 1], b[..b.size - 1], bounds, now)
  }
}

proof fn same_links_are_fitted(
  a: [Entry],
  b: [Entry],
  bounds: Map<Size, Bounds>,
  rulings: [Ruling],
  now: Moment,
) {
  require has_same_links(b, a), are_fitted(a, a.size, bounds, rulings, now)

  claim are_fitted(b, b.size, bounds, rulings, now)
}
