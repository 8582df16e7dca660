// Lemmas about moving an ad's things to another category.
part of ledger

spec fn moved(thing: Thing, ad: Entry, category: Category) -> Thing {
  if is_offered(thing, ad.items) { Thing { ..thing, category } } else { thing }
}

spec fn is_moved(entry: Entry, was: Entry, ad: Entry, category: Category) -> Bool {
  goes_whole = not was.is_held_back and offers_all(ad, was)
  identical(entry, Entry {
    ..was,
    items: entry.items,
    category: if goes_whole { category } else { was.category },
    kept_under: entry.kept_under,
    correction: entry.correction,
    sent_to: entry.sent_to,
    is_split: not goes_whole and (was.is_split or was.overlaps(ad)),
  })
    and entry.items.size == was.items.size
    and every index, item in was.items {
      is_spare = goes_whole and item.is_folded and item.source is :own
      thing = if is_spare {
        Thing { ..item.thing, category }
      } else {
        moved(item.thing, ad, category)
      }

      entry.items[index] == Item { ..item, thing }
    }
}

spec fn are_moved(after: [Entry], before: [Entry], ad: Entry, category: Category) -> Bool {
  after.size == before.size and every at, was in before { is_moved(after[at], was, ad, category) }
}

proof fn moving_adds_no_slot(
  before: [Entry],
  after: [Entry],
  ad: Entry,
  category: Category,
  now: Moment,
) {
  require are_moved(after, before, ad, category)

  claim slots_in_all(after, now) == slots_in_all(before, now)
  claim every other: Category {
    other == category or slots_taken(after, other, now) <= slots_taken(before, other, now)
  }
}

// The category gains no more slots than the ad has things elsewhere.
proof fn needs_room_for(
  before: [Entry],
  after: [Entry],
  ad: Entry,
  category: Category,
  now: Moment,
) {
  require is_in_order(before, now), are_moved(after, before, ad, category)

  arriving = things_in(ad.items).filter(thing => thing.category != category)
  claim slots_taken(after, category, now) <= slots_taken(before, category, now) + arriving.size

  gains_what_arrives(before, after, ad, category, now)
  slotted_once(before, now)
  pigeonhole(
    all_slotted(before, now).filter(thing => arrives(thing, ad, category)),
    thing => thing,
    arriving,
  )
}

spec fn arrives(thing: Thing, ad: Entry, category: Category) -> Bool {
  is_offered(thing, ad.items) and thing.category != category
}

proof fn gains_what_arrives(
  before: [Entry],
  after: [Entry],
  ad: Entry,
  category: Category,
  now: Moment,
) {
  require are_moved(after, before, ad, category)
  decreases before.size

  claim slots_taken(after, category, now) - slots_taken(before, category, now)
    == all_slotted(before, now).count(thing => arrives(thing, ad, category))

  last = before.size - 1
  if last < 0 { return }
  gains_what_arrives(before[..last], after[..last], ad, category, now)
  items_gain_what_arrives(before[last].items, after[last].items, ad, category)
}

proof fn items_gain_what_arrives(before: [Item], after: [Item], ad: Entry, category: Category) {
  require after.size == before.size,
    every at, item in before {
      after[at].takes_slot() == item.takes_slot()
        and (not item.takes_slot() or after[at].thing == moved(item.thing, ad, category))
    }

  decreases before.size

  claim after.count(item => item.takes_slot() and item.thing.category == category)
      - before.count(item => item.takes_slot() and item.thing.category == category)
    == slotted(before).count(thing => arrives(thing, ad, category))

  last = before.size - 1
  if last >= 0 {
    items_gain_what_arrives(before[..last], after[..last], ad, category)
  }
}

// A running thing is known by its first item, which holds its slot.
proof fn is_the_only_one(entries: [Entry], ad: Entry, now: Moment) {
  require is_sound(entries, now), entries.has(ad), ad.is_running(now)

  claim every offered in ad.items {
    every entry in entries {
      every item in entry.items {
        if not offered.is_folded
            and item.thing.first_item == offered.thing.first_item
            and item.thing.since == offered.thing.since {
          item.thing == offered.thing and not (item.is_folded and item.source is :own)
        }
      }
    }
  }

  prove every at, entry in entries {
    every item in entry.items {
      if item.source is not :own and item.thing.is_running(now) {
        any holder in entries { holds_slot_for(holder, item.thing) }
      }
    }
  } by {
    has_a_holder(entries, at, item, now)
  }
}

proof fn moving_is_sound(
  before: [Entry],
  after: [Entry],
  ad: Entry,
  category: Category,
  now: Moment,
) {
  require is_sound(before, now), before.has(ad), ad.is_running(now)
  require are_moved(after, before, ad, category)

  claim is_sound(after, now)
}

// Two ads share a thing afterward just if they did before.
proof fn moving_keeps_offers(
  before: [Entry],
  after: [Entry],
  ad: Entry,
  category: Category,
  now: Moment,
) {
  require is_sound(before, now), before.has(ad), ad.is_running(now)
  require are_moved(after, before, ad, category)

  claim every was in before {
    every item in was.items {
      every at, other in before {
        after[at].offers(moved(item.thing, ad, category)) == other.offers(item.thing)
      }
    }
  }

  is_the_only_one(before, ad, now)
}

proof fn moving_keeps_times(
  before: Ledger,
  after: Ledger,
  ad: Entry,
  category: Category,
  now: Moment,
) {
  require is_sound(before.entries, now), before.entries.has(ad), ad.is_running(now)
  require are_moved(after.entries, before.entries, ad, category), after.weeks == before.weeks

  claim every at, was in before.entries {
    after.status(after.entries[at], now) == before.status(was, now)
  }

  claim every at, was in before.entries {
    entry = after.entries[at]
    if was.thing_count() > 0 {
      entry.ends_at() == was.ends_at()
        and after.top_at(entry) == before.top_at(was)
        and after.next_move_at(entry) == before.next_move_at(was)
    }
  } by {
    has_same_times(before, after, was, after.entries[at])
  }

  moving_keeps_offers(before.entries, after.entries, ad, category, now)
}

proof fn has_same_times(before: Ledger, after: Ledger, was: Entry, entry: Entry) {
  require entry.items.size == was.items.size,
    every index, item in was.items {
      now = entry.items[index]
      now.is_folded == item.is_folded
        and now.thing.since == item.thing.since
        and (item.is_folded or after.last_on_top(now.thing) == before.last_on_top(item.thing))
    }

  claim if was.thing_count() > 0 { entry.ends_at() == was.ends_at() }
  claim if was.thing_count() > 0 { after.top_at(entry) == before.top_at(was) }
  claim if was.thing_count() > 0 { after.next_move_at(entry) == before.next_move_at(was) }

  prove every thing in was.things() {
    any other in entry.things() {
      other.since == thing.since and after.last_on_top(other) == before.last_on_top(thing)
    }
  }

  prove every thing in entry.things() {
    any other in was.things() {
      other.since == thing.since and after.last_on_top(thing) == before.last_on_top(other)
    }
  }
}
