// Lemmas that tie a ledger's slots and waiting periods to the things that its ads offer.
part of ledger

spec fn holds_slot_for(entry: Entry, thing: Thing) -> Bool {
  any item in entry.items {
    item.source is :own and not item.is_folded and item.thing == thing
  }
}

// Following the sources of a running thing leads to the ad that took its slot.
proof fn has_a_holder(entries: [Entry], at: Int, item: Item, now: Moment) {
  require is_sound(entries, now), 0 <= at < entries.size, entries[at].items.has(item)
  require item.source is not :own, now < item.thing.since + term
  decreases at

  claim any from in 0..at {
    not entries[from].is_held_back and holds_slot_for(entries[from], item.thing)
  }

  :repeat(earlier) = item.source else return
  from = entries.find_where(source => source.id == earlier.ad) else return
  offering = entries[from].items.first_where(
    each => not each.is_folded and each.thing == item.thing
  ) else return
  if offering.source is not :own { has_a_holder(entries, from, offering, now) }
}

spec fn slotted_by(entry: Entry, now: Moment) -> [Thing] {
  claim result.size == slots_charged(entry, now)
  claim every category: Category {
    result.count(thing => thing.category == category) == entry.slots_used(category, now)
  }

  claim every thing: Thing {
    result.has(thing) == (is_chargeable(entry, now) and holds_slot_for(entry, thing))
  }

  if is_chargeable(entry, now) { slotted(entry.items) } else { [] }
}

spec fn is_chargeable(entry: Entry, now: Moment) -> Bool {
  not entry.is_held_back and now < entry.posted_at + term
}

spec fn slots_charged(entry: Entry, now: Moment) -> Int {
  if is_chargeable(entry, now) { entry.slots() } else { 0 }
}

proof fn pays_in_one_category(entry: Entry) {
  claim if pays_where_sent(entry) {
    every category: Category {
      entry.slots_in(category) == if category == entry.category { entry.slots() } else { 0 }
    }
  }
}

spec fn slotted(items: [Item]) -> [Thing] {
  claim result.size == items.count(item => item.takes_slot())
  claim every category: Category {
    result.count(thing => thing.category == category)
      == items.count(item => item.takes_slot() and item.thing.category == category)
  }

  claim every item in items { not item.takes_slot() or result.has(item.thing) }
  claim every thing in result {
    any item in items { item.takes_slot() and item.thing == thing }
  }

  claim if every index, item in items {
    item.source is not :own or item.thing.first_item.index == index
  } {
    result.all_distinct(thing => thing)
  }

  last = items.last() else return []
  slotted(items[..items.size - 1]) + if last.takes_slot() { [last.thing] } else { [] }
}

spec fn all_slotted(entries: [Entry], now: Moment) -> [Thing] {
  claim every category: Category {
    result.count(thing => thing.category == category)
      == entries.sum(entry => entry.slots_used(category, now))
  }

  claim every thing: Thing {
    result.has(thing)
      == any entry in entries { is_chargeable(entry, now) and holds_slot_for(entry, thing) }
  }

  last = entries.last() else return []
  all_slotted(entries[..entries.size - 1], now) + slotted_by(last, now)
}

proof fn slotted_once(entries: [Entry], now: Moment) {
  require is_in_order(entries, now)

  claim all_slotted(entries, now).all_distinct(thing => thing)

  last = entries.last() else return
  slotted_once(entries[..entries.size - 1], now)
  prove every thing in all_slotted(entries[..entries.size - 1], now) {
    thing.first_item.ad != last.id
  }
}

proof fn slotted_is_offered(entries: [Entry], thing: Thing, now: Moment) {
  require is_in_order(entries, now), all_slotted(entries, now).has(thing)

  accepted = entries.filter(entry => not entry.is_held_back)
  claim is_offered(thing, accepted.flat_map(entry => entry.items))
  claim now < thing.since + term
}

proof fn counts_running_things(entries: [Entry], category: Category, now: Moment) {
  require is_sound(entries, now)

  items = entries.filter(entry => not entry.is_held_back).flat_map(entry => entry.items)
  running =
    things_in(items).filter(thing => thing.category == category and now < thing.since + term)
  claim entries.sum(entry => entry.slots_used(category, now)) == running.size

  paid = all_slotted(entries, now).filter(thing => thing.category == category)
  slotted_once(entries, now)
  prove every at, entry in entries {
    every item in entry.items {
      if not entry.is_held_back
          and not item.is_folded
          and item.thing.category == category
          and now < item.thing.since + term {
        paid.has(item.thing)
      }
    }
  } by {
    if item.source is not :own { has_a_holder(entries, at, item, now) }
  }

  prove every thing in running { paid.has(thing) }
  prove every thing in paid { running.has(thing) } by { slotted_is_offered(entries, thing, now) }

  pigeonhole(running, thing => thing, paid)
  pigeonhole(paid, thing => thing, running)
}

// What an ad took a slot for is offered by no earlier ad, and by none of its other items.
proof fn own_things_are_new(entries: [Entry], at: Size, now: Moment) {
  require is_sound(entries, now), at < entries.size, now < entries[at].posted_at + term

  claim has_separate_things(entries[at]) and are_all_foreign(entries[..at], entries[at])
  claim every item in entries[at].items {
    every from in 0..at { not (item.takes_slot() and entries[from].offers(item.thing)) }
  }

  prove every from in 0..=at {
    every item in entries[from].items {
      if item.source is not :own and item.thing.since == entries[at].posted_at {
        item.thing.first_item.ad != entries[at].id
      }
    }
  } by {
    has_a_holder(entries, from, item, now)
  }
}

proof fn has_same_wait(entry: Entry, original: Entry, entries: [Entry], weeks: [Week]) {
  require offer_the_same(entry, original), entry.moved_at is none

  claim every now: Moment {
    has_waited(entry, entries + [entry], weeks, now) == has_waited(original, entries, weeks, now)
  }
}

// If one ad's slots change, the total changes by as much.
proof fn one_ad_differs(a: [Entry], b: [Entry], at: Size, now: Moment) {
  require a.size == b.size, at < a.size
  require every i in 0..a.size {
    i == at or slots_charged(a[i], now) == slots_charged(b[i], now)
  }

  claim slots_in_all(a, now) - slots_in_all(b, now)
    == slots_charged(a[at], now) - slots_charged(b[at], now)
}

proof fn differs_in_one_category(
  a: [Entry],
  b: [Entry],
  at: Size,
  category: Category,
  now: Moment,
) {
  require has_same_ads(b, a), at < a.size, are_as_sent(a), are_as_sent(b)
  require every i in 0..a.size { i == at or a[i].slots() == b[i].slots() }

  claim a.sum(it => it.slots_used(category, now)) - b.sum(it => it.slots_used(category, now))
    == if category == a[at].category {
      slots_charged(a[at], now) - slots_charged(b[at], now)
    } else {
      0
    }

  prove every i in 0..a.size {
    a[i].slots_used(category, now) - b[i].slots_used(category, now)
      == if i == at and category == a[at].category {
        slots_charged(a[at], now) - slots_charged(b[at], now)
      } else {
        0
      }
  }
}
