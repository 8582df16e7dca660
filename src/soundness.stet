// What's true of every ledger that the methods can make. A new ledger is sound, and each method
// keeps it so, as long as no id is used twice and the clock isn't set back.
part of ledger

// `now` is no earlier than anything that has happened to the ledger.
spec fn is_sound(entries: [Entry], now: Moment) -> Bool {
  is_in_order(entries, now) and every at in 0..entries.size {
    names_earlier_ads(entries, at, now) and agrees_with_sources(entries, at)
  }
}

spec fn is_in_order(entries: [Entry], now: Moment) -> Bool {
  every j, later in entries {
    later.posted_at <= now and owns_its_things(later) and every i in 0..j {
      entries[i].id != later.id and entries[i].posted_at <= later.posted_at
    }
  }
}

// What an ad repeats or copies is earlier, and wasn't held back. If that ad has been
// forgotten, then the thing has ended.
spec fn names_earlier_ads(entries: [Entry], at: Int, now: Moment) -> Bool {
  entry = entries.get(at) else return false
  every from, source in entries {
    if entry.copy_of == source.id { from < at and not source.is_held_back }
  }
    and every item in entry.items {
      item.thing.since <= entry.posted_at
        and if item.source is :repeat(earlier) {
          (now >= item.thing.since + term or any source in entries { source.id == earlier.ad })
            and every from, source in entries {
              if source.id == earlier.ad {
                from < at and not source.is_held_back and earlier.index < source.items.size
              }
            }
        }
    }
}

spec fn agrees_with_sources(entries: [Entry], at: Int) -> Bool {
  entry = entries.get(at) else return false
  every item in entry.items {
    every source in entries {
      if item.source is :repeat(earlier) and source.id == earlier.ad {
        is_offered(item.thing, source.items)
      }
    }
  }
}

spec fn is_unused(id: Str, entries: [Entry]) -> Bool {
  every entry in entries {
    entry.id != id
      and not (entry.copy_of is some(original) and original == id)
      and every item in entry.items { not (item.source is :repeat(earlier) and earlier.ad == id) }
  }
}

pub proof fn stays_sound(entries: [Entry], now: Moment, later: Moment) {
  claim if is_sound(entries, now) and now <= later { is_sound(entries, later) }
}

// True of each ruling that `pair_ruling` or `count_ruling` makes, unless it pairs an ad with
// itself.
spec fn names_later_ad_first(ruling: Ruling, entries: [Entry]) -> Bool {
  match ruling.decision {
    :items(_) => true
    :different(other) | :same(_, other, _) => every j, later in entries {
      every i, earlier in entries {
        if later.id == ruling.ad.id and earlier.id == other.id { i < j }
      }
    }
  }
}

// The count of slots in use is the number of running things that the seller's ads offer in that
// category. So nothing is charged twice, nothing runs for free, and no slot is held for nothing.
pub proof fn each_thing_has_one_slot(ledger: Ledger, category: Category, now: Moment) {
  require is_sound(ledger.entries, now)

  offered =
    things_in(ledger.entries.filter(entry => not entry.is_held_back).flat_map(entry => entry.items))
  claim ledger.slots_used(category, now)
    == offered.count(thing => thing.category == category and now < thing.since + 24h * 30)

  counts_running_things(ledger.entries, category, now)
}
