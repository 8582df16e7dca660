// Links what matching is told of the earlier ads to what the ledger has.
part of intake

spec fn joins_two_things(repeats: [ItemId?], ledger: Ledger, now: Moment) -> Bool {
  repeats is [some(a), some(b), ..]
    and ledger.running_thing(a, now) is some(first)
    and ledger.running_thing(b, now) is some(second)
    and first != second
}

// What matching is told of an ad is what the ledger says of it.
spec fn describes(known: Earlier, entry: Entry, ledger: Ledger, now: Moment) -> Bool {
  known.id == entry.id
    and known.things.size == entry.items.size
    and known.is_listed
      == any item in entry.items { not item.is_folded and ledger.is_on_list(item.thing, now) }
    and every index, open in known.things {
      thing_in(entry.items, index) is some(thing)
        and open
          == if thing.is_running(now) and not entry.is_held_back { some(thing) } else { none }
    }
}

// So a match with one of its items is a running thing, and the titles can protect that if it's
// listed.
spec fn is_truthful(known: Earlier, ledger: Ledger, wordings: [Wording?], now: Moment) -> Bool {
  every item: ItemId {
    if matching.has_item(known, item) {
      known.things[item.index] is some(thing)
        and ledger.running_thing(item, now) == thing
        and any at, entry in ledger.entries {
          entry.id == item.ad
            and entry.offers(thing)
            and ad_at(wordings, at) == known.ad
            and (not (ledger.is_on_list(thing, now) and is_single(entry))
              or (known.is_listed and matching.is_single(known)))
        }
    }
  }
}

proof fn is_described(known: Earlier, ledger: Ledger, wordings: [Wording?], now: Moment) {
  require ledger.entries.all_distinct(entry => entry.id)
  require any at, entry in ledger.entries {
    describes(known, entry, ledger, now) and ad_at(wordings, at) == known.ad
  }

  claim is_truthful(known, ledger, wordings, now)
}

// An ad takes a slot only for an item that was proposed as the repeat of no running one.
proof fn new_has_no_match(entry: Entry, arrival: Arrival, ledger: Ledger) {
  require is_as_proposed(entry.items, arrival, ledger, may_be_allotted: true), entry.slots() > 0

  claim any repeat in arrival.repeats {
    not (repeat is some(item) and ledger.running_thing(item, arrival.at) is not none)
  }
}

// If two things were proposed and the ad has just one, that came from a bundle that it repeats.
proof fn shares_a_bundles_thing(entry: Entry, arrival: Arrival, ledger: Ledger) {
  require is_as_proposed(entry.items, arrival, ledger, may_be_allotted: true), is_single(entry)
  require joins_two_things(arrival.repeats, ledger, arrival.at)

  claim any repeat in arrival.repeats {
    repeat is some(earlier)
      and ledger.entries.first_where(each => each.id == earlier.ad) is some(source)
      and not is_single(source)
      and every item in entry.items { source.offers(item.thing) }
  }
}
