// Links what matching is told of the earlier ads to what the ledger has.
part of intake

// What matching is told of an ad is what the ledger says of it.
spec fn describes(known: Earlier, entry: Entry, ledger: Ledger, now: Moment) -> Bool {
  known.id == entry.id
    and known.things.size == entry.items.size
    and known.is_listed
      == any item in entry.items { not item.is_folded and ledger.is_on_list(item.thing, now) }
    and every index, open in known.things {
      thing_in(entry.items, index) is some(thing)
        and open
          == if thing.is_running(now) and not entry.is_held_back { some(thing) } else { none }
    }
}

// So a match with one of its items is a running thing, and the titles can protect that if it's
// listed.
spec fn is_truthful(known: Earlier, ledger: Ledger, wordings: [Wording?], now: Moment) -> Bool {
  every item: ItemId {
    if matching.has_item(known, item) {
      known.things[item.index] is some(thing)
        and ledger.running_thing(item, now) == thing
        and any at, entry in ledger.entries {
          entry.id == item.ad
            and entry.offers(thing)
            and ad_at(wordings, at) == known.ad
            and (not (ledger.is_on_list(thing, now) and is_single(entry))
              or (known.is_listed and matching.is_single(known)))
        }
    }
  }
}

proof fn is_described(known: Earlier, ledger: Ledger, wordings: [Wording?], now: Moment) {
  require ledger.entries.all_distinct(entry => entry.id)
  require any at, entry in ledger.entries {
    describes(known, entry, ledger, now) and ad_at(wordings, at) == known.ad
  }

  claim is_truthful(known, ledger, wordings, now)
}
