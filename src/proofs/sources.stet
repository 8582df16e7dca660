// Lemmas that show that each change leaves a ledger sound.
part of ledger

// Sound, except that a ruling's fix may not have reached the later ads yet.
spec fn is_traceable(entries: [Entry], now: Moment) -> Bool {
  is_in_order(entries, now) and every at in 0..entries.size { names_earlier_ads(entries, at, now) }
}

spec fn has_same_links(a: [Entry], b: [Entry]) -> Bool {
  a.size == b.size and every at in 0..a.size {
    identical(a[at], Entry {
      ..b[at],
      turn: a[at].turn,
      is_removed: a[at].is_removed,
      moved_at: a[at].moved_at,
    })
  }
}

proof fn same_links_are_sound(before: [Entry], after: [Entry], now: Moment) {
  require has_same_links(after, before), is_sound(before, now)

  claim is_sound(after, now)
}

proof fn forgetting_is_sound(entries: [Entry], now: Moment) {
  require is_sound(entries, now)

  claim is_sound(entries.filter(entry => not is_old(entry, now)), now)

  // The old ads are the first ones.
  first = entries.find_where(entry => not is_old(entry, now)) else entries.size
  filter_none(entries[..first], entry => not is_old(entry, now))
  filter_all(entries[first..], entry => not is_old(entry, now))
  prove every at in first..entries.size {
    names_earlier_ads(entries[first..], at - first, now)
      and agrees_with_sources(entries[first..], at - first)
  } by {
    prove names_earlier_ads(entries, at, now) and agrees_with_sources(entries, at)
  }
}

// Each repeat was there before, or is the one that a ruling of `same` asks for.
spec fn is_fixed(entry: Entry, was: Entry, decision: Decision, entries: [Entry]) -> Bool {
  identical(entry, Entry { ..was, items: entry.items })
    and entry.items.size >= was.items.size
    and (not owns_its_things(was) or owns_its_things(entry))
    and every item in entry.items {
      if item.source is :repeat(earlier) {
        any before in was.items { before.source == item.source and before.thing == item.thing }
          or (decision is :same(_, other, _)
            and other.id == earlier.ad
            and is_backed([item], entries))
      }
    }
}

proof fn fixing_is_traceable(entries: [Entry], at: Size, entry: Entry, ruling: Ruling) {
  require at < entries.size, entries[at].id == ruling.ad.id
  require is_sound(entries, ruling.at), names_later_ad_first(ruling, entries)
  require is_fixed(entry, entries[at], ruling.decision, entries)

  claim is_traceable(entries.with_item_at(at, entry), ruling.at)
}

spec fn follows_sources(entry: Entry, was: Entry, entries: [Entry]) -> Bool {
  identical(entry, Entry { ..was, items: entry.items })
    and entry.items.size >= was.items.size
    and every index, item in entry.items {
      if index >= was.items.size {
        item.source is :repeat(earlier) and was.copy_of == earlier.ad and any source in entries {
          source.id == earlier.ad
            and earlier.index < source.items.size
            and is_offered(item.thing, source.items)
        }
      } else {
        item.source == was.items[index].source
          and if item.source is :repeat(earlier)
              and entries.first_where(each => each.id == earlier.ad) is some(source)
              and earlier.index < source.items.size {
                is_offered(item.thing, source.items)
              } else {
                item.thing == was.items[index].thing
              }
      }
    }
}

spec fn is_sound_up_to(entries: [Entry], end: Int, now: Moment) -> Bool {
  is_traceable(entries, now) and every at in 0..end { agrees_with_sources(entries, at) }
}

proof fn following_is_traceable(entries: [Entry], at: Size, entry: Entry) {
  require at < entries.size, follows_sources(entry, entries[at], entries)

  claim every now: Moment {
    if is_sound_up_to(entries, at, now) {
      is_sound_up_to(entries.with_item_at(at, entry), at + 1, now)
    }
  }
}

// Each repeat was there before, or names an earlier ad that offers its thing.
spec fn is_refit(entry: Entry, was: Entry, earlier: [Entry]) -> Bool {
  identical(entry, Entry { ..was, items: entry.items })
    and entry.items.size >= was.items.size
    and (not owns_its_things(was) or owns_its_things(entry))
    and every item in entry.items {
      item.source is :own
        or any before in was.items { before.source == item.source and before.thing == item.thing }
        or is_backed([item], earlier)
    }
}

proof fn fitting_is_sound(entries: [Entry], at: Size, entry: Entry) {
  require at < entries.size, is_refit(entry, entries[at], entries[..at])

  claim every now: Moment {
    if is_sound_up_to(entries, at + 1, now) {
      is_sound_up_to(entries.with_item_at(at, entry), at + 1, now)
    }
  }
}
