// A seller's correction of an ad's category. It moves the things that the ad offers, in every ad
// that has them. Slots, lists and later edits all follow from those.
part of ledger

const time_to_correct = 24h

pub fn Ledger.recategorize(edit self, at: Size, category: Category, now: Moment) {
  require at < @entries.size

  spec was = (old @entries)[at]
  claim if fails { identical(self, old self) }
  claim if (old self).status(was, now) is not :listed {
    fails Refusal.not_listed
  } else if any item in was.items { not item.is_folded and now >= item.thing.since + 24h } {
    fails Refusal.too_late
  } else if was.listed_under() == category {
    succeeds and identical(self, old self)
  } else {
    fails Refusal.over_limit
      or (succeeds
        and every item in @entries[at].items { item.is_folded or item.thing.category == category })
  }

  claim if succeeds { @entries[at].listed_under() == category }
  claim if is_sound(old @entries, now) { is_sound(@entries, now) }

  // Nobody corrects their way over the limit, or to a free slot, and nobody is refused room that
  // they have.
  claim every each: Category {
    slots_taken(@entries, each, now) <= max(3, slots_taken(old @entries, each, now))
  }

  claim if fails Refusal.over_limit and is_sound(old @entries, now) {
    arriving = things_in(was.items).count(thing => thing.category != category)
    slots_taken(old @entries, category, now) + arriving > 3
  }

  claim slots_in_all(@entries, now) == slots_in_all(old @entries, now)

  // No ad's times change, and none is put on a list or taken off without being on another.
  claim @entries.size == (old @entries).size
  claim if is_sound(old @entries, now) {
    every index, before in old @entries {
      entry = @entries[index]
      entry.id == before.id
        and entry.posted_at == before.posted_at
        and @status(entry, now) == (old self).status(before, now)
        and if before.thing_count() > 0 {
          entry.ends_at() == before.ends_at()
            and @top_at(entry) == (old self).top_at(before)
            and @next_move_at(entry) == (old self).next_move_at(before)
        }
    }
  }

  ad = @entries[at]
  if @status(ad, now) is not :listed { fail Refusal.not_listed }
  if now >= ad.began_at() + time_to_correct { fail Refusal.too_late }
  if ad.listed_under() == category { return }

  last = @entries.filter_map(entry => entry.correction?.number).max() else 0
  correction = Correction { category, at: now, number: last + 1 }
  after = Ledger { ..self, entries: @entries.map(entry => recategorized(entry, ad, correction)) }
  proof if is_sound(@entries, now) { needs_room_for(@entries, after.entries, ad, category, now) }
  if after.slots_used(category, now) > free_slots { fail Refusal.over_limit }
  proof moving_adds_no_slot(@entries, after.entries, ad, category, now)
  proof if is_sound(@entries, now) {
    moving_is_sound(@entries, after.entries, ad, category, now)
    moving_keeps_times(self, after, ad, category, now)
  }

  self = after
}

// Returns an entry as it is once `ad` has been corrected.
fn recategorized(was: Entry, ad: Entry, correction: Correction) -> Entry {
  claim is_moved(result, was, ad, correction.category)

  category = correction.category
  goes_whole = not was.is_held_back and ad.offers_all_of(was)

  // Its folded items go too, since a higher count would bring them back.
  items = was.items.map(item => {
    goes = ad.offers(item.thing) or (goes_whole and item.source is :own)
    if goes { Item { ..item, thing: Thing { ..item.thing, category } } } else { item }
  })

  if goes_whole {
    Entry {
      ..was,
      items,
      category,
      kept_under: none,
      is_split: false,
      correction: if was.id == ad.id { correction } else { was.correction },
      sent_to: was.sent_to else was.category,
    }
  } else {
    Entry { ..was, items, is_split: was.is_split or was.overlaps(ad) }
  }
}

// Whether this ad's items may be posted together again, though their slots are in several
// categories. A seller who could bring that about would get more than three items on one list.
fn Ledger.excuses_mixing(self, entry: Entry, now: Moment) -> Bool {
  entry.is_running(now) and (not entry.is_split or @status(entry, now) is :listed)
}
