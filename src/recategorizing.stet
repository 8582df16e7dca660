// A seller's correction of an ad's category. It moves the things that the ad offers, in every ad
// that has them. Slots, lists and later edits all follow from those.
part of ledger

const time_to_correct = 24h

pub fn Ledger.recategorize(edit self, at: Size, category: Category, now: Moment) {
  require at < @entries.size

  ad = @entries[at]
  if @status(ad, now) is not :listed { fail Refusal.not_listed }
  if now >= ad.began_at() + time_to_correct { fail Refusal.too_late }
  if ad.listed_under() == category { return }

  after = Ledger { ..self, entries: @entries.map(entry => recategorized(entry, ad, category)) }
  if after.slots_used(category, now) > free_slots { fail Refusal.over_limit }
  self = after
}

// Returns an entry as it is once `ad` has gone to `category`.
fn recategorized(was: Entry, ad: Entry, category: Category) -> Entry {
  goes_whole = not was.is_held_back and ad.offers_all_of(was)

  // Its folded items go too, since a higher count would bring them back.
  items = was.items.map(item => {
    goes = ad.offers(item.thing) or (goes_whole and item.source is :own)
    if goes { Item { ..item, thing: Thing { ..item.thing, category } } } else { item }
  })

  if goes_whole {
    Entry { ..was, items, category, kept_under: none, is_split: false }
  } else {
    Entry { ..was, items, is_split: was.is_split or was.overlaps(ad) }
  }
}

// Whether this ad's items may be posted together again, though their slots are in several
// categories. A seller who could bring that about would get more than three items on one list.
fn Ledger.excuses_mixing(self, entry: Entry, now: Moment) -> Bool {
  entry.is_running(now) and (not entry.is_split or @status(entry, now) is :listed)
}
