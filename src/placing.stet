// Which category each slot is in after a ruling. A correction belongs to the ad that it was made
// on, so when a ruling changes what that ad offers, the correction goes with the ad.
part of ledger

// Returns the latest correction of an ad that offers a thing.
fn Ledger.last_correction(self, thing: Thing, before: Moment) -> Correction? {
  corrections = @entries.filter_map(entry => {
    correction = try entry.correction
    if correction.at < before and entry.offers(thing) { correction } else { none }
  })

  try corrections.max_by(correction => correction.number)
}

// The same, of those that were made in the thing's first 24 hours.
fn Ledger.correction_of(self, thing: Thing) -> Correction? {
  @last_correction(thing, thing.since + time_to_correct)
}

// Returns the category that an ad counts as having been sent to. That's `Entry.category`, unless a
// ruling has parted it from the ad whose correction put it there.
pub fn Ledger.category_of(self, at: Size) -> Category {
  require at < @entries.size

  entry = @entries[at]
  sent_to = entry.sent_to else return entry.category
  judged = entry.items.first_items(entry.judged_size)
  corrections = @entries[at..].filter_map(later => {
    correction = try later.correction
    is_of_all = judged.all(item => item.is_folded or later.offers(item.thing))
    if is_of_all and correction.at < entry.posted_at + time_to_correct { correction } else { none }
  })

  corrections.max_by(correction => correction.number)?.category else sent_to
}

// Returns the slots that a ruling has left in the wrong category, each with the right one. The
// ledger is as that ruling has made it from the one `before`.
fn Ledger.misplaced(self, before: Ledger, ruling: Ruling) -> Map<ItemId, Category> {
  claim if ruling.decision is not :items(_) and are_as_sent(@entries) { result.is_empty() }

  var moves = Map<ItemId, Category>()
  if ruling.decision is :same(index, _, _)
      and @entries[@position(ruling.ad.id)].thing_at(index) is some(thing)
      and not @undoes_correction(thing, ruling.at) {
    return moves
  }

  for at, entry in @entries {
    if entry.is_held_back { continue }
    for index, item in entry.items {
      if not item.takes_slot() { continue }
      category = @place_for(at, index, moves, before, ruling.decision)
      if category != item.thing.category { moves[item.thing.first_item] = category }
    }
  }

  moves
}

// Whether joining an ad to this thing has taken it off the list that it was corrected to, in time
// for the thing. A bundle's other items may keep it there.
fn Ledger.undoes_correction(self, thing: Thing, now: Moment) -> Bool {
  latest = @last_correction(thing, now + term) else return false
  latest.at < thing.since + time_to_correct
    and @entries.any(
      entry => entry.correction == latest and entry.listed_under() != latest.category
    )
}

// No ad has been corrected, or has a slot that a count has added or moved.
spec fn are_as_sent(entries: [Entry]) -> Bool {
  every entry in entries {
    entry.correction is none
      and entry.sent_to is none
      and pays_where_sent(entry)
      and every index, item in entry.items { item.source is not :own or index < entry.judged_size }
  }
}

// Returns the category for the slot of an ad's item, given the `moves` of the earlier ones.
fn Ledger.place_for(
  self,
  at: Size,
  index: Size,
  moves: Map<ItemId, Category>,
  before: Ledger,
  decision: Decision,
) -> Category {
  (entry, was) = (@entries[at], before.entries[at])
  thing = entry.items[index].thing
  is_charged = was.items.get(index)?.takes_slot() != true
  correction = @correction_of(thing)

  // A slot is placed afresh if the ruling has just charged it, or has changed its correction.
  needs_placing = is_charged or correction != before.correction_of(thing)

  // A count leaves an ad on its list.
  if needs_placing and decision is :items(_) {
    latest = @entries.find_last_where(each => not each.is_held_back and each.offers(thing)) else at
    return before.entries[latest].listed_under()
  }

  if correction is some(standing) {
    return if needs_placing { standing.category } else { thing.category }
  }

  if index < entry.judged_size {
    return if needs_placing { @category_of(at) } else { thing.category }
  }

  // An item that a count added goes with its ad, though `same` moves only the item that it names.
  lead = entry.thing_at(0) else panic("an ad has an item")
  list = moves.get(lead.first_item) else lead.category
  has_moved = list != was.thing_at(0)?.category and decision is not :same(_, _, _)
  if needs_placing or has_moved { list } else { thing.category }
}

// Moves slots to other categories. The ads that repeat them still have to follow their sources.
fn Ledger.move_slots(edit self, moves: Map<ItemId, Category>) {
  claim has_same_slots(@entries, old @entries) and has_same_ads(@entries, old @entries)
  claim every now: Moment {
    if is_traceable(old @entries, now) { is_traceable(@entries, now) }
  }

  @entries = @entries.map(entry => Entry {
    ..entry,
    items: entry.items.map(item => {
      category = moves.get(item.thing.first_item) else item.thing.category
      Item { ..item, thing: Thing { ..item.thing, category } }
    }),
  })
}
