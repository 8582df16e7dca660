// An ad's week may outlast its slot. If the ad is posted again by then, it's a new thing with a new
// slot, but it waits out that week.
part of ledger

// `thing` would have repeated the `earlier` item, which was last on top at `top_at`.
pub data Week { thing: Thing, earlier: ItemId, top_at: Moment }

// A thing's category may have been corrected since, so it's known by its first item.
fn Week.is_of(self, thing: Thing) -> Bool { @thing.first_item == thing.first_item }

fn Week.is_in(self, entry: Entry) -> Bool {
  entry.items.any(item => not item.is_folded and @is_of(item.thing))
}

// Returns when a thing's first week began.
fn first_on_top(thing: Thing, weeks: [Week]) -> Moment {
  claim result == week_start(thing, weeks)

  weeks.first_where(week => week.is_of(thing))?.top_at else thing.since
}

spec fn week_start(thing: Thing, weeks: [Week]) -> Moment {
  if weeks.first_where(week => week.thing.first_item == thing.first_item) is some(week) {
    week.top_at
  } else {
    thing.since
  }
}

// Whether an ad has ended while its week is still running.
pub fn Ledger.has_lapsed(self, entry: Entry, now: Moment) -> Bool {
  not entry.is_held_back
    and not entry.is_running(now)
    and entry.items.any(item => item.thing.is_running(now - waiting_period))
    and now < @next_move_at(entry)
}

// Returns the items that a submission would have if no ad had lapsed, given what it would repeat.
pub fn Ledger.items_if_unended(self, arrival: Arrival, repeats: [ItemId?]) -> Items {
  @entry_for(Arrival { ..arrival, at: arrival.at - waiting_period, repeats }).items
}

// Has the new items of an ad keep the weeks of those that they would have repeated, and returns
// whether any did. `unended` is what `items_if_unended` gave just before the ad was submitted.
pub fn Ledger.keep_weeks(edit self, entry: Entry, unended: [Item]) -> Bool {
  claim identical(self, Ledger { ..old self, weeks: @weeks })

  // Nothing else's week changes.
  claim every thing: Thing {
    week_start(thing, @weeks) == week_start(thing, old @weeks) or any item in entry.items {
      item.takes_slot() and item.thing.first_item == thing.first_item
    }
  }

  kept = List
    .filled_by(entry.items.size, index => @week_kept(entry, index, unended))
    .filter_map(week => week)
  @weeks.extend(kept)
  not kept.is_empty()
}

fn Ledger.week_kept(self, entry: Entry, index: Size, unended: [Item]) -> Week? {
  require index < entry.items.size

  claim if result is some(week) {
    entry.items[index].takes_slot()
      and week.thing == entry.items[index].thing
      and entry.posted_at < week.top_at + 24h * 7
  }

  // An item that would have repeated one whose week is running gets just that week.
  claim if entry.items[index].takes_slot()
      and unended.size == entry.items.size
      and unended[index] is Item { source: :repeat(_), thing, is_folded: false }
      and not @accounts_for(entry, thing) {
    top_at = @last_on_top(thing)
    result?.top_at == if entry.posted_at < top_at + 24h * 7 { some(top_at) } else { none }
  }

  Item { thing, .. } = entry.items[index]
  if not entry.items[index].takes_slot() { return none }

  // If the ad would have been read as other items, this one could be any of them.
  is_in_place = unended.size == entry.items.size and not @accounts_for(entry, unended[index].thing)
  alike = if is_in_place { unended[index..index + 1] } else { unended }
  weeks = alike.filter_map(item => {
    :repeat(earlier) = item.source else return none
    if item.is_folded or @accounts_for(entry, item.thing) { return none }
    Week { thing, earlier, top_at: @last_on_top(item.thing) }
  })

  latest = try weeks.max_by(week => week.top_at)
  if entry.posted_at < latest.top_at + waiting_period { latest } else { none }
}

// Whether an ad offers a thing, or the one that it was posted again as.
fn Ledger.accounts_for(self, entry: Entry, thing: Thing) -> Bool {
  entry.offers(thing) or @weeks.any(week => week.is_in(entry) and @thing_of(week.earlier) == thing)
}

// Returns the weeks that are left once two ads have been ruled `different`.
fn Ledger.weeks_apart(self, ad: Named, other: Named) -> List<Week> {
  (a, b) = (@entries[@position(ad.id)], @entries[@position(other.id)])
  @weeks.filter(week => {
    earlier = @thing_of(week.earlier) else return true
    not (week.is_in(a) and b.offers(earlier)) and not (week.is_in(b) and a.offers(earlier))
  })
}
