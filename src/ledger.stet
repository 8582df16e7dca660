// One seller's allowance. It keeps no counters: slots are worked out from the ads, so there's
// nothing that could drift from them.
import server/store
import ./ad { Category }

pub const free_slots = 3   // in each category
pub const term = 24h * 30  // how long a slot lasts

// What the ledger knows of one submission.
pub data Entry {
  id: Text,
  category: Category,
  posted_at: Moment,
  is_over_limit: Bool = false,  // Such an ad is kept for moderators, but counts for nothing.
}

pub type Ledger { pub readonly entries: List<Entry> = [] }  // oldest first
pub Ledger is store.Row

pub fn Ledger.new() -> Ledger { Ledger {} }

pub fn Entry.slots_held(self, category: Category, now: Moment) -> Int {
  if not @is_over_limit and @category == category and now < @posted_at + term { 1 } else { 0 }
}

pub fn Ledger.slots_used(self, category: Category, now: Moment) -> Int {
  @entries.sum(entry => entry.slots_held(category, now))
}

// Returns when each slot that's in use ends, soonest first.
pub fn Ledger.slot_ends(self, category: Category, now: Moment) -> List<Moment> {
  @entries
    .flat_map(entry => List.filled(entry.slots_held(category, now), entry.posted_at + term))
    .sorted()
}

pub fn Ledger.submit(edit self, id: Str, category: Category, now: Moment) -> Entry {
  is_over_limit = @slots_used(category, now) + 1 > free_slots
  entry = Entry { id, category, posted_at: now, is_over_limit }
  @entries.push(entry)
  entry
}
