// One seller's allowance. It keeps no counters: slots are worked out from the ads, so there's
// nothing that could drift from them.
import json { Json }
import server/store
import ./ad { Category }

pub const free_slots = 3            // in each category
pub const term = 24h * 30           // how long a slot lasts
pub const waiting_period = 24h * 7  // between two moves to the top

// What the ledger knows of one submission.
pub data Entry {
  id: Text,
  category: Category,
  posted_at: Moment,
  is_over_limit: Bool = false,  // Such an ad is kept for moderators, but counts for nothing.
  is_removed: Bool = false,
  moved_at: Moment? = none,  // The last time that the seller moved this ad to the top.
}

pub type Status = listed | removed | ended | over_limit
pub Status is Json

pub type Refusal = not_listed | too_soon

pub type Ledger { pub readonly entries: List<Entry> = [] }  // oldest first
pub Ledger is store.Row

pub fn Ledger.new() -> Ledger { Ledger {} }

pub fn Ledger.find(self, id: Str) -> Size? { @entries.find_where(entry => entry.id == id) }

pub fn Entry.ends_at(self) -> Moment { @posted_at + term }

pub fn Entry.slots_held(self, category: Category, now: Moment) -> Int {
  if not @is_over_limit and @category == category and now < @posted_at + term { 1 } else { 0 }
}

pub fn Ledger.slots_used(self, category: Category, now: Moment) -> Int {
  @entries.sum(entry => entry.slots_held(category, now))
}

// Returns when each slot that's in use ends, soonest first.
pub fn Ledger.slot_ends(self, category: Category, now: Moment) -> List<Moment> {
  @entries
    .flat_map(entry => List.filled(entry.slots_held(category, now), entry.posted_at + term))
    .sorted()
}

pub fn Ledger.submit(edit self, id: Str, category: Category, now: Moment) -> Entry {
  is_over_limit = @slots_used(category, now) + 1 > free_slots
  entry = Entry { id, category, posted_at: now, is_over_limit }
  @entries.push(entry)
  entry
}

pub fn Ledger.status(self, entry: Entry, now: Moment) -> Status {
  if entry.is_over_limit { return :over_limit }
  if entry.is_removed { return :removed }
  if now >= entry.ends_at() { :ended } else { :listed }
}

// The list is sorted by this, latest first.
pub fn Ledger.top_at(self, entry: Entry) -> Moment { entry.moved_at else entry.posted_at }

pub fn Ledger.next_move_at(self, entry: Entry) -> Moment { @top_at(entry) + waiting_period }

pub fn Ledger.move_to_top(edit self, at: Size, now: Moment) {
  require at < @entries.size

  if @status(@entries[at], now) is not :listed { fail Refusal.not_listed }
  if now < @next_move_at(@entries[at]) { fail Refusal.too_soon }
  @entries[at].moved_at = now
}

// Takes an ad off the list. Its slot stays in use.
pub fn Ledger.remove(edit self, at: Size, now: Moment) {
  require at < @entries.size

  if @status(@entries[at], now) is not :listed { fail Refusal.not_listed }
  @entries[at].is_removed = true
}
