// A moderator's rulings. A ruling fixes the items of the ad that was misjudged. The ads that repeat
// it, its versions, its slots' categories, the weeks that it kept and the list are then brought
// into line. A "correction" is something else: a seller's change of category.
part of ledger

pub type ItemCount = Int where 1 <= it <= 12

// A ruling names an ad by its id, and knows it again by its fingerprint.
pub data Named { id: Text, fingerprint: Fingerprint }

pub type Decision =
  | different(other: Named)
  | same(item: Size, other: Named, other_item: Size)
  | items(count: ItemCount)

// If the decision is about a pair, `ad` is the later of the two.
pub data Ruling {
  ad: Named,
  decision: Decision,
  moderator: Text,
  at: Moment,
  is_overturned: Bool = false,
}

pub type Objection =
  | too_old
  | is_copy
  | other_over_limit
  | no_such_item
  | took_no_slot
  | contradicts_ruling
  | posted_again

// Returns the ad that a ruling on this one is about: itself, or the one that it's a copy of.
fn Ledger.original(self, at: Size) -> Size {
  require at < @entries.size

  @find(@entries[at].original_id()) else fail Objection.too_old
}

pub fn Ledger.named(self, at: Size) -> Named {
  require at < @entries.size

  Named { id: @entries[at].id, fingerprint: @entries[at].fingerprint }
}

// Makes a ruling that two ads offer different things, or with `items`, that those items of theirs
// are the same thing. The ads may be given in either order.
pub fn Ledger.pair_ruling(
  self,
  a: Size,
  b: Size,
  items: (Size, Size)?,
  moderator: Str,
  now: Moment,
) -> Ruling {
  require a < @entries.size, b < @entries.size

  // It's about the originals of the two ads, the later one first, and each item goes with its ad.
  claim if succeeds {
    @find(@entries[a].original_id()) is some(first)
      and @find(@entries[b].original_id()) is some(second)
      and is_named(result.ad, @entries[max(first, second)])
      and match result.decision {
        :different(other) => items is none and is_named(other, @entries[min(first, second)])
        :same(x, other, y) => items == some(if first > second { (x, y) } else { (y, x) })
          and is_named(other, @entries[min(first, second)])
        :items(_) => false
      }
  }

  // An ad that's paired with itself, or with its copy, is refused when the ruling is applied.
  claim if succeeds
      and @entries.all_distinct(entry => entry.id)
      and @entries[a].original_id() != @entries[b].original_id() {
    names_later_ad_first(result, @entries)
  }

  (first, second) = (@original(a), @original(b))
  other = @named(min(first, second))
  decision: Decision = match items {
    none => :different(other)
    some((x, y)) => if first > second { :same(x, other, y) } else { :same(y, other, x) }
  }

  Ruling { ad: @named(max(first, second)), decision, moderator, at: now }
}

pub fn Ledger.count_ruling(
  self,
  at: Size,
  count: ItemCount,
  moderator: Str,
  now: Moment,
) -> Ruling {
  require at < @entries.size

  claim if succeeds {
    @find(@entries[at].original_id()) is some(first)
      and is_named(result.ad, @entries[first])
      and result.decision == :items(count)
  }

  Ruling { ad: @named(@original(at)), decision: :items(count), moderator, at: now }
}

spec fn is_named(name: Named, entry: Entry) -> Bool {
  name.id == entry.id and name.fingerprint == entry.fingerprint
}

// Returns how many slots the seller gets back, which is negative if the ruling takes some.
// `is_priced` says whether the wording of the ad that it fixes was ever read as a bundle by its
// prices. `scores` has the score of each item that was a match.
pub fn Ledger.rule(
  edit self,
  ruling: Ruling,
  is_priced: Bool,
  scores: Map<ItemId, Int> = Map(),
) -> Int {
  spec was_sound = is_sound(old @entries, ruling.at) and names_later_ad_first(ruling, old @entries)
  claim if was_sound { is_sound(@entries, ruling.at) }
  claim has_same_ads(@entries, old @entries)
  claim if fails { identical(self, old self) }

  // No ruling parts an ad from its own copy.
  claim if pairs_copies(ruling, old self) { fails }

  // holding.stet defines these two.
  claim if succeeds { is_recorded(ruling, old @rulings, @rulings) }
  claim if succeeds { keeps_rulings(old self, self, ruling.at) }

  // The answer is just what the seller's use falls by. refunds.stet says how much that is.
  claim if succeeds {
    result == (old self).all_slots(ruling.at) - @all_slots(ruling.at)
  }

  claim if succeeds { is_fair_for_same(result, ruling, old self) }
  claim if succeeds {
    bounds = (old self).version_bounds(ruling)
    (old self).fix_for(ruling, scores) is some(fix)
      and refunds_in_one_category(result, fix, old self, self)
      and refunds_versions(result, ruling, bounds, old self, self)
      and if bounds.is_empty() {
        refunds_one_ad(result, fix, old self, self)
          and if was_sound { is_fair_for_one_ad(result, fix, is_priced, old self) }
      }
  }

  fix = @fix_for(ruling, scores) else fail Objection.contradicts_ruling
  (at, bounds) = (@position(fix.ad.id), @version_bounds(ruling))
  fixed = @fixed(at, fix, is_priced)
  proof if was_sound {
    own_things_are_new(@entries, at, ruling.at)
    fixing_is_traceable(@entries, at, fixed, fix)
  }

  var after = copy self
  after.entries[at] = fixed
  record(edit after.rulings, ruling)
  after.follow_fix(self, ruling, bounds)
  if after.objection_to(ruling, self) is some(objection) { fail objection }

  restored = @all_slots(ruling.at) - after.all_slots(ruling.at)
  proof refund_is_right(restored, fix, at, bounds, self, after)
  self = after
  restored
}

spec fn pairs_copies(ruling: Ruling, ledger: Ledger) -> Bool {
  ruling.decision is :different(other) | :same(_, other, _)
    and other.fingerprint == ruling.ad.fingerprint
    and ledger.find(ruling.ad.id) is some(ruled)
    and is_named(ruling.ad, ledger.entries[ruled])
}

// Returns the misjudged ad, which is at the position `at`, with the items that it should have had.
fn Ledger.fixed(self, at: Size, fix: Ruling, is_priced: Bool) -> Entry {
  require at < @entries.size

  spec was = @entries[at]
  claim if succeeds { is_fixed(result, was, fix.decision, @entries) }
  claim if succeeds { fix.at < was.posted_at + term }
  claim if succeeds and fix.decision is not :items(_) {
    result.items.size == was.items.size and (pays_where_sent(result) or not pays_where_sent(was))
  }

  claim if fix.decision is :different(other) | :same(_, other, _)
      and other.fingerprint == was.fingerprint {
    fails
  }

  claim if succeeds
      and fix.decision is :same(item, other, other_item)
      and @find(other.id) is some(earlier) {
    was_same = is_one_item(was, item, @entries[earlier], other_item, self)
    was.slots() - result.slots() == if was_same { 0 } else { 1 }
  }

  claim if succeeds and fix.decision is :items(count) and has_separate_things(was) {
    is_fair_recount(was.slots() - result.slots(), was, count)
  }

  claim if succeeds
      and fix.decision is :different(other)
      and @find(other.id) is some(earlier)
      and every item in was.items {
        not (item.takes_slot() and @entries[earlier].offers(item.thing))
      } {
    is_itemized = is_priced or is_counted(fix.ad.fingerprint, @rulings)
    result.slots() - was.slots()
      == cost_of_parting(was.items, @entries[earlier], was.slots(), is_itemized)
  }

  var entry = copy @entries[at]
  if fix.at >= entry.posted_at + term { fail Objection.too_old }
  match fix.decision {
    :items(count) => entry.recount(count)
    :different(other) => {
      is_itemized = is_priced or @ruled_count(fix.ad.fingerprint) is not none
      entry.separate_from(@counterpart(entry, other), is_itemized)
    }
    :same(item, other, other_item) => {
      earlier = @counterpart(entry, other)
      thing = earlier.thing_at(other_item) else fail Objection.no_such_item
      if item >= entry.items.size { fail Objection.no_such_item }
      if @is_same_item(entry, item, earlier, other_item) { return entry }
      if not thing.is_running(entry.posted_at) { fail Objection.too_old }
      if not entry.items[item].takes_slot() { fail Objection.took_no_slot }
      entry.repeat(item, ItemId { ad: other.id, index: other_item }, thing)
    }
  }

  entry
}

fn Ledger.counterpart(self, entry: Entry, other: Named) -> Entry {
  if other.fingerprint == entry.fingerprint { fail Objection.is_copy }
  earlier = @entries[@position(other.id)]
  if earlier.is_held_back { fail Objection.other_over_limit }
  earlier
}

fn record(edit rulings: List<Ruling>, ruling: Ruling) {
  claim is_recorded(ruling, old rulings, rulings)

  for edit earlier in rulings {
    if ruling.overturns(earlier) { earlier.is_overturned = true }
  }

  rulings.push(ruling)
}

// Returns why a ruling can't stand, now that it has made this ledger from the one `before`.
fn Ledger.objection_to(self, ruling: Ruling, before: Ledger) -> Objection? {
  claim if result is none { keeps_rulings(before, self, ruling.at) }

  // `breaks_a_ruling` would miss this if either ad has ended.
  if ruling.decision is :different(other) and @are_joined(ruling.ad, other) {
    return :contradicts_ruling
  }

  if @revives_a_twin(before, ruling.at) { return :posted_again }
  if @revives_a_miscount(before, ruling.at) { return :contradicts_ruling }
  if @breaks_a_ruling(before, ruling.at) { :contradicts_ruling } else { none }
}

fn Ledger.are_joined(self, a: Named, b: Named) -> Bool {
  @entries[@position(a.id)].overlaps(@entries[@position(b.id)])
}

// Brings the rest of the ledger into line with the ad that a ruling has fixed.
fn Ledger.follow_fix(edit self, before: Ledger, ruling: Ruling, bounds: Map<Size, Bounds>) {
  claim has_same_ads(@entries, old @entries)
  claim every at, entry in old @entries { bounds.has(at) or @entries[at].slots() == entry.slots() }
  claim if is_traceable(old @entries, ruling.at) { is_sound(@entries, ruling.at) }
  claim if is_traceable(old @entries, ruling.at) and not bounds.is_empty() {
    are_fitted(@entries, @entries.size, bounds, @rulings, ruling.at)
  }

  claim if ruling.decision is not :items(_) and bounds.is_empty() and are_as_sent(old @entries) {
    are_as_sent(@entries)
  }

  @carry_on(bounds)
  moves = @misplaced(before, ruling)
  if not moves.is_empty() {
    @move_slots(moves)
    @carry_on(bounds)
  }

  if ruling.decision is :different(other) { @weeks = before.weeks_apart(ruling.ad, other) }
  spec recounted = @entries
  @keep_listed(before, ruling.at)
  proof if is_traceable(old @entries, ruling.at) and not bounds.is_empty() {
    same_links_are_fitted(recounted, @entries, bounds, @rulings, ruling.at)
  }
}

// Carries a change to one ad on to those that repeat it, and to the versions that `bounds` has.
fn Ledger.carry_on(edit self, bounds: Map<Size, Bounds>) {
  @follow_sources()
  if not bounds.is_empty() { @recount_versions(bounds) }
}

// Carries a fix on to the later ads that repeat the fixed one. A source is always an
// earlier ad, so one pass is enough. If it has been forgotten, no ruling could have changed it.
fn Ledger.follow_sources(edit self) {
  claim has_same_slots(@entries, old @entries) and has_same_ads(@entries, old @entries)
  claim if are_as_sent(old @entries) { are_as_sent(@entries) }
  claim every now: Moment {
    if is_traceable(old @entries, now) { is_sound(@entries, now) }
  }

  origins = @origins()
  for at in 0..@entries.size {
    invariant every now: Moment {
      if is_traceable(old @entries, now) { is_sound_up_to(@entries, at, now) }
    }

    entry = @following_sources(at, origins)
    proof following_is_traceable(@entries, at, entry)
    @entries[at] = entry
  }
}

fn Ledger.following_sources(self, at: Size, origins: Map<ItemId, Thing>) -> Entry {
  require at < @entries.size

  claim follows_sources(result, @entries[at], @entries)
  claim result.slots() == @entries[at].slots()

  var entry = copy @entries[at]
  for edit item in entry.items {
    if item.source is :repeat(earlier) and @thing_of(earlier) is some(thing) { item.thing = thing }
  }

  if entry.copy_of is some(id) and @find(id) is some(original) {
    added = @entries[original].items_repeated()
    for index in entry.items.size..added.size { entry.items.push(added[index]) }
  }

  // This step spares the first claim a long search.
  prove follows_sources(entry, @entries[at], @entries)
  allotted = @allotted(entry, at, origins)

  // The ad's own count comes first.
  is_too_many = @ruled_count(entry.fingerprint) is some(count) and allotted.thing_count() > count
  if is_too_many { entry } else { allotted }
}

// When a ruling joins a listed ad to a later one that was removed, the listed one has to stay up.
fn Ledger.keep_listed(edit self, before: Ledger, now: Moment) {
  claim has_same_slots(@entries, old @entries) and has_same_ads(@entries, old @entries)
  claim if are_as_sent(old @entries) { are_as_sent(@entries) }
  claim has_same_links(@entries, old @entries)
  claim if is_sound(old @entries, now) { is_sound(@entries, now) } by {
    same_links_are_sound(old @entries, @entries, now)
  }

  for at, entry in before.entries {
    if before.status(entry, now) is :listed {
      @turns += 1
      @entries[at].turn = @turns
    }
  }
}

// No ad has been posted, deleted or moved.
pub spec fn has_same_ads(a: [Entry], b: [Entry]) -> Bool {
  a.size == b.size and every at in 0..a.size {
    identical(a[at], Entry { ..b[at], items: a[at].items, turn: a[at].turn })
  }
}

spec fn has_same_slots(a: [Entry], b: [Entry]) -> Bool {
  a.size == b.size and every at in 0..a.size {
    a[at].slots() == b[at].slots()
      and a[at].posted_at == b[at].posted_at
      and a[at].is_held_back == b[at].is_held_back
  }
}
