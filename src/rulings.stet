// A moderator's rulings. A ruling fixes the items of the ad that was misjudged. The ads that repeat
// it, its versions, its slots' categories, the weeks that it kept and the list are then brought
// into line. A "correction" is something else: a seller's change of category.
part of ledger

pub type ItemCount = Int where 1 <= it <= 12

// A ruling names an ad by its id, and knows it again by its fingerprint.
pub data Named { id: Text, fingerprint: Fingerprint }

pub type Decision =
  | different(other: Named)
  | same(item: Size, other: Named, other_item: Size)
  | items(count: ItemCount)

// If the decision is about a pair, `ad` is the later of the two.
pub data Ruling {
  ad: Named,
  decision: Decision,
  moderator: Text,
  at: Moment,
  is_overturned: Bool = false,
}

pub type Objection =
  | too_old
  | is_copy
  | other_over_limit
  | no_such_item
  | took_no_slot
  | contradicts_ruling
  | posted_again

// Returns the ad that a ruling on this one is about: itself, or the one that it's a copy of.
fn Ledger.original(self, at: Size) -> Size {
  require at < @entries.size

  @find(@entries[at].original_id()) else fail Objection.too_old
}

pub fn Ledger.named(self, at: Size) -> Named {
  require at < @entries.size

  Named { id: @entries[at].id, fingerprint: @entries[at].fingerprint }
}

// Makes a ruling that two ads offer different things, or with `items`, that those items of theirs
// are the same thing. The ads may be given in either order.
pub fn Ledger.pair_ruling(
  self,
  a: Size,
  b: Size,
  items: (Size, Size)?,
  moderator: Str,
  now: Moment,
) -> Ruling {
  require a < @entries.size, b < @entries.size

  // It's about the originals of the two ads, the later one first, and each item goes with its ad.
  claim if succeeds {
    @find(@entries[a].original_id()) is some(first)
      and @find(@entries[b].original_id()) is some(second)
      and is_named(result.ad, @entries[max(first, second)])
      and match result.decision {
        :different(other) => items is none and is_named(other, @entries[min(first, second)])
        :same(x, other, y) => items == some(if first > second { (x, y) } else { (y, x) })
          and is_named(other, @entries[min(first, second)])
        :items(_) => false
      }
  }

  // An ad that's paired with itself, or with its copy, is refused when the ruling is applied.
  claim if succeeds
      and @entries.all_distinct(entry => entry.id)
      and @entries[a].original_id() != @entries[b].original_id() {
    names_later_ad_first(result, @entries)
  }

  (first, second) = (@original(a), @original(b))
  other = @named(min(first, second))
  decision: Decision = match items {
    none => :different(other)
    some((x, y)) => if first > second { :same(x, other, y) } else { :same(y, other, x) }
  }

  Ruling { ad: @named(max(first, second)), decision, moderator, at: now }
}

pub fn Ledger.count_ruling(
  self,
  at: Size,
  count: ItemCount,
  moderator: Str,
  now: Moment,
) -> Ruling {
  require at < @entries.size

  claim if succeeds {
    @find(@entries[at].original_id()) is some(first)
      and is_named(result.ad, @entries[first])
      and result.decision == :items(count)
  }

  Ruling { ad: @named(@original(at)), decision: :items(count), moderator, at: now }
}

spec fn is_named(name: Named, entry: Entry) -> Bool {
  name.id == entry.id and name.fingerprint == entry.fingerprint
}

// Returns how many slots the seller gets back, which is negative if the ruling takes some.
// `is_priced` says whether the wording of the ad that it fixes was ever read as a bundle by its
// prices. `scores` has the score of each item that was a match.
pub fn Ledger.rule(
  edit self,
  ruling: Ruling,
  is_priced: Bool,
  scores: Map<ItemId, Int> = Map(),
) -> Int {
  claim if fails { identical(self, old self) }
  claim if is_sound(old @entries, ruling.at) and names_later_ad_first(ruling, old @entries) {
    is_sound(@entries, ruling.at)
  }

  // The answer is just what the seller's use falls by.
  claim if succeeds {
    result == (old self).all_slots(ruling.at) - @all_slots(ruling.at)
  }

  // Unless it's a count of an ad with other versions, the misjudged ad gives back no more than it
  // took, and no other ad's slots change.
  spec is_alone = not (old self).counts_versions(ruling)
  spec due_fix = (old self).fix_for(ruling, scores) else ruling
  claim if succeeds and is_alone and (old self).find(due_fix.ad.id) is some(ruled) {
    @entries.size == (old @entries).size and every at, entry in old @entries {
      if at == ruled {
        result == if entry.is_held_back { 0 } else { entry.slots() - @entries[at].slots() }
      } else {
        @entries[at].slots() == entry.slots()
      }
    }
  }

  // With no correction or count to allow for, that's all in the misjudged ad's category.
  claim if succeeds
      and ruling.decision is not :items(_)
      and are_as_sent(old @entries)
      and (old self).find(due_fix.ad.id) is some(ruled)
      and (old @entries)[ruled].items.size <= (old @entries)[ruled].judged_size {
    every category: Category {
      (old self).slots_used(category, ruling.at) - @slots_used(category, ruling.at)
        == if category == (old @entries)[ruled].category { result } else { 0 }
    }
  }

  // A count changes the slots of none but that ad's versions.
  claim if succeeds
      and ruling.decision is :items(count)
      and (old self).find(ruling.ad.id) is some(ruled) {
    every at, entry in old @entries {
      at == ruled
        or (old self).bounds_after_count(ruled, count).has(at)
        or @entries[at].slots() == entry.slots()
    }
  }

  // It gives back what the versions took between them, less what they take now. That's a slot for
  // each thing of their own in the one with the most, once each has its due number of things.
  claim if succeeds
      and ruling.decision is :items(count)
      and (old self).find(ruling.ad.id) is some(ruled)
      and (old self).bounds_after_count(ruled, count).has(ruled) {
    bounds = (old self).bounds_after_count(ruled, count)
    result
        == paid_by(old @entries, bounds, ruling.at).size - paid_by(@entries, bounds, ruling.at).size
      and if is_sound(old @entries, ruling.at) {
        are_within(@entries, bounds, ruling.at)
          and pay_once(@entries, bounds, old @rulings, ruling.at)
      }
  }

  // A ruling of `same` gives back exactly one slot, unless the two items were one thing already.
  claim if succeeds
      and ruling.decision is :same(item, other, other_item)
      and (old self).find(ruling.ad.id) is some(ruled)
      and (old self).find(other.id) is some(earlier) {
    entry = (old @entries)[ruled]
    was_same = is_one_item(entry, item, (old @entries)[earlier], other_item, old self)
    result == if was_same or entry.is_held_back { 0 } else { 1 }
  }

  // `different` charges a slot for each thing that the two ads shared, or one in all if neither
  // prices nor a count made the ad a bundle. A lower count gives back a slot for each thing too
  // many, up to all that the ad took, and a higher one charges for the rest.
  claim if succeeds
      and is_alone
      and is_sound(old @entries, ruling.at)
      and names_later_ad_first(ruling, old @entries)
      and (old self).find(due_fix.ad.id) is some(ruled)
      and not (old @entries)[ruled].is_held_back {
    is_itemized = is_priced or is_counted(due_fix.ad.fingerprint, old @rulings)
    is_fair(result, (old @entries)[ruled], due_fix.decision, is_itemized, old @entries)
  }

  claim has_same_ads(@entries, old @entries)

  // No ruling parts an ad from its own copy.
  claim if ruling.decision is :different(other) | :same(_, other, _)
      and other.fingerprint == ruling.ad.fingerprint
      and (old self).find(ruling.ad.id) is some(ruled)
      and is_named(ruling.ad, (old @entries)[ruled]) {
    fails
  }

  // The ruling is kept, and overturns none but those on the same ad or pair.
  claim if succeeds {
    @rulings.size == (old @rulings).size + 1
      and @rulings.last() == ruling
      and every at, was in old @rulings {
        @rulings[at]
          == Ruling { ..was, is_overturned: was.is_overturned or answers_again(ruling, was) }
      }
  }

  // The running ads agree with it, and with every other ruling that they agreed with before.
  claim if succeeds {
    every at, each in @rulings {
      is_due = at == (old @rulings).size or agrees_with(each, old self, ruling.at)
      if is_due and not each.is_overturned { agrees_with(each, self, ruling.at) }
    }
  }

  fix = @fix_for(ruling, scores) else fail Objection.contradicts_ruling
  prove fix == due_fix
  prove if ruling.decision is not :different(_) { fix == ruling }
  at = @position(fix.ad.id)
  prove @find(due_fix.ad.id) == at
  misjudged = @entries[at]
  if ruling.at >= misjudged.posted_at + term { fail Objection.too_old }
  is_itemized = is_priced or @ruled_count(fix.ad.fingerprint) is not none
  fixed = @fixed(misjudged, fix.decision, is_itemized)

  prove if ruling.decision is :different(other) | :same(_, other, _) {
    other.fingerprint != ruling.ad.fingerprint
      or not is_named(ruling.ad, @entries[@find(ruling.ad.id) else at])
  }

  prove if ruling.decision is :same(item, other, other_item) and @find(other.id) is some(earlier) {
    was_same = is_one_item(misjudged, item, @entries[earlier], other_item, self)
    misjudged.slots() - fixed.slots() == if was_same { 0 } else { 1 }
  }

  prove is_itemized == (is_priced or is_counted(fix.ad.fingerprint, @rulings))
  spec slots_left = fixed.slots()
  spec was_sound = is_sound(@entries, ruling.at) and names_later_ad_first(ruling, @entries)
  prove if was_sound {
    is_fair(misjudged.slots() - fixed.slots(), misjudged, fix.decision, is_itemized, @entries)
  } by {
    own_things_are_new(@entries, at, ruling.at)
  }

  var after = copy self
  after.entries[at] = fixed
  prove if was_sound { is_traceable(after.entries, ruling.at) } by {
    fixing_is_traceable(@entries, at, after.entries[at], fix)
  }

  bounds = if ruling.decision is :items(count) { @bounds_after_count(at, count) } else { Map() }
  spec is_plain = ruling.decision is not :items(_)
    and are_as_sent(@entries)
    and misjudged.items.size <= misjudged.judged_size
  prove if is_plain { are_as_sent(after.entries) }
  for edit earlier in after.rulings {
    if ruling.overturns(earlier) { earlier.is_overturned = true }
  }

  after.rulings.push(ruling)
  after.follow_fix(self, ruling, bounds)
  spec recounted = after.entries
  if ruling.decision is :different(other) {
    // `breaks_a_ruling` would miss this if either ad has ended.
    if after.are_joined(ruling.ad, other) { fail Objection.contradicts_ruling }
    after.weeks = @weeks_apart(@entries[@position(ruling.ad.id)], @entries[@position(other.id)])
  }

  after.keep_listed(self, ruling.at)
  if after.revives_a_twin(self, ruling.at) { fail Objection.posted_again }
  if after.revives_a_miscount(self, ruling.at) { fail Objection.contradicts_ruling }
  if after.breaks_a_ruling(self, ruling.at) { fail Objection.contradicts_ruling }
  prove if is_alone { after.entries[at].slots() == slots_left }
  restored = @all_slots(ruling.at) - after.all_slots(ruling.at)
  prove if is_alone {
    restored
      == if misjudged.is_held_back { 0 } else { misjudged.slots() - after.entries[at].slots() }
  } by {
    one_ad_differs(@entries, after.entries, at, ruling.at)
  }

  prove if is_plain { are_as_sent(after.entries) }
  prove every category: Category {
    if is_plain {
      @slots_used(category, ruling.at) - after.slots_used(category, ruling.at)
        == if category == misjudged.category { restored } else { 0 }
    }
  } by {
    differs_in_one_category(@entries, after.entries, at, category, ruling.at)
  }

  prove if ruling.decision is :items(count) and @bounds_after_count(at, count).has(at) {
    restored
      == paid_by(@entries, @bounds_after_count(at, count), ruling.at).size
        - paid_by(after.entries, @bounds_after_count(at, count), ruling.at).size
  } by {
    if ruling.decision is :items(count) {
      versions_give_back(self, after, @bounds_after_count(at, count), ruling.at)
    }
  }

  prove if was_sound
      and ruling.decision is :items(count)
      and @bounds_after_count(at, count).has(at) {
    are_within(after.entries, @bounds_after_count(at, count), ruling.at)
      and pay_once(after.entries, @bounds_after_count(at, count), @rulings, ruling.at)
  } by {
    if ruling.decision is :items(count) {
      same_links_are_fitted(
        recounted,
        after.entries,
        @bounds_after_count(at, count),
        @rulings,
        ruling.at,
      )
      fitted_versions_pay_once(after.entries, @bounds_after_count(at, count), @rulings, ruling.at)
    }
  }

  self = after
  restored
}

spec fn Ledger.counts_versions(self, ruling: Ruling) -> Bool {
  ruling.decision is :items(count)
    and @find(ruling.ad.id) is some(ruled)
    and not @bounds_after_count(ruled, count).is_empty()
}

// Whether `restored` is the right amount for a ruling of `different`, or of a count.
spec fn is_fair(
  restored: Int,
  entry: Entry,
  decision: Decision,
  is_itemized: Bool,
  entries: [Entry],
) -> Bool {
  match decision {
    :different(other) => every earlier in entries {
      if earlier.id == other.id {
        restored == -cost_of_parting(entry.items, earlier, entry.slots(), is_itemized)
      }
    }
    :items(count) => is_fair_recount(restored, entry, count)
    :same(_, _, _) => true
  }
}

fn Ledger.fixed(self, misjudged: Entry, decision: Decision, is_itemized: Bool) -> Entry {
  claim if succeeds { is_fixed(result, misjudged, decision, @entries) }
  claim if succeeds and decision is not :items(_) {
    result.items.size == misjudged.items.size
      and (pays_where_sent(result) or not pays_where_sent(misjudged))
  }

  claim if succeeds and decision is :items(count) and has_separate_things(misjudged) {
    is_fair_recount(misjudged.slots() - result.slots(), misjudged, count)
  }

  claim if succeeds
      and decision is :different(other)
      and @find(other.id) is some(at)
      and every item in misjudged.items {
        not (item.takes_slot() and @entries[at].offers(item.thing))
      } {
    result.slots() - misjudged.slots()
      == cost_of_parting(misjudged.items, @entries[at], misjudged.slots(), is_itemized)
  }

  var entry = copy misjudged
  match decision {
    :items(count) => entry.recount(count)
    :different(other) => entry.separate_from(@counterpart(entry, other), is_itemized)
    :same(item, other, other_item) => {
      earlier = @counterpart(entry, other)
      thing = earlier.thing_at(other_item) else fail Objection.no_such_item
      if item >= entry.items.size { fail Objection.no_such_item }
      if @is_same_item(entry, item, earlier, other_item) { return entry }
      if not thing.is_running(entry.posted_at) { fail Objection.too_old }
      if not entry.items[item].takes_slot() { fail Objection.took_no_slot }
      entry.repeat(item, ItemId { ad: other.id, index: other_item }, thing)
    }
  }

  entry
}

fn Ledger.counterpart(self, entry: Entry, other: Named) -> Entry {
  if other.fingerprint == entry.fingerprint { fail Objection.is_copy }
  earlier = @entries[@position(other.id)]
  if earlier.is_held_back { fail Objection.other_over_limit }
  earlier
}

fn Ledger.are_joined(self, a: Named, b: Named) -> Bool {
  @entries[@position(a.id)].overlaps(@entries[@position(b.id)])
}

// Brings the other ads into line with the one that a ruling has fixed, and then puts each slot
// in its right category.
fn Ledger.follow_fix(edit self, before: Ledger, ruling: Ruling, bounds: Map<Size, Bounds>) {
  claim identical(self, Ledger { ..old self, entries: @entries })
  claim has_same_ads(@entries, old @entries)
  claim every at, entry in old @entries { bounds.has(at) or @entries[at].slots() == entry.slots() }
  claim if is_traceable(old @entries, ruling.at) { is_sound(@entries, ruling.at) }
  claim if is_traceable(old @entries, ruling.at) and not bounds.is_empty() {
    are_fitted(@entries, @entries.size, bounds, @rulings, ruling.at)
  }

  claim if ruling.decision is not :items(_) and bounds.is_empty() and are_as_sent(old @entries) {
    are_as_sent(@entries)
  }

  @carry_on(bounds)
  moves = @misplaced(before, ruling)
  if moves.is_empty() { return }
  @move_slots(moves)
  @carry_on(bounds)
}

// Carries a change to one ad on to those that repeat it, and to the versions that `bounds` has.
fn Ledger.carry_on(edit self, bounds: Map<Size, Bounds>) {
  @follow_sources()
  if not bounds.is_empty() { @recount_versions(bounds) }
}

// Carries a fix on to the later ads that repeat the fixed one. A source is always an
// earlier ad, so one pass is enough. If it has been forgotten, no ruling could have changed it.
fn Ledger.follow_sources(edit self) {
  claim has_same_slots(@entries, old @entries) and has_same_ads(@entries, old @entries)
  claim if are_as_sent(old @entries) { are_as_sent(@entries) }
  claim every now: Moment {
    if is_traceable(old @entries, now) { is_sound(@entries, now) }
  }

  origins = @origins()
  for at in 0..@entries.size {
    invariant every now: Moment {
      if is_traceable(old @entries, now) { is_sound_up_to(@entries, at, now) }
    }

    entry = @following_sources(at, origins)
    proof following_is_traceable(@entries, at, entry)
    @entries[at] = entry
  }
}

fn Ledger.following_sources(self, at: Size, origins: Map<ItemId, Thing>) -> Entry {
  require at < @entries.size

  claim follows_sources(result, @entries[at], @entries)
  claim result.slots() == @entries[at].slots()

  var entry = copy @entries[at]
  for edit item in entry.items {
    if item.source is :repeat(earlier) and @thing_of(earlier) is some(thing) { item.thing = thing }
  }

  if entry.copy_of is some(id) and @find(id) is some(original) {
    added = @entries[original].items_repeated()
    for index in entry.items.size..added.size { entry.items.push(added[index]) }
  }

  // This step spares the first claim a long search.
  prove follows_sources(entry, @entries[at], @entries)
  allotted = @allotted(entry, at, origins)

  // The ad's own count comes first.
  is_too_many = @ruled_count(entry.fingerprint) is some(count) and allotted.thing_count() > count
  if is_too_many { entry } else { allotted }
}

// When a ruling joins a listed ad to a later one that was removed, the listed one has to stay up.
fn Ledger.keep_listed(edit self, before: Ledger, now: Moment) {
  claim has_same_slots(@entries, old @entries) and has_same_ads(@entries, old @entries)
  claim if are_as_sent(old @entries) { are_as_sent(@entries) }
  claim has_same_links(@entries, old @entries)
  claim if is_sound(old @entries, now) { is_sound(@entries, now) } by {
    same_links_are_sound(old @entries, @entries, now)
  }

  for at, entry in before.entries {
    if before.status(entry, now) is :listed {
      @turns += 1
      @entries[at].turn = @turns
    }
  }
}

// No ad has been posted, deleted or moved.
pub spec fn has_same_ads(a: [Entry], b: [Entry]) -> Bool {
  a.size == b.size and every at in 0..a.size {
    identical(a[at], Entry { ..b[at], items: a[at].items, turn: a[at].turn })
  }
}

spec fn has_same_slots(a: [Entry], b: [Entry]) -> Bool {
  a.size == b.size and every at in 0..a.size {
    a[at].slots() == b[at].slots()
      and a[at].posted_at == b[at].posted_at
      and a[at].is_held_back == b[at].is_held_back
  }
}
