// A count says how many items an ad has, and not which. So the things that it leaves go to
// whichever of the priced items are posted without the rest, in the order that they're posted.
part of ledger

// A thing that an ad has used for one item, and what that item would be if nothing were folded. If
// the ad has several prices, it's a guess that the item is the first.
data Use { origin: Thing, thing: Thing, is_guess: Bool = false }

fn use_by(item: Item, origins: Map<ItemId, Thing>) -> Use {
  Use { origin: origin_of(item, origins), thing: item.thing }
}

// How far some ads have shared out their counted things. An item may swap its thing only for
// another in the same pool.
data Shares { pools: List<List<Thing>>, uses: List<Use> }

fn Shares.new(entries: [Entry], origins: Map<ItemId, Thing>) -> Shares {
  Shares { pools: pools_in(entries), uses: uses_alone(entries, origins) }
}

// Returns the uses by the ads that were posted for one item, or that a count has left with one.
fn uses_alone(entries: [Entry], origins: Map<ItemId, Thing>) -> List<Use> {
  entries.filter_map(entry => {
    lead = try entry.items.first_where(item => not item.is_folded)
    is_guess = entry.judged_size > 1
    has_another = entry.items.any(item => not item.is_folded and item.thing != lead.thing)
    if entry.is_held_back or (is_guess and has_another) { return none }
    Use { ..use_by(lead, origins), is_guess }
  })
}

// Returns the things of each ad that has had a judged item folded, since only those are shared out.
fn pools_in(entries: [Entry]) -> List<List<Thing>> {
  claim every pool in result {
    any entry in entries { shares_out(entry) and pool == things_in(entry.items) }
  }

  var pools = List<List<Thing>>()
  for entry in entries {
    judged = entry.items.first_items(entry.judged_size)
    if not entry.is_held_back and judged.any(item => item.is_folded) {
      pools.push_unique(entry.things())
    }
  }

  pools
}

spec fn shares_out(entry: Entry) -> Bool {
  not entry.is_held_back
    and any index, item in entry.items { index < entry.judged_size and item.is_folded }
}

// One ad that has had a judged item folded offers both things.
pub spec fn are_pooled(a: Thing, b: Thing, entries: [Entry]) -> Bool {
  any entry in entries {
    shares_out(entry) and is_offered(a, entry.items) and is_offered(b, entry.items)
  }
}

// Returns those of a bundle's repeatable things that its item with the `usual` one may have.
fn Shares.open_things(self, offered: [Thing?], usual: Thing) -> List<Thing> {
  claim every thing in result { offered.has(some(thing)) }

  offered.filter_map(thing => thing).filter(thing => {
    thing == usual or @pools.any(pool => pool.has(usual) and pool.has(thing))
  })
}

// Chooses among a bundle's repeatable things, for an item that would otherwise be `usual.thing`.
// `fellows` has the origins of the items that it's posted with.
fn Shares.allotment(self, usual: Use, offered: [Thing?], fellows: [Thing] = []) -> Thing {
  claim result == usual.thing or offered.has(some(result))
  claim result == usual.thing or any pool in @pools { pool.has(usual.thing) and pool.has(result) }

  // There's nothing to choose if no other item has had this thing, and this item has had no other.
  if @uses.all(use => (use.thing == usual.thing) == (use.origin == usual.origin)) {
    return usual.thing
  }

  // Nor is there if they've all ended or are ruled out. Otherwise the usual thing wins any tie.
  open = @open_things(offered, usual.thing)
  choices = open.filter(thing => thing == usual.thing) + open
  if choices.is_empty() { return usual.thing }

  // An item keeps the thing that it has had.
  sure = @uses.filter(use => not use.is_guess)
  if choices.first_where(thing => sure.has(Use { ..usual, thing })) is some(had) { return had }

  // Next best is one that no other item surely has. It's the one that this item is guessed to have
  // had, or else one that none has used.
  free = choices.filter(thing => sure.all(use => use.thing != thing))
  own = free.first_where(thing => @uses.has(Use { ..usual, thing, is_guess: true }))
    else free.first_where(thing => @uses.all(use => use.thing != thing))
  if own is some(thing) { return thing }

  // So it has to share. A fellow's thing takes no other ad down, and one that's only guessed to be
  // another item's may really be this one's. Failing those, it takes an earlier item down.
  with_fellows = sure.filter(use => fellows.has(use.origin)).map(use => use.thing)
  choices.first_where(thing => with_fellows.has(thing)) else free.first() else choices[0]
}

// Gives an ad that repeats only some of a bundle's items a thing for each, if there are enough. The
// ad is at the position `at`, or is about to be.
fn Ledger.allotted(
  self,
  entry: Entry,
  at: Size,
  origins: Map<ItemId, Thing>,
  protected: [Thing] = [],
) -> Entry {
  claim is_allotment(result, entry, @entries) and stays_in_pools(result, entry, @entries)
  claim result.slots() == entry.slots()
  claim if keeps_apart(entry, self) { keeps_apart(result, self) }
  claim if is_backed(entry.items, @entries) { is_backed(result.items, @entries) }
  claim if owns_its_things(entry) { owns_its_things(result) }
  claim if pays_where_sent(entry) { pays_where_sent(result) }

  if entry.copy_of is not none { return entry }
  if entry.items.all(item => @partly_repeated(entry, item) is none) { return entry }

  closed = @ruled_out(entry.fingerprint) + protected
  fellows = entry.items.map(item => origin_of(item, origins))
  var allotted = copy entry, shares = Shares(@entries[..at], origins)
  for index, item in entry.items {
    invariant is_allotment(allotted, entry, @entries) and allotted.slots() == entry.slots()
    invariant stays_in_pools(allotted, entry, @entries)
    invariant if keeps_apart(entry, self) { keeps_apart(allotted, self) }

    if @partly_repeated(entry, item) is some(bundle) {
      offered = repeatable(bundle, closed, entry.posted_at)
      allotted.items[index].thing = shares.allotment(use_by(item, origins), offered, fellows)
    }

    if not item.is_folded { shares.uses.push(use_by(allotted.items[index], origins)) }
  }

  allotted
}

// Returns the bundle that an ad's item repeats, if the ad repeats only some of that bundle's items.
fn Ledger.partly_repeated(self, entry: Entry, item: Item) -> read Entry? {
  :repeat(named) = item.source else return none
  bundle = try @entries.first_where(each => each.id == named.ad)
  if item.is_folded or named.index >= bundle.items.size { return none }
  taken = entry.items.count(each => each.source is :repeat(other) and other.ad == bundle.id)
  if taken < bundle.judged_size and bundle.thing_count() > 1 { bundle } else { none }
}

// Each item is as it was, or offers another thing of the ad that it repeats.
spec fn is_allotment(entry: Entry, was: Entry, entries: [Entry]) -> Bool {
  identical(entry, Entry { ..was, items: entry.items })
    and entry.items.size == was.items.size
    and every index, item in entry.items {
      item == Item { ..was.items[index], thing: item.thing }
        and (item.thing == was.items[index].thing or is_in_source(item, entries))
    }
}

spec fn stays_in_pools(entry: Entry, was: Entry, entries: [Entry]) -> Bool {
  every index, item in entry.items {
    was.items.get(index) is some(before)
      and (item.thing == before.thing or are_pooled(before.thing, item.thing, entries))
  }
}

pub spec fn is_in_source(item: Item, entries: [Entry]) -> Bool {
  item.source is :repeat(named)
    and entries.first_where(each => each.id == named.ad) is some(source)
    and not source.is_held_back
    and named.index < source.items.size
    and is_offered(item.thing, source.items)
}

// Returns the earlier items by which an ad with this fingerprint would come to offer one of
// `things`.
pub fn Ledger.items_leading_to(
  self,
  things: [Thing],
  fingerprint: Fingerprint,
  now: Moment,
) -> Set<ItemId> {
  var items = Set<ItemId>()
  if things.is_empty() { return items }

  origins = @origins()
  (shares, ruled_out) = (Shares(@entries, origins), @ruled_out(fingerprint))
  for entry in @entries.filter(each => things.any(thing => each.offers(thing))) {
    (offered, together) = (repeatable(entry, ruled_out, now), entry.items_repeated())
    alone = together.map(item => {
      if entry.judged_size > 1 {
        shares.allotment(use_by(item, origins), offered)
      } else {
        item.thing
      }
    })

    // Repeating all of an ad's items gets even a thing that none of them would get alone.
    for index, item in together {
      is_with_rest =
        things.has(item.thing) and not alone.first_items(entry.judged_size).has(item.thing)
      if things.has(alone[index]) or is_with_rest { items.add(ItemId { ad: entry.id, index }) }
    }
  }

  items
}

// Whether an ad's item is the same as another ad's. It may have been given another of that one's
// things.
fn Ledger.is_same_item(self, entry: Entry, index: Size, other: Entry, other_index: Size) -> Bool {
  claim result == is_one_item(entry, index, other, other_index, self)

  if entry.thing_at(index) == other.thing_at(other_index) { return true }
  (item, theirs) =
    (entry.items.get(index) else return false, other.items.get(other_index) else return false)
  if item.is_folded or not other.offers(item.thing) { return false }
  origins = @origins()
  origin_of(item, origins) == origin_of(theirs, origins)
}
