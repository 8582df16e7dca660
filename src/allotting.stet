// A count says how many items an ad has, and not which. So the things that it leaves go to
// whichever of the priced items are posted without the rest, in the order that they're posted.
part of ledger

// A thing that an ad has used for one item, and what that item would be if nothing were folded. If
// the ad has several prices, it's a guess that the item is the first.
data Use { origin: Thing, thing: Thing, is_guess: Bool = false }

// Returns the uses by the ads that were posted for one item, or that a count has left with one.
fn uses_alone(entries: [Entry], origins: Map<ItemId, Thing>) -> List<Use> {
  entries.filter_map(entry => {
    lead = try entry.items.first_where(item => not item.is_folded)
    is_guess = entry.judged_size > 1
    has_another = entry.items.any(item => not item.is_folded and item.thing != lead.thing)
    if entry.is_held_back or (is_guess and has_another) { return none }
    Use { origin: origin_of(lead, origins), thing: lead.thing, is_guess }
  })
}

// Chooses among a bundle's things for an item that would otherwise be `usual.thing`. It's the one
// that the item has had, or else one that no other has. Failing that, the item shares one, if it
// can with one of the `fellows` that it's posted with, since that takes no other ad down.
fn allotment(usual: Use, open: [Thing], uses: [Use], fellows: [Thing] = []) -> Thing {
  claim result == usual.thing or open.has(result)

  if uses.all(use => (use.thing == usual.thing) == (use.origin == usual.origin)) {
    return usual.thing
  }

  choices = open.filter(thing => thing == usual.thing) + open
  sure = uses.filter(use => not use.is_guess)
  spare = choices.filter(thing => sure.all(use => use.thing != thing))
  with_fellows = sure.filter(use => fellows.has(use.origin)).map(use => use.thing)
  choices.first_where(thing => sure.has(Use { ..usual, thing }))
    else spare.first_where(thing => uses.has(Use { ..usual, thing, is_guess: true }))
    else spare.first_where(thing => uses.all(use => use.thing != thing))
    else choices.first_where(thing => with_fellows.has(thing))
    else spare.first()
    else choices.first()
    else usual.thing
}

// Returns the things of each ad that has had a judged item folded, since only those are shared out.
fn pools_in(entries: [Entry]) -> List<List<Thing>> {
  var pools = List<List<Thing>>()
  for entry in entries {
    judged = entry.items.first_items(entry.judged_size)
    if not entry.is_held_back and judged.any(item => item.is_folded) {
      pools.push_unique(entry.things())
    }
  }

  pools
}

// Returns those of a bundle's repeatable things that its item with the `usual` one may have.
fn open_things(things: [Thing?], usual: Thing, pools: [List<Thing>]) -> List<Thing> {
  claim every thing in result { things.has(some(thing)) }

  things.filter_map(thing => thing).filter(thing => {
    thing == usual or pools.any(pool => pool.has(usual) and pool.has(thing))
  })
}

// Gives an ad that repeats only some of a bundle's items a thing for each, if there are enough. The
// ad is at the position `at`, or is about to be.
fn Ledger.allotted(
  self,
  entry: Entry,
  at: Size,
  origins: Map<ItemId, Thing>,
  protected: [Thing] = [],
) -> Entry {
  claim is_allotment(result, entry, @entries)
  claim result.slots() == entry.slots()
  claim if keeps_apart(entry, self) { keeps_apart(result, self) }
  claim if is_backed(entry.items, @entries) { is_backed(result.items, @entries) }
  claim if owns_its_things(entry) { owns_its_things(result) }
  claim if pays_where_sent(entry) { pays_where_sent(result) }

  if entry.copy_of is not none { return entry }
  var allotted = copy entry
  for index, item in entry.items {
    invariant is_allotment(allotted, entry, @entries) and allotted.slots() == entry.slots()
    invariant if keeps_apart(entry, self) { keeps_apart(allotted, self) }

    :repeat(named) = item.source else continue
    bundle = @entries.first_where(each => each.id == named.ad) else continue
    if item.is_folded or not takes_part_of(entry, bundle) or named.index >= bundle.items.size {
      continue
    }

    beside = allotted.items[..index].filter(each => not each.is_folded)
    uses = uses_alone(@entries[..at], origins)
      + beside.map(each => Use { origin: origin_of(each, origins), thing: each.thing })
    things = repeatable(bundle, @ruled_out(entry.fingerprint) + protected, entry.posted_at)
    open = open_things(things, item.thing, pools_in(@entries[..at]))
    usual = Use { origin: origin_of(item, origins), thing: item.thing }
    fellows = entry.items.map(each => origin_of(each, origins))
    allotted.items[index].thing = allotment(usual, open, uses, fellows)
  }

  allotted
}

fn takes_part_of(entry: Entry, bundle: Entry) -> Bool {
  taken = entry.items.count(item => item.source is :repeat(named) and named.ad == bundle.id)
  taken < bundle.judged_size and bundle.thing_count() > 1
}

// Each item is as it was, or offers another thing of the ad that it repeats.
spec fn is_allotment(entry: Entry, was: Entry, entries: [Entry]) -> Bool {
  identical(entry, Entry { ..was, items: entry.items })
    and entry.items.size == was.items.size
    and every index, item in entry.items {
      item == Item { ..was.items[index], thing: item.thing }
        and (item.thing == was.items[index].thing or is_in_source(item, entries))
    }
}

pub spec fn is_in_source(item: Item, entries: [Entry]) -> Bool {
  item.source is :repeat(named)
    and entries.first_where(each => each.id == named.ad) is some(source)
    and not source.is_held_back
    and named.index < source.items.size
    and is_offered(item.thing, source.items)
}

// Returns the earlier items by which an ad with this fingerprint would come to offer one of
// `things`.
pub fn Ledger.items_leading_to(
  self,
  things: [Thing],
  fingerprint: Fingerprint,
  now: Moment,
) -> Set<ItemId> {
  var items = Set<ItemId>()
  if things.is_empty() { return items }

  origins = @origins()
  uses = uses_alone(@entries, origins)
  (pools, ruled_out) = (pools_in(@entries), @ruled_out(fingerprint))
  for entry in @entries.filter(each => things.any(thing => each.offers(thing))) {
    (offered, together) = (repeatable(entry, ruled_out, now), entry.items_repeated())
    alone = together.map(item => {
      usual = Use { origin: origin_of(item, origins), thing: item.thing }
      open = open_things(offered, item.thing, pools)
      if entry.judged_size > 1 { allotment(usual, open, uses) } else { item.thing }
    })

    // Repeating all of an ad's items gets even a thing that none of them would get alone.
    for index, item in together {
      is_with_rest =
        things.has(item.thing) and not alone.first_items(entry.judged_size).has(item.thing)
      if things.has(alone[index]) or is_with_rest { items.add(ItemId { ad: entry.id, index }) }
    }
  }

  items
}

// Whether an ad's item is the same as another ad's. It may have been given another of that one's
// things.
fn Ledger.is_same_item(self, entry: Entry, index: Size, other: Entry, other_index: Size) -> Bool {
  claim result == is_one_item(entry, index, other, other_index, self)

  if entry.thing_at(index) == other.thing_at(other_index) { return true }
  (item, theirs) =
    (entry.items.get(index) else return false, other.items.get(other_index) else return false)
  if item.is_folded or not other.offers(item.thing) { return false }
  origins = @origins()
  origin_of(item, origins) == origin_of(theirs, origins)
}
