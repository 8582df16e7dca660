// A count says how many items an ad has, and not which. So the things that it leaves go to
// whichever of the priced items are posted without the rest, in the order that they're posted.
part of ledger

// A thing that an ad has used for one item, and what that item would be if nothing were folded.
data Use { origin: Thing, thing: Thing }

// Returns the uses by the ads that were posted for one item.
fn uses_alone(entries: [Entry], origins: Map<ItemId, Thing>) -> List<Use> {
  entries.filter_map(entry => {
    if entry.is_held_back or entry.judged_size > 1 { return none }
    Use { origin: origin_of(entry.items[0], origins), thing: try entry.thing_at(0) }
  })
}

// Chooses among a bundle's things for an item that would otherwise be `usual.thing`. It's the one
// that the item has had, or else one that no other has. Failing that, the item shares one.
fn allotment(usual: Use, open: [Thing], uses: [Use]) -> Thing {
  claim result == usual.thing or open.has(result)

  if uses.all(use => (use.thing == usual.thing) == (use.origin == usual.origin)) {
    return usual.thing
  }

  choices = open.filter(thing => thing == usual.thing) + open
  choices.first_where(thing => uses.has(Use { ..usual, thing }))
    else choices.first_where(thing => uses.all(use => use.thing != thing))
    else choices.first()
    else usual.thing
}

fn open_things(bundle: Entry, barred: [Thing], now: Moment) -> List<Thing> {
  bundle.things().filter(thing => thing.is_running(now) and not barred.has(thing))
}

// Gives an ad that repeats only some of a bundle's items a thing for each, if there are enough.
fn Ledger.allotted(
  self,
  entry: Entry,
  earlier: [Entry],
  origins: Map<ItemId, Thing>,
  spared: [Thing] = [],
) -> Entry {
  claim is_allotment(result, entry, earlier)
  claim result.thing_count() >= entry.thing_count()
  claim if keeps_apart(entry, self) { keeps_apart(result, self) }
  claim every index, item in result.items {
    item == entry.items[index] or not spared.has(item.thing)
  }

  if entry.copy_of is not none { return entry }
  var allotted = copy entry
  for index, item in entry.items {
    :repeat(named) = item.source else continue
    bundle = earlier.first_where(each => each.id == named.ad) else continue
    taken = entry.items.count(each => each.source is :repeat(other) and other.ad == named.ad)
    if item.is_folded or taken >= bundle.judged_size or bundle.thing_count() < 2 { continue }

    beside = allotted.items[..index].filter(each => not each.is_folded)
    uses = uses_alone(earlier, origins)
      + beside.map(each => Use { origin: origin_of(each, origins), thing: each.thing })
    open = open_things(bundle, @ruled_out(entry.fingerprint) + spared, entry.posted_at)
    usual = Use { origin: origin_of(item, origins), thing: item.thing }
    allotted.items[index].thing = allotment(usual, open, uses)
  }

  // The ad's own count comes first.
  count = allotted.thing_count()
  is_fit = entry.thing_count() <= count <= (@ruled_count(entry.fingerprint) else count)
  if is_fit { allotted } else { entry }
}

// Each item is as it was, or offers another running thing of the ad that it repeats.
spec fn is_allotment(entry: Entry, was: Entry, earlier: [Entry]) -> Bool {
  identical(entry, Entry { ..was, items: entry.items })
    and entry.items.size == was.items.size
    and every index, item in was.items {
      thing = entry.items[index].thing
      entry.items[index] == Item { ..item, thing }
        and (thing == item.thing
          or (item.source is :repeat(named)
            and earlier.first_where(each => each.id == named.ad) is some(bundle)
            and is_offered(thing, bundle.items)
            and thing.is_running(was.posted_at)))
    }
}

// Returns the earlier items that would offer one of `things` if they were posted alone.
pub fn Ledger.items_for(self, things: [Thing], now: Moment) -> Set<ItemId> {
  var items = Set<ItemId>()
  if things.is_empty() { return items }

  origins = @origins()
  uses = uses_alone(@entries, origins)
  for entry in @entries.filter(each => things.any(thing => each.offers(thing))) {
    open = open_things(entry, [], now)
    for index, item in entry.items_repeated() {
      usual = Use { origin: origin_of(item, origins), thing: item.thing }
      thing = if entry.judged_size > 1 { allotment(usual, open, uses) } else { item.thing }
      if things.has(thing) { items.add(ItemId { ad: entry.id, index }) }
    }
  }

  items
}

// Whether an ad's item is the same as another ad's. It may have been given another of that one's
// things.
fn Ledger.is_same_item(self, entry: Entry, index: Size, other: Entry, other_index: Size) -> Bool {
  claim result == is_one_item(entry, index, other, other_index, self)

  if entry.thing_at(index) == other.thing_at(other_index) { return true }
  (item, theirs) =
    (entry.items.get(index) else return false, other.items.get(other_index) else return false)
  if item.is_folded or not other.offers(item.thing) { return false }
  origins = @origins()
  origin_of(item, origins) == origin_of(theirs, origins)
}
