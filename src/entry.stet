// What the ledger knows of one submission. An ad offers one or more items. Each item either takes
// a slot of its own, or repeats an item of an earlier ad, and so offers the same thing.
part proofs/things

import json { Json }
import server/http
import server/store
import ./ad { Category }
import ./letters { Fingerprint }

pub const term = 24h * 30  // how long a slot lasts

pub data ItemId { ad: Text, index: Size }

// Something for sale, however often it's been posted. It has one slot, and one waiting period.
pub data Thing { first_item: ItemId, category: Category, since: Moment }

pub fn Thing.is_running(self, now: Moment) -> Bool { now < @since + term }

pub type Source = own | repeat(ItemId)

// `thing` is where the chain of sources leads. An item is folded once a moderator has ruled that it
// isn't a separate one. It keeps its place, since later ads may name it, and the ruling may be
// undone.
pub data Item { source: Source, thing: Thing, is_folded: Bool = false }

pub fn Item.takes_slot(self) -> Bool { @source is :own and not @is_folded }

pub type Items = List<Item> where not it.is_empty()

// A seller's correction of an ad's category. Of two, the later has the higher `number`.
pub data Correction { category: Category, at: Moment, number: Int }

// An ad's category can mean three things:
// - Where its slots are charged. That's each thing's own `category`.
// - The list that it's on, which sellers are shown. `listed_under` chooses that from its things'
//   categories, with the help of `kept_under` and `category` if they differ.
// - Where it counts as having been sent, which is where `different` charges it. That's
//   `Ledger.category_of`. It's usually `category`, but no ruling edits that field, so after
//   `different` it may still have another ad's correction. `category_of` therefore starts again
//   from `sent_to`, and applies just the corrections that are still this ad's.
pub data Entry {
  id: Text,
  category: Category,  // As it was sent, or as the last correction of all its items left it.
  fingerprint: Fingerprint,
  posted_at: Moment,
  items: Items,
  judged_size: Size = 1,  // The items after this many are there only because of a count.
  // Of two ads that offer the same thing, the one with the later turn replaces the other.
  turn: Int,
  copy_of: Text? = none,  // The first running ad with this fingerprint, whose items this repeats.
  replaced_listed_ad: Bool = false,
  is_held_back: Bool = false,    // Such an ad is kept for moderators, but counts for nothing.
  is_mixed: Bool = false,        // It was held back for having items in several categories.
  kept_under: Category? = none,  // If it wasn't, the list that those items were on together.
  is_split: Bool = false,        // A correction has taken some of its items to another category.
  is_removed: Bool = false,
  moved_at: Moment? = none,        // The last time that the seller moved this ad to the top.
  correction: Correction? = none,  // The last one that was made on this very ad.
  sent_to: Category? = none,       // What `category` was at first, if a correction has changed it.
}

pub Entry is store.Row { is_held_back as "is_over_limit" }

pub type Verdict = new | edit_ | repost | bundle
pub Verdict is Json { edit_ as "edit" }
pub Verdict is http.Query { edit_ as "edit" }

pub fn Entry.verdict(self) -> Verdict {
  if @thing_count() > 1 { return :bundle }
  if @slots() > 0 { return :new }
  if @replaced_listed_ad { :edit_ } else { :repost }
}

// Returns each thing that the ad offers, once.
pub fn Entry.things(self) -> List<Thing> {
  claim result == things_in(@items)

  var things = List<Thing>()
  for item in @items {
    if not item.is_folded { things.push_unique(item.thing) }
  }

  things
}

pub fn Entry.thing_count(self) -> Int {
  claim result == things_in(@items).size

  @things().size
}

pub spec fn is_offered(thing: Thing, items: [Item]) -> Bool {
  any item in items { not item.is_folded and item.thing == thing }
}

pub spec fn things_in(items: [Item]) -> [Thing] {
  claim every item in items { item.is_folded or result.has(item.thing) }
  claim every thing in result { is_offered(thing, items) }
  claim result.all_distinct(thing => thing)
  claim result.size <= items.size

  last = items.last() else return []
  before = things_in(items[..items.size - 1])
  if last.is_folded or before.has(last.thing) { before } else { before + [last.thing] }
}

// A folded item belongs to the ad's first real one.
pub fn Entry.thing_at(self, index: Int) -> Thing? {
  claim result == thing_in(@items, index)
  claim if result is some(thing) { @offers(thing) }
  claim (result is none) == (index < 0 or index >= @items.size)

  item = try @items.get(index)
  if item.is_folded { @lead().thing } else { item.thing }
}

pub spec fn thing_in(items: [Item], index: Int) -> Thing? {
  item = try items.get(index)
  if item.is_folded { items.first_where(each => not each.is_folded)?.thing } else { item.thing }
}

fn Entry.lead(self) -> read Item {
  @items.first_where(item => not item.is_folded) else panic("an ad has an item")
}

// How many slots the ad takes, or would if it weren't held back.
pub fn Entry.slots(self) -> Int { @items.count(item => item.takes_slot()) }

pub fn Entry.slots_in(self, category: Category) -> Int {
  @items.count(item => item.takes_slot() and item.thing.category == category)
}

pub fn Entry.slots_used(self, category: Category, now: Moment) -> Int {
  if not @is_held_back and now < @posted_at + term { @slots_in(category) } else { 0 }
}

pub fn Entry.offers(self, thing: Thing) -> Bool {
  @items.any(item => not item.is_folded and item.thing == thing)
}

pub fn Entry.overlaps(self, other: Entry) -> Bool {
  @items.any(item => not item.is_folded and other.offers(item.thing))
}

// An ad's 30 days are those of the first of its slots.
pub fn Entry.began_at(self) -> Moment {
  @things().map(thing => thing.since).min() else panic("an ad has an item")
}

pub fn Entry.ends_at(self) -> Moment { @began_at() + term }

pub fn Entry.is_running(self, now: Moment) -> Bool {
  not @is_held_back and @items.all(item => item.is_folded or item.thing.is_running(now))
}

pub fn Entry.offers_all_of(self, other: Entry) -> Bool {
  other.items.all(item => item.is_folded or @offers(item.thing))
}

pub fn Entry.spans_categories(self) -> Bool {
  @items.any(
    a => @items.any(
      b => not a.is_folded and not b.is_folded and a.thing.category != b.thing.category
    )
  )
}

// An ad is listed in a category where it has a slot. But items from several stay on the list that
// they're on, or their seller could carry them to another.
pub fn Entry.listed_under(self) -> Category {
  if @kept_under is some(category) and @spans_categories() { return category }
  if @things().any(thing => thing.category == @category) { return @category }
  @lead().thing.category
}

pub fn Entry.original_id(self) -> Text { @copy_of else @id }

// Returns the items for a copy of this ad.
pub fn Entry.items_repeated(self) -> Items {
  claim result.size == @items.size
  claim every index, item in result {
    item.source == :repeat(ItemId { ad: @id, index }) and not item.is_folded and @offers(item.thing)
  }

  claim every index, item in result { thing_in(@items, index) == item.thing }

  List.filled_by(@items.size, index => {
    thing = @thing_at(index) else panic("the index is in range")
    Item { source: :repeat(ItemId { ad: @id, index }), thing }
  })
}

// Each item of the ad's own offers a thing that began with it.
pub spec fn owns_its_things(entry: Entry) -> Bool {
  every index, item in entry.items {
    if item.source is :own {
      item.thing.first_item.ad == entry.id
        and item.thing.first_item.index == index
        and item.thing.since == entry.posted_at
    }
  }
}

// That's so of a new ad, until a correction or a ruling moves a slot.
pub spec fn pays_where_sent(entry: Entry) -> Bool {
  every item in entry.items {
    item.source is not :own or item.thing.category == entry.category
  }
}

fn Entry.own_item(self, index: Size) -> Item {
  first_item = ItemId { ad: @id, index }
  Item { source: :own, thing: Thing { first_item, category: @category, since: @posted_at } }
}

pub fn Entry.repeat(edit self, index: Size, earlier: ItemId, thing: Thing) {
  require index < @items.size

  @items[index] = Item { source: :repeat(earlier), thing }
}

// Unless the ad offers `thing` already, one of the items that take a slot repeats it instead. The
// one at `likeliest` is tried first.
pub fn Entry.share_slot(edit self, likeliest: Size, earlier: ItemId, thing: Thing) {
  claim if (old self).thing_count() >= 2 { @thing_count() >= 2 }
  claim identical(self, Entry { ..old self, items: @items }) and @items.size == (old @items).size
  claim @offers(thing) or every item in @items { not item.takes_slot() }
  claim if owns_its_things(old self) {
    every each: Thing {
      if (old self).offers(each) and each.first_item.ad != @id { @offers(each) }
    }
  }

  claim every index, was in old @items {
    @items[index] == was
      or (was.takes_slot() and @items[index] == Item { source: :repeat(earlier), thing })
  }

  claim if has_separate_things(old self) and is_foreign(thing, old self) {
    has_separate_things(self) and things_in(@items).size == things_in(old @items).size
  }

  if @offers(thing) { return }
  is_open = likeliest < @items.size and @items[likeliest].takes_slot()
  index = if is_open { likeliest } else { @items.find_where(item => item.takes_slot()) else return }
  proof swaps_a_thing(self, index, Item { source: :repeat(earlier), thing })
  @repeat(index, earlier, thing)
}

// Gives a slot of its own to each thing that this ad shares with `other`. If it's a bundle only by
// what it matched, then those things are one item, and need one slot between them.
pub fn Entry.separate_from(edit self, other: Entry, is_itemized: Bool) {
  claim if owns_its_things(old self) { owns_its_things(self) }
  claim if pays_where_sent(old self) { pays_where_sent(self) }
  claim identical(self, Entry { ..old self, items: @items }) and @items.size == (old @items).size
  claim every index, item in @items { item.source is :own or item == (old @items)[index] }
  claim if every item in old @items { not (item.takes_slot() and other.offers(item.thing)) } {
    @slots() - (old self).slots()
      == cost_of_parting(old @items, other, (old self).slots(), is_itemized)
  }

  var separated = List<Thing>()
  for index in 0..@items.size {
    invariant every each: Thing {
      separated.has(each) == (other.offers(each) and things_in((old @items)[..index]).has(each))
    }

    invariant if every item in old @items { not (item.takes_slot() and other.offers(item.thing)) } {
      @slots() - (old self).slots()
        == cost_of_parting((old @items)[..index], other, (old self).slots(), is_itemized)
    }

    Item { thing, is_folded, .. } = @items[index]
    if not other.offers(thing) { continue }

    // A folded item is parted too, since a higher count would bring it back.
    if is_folded {
      @items[index] = Item { ..@own_item(index), is_folded }
      continue
    }

    has_slot = if is_itemized { separated.has(thing) } else { @slots() > 0 }
    item = Item { ..@own_item(index), is_folded: has_slot }
    separated.push(thing)
    @items[index] = item
  }
}

// What an ad that has `slots` already is charged when these items are parted from `other`.
pub spec fn cost_of_parting(items: [Item], other: Entry, slots: Int, is_itemized: Bool) -> Int {
  shared = things_in(items).count(thing => other.offers(thing))
  if is_itemized { shared } else if slots == 0 { min(shared, 1) } else { 0 }
}

// Adds items of its own to the ad, until it has `size`.
pub fn Entry.grow_to(edit self, size: Int) {
  while @items.size < size { @items.push(@own_item(@items.size)) }
}

// An added item is spare once it only repeats what the ad offers anyway. It's folded as one of the
// ad's own, so that a count brings it back in its place, along with the later ads that name it.
pub fn Entry.fold_spare_items(edit self) {
  claim if owns_its_things(old self) { owns_its_things(self) }
  claim identical(self, Entry { ..old self, items: @items }) and @items.size == (old @items).size
  claim every index, item in @items { item.source is :own or item == (old @items)[index] }

  for index in @judged_size..@items.size {
    thing = @items[index].thing
    if @items[..index].any(item => not item.is_folded and item.thing == thing) {
      @items[index] = Item { ..@own_item(index), is_folded: true }
    }
  }
}

// Makes the ad offer `count` things. Items that took a slot are the first to be folded, and those
// that offer one of `kept` are the last. Repeats are the first to be brought back.
pub fn Entry.recount(edit self, count: Int, kept: [Thing] = []) {
  require count >= 1
  claim @thing_count() == count
  claim if (old self).thing_count() == count { identical(self, old self) }
  claim if has_separate_things(old self) {
    is_fair_recount((old self).slots() - @slots(), old self, count)
  }

  claim if owns_its_things(old self) { owns_its_things(self) }
  claim if pays_where_sent(old self) { pays_where_sent(self) }
  claim identical(self, Entry { ..old self, items: @items }) and @items.size >= (old @items).size
  claim if kept.size <= count {
    every index, was in old @items {
      if was.source is not :own and not was.is_folded and kept.has(was.thing) {
        @items[index] == was
      }
    }
  }

  claim every item in @items {
    item.source is :own
      or any was in old @items { was.source == item.source and was.thing == item.thing }
  }

  spec was_separate = has_separate_things(self)
  spec had = things_in(@items).size
  while @thing_count() > count {
    invariant things_in(@items).size >= min(count, had) and things_in(@items).size <= had
    invariant if was_separate {
      has_separate_things(self)
        and (old self).slots() - @slots() == min(had - things_in(@items).size, (old self).slots())
    }

    spec before = self
    index = @items.find_last_where(item => item.takes_slot())
      else @items.find_last_where(item => not item.is_folded and not kept.has(item.thing))
      else @items.find_last_where(item => not item.is_folded)
      else panic("an ad has an item")
    proof no_more_than(@items, kept)
    @items[index].is_folded = true
    proof adds_a_thing(@items, before.items, @items[index].thing)
  }

  while @thing_count() < count {
    invariant if had >= count { things_in(@items).size == count }
    invariant if was_separate { has_separate_things(self) }
    invariant if was_separate and had >= count {
      (old self).slots() - @slots() == min(had - count, (old self).slots())
    }

    invariant if was_separate and had < count {
      0 <= @slots() - (old self).slots() <= things_in(@items).size - had
    }

    invariant if was_separate and had < count and not has_folded_repeat(old @items) {
      not has_folded_repeat(@items)
        and @slots() - (old self).slots() == things_in(@items).size - had
    }

    spec before = @items
    folded = @items.find_where(item => item.is_folded and item.source is not :own)
      else @items.find_where(item => item.is_folded)
    match folded {
      some(index) => @items[index].is_folded = false
      none => @items.push(@own_item(@items.size))
    }

    proof adds_a_thing(before, @items, @items[folded else before.size].thing)
  }
}

// Whether `restored` is the right number of slots to give back when an ad is recounted. If an
// earlier count folded an item that's a repeat, that comes back for nothing.
pub spec fn is_fair_recount(restored: Int, entry: Entry, count: Int) -> Bool {
  surplus = things_in(entry.items).size - count
  if surplus < 0 and has_folded_repeat(entry.items) {
    surplus <= restored <= 0
  } else {
    restored == min(surplus, entry.slots())
  }
}

spec fn has_folded_repeat(items: [Item]) -> Bool {
  any item in items { item.is_folded and item.source is not :own }
}

// No item of the ad repeats one of its own.
pub spec fn has_separate_things(entry: Entry) -> Bool {
  owns_its_things(entry) and every item in entry.items {
    item.source is :own
      or item.thing.first_item.ad != entry.id
      or item.thing.since != entry.posted_at
  }
}

// The thing didn't begin with this ad.
pub spec fn is_foreign(thing: Thing, entry: Entry) -> Bool {
  thing.first_item.ad != entry.id or thing.since != entry.posted_at
}
