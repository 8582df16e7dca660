// What the ledger knows of one submission. An ad offers one or more items. Each item either takes
// a slot of its own, or repeats an item of an earlier ad, and so offers the same thing.
import json { Json }
import ./ad { Category }
import ./letters { Fingerprint }

pub const term = 24h * 30  // how long a slot lasts

pub data ItemId { ad: Text, index: Size }

// Something for sale, however often it's been posted. It has one slot, and one waiting period.
pub data Thing { first_item: ItemId, category: Category, since: Moment }

pub fn Thing.is_running(self, now: Moment) -> Bool { now < @since + term }

pub type Source = own | repeat(ItemId)

// `thing` is where the chain of sources leads.
pub data Item { source: Source, thing: Thing }
pub type Items = List<Item> where not it.is_empty()

pub data Entry {
  id: Text,
  category: Category,  // The one that the seller asked for.
  fingerprint: Fingerprint,
  posted_at: Moment,
  items: Items,
  // Of two ads that offer the same thing, the one with the later turn replaces the other.
  turn: Int,
  copy_of: Text? = none,  // The first running ad with this fingerprint, whose items this repeats.
  replaced_listed_ad: Bool = false,
  is_over_limit: Bool = false,  // Such an ad is kept for moderators, but counts for nothing.
  is_removed: Bool = false,
  moved_at: Moment? = none,  // The last time that the seller moved this ad to the top.
}

pub type Verdict = new | edit_ | repost | bundle
pub Verdict is Json { edit_ as "edit" }

pub fn Entry.verdict(self) -> Verdict {
  if @thing_count() > 1 { return :bundle }
  if @slots() > 0 { return :new }
  if @replaced_listed_ad { :edit_ } else { :repost }
}

pub fn Entry.thing_count(self) -> Int { Set.of(@items.map(item => item.thing.first_item)).size }

// How many slots the ad takes, or would if it weren't over the limit.
pub fn Entry.slots(self) -> Int { @items.count(item => item.source is :own) }

pub fn Entry.slots_held(self, category: Category, now: Moment) -> Int {
  is_held = not @is_over_limit and @category == category and now < @posted_at + term
  if is_held { @slots() } else { 0 }
}

pub fn Entry.offers(self, thing: Thing) -> Bool { @items.any(item => item.thing == thing) }

pub fn Entry.overlaps(self, other: Entry) -> Bool { @items.any(item => other.offers(item.thing)) }

// An ad ends with the first of its slots.
pub fn Entry.ends_at(self) -> Moment {
  (@items.map(item => item.thing.since).min() else panic("an ad has an item")) + term
}

pub fn Entry.is_running(self, now: Moment) -> Bool {
  not @is_over_limit and @items.all(item => item.thing.is_running(now))
}

// An ad is only listed in a category where it has a slot.
pub fn Entry.listed_under(self) -> Category {
  if @items.any(item => item.thing.category == @category) { return @category }
  @items[0].thing.category
}

pub fn Entry.original_id(self) -> Text { @copy_of else @id }

// Returns the items for a copy of this ad.
pub fn Entry.items_repeated(self) -> Items {
  List.filled_by(@items.size, index => {
    Item { source: :repeat(ItemId { ad: @id, index }), thing: @items[index].thing }
  })
}
