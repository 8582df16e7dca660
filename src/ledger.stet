// One seller's allowance. It keeps no counters: slots and waiting periods are worked out from the
// ads, so there's nothing that could drift from them.
part allotting
part holding
part placing
part precedents
part recategorizing
part refunds
part rulings
part soundness
part upgrade
part versions
part weeks
part proofs/counts
part proofs/moves
part proofs/refunding
part proofs/slots
part proofs/sources

import json { Json }
import server/store
import ./ad { Category }
import ./entry {
  Correction, cost_of_parting, Entry, pays_where_sent, owns_its_things, has_separate_things,
  is_fair_recount, is_foreign, is_offered, Item, ItemId, Items, term, Thing, thing_in, things_in,
}
import ./letters { Fingerprint }
import ./proofs/lists

pub const free_slots = 3            // in each category
pub const waiting_period = 24h * 7  // between two moves to the top

// These bound what one seller can make the server store and compare.
pub const max_submissions = 200  // in one term
const kept_for = term * 3

pub type Status = listed | replaced | removed | ended | over_limit | mixed_categories
pub Status is Json

pub type Refusal = not_listed | too_soon | too_late | over_limit

pub type Ledger {
  pub readonly entries: List<Entry> = [],   // oldest first
  pub readonly rulings: List<Ruling> = [],  // oldest first
  pub readonly turns: Int = 0,
  pub readonly weeks: List<Week> = [],
}
  // Nothing that a seller does, and no passing of time, drops a ruling.
  claim every method except [rule] { @rulings == old @rulings }

pub Ledger is store.Row {
  version = 2
  fn upgrade(take old: LedgerV1) -> Ledger { old.upgraded() }
}

pub fn Ledger.new() -> Ledger {
  claim every now: Moment { is_sound(result.entries, now) }

  Ledger {}
}

pub fn Ledger.find(self, id: Str) -> Size? { @entries.find_where(entry => entry.id == id) }

// For the id of a submission that's known to be this seller's.
pub fn Ledger.position(self, id: Str) -> Size {
  @find(id) else panic("every submission is in its seller's ledger")
}

pub fn Ledger.slots_used(self, category: Category, now: Moment) -> Int {
  claim result == slots_taken(@entries, category, now)

  @entries.sum(entry => entry.slots_used(category, now))
}

fn Ledger.all_slots(self, now: Moment) -> Int {
  claim result == slots_in_all(@entries, now) by { adds_up_categories(@entries, now) }

  Category.all.sum(category => @slots_used(category, now))
}

// Each item of an ad's own takes a slot for 30 days, even if the ad is deleted or replaced.
pub spec fn slots_taken(entries: [Entry], category: Category, now: Moment) -> Int {
  entries.sum(entry => {
    own_items = entry.items.count(item => {
      item.source is :own and not item.is_folded and item.thing.category == category
    })

    if now < entry.posted_at + 24h * 30 and not entry.is_held_back { own_items } else { 0 }
  })
}

// Returns when each slot that's in use ends, soonest first.
pub fn Ledger.slot_ends(self, category: Category, now: Moment) -> List<Moment> {
  claim result.size == @slots_used(category, now) by {
    lists.flat_map_size(
      @entries,
      entry => List.filled(entry.slots_used(category, now), entry.posted_at + term),
      entry => entry.slots_used(category, now),
    )
  }

  claim every end in result { now < end }

  @entries
    .flat_map(entry => List.filled(entry.slots_used(category, now), entry.posted_at + term))
    .sorted()
}

pub fn Ledger.status(self, entry: Entry, now: Moment) -> Status {
  if entry.is_held_back {
    return if entry.is_mixed { :mixed_categories } else { :over_limit }
  }

  if entry.is_removed { return :removed }
  if not entry.is_running(now) { return :ended }
  if @entries.any(other => replaces(other, entry)) { :replaced } else { :listed }
}

// Returns the things that are on the list, in whichever ad.
pub fn Ledger.listed_things(self, now: Moment) -> List<Thing> {
  claim every thing: Thing { result.has(thing) == @is_on_list(thing, now) }

  @entries.filter(entry => @status(entry, now) is :listed).flat_map(entry => entry.things())
}

pub spec fn Ledger.is_on_list(self, thing: Thing, now: Moment) -> Bool {
  any entry in @entries { entry.offers(thing) and @status(entry, now) is :listed }
}

fn replaces(later: Entry, earlier: Entry) -> Bool {
  later.turn > earlier.turn and not later.is_held_back and later.overlaps(earlier)
}

// Returns when a thing last went to the top, by being new or by a move of any ad that offers it.
fn Ledger.last_on_top(self, thing: Thing) -> Moment {
  claim result == week_start(thing, @weeks)
    or any entry in @entries { entry.moved_at == result and entry.offers(thing) }
  claim result >= week_start(thing, @weeks)
  claim every entry in @entries {
    if entry.moved_at is some(moved_at) and entry.offers(thing) { result >= moved_at }
  }

  var latest = first_on_top(thing, @weeks)
  for entry in @entries {
    if entry.moved_at is some(moved_at) and entry.offers(thing) { latest = max(latest, moved_at) }
  }

  latest
}

// The list is sorted by this, latest first. No item lifts another that's in the same ad.
pub fn Ledger.top_at(self, entry: Entry) -> Moment {
  entry.things().map(thing => @last_on_top(thing)).min() else panic("an ad has an item")
}

pub fn Ledger.next_move_at(self, entry: Entry) -> Moment {
  claim every now: Moment { (now >= result) == has_waited(entry, @entries, @weeks, now) }

  latest = entry.things().map(thing => @last_on_top(thing)).max() else panic("an ad has an item")
  latest + waiting_period
}

// Each thing in the ad has waited out its first week, and a week since any ad that offers it moved.
spec fn has_waited(entry: Entry, entries: [Entry], weeks: [Week], now: Moment) -> Bool {
  every item in entry.items {
    item.is_folded
      or now >= week_start(item.thing, weeks) + 24h * 7 and every other in entries {
        if other.moved_at is some(moved_at) and other.offers(item.thing) {
          now >= moved_at + 24h * 7
        }
      }
  }
}

pub fn Ledger.move_to_top(edit self, at: Size, now: Moment) {
  require at < @entries.size

  claim if is_sound(old @entries, now) { is_sound(@entries, now) }
  claim if succeeds { has_waited((old @entries)[at], old @entries, @weeks, now) }
  claim succeeds
    == ((old self).status((old @entries)[at], now) is :listed
      and now >= (old self).next_move_at((old @entries)[at]))
  claim if succeeds { @entries[at].moved_at == now } else { identical(self, old self) }

  if @status(@entries[at], now) is not :listed { fail Refusal.not_listed }
  if now < @next_move_at(@entries[at]) { fail Refusal.too_soon }
  @entries[at].moved_at = now
}

// Takes an ad off the list. Its slot stays in use.
pub fn Ledger.remove(edit self, at: Size, now: Moment) {
  require at < @entries.size

  claim every category: Category {
    @slots_used(category, now) == (old self).slots_used(category, now)
  }

  claim if is_sound(old @entries, now) { is_sound(@entries, now) }
  claim succeeds == ((old self).status((old @entries)[at], now) is :listed)
  claim if succeeds { @status(@entries[at], now) is :removed } else { identical(self, old self) }

  if @status(@entries[at], now) is not :listed { fail Refusal.not_listed }
  @entries[at].is_removed = true
}

pub fn Ledger.is_flooded(self, now: Moment) -> Bool {
  @entries.count(entry => now < entry.posted_at + term) >= max_submissions
}

// Drops the ads that ended long ago, and returns their ids.
pub fn Ledger.forget_old(edit self, now: Moment) -> List<Text> {
  claim every category: Category {
    slots_taken(@entries, category, now) == slots_taken(old @entries, category, now)
  }

  claim if is_sound(old @entries, now) { is_sound(@entries, now) } by {
    forgetting_is_sound(old @entries, now)
  }

  claim @entries == (old @entries).filter(entry => not is_old(entry, now))
  claim result == old_ids(old @entries, now)

  forgotten = @entries.filter(entry => is_old(entry, now)).map(entry => entry.id)
  @entries.retain(entry => not is_old(entry, now))
  @weeks.retain(week => now < week.thing.since + kept_for + term)
  forgotten
}

pub fn is_old(entry: Entry, now: Moment) -> Bool { now >= entry.posted_at + kept_for }

pub spec fn old_ids(entries: [Entry], now: Moment) -> [Text] {
  entries.filter(entry => is_old(entry, now)).map(entry => entry.id)
}

pub data Arrival {
  id: Text,
  category: Category,
  fingerprint: Fingerprint,
  at: Moment,
  repeats: List<ItemId?>,       // For each of its items, the earlier one that it seems to repeat.
  protected: List<Thing> = [],  // It may not offer these, whatever it offered last time.
} where not repeats.is_empty()

// Returns the running ad that differs from this one only in capitals, spacing or punctuation.
pub fn Ledger.twin(self, fingerprint: Fingerprint, now: Moment) -> read Entry? {
  claim (result is none) == every entry in @entries {
    entry.fingerprint != fingerprint or not entry.is_running(now)
  }

  claim if result is some(found) {
    @entries.has(found) and found.fingerprint == fingerprint and found.is_running(now)
  }

  @entries.first_where(entry => entry.fingerprint == fingerprint and entry.is_running(now))
}

// Returns the latest ad with this wording, even if it has ended or was held back.
fn Ledger.last_time(self, fingerprint: Fingerprint) -> read Entry? {
  @entries.last_where(entry => entry.fingerprint == fingerprint)
}

// Returns, for each of an ad's items, what it offers if a submission may repeat that.
pub fn repeatable(entry: Entry, ruled_out: [Thing], now: Moment) -> List<Thing?> {
  claim result.size == entry.items.size
  claim every index, open in result {
    thing = thing_in(entry.items, index)
    is_open = thing is some(each) and each.is_running(now) and not ruled_out.has(each)
    thing is not none and open == if is_open and not entry.is_held_back { thing } else { none }
  }

  entry.items_repeated().map(item => {
    is_open = not entry.is_held_back and item.thing.is_running(now)
    if is_open and not ruled_out.has(item.thing) { some(item.thing) } else { none }
  })
}

pub fn Ledger.submit(edit self, arrival: Arrival) -> Entry {
  claim @entries == old @entries + [result]
  claim if is_sound(old @entries, arrival.at) and is_unused(arrival.id, old @entries) {
    is_sound(@entries, arrival.at)
  }

  // Nobody posts their way over the limit.
  claim every category: Category {
    slots_taken(@entries, category, arrival.at)
      <= max(3, slots_taken(old @entries, category, arrival.at))
  }

  // What an ad is said to take is what it takes, except at the last moment that a clock can show.
  claim if arrival.at < arrival.at + term {
    every category: Category {
      is_charged = category == arrival.category and not result.is_held_back
      @slots_used(category, arrival.at) - (old self).slots_used(category, arrival.at)
        == if is_charged { result.slots() } else { 0 }
    }
  }

  // An ad is held back only for that, or for bringing together items from several categories.
  claim result.is_held_back
    == (result.is_mixed
      or (result.slots() > 0
        and (old self).slots_used(arrival.category, arrival.at) + result.slots() > 3))
  claim result.is_mixed
    == (not is_in_one_category(result) and every other in old @entries {
      is_excuse = not other.is_split or (old self).status(other, arrival.at) is :listed
      not (other.is_running(arrival.at) and is_excuse and offers_all(other, result))
    })

  // No item is put on another list than its slot's, unless a running ad has them all there already.
  claim if not result.is_held_back and result.listed_under() returns list {
    every item in result.items { item.is_folded or item.thing.category == list }
      or any other in old @entries {
        other.is_running(arrival.at) and offers_all(other, result) and other.listed_under() == list
      }
  }

  // A copy of a running ad is never new, and takes no slot.
  claim if (old @entries).any(
    it => it.fingerprint == arrival.fingerprint and it.is_running(arrival.at)
  ) {
    result.slots() == 0 and result.verdict() is not :new
  }

  // A bundle that's sent again, once it has ended or been held back, doesn't pay twice for an item.
  claim if (old self).has_no_precedent(arrival.fingerprint, arrival.at)
      and (old self).last_time(arrival.fingerprint) is some(last_time)
      and last_time.thing_count() > 1 {
    result.thing_count() >= 2
      and pays_for_none_twice(result, last_time.items, arrival.protected, old @entries)
  }

  // An edit or a repost takes no slot, and no submission restarts a waiting period.
  claim if result.verdict() is :edit_ | :repost {
    every category: Category {
      @slots_used(category, arrival.at) == (old self).slots_used(category, arrival.at)
    }
  }

  claim result.moved_at is none
  claim result.id == arrival.id and result.category == arrival.category and not result.is_removed

  // An item without a slot is something that an earlier ad offered, and so has that ad's wait.
  claim is_backed(result.items, old @entries)

  // An edit or a repost has the `next_move_at` of the ad that it repeats. If that's a bundle, it
  // has the wait of its own item alone, which may be shorter.
  claim if result.verdict() is :edit_ | :repost {
    every original in old @entries {
      if original.overlaps(result) and original.thing_count() == 1 {
        @next_move_at(result) == (old self).next_move_at(original)
      }
    }
  }

  // The same goes for a bundle that's posted again whole, and no earlier ad's wait changes.
  claim every original in old @entries {
    if offer_the_same(result, original)
        and @next_move_at(result) returns next
        and (old self).next_move_at(original) returns was {
      next == was
    }
  } by {
    has_same_wait(result, original, old @entries, @weeks)
  }

  claim every entry in old @entries {
    entry.thing_count() == 0 or @next_move_at(entry) == (old self).next_move_at(entry)
  }

  // The rulings hold: a copy offers just what its twin does, and any other ad follows them.
  claim result.fingerprint == arrival.fingerprint and result.posted_at == arrival.at
  claim match (old self).twin(arrival.fingerprint, arrival.at) {
    some(original) => offer_the_same(result, original) and every index in 0..original.items.size {
      thing_in(result.items, index) == thing_in(original.items, index)
    }
    none => keeps_apart(result, old self)
      and has_ruled_count(result, old @rulings)
      and keeps_together(result, old self)
  }

  // Where no copy or ruling comes first, a single item is what was proposed, if that may be
  // repeated. It gets another of that ad's things only if both are in an ad that has had an item
  // folded. So if none was ever folded, it's just the thing that was proposed.
  claim if (old self).has_no_precedent(arrival.fingerprint, arrival.at)
      and result.verdict() is not :bundle {
    has_folded = any entry in old @entries {
      any item in entry.items { item.is_folded }
    }

    is_as_proposed(result.items, arrival, old self, may_be_allotted: has_folded)
  }

  // An ad takes down none but those that it shares a thing with.
  claim every entry in old @entries {
    result.overlaps(entry) or @status(entry, arrival.at) == (old self).status(entry, arrival.at)
  }

  Arrival { category, at: now, .. } = arrival
  var entry = @entry_for(arrival)
  @turns = entry.turn
  entry.replaced_listed_ad =
    @entries.any(other => other.overlaps(entry) and @status(other, now) is :listed)
  if entry.spans_categories() {
    match @entries.last_where(other => other.offers_all_of(entry) and @excuses_mixing(other, now)) {
      some(other) => entry.kept_under = other.listed_under()
      none => entry.is_mixed = true
    }
  }

  is_over_limit = entry.slots() > 0 and @slots_used(category, now) + entry.slots() > free_slots
  entry.is_held_back = entry.is_mixed or is_over_limit
  proof pays_in_one_category(entry)
  @entries.push(entry)
  entry
}

// Returns an entry with the items that a submission has, once copies and rulings are allowed for.
fn Ledger.entry_for(self, arrival: Arrival) -> Entry {
  claim is_backed(result.items, @entries) and owns_its_things(result) and pays_where_sent(result)

  spec has_no_precedent = @has_no_precedent(arrival.fingerprint, arrival.at)
  claim if has_no_precedent
      and @last_time(arrival.fingerprint) is some(last_time)
      and last_time.thing_count() > 1 {
    result.thing_count() >= 2
      and pays_for_none_twice(result, last_time.items, arrival.protected, @entries)
  }

  claim if has_no_precedent and result.thing_count() <= 1 {
    is_as_proposed(result.items, arrival, self, may_be_allotted: true)
  }

  Arrival { id, category, fingerprint, at: now, .. } = arrival
  twin = @twin(fingerprint, now)
  items = if twin is some(original) { original.items_repeated() } else { @items_of(arrival) }
  var entry = Entry {
    id,
    category,
    fingerprint,
    posted_at: now,
    items,
    judged_size: @judged_size(arrival),
    turn: @turns + 1,
    copy_of: twin?.id,
  }

  if twin is none {
    entry = @allotted(entry, @entries.size, @origins(), arrival.protected)
    @follow_versions(edit entry, arrival.protected)
    if @last_time(fingerprint) is some(last_time) and last_time.thing_count() > 1 {
      @follow_last_time(edit entry, last_time, arrival.protected)
    }

    @follow_precedents(edit entry)
  }

  entry
}

// A bundle that was held back, or has ended, may not be read or matched as it was then. That
// mustn't hide any of its items, or charge again for one that still has a slot.
fn Ledger.follow_last_time(self, edit entry: Entry, last_time: Entry, protected: [Thing]) {
  require last_time.thing_count() > 1

  claim entry.thing_count() >= 2
  claim if is_backed((old entry).items, @entries) { is_backed(entry.items, @entries) }
  claim identical(entry, Entry { ..old entry, items: entry.items })
  claim if keeps_apart(old entry, self) { keeps_apart(entry, self) }
  claim if owns_its_things(old entry) { owns_its_things(entry) }
  claim if pays_where_sent(old entry) { pays_where_sent(entry) }
  claim if @has_no_precedent(entry.fingerprint, entry.posted_at) and owns_its_things(old entry) {
    pays_for_none_twice(entry, last_time.items, protected, @entries)
  }

  entry.recount(max(entry.thing_count(), last_time.thing_count()))
  ruled_out = @ruled_out(entry.fingerprint)
  for index, was in last_time.items {
    invariant if owns_its_things(old entry) { owns_its_things(entry) }
    invariant if @has_no_precedent(entry.fingerprint, entry.posted_at)
        and owns_its_things(old entry) {
      pays_for_none_twice(entry, last_time.items[..index], protected, @entries)
    }

    if was.is_folded or not was.thing.is_running(entry.posted_at) { continue }
    if ruled_out.has(was.thing) or protected.has(was.thing) { continue }
    entry.share_slot(index, first_offer(@entries, was.thing) else continue, was.thing)
  }
}

// Returns the earliest item that offers a thing, outside the ads that were held back.
fn first_offer(entries: [Entry], thing: Thing) -> ItemId? {
  entry = try entries.first_where(each => not each.is_held_back and each.offers(thing))
  ItemId {
    ad: entry.id,
    index: try entry.items.find_where(it => not it.is_folded and it.thing == thing),
  }
}

// Each item that's a repeat names an ad that offers its thing, and that wasn't held back.
spec fn is_backed(items: [Item], entries: [Entry]) -> Bool {
  every item in items {
    if item.source is :repeat(earlier) {
      any entry in entries {
        entry.id == earlier.ad
          and earlier.index < entry.items.size
          and not entry.is_held_back
          and entry.offers(item.thing)
      }
    }
  }
}

// If the ad takes a slot, then it shares each one that's still running from the last time.
spec fn pays_for_none_twice(
  entry: Entry,
  last_time: [Item],
  protected: [Thing],
  entries: [Entry],
) -> Bool {
  every item in entry.items { not item.takes_slot() } or every was in last_time {
    has_slot = was.thing.is_running(entry.posted_at)
      and was.thing.first_item.ad != entry.id
      and any other in entries { not other.is_held_back and other.offers(was.thing) }
    was.is_folded or not has_slot or protected.has(was.thing) or entry.offers(was.thing)
  }
}

spec fn is_in_one_category(entry: Entry) -> Bool {
  every a in entry.items {
    every b in entry.items {
      a.is_folded or b.is_folded or a.thing.category == b.thing.category
    }
  }
}

spec fn offers_all(entry: Entry, other: Entry) -> Bool {
  every item in other.items { item.is_folded or entry.offers(item.thing) }
}

spec fn offer_the_same(a: Entry, b: Entry) -> Bool { offers_all(a, b) and offers_all(b, a) }

// Whether an ad with this wording would be no copy, and has no ruling to follow.
pub spec fn Ledger.has_no_precedent(self, fingerprint: Fingerprint, now: Moment) -> Bool {
  @twin(fingerprint, now) is none
    and every ruling in @rulings { ruling.is_overturned or not ruling.is_about(fingerprint) }
}

// Returns the thing that an earlier item offers, if that's running and its ad wasn't held back.
pub spec fn Ledger.running_thing(self, item: ItemId, now: Moment) -> Thing? {
  source = try @entries.first_where(entry => entry.id == item.ad)
  thing = try thing_in(source.items, item.index)
  if thing.is_running(now) and not source.is_held_back { thing } else { none }
}

pub spec fn is_as_proposed(
  items: [Item],
  arrival: Arrival,
  ledger: Ledger,
  may_be_allotted: Bool,
) -> Bool {
  items.size == arrival.repeats.size and every index, item in items {
    not item.is_folded
      and if arrival.repeats[index] is some(earlier)
          and ledger.running_thing(earlier, arrival.at) is some(thing) {
            is_allotted =
              is_in_source(item, ledger.entries) and are_pooled(thing, item.thing, ledger.entries)
            item.source == :repeat(earlier)
              and (item.thing == thing or (may_be_allotted and is_allotted))
          } else {
            item.source is :own and item.thing.first_item.ad == arrival.id
          }
  }
}

// A proposed match counts only if that item may be repeated.
fn Ledger.items_of(self, arrival: Arrival) -> Items {
  claim is_backed(result, @entries)
  claim if @has_no_precedent(arrival.fingerprint, arrival.at) {
    is_as_proposed(result, arrival, self, may_be_allotted: false)
  }

  claim every item in result {
    item.source is :own or not is_ruled_out(item.thing, arrival.fingerprint, self)
  }

  ruled_out = @ruled_out(arrival.fingerprint)
  List.filled_by(arrival.repeats.size, index => {
    if arrival.repeats[index] is some(earlier) {
      things = repeatable(@entries[@position(earlier.ad)], ruled_out, arrival.at)
      if things[earlier.index] is some(thing) { return Item { source: :repeat(earlier), thing } }
    }

    first_item = ItemId { ad: arrival.id, index }
    Item {
      source: :own,
      thing: Thing { first_item, category: arrival.category, since: arrival.at },
    }
  })
}

fn Ledger.thing_of(self, item: ItemId) -> Thing? {
  entry = try @entries.first_where(each => each.id == item.ad)
  entry.thing_at(item.index)
}
