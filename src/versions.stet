// Two ads are versions if they offer just the same items, leaving counts aside. Moderators rule on
// whichever is listed, so a ruling may have to fix the others.
part of ledger

// Returns how many items a submission has by its wording, and not by a count.
fn Ledger.judged_size(self, arrival: Arrival) -> Size {
  if @twin(arrival.fingerprint, arrival.at) is some(original) { return original.judged_size }

  // An ad that repeats the whole of a counted one is proposed with the items that the count added.
  proposed = arrival.repeats.find_where(repeat => {
    repeat is some(earlier) and earlier.index >= @entries[@position(earlier.ad)].judged_size
  }) else arrival.repeats.size

  last_time = @last_time(arrival.fingerprint).map(it => min(it.judged_size, it.thing_count()))
  max(proposed, last_time else 1)
}

// Returns the positions of an ad's versions, oldest first. These include the ad and its copies.
fn Ledger.versions_of(self, entry: Entry) -> List<Size> {
  claim every at in result { at < @entries.size and not @entries[at].is_held_back }
  claim every at, other in @entries {
    if other == entry { result.is_empty() or result.has(at) }
  }

  if entry.is_held_back { return [] }
  origins = @origins()
  things = judged_things(entry, origins)
  var versions = List<Size>()
  for at, other in @entries {
    invariant every each in 0..at {
      if @entries[each] == entry { versions.has(each) }
    }

    if not other.is_held_back and judged_things(other, origins) == things { versions.push(at) }
  }

  versions
}

// Returns what each item would offer if no count had folded any.
pub fn Ledger.origins(self) -> Map<ItemId, Thing> {
  var origins = Map<ItemId, Thing>()
  for entry in @entries {
    for index, item in entry.items {
      origins[ItemId { ad: entry.id, index }] = origin_of(item, origins)
    }
  }

  origins
}

fn origin_of(item: Item, origins: Map<ItemId, Thing>) -> Thing {
  if item.source is :repeat(earlier) { origins.get(earlier) else item.thing } else { item.thing }
}

fn judged_things(entry: Entry, origins: Map<ItemId, Thing>) -> Set<Thing> {
  Set.of(entry.items.first_items(entry.judged_size).map(item => origin_of(item, origins)))
}

// How many things a version may be left with. One with no count of its own has a range, since it
// follows the ad that it repeats.
data Bounds { least: Int, most: Int }

// Returns the bounds that a ruling puts on its ad's versions. Only a count has any.
fn Ledger.version_bounds(self, ruling: Ruling) -> Map<Size, Bounds> {
  :items(count) = ruling.decision else return Map()
  @bounds_after_count(@position(ruling.ad.id), count)
}

// Returns the bounds that a count of the ad at `ruled` puts on its versions, by their positions.
// It's empty if the ad has no other version. Copies are left to follow their originals.
fn Ledger.bounds_after_count(self, ruled: Size, count: ItemCount) -> Map<Size, Bounds> {
  require ruled < @entries.size

  claim every at, bounds in result {
    at < @entries.size and not @entries[at].is_held_back and are_due(bounds, at, ruled, count, self)
  }

  claim result.is_empty() or @entries[ruled].copy_of is not none or result.has(ruled)

  var bounds = Map<Size, Bounds>()
  versions = @versions_of(@entries[ruled]).filter(at => @entries[at].copy_of is none)
  if versions.size < 2 { return bounds }

  is_lower = count < max(@entries[ruled].thing_count(), @entries[ruled].judged_size)
  for at in versions {
    invariant every each, due in bounds {
      each < @entries.size
        and not @entries[each].is_held_back
        and are_due(due, each, ruled, count, self)
    }

    had = @entries[at].thing_count()
    bounds[at] = if at == ruled {
      Bounds { least: count, most: count }
    } else if @ruled_count(@entries[at].fingerprint) is not none {
      Bounds { least: had, most: had }
    } else if is_lower {
      Bounds { least: min(had, count), most: count }
    } else {
      Bounds { least: had, most: max(had, count) }
    }
  }

  bounds
}

// The counted ad gets its count, and a version with a count of its own stays as it is. Any other
// comes down to a lower count, and may follow the ad that it repeats up to it.
spec fn are_due(bounds: Bounds, at: Int, ruled: Int, count: Int, ledger: Ledger) -> Bool {
  version = ledger.entries.get(at) else return false
  counted = ledger.entries.get(ruled) else return false
  had = things_in(version.items).size
  (bounds.least, bounds.most)
    == if at == ruled {
      (count, count)
    } else if is_counted(version.fingerprint, ledger.rulings) {
      (had, had)
    } else if count < things_in(counted.items).size or count < counted.judged_size {
      (min(had, count), count)
    } else {
      (had, max(had, count))
    }
}

// Brings each version within its bounds, and carries that on to the ads that repeat it. An item's
// slot ends up with the earliest version that has it, whichever was counted first.
fn Ledger.recount_versions(edit self, bounds: Map<Size, Bounds>) {
  claim has_same_ads(@entries, old @entries)
  claim every at, entry in old @entries { bounds.has(at) or @entries[at].slots() == entry.slots() }
  claim every now: Moment {
    if is_sound(old @entries, now) { is_sound(@entries, now) }
  }

  claim every now: Moment {
    if is_sound(old @entries, now) { are_fitted(@entries, @entries.size, bounds, @rulings, now) }
  }

  origins = @origins()
  var versions = List<Size>()
  for at in 0..@entries.size {
    invariant every now: Moment {
      if is_traceable(old @entries, now) { are_fitted(@entries, at, bounds, @rulings, now) }
    }

    invariant every now: Moment {
      if is_traceable(old @entries, now) { is_sound_up_to(@entries, at, now) }
    }

    followed = @following_sources(at, origins)
    proof following_is_traceable(@entries, at, followed)
    @entries[at] = followed

    fitted = @fitted(at, bounds.get(at) else continue, versions)
    proof fitting_is_sound(@entries, at, fitted)
    proof fits_one_more(@entries, at, fitted, versions, bounds, @rulings)
    @entries[at] = fitted
    versions.push(at)
  }
}

fn Ledger.fitted(self, at: Size, bounds: Bounds, earlier_versions: [Size]) -> Entry {
  require at < @entries.size

  claim is_refit(result, @entries[at], @entries[..at])
  claim if has_separate_things(@entries[at]) and are_all_foreign(@entries[..at], @entries[at]) {
    bounds.least <= things_in(result.items).size <= bounds.most
  }

  claim if owns_its_things(@entries[at]) and not was_parted(result.fingerprint, @rulings) {
    shares_every_slot(result, @entries[..at], earlier_versions)
  }

  var entry = copy @entries[at]
  if entry.thing_count() < bounds.least { entry.fold_spare_items() }
  entry.recount(entry.thing_count().clamp(bounds.least, bounds.most))
  share_slots(edit entry, @entries[..at], earlier_versions, @ruled_out(entry.fingerprint))
  entry
}

// If a count or its last posting gives a submission more items than it was judged to have, those
// are first the ones that its versions have paid for.
fn Ledger.follow_versions(self, edit entry: Entry, protected: [Thing]) {
  claim if is_backed((old entry).items, @entries) { is_backed(entry.items, @entries) }
  claim identical(entry, Entry { ..old entry, items: entry.items })
  claim if keeps_apart(old entry, self) { keeps_apart(entry, self) }
  claim if owns_its_things(old entry) { owns_its_things(entry) }
  claim if pays_where_sent(old entry) { pays_where_sent(entry) }
  claim identical(entry, old entry)
    or not @has_no_precedent(entry.fingerprint, entry.posted_at)
    or (@last_time(entry.fingerprint) is some(last_time) and last_time.thing_count() > 1)

  count = @ruled_count(entry.fingerprint) else @last_time(entry.fingerprint)?.thing_count() else 1
  if count <= max(entry.thing_count(), 1) or entry.judged_size > entry.items.size { return }
  versions = @versions_of(entry)
  if versions.is_empty() { return }

  entry.recount(count)
  share_slots(edit entry, @entries, versions, @ruled_out(entry.fingerprint) + protected)
}

// Leaves an ad with a slot of its own only if it offers all that its earlier versions have one for.
// That includes a repeat that a count has folded, whose slot is in the ad that it repeats.
fn share_slots(edit entry: Entry, earlier: [Entry], versions: [Size], ruled_out: [Thing]) {
  claim identical(entry, Entry { ..old entry, items: entry.items })
  claim only_shares(entry.items, (old entry).items, earlier, ruled_out)
  spec is_separate = has_separate_things(old entry) and are_all_foreign(earlier, old entry)
  claim if is_separate {
    things_in(entry.items).size == things_in((old entry).items).size
  }

  spec is_free = owns_its_things(old entry) and every thing: Thing { not ruled_out.has(thing) }
  claim if is_free { shares_every_slot(entry, earlier, versions) }

  for done, at in versions {
    invariant if is_free {
      owns_its_things(entry) and shares_every_slot(entry, earlier, versions[..done])
    }

    if entry.slots() == 0 { return }
    for index, item in earlier[at].items {
      invariant if is_separate {
        has_separate_things(entry)
          and things_in(entry.items).size == things_in((old entry).items).size
      }

      invariant if is_free {
        owns_its_things(entry)
          and shares_every_slot(entry, earlier, versions[..done])
          and (earlier[at].is_held_back or shares_slots_of(entry, earlier[at].items[..index]))
      }

      if (item.is_folded and item.source is :own) or entry.offers(item.thing) { continue }
      if not item.thing.is_running(entry.posted_at) or ruled_out.has(item.thing) { continue }
      entry.share_slot(index, first_offer(earlier, item.thing) else continue, item.thing)
    }
  }
}

// Each item is as it was, or has given up its slot to repeat an earlier ad's.
spec fn only_shares(items: [Item], before: [Item], earlier: [Entry], ruled_out: [Thing]) -> Bool {
  items.size == before.size and every index, item in items {
    item == before[index]
      or (item.source is not :own and is_backed([item], earlier) and not ruled_out.has(item.thing))
  }
}

// An ad and the one that it repeats, by their positions.
data Link { ad: Size, source: Size }

// Returns the ruling that would have named the misjudged ad. That's this one, unless it parts two
// ads that are joined only through other versions. The weakest match between them is then the
// likeliest to be wrong. Returns none if only copies and rulings of `same` join them.
pub fn Ledger.fix_for(self, ruling: Ruling, scores: Map<ItemId, Int>) -> Ruling? {
  claim result == ruling
    or (ruling.decision is :different(other)
      and other.fingerprint != ruling.ad.fingerprint
      and (result is none or result?.decision is some(:different(_))))
  claim result is none or result?.at == ruling.at

  // No copy is fixed in place of the ad that was named.
  claim if result is some(fix) and fix != ruling {
    any entry in @entries { is_named(fix.ad, entry) and entry.copy_of is none }
  }

  claim if result is some(fix)
      and names_later_ad_first(ruling, @entries)
      and @entries.all_distinct(entry => entry.id) {
    names_later_ad_first(fix, @entries)
  }

  :different(other) = ruling.decision else return ruling
  if other.fingerprint == ruling.ad.fingerprint { return ruling }
  (later, earlier) = (@position(ruling.ad.id), @position(other.id))
  shared = @entries[later].things().filter(thing => @entries[earlier].offers(thing))
  ways = shared.map(thing => @way_between(later, earlier, thing))
  if ways.all(way => way.size < 2) { return ruling }

  links = ways.flat_map(way => way)
  versions = @versions_of(@entries[later]) + @versions_of(@entries[earlier])
  if not links.all(link => versions.has(link.ad) and versions.has(link.source)) { return ruling }

  // One ad is fixed, so it has to be on the way of each thing.
  cuts = ways[0].filter_map(link => {
    if ways.all(way => way.any(each => each.ad == link.ad)) {
      @cut_at(link, earlier, shared)
    } else {
      none
    }
  })

  if cuts.is_empty() { return ruling }
  tied = shared.flat_map(thing => @links_ruled_same(thing, ruling)).map(link => link.ad)
  matches = cuts.filter(link => @entries[link.ad].copy_of is none and not tied.has(link.ad))
  weakest = try matches.min_by(link => (match_score(@entries[link.ad], shared, scores), -link.ad))
  Ruling { ..ruling, ad: @named(weakest.ad), decision: :different(@named(weakest.source)) }
}

// Pairs a link's ad with an earlier one that it has just the `shared` things in common with.
// Parting those two then leaves a bundle's other items with its other versions.
fn Ledger.cut_at(self, link: Link, earlier: Size, shared: [Thing]) -> Link? {
  claim if result is some(cut) { cut.source < cut.ad }

  entry = @entries[link.ad]
  judged = entry.items.first_items(entry.judged_size).filter(item => not item.is_folded)
  source = try [link.source, earlier].first_where(at => {
    at < link.ad and judged.all(item => @entries[at].offers(item.thing) == shared.has(item.thing))
  })

  Link { ad: link.ad, source }
}

// Returns the lowest score by which an ad matched any of these things. One that matched as a whole
// has a score for its first item alone.
fn match_score(entry: Entry, things: [Thing], scores: Map<ItemId, Int>) -> Int {
  matched = List.filled_by(entry.items.size, index => {
    if things.has(try entry.thing_at(index)) {
      scores.get(ItemId { ad: entry.id, index })
    } else {
      none
    }
  })

  matched.filter_map(score => score).min() else scores.get(ItemId { ad: entry.id, index: 0 }) else 0
}

// Returns the links that join two ads that offer a thing.
fn Ledger.way_between(self, a: Size, b: Size, thing: Thing) -> List<Link> {
  claim every link in result { link.source < link.ad }

  (from_a, from_b) = (@links_back(a, thing), @links_back(b, thing))
  from_a.filter(link => not from_b.has(link)) + from_b.filter(link => not from_a.has(link))
}

// Returns the links from an ad back to the one that took the thing's slot.
fn Ledger.links_back(self, from: Size, thing: Thing) -> List<Link> {
  claim every link in result { link.source < link.ad }

  var links = List<Link>(), ad = from
  while @entries[ad].items.first_where(item => not item.is_folded and item.thing == thing)?.source
      is some(:repeat(earlier)) {
    source = @entries[..ad].find_where(entry => entry.id == earlier.ad) else break
    links.push(Link { ad, source })
    ad = source
  }

  links
}

// Returns the links that a ruling of `same` depends on, unless `latest` overturns it.
fn Ledger.links_ruled_same(self, thing: Thing, latest: Ruling) -> List<Link> {
  var links = List<Link>()
  for ruling in @rulings {
    :same(_, other, _) = ruling.decision else continue
    if ruling.is_overturned or latest.overturns(ruling) { continue }
    a = @find_offer(ruling.ad.fingerprint, thing) else continue
    b = @find_offer(other.fingerprint, thing) else continue
    links.append(@way_between(a, b, thing))
  }

  links
}

fn Ledger.find_offer(self, fingerprint: Fingerprint, thing: Thing) -> Size? {
  @entries.find_where(entry => {
    entry.fingerprint == fingerprint and not entry.is_held_back and entry.offers(thing)
  })
}
