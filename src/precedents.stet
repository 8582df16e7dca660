// How rulings hold afterward. They're looked up by fingerprint and never forgotten, so they apply
// when the same ads are posted again, even months later.
part of ledger

fn Ruling.other(self) -> Fingerprint? {
  match @decision {
    :different(other) | :same(_, other, _) => other.fingerprint
    :items(_) => none
  }
}

pub fn Ruling.is_about(self, fingerprint: Fingerprint) -> Bool {
  @ad.fingerprint == fingerprint or @other() == some(fingerprint)
}

// Returns the fingerprint of the pair's other ad, if the ruling is about a pair with this one.
fn Ruling.partner_of(self, fingerprint: Fingerprint) -> Fingerprint? {
  other = try @other()
  if @ad.fingerprint == fingerprint { return other }
  if other == fingerprint { @ad.fingerprint } else { none }
}

// Returns the item that the ad with this fingerprint has in a ruling of `same`, and its partner's.
fn Ruling.same_items(self, fingerprint: Fingerprint) -> (Size, Size)? {
  :same(item, _, other_item) = @decision else return none
  if @ad.fingerprint == fingerprint { (item, other_item) } else { (other_item, item) }
}

// A ruling takes the place of an earlier one on the same question. Two bundles may have several
// items in common, so rulings of `same` on different items stand together.
fn Ruling.overturns(self, earlier: Ruling) -> Bool {
  claim result == answers_again(self, earlier)

  fingerprint = @ad.fingerprint
  if not earlier.is_about(fingerprint) or earlier.partner_of(fingerprint) != @other() {
    return false
  }

  (items, earlier_items) = (@same_items(fingerprint), earlier.same_items(fingerprint))
  items is none or earlier_items is none or items == earlier_items
}

fn Ledger.standing_about(self, fingerprint: Fingerprint) -> List<Ruling> {
  @rulings.filter(ruling => not ruling.is_overturned and ruling.is_about(fingerprint))
}

// Returns the things that an ad with this fingerprint has been ruled not to offer.
pub fn Ledger.ruled_out(self, fingerprint: Fingerprint) -> List<Thing> {
  claim every thing: Thing { result.has(thing) == is_ruled_out(thing, fingerprint, self) }

  partners = @standing_about(fingerprint).filter_map(ruling => {
    if ruling.decision is :different(_) { ruling.partner_of(fingerprint) } else { none }
  })

  prove every other: Fingerprint {
    partners.has(other) == are_ruled_different(fingerprint, other, @rulings)
  }

  var things = List<Thing>()
  for entry in @entries {
    if partners.has(entry.fingerprint) and not entry.is_held_back {
      for thing in entry.things() { things.push_unique(thing) }
    }
  }

  things
}

// Fixes a new entry as the moderators fixed its wording before.
fn Ledger.follow_precedents(self, edit entry: Entry) {
  claim if is_backed((old entry).items, @entries) { is_backed(entry.items, @entries) }
  claim identical(entry, Entry { ..old entry, items: entry.items })
  claim if keeps_apart(old entry, self) { keeps_apart(entry, self) }
  claim if owns_its_things(old entry) { owns_its_things(entry) }
  claim if pays_where_sent(old entry) { pays_where_sent(entry) }
  claim if @has_no_precedent(entry.fingerprint, entry.posted_at) { identical(entry, old entry) }
  claim has_ruled_count(entry, @rulings)
  claim keeps_together(entry, self)

  tied = @follow_ties(edit entry)

  // The count comes last, since a ruling of `same` can add a thing to the ad or join two.
  if @ruled_count(entry.fingerprint) is some(count) { entry.recount(count, tied) }
}

// Follows the rulings of `same`, and returns the things that they gave the ad.
fn Ledger.follow_ties(self, edit entry: Entry) -> List<Thing> {
  claim if is_backed((old entry).items, @entries) { is_backed(entry.items, @entries) }
  claim identical(entry, Entry { ..old entry, items: entry.items })
  claim if keeps_apart(old entry, self) { keeps_apart(entry, self) }
  claim if owns_its_things(old entry) { owns_its_things(entry) }
  claim if pays_where_sent(old entry) { pays_where_sent(entry) }
  claim if @has_no_precedent(entry.fingerprint, entry.posted_at) { identical(entry, old entry) }
  claim result.size <= @rulings.count(ruling => tie_in(ruling, entry.fingerprint) is not none)
  claim follows_ties(entry, result, self, @rulings.size)

  ruled_out = @ruled_out(entry.fingerprint)
  var tied = List<Thing>()
  for done, ruling in @rulings {
    invariant follows_ties(entry, tied, self, done)

    if ruling.is_overturned or not ruling.is_about(entry.fingerprint) { continue }
    (item, index) = ruling.same_items(entry.fingerprint) else continue

    // The ad keeps the item that was ruled on, even if its wording no longer reads as a bundle.
    entry.grow_to(item + 1)
    partner =
      @current_ad(ruling.partner_of(entry.fingerprint) else continue, entry.posted_at) else continue
    thing = partner.thing_at(index) else continue
    if not thing.is_running(entry.posted_at) or ruled_out.has(thing) { continue }
    entry.repeat(item, ItemId { ad: partner.id, index }, thing)
    tied.push(thing)
  }

  tied
}

// Returns the running ad with this wording, or else the last that got on the list, since an item
// may outlast its bundle.
fn Ledger.current_ad(self, fingerprint: Fingerprint, now: Moment) -> read Entry? {
  @twin(fingerprint, now)
    else @entries.last_where(entry => entry.fingerprint == fingerprint and not entry.is_held_back)
}

fn Ledger.ruled_count(self, fingerprint: Fingerprint) -> ItemCount? {
  claim (result is not none) == is_counted(fingerprint, @rulings)
  claim if result is some(count) {
    any at, ruling in @rulings {
      count_in(ruling, fingerprint) == count
        and every later in at + 1..@rulings.size { count_in(@rulings[later], fingerprint) is none }
    }
  }

  for _, ruling in reverse @rulings {
    is_standing = not ruling.is_overturned and ruling.is_about(fingerprint)
    if is_standing and ruling.decision is :items(count) { return count }
  }

  none
}

// Returns the listed ads that are for one item, where a moderator has counted an ad for it as one.
pub fn Ledger.counted_as_one(self, now: Moment) -> List<Entry> {
  counted =
    @entries.filter(entry => not entry.is_held_back and @ruled_count(entry.fingerprint) == 1)
  @entries.filter(entry => {
    counted.any(other => other.offers_all_of(entry)) and @status(entry, now) is :listed
  })
}

// Whether the ads that are running agree with the ruling.
fn Ledger.obeys(self, ruling: Ruling, now: Moment) -> Bool {
  claim result == agrees_with(ruling, self, now)

  entry = @twin(ruling.ad.fingerprint, now) else return true
  match ruling.decision {
    :items(count) => entry.thing_count() == count
    :different(other) => not entry.overlaps(@twin(other.fingerprint, now) else return true)
    :same(item, other, other_item) => {
      partner = @twin(other.fingerprint, now) else return true
      @is_same_item(entry, item, partner, other_item)
    }
  }
}

// A ruling on one pair mustn't undo the ruling on another, by way of an ad that's in both.
fn Ledger.breaks_a_ruling(self, before: Ledger, now: Moment) -> Bool {
  claim result == any at, ruling in @rulings {
    (at >= before.rulings.size or agrees_with(ruling, before, now))
      and not ruling.is_overturned
      and not agrees_with(ruling, self, now)
  }

  for at, ruling in @rulings {
    if ruling.is_overturned or @obeys(ruling, now) { continue }
    if at >= before.rulings.size or before.obeys(ruling, now) { return true }
  }

  false
}

// A ruling can revive an ad that had ended. If the seller has posted it again since, they'd then
// have two slots for one wording.
fn Ledger.revives_a_twin(self, before: Ledger, now: Moment) -> Bool {
  for at, entry in @entries {
    is_revived = entry.is_running(now) and not before.entries[at].is_running(now)
    if is_revived and before.twin(entry.fingerprint, now) is not none { return true }
  }

  false
}

// A count fixes one posting of an ended wording, and a ruling may revive another.
fn Ledger.revives_a_miscount(self, before: Ledger, now: Moment) -> Bool {
  for at, entry in @entries {
    if not entry.is_running(now) or before.entries[at].is_running(now) { continue }
    if @ruled_count(entry.fingerprint) is some(count) and entry.thing_count() != count {
      return true
    }
  }

  false
}
