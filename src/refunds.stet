// What a ruling has to give back, in the terms that `Ledger.rule`'s claims use. `restored` is its
// answer, and `fix` is the ruling as it would be if it had named the misjudged ad.
part of ledger

// The misjudged ad gives back no more than it took, and no other ad's slots change.
spec fn refunds_one_ad(restored: Int, fix: Ruling, before: Ledger, after: Ledger) -> Bool {
  ruled = before.find(fix.ad.id) else return false
  after.entries.size == before.entries.size and every at, entry in before.entries {
    if at == ruled {
      restored == if entry.is_held_back { 0 } else { entry.slots() - after.entries[at].slots() }
    } else {
      after.entries[at].slots() == entry.slots()
    }
  }
}

// With no correction or count to allow for, a ruling on a pair changes the use of the misjudged
// ad's category alone.
spec fn refunds_in_one_category(restored: Int, fix: Ruling, before: Ledger, after: Ledger) -> Bool {
  misjudged = before.entries.first_where(it => it.id == fix.ad.id) else return false
  is_plain = fix.decision is not :items(_)
    and are_as_sent(before.entries)
    and misjudged.items.size <= misjudged.judged_size
  not is_plain or every category: Category {
    slots_taken(before.entries, category, fix.at) - slots_taken(after.entries, category, fix.at)
      == if category == misjudged.category { restored } else { 0 }
  }
}

// A count changes the slots of none but the ad and the versions that `bounds` has. It gives back
// what those took between them, less what they take now. That's a slot for each thing of their own
// in the one with the most, once each has its due number of things.
spec fn refunds_versions(
  restored: Int,
  ruling: Ruling,
  bounds: Map<Size, Bounds>,
  before: Ledger,
  after: Ledger,
) -> Bool {
  if ruling.decision is not :items(_) { return true }
  ruled = before.find(ruling.ad.id) else return false
  now = ruling.at
  after.entries.size == before.entries.size
    and every at, entry in before.entries {
      at == ruled or bounds.has(at) or after.entries[at].slots() == entry.slots()
    }
    and if bounds.has(ruled) {
      restored
          == paid_by(before.entries, bounds, now).size - paid_by(after.entries, bounds, now).size
        and if is_sound(before.entries, now) {
          are_within(after.entries, bounds, now)
            and pay_once(after.entries, bounds, before.rulings, now)
        }
    }
}

// A ruling of `same` gives back exactly one slot, unless the two items were one thing already.
spec fn is_fair_for_same(restored: Int, ruling: Ruling, before: Ledger) -> Bool {
  :same(item, other, other_item) = ruling.decision else return true
  entry = before.entries.first_where(it => it.id == ruling.ad.id) else return false
  earlier = before.entries.first_where(it => it.id == other.id) else return false
  was_same = is_one_item(entry, item, earlier, other_item, before)
  restored == if was_same or entry.is_held_back { 0 } else { 1 }
}

// `different` charges a slot for each thing that the two ads shared, or one in all if neither
// prices nor a count made the ad a bundle. A lower count gives back a slot for each thing too many,
// up to all that the ad took, and a higher one charges for the rest.
spec fn is_fair_for_one_ad(restored: Int, fix: Ruling, is_priced: Bool, before: Ledger) -> Bool {
  entry = before.entries.first_where(it => it.id == fix.ad.id) else return false
  is_itemized = is_priced or is_counted(fix.ad.fingerprint, before.rulings)
  entry.is_held_back or match fix.decision {
    :different(other) => every earlier in before.entries {
      if earlier.id == other.id {
        restored == -cost_of_parting(entry.items, earlier, entry.slots(), is_itemized)
      }
    }
    :items(count) => is_fair_recount(restored, entry, count)
    :same(_, _, _) => true
  }
}
