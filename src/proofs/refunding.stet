// Works out what a ruling gives back, from which ads' slots it has changed.
part of ledger

proof fn refund_is_right(
  restored: Int,
  fix: Ruling,
  at: Size,
  bounds: Map<Size, Bounds>,
  before: Ledger,
  after: Ledger,
) {
  require before.find(fix.ad.id) == at, fix.at < before.entries[at].posted_at + term
  require has_same_ads(after.entries, before.entries)
  require restored == slots_in_all(before.entries, fix.at) - slots_in_all(after.entries, fix.at)
  require every each, entry in before.entries {
    if bounds.has(each) {
      not entry.is_held_back
    } else {
      each == at or after.entries[each].slots() == entry.slots()
    }
  }

  claim if bounds.is_empty() { refunds_one_ad(restored, fix, before, after) } by {
    one_ad_differs(before.entries, after.entries, at, fix.at)
  }

  claim if bounds.is_empty() and are_as_sent(before.entries) and are_as_sent(after.entries) {
    refunds_in_one_category(restored, fix, before, after)
  } by {
    one_ad_differs(before.entries, after.entries, at, fix.at)
    prove every category: Category {
      slots_taken(before.entries, category, fix.at) - slots_taken(after.entries, category, fix.at)
        == if category == before.entries[at].category { restored } else { 0 }
    } by {
      differs_in_one_category(before.entries, after.entries, at, category, fix.at)
    }
  }

  is_fitted = is_sound(after.entries, fix.at)
    and are_fitted(after.entries, after.entries.size, bounds, before.rulings, fix.at)
  claim if is_fitted or not is_sound(before.entries, fix.at) or not bounds.has(at) {
    refunds_versions(restored, fix, bounds, before, after)
  } by {
    if bounds.has(at) {
      only_versions_differ(before.entries, after.entries, bounds, fix.at)
    }

    if is_fitted {
      fitted_versions_pay_once(after.entries, bounds, before.rulings, fix.at)
    }
  }
}
