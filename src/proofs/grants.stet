// Lemmas that show that a grant which sends an ad again passes `State.rules`.
part of answering

spec fn resent_by(state: State, account: Account, id: Str) -> Text? {
  account.stored_appeal(state, Text(id))?.grant()?.resent
}

proof fn is_consented(
  before: State,
  after: State,
  account: Account,
  ruled: [Entry],
  id: Str,
  new_id: Str,
) {
  require account.stored_ledger(before) is some(kept) and has_same_ads(ruled, kept.entries)
  require account.stored_ledger(after) is some(kept) and kept.entries.last()?.id == new_id
  require resent_by(after, account, id) == new_id
  require account.stored_appeal(before, Text(id)) is some(was)
    and was.ending is none
    and any entry in ruled { entry.id == was.ad.id and entry.is_held_back }
    and account.stored_wording(before, was.ad.id) is some(original)
    and account.stored_wording(after, Text(new_id))?.ad == original.ad

  claim resent_ad(before, after, account.seller()) == new_id

  prove after.appeals.all_with_key(it => it.seller, account.seller()).keys().has(Text(id))
}

proof fn is_one_more(before: Ledger, ruled: [Entry], after: Ledger, id: Str, now: Moment) {
  require has_same_ads(ruled, before.entries)
  require intake.is_posted(after.entries, ruled.filter(entry => not is_old(entry, now)), id, now)

  claim adds_one_ad(before, after, now)

  forgets_the_same(ruled, before.entries, now)
}

proof fn forgets_the_same(a: [Entry], b: [Entry], now: Moment) {
  require has_same_ads(a, b)
  decreases a.size

  claim a.filter(entry => not is_old(entry, now)).map(sellers_part)
    == b.filter(entry => not is_old(entry, now)).map(sellers_part)

  if a.size > 0 { forgets_the_same(a[..a.size - 1], b[..b.size - 1], now) }
}

proof fn are_aged(before: State, account: Account, ruled: [Entry], now: Moment) {
  require account.stored_ledger(before) is some(kept) and has_same_ads(ruled, kept.entries)

  claim every id in old_ids(ruled, now) { has_aged(before, account.seller(), id, now) }
}
