// The stored data, and the rules that every change to it has to pass.
import server/http
import server/private_rows { Private }
import server/saved_state { Tx }
import server/store
import ./access
import ./ad { Ad, Category }
import ./appeal { Appeal }
import ./entry { Correction, Entry, Verdict }
import ./ledger { free_slots, is_old, Ledger }
import ./matching { Finding }
import ./parts { Part }

// An ad as it was sent and judged. It's never edited, since an edit is another submission.
pub type Submission {
  pub readonly ad: Ad,
  pub readonly parts: List<Part>,
  pub readonly first_verdict: Verdict,
  findings: List<Finding>,
}

pub Submission is store.Row
pub Submission is Equal

pub fn Submission.new(
  ad: Ad,
  priced: [Part],
  first_verdict: Verdict,
  findings: [Finding],
) -> Submission {
  Submission { ad, parts: priced, first_verdict, findings }
}

// The scores and phrases would show a seller how to slip past them, so it takes a moderator to
// look.
pub fn Submission.findings_for(self, _moderator: http.Staff<Text>) -> List<Finding> { @findings }

pub data SubmissionIndexes {
  seller: store.Index<Text>,
  verdict: store.Index<Text>,  // Every submission is also under "".
}

pub SubmissionIndexes is store.Indexes<Text, Private<Submission>> {
  fn add_keys(edit self, _id: Text, stored: Private<Submission>) {
    @seller.add(stored.owner)
    @verdict.add(stored.read_for_index(@verdict).first_verdict.name)
    @verdict.add("")
  }
}

// An ad on the public list. It's worked out from the seller's ledger whenever that's saved.
pub data Listing { seller: Text, ad: Ad, top_at: Moment, ends_at: Moment }

pub data ListingIndexes { seller: store.Index<Text>, place: store.Index<(Text, Moment)> }

pub ListingIndexes is store.Indexes<Text, Listing> {
  fn add_keys(edit self, _id: Text, listing: Listing) {
    @seller.add(listing.seller)
    @place.add((listing.ad.category.name, listing.top_at))
  }
}

pub data AppealIndexes {
  seller: store.Index<Text>,
  ad: store.Index<Text>,
  waiting: store.Index<Moment>,  // The open appeals, and those that have expired.
}

pub AppealIndexes is store.Indexes<Text, Private<Appeal>> {
  fn add_keys(edit self, _id: Text, stored: Private<Appeal>) {
    @seller.add(stored.owner)
    @ad.add(stored.read_for_index(@ad).ad.id)
    if stored.read_for_index(@waiting).waiting_since() is some(since) { @waiting.add(since) }
  }
}

pub type State {
  // By the ad's id.
  pub submissions: store.Table<Text, Private<Submission>, store.InMemory, SubmissionIndexes> =
    store.Table(),
  // By the seller's id.
  pub ledgers: store.Table<Text, Private<Ledger>> = store.Table(),
  // By the ad's id.
  pub listings: store.Table<Text, Listing, store.InMemory, ListingIndexes> = store.Table(),
  // By the appeal's id.
  pub appeals: store.Table<Text, Private<Appeal>, store.InMemory, AppealIndexes> = store.Table(),
}

pub State is store.Tables

pub const database = saved_state.Database<State>.new()

// Deletes a removed member's ads and appeals. The library calls it as that member.
pub fn State.remove_member(edit self, edit tx: Tx, _member_id: Str) {
  // A new table won't compile until it's listed here.
  State { submissions: _, ledgers: _, listings: _, appeals: _ } = self
  for id in @appeals.all_with_key(it => it.seller, tx.user_id).keys() { @appeals.remove(id) }
  for id in @listings.all_with_key(it => it.seller, tx.user_id).keys() { @listings.remove(id) }
  @ledgers.remove(tx.user_id)
  for id in @submissions.all_with_key(it => it.seller, tx.user_id).keys() {
    @submissions.remove(id)
  }
}

pub State is saved_state.Stored {
  keeps_members = true

  fn rules(before: State, after: State, edit tx: Tx) {
    // A new table won't compile until it's listed here.
    State { submissions, ledgers, listings, appeals } = after

    by_seller = submissions.all_changes(before.submissions, (id, was, now) => match (was, now) {
      (none, some(row)) => row.owner == tx.user_id or resent_ad(before, after, row.owner) == id
      (some(row), none) => row.owner == tx.user_id
        or (resent_ad(before, after, row.owner) is not none
          and has_aged(before, row.owner, id, tx.now))
      else => false
    })

    kept_by_seller = tx.keeps_rule(
      "a submission is added or removed by its seller or their granted appeal, and never edited",
      by_seller,
    )
    proved require kept_by_seller

    is_moderator = tx.role >= access.moderator_role
    own_listings = listings.all_old_rows(before.listings, row => row.seller == tx.user_id)
      and listings.all_new_values(before.listings, row => row.seller, id => id == tx.user_id)
    kept_own_listings = tx.keeps_rule(
      "only its seller or a moderator changes a listing",
      own_listings or is_moderator,
    )
    proved require kept_own_listings

    fair_ledgers = ledgers.all_changes(before.ledgers, (seller, was, now) => {
      if now is none { return seller == tx.user_id }
      reader = private_rows.read_as(seller)
      new_ledger = now?.read(reader) else return false
      old_ledger = was?.read(reader) else Ledger()
      if seller == tx.user_id {
        is_sellers_change(old_ledger, new_ledger, tx.now)
      } else {
        is_moderator
          and (is_ruling_by(tx.user_id, old_ledger, new_ledger)
            or (resent_ad(before, after, seller) is not none
              and adds_ruling_by(tx.user_id, old_ledger, new_ledger)
              and adds_one_ad(old_ledger, new_ledger, tx.now)))
      }
    })

    kept_fair_ledgers = tx.keeps_rule(
      "a ledger is changed by its seller within the limit, or by a ruling",
      fair_ledgers,
    )
    proved require kept_fair_ledgers

    fair_appeals = appeals.all_changes(before.appeals, (_, was, now) => match (was, now) {
      (none, some(row)) => row.owner == tx.user_id and opened(row).is_open(tx.now)
      (some(row), none) => row.owner == tx.user_id
        or (before.submissions.has(opened(row).ad.id) and not submissions.has(opened(row).ad.id))
      (some(old_row), some(row)) => {
        ended = opened(row)
        is_own = row.owner == tx.user_id
        row.owner == old_row.owner
          and is_ending(opened(old_row), ended, tx.now)
          and if ended.answer() is none { is_own } else { is_moderator and not is_own }
      }
      (none, none) => true
    })

    kept_fair_appeals = tx.keeps_rule(
      "an appeal is its seller's to open or withdraw and another's to answer, and ends once at most",
      fair_appeals,
    )
    proved require kept_fair_appeals
  }
}

// Only the rules may call this, since it reads anyone's row.
fn opened<T>(stored: Private<T>) -> read T {
  stored.read(private_rows.read_as(stored.owner)) else panic("its owner can read a row")
}

// Returns the id of the seller's latest ad, if this change sent it by granting one of their
// appeals.
pub fn resent_ad(before: State, after: State, seller: Str) -> Text? {
  id = (try opened(try after.ledgers.get(seller)).entries.last()).id
  appeals = after.appeals.all_with_key(it => it.seller, seller).keys()
  if appeals.any(each => resends(before, after, each, id)) { id } else { none }
}

// Whether this change grants that appeal, and sends its held-back ad again, unchanged, as `id`.
pub fn resends(before: State, after: State, appeal_id: Str, id: Str) -> Bool {
  was = before.appeals.get(appeal_id) else return false
  now = after.appeals.get(appeal_id) else return false
  appealed = opened(was).ad.id
  original = before.submissions.get(appealed) else return false
  sent = after.submissions.get(id) else return false
  kept = before.ledgers.get(was.owner) else return false
  opened(was).ending is none
    and opened(now).grant()?.resent == id
    and opened(sent).ad == opened(original).ad
    and opened(kept).entries.any(entry => entry.id == appealed and entry.is_held_back)
}

// Whether the seller's own next submission would delete this ad's record.
pub fn has_aged(state: State, seller: Str, id: Str, now: Moment) -> Bool {
  stored = state.ledgers.get(seller) else return false
  opened(stored).entries.any(entry => entry.id == id and is_old(entry, now))
}

fn is_ending(before: Appeal, after: Appeal, now: Moment) -> Bool {
  before.is_open(now) and after == Appeal { ..before, ending: after.ending }
}

fn is_sellers_change(before: Ledger, after: Ledger, now: Moment) -> Bool {
  after.rulings == before.rulings and Category.all.all(category => {
    after.slots_used(category, now) <= max(free_slots, before.slots_used(category, now))
  })
}

// A moderator adds one ruling in their own name, and posts, deletes, moves and corrects nothing.
fn is_ruling_by(moderator: Str, before: Ledger, after: Ledger) -> Bool {
  adds_ruling_by(moderator, before, after)
    and after.entries.size == before.entries.size
    and every at, was in before.entries { sellers_part(after.entries[at]) == sellers_part(was) }
}

// Returns what only an ad's seller may change.
pub fn sellers_part(entry: Entry) -> (Text, Category, Correction?, Bool, Bool, Moment?) {
  (entry.id, entry.category, entry.correction, entry.is_split, entry.is_removed, entry.moved_at)
}

fn adds_ruling_by(moderator: Str, before: Ledger, after: Ledger) -> Bool {
  after.rulings.size == before.rulings.size + 1
    and after.rulings[before.rulings.size].moderator == moderator
}

// One ad is posted within the limit, none is deleted, moved or corrected, and only old records are
// dropped.
pub fn adds_one_ad(before: Ledger, after: Ledger, now: Moment) -> Bool {
  posted = after.entries.last() else return false
  kept = before.entries.filter(entry => not is_old(entry, now))
  after.entries.map(sellers_part) == kept.map(sellers_part) + [sellers_part(posted)]
    and not posted.is_removed
    and posted.moved_at is none
    and (posted.is_held_back
      or posted.slots() == 0
      or after.slots_used(posted.category, now) <= free_slots)
}
