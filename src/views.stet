// What a seller is shown of their own ads and allowance.
import error
import json { Json }
import server/http
import ./access { Account }
import ./ad { Ad, Category }
import ./entry { Entry, Verdict }
import ./ledger { free_slots, Ledger, Status }
import ./state { State }

pub type PageSize = Int where 1 <= it <= 200
pub data Paging is http.Query { from: Text = "", limit: PageSize = 50 }

pub data AdView {
  id: Text,
  ad: Ad,
  verdict: Verdict,
  status: Status,
  items: Int,
  slots: Int,
  repeats: List<Text>,  // The earlier ads whose slots this one shares.
  posted_at: Moment,
  top_at: Moment,
  next_move_at: Moment,
  ends_at: Moment,
}

pub AdView is Json

pub fn ad_view(ledger: Ledger, entry: Entry, ad: Ad, now: Moment) -> AdView {
  var repeats = List<Text>()
  for item in entry.items {
    if item.source is :repeat(earlier) and not item.is_folded { repeats.push_unique(earlier.ad) }
  }

  AdView {
    id: entry.id,
    ad: Ad { ..ad, category: entry.listed_under() },
    verdict: entry.verdict(),
    status: ledger.status(entry, now),
    items: entry.thing_count(),
    slots: entry.slots(),
    repeats,
    posted_at: entry.posted_at,
    top_at: ledger.top_at(entry),
    next_move_at: ledger.next_move_at(entry),
    ends_at: entry.ends_at(),
  }
}

pub fn one_ad(state: State, account: Account, id: Str, now: Moment) -> AdView {
  ledger = account.ledger(state)
  at = error.found(ledger.find(id))
  ad_view(ledger, ledger.entries[at], account.wording(state, id).ad, now)
}

pub data AdsView { ads: List<AdView>, next: Text? }
pub AdsView is Json { writes_null = true }

// Returns a page of all of a seller's ads, latest first.
pub fn ads(state: State, account: Account, paging: Paging, now: Moment) -> AdsView {
  rows = state.submissions.all_with_key(it => it.seller, account.seller()).reversed()
  page = rows.page<Text>(paging.from, paging.limit, (id, _) => some(id))
  AdsView { ads: some_ads(state, account, page.items, now), next: page.next }
}

pub fn some_ads(state: State, account: Account, ids: [Text], now: Moment) -> List<AdView> {
  ledger = account.ledger(state)
  ids.map(
    id => ad_view(ledger, ledger.entries[ledger.position(id)], account.wording(state, id).ad, now)
  )
}

pub data CategoryAllowance { category: Category, limit: Int, used: Int, slots_end_at: List<Moment> }
pub data AllowanceView { categories: List<CategoryAllowance> }
pub AllowanceView is Json

pub fn allowance(ledger: Ledger, now: Moment) -> AllowanceView {
  var categories = List<CategoryAllowance>()
  for category in Category.all {
    categories.push(CategoryAllowance {
      category,
      limit: free_slots,
      used: ledger.slots_used(category, now),
      slots_end_at: ledger.slot_ends(category, now),
    })
  }

  AllowanceView { categories }
}
