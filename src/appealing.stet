// What a seller can do with appeals, apart from HTTP.
import error
import json { Json }
import server/private_rows { Private }
import ./access { Account }
import ./appeal { Appeal, Ending, Reason, Refusal, Status }
import ./ledger { Decision }
import ./orders { Count, Different, Order, Same }
import ./state { State }
import ./views { Paging }

pub data NewAppeal { asks: Order, reason: Reason }
pub NewAppeal is Json

pub data AppealView {
  id: Text,
  ad: Text,
  asks: Order,
  reason: Text,
  opened_at: Moment,
  status: Status,
  note: Text?,
  answered_at: Moment?,
  slots_restored: Int?,
  resent: Text?,
}

pub AppealView is Json { writes_null = true }

pub fn view(id: Str, appeal: Appeal, now: Moment) -> AppealView {
  AppealView {
    id,
    ad: appeal.ad.id,
    asks: orders.order_of(appeal.asks),
    reason: appeal.reason,
    opened_at: appeal.opened_at,
    status: appeal.status(now),
    note: appeal.answer()?.note,
    answered_at: appeal.answer()?.at,
    slots_restored: appeal.grant()?.slots_restored,
    resent: appeal.grant()?.resent,
  }
}

pub fn open(
  edit state: State,
  account: Account,
  id: Str,
  ad_id: Str,
  new: NewAppeal,
  now: Moment,
) -> AppealView {
  claim leaves_ads_alone(state, old state)
  claim state.appeals.differs_only_at(old state.appeals, Text(id))
  claim if succeeds {
    (old state).appeals.row(Text(id)) is none
      and account.stored_appeal(state, Text(id)) is some(made)
      and made.is_open(now)
  }

  open_beside(edit state, account, account.appeal_ids(state), id, ad_id, new, now)
}

// `earlier_ids` has all of the seller's appeals.
pub fn open_beside(
  edit state: State,
  account: Account,
  earlier_ids: [Text],
  id: Str,
  ad_id: Str,
  new: NewAppeal,
  now: Moment,
) -> AppealView {
  ledger = account.ledger(state)
  at = error.found(ledger.find(ad_id))
  asks: Decision = match new.asks {
    :items(Count { count }) => :items(count)
    :different(Different { other }) => :different(ledger.named(error.found(ledger.find(other))))
    :same(Same { other, item, other_item }) =>
      :same(item, ledger.named(error.found(ledger.find(other))), other_item)
  }

  posted_at = ledger.entries[at].posted_at
  made = Appeal { ad: ledger.named(at), posted_at, asks, reason: new.reason, opened_at: now }
  earlier = earlier_ids.map(each => account.appeal(state, each))
  if made.refusal(earlier) is some(refusal) { fail explained(refusal) }
  state.appeals.insert(id, Private(account.seller(), made))
  view(id, made, now)
}

fn explained(refusal: Refusal) -> error.Error {
  match refusal {
    :too_old => error.conflict("This ad is too old to appeal.", code: "too_old")
    :already_appealed =>
      error.conflict("You've already appealed this question.", code: "already_appealed")
    :too_many_appeals =>
      error.conflict("You've made too many appeals in 30 days.", code: "too_many_appeals")
  }
}

pub fn withdraw(edit state: State, account: Account, id: Str, now: Moment) {
  end(edit state, account, id, :withdrawn, now)
}

pub fn end(edit state: State, account: Account, id: Str, ending: Ending, now: Moment) {
  claim leaves_ads_alone(state, old state)
  claim state.appeals.differs_only_at(old state.appeals, Text(id))
  claim succeeds == (account.stored_appeal(old state, Text(id))?.is_open(now) == true)
  claim if fails { identical(state.appeals, old state.appeals) }
  claim if succeeds {
    account.stored_appeal(old state, Text(id)) is some(was)
      and account.stored_appeal(state, Text(id)) == Appeal { ..was, ending }
  }

  was = open_appeal(state, account, id, now)
  state.appeals.put(id, Private(account.seller(), Appeal { ..was, ending }))
}

pub fn open_appeal(state: State, account: Account, id: Str, now: Moment) -> Appeal {
  found = account.appeal(state, id)
  if not found.is_open(now) {
    fail error.conflict("This appeal isn't open.", code: "not_open")
  }

  found
}

// Slots, listings and waiting periods are all in these.
pub spec fn leaves_ads_alone(after: State, before: State) -> Bool {
  identical(after, State { ..before, appeals: after.appeals })
}

pub data AppealsView { appeals: List<AppealView>, next: Text? }
pub AppealsView is Json { writes_null = true }

// Returns a page of a seller's appeals, latest first.
pub fn list(state: State, account: Account, paging: Paging, now: Moment) -> AppealsView {
  rows = state.appeals.all_with_key(it => it.seller, account.seller()).reversed()
  page = rows.page<Text>(paging.from, paging.limit, (id, _) => some(id))
  AppealsView { appeals: some_appeals(state, account, page.items, now), next: page.next }
}

pub fn some_appeals(state: State, account: Account, ids: [Text], now: Moment) -> List<AppealView> {
  ids.map(id => view(id, account.appeal(state, id), now))
}
