// What a moderator can do with appeals, apart from HTTP.
import error
import format { Flat }
import json { Json }
import server/http { Staff }
import server/members { Members }
import server/saved_state { Tx }
import ./access { Account }
import ./ad { Ad, Category }
import ./appeal { Answer, Grant, Note }
import ./appealing { AppealView }
import ./board
import ./entry { term }
import ./ledger { free_slots, Ruling }
import ./orders { Order, Ruled }
import ./resending { Prepared }
import ./state { State }
import ./views { Paging }

// An appeal as a moderator sees it.
pub data Queued { appeal: Flat<AppealView>, seller: Text, would_restore: Int?, would_exceed: Bool? }
pub Queued is Json { writes_null = true }

fn view(state: State, account: Account, moderator: Staff<Text>, id: Str, now: Moment) -> Queued {
  granted = if_granted(state, account, moderator, id, now)
  Queued {
    appeal: Flat(appealing.view(id, account.appeal(state, id), now)),
    seller: account.seller(),
    would_restore: granted?.slots_restored,
    would_exceed: granted.map(ruled => {
      Category.all.any(category => ruled.ledger.slots_used(category, now) > free_slots)
    }),
  }
}

pub data Queue { appeals: List<Queued>, next: Text? }
pub Queue is Json { writes_null = true }

// Returns a page of every seller's open appeals, oldest first. A seller's rows are deleted a moment
// after their account, so `members` says who's still there.
pub fn queue(
  state: State,
  members: Members,
  moderator: Staff<Text>,
  paging: Paging,
  now: Moment,
) -> Queue {
  rows = state.appeals.all_by(it => it.waiting).after(now - term)
  page = rows.page(paging.from, paging.limit, (id, stored) => {
    account = access.reviewed_account(moderator, stored.owner)
    is_waiting = account.appeal(state, id).is_open(now) and members.get(stored.owner) is not none
    if is_waiting { some(view(state, account, moderator, id, now)) } else { none }
  })

  Queue { appeals: page.items, next: page.next }
}

pub fn seller_of(state: State, members: Members, id: Str) -> Text {
  seller = error.found(state.appeals.get(id)).owner
  if members.get(seller) is none { fail error.not_found() }
  seller
}

pub data Review {
  appeal: Flat<Queued>,
  wording: Ad,
  other_wording: Ad?,  // None for a count, or once that ad's record has been deleted.
}

pub Review is Json { writes_null = true }

pub fn review(
  state: State,
  members: Members,
  moderator: Staff<Text>,
  id: Str,
  now: Moment,
) -> Review {
  account = access.reviewed_account(moderator, seller_of(state, members, id))
  found = account.appeal(state, id)
  other = appeal.other_ad(found.asks)?.id
  Review {
    appeal: Flat(view(state, account, moderator, id, now)),
    wording: account.wording(state, found.ad.id).ad,
    other_wording: if other is some(ad) and state.submissions.has(ad) {
      account.wording(state, ad).ad
    } else {
      none
    },
  }
}

// Returns none if this moderator's grant would be refused.
fn if_granted(
  state: State,
  account: Account,
  moderator: Staff<Text>,
  id: Str,
  now: Moment,
) -> Ruled? {
  if account.is_own(moderator) { return none }
  as_asked(state, account, moderator, moderator.id, id, now) catch _ { none }
}

fn as_asked(
  state: State,
  account: Account,
  moderator: Staff<Text>,
  by: Str,
  id: Str,
  now: Moment,
) -> Ruled {
  found = appealing.open_appeal(state, account, id, now)
  orders.work_out(state, account, found.ad.id, orders.order_of(found.asks), moderator, by, now)
}

pub data NewAnswer { grant: Bool, note: Note? = none }
pub NewAnswer is Json

// Compares the ad that granting this appeal would send again. A refusal is left to the change.
pub fn prepare_grant(state: State, moderator: Staff<Text>, id: Str, now: Moment) -> Prepared? {
  account = access.reviewed_account(moderator, (try state.appeals.get(id)).owner)
  ruled = try if_granted(state, account, moderator, id, now)
  ad = account.appeal(state, id).ad.id
  resending.prepare(state, account, ruled.ledger, ad, now)
}

// The same for a direct ruling, which may grant an appeal.
pub fn prepare_ruling(
  state: State,
  moderator: Staff<Text>,
  ad: Str,
  order: Order,
  now: Moment,
) -> Prepared? {
  account = access.reviewed_account(moderator, (try state.submissions.get(ad)).owner)
  made = orders.ruling_for(account.ledger(state), ad, order, moderator.id, now) catch _ {
    return none
  }

  id = try awaiting(state, account, made)
  found = account.appeal(state, id)
  if account.is_own(moderator) or not found.asks_for(made) { return none }
  ruled = orders.work_out(state, account, ad, order, moderator, moderator.id, now) catch _ {
    return none
  }

  resending.prepare(state, account, ruled.ledger, found.ad.id, now)
}

pub fn answer(
  edit state: State,
  account: Account,
  moderator: Staff<Text>,
  edit tx: Tx,
  id: Str,
  new: NewAnswer,
  prepared: Prepared?,
) -> Queued {
  given = Answer { at: tx.now, note: new.note }
  if new.grant {
    ruled = as_asked(state, account, moderator, tx.user_id, id, tx.now)
    grant(edit state, account, id, ruled, given, tx.new_id(), prepared)
  } else {
    appealing.end(edit state, account, id, :rejected(given), tx.now)
  }

  view(state, account, moderator, id, tx.now)
}

// Saves a ruling that was made directly, which answers the open appeal on its question.
pub fn settle(edit state: State, account: Account, edit tx: Tx, ruled: Ruled, prepared: Prepared?) {
  given = Answer { at: tx.now }
  if awaiting(state, account, ruled.ruling) is some(id) {
    if account.appeal(state, id).asks_for(ruled.ruling) {
      return grant(edit state, account, id, ruled, given, tx.new_id(), prepared)
    }

    appealing.end(edit state, account, id, :rejected(given), tx.now)
  }

  board.save(edit state, account, ruled.ledger, tx.now)
}

// A question has one open appeal at most.
fn awaiting(state: State, account: Account, ruling: Ruling) -> Text? {
  account.appeal_ids(state).first_where(id => account.appeal(state, id).awaits(ruling))
}

// Saves a ruling along with the appeal that asked for it, and any ad that's sent again as `new_id`.
fn grant(
  edit state: State,
  account: Account,
  id: Str,
  ruled: Ruled,
  given: Answer,
  new_id: Str,
  prepared: Prepared?,
) {
  ad = account.appeal(state, id).ad.id
  is_resent =
    resending.save_and_resend(edit state, account, ruled.ledger, ad, new_id, prepared, given.at)
  resent: Text? = if is_resent { new_id } else { none }
  granted = Grant { slots_restored: ruled.slots_restored, resent }
  appealing.end(edit state, account, id, :granted(given, granted), given.at)
}
