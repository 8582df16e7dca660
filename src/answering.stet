// What a moderator can do with appeals, apart from HTTP.
part proofs/grants

import error
import format { Flat }
import json { Json }
import server/http { Staff }
import server/members { Members }
import server/saved_state { Tx }
import ./access { Account }
import ./ad { Ad, Category }
import ./appeal { Answer, Appeal, Grant, Note }
import ./appealing { AppealView }
import ./board
import ./entry { Entry, term }
import ./intake
import ./ledger { free_slots, has_same_ads, is_old, Ledger, old_ids, Ruling }
import ./orders { Order, Ruled }
import ./resending { Prepared }
import ./state { adds_one_ad, has_aged, resent_ad, sellers_part, State }
import ./views { Paging }

// An appeal as a moderator sees it.
pub data Queued { appeal: Flat<AppealView>, seller: Text, would_restore: Int?, would_exceed: Bool? }
pub Queued is Json { writes_null = true }

fn view(state: State, account: Account, moderator: Staff<Text>, id: Str, now: Moment) -> Queued {
  granted = if_granted(state, account, moderator, id, now)
  Queued {
    appeal: Flat(appealing.view(id, account.appeal(state, id), now)),
    seller: account.seller(),
    would_restore: granted?.slots_restored,
    would_exceed: granted.map(ruled => {
      Category.all.any(category => ruled.ledger.slots_used(category, now) > free_slots)
    }),
  }
}

pub data Queue { appeals: List<Queued>, next: Text? }
pub Queue is Json { writes_null = true }

// Returns a page of every seller's open appeals, oldest first. A seller's rows are deleted a moment
// after their account, so `members` says who's still there.
pub fn queue(
  state: State,
  members: Members,
  moderator: Staff<Text>,
  paging: Paging,
  now: Moment,
) -> Queue {
  rows = state.appeals.all_by(it => it.waiting).after(now - term)
  page = rows.page(paging.from, paging.limit, (id, stored) => {
    account = access.reviewed_account(moderator, stored.owner)
    is_waiting = account.appeal(state, id).is_open(now) and members.get(stored.owner) is not none
    if is_waiting { some(view(state, account, moderator, id, now)) } else { none }
  })

  Queue { appeals: page.items, next: page.next }
}

pub fn seller_of(state: State, members: Members, id: Str) -> Text {
  seller = error.found(state.appeals.get(id)).owner
  if members.get(seller) is none { fail error.not_found() }
  seller
}

pub data Review {
  appeal: Flat<Queued>,
  wording: Ad,
  other_wording: Ad?,  // None for a count, or once that ad's record has been deleted.
}

pub Review is Json { writes_null = true }

pub fn review(
  state: State,
  members: Members,
  moderator: Staff<Text>,
  id: Str,
  now: Moment,
) -> Review {
  account = access.reviewed_account(moderator, seller_of(state, members, id))
  found = account.appeal(state, id)
  other = appeal.other_ad(found.asks)?.id
  Review {
    appeal: Flat(view(state, account, moderator, id, now)),
    wording: as_corrected(state, account, found.ad.id),
    other_wording: if other is some(ad) and state.submissions.has(ad) {
      as_corrected(state, account, ad)
    } else {
      none
    },
  }
}

// Returns an ad as it was sent, unless its seller has corrected its category.
fn as_corrected(state: State, account: Account, id: Str) -> Ad {
  ledger = account.ledger(state)
  Ad { ..account.wording(state, id).ad, category: ledger.category_of(ledger.position(id)) }
}

// Returns none if this moderator's grant would be refused.
fn if_granted(
  state: State,
  account: Account,
  moderator: Staff<Text>,
  id: Str,
  now: Moment,
) -> Ruled? {
  if account.is_own(moderator) { return none }
  as_asked(state, account, moderator, moderator.id, id, now) catch _ { none }
}

fn as_asked(
  state: State,
  account: Account,
  moderator: Staff<Text>,
  by: Str,
  id: Str,
  now: Moment,
) -> Ruled {
  found = appealing.open_appeal(state, account, id, now)
  orders.work_out(state, account, found.ad.id, orders.order_of(found.asks), moderator, by, now)
}

pub data NewAnswer { grant: Bool, note: Note? = none }
pub NewAnswer is Json

// Compares the ad that granting this appeal would send again. A refusal is left to the change.
pub fn prepare_grant(state: State, moderator: Staff<Text>, id: Str, now: Moment) -> Prepared? {
  account = access.reviewed_account(moderator, (try state.appeals.get(id)).owner)
  ruled = try if_granted(state, account, moderator, id, now)
  ad = account.appeal(state, id).ad.id
  resending.prepare(state, account, ruled.ledger, ad, now)
}

// The same for a direct ruling, which may grant an appeal.
pub fn prepare_ruling(
  state: State,
  moderator: Staff<Text>,
  ad: Str,
  order: Order,
  now: Moment,
) -> Prepared? {
  account = access.reviewed_account(moderator, (try state.submissions.get(ad)).owner)
  made = orders.ruling_for(account.ledger(state), ad, order, moderator.id, now) catch _ {
    return none
  }

  id = try awaiting(state, account, made)
  found = account.appeal(state, id)
  if account.is_own(moderator) or not found.asks_for(made) { return none }
  ruled = orders.work_out(state, account, ad, order, moderator, moderator.id, now) catch _ {
    return none
  }

  resending.prepare(state, account, ruled.ledger, found.ad.id, now)
}

pub fn answer(
  edit state: State,
  account: Account,
  moderator: Staff<Text>,
  edit tx: Tx,
  id: Str,
  new: NewAnswer,
  prepared: Prepared?,
) -> Queued {
  given = Answer { at: tx.now, note: new.note }
  if new.grant {
    ruled = as_asked(state, account, moderator, tx.user_id, id, tx.now)
    grant(edit state, account, id, ruled, given, tx.new_id(), prepared)
  } else {
    appealing.end(edit state, account, id, :rejected(given), tx.now)
  }

  view(state, account, moderator, id, tx.now)
}

// Saves a ruling that was made directly, which answers the open appeal on its question.
pub fn save_ruling(
  edit state: State,
  account: Account,
  edit tx: Tx,
  ruled: Ruled,
  prepared: Prepared?,
) {
  given = Answer { at: tx.now }
  awaited = awaiting(state, account, ruled.ruling)
  if awaited is some(id) and account.appeal(state, id).asks_for(ruled.ruling) {
    return grant(edit state, account, id, ruled, given, tx.new_id(), prepared)
  }

  board.save(edit state, account, ruled.ledger, tx.now)
  if awaited is some(id) {
    appealing.end(edit state, account, id, :rejected(given), tx.now)
  }
}

// A question has one open appeal at most.
fn awaiting(state: State, account: Account, ruling: Ruling) -> Text? {
  claim if succeeds {
    match result {
      some(id) => account.stored_appeal(state, id)?.awaits(ruling) == true
      none => every id: Text { account.stored_appeal(state, id)?.awaits(ruling) != true }
    }
  }

  account.appeal_ids(state).first_where(id => account.appeal(state, id).awaits(ruling))
}

// Saves a ruling along with the appeal that asked for it, and any ad that's sent again as `new_id`.
fn grant(
  edit state: State,
  account: Account,
  id: Str,
  ruled: Ruled,
  given: Answer,
  new_id: Str,
  prepared: Prepared?,
) {
  // The ruling and the answer are saved together.
  claim if succeeds {
    account.stored_ledger(state)?.rulings == ruled.ledger.rulings
      and account.stored_appeal(old state, Text(id)) is some(was)
      and account.stored_appeal(state, Text(id)) is some(now)
      and was.is_open(given.at)
      and now == Appeal { ..was, ending: now.ending }
      and now.answer() == given
      and now.grant()?.slots_restored == ruled.slots_restored
  }

  // The rest is what `State.rules` needs to know.
  claim if succeeds { board.saves_a_ledger(state, old state, account) }

  claim if succeeds {
    every each: Text {
      each == id
        or state.appeals.row(each) == (old state).appeals.row(each)
        or (state.appeals.row(each) is none
          and account.stored_appeal(old state, each) is some(gone)
          and (old state).submissions.row(gone.ad.id) is not none
          and state.submissions.row(gone.ad.id) is none)
    }
  }

  claim if succeeds and resent_by(state, account, id) is none {
    account.stored_ledger(state) == ruled.ledger
      and identical(state.submissions, old state.submissions)
  }

  spec old_ledger = account.stored_ledger(old state)
  spec is_ruled = old_ledger is some(kept) and has_same_ads(ruled.ledger.entries, kept.entries)
  claim if succeeds and resent_by(state, account, id) is not none and is_ruled {
    resent_ad(old state, state, account.seller()) == new_id
  } by {
    is_consented(old state, state, account, ruled.ledger.entries, id, new_id)
  }

  claim if succeeds
      and resent_by(state, account, id) is not none
      and is_ruled
      and old_ledger is some(before)
      and account.stored_ledger(state) is some(after) {
    adds_one_ad(before, after, given.at)
  } by {
    if old_ledger is some(before) and account.stored_ledger(state) is some(after) {
      is_one_more(before, ruled.ledger.entries, after, new_id, given.at)
    }
  }

  claim if succeeds and is_ruled {
    every each: Text {
      (was, now) = ((old state).submissions.row(each), state.submissions.row(each))
      was == now
        or (was is none and now?.owner == account.seller() and each == new_id)
        or (now is none
          and was?.owner == account.seller()
          and has_aged(old state, account.seller(), each, given.at))
    }
  } by {
    are_aged(old state, account, ruled.ledger.entries, given.at)
  }

  ad = account.appeal(state, id).ad.id
  is_resent =
    resending.save_and_resend(edit state, account, ruled.ledger, ad, new_id, prepared, given.at)
  resent: Text? = if is_resent { new_id } else { none }
  granted = Grant { slots_restored: ruled.slots_restored, resent }
  appealing.end(edit state, account, id, :granted(given, granted), given.at)
}
