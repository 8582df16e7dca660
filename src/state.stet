// The stored data, and the rules that every change to it has to pass.
import server/private_rows { Private }
import server/saved_state { Tx }
import server/store
import ./ad { Ad }
import ./ledger { Ledger }

// An ad as it was sent. It's never edited, since an edit is another submission.
pub data Submission { ad: Ad }

data SubmissionIndexes { seller: store.Index<Text> }

SubmissionIndexes is store.Indexes<Text, Private<Submission>> {
  fn add_keys(edit self, _id: Text, stored: Private<Submission>) { @seller.add(stored.owner) }
}

pub type State {
  // By the ad's id.
  pub submissions: store.Table<Text, Private<Submission>, store.InMemory, SubmissionIndexes> =
    store.Table(),
  // By the seller's id.
  pub ledgers: store.Table<Text, Private<Ledger>> = store.Table(),
}

pub State is store.Tables

pub const database = saved_state.Database<State>.new()

// Deletes a removed member's ads. The library calls it as that member.
pub fn State.remove_member(edit self, edit tx: Tx, _member_id: Str) {
  State { submissions: _, ledgers: _ } = self  // A new table won't compile until it's listed here.
  @ledgers.remove(tx.user_id)
  for id in @submissions.all_with_key(it => it.seller, tx.user_id).keys() {
    @submissions.remove(id)
  }
}

pub State is saved_state.Stored {
  keeps_members = true

  fn rules(before: State, after: State, edit tx: Tx) {
    State { submissions, ledgers } = after  // A new table won't compile until it's listed here.

    by_seller = submissions.all_changes(before.submissions, (_, was, now) => match (was, now) {
      (none, some(row)) | (some(row), none) => row.owner == tx.user_id
      else => false
    })

    tx.guard_rule("a submission is added or removed by its seller, and never edited", by_seller)

    own_ledger = ledgers.all_changes(before.ledgers, (seller, _, _) => seller == tx.user_id)
    tx.guard_rule("only its seller changes a ledger", own_ledger)
  }
}
