// Who may see what. Handlers look inside a seller's rows only through an Account.
import error
import server/http
import server/private_rows { Private, Reader }
import server/saved_state { Tx }
import ./ad { Ad }
import ./appeal { Appeal }
import ./ledger { Ledger }
import ./parts { Part }
import ./state { State, Submission }

pub const moderator_role = 1
pub const admin_role = 2

// The right to work with one seller's rows.
pub check Account { reader: Reader }

pub fn own_account(caller: http.SignedIn<Text>) -> Account {
  claim result.reader.owner == caller.id

  Account { reader: private_rows.read_as(caller.id) }
}

// The account of whoever a change is for, which a handler can't set.
pub fn writer_account(tx: Tx) -> Account {
  claim result.reader.owner == tx.user_id

  Account { reader: private_rows.read_as(tx.user_id) }
}

// A moderator may look at any seller's rows.
pub fn reviewed_account(_: http.Staff<Text>, seller: Str) -> Account {
  Account { reader: private_rows.read_as(seller) }
}

// Only a moderator rules, and nobody on their own ads.
pub fn ruled_account(moderator: http.Staff<Text>, tx: Tx, seller: Str) -> Account {
  claim succeeds == (seller != tx.user_id and tx.role >= moderator_role)
  claim if succeeds { result.reader.owner == seller }

  if tx.role < moderator_role { fail error.forbidden() }
  if seller == tx.user_id { fail error.forbidden(code: "own_ad") }
  reviewed_account(moderator, seller)
}

pub fn Account.seller(self) -> Str { @reader.owner }

pub fn Account.is_own(self, moderator: http.Staff<Text>) -> Bool { @seller() == moderator.id }

pub fn Account.ledger(self, state: State) -> Ledger {
  stored = state.ledgers.get(@seller()) else return Ledger()
  stored.read(@reader) else panic("a ledger is stored under its owner's id")
}

// Someone else's ad gets 404, as if it didn't exist.
pub fn Account.submission(self, state: State, id: Str) -> Submission {
  stored = error.found(state.submissions.get(id))
  error.found(stored.read(@reader))
}

// Someone else's appeal gets 404 too.
pub fn Account.appeal(self, state: State, id: Str) -> Appeal {
  stored = error.found(state.appeals.get(id))
  error.found(stored.read(@reader))
}

// Oldest first.
pub fn Account.appeal_ids(self, state: State) -> List<Text> {
  state.appeals.all_with_key(it => it.seller, @seller()).keys()
}

// What a seller wrote in an ad, without anything that's only for moderators.
pub data Wording { ad: Ad, parts: List<Part> }

// For the id of an entry in this seller's ledger.
pub fn Account.wording(self, state: State, id: Str) -> Wording {
  claim @stored_wording(state, Text(id)) == result

  stored = state.submissions.get(id) else panic("every entry has a submission")
  known = stored.read(@reader) else panic("an entry's submission is its seller's")
  Wording { ad: known.ad, parts: known.parts }
}

pub fn Account.wordings(self, state: State, ids: [Text?]) -> List<Wording?> {
  claim identical(result, ids.map(id => @stored_wording(state, id)))

  ids.map(id => id.map(each => @wording(state, each)))
}

pub spec fn Account.stored_wording(self, state: State, id: Text?) -> Wording? {
  known = try (try state.submissions.row(try id)).read(@reader)
  Wording { ad: known.ad, parts: known.parts }
}

pub spec fn Account.stored_appeal(self, state: State, id: Text) -> Appeal? {
  (try state.appeals.row(id)).read(@reader)
}

pub spec fn Account.stored_ledger(self, state: State) -> Ledger? {
  (try state.ledgers.row(Text(@seller()))).read(@reader)
}
