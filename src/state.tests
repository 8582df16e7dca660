// These tests break each rule in `State.rules` on purpose. The routes never do, so nothing else
// would notice if a rule were weakened or removed.

import ./appeal { Answer, Ending, Grant }
import ./entry { ItemId }
import ./ledger { Arrival, Named }

// Returns whether the rules let `user_id` make this edit, in a State where Ann has the ad "a".
// Anyone whose name begins with "mo" is a moderator.
fn is_allowed(user_id: Str, make_edit: fn(edit State), has_ledger: Bool = false) -> Bool {
  var before = State {}
  add_ad(edit before, "ann", "a")
  if has_ledger { put_ledger(edit before, "ann") }
  is_allowed_in(before, user_id, Moment.epoch(), make_edit)
}

fn is_allowed_in(before: State, user_id: Str, now: Moment, make_edit: fn(edit State)) -> Bool {
  role = if user_id.starts_with("mo") { access.moderator_role } else { 0 }
  var after = copy before, tx = saved_state.fake_tx(user_id, now, role)
  make_edit(edit after)
  saved_state.run_rules(before, after, edit tx)
  tx.broken_rule is none
}

fn add_ad(edit state: State, seller: Str, id: Str, title: Str = "Bike") {
  ad = Ad { category: :sports, title, price_cents: 100, location: "Leeds" }
  state.submissions.put(id, Private(seller, Submission {
    ad,
    parts: [],
    first_verdict: :new,
    findings: [],
  }))

  state.listings.put(id, Listing { seller, ad, top_at: Moment.epoch(), ends_at: Moment.epoch() })
}

test "a submission is added or removed by its seller, and never edited" {
  expect is_allowed("ann", state => add_ad(edit state, "ann", "b"))
  expect is_allowed("ann", state => state.submissions.remove("a"))
  expect not is_allowed("ann", state => add_ad(edit state, "ann", "a", "Lamp"))
  expect not is_allowed("bo", state => add_ad(edit state, "ann", "b"))
  expect not is_allowed("bo", state => state.submissions.remove("a"))
}

// Saves a ledger with one ad, which has been ruled to have `count` items if that's given.
fn put_ledger(edit state: State, seller: Str, count: Int? = none) {
  var kept = Ledger()
  at = Moment.epoch()
  _ = kept.submit(Arrival { id: "a", category: :sports, fingerprint: "a", at, repeats: [none] })
  if count is some(items) {
    _ = kept.rule(kept.count_ruling(0, items, "mo", at), is_priced: false) catch _ {
      panic("refused")
    }
  }

  state.ledgers.put(seller, Private(seller, kept))
}

test "a ledger is changed by its seller, or by another's ruling" {
  expect is_allowed("ann", state => put_ledger(edit state, "ann"))
  expect is_allowed("mo", state => put_ledger(edit state, "ann", 5), has_ledger: true)
  expect not is_allowed("bo", state => put_ledger(edit state, "ann", 5), has_ledger: true)
  expect not is_allowed("bo", state => put_ledger(edit state, "ann"))
  expect not is_allowed("bo", state => put_ledger(edit state, "ann", 1))
  expect not is_allowed("ann", state => put_ledger(edit state, "ann", 1))
  expect not is_allowed("mo", state => put_ledger(edit state, "ann"))
  expect not is_allowed("mo", state => put_ledger(edit state, "ann", 5))
  expect not is_allowed("bo", state => state.ledgers.remove("ann"), has_ledger: true)
  expect not is_allowed("ann", state => state.ledgers.put("ann", Private("bo", Ledger())))
  expect not is_allowed("mo", state => put_ledger(edit state, "mo", 1))
}

type Extra = nothing | post | delete | move | correct | rule_again

test "a moderator rules in their own name, and does nothing else to the seller's ads" {
  (user_id, extra) = (each("mo", "moira"), each(Extra.all))
  var state = State {}
  put_ledger(edit state, "ann", 2)
  var kept = access.writer_account(saved_state.fake_tx("ann", Moment.epoch())).ledger(state)
  at = Moment.epoch() + 24h * 7
  match extra {
    :nothing => {}
    :post =>
      _ = kept.submit(Arrival { id: "b", category: :sports, fingerprint: "b", at, repeats: [none] })
    :delete => kept.remove(0, at)
    :move => kept.move_to_top(0, at)
    :correct => kept.recategorize(0, :garden, Moment.epoch())
    :rule_again => _ = kept.rule(kept.count_ruling(0, 1, "mo", at), is_priced: false)
  }

  expect is_allowed(
    user_id,
    after => after.ledgers.put("ann", Private("ann", kept)),
    has_ledger: true,
  ) == (user_id == "mo" and extra is :nothing)
}

test "a seller's own change can't take them over the limit" {
  count = each(3, 4)

  // Each ad is sent after the last has ended, but all are counted at the epoch.
  var kept = Ledger()
  for number in 0..count {
    (id, at) = ("{number}", Moment.epoch() + 24h * 30 * number)
    _ = kept.submit(Arrival { id, category: :sports, fingerprint: id, at, repeats: [none] })
  }

  expect is_allowed("ann", state => state.ledgers.put("ann", Private("ann", kept))) == (count == 3)
}

test "only its seller or a moderator changes a listing" {
  expect is_allowed("mo", state => state.listings.remove("a"))
  expect is_allowed("ann", state => state.listings.remove("a"))
  expect not is_allowed("bo", state => state.listings.remove("a"))
  expect not is_allowed("ann", state => { _ = state.listings.update("a", it => it.seller = "bo") })
}

// Saves the appeal "x", on the ad "a".
fn put_appeal(edit state: State, seller: Str, ending: Ending? = none, reason: Str = "One item") {
  (ad, at) = (Named { id: "a", fingerprint: "a" }, Moment.epoch())
  made = Appeal { ad, posted_at: at, asks: :items(1), reason, opened_at: at, ending }
  state.appeals.put("x", Private(seller, made))
}

test "an appeal is opened by its seller, and ends once at most" {
  expect is_allowed("ann", state => put_appeal(edit state, "ann"))
  expect not is_allowed("mo", state => put_appeal(edit state, "ann"))
  expect not is_allowed("ann", state => put_appeal(edit state, "ann", :withdrawn))

  var before = State {}
  put_appeal(edit before, "ann")
  (user_id, days) = (each("ann", "bo", "mo"), each(29, 30))
  now = Moment.epoch() + 24h * days
  expect is_allowed_in(before, user_id, now, state => put_appeal(edit state, "ann", :withdrawn))
    == (user_id == "ann" and days == 29)
  expect is_allowed_in(before, user_id, now, state => state.appeals.remove("x"))
    == (user_id == "ann")
  expect not is_allowed_in(before, user_id, now, state => put_appeal(edit state, "bo", :withdrawn))
  expect not is_allowed_in(
    before,
    user_id,
    now,
    state => put_appeal(edit state, "ann", none, "Two"),
  )

  put_appeal(edit before, "ann", :withdrawn)
  expect not is_allowed_in(before, user_id, now, state => put_appeal(edit state, "ann"))
}

test "an appeal is answered once, by a moderator who isn't its seller" {
  given = Answer { at: Moment.epoch() }
  endings: List<Ending> = [:rejected(given), :granted(given, Grant { slots_restored: 0 })]
  (seller, user_id, pick) = (each("ann", "mo"), each("ann", "bo", "mo", "moira"), each(0..2))
  earlier: Ending? = each(none, some(:withdrawn), some(endings[1 - pick]))
  var before = State {}
  put_appeal(edit before, seller, earlier)
  expect is_allowed_in(
    before,
    user_id,
    given.at,
    state => put_appeal(edit state, seller, endings[pick]),
  ) == (user_id.starts_with("mo") and user_id != seller and earlier is none)
}

// Ways in which a grant that sends an ad again could go wrong.
type Slip =
  | nothing
  | not_held_back
  | other_wording
  | not_granted
  | no_ruling
  | second_ad
  | deletes_an_ad
  | corrects_an_ad
  | drops_a_record

fn Ledger.post(edit self, id: Str, items: Size, at: Moment) {
  repeats = List<ItemId?>.filled(items, none)
  _ = @submit(Arrival { id, category: :sports, fingerprint: id, at, repeats })
}

test "a grant posts the held-back ad that was appealed, and nothing else" {
  (slip, at) = (each(Slip.all), Moment.epoch())
  var before = State {}, kept = Ledger()
  for id, items in Map.of_pairs([
    ("listed", 1),
    ("a", if slip is :not_held_back { 1 } else { 4 }),
  ]) {
    add_ad(edit before, "ann", id)
    kept.post(id, items, at)
  }

  before.ledgers.put("ann", Private("ann", kept))
  put_appeal(edit before, "ann")

  if slip is not :no_ruling {
    _ = kept.rule(kept.count_ruling(1, 1, "mo", at), is_priced: false)
  }

  if slip is :deletes_an_ad { kept.remove(0, at) }
  if slip is :corrects_an_ad { kept.recategorize(0, :garden, at) }
  if slip is :second_ad { kept.post("second", 1, at) }
  kept.post("again", 1, at)
  granted = Grant { slots_restored: 0, resent: "again" }
  ending: Ending = if slip is :not_granted {
    :rejected(Answer { at })
  } else {
    :granted(Answer { at }, granted)
  }

  expect is_allowed_in(before, "mo", at, state => {
    add_ad(edit state, "ann", "again", if slip is :other_wording { "Lamp" } else { "Bike" })
    if slip is :drops_a_record { state.submissions.remove("listed") }
    state.ledgers.put("ann", Private("ann", kept))
    put_appeal(edit state, "ann", ending)
  }) == (slip is :nothing)
}

test "a grant can't post an ad over the limit" {
  var before = Ledger()
  count = each(2, 3)

  // Each ad is sent after the last has ended, but all are counted at the epoch.
  for number in 0..count {
    before.post("{number}", 1, Moment.epoch() + 24h * 30 * number)
  }

  var after = copy before
  after.post("again", 1, Moment.epoch() + 24h * 30 * count)
  expect adds_one_ad(before, after, Moment.epoch()) == (count == 2)
}

test "a removed member's ads are deleted, and nobody else's are" {
  var state = State {}, tx = saved_state.fake_tx("ann", Moment.epoch())
  for seller in ["ann", "bo"] { add_ad(edit state, seller, seller) }
  put_appeal(edit state, "ann")
  state.remove_member(edit tx, "ann")
  expect state.appeals.size() == 0
  expect state.submissions.all().keys() == ["bo"] and state.listings.all().keys() == ["bo"]
}
