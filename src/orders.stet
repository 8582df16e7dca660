// A ruling as a request words it, and what making it would do to the seller's ledger.
import error
import json { Json }
import server/http { Staff }
import ./access { Account }
import ./entry { ItemId }
import ./ledger { Decision, has_same_ads, ItemCount, Ledger, Objection, Ruling }
import ./state { State }

pub data Different { other: Text }
pub data Same { other: Text, item: Size = 0, other_item: Size = 0 }
pub data Count { count: ItemCount }

pub type Order = different(Different) | same(Same) | items(Count)
pub Order is Json { tag = :member("decision") }

pub fn order_of(decision: Decision) -> Order {
  match decision {
    :different(other) => :different(Different { other: other.id })
    :same(item, other, other_item) => :same(Same { other: other.id, item, other_item })
    :items(count) => :items(Count { count })
  }
}

pub data Ruled { ledger: Ledger, ruling: Ruling, slots_restored: Int }

// Returns the ledger with a ruling on the ad `id`, in the name of `by`. It saves nothing.
pub fn work_out(
  state: State,
  account: Account,
  id: Str,
  order: Order,
  moderator: Staff<Text>,
  by: Str,
  now: Moment,
) -> Ruled {
  claim if succeeds {
    account.stored_ledger(state) is some(before)
      and has_same_ads(result.ledger.entries, before.entries)
      and result.ledger.rulings.size == before.rulings.size + 1
      and result.ledger.rulings.last() == result.ruling
      and result.ruling.moderator == by
  }

  var ledger = account.ledger(state)
  (ruling, slots_restored) = {
    made = ruling_for(ledger, id, order, by, now)
    scores = match_scores(state, account, ledger, moderator)
    misjudged = ledger.fix_for(made, scores)?.ad.fingerprint
    is_priced = ledger.entries.any(entry => {
      entry.fingerprint == misjudged and not account.wording(state, entry.id).parts.is_empty()
    })

    (made, ledger.rule(made, is_priced, scores))
  } catch Objection(objection) {
    fail explained(objection)
  }

  Ruled { ledger, ruling, slots_restored }
}

// Returns the score of each item that was a match, or the lowest if it has several.
fn match_scores(
  state: State,
  account: Account,
  ledger: Ledger,
  moderator: Staff<Text>,
) -> Map<ItemId, Int> {
  var scores = Map<ItemId, Int>()
  for entry in ledger.entries {
    for found in account.submission(state, entry.id).findings_for(moderator) {
      if not found.is_match { continue }
      item = ItemId { ad: entry.id, index: found.item }
      scores[item] = min(scores.get(item) else found.score, found.score)
    }
  }

  scores
}

// Both ads of a pair have to be the same seller's.
pub fn ruling_for(ledger: Ledger, id: Str, order: Order, by: Str, now: Moment) -> Ruling {
  at = ledger.position(id)
  match order {
    :items(Count { count }) => ledger.count_ruling(at, count, by, now)
    :different(Different { other }) => {
      ledger.pair_ruling(at, error.found(ledger.find(other)), none, by, now)
    }
    :same(Same { other, item, other_item }) => {
      ledger.pair_ruling(at, error.found(ledger.find(other)), (item, other_item), by, now)
    }
  }
}

fn explained(objection: Objection) -> error.Error {
  match objection {
    :too_old => error.conflict("One of these ads is too old for that ruling.", code: "too_old")
    :is_copy => error.conflict("These ads have the same wording and location.", code: "is_copy")
    :other_over_limit =>
      error.conflict("The earlier ad was never listed.", code: "other_over_limit")
    :no_such_item => error.conflict("The ad has no item with that number.", code: "no_such_item")
    :took_no_slot => error.conflict(
      "The later ad took no slot. Rule on the one that it repeats.",
      code: "took_no_slot",
    )
    :contradicts_ruling => error.conflict(
      "That can't hold together with the other rulings and running ads.",
      code: "contradicts_ruling",
    )
    :posted_again =>
      error.conflict("The seller has since posted that ad as a new one.", code: "posted_again")
  }
}
