// Works out which of a seller's earlier items a submission repeats. It only proposes, and the
// ledger then decides what that costs.
import json { Json }
import ./ad { Ad }
import ./entry { ItemId }
import ./offer { Likeness, Offer }

// One of the seller's recent ads.
pub data Earlier { id: Text, ad: Ad }

// What a moderator is shown of one comparison.
pub data Finding {
  earlier_ad: Text,
  is_match: Bool,
  score: Int,
  likeness: Likeness,
  phrases: List<Text>,  // as this ad has them
  earlier_phrases: List<Text>,
}

pub Finding is Json

pub data Judgment {
  repeats: List<ItemId?>,  // For each of the ad's items, the earlier one that it repeats.
  findings: List<Finding>,
}

// Something that a submission might repeat.
data Candidate { first_item: ItemId, offer: Offer }

// `earlier` is in the order of posting.
pub fn judge(ad: Ad, earlier: [Earlier]) -> Judgment {
  // The latest come first, so that they win a tie.
  candidates = earlier.reversed().map(each => {
    Candidate { first_item: ItemId { ad: each.id, index: 0 }, offer: Offer.of_ad(each.ad) }
  })

  whole = Offer.of_ad(ad)
  best = closest(whole, candidates) else return Judgment { repeats: [none], findings: [] }
  found = finding(whole, best)
  Judgment {
    repeats: [if found.is_match { some(best.first_item) } else { none }],
    findings: [found],
  }
}

fn closest(subject: Offer, candidates: [Candidate]) -> read Candidate? {
  candidates.min_by(candidate => -offer.compare(subject, candidate.offer).score())
}

fn finding(subject: Offer, candidate: Candidate) -> Finding {
  likeness = offer.compare(subject, candidate.offer)
  Finding {
    earlier_ad: candidate.first_item.ad,
    is_match: likeness.is_match(),
    score: likeness.score(),
    likeness,
    phrases: subject.whole.phrases_in(candidate.offer.whole),
    earlier_phrases: candidate.offer.whole.phrases_in(subject.whole),
  }
}
