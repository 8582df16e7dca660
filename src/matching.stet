// Works out which of a seller's earlier items a submission repeats. It only proposes, and the
// ledger then decides what that costs.
import json { Json }
import ./ad { Ad }
import ./entry { ItemId, Thing }
import ./offer { Likeness, Offer }
import ./parts { Part }
import ./passage { Passage }

// One of the seller's recent ads.
pub data Earlier {
  id: Text,
  ad: Ad,
  parts: List<Part>,           // Part n is item n.
  things: List<Thing?>,        // For each of its items, what it offers, if that may be repeated.
  is_listed: Bool,             // Whether something that it offers is on the list, in any version.
  origins: List<Thing?> = [],  // What each item would offer if no count had folded any.
}

fn Earlier.origin_at(self, index: Size) -> Thing? { try @origins.get(index) }

// What a moderator is shown of one comparison.
pub data Finding {
  item: Size,
  earlier_ad: Text,
  earlier_item: Size,
  is_match: Bool,
  score: Int,
  likeness: Likeness,
  phrases: List<Text>,  // as this ad has them
  earlier_phrases: List<Text>,
}

pub Finding is Json

pub data Judgment {
  repeats: List<ItemId?>,  // For each of the ad's items, the earlier one that it repeats.
  findings: List<Finding>,
  // The other ads that bear on the result, or that would if the list changed.
  contenders: List<Text> = [],
}

pub fn Judgment.closest_ads(self) -> List<Text> {
  @findings.map(found => found.earlier_ad) + @contenders
}

// Contenders are compared again while other writers wait, so a bundle gets only so many spare ones.
const max_runners_up = 30

// Something that a submission might repeat: a whole ad, or one part of a bundle.
data Candidate {
  items: List<ItemId>,
  thing: Thing?,  // A whole bundle has no thing.
  origin: Thing? = none,
  offer: Offer,
  is_listed: Bool,
  caveat: Caveat?,
}

// What speaks against repeating a candidate, whatever its score.
type Caveat =
  | barred      // That would take down a protected ad, so not even a bundle's part may.
  | told_apart  // Its ad is for one item, and the titles tell that from the submission.
  | price_name  // It's only the name of one of its ad's prices.

fn Candidate.is_barred(self) -> Bool { @caveat is some(:barred) }

// Whether a submission of one item may repeat this. The seller gets the benefit of the doubt while
// the earlier item is on the list, since a wrong match would take it down.
fn Candidate.is_open(self) -> Bool { not @is_listed or @caveat is none }

// `earlier` is in the order of posting. The ad repeats none of the listed items in `barred`.
pub fn judge(ad: Ad, priced: [Part], earlier: [Earlier], barred: Set<ItemId> = Set()) -> Judgment {
  // It names none but the earlier ads' items.
  claim if priced.is_empty() {
    every repeat in result.repeats {
      if repeat is some(item) {
        any known in earlier { has_item(known, item) }
      }
    }
  }

  // A single item repeats no listed one that the titles tell it from.
  claim if priced.is_empty() and not joins_two_things(result, earlier) {
    every repeat in result.repeats {
      if repeat is some(item) {
        any known in earlier {
          has_item(known, item)
            and not (known.is_listed and is_single(known) and are_told_apart(ad, known.ad))
        }
      }
    }
  }

  // If it scores as a match for an ad that's off the list, it's never new, whatever the titles.
  claim if priced.is_empty() and any known in earlier {
    not known.is_listed and is_repeatable(known) and is_alike(ad, known.ad)
  } {
    every repeat in result.repeats {
      repeat is some(item) and any known in earlier { has_item(known, item) }
    }
  }

  whole = Offer.of_ad(ad)
  candidates = candidates_in(earlier, whole, barred)
  if priced.is_empty() {
    (quotes, single) = (quotes_in(whole, candidates), as_a_whole(whole, candidates))
    contenders = single.contenders + quotes.contenders
    return Judgment { ..(by_quotes(whole, candidates, quotes) else single), contenders }
  }

  by_parts(whole, priced.map(part => Offer.of_part(ad, part)), candidates)
}

// The two judgments of wording that the claims take as given.
pub fn are_told_apart(a: Ad, b: Ad) -> Bool { offer.are_told_apart(Offer.of_ad(a), Offer.of_ad(b)) }
pub fn is_alike(a: Ad, b: Ad) -> Bool { offer.compare(Offer.of_ad(a), Offer.of_ad(b)).is_match() }

pub spec fn is_repeatable(known: Earlier) -> Bool {
  known.things.size > 0 and every thing in known.things { thing is not none }
}

pub spec fn is_single(known: Earlier) -> Bool {
  is_repeatable(known) and every thing in known.things { thing == known.things[0] }
}

pub spec fn has_item(known: Earlier, item: ItemId) -> Bool {
  known.id == item.ad and known.things.get(item.index) is some(some(_))
}

pub spec fn joins_two_things(judgment: Judgment, earlier: [Earlier]) -> Bool {
  judgment.repeats is [some(a), some(b), ..] and any first in earlier {
    any second in earlier {
      has_item(first, a) and has_item(second, b) and first.things[a.index] != second.things[b.index]
    }
  }
}

spec fn is_from(candidate: Candidate, known: Earlier) -> Bool {
  candidate.is_listed == known.is_listed and every item in candidate.items {
    has_item(known, item)
      and (candidate.thing is none or known.things[item.index] == candidate.thing)
  }
}

// The latest come first, so that they win a tie.
fn candidates_in(earlier: [Earlier], whole: Offer, barred: Set<ItemId>) -> List<Candidate> {
  claim every candidate in result {
    any known in earlier {
      is_from(candidate, known)
        and (candidate.caveat is not none
          or not (is_single(known) and offer.are_told_apart(whole, Offer.of_ad(known.ad))))
    }
  }

  claim every known in earlier {
    if is_repeatable(known) {
      any candidate in result {
        candidate.is_listed == known.is_listed and identical(candidate.offer, Offer.of_ad(known.ad))
      }
    }
  }

  var candidates = List<Candidate>()
  for _, known in reverse earlier { candidates.append(candidates_of(known, whole, barred)) }
  candidates
}

fn candidates_of(known: Earlier, whole: Offer, barred: Set<ItemId>) -> List<Candidate> {
  claim every candidate in result { is_from(candidate, known) }
  claim if is_single(known) and offer.are_told_apart(whole, Offer.of_ad(known.ad)) {
    every candidate in result { candidate.caveat is not none }
  }

  claim if is_repeatable(known) {
    result.size > 0 and identical(result[0].offer, Offer.of_ad(known.ad))
  }

  var candidates = List<Candidate>()
  items = List.filled_by(known.things.size, index => ItemId { ad: known.id, index })
  is_listed = known.is_listed
  var by_titles: Caveat? = none
  if known.things.all(thing => thing is not none) {
    thing = if known.things.all(each => each == known.things[0]) { known.things[0] } else { none }
    known_whole = Offer.of_ad(known.ad)
    if thing is not none and offer.are_told_apart(whole, known_whole) { by_titles = :told_apart }
    is_barred = is_listed and items.any(item => barred.has(item))
    candidates.push(Candidate {
      items,
      thing,
      origin: known.origin_at(0),
      offer: known_whole,
      is_listed,
      caveat: if is_barred { :barred } else { by_titles },
    })

    if thing is not none and not is_listed and known.parts.is_empty() {
      candidates.append(by_price_names(known.ad, items, thing))
    }
  }

  for index, part in parts.renamed(known.parts, known.ad) {
    thing = known.things[index] else continue
    candidates.push(Candidate {
      items: [items[index]],
      thing,
      origin: known.origin_at(index),
      offer: Offer.of_part(known.ad, part),
      is_listed,
      caveat: if is_listed and barred.has(items[index]) { :barred } else { by_titles },
    })
  }

  candidates
}

// A deleted ad with several prices is known by what each is for, even if they made no bundle.
fn by_price_names(ad: Ad, items: [ItemId], thing: Thing?) -> List<Candidate> {
  claim every candidate in result {
    candidate.items == items
      and candidate.thing == thing
      and not candidate.is_listed
      and candidate.caveat is some(:price_name)
  }

  price_names(ad).map(named => {
    Candidate { items, thing, offer: named, is_listed: false, caveat: :price_name }
  })
}

fn price_names(ad: Ad) -> List<Offer> {
  priced = parts.with_currency(ad)
  if priced.size < 2 { return [] }
  priced.first_items(parts.max_parts).map(part => Offer.of_part(ad, part))
}

// Returns the listed ads that the ad might repeat by those names, if they left the list.
pub fn contenders_by_price_names(ad: Ad, priced: [Part], earlier: [Earlier]) -> List<Text> {
  whole = Offer.of_ad(ad)
  subjects = [whole] + priced.map(part => Offer.of_part(ad, part))
  var ads = List<Text>()
  for _, known in reverse earlier {
    if ads.size == max_runners_up { break }
    is_one_thing = known.things.all(thing => thing == known.things[0])
    if not known.is_listed or not is_one_thing or not known.parts.is_empty() { continue }
    is_close = price_names(known.ad).any(named => {
      is_named_in(named, whole.whole)
        or subjects.any(subject => offer.compare(subject, named).is_match())
    })

    if is_close { ads.push(known.id) }
  }

  ads
}

fn as_a_whole(whole: Offer, candidates: [Candidate]) -> Judgment {
  claim if any candidate in candidates {
    candidate.is_open() and offer.compare(whole, candidate.offer).is_match()
  } {
    any best in candidates {
      best.is_open() and result.repeats == best.items.map(item => some(item))
    }
  } else {
    result.repeats == [none]
  }

  scores = candidates.map(candidate => offer.compare(whole, candidate.offer).score())
  ranked = scores.sorted_indexes((a, b) => a > b)
  closest = candidates[ranked.first() else return Judgment { repeats: [none], findings: [] }]
  matches = ranked.filter(at => scores[at] >= offer.match_score)
  contenders = contenders_among(matches, candidates)
  at = matches.first_where(each => candidates[each].is_open()) else {
    found = Finding { ..finding(0, whole, closest), is_match: false }
    return Judgment { repeats: [none], findings: [found], contenders }
  }

  best = candidates[at]
  repeats = best.items.map(item => some(item))
  Judgment { repeats, findings: [finding(0, whole, best)], contenders }
}

// Returns each thing's best match, down to the first match that's open whatever is on the list.
fn contenders_among(matches: [Int], candidates: [Candidate]) -> List<Text> {
  var ads = List<Text>(), things = List<Thing?>()
  for at in matches {
    Candidate { items, thing, caveat, .. } = candidates[at]
    if caveat is some(:barred) { continue }
    if caveat is not none and things.has(thing) { continue }
    ads.push(items[0].ad)
    things.push(thing)
    if caveat is none { break }
  }

  ads
}

// The candidates that an ad names, and all that their own ads say of them.
data Quotes { quoted: List<Size>, accounted: Passage, contenders: List<Text> }

fn quotes_in(whole: Offer, candidates: [Candidate]) -> Quotes {
  claim are_other_things(result.quoted, candidates)

  var named = List<(Int, Size)>()
  for at, candidate in candidates {
    invariant every each in named {
      each.1 < candidates.size and candidates[each.1].thing is not none
    }

    if candidate.thing is not none
        and not candidate.is_barred()
        and is_named_in(candidate.offer, whole.whole) {
      named.push((-whole.whole.weight_in(candidate.offer.own_words()), at))
    }
  }

  // An ad for "Bike with helmet" accounts for the word "helmet", so that names no second item.
  var quoted = List<Size>(), accounted = Passage("")
  named.sort()
  for (_, at) in named {
    invariant are_other_things(quoted, candidates)

    candidate = candidates[at]
    is_repeated = quoted.any(other => candidates[other].thing == candidate.thing)
    if is_repeated or is_named_in(candidate.offer, accounted) { continue }
    if quoted.any(other => is_named_by_likeness(candidate, candidates[other])) { continue }
    quoted.push(at)
    accounted = Passage("{accounted.text}\n{candidate.offer.own_words().text}")
    if quoted.size == parts.max_parts { break }
  }

  contending = quoted + named.first_items(max_runners_up).map(((_, at)) => at)
  Quotes { quoted, accounted, contenders: contending.map(at => candidates[at].items[0].ad) }
}

// Finds a bundle that has no prices: an ad that names several earlier items, and says little else.
fn by_quotes(whole: Offer, candidates: [Candidate], quotes: Quotes) -> Judgment? {
  proved require are_other_things(quotes.quoted, candidates)

  claim if result is some(judgment) {
    every repeat in judgment.repeats {
      any candidate in candidates { repeat is some(item) and candidate.items.has(item) }
    }
  }

  claim if result is some(judgment) {
    judgment.repeats is [some(a), some(b), ..] and any first in candidates {
      any second in candidates {
        first.items.has(a)
          and second.items.has(b)
          and first.thing is not none
          and second.thing is not none
          and first.thing != second.thing
      }
    }
  }

  if quotes.quoted.size < 2 or (try whole.whole.percent_in(quotes.accounted)) < 70 { return none }

  // A boys' coat "with gloves" has most of the words of a girls' coat and of some gloves. So the
  // titles protect a listed item here too, with the joined ads together as the other ad.
  is_another_item = whole.name.has_word_not_in(quotes.accounted)
  if is_another_item and quotes.quoted.any(at => not candidates[at].is_open()) { return none }

  quoted =
    quotes.quoted.sorted_by(at => (candidates[at].items[0].ad[..], candidates[at].items[0].index))
  Judgment {
    repeats: quoted.map(at => some(candidates[at].items[0])),
    findings: List.filled_by(quoted.size, item => {
      Finding { ..finding(item, whole, candidates[quoted[item]]), is_match: true }
    }),
  }
}

spec fn are_other_things(chosen: [Size], candidates: [Candidate]) -> Bool {
  every at in chosen { candidates.get(at)?.thing is not none }
    and chosen.all_distinct(at => candidates.get(at)?.thing)
}

fn is_named_in(offered: Offer, text: Passage) -> Bool {
  offered.name.percent_in(text) is some(percent) and percent >= 80
}

// A boys' red coat has most of the words of a girls' red coat and of a boys' blue one. But that's
// because the two are alike, and not because it offers both.
fn is_named_by_likeness(a: Candidate, b: Candidate) -> Bool {
  (a.caveat is not none or b.caveat is not none) and offer.compare(a.offer, b.offer).is_match()
}

data Pairing { score: Int, part: Size, candidate: Size }

// Pairs each part with an earlier item, the likeliest pairs first.
fn by_parts(whole: Offer, offers: [Offer], candidates: [Candidate]) -> Judgment {
  var pairings = List<Pairing>()
  for part, subject in offers {
    for candidate, each in candidates {
      if each.thing is none or each.is_barred() { continue }
      pairings.push(Pairing { score: offer.compare(subject, each.offer).score(), part, candidate })
    }
  }

  // An ad that a count has left with one thing comes last in a tie, since it stands for its first
  // item, which may be another part's.
  pairings.sort_by_int(it => -2 * it.score + Int(candidates[it.candidate].items.size > 1))
  var chosen = List<Size?>.filled(offers.size, none), findings = List<Finding>()
  for pairing in pairings {
    Pairing { score, part, candidate } = pairing
    if score < offer.match_score { break }
    if chosen[part] is not none or is_taken(candidates[candidate], chosen, candidates) { continue }
    chosen[part] = candidate
    findings.push(finding(part, offers[part], candidates[candidate]))
  }

  // An ad that gained a priced extra still repeats the ad that it grew from.
  closest = find_closest(whole, candidates)
  if chosen.find(none) is some(part) and closest is some(candidate) {
    best = candidates[candidate]
    if best.thing is not none and not is_taken(best, chosen, candidates) {
      var found = finding(part, whole, best)
      if best.is_barred() { found.is_match = false }
      if found.is_match { chosen[part] = candidate }
      findings.push(found)
    }
  }

  var contenders = runners_up(pairings, candidates)
  if closest is some(at) { contenders.push(candidates[at].items[0].ad) }
  repeats = chosen.map(choice => choice.map(candidate => candidates[candidate].items[0]))
  Judgment { repeats, findings: findings.sorted_by(found => found.item), contenders }
}

// Returns the ads with each part's best match for each thing. A part may fall back on any of them,
// if an ad that arrives meanwhile gives its first choice to another part.
fn runners_up(ranked: [Pairing], candidates: [Candidate]) -> List<Text> {
  var ads = List<Text>(), seen = Set<(Size, Thing?, Thing?)>()
  for pairing in ranked {
    if pairing.score < offer.match_score or ads.size == max_runners_up { break }
    candidate = candidates[pairing.candidate]
    if seen.has((pairing.part, candidate.thing, candidate.origin)) { continue }
    seen.add((pairing.part, candidate.thing, candidate.origin))
    ads.push_unique(candidate.items[0].ad)
  }

  ads
}

// Two parts may repeat one thing only if they were two until a count, or one earlier ad had it as
// two parts. Otherwise two chairs could each repeat another version of the ad for one chair.
fn is_taken(wanted: Candidate, chosen: [Size?], candidates: [Candidate]) -> Bool {
  chosen.any(choice => {
    other = candidates[choice else return false]
    (a, b) = (wanted.items[0], other.items[0])
    were_two = wanted.origin is some(ours) and other.origin is some(theirs) and ours != theirs
    other.thing == wanted.thing and not were_two and (a.ad != b.ad or a.index == b.index)
  })
}

// A barred candidate is the closest only if no other is a match.
fn find_closest(subject: Offer, candidates: [Candidate]) -> Size? {
  candidates.find_min_by(candidate => {
    likeness = offer.compare(subject, candidate.offer)
    (candidate.is_barred() or not likeness.is_match(), -likeness.score())
  })
}

fn finding(item: Size, subject: Offer, candidate: Candidate) -> Finding {
  likeness = offer.compare(subject, candidate.offer)
  Finding {
    item,
    earlier_ad: candidate.items[0].ad,
    earlier_item: candidate.items[0].index,
    is_match: likeness.is_match(),
    score: likeness.score(),
    likeness,
    phrases: subject.own_words().phrases_in(candidate.offer.own_words()),
    earlier_phrases: candidate.offer.own_words().phrases_in(subject.own_words()),
  }
}
