// Scores how alike two offers are, by their wording, price and location.
import json { Json }
import ./ad { Ad }
import ./letters
import ./parts { Part }
import ./passage { Passage }

pub const match_score = 65

pub type Offer {
  pub readonly name: Passage,   // What it is, which for a whole ad is the title.
  pub readonly whole: Passage,  // All that's said of it.
  cents: Int,
  place: Text,
  is_part: Bool = false,
}

pub fn Offer.of_ad(ad: Ad) -> Offer {
  Offer {
    name: Passage(ad.title),
    whole: Passage("{ad.title}\n{ad.description}"),
    cents: ad.price_cents,
    place: letters.of(ad.location),
  }
}

// One of a bundle's items. The ad's title may say more about it.
pub fn Offer.of_part(ad: Ad, part: Part) -> Offer {
  Offer {
    name: Passage(part.name),
    whole: Passage("{ad.title}\n{part.name}"),
    cents: part.cents,
    place: letters.of(ad.location),
    is_part: true,
  }
}

// The words that are about this offer alone.
pub fn Offer.own_words(self) -> read Passage {
  if @is_part { @name } else { @whole }
}

pub data Likeness {
  wording_percent: Int,
  price_gap_percent: Int,  // of the higher price
  is_same_location: Bool,
  has_other_model_number: Bool,  // as in "iPhone 12" and "iPhone 13"
}

pub Likeness is Json

table points_for_price(gap_percent: Int) -> Int {
  0..=10  => 10
  11..=30 => 5
  31..=50 => 0
  else    => -15
}

pub fn Likeness.score(self) -> Int {
  @wording_percent
    + points_for_price(@price_gap_percent)
    + (if @is_same_location { 5 } else { -10 })
    + (if @has_other_model_number { -35 } else { 0 })
}

pub fn Likeness.is_match(self) -> Bool {
  // The same words match whatever the price and the place, and those alone never make a match.
  claim if @wording_percent == 100 and not @has_other_model_number { result }
  claim if result { @wording_percent >= 50 }

  @score() >= match_score
}

pub fn compare(a: Offer, b: Offer) -> Likeness {
  highest = max(a.cents, b.cents)
  Likeness {
    wording_percent: if a.is_part or b.is_part {
      name_percent(a, b)
    } else {
      wording_percent(a, b)
    },
    price_gap_percent: if highest == 0 { 0 } else { 100 * (a.cents - b.cents).abs() / highest },
    is_same_location: a.place == b.place,
    has_other_model_number: a.name.has_number_not_in(b.whole) and b.name.has_number_not_in(a.whole),
  }
}

// Whether each title has a word that the other ad has nowhere.
pub fn are_told_apart(a: Offer, b: Offer) -> Bool {
  a.name.has_word_not_in(b.whole) and b.name.has_word_not_in(a.whole)
}

// The titles count for half, since a seller may put the same terms of sale under every ad.
fn wording_percent(a: Offer, b: Offer) -> Int {
  weight = a.whole.weight + b.whole.weight
  if weight == 0 { return 0 }
  overall = 100 * (a.whole.weight_in(b.whole) + b.whole.weight_in(a.whole)) / weight
  (a_name, b_name) =
    (a.name.percent_in(b.whole) else overall, b.name.percent_in(a.whole) else overall)
  (2 * overall + a_name + b_name) / 4
}

// A part is too short to compare with a description, so each name has to be found in the other
// offer. The harmonic mean is low unless both are. Two parts leave out their titles, which may
// name every item in the bundle.
fn name_percent(a: Offer, b: Offer) -> Int {
  are_parts = a.is_part and b.is_part
  a_name = a.name.percent_in(if are_parts { b.name } else { b.whole }) else return 0
  b_name = b.name.percent_in(if are_parts { a.name } else { a.whole }) else return 0
  if a_name + b_name == 0 { 0 } else { 2 * a_name * b_name / (a_name + b_name) }
}
