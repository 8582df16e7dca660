// A seller's request for a ruling on one of their ads.
import json { Json }
import unicode
import ./entry { term }
import ./ledger { Decision, is_same_pair, Named, Ruling }
import ./letters { Fingerprint }

const max_appeals = 10  // in one term

pub type Reason = Text
  where it.char_count() <= 500 and not unicode.trim(it).is_empty(),
    "must have 1 to 500 characters, and not all spaces"

pub type Note = Text where it.char_count() <= 500, "must have at most 500 characters"

// It doesn't say who answered, so nothing can show the seller that.
pub data Answer { at: Moment, note: Note? = none }

pub type Ending = withdrawn | rejected(Answer) | granted(Answer, Grant)

// `resent` is the new id of an ad that was held back, if the grant sent it again.
pub data Grant { slots_restored: Int, resent: Text? = none }

pub data Appeal {
  ad: Named,
  posted_at: Moment,  // When that ad was posted.
  asks: Decision,     // Its `item` is the appealed ad's, whether that's the earlier or the later.
  reason: Reason,
  opened_at: Moment,
  ending: Ending? = none,  // Expiring isn't stored, since it follows from the time.
}

pub type Status = open | withdrawn | expired | granted | rejected
pub Status is Json

pub fn Appeal.status(self, now: Moment) -> Status {
  match @ending {
    none => if @is_open(now) { :open } else { :expired }
    some(:withdrawn) => :withdrawn
    some(:rejected(_)) => :rejected
    some(:granted(_, _)) => :granted
  }
}

pub fn Appeal.answer(self) -> Answer? {
  if @ending is some(:rejected(answer) | :granted(answer, _)) { answer } else { none }
}

pub fn Appeal.grant(self) -> Grant? {
  if @ending is some(:granted(_, grant)) { grant } else { none }
}

pub fn Appeal.is_open(self, now: Moment) -> Bool {
  claim result == (@ending is none and now < @posted_at + 24h * 30)

  @ending is none and now < @posted_at + term
}

// Returns its place in the queue, which is under 30 days old while the appeal is open. That's so
// even if the clock was set back after the ad was posted.
pub fn Appeal.waiting_since(self) -> Moment? {
  // This leaves out the first 30 days that a clock can show.
  claim every now: Moment {
    if @is_open(now) and now - term + term == now { result is some(since) and since > now - term }
  }

  if @ending is none { max(@opened_at, @posted_at) } else { none }
}

// An ad's count, or a pair of ads. Copies have one fingerprint, so they count as one ad.
pub type Question = count(Fingerprint) | pair(Fingerprint, Fingerprint)

fn question_of(ad: Named, decision: Decision) -> Question {
  other = other_ad(decision) else return :count(ad.fingerprint)
  (a, b) = (ad.fingerprint, other.fingerprint)
  if a <= b { :pair(a, b) } else { :pair(b, a) }
}

pub fn Appeal.question(self) -> Question { question_of(@ad, @asks) }

pub fn Appeal.awaits(self, ruling: Ruling) -> Bool {
  @is_open(ruling.at) and @question() == question_of(ruling.ad, ruling.decision)
}

// For a ruling on the appeal's question, which may name the pair in the other order.
pub fn Appeal.asks_for(self, ruling: Ruling) -> Bool {
  match (@asks, ruling.decision) {
    (:items(asked), :items(count)) => asked == count
    (:different(_), :different(_)) => true
    (:same(a, _, b), :same(x, _, y)) => (a, b)
      == if @ad.fingerprint == ruling.ad.fingerprint { (x, y) } else { (y, x) }
    else => false
  }
}

pub fn other_ad(decision: Decision) -> Named? {
  match decision {
    :different(other) | :same(_, other, _) => other
    :items(_) => none
  }
}

pub type Refusal = too_old | already_appealed | too_many_appeals

// Returns why a new appeal can't be opened, given all of its seller's earlier ones.
pub fn Appeal.refusal(self, earlier: [Appeal]) -> Refusal? {
  spec is_too_old = @opened_at >= @posted_at + 24h * 30
  spec is_taken = any it in earlier {
    asks_the_same(it, self) and (it.is_open(@opened_at) or it.answer() is not none)
  }

  spec recent = earlier.count(it => @opened_at < it.opened_at + 24h * 30)
  claim if @ending is none {
    match result {
      some(:too_old) => is_too_old
      some(:already_appealed) => not is_too_old and is_taken
      some(:too_many_appeals) => not is_too_old and not is_taken and recent >= 10
      none => not is_too_old and not is_taken and recent < 10
    }
  }

  now = @opened_at
  if not @is_open(now) { return :too_old }
  if earlier.any(
    it => it.question() == @question() and it.status(now) is not :withdrawn | :expired
  ) {
    return :already_appealed
  }

  if earlier.count(it => now < it.opened_at + term) >= max_appeals {
    :too_many_appeals
  } else {
    none
  }
}

// Whether two appeals are on the count of one ad, or on one pair of ads in either order.
spec fn asks_the_same(a: Appeal, b: Appeal) -> Bool {
  match (a.asks, b.asks) {
    (:items(_), :items(_)) => a.ad.fingerprint == b.ad.fingerprint
    (:items(_), _) | (_, :items(_)) => false
    (:same(_, x, _) | :different(x), :same(_, y, _) | :different(y)) =>
      is_same_pair(a.ad, x, b.ad, y)
  }
}
