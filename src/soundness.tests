// These tests take random steps. A step names ads by small numbers, so that they often meet.
import random

type Days = Int where 0 <= it <= 16

type Step =
  | post(wording: Few, is_sports: Bool, like: Few?)
  | post_bundle(wording: Few, like: Few?, other_like: Few?)
  | remove(Few)
  | move(Few)
  | correct(Few, is_sports: Bool)
  | wait(Days)
  | same(Few, Few, item: Bool)
  | different(Few, Few)
  | count(Few, Few)

fn long_walk(seed: Int) -> List<Step> {
  var rng = random.new(u64(seed))
  List.filled_by(80, _ => {
    (a, b) = (rng.below(6), rng.below(6))
    like: Few? = if rng.below(2) == 0 { none } else { b }
    match rng.below(14) {
      0..=2 => Step.post(a, rng.below(2) == 0, like)
      3 => :post_bundle(a, like, if a < 3 { none } else { rng.below(6) })
      4 => :remove(a)
      5 => :move(a)
      6 | 7 => :wait(rng.below(17))
      8 => :same(a, b, rng.below(4) == 0)
      9 | 10 => :different(a, b)
      11 => :count(a, b % 3)
      else => :correct(a % 3, b < 3)
    }
  })
}

// A plain version of the rules for single ads, which keeps a record for each slot.
data Slot {
  is_sports: Bool,
  ends: Int,
  may_move: Int,
  wordings: List<Int>,
  ads: List<Int>,
  listed: Int?,
}

fn compare_with_slots(steps: [Step]) {
  var ledger = Ledger(), slots = List<Slot>(), today = 0
  for step in steps {
    now = day(today)
    match step {
      :post(wording, is_sports, like) => {
        (number, alike) = (ledger.entries.size, like.map(back => ledger.recent(back) else -1))
        category: Category = if is_sports { :sports } else { :garden }
        entry = ledger.post("{wording} {number}", category, now, [ledger.proposal(like)])
        found = slots.find_where(slot => slot.wordings.has(wording))
          else slots.find_where(slot => slot.ads.has(alike else -1))
        if found is some(at) {
          expect entry.verdict() == if slots[at].listed is none { :repost } else { :edit_ }
          expect not entry.is_held_back
          slots[at].wordings.push(wording)
          slots[at].ads.push(number)
          slots[at].listed = number
        } else {
          is_full = slots.count(slot => slot.is_sports == is_sports) == 3
          expect entry.verdict() is :new and entry.is_held_back == is_full
          if is_full { continue }
          slots.push(Slot {
            is_sports,
            ends: today + 30,
            may_move: today + 7,
            wordings: [wording],
            ads: [number],
            listed: number,
          })
        }
      }
      :remove(back) => {
        at = ledger.recent(back) else continue
        slot = slots.find_where(each => each.listed == some(at)) else {
          expect ledger.remove(at, now) fails :not_listed
          continue
        }

        ledger.remove(at, now)
        slots[slot].listed = none
      }
      :move(back) => {
        at = ledger.recent(back) else continue
        slot = slots.find_where(each => each.listed == some(at)) else {
          expect ledger.move_to_top(at, now) fails :not_listed
          continue
        }

        if today < slots[slot].may_move {
          expect ledger.move_to_top(at, now) fails :too_soon
        } else {
          ledger.move_to_top(at, now)
          slots[slot].may_move = today + 7
        }
      }
      :correct(back, is_sports) => {
        at = ledger.recent(back) else continue
        category: Category = if is_sports { :sports } else { :garden }
        slot = slots.find_where(each => each.listed == some(at)) else {
          expect ledger.recategorize(at, category, now) fails :not_listed
          continue
        }

        is_full = slots.count(each => each.is_sports == is_sports) == 3
        if today >= slots[slot].ends - 30 + 1 {
          expect ledger.recategorize(at, category, now) fails :too_late
        } else if is_full and slots[slot].is_sports != is_sports {
          expect ledger.recategorize(at, category, now) fails :over_limit
        } else {
          ledger.recategorize(at, category, now)
          slots[slot].is_sports = is_sports
        }
      }
      :wait(days) => {
        today += days
        slots.retain(slot => today < slot.ends)
      }
      else => {}
    }

    expect ledger.slots_used(:sports, day(today)) == slots.count(slot => slot.is_sports)
    expect ledger.slots_used(:garden, day(today)) == slots.count(slot => not slot.is_sports)
    listed = slots.filter_map(slot => slot.listed).sorted().map(at => ledger.entries[at].id)
    expect ledger.listed(day(today)) == listed
    for slot in slots {
      expect (ledger.entries[slot.listed else continue].listed_under() is :sports) == slot.is_sports
    }
  }
}

// Returns the ruling that a step asks for, if it's one and its ads exist.
fn Ledger.ruling_in(self, step: Step, now: Moment) -> Ruling? {
  match step {
    :same(a, b, item) =>
      @pair_ruling(try @recent(a), try @recent(b), (if item { 1 } else { 0 }, 0), "mo", now)
    :different(a, b) => @pair_ruling(try @recent(a), try @recent(b), none, "mo", now)
    :count(a, count) => @count_ruling(try @recent(a), count + 1, "mo", now)
    else => none
  }
}

// No ad's times, verdict or status have changed, and no listed ad but this one has changed lists.
fn Ledger.expect_only_moved(self, before: Ledger, moved: Size, now: Moment) {
  expect @all_slots(now) == before.all_slots(now)
  for at, was in before.entries {
    entry = @entries[at]
    expect @top_at(entry) == before.top_at(was) and @next_move_at(entry) == before.next_move_at(was)
    expect entry.ends_at() == was.ends_at() and entry.verdict() == was.verdict()
    expect @status(entry, now) == before.status(was, now)
    if at != moved and @status(entry, now) is :listed {
      expect entry.listed_under() == was.listed_under()
    }
  }
}

fn take_steps(steps: [Step]) {
  var ledger = Ledger(), now = day(0)
  for number, step in steps {
    before = copy ledger
    match step {
      :post(wording, is_sports, like) => {
        category: Category = if is_sports { :sports } else { :garden }
        _ = ledger.forget_old(now)
        _ = ledger.post("{wording} {number}", category, now, [ledger.proposal(like)])
      }
      :post_bundle(wording, a, b) => {
        _ = ledger.post("{wording} {number}", :sports, now, [
          ledger.proposal(a),
          ledger.proposal(b),
        ])
      }
      :remove(back) => ledger.remove(ledger.recent(back) else continue, now) catch _ {}
      :move(back) => ledger.move_to_top(ledger.recent(back) else continue, now) catch _ {}
      :correct(back, is_sports) => {
        at = ledger.recent(back) else continue
        ledger.recategorize(at, if is_sports { :sports } else { :garden }, now) catch _ {}
        ledger.expect_only_moved(before, at, now)
      }
      :wait(days) => now = now + 24h * days
      else => {
        ruling = (ledger.ruling_in(step, now) catch _ { none }) else continue
        is_priced = number % 2 == 0
        restored = ledger.rule(ruling, is_priced) catch _ {
          expect ledger == before
          continue
        }

        expect ledger.all_slots(now) == before.all_slots(now) - restored
        var again = copy ledger
        expect again.rule(ruling, is_priced) == 0 and again.listed(now) == ledger.listed(now)
      }
    }

    ledger.expect_no_harm(now)
  }
}

test "without rulings, the ledger agrees with a plain list of slots" (steps: List<Step>) {
  compare_with_slots(steps)
}

test "it agrees over long runs too, which fill the categories" {
  for seed in 0..200 { compare_with_slots(long_walk(seed)) }
}

test "no mix of posts and rulings does harm" (steps: List<Step>) { take_steps(steps) }

// Generated lists are mostly short, so this also takes long walks.
test "no long run of posts and rulings does harm" {
  set_time_limit(120s)
  for seed in 0..400 { take_steps(long_walk(seed)) }
}

test "a higher count of part of a bundle changes nothing when it's made again" {
  take_steps([
    :post_bundle(0, none, none),
    :post(1, false, none),
    :post(0, false, none),
    :post_bundle(2, some(0), none),
    :count(0, 0),
    :post_bundle(1, none, none),
    :post(0, false, none),
    :count(1, 1),
    :post_bundle(1, none, none),
    :same(0, 1, true),
    :count(0, 0),
    :post(2, false, none),
    :count(0, 1),
  ])
}

test "different isn't charged twice for two ended ads that are joined in two ways" {
  take_steps([
    :post(3, false, none),
    :post(2, false, none),
    :wait(12),
    :same(0, 1, false),
    :post(0, false, none),
    :wait(13),
    :wait(5),
    :post(3, false, some(0)),
    :post(0, false, none),
    :post_bundle(2, none, some(0)),
    :wait(12),
    :post(0, false, none),
    :different(2, 1),
  ])
}

test "a count that's raised and put back leaves each item its own slot" {
  take_steps([
    :post_bundle(0, none, none),
    :count(0, 2),
    :count(0, 1),
    :post_bundle(1, none, some(0)),
    :post_bundle(4, none, none),
    :post(0, false, none),
    :post(0, false, none),
    :post(1, false, none),
    :post(2, false, some(0)),
    :same(4, 2, false),
    :count(1, 0),
    :post_bundle(4, none, none),
    :count(0, 0),
  ])
}
