// These tests take random steps. A step names ads by small numbers, so that they often meet.
import random

type Days = Int where 0 <= it <= 16

type Step =
  | post(wording: Few, is_sports: Bool, like: Few?)
  | post_bundle(wording: Few, like: Few?, other_like: Few?)
  | remove(Few)
  | move(Few)
  | correct(Few, is_sports: Bool)
  | wait(Days)
  | same(Few, Few, item: Bool)
  | different(Few, Few)
  | count(Few, Few)

fn category_for(is_sports: Bool) -> Category {
  if is_sports { :sports } else { :garden }
}

fn long_walk(seed: Int) -> List<Step> {
  var rng = random.new(u64(seed))
  List.filled_by(80, _ => {
    (a, b) = (rng.below(6), rng.below(6))
    like: Few? = if rng.below(2) == 0 { none } else { b }
    match rng.below(14) {
      0..=2 => Step.post(a, rng.below(2) == 0, like)
      3 => :post_bundle(a, like, if a < 3 { none } else { rng.below(6) })
      4 => :remove(a)
      5 => :move(a)
      6 | 7 => :wait(rng.below(17))
      8 => :same(a, b, rng.below(4) == 0)
      9 | 10 => :different(a, b)
      11 => :count(a, b % 3)
      else => :correct(a % 3, b < 3)
    }
  })
}

// A plain version of the rules for single ads, which keeps a record for each slot.
data Slot {
  is_sports: Bool,
  ends: Int,
  may_move: Int,
  wordings: List<Int>,
  ads: List<Int>,
  listed: Int?,
}

fn compare_with_slots(steps: [Step]) {
  var ledger = Ledger(), slots = List<Slot>(), today = 0
  for step in steps {
    now = day(today)
    match step {
      :post(wording, is_sports, like) => {
        (number, alike) = (ledger.entries.size, like.map(back => ledger.recent(back) else -1))
        category = category_for(is_sports)
        entry = ledger.post("{wording} {number}", category, now, [ledger.proposal(like)])
        found = slots.find_where(slot => slot.wordings.has(wording))
          else slots.find_where(slot => slot.ads.has(alike else -1))
        if found is some(at) {
          expect entry.verdict() == if slots[at].listed is none { :repost } else { :edit_ }
          expect not entry.is_held_back
          slots[at].wordings.push(wording)
          slots[at].ads.push(number)
          slots[at].listed = number
        } else {
          is_full = slots.count(slot => slot.is_sports == is_sports) == 3
          expect entry.verdict() is :new and entry.is_held_back == is_full
          if is_full { continue }
          slots.push(Slot {
            is_sports,
            ends: today + 30,
            may_move: today + 7,
            wordings: [wording],
            ads: [number],
            listed: number,
          })
        }
      }
      :remove(back) => {
        at = ledger.recent(back) else continue
        slot = slots.find_where(each => each.listed == some(at)) else {
          expect ledger.remove(at, now) fails :not_listed
          continue
        }

        ledger.remove(at, now)
        slots[slot].listed = none
      }
      :move(back) => {
        at = ledger.recent(back) else continue
        slot = slots.find_where(each => each.listed == some(at)) else {
          expect ledger.move_to_top(at, now) fails :not_listed
          continue
        }

        if today < slots[slot].may_move {
          expect ledger.move_to_top(at, now) fails :too_soon
        } else {
          ledger.move_to_top(at, now)
          slots[slot].may_move = today + 7
        }
      }
      :correct(back, is_sports) => {
        at = ledger.recent(back) else continue
        category = category_for(is_sports)
        slot = slots.find_where(each => each.listed == some(at)) else {
          expect ledger.recategorize(at, category, now) fails :not_listed
          continue
        }

        is_full = slots.count(each => each.is_sports == is_sports) == 3
        if today >= slots[slot].ends - 30 + 1 {
          expect ledger.recategorize(at, category, now) fails :too_late
        } else if is_full and slots[slot].is_sports != is_sports {
          expect ledger.recategorize(at, category, now) fails :over_limit
        } else {
          ledger.recategorize(at, category, now)
          slots[slot].is_sports = is_sports
        }
      }
      :wait(days) => {
        today += days
        slots.retain(slot => today < slot.ends)
      }
      else => {}
    }

    expect ledger.slots_used(:sports, day(today)) == slots.count(slot => slot.is_sports)
    expect ledger.slots_used(:garden, day(today)) == slots.count(slot => not slot.is_sports)
    listed = slots.filter_map(slot => slot.listed).sorted().map(at => ledger.entries[at].id)
    expect ledger.listed(day(today)) == listed
    for slot in slots {
      expect (ledger.entries[slot.listed else continue].listed_under() is :sports) == slot.is_sports
    }
  }
}

// Returns the ruling that a step asks for, if it's one and its ads exist.
fn Ledger.ruling_in(self, step: Step, now: Moment) -> Ruling? {
  match step {
    :same(a, b, item) =>
      @pair_ruling(try @recent(a), try @recent(b), (if item { 1 } else { 0 }, 0), "mo", now)
    :different(a, b) => @pair_ruling(try @recent(a), try @recent(b), none, "mo", now)
    :count(a, count) => @count_ruling(try @recent(a), count + 1, "mo", now)
    else => none
  }
}

// No ad's times, verdict or status have changed, and no listed ad but this one has changed lists.
fn Ledger.expect_only_moved(self, before: Ledger, moved: Size, now: Moment) {
  expect @all_slots(now) == before.all_slots(now)
  for at, was in before.entries {
    entry = @entries[at]
    expect @top_at(entry) == before.top_at(was) and @next_move_at(entry) == before.next_move_at(was)
    expect entry.ends_at() == was.ends_at() and entry.verdict() == was.verdict()
    expect @status(entry, now) == before.status(was, now)
    if at != moved and @status(entry, now) is :listed {
      expect entry.listed_under() == was.listed_under()
    }
  }
}

// A ledger and its clock. Each method makes one change, and expects that to do no harm.
type Watched { ledger: Ledger = Ledger(), now: Moment = day(0), unbound: List<Unbound> = [] }

fn Watched.expect_no_harm(self) { @ledger.expect_no_harm(@now, @unbound) }

// The one known fault that's excused: `same` on the second item of an ended ad doesn't bind a
// one-item ad with that wording that's already running. This is the ledger before the ruling.
fn Ledger.unbound_by(self, ruling: Ruling) -> List<Unbound> {
  :same(index, other, other_index) = ruling.decision else return []
  [(ruling.ad, index), (other, other_index)].filter_map(((named, ruled_item)) => {
    (ruled, running) = (@entry(named.id), try @twin(named.fingerprint, ruling.at))
    has_ended = not ruled.is_held_back and not ruled.is_running(ruling.at)
    if not has_ended or ruled_item != 1 or running.items.size != 1 { return none }
    Unbound { ruling: @rulings.size, ad: running.id }
  })
}

fn Watched.post(edit self, id: Str, category: Category, repeats: [ItemId?] = [none]) {
  _ = @ledger.post(id, category, @now, repeats)
  @expect_no_harm()
}

fn Watched.wait(edit self, days: Int) {
  @now = @now + 24h * days
  @expect_no_harm()
}

// A ruling has to give back what it says, and change nothing if it's refused or made again.
fn Watched.rule(edit self, ruling: Ruling, is_priced: Bool = true) -> Int {
  before = copy @ledger
  restored = @ledger.rule(ruling, is_priced) catch objection {
    expect @ledger == before
    fail objection
  }

  expect @ledger.all_slots(@now) == before.all_slots(@now) - restored
  var again = copy @ledger
  expect (again.rule(ruling, is_priced) catch _ { panic("it was refused the second time") }) == 0
  expect again.listed(@now) == @ledger.listed(@now)
  @unbound.append(before.unbound_by(ruling))
  @expect_no_harm()
  restored
}

fn Watched.rule_pair(edit self, a: Str, b: Str, items: (Size, Size)?) -> Int {
  @rule(@ledger.pair_ruling(@ledger.position(a), @ledger.position(b), items, "mo", @now))
}

fn Watched.same(edit self, a: Str, b: Str, index: Size = 0) -> Int { @rule_pair(a, b, (index, 0)) }

fn Watched.different(edit self, a: Str, b: Str) -> Int { @rule_pair(a, b, none) }

fn Watched.has_items(edit self, id: Str, count: ItemCount) -> Int {
  @rule(@ledger.count_ruling(@ledger.position(id), count, "mo", @now))
}

fn Watched.listed(self) -> List<Text> { @ledger.listed(@now) }

fn Watched.take_step(edit self, step: Step, number: Size) {
  match step {
    :post(wording, is_sports, like) => {
      _ = @ledger.forget_old(@now)
      @post("{wording} {number}", category_for(is_sports), [@ledger.proposal(like)])
    }
    :post_bundle(wording, a, b) =>
      @post("{wording} {number}", :sports, [@ledger.proposal(a), @ledger.proposal(b)])
    :remove(back) => {
      @ledger.remove(@ledger.recent(back) else return, @now) catch _ {}
      @expect_no_harm()
    }
    :move(back) => {
      @ledger.move_to_top(@ledger.recent(back) else return, @now) catch _ {}
      @expect_no_harm()
    }
    :correct(back, is_sports) => {
      (before, at) = (copy @ledger, @ledger.recent(back) else return)
      @ledger.recategorize(at, category_for(is_sports), @now) catch _ {}
      @ledger.expect_only_moved(before, at, @now)
      @expect_no_harm()
    }
    :wait(days) => @wait(days)
    :same(_, _, _) | :different(_, _) | :count(_, _) => {
      ruling = (@ledger.ruling_in(step, @now) catch _ { none }) else return
      _ = @rule(ruling, is_priced: number % 2 == 0) catch _ { return }
    }
  }
}

fn take_steps(steps: [Step]) {
  var watched = Watched {}
  for number, step in steps { watched.take_step(step, number) }
}

test "without rulings, the ledger agrees with a plain list of slots" (steps: List<Step>) {
  compare_with_slots(steps)
}

test "it agrees over long runs too, which fill the categories" {
  for seed in 0..200 { compare_with_slots(long_walk(seed)) }
}

test "no mix of posts and rulings does harm" (steps: List<Step>) { take_steps(steps) }

// Generated lists are mostly short, so this also takes long walks.
test "no long run of posts and rulings does harm" {
  set_time_limit(120s)
  for seed in 0..400 { take_steps(long_walk(seed)) }
}

test "a running ad that same leaves unbound does no other harm" {
  var ads = Watched {}
  ads.post("single", :sports)
  ads.wait(20)
  ads.post("both", :sports, [item("single"), none])
  expect ads.has_items("both", 1) == 1
  ads.wait(10)
  ads.post("both 2", :sports)
  expect ads.same("both", "single", index: 1) == 0
  expect ads.unbound == [Unbound { ruling: 1, ad: "both 2" }]

  for id in ["single 2", "both 3"] { ads.post(id, :sports) }
  expect ads.listed() == ["single 2", "both 3"]
}

// The rest are mixes that once did harm.

test "a higher count of part of a bundle changes nothing when it's made again" {
  var ads = Watched {}
  ads.post("both", :sports, [none, none])
  ads.post("single", :garden)
  ads.post("both 2", :garden)
  ads.post("part", :sports, [item("both 2"), none])
  expect ads.has_items("part", 1) == 1

  // The single ad gains an item that's the same as the bundle's first, and is left with just that.
  ads.post("single 2", :sports, [none, none])
  ads.post("both 3", :garden)
  expect ads.has_items("single 2", 2) == -1
  ads.post("single 3", :sports, [none, none])
  expect ads.same("single 3", "both 3", index: 1) == 1
  expect ads.has_items("single 3", 1) == 1

  // So the two ads share that item, and a count mustn't give one of them the bundle's other slot.
  ads.post("part 2", :garden)
  expect ads.has_items("part 2", 2) == -1
  expect ads.listed() == ["part 2"]
}

test "different isn't charged twice for two ended ads that are joined in two ways" {
  var ads = Watched {}
  for id in ["tied", "bundle"] { ads.post(id, :garden) }
  ads.wait(12)
  expect ads.same("bundle", "tied") == 1
  ads.post("single", :garden)
  for days in [13, 5] { ads.wait(days) }

  // The bundle's second item matches the single ad, and its first gets there by the ruling.
  ads.post("tied 2", :garden, [item("single")])
  ads.post("single 2", :garden)
  ads.post("bundle 2", :sports, [none, item("single 2")])
  ads.wait(12)
  ads.post("single 3", :garden)
  expect ads.different("single 2", "bundle 2") fails :contradicts_ruling
}

test "a count that's raised and put back leaves each item its own slot" {
  var ads = Watched {}
  ads.post("both", :sports, [none, none])
  expect ads.has_items("both", 3) == -1 and ads.has_items("both", 2) == 1

  // Three more ads come to offer just the bundle's first item.
  ads.post("part", :sports, [none, item("both")])
  ads.post("held", :sports, [none, none])
  for id in ["both 2", "both 3", "part 2"] { ads.post(id, :garden) }
  ads.post("single", :garden, [item("part 2")])
  expect ads.same("held", "both 3") == 0
  expect ads.has_items("part 2", 1) == 1
  ads.post("held 2", :sports, [none, none])
  expect ads.has_items("held 2", 1) == 1

  // The count folded only an item that it had added, so there are no slots to share out.
  for id in ["part", "single", "held 2"] {
    expect ads.ledger.entry(id).things() == [ads.ledger.entry("both").items[0].thing]
  }
}
