type Change = reword(Few, is_sports: Bool) | send_again(Few) | count(Few, Few)

// Makes each change to the versions of one ad, which are the ledger's entries from `first` on. Its
// other items have their slots in earlier ads.
fn Ledger.change_versions(edit self, first: Size, changes: [Change], now: Moment) {
  for change in changes {
    (id, before) = ("{@entries.size}", @all_slots(now))
    match change {
      :reword(which, is_sports) => {
        category: Category = if is_sports { :sports } else { :garden }
        _ = @reword(id, @version(first, which).id, now, category)
      }
      :send_again(which) => _ = @post("{@version(first, which).fingerprint} {id}", :sports, now)
      :count(which, count) => {
        ruled = @version(first, which).id
        expect @has_items(ruled, count + 1, now) == before - @all_slots(now)
        expect @entry(ruled).thing_count() == count + 1
      }
    }

    most = @entries[first..].map(entry => entry.thing_count()).max() else 0
    expect @all_slots(now) == max(most, first)
    @expect_no_harm(now)
    expect @listed(now).filter(each => @position(each) >= first) == [@entries[@entries.size - 1].id]
  }
}

fn Ledger.version(self, first: Size, which: Few) -> Entry {
  @entries[first + which % (@entries.size - first)]
}

// Makes a ruling of `different`, where ad "n" matched its source with `scores[n]`.
fn Ledger.different_by(
  edit self,
  a: Str,
  b: Str,
  scores: [Int],
  at: Moment,
  is_priced: Bool = false,
) -> Int {
  by_item = Map.of_pairs(
    List.filled_by(scores.size, number => (ItemId { ad: "{number}", index: 0 }, scores[number]))
  )
  @rule(@pair_ruling(@position(a), @position(b), none, "mo", at), is_priced, scores: by_item)
}

// Posts the versions of two ads, "0", "1" and so on, in which each repeats the one before. But the
// second ad's first version repeats only that many items of the first ad's last.
fn two_ads(sizes: [Size], versions: [Size], wrongly_shared: Size) -> Ledger {
  var ledger = Ledger()
  for at in 0..versions.sum() {
    shared = if at == 0 { 0 } else if at == versions[0] { wrongly_shared } else { 3 }
    proposed = List.filled_by(sizes[Int(at >= versions[0])], index => {
      if index < shared { item("{at - 1}", index) } else { none }
    })

    expect not ledger.post("{at}", :sports, day(0), proposed).is_held_back
  }

  ledger
}

test "a lower count on any version of a bundle leaves the seller paying for that many" (
  size: Three,
  count: Three,
  sources: List<Few>,
  ruled: Few,
) {
  var ledger = Ledger()
  _ = ledger.post("first", :sports, day(0), List<ItemId?>.filled(size, none))
  for number, back in sources.first_items(5) {
    _ = ledger.reword("{number}", ledger.entries[ledger.recent(back) else 0].id, day(number))
  }

  (listed, right) = (ledger.listed(day(9)), min(count, size))
  expect ledger.has_items(ledger.entries[ledger.recent(ruled) else 0].id, right, day(9))
    == size - right
  expect ledger.all_slots(day(9)) == right and ledger.listed(day(9)) == listed
  expect ledger.entries.all(entry => entry.thing_count() == right)
}

test "a lower count leaves alone a counted version, and an ad with other items" {
  var ledger = Ledger()
  _ = ledger.post("a", :sports, day(0), [none, none])
  _ = ledger.reword("counted", "a", day(1))
  _ = ledger.post("part", :sports, day(2), [item("a")])
  _ = ledger.post("larger", :sports, day(3), [item("a"), item("a", 1), none])
  expect ledger.has_items("part", 1, day(4)) == 0 and ledger.has_items("a", 2, day(4)) == 0
  expect ledger.has_items("counted", 1, day(4)) == 0
  expect ledger.entries.map(entry => entry.thing_count()) == [2, 1, 1, 3]
}

test "versions take as many slots as the one with the most items, whatever is counted" (
  size: Three,
  repeated: Few,
  changes: List<Change>,
) {
  var ledger = Ledger()
  singles = repeated % (size + 1)
  for number in 0..singles { _ = ledger.post("single{number}", :sports, day(0)) }
  proposed = List.filled_by(size, at => if at < singles { item("single{at}") } else { none })
  _ = ledger.post("first", :sports, day(1), proposed.reversed())
  ledger.change_versions(if size == 1 { 0 } else { singles }, changes, day(2))
}

test "counted versions share their slots when they're posted again next month" (
  counts: [Three; 4],
  sources: [Few; 4],
) {
  var ledger = Ledger()
  _ = ledger.post("0", :sports, day(0))
  for number in 1..4 { _ = ledger.reword("{number}", "0", day(0)) }
  for number, count in counts { _ = ledger.has_items("{number}", count, day(1)) }

  _ = ledger.post("0 again", :sports, day(40))
  for number in 1..4 {
    again = ledger.reword("{number} again", "{sources[number] % number} again", day(40))
    expect again.thing_count() == counts[number] and ledger.listed(day(40)) == [again.id]
    expect ledger.all_slots(day(40)) == (counts[..number + 1].max() else 0)
  }
}

test "an ad that's the same as an added item stays with it, whichever version has the slot" {
  var ledger = Ledger()
  _ = ledger.post("a", :sports, day(0))
  _ = ledger.reword("b", "a", day(1))
  _ = ledger.post("lamp", :garden, day(2))
  expect ledger.has_items("b", 3, day(3)) == -2
    and ledger.rule_pair("lamp", "b", (0, 1), day(3)) == 1
  for count in [3, 1, 2] {
    expect ledger.has_items("a", count, day(3)) == 0
    expect ledger.entry("lamp").thing_at(0) != ledger.entry("a").thing_at(0)
  }

  expect ledger.slot_ends(:sports, day(3)) == [day(30), day(30), day(31)]
}

test "a count's added item isn't shared with a version's, if that's protected" {
  var ledger = Ledger()
  _ = ledger.post("counted", :sports, day(0))
  _ = ledger.has_items("counted", 2, day(0))
  _ = ledger.post("a", :sports, day(40))
  _ = ledger.has_items("a", 2, day(40))
  protected = ledger.post("lamp", :sports, day(40), [item("a", 1)]).things()
  _ = ledger.submit(Arrival {
    id: "counted 2",
    category: :sports,
    fingerprint: "counted",
    at: day(40),
    repeats: [item("a")],
    protected,
  })

  expect ledger.listed(day(40)) == ["lamp", "counted 2"]
}

test "different is as if the weakest match between two ads had never been made" (
  picks: [Few; 6],
  scores: [Three; 6],
  a: Few,
  b: Few,
) {
  if a == b { return }
  sources = List.filled_by(6, at => if at == 0 { none } else { some(picks[at] % at) })
  var way = List<Int>(), ends = [a, b]
  while ends[0] != ends[1] {
    ends.sort()
    way.push(ends[1])
    ends[1] = picks[ends[1]] % ends[1]
  }

  // The way has the latest first.
  var truth = copy sources, ledger = ledger_of(sources)
  truth[way.min_by(at => scores[at]) else 0] = none
  (right, now) = (ledger_of(truth), day(11))
  expect ledger.different_by("{a}", "{b}", scores.map(it => Int(it)), now) == -1
  expect ledger.listed(now) == right.listed(now)
  expect ledger.entries.map(it => it.items) == right.entries.map(it => it.items)
  expect ledger.rulings.map(ruling => ruling.ad.id) == ["{max(a, b)}"]
}

test "different undoes no match that a ruling of same depends on" {
  var ledger = ledger_of([none, 0, 1, 2])
  scores = [0, 70, 80, 90]
  expect ledger.same("2", "0", day(7)) == 0

  var tied = copy ledger
  _ = tied.same("3", "2", day(7))
  expect tied.different_by("3", "0", scores, day(7)) fails :contradicts_ruling

  expect ledger.different_by("3", "0", scores, day(7)) == -1 and ledger.listed(day(7)) == ["2", "3"]
  expect ledger.different_by("2", "0", scores, day(7)) == -1
  expect ledger.listed(day(7)) == ["0", "2", "3"] and ledger.entry("1").verdict() is :new
}

test "a moderator can mend a wrong guess at the match to undo" {
  var ledger = ledger_of([none, 0, 1])
  expect ledger.different_by("2", "0", [0, 90, 70], day(5)) == -1
    and ledger.listed(day(5)) == ["1", "2"]
  expect ledger.different("1", "0", day(5)) == -1 and ledger.same("2", "1", day(5)) == 1
  expect ledger.listed(day(5)) == ["0", "2"]
}

test "different corrects the later ad, if one that's a version of neither joins the two" {
  var ledger = Ledger()
  _ = ledger.post("0", :sports, day(0))
  _ = ledger.post("1", :sports, day(0), [item("0"), none])
  _ = ledger.post("2", :sports, day(0), [item("1")])
  expect ledger.different_by("2", "0", [0, 70, 100], day(1)) == -1
  expect ledger.entries.map(entry => entry.slots()) == [1, 1, 1]
}

test "undoing a match between two versions of a bundle parts only the item that was ruled on" {
  var ledger = Ledger()
  _ = ledger.post("0", :sports, day(0))
  _ = ledger.post("1", :sports, day(0), [item("0"), none])
  _ = ledger.reword("2", "1", day(0))
  expect ledger.different_by("2", "0", [0, 100, 70], day(1), is_priced: true) == -1
  expect ledger.entries.map(entry => entry.slots()) == [1, 1, 1]
}

test "different on any versions of two ads pays for each item once, and lists both" (
  sizes: [Three; 2],
  versions: [Three; 2],
  overlap: Three,
  pairs: List<(Few, Few)>,
) {
  // Both ads have to fit in the category while they're wrongly joined.
  shared = min(overlap, min(sizes[0], sizes[1])).clamp(max(sizes.sum() - 3, 1), 3)
  var ledger = two_ads([sizes[0], sizes[1]], [versions[0], versions[1]], shared)
  scores = List.filled_by(versions.sum(), at => if at == versions[0] { 70 } else { 100 })
  for number, (a, b) in pairs.first_items(4) {
    (earlier, later) = (a % versions[0], versions[0] + b % versions[1])
    expect ledger.different_by("{later}", "{earlier}", scores, day(1), is_priced: true)
      == if number == 0 { -shared } else { 0 }
    expect ledger.all_slots(day(1)) == sizes.sum()
    expect ledger.listed(day(1)) == ["{versions[0] - 1}", "{versions.sum() - 1}"]
  }
}
