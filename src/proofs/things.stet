// Lemmas about how many things an ad offers.
part of entry

proof fn no_more_than(items: [Item], things: [Thing]) {
  claim if every item in items { item.is_folded or things.has(item.thing) } {
    things_in(items).size <= things.size
  }

  if every item in items { item.is_folded or things.has(item.thing) } {
    pigeonhole(things_in(items), thing => thing, things)
  }
}

proof fn adds_a_thing(before: [Item], after: [Item], added: Thing) {
  require every item in before { item.is_folded or is_offered(item.thing, after) }
  require every item in after {
    item.is_folded or item.thing == added or is_offered(item.thing, before)
  }

  require is_offered(added, after)

  claim things_in(after).size == things_in(before).size + Int(not is_offered(added, before))

  joined = if is_offered(added, before) { things_in(before) } else { things_in(before) + [added] }
  pigeonhole(things_in(after), thing => thing, joined)
  pigeonhole(joined, thing => thing, things_in(after))
}

proof fn swaps_a_thing(entry: Entry, index: Size, item: Item) {
  require index < entry.items.size, entry.items[index].takes_slot()
  require not item.is_folded, not is_offered(item.thing, entry.items)

  claim if has_separate_things(entry) {
    things_in(entry.items.with_item_at(index, item)).size == things_in(entry.items).size
  }

  if not has_separate_things(entry) { return }
  without = entry.items.with_item_at(index, Item { ..entry.items[index], is_folded: true })
  adds_a_thing(without, entry.items, entry.items[index].thing)
  adds_a_thing(without, entry.items.with_item_at(index, item), item.thing)
}
