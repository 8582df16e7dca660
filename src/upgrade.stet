// Reads the ledgers that were saved before an entry had a `judged_size`.
part of ledger

data LedgerV1 { entries: List<Entry> = [], rulings: List<Ruling> = [], turns: Int = 0 }
pub LedgerV1 is store.Row

// Nothing says which of these ads' items a count added. They're taken to be an ad's last ones, if
// they repeat such items, or if they're its own and it was ever counted as having them all.
fn LedgerV1.upgraded(take self) -> Ledger {
  LedgerV1 { entries, rulings, turns } = take self
  var judged = List<Entry>()
  for entry in take entries {
    size = Set.of(entry.items.map(item => item.thing)).size
    is_grown = rulings.any(ruling => {
      ruling.is_about(entry.fingerprint) and ruling.decision is :items(count) and count >= size
    })

    last_judged = entry.items.find_last_where(item => match item.source {
      :own => not is_grown
      :repeat(earlier) =>
        not judged.any(it => it.id == earlier.ad and earlier.index >= it.judged_size)
    })

    judged.push(Entry { ..entry, judged_size: (last_judged else 0) + 1 })
  }

  Ledger { entries: judged, rulings, turns }
}
