// Sorts the caller's items into Values.

part of breaks

fn Values.from_entries(take entries: List<Entry>) -> Values {
  proved require every i, entry in entries { entry.position == i }
  proved require entries.sum(entry => entry.weight) <= Int.max_value()
  claim result.items() == (old entries).map(entry => entry.item())

  prove entries.map(entry => Int(entry.position)) == range_list(0, entries.size)
  spec items = entries.map(entry => entry.item())
  entries.sort_by_int(entry => entry.key)
  prove every j in 0..entries.size {
    every i in 0..j {
      if entries[i].key == entries[j].key { entries[i].position < entries[j].position }
    }
  } by {
    tied_items_kept_order(entries, old entries, i, j, (a, b) => a.key < b.key)
  }

  Values {
    tally: Tally(entries, proof_only(items)),
    positions: entries.map(entry => Int(entry.position)),
  }
}
