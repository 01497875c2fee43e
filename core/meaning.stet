// What the package's claims mean, in terms of the caller's items alone. Nothing here is compiled,
// and nothing here knows about sorting, tallies or the search.
//
// A class is the items whose keys are in `low..=high`.

part proofs/meaning

import ./tally { Weight }

pub data Item { key: Int, weight: Weight }

pub spec fn has_key(items: [Item], key: Int) -> Bool {
  any item in items { item.key == key }
}

pub spec fn count(items: [Item], low: Int, high: Int) -> Int {
  items.sum(item => if low <= item.key <= high { 1 } else { 0 })
}

pub spec fn weight(items: [Item], low: Int, high: Int) -> Int {
  claim result >= 0

  items.sum(item => if low <= item.key <= high { item.weight } else { 0 })
}

pub spec fn moment(items: [Item], low: Int, high: Int) -> Int {
  items.sum(item => if low <= item.key <= high { item.weight * item.key } else { 0 })
}
