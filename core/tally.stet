// Merges items with equal keys, and keeps running totals over the distinct keys.
//
// The search sees only a Tally. So it can't separate equal keys, or depend on the items' order.
// Everywhere in core/, a class is a range `start..end` of indexes into the tally's keys.

part proofs/tally

import ./meaning { Item }

pub type Weight = Int where it >= 0

// One of the caller's items, and its position in their list.
pub data Entry { key: Int, weight: Weight, position: Size }

pub spec fn Entry.item(self) -> Item { Item { key: @key, weight: @weight } }

// `moment` is the sum of weight * key. The weights' sum fits in an Int, so it's within 2^126 of 0.
data Totals { items: Size = 0, weight: Weight = 0, moment: i128 = 0 }

// `below[i]` has the totals of the first i keys. `source` has the items in the caller's order.
pub type Tally {
  pub readonly keys: List<Int>,
  below: List<Totals>,
  pub readonly source: ProofOnly<List<Item>>,
} where below.size == keys.size + 1
  claim is_tally_of(@source, @keys, @below)
  claim @below[0].items == 0
  claim every j in 0..@keys.size {
    every i in 0..j { @keys[i] < @keys[j] }
  }
  claim every j in 0..@below.size {
    every i in 0..j {
      @below[i].items < @below[j].items and @below[i].weight <= @below[j].weight
    }
  }

pub fn Tally.new(entries: [Entry], source: ProofOnly<List<Item>>) -> Tally {
  proved require entries.sum(entry => entry.weight) <= Int.max_value()
  proved require every j in 0..entries.size {
    every i in 0..j { entries[i].key <= entries[j].key }
  }

  proved require is_permutation(entries.map(entry => entry.item()), source)
  claim result.source == source
  claim result.items(0, result.keys.size) == entries.size
  claim every rank, entry in entries { result.has_key_at(rank, entry.key) }

  var keys = List<Int>(), below = List<Totals>(), totals = Totals {}
  spec sorted = entries.map(entry => entry.item())
  proof empty_tally(below + [totals])
  for at, entry in entries {
    invariant below.size == keys.size and totals.items == at and (at == 0 or below[0].items == 0)
    invariant if at > 0 { keys.last() == entries[at - 1].key } else { keys.is_empty() }
    invariant every j in 0..keys.size {
      every i in 0..j { keys[i] < keys[j] }
    }

    invariant totals.weight == entries[..at].sum(done => done.weight)
    invariant -totals.weight * (1 << 63) <= totals.moment <= totals.weight * (1 << 63)
    invariant is_tally_of(sorted[..at], keys, below + [totals])

    if keys.last() != entry.key {
      proof tally_takes_key(sorted[..at], keys, below, totals, entry.key)
      keys.push(entry.key)
      below.push(totals)
    }

    spec before = totals
    prove entries[..at + 1].sum(done => done.weight) <= Int.max_value()
    prove -entry.weight * (1 << 63) <= entry.weight * entry.key <= entry.weight * (1 << 63)
    totals.items += 1
    totals.weight += entry.weight
    totals.moment += i128(entry.weight) * entry.key
    proof tally_takes_item(sorted[..at], keys, below, before, totals, entry.item())
    prove sorted[..at + 1] == sorted[..at] + [entry.item()]
  }

  below.push(totals)
  proof tally_ignores_order(sorted, source, keys, below)
  Tally { keys, below, source }
}

// Says that `key` belongs at that place in the sorted items.
pub spec fn Tally.has_key_at(self, rank: Int, key: Int) -> Bool {
  every i, distinct in @keys {
    (if rank >= @below[i].items { key >= distinct })
      and (if rank < @below[i + 1].items { key <= distinct })
  }
}

pub fn Tally.items(self, start: Int, end: Int) -> Int {
  require 0 <= start <= end <= @keys.size

  @below[end].items - @below[start].items
}

pub fn Tally.weight(self, start: Int, end: Int) -> Int {
  require 0 <= start <= end <= @keys.size

  @below[end].weight - @below[start].weight
}

// Returns the sum of weight * (key - origin) over a class.
pub fn Tally.moment(self, start: Int, end: Int, origin: Int) -> i128 {
  require 0 <= start <= end <= @keys.size
  claim if start < end {
    result == meaning.moment_about(@source, @keys[start], @keys[end - 1], origin)
  }

  claim if start == end { result == 0 }

  proof if start < end {
    @adds_up(start, end)
    @moment_fits(start, end, origin)
    @moment_fits(start, end, 0)
  }

  @below[end].moment - @below[start].moment - i128(@weight(start, end)) * origin
}

// Returns the index of the lowest key that has at least half of a class's weight at or below it.
pub fn Tally.median(self, start: Int, end: Int) -> Int {
  require 0 <= start < end <= @keys.size
  claim start <= result < end
  claim @keys[result] == meaning.median(@source, @keys[start], @keys[end - 1])

  halfway = @below[end].weight - @weight(start, end) / 2
  middle = start + @below[start + 1..end].partition_point(totals => totals.weight < halfway)
  proof @has_median_at(start, middle, end)
  middle
}
