// Ties a tally's running totals to the items that it was made from.

part of tally

// Says that from `before` to `after`, the totals grew by the items that have this key.
spec fn adds_key(source: [Item], key: Int, before: Totals, after: Totals) -> Bool {
  opaque

  after.items - before.items == meaning.count(source, key, key)
    and after.weight - before.weight == meaning.weight(source, key, key)
    and after.moment - before.moment == meaning.moment(source, key, key)
}

spec fn is_tally_of(source: [Item], keys: [Int], below: [Totals]) -> Bool {
  opaque

  below.size == keys.size + 1
    and (every item in source { keys.has(item.key) })
    and every i, key in keys { adds_key(source, key, below[i], below[i + 1]) }
}

proof fn empty_tally(below: [Totals]) {
  require below.size == 1
  claim is_tally_of([], [], below)
}

// A new key starts with no items.
proof fn tally_takes_key(source: [Item], keys: [Int], below: [Totals], totals: Totals, key: Int) {
  require is_tally_of(source, keys, below + [totals]), not keys.has(key)
  claim is_tally_of(source, keys + [key], below + [totals] + [totals])
}

proof fn tally_takes_item(
  source: [Item],
  keys: [Int],
  below: [Totals],
  before: Totals,
  after: Totals,
  item: Item,
) {
  require is_tally_of(source, keys, below + [before]), keys.last() == item.key
  require every i in 0..keys.size - 1 { keys[i] != item.key }
  require after.items == before.items + 1, after.weight == before.weight + item.weight
  require after.moment == before.moment + item.weight * item.key
  claim is_tally_of(source + [item], keys, below + [after])

  now = below + [after]
  prove every i, key in keys { adds_key(source + [item], key, now[i], now[i + 1]) }
}

proof fn tally_ignores_order(a: [Item], b: [Item], keys: [Int], below: [Totals]) {
  require is_permutation(a, b), is_tally_of(a, keys, below)
  claim is_tally_of(b, keys, below)
}

pub proof fn Tally.has_every_key(self) {
  claim every item in @source { @keys.has(item.key) }
  claim every key in @keys { meaning.has_key(@source, key) }
}

pub proof fn Tally.skips_no_key(self, at: Int) {
  require 0 < at < @keys.size
  claim meaning.is_gap(@source, @keys[at - 1], @keys[at])
}

pub proof fn Tally.adds_up(self, start: Int, end: Int) {
  require 0 <= start < end <= @keys.size
  decreases end
  claim @items(start, end) == meaning.count(@source, @keys[start], @keys[end - 1])
  claim @weight(start, end) == meaning.weight(@source, @keys[start], @keys[end - 1])
  claim @below[end].moment - @below[start].moment
    == meaning.moment(@source, @keys[start], @keys[end - 1])

  prove adds_key(@source, @keys[end - 1], @below[end - 1], @below[end])

  if end > start + 1 {
    @adds_up(start, end - 1)
    meaning.totals_split(@source, @keys[start], @keys[end - 2], @keys[end - 1], @keys[end - 1])
  }
}

proof fn Tally.has_median_at(self, start: Int, middle: Int, end: Int) {
  require 0 <= start <= middle < end <= @keys.size
  require 2 * @weight(start, middle + 1) >= @weight(start, end)
  require middle == start or 2 * @weight(start, middle) < @weight(start, end)
  claim @keys[middle] == meaning.median(@source, @keys[start], @keys[end - 1])

  @adds_up(start, end)
  @adds_up(start, middle + 1)
  if middle > start {
    @adds_up(start, middle)
    @skips_no_key(middle)
  }

  meaning.median_is_unique(@source, @keys[start], @keys[end - 1], @keys[middle])
}

pub proof fn Tally.moment_fits(self, start: Int, end: Int, origin: Int) {
  require 0 <= start < end <= @keys.size, Int.min_value() <= origin <= Int.max_value()

  spec moment = meaning.moment_about(@source, @keys[start], @keys[end - 1], origin)
  spec weight = @weight(start, end)
  claim weight * (@keys[start] - origin) <= moment <= weight * (@keys[end - 1] - origin)
  claim -weight * ((1 << 64) - 1) <= moment <= weight * ((1 << 64) - 1)

  @adds_up(start, end)
  meaning.moment_is_in_range(@source, @keys[start], @keys[end - 1])
  mul_monotonic(1 - (1 << 64), @keys[start] - origin, weight)
  mul_monotonic(@keys[end - 1] - origin, (1 << 64) - 1, weight)
}
