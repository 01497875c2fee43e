// Lemmas about the sums over a class.

part of meaning

// Says that `high` and `next_low` are neighbors, as where one class ends and the next starts.
pub spec fn is_gap(items: [Item], high: Int, next_low: Int) -> Bool {
  high < next_low and every item in items { item.key <= high or item.key >= next_low }
}

pub proof fn totals_split(items: [Item], low: Int, left: Int, right: Int, high: Int) {
  require low <= left + 1, right <= high + 1, is_gap(items, left, right)
  claim count(items, low, high) == count(items, low, left) + count(items, right, high)
  claim weight(items, low, high) == weight(items, low, left) + weight(items, right, high)
  claim moment(items, low, high) == moment(items, low, left) + moment(items, right, high)
}

pub proof fn totals_ignore_order(a: [Item], b: [Item], low: Int, high: Int) {
  require is_permutation(a, b)
  claim count(a, low, high) == count(b, low, high)
  claim weight(a, low, high) == weight(b, low, high)
  claim moment(a, low, high) == moment(b, low, high)
}

pub proof fn counted_key_is_there(items: [Item], key: Int) {
  require count(items, key, key) > 0
  claim has_key(items, key)
}
