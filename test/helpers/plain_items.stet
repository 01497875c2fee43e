// Times awkward items against plain ones, by the mean.

import breaks { Division, Limits, Values }
import ./timing { run_within, timed }

// Each item is a key and a weight.
pub type Items = List<(Int, Int)>

pub fn varied_weight(i: Int) -> Int { 1 + i * i * i % 1_000_000_007 }

fn divide(items: Items, count: Int, limits: Limits) -> Division {
  Values.weighted(items, item => item.0, item => item.1).divide(count, :mean, limits)
}

// Returns the divisions of both, unless the awkward items take over three times as long.
pub fn time_against_plain(
  name: Str,
  awkward: Items,
  plain: Items,
  count: Int,
  limits: Limits = Limits {},
) -> (Division, Division) {
  (reference, elapsed) = timed(() => divide(plain, count, limits))
  (run_within(name, elapsed * 3, () => divide(awkward, count, limits)), reference)
}
