// Times awkward items against plain ones, for pace.stet and patchwork.stet.

import breaks { Division, Limits, Values }
import tasks

// Each item is a key and a weight.
pub type Items = List<(Int, Int)>

pub data TooSlow { name: Text }

pub fn varied(i: Int) -> Int { 1 + i * i * i % 1_000_000_007 }

fn divide(items: Items, count: Int, limits: Limits) -> Division {
  Values.weighted(items, item => item.0, item => item.1).divide(count, :mean, limits)
}

// Returns the divisions of both, unless the awkward items take over three times as long. The plain
// ones are timed by the clock and the awkward ones by CPU time, so a busy machine only helps.
pub fn race(
  name: Str,
  awkward: Items,
  plain: Items,
  count: Int,
  limits: Limits = Limits {},
) -> (Division, Division) {
  start = Clock.monotonic()
  reference = divide(plain, count, limits)
  allowed = tasks.Limits { cpu: :total((Clock.monotonic() - start) * 3) }
  division = tasks.isolated(
    limits: allowed,
    () => divide(awkward, count, limits),
  ) catch tasks.StopReport(_) {
    fail TooSlow { name }
  }

  (division, reference)
}
