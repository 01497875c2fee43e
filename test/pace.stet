// Checks that no awkward input takes more than three times as long by the mean as a plain one of
// its size, and that it still gets the same breaks.

import breaks { Division, Limits, Values }
import random
import tasks

// Each item is a key and a weight.
type Items = List<(Int, Int)>

type Stretch = varied | equal | sparse

data TooSlow { name: Text }
data WrongDivision { name: Text }

fn divide(items: Items, count: Int, limits: Limits) -> Division {
  Values.weighted(items, item => item.0, item => item.1).divide(count, :mean, limits)
}

// Returns the divisions of both. The plain items are timed by the clock and the awkward ones by CPU
// time, so a busy machine only helps.
fn race(
  name: Str,
  awkward: Items,
  plain: Items,
  count: Int,
  limits: Limits = Limits {},
) -> (Division, Division) {
  start = Clock.monotonic()
  reference = divide(plain, count, limits)
  allowed = tasks.Limits { cpu: :total((Clock.monotonic() - start) * 3) }
  division = tasks.isolated(
    limits: allowed,
    () => divide(awkward, count, limits),
  ) catch tasks.StopReport(_) {
    fail TooSlow { name }
  }

  (division, reference)
}

fn scattered(i: Int) -> Int { (7919 * i * i + 104_729 * i) % 1_000_000_007 }

fn varied(i: Int) -> Int { 1 + i * i * i % 1_000_000_007 }

fn with_unknowns(unknown: Int) -> Items {
  List.filled_by(200_000, i => (if i % 10 == 0 { unknown } else { scattered(i) % 600_000 }, 1))
}

fn ending_at(last: Int) -> Items {
  List.filled_by(5000, i => (if i == 4999 { last } else { i }, varied(i)))
}

fn check_far_keys() {
  name = "the lowest key for every tenth item"
  (far, near) = race(name, with_unknowns(Int.min_value()), with_unknowns(-1_000_000_000_000), 50)
  if far.breaks() != near.breaks() or far.cost != near.cost or far.breaks().last() != 587_700 {
    fail WrongDivision { name }
  }

  _ = race("the highest key for the last item", ending_at(Int.max_value()), ending_at(4999), 400)
}

fn catalog(unsold: Int) -> Items {
  List.filled_by(
    200_000,
    i => (scattered(i), if i % 100 == 0 { 1 + i * i % 999_983 } else { unsold }),
  )
}

fn check_weightless_items() {
  name = "a weight for one item in 100"
  breaks = race(name, catalog(0), catalog(1), 10).0.breaks()
  if breaks.first() != 90_909_235 or breaks.last() != 906_641_638 { fail WrongDivision { name } }
}

fn check_equal_weights() {
  name = "equal weights for the upper half"
  half = List.filled_by(8000, i => (i, if i < 4000 { varied(i) } else { 500_000_000 }))
  breaks = race(name, half, List.filled_by(8000, i => (i, varied(i))), 400).0.breaks()
  if breaks.last_items(2) != [7964, 7982] { fail WrongDivision { name } }
}

// Returns evenly spaced keys in four stretches. The first has varied weights, and each of the
// others has equal weights, mostly weights of 0 or varied ones. Sometimes the first key is far out.
fn patchwork(edit rng: random.Rng) -> Items {
  var items = Items(), key = 0
  for stretch in 0..4 {
    kind = if stretch == 0 { Stretch.varied } else { Stretch.all[rng.below(Stretch.all.size)] }
    (gap, equal, rarity) = (1 + rng.below(9), 1 + rng.below(1_000_000_000), 2 + rng.below(30))
    for _ in 0..1500 {
      key += gap
      items.push(
        (
          key,
          match kind {
            :equal => equal
            :sparse if rng.below(rarity) > 0 => 0
            :sparse | :varied => 1 + rng.below(1_000_000_000)
          },
        )
      )
    }
  }

  if rng.below(2) == 0 { items[0].0 = Int.min_value() }
  items
}

fn check_patchworks() {
  for seed in 0..12 {
    var rng = random.new(seed)
    items = patchwork(edit rng)
    plain = List.filled_by(items.size, i => (i, varied(i)))
    limits = [Limits {}, Limits { min_items: 10 }, Limits { max_items: 40 }][seed % 3]
    _ = race("patchwork {seed}", items, plain, 200, limits)
  }
}

fn main() {
  check_patchworks()
  check_equal_weights()
  check_weightless_items()
  check_far_keys()
}
