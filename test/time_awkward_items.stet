// Checks that far-out keys, weights of 0 and equal weights keep pace with plain items by the mean,
// and get the right breaks.

import ./helpers/plain_items { Items, time_against_plain, varied_weight }
import ./helpers/timing { check_answer }

fn scattered(i: Int) -> Int { (7919 * i * i + 104_729 * i) % 1_000_000_007 }

fn with_unknowns(unknown: Int) -> Items {
  List.filled_by(200_000, i => (if i % 10 == 0 { unknown } else { scattered(i) % 600_000 }, 1))
}

fn ending_at(last: Int) -> Items {
  List.filled_by(5000, i => (if i == 4999 { last } else { i }, varied_weight(i)))
}

fn check_far_keys() {
  name = "the lowest key for every tenth item"
  (far, near) =
    time_against_plain(name, with_unknowns(Int.min_value()), with_unknowns(-1_000_000_000_000), 50)
  check_answer(name, far.breaks() == near.breaks() and far.cost == near.cost)
  check_answer(name, far.breaks().last() == 587_700)

  _ = time_against_plain(
    "the highest key for the last item",
    ending_at(Int.max_value()),
    ending_at(4999),
    400,
  )
}

fn catalog(unsold: Int) -> Items {
  List.filled_by(
    200_000,
    i => (scattered(i), if i % 100 == 0 { 1 + i * i % 999_983 } else { unsold }),
  )
}

fn check_weightless_items() {
  name = "a weight for one item in 100"
  breaks = time_against_plain(name, catalog(0), catalog(1), 10).0.breaks()
  check_answer(name, breaks.first() == 90_909_235 and breaks.last() == 906_641_638)
}

fn check_equal_weights() {
  name = "equal weights for the upper half"
  half = List.filled_by(8000, i => (i, if i < 4000 { varied_weight(i) } else { 500_000_000 }))
  breaks =
    time_against_plain(name, half, List.filled_by(8000, i => (i, varied_weight(i))), 400).0.breaks()
  check_answer(name, breaks.last_items(2) == [7964, 7982])
}

fn main() {
  check_equal_weights()
  check_weightless_items()
  check_far_keys()
}
