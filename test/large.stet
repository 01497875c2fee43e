// Divides a million items with 100,000 evenly spaced keys, whose best classes are known.

import breaks { Limits, Measure, Values }
import ./helpers/timing { check_answer }

const key_count = 100_000

// Equal classes are best. But m keys cost floor(m^2 / 4) under the median, so there a class of
// 19,999 keys and one of 20,001 tie with two of 20,000, and the lowest breaks win.
fn expected_sizes(measure: Measure) -> List<Int> {
  match measure {
    :mean | :maximum => [200_000, 200_000, 200_000, 200_000, 200_000]
    :median => [199_990, 199_990, 200_000, 200_010, 200_010]
  }
}

fn main() {
  // 7,919 is prime, so this visits each key ten times, out of order.
  values = Values.of(List.filled_by(10 * key_count, i => i * 7919 % key_count), key => key)
  for measure in Measure.all {
    division = values.divide(5, measure, Limits { min_items: 1000 })
    sizes = division.classes.map(class => Int(class.members.size))
    name = "the {measure.name}, with breaks at {division.breaks()}"
    check_answer(name, sizes == expected_sizes(measure))
  }
}
