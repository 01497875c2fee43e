// Checks that time grows about in step with the number of classes, for each call and measure.

import breaks { Limits, Measure, Values }
import random
import ./helpers/timing { run_within, timed }

const item_count = 1500
const few_classes = 16
const many_classes = 512

// CPU time is sampled, so a shorter limit isn't reliable.
const shortest_limit = 500ms

// Large, unrelated weights give the longest exact totals, and weights of 0 give many ties.
type Weights = equal | small | large | large_or_zero

// `slack` is how many times longer each of many classes may take than each of a few. `compare` also
// builds a division for every count, so with large weights it takes about 2.5 times as long.
table Call             | slack: Int {
  divide               | 3
  divide_within_limits | 3
  compare              | 10
}

fn sample(weights: Weights) -> Values {
  var rng = random.new(1)
  items = List.filled_by(
    item_count,
    _ => (
      rng.below(1_000_000),
      match weights {
        :equal => 1
        :small => rng.below(4)
        :large_or_zero if rng.below(3) == 0 => 0
        :large | :large_or_zero => rng.below(Int.max_value() / item_count)
      },
    ),
  )

  Values.weighted(items, item => item.0, item => item.1)
}

fn Call.run(self, values: Values, count: Int, measure: Measure) {
  match self {
    :divide => _ = values.divide(count, measure)
    :divide_within_limits => _ = values.divide(count, measure, Limits { min_items: 2 })
    :compare => _ = values.compare(count, measure)
  }
}

fn main() {
  for weights in Weights.all {
    values = sample(weights)
    for measure in Measure.all {
      for call in Call.all {
        name = "{call.name} by the {measure.name} with {weights.name} weights"
        (_, elapsed) = timed(() => call.run(values, few_classes, measure))
        limit = max(elapsed * (call.slack * many_classes / few_classes), shortest_limit)
        run_within(name, limit, () => call.run(values, many_classes, measure))
      }
    }
  }
}
