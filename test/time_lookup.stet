// Asks a million questions of ten classes under each rule, which has to take under a second. The
// keys and weights are large, so that the means are long fractions.

import breaks { Division, Measure, Placement, Values }
import random
import ./helpers/timing { check_answer, run_within }

const item_count = 1_000_000
const question_count = 1_000_000
const class_count = 10

// Scripts aren't optimized, which makes a question three to five times as slow as in a release.
const time_limit = 2s

// The keys are in ten narrow clumps, which start this far apart.
const gap = Int.max_value() / class_count

data Case { name: Text, measure: Measure, placement: Placement = Placement {} }

fn cases() -> List<Case> {
  [
    Case { name: "the nearest mean", measure: :mean },
    Case { name: "the nearest median", measure: :median },
    Case { name: "the smallest box", measure: :maximum },
    Case { name: "moved breaks", measure: :mean, placement: Placement { permitted: :step(1) } },
    Case { name: "unmoved breaks", measure: :mean, placement: Placement { pins: [gap] } },
  ]
}

// Each key that's asked about lies inside a clump.
fn finds_every_clump(division: Division) -> Bool {
  for i in 0..question_count {
    clump = i % class_count
    if division.class_for(clump * gap + i) != clump { return false }
  }

  true
}

fn main() {
  var rng = random.new(1)
  pairs = List.filled_by(item_count, i => {
    (
      i % class_count * gap + rng.below(1000) * question_count,
      rng.below(Int.max_value() / item_count),
    )
  })

  values = Values.weighted(pairs, pair => pair.0, pair => pair.1)
  for case in cases() {
    division = values.divide(class_count, case.measure, placement: case.placement)
    check_answer(case.name, run_within(case.name, time_limit, () => finds_every_clump(division)))
  }
}
