// Asks ten classes about a million keys within their ranges, and a million between them, under each
// rule. Each million has to take under a second. The keys and weights are large, so that the means
// are long fractions.

import breaks { Division, Measure, Placement, Values }
import random
import ./helpers/timing { check_answer, run_within }

const item_count = 1_000_000
const question_count = 1_000_000
const class_count = 10

// Scripts aren't optimized, which makes a question three to five times as slow as in a release.
const time_limit = 2s

// The keys are in ten narrow clumps, which start this far apart.
const gap = Int.max_value() / class_count

// No clump is wider than this.
const clump_width = 1000 * question_count

// Which of its two neighbors a key between two clumps belongs with.
type Neighbor = nearer | higher | lower

data Case { name: Text, measure: Measure, placement: Placement = Placement {}, neighbor: Neighbor }

fn cases() -> List<Case> {
  (stepped, pinned) = (Placement { permitted: :step(1) }, Placement { pins: [gap] })
  [
    Case { name: "the nearest mean", measure: :mean, neighbor: :nearer },
    Case { name: "the nearest median", measure: :median, neighbor: :nearer },
    Case { name: "the smallest box", measure: :maximum, neighbor: :higher },
    Case { name: "moved breaks", measure: :mean, placement: stepped, neighbor: :nearer },
    Case { name: "unmoved breaks", measure: :mean, placement: pinned, neighbor: :lower },
  ]
}

// Each key that's asked about lies inside a clump.
fn finds_every_clump(division: Division) -> Bool {
  for i in 0..question_count {
    clump = i % class_count
    if division.class_for(clump * gap + i) != clump { return false }
  }

  true
}

// Each key lies between two clumps, a little to one side of halfway. Only such keys are compared
// with the representatives.
fn finds_every_neighbor(division: Division, neighbor: Neighbor) -> Bool {
  for i in 0..question_count {
    (clump, is_past_halfway) = (i / 2 % (class_count - 1), i % 2 == 1)
    key = clump * gap + gap / 2 + if is_past_halfway { clump_width + i } else { -1 - i }
    expected = match neighbor {
      :nearer if is_past_halfway => clump + 1
      :higher => clump + 1
      :nearer | :lower => clump
    }

    if division.class_for(key) != expected { return false }
  }

  true
}

fn check_questions(name: Str, ask: concurrent fn() -> Bool) {
  check_answer(name, run_within(name, time_limit, ask))
}

fn main() {
  var rng = random.new(1)
  pairs = List.filled_by(item_count, i => {
    (
      i % class_count * gap + rng.below(1000) * question_count,
      rng.below(Int.max_value() / item_count),
    )
  })

  values = Values.weighted(pairs, pair => pair.0, pair => pair.1)
  for case in cases() {
    division = values.divide(class_count, case.measure, placement: case.placement)
    check_questions("{case.name}, in a clump", () => finds_every_clump(division))
    check_questions("{case.name}, in a gap", () => finds_every_neighbor(division, case.neighbor))
  }
}
