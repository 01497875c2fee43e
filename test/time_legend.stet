// Divides a million keys under steps, lists and pins, where the best legend is known. Each case may
// take only a little longer than dividing them with no placement.

import breaks { Limits, Placement, Values }
import ./helpers/timing { check_answer, run_within, timed }

const key_count = 1_000_000
const class_count = 5

// The keys are this far apart, so a step of 1 has a trillion multiples between each two.
const gap = 1_000_000_000_000

data Case { name: Text, placement: Placement, breaks: List<Int> }

// Returns the values that make classes of equal size, each `offset` from the first key of one.
fn even_breaks(classes: Int, offset: Int) -> List<Int> {
  List.filled_by(classes - 1, i => (i + 1) * (key_count / classes) * gap + offset)
}

fn cases() -> List<Case> {
  many = even_breaks(100_000, -7)
  listed = Placement { permitted: :list(many.reversed()) }
  few = even_breaks(class_count, -7)
  [
    Case {
      name: "a step of 1",
      placement: Placement { permitted: :step(1) },
      breaks: even_breaks(class_count, -gap / 2),
    },
    Case {
      name: "a long step",
      placement: Placement { permitted: :step(1000 * gap) },
      breaks: even_breaks(class_count, 0),
    },
    Case { name: "a list", placement: listed, breaks: few },
    Case {
      name: "a list and a pin",
      placement: Placement { ..listed, pins: [few[1]] },
      breaks: few,
    },
    Case { name: "all of a list", placement: listed, breaks: many },
    Case { name: "every break pinned", placement: Placement { pins: many }, breaks: many },
  ]
}

fn Case.holds(self, values: Values) -> Bool {
  values.divide(@breaks.size + 1, :maximum, Limits {}, @placement).breaks() == @breaks
}

fn main() {
  values = Values.of(List.filled_by(key_count, i => i * gap), key => key)
  (_, elapsed) = timed(() => values.divide(class_count, :maximum))
  for case in cases() {
    holds = run_within(case.name, elapsed * 3 + 500ms, () => case.holds(values))
    check_answer(case.name, holds)
  }
}
