import ./cuts { Cuts }
import ./placing { Marks, Placement }
import ./samples { tally_of }
import ./sizes { Limits }

// Returns the edges for each possible count of some keys in three clumps.
fn edges_under(placement: Placement, limits: Limits = Limits {}) -> List<List<Int>> {
  tally = tally_of([8, 13, 16, 19, 22, 38, 42].map(key => (key, 1)))
  marks = Marks.of(placement) else panic("the step is positive")
  cheapest_edges(Costs(tally, :mean), Rules { limits, cuts: Cuts(tally.keys, marks) }, 1, 3)
}

expect edges_under(Placement {}) == [[0, 7], [0, 5, 7], [0, 2, 5, 7]]

test "classes end only at open edges" {
  expect edges_under(Placement { permitted: :step(10) }) == [[0, 7], [0, 5, 7], [0, 1, 5, 7]]
  expect edges_under(Placement { permitted: :list([20]) }) == [[0, 7], [0, 4, 7]]
}

test "no class crosses a pin" {
  expect edges_under(Placement { pins: [20] }) == [[0, 4, 7], [0, 4, 5, 7]]
  expect edges_under(Placement { pins: [20] }, Limits { min_items: 2 }) == [[0, 4, 7], [0, 2, 4, 7]]
}
