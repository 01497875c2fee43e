const sample = [-12, -9, -2, 1, 3, 14, 18]

fn cuts_of(keys: [Int], placement: Placement) -> Cuts {
  Cuts(keys, Marks.of(placement) else panic("the step is positive"))
}

expect cuts_of([], Placement {}).open_after == [0]

test "with no placement, every edge is open and just the last is pinned" {
  cuts = cuts_of(sample, Placement {})
  expect cuts.pinned_after == [1, 1, 1, 1, 1, 1, 1, 0]
    and cuts.open_after == [7, 6, 5, 4, 3, 2, 1, 0]
}

test "a step opens the edges that have a multiple, and a pin opens its own" {
  cuts = cuts_of(sample, Placement { permitted: :step(10), pins: [2] })
  expect [1, 2, 3, 4, 5, 6, 7].filter(edge => cuts.is_open(edge)) == [1, 3, 4, 5, 7]
  expect cuts.pinned_after[0] == 2 and cuts.open_after[0] == 5
}

test "a class may start or end at a pin, but not cross it" {
  cuts = cuts_of(sample, Placement { pins: [0] })
  expect not cuts.crosses_pin(0, 3) and not cuts.crosses_pin(3, 7)
  expect cuts.crosses_pin(2, 4) and cuts.crosses_pin(0, 7)
}

test "an edge has room if the classes that follow can take every pin, and find enough open edges" {
  cuts = cuts_of(sample, Placement { permitted: :step(10), pins: [2] })
  expect cuts.edges_with_room(0, 0) == (7, 7)
  expect cuts.edges_with_room(1, 1) == (4, 6)
  expect cuts.edges_with_room(3, 3) == (0, 3)
}
