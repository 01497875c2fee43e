const nothing = Loss { top: 0, bottom: 1 }
const third = Loss { top: 1, bottom: 3 }
const fifth = Loss { top: 1, bottom: 5 }

// Returns the first row of each row's group.
fn firsts(groups: LossGroups) -> List<Int> {
  groups.names.map(name => groups.names.find(name) else panic("it's in the list"))
}

test "rows that lose nothing stay together, and so do neighbors that lose as much" {
  first = LossGroups().after(1, [0, 0, 0, 0, 0], [nothing, third, third, fifth, nothing])
  expect firsts(first) == [0, 1, 1, 3, 0]

  second = first.after(2, [0, 1, 2, 3, 4, 4], [nothing, fifth, fifth, fifth, third, nothing])
  expect firsts(second) == [0, 1, 1, 3, 4, 0]
}

test "a group that's inherited isn't mistaken for one that starts at the same row" {
  first = LossGroups().after(1, [0, 0], [nothing, third])
  expect firsts(first.after(2, [0, 0, 1], [nothing, fifth, nothing])) == [0, 1, 2]
}
