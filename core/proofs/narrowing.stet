// Why a row's best parent is between those of the rows on either side of it.

part of filling

// Says that a row has the best parent in its whole window.
spec fn is_solved(costs: Costs, layers: [Layer], end: Int, window: Window, parent: Int) -> Bool {
  opaque

  claim if result { window.first <= parent <= window.last }

  is_best_parent(costs, layers, end, window.first, window.last, parent)
}

// An earlier parent loses at least as much to a later one when the class ends later.
proof fn later_parent_gains(
  costs: Costs,
  layers: [Layer],
  early: Int,
  late: Int,
  near: Int,
  far: Int,
) {
  spec starts = last_ends(layers)

  require 0 <= early <= late < starts.size
  require 0 <= starts[early] <= starts[late] < near <= far <= costs.tally.keys.size

  claim extended_cost(costs, layers, early, near) - extended_cost(costs, layers, late, near)
    <= extended_cost(costs, layers, early, far) - extended_cost(costs, layers, late, far)

  costs.quadrangle(starts[early], starts[late], near, far)
}

// The parent of an earlier row beats every parent before it, for this row too.
proof fn earlier_parents_lose(
  costs: Costs,
  layers: [Layer],
  ends: [Int],
  windows: [Window],
  solved: Int,
  parent: Int,
  row: Int,
) {
  require windows_slide(costs.tally, last_ends(layers), ends, windows)
  require 0 <= solved < row < ends.size, ends.size == windows.size
  require is_best_parent(
    costs,
    layers,
    ends[solved],
    windows[solved].first,
    windows[solved].last,
    parent,
  )
  claim every other in windows[row].first..parent {
    extended_cost(costs, layers, parent, ends[row]) < extended_cost(costs, layers, other, ends[row])
  } by {
    later_parent_gains(costs, layers, other, parent, ends[solved], ends[row])
  }
}

// The parent of a later row is as good as every parent after it, for this row too.
proof fn later_parents_lose(
  costs: Costs,
  layers: [Layer],
  ends: [Int],
  windows: [Window],
  solved: Int,
  parent: Int,
  row: Int,
) {
  require windows_slide(costs.tally, last_ends(layers), ends, windows)
  require 0 <= row < solved < ends.size, ends.size == windows.size
  require is_best_parent(
    costs,
    layers,
    ends[solved],
    windows[solved].first,
    windows[solved].last,
    parent,
  )
  claim every other in parent..=windows[row].last {
    extended_cost(costs, layers, parent, ends[row])
      <= extended_cost(costs, layers, other, ends[row])
  } by {
    later_parent_gains(costs, layers, parent, other, ends[row], ends[solved])
  }
}

proof fn narrowing_is_safe(
  costs: Costs,
  layers: [Layer],
  ends: [Int],
  windows: [Window],
  parents: [Int],
  row: Int,
  gap: Int,
) {
  require windows_slide(costs.tally, last_ends(layers), ends, windows)
  require 0 <= row < ends.size, gap > 0
  require ends.size == windows.size, ends.size == parents.size

  spec (before, after) = (row - gap, row + gap)
  spec first = if before >= 0 {
    max(windows[row].first, parents[before])
  } else {
    windows[row].first
  }

  spec last = if after < ends.size {
    min(windows[row].last, parents[after])
  } else {
    windows[row].last
  }

  require before < 0 or is_solved(costs, layers, ends[before], windows[before], parents[before])
  require after >= ends.size
    or is_solved(costs, layers, ends[after], windows[after], parents[after])
  require is_best_parent(costs, layers, ends[row], first, last, parents[row])

  claim is_solved(costs, layers, ends[row], windows[row], parents[row])

  if before >= 0 {
    earlier_parents_lose(costs, layers, ends, windows, before, parents[before], row)
  }

  if after < ends.size {
    later_parents_lose(costs, layers, ends, windows, after, parents[after], row)
  }
}

// The parents on either side are in order, so there's always a row between them to try.
proof fn narrowing_leaves_a_row(
  costs: Costs,
  layers: [Layer],
  ends: [Int],
  windows: [Window],
  parents: [Int],
  row: Int,
  gap: Int,
) {
  require windows_slide(costs.tally, last_ends(layers), ends, windows)
  require 0 <= row < ends.size, gap > 0
  require ends.size == windows.size, ends.size == parents.size

  spec (before, after) = (row - gap, row + gap)

  require before < 0 or is_solved(costs, layers, ends[before], windows[before], parents[before])
  require after >= ends.size
    or is_solved(costs, layers, ends[after], windows[after], parents[after])

  claim before < 0 or parents[before] <= windows[row].last
  claim after >= ends.size or parents[after] >= windows[row].first
  claim before < 0 or after >= ends.size or parents[before] <= parents[after]
  claim can_extend(costs.tally, layers, windows[row].first, windows[row].last, ends[row])

  if before >= 0 and after < ends.size {
    earlier_parents_lose(costs, layers, ends, windows, before, parents[before], after)
  }
}
