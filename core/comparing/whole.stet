// Compares rows by the median or the maximum, where every cost is a whole number. RowCosts, in
// ../comparing.stet, says what each method has to do.

import ../costs { Costs }
import ../layers { Layer, can_extend, extended_cost, is_best_parent, last_ends, row_cost }
import ../windows { Window }

// The cost of each row's whole division, in the last layer and in the next.
pub type WholeCosts { pub readonly last: List<i128>, pub readonly next: List<i128> }

pub spec fn WholeCosts.are_for(self, costs: Costs, layers: [Layer]) -> Bool {
  costs.is_whole()
    and @last.size == last_ends(layers).size
    and every row, end in last_ends(layers) {
      costs.is_whole_cost(@last[row], 0, end, row_cost(costs, layers, row))
    }
}

pub spec fn WholeCosts.has_next(
  self,
  costs: Costs,
  layers: [Layer],
  row: Int,
  parent: Int,
  end: Int,
) -> Bool {
  0 <= row < @next.size
    and costs.is_whole_cost(@next[row], 0, end, extended_cost(costs, layers, parent, end))
}

pub fn WholeCosts.new() -> WholeCosts { WholeCosts { last: [0], next: [] } }

pub fn WholeCosts.start_layer(edit self, row_count: Size) {
  @next = List.filled(row_count, i128(0))
}

pub inline fn WholeCosts.choose_parent(
  edit self,
  costs: Costs,
  layers: [Layer],
  row: Int,
  end: Int,
  window: Window,
) -> Int {
  proved require @are_for(costs, layers) and 0 <= row < @next.size
  proved require can_extend(costs.tally, layers, window.first, window.last, end)
  claim is_best_parent(costs, layers, end, window.first, window.last, result)
  claim @has_next(costs, layers, row, result, end)
  claim @last == old @last and @next.size == old @next.size
  claim every other, cost in @next { other == row or cost == (old @next)[other] }

  var best = window.first, least = @extended(costs, layers, best, end)
  for parent in window.first + 1..=window.last {
    invariant is_best_parent(costs, layers, end, window.first, parent - 1, best)
    invariant costs.is_whole_cost(least, 0, end, extended_cost(costs, layers, best, end))

    cost = @extended(costs, layers, parent, end)

    // Testing a sign is quicker than comparing two i128s, by a tenth of the median's time.
    if cost - least < 0 { (best, least) = (parent, cost) }
  }

  @next[row] = least
  best
}

pub fn WholeCosts.finish_layer(edit self) { @last = replace(edit @next, []) }

// Returns the cost of extending a row of the last layer to `end`.
inline fn WholeCosts.extended(self, costs: Costs, layers: [Layer], row: Int, end: Int) -> i128 {
  proved require @are_for(costs, layers) and can_extend(costs.tally, layers, row, row, end)
  claim costs.is_whole_cost(result, 0, end, extended_cost(costs, layers, row, end))

  start = layers[layers.size - 1].ends[row]
  @last[row] + costs.whole(start, end)
}
