// Fills the search's table, a layer at a time. This decides which parents to try for each row, and
// comparing.stet decides which of those is the cheapest.
//
// Each measure obeys the quadrangle inequality: for a <= b < c <= d, the classes a..c and b..d
// together cost no more than a..d and b..c. So when the last class ends later, its best start is
// never earlier, and a layer over n keys takes n log n comparisons and not n^2. Size limits, pins
// and permitted values keep that true, since if they allow a..d and b..c, they allow the other two.
// proofs/quadrangle.stet and proofs/narrowing.stet prove these.

part proofs/narrowing

import ./comparing { RowCosts }
import ./costs { Costs }
import ./layers { Layer, can_extend, extended_cost, first_layers, is_best_parent, last_ends }
import ./windows { Window, windows_slide }

pub type Table { pub readonly layers: List<Layer>, row_costs: RowCosts }

pub spec fn Table.has_costs(self, costs: Costs) -> Bool { @row_costs.are_for(costs, @layers) }

pub fn Table.new(costs: Costs) -> Table {
  Table { layers: first_layers(), row_costs: RowCosts(costs) }
}

// Finds the best parent for each end. Each pass solves the rows halfway between those that are
// solved, and looks only between their parents.
pub fn Table.add_layer(edit self, costs: Costs, take ends: List<Int>, windows: [Window]) {
  require windows.size == ends.size
  proved require @has_costs(costs) and windows_slide(costs.tally, last_ends(@layers), ends, windows)
  claim @has_costs(costs)
  claim @layers.size == old @layers.size + 1 and @layers[..@layers.size - 1] == old @layers
  claim @layers[@layers.size - 1].ends == old ends
  claim every row, window in windows {
    parent = @layers[@layers.size - 1].parents[row]
    is_best_parent(costs, old @layers, (old ends)[row], window.first, window.last, parent)
  }

  var parents = List.filled(ends.size, 0)
  @row_costs.start_layer(ends.size)
  for pass in reverse 0..ends.size.bit_width() {
    invariant @has_costs(costs) and @row_costs.next_size() == ends.size
    invariant every i, window in windows {
      if (i + 1) % (1 << pass) == 0 {
        is_solved(costs, @layers, ends[i], window, parents[i])
          and @row_costs.has_next(costs, @layers, i, parents[i], ends[i])
      }
    }

    gap = 1 << pass
    for row in gap - 1..ends.size by 2 * gap {
      invariant @has_costs(costs) and @row_costs.next_size() == ends.size
      invariant (row + 1) % (2 * gap) == gap
      invariant every i, window in windows {
        if (i + 1) % (2 * gap) == 0 or (i < row and (i + 1) % (2 * gap) == gap) {
          is_solved(costs, @layers, ends[i], window, parents[i])
            and @row_costs.has_next(costs, @layers, i, parents[i], ends[i])
        }
      }

      var first = windows[row].first, last = windows[row].last
      if row >= gap { first = max(first, parents[row - gap]) }
      if row + gap < ends.size { last = min(last, parents[row + gap]) }
      proof narrowing_leaves_a_row(costs, @layers, ends, windows, parents, row, gap)
      parents[row] =
        @row_costs.choose_parent(costs, @layers, row, ends[row], Window { first, last })
      proof narrowing_is_safe(costs, @layers, ends, windows, parents, row, gap)
    }

    // A multiple of the gap was solved in this pass if it's an odd one, and otherwise before it.
    prove every i in 0..ends.size {
      if (i + 1) % gap == 0 { (i + 1) % (2 * gap) == 0 or (i + 1) % (2 * gap) == gap }
    }
  }

  layer = Layer { ends, parents }
  @row_costs.finish_layer(costs, @layers, layer)
  @layers.push(layer)
}
