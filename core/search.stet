// Finds the cheapest division by dynamic programming, adding one class at a time.
//
// Each measure obeys the quadrangle inequality: for a <= b < c <= d, the classes a..c and b..d
// together cost no more than a..d and b..c. So when the last class ends later, its best start is
// never earlier, and a layer over n keys takes n log n comparisons and not n^2. Size limits, pins
// and permitted values keep that true, since if they allow a..d and b..c, they allow the other two.
// proofs/quadrangle.stet and proofs/narrowing.stet prove these.

part proofs/cheapest, proofs/narrowing

import ./comparing { RowCosts }
import ./costs { Costs }
import ./layers {
  Layer, can_extend, extended_cost, first_layers, is_best_parent, last_edges, last_ends, path,
}
import ./meaning { is_rising }
import ./paths { is_division }
import ./ruling { Rules }
import ./windows { Window, are_windows, is_window, reachable_ends, windows_slide }

type Table { layers: List<Layer>, row_costs: RowCosts }

spec fn Table.has_costs(self, costs: Costs) -> Bool { @row_costs.are_for(costs, @layers) }

// Returns the edges of the cheapest division for each number of classes in `fewest..=most` that the
// rules allow. Class i is `edges[i]..edges[i + 1]`.
pub fn cheapest_edges(costs: Costs, rules: Rules, fewest: Int, most: Int) -> List<List<Int>> {
  require 1 <= fewest <= most <= costs.tally.keys.size
  proved require rules.cuts.key_count() == costs.tally.keys.size
  claim every edges in result {
    fewest <= edges.size - 1 <= most
      and is_division(costs.tally, rules, edges)
      and paths.is_cheapest(costs, rules, edges)
  }

  claim paths.has_every_count(costs.tally, rules, result, fewest, most)
  claim every i in 1..result.size { result[i].size == result[i - 1].size + 1 }

  size = costs.tally.keys.size
  var table = Table(costs), found = List<List<Int>>()
  proof first_layer_is_best(costs, rules, table.layers, fewest, most)
  for count in 1..=most {
    invariant table.layers.size == count and table.has_costs(costs)
    invariant is_best_layer(costs, rules, table.layers, fewest, most)
    invariant is_rising(last_ends(table.layers))
      and every end in last_ends(table.layers) { 0 <= end <= size }
    invariant every edges in found {
      fewest <= edges.size - 1 < count
        and is_division(costs.tally, rules, edges)
        and paths.is_cheapest(costs, rules, edges)
    }

    invariant every j in 0..found.size {
      every i in 0..j { found[i].size < found[j].size }
    }

    invariant paths.has_every_count(costs.tally, rules, found, fewest, count - 1)

    // A layer leaves room for the classes that follow it, so the final one ends at the last key.
    (first_end, last_end) = rules.cuts.edges_with_room(fewest - count, most - count)
    starts = table.layers[count - 1].ends
    (ends, windows) = reachable_ends(costs.tally, rules, starts, first_end, last_end)
    spec (layers, reached, before) = (table.layers, ends, found)
    proof {
      unfold is_best_layer(costs, rules, layers, fewest, most)
      paths.ends_grow(costs.tally, rules, starts, ends, count, fewest, most, first_end, last_end)
      if ends.is_empty() {
        paths.counts_run_out(costs.tally, rules, found, fewest, count, most)
      }
    }

    furthest = ends.last() else break

    table.add_layer(costs, ends, windows)
    prove table.layers == layers + [table.layers[count]]
    proof layer_is_cheapest(costs, rules, layers, fewest, most, windows, table.layers[count])

    if furthest == size {
      found.push(last_edges(table.layers, proof_only(costs.tally)))
    }

    proof paths.counts_grow(costs.tally, rules, before, found, fewest, reached, count, most)
  }

  proof paths.counts_are_consecutive(costs.tally, rules, found, fewest, most)
  found
}

fn Table.new(costs: Costs) -> Table { Table { layers: first_layers(), row_costs: RowCosts(costs) } }

// Finds the best parent for each end. Each pass solves the rows halfway between those that are
// solved, and looks only between their parents.
fn Table.add_layer(edit self, costs: Costs, take ends: List<Int>, windows: [Window]) {
  require windows.size == ends.size
  proved require @has_costs(costs) and windows_slide(costs.tally, last_ends(@layers), ends, windows)
  claim @has_costs(costs)
  claim @layers.size == old @layers.size + 1 and @layers[..@layers.size - 1] == old @layers
  claim @layers[@layers.size - 1].ends == old ends
  claim every row, window in windows {
    parent = @layers[@layers.size - 1].parents[row]
    is_best_parent(costs, old @layers, (old ends)[row], window.first, window.last, parent)
  }

  var parents = List.filled(ends.size, 0)
  @row_costs.start_layer(ends.size)
  for pass in reverse 0..ends.size.bit_width() {
    invariant @has_costs(costs) and @row_costs.next_size() == ends.size
    invariant every i, window in windows {
      if (i + 1) % (1 << pass) == 0 {
        is_solved(costs, @layers, ends[i], window, parents[i])
          and @row_costs.has_next(costs, @layers, i, parents[i], ends[i])
      }
    }

    gap = 1 << pass
    for row in gap - 1..ends.size by 2 * gap {
      invariant @has_costs(costs) and @row_costs.next_size() == ends.size
      invariant (row + 1) % (2 * gap) == gap
      invariant every i, window in windows {
        if (i + 1) % (2 * gap) == 0 or (i < row and (i + 1) % (2 * gap) == gap) {
          is_solved(costs, @layers, ends[i], window, parents[i])
            and @row_costs.has_next(costs, @layers, i, parents[i], ends[i])
        }
      }

      var first = windows[row].first, last = windows[row].last
      if row >= gap { first = max(first, parents[row - gap]) }
      if row + gap < ends.size { last = min(last, parents[row + gap]) }
      proof narrowing_leaves_a_row(costs, @layers, ends, windows, parents, row, gap)
      parents[row] =
        @row_costs.choose_parent(costs, @layers, row, ends[row], Window { first, last })
      proof narrowing_is_safe(costs, @layers, ends, windows, parents, row, gap)
    }
  }

  layer = Layer { ends, parents }
  @row_costs.finish_layer(costs, @layers, layer)
  @layers.push(layer)
}
