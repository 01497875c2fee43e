// Finds the cheapest division by dynamic programming, adding one class at a time.
//
// For each number of classes, windows.stet finds where the last class can end and start, and
// filling.stet picks the cheapest start for each end. That makes one more layer of the table.

part proofs/cheapest

import ./costs { Costs }
import ./filling { Table }
import ./layers { Layer, first_layers, is_best_parent, last_edges, last_ends, path }
import ./meaning { is_rising }
import ./paths { is_division }
import ./ruling { Rules }
import ./windows { Window, are_windows, is_window, reachable_ends, windows_slide }

// Returns the edges of the cheapest division for each number of classes in `fewest..=most` that the
// rules allow. Class i is `edges[i]..edges[i + 1]`.
pub fn cheapest_edges(costs: Costs, rules: Rules, fewest: Int, most: Int) -> List<List<Int>> {
  require 1 <= fewest <= most <= costs.tally.keys.size
  proved require rules.cuts.key_count() == costs.tally.keys.size
  claim every edges in result {
    fewest <= edges.size - 1 <= most
      and is_division(costs.tally, rules, edges)
      and paths.is_cheapest(costs, rules, edges)
  }

  claim paths.has_every_count(costs.tally, rules, result, fewest, most)
  claim every i in 1..result.size { result[i].size == result[i - 1].size + 1 }

  size = costs.tally.keys.size
  var table = Table(costs), found = List<List<Int>>()
  proof first_layer_is_best(costs, rules, table.layers, fewest, most)
  for count in 1..=most {
    invariant table.layers.size == count and table.has_costs(costs)
    invariant is_best_layer(costs, rules, table.layers, fewest, most)
    invariant is_rising(last_ends(table.layers))
      and every end in last_ends(table.layers) { 0 <= end <= size }
    invariant every edges in found {
      fewest <= edges.size - 1 < count
        and is_division(costs.tally, rules, edges)
        and paths.is_cheapest(costs, rules, edges)
    }

    invariant every j in 0..found.size {
      every i in 0..j { found[i].size < found[j].size }
    }

    invariant paths.has_every_count(costs.tally, rules, found, fewest, count - 1)

    // A layer leaves room for the classes that follow it, so the final one ends at the last key.
    (first_end, last_end) = rules.cuts.edges_with_room(fewest - count, most - count)
    starts = table.layers[count - 1].ends
    (ends, windows) = reachable_ends(costs.tally, rules, starts, first_end, last_end)
    spec (layers, reached, before) = (table.layers, ends, found)
    proof {
      unfold is_best_layer(costs, rules, layers, fewest, most)
      paths.ends_grow(costs.tally, rules, starts, ends, count, fewest, most, first_end, last_end)
      if ends.is_empty() {
        paths.counts_run_out(costs.tally, rules, found, fewest, count, most)
      }
    }

    furthest = ends.last() else break

    table.add_layer(costs, ends, windows)
    prove table.layers == layers + [table.layers[count]]
    proof layer_is_cheapest(costs, rules, layers, fewest, most, windows, table.layers[count])

    if furthest == size {
      found.push(last_edges(table.layers, proof_only(costs.tally)))
    }

    proof paths.counts_grow(costs.tally, rules, before, found, fewest, reached, count, most)
  }

  proof paths.counts_are_consecutive(costs.tally, rules, found, fewest, most)
  found
}
