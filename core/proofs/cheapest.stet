// The dynamic program's argument: a cheapest path is a cheapest shorter path with one more class.

part of search

// Says that the last layer has a row wherever its number of classes can end on the way to
// `fewest..=most` of them, and that each row's path is the cheapest to there.
spec fn is_best_layer(costs: Costs, rules: Rules, layers: [Layer], fewest: Int, most: Int) -> Bool {
  opaque

  ends = last_ends(layers)
  count = layers.size - 1
  count >= 0
    and paths.has_every_end(costs.tally, rules, ends, count, fewest, most)
    and has_cheapest_rows(costs, rules, layers)
}

spec fn has_cheapest_rows(costs: Costs, rules: Rules, layers: [Layer]) -> Bool {
  every row in 0..last_ends(layers).size { paths.is_cheapest(costs, rules, path(layers, row)) }
}

proof fn first_layer_is_best(costs: Costs, rules: Rules, layers: [Layer], fewest: Int, most: Int) {
  require layers == first_layers()
  claim is_best_layer(costs, rules, layers, fewest, most)
}

// A rival's last class starts at some row. That row's path is as good as the rest of the rival, and
// the best parent is as good as that row.
proof fn best_parent_wins(
  costs: Costs,
  rules: Rules,
  layers: [Layer],
  fewest: Int,
  most: Int,
  window: Window,
  parent: Int,
  rival: [Int],
) {
  spec starts = last_ends(layers)
  spec count = layers.size

  require is_best_layer(costs, rules, layers, fewest, most), is_rising(starts)
  require paths.is_path(costs.tally, rules, rival),
    rival.size == count + 1,
    rules.cuts.leaves_room(rival[count], fewest - count, most - count)
  require is_window(costs.tally, rules, starts, rival[count], window)
  require is_best_parent(costs, layers, rival[count], window.first, window.last, parent)

  claim paths.wins(costs, path(layers, parent) + [rival[count]], rival)

  paths.prefix_ends_in(costs.tally, rules, starts, count - 1, fewest, most, rival)
  row = starts.find_where(start => start == rival[count - 1]) else 0
  paths.cheapest_wins(costs, rules, path(layers, row), rival[..count])

  paths.cost_grows(costs, rival, count)
}

proof fn layer_is_cheapest(
  costs: Costs,
  rules: Rules,
  layers: [Layer],
  fewest: Int,
  most: Int,
  windows: [Window],
  layer: Layer,
) {
  require is_best_layer(costs, rules, layers, fewest, most), is_rising(last_ends(layers))
  require are_windows(costs.tally, rules, last_ends(layers), layer.ends, windows)
  require every row, window in windows {
    rules.cuts.leaves_room(layer.ends[row], fewest - layers.size, most - layers.size)
      and is_best_parent(
        costs,
        layers,
        layer.ends[row],
        window.first,
        window.last,
        layer.parents[row],
      )
  }

  claim has_cheapest_rows(costs, rules, layers + [layer])

  prove every row, parent in layer.parents {
    paths.is_cheapest(costs, rules, path(layers + [layer], row))
  } by {
    row_is_cheapest(costs, rules, layers, fewest, most, windows[row], parent, layer.ends[row])
  }
}

proof fn row_is_cheapest(
  costs: Costs,
  rules: Rules,
  layers: [Layer],
  fewest: Int,
  most: Int,
  window: Window,
  parent: Int,
  end: Int,
) {
  require is_best_layer(costs, rules, layers, fewest, most), is_rising(last_ends(layers))
  require rules.cuts.leaves_room(end, fewest - layers.size, most - layers.size)
  require is_window(costs.tally, rules, last_ends(layers), end, window)
  require is_best_parent(costs, layers, end, window.first, window.last, parent)
  claim paths.is_cheapest(costs, rules, path(layers, parent) + [end])

  edges = path(layers, parent) + [end]

  prove every rival: List<Int> {
    if paths.is_path(costs.tally, rules, rival)
        and rival.size == edges.size
        and rival.last() == end {
      paths.wins(costs, edges, rival)
    }
  } by {
    best_parent_wins(costs, rules, layers, fewest, most, window, parent, rival)
  }
}
