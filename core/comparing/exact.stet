// Compares rows by adding up their classes' costs in big integers, which is always right but slow.

import ../costs { Costs }
import ../layers { Layer, can_extend, extended_cost, is_chain, last_ends, path, row_cost }
import ../paths
import ../subtotal { Subtotal }

// A row's subtotal is for as many of its first classes as a comparison has needed so far. It
// inherits its parent's, so that data with many ties doesn't add up every class for each tie.
pub type Subtotals { rows: List<Frozen<Subtotal>> }

pub spec fn Subtotals.row_count(self) -> Int { @rows.size }

// Says that these are the subtotals of the last layer's rows.
pub spec fn Subtotals.are_for(self, costs: Costs, layers: [Layer]) -> Bool {
  @rows.size == last_ends(layers).size
    and every row, subtotal in @rows { is_subtotal(costs, path(layers, row), subtotal) }
}

spec fn is_subtotal(costs: Costs, edges: [Int], subtotal: Subtotal) -> Bool {
  subtotal.count < edges.size
    and subtotal.is_ratio(paths.cost(costs, edges[..subtotal.count + 1]), costs.unit())
}

// Starts with layer 0, which has one row.
pub fn Subtotals.new() -> Subtotals { Subtotals { rows: [Frozen.of(Subtotal())] } }

// Returns the subtotals of the next layer, whose rows have these parents.
pub fn Subtotals.after(self, parents: [Int]) -> Subtotals {
  proved require every parent in parents { 0 <= parent < @row_count() }

  Subtotals { rows: parents.map(parent => @rows[parent]) }
}

// Compares the exact costs of extending two rows of the last layer to `end`.
pub fn Subtotals.is_cheaper_to_extend(
  edit self,
  costs: Costs,
  layers: [Layer],
  row: Int,
  rival: Int,
  end: Int,
) -> Bool {
  proved require is_chain(costs.tally, layers)
    and @are_for(costs, layers)
    and can_extend(costs.tally, layers, row, row, end)
    and can_extend(costs.tally, layers, rival, rival, end)

  spec our_cost = extended_cost(costs, layers, row, end)
  spec their_cost = extended_cost(costs, layers, rival, end)
  claim @are_for(costs, layers)
  claim result == (our_cost < their_cost)

  // Rows with one parent differ only in their last two classes. Those may tie by chance, and then
  // it's a waste to add up all of their classes.
  parents = layers[layers.size - 1].parents
  if layers.size > 1 and parents[row] == parents[rival] {
    spec common = row_cost(costs, layers[..layers.size - 1], parents[row])
    ours = cost_after_parent(costs, layers, row, end)
    theirs = cost_after_parent(costs, layers, rival, end)
    proof ours.compares_numerators(theirs, our_cost - common, their_cost - common, costs.unit())
    return ours.is_less(theirs)
  }

  ours = exact_cost(costs, layers, row, end, edit @rows[row])
  theirs = exact_cost(costs, layers, rival, end, edit @rows[rival])
  ours.is_less(theirs)
}

// Returns the cost of a row's own class, and of one more that ends at `end`.
fn cost_after_parent(costs: Costs, layers: [Layer], row: Int, end: Int) -> Subtotal {
  proved require layers.size > 1
  proved require is_chain(costs.tally, layers) and can_extend(costs.tally, layers, row, row, end)

  spec parent_cost =
    row_cost(costs, layers[..layers.size - 1], layers[layers.size - 1].parents[row])
  claim result.is_ratio(extended_cost(costs, layers, row, end) - parent_cost, costs.unit())

  layer = layers[layers.size - 1]
  (start, middle) = (layers[layers.size - 2].ends[layer.parents[row]], layer.ends[row])
  (own, added) = (costs.exact(start, middle), costs.exact(middle, end))
  empty = Subtotal()
  one = empty.plus(own)
  both = one.plus(added)
  proof {
    one.adds_numerators(empty, own, 0, costs.of(start, middle), costs.unit())
    both.adds_numerators(one, added, costs.of(start, middle), costs.of(middle, end), costs.unit())
  }

  both
}

// Returns the cost of extending a row of the last layer to `end`. On the way, it completes that
// row's subtotal.
fn exact_cost(
  costs: Costs,
  layers: [Layer],
  row: Int,
  end: Int,
  edit subtotal: Frozen<Subtotal>,
) -> Subtotal {
  spec edges = path(layers, row)
  proved require is_chain(costs.tally, layers) and can_extend(costs.tally, layers, row, row, end)
  proved require is_subtotal(costs, edges, subtotal)
  claim is_subtotal(costs, edges, subtotal)
  claim result.is_ratio(extended_cost(costs, layers, row, end), costs.unit())

  var child = row
  spec var total = paths.cost(costs, edges[..subtotal.count + 1])
  for layer in reverse subtotal.count + 1..layers.size {
    invariant 0 <= child < layers[layer - 1].ends.size
    invariant edges[..layer] == path(layers[..layer], child)
    invariant subtotal.count == (old subtotal).count + layers.size - layer
      and subtotal.is_ratio(total, costs.unit())
    invariant total - paths.cost(costs, edges[..(old subtotal).count + 1])
      == paths.cost(costs, edges) - paths.cost(costs, edges[..layer])

    parent = layers[layer].parents[child]
    (start, next) = (layers[layer - 1].ends[parent], layers[layer].ends[child])
    cost = costs.exact(start, next)
    longer = subtotal.plus(cost)
    proof longer.adds_numerators(subtotal, cost, total, costs.of(start, next), costs.unit())
    spec total += costs.of(start, next)
    subtotal = Frozen.of(longer)
    child = parent
  }

  subtotal.plus(costs.exact(layers[layers.size - 1].ends[row], end))
}
