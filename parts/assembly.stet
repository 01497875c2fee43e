// Builds a Division from the edges that the search found.

part of breaks

// Returns the division that has these edges, with its breaks placed.
fn Values.legend(
  self,
  class_costs: Costs,
  rules: Rules,
  marks: Marks,
  edges: [Int],
  lookup: Lookup,
) -> Division {
  spec measure = class_costs.chosen_measure()
  spec placement = marks.source
  proved require identical(class_costs.tally, @tally) and edges.size > 1
  proved require rules.cuts.is_for(@tally.keys, placement)
  proved require not meaning.has_empty_class(@items(), placement.pins)
  proved require paths.is_division(@tally, rules, edges)
    and paths.is_cheapest(class_costs, rules, edges)
  claim result.classes.size == edges.size - 1 and @is_valid(result, measure, rules.limits)
  claim is_placed(result, placement) and @is_cheapest(result, measure, rules.limits, placement)
  claim result.lookup == lookup

  division = @division(class_costs, edges, lookup)
  spec spans = spans_of(division.classes)
  proof {
    paths.spans_are_cheapest(class_costs, rules, placement, edges, spans)
    paths.edges_can_break(@tally, rules, placement, edges, spans)
  }

  legend = division.placed(marks)
  proof paths.edges_have_legend(@tally, rules, placement, edges, spans, breaks_of(legend))
  legend
}

fn Values.division(self, class_costs: Costs, edges: [Int], lookup: Lookup) -> Division {
  require edges.first() == 0, edges.size > 1
  proved require identical(class_costs.tally, @tally)
  proved require every i in 1..edges.size { 0 <= edges[i - 1] < edges[i] <= @tally.keys.size }

  spec measure = class_costs.chosen_measure()
  claim paths.has_spans(@tally, edges, spans_of(result.classes)) and result.moved_breaks is none
  claim result.lookup == lookup
  claim every rules: Rules {
    if paths.is_division(@tally, rules, edges) { @is_valid(result, measure, rules.limits) }
  }

  var classes = List<Class>(), cost = Subtotal()
  for i in 1..edges.size {
    invariant classes.size == i - 1 and cost.count == i - 1
    invariant classes.flat_map(done => done.members) == @positions[..@tally.items(0, edges[i - 1])]
    invariant every done in classes { @is_class(done, measure) }
    invariant cost.is_ratio(
      meaning.total_cost(@items(), spans_of(classes), measure),
      class_costs.unit(),
    )
    invariant every j, done in classes {
      done.low == @tally.keys[edges[j]]
        and done.high == @tally.keys[edges[j + 1] - 1]
        and done.members.size == @tally.items(edges[j], edges[j + 1])
        and done.weight == @tally.weight(edges[j], edges[j + 1])
    }

    class = @class(class_costs, edges[i - 1], edges[i])
    added = class_costs.exact(edges[i - 1], edges[i])
    spec before = cost
    cost = cost.plus(added)
    proof cost.adds_numerators(
      before,
      added,
      meaning.total_cost(@items(), spans_of(classes), measure),
      meaning.cost(@items(), class.low, class.high, measure),
      class_costs.unit(),
    )
    classes.push(class)
  }

  prove every rules: Rules {
    if paths.is_division(@tally, rules, edges) {
      meaning.is_division(@items(), spans_of(classes), rules.limits)
    }
  } by {
    paths.edges_have_spans(@tally, rules.limits, edges, spans_of(classes))
  }

  Division { classes, cost: cost.fraction(), moved_breaks: none, lookup }
}

fn Values.class(self, class_costs: Costs, start: Int, end: Int) -> Class {
  require 0 <= start < end <= @tally.keys.size
  proved require identical(class_costs.tally, @tally)
  claim @is_class(result, class_costs.chosen_measure())

  proof @has_members_by_rank(start, end)
  Class {
    low: @tally.keys[start],
    high: @tally.keys[end - 1],
    members: @positions[@tally.items(0, start)..@tally.items(0, end)],
    weight: @tally.weight(start, end),
    representative: class_costs.representative(start, end),
    cost: class_costs.exact(start, end).fraction(),
  }
}

// Moves each break to the value that's to be reported there.
fn Division.placed(take self, marks: Marks) -> Division {
  proved require not @classes.is_empty() and @moved_breaks is none
  proved require every i in 1..@classes.size {
    @classes[i - 1].high < @classes[i].low
      and meaning.can_break(marks.source, @classes[i - 1].high, @classes[i].low)
  }

  claim identical(result.classes, old @classes) and identical(result.cost, old @cost)
  claim meaning.are_reported(marks.source, spans_of(result.classes), breaks_of(result))
  claim never panics

  breaks = List.filled_by(@classes.size - 1, i => {
    marks.break_between(@classes[i].high, @classes[i + 1].low) else panic("the edge is open")
  })

  if breaks == @breaks() { self } else { Division { ..self, moved_breaks: breaks } }
}
