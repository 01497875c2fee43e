// Builds a Division from the edges that the search found.

part of breaks

fn Values.division(
  self,
  class_costs: Costs,
  rules: Rules,
  marks: Marks,
  edges: [Int],
  lookup: Lookup,
) -> Division {
  spec measure = class_costs.chosen_measure()
  spec placement = marks.source
  proved require identical(class_costs.tally, @tally) and edges.size > 1
  proved require rules.cuts.is_for(@tally.keys, placement)
  proved require not meaning.has_empty_class(@items(), placement.pins)
  proved require paths.is_division(@tally, rules, edges)
    and paths.is_cheapest(class_costs, rules, edges)
  proved require lookup == lookup_for(measure, placement)
  claim result.classes.size == edges.size - 1
  claim @is_made_by(result, measure, rules.limits, placement)
  claim @is_cheapest(result, measure, rules.limits, placement)

  (classes, cost) = @classes_and_cost(class_costs, edges)
  spec spans = spans_of(classes)
  proof {
    paths.spans_are_cheapest(class_costs, rules, placement, edges, spans)
    paths.edges_can_break(@tally, rules, placement, edges, spans)
  }

  moved_breaks = moved_breaks_between(classes, marks)
  division = Division { classes, cost, moved_breaks, lookup }
  proof paths.edges_have_legend(@tally, rules, placement, edges, spans, breaks_of(division))
  division
}

// Returns the classes between these edges, and their total cost.
fn Values.classes_and_cost(self, class_costs: Costs, edges: [Int]) -> (List<Class>, Fraction) {
  require edges.first() == 0, edges.size > 1
  proved require identical(class_costs.tally, @tally)
  proved require every i in 1..edges.size { 0 <= edges[i - 1] < edges[i] <= @tally.keys.size }

  spec measure = class_costs.chosen_measure()
  claim paths.has_spans(@tally, edges, spans_of(result.0))
  claim every rules: Rules {
    if paths.is_division(@tally, rules, edges) {
      @are_valid(result.0, result.1, measure, rules.limits)
    }
  }

  var classes = List<Class>(), cost = Subtotal()
  for i in 1..edges.size {
    invariant classes.size == i - 1 and cost.count == i - 1
    invariant classes.flat_map(done => done.members) == @positions[..@tally.items(0, edges[i - 1])]
    invariant every done in classes { @is_class(done, measure) }
    invariant cost.is_ratio(
      meaning.total_cost(@items(), spans_of(classes), measure),
      class_costs.unit(),
    )
    invariant every j, done in classes {
      done.low == @tally.keys[edges[j]]
        and done.high == @tally.keys[edges[j + 1] - 1]
        and done.members.size == @tally.items(edges[j], edges[j + 1])
        and done.weight == @tally.weight(edges[j], edges[j + 1])
    }

    class = @class(class_costs, edges[i - 1], edges[i])
    added = class_costs.exact(edges[i - 1], edges[i])
    spec before = cost
    cost = cost.plus(added)
    proof cost.adds_numerators(
      before,
      added,
      meaning.total_cost(@items(), spans_of(classes), measure),
      meaning.cost(@items(), class.low, class.high, measure),
      class_costs.unit(),
    )
    classes.push(class)
  }

  prove every rules: Rules {
    if paths.is_division(@tally, rules, edges) {
      meaning.is_division(@items(), spans_of(classes), rules.limits)
    }
  } by {
    paths.edges_have_spans(@tally, rules.limits, edges, spans_of(classes))
  }

  (classes, cost.fraction())
}

fn Values.class(self, class_costs: Costs, start: Int, end: Int) -> Class {
  require 0 <= start < end <= @tally.keys.size
  proved require identical(class_costs.tally, @tally)
  claim @is_class(result, class_costs.chosen_measure())

  proof @has_members_by_rank(start, end)
  Class {
    low: @tally.keys[start],
    high: @tally.keys[end - 1],
    members: @positions[@tally.items(0, start)..@tally.items(0, end)],
    weight: @tally.weight(start, end),
    representative: class_costs.representative(start, end),
    cost: class_costs.exact(start, end).fraction(),
  }
}

// Returns the breaks to report, or none if each is just the lowest key of the class above it.
fn moved_breaks_between(classes: [Class], marks: Marks) -> List<Int>? {
  proved require not classes.is_empty()
  proved require every i in 1..classes.size {
    classes[i - 1].high < classes[i].low
      and meaning.can_break(marks.source, classes[i - 1].high, classes[i].low)
  }

  spec reported = if result is some(moved) { moved } else { classes[1..].map(class => class.low) }
  claim meaning.are_reported(marks.source, spans_of(classes), reported)
  claim never panics

  breaks = List.filled_by(classes.size - 1, i => {
    marks.break_between(classes[i].high, classes[i + 1].low) else panic("the edge is open")
  })

  if breaks == classes[1..].map(class => class.low) { none } else { breaks }
}
