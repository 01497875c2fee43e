// Answers a request from `divide` or `compare`.

part of breaks

// Returns at least one division: the cheapest for each possible count in `fewest..=most`.
fn Values.cheapest_divisions(
  self,
  measure: Measure,
  limits: Limits,
  placement: Placement,
  fewest: Int,
  most: Int,
) -> List<Division> fails Problem {
  require fewest == 1 or fewest == most
  claim if succeeds {
    every division in result {
      fewest <= division.classes.size <= most
        and @is_made_by(division, measure, limits, placement)
        and @is_cheapest(division, measure, limits, placement)
    }
  }

  claim if succeeds {
    not result.is_empty()
      and every i in 1..result.size { result[i].classes.size == result[i - 1].classes.size + 1 }
  }

  claim every count in fewest..=most {
    if meaning.has_valid_step(placement)
        and meaning.can_divide(@items(), count, limits, placement) {
      succeeds and any division in result { division.classes.size == count }
    }
  }

  claim if fails problem { @is_reason(problem, placement, fewest, most) }

  (marks, rules) = @check_request(limits, placement, fewest, most)
  class_costs = Costs(@tally, measure)
  last_count = min(most, @tally.keys.size)
  found = search.cheapest_edges(class_costs, rules, fewest, last_count)
  proof {
    paths.classes_need_keys(@tally, limits, placement)
    paths.possible_counts_are_found(@tally, rules, placement, found, fewest, last_count)
  }

  if found.is_empty() { fail :limits_unmet }

  lookup = lookup_for(measure, placement)
  found.map(edges => @division(class_costs, rules, marks, edges, lookup))
}

// Fails with the first refusal that applies, apart from `:limits_unmet`, which only the search can
// find. Otherwise it returns the request's placement and limits, ready for use.
fn Values.check_request(
  self,
  limits: Limits,
  placement: Placement,
  fewest: Int,
  most: Int,
) -> (Marks, Rules) fails Problem {
  require fewest == 1 or fewest == most
  claim if succeeds {
    (marks, rules) = result
    marks.source == placement
      and rules.limits == limits
      and rules.cuts.is_for(@tally.keys, placement)
  }

  // Only the limits can still rule the request out.
  claim if succeeds {
    1 <= fewest <= most and @is_reason(:limits_unmet, placement, fewest, most)
  }

  claim every count in fewest..=most {
    if meaning.has_valid_step(placement)
        and meaning.can_divide(@items(), count, limits, placement) {
      succeeds
    }
  }

  claim if fails problem { @is_reason(problem, placement, fewest, most) }

  proof {
    paths.classes_need_keys(@tally, limits, placement)
    meaning.divisions_empty_no_class(@items(), limits, placement)
  }

  key_count = @tally.keys.size
  marks = Marks.of(placement) else fail :bad_step
  if most < 1 { fail :no_classes }
  if fewest > key_count { fail :too_few_keys(key_count) }
  if marks.emptying_pin(@tally) is some(pin) { fail :empty_class(pin) }

  cuts = Cuts(@tally.keys, marks)
  proof {
    paths.cuts_give_counts(@tally, cuts, marks)
    paths.cuts_limit_counts(@tally, Rules { limits: Limits {}, cuts }, placement)
    paths.cuts_limit_counts(@tally, Rules { limits, cuts }, placement)
  }

  // A class has to end at each pinned edge, and may end at each open one.
  (pinned, open) = (cuts.pinned_after[0], cuts.open_after[0])
  if most < pinned or open < fewest { fail :count_ruled_out(pinned, open) }

  prove meaning.can_divide(@items(), max(fewest, pinned), Limits {}, placement)
  (marks, Rules { limits, cuts })
}
