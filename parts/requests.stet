// Answers a request from `divide` or `compare`.

part of breaks

// Returns at least one division: the cheapest for each possible count in `fewest..=most`.
fn Values.cheapest_divisions(
  self,
  measure: Measure,
  limits: Limits,
  placement: Placement,
  fewest: Int,
  most: Int,
) -> List<Division> fails Problem {
  require fewest == 1 or fewest == most
  claim if succeeds {
    every division in result {
      fewest <= division.classes.size <= most
        and @is_valid(division, measure, limits)
        and is_placed(division, placement)
        and division.lookup == lookup_for(measure, placement)
        and @is_cheapest(division, measure, limits, placement)
    }
  }

  claim if succeeds {
    not result.is_empty()
      and every i in 1..result.size { result[i].classes.size == result[i - 1].classes.size + 1 }
  }

  claim every count in fewest..=most {
    if meaning.has_valid_step(placement)
        and meaning.can_divide(@items(), count, limits, placement) {
      succeeds and any division in result { division.classes.size == count }
    }
  }

  claim if fails problem { @is_reason(problem, placement, fewest, most) }

  proof {
    paths.classes_need_keys(@tally, limits, placement)
    meaning.divisions_empty_no_class(@items(), limits, placement)
  }

  key_count = @tally.keys.size
  marks = Marks.of(placement) else fail :bad_step
  if most < 1 { fail :no_classes }
  if fewest > key_count { fail :too_few_keys(key_count) }
  if marks.emptying_pin(@tally) is some(pin) { fail :empty_class(pin) }

  cuts = Cuts(@tally.keys, marks)
  proof {
    paths.cuts_give_counts(@tally, cuts, marks)
    paths.cuts_limit_counts(@tally, Rules { limits: Limits {}, cuts }, placement)
    paths.cuts_limit_counts(@tally, Rules { limits, cuts }, placement)
  }

  if most < cuts.pinned_after[0] or cuts.open_after[0] < fewest {
    fail :count_ruled_out(cuts.pinned_after[0], cuts.open_after[0])
  }

  prove meaning.can_divide(@items(), max(fewest, cuts.pinned_after[0]), Limits {}, placement)
  rules = Rules { limits, cuts }
  class_costs = Costs(@tally, measure)
  found = search.cheapest_edges(class_costs, rules, fewest, min(most, key_count))
  proof paths.possible_counts_are_found(
    @tally,
    rules,
    placement,
    found,
    fewest,
    min(most, key_count),
  )
  if found.is_empty() { fail :limits_unmet }

  lookup = lookup_for(measure, placement)
  found.map(edges => @division(class_costs, rules, marks, edges, lookup))
}
