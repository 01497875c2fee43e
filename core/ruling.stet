// Which classes the search may use.

import ./cuts { Cuts }
import ./sizes { Limits }
import ./tally { Tally }

pub data Rules { limits: Limits, cuts: Cuts }

// Says that the class meets the size limits, ends at an open edge and crosses no pin.
pub spec fn is_allowed(tally: Tally, rules: Rules, start: Int, end: Int) -> Bool {
  sizes.is_allowed(tally, rules.limits, start, end)
    and end <= rules.cuts.key_count()
    and rules.cuts.is_open(end)
    and not rules.cuts.crosses_pin(start, end)
}

// If the rules allow two classes, one within the other, they allow the two that mix their ends.
pub proof fn allows_between(tally: Tally, rules: Rules, a: Int, b: Int, c: Int, d: Int) {
  require a <= b, c <= d, is_allowed(tally, rules, a, d), is_allowed(tally, rules, b, c)
  claim is_allowed(tally, rules, a, c) and is_allowed(tally, rules, b, d)
}

// Says that neither this class nor any that contains it is allowed.
pub fn is_too_wide(tally: Tally, rules: Rules, start: Int, end: Int) -> Bool {
  require 0 <= start < end <= tally.keys.size and end <= rules.cuts.key_count()

  sizes.is_too_large(tally, rules.limits, start, end) or rules.cuts.crosses_pin(start, end)
}
