// Finds where the rules let the search's next class end, and which starts they allow for each end.
// Nothing here depends on what a class costs.

import ./meaning { is_rising }
import ./paths
import ./ruling { Rules, is_allowed, is_too_wide }
import ./sizes { is_too_small }
import ./tally { Tally }

// The rows `first..=last` of a layer, which a new class may follow.
pub data Window { first: Int, last: Int } where first <= last

// Returns the places in `first_end..=last_end` where one more class can end, each with its window.
pub fn reachable_ends(
  tally: Tally,
  rules: Rules,
  starts: [Int],
  first_end: Int,
  last_end: Int,
) -> (List<Int>, List<Window>) {
  proved require last_end <= tally.keys.size == rules.cuts.key_count()
  proved require is_rising(starts) and every start in starts { 0 <= start <= tally.keys.size }
  claim is_rising(result.0) and every end in result.0 { first_end <= end <= last_end }
  claim are_windows(tally, rules, starts, result.0, result.1)
  claim windows_slide(tally, starts, result.0, result.1)
  claim paths.has_every_next_end(tally, rules, starts, result.0, first_end, last_end)

  var ends = List<Int>(), windows = List<Window>(), first = 0, next = 0
  earliest = starts.first() else return (ends, windows)
  for end in max(first_end, earliest + 1)..=last_end {
    invariant is_rising(ends) and every earlier in ends { first_end <= earlier < end }
    invariant every j, window in windows {
      window.first <= first and window.last < next and every i in 0..j {
        windows[i].first <= window.first and windows[i].last <= window.last
      }
    }

    invariant first == 0
      or (starts[first - 1] < end and is_too_wide(tally, rules, starts[first - 1], end))

    if not rules.cuts.is_open(end) { continue }

    while next < starts.size and not is_too_small(tally, rules.limits, starts[next], end) {
      invariant next == 0 or not is_too_small(tally, rules.limits, starts[next - 1], end)

      next += 1
    }

    while first < next and is_too_wide(tally, rules, starts[first], end) {
      invariant first == 0
        or (starts[first - 1] < end and is_too_wide(tally, rules, starts[first - 1], end))

      first += 1
    }

    // Every class that ends here is too wide, and so is every one that ends later.
    if first == starts.size { break }

    prove every i, start in starts { is_allowed(tally, rules, start, end) == (first <= i < next) }
    if first < next {
      ends.push(end)
      windows.push(Window { first, last: next - 1 })
    }
  }

  (ends, windows)
}

// Says that the window has just the starts from which the rules allow a class to `end`.
pub spec fn is_window(tally: Tally, rules: Rules, starts: [Int], end: Int, window: Window) -> Bool {
  0 <= window.first and window.last < starts.size and every i, start in starts {
    is_allowed(tally, rules, start, end) == (window.first <= i <= window.last)
  }
}

pub spec fn are_windows(
  tally: Tally,
  rules: Rules,
  starts: [Int],
  ends: [Int],
  windows: [Window],
) -> Bool {
  ends.size == windows.size
    and every row, window in windows { is_window(tally, rules, starts, ends[row], window) }
}

// Says that each window has starts for its end, and that a later end's window is never earlier.
pub spec fn windows_slide(tally: Tally, starts: [Int], ends: [Int], windows: [Window]) -> Bool {
  opaque

  ends.size == windows.size
    and is_rising(starts)
    and is_rising(ends)
    and (every start in starts { start >= 0 })
    and every j, window in windows {
      0 <= window.first
        and window.last < starts.size
        and starts[window.last] < ends[j] <= tally.keys.size
        and every i in 0..j {
          windows[i].first <= window.first and windows[i].last <= window.last
        }
    }
}
