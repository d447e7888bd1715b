// Puts a run in the order in which its steps would ideally happen.
//
// A cut can only separate earlier steps from later ones. In "fetch a, use a, fetch b, use a and b",
// no cut leaves both fetches before both uses, but in this order one does.

import ./dependencies { Link }
import ./step { Step }

// Sorts the steps by the middle of the time in which each could run without delaying the end. On
// random tangles, that gave shorter plans than sorting by the earliest start or finish.
pub fn in_time_order(steps: [Step], run: [Int], links: [Link]) -> List<Int> {
  claim is_permutation(result, run)

  durations = run.map(index => steps[index].duration.micros())

  // The longest chain of steps before each one, and the longest after it.
  var before = List.filled(run.size, 0), after = List.filled(run.size, 0)
  for link in links {
    before[link.to] = max(before[link.to], before[link.from] + durations[link.from])
  }

  for link in reverse links {
    after[link.from] = max(after[link.from], after[link.to] + durations[link.to])
  }

  // The sort is stable, so steps that take no time also stay after what they need.
  var positions = List.filled_by(run.size, at => at)
  positions.sort_by_int(at => before[at] - after[at])
  positions.map(at => run[at])
}
