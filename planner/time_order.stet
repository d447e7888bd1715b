// Puts a run in an order in which its steps would ideally happen.
//
// A cut can only separate earlier steps from later ones. In "fetch a, use a, fetch b, use a and b",
// no cut leaves both fetches before both uses, but in these orders one does.

import ./bounds { max_weight }
import ./dependencies { Dependencies }
import ./weights { are_weights }

// What to sort the steps by, if each only waited for those that it needs. On random tangles the
// middle gives the shortest plans, but each of the three has tangles that only it cuts well.
pub type TimeOrder =
  | middle           // The middle of the time in which a step could run without delaying the end.
  | earliest_finish  // This puts first a short step that several chains need.
  | latest_start     // This puts last a short step that needs several chains.

pub fn in_time_order(
  dependencies: Dependencies,
  run: [Int],
  durations: [i128],
  order: TimeOrder,
) -> List<Int> {
  proved require dependencies.is_run(run)
  proved require durations.size == run.size and are_weights(durations)
  claim is_permutation(result, run) and dependencies.is_run(result)

  links = dependencies.links_within(run)

  // The longest chain of steps before each one, and the longest after it.
  var before = List.filled(run.size, i128(0)), after = List.filled(run.size, i128(0))
  for at, link in links {
    invariant before.size == run.size
      and every done in links[..at] { before[done.from] + durations[done.from] <= before[done.to] }
    invariant every position, time in before { 0 <= time <= position * max_weight }

    before[link.to] = max(before[link.to], before[link.from] + durations[link.from])
  }

  for at, link in reverse links {
    invariant after.size == run.size
      and every done in links[at..] { after[done.from] >= after[done.to] + durations[done.to] }
    invariant every position, time in after { 0 <= time <= (run.size - position) * max_weight }

    after[link.from] = max(after[link.from], after[link.to] + durations[link.to])
  }

  times = List.filled_by(run.size, at => match order {
    :middle => before[at] - after[at]
    :earliest_finish => before[at] + durations[at]
    :latest_start => -after[at] - durations[at]
  })

  // Ties keep their order, so that steps which take no time also stay after what they need.
  var positions = List.filled_by(run.size, at => at)
  positions.sort_by(at => (times[at], at))

  prove every j in 0..run.size {
    every i in 0..j {
      positions[i] < positions[j] or times[positions[i]] < times[positions[j]]
    }
  }

  picked(run, positions)
}

// Returns the run's steps at these positions.
fn picked(run: [Int], positions: [Int]) -> List<Int> {
  proved require is_permutation(positions, range_list(0, run.size))
  claim is_permutation(result, run)
  claim result.size == positions.size
    and every i, at in positions { 0 <= at < run.size and result[i] == run[at] }

  prove range_list(0, run.size).map(at => run.get(at) else 0) == run
  positions.map(at => run[at])
}
