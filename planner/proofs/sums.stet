// Lemmas that keep sums of estimates from overflowing. Nothing here is compiled.

import ../block { estimate }
import ../step { Step, has_valid_estimates, total_time }

// Whether these are the indexes of different steps.
pub spec fn is_selection(run: [Int], steps: [Step]) -> Bool {
  (every index in run { 0 <= index < steps.size }) and every j in 0..run.size {
    every i in 0..j { run[i] != run[j] }
  }
}

// Some of the steps take no longer than all of them.
pub proof fn fits_in_a_duration(steps: [Step], run: [Int], times: [Int]) {
  require has_valid_estimates(steps) and is_selection(run, steps)
  require times.size == run.size and every at, index in run { times[at] == estimate(steps, index) }
  claim (every time in times { time >= 0 }) and times.sum() <= 1 << 60

  takes_at_most_the_total(steps, run, steps.size)
}

proof fn takes_at_most_the_total(steps: [Step], run: [Int], count: Int) {
  require has_valid_estimates(steps) and is_selection(run, steps) and 0 <= count <= steps.size
  claim run.sum(index => if index < count { estimate(steps, index) } else { 0 })
    <= total_time(steps[..count])

  if count > 0 { takes_at_most_the_total(steps, run, count - 1) }
}

pub spec fn time_from(times: [Int], first: Int) -> Int {
  claim if every time in times { time >= 0 } { result >= 0 }

  if 0 <= first <= times.size { times[first..].sum() } else { 0 }
}

pub proof fn later_is_shorter(times: [Int], first: Int) {
  require every time in times { time >= 0 }
  require 0 <= first < times.size
  claim every later in first + 1..=times.size {
    times[first] + time_from(times, later) <= time_from(times, first)
  }

  claim times[first] <= time_from(times, first) <= times.sum()
}

pub spec fn time_until(times: [Int], end: Int) -> Int {
  claim if every time in times { time >= 0 } { result >= 0 }

  if 0 <= end <= times.size { times[..end].sum() } else { 0 }
}
