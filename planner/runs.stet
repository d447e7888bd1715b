// A run is a list of steps' indexes, in which each step comes after those that it needs. So
// wherever a run is cut, it's safe to finish the first piece and then do the second.

import ./block { estimate }
import ./step { Step, has_valid_estimates, total_time }

// Whether these are the indexes of different steps.
pub spec fn is_selection(run: [Int], steps: [Step]) -> Bool {
  (every index in run { 0 <= index < steps.size }) and every j in 0..run.size {
    every i in 0..j { run[i] != run[j] }
  }
}

// Some of the steps take no longer than all of them.
pub proof fn fits_in_a_duration(steps: [Step], run: [Int], times: [Int]) {
  require has_valid_estimates(steps) and is_selection(run, steps)
  require times.size == run.size and every at, index in run { times[at] == estimate(steps, index) }
  claim (every time in times { time >= 0 }) and times.sum() <= 1 << 60

  takes_at_most_the_total(steps, run, steps.size)
  prove times == run.map(index => estimate(steps, index))
  prove run.sum(index => estimate(steps, index))
    == run.sum(index => if index < steps.size { estimate(steps, index) } else { 0 })
}

proof fn takes_at_most_the_total(steps: [Step], run: [Int], count: Int) {
  require has_valid_estimates(steps) and is_selection(run, steps) and 0 <= count <= steps.size
  claim run.sum(index => if index < count { estimate(steps, index) } else { 0 })
    <= total_time(steps[..count])

  if count > 0 {
    takes_at_most_the_total(steps, run, count - 1)
    adds_one_step(steps, run, count - 1)
  }
}

proof fn adds_one_step(steps: [Step], run: [Int], added: Int) {
  require is_selection(run, steps)
  claim run.sum(index => if index < added + 1 { estimate(steps, index) } else { 0 })
    == run.sum(index => if index < added { estimate(steps, index) } else { 0 })
      + if run.has(added) { estimate(steps, added) } else { 0 }

  if run.size > 0 { adds_one_step(steps, run[..run.size - 1], added) }
}

// The steps of several runs, one run after another.
pub spec fn joined(runs: [List<Int>]) -> [Int] { runs.flat_map(run => run) }

pub spec fn largest_size(runs: [List<Int>]) -> Int {
  claim result >= 0 and every run in runs { run.size <= result }
  claim result == 0 or any run in runs { run.size == result }

  last = runs.last() else return 0
  max(largest_size(runs[..runs.size - 1]), last.size)
}

// Whether each of these cuts has a step before it, after it, and between it and the next.
pub spec fn are_inner_cuts(cuts: [Int], size: Int) -> Bool {
  (every cut in cuts { 0 < cut < size }) and every j in 0..cuts.size {
    every i in 0..j { cuts[i] < cuts[j] }
  }
}

pub proof fn count_in_joined(runs: [List<Int>], step: Int) {
  claim joined(runs).count_of(step) == runs.sum(run => run.count_of(step))

  if runs.size > 0 { count_in_joined(runs[..runs.size - 1], step) }
}

pub proof fn parts_are_smaller(runs: [List<Int>]) {
  require every run in runs { run.size > 0 }
  claim every run in runs { run.size + runs.size - 1 <= joined(runs).size }
  claim runs.size <= joined(runs).size

  if runs.size > 0 { parts_are_smaller(runs[..runs.size - 1]) }
}

// Cuts a run just before each of the positions, which have to be sorted.
pub fn cut_at(run: [Int], cuts: [Int]) -> List<List<Int>> {
  claim joined(result) == run
  claim result.size == cuts.size + 1
  claim every at, piece in result {
    start = if at == 0 { 0 } else { cuts[at - 1] }
    end = if at == cuts.size { run.size } else { cuts[at] }
    0 <= start <= end <= run.size and piece == run[start..end]
  }

  claim every at, cut in cuts { joined(result[..at + 1]).size == cut }

  var pieces = List<List<Int>>(), start = 0
  for cut in cuts {
    pieces.push(copy run[start..cut])
    start = cut
  }

  pieces.push(copy run[start..])
  pieces
}
