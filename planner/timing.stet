// What the claims mean by the times at which steps are ready, start and finish. All are in
// microseconds. Nothing here is compiled.

import ./block { estimate, longest }
import ./step { Step, must_precede }

// When all that has to precede a step has finished, given when each of the earlier steps finishes.
pub spec fn ready_time(steps: [Step], barriers: [Int], finishes: [Int], index: Int) -> Int {
  claim result >= 0
  claim every a in 0..finishes.size {
    if must_precede(steps, barriers, a, index) { finishes[a] <= result }
  }

  claim result == 0 or any a in 0..finishes.size {
    must_precede(steps, barriers, a, index) and finishes[a] == result
  }

  last = finishes.last() else return 0
  others = ready_time(steps, barriers, finishes[..finishes.size - 1], index)
  if must_precede(steps, barriers, finishes.size - 1, index) { max(others, last) } else { others }
}

// When each of the first `count` steps would finish, if each started as soon as it was ready.
pub spec fn ideal_finishes(steps: [Step], barriers: [Int], count: Int) -> [Int] {
  claim result.size == max(count, 0)

  if count <= 0 { return [] }
  earlier = ideal_finishes(steps, barriers, count - 1)
  earlier + [ready_time(steps, barriers, earlier, count - 1) + estimate(steps, count - 1)]
}

// When the last of them all would finish.
pub spec fn ideal_time(steps: [Step], barriers: [Int]) -> Int {
  longest(ideal_finishes(steps, barriers, steps.size))
}
