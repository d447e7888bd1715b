// What the claims mean by the times at which steps are ready, start and finish. All are in
// microseconds. Nothing here is compiled.

import ./block { Block, estimate, longest, runs_before, steps_in, time_taken }
import ./slots { slots_of }
import ./step { Step, must_precede }

// When a runner starts one of a block's steps, in microseconds after it starts the block.
pub spec fn start_of(block: Block, real: [Step], index: Int) -> Int {
  match block {
    :step(_) => 0
    :in_order(parts) | :together(parts) => {
      at = parts.find_where(part => steps_in(part).has(index)) else return 0
      part_start = if block is :in_order(_) { time_of_all(parts[..at], real) } else { 0 }
      part_start + start_of(parts[at], real, index)
    }
  }
}

pub spec fn finish_of(block: Block, real: [Step], index: Int) -> Int {
  start_of(block, real, index) + estimate(real, index)
}

// The slots that the running steps hold at an instant.
pub spec fn held_at(root: Block, real: [Step], time: Int) -> Int {
  range_list(0, real.size).sum(index => held_by(root, real, index, time))
}

pub spec fn held_by(block: Block, real: [Step], index: Int, time: Int) -> Int {
  is_running = start_of(block, real, index) <= time < finish_of(block, real, index)
  if is_running { slots_of(real, index) } else { 0 }
}

pub spec fn time_of_all(parts: [Block], real: [Step]) -> Int {
  parts.sum(part => time_taken(part, real))
}

// When all that has to precede a step has finished, given when each of the earlier steps finishes.
pub spec fn ready_time(steps: [Step], barriers: [Int], finishes: [Int], index: Int) -> Int {
  claim result >= 0
  claim every a in 0..finishes.size {
    if must_precede(steps, barriers, a, index) { finishes[a] <= result }
  }

  claim result == 0 or any a in 0..finishes.size {
    must_precede(steps, barriers, a, index) and finishes[a] == result
  }

  last = finishes.last() else return 0
  others = ready_time(steps, barriers, finishes[..finishes.size - 1], index)
  if must_precede(steps, barriers, finishes.size - 1, index) { max(others, last) } else { others }
}

// When each of the first `count` steps finishes in these blocks.
pub spec fn finishes_in(root: Block, steps: [Step], count: Int) -> [Int] {
  range_list(0, count).map(index => finish_of(root, steps, index))
}

// When a step is ready in these blocks, though they may not let it start until later.
pub spec fn ready_in(root: Block, steps: [Step], barriers: [Int], index: Int) -> Int {
  ready_time(steps, barriers, finishes_in(root, steps, index), index)
}

// When each of the first `count` steps would finish, if each started as soon as it was ready.
pub spec fn ideal_finishes(steps: [Step], barriers: [Int], count: Int) -> [Int] {
  claim result.size == max(count, 0)

  if count <= 0 { return [] }
  earlier = ideal_finishes(steps, barriers, count - 1)
  earlier + [ready_time(steps, barriers, earlier, count - 1) + estimate(steps, count - 1)]
}

// When the last of them all would finish.
pub spec fn ideal_time(steps: [Step], barriers: [Int]) -> Int {
  longest(ideal_finishes(steps, barriers, steps.size))
}

// Whether blocks run each step once, and after all that has to precede it.
pub spec fn is_valid_plan(root: Block, steps: [Step], barriers: [Int]) -> Bool {
  is_permutation(steps_in(root), range_list(0, steps.size)) and every b in 0..steps.size {
    every a in 0..b {
      if must_precede(steps, barriers, a, b) { runs_before(root, a, b) }
    }
  }
}
