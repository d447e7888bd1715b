// This file is only here for its proofs.
//
// The claims on `plan` are about the shape of its blocks. This one is about the harm: whatever the
// steps really take, none starts while an earlier one that it mustn't overlap is still to finish.

import ./planner/block {
  Block, estimate, longest, runs_before, steps_in, takes_at_most_its_work, time_taken,
}
import ./planner/proofs/ordering { in_one_part, orders_its_own }
import ./planner/step { Step, conflict }
import ./regroup

// Plans with the estimates in `steps`, and is then timed with the durations in `real`.
pub fn plan_then_time(steps: [Step], barriers: [Int], real: [Step]) -> Block {
  proved require every step in real { step.duration >= 0s }
  claim succeeds == regroup.is_valid_input(steps, barriers)
  claim if succeeds {
    every b in 0..steps.size {
      every a in 0..b {
        if conflict(steps[a], steps[b]) or any at in barriers { a < at <= b } {
          finish_of(result, real, a) <= start_of(result, real, b)
        }
      }
    }
  }

  root = regroup.plan(steps, barriers).root
  prove every b in 0..steps.size {
    every a in 0..b {
      if runs_before(root, a, b) { finish_of(root, real, a) <= start_of(root, real, b) }
    }
  } by {
    finishes_first(root, real, a, b)
  }

  root
}

// When a runner starts one of a block's steps, in microseconds after it starts the block.
pub spec fn start_of(block: Block, real: [Step], index: Int) -> Int {
  match block {
    :step(_) => 0
    :in_order(parts) | :together(parts) => {
      at = parts.find_where(part => steps_in(part).has(index)) else return 0
      part_start = if block is :in_order(_) { time_of_all(parts[..at], real) } else { 0 }
      part_start + start_of(parts[at], real, index)
    }
  }
}

pub spec fn finish_of(block: Block, real: [Step], index: Int) -> Int {
  start_of(block, real, index) + estimate(real, index)
}

pub spec fn time_of_all(parts: [Block], real: [Step]) -> Int {
  parts.sum(part => time_taken(part, real))
}

proof fn finishes_first(block: Block, real: [Step], a: Int, b: Int) {
  require every step in real { step.duration >= 0s }
  require steps_in(block).count_of(a) <= 1 and steps_in(block).count_of(b) <= 1
  claim if runs_before(block, a, b) { finish_of(block, real, a) <= start_of(block, real, b) }

  if block is :in_order(parts) | :together(parts) {
    in_one_part(parts, a)
    in_one_part(parts, b)
    if parts.first_where(part => runs_before(part, a, b)) is some(both) {
      orders_its_own(both, a, b)
      finishes_first(both, real, a, b)
    } else if parts.find_where(part => steps_in(part).has(a)) is some(i)
        and parts.find_where(part => steps_in(part).has(b)) is some(j)
        and i < j {
      // Step a finishes within part i, which finishes before part j and so before step b starts.
      stays_within(parts[i], real, a)
      stays_within(parts[j], real, b)
      starts_after(parts, real, i, j)
    }
  }
}

proof fn stays_within(block: Block, real: [Step], index: Int) {
  require every step in real { step.duration >= 0s }
  require steps_in(block).has(index)
  claim 0 <= start_of(block, real, index)
    and finish_of(block, real, index) <= time_taken(block, real)

  if block is :in_order(parts) | :together(parts)
      and parts.find_where(part => steps_in(part).has(index)) is some(at) {
    stays_within(parts[at], real, index)
    starts_after(parts, real, at, parts.size)
    none_is_longer(parts.map(part => time_taken(part, real)), at)
  }
}

// In order, part j starts no sooner than part i finishes.
proof fn starts_after(parts: [Block], real: [Step], i: Int, j: Int) {
  require every step in real { step.duration >= 0s }
  require 0 <= i < j <= parts.size
  claim 0 <= time_of_all(parts[..i], real)
  claim time_of_all(parts[..i], real) + time_taken(parts[i], real) <= time_of_all(parts[..j], real)

  prove every part in parts { time_taken(part, real) >= 0 } by {
    takes_at_most_its_work(part, real)
  }
}

proof fn none_is_longer(times: [Int], at: Int) {
  require 0 <= at < times.size
  claim times[at] <= longest(times)
}
