// This file is only here for its proofs. They follow from the claims on `plan`, and are worded from
// the side of whoever runs the plan.

import ./planner/block { Block, runs_before, time_taken }
import ./planner/proofs/times { finishes_first, takes_at_least_the_ideal }
import ./planner/step { Step, conflict }
import ./planner/timing { finish_of, is_valid_plan, start_of }
import ./regroup { Plan }

// Whatever the steps really take, none starts while an earlier one that it mustn't overlap is still
// to finish.
//
// Plans with the estimates in `steps`, and is then timed with the durations in `real`.
pub fn plan_then_time(steps: [Step], barriers: [Int], real: [Step]) -> Block {
  proved require every step in real { step.duration >= 0s }
  claim succeeds == regroup.is_valid_input(steps, barriers)
  claim if succeeds {
    every b in 0..steps.size {
      every a in 0..b {
        if conflict(steps[a], steps[b]) or any at in barriers { a < at <= b } {
          finish_of(result, real, a) <= start_of(result, real, b)
        }
      }
    }
  }

  root = regroup.plan(steps, barriers).root
  prove every b in 0..steps.size {
    every a in 0..b {
      if runs_before(root, a, b) { finish_of(root, real, a) <= start_of(root, real, b) }
    }
  } by {
    finishes_first(root, real, a, b)
  }

  root
}

// The delay is never negative, and no rival's valid blocks beat the plan by more than that.
pub fn plan_against(steps: [Step], barriers: [Int], rival: Block) -> Plan {
  claim succeeds == regroup.is_valid_input(steps, barriers)
  claim if succeeds { result.delay() >= 0s }
  claim if succeeds and is_valid_plan(rival, steps, barriers) {
    result.duration.micros() - time_taken(rival, steps) <= result.delay().micros()
  }

  plan = regroup.plan(steps, barriers)
  prove if is_valid_plan(rival, steps, barriers) {
    plan.critical_path.micros() <= time_taken(rival, steps)
  } by {
    takes_at_least_the_ideal(rival, steps, barriers)
  }

  plan
}
