// This file is only here for its proofs. They follow from the claims on `plan`, and are worded from
// the side of whoever runs the plan.

import ./planner/block { Block, runs_before, time_taken }
import ./planner/overlap { is_exact, is_self_contained }
import ./planner/proofs/ordering { orders_its_own }
import ./planner/proofs/tangles { is_exact_too, sides_stay_apart }
import ./planner/proofs/times { finishes_first, no_wait_means_no_delay, takes_at_least_the_ideal }
import ./planner/step { Step, Subset, barrier_between, conflict }
import ./planner/timing { finish_of, is_valid_plan, start_of }
import ./regroup { Plan }

// Whatever the steps really take, none starts while an earlier one that it mustn't overlap is still
// to finish.
//
// Plans with the estimates in `steps`, and is then timed with the durations in `real`.
pub fn plan_then_time(steps: [Step], barriers: [Int], real: [Step]) -> Block {
  proved require every step in real { step.duration >= 0s }
  claim succeeds == regroup.is_valid_input(steps, barriers)
  claim if succeeds {
    every b in 0..steps.size {
      every a in 0..b {
        if conflict(steps[a], steps[b]) or any at in barriers { a < at <= b } {
          finish_of(result, real, a) <= start_of(result, real, b)
        }
      }
    }
  }

  root = regroup.plan(steps, barriers).root
  prove every b in 0..steps.size {
    every a in 0..b {
      if runs_before(root, a, b) { finish_of(root, real, a) <= start_of(root, real, b) }
    }
  } by {
    finishes_first(root, real, a, b)
  }

  root
}

// The delay is never negative, and no rival's valid blocks beat the plan by more than that.
pub fn plan_against(steps: [Step], barriers: [Int], rival: Block) -> Plan {
  claim succeeds == regroup.is_valid_input(steps, barriers)
  claim if succeeds {
    result.delay() >= 0s and result.critical_path + result.delay() == result.duration
  }

  claim if succeeds and is_valid_plan(rival, steps, barriers) {
    result.duration.micros() - time_taken(rival, steps) <= result.delay().micros()
  }

  plan = regroup.plan(steps, barriers)
  prove if is_valid_plan(rival, steps, barriers) {
    plan.critical_path.micros() <= time_taken(rival, steps)
  } by {
    takes_at_least_the_ideal(rival, steps, barriers)
  }

  plan
}

// If some steps have no conflict with the rest, then only a barrier makes one wait for the other.
pub fn plan_apart(steps: [Step], barriers: [Int]) -> Block {
  claim succeeds == regroup.is_valid_input(steps, barriers)
  claim if succeeds {
    every side: Subset {
      every a in 0..steps.size {
        every b in 0..steps.size {
          if is_self_contained(steps, side)
              and side.has(a) != side.has(b)
              and runs_before(result, a, b) {
            barrier_between(barriers, min(a, b), max(a, b))
          }
        }
      }
    }
  }

  root = regroup.plan(steps, barriers).root
  proof sides_stay_apart(root, steps, barriers)
  root
}

// If any blocks can say just what depends on what, then the plan's do, and nothing waits.
pub fn plan_exactly(steps: [Step], barriers: [Int], exact: Block) -> Plan {
  claim succeeds == regroup.is_valid_input(steps, barriers)
  claim if succeeds and is_exact(exact, steps, barriers) {
    is_exact(result.root, steps, barriers) and result.waits.is_empty() and result.delay() == 0s
  }

  plan = regroup.plan(steps, barriers)
  prove if is_exact(exact, steps, barriers) {
    is_exact(plan.root, steps, barriers) and plan.waits.is_empty() and plan.delay() == 0s
  } by {
    is_exact_too(plan.root, exact, steps, barriers)

    // A wait would be behind a step that runs first, but that it doesn't depend on.
    prove every wait in plan.waits { false } by {
      orders_its_own(plan.root, wait.behind, wait.step)
    }

    no_wait_means_no_delay(plan.root, steps, barriers)
  }

  plan
}
