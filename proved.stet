// This file is only here for its proofs. They follow from the claims on `plan`, and are worded from
// the side of whoever runs the plan.

import ./planner/block { Block, runs_before, time_taken }
import ./planner/dependencies { Dependencies }
import ./planner/overlap { is_exact, is_self_contained, overlaps_outside_tangles }
import ./planner/proofs/holding { peak_ignores_durations, stays_within_its_peak }
import ./planner/proofs/ordering { orders_its_own }
import ./planner/proofs/tangles { is_exact_too, sides_stay_apart }
import ./planner/proofs/times { finishes_first, no_wait_means_no_delay, takes_at_least_the_ideal }
import ./planner/proofs/work { takes_at_least_the_busy_time }
import ./planner/slots { highest_peak, is_within, peak, slots_of }
import ./planner/step { Step, Subset, barrier_between, conflict }
import ./planner/stretches { usual_blocks }
import ./planner/timing { finish_of, held_at, is_valid_plan, start_of }
import ./regroup { Plan }

// Whether `plan` accepts these arguments.
pub spec fn is_valid_call(steps: [Step], barriers: [Int], limit: Int?) -> Bool {
  regroup.is_valid_input(steps, barriers) and regroup.is_valid_limit(limit, steps)
}

// Whatever the steps really take, none starts while an earlier one that it mustn't overlap is still
// to finish.
//
// Plans with the estimates in `steps`, and is then timed with the durations in `real`.
pub fn plan_then_time(
  steps: [Step],
  barriers: [Int],
  limit: Int?,
  earlier: Block?,
  real: [Step],
) -> Block {
  proved require every step in real { step.duration >= 0s }
  claim succeeds == is_valid_call(steps, barriers, limit)
  claim if succeeds {
    every b in 0..steps.size {
      every a in 0..b {
        if conflict(steps[a], steps[b]) or any at in barriers { a < at <= b } {
          finish_of(result, real, a) <= start_of(result, real, b)
        }
      }
    }
  }

  root = regroup.plan(steps, barriers, limit, earlier).root
  prove every b in 0..steps.size {
    every a in 0..b {
      if runs_before(root, a, b) { finish_of(root, real, a) <= start_of(root, real, b) }
    }
  } by {
    finishes_first(root, real, a, b)
  }

  root
}

// Whatever the steps really take, those that are running never hold more slots than the limit.
pub fn plan_then_count(
  steps: [Step],
  barriers: [Int],
  limit: Int,
  earlier: Block?,
  real: [Step],
) -> Plan {
  proved require real.size == steps.size
    and every index, step in real { step.duration >= 0s and step.slots == steps[index].slots }

  claim succeeds == is_valid_call(steps, barriers, limit)
  claim if succeeds {
    every time: Int { held_at(result.root, real, time) <= result.peak <= limit }
  }

  plan = regroup.plan(steps, barriers, limit, earlier)
  proof peak_ignores_durations(plan.root, steps, real)
  prove every time: Int { held_at(plan.root, real, time) <= peak(plan.root, real) } by {
    stays_within_its_peak(plan.root, real, time)
  }

  plan
}

// All that's known of a wait that isn't for slots is that there was room for its step during at
// least part of it. The slots may still have been taken for nearly all of it.
pub fn plan_then_explain(steps: [Step], barriers: [Int], limit: Int, earlier: Block?) -> Plan {
  claim succeeds == is_valid_call(steps, barriers, limit)
  claim if succeeds {
    every wait in result.waits {
      wait.is_for_slots or any time in wait.ready.micros()..wait.start.micros() {
        held_at(result.root, steps, time) + slots_of(steps, wait.step) <= limit
      }
    }
  }

  regroup.plan(steps, barriers, limit, earlier)
}

// The delay is never negative, and no rival's valid blocks within the limit beat the plan by more
// than that.
pub fn plan_against(
  steps: [Step],
  barriers: [Int],
  limit: Int?,
  earlier: Block?,
  rival: Block,
) -> Plan {
  claim succeeds == is_valid_call(steps, barriers, limit)
  claim if succeeds {
    result.delay() >= 0s and result.floor + result.delay() == result.duration
  }

  claim if succeeds and limit is none { result.floor == result.critical_path }

  spec is_fair = is_valid_plan(rival, steps, barriers) and is_within(peak(rival, steps), limit)
  claim if succeeds and is_fair {
    result.duration.micros() - time_taken(rival, steps) <= result.delay().micros()
  }

  plan = regroup.plan(steps, barriers, limit, earlier)
  prove if is_fair { plan.floor.micros() <= time_taken(rival, steps) } by {
    takes_at_least_the_busy_time(rival, steps, limit)
    takes_at_least_the_ideal(rival, steps, barriers)
  }

  plan
}

// Whatever blocks a caller passes, they cost at most 5%, and change nothing unless they're kept.
// Returns the plan without them, and then the plan with them.
pub fn plan_with_earlier(
  steps: [Step],
  barriers: [Int],
  limit: Int?,
  earlier: Block,
) -> (Plan, Plan) {
  claim succeeds == is_valid_call(steps, barriers, limit)
  claim if succeeds {
    20 * result.1.duration.micros() <= 21 * result.0.duration.micros()
  }

  claim if succeeds {
    result.1.critical_path == result.0.critical_path and result.1.floor == result.0.floor
  }

  claim if succeeds {
    not result.0.is_kept and result.1.root == if result.1.is_kept { earlier } else { result.0.root }
  }

  (regroup.plan(steps, barriers, limit), regroup.plan(steps, barriers, limit, earlier))
}

// A script stays still for as long as its steps do, whether its blocks were fresh or kept.
pub fn plan_twice(steps: [Step], barriers: [Int], limit: Int?, earlier: Block?) -> (Plan, Plan) {
  claim succeeds == is_valid_call(steps, barriers, limit)
  claim if succeeds { result.1.is_kept and result.1.root == result.0.root }

  first = regroup.plan(steps, barriers, limit, earlier)
  second = regroup.plan(steps, barriers, limit, first.root)
  (first, second)
}

// With no limit, no stretch is crowded. So two steps are only ordered if one depends on the other
// or both are in a tangle, and the peak is that of the usual blocks.
pub fn plan_without_limit(steps: [Step], barriers: [Int], earlier: Block?) -> Plan {
  claim succeeds == regroup.is_valid_input(steps, barriers)
  claim if succeeds and not result.is_kept {
    overlaps_outside_tangles(result.root, steps, barriers)
      and result.peak == highest_peak(usual_blocks(steps, Dependencies.of(steps), barriers), steps)
  }

  regroup.plan(steps, barriers, none, earlier)
}

// A limit that the plan would keep anyway doesn't change its blocks. So the next two, which have no
// limit, hold with such a limit too.
pub fn plan_with_room(steps: [Step], barriers: [Int], limit: Int) -> (Plan, Plan) {
  claim succeeds == is_valid_call(steps, barriers, limit)
  claim if succeeds and result.0.peak <= limit { result.1.root == result.0.root }

  (regroup.plan(steps, barriers), regroup.plan(steps, barriers, limit))
}

// If some steps have no conflict with the rest, then only a barrier makes one wait for the other.
pub fn plan_apart(steps: [Step], barriers: [Int]) -> Block {
  claim succeeds == regroup.is_valid_input(steps, barriers)
  claim if succeeds {
    every side: Subset {
      every a in 0..steps.size {
        every b in 0..steps.size {
          if is_self_contained(steps, side)
              and side.has(a) != side.has(b)
              and runs_before(result, a, b) {
            barrier_between(barriers, min(a, b), max(a, b))
          }
        }
      }
    }
  }

  root = regroup.plan(steps, barriers).root
  proof sides_stay_apart(root, steps, barriers)
  root
}

// If any blocks can say just what depends on what, then the plan's do, and nothing waits.
pub fn plan_exactly(steps: [Step], barriers: [Int], exact: Block) -> Plan {
  claim succeeds == regroup.is_valid_input(steps, barriers)
  claim if succeeds and is_exact(exact, steps, barriers) {
    is_exact(result.root, steps, barriers) and result.waits.is_empty() and result.delay() == 0s
  }

  plan = regroup.plan(steps, barriers)
  prove if is_exact(exact, steps, barriers) {
    is_exact(plan.root, steps, barriers) and plan.waits.is_empty() and plan.delay() == 0s
  } by {
    is_exact_too(plan.root, exact, steps, barriers)

    // A wait would be behind a step that runs first, but that it doesn't depend on.
    prove every wait in plan.waits { false } by {
      orders_its_own(plan.root, wait.behind, wait.step)
    }

    no_wait_means_no_delay(plan.root, steps, barriers)
  }

  plan
}
