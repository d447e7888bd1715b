// Regroups a written sequence of steps into nested in-order and together blocks, so that it
// finishes sooner.

pub module

import ./planner/arrange { arrange_all }
import ./planner/block
import ./planner/dependencies { Dependencies }
import ./planner/step

pub type Step = step.Step
pub type Block = block.Block

pub data Plan {
  root: Block,
  duration: Duration,  // How long the root takes, if the estimates are right.
}

pub type PlanError =
  | negative_duration(Int)  // The step with this index has an estimate below zero.
  | too_long                // The estimates add up to more than a Duration can hold.
  | misplaced_barrier(Int)  // This barrier isn't in 0..=steps.size.

PlanError is Shown {
  fn text(self) -> Text {
    match self {
      :negative_duration(index) => "step {index} has a negative duration"
      :too_long => "the steps' durations add up to more than 36,000 years"
      :misplaced_barrier(at) => "the barrier at {at} is outside the steps"
    }
  }
}

// Plans the steps. A barrier is an index: everything in steps[..at] finishes before anything in
// steps[at..] starts.
pub fn plan(steps: [Step], barriers: [Int] = []) -> Plan fails PlanError {
  check_input(steps, barriers)

  root = arrange_all(steps, Dependencies.of(steps), barriers.sorted())
  Plan { duration: block.duration_of(root, steps), root }
}

fn check_input(steps: [Step], barriers: [Int]) fails PlanError {
  // Sums of Durations are clamped, so a total that didn't fit would be reported as too short.
  var total = 0s
  for index, each_step in steps {
    if each_step.duration < 0s { fail :negative_duration(index) }
    total =
      Duration.checked_from_micros(total.micros() + each_step.duration.micros()) else fail :too_long
  }

  for at in barriers {
    if not 0 <= at <= steps.size { fail :misplaced_barrier(at) }
  }
}
