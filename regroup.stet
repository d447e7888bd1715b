// Regroups a written sequence of steps into nested in-order and together blocks, so that it
// finishes sooner.

pub module

import error
import ./planner/block { runs_before, steps_in, time_taken }
import ./planner/bounds { max_micros, max_slots }
import ./planner/dependencies { Dependencies }
import ./planner/earlier { should_keep }
import ./planner/floor { busy_time, floor_of }
import ./planner/overlap { overlaps_unless_crowded }
import ./planner/proofs/ordering
import ./planner/proofs/times { takes_at_least_the_ideal }
import ./planner/proofs/work { takes_at_least_the_busy_time }
import ./planner/slots { highest_peak, is_within, peak, peak_of }
import ./planner/step { conflict, has_valid_slots, total_time }
import ./planner/stretches { arrange_all, keeps_usual_order, usual_blocks }
import ./planner/timing { ideal_time, is_valid_plan }
import ./planner/waiting

pub type Step = step.Step
pub type Block = block.Block
pub type Wait = waiting.Wait

pub data Plan {
  root: Block,
  duration: Duration,  // How long the root takes, if the estimates are right.

  // How long the steps would take if they only waited for dependencies and barriers.
  critical_path: Duration,

  // No valid blocks within the limit are quicker than this. It's the greater of the critical path
  // and the time that the steps would take if they kept every slot busy.
  floor: Duration,

  peak: Int,  // The most slots that the root could hold at once, however long each step takes.
  waits: List<Wait>,  // Each step that the blocks hold up, in written order.

  is_kept: Bool = false,  // Whether the root is the earlier blocks, and not fresh ones.
}

// How much later the plan finishes than its floor.
pub fn Plan.delay(self) -> Duration { @duration - @floor }

pub type PlanError =
  | negative_duration(Int)   // The step with this index has an estimate below zero.
  | too_long                 // The estimates add up to more than a Duration can hold.
  | misplaced_barrier(Int)   // This barrier isn't in 0..=steps.size.
  | slots_out_of_range(Int)  // The step with this index has under 1 slot, or over 1,000,000.
  | limit_too_low(Int)       // This limit is below 1.
  | too_many_slots(Int)      // The step with this index needs more slots than the limit.

PlanError is Shown {
  fn text(self) -> Text {
    match self {
      :negative_duration(index) => "step {index} has a negative duration"
      :too_long => "the steps' durations add up to more than 36,000 years"
      :misplaced_barrier(at) => "the barrier at {at} is outside the steps"
      :slots_out_of_range(index) => "step {index} has to hold from 1 to 1,000,000 slots"
      :limit_too_low(limit) => "the limit of {limit} slots is below 1"
      :too_many_slots(index) => "step {index} needs more slots than the limit"
    }
  }
}

// Plans the steps. A barrier is an index: everything in steps[..at] finishes before anything in
// steps[at..] starts. The limit is how many slots the runner has.
//
// `earlier` is the root of last time's plan. It's kept if it's still valid and within the limit,
// and takes at most 5% longer than the fresh blocks, which are those that the call would get
// without it.
pub fn plan(steps: [Step], barriers: [Int] = [], limit: Int? = none, earlier: Block? = none) -> Plan
    fails PlanError {
  // Each group of claims is a promise that README.md makes. proved.stet has those that follow.
  spec fresh = arrange_all(steps, Dependencies.of(steps), barriers, limit)
  spec usual = usual_blocks(steps, Dependencies.of(steps), barriers)

  // It ends, and fails just for the faults that PlanError lists. An error names a real one.
  claim terminates
  claim never panics except ["deep recursion"]
  claim succeeds == (is_valid_input(steps, barriers) and is_valid_limit(limit, steps))
  claim if fails refusal { is_fault_of(refusal, steps, barriers, limit) }

  // Every step is in the plan exactly once, and nothing else is.
  claim if succeeds {
    is_permutation(steps_in(result.root), range_list(0, steps.size))
  }

  // Nothing starts too soon: steps that conflict keep their order, and nothing crosses a barrier.
  claim if succeeds {
    every b in 0..steps.size {
      every a in 0..b {
        if conflict(steps[a], steps[b]) { runs_before(result.root, a, b) }
      }
    }
  }

  claim if succeeds {
    every at in barriers {
      every a in 0..at {
        every b in at..steps.size { runs_before(result.root, a, b) }
      }
    }
  }

  // The peak is the most slots that the blocks could hold, and is within the limit.
  claim if succeeds {
    result.peak == peak(result.root, steps) and is_within(result.peak, limit)
  }

  // The duration is what the blocks take, and is never more than the steps take in sequence.
  claim if succeeds {
    result.duration.micros() == time_taken(result.root, steps) <= total_time(steps)
  }

  // The critical path and the floor are exact, and the delay is never negative.
  claim if succeeds {
    result.critical_path.micros() == ideal_time(steps, barriers)
      and result.floor.micros() == max(ideal_time(steps, barriers), busy_time(steps, limit))
      and 0s <= result.critical_path <= result.floor <= result.duration
  }

  // The waits are just the steps that start later than they're ready, and each tells the truth.
  claim if succeeds {
    waiting.are_exact(result.waits, result.root, steps, barriers)
      and every wait in result.waits { waiting.has_true_cause(wait, result.root, steps, limit) }
  }

  // The earlier blocks are kept just if they're still valid, within the limit and nearly as quick.
  claim if succeeds {
    result.is_kept
      == (earlier is some(blocks)
        and is_valid_plan(blocks, steps, barriers)
        and is_within(peak(blocks, steps), limit)
        and 100 * time_taken(blocks, steps) <= 105 * time_taken(fresh, steps))
  }

  claim if succeeds {
    if result.is_kept { earlier == result.root } else { result.root == fresh }
  }

  // Fresh blocks only order two steps if one depends on the other, or if both are in one tangle or
  // crowded stretch.
  claim if succeeds and not result.is_kept {
    overlaps_unless_crowded(result.root, usual, steps, barriers, limit)
  }

  // A limit only reorders steps within a crowded stretch. If there's none, the blocks are the same.
  claim if succeeds and not result.is_kept {
    keeps_usual_order(result.root, usual, steps, limit)
      and if is_within(highest_peak(usual, steps), limit) {
        result.root == block.all_in_order(usual)
      }
  }

  check_input(steps, barriers, limit)

  dependencies = Dependencies.of(steps)
  var root = arrange_all(steps, dependencies, barriers, limit), is_kept = false
  proof ordering.needs_order_conflicts(root, steps, dependencies)
  if earlier is some(blocks) and should_keep(blocks, root, steps, dependencies, barriers, limit) {
    root = blocks
    is_kept = true
  }

  proof takes_at_least_the_ideal(root, steps, barriers)
  proof takes_at_least_the_busy_time(root, steps, limit)
  proof block.takes_at_most_its_work(root, steps)
  prove range_list(0, steps.size).sum(index => block.estimate(steps, index))
    == steps.sum(each_step => each_step.duration.micros())
  critical_path = waiting.critical_path(steps, dependencies, barriers)
  Plan {
    duration: block.duration_of(root, steps),
    critical_path,
    floor: floor_of(steps, critical_path, limit),
    peak: peak_of(root, steps),
    waits: waiting.waits_in(root, steps, dependencies, barriers, limit),
    root,
    is_kept,
  }
}

pub spec fn is_valid_input(steps: [Step], barriers: [Int]) -> Bool {
  (every each_step in steps { each_step.duration >= 0s })
    and steps.sum(each_step => each_step.duration.micros()) <= max_micros
    and (every at in barriers { 0 <= at <= steps.size })
    and has_valid_slots(steps)
}

pub spec fn is_valid_limit(limit: Int?, steps: [Step]) -> Bool {
  is_within(1, limit) and every each_step in steps { is_within(each_step.slots, limit) }
}

// Whether an error names something that really is wrong.
spec fn is_fault_of(refusal: PlanError, steps: [Step], barriers: [Int], limit: Int?) -> Bool {
  match refusal {
    :negative_duration(index) => 0 <= index < steps.size and steps[index].duration < 0s
    :too_long => any count in 0..=steps.size { total_time(steps[..count]) > max_micros }
    :misplaced_barrier(at) => barriers.has(at) and not 0 <= at <= steps.size
    :slots_out_of_range(index) =>
      0 <= index < steps.size and not 1 <= steps[index].slots <= max_slots
    :limit_too_low(slots) => limit == slots and slots < 1
    :too_many_slots(index) => 0 <= index < steps.size and not is_within(steps[index].slots, limit)
  }
}

fn check_input(steps: [Step], barriers: [Int], limit: Int?) fails PlanError {
  claim succeeds == (is_valid_input(steps, barriers) and is_valid_limit(limit, steps))

  // Sums of Durations are clamped, so a total that didn't fit would be reported as too short.
  var total = 0s
  for index, each_step in steps {
    if each_step.duration < 0s { fail :negative_duration(index) }
    total =
      Duration.checked_from_micros(total.micros() + each_step.duration.micros()) else fail :too_long
  }

  for at in barriers {
    if not 0 <= at <= steps.size { fail :misplaced_barrier(at) }
  }

  if limit is some(slots) and slots < 1 { fail :limit_too_low(slots) }
  for index, each_step in steps {
    if not 1 <= each_step.slots <= max_slots { fail :slots_out_of_range(index) }
    if limit is some(slots) and each_step.slots > slots { fail :too_many_slots(index) }
  }
}

// Writes a block for people to read, as an indented line for each step and each inner block.
// A line break or other control character in a name is written as an escape.
pub fn outline(root: Block, steps: [Step]) -> Text {
  var text = ""
  add_outline(edit text, root, steps, 0)
  text
}

fn add_outline(edit text: Text, node: Block, steps: [Step], depth: Size) {
  title = match node {
    :step(index) => {
      name = error.printable(steps[index].name, max_bytes: Int.max_value())
      "{name} ({steps[index].duration})"
    }
    :in_order(_) => "in order"
    :together(_) => "together"
  }

  text.add("{"  ".repeat(depth)}{title}\n")
  if node is :in_order(parts) | :together(parts) {
    for part in parts { add_outline(edit text, part, steps, depth + 1) }
  }
}
