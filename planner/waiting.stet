// Measures the waiting that blocks force, beyond what dependencies and barriers call for.

import ./block { Block, runs_before, time_taken }
import ./dependencies { Dependencies }
import ./proofs/times { keeps_its_times, waits_for_upstream }
import ./replay { Replay, needs_are_enough }
import ./slots { slots_of }
import ./step { Step, has_valid_estimates, has_valid_slots, is_upstream, total_time }
import ./timing {
  finish_of, finishes_in, held_at, ideal_finishes, ideal_time, is_valid_plan, ready_in, start_of,
}
import ./starts { Start, is_start_of, starts_in }
import ./usage { Usage, are_starts_in, can_time }

// A step that's held up by its blocks alone. Times are from the start of the plan.
pub data Wait {
  step: Int,
  ready: Duration,  // When all that it really has to wait for has finished, in this plan.
  start: Duration,  // When its blocks let it start, which is later.
  behind: Int,      // A step that it doesn't need, but that it waits for until then.

  // Whether the running steps leave too few slots free for it, all the time that it waits.
  // Otherwise there was room for it during at least part of the wait.
  is_for_slots: Bool = false,
}

// How long the steps would take if each started as soon as it was ready.
pub fn critical_path(steps: [Step], dependencies: Dependencies, barriers: [Int]) -> Duration {
  proved require has_valid_estimates(steps) and dependencies.are_of(steps)
  claim result.micros() == ideal_time(steps, barriers)

  var replay = Replay(barriers)
  for index, step in steps {
    invariant replay.follows(steps, barriers, ideal_finishes(steps, barriers, index))
    invariant replay.latest.micros() <= total_time(steps[..index])

    spec earlier = ideal_finishes(steps, barriers, index)
    ready = replay.next_ready(dependencies)
    proof needs_are_enough(replay, steps, dependencies, barriers, earlier, ready)
    prove total_time(steps[..index + 1]) <= total_time(steps)
    replay.add(ready + step.duration)
  }

  replay.latest
}

// Whether these are just the steps that start later than they're ready, in written order.
pub spec fn are_exact(waits: [Wait], root: Block, steps: [Step], barriers: [Int]) -> Bool {
  waits.map(wait => wait.step)
      == range_list(0, steps.size).filter(step => is_held_up(root, steps, barriers, step))
    and every wait in waits { is_true(wait, root, steps, barriers) }
}

// Whether a wait is said to be for slots just if, at every instant of it, the steps then running
// leave too few slots free for its step.
pub spec fn has_true_cause(wait: Wait, root: Block, steps: [Step], limit: Int?) -> Bool {
  wait.is_for_slots
    == (limit is some(slots) and every time in wait.ready.micros()..wait.start.micros() {
      slots - held_at(root, steps, time) < slots_of(steps, wait.step)
    })
}

pub spec fn is_held_up(root: Block, steps: [Step], barriers: [Int], step: Int) -> Bool {
  ready_in(root, steps, barriers, step) < start_of(root, steps, step)
}

// Whether a wait has the right times, and blames a step that the blocks put in the way, that
// finishes just as the wait ends, and that the waiting step doesn't depend on.
pub spec fn is_true(wait: Wait, root: Block, steps: [Step], barriers: [Int]) -> Bool {
  wait.ready.micros() == ready_in(root, steps, barriers, wait.step)
    and wait.start.micros() == start_of(root, steps, wait.step)
    and runs_before(root, wait.behind, wait.step)
    and finish_of(root, steps, wait.behind) == wait.start.micros()
    and not is_upstream(steps, barriers, wait.behind, wait.step)
}

pub fn waits_in(
  root: Block,
  steps: [Step],
  dependencies: Dependencies,
  barriers: [Int],
  limit: Int?,
) -> List<Wait> {
  proved require has_valid_estimates(steps) and dependencies.are_of(steps)
  proved require is_valid_plan(root, steps, barriers)
    and time_taken(root, steps) <= total_time(steps)
  proved require has_valid_slots(steps)
  claim are_exact(result, root, steps, barriers)
  claim every wait in result { has_true_cause(wait, root, steps, limit) }

  proof keeps_its_times(root, steps, barriers)
  starts = starts_in(root, steps)
  prove are_starts_in(starts, root, steps) and can_time(steps, starts)
  usage = if limit is none { none } else { Usage(steps, starts) }
  prove if usage is some(held) { held.is_of(root, steps) }
  var waits = List<Wait>(), replay = Replay(barriers)
  for step, start in starts {
    invariant replay.follows(steps, barriers, finishes_in(root, steps, step))
    invariant waits.map(wait => wait.step)
      == range_list(0, step).filter(done => is_held_up(root, steps, barriers, done))
    invariant every wait in waits { is_true(wait, root, steps, barriers) }
    invariant every wait in waits { has_true_cause(wait, root, steps, limit) }

    spec earlier = finishes_in(root, steps, step)
    ready = replay.next_ready(dependencies)
    proof needs_are_enough(replay, steps, dependencies, barriers, earlier, ready)
    prove is_start_of(start, root, steps, Start {}, step)
    if start.time > ready and start.behind is some(behind) {
      proof waits_for_upstream(root, steps, barriers, behind, step)
      is_for_slots = limit is some(slots)
        and usage is some(held)
        and held.stays_above(i128(slots) - steps[step].slots, ready, start.time)
      waits.push(Wait { step, ready, start: start.time, behind, is_for_slots })
    }

    prove finishes_in(root, steps, step + 1) == earlier + [finish_of(root, steps, step)]
    replay.add(start.time + steps[step].duration)
  }

  waits
}
