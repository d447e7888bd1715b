// Measures the waiting that blocks force, beyond what dependencies and barriers call for.

import ./block { Block }
import ./dependencies { Dependencies }
import ./replay { Replay, needs_are_enough }
import ./step { Step, has_valid_estimates, total_time }
import ./timing { ideal_finishes, ideal_time, ready_time }

// A step that's held up by the nesting alone. Times are from the start of the plan.
pub data Wait {
  step: Int,
  ready: Duration,  // When all that it really has to wait for has finished, in this plan.
  start: Duration,  // When its blocks let it start, which is later.
  behind: Int,      // A step that it doesn't need, but that it waits for until then.
}

// How long the steps would take if each started as soon as it was ready.
pub fn critical_path(steps: [Step], dependencies: Dependencies, barriers: [Int]) -> Duration {
  proved require has_valid_estimates(steps) and dependencies.are_of(steps)
  claim result.micros() == ideal_time(steps, barriers)

  var replay = Replay(barriers)
  for index, step in steps {
    invariant replay.follows(steps, barriers, ideal_finishes(steps, barriers, index))
    invariant replay.latest.micros() <= total_time(steps[..index])

    spec earlier = ideal_finishes(steps, barriers, index)
    ready = replay.next_ready(dependencies)
    proof needs_are_enough(replay, steps, dependencies, barriers, earlier, ready)
    prove total_time(steps[..index + 1]) <= total_time(steps)
    replay.add(ready + step.duration)
  }

  replay.latest
}

// Returns the waits in order of their steps' indexes.
pub fn waits_in(
  root: Block,
  steps: [Step],
  dependencies: Dependencies,
  barriers: [Int],
) -> List<Wait> {
  var turns = List.filled(steps.size, Turn {})
  _ = schedule(root, steps, Turn {}, edit turns)

  var waits = List<Wait>(), replay = Replay(barriers)
  for step, turn in turns {
    ready = replay.next_ready(dependencies)
    if turn.start > ready and turn.behind is some(behind) {
      waits.push(Wait { step, ready, start: turn.start, behind })
    }

    replay.add(turn.start + steps[step].duration)
  }

  waits
}

// When a block starts, and which step's finish it was waiting for, unless it starts at once.
type Turn { start: Duration = 0s, behind: Int? = none }

// Notes the turn of each step in a block, and returns the turn of whatever follows the block.
fn schedule(block: Block, steps: [Step], turn: Turn, edit turns: [Turn]) -> Turn {
  var next = turn
  match block {
    :step(index) => {
      turns[index] = turn
      duration = steps[index].duration
      if duration > 0s { next = Turn { start: turn.start + duration, behind: index } }
    }
    :in_order(parts) => for part in parts { next = schedule(part, steps, next, edit turns) }
    :together(parts) => for part in parts {
      after_part = schedule(part, steps, turn, edit turns)
      if after_part.start > next.start { next = after_part }
    }
  }

  next
}
