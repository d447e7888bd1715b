// Measures the waiting that blocks force, beyond what dependencies and barriers call for.

import ./block { Block }
import ./dependencies { Dependencies }
import ./step { Step }

// A step that's held up by the nesting alone. Times are from the start of the plan.
pub data Wait {
  step: Int,
  ready: Duration,  // When all that it really has to wait for has finished, in this plan.
  start: Duration,  // When its blocks let it start, which is later.
  behind: Int,      // A step that it doesn't need, but that it waits for until then.
}

// How long the steps would take if each started as soon as it was ready.
pub fn critical_path(steps: [Step], dependencies: Dependencies, barriers: [Int]) -> Duration {
  replay(dependencies, barriers, (index, ready) => ready + steps[index].duration)
}

// Returns the waits in order of their steps' indexes.
pub fn waits_in(
  root: Block,
  steps: [Step],
  dependencies: Dependencies,
  barriers: [Int],
) -> List<Wait> {
  var turns = List.filled(steps.size, Turn {}), waits = List<Wait>()
  _ = schedule(root, steps, Turn {}, edit turns)
  _ = replay(dependencies, barriers, (step, ready) => {
    start = turns[step].start
    if start > ready and turns[step].behind is some(behind) {
      waits.push(Wait { step, ready, start, behind })
    }

    start + steps[step].duration
  })

  waits
}

// Goes through the steps in their written order. It tells `finish_of` when each is ready, and is
// told when that step finishes. It returns the latest finish.
fn replay(
  dependencies: Dependencies,
  barriers: [Int],
  finish_of: fn(Int, Duration) -> Duration,
) -> Duration {
  follows_barrier = Set.of(barriers)
  var finishes = List<Duration>(), latest = 0s, barrier_passed = 0s
  for index, needs in dependencies.needs {
    if follows_barrier.has(index) { barrier_passed = latest }
    var ready = barrier_passed
    for needed in needs { ready = max(ready, finishes[needed]) }

    finishes.push(finish_of(index, ready))
    latest = max(latest, finishes[index])
  }

  latest
}

// When a block starts, and which step's finish it was waiting for, unless it starts at once.
type Turn { start: Duration = 0s, behind: Int? = none }

// Notes the turn of each step in a block, and returns the turn of whatever follows the block.
fn schedule(block: Block, steps: [Step], turn: Turn, edit turns: [Turn]) -> Turn {
  var next = turn
  match block {
    :step(index) => {
      turns[index] = turn
      duration = steps[index].duration
      if duration > 0s { next = Turn { start: turn.start + duration, behind: index } }
    }
    :in_order(parts) => for part in parts { next = schedule(part, steps, next, edit turns) }
    :together(parts) => for part in parts {
      after_part = schedule(part, steps, turn, edit turns)
      if after_part.start > next.start { next = after_part }
    }
  }

  next
}
