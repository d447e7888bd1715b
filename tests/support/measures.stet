// Plain measures of blocks, which are quick enough for large plans. They call nothing of the
// package's.

import regroup { Block, Step }

// How many levels the blocks nest.
pub fn depth_of(block: Block) -> Int {
  (:in_order(parts) | :together(parts)) = block else return 0
  1 + (parts.map(part => depth_of(part)).max() else 0)
}

// The most steps that a runner does one after another.
pub fn steps_in_a_row(block: Block) -> Int {
  match block {
    :step(_) => 1
    :in_order(parts) => parts.sum(part => steps_in_a_row(part))
    :together(parts) => parts.map(part => steps_in_a_row(part)).max() else 0
  }
}

// Notes when each step starts, and returns when the block finishes.
pub fn simulate_run(
  block: Block,
  steps: [Step],
  start: Duration,
  edit starts: Map<Int, Duration>,
) -> Duration {
  var finish = start
  match block {
    :step(index) => {
      if starts.put(index, start) is not none { panic("step {index} runs twice") }
      finish += steps[index].duration
    }
    :in_order(parts) => for part in parts {
      finish = simulate_run(part, steps, finish, edit starts)
    }
    :together(parts) => for part in parts {
      finish = max(finish, simulate_run(part, steps, start, edit starts))
    }
  }

  finish
}
