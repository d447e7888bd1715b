// Plans large inputs of several shapes, checks each plan against a simulated run, and prints how
// long the planning took.

import random
import regroup { Step }
import ../tests/support/measures { simulate_run }

table Shape   | size: Int {
  independent | 200_000
  chain       | 200_000
  nest        | 5_000  // Each fetch feeds one link of a chain, so the blocks nest 5,000 deep.
  tangle      | 600    // Each step reads three of the thirty results before it.
}

fn step_of(shape: Shape, index: Int, edit rng: random.Rng) -> Step {
  var step = Step { name: "{index}", duration: (1 + rng.below(100)) * 1ms, writes: ["{index}"] }
  match shape {
    :independent => {}
    :chain => step.writes.push("chain")
    :nest => if index % 2 == 1 {
      step.reads.push("{index - 1}")
      step.writes.push("chain")
    }
    :tangle => step.reads = List.filled_by(3, _ => "{index - 1 - rng.below(30)}")
  }

  step
}

fn check(shape: Shape, steps: [Step], plan: regroup.Plan) {
  var starts = Map<Int, Duration>(), written_at = Map<Text, Duration>()
  if simulate_run(plan.root, steps, 0s, edit starts) != plan.duration {
    panic("the duration is wrong")
  }

  // In these shapes, nothing is written again once it has been read.
  for index, step in steps {
    start = starts.get(index) else panic("step {index} never runs")
    for thing in step.reads + step.writes {
      if written_at.get(thing) is some(time) and start < time {
        panic("step {index} starts too soon")
      }
    }

    for thing in step.writes { written_at[thing] = start + step.duration }
  }

  allowed_delay = if shape is :tangle { plan.critical_path / 20 } else { 0s }
  if plan.delay() > allowed_delay { panic("the nesting adds {plan.delay()}") }
}

fn main() {
  for shape in Shape.all {
    var rng = random.new(1)
    steps = List.filled_by(shape.size, index => step_of(shape, index, edit rng))
    began = Clock.monotonic()
    plan = regroup.plan(steps)
    Console.print("{shape.name}: {steps.size} steps planned in {Clock.monotonic() - began}")
    check(shape, steps, plan)
  }
}
