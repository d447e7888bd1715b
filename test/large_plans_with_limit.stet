// Plans large inputs with a limit, checks each plan, and prints how long the planning took.

import random
import regroup { Block, Step }
import ../tests/support/measures { simulate_run }

table Shape | size: Int | limits: List<Int> {
  equal     | 100_000   | [2, 64, 99_999, 1_000_000_000_000]
  wide      | 100_000   | [1_000_000, 1_000_000_000]  // These hold up to 1,000,000 slots each.
  nest      | 4_000     | [2, 1_999]                  // The usual blocks nest 4,000 deep.
  builds    | 4_000     | [8, 64]                     // These are ten tangles of 400 steps.
}

fn step_of(shape: Shape, index: Int, edit rng: random.Rng) -> Step {
  var step = Step { name: "{index}", duration: (1 + rng.below(100)) * 1s, writes: ["{index}"] }
  match shape {
    :equal => step.duration = 1s
    :wide => step.slots = 1 + rng.below(1_000_000)
    :nest => if index % 2 == 1 { step.reads = ["{index - 1}", "{index - 2}"] }
    :builds => if index >= 1_000 {
      step.reads = List.filled_by(2, _ => "{index - 10 * (1 + rng.below(100))}")
    }
  }

  step
}

// Runs the blocks with every estimate wrong.
fn check(root: Block, steps: [Step], limit: Int) {
  var rng = random.new(2), starts = Map<Int, Duration>(), changes = List<(Duration, Int)>()
  real = steps.map(step => Step { ..step, duration: (1 + rng.below(100)) * 1s })
  _ = simulate_run(root, real, 0s, edit starts)

  // Each step writes one thing, which is named by its index.
  for index, step in real {
    start = starts.get(index) else panic("step {index} never runs")
    for thing in step.reads {
      if thing.to_int() is some(writer)
          and writer >= 0
          and start < starts[writer] + real[writer].duration {
        panic("step {index} starts too soon")
      }
    }

    changes.push((start, step.slots))
    changes.push((start + step.duration, -step.slots))
  }

  var held = 0
  for (time, slots) in changes.sorted() {
    held += slots
    if held > limit { panic("{held} slots are held at {time}") }
  }
}

fn main() {
  for shape in Shape.all {
    var rng = random.new(1)
    steps = List.filled_by(shape.size, index => step_of(shape, index, edit rng))
    for limit in shape.limits {
      began = Clock.monotonic()
      plan = regroup.plan(steps, limit: limit)
      Console.print("{shape.name}: planned for {limit} slots in {Clock.monotonic() - began}")
      check(plan.root, steps, limit)

      if shape is :equal {
        if plan.duration != steps.size.ceil_div(limit) * 1s { panic("it takes {plan.duration}") }
        if limit == 64 and (plan.duration, plan.floor) != (1_563s, 1_562.5s) {
          panic("the floor is {plan.floor}")
        }
      } else if plan.delay() > plan.floor / 10 {
        panic("it takes {plan.duration}, and the floor is {plan.floor}")
      }
    }
  }
}
