// Plans 100,000 steps with earlier blocks, checks whether they're kept, and prints how much time
// they add to the planning.

import regroup { Block, Step }

const size = 100_000

table Shape | limit: Int? | is_kept: Bool {
  lanes     | 64          | true
  phases    | none        | true   // There's a barrier after every second step.
  readers   | none        | true   // Every thousandth step writes what the others read.
  nest      | size        | true   // The earlier blocks nest as deep as the steps are many.
  outdated  | none        | false  // The last step now needs the one before it.
}

fn step_of(shape: Shape, index: Int) -> Step {
  var step = Step { name: "{index}", duration: (100 + index % 7) * 1s, writes: ["{index}"] }
  match shape {
    :lanes | :phases | :outdated => {}
    :readers => if index % 1_000 == 0 { step.writes.push("x") } else { step.reads.push("x") }
    :nest => if index == 0 { step.duration *= 100 * size }
  }

  step
}

fn nest() -> Block {
  var root: Block = :step(0)
  for index in 1..size {
    var parts: List<Block> = [:step(index)]
    parts.push(root)
    root = if index % 2 == 0 { :in_order(parts) } else { :together(parts) }
  }

  root
}

fn main() {
  for shape in Shape.all {
    var steps = List.filled_by(size, index => step_of(shape, index))
    barriers = if shape is :phases { List.filled_by(size / 2, pair => 2 * pair) } else { [] }
    earlier = if shape is :nest { nest() } else { regroup.plan(steps, barriers, shape.limit).root }

    for index in 0..size {
      steps[index].duration = steps[index].duration * (98 + index % 5) / 100
    }

    if shape is :outdated { steps[size - 1].reads.push("{size - 2}") }

    began = Clock.monotonic()
    fresh = regroup.plan(steps, barriers, shape.limit)
    between = Clock.monotonic()
    plan = regroup.plan(steps, barriers, shape.limit, earlier)
    added = (Clock.monotonic() - between) - (between - began)
    Console.print("{shape.name}: earlier blocks add {added} to {between - began}")

    if plan.is_kept != shape.is_kept { panic("is_kept is {plan.is_kept}") }
    if plan.is_kept and plan.root != earlier { panic("the kept blocks have changed") }
    if not plan.is_kept and plan != fresh { panic("the plan isn't the fresh one") }
    if plan.duration * 100 > fresh.duration * 105 { panic("it takes {plan.duration}") }

    // This leaves room for a busy machine, but not for work that grows with the square of the size.
    if added > 5s { panic("the earlier blocks add too much") }
  }
}
