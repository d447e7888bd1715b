// Plans one long input whose blocks should be just two levels deep, and prints the plan. The
// arguments are a shape, a count, and the seconds that its two kinds of step take.

import regroup
import ./long_inputs { fetches, pipeline }
import ./measures { depth_of }

fn number(word: Str) -> Int { word.to_int() else panic("{word} isn't a number") }

fn main() {
  [shape, count, first, second] = Env.args() else panic("there have to be four arguments")
  steps = match shape {
    "pipeline" => pipeline(number(count), number(first) * 1s, number(second) * 1s)
    "fetches" => fetches(number(count), number(first) * 1s, number(second) * 1s)
    else => panic("{shape} isn't a shape")
  }

  plan = regroup.plan(steps)
  Console.print("{plan.duration}, peak {plan.peak}, {depth_of(plan.root)} levels")
  Console.print(regroup.outline(plan.root, steps))
}
