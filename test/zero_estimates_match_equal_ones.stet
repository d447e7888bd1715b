// Draws tangles on both sides of 1,000 steps, above which they're searched less. With estimates of
// zero, each has to get the blocks that equal estimates give it, with a limit or without.

import random
import regroup { Step }

// Each step reads one or two of the earlier ones' results, from no further back than `reach`.
fn drawn_steps(size: Int, reach: Int, edit rng: random.Rng) -> List<Step> {
  List.filled_by(size, index => Step {
    name: "",
    duration: 0s,
    reads: List.filled_by(1 + rng.below(2), _ => "{max(index - 2 - rng.below(reach), 0)}"),
    writes: ["{index}"],
    slots: 1 + rng.below(2),
  })
}

fn main() {
  var rng = random.new(1)
  for (size, reach) in [(950, 300), (1_100, 5), (1_100, 30), (1_200, 300)] {
    zero = drawn_steps(size, reach, edit rng)
    estimate = (1 + rng.below(1_000)) * 1ms
    equal = zero.map(step => Step { ..step, duration: estimate })
    for limit in [none, 2 + rng.below(30)] {
      if regroup.plan(zero, limit: limit).root != regroup.plan(equal, limit: limit).root {
        panic("{size} steps get other blocks with estimates of zero than with {estimate}")
      }
    }

    // It's the tangle's own estimates that count, and not those of other steps.
    other: List<Step> = [Step { name: "", duration: 1h }]
    if regroup.plan(zero + other).root != regroup.plan(equal + other).root {
      panic("{size} steps with estimates of zero get other blocks beside an unrelated step")
    }
  }
}
