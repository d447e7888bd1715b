// Finds other blocks for a crowded stretch, which is one whose usual blocks are over the limit.

import ./block { Block, duration_of, longest_sequence }
import ./dependencies { Dependencies }
import ./narrow { narrow }
import ./step { Step }
import ./waves { in_waves }
import ./weights { Weighing }

// Moments spread out the steps that take no time. They can also lead to slower blocks, so the
// stretch is fitted without them too.
pub fn fit(
  steps: [Step],
  dependencies: Dependencies,
  stretch: [Int],
  usual: Block,
  limit: Int,
) -> Block {
  with_moments = fit_by(steps, dependencies, stretch, usual, limit, :a_moment_longer)
  without = fit_by(steps, dependencies, stretch, usual, limit, :as_estimated)
  if duration_of(without, steps) < duration_of(with_moments, steps) { return without }
  with_moments
}

fn fit_by(
  steps: [Step],
  dependencies: Dependencies,
  stretch: [Int],
  usual: Block,
  limit: Int,
  weighing: Weighing,
) -> Block {
  narrowed = narrow(usual, steps, limit, weighing)
  waves = narrow(in_waves(dependencies, stretch), steps, limit, weighing)
  quicker(narrowed, waves, steps)
}

// A tie goes to the blocks that run fewer steps in a row, and then to the first.
fn quicker(take first: Block, take second: Block, steps: [Step]) -> Block {
  if (duration_of(second, steps), longest_sequence(second))
      < (duration_of(first, steps), longest_sequence(first)) {
    return second
  }

  first
}
