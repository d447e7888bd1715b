// Finds other blocks for a crowded stretch, which is one whose usual blocks are over the limit.

import ./block { Block, duration_of }
import ./narrow { narrow }
import ./step { Step }

// Moments spread out the steps that take no time. They can also lead to slower blocks, so the
// stretch is fitted without them too.
pub fn fit(steps: [Step], usual: Block, limit: Int) -> Block {
  with_moments = narrow(usual, steps, limit, :a_moment_longer)
  without = narrow(usual, steps, limit, :as_estimated)
  if duration_of(without, steps) < duration_of(with_moments, steps) { return without }
  with_moments
}
