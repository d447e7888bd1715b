// Finds other blocks for a crowded stretch, which is one whose usual blocks are over the limit.

import ./arrange { can_fit, is_plan_of }
import ./block { Block, duration_of, longest_sequence, quicker }
import ./dependencies { Dependencies }
import ./narrow { narrow }
import ./rounds { in_rounds }
import ./slots { peak }
import ./step { Step }
import ./taking_turns { take_turns }
import ./waves { in_waves }
import ./weights { Weighing }

// Moments spread out the steps that take no time. They can also lead to slower blocks, so the
// stretch is fitted without them too.
pub fn fit(
  steps: [Step],
  dependencies: Dependencies,
  stretch: [Int],
  usual: Block,
  limit: Int,
) -> Block {
  proved require can_fit(steps, dependencies, stretch, limit)
    and is_plan_of(usual, dependencies, stretch)
  claim is_plan_of(result, dependencies, stretch) and peak(result, steps) <= limit

  with_moments = fit_by(steps, dependencies, stretch, usual, limit, :a_moment_longer)
  without = fit_by(steps, dependencies, stretch, usual, limit, :as_estimated)
  if duration_of(without, steps) < duration_of(with_moments, steps) { return without }
  with_moments
}

// Tries narrowing, rounds of lanes, waves and taking turns, and returns the quickest.
fn fit_by(
  steps: [Step],
  dependencies: Dependencies,
  stretch: [Int],
  usual: Block,
  limit: Int,
  weighing: Weighing,
) -> Block {
  proved require can_fit(steps, dependencies, stretch, limit)
    and is_plan_of(usual, dependencies, stretch)
  claim is_plan_of(result, dependencies, stretch) and peak(result, steps) <= limit

  var best = narrow(usual, steps, limit, weighing)

  // If the steps are all unrelated, narrowing has just dealt them out as one wave.
  if longest_sequence(usual) > 1 {
    best = quicker(best, in_rounds(steps, dependencies, stretch, limit, weighing), steps)
    best = quicker(best, in_waves(steps, dependencies, stretch, limit, weighing), steps)
  }

  quicker(best, take_turns(usual, steps, limit, weighing), steps)
}
