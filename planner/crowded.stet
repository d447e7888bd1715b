// Finds other blocks for a crowded stretch, which is one whose usual blocks are over the limit.

import ./block { Block, duration_of, longest_sequence }
import ./dependencies { Dependencies }
import ./layout { Job, lay_out }
import ./narrow { assemble, narrow }
import ./step { Step }
import ./time_order { in_time_order }
import ./waves { in_waves }
import ./weights { Weighing, weights_of }

// Moments spread out the steps that take no time. They can also lead to slower blocks, so the
// stretch is fitted without them too.
pub fn fit(
  steps: [Step],
  dependencies: Dependencies,
  stretch: [Int],
  usual: Block,
  limit: Int,
) -> Block {
  with_moments = fit_by(steps, dependencies, stretch, usual, limit, :a_moment_longer)
  without = fit_by(steps, dependencies, stretch, usual, limit, :as_estimated)
  if duration_of(without, steps) < duration_of(with_moments, steps) { return without }
  with_moments
}

fn fit_by(
  steps: [Step],
  dependencies: Dependencies,
  stretch: [Int],
  usual: Block,
  limit: Int,
  weighing: Weighing,
) -> Block {
  // The first suits a limit near the usual peak, and the second a low one. Both can miss, so waves
  // are tried too.
  narrowed = narrow(usual, steps, limit, weighing)

  // Unrelated steps get the same from all three.
  if longest_sequence(usual) == 1 { return narrowed }

  urgent_first = by_urgency(steps, dependencies, stretch, limit, weighing)
  waves = in_waves(steps, dependencies, stretch, limit, weighing)
  quicker(quicker(narrowed, urgent_first, steps), waves, steps)
}

// Lays the steps out afresh, starting with those that have the longest chains ahead of them. The
// rest then fill the gaps that those leave.
fn by_urgency(
  steps: [Step],
  dependencies: Dependencies,
  stretch: [Int],
  limit: Int,
  weighing: Weighing,
) -> Block {
  order = in_time_order(dependencies, stretch, weights_of(steps, stretch, weighing), :latest_start)
  weights = weights_of(steps, order, weighing)
  var jobs =
    List.filled_by(order.size, at => Job { weight: weights[at], slots: steps[order[at]].slots })
  for link in dependencies.links_within(order) { jobs[link.to].needs.push(link.from) }
  assemble(order.map(index => Block.step(index)), lay_out(jobs, limit))
}

// A tie goes to the blocks that run fewer steps in a row, and then to the first.
fn quicker(take first: Block, take second: Block, steps: [Step]) -> Block {
  if (duration_of(second, steps), longest_sequence(second))
      < (duration_of(first, steps), longest_sequence(first)) {
    return second
  }

  first
}
