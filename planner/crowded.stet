// Finds other blocks for a crowded stretch, which is one whose usual blocks are over the limit.

import ./arrange { can_arrange, is_plan_of }
import ./block { Block, duration_of, longest_sequence, runs_before }
import ./dependencies { Dependencies }
import ./layout { Job, can_lay_out, lay_out }
import ./narrow { assemble, narrow }
import ./slots { is_measurable, peak, widest }
import ./step { Step, are_valid }
import ./time_order { in_time_order }
import ./waves { in_waves }
import ./weights { Weighing, weights_of }

// Moments spread out the steps that take no time. They can also lead to slower blocks, so the
// stretch is fitted without them too.
pub fn fit(
  steps: [Step],
  dependencies: Dependencies,
  stretch: [Int],
  usual: Block,
  limit: Int,
) -> Block {
  proved require can_fit(steps, dependencies, stretch, limit)
    and is_plan_of(usual, dependencies, stretch)
  claim is_plan_of(result, dependencies, stretch) and peak(result, steps) <= limit

  with_moments = fit_by(steps, dependencies, stretch, usual, limit, :a_moment_longer)
  without = fit_by(steps, dependencies, stretch, usual, limit, :as_estimated)
  if duration_of(without, steps) < duration_of(with_moments, steps) { return without }
  with_moments
}

fn fit_by(
  steps: [Step],
  dependencies: Dependencies,
  stretch: [Int],
  usual: Block,
  limit: Int,
  weighing: Weighing,
) -> Block {
  proved require can_fit(steps, dependencies, stretch, limit)
    and is_plan_of(usual, dependencies, stretch)
  claim is_plan_of(result, dependencies, stretch) and peak(result, steps) <= limit

  // The first suits a limit near the usual peak, and the second a low one. Both can miss, so waves
  // are tried too.
  narrowed = narrow(usual, steps, limit, weighing)

  // Unrelated steps get the same from all three.
  if longest_sequence(usual) == 1 { return narrowed }

  urgent_first = by_urgency(steps, dependencies, stretch, limit, weighing)
  waves = in_waves(steps, dependencies, stretch, limit, weighing)
  quicker(quicker(narrowed, urgent_first, steps), waves, steps)
}

// Lays the steps out afresh, starting with those that have the longest chains ahead of them. The
// rest then fill the gaps that those leave.
fn by_urgency(
  steps: [Step],
  dependencies: Dependencies,
  stretch: [Int],
  limit: Int,
  weighing: Weighing,
) -> Block {
  proved require can_fit(steps, dependencies, stretch, limit)
  claim is_plan_of(result, dependencies, stretch) and peak(result, steps) <= limit

  order = in_time_order(dependencies, stretch, weights_of(steps, stretch, weighing), :latest_start)
  weights = weights_of(steps, order, weighing)
  var jobs =
    List.filled_by(order.size, at => Job { weight: weights[at], slots: steps[order[at]].slots })
  links = dependencies.links_within(order)
  for at, link in links {
    invariant jobs.size == order.size and can_lay_out(jobs, limit)
    invariant every position, job in jobs { job.slots == steps[order[position]].slots }
    invariant every done in links[..at] { jobs[done.to].needs.has(done.from) }

    jobs[link.to].needs.push(link.from)
  }

  layout = lay_out(jobs, limit)
  root = assemble(block.each_step(order), layout)
  prove every to in 0..order.size {
    every from in 0..to {
      if dependencies.is_needed(order[from], order[to]) {
        runs_before(root, order[from], order[to])
      }
    }
  } by {
    prove jobs[to].needs.has(from)
  }

  root
}

// A tie goes to the blocks that run fewer steps in a row, and then to the first.
fn quicker(take first: Block, take second: Block, steps: [Step]) -> Block {
  proved require are_valid(steps) and is_measurable(first, steps) and is_measurable(second, steps)
  claim result == old first or result == old second

  if (duration_of(second, steps), longest_sequence(second))
      < (duration_of(first, steps), longest_sequence(first)) {
    return second
  }

  first
}

pub spec fn can_fit(steps: [Step], dependencies: Dependencies, stretch: [Int], limit: Int) -> Bool {
  can_arrange(steps, dependencies, stretch)
    and stretch.size < 1 << 32
    and are_valid(steps)
    and widest(steps) <= limit
}
