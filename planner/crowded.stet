// Finds other blocks for a crowded stretch, which is one whose usual blocks are over the limit.

import ./arrange { can_arrange, is_plan_of }
import ./assembly { assemble }
import ./block { Block, duration_of, longest_sequence, runs_before }
import ./bounds { max_steps }
import ./dependencies { Dependencies }
import ./layout { Job, can_lay_out, lay_out }
import ./narrow { narrow }
import ./slots { is_measurable, peak, widest }
import ./step { Step, are_valid }
import ./taking_turns { take_turns }
import ./time_order { TimeOrder, in_time_order }
import ./waves { in_waves }
import ./weights { Weighing, weights_of }

// Moments spread out the steps that take no time. They can also lead to slower blocks, so the
// stretch is fitted without them too.
pub fn fit(
  steps: [Step],
  dependencies: Dependencies,
  stretch: [Int],
  usual: Block,
  limit: Int,
) -> Block {
  proved require can_fit(steps, dependencies, stretch, limit)
    and is_plan_of(usual, dependencies, stretch)
  claim is_plan_of(result, dependencies, stretch) and peak(result, steps) <= limit

  with_moments = fit_by(steps, dependencies, stretch, usual, limit, :a_moment_longer)
  without = fit_by(steps, dependencies, stretch, usual, limit, :as_estimated)
  if duration_of(without, steps) < duration_of(with_moments, steps) { return without }
  with_moments
}

fn fit_by(
  steps: [Step],
  dependencies: Dependencies,
  stretch: [Int],
  usual: Block,
  limit: Int,
  weighing: Weighing,
) -> Block {
  proved require can_fit(steps, dependencies, stretch, limit)
    and is_plan_of(usual, dependencies, stretch)
  claim is_plan_of(result, dependencies, stretch) and peak(result, steps) <= limit

  // This suits a limit near the usual peak. For unrelated steps, it's also just what waves do.
  var best = narrow(usual, steps, limit, weighing)
  if longest_sequence(usual) > 1 {
    // Latest start puts the most urgent steps first, and usually wins. But it can put a long step
    // in a round before the short ones that other long ones need, which the other orders don't.
    weights = weights_of(steps, stretch, weighing)
    for kind in TimeOrder.all {
      invariant is_plan_of(best, dependencies, stretch) and peak(best, steps) <= limit

      order = in_time_order(dependencies, stretch, weights, kind)
      best = quicker(best, lay_out_steps(steps, dependencies, order, limit, weighing), steps)
    }

    best = quicker(best, in_waves(steps, dependencies, stretch, limit, weighing), steps)
  }

  quicker(best, take_turns(usual, steps, limit, weighing), steps)
}

// Lays the steps out afresh in this order, so that later ones fill the gaps that earlier ones
// leave.
fn lay_out_steps(
  steps: [Step],
  dependencies: Dependencies,
  order: [Int],
  limit: Int,
  weighing: Weighing,
) -> Block {
  proved require can_fit(steps, dependencies, order, limit)
  claim is_plan_of(result, dependencies, order) and peak(result, steps) <= limit

  weights = weights_of(steps, order, weighing)
  var jobs =
    List.filled_by(order.size, at => Job { weight: weights[at], slots: steps[order[at]].slots })
  links = dependencies.links_within(order)
  for at, link in links {
    invariant jobs.size == order.size and can_lay_out(jobs, limit)
    invariant every position, job in jobs { job.slots == steps[order[position]].slots }
    invariant every done in links[..at] { jobs[done.to].needs.has(done.from) }

    jobs[link.to].needs.push(link.from)
  }

  layout = lay_out(jobs, limit)
  root = assemble(block.each_step(order), layout)
  prove every to in 0..order.size {
    every from in 0..to {
      if dependencies.is_needed(order[from], order[to]) {
        runs_before(root, order[from], order[to])
      }
    }
  } by {
    prove jobs[to].needs.has(from)
  }

  root
}

// A tie goes to the blocks that run fewer steps in a row, and then to the first.
fn quicker(take first: Block, take second: Block, steps: [Step]) -> Block {
  proved require are_valid(steps) and is_measurable(first, steps) and is_measurable(second, steps)
  claim result == old first or result == old second

  if (duration_of(second, steps), longest_sequence(second))
      < (duration_of(first, steps), longest_sequence(first)) {
    return second
  }

  first
}

pub spec fn can_fit(steps: [Step], dependencies: Dependencies, stretch: [Int], limit: Int) -> Bool {
  can_arrange(steps, dependencies, stretch)
    and stretch.size <= max_steps
    and are_valid(steps)
    and widest(steps) <= limit
}
