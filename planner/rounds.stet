// Fits a crowded stretch by laying its steps out afresh, in rounds of lanes.

import ./arrange { can_fit, is_plan_of }
import ./assembly { assemble }
import ./block { Block, quicker, runs_before }
import ./dependencies { Dependencies }
import ./layout { Job, can_lay_out, lay_out }
import ./slots { peak }
import ./step { Step }
import ./time_order { TimeOrder, in_time_order }
import ./weights { Weighing, weights_of }

// Lays the steps out in each order by time, and returns the quickest blocks.
//
// Latest start puts the most urgent steps first, and usually wins. But it can put a long step in a
// round before the short ones that other long ones need, which the other orders don't.
pub fn in_rounds(
  steps: [Step],
  dependencies: Dependencies,
  stretch: [Int],
  limit: Int,
  weighing: Weighing,
) -> Block {
  proved require can_fit(steps, dependencies, stretch, limit)
  claim is_plan_of(result, dependencies, stretch) and peak(result, steps) <= limit

  weights = weights_of(steps, stretch, weighing)
  first = in_time_order(dependencies, stretch, weights, TimeOrder.all[0])
  var best = lay_out_steps(steps, dependencies, first, limit, weighing)
  for kind in TimeOrder.all[1..] {
    order = in_time_order(dependencies, stretch, weights, kind)
    best = quicker(best, lay_out_steps(steps, dependencies, order, limit, weighing), steps)
  }

  best
}

// Lays the steps out in this order, so that later ones fill the gaps that earlier ones leave.
fn lay_out_steps(
  steps: [Step],
  dependencies: Dependencies,
  order: [Int],
  limit: Int,
  weighing: Weighing,
) -> Block {
  proved require can_fit(steps, dependencies, order, limit)
  claim is_plan_of(result, dependencies, order) and peak(result, steps) <= limit

  weights = weights_of(steps, order, weighing)
  var jobs =
    List.filled_by(order.size, at => Job { weight: weights[at], slots: steps[order[at]].slots })
  links = dependencies.links_within(order)
  for at, link in links {
    invariant jobs.size == order.size and can_lay_out(jobs, limit)
    invariant every position, job in jobs { job.slots == steps[order[position]].slots }
    invariant every done in links[..at] { jobs[done.to].needs.has(done.from) }

    jobs[link.to].needs.push(link.from)
  }

  layout = lay_out(jobs, limit)
  root = assemble(block.each_step(order), layout)
  prove every to in 0..order.size {
    every from in 0..to {
      if dependencies.is_needed(order[from], order[to]) {
        runs_before(root, order[from], order[to])
      }
    }
  } by {
    prove jobs[to].needs.has(from)
  }

  root
}
