// Chooses the order in which a tangle is cut.

import ./dependencies { Dependencies }
import ./search { Search }
import ./step { Step, has_valid_estimates }
import ./time_order { TimeOrder, in_time_order }

// A tangle with more steps than this is slow to search, so it's only searched in two orders.
const max_thorough_size = 1_000

// Searches a tangle in several orders, and returns the first of the quickest, with its search.
pub fn best_order(steps: [Step], dependencies: Dependencies, tangle: [Int]) -> (List<Int>, Search) {
  proved require dependencies.is_run(tangle) and tangle.size > 1
  proved require dependencies.needs.size == steps.size and has_valid_estimates(steps)
  claim is_order_of(result.0, tangle, dependencies) and result.1.can_cut(result.0)

  var best = (copy tangle, Search(steps, tangle, dependencies.links_within(tangle)))
  for order in other_orders(steps, dependencies, tangle) {
    invariant is_order_of(best.0, tangle, dependencies) and best.1.can_cut(best.0)

    search = Search(steps, order, dependencies.links_within(order))
    if search.duration < best.1.duration { best = (order, search) }
  }

  best
}

// The orders to try after the written one, without repeats.
fn other_orders(steps: [Step], dependencies: Dependencies, tangle: [Int]) -> List<List<Int>> {
  proved require dependencies.is_run(tangle)
  proved require dependencies.needs.size == steps.size and has_valid_estimates(steps)
  claim every order in result { is_order_of(order, tangle, dependencies) }

  if tangle.size > max_thorough_size {
    return [in_time_order(steps, dependencies, tangle, :middle)]
  }

  var orders = List<List<Int>>()
  for kind in TimeOrder.all {
    order = in_time_order(steps, dependencies, tangle, kind)
    if order != tangle { orders.push_unique(order) }
  }

  orders
}

// Whether these are a tangle's steps, each after those that it needs.
pub spec fn is_order_of(order: [Int], tangle: [Int], dependencies: Dependencies) -> Bool {
  is_permutation(order, tangle) and dependencies.is_run(order)
}
