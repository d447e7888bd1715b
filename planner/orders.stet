// The orders in which a tangle is searched.

import ./dependencies { Dependencies }
import ./effort { Effort }
import ./search { Search }
import ./step { Step, has_valid_estimates }
import ./time_order { in_time_order }
import ./weights { weights_of }

// Searches a tangle in one order. The results for different orders are in the same unit.
pub fn search_in(
  steps: [Step],
  dependencies: Dependencies,
  order: [Int],
  effort: Effort,
) -> Search {
  proved require dependencies.is_run(order) and order.size > 1
  proved require dependencies.needs.size == steps.size and has_valid_estimates(steps)
  claim result.can_cut(order)

  weights = weights_of(steps, order, effort.cut_by)
  Search(order, weights, dependencies.links_within(order))
}

// The orders to try after the written one, without repeats.
pub fn other_orders(
  steps: [Step],
  dependencies: Dependencies,
  tangle: [Int],
  effort: Effort,
) -> List<List<Int>> {
  proved require dependencies.is_run(tangle)
  proved require dependencies.needs.size == steps.size and has_valid_estimates(steps)
  claim every order in result { is_order_of(order, tangle, dependencies) }

  var orders = List<List<Int>>()
  for weighing in effort.order_by {
    weights = weights_of(steps, tangle, weighing)
    for kind in effort.orders {
      order = in_time_order(dependencies, tangle, weights, kind)
      if order != tangle { orders.push_unique(order) }
    }
  }

  orders
}

// Whether these are a tangle's steps, each after those that it needs.
pub spec fn is_order_of(order: [Int], tangle: [Int], dependencies: Dependencies) -> Bool {
  is_permutation(order, tangle) and dependencies.is_run(order)
}
