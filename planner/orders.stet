// The orders in which a tangle is searched.

import ./dependencies { Dependencies }
import ./search { Search }
import ./step { Step, has_valid_estimates }
import ./time_order { TimeOrder, in_time_order }
import ./weights { Weighing, max_thorough_size, weights_of }

// Searches a tangle in one order. The results for different orders are in the same unit.
pub fn search_in(steps: [Step], dependencies: Dependencies, order: [Int]) -> Search {
  proved require dependencies.is_run(order) and order.size > 1
  proved require dependencies.needs.size == steps.size and has_valid_estimates(steps)
  claim result.can_cut(order)

  weights = weights_of(steps, order, weighing_for(steps, order))
  Search(order, weights, dependencies.links_within(order))
}

// In a large tangle, moments could add up to more than a microsecond. But if there are no estimates
// for them to outweigh, they just stand in for equal ones.
fn weighing_for(steps: [Step], tangle: [Int]) -> Weighing {
  proved require every index in tangle { 0 <= index < steps.size }

  if tangle.size > max_thorough_size and tangle.any(index => steps[index].duration > 0s) {
    return :as_estimated
  }

  :a_moment_longer
}

// The orders to try after the written one, without repeats.
//
// Moments settle which of two steps goes first where the estimates tie. Estimates of zero need
// that, but it can also make the best cuts slower, so each order is then tried without them. Those
// come last, since one may tie and yet leave instant steps in sequence beside a long one.
pub fn other_orders(steps: [Step], dependencies: Dependencies, tangle: [Int]) -> List<List<Int>> {
  proved require dependencies.is_run(tangle)
  proved require dependencies.needs.size == steps.size and has_valid_estimates(steps)
  claim every order in result { is_order_of(order, tangle, dependencies) }

  if tangle.size > max_thorough_size {
    weights = weights_of(steps, tangle, weighing_for(steps, tangle))
    return [in_time_order(dependencies, tangle, weights, :middle)]
  }

  var orders = List<List<Int>>()
  for weighing in [Weighing.a_moment_longer, :as_estimated] {
    weights = weights_of(steps, tangle, weighing)
    for kind in TimeOrder.all {
      order = in_time_order(dependencies, tangle, weights, kind)
      if order != tangle { orders.push_unique(order) }
    }
  }

  orders
}

// Whether these are a tangle's steps, each after those that it needs.
pub spec fn is_order_of(order: [Int], tangle: [Int], dependencies: Dependencies) -> Bool {
  is_permutation(order, tangle) and dependencies.is_run(order)
}
