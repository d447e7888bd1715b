// Decides how hard a tangle is searched.

import ./step { Step }
import ./time_order { TimeOrder }
import ./weights { Weighing }

// A tangle with more steps than this is large, and slow to search. Its moments could also add up
// to more than a microsecond.
pub const max_thorough_size = 1_000

// A tangle's cuts are compared by the weights of `cut_by`. It's searched as written, and then in
// each of the `orders`, once for each weighing in `order_by`.
//
// Moments settle which of two steps goes first where the estimates tie. Estimates of zero need
// that, but it can also make the best cuts slower, so a thorough search then tries each order
// without them. Those come last, since one may tie and yet leave instant steps in sequence beside a
// long one.
pub table Effort    | cut_by: Weighing | orders: [TimeOrder] | order_by: [Weighing] {
  thorough          | :a_moment_longer | TimeOrder.all       | [:a_moment_longer, :as_estimated]
  large             | :as_estimated    | [:middle]           | [:as_estimated]

  // With no estimates for the moments to outweigh, they just stand in for equal ones.
  large_unestimated | :a_moment_longer | [:middle]           | [:a_moment_longer]
}

pub fn effort_for(steps: [Step], tangle: [Int]) -> Effort {
  proved require every index in tangle { 0 <= index < steps.size }

  if tangle.size <= max_thorough_size { return :thorough }
  if tangle.any(index => steps[index].duration > 0s) { :large } else { :large_unestimated }
}
