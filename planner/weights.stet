// The numbers that stand for steps' durations while a tangle's cuts are chosen. They never reach a
// plan, whose times are all worked out from the estimates.

import ./step { Step }

// A tangle with more steps than this is slow to search, so it gets fewer orders, and no moments.
pub const max_thorough_size = 1_000

// Each step adds one moment. A key of an order is one chain of steps less another, so two keys can
// differ by nearly twice a tangle's size in moments. That has to stay under a microsecond.
const moments_per_microsecond = 2 * max_thorough_size

pub type Weighing =
  | as_estimated     // A weight is in microseconds.
  | a_moment_longer  // A weight is in moments, and has one more than the estimate.

pub spec fn are_weights(weights: [i128]) -> Bool {
  every weight in weights { 0 <= weight <= 1 << 72 }
}

// Returns the weight of each step of a run.
pub fn weights_of(steps: [Step], run: [Int], weighing: Weighing) -> List<i128> {
  proved require every step in steps { step.duration >= 0s }
  proved require every index in run { 0 <= index < steps.size }
  claim result.size == run.size and are_weights(result)

  run.map(index => {
    estimate = i128(steps[index].duration.micros())
    match weighing {
      :as_estimated => estimate
      :a_moment_longer => estimate * moments_per_microsecond + 1
    }
  })
}
