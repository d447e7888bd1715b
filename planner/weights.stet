// The numbers that stand for steps' durations while blocks are chosen. They never reach a plan,
// whose times are all worked out from the estimates.

import ./block { estimate }
import ./bounds { max_weight }
import ./effort { max_thorough_size }
import ./step { Step }

// Each step adds one moment. A key of an order is one chain of steps less another, so two keys can
// differ by nearly twice a tangle's size in moments. That has to stay under a microsecond.
pub const moments_per_microsecond = 2 * max_thorough_size

pub type Weighing =
  | as_estimated     // A weight is in microseconds.
  | a_moment_longer  // A weight is in moments, and has one more than the estimate.

pub spec fn are_weights(weights: [i128]) -> Bool {
  every weight in weights { 0 <= weight <= max_weight }
}

// Returns the weight of each step of a run.
pub fn weights_of(steps: [Step], run: [Int], weighing: Weighing) -> List<i128> {
  proved require every step in steps { step.duration >= 0s }
  proved require every index in run { 0 <= index < steps.size }
  claim result.size == run.size and are_weights(result)
  claim if weighing is :a_moment_longer { have_moments(result, steps, run) }

  run.map(index => weigh(steps[index].duration, 1, weighing))
}

// The weight of this many steps in a row, which take this long in all.
pub fn weigh(duration: Duration, count: Int, weighing: Weighing) -> i128 {
  claim if duration >= 0s and count >= 0 { 0 <= result <= max_weight }

  micros = i128(duration.micros())
  match weighing {
    :as_estimated => micros
    :a_moment_longer => micros * moments_per_microsecond + count
  }
}

// No number of moments outweighs a microsecond. Of two chains of steps, the one that's quicker by
// the estimates weighs less, and if those tie, the one with fewer steps does.
pub proof fn moments_only_break_ties(steps: [Step], a: [Int], b: [Int]) {
  require every step in steps { step.duration >= 0s }
  require every index in a { 0 <= index < steps.size }
  require every index in b { 0 <= index < steps.size }
  require a.size <= max_thorough_size and b.size <= max_thorough_size

  spec weights_of_a = weights_of(steps, a, :a_moment_longer)
  spec weights_of_b = weights_of(steps, b, :a_moment_longer)
  claim (weights_of_a.sum() < weights_of_b.sum())
    == (time_of(steps, a) < time_of(steps, b)
      or (time_of(steps, a) == time_of(steps, b) and a.size < b.size))

  // Each chain weighs its estimates, and a moment for each step.
  moments_add_up(weights_of_a, steps, a)
  moments_add_up(weights_of_b, steps, b)
}

spec fn time_of(steps: [Step], chain: [Int]) -> Int { chain.sum(index => estimate(steps, index)) }

pub spec fn have_moments(weights: [i128], steps: [Step], run: [Int]) -> Bool {
  weights.size == run.size and every at, index in run {
    weights[at] == estimate(steps, index) * moments_per_microsecond + 1
  }
}

proof fn moments_add_up(weights: [i128], steps: [Step], chain: [Int]) {
  require have_moments(weights, steps, chain)
  claim weights.sum() == time_of(steps, chain) * moments_per_microsecond + chain.size

  if chain.size > 0 {
    moments_add_up(weights[..chain.size - 1], steps, chain[..chain.size - 1])
  }
}
