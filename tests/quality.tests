// How good the plans are.

import regroup { Step }
import ./model
import ./samples { Sample, random_sample, small_world, tangled_sample, tied_sample }

fn expect_no_needless_order(sample: Sample) {
  pairs = model.ordered_pairs(regroup.plan(sample.steps, sample.barriers).root)
  expect (pairs == model.required_pairs(sample)) == model.fits_in_blocks(sample)
}

test "five steps get exactly their required order, if blocks can give that" {
  for sample in small_world() { expect_no_needless_order(sample) }
}

test "random steps get exactly their required order, if blocks can give that" (seed: u64) {
  expect_no_needless_order(random_sample(seed, 14))
}

fn expect_best_cuts(sample: Sample) {
  duration = regroup.plan(sample.steps, sample.barriers).duration
  for order in model.orders(sample) { expect duration <= model.best_by_cutting(sample, order) }
}

test "no way of cutting five steps, in any of the four orders, beats the plan" {
  for sample in small_world() { expect_best_cuts(sample) }
}

test "no way of cutting random steps, in any of the four orders, beats the plan" (seed: u64) {
  expect_best_cuts(random_sample(seed, 14))
  expect_best_cuts(tangled_sample(seed, 12))
}

// The search doesn't try every order, so this isn't promised. It records how the plans do on one
// draw of inputs, and misses.tests has some that are much worse.
test "these small plans are the best that any blocks can do" {
  for sample in small_world() {
    expect regroup.plan(sample.steps).duration == model.best_of_any_blocks(sample)
  }

  for seed in 0..300 {
    sample = tangled_sample(u64(seed), 9)
    expect regroup.plan(sample.steps).duration == model.best_of_any_blocks(sample)
  }
}

// The other tests' estimates are whole seconds, so they'd miss a search that rounded or clamped.
test "a tangle gets the same blocks in microseconds, or in centuries" (seed: u64) {
  steps = each(tangled_sample(seed, 12), tied_sample(seed, 12)).steps
  unit = each(1us, 100 * 365 * 24h)
  scaled = steps.map(step => Step { ..step, duration: unit * step.duration.seconds() })
  expect regroup.plan(scaled).root == regroup.plan(steps).root
}
