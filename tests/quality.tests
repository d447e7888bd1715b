// How good the plans are.

import regroup
import ./model
import ./samples { Sample, random_sample, small_world }

fn expect_no_needless_order(sample: Sample) {
  pairs = model.ordered_pairs(regroup.plan(sample.steps, sample.barriers).root)
  expect (pairs == model.required_pairs(sample)) == model.fits_in_blocks(sample)
}

test "five steps get exactly their required order, if blocks can give that" {
  for sample in small_world() { expect_no_needless_order(sample) }
}

test "random steps get exactly their required order, if blocks can give that" (seed: u64) {
  expect_no_needless_order(random_sample(seed, 14))
}

fn expect_best_cuts(sample: Sample) {
  expect regroup.plan(sample.steps, sample.barriers).duration == model.best_by_cutting(sample)
}

test "no way of cutting five steps beats the plan" {
  for sample in small_world() { expect_best_cuts(sample) }
}

test "no way of cutting random steps beats the plan" (seed: u64) {
  expect_best_cuts(random_sample(seed, 14))
}
