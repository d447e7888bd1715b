// How good the plans are.

import regroup
import ./model
import ./samples { Sample, random_sample, small_world }

fn expect_no_needless_order(sample: Sample) {
  pairs = model.ordered_pairs(regroup.plan(sample.steps, sample.barriers).root)
  expect (pairs == model.required_pairs(sample)) == model.fits_in_blocks(sample)
}

test "five steps get exactly their required order, if blocks can give that" {
  for sample in small_world() { expect_no_needless_order(sample) }
}

test "random steps get exactly their required order, if blocks can give that" (seed: u64) {
  expect_no_needless_order(random_sample(seed, 14))
}
