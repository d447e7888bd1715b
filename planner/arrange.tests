import ../tests/model
import ../tests/samples { Sample, random_sample, small_world, tangled_sample }
import ./weights { weights_of }

fn expect_best_cuts_of_written_order(sample: Sample) {
  steps = sample.steps
  dependencies = Dependencies.of(steps)
  run = List.filled_by(steps.size, index => index)
  search = Search(run, weights_of(steps, run, :as_estimated), dependencies.links_within(run))
  root = arrange(steps, dependencies, run, search)
  expect block.duration_of(root, steps) == model.best_by_cutting(sample, run)
}

test "a search of five steps finds the best cuts of the order that it's given" {
  for sample in small_world() { expect_best_cuts_of_written_order(sample) }
}

test "a search of random steps finds the best cuts of the order that it's given" (seed: u64) {
  expect_best_cuts_of_written_order(Sample { steps: random_sample(seed, 14).steps })
  expect_best_cuts_of_written_order(tangled_sample(seed, 12))
}
