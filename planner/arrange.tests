import ../tests/model
import ../tests/samples { Sample, random_sample, small_world, step, tangled_sample, tied_sample }
import ./weights { weights_of }

fn expect_best_cuts_of_written_order(sample: Sample) {
  steps = sample.steps
  dependencies = Dependencies.of(steps)
  run = List.filled_by(steps.size, index => index)
  search = Search(run, weights_of(steps, run, :as_estimated), dependencies.links_within(run))
  root = arrange(steps, dependencies, run, search)
  expect block.duration_of(root, steps) == model.best_by_cutting(sample, run)
}

test "a search of five steps finds the best cuts of the order that it's given" {
  for sample in small_world() { expect_best_cuts_of_written_order(sample) }
}

test "a search of random steps finds the best cuts of the order that it's given" (seed: u64) {
  expect_best_cuts_of_written_order(Sample { steps: random_sample(seed, 14).steps })
  expect_best_cuts_of_written_order(tangled_sample(seed, 12))
}

fn expect_first_of_the_quickest(tangle: [Step]) {
  // A last step that needs all the others makes sure that they're connected, as a search expects.
  steps = tangle + [Step { ..step(1), reads: tangle.flat_map(each_step => each_step.writes) }]
  sample = Sample { steps }
  longer = model.a_moment_longer(sample)
  orders = model.orders(longer) + model.orders(sample)
  best = orders.min_by(order => model.best_by_cutting(longer, order)) else panic("no orders")
  dependencies = Dependencies.of(steps)
  expect untangle(steps, dependencies, orders[0])
    == arrange(steps, dependencies, best, search_in(steps, dependencies, best, :thorough))
}

test "a tie that remains goes to the first order, as NOTES.md lists them" (seed: u64) {
  expect_first_of_the_quickest(tied_sample(seed, 12).steps)
}
