import ../tests/model
import ../tests/samples { Sample, step, tied_sample }

fn expect_first_of_the_quickest(tangle: [Step]) {
  // A last step that needs all the others makes sure that they're connected, as a search expects.
  steps = tangle + [Step { ..step(1), reads: tangle.flat_map(each_step => each_step.writes) }]
  sample = Sample { steps }
  longer = model.a_moment_longer(sample)
  orders = model.orders(longer) + model.orders(sample)
  expect orders.min_by(order => model.best_by_cutting(longer, order))
    == best_order(steps, Dependencies.of(steps), orders[0]).0
}

test "a tie that remains goes to the first order, as NOTES.md lists them" (seed: u64) {
  expect_first_of_the_quickest(tied_sample(seed, 12).steps)
}
