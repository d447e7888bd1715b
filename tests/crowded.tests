// How good the plans are when the usual blocks are over the limit.

import regroup { Step }
import ./model
import ./samples { random_sample, small_world, tangled_sample, tied_sample }

fn expect_no_slower_than_waves(steps: [Step], limit: Int) {
  if regroup.plan(steps).peak <= limit { return }
  expect regroup.plan(steps, limit: limit).duration <= model.time_of_waves(steps, limit)
}

test "waves never beat the plan, however five steps depend on each other" {
  for sample in small_world() {
    for limit in 2..=3 { expect_no_slower_than_waves(sample.steps, limit) }
  }
}

test "waves never beat the plan for random steps, in seconds or in microseconds" (seed: u64) {
  limit = 1 + Int(seed % 7)
  for sample in [random_sample(seed, 40), tangled_sample(seed, 30), tied_sample(seed, 30)] {
    expect_no_slower_than_waves(sample.steps, limit)
    tiny = sample.steps.map(step => Step { ..step, duration: step.duration.seconds() * 1us })
    expect_no_slower_than_waves(tiny, limit)
  }
}

// The instant steps have more moments in all than there are in a microsecond.
test "moments don't make a plan slower than waves" {
  micros = [5, 4, 3, 3, 1] + List.filled(4_500, 0)
  steps = micros.map(count => Step { name: "", duration: count * 1us })
  expect regroup.plan(steps, limit: 2).duration == 8us
}
