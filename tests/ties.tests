// Which plan is taken where several are equally quick.

import regroup
import ./model
import ./samples {
  all_lasting, jobs, limited_sample, packages, random_sample, tangled_sample, tied_sample,
}

test "jobs whose estimates are all equal overlap, even if those are zero" {
  estimate = each(0s, 1us)
  steps = all_lasting(estimate, each(jobs(20), jobs(20).reversed()))
  plan = regroup.plan(steps)
  expect plan.duration == estimate * 2 and plan.critical_path == estimate * 2
  expect plan.waits.is_empty()
  expect model.time_of(plan.root, all_lasting(1s, steps)) == 2s
}

test "jobs overlap if only one step has an estimate" {
  var steps = all_lasting(0s, jobs(20))
  steps[0].duration = 5s
  plan = regroup.plan(steps)
  expect plan.duration == 5s and plan.critical_path == 5s
  expect model.time_of(plan.root, all_lasting(1s, steps)) <= 3s
}

test "estimates of zero get the same blocks as any equal ones" (seed: u64) {
  for sample in [random_sample(seed, 40), tangled_sample(seed, 30)] {
    root = regroup.plan(all_lasting(0s, sample.steps), sample.barriers).root
    for estimate in [1us, 7s, 900 * 365 * 24h] {
      expect regroup.plan(all_lasting(estimate, sample.steps), sample.barriers).root == root
    }
  }
}

test "estimates of zero get the same blocks as any equal ones with a limit too" (seed: u64) {
  sample = limited_sample(seed, 30)
  root = regroup.plan(all_lasting(0s, sample.steps), sample.barriers, sample.limit).root
  for estimate in [1us, 7s, 900 * 365 * 24h] {
    steps = all_lasting(estimate, sample.steps)
    expect regroup.plan(steps, sample.barriers, sample.limit).root == root
  }
}

test "no way of cutting beats the plan if every step takes a moment longer" (seed: u64) {
  sample = tied_sample(seed, 12)
  longer = model.a_moment_longer(sample)
  plan = regroup.plan(sample.steps)
  time = model.time_of(plan.root, longer.steps)
  for order in model.orders(sample) + model.orders(longer) {
    expect plan.duration <= model.best_by_cutting(sample, order)
    expect time <= model.best_by_cutting(longer, order)
  }
}

test "a build that's one tangle of 1,001 steps overlaps with no estimates" {
  set_time_limit(120s)
  plan = regroup.plan(all_lasting(0s, packages(250)))
  equal = regroup.plan(all_lasting(1s, packages(250)))
  expect plan.root == equal.root and plan.duration == 0s
  expect equal.duration == 12s  // So the blocks run twelve steps in a row.
}
