// What a plan says about slots, and how it keeps a limit.

import regroup { Plan }
import ./model
import ./samples { random_sample, tangled_sample, with_slots }

test "the peak is the most slots that any steps could hold at once" (seed: u64) {
  sample = with_slots(each(random_sample(seed, 14), tangled_sample(seed, 12)), 9, seed)
  plan = regroup.plan(sample.steps, sample.barriers)
  expect plan.peak == model.most_at_once(plan.root, sample.steps)
}

test "with no limit, slots only change the peak" (seed: u64) {
  sample = random_sample(seed, 40)
  plain = regroup.plan(sample.steps, sample.barriers)
  heavy = regroup.plan(with_slots(sample, 1_000_000, seed).steps, sample.barriers)
  expect Plan { ..heavy, peak: plain.peak } == plain
}
