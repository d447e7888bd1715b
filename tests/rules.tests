// The rules in NOTES.md, tried on many inputs.

import regroup { Block, Step }
import ./model
import ./samples {
  Sample, dense_sample, limited_sample, random_sample, replanned_sample, small_world,
  tangled_sample, tied_sample,
}

fn expect_rules_hold(sample: Sample) {
  steps = sample.steps
  plan = regroup.plan(steps, sample.barriers, sample.limit, sample.earlier)
  if sample.limit is some(limit) { expect plan.peak <= limit }
  expect model.steps_in(plan.root).sorted() == List.filled_by(steps.size, index => index)
  expect is_tidy(plan.root)

  pairs = model.ordered_pairs(plan.root)
  for b in 0..steps.size {
    for a in 0..b {
      if model.must_precede(sample, a, b) { expect pairs.has((a, b)) }
    }
  }

  expect plan.duration == model.time_of(plan.root, steps)
  expect plan.duration.micros() <= steps.sum(step => step.duration.micros())
}

// Whether each block has at least two parts, and none of its own kind.
fn is_tidy(block: Block) -> Bool {
  match block {
    :step(_) => true
    :in_order(parts) =>
      parts.size > 1 and parts.all(part => part is not :in_order(_) and is_tidy(part))
    :together(parts) =>
      parts.size > 1 and parts.all(part => part is not :together(_) and is_tidy(part))
  }
}

test "the rules hold however five steps depend on each other" {
  for sample in small_world() { expect_rules_hold(sample) }
}

test "the rules hold for random steps and barriers" (seed: u64) {
  expect_rules_hold(random_sample(seed, 40))
  expect_rules_hold(tangled_sample(seed, 30))
  expect_rules_hold(tied_sample(seed, 30))
}

test "the rules hold for five steps with two slots, however they depend on each other" {
  for sample in small_world() { expect_rules_hold(Sample { ..sample, limit: 2 }) }
}

test "the rules hold for random steps with a limit" (seed: u64) {
  expect_rules_hold(limited_sample(seed, 30))
}

test "the rules hold for steps with many needs" (seed: u64) {
  expect_rules_hold(dense_sample(seed))
}

test "the rules hold with earlier blocks, whatever has changed since" (seed: u64) {
  expect_rules_hold(replanned_sample(seed, 30))
}

test "names, and barriers that repeat or are at either end, don't change a plan" (seed: u64) {
  sample = random_sample(seed, 40)
  renamed = sample.steps.map(step => Step { ..step, name: "same" })
  barriers = [sample.steps.size] + sample.barriers.reversed() + sample.barriers + [0]
  expect regroup.plan(renamed, barriers) == regroup.plan(sample.steps, sample.barriers)
}

test "a step that writes a thing gets the same plan if it also reads it" (seed: u64) {
  sample = random_sample(seed, 40)
  reading = sample.steps.map(step => Step { ..step, reads: step.reads + step.writes })
  expect regroup.plan(reading, sample.barriers) == regroup.plan(sample.steps, sample.barriers)
}

test "reads that add no dependency don't change a plan" (seed: u64) {
  sample = dense_sample(seed)
  pairs = model.required_pairs(sample)
  var fewest = copy sample.steps, most = copy sample.steps
  for b in 0..sample.steps.size {
    upstream = List.filled_by(b, a => a).filter(a => pairs.has((a, b)))
    direct = upstream.filter(a => not upstream.any(between => pairs.has((a, between))))
    fewest[b].reads = direct.map(a => "{a}")
    most[b].reads = upstream.map(a => "{a}")
  }

  plan = regroup.plan(fewest, limit: sample.limit)
  expect regroup.plan(sample.steps, limit: sample.limit) == plan
  expect regroup.plan(most, limit: sample.limit) == plan
}
