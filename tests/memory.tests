// How much memory planning takes.

import random
import regroup { Plan, Step }
import tasks
import ./samples { Sample, random_sample }

// Plans in a task that's stopped if it holds more than this many bytes.
fn plan_within(bytes: Int, sample: Sample) -> Plan {
  limits = tasks.Limits { memory: bytes }
  tasks.isolated(limits, () => regroup.plan(sample.steps, sample.barriers))
}

test "two steps that name a folder once for each of its files need little memory" {
  steps = [
    Step { name: "back up", duration: 1s, reads: List.filled(2_000, "out") },
    Step { name: "rebuild", duration: 1s, writes: List.filled(2_000, "out") },
  ]

  expect plan_within(1 << 20, Sample { steps }).root == :in_order([:step(0), :step(1)])
}

// Lists each item at least once, and mixes up to `extra` more of them in.
fn with_repeats<T: Copy + Owned>(items: [T], extra: Int, edit rng: random.Rng) -> List<T> {
  if items.is_empty() { return [] }
  var repeated = items + List.filled_by(rng.below(extra + 1), _ => items[rng.below(items.size)])
  rng.shuffle(edit repeated)
  repeated
}

test "repeats don't change a plan, and only take memory in proportion to their number" (seed: u64) {
  sample = random_sample(seed, 12)
  var rng = random.new(seed +% 1)
  steps = sample.steps.map(step => Step {
    ..step,
    reads: with_repeats(step.reads, 400, edit rng),
    writes: with_repeats(step.writes, 400, edit rng),
  })

  barriers = with_repeats(sample.barriers, 400, edit rng)
  entries = barriers.size + steps.sum(step => step.reads.size + step.writes.size)
  expect plan_within((64 << 10) + 64 * entries, Sample { steps, barriers })
    == regroup.plan(sample.steps, sample.barriers)
}
