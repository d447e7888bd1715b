// What a plan says about waiting.

import regroup { Wait }
import ./model
import ./samples { Sample, random_sample, small_world, step, tangled_sample, tied_sample }

test "a wait names the step, how long it waits and what for" {
  plan = regroup.plan([
    step(5, writes: "a"),
    step(7, writes: "b"),
    step(6, reads: "a"),
    step(4, reads: "a b"),
  ])

  expect plan.waits == [Wait { step: 2, ready: 5s, start: 7s, behind: 1 }]
  expect plan.duration == 13s and plan.critical_path == 11s and plan.delay() == 2s
}

test "a wait is reported even if it doesn't delay the end" {
  plan = regroup.plan([
    step(5, writes: "a"),
    step(7, writes: "b"),
    step(6, reads: "a"),
    step(9, reads: "a b"),
  ])

  expect plan.waits == [Wait { step: 2, ready: 5s, start: 7s, behind: 1 }]
  expect plan.delay() == 0s
}

test "waiting at a barrier isn't blamed on the nesting" {
  plan = regroup.plan([step(5), step(1), step(2)], barriers: [2])
  expect plan.waits.is_empty() and plan.critical_path == 7s and plan.delay() == 0s
}

fn expect_exact_waits(sample: Sample) {
  steps = sample.steps
  plan = regroup.plan(steps, sample.barriers)
  ordered = model.ordered_pairs(plan.root)
  required = model.required_pairs(sample)
  finishes = model.finishes(steps, (a, b) => ordered.has((a, b)))

  var expected = List<(Int, Duration, Duration)>()
  for b in 0..steps.size {
    ready =
      model.latest(List.filled_by(b, a => if required.has((a, b)) { finishes[a] } else { 0s }))
    start = finishes[b] - steps[b].duration
    if start != ready { expected.push((b, ready, start)) }
  }

  expect plan.waits.map(wait => (wait.step, wait.ready, wait.start)) == expected
  for wait in plan.waits {
    expect ordered.has((wait.behind, wait.step)) and not required.has((wait.behind, wait.step))
    expect finishes[wait.behind] == wait.start
  }

  expect plan.critical_path == model.latest(model.finishes(steps, (a, b) => required.has((a, b))))
  expect 0s <= plan.delay()
  expect plan.delay().micros() <= plan.waits.sum(wait => (wait.start - wait.ready).micros())
}

test "the waits are exact however five steps depend on each other" {
  for sample in small_world() { expect_exact_waits(sample) }
}

test "the waits are exact for random steps and barriers" (seed: u64) {
  expect_exact_waits(random_sample(seed, 40))
  expect_exact_waits(tangled_sample(seed, 30))
  expect_exact_waits(tied_sample(seed, 30))
}
