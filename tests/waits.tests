// What a plan says about waiting.

import regroup { Step, Wait }
import ./model
import ./samples {
  Sample, limited_sample, random_sample, replanned_sample, small_world, step, steps_in_readme,
  tangled_sample, tied_sample,
}

test "a wait names the step, how long it waits and what for" {
  plan = regroup.plan([
    step(5, writes: "a"),
    step(7, writes: "b"),
    step(6, reads: "a"),
    step(4, reads: "a b"),
  ])

  expect plan.waits == [Wait { step: 2, ready: 5s, start: 7s, behind: 1 }]
  expect plan.duration == 13s and plan.critical_path == 11s and plan.delay() == 2s
}

test "a wait is reported even if it doesn't delay the end" {
  plan = regroup.plan([
    step(5, writes: "a"),
    step(7, writes: "b"),
    step(6, reads: "a"),
    step(9, reads: "a b"),
  ])

  expect plan.waits == [Wait { step: 2, ready: 5s, start: 7s, behind: 1 }]
  expect plan.delay() == 0s
}

test "waiting at a barrier isn't blamed on the nesting" {
  plan = regroup.plan([step(5), step(1), step(2)], barriers: [2])
  expect plan.waits.is_empty() and plan.critical_path == 7s and plan.delay() == 0s
}

test "with one slot, all but one of five unrelated steps wait for it" {
  waits = regroup.plan([step(5), step(4), step(3), step(3), step(1)], limit: 1).waits
  expect waits.size == 4 and waits.all(wait => wait.is_for_slots)
}

test "a wait isn't for slots if one is free" {
  plan = regroup.plan(steps_in_readme(), barriers: [4], limit: 2)
  expect plan.root == regroup.plan(steps_in_readme(), barriers: [4]).root
  expect plan.duration == 14s and plan.floor == 12s and plan.peak == 2
  expect plan.waits == [Wait { step: 1, ready: 5s, start: 7s, behind: 2, is_for_slots: false }]
}

test "with one slot, every wait is for it, and nothing is delayed" {
  plan = regroup.plan(steps_in_readme(), barriers: [4], limit: 1)
  expect plan.duration == 23s and plan.floor == 23s
  expect plan.critical_path == 12s and plan.delay() == 0s
  expect not plan.waits.is_empty() and plan.waits.all(wait => wait.is_for_slots)
}

test "a wait is for slots if too few are free, even if one is" {
  var steps = steps_in_readme()
  steps[1].slots = 2
  plan = regroup.plan(steps, barriers: [4], limit: 2)
  expect plan.root == :in_order([:together([:step(0), :step(2)]), :step(1), :step(3), :step(4)])
  expect plan.duration == 18s and plan.floor == 14.5s and plan.peak == 2
  expect plan.waits == [
    Wait { step: 1, ready: 5s, start: 7s, behind: 2, is_for_slots: true },
    Wait { step: 3, ready: 7s, start: 13s, behind: 1, is_for_slots: true },
  ]
}

// The samples' estimates are whole seconds, so nothing changes between one second and the next.
fn is_for_slots(wait: Wait, sample: Sample, finishes: [Duration]) -> Bool {
  limit = sample.limit else return false
  for second in wait.ready.seconds()..wait.start.seconds() {
    var free = limit
    for index, other in sample.steps {
      if finishes[index] - other.duration <= second * 1s < finishes[index] { free -= other.slots }
    }

    if free >= sample.steps[wait.step].slots { return false }
  }

  true
}

fn expect_exact_waits(sample: Sample) {
  steps = sample.steps
  plan = regroup.plan(steps, sample.barriers, sample.limit, sample.earlier)
  ordered = model.ordered_pairs(plan.root)
  required = model.required_pairs(sample)
  finishes = model.finishes(steps, (a, b) => ordered.has((a, b)))

  var expected = List<(Int, Duration, Duration)>()
  for b in 0..steps.size {
    ready =
      model.latest(List.filled_by(b, a => if required.has((a, b)) { finishes[a] } else { 0s }))
    start = finishes[b] - steps[b].duration
    if start != ready { expected.push((b, ready, start)) }
  }

  expect plan.waits.map(wait => (wait.step, wait.ready, wait.start)) == expected
  for wait in plan.waits {
    expect ordered.has((wait.behind, wait.step)) and not required.has((wait.behind, wait.step))
    expect finishes[wait.behind] == wait.start
    expect wait.is_for_slots == is_for_slots(wait, sample, finishes)
  }

  expect plan.critical_path == model.latest(model.finishes(steps, (a, b) => required.has((a, b))))
  expect 0s <= plan.delay()
  expect plan.delay().micros() <= plan.waits.sum(wait => (wait.start - wait.ready).micros())
}

test "the waits are exact however five steps depend on each other" {
  for sample in small_world() { expect_exact_waits(sample) }
}

test "the waits are exact for random steps and barriers" (seed: u64) {
  expect_exact_waits(random_sample(seed, 40))
  expect_exact_waits(tangled_sample(seed, 30))
  expect_exact_waits(tied_sample(seed, 30))
}

test "the waits are exact for five steps with two slots, however they depend on each other" {
  for sample in small_world() { expect_exact_waits(Sample { ..sample, limit: 2 }) }
}

test "the waits are exact for random steps with a limit" (seed: u64) {
  expect_exact_waits(limited_sample(seed, 30))
}

test "the waits are exact with earlier blocks" (seed: u64) {
  expect_exact_waits(replanned_sample(seed, 30))
}
