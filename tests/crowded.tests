// How good the plans are when the usual blocks are over the limit.

import regroup { Step }
import ./model
import ./samples {
  Sample, limited_sample, nested_sample, packages, random_sample, services, small_world, step,
  tangled_sample, tied_sample, with_slots,
}

fn expect_no_slower_than_waves(steps: [Step], limit: Int) {
  if regroup.plan(steps).peak <= limit { return }
  expect regroup.plan(steps, limit: limit).duration <= model.time_of_waves(steps, limit)
}

test "waves never beat the plan, however five steps depend on each other" {
  for sample in small_world() {
    for limit in 2..=3 { expect_no_slower_than_waves(sample.steps, limit) }
  }
}

test "waves never beat the plan for random steps, in seconds or in microseconds" (seed: u64) {
  limit = 1 + Int(seed % 7)
  for sample in [random_sample(seed, 40), tangled_sample(seed, 30), tied_sample(seed, 30)] {
    expect_no_slower_than_waves(sample.steps, limit)
    tiny = sample.steps.map(step => Step { ..step, duration: step.duration.seconds() * 1us })
    expect_no_slower_than_waves(tiny, limit)
  }
}

// Tries each limit that every step fits in, and that the usual blocks are over.
fn expect_no_slower_than_turns(sample: Sample) {
  steps = sample.steps
  edges = ([0, steps.size] + sample.barriers).sorted()
  stretches = List.filled_by(edges.size - 1, at => copy steps[edges[at]..edges[at + 1]])
  usual = stretches.map(stretch => regroup.plan(stretch).root)
  widest = steps.map(each_step => each_step.slots).max() else 1
  for limit in widest..regroup.plan(steps, sample.barriers).peak {
    var in_turns = 0s
    for at, stretch in stretches { in_turns += model.taking_turns(usual[at], stretch, limit).0 }
    expect regroup.plan(steps, sample.barriers, limit).duration <= in_turns
  }
}

test "taking turns never beats the plan for long and short parts side by side" (seed: u64) {
  expect_no_slower_than_turns(with_slots(nested_sample(seed), each(1, 3), seed))
}

test "taking turns never beats the plan for random steps, slots and barriers" (seed: u64) {
  expect_no_slower_than_turns(limited_sample(seed, 20))
}

test "taking turns never beats the plan for unrelated steps of several slots" (seed: u64) {
  steps = tied_sample(seed, 12).steps.map(each_step => Step { ..each_step, reads: [] })
  expect_no_slower_than_turns(with_slots(Sample { steps }, 5, seed))
}

test "taking turns can be the quickest that's tried, and still miss" {
  steps: List<Step> = [
    step(3, writes: "a"),
    step(2),
    step(7, writes: "c"),
    step(11, reads: "a"),
    step(18),
    step(10, reads: "a c"),
  ]

  expect regroup.plan(steps, limit: 3).duration == 20s
  expect model.best_within(Sample { steps }, 3) == 18s
}

// The instant steps have more moments in all than there are in a microsecond.
test "moments don't make a plan slower than waves" {
  micros = [5, 4, 3, 3, 1] + List.filled(4_500, 0)
  steps = micros.map(count => Step { name: "", duration: count * 1us })
  expect regroup.plan(steps, limit: 2).duration == 8us
}

test "twelve jobs of three steps each run two to a slot" {
  steps = List.filled_by(36, at => {
    job = at / 3
    step(if at % 3 == job % 3 { 10 } else { 1 }, writes: "{job}")
  })

  plan = regroup.plan(steps, limit: 6)
  expect plan.duration == 24s and plan.floor == 24s
  expect model.time_of_waves(steps, 6) == 30s
}

test "a build of a hundred packages does clearly better than waves" {
  (limit, floor, recorded, at_most, waves) =
    each((8, 871s, 876s, 915s, 975s), (16, 435.5s, 530s, 540s, 598s))
  plan = regroup.plan(packages(100), limit: limit)
  expect plan.duration <= at_most and plan.peak <= limit
  expect plan.floor == floor and plan.critical_path == 305s
  expect plan.duration == recorded
  expect model.time_of_waves(packages(100), limit) == waves
}

test "that build does well if each test takes two slots" {
  plan = regroup.plan(packages(100, test_slots: 2), limit: 8)
  expect plan.duration <= 1_400s and plan.peak <= 8
  expect plan.floor == 1_306.5s and plan.critical_path == 305s
}

test "that build keeps its usual blocks with 200 slots, and is as quick with one fewer" {
  plan = regroup.plan(packages(100), limit: 200)
  expect plan.root == regroup.plan(packages(100)).root and plan.duration == 312s
  expect regroup.plan(packages(100), limit: 199).duration == 312s
}

test "a long step runs beside others that need short ones first" {
  steps: List<Step> = [
    step(1),
    step(1, writes: "a"),
    step(1, reads: "a", writes: "b"),
    step(16, reads: "b"),
    step(16, reads: "b"),
    step(18),
  ]

  expect regroup.plan(steps, limit: 3).duration <= 20s
  expect model.time_of_waves(steps, 3) == 35s
}

test "a lint adds just its own second to services that fill the limit" {
  steps = services([1, 2, 4, 8], shards: 2)
  expect regroup.plan(steps, limit: 8).duration == 3_600s

  lint = Step { ..step(1), slots: each(1, 3) }
  expect regroup.plan(each(steps + [lint], [lint] + steps), limit: 8).duration == 3_601s
}

test "that lint waits for slots until the services finish" {
  steps = services([1, 2, 4, 8], shards: 2) + [step(1)]
  plan = regroup.plan(steps, limit: 8)
  expect plan.duration == 3_601s and plan.floor == 3_600.125s and plan.peak == 8
  expect plan.waits.map(wait => (wait.step, wait.ready, wait.start, wait.is_for_slots))
    == [(30, 0s, 3_600s, true)]

  roomy = regroup.plan(steps, limit: 9)
  expect roomy.duration == 3_600s and roomy.peak == 9 and roomy.waits.is_empty()
}

test "many lints add just the turns that they fill" {
  four = services([1, 3, 9, 30], shards: 4) + List.filled(30, step(1))
  expect regroup.plan(four, limit: 16).duration == 3_602s

  eight = services([1, 2, 4, 8, 16, 32, 64, 128], shards: 8) + List.filled(1_000, step(1))
  expect regroup.plan(eight, limit: 64).duration <= 3_616s
}

test "short steps add just their own time to services between a checkout and a release" {
  work = services([1, 2, 4, 8], shards: 2) + [step(1, writes: "a"), step(1, "a", "b")]
  steps = [step(10, writes: "code")]
    + work.map(each_step => Step { ..each_step, reads: each_step.reads + ["code"] })
    + [Step { ..step(5), reads: work.flat_map(each_step => each_step.writes) }]
  expect regroup.plan(steps, limit: 8).duration <= 3_617s
}

test "no blocks within the limit beat the floor, and the plan is one of those blocks" (seed: u64) {
  sample = limited_sample(seed, 7)
  limit = sample.limit else panic("no limit")
  plan = regroup.plan(sample.steps, sample.barriers, limit)
  expect plan.floor <= model.best_within(sample, limit) <= plan.duration
}

test "most plans in one random draw are the best" {
  var misses = 0, worst_percent = 0
  for seed in 0..300 {
    sample = tangled_sample(u64(seed), 7)
    planned = regroup.plan(sample.steps, limit: 2).duration
    best = model.best_within(sample, 2)
    if planned > best { misses += 1 }
    worst_percent = max(worst_percent, 100 * (planned - best).seconds() / best.seconds())
  }

  expect misses == 17 and worst_percent == 26
}
