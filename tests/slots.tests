// What a plan says about slots, and how it keeps a limit.

import regroup { Block, Plan, Step }
import ./model
import ./samples {
  Sample, limited_sample, random_sample, step, tangled_sample, tied_sample, with_slots,
}

test "the peak is the most slots that any steps could hold at once" (seed: u64) {
  unlimited = [random_sample(seed, 14), tangled_sample(seed, 12)]
  for sample in unlimited.map(plain => with_slots(plain, 9, seed)) + [limited_sample(seed, 14)] {
    plan = regroup.plan(sample.steps, sample.barriers, sample.limit)
    expect plan.peak == model.most_at_once(plan.root, sample.steps)
  }
}

test "with no limit, slots only change the peak" (seed: u64) {
  sample = random_sample(seed, 40)
  plain = regroup.plan(sample.steps, sample.barriers)
  heavy = regroup.plan(with_slots(sample, 1_000_000, seed).steps, sample.barriers)
  expect Plan { ..heavy, peak: plain.peak } == plain
}

// The pairs that blocks order among steps[start..end], counting from the first of those.
fn pairs_among(root: Block, start: Int, end: Int) -> Set<(Int, Int)> {
  pairs = model.ordered_pairs(root).filter(((a, b)) => start <= a < end and start <= b < end)
  Set.of(pairs.map(((a, b)) => (a - start, b - start)))
}

test "a stretch that's within the limit keeps its blocks, even beside one that isn't" (seed: u64) {
  first = with_slots(tangled_sample(seed, 12), 3, seed).steps
  second = with_slots(tied_sample(seed +% 1, 12), 3, seed).steps
  alone = [regroup.plan(first), regroup.plan(second)]
  for at, usual in alone {
    root = regroup.plan(first + second, barriers: [12], limit: max(usual.peak, 3)).root
    expect pairs_among(root, 12 * at, 12 * at + 12) == model.ordered_pairs(usual.root)
  }
}

test "a limit that the usual blocks are within doesn't change them" (seed: u64) {
  sample = with_slots(random_sample(seed, 40), 3, seed)
  usual = regroup.plan(sample.steps, sample.barriers)
  for limit in [usual.peak, Int.max_value()] {
    expect regroup.plan(sample.steps, sample.barriers, limit).root == usual.root
  }
}

fn holding(slots: Int, seconds: Int) -> Step { Step { ..step(seconds), slots } }

test "five unrelated steps share out the slots that there are" {
  steps: List<Step> = [step(5), step(4), step(3), step(3), step(1)]
  (limit, duration, floor, peak) = each(
    (1, 16s, 16s, 1),
    (2, 8s, 8s, 2),
    (3, 6s, 5_333_334us, 3),
    (5, 5s, 5s, 5),
    (1_000_000_000_000, 5s, 5s, 5),
  )

  plan = regroup.plan(steps, limit: limit)
  expect plan.duration == duration and plan.floor == floor and plan.peak == peak
  expect plan.critical_path == 5s and plan.delay() == duration - floor
  if limit >= 5 { expect plan == regroup.plan(steps) }
}

test "steps of several slots fit around each other" {
  steps: List<Step> = [holding(3, 10), holding(1, 6), holding(1, 4), holding(4, 5)]
  plan = regroup.plan(steps, limit: 4)
  expect plan.duration == 15s and plan.floor == 15s and plan.peak == 4
  expect regroup.plan(steps).duration == 10s and regroup.plan(steps).peak == 9

  expect regroup.plan(steps, limit: 3) fails :too_many_slots(3)
  expect regroup.plan(steps, limit: 0) fails :limit_too_low(0)
  expect regroup.plan(steps + [step(-1)], limit: 0) fails :negative_duration(4)
  faulty = [steps[0], holding(each(0, 1_000_001), 6)] + steps[2..]
  expect regroup.plan(faulty) fails :slots_out_of_range(1)
}

test "steps with estimates of zero are spread over the slots" {
  plan = regroup.plan(List.filled(12, step(0)), limit: 4)
  expect plan.duration == 0s and plan.floor == 0s and plan.waits.is_empty() and plan.peak == 4
  expect model.time_of(plan.root, List.filled(12, step(1))) == 3s
}

test "the floor doesn't count a slot that a barrier leaves idle" {
  plan = regroup.plan(List.filled(4, step(4)), barriers: [3], limit: 2)
  expect plan.duration == 12s and plan.critical_path == 8s
  expect plan.floor == 8s and plan.delay() == 4s
  expect plan.root is :in_order([_, :step(3)]) and plan.waits.all(wait => wait.step != 3)
}

test "the longest steps can hold the most slots" {
  steps = List.filled(2, Step { name: "", duration: (1 << 59) * 1us, slots: 1_000_000 })
  plan = regroup.plan(steps, limit: 1_000_000)
  expect plan.duration.micros() == 1 << 60 and plan.floor.micros() == 1 << 60
  expect regroup.plan(steps, limit: Int.max_value()).floor.micros() == 1 << 59
}

test "the floor is the critical path, or else the least time that the work fits in" (seed: u64) {
  sample = limited_sample(seed, 30)
  limit = sample.limit else panic("no limit")
  plan = regroup.plan(sample.steps, sample.barriers, limit)
  usual = regroup.plan(sample.steps, sample.barriers)
  expect usual.floor == usual.critical_path and plan.critical_path == usual.critical_path
  expect plan.critical_path <= plan.floor <= plan.duration

  work = sample.steps.sum(each_step => each_step.duration.micros() * each_step.slots)
  expect work <= plan.floor.micros() * limit
  expect plan.floor == plan.critical_path or work > (plan.floor.micros() - 1) * limit
}
