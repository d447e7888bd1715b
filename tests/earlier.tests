// When a plan keeps the blocks from last time's.

import random
import regroup { Block, Plan, Step, Wait }
import ./model
import ./samples {
  Sample, all_lasting, limited_sample, packages, replanned_sample, services, small_world, step,
  steps_in_readme,
}

fn blocks_in_readme() -> Block {
  :in_order([:together([:step(0), :step(2)]), :together([:step(1), :step(3)]), :step(4)])
}

fn readme_with(manual: Duration, announce: Duration = 1s) -> List<Step> {
  var steps = steps_in_readme()
  steps[3].duration = manual
  steps[4].duration = announce
  steps
}

fn expect_kept(earlier: Block, steps: [Step], barriers: [Int] = [], limit: Int? = none) -> Plan {
  plan = regroup.plan(steps, barriers, limit, earlier)
  expect plan.is_kept and plan.root == earlier
  plan
}

fn expect_fresh(earlier: Block, steps: [Step], barriers: [Int] = [], limit: Int? = none) -> Plan {
  plan = regroup.plan(steps, barriers, limit, earlier)
  expect not plan.is_kept and plan == regroup.plan(steps, barriers, limit)
  plan
}

test "blocks are kept if no estimate has changed" {
  plan = expect_kept(blocks_in_readme(), steps_in_readme(), barriers: [4])
  expect plan.duration == 14s
  expect regroup.plan(steps_in_readme(), barriers: [4]) == Plan { ..plan, is_kept: false }
}

test "blocks that are a little slower are kept, and the plan describes them" {
  steps = readme_with(manual: 1.5s)
  expect regroup.plan(steps, barriers: [4]).duration == 13.5s

  plan = expect_kept(blocks_in_readme(), steps, barriers: [4])
  expect plan.duration == 14s and plan.delay() == 2s
  expect plan.critical_path == 12s and plan.floor == 12s
  expect plan.waits == [Wait { step: 1, ready: 5s, start: 7s, behind: 2 }]
}

test "blocks that are over 5% slower give way to the fresh ones" {
  plan = expect_fresh(blocks_in_readme(), readme_with(manual: 1s), barriers: [4])
  expect plan.duration == 13s
  expect plan.waits == [Wait { step: 3, ready: 7s, start: 11s, behind: 1 }]
}

test "blocks may be just 5% slower, and no more" {
  exact = readme_with(manual: 1s, announce: 8s)
  expect regroup.plan(exact, barriers: [4]).duration == 20s
  expect expect_kept(blocks_in_readme(), exact, barriers: [4]).duration == 21s

  over = readme_with(manual: 1s, announce: 8s - 1us)
  expect expect_fresh(blocks_in_readme(), over, barriers: [4]).duration == 20s - 1us
}

test "blocks are compared with the fresh ones for today's limit" {
  var steps: List<Step> = [step(5), step(4), step(3), step(3), step(1)]
  earlier = regroup.plan(steps, limit: 2).root
  expect earlier
    == :together([:in_order([:step(0), :step(3)]), :in_order([:step(1), :step(2), :step(4)])])

  steps[1].duration = 5.1s
  expect regroup.plan(steps, limit: 2).duration == 9s
  kept = expect_kept(earlier, steps, limit: 2)
  expect kept.duration == 9.1s and kept.floor == 8.55s and kept.peak == 2

  // The last isn't for slots, since one is free from 8 s.
  expect kept.waits == [
    Wait { step: 2, ready: 0s, start: 5.1s, behind: 1, is_for_slots: true },
    Wait { step: 3, ready: 0s, start: 5s, behind: 0, is_for_slots: true },
    Wait { step: 4, ready: 0s, start: 8.1s, behind: 2, is_for_slots: false },
  ]

  fresh = expect_fresh(earlier, steps, limit: 5)
  expect fresh.duration == 5.1s and fresh.peak == 5
}

test "kept blocks may order steps that no longer depend on each other" {
  earlier = regroup.plan([step(100), step(1, writes: "x"), step(1, reads: "x")]).root
  expect earlier == :together([:step(0), :in_order([:step(1), :step(2)])])

  plan = expect_kept(earlier, [step(100), step(1, writes: "x"), step(1)])
  expect plan.duration == 100s and plan.peak == 2
  expect plan.waits == [Wait { step: 2, ready: 0s, start: 1s, behind: 1, is_for_slots: false }]
}

test "blocks are kept under a higher limit, and their wait is then no longer for slots" {
  steps = services([1, 2, 4, 8], shards: 2) + [step(1)]
  first = regroup.plan(steps, limit: 8)
  kept = expect_kept(first.root, steps, limit: 9)
  expect kept.duration == 3_601s and kept.floor == 3_600s and kept.peak == 8
  expect kept.waits == [Wait { ..first.waits[0], is_for_slots: false }]

  _ = expect_fresh(first.root, steps, limit: 7)
}

test "an instant step counts toward the peak of kept blocks, but makes no wait one for slots" {
  (seconds, is_for_slots) = each((0, false), (5, true))
  steps = [Step { ..step(seconds), slots: 2 }, step(5), Step { ..step(0), slots: 2 }]
  kept = expect_kept(:in_order([:together([:step(0), :step(1)]), :step(2)]), steps, limit: 3)
  expect kept.duration == 5s and kept.peak == 3
  expect kept.waits.map(wait => (wait.step, wait.ready, wait.start, wait.is_for_slots))
    == [(2, 0s, 5s, is_for_slots)]
}

test "a build of a hundred packages keeps its blocks when its estimates move by up to 2%" {
  var steps = packages(100)
  earlier = regroup.plan(steps, limit: 8).root
  for index in 0..steps.size {
    steps[index].duration = steps[index].duration * (98 + index % 5) / 100
  }

  expect regroup.plan(steps, limit: 8).duration == 881.65s
  kept = expect_kept(earlier, steps, limit: 8)
  expect kept.duration == 882.27s and kept.floor == 870_911_250us
  expect expect_fresh(earlier, steps).duration == 312.68s
}

test "the longest and the shortest blocks are compared exactly" {
  earlier: Block = :in_order([:step(0), :step(1)])
  steps = List.filled(2, Step { name: "", duration: (1 << 59) * 1us })
  expect expect_kept(earlier, steps, limit: 1).duration.micros() == 1 << 60
  expect expect_fresh(earlier, steps).duration.micros() == 1 << 59

  expect expect_kept(earlier, [step(0), step(0)], limit: each(1, none)).duration == 0s
  expect expect_kept(regroup.plan([]).root, []).duration == 0s
}

test "a microsecond over 5% is too much, however long the steps are" {
  earlier: Block = :in_order([:step(0), :step(1)])
  part = each(1, 1 << 55) * 1us
  long = Step { name: "", duration: part * 20 }
  _ = expect_kept(earlier, [long, Step { name: "", duration: part }])
  _ = expect_fresh(earlier, [long, Step { name: "", duration: part + 1us }])
}

// In the next five, the earlier blocks would be at least as quick as the fresh ones.
test "blocks aren't kept once a step has come or gone" {
  _ = expect_fresh(blocks_in_readme(), steps_in_readme() + [step(0)], barriers: [4])
  _ = expect_fresh(blocks_in_readme(), steps_in_readme()[..4])
  _ = expect_fresh(:in_order([]), [step(0)])
  _ = expect_fresh(:step(0), [])
}

test "blocks aren't kept if they break a new dependency, even if the estimates hide that" {
  earlier: Block = :together([:step(0), :in_order([:step(1), :step(2)])])
  _ = expect_fresh(earlier, [step(1, writes: "x"), step(9), step(1, reads: "x")])
  _ = expect_fresh(earlier, [step(0, writes: "x"), step(0), step(0, reads: "x")])
}

test "blocks aren't kept if a step with many needs gets one more that they break" {
  fetches = List.filled_by(20, index => step(1, writes: "{index}"))
  things = fetches.flat_map(fetch => fetch.writes)
  blocks = List.filled_by(20, index => Block.step(index))
  first = regroup.plan(fetches + [Step { ..step(1), reads: things[1..] }])
  expect first.root == :together([:step(0), :in_order([:together(blocks[1..]), :step(20)])])
  expect first.duration == 2s

  plan = expect_fresh(first.root, fetches + [Step { ..step(1), reads: things }])
  expect plan.root == :in_order([:together(blocks), :step(20)]) and plan.duration == 2s
}

test "blocks aren't kept if they cross a new barrier" {
  _ = expect_fresh(blocks_in_readme(), steps_in_readme(), barriers: [each(1, 2, 3), 4])
}

test "blocks aren't kept if the limit has dropped below their peak, or a step needs more slots" {
  var steps = steps_in_readme()
  _ = expect_kept(blocks_in_readme(), steps, barriers: [4], limit: 2)
  _ = expect_fresh(blocks_in_readme(), steps, barriers: [4], limit: 1)

  steps[1].slots = 2
  _ = expect_fresh(blocks_in_readme(), steps, barriers: [4], limit: 2)
  expect expect_kept(blocks_in_readme(), steps, barriers: [4]).peak == 3
}

test "blocks that were written by hand are kept as they are" {
  inner: Block = :together([:step(1), :in_order([]), :together([:step(0)])])
  expect expect_kept(:in_order([inner, :together([])]), [step(1), step(2)]).duration == 2s
}

test "earlier blocks don't change a refusal" {
  earlier = each(Block.step(0), Block.step(-1))
  expect regroup.plan([step(-1)], earlier: earlier) fails :negative_duration(0)
  expect regroup.plan([step(1)], barriers: [2], earlier: earlier) fails :misplaced_barrier(2)
  expect regroup.plan([step(1)], limit: 0, earlier: earlier) fails :limit_too_low(0)
}

test "a plan's own blocks are kept if nothing has changed" (seed: u64) {
  sample = limited_sample(seed, 30)
  first = regroup.plan(sample.steps, sample.barriers, sample.limit)
  expect regroup.plan(sample.steps, sample.barriers, sample.limit, first.root)
    == Plan { ..first, is_kept: true }
}

// Returns whether the earlier blocks are kept.
fn expect_as_modeled(sample: Sample) -> Bool {
  earlier = sample.earlier else panic("no earlier blocks")
  fresh = regroup.plan(sample.steps, sample.barriers, sample.limit)
  if not model.is_usable(earlier, sample)
      or model.time_of(earlier, sample.steps) * 100 > fresh.duration * 105 {
    _ = expect_fresh(earlier, sample.steps, sample.barriers, sample.limit)
    return false
  }

  plan = expect_kept(earlier, sample.steps, sample.barriers, sample.limit)
  expect plan.duration == model.time_of(earlier, sample.steps)
  expect plan.peak == model.most_at_once(earlier, sample.steps)
  expect plan.critical_path == fresh.critical_path and plan.floor == fresh.floor
  true
}

test "blocks are kept just when a plain model says so, whatever has changed" (seed: u64) {
  _ = expect_as_modeled(replanned_sample(seed, 12))
}

// Any blocks that run each of these steps once, in this order or together.
fn random_blocks(indexes: [Int], edit rng: random.Rng) -> Block {
  if indexes is [only] { return :step(only) }
  cut = 1 + rng.below(indexes.size - 1)
  parts: List<Block> = [
    random_blocks(indexes[..cut], edit rng),
    random_blocks(indexes[cut..], edit rng),
  ]
  if rng.below(3) == 0 { :together(parts) } else { :in_order(parts) }
}

// With estimates of zero, all blocks are quick enough, and no time shows which order they keep.
test "random blocks are kept just if they're valid, however five steps depend on each other" {
  var rng = random.new(1), kept = 0
  for sample in small_world() {
    steps = all_lasting(0s, sample.steps)
    for _ in 0..4 {
      var order: List<Int> = [0, 1, 2, 3, 4]
      order.swap(rng.below(5), rng.below(5))
      earlier = random_blocks(order, edit rng)
      barriers = List.filled_by(rng.below(2), _ => rng.below(6))
      if expect_as_modeled(Sample { steps, barriers, limit: 1 + rng.below(5), earlier }) {
        kept += 1
      }
    }
  }

  expect 400 < kept < 3_600  // Both answers are common.
}
