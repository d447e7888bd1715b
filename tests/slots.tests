// What a plan says about slots, and how it keeps a limit.

import regroup { Block, Plan }
import ./model
import ./samples { Sample, limited_sample, random_sample, tangled_sample, tied_sample, with_slots }

test "the peak is the most slots that any steps could hold at once" (seed: u64) {
  unlimited = [random_sample(seed, 14), tangled_sample(seed, 12)]
  for sample in unlimited.map(plain => with_slots(plain, 9, seed)) + [limited_sample(seed, 14)] {
    plan = regroup.plan(sample.steps, sample.barriers, sample.limit)
    expect plan.peak == model.most_at_once(plan.root, sample.steps)
  }
}

test "with no limit, slots only change the peak" (seed: u64) {
  sample = random_sample(seed, 40)
  plain = regroup.plan(sample.steps, sample.barriers)
  heavy = regroup.plan(with_slots(sample, 1_000_000, seed).steps, sample.barriers)
  expect Plan { ..heavy, peak: plain.peak } == plain
}

// The pairs that blocks order among steps[start..end], counting from the first of those.
fn pairs_among(root: Block, start: Int, end: Int) -> Set<(Int, Int)> {
  pairs = model.ordered_pairs(root).filter(((a, b)) => start <= a < end and start <= b < end)
  Set.of(pairs.map(((a, b)) => (a - start, b - start)))
}

test "a stretch that's within the limit keeps its blocks, even beside one that isn't" (seed: u64) {
  first = with_slots(tangled_sample(seed, 12), 3, seed).steps
  second = with_slots(tied_sample(seed +% 1, 12), 3, seed).steps
  alone = [regroup.plan(first), regroup.plan(second)]
  for at, usual in alone {
    root = regroup.plan(first + second, barriers: [12], limit: max(usual.peak, 3)).root
    expect pairs_among(root, 12 * at, 12 * at + 12) == model.ordered_pairs(usual.root)
  }
}

test "a limit that the usual blocks are within doesn't change them" (seed: u64) {
  sample = with_slots(random_sample(seed, 40), 3, seed)
  usual = regroup.plan(sample.steps, sample.barriers)
  for limit in [usual.peak, Int.max_value()] {
    expect regroup.plan(sample.steps, sample.barriers, limit).root == usual.root
  }
}
