// What the claims mean by a plan that overlaps its steps. Nothing here is compiled.

import ./block { Block, runs_before, steps_in }
import ./slots { is_within, peak }
import ./step { Step, Subset, conflict, is_upstream }

// Whether blocks only order two steps if one depends on the other, or both are in one tangle.
pub spec fn overlaps_outside_tangles(root: Block, steps: [Step], barriers: [Int]) -> Bool {
  every a in 0..steps.size {
    every b in 0..steps.size {
      if runs_before(root, a, b) {
        is_upstream(steps, barriers, a, b) or share_a_tangle(steps, barriers, a, b)
      }
    }
  }
}

// The same, apart from two steps of a crowded stretch.
pub spec fn overlaps_unless_crowded(
  root: Block,
  usual: [Block],
  steps: [Step],
  barriers: [Int],
  limit: Int?,
) -> Bool {
  every a in 0..steps.size {
    every b in 0..steps.size {
      if runs_before(root, a, b) and not share_a_crowded_stretch(usual, steps, limit, a, b) {
        is_upstream(steps, barriers, a, b) or share_a_tangle(steps, barriers, a, b)
      }
    }
  }
}

// `usual` has the blocks that each stretch gets with no limit.
pub spec fn share_a_crowded_stretch(
  usual: [Block],
  steps: [Step],
  limit: Int?,
  a: Int,
  b: Int,
) -> Bool {
  any stretch in usual {
    not is_within(peak(stretch, steps), limit)
      and steps_in(stretch).has(a)
      and steps_in(stretch).has(b)
  }
}

pub spec fn share_a_tangle(steps: [Step], barriers: [Int], a: Int, b: Int) -> Bool {
  any group: Subset {
    group.has(a) and group.has(b) and is_tangle(steps, barriers, group.members)
  }
}

// Whether there's no way to divide some steps in two, so that either all on one side depend on all
// on the other, or none on either side depends on any on the other.
pub spec fn is_tangle(steps: [Step], barriers: [Int], group: [Int]) -> Bool {
  (every index in group { 0 <= index < steps.size }) and every side: Subset {
    if side.divides(group) {
      not comes_first(steps, barriers, group, side)
        and not is_unrelated(steps, barriers, group, side)
    }
  }
}

pub spec fn comes_first(steps: [Step], barriers: [Int], group: [Int], side: Subset) -> Bool {
  every a in group {
    every b in group {
      if side.has(a) and not side.has(b) { is_upstream(steps, barriers, a, b) }
    }
  }
}

pub spec fn is_unrelated(steps: [Step], barriers: [Int], group: [Int], side: Subset) -> Bool {
  every a in group {
    every b in group {
      if side.has(a) != side.has(b) { not is_upstream(steps, barriers, a, b) }
    }
  }
}

// Whether blocks run each step once, and order just the steps that depend on each other.
pub spec fn is_exact(root: Block, steps: [Step], barriers: [Int]) -> Bool {
  is_permutation(steps_in(root), range_list(0, steps.size)) and every a in 0..steps.size {
    every b in 0..steps.size {
      runs_before(root, a, b) == is_upstream(steps, barriers, a, b)
    }
  }
}

// Whether none of these steps conflicts with any of the others.
pub spec fn is_self_contained(steps: [Step], side: Subset) -> Bool {
  every b in 0..steps.size {
    every a in 0..b {
      if conflict(steps[a], steps[b]) { side.has(a) == side.has(b) }
    }
  }
}
