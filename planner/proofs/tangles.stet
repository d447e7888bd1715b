// Where there can't be a tangle. Nothing here is compiled.

import ../block { Block, runs_before, steps_in }
import ../overlap {
  comes_first, is_exact, is_self_contained, is_tangle, is_unrelated, overlaps_outside_tangles,
  share_a_tangle,
}
import ../step { Step, Subset, barrier_between, is_upstream, must_precede }
import ../timing { is_valid_plan }
import ./ordering { in_one_part, is_transitive, orders_its_own }

pub proof fn is_exact_too(root: Block, exact: Block, steps: [Step], barriers: [Int]) {
  require is_valid_plan(root, steps, barriers) and overlaps_outside_tangles(root, steps, barriers)
  require is_exact(exact, steps, barriers)
  claim is_exact(root, steps, barriers)

  prove every a in 0..steps.size {
    every b in 0..steps.size {
      runs_before(root, a, b) == is_upstream(steps, barriers, a, b)
    }
  } by {
    runs_upstream_first(root, steps, barriers, a, b)
    if a == b {
      is_not_before_itself(root, a)
    } else {
      exact_blocks_leave_no_tangle(exact, steps, barriers, a, b)
    }
  }
}

proof fn runs_upstream_first(root: Block, steps: [Step], barriers: [Int], a: Int, b: Int) {
  require is_valid_plan(root, steps, barriers)
  claim if is_upstream(steps, barriers, a, b) { runs_before(root, a, b) }
  decreases b

  prove every last in 0..b {
    if must_precede(steps, barriers, last, b) and is_upstream(steps, barriers, a, last) {
      runs_before(root, a, b)
    }
  } by {
    runs_upstream_first(root, steps, barriers, a, last)
    is_transitive(root, a, last, b)
  }
}

proof fn is_not_before_itself(block: Block, index: Int) {
  require steps_in(block).count_of(index) <= 1
  claim not runs_before(block, index, index)

  if block is :in_order(parts) | :together(parts) {
    in_one_part(parts, index)
    prove every part in parts { not runs_before(part, index, index) } by {
      is_not_before_itself(part, index)
    }
  }
}

// If some blocks give exactly the required order, then they divide any two or more steps.
proof fn exact_blocks_leave_no_tangle(
  exact: Block,
  steps: [Step],
  barriers: [Int],
  a: Int,
  b: Int,
) {
  require is_exact(exact, steps, barriers) and a != b
  claim not share_a_tangle(steps, barriers, a, b)

  prove every index in 0..steps.size {
    range_list(0, steps.size)[index] == index and steps_in(exact).has(index)
  }

  prove every group: Subset {
    if group.has(a) and group.has(b) and every index in group.members { 0 <= index < steps.size } {
      not is_tangle(steps, barriers, group.members)
    }
  } by {
    divides_group(exact, steps, barriers, group, a, b)
  }
}

// The innermost block that has all of a group divides it, after the first part that has any of it.
proof fn divides_group(
  block: Block,
  steps: [Step],
  barriers: [Int],
  subset: Subset,
  a: Int,
  b: Int,
) {
  spec group = subset.members

  require every index in 0..steps.size { steps_in(block).count_of(index) <= 1 }
  require group.has(a) and group.has(b) and a != b
  require every x in group { 0 <= x < steps.size }
  require every x in group {
    steps_in(block).has(x) and every y in group {
      runs_before(block, x, y) == is_upstream(steps, barriers, x, y)
    }
  }

  claim not is_tangle(steps, barriers, group)

  if block is :in_order(parts) | :together(parts) {
    prove any part in parts { steps_in(part).has(a) }
    if parts.find_where(part => group.any(x => steps_in(part).has(x))) is some(at) {
      spec side = Subset { members: steps_in(parts[at]) }
      prove every x in group {
        every y in group {
          if side.has(x) and side.has(y) {
            runs_before(block, x, y) == runs_before(parts[at], x, y)
          }
        }
      } by {
        order_by_parts(block, parts, at, at, x, y)
      }

      if group.all(x => side.has(x)) {
        prove every index in 0..steps.size { steps_in(parts[at]).count_of(index) <= 1 } by {
          in_one_part(parts, index)
        }

        divides_group(parts[at], steps, barriers, subset, a, b)
      } else {
        prove every x in group {
          every y in group {
            if side.has(x) and not side.has(y) {
              runs_before(block, x, y) == (block is :in_order(_)) and not runs_before(block, y, x)
            }
          }
        } by {
          prove any part in parts { steps_in(part).has(y) }
          if parts.find_where(part => steps_in(part).has(y)) is some(later) {
            prove at < later
            order_by_parts(block, parts, at, later, x, y)
            order_by_parts(block, parts, later, at, y, x)
          }
        }

        prove side.divides(group)
        prove comes_first(steps, barriers, group, side)
          or is_unrelated(steps, barriers, group, side)
      }
    }
  }
}

proof fn order_by_parts(block: Block, parts: [Block], i: Int, j: Int, a: Int, b: Int) {
  require block is :in_order(inner) | :together(inner) and inner == parts
  require steps_in(block).count_of(a) <= 1 and steps_in(block).count_of(b) <= 1
  require 0 <= i < parts.size and steps_in(parts[i]).has(a)
  require 0 <= j < parts.size and steps_in(parts[j]).has(b)
  claim runs_before(block, a, b)
    == if i == j { runs_before(parts[i], a, b) } else { i < j and block is :in_order(_) }

  in_one_part(parts, a)
  in_one_part(parts, b)
  prove every at, part in parts {
    if runs_before(part, a, b) { at == i and at == j }
  } by {
    orders_its_own(part, a, b)
  }
}

// Only a barrier can tie a self-contained set of steps to the rest.
pub proof fn sides_stay_apart(root: Block, steps: [Step], barriers: [Int]) {
  require overlaps_outside_tangles(root, steps, barriers)
  claim every side: Subset {
    every a in 0..steps.size {
      every b in 0..steps.size {
        if is_self_contained(steps, side)
            and side.has(a) != side.has(b)
            and not barrier_between(barriers, min(a, b), max(a, b)) {
          not runs_before(root, a, b)
        }
      }
    }
  } by {
    sides_are_unrelated(steps, barriers, side, a, b)
  }
}

proof fn sides_are_unrelated(steps: [Step], barriers: [Int], side: Subset, a: Int, b: Int) {
  require is_self_contained(steps, side) and side.has(a) != side.has(b)
  require not barrier_between(barriers, a, b) and not barrier_between(barriers, b, a)
  claim not is_upstream(steps, barriers, a, b) and not share_a_tangle(steps, barriers, a, b)

  upstream_is_on_its_side(steps, barriers, side, a, b)
  prove every group: Subset {
    if group.has(a) and group.has(b) { not is_tangle(steps, barriers, group.members) }
  } by {
    side_divides_group(steps, barriers, side, group)
  }
}

proof fn side_divides_group(steps: [Step], barriers: [Int], side: Subset, subset: Subset) {
  spec group = subset.members

  require is_self_contained(steps, side)

  claim if side.divides(group) { not is_tangle(steps, barriers, group) }

  if side.divides(group) and is_tangle(steps, barriers, group) {
    prove every x in group {
      every y in group {
        every at in barriers { not x < at <= y }
      }
    } by {
      barrier_divides_group(steps, barriers, subset, at, x, y)
    }

    prove every x in group {
      every y in group {
        if side.has(x) != side.has(y) { not is_upstream(steps, barriers, x, y) }
      }
    } by {
      upstream_is_on_its_side(steps, barriers, side, x, y)
    }
  }
}

proof fn barrier_divides_group(
  steps: [Step],
  barriers: [Int],
  subset: Subset,
  at: Int,
  a: Int,
  b: Int,
) {
  spec group = subset.members

  require barriers.has(at) and group.has(a) and group.has(b)
  require every x in group { 0 <= x < steps.size }

  claim if a < at <= b { not is_tangle(steps, barriers, group) }

  if a < at <= b {
    spec earlier = Subset { members: range_list(0, at) }
    prove every x in 0..at { range_list(0, at)[x] == x and earlier.has(x) }

    // The steps before the barrier come before all the rest.
    prove earlier.divides(group) and comes_first(steps, barriers, group, earlier)
  }
}

proof fn upstream_is_on_its_side(steps: [Step], barriers: [Int], side: Subset, a: Int, b: Int) {
  require is_self_contained(steps, side) and not barrier_between(barriers, a, b)
  claim if is_upstream(steps, barriers, a, b) { side.has(a) == side.has(b) }
  decreases b

  prove every last in 0..b {
    if is_upstream(steps, barriers, a, last) { side.has(a) == side.has(last) }
  } by {
    upstream_is_on_its_side(steps, barriers, side, a, last)
  }
}
