// Why only the steps of a tangle are ever ordered needlessly. Nothing here is compiled.

import ../block { Block, runs_before, steps_in }
import ../dependencies { Dependencies }
import ../overlap { comes_first, is_tangle, is_unrelated, overlaps_outside_tangles, share_a_tangle }
import ../routes { leads_on, leads_to }
import ../runs { are_pieces_of, joined, start_of_piece }
import ../step { Step, Subset, barrier_between, conflict, is_upstream, must_precede }
import ./ordering { orders_its_own }
import ./splits { all_lead_across, has_no_gaps, is_knot, none_lead_across }

// Whether two steps of a run may be ordered, because one leads to the other or they're in a knot.
pub spec fn may_order(dependencies: Dependencies, run: [Int], a: Int, b: Int) -> Bool {
  (a != b and leads_to(dependencies.needs, a, b)) or any knot: Subset {
    knot.has(a)
      and knot.has(b)
      and is_knot(dependencies, knot.members)
      and every step in knot.members { run.has(step) }
  }
}

pub spec fn orders_sparingly(root: Block, dependencies: Dependencies, run: [Int]) -> Bool {
  every a: Int {
    every b: Int {
      if runs_before(root, a, b) {
        run.has(a) and run.has(b) and may_order(dependencies, run, a, b)
      }
    }
  }
}

pub spec fn orders_by_groups(root: Block, dependencies: Dependencies, groups: [List<Int>]) -> Bool {
  every a: Int {
    every b: Int {
      if runs_before(root, a, b) {
        any group in groups {
          group.has(a) and group.has(b) and may_order(dependencies, group, a, b)
        }
      }
    }
  }
}

// Whether two steps may be ordered within one piece, or are in an earlier piece and a later one.
pub spec fn pieces_may_order(
  dependencies: Dependencies,
  pieces: [List<Int>],
  a: Int,
  b: Int,
) -> Bool {
  any j in 0..pieces.size {
    pieces[j].has(b)
      and ((pieces[j].has(a) and may_order(dependencies, pieces[j], a, b))
        or any i in 0..j { pieces[i].has(a) })
  }
}

pub spec fn orders_by_pieces(root: Block, dependencies: Dependencies, pieces: [List<Int>]) -> Bool {
  every a: Int {
    every b: Int {
      if runs_before(root, a, b) { pieces_may_order(dependencies, pieces, a, b) }
    }
  }
}

// If a run is a knot, or its groups are arranged sparingly, then so is the run. The
// prover applies these two by itself, which keeps them out of `arrange`.
proof fn knot_is_sparing(root: Block, dependencies: Dependencies, run: [Int]) {
  about orders_sparingly(root, dependencies, run)
  claim if is_permutation(steps_in(root), run) and is_knot(dependencies, run) {
    orders_sparingly(root, dependencies, run)
  }

  if is_permutation(steps_in(root), run) {
    prove every a: Int {
      every b: Int {
        if runs_before(root, a, b) { run.has(a) and run.has(b) }
      }
    } by {
      orders_its_own(root, a, b)
    }

    spec knot = Subset { members: run }

    // Any two of its steps share a knot, which is the run itself.
    prove every step in run { knot.has(step) }
  }
}

proof fn groups_are_sparing(
  root: Block,
  dependencies: Dependencies,
  groups: [List<Int>],
  run: [Int],
) {
  about orders_by_groups(root, dependencies, groups), orders_sparingly(root, dependencies, run)
  claim if is_permutation(joined(groups), run) and orders_by_groups(root, dependencies, groups) {
    orders_sparingly(root, dependencies, run)
  }

  if is_permutation(joined(groups), run) { whole_may_order(dependencies, groups, run) }
}

// What a part of a run may order, so may the run.
proof fn whole_may_order(dependencies: Dependencies, parts: [List<Int>], run: [Int]) {
  require is_permutation(joined(parts), run)
  claim every part in parts {
    every step in part { joined(parts).has(step) and run.has(step) }
  }

  claim every part in parts {
    every a in part {
      every b in part {
        if may_order(dependencies, part, a, b) { may_order(dependencies, run, a, b) }
      }
    }
  }
}

// Pieces that were cut at the barriers only order what the barriers do, beyond their own steps.
pub proof fn barriers_are_sparing(
  root: Block,
  steps: [Step],
  dependencies: Dependencies,
  barriers: [Int],
  cuts: [Int],
  pieces: [List<Int>],
) {
  require dependencies.are_of(steps) and are_pieces_of(pieces, range_list(0, steps.size), cuts)
  require cuts.is_sorted() and is_permutation(cuts, barriers)
  require orders_by_pieces(root, dependencies, pieces)
  claim overlaps_outside_tangles(root, steps, barriers)

  prove every j in 0..pieces.size {
    every i in 0..j {
      every a in pieces[i] {
        every b in pieces[j] { is_upstream(steps, barriers, a, b) }
      }
    }
  } by {
    prove must_precede(steps, barriers, a, b)
  }

  prove every piece in pieces {
    every a in piece {
      every b in piece {
        if may_order(dependencies, piece, a, b) {
          is_upstream(steps, barriers, a, b) or share_a_tangle(steps, barriers, a, b)
        }
      }
    }
  } by {
    has_no_barrier(steps.size, barriers, cuts, pieces)
    knots_are_tangles(steps, dependencies, barriers, piece, a, b)
  }
}

spec fn is_between_barriers(size: Int, barriers: [Int], run: [Int]) -> Bool {
  every a in run {
    0 <= a < size and every b in run { not barrier_between(barriers, a, b) }
  }
}

proof fn has_no_barrier(size: Int, barriers: [Int], cuts: [Int], pieces: [List<Int>]) {
  require size >= 0 and are_pieces_of(pieces, range_list(0, size), cuts)
  require cuts.is_sorted() and is_permutation(cuts, barriers)
  claim every piece in pieces { is_between_barriers(size, barriers, piece) }

  spec all = range_list(0, size)

  prove every at in 0..pieces.size {
    every cut in cuts {
      cut <= start_of_piece(all, cuts, at) or start_of_piece(all, cuts, at + 1) <= cut
    }
  }
}

proof fn knots_are_tangles(
  steps: [Step],
  dependencies: Dependencies,
  barriers: [Int],
  run: [Int],
  a: Int,
  b: Int,
) {
  require dependencies.are_of(steps) and is_between_barriers(steps.size, barriers, run)
  require run.has(a) and run.has(b) and may_order(dependencies, run, a, b)
  claim is_upstream(steps, barriers, a, b) or share_a_tangle(steps, barriers, a, b)

  prove every x in run {
    every y in run {
      leads_to(dependencies.needs, x, y) == (x == y or is_upstream(steps, barriers, x, y))
    }
  } by {
    leads_just_if_upstream(steps, dependencies, barriers, x, y)
  }

  prove every knot: Subset {
    if is_knot(dependencies, knot.members) and every step in knot.members { run.has(step) } {
      is_tangle(steps, barriers, knot.members)
    }
  } by {
    prove every side: Subset {
      if comes_first(steps, barriers, knot.members, side) {
        all_lead_across(dependencies, knot.members, side)
      }
    }

    prove every side: Subset {
      if is_unrelated(steps, barriers, knot.members, side) {
        none_lead_across(dependencies, knot.members, side)
      }
    }
  }
}

// Between barriers, the needs give just the order that the conflicts do.
proof fn leads_just_if_upstream(
  steps: [Step],
  dependencies: Dependencies,
  barriers: [Int],
  a: Int,
  b: Int,
) {
  require dependencies.are_of(steps) and 0 <= b < steps.size and not barrier_between(barriers, a, b)
  claim leads_to(dependencies.needs, a, b) == (a == b or is_upstream(steps, barriers, a, b))
  decreases b

  if 0 <= a < b {
    prove every last in a..b {
      leads_to(dependencies.needs, a, last) == (a == last or is_upstream(steps, barriers, a, last))
    } by {
      leads_just_if_upstream(steps, dependencies, barriers, a, last)
    }

    prove every last in a..b {
      if must_precede(steps, barriers, last, b) and leads_to(dependencies.needs, a, last) {
        leads_to(dependencies.needs, a, b)
      }
    } by {
      leads_on(dependencies.needs, a, last, b)
    }
  }
}

pub proof fn all_steps_have_no_gaps(dependencies: Dependencies, count: Int) {
  claim has_no_gaps(dependencies, range_list(0, count))
}
