// The terms and the lemmas that joining the stretches is proved with.

part of stretches

spec fn can_plan(steps: [Step], dependencies: Dependencies, barriers: [Int]) -> Bool {
  can_arrange(steps, dependencies, range_list(0, steps.size))
    and dependencies.are_of(steps)
    and are_valid(steps)
    and every at in barriers { 0 <= at <= steps.size }
}

spec fn are_blocks_for(
  blocks: [Block],
  stretches: [List<Int>],
  dependencies: Dependencies,
) -> Bool {
  blocks.size == stretches.size and every at, stretch in stretches {
    is_plan_of(blocks[at], dependencies, stretch) and stretch.size <= max_steps
  }
}

spec fn runs_in_order(root: Block, blocks: [Block]) -> Bool {
  every j in 0..blocks.size {
    every i in 0..j {
      runs_all_before(root, steps_in(blocks[i]), steps_in(blocks[j]))
    }
  }
}

proof fn stretches_meet_needs(
  root: Block,
  blocks: [Block],
  stretches: [List<Int>],
  dependencies: Dependencies,
) {
  require are_blocks_for(blocks, stretches, dependencies) and dependencies.is_run(joined(stretches))
  require runs_in_order(root, blocks) and every part in blocks { block.keeps_order_of(root, part) }
  claim meets_needs(root, dependencies, joined(stretches))

  prove every j in 0..stretches.size {
    every i in 0..j {
      every a in stretches[i] {
        every b in stretches[j] { runs_before(root, a, b) and not dependencies.is_needed(b, a) }
      }
    }
  } by {
    next_piece(dependencies, stretches, j)
    prove joined(stretches[..j]).has(a)
  }
}

proof fn stretches_keep_barriers(
  root: Block,
  blocks: [Block],
  stretches: [List<Int>],
  count: Int,
  cuts: [Int],
) {
  spec all = range_list(0, count)

  require are_plans_of(blocks, stretches) and runs_in_order(root, blocks)
  require count >= 0 and joined(stretches) == all and are_pieces_of(stretches, all, cuts)
  require cuts.is_sorted() and every cut in cuts { 0 <= cut <= count }

  claim every cut in cuts {
    every a in 0..cut {
      every b in cut..count { runs_before(root, a, b) }
    }
  } by {
    prove all[a] == a and all[b] == b
    prove any stretch in stretches { stretch.has(a) }
    prove any stretch in stretches { stretch.has(b) }
    if stretches.find_where(stretch => stretch.has(a)) is some(i)
        and stretches.find_where(stretch => stretch.has(b)) is some(j) {
      prove runs.start_of_piece(all, cuts, i) <= a and b < runs.start_of_piece(all, cuts, j + 1)
      prove i < j
      prove steps_in(blocks[i]).has(a) and steps_in(blocks[j]).has(b)
    }
  }
}

proof fn only_crowded_stretches_change(
  root: Block,
  fitted: [Block],
  usual: [Block],
  stretches: [List<Int>],
  steps: [Step],
  limit: Int?,
) {
  require are_plans_of(fitted, stretches) and are_plans_of(usual, stretches)
  require every at, kept in usual {
    if is_within(peak(kept, steps), limit) { identical(fitted[at], kept) }
  }

  require every a: Int {
    every b: Int { runs_before(root, a, b) == stages_order(fitted, a, b) }
  }

  claim keeps_usual_order(root, usual, steps, limit)

  prove every a: Int {
    every b: Int {
      share_a_crowded_stretch(usual, steps, limit, a, b)
        or stages_order(fitted, a, b) == stages_order(usual, a, b)
    }
  } by {
    prove every at in 0..usual.size {
      steps_in(fitted[at]).has(a) == steps_in(usual[at]).has(a)
        and steps_in(fitted[at]).has(b) == steps_in(usual[at]).has(b)
    }

    prove block.in_earlier_part(fitted, a, b) == block.in_earlier_part(usual, a, b)
    prove every at in 0..usual.size {
      share_a_crowded_stretch(usual, steps, limit, a, b)
        or runs_before(fitted[at], a, b) == runs_before(usual[at], a, b)
    } by {
      orders_its_own(fitted[at], a, b)
      orders_its_own(usual[at], a, b)
    }
  }
}
