// Plans each stretch between barriers by itself.

part proofs/stretches

import ./arrange { arrange_stretch, can_arrange, is_plan_of, meets_needs, next_piece }
import ./block { Block, runs_all_before, runs_before, stages_order, steps_in }
import ./bounds { max_peak, max_steps }
import ./crowded { fit }
import ./dependencies { Dependencies }
import ./overlap { share_a_crowded_stretch, overlaps_outside_tangles }
import ./proofs/needless {
  all_steps_have_no_gaps, barriers_are_sparing, orders_by_pieces, orders_sparingly,
}
import ./proofs/ordering { orders_its_own }
import ./proofs/pieces { are_plans_of, pieces_in_order }
import ./proofs/splits { pieces_have_no_gaps }
import ./runs { are_pieces_of, cut_at, joined }
import ./slots { highest_peak, is_within, peak, peak_is_bounded, peak_of, widest }
import ./step { Step, are_valid }

// Returns the blocks that each stretch gets if there's no limit.
pub fn usual_blocks(steps: [Step], dependencies: Dependencies, barriers: [Int]) -> List<Block> {
  proved require can_plan(steps, dependencies, barriers)
  claim are_blocks_for(result, stretches_of(steps.size, barriers), dependencies)
  claim overlaps_outside_tangles(:in_order(result), steps, barriers)

  pieces = stretches_of(steps.size, barriers)
  spec stretches = pieces
  proof all_steps_have_no_gaps(dependencies, steps.size)
  proof pieces_have_no_gaps(dependencies, range_list(0, steps.size), barriers.sorted(), stretches)

  var blocks = List<Block>()
  for at, stretch in take pieces {
    invariant are_blocks_for(blocks, stretches[..at], dependencies)
    invariant every done, usual in blocks { orders_sparingly(usual, dependencies, stretches[done]) }

    proof next_piece(dependencies, stretches, at)
    blocks.push(arrange_stretch(steps, dependencies, stretch))
  }

  prove orders_by_pieces(:in_order(blocks), dependencies, stretches)
  proof barriers_are_sparing(
    :in_order(blocks),
    steps,
    dependencies,
    barriers,
    barriers.sorted(),
    stretches,
  )
  blocks
}

// Runs the stretches in order. Each keeps its usual blocks, unless those are over the limit.
pub fn arrange_all(
  steps: [Step],
  dependencies: Dependencies,
  barriers: [Int],
  limit: Int?,
) -> Block {
  proved require can_plan(steps, dependencies, barriers) and is_within(widest(steps), limit)
  claim is_plan_of(result, dependencies, range_list(0, steps.size))
  claim every barrier in barriers {
    every a in 0..barrier {
      every b in barrier..steps.size { runs_before(result, a, b) }
    }
  }

  claim is_within(peak(result, steps), limit) and peak(result, steps) <= max_peak

  spec usual = usual_blocks(steps, dependencies, barriers)
  claim if limit is none { peak(result, steps) == highest_peak(usual, steps) }
  claim keeps_usual_order(result, usual, steps, limit)
  claim if is_within(highest_peak(usual, steps), limit) { result == block.all_in_order(usual) }

  spec stretches = stretches_of(steps.size, barriers)
  var blocks = usual_blocks(steps, dependencies, barriers)
  if limit is some(slots) {
    for at, stretch in stretches_of(steps.size, barriers) {
      invariant are_blocks_for(blocks, stretches, dependencies)
      invariant every done in 0..at { peak(blocks[done], steps) <= slots }

      // A stretch that's within the limit is left alone.
      invariant every other, kept in usual {
        if other >= at or peak(kept, steps) <= slots { identical(blocks[other], kept) }
      }

      proof next_piece(dependencies, stretches, at)
      proof peak_is_bounded(blocks[at], steps)
      if peak_of(blocks[at], steps) > slots {
        blocks[at] = fit(steps, dependencies, stretch, blocks[at], slots)
      }
    }
  }

  spec fitted = blocks
  root = block.all_in_order(blocks)
  proof pieces_in_order(fitted, stretches)
  proof stretches_meet_needs(root, fitted, stretches, dependencies)
  proof stretches_keep_barriers(root, fitted, stretches, steps.size, barriers.sorted())
  proof only_crowded_stretches_change(root, fitted, usual, stretches, steps, limit)
  root
}

// Whether blocks order two steps just if the usual blocks do, unless their stretch is crowded.
pub spec fn keeps_usual_order(root: Block, usual: [Block], steps: [Step], limit: Int?) -> Bool {
  every a: Int {
    every b: Int {
      share_a_crowded_stretch(usual, steps, limit, a, b)
        or runs_before(root, a, b) == stages_order(usual, a, b)
    }
  }
}

fn stretches_of(count: Size, barriers: [Int]) -> List<List<Int>> {
  proved require every at in barriers { 0 <= at <= count }
  claim joined(result) == range_list(0, count)
  claim are_pieces_of(result, range_list(0, count), barriers.sorted())

  cut_at(List.filled_by(count, index => index), barriers.sorted())
}
