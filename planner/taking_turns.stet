// Fits a crowded stretch by having the parts of each :together in its usual blocks take turns.
//
// `narrow` takes slots away from every part, however short the others are. Here a part keeps all of
// its own, so long parts that fill the limit still run together.

part proofs/taking_turns

import ./block { Block, keeps_order_of, runs_all_before, steps_in, steps_of_all }
import ./bounds { max_list_size, max_steps, max_weight }
import ./proofs/refitting {
  only_adds_order, parts_are_measurable, parts_keep_their_steps, stages_keep_order,
}
import ./slots { highest_peak, is_measurable, peak, total_peak, widest }
import ./step { Step, are_valid, has_valid_slots }
import ./weights { Weighing, weigh }

// A block with its measures. Working those out again at each level would make a nest quadratic.
type Measured { block: Block, weight: i128, peak: Int }
  claim 0 <= @weight <= steps_in(@block).size * max_weight and @peak >= 0

// Returns blocks that keep all of this one's order, and hold no more slots than the limit.
pub fn take_turns(wide: Block, steps: [Step], limit: Int, weighing: Weighing) -> Block {
  proved require are_valid(steps) and is_measurable(wide, steps) and widest(steps) <= limit
  claim only_adds_order(result, wide) and peak(result, steps) <= limit

  in_turns(wide, steps, limit, weighing).block
}

fn in_turns(wide: Block, steps: [Step], limit: Int, weighing: Weighing) -> Measured {
  proved require are_valid(steps) and is_measurable(wide, steps) and widest(steps) <= limit
  claim only_adds_order(result.block, wide) and result.has_true_peak(steps) and result.peak <= limit
  claim terminates

  match wide {
    :step(index) => Measured {
      block: :step(index),
      weight: weigh(steps[index].duration, 1, weighing),
      peak: steps[index].slots,
    }
    :in_order(parts) | :together(parts) => {
      var measured = List<Measured>()
      proof parts_are_measurable(wide, parts, steps)
      for at, part in parts {
        invariant measured.size == at
          and every done, inner in measured { only_adds_order(inner.block, parts[done]) }

        // Each part is within the limit by itself, so a new turn always has room for it.
        invariant have_true_peaks(measured, steps) and are_within(measured, limit)

        // allow(deep-input): this goes as deep as the blocks nest. README.md says how deep fits.
        measured.push(in_turns(part, steps, limit, weighing))
      }

      spec refitted = blocks_of(measured)
      proof parts_keep_their_steps(refitted, parts)

      // If `one_by_one` had just one call, it would be inlined here, and each level of a nest would
      // take more stack. test/readme_depths_fit.sh checks for that.
      whole = if wide is :together(_) {
        one_by_one(turns_for(measured, limit))
      } else {
        one_by_one(measured)
      }

      prove every inner in refitted { keeps_order_of(whole.block, inner) }
      prove if wide is :in_order(_) { keeps_order_of(whole.block, wide) } by {
        stages_keep_order(whole.block, refitted, parts)
      }

      whole
    }
  }
}

// Sorts the parts by the longest and then by the widest. Each joins the latest turn if it fits.
fn turns_for(take parts: List<Measured>, limit: Int) -> List<Measured> {
  proved require steps_of(parts).size <= max_steps and limit >= 0 and are_within(parts, limit)
  claim is_permutation(steps_of(result), steps_of(old parts)) and are_within(result, limit)
  claim every part in old parts { has_turn(part, result) }
  claim every steps: List<Step> {
    if have_true_peaks(old parts, steps) { have_true_peaks(result, steps) }
  }

  parts.sort_by(part => (-part.weight, -part.peak))
  spec sorted = parts
  proof sorting_keeps_steps(sorted, old parts)
  prove every part in sorted { (old parts).has(part) }
  prove every part in old parts { sorted.has(part) }

  var turns = List<Measured>(), turn = List<Measured>(), held = 0
  for at, part in take parts {
    invariant steps_of(turns) + steps_of(turn) == steps_of(sorted[..at])
    invariant steps_of(sorted[..at]).size <= max_steps
    invariant 0 <= held <= limit
      and held == turn.sum(each_part => each_part.peak)
      and are_within(turns, limit)
    invariant every done in sorted[..at] { has_turn(done, turns) or turn.has(done) }
    invariant every steps: List<Step> {
      if have_true_peaks(sorted, steps) {
        have_true_peaks(turns, steps) and have_true_peaks(turn, steps)
      }
    }

    proof next_part(sorted, at)
    if part.peak > limit - held {
      turns.push(at_once(replace(edit turn, [])))
      held = 0
    }

    held += part.peak
    turn.push(part)
  }

  turns.push(at_once(turn))
  turns
}

fn at_once(take parts: List<Measured>) -> Measured {
  proved require parts.sum(part => part.peak) <= Int.max_value()
  claim steps_in(result.block) == steps_of(old parts)
    and result.peak == (old parts).sum(part => part.peak)
  claim every part in old parts { keeps_order_of(result.block, part.block) }
  claim every steps: List<Step> {
    if have_true_peaks(old parts, steps) { result.has_true_peak(steps) }
  }

  var blocks = List<Block>(), weight = i128(0), slots = 0
  for at, part in take parts {
    invariant slots >= 0 and slots == (old parts)[..at].sum(done => done.peak)

    prove (old parts)[..at + 1].sum(done => done.peak) <= (old parts).sum(done => done.peak)
    weight = max(weight, part.weight)
    slots += part.peak
    blocks.push(part.block)
  }

  Measured { block: block.together(blocks), weight, peak: slots }
}

fn one_by_one(take parts: List<Measured>) -> Measured {
  proved require steps_of(parts).size <= max_steps
  spec stages = blocks_of(old parts)
  claim steps_in(result.block) == steps_of_all(stages)
  claim every stage in stages { keeps_order_of(result.block, stage) }
  claim every j in 0..stages.size {
    every i in 0..j {
      runs_all_before(result.block, steps_in(stages[i]), steps_in(stages[j]))
    }
  }

  claim result.peak == 0 or any part in old parts { result.peak == part.peak }
  claim every steps: List<Step> {
    if have_true_peaks(old parts, steps) { result.has_true_peak(steps) }
  }

  var blocks = List<Block>(), weight = i128(0), slots = 0
  for at, part in take parts {
    invariant blocks == blocks_of((old parts)[..at])
      and 0 <= weight <= steps_of_all(blocks).size * max_weight
    invariant slots == 0 or any done in (old parts)[..at] { slots == done.peak }
    invariant every steps: List<Step> {
      if have_true_peaks(old parts, steps) { slots == highest_peak(blocks, steps) }
    }

    proof next_part(old parts, at)
    weight += part.weight
    slots = max(slots, part.peak)
    blocks.push(part.block)
  }

  Measured { block: block.all_in_order(blocks), weight, peak: slots }
}
