// Makes blocks hold fewer slots, by having the parts of each :together take turns.
//
// `narrow` takes slots away from every part, however short the others are. Here a part keeps all of
// its own, so long parts that fill the limit still run together.

import hint
import ./block { Block }
import ./narrow { is_narrowing }
import ./slots { is_measurable, peak, widest }
import ./step { Step, are_valid }
import ./weights { Weighing, weigh }

// A block with its measures. Working those out again at each level would make a nest quadratic.
type Measured { block: Block, weight: i128, peak: Int }

// Returns blocks that keep all of this one's order, and hold no more slots than the limit.
pub fn take_turns(wide: Block, steps: [Step], limit: Int, weighing: Weighing) -> Block {
  proved require are_valid(steps) and is_measurable(wide, steps) and widest(steps) <= limit
  claim is_narrowing(result, wide) and peak(result, steps) <= limit

  in_turns(wide, steps, limit, weighing).block
}

fn in_turns(wide: Block, steps: [Step], limit: Int, weighing: Weighing) -> Measured {
  match wide {
    :step(index) => Measured {
      block: :step(index),
      weight: weigh(steps[index].duration, 1, weighing),
      peak: steps[index].slots,
    }
    :in_order(parts) | :together(parts) => {
      var measured = List<Measured>()

      // allow(deep-input): this goes as deep as the blocks nest. README.md says how deep fits.
      for part in parts { measured.push(in_turns(part, steps, limit, weighing)) }

      one_by_one(if wide is :together(_) { turns_for(measured, limit) } else { measured })
    }
  }
}

// Sorts the parts by the longest and then by the widest. Each joins the latest turn if it fits.
fn turns_for(take parts: List<Measured>, limit: Int) -> List<Measured> {
  // Otherwise each level of a nest would take this function's stack too. test/depth.sh checks that.
  hint.no_inline()

  parts.sort_by(part => (-part.weight, -part.peak))

  var turns = List<Measured>(), turn = List<Measured>(), held = 0
  for part in take parts {
    if part.peak > limit - held {
      turns.push(at_once(replace(edit turn, [])))
      held = 0
    }

    held += part.peak
    turn.push(part)
  }

  turns.push(at_once(turn))
  turns
}

fn at_once(take parts: List<Measured>) -> Measured {
  var blocks = List<Block>(), weight = i128(0), slots = 0
  for part in take parts {
    weight = max(weight, part.weight)
    slots += part.peak
    blocks.push(part.block)
  }

  Measured { block: block.together(blocks), weight, peak: slots }
}

fn one_by_one(take parts: List<Measured>) -> Measured {
  hint.no_inline()  // As for `turns_for`.

  var blocks = List<Block>(), weight = i128(0), slots = 0
  for part in take parts {
    weight += part.weight
    slots = max(slots, part.peak)
    blocks.push(part.block)
  }

  Measured { block: block.all_in_order(blocks), weight, peak: slots }
}
