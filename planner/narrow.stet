// Fits a crowded stretch by narrowing its usual blocks, so that each part holds fewer slots. This
// suits a limit near the usual peak.

import ./block { Block }
import ./packing { pack }
import ./proofs/refitting {
  only_adds_order, parts_are_measurable, parts_keep_their_steps, stages_keep_order,
}
import ./slots { is_measurable, peak, peak_is_bounded, peak_of, widest }
import ./step { Step, are_valid }
import ./weights { Weighing }

// Returns blocks that keep all of this one's order, and hold no more slots than the limit, unless
// one of its steps does by itself.
pub fn narrow(wide: Block, steps: [Step], limit: Int, weighing: Weighing) -> Block {
  proved require are_valid(steps) and is_measurable(wide, steps) and limit >= 0
  claim only_adds_order(result, wide) and peak(result, steps) <= max(limit, widest(steps))
  claim terminates

  proof peak_is_bounded(wide, steps)
  slots = peak_of(wide, steps)
  if slots <= limit { return wide }
  (:in_order(parts) | :together(parts)) = wide else return wide

  var narrowed = List<Block>()
  proof parts_are_measurable(wide, parts, steps)
  for at, part in parts {
    invariant narrowed.size == at
      and every done, inner in narrowed { only_adds_order(inner, parts[done]) }
    invariant every inner in narrowed { peak(inner, steps) <= max(limit, widest(steps)) }

    // Parts that run together each give up the same share of their slots.
    share = if wide is :together(_) { share_of(limit, peak_of(part, steps), slots) } else { limit }

    // allow(deep-input): this goes as deep as the blocks nest. README.md says how deep fits.
    narrowed.push(narrow(part, steps, share, weighing))
  }

  proof parts_keep_their_steps(narrowed, parts)
  if wide is :together(_) { return pack(narrowed, steps, limit, weighing) }
  spec stages = narrowed
  whole = block.all_in_order(narrowed)
  proof stages_keep_order(whole, stages, parts)
  whole
}

fn share_of(limit: Int, part: Int, whole: Int) -> Int {
  proved require 0 <= limit < whole and 0 <= part <= whole
  claim 0 <= result <= limit

  Int(i128(limit) * part / whole)
}
