// Plans each stretch between barriers by itself.

import ./arrange { arrange_stretch }
import ./block { Block }
import ./crowded { fit }
import ./dependencies { Dependencies }
import ./runs { cut_at }
import ./slots { peak_of }
import ./step { Step }

// Arranges all the steps.
pub fn arrange_all(
  steps: [Step],
  dependencies: Dependencies,
  barriers: [Int],
  limit: Int?,
) -> Block {
  stretches = cut_at(List.filled_by(steps.size, index => index), barriers.sorted())
  var blocks = stretches.map(stretch => arrange_stretch(steps, dependencies, stretch))
  if limit is some(slots) {
    for at, stretch in stretches {
      if peak_of(blocks[at], steps) > slots {
        blocks[at] = fit(steps, dependencies, stretch, blocks[at], slots)
      }
    }
  }

  block.all_in_order(blocks)
}
