// How many of the runner's slots a block holds.

import ./block { Block, longest }
import ./step { Step }

// The most slots that a block could hold at once, however long each step really takes.
pub spec fn peak(block: Block, steps: [Step]) -> Int {
  match block {
    :step(index) => slots_of(steps, index)
    :in_order(parts) => longest(parts.map(part => peak(part, steps)))
    :together(parts) => parts.sum(part => peak(part, steps))
  }
}

pub spec fn slots_of(steps: [Step], index: Int) -> Int {
  if 0 <= index < steps.size { steps[index].slots } else { 0 }
}

pub spec fn is_within(slots: Int, limit: Int?) -> Bool {
  if limit is some(most) { slots <= most }
}

pub fn peak_of(block: Block, steps: [Step]) -> Int {
  claim result == peak(block, steps)

  var total = 0
  match block {
    :step(index) => total = steps[index].slots
    :in_order(parts) => for part in parts { total = max(total, peak_of(part, steps)) }
    :together(parts) => for part in parts { total += peak_of(part, steps) }
  }

  total
}
