// How many of the runner's slots a block holds.

import ./block { Block, longest, steps_in, steps_of_all }
import ./bounds { max_peak, max_slots, max_steps }
import ./step { Step, has_valid_slots }

// The most slots that a block could hold at once, however long each step really takes.
pub spec fn peak(block: Block, steps: [Step]) -> Int {
  claim if has_valid_slots(steps) { result >= 0 }

  match block {
    :step(index) => slots_of(steps, index)
    :in_order(parts) => longest(parts.map(part => peak(part, steps)))
    :together(parts) => parts.sum(part => peak(part, steps))
  }
}

pub spec fn slots_of(steps: [Step], index: Int) -> Int {
  if 0 <= index < steps.size { steps[index].slots } else { 0 }
}

pub spec fn highest_peak(parts: [Block], steps: [Step]) -> Int {
  longest(parts.map(part => peak(part, steps)))
}

pub spec fn total_peak(parts: [Block], steps: [Step]) -> Int {
  parts.sum(part => peak(part, steps))
}

pub spec fn is_within(slots: Int, limit: Int?) -> Bool {
  if limit is some(most) { slots <= most }
}

// The most slots that any one step holds.
pub spec fn widest(steps: [Step]) -> Int { longest(steps.map(step => step.slots)) }

pub fn peak_of(block: Block, steps: [Step]) -> Int {
  proved require has_valid_slots(steps) and peak(block, steps) <= max_peak
  proved require every index in steps_in(block) { 0 <= index < steps.size }
  claim result == peak(block, steps)

  var total = 0
  match block {
    :step(index) => total = steps[index].slots
    :in_order(parts) => for part in parts { total = max(total, peak_of(part, steps)) }
    :together(parts) => for at, part in parts {
      invariant total == total_peak(parts[..at], steps)

      prove total_peak(parts[..at + 1], steps) <= total_peak(parts, steps)
      total += peak_of(part, steps)
    }
  }

  total
}

// Whether a block has only these steps, and few enough that its slots can be added up.
pub spec fn is_measurable(block: Block, steps: [Step]) -> Bool {
  steps_in(block).size <= max_steps and every index in steps_in(block) { 0 <= index < steps.size }
}

pub proof fn peak_is_bounded(block: Block, steps: [Step]) {
  require has_valid_slots(steps)
  claim peak(block, steps) <= steps_in(block).size * max_slots

  if block is :in_order(parts) | :together(parts) {
    prove every part in parts { peak(part, steps) <= steps_in(part).size * max_slots } by {
      peak_is_bounded(part, steps)
    }

    peaks_are_bounded(parts, steps)
  }
}

proof fn peaks_are_bounded(parts: [Block], steps: [Step]) {
  require every part in parts { 0 <= peak(part, steps) <= steps_in(part).size * max_slots }
  claim highest_peak(parts, steps)
    <= total_peak(parts, steps)
    <= steps_of_all(parts).size * max_slots

  if parts.size > 0 { peaks_are_bounded(parts[..parts.size - 1], steps) }
}
