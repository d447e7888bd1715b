// What a block's peak says about the slots that its steps hold. Nothing here is compiled.

import ../block { Block, next_steps, steps_in, steps_of_all, takes_at_most_its_work, time_taken }
import ../bounds { max_list_size }
import ../slots { peak, slots_of, total_peak }
import ../step { Step, has_valid_slots }
import ../timing { held_at, held_by, start_of, time_of_all }
import ./ordering { in_one_part }
import ./times { start_of_part, starts_after, starts_in_its_part }

// The running steps never hold more than the peak.
pub proof fn stays_within_its_peak(root: Block, steps: [Step], time: Int) {
  require has_valid_slots(steps) and every step in steps { step.duration >= 0s }
  require is_permutation(steps_in(root), range_list(0, steps.size))
  require steps.size <= max_list_size
  claim held_at(root, steps, time) <= peak(root, steps)

  holds_at_most_its_peak(root, steps, time)
}

// The peak only depends on the steps' slots, and not on their durations.
pub proof fn peak_ignores_durations(block: Block, steps: [Step], real: [Step]) {
  require every index: Int { slots_of(real, index) == slots_of(steps, index) }
  claim peak(block, real) == peak(block, steps)

  if block is :in_order(parts) | :together(parts) {
    prove every part in parts { peak(part, real) == peak(part, steps) } by {
      peak_ignores_durations(part, steps, real)
    }
  }
}

spec fn held_among(indexes: [Int], block: Block, steps: [Step], time: Int) -> Int {
  indexes.sum(index => held_by(block, steps, index, time))
}

// The most that a block's steps can hold at an instant.
spec fn most_at(block: Block, steps: [Step], time: Int) -> Int {
  if 0 <= time < time_taken(block, steps) { peak(block, steps) } else { 0 }
}

spec fn has_steps_once(block: Block, steps: [Step]) -> Bool {
  every index in steps_in(block) {
    0 <= index < steps.size and steps_in(block).count_of(index) <= 1
  }
}

proof fn holds_at_most_its_peak(block: Block, steps: [Step], time: Int) {
  require has_valid_slots(steps) and every step in steps { step.duration >= 0s }
  require has_steps_once(block, steps) and steps.size <= max_list_size
  claim held_among(steps_in(block), block, steps, time) <= most_at(block, steps, time)

  if block is :in_order(parts) | :together(parts) {
    prove every at in 0..parts.size {
      held_among(steps_in(parts[at]), block, steps, time)
        <= most_at(parts[at], steps, time - start_of_part(block, steps, at))
    } by {
      spec part = parts[at]
      spec offset = start_of_part(block, steps, at)
      prove every index in steps_in(part) { steps_in(block).has(index) }
      prove every index in steps_in(part) { steps_in(part).count_of(index) <= 1 } by {
        in_one_part(parts, index)
      }

      prove every index in steps_in(part) {
        start_of(block, steps, index) == offset + start_of(part, steps, index)
      } by {
        starts_in_its_part(block, parts, steps, at, index)
      }

      // A part runs as it would alone, only later.
      holds_the_same_later(block, part, steps, offset, time)
      holds_at_most_its_peak(part, steps, time - offset)
    }

    first_parts_hold(block, parts, parts.size, steps, time)
  }
}

proof fn holds_the_same_later(block: Block, part: Block, steps: [Step], offset: Int, time: Int) {
  require every index in steps_in(part) {
    start_of(block, steps, index) == offset + start_of(part, steps, index)
  }

  claim held_among(steps_in(part), block, steps, time)
    == held_among(steps_in(part), part, steps, time - offset)

  prove every index in steps_in(part) {
    held_by(block, steps, index, time) == held_by(part, steps, index, time - offset)
  }
}

proof fn first_parts_hold(block: Block, parts: [Block], count: Int, steps: [Step], time: Int) {
  require block is :in_order(inner) | :together(inner) and inner == parts
  require has_valid_slots(steps) and every step in steps { step.duration >= 0s }
  require 0 <= count <= parts.size and every at in 0..parts.size {
    held_among(steps_in(parts[at]), block, steps, time)
      <= most_at(parts[at], steps, time - start_of_part(block, steps, at))
  }

  spec held = held_among(steps_of_all(parts[..count]), block, steps, time)
  claim if block is :in_order(_) {
    held <= if 0 <= time < time_of_all(parts[..count], steps) { peak(block, steps) } else { 0 }
  }

  claim if block is :together(_) {
    held <= if 0 <= time < time_taken(block, steps) { total_peak(parts[..count], steps) } else { 0 }
  }

  if count > 0 {
    spec last = parts[count - 1]
    first_parts_hold(block, parts, count - 1, steps, time)
    takes_at_most_its_work(last, steps)
    prove if block is :in_order(_) {
      peak(last, steps) <= peak(block, steps)
    } else {
      time_taken(last, steps) <= time_taken(block, steps)
    }
  }
}
