// Why no blocks within a limit beat the floor. Nothing here is compiled.

import ../block {
  Block, estimate, next_steps, steps_in, steps_of_all, takes_at_most_its_work, time_taken,
}
import ../floor { busy_time, total_work }
import ../slots { is_within, peak, slots_of, total_peak }
import ../step { Step, has_valid_slots }
import ../timing { time_of_all }

// No blocks within a limit are quicker than keeping every slot busy.
pub proof fn takes_at_least_the_busy_time(root: Block, steps: [Step], limit: Int?) {
  require has_valid_slots(steps) and every step in steps { step.duration >= 0s }
  require is_permutation(steps_in(root), range_list(0, steps.size))
  require is_within(peak(root, steps), limit)
  claim busy_time(steps, limit) <= time_taken(root, steps)

  works_within_its_peak(root, steps)
  prove work_of(range_list(0, steps.size), steps) == total_work(steps)

  // So the work fits in the slots for as long as the blocks run.
  prove if limit is some(slots) { total_work(steps) <= slots * time_taken(root, steps) }
}

spec fn work_of(indexes: [Int], steps: [Step]) -> Int {
  indexes.sum(index => estimate(steps, index) * slots_of(steps, index))
}

spec fn fits_its_peak(block: Block, steps: [Step]) -> Bool {
  time_taken(block, steps) >= 0
    and work_of(steps_in(block), steps) <= peak(block, steps) * time_taken(block, steps)
}

proof fn works_within_its_peak(block: Block, steps: [Step]) {
  require has_valid_slots(steps) and every step in steps { step.duration >= 0s }
  claim fits_its_peak(block, steps)

  takes_at_most_its_work(block, steps)
  if block is :in_order(parts) | :together(parts) {
    prove every part in parts { fits_its_peak(part, steps) } by {
      works_within_its_peak(part, steps)
    }

    if block is :in_order(_) {
      work_in_order(parts, steps, peak(block, steps))
    } else {
      work_together(parts, steps, time_taken(block, steps))
    }
  }
}

proof fn work_in_order(parts: [Block], steps: [Step], slots: Int) {
  require every part in parts { fits_its_peak(part, steps) and peak(part, steps) <= slots }
  claim work_of(steps_of_all(parts), steps) <= slots * time_of_all(parts, steps)

  if parts.last() is some(last) {
    work_in_order(parts[..parts.size - 1], steps, slots)
    prove work_of(steps_in(last), steps) <= slots * time_taken(last, steps)
  }
}

proof fn work_together(parts: [Block], steps: [Step], time: Int) {
  require has_valid_slots(steps)
  require every part in parts {
    fits_its_peak(part, steps) and time_taken(part, steps) <= time
  }

  claim work_of(steps_of_all(parts), steps) <= total_peak(parts, steps) * time

  if parts.last() is some(last) {
    work_together(parts[..parts.size - 1], steps, time)
    prove work_of(steps_in(last), steps) <= peak(last, steps) * time
  }
}
