// Works out when the blocks let each step start.

part proofs/starts

import ./block { Block, in_earlier_part, runs_before, steps_in, steps_of_all, time_taken }
import ./bounds { max_micros }
import ./proofs/ordering { in_one_part, orders_its_own }
import ./proofs/times { start_of_part, starts_after, starts_in_its_part }
import ./step { Step }
import ./timing { finish_of, start_of, time_of_all }

// When a block starts, and which step's finish it was waiting for, unless it starts at once.
pub data Start { time: Duration = 0s, behind: Int? = none }

// Whether this is the start of one of a block's steps, if the block's own is `first`.
pub spec fn is_start_of(
  start: Start,
  block: Block,
  steps: [Step],
  first: Start,
  index: Int,
) -> Bool {
  start.time.micros() == first.time.micros() + start_of(block, steps, index)
    and (start == first
      or (start.behind is some(behind)
        and runs_before(block, behind, index)
        and start.time.micros() == first.time.micros() + finish_of(block, steps, behind)))
}

// Returns the start of each step.
pub fn starts_in(root: Block, steps: [Step]) -> List<Start> {
  proved require every step in steps { step.duration >= 0s }
  proved require is_permutation(steps_in(root), range_list(0, steps.size))
  proved require time_taken(root, steps) <= max_micros
  claim result.size == steps.size
  claim every index, start in result { is_start_of(start, root, steps, Start {}, index) }

  var starts = List.filled(steps.size, Start {})
  _ = schedule(root, steps, Start {}, edit starts)
  starts
}

// Notes the start of each step in a block, and returns the start of whatever follows the block.
fn schedule(block: Block, steps: [Step], start: Start, edit starts: [Start]) -> Start {
  proved require can_schedule(block, steps, start) and starts.size == steps.size
  claim result.time.micros() == start.time.micros() + time_taken(block, steps)
  claim is_after_one_of(result, steps_in(block), block, steps, start)
  claim notes_starts(old starts, starts, steps_in(block), block, steps, start)

  var next = start
  match block {
    :step(index) => {
      starts[index] = start
      duration = steps[index].duration
      if duration > 0s { next = Start { time: start.time + duration, behind: index } }
    }
    :in_order(parts) => for at, part in parts {
      invariant next.time.micros() == start.time.micros() + time_of_all(parts[..at], steps)
      invariant is_after_one_of(next, steps_of_all(parts[..at]), block, steps, start)
      invariant notes_starts(old starts, starts, steps_of_all(parts[..at]), block, steps, start)

      proof next_part(block, parts, steps, start, at, next)
      next = schedule(part, steps, next, edit starts)
    }
    :together(parts) => for at, part in parts {
      invariant notes_starts(old starts, starts, steps_of_all(parts[..at]), block, steps, start)

      proof next_part(block, parts, steps, start, at, start)
      after_part = schedule(part, steps, start, edit starts)
      if after_part.time > next.time { next = after_part }
    }
  }

  next
}
