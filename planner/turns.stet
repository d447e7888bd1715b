// Works out when the blocks let each step start.

part proofs/turns

import ./block { Block, in_earlier_part, runs_before, steps_in, steps_of_all, time_taken }
import ./proofs/ordering { in_one_part, orders_its_own }
import ./proofs/times { start_of_part, starts_after, starts_in_its_part }
import ./step { Step }
import ./timing { finish_of, start_of, time_of_all }

// When a block starts, and which step's finish it was waiting for, unless it starts at once.
pub data Turn { start: Duration = 0s, behind: Int? = none }

// Whether this is the turn of one of a block's steps, if the block's own turn is `first`.
pub spec fn is_turn_of(turn: Turn, block: Block, steps: [Step], first: Turn, index: Int) -> Bool {
  turn.start.micros() == first.start.micros() + start_of(block, steps, index)
    and (turn == first
      or (turn.behind is some(behind)
        and runs_before(block, behind, index)
        and turn.start.micros() == first.start.micros() + finish_of(block, steps, behind)))
}

// Returns the turn of each step.
pub fn turns_in(root: Block, steps: [Step]) -> List<Turn> {
  proved require every step in steps { step.duration >= 0s }
  proved require is_permutation(steps_in(root), range_list(0, steps.size))
  proved require time_taken(root, steps) <= 1 << 60
  claim result.size == steps.size
  claim every index, turn in result { is_turn_of(turn, root, steps, Turn {}, index) }

  var turns = List.filled(steps.size, Turn {})
  _ = schedule(root, steps, Turn {}, edit turns)
  turns
}

// Notes the turn of each step in a block, and returns the turn of whatever follows the block.
fn schedule(block: Block, steps: [Step], turn: Turn, edit turns: [Turn]) -> Turn {
  proved require can_schedule(block, steps, turn) and turns.size == steps.size
  claim result.start.micros() == turn.start.micros() + time_taken(block, steps)
  claim is_after_one_of(result, steps_in(block), block, steps, turn)
  claim notes_turns(old turns, turns, steps_in(block), block, steps, turn)

  var next = turn
  match block {
    :step(index) => {
      turns[index] = turn
      duration = steps[index].duration
      if duration > 0s { next = Turn { start: turn.start + duration, behind: index } }
    }
    :in_order(parts) => for at, part in parts {
      invariant next.start.micros() == turn.start.micros() + time_of_all(parts[..at], steps)
      invariant is_after_one_of(next, steps_of_all(parts[..at]), block, steps, turn)
      invariant notes_turns(old turns, turns, steps_of_all(parts[..at]), block, steps, turn)

      proof next_part(block, parts, steps, turn, at, next)
      next = schedule(part, steps, next, edit turns)
    }
    :together(parts) => for at, part in parts {
      invariant notes_turns(old turns, turns, steps_of_all(parts[..at]), block, steps, turn)

      proof next_part(block, parts, steps, turn, at, turn)
      after_part = schedule(part, steps, turn, edit turns)
      if after_part.start > next.start { next = after_part }
    }
  }

  next
}
