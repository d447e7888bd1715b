// The terms and the lemmas that taking turns is proved with.

part of taking_turns

spec fn blocks_of(parts: [Measured]) -> [Block] { parts.map(part => part.block) }

spec fn steps_of(parts: [Measured]) -> [Int] { steps_of_all(blocks_of(parts)) }

spec fn Measured.has_true_peak(self, steps: [Step]) -> Bool { @peak == peak(@block, steps) }

spec fn have_true_peaks(parts: [Measured], steps: [Step]) -> Bool {
  has_valid_slots(steps) and every part in parts { part.has_true_peak(steps) }
}

spec fn are_within(parts: [Measured], limit: Int) -> Bool {
  every part in parts { part.peak <= limit }
}

// Whether one of the turns keeps all of a part's order.
spec fn has_turn(part: Measured, turns: [Measured]) -> Bool {
  any turn in turns { keeps_order_of(turn.block, part.block) }
}

proof fn next_part(parts: [Measured], at: Int) {
  require 0 <= at < parts.size
  claim blocks_of(parts[..at + 1]) == blocks_of(parts[..at]) + [parts[at].block]
  claim steps_of(parts[..at + 1]) == steps_of(parts[..at]) + steps_in(parts[at].block)
  claim steps_of(parts[..at + 1]).size <= steps_of(parts).size
}

proof fn sorting_keeps_steps(sorted: [Measured], parts: [Measured]) {
  require is_permutation(sorted, parts) and parts.size <= max_list_size
  claim is_permutation(steps_of(sorted), steps_of(parts))

  block.count_in_parts(blocks_of(sorted))
  spec whole = Block.in_order(blocks_of(sorted))
  block.same_steps(whole, blocks_of(parts))
}
