// Lemmas about a block's duration, and about joining two blocks.

part of block

// The microseconds that a block's steps take one after another.
pub spec fn work_in(block: Block, steps: [Step]) -> Int {
  steps_in(block).sum(index => estimate(steps, index))
}

pub proof fn takes_at_most_its_work(block: Block, steps: [Step]) {
  require every step in steps { step.duration >= 0s }
  claim 0 <= time_taken(block, steps) <= work_in(block, steps)

  if block is :in_order(parts) | :together(parts) {
    prove every part in parts { 0 <= time_taken(part, steps) <= work_in(part, steps) } by {
      takes_at_most_its_work(part, steps)
    }

    parts_take_at_most_their_work(parts, steps)
  }
}

proof fn parts_take_at_most_their_work(parts: [Block], steps: [Step]) {
  require every part in parts { 0 <= time_taken(part, steps) <= work_in(part, steps) }

  spec total = parts.sum(part => time_taken(part, steps))
  claim 0 <= longest(parts.map(part => time_taken(part, steps))) <= total
  claim total <= parts.flat_map(part => steps_in(part)).sum(index => estimate(steps, index))

  if parts.size > 0 {
    parts_take_at_most_their_work(parts[..parts.size - 1], steps)
  }
}

spec fn stages_order(parts: [Block], a: Int, b: Int) -> Bool {
  (any part in parts { runs_before(part, a, b) }) or in_earlier_part(parts, a, b)
}

proof fn join_stages(first: [Block], second: [Block]) {
  claim every a: Int {
    every b: Int {
      if stages_order(first, a, b) or stages_order(second, a, b) {
        stages_order(first + second, a, b)
      }
    }
  }

  claim every a in first.flat_map(part => steps_in(part)) {
    every b in second.flat_map(part => steps_in(part)) { stages_order(first + second, a, b) }
  }
}

proof fn join_adds_no_more(first: [Block], second: [Block]) {
  claim every a: Int {
    every b: Int {
      if stages_order(first + second, a, b) {
        stages_order(first, a, b)
          or stages_order(second, a, b)
          or (first.flat_map(part => steps_in(part)).has(a)
            and second.flat_map(part => steps_in(part)).has(b))
      }
    }
  }
}
