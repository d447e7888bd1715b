// Lemmas about a block's duration, and about joining two blocks.

part of block

// The microseconds that a block's steps take one after another.
pub spec fn work_in(block: Block, steps: [Step]) -> Int {
  steps_in(block).sum(index => estimate(steps, index))
}

pub proof fn takes_at_most_its_work(block: Block, steps: [Step]) {
  require every step in steps { step.duration >= 0s }
  claim 0 <= time_taken(block, steps) <= work_in(block, steps)

  if block is :in_order(parts) | :together(parts) {
    prove every part in parts { 0 <= time_taken(part, steps) <= work_in(part, steps) } by {
      takes_at_most_its_work(part, steps)
    }

    parts_take_at_most_their_work(parts, steps)
  }
}

proof fn parts_take_at_most_their_work(parts: [Block], steps: [Step]) {
  require every part in parts { 0 <= time_taken(part, steps) <= work_in(part, steps) }

  spec total = parts.sum(part => time_taken(part, steps))
  claim 0 <= longest(parts.map(part => time_taken(part, steps))) <= total
  claim total <= parts.flat_map(part => steps_in(part)).sum(index => estimate(steps, index))

  if parts.size > 0 {
    parts_take_at_most_their_work(parts[..parts.size - 1], steps)
  }
}

pub spec fn stages_order(parts: [Block], a: Int, b: Int) -> Bool {
  (any part in parts { runs_before(part, a, b) }) or in_earlier_part(parts, a, b)
}

proof fn join_stages(first: [Block], second: [Block]) {
  claim every a: Int {
    every b: Int {
      if stages_order(first, a, b) or stages_order(second, a, b) {
        stages_order(first + second, a, b)
      }
    }
  }

  claim every a in first.flat_map(part => steps_in(part)) {
    every b in second.flat_map(part => steps_in(part)) { stages_order(first + second, a, b) }
  }
}

proof fn join_adds_no_more(first: [Block], second: [Block]) {
  claim every a: Int {
    every b: Int {
      if stages_order(first + second, a, b) {
        stages_order(first, a, b)
          or stages_order(second, a, b)
          or (first.flat_map(part => steps_in(part)).has(a)
            and second.flat_map(part => steps_in(part)).has(b))
      }
    }
  }
}

proof fn one_more_stage(parts: [Block], at: Int) {
  require 0 <= at < parts.size
  claim every a: Int {
    every b: Int {
      stages_order(parts[..at + 1], a, b)
        == (stages_order(parts[..at], a, b)
          or runs_before(parts[at], a, b)
          or (steps_of_all(parts[..at]).has(a) and steps_in(parts[at]).has(b)))
    }
  }
}

pub proof fn next_steps(parts: [Block], at: Int) {
  require 0 <= at < parts.size
  claim steps_of_all(parts[..at + 1]) == steps_of_all(parts[..at]) + steps_in(parts[at])
  claim steps_of_all(parts[..at + 1]).size <= steps_of_all(parts).size
}

// How many times the blocks run a step.
pub spec fn times_in(parts: [Block], index: Int) -> Int {
  parts.sum(part => steps_in(part).count_of(index))
}

pub proof fn count_in_parts(parts: [Block]) {
  claim every index: Int {
    steps_of_all(parts).count_of(index) == times_in(parts, index)
  }

  if parts.size > 0 { count_in_parts(parts[..parts.size - 1]) }
}

// A block that runs each step as often as these parts do has just their steps.
pub proof fn same_steps(whole: Block, parts: [Block]) {
  require every index: Int { steps_in(whole).count_of(index) == times_in(parts, index) }
  claim is_permutation(steps_in(whole), steps_of_all(parts))

  count_in_parts(parts)
  steps_are_ints(whole)
}

// A proof's numbers have no limit, but `every index: Int` only covers those that code can hold.
spec fn are_ints(indexes: [Int]) -> Bool {
  every index in indexes { Int.min_value() <= index <= Int.max_value() }
}

proof fn steps_are_ints(block: Block) {
  claim are_ints(steps_in(block))

  if block is :in_order(parts) | :together(parts) {
    prove every part in parts { are_ints(steps_in(part)) } by { steps_are_ints(part) }
  }
}
