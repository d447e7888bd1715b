// The tree of blocks that a runner follows.

part proofs/block

import ./bounds { max_micros, max_steps }
import ./slots { highest_peak, is_measurable, peak, total_peak }
import ./step { Step, are_valid, has_valid_slots }

pub type Block =
  | step(Int)              // Run the step that has this index.
  | in_order(List<Block>)  // Start each part once the one before it has finished.
  | together(List<Block>)  // Start all the parts at once, and finish when the last of them does.

// The steps that a block runs, once for each time that it runs them.
pub spec fn steps_in(block: Block) -> [Int] {
  match block {
    :step(index) => [index]
    :in_order(parts) | :together(parts) => parts.flat_map(part => steps_in(part))
  }
}

pub spec fn steps_of_all(parts: [Block]) -> [Int] { parts.flat_map(part => steps_in(part)) }

// Whether a runner has to finish step a before it starts step b, however long any step takes.
pub spec fn runs_before(block: Block, a: Int, b: Int) -> Bool {
  match block {
    :step(_) => false
    :together(parts) => any part in parts { runs_before(part, a, b) }
    :in_order(parts) =>
      (any part in parts { runs_before(part, a, b) }) or in_earlier_part(parts, a, b)
  }
}

pub spec fn in_earlier_part(parts: [Block], a: Int, b: Int) -> Bool {
  any i in 0..parts.size {
    any j in i + 1..parts.size { steps_in(parts[i]).has(a) and steps_in(parts[j]).has(b) }
  }
}

// Whether one block orders all that another does.
pub spec fn keeps_order_of(outer: Block, inner: Block) -> Bool {
  every a: Int {
    every b: Int {
      if runs_before(inner, a, b) { runs_before(outer, a, b) }
    }
  }
}

// Whether a block finishes all of the first steps before it starts any of the second.
pub spec fn runs_all_before(block: Block, first: [Int], second: [Int]) -> Bool {
  every a in first {
    every b in second { runs_before(block, a, b) }
  }
}

// The microseconds that a block takes, if the estimates are right.
pub spec fn time_taken(block: Block, steps: [Step]) -> Int {
  match block {
    :step(index) => estimate(steps, index)
    :in_order(parts) => parts.sum(part => time_taken(part, steps))
    :together(parts) => longest(parts.map(part => time_taken(part, steps)))
  }
}

pub spec fn longest(times: [Int]) -> Int {
  claim result >= 0 and every time in times { time <= result }
  claim result == 0 or times.has(result)

  last = times.last() else return 0
  max(longest(times[..times.size - 1]), last)
}

pub spec fn estimate(steps: [Step], index: Int) -> Int {
  if 0 <= index < steps.size { steps[index].duration.micros() } else { 0 }
}

// The block that does nothing.
pub fn empty() -> Block { :in_order([]) }

// A block for each of the steps.
pub fn each_step(indexes: [Int]) -> List<Block> {
  claim steps_of_all(result) == indexes and result.size == indexes.size
  claim every at, part in result { part is :step(index) and index == indexes[at] }

  var parts = List<Block>()
  for index in indexes { parts.push(:step(index)) }

  parts
}

// Runs one block and then the other. It never puts one in_order directly inside another.
pub fn in_order(take first: Block, take second: Block) -> Block {
  claim steps_in(result) == steps_in(old first) + steps_in(old second)
  claim every a: Int {
    every b: Int {
      if runs_before(old first, a, b) or runs_before(old second, a, b) { runs_before(result, a, b) }
    }
  }

  claim every a in steps_in(old first) {
    every b in steps_in(old second) { runs_before(result, a, b) }
  }

  // It orders nothing else.
  claim every a: Int {
    every b: Int {
      if runs_before(result, a, b) {
        runs_before(old first, a, b)
          or runs_before(old second, a, b)
          or (steps_in(old first).has(a) and steps_in(old second).has(b))
      }
    }
  }

  claim every steps: List<Step> {
    if has_valid_slots(steps) {
      peak(result, steps) == max(peak(old first, steps), peak(old second, steps))
    }
  }

  var parts = stages(first)
  later = stages(second)
  proof join_stages(parts, later)
  proof join_adds_no_more(parts, later)
  parts.append(later)
  if parts.size == 1 { parts.remove(0) } else { :in_order(parts) }
}

// Runs each of the blocks after the one before it.
pub fn all_in_order(take parts: List<Block>) -> Block {
  claim steps_in(result) == steps_of_all(old parts)
  claim every a: Int {
    every b: Int { runs_before(result, a, b) == stages_order(old parts, a, b) }
  }

  claim every part in old parts { keeps_order_of(result, part) }
  claim every j in 0..(old parts).size {
    every i in 0..j {
      runs_all_before(result, steps_in((old parts)[i]), steps_in((old parts)[j]))
    }
  }

  claim every steps: List<Step> {
    if has_valid_slots(steps) { peak(result, steps) == highest_peak(old parts, steps) }
  }

  var whole = empty()
  for at, part in take parts {
    invariant steps_in(whole) == steps_of_all((old parts)[..at])
    invariant every a: Int {
      every b: Int {
        runs_before(whole, a, b) == stages_order((old parts)[..at], a, b)
      }
    }

    invariant every steps: List<Step> {
      if has_valid_slots(steps) { peak(whole, steps) == highest_peak((old parts)[..at], steps) }
    }

    proof one_more_stage(old parts, at)
    whole = in_order(whole, part)
  }

  prove every j in 0..(old parts).size {
    every i in 0..j {
      every a in steps_in((old parts)[i]) {
        every b in steps_in((old parts)[j]) { runs_before(whole, a, b) }
      }
    }
  } by {
    steps_are_ints((old parts)[i])
    steps_are_ints((old parts)[j])
    prove in_earlier_part(old parts, a, b)
  }

  whole
}

// Runs the blocks at once. A single one needs no block around it.
pub fn together(take parts: List<Block>) -> Block {
  claim steps_in(result) == steps_of_all(old parts)
  claim every part in old parts { keeps_order_of(result, part) }
  claim every steps: List<Step> { peak(result, steps) == total_peak(old parts, steps) }

  if parts.size == 1 { parts.remove(0) } else { :together(parts) }
}

fn stages(take block: Block) -> List<Block> {
  claim result.flat_map(part => steps_in(part)) == steps_in(old block)
  claim every a: Int {
    every b: Int { runs_before(old block, a, b) == stages_order(result, a, b) }
  }

  claim every steps: List<Step> {
    if has_valid_slots(steps) { highest_peak(result, steps) == peak(old block, steps) }
  }

  match take block {
    :in_order(parts) => parts
    other => [other]
  }
}

// How long a block takes, if the estimates are right.
pub fn duration_of(block: Block, steps: [Step]) -> Duration {
  proved require every step in steps { step.duration >= 0s }
  proved require every index in steps_in(block) { 0 <= index < steps.size }
  claim result.micros() == min(time_taken(block, steps), max_micros)
  claim result >= 0s

  var total = 0s
  match block {
    :step(index) => total = steps[index].duration
    :in_order(parts) => for at, part in parts {
      invariant total >= 0s
        and total.micros() == min(parts[..at].sum(done => time_taken(done, steps)), max_micros)

      total += duration_of(part, steps)
    }
    :together(parts) => for at, part in parts {
      invariant total >= 0s
        and total.micros()
          == min(longest(parts[..at].map(done => time_taken(done, steps))), max_micros)

      total = max(total, duration_of(part, steps))
    }
  }

  total
}

// The most steps that a block runs one after another.
pub fn longest_sequence(block: Block) -> Int {
  proved require steps_in(block).size <= max_steps
  claim 0 <= result <= steps_in(block).size

  var count = 0
  match block {
    :step(_) => count = 1
    :in_order(parts) => for at, part in parts {
      invariant 0 <= count <= steps_of_all(parts[..at]).size

      proof next_steps(parts, at)
      count += longest_sequence(part)
    }
    :together(parts) => for at, part in parts {
      proof next_steps(parts, at)
      count = max(count, longest_sequence(part))
    }
  }

  count
}

// Returns the quicker of two blocks. A tie goes to the one that runs fewer steps in a row, and then
// to the first.
pub fn quicker(take first: Block, take second: Block, steps: [Step]) -> Block {
  proved require are_valid(steps) and is_measurable(first, steps) and is_measurable(second, steps)
  claim result == old first or result == old second

  if (duration_of(second, steps), longest_sequence(second))
      < (duration_of(first, steps), longest_sequence(first)) {
    return second
  }

  first
}
