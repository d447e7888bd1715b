// The tree of blocks that a runner follows.

import ./step { Step }

pub type Block =
  | step(Int)              // Run the step that has this index.
  | in_order(List<Block>)  // Start each part once the one before it has finished.
  | together(List<Block>)  // Start all the parts at once, and finish when the last of them does.

// The steps that a block runs, once for each time that it runs them.
pub spec fn steps_in(block: Block) -> [Int] {
  match block {
    :step(index) => [index]
    :in_order(parts) | :together(parts) => parts.flat_map(part => steps_in(part))
  }
}

// The block that does nothing.
pub fn empty() -> Block { :in_order([]) }

// Runs one block and then the other. It never puts one in_order directly inside another.
pub fn in_order(take first: Block, take second: Block) -> Block {
  claim steps_in(result) == steps_in(old first) + steps_in(old second)

  var parts = stages(first)
  parts.append(stages(second))
  if parts.size == 1 { parts.remove(0) } else { :in_order(parts) }
}

fn stages(take block: Block) -> List<Block> {
  claim result.flat_map(part => steps_in(part)) == steps_in(old block)

  match take block {
    :in_order(parts) => parts
    other => [other]
  }
}

// How long a block takes, if the estimates are right.
pub fn duration_of(block: Block, steps: [Step]) -> Duration {
  var total = 0s
  match block {
    :step(index) => total = steps[index].duration
    :in_order(parts) => for part in parts { total += duration_of(part, steps) }
    :together(parts) => for part in parts { total = max(total, duration_of(part, steps)) }
  }

  total
}
