// Lemmas about running a block for each of several runs. Nothing here is compiled.

import ../block { Block, steps_in, steps_of_all }
import ../runs { joined }

// Whether each block has just the steps of its run.
pub spec fn are_plans_of(blocks: [Block], runs: [List<Int>]) -> Bool {
  blocks.size == runs.size and every at, run in runs { is_permutation(steps_in(blocks[at]), run) }
}

pub proof fn pieces_in_order(blocks: [Block], runs: [List<Int>]) {
  require are_plans_of(blocks, runs)
  claim is_permutation(steps_of_all(blocks), joined(runs))

  if runs.size > 0 {
    pieces_in_order(blocks[..runs.size - 1], runs[..runs.size - 1])
  }
}
