// Checks blocks that came from a caller, which may have been planned for other steps.

import ./block { Block }
import ./dependencies { Dependencies }
import ./replay { Replay }
import ./step { Step }
import ./timing { is_valid_plan }

// Whether blocks run each step once, and after all that has to precede it.
//
// Comparing each pair of steps would be too slow, and the estimates can't show it, since steps that
// run together may just happen not to overlap. So the steps are run one at a time, twice: the
// second time, the parts of each :together go last to first. The blocks order two steps just if the
// same one comes first both times.
pub fn is_valid(root: Block, steps: [Step], dependencies: Dependencies, barriers: [Int]) -> Bool {
  proved require dependencies.are_of(steps)
  claim result == is_valid_plan(root, steps, barriers)

  var forward = List<Int>(), mirrored = List<Int>()
  add_steps(edit forward, root, is_mirrored: false)
  if forward.sorted() != List.filled_by(steps.size, index => index) { return false }

  add_steps(edit mirrored, root, is_mirrored: true)
  is_valid_order(forward, steps, dependencies, barriers)
    and is_valid_order(mirrored, steps, dependencies, barriers)
}

fn add_steps(edit order: List<Int>, block: Block, is_mirrored: Bool) {
  match block {
    :step(index) => order.push(index)
    :together(parts) if is_mirrored => for part in reverse parts {
      add_steps(edit order, part, is_mirrored)
    }
    :in_order(parts) | :together(parts) => for part in parts {
      add_steps(edit order, part, is_mirrored)
    }
  }
}

// Whether no step starts before it's ready, if they run in this order and each takes a microsecond.
fn is_valid_order(
  order: [Int],
  steps: [Step],
  dependencies: Dependencies,
  barriers: [Int],
) -> Bool {
  var starts = Map<Int, Duration>(), replay = Replay(barriers)
  for at, step in order { starts[step] = at * 1us }

  for step in 0..steps.size {
    if starts[step] < replay.next_ready(dependencies) { return false }
    replay.add(starts[step] + 1us)
  }

  true
}
