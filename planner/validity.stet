// Checks blocks that came from a caller, which may have been planned for other steps.

part proofs/validity

import ./block { Block, runs_before, stages_order, steps_in, steps_of_all }
import ./bounds { max_steps }
import ./dependencies { Dependencies }
import ./proofs/ordering { in_one_part }
import ./replay { Replay, needs_are_enough }
import ./runs { comes_before }
import ./step { Step, must_precede }
import ./timing { is_valid_plan }

// Whether blocks run each step once, and after all that has to precede it.
//
// Comparing each pair of steps would be too slow, and the estimates can't show it, since steps that
// run together may just happen not to overlap. So the steps are run one at a time, twice: the
// second time, the parts of each :together go last to first. The blocks order two steps just if the
// same one comes first both times.
pub fn are_valid_blocks(
  root: Block,
  steps: [Step],
  dependencies: Dependencies,
  barriers: [Int],
) -> Bool {
  proved require dependencies.are_of(steps)
  claim result == is_valid_plan(root, steps, barriers)
  claim if result { steps.size <= max_steps }

  proof has_the_same_steps(root)
  var forward = List<Int>(), mirrored = List<Int>()
  add_steps(edit forward, root, is_mirrored: false)
  if forward.sorted() != List.filled_by(steps.size, index => index) { return false }

  add_steps(edit mirrored, root, is_mirrored: true)
  prove every b in 0..steps.size {
    every a in 0..b { is_shown(root, a, b) }
  } by {
    both_runs_show_order(root, a, b)
  }

  is_valid_order(forward, steps, dependencies, barriers)
    and is_valid_order(mirrored, steps, dependencies, barriers)
}

fn add_steps(edit order: List<Int>, block: Block, is_mirrored: Bool) {
  claim order == old order + order_of(block, is_mirrored)

  match block {
    :step(index) => order.push(index)
    :together(parts) if is_mirrored => for at, part in reverse parts {
      proof one_more_backward(parts, at)  // This part comes after all the later ones.
      add_steps(edit order, part, is_mirrored)
    }
    :in_order(parts) | :together(parts) => for part in parts {
      add_steps(edit order, part, is_mirrored)
    }
  }
}

// Whether no step starts before it's ready, if they run in this order and each takes a microsecond.
fn is_valid_order(
  order: [Int],
  steps: [Step],
  dependencies: Dependencies,
  barriers: [Int],
) -> Bool {
  proved require dependencies.are_of(steps) and is_permutation(order, range_list(0, steps.size))
  claim result == meets_all(order, steps, barriers)
  claim steps.size <= max_steps

  var starts = Map<Int, Duration>()
  for at, step in order {
    invariant starts.size == at
    invariant every done in 0..at {
      starts.has(order[done]) and starts[order[done]].micros() == done
    }

    invariant every other, _ in starts { order[..at].has(other) }

    starts[step] = at * 1us
  }

  prove every step in 0..steps.size {
    starts.has(step)
      and 0 <= starts[step].micros() < order.size
      and order[starts[step].micros()] == step
  }

  prove every b in 0..steps.size {
    every a in 0..b { comes_before(order, a, b) == (starts[a] < starts[b]) }
  }

  var replay = Replay(barriers)
  spec var finishes = List<Int>()
  for step in 0..steps.size {
    invariant finishes.size == step and replay.follows(steps, barriers, finishes)
    invariant every done in 0..step { finishes[done] == starts[done].micros() + 1 }

    ready = replay.next_ready(dependencies)
    proof needs_are_enough(replay, steps, dependencies, barriers, finishes, ready)
    if starts[step] < ready { return false }
    spec finishes = finishes + [starts[step].micros() + 1]
    replay.add(starts[step] + 1us)
  }

  true
}
