// Lemmas for rebuilding a block part by part, as narrowing and taking turns both do. Nothing here
// is compiled.

import ../block { Block, keeps_order_of, runs_all_before, runs_before, steps_in, steps_of_all }
import ../slots { is_measurable, peak }
import ../step { Step, has_valid_slots }

// Whether one block has just the steps of another, and keeps all of its order.
pub spec fn only_adds_order(refitted: Block, wide: Block) -> Bool {
  is_permutation(steps_in(refitted), steps_in(wide)) and keeps_order_of(refitted, wide)
}

pub proof fn parts_are_measurable(whole: Block, parts: [Block], steps: [Step]) {
  require whole is :in_order(inner) | :together(inner) and inner == parts
  require has_valid_slots(steps) and is_measurable(whole, steps)
  claim every at in 0..parts.size {
    is_measurable(parts[at], steps) and peak(parts[at], steps) <= peak(whole, steps)
  } by {
    block.next_steps(parts, at)
  }
}

pub proof fn parts_keep_their_steps(refitted: [Block], parts: [Block]) {
  require refitted.size == parts.size
  require every at, part in parts { is_permutation(steps_in(refitted[at]), steps_in(part)) }
  claim is_permutation(steps_of_all(refitted), steps_of_all(parts))

  if parts.size > 0 {
    parts_keep_their_steps(refitted[..parts.size - 1], parts[..parts.size - 1])
  }
}

pub proof fn stages_keep_order(whole: Block, stages: [Block], parts: [Block]) {
  require stages.size == parts.size
    and every at, stage in stages { only_adds_order(stage, parts[at]) }
  require every stage in stages { keeps_order_of(whole, stage) }
  require every j in 0..stages.size {
    every i in 0..j {
      runs_all_before(whole, steps_in(stages[i]), steps_in(stages[j]))
    }
  }

  claim every a: Int {
    every b: Int {
      if block.stages_order(parts, a, b) { runs_before(whole, a, b) }
    }
  }
}
