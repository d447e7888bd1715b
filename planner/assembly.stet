// Makes the blocks that a layout describes.

part proofs/assembly

import ./block {
  Block, count_in_parts, keeps_order_of, runs_all_before, steps_in, steps_of_all, times_in,
}
import ./layout { Layout, Place, Round, are_in_sequence, width_at }
import ./slots { peak, total_peak }
import ./step { Step, has_valid_slots }

pub spec fn fit_their_lanes(blocks: [Block], layout: Layout, steps: [Step]) -> Bool {
  has_valid_slots(steps) and blocks.size == layout.places.size and every at, part in blocks {
    peak(part, steps) <= width_at(layout.rounds, layout.places[at])
  }
}

// Puts each job's block in the place that a layout has for it.
pub fn assemble(take blocks: List<Block>, layout: Layout) -> Block {
  proved require blocks.size == layout.places.size
  claim is_permutation(steps_in(result), steps_of_all(old blocks))
  claim every part in old blocks { keeps_order_of(result, part) }
  claim every j in 0..layout.places.size {
    every i in 0..j {
      if are_in_sequence(layout.places[i], layout.places[j]) {
        runs_all_before(result, steps_in((old blocks)[i]), steps_in((old blocks)[j]))
      }
    }
  }

  claim every steps: List<Step> {
    if fit_their_lanes(old blocks, layout, steps) { peak(result, steps) <= layout.limit }
  }

  var rounds = layout.rounds.map(round => List.filled(round.lanes.size, block.empty()))
  for at, part in take blocks {
    invariant every index: Int {
      times_in_rounds(rounds, index) == times_in((old blocks)[..at], index)
    }

    invariant are_placed(rounds, (old blocks)[..at], layout.places)
    invariant every steps: List<Step> {
      if fit_their_lanes(old blocks, layout, steps) { are_no_wider(rounds, layout.rounds, steps) }
    }

    place = layout.places[at]
    edit lane = rounds[place.round][place.lane]
    lane = block.in_order(replace(edit lane, block.empty()), part)
  }

  prove every steps: List<Step> {
    if are_no_wider(rounds, layout.rounds, steps) {
      every round in rounds { total_peak(round, steps) <= layout.limit }
    }
  } by {
    rounds_are_within(rounds, layout, steps)
  }

  spec lanes = rounds
  whole = join_rounds(rounds)
  proof block.same_steps(whole, old blocks)
  prove every at, part in old blocks {
    every index in steps_in(part) { steps_of_all(lanes[layout.places[at].round]).has(index) }
  }

  whole
}

// Runs the rounds in order, and each one's blocks together.
fn join_rounds(take rounds: List<List<Block>>) -> Block {
  claim every index: Int {
    steps_in(result).count_of(index) == times_in_rounds(old rounds, index)
  }

  claim every round in old rounds {
    every lane in round { keeps_order_of(result, lane) }
  }

  claim every j in 0..(old rounds).size {
    every i in 0..j {
      runs_all_before(result, steps_of_all((old rounds)[i]), steps_of_all((old rounds)[j]))
    }
  }

  claim every steps: List<Step> {
    if has_valid_slots(steps) {
      peak(result, steps) == 0
        or any round in old rounds { peak(result, steps) == total_peak(round, steps) }
    }
  }

  var blocks = List<Block>()
  for at, round in take rounds {
    invariant blocks.size == at
      and every done, whole in blocks { runs_together(whole, (old rounds)[done]) }
    invariant every index: Int {
      times_in(blocks, index) == times_in_rounds((old rounds)[..at], index)
    }

    proof count_in_parts(round)
    blocks.push(block.together(round))
  }

  proof count_in_parts(blocks)
  block.all_in_order(blocks)
}
