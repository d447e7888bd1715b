// The terms and the lemmas that narrowing is proved with.

part of narrow

pub proof fn parts_are_measurable(whole: Block, parts: [Block], steps: [Step]) {
  require whole is :in_order(inner) | :together(inner) and inner == parts
  require has_valid_slots(steps) and is_measurable(whole, steps)
  claim every at in 0..parts.size {
    is_measurable(parts[at], steps) and peak(parts[at], steps) <= peak(whole, steps)
  } by {
    block.next_steps(parts, at)
  }
}

pub proof fn parts_keep_their_steps(narrowed: [Block], parts: [Block]) {
  require narrowed.size == parts.size
  require every at, part in parts { is_permutation(steps_in(narrowed[at]), steps_in(part)) }
  claim is_permutation(steps_of_all(narrowed), steps_of_all(parts))

  if parts.size > 0 {
    parts_keep_their_steps(narrowed[..parts.size - 1], parts[..parts.size - 1])
  }
}

spec fn is_job_for(job: Job, part: Block, steps: [Step]) -> Bool {
  0 <= job.weight <= max_weight and job.slots == peak(part, steps) and job.needs.is_empty()
}

spec fn times_in_rounds(rounds: [List<Block>], index: Int) -> Int {
  rounds.sum(round => times_in(round, index))
}

spec fn has_shape_of(rounds: [List<Block>], planned: [Round]) -> Bool {
  rounds.size == planned.size and every at, round in rounds { round.size == planned[at].lanes.size }
}

// Whether each of these blocks is in its lane, after the earlier ones there.
spec fn are_placed(rounds: [List<Block>], blocks: [Block], places: [Place]) -> Bool {
  blocks.size <= places.size and every j, part in blocks {
    place = places[j]
    0 <= place.round < rounds.size
      and 0 <= place.lane < rounds[place.round].size
      and is_inside(part, rounds[place.round][place.lane])
      and every i in 0..j {
        if places[i] == place {
          runs_all_before(rounds[place.round][place.lane], steps_in(blocks[i]), steps_in(part))
        }
      }
  }
}

spec fn is_inside(part: Block, lane: Block) -> Bool {
  keeps_order_of(lane, part) and every index in steps_in(part) { steps_in(lane).has(index) }
}

spec fn are_no_wider(rounds: [List<Block>], planned: [Round], steps: [Step]) -> Bool {
  has_shape_of(rounds, planned) and every at, round in rounds {
    every lane in 0..round.size { peak(round[lane], steps) <= planned[at].lanes[lane].slots }
  }
}

proof fn rounds_are_within(rounds: [List<Block>], layout: Layout, steps: [Step]) {
  require are_no_wider(rounds, layout.rounds, steps)
  claim every at in 0..rounds.size { total_peak(rounds[at], steps) <= layout.limit }
}

spec fn runs_together(whole: Block, lanes: [Block]) -> Bool {
  steps_in(whole) == steps_of_all(lanes)
    and (every lane in lanes { keeps_order_of(whole, lane) })
    and every steps: List<Step> { peak(whole, steps) == total_peak(lanes, steps) }
}

proof fn reordering_keeps_steps(sorted: [Block], parts: [Block]) {
  require is_permutation(sorted, parts)
  claim every whole: Block {
    if is_permutation(steps_in(whole), steps_of_all(sorted)) {
      is_permutation(steps_in(whole), steps_of_all(parts))
    }
  } by {
    count_in_parts(sorted)
    block.same_steps(whole, parts)
  }
}

pub proof fn stages_keep_order(whole: Block, stages: [Block], parts: [Block]) {
  require stages.size == parts.size and every at, stage in stages { is_narrowing(stage, parts[at]) }
  require every stage in stages { keeps_order_of(whole, stage) }
  require every j in 0..stages.size {
    every i in 0..j {
      runs_all_before(whole, steps_in(stages[i]), steps_in(stages[j]))
    }
  }

  claim every a: Int {
    every b: Int {
      if block.stages_order(parts, a, b) { runs_before(whole, a, b) }
    }
  }
}
