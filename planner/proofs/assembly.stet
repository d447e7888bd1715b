// The terms and the lemmas that assembling is proved with.

part of assembly

spec fn times_in_rounds(rounds: [List<Block>], index: Int) -> Int {
  rounds.sum(round => times_in(round, index))
}

spec fn has_shape_of(rounds: [List<Block>], planned: [Round]) -> Bool {
  rounds.size == planned.size and every at, round in rounds { round.size == planned[at].lanes.size }
}

// Whether each of these blocks is in its lane, after the earlier ones there.
spec fn are_placed(rounds: [List<Block>], blocks: [Block], places: [Place]) -> Bool {
  blocks.size <= places.size and every j, part in blocks {
    place = places[j]
    0 <= place.round < rounds.size
      and 0 <= place.lane < rounds[place.round].size
      and is_inside(part, rounds[place.round][place.lane])
      and every i in 0..j {
        if places[i] == place {
          runs_all_before(rounds[place.round][place.lane], steps_in(blocks[i]), steps_in(part))
        }
      }
  }
}

spec fn is_inside(part: Block, lane: Block) -> Bool {
  keeps_order_of(lane, part) and every index in steps_in(part) { steps_in(lane).has(index) }
}

spec fn are_no_wider(rounds: [List<Block>], planned: [Round], steps: [Step]) -> Bool {
  has_shape_of(rounds, planned) and every at, round in rounds {
    every lane in 0..round.size { peak(round[lane], steps) <= planned[at].lanes[lane].slots }
  }
}

proof fn rounds_are_within(rounds: [List<Block>], layout: Layout, steps: [Step]) {
  require are_no_wider(rounds, layout.rounds, steps)
  claim every at in 0..rounds.size { total_peak(rounds[at], steps) <= layout.limit }
}

spec fn runs_together(whole: Block, lanes: [Block]) -> Bool {
  steps_in(whole) == steps_of_all(lanes)
    and (every lane in lanes { keeps_order_of(whole, lane) })
    and every steps: List<Step> { peak(whole, steps) == total_peak(lanes, steps) }
}
