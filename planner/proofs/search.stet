// The terms that the search is proved with.

part of search

// Whether there's a cut for each first and last position, which leaves a step on either side.
spec fn are_inside(cuts: [List<u32>], size: Int) -> Bool {
  cuts.size == size and every first, row in cuts {
    row.size == size - first and every width in 1..row.size { row[width] < width }
  }
}

spec fn is_rising(positions: [Int]) -> Bool {
  every j in 0..positions.size {
    every i in 0..j { positions[i] < positions[j] }
  }
}

// Whether a span has the last position, and none before the first.
spec fn Span.is_within(self, first: Int, last: Int) -> Bool {
  @is_member.size == last + 1
    and 0 <= first <= last
    and is_rising(@members)
    and @members.has(last)
    and (every at in @members { first <= at <= last and @is_member[at] })
    and every at in 0..first { not @is_member[at] }
}

// Whether these are different positions, which are marked as members but aren't listed yet.
spec fn Span.is_yet_to_add(self, found: [Int], first: Int) -> Bool {
  first >= 0
    and (every at in found {
      first <= at < @is_member.size and @is_member[at] and not @members.has(at)
    })
    and every j in 0..found.size {
      every i in 0..j { found[i] != found[j] }
    }
}

spec fn are_positions(neighbors: [List<Int>]) -> Bool {
  every row in neighbors {
    every at in row { at >= 0 }
  }
}

spec fn times_of<T: Time>(weights: [T]) -> [Int] { weights.map(weight => Int(weight.widened())) }

proof fn total_is_bounded(weights: [i128]) {
  require are_weights(weights)
  claim times_of(weights).sum() == weights.sum() and weights.sum() <= weights.size * max_weight

  if weights.size > 0 { total_is_bounded(weights[..weights.size - 1]) }
}

spec fn are_durations<T: Time>(times: [T]) -> Bool {
  every time in times { 0 <= time <= T.max_total }
}

// Whether the tables have their sizes, and no time in them is so long that a sum could overflow.
spec fn Durations.are_bounded(self, times: [Int]) -> Bool {
  @ending.size == times.size
    and @starting.size == times.size
    and (every first, row in @ending {
      row.size == times.size - first and row[0].widened() == times[first] and are_durations(row)
    })
    and every first, time in @starting { 0 <= time.widened() <= time_from(times, first) }
}
