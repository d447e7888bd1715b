// Chooses where to cut a tangle, which is a run that has no independent groups and no free cut.
//
// However the tangle is cut and its pieces are split into groups, each piece is a span: the steps
// between two positions that are connected to both ends by links between those positions. A span's
// best duration is the least, over its cuts, of the slowest group before the cut plus the slowest
// group after it. Those groups are shorter spans, so dynamic programming finds them all, in cubic
// time and quadratic space.

part proofs/search

import ./bounds { max_steps, max_total_weight, max_weight }
import ./dependencies { Link, are_forward }
import ./proofs/sums { later_is_shorter, time_from }
import ./weights { are_weights }

pub type Search {
  pub readonly duration: i128,  // The best that the whole tangle can do, in the weights' unit.
  positions: Map<Int, Int>,     // Where each step is in the tangle.

  // At [first][last - first], how far beyond `first` the last position before a span's best cut is.
  cuts: List<List<u32>>,
}
  claim are_inside(@cuts, @cuts.size)
  claim every _, at in @positions { 0 <= at < @cuts.size }

// Whether a run's steps are all in the tangle, and in the order that they have there.
pub spec fn Search.can_cut(self, run: [Int]) -> Bool {
  (every step in run { @positions.has(step) }) and every j in 0..run.size {
    every i in 0..j { @positions[run[i]] < @positions[run[j]] }
  }
}

// A type of integer that a search can add up its weights in.
trait Time: Number {
  const max_total: Self  // There's room for twice this.
  widened(self) -> i128
}

Int is Time {
  max_total = 1 << 61
  fn widened(self) -> i128 { self }
}

i128 is Time {
  max_total = max_total_weight
  fn widened(self) -> i128 { self }
}

// Both tables are about steps at first..=last alone.
type Durations<T: Time> {
  // At [first][last - first], the best duration of the group that has the last step.
  ending: List<List<T>>,

  // At [first], the best duration of the group that has the first step. It's only kept for the
  // latest value of last.
  starting: List<T>,
}

// Searches a tangle whose steps take as long as these weights.
pub fn Search.new(tangle: [Int], weights: [i128], links: [Link]) -> Search {
  proved require 0 < tangle.size <= max_steps and every j in 0..tangle.size {
    every i in 0..j { tangle[i] != tangle[j] }
  }

  proved require weights.size == tangle.size and are_weights(weights)
  proved require are_forward(links, tangle.size)
  claim never panics
  claim result.can_cut(tangle)

  proof total_is_bounded(weights)

  // Ints are quicker and take half the memory. They only run out with moments, at 36 years.
  (duration, cuts) = if weights.sum() <= Int.max_total {
    best_cuts(weights.map(weight => Int(weight)), links)
  } else {
    best_cuts(weights, links)
  }

  positions = Map.of_pairs(List.filled_by(tangle.size, at => (tangle[at], at)))
  Search { duration, positions, cuts }
}

// Returns the best duration of the whole tangle, and the best cut of each span.
fn best_cuts<T: Time>(weights: [T], links: [Link]) -> (i128, List<List<u32>>) {
  spec times = times_of(weights)
  proved require 0 < weights.size <= max_steps and are_forward(links, weights.size)
  proved require (every time in times { time >= 0 }) and times.sum() <= T.max_total.widened()
  claim are_inside(result.1, weights.size)

  size = weights.size
  neighbors = neighbors_of(size, links)
  var cuts = List.filled_by(size, first => List.filled(size - first, u32(0)))
  prove every first in 0..size { times[first] <= time_from(times, first) <= times.sum() } by {
    later_is_shorter(times, first)
  }

  var durations = Durations {
    ending: List.filled_by(size, first => List.filled(size - first, weights[first])),
    starting: copy weights,
  }

  for last in 1..size {
    invariant are_inside(cuts, size) and durations.are_bounded(times)

    var span = Span.new(last), after: List<T> = [0]
    for first in reverse 0..last {
      invariant are_inside(cuts, size) and durations.are_bounded(times)
      invariant span.is_within(first, last)
      invariant after.size > 0
        and every time in after { 0 <= time.widened() <= time_from(times, first) }

      proof later_is_shorter(times, first)
      if span.extend_to(first, neighbors) is some(unchanged) {
        // Most of a span is usually as it was, and so is what comes after the cuts in that part.
        after.truncate(unchanged + 1)
        extend_after(edit after, span.members, durations.starting)
        (duration, after_cut) = best_cut(span.members, durations.ending[first], after)
        cuts[first][last - first] = u32(after_cut - 1 - first)
        durations.ending[first][last - first] = duration
        durations.starting[first] = duration
      } else {
        // The two ends are in different groups, and neither changes the other's.
        durations.ending[first][last - first] = durations.ending[first + 1][last - first - 1]
      }
    }
  }

  (durations.starting[0].widened(), cuts)
}

// Returns how many of a span's steps go before its best cut.
pub fn Search.cut_of(self, span: [Int]) -> Int {
  proved require span.size > 1 and @can_cut(span)
  claim 0 < result < span.size

  first = @positions[span[0]]
  last = @positions[span[span.size - 1]]
  last_before_cut = first + @cuts[first][last - first]
  span.partition_point(step => @positions[step] <= last_before_cut)
}

// At [count], `after` has the duration of the slowest group among a span's last `count` members.
// This adds the entries that it lacks, up to the one for all but the first member.
//
// A group never gets quicker as it grows. So the slowest group after a cut is the slowest of those
// that start at any member there, even if it's part of another, and likewise before the cut.
fn extend_after<T: Time>(edit after: List<T>, members: [Int], starting: [T]) {
  proved require after.size > 0 and every at in members { 0 <= at < starting.size }
  claim after.size >= members.size
  claim every time in after {
    (old after).has(time) or any at in members[1..] { time == starting[at] }
  }

  for count in after.size..members.size {
    after.push(max(after[count - 1], starting[members[members.size - count]]))
  }
}

// Returns a span's best duration, and the first member after the earliest cut that gives it.
fn best_cut<T: Time>(members: [Int], ending: [T], after: [T]) -> (T, Int) {
  proved require 1 < members.size <= after.size and are_durations(ending) and are_durations(after)
  proved require every at in members { 0 <= members[0] <= at and at - members[0] < ending.size }
  claim any cut in 1..members.size { result.1 == members[cut] }

  // It's no slower than doing the first step on its own.
  claim 0 <= result.0 <= ending[0] + after[members.size - 1]

  first = members[0]
  var before = ending[0], best = (before + after[members.size - 1], members[1])
  for cut in 2..members.size {
    invariant 0 <= before <= T.max_total

    before = max(before, ending[members[cut - 1] - first])
    duration = before + after[members.size - cut]

    // Looking the member up here keeps this a branch, which is much quicker for an i128.
    if duration < best.0 { best = (duration, members[cut]) }
  }

  best
}

fn neighbors_of(size: Size, links: [Link]) -> List<List<Int>> {
  proved require are_forward(links, size)
  claim result.size == size and are_positions(result)

  var neighbors = List.filled(size, List<Int>())
  for link in links {
    neighbors[link.from].push(link.to)
    neighbors[link.to].push(link.from)
  }

  neighbors
}

// The positions that are connected to a last one, as earlier and earlier ones are let in.
type Span { members: List<Int>, is_member: List<Bool> }

fn Span.new(last: Size) -> Span {
  Span { members: [last], is_member: List.filled_by(last + 1, at => at == last) }
}

// Lets in the next earlier position, and returns none if it isn't connected to the span. Otherwise
// it's added along with all that it connects, and the members stay sorted. The result is then how
// many of them come after all the new ones.
fn Span.extend_to(edit self, first: Int, neighbors: [List<Int>]) -> Size? {
  spec last = old @is_member.size - 1
  proved require first >= 0 and @is_within(first + 1, @is_member.size - 1)
  proved require @is_member.size <= neighbors.size and are_positions(neighbors)
  claim @is_within(first, last)
  claim if result is not none { @members.size > 1 and @members[0] == first }

  end = @is_member.size
  if not neighbors[first].any(at => at < end and @is_member[at]) { return none }

  var found: List<Int> = [first], unchanged = @members.size
  @is_member[first] = true
  while found.pop() is some(at) {
    decreases found.size + @is_member.count(is_in => not is_in)
    invariant @is_within(first, last) and @is_yet_to_add(found, first)
    invariant found.has(first) or @members.has(first)

    spec left = found.size + @is_member.count(is_in => not is_in)
    place = if at == first { 0 } else { @members.partition_point(member => member < at) }
    unchanged = min(unchanged, @members.size - place)
    @members.insert(place, at)
    for next in neighbors[at] {
      invariant found.size + @is_member.count(is_in => not is_in) == left
      invariant @is_within(first, last) and @is_yet_to_add(found, first)
      invariant found.has(first) or @members.has(first)

      if first <= next < end and not @is_member[next] {
        @is_member[next] = true
        found.push(next)
      }
    }
  }

  unchanged
}
