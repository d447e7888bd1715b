// A run is a list of steps' indexes, in which each step comes after those that it needs. So
// wherever a run is cut, it's safe to finish the first piece and then do the second.

// The steps of several runs, one run after another.
pub spec fn joined(runs: [List<Int>]) -> [Int] { runs.flat_map(run => run) }

pub spec fn largest_size(runs: [List<Int>]) -> Int {
  claim result >= 0 and every run in runs { run.size <= result }
  claim result == 0 or any run in runs { run.size == result }

  last = runs.last() else return 0
  max(largest_size(runs[..runs.size - 1]), last.size)
}

// Whether step a is somewhere before step b in an order.
pub spec fn comes_before(order: [Int], a: Int, b: Int) -> Bool {
  any j in 0..order.size { order[j] == b and order[..j].has(a) }
}

// Whether each of these cuts has a step before it, after it, and between it and the next.
pub spec fn are_inner_cuts(cuts: [Int], size: Int) -> Bool {
  (every cut in cuts { 0 < cut < size }) and every j in 0..cuts.size {
    every i in 0..j { cuts[i] < cuts[j] }
  }
}

pub proof fn count_in_joined(runs: [List<Int>], step: Int) {
  claim joined(runs).count_of(step) == runs.sum(run => run.count_of(step))

  if runs.size > 0 { count_in_joined(runs[..runs.size - 1], step) }
}

pub proof fn parts_are_smaller(runs: [List<Int>]) {
  require every run in runs { run.size > 0 }
  claim every run in runs { run.size + runs.size - 1 <= joined(runs).size }
  claim runs.size <= joined(runs).size

  if runs.size > 0 { parts_are_smaller(runs[..runs.size - 1]) }
}

// Whether these are what's left of a run that's cut just before each of the positions.
pub spec fn are_pieces_of(pieces: [List<Int>], run: [Int], cuts: [Int]) -> Bool {
  pieces.size == cuts.size + 1 and every at, piece in pieces {
    start = start_of_piece(run, cuts, at)
    end = start_of_piece(run, cuts, at + 1)
    0 <= start <= end <= run.size and piece == run[start..end]
  }
}

pub spec fn start_of_piece(run: [Int], cuts: [Int], at: Int) -> Int {
  if at <= 0 { 0 } else if at <= cuts.size { cuts[at - 1] } else { run.size }
}

// Cuts a run just before each of the positions.
pub fn cut_at(run: [Int], cuts: [Int]) -> List<List<Int>> {
  proved require cuts.is_sorted() and every cut in cuts { 0 <= cut <= run.size }
  claim joined(result) == run
  claim are_pieces_of(result, run, cuts)
  claim every at, cut in cuts { joined(result[..at + 1]).size == cut }

  var pieces = List<List<Int>>(), start = 0
  for cut in cuts {
    pieces.push(copy run[start..cut])
    start = cut
  }

  pieces.push(copy run[start..])
  pieces
}
