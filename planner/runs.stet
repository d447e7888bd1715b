// A run is a list of steps' indexes, in which each step comes after those that it needs. So
// wherever a run is cut, it's safe to finish the first piece and then do the second.

// The steps of several runs, one run after another.
pub spec fn joined(runs: [List<Int>]) -> [Int] { runs.flat_map(run => run) }

pub proof fn count_in_joined(runs: [List<Int>], step: Int) {
  claim joined(runs).count_of(step) == runs.sum(run => run.count_of(step))

  if runs.size > 0 { count_in_joined(runs[..runs.size - 1], step) }
}

// Cuts a run just before each of the positions, which have to be sorted.
pub fn cut_at(run: [Int], cuts: [Int]) -> List<List<Int>> {
  claim joined(result) == run
  claim result.size == cuts.size + 1
  claim every at, piece in result {
    start = if at == 0 { 0 } else { cuts[at - 1] }
    end = if at == cuts.size { run.size } else { cuts[at] }
    0 <= start <= end <= run.size and piece == run[start..end]
  }

  claim every at, cut in cuts { joined(result[..at + 1]).size == cut }

  var pieces = List<List<Int>>(), start = 0
  for cut in cuts {
    pieces.push(copy run[start..cut])
    start = cut
  }

  pieces.push(copy run[start..])
  pieces
}
