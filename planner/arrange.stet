// Turns steps into blocks.
//
// This works on runs. A run is a list of steps' indexes, in which each step comes after those that
// it needs. So wherever a run is cut, it's safe to finish the first piece and then do the second.

import ./block { Block }
import ./dependencies { Dependencies }
import ./free_cuts { free_cuts }
import ./groups { independent_groups }

// Arranges all the steps. The barriers have to be sorted.
pub fn arrange_all(dependencies: Dependencies, barriers: [Int]) -> Block {
  run = List.filled_by(dependencies.needs.size, index => index)
  arrange_in_order(dependencies, cut_at(run, barriers))
}

fn arrange(dependencies: Dependencies, run: [Int]) -> Block {
  if run.is_empty() { return block.empty() }
  if run.size == 1 { return :step(run[0]) }

  links = dependencies.links_within(run)
  apart = independent_groups(run, links)
  if apart.size > 1 {
    return :together(apart.map(group => arrange(dependencies, group)))
  }

  var cuts = free_cuts(run.size, links)
  if cuts.is_empty() { cuts.push(1) }
  arrange_in_order(dependencies, cut_at(run, cuts))
}

fn arrange_in_order(dependencies: Dependencies, pieces: [List<Int>]) -> Block {
  var whole = block.empty()
  for piece in pieces { whole = block.in_order(whole, arrange(dependencies, piece)) }

  whole
}

// Cuts a run just before each of the positions, which have to be sorted.
fn cut_at(run: [Int], cuts: [Int]) -> List<List<Int>> {
  var pieces = List<List<Int>>(), start = 0
  for cut in cuts {
    pieces.push(copy run[start..cut])
    start = cut
  }

  pieces.push(copy run[start..])
  pieces
}
