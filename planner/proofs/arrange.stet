// The terms and the lemma that the splitting is proved with.

part of arrange

pub proof fn next_piece(dependencies: Dependencies, pieces: [List<Int>], at: Int) {
  require 0 <= at < pieces.size and dependencies.is_run(joined(pieces))
  claim dependencies.is_run(pieces[at])
  claim every a in joined(pieces[..at]) {
    every b in pieces[at] { not dependencies.is_needed(b, a) }
  }
}

spec fn is_search_for(search: Search?, run: [Int]) -> Bool {
  if search is some(found) { found.can_cut(run) }
}

spec fn are_outside_tangles(
  dependencies: Dependencies,
  runs: [List<Int>],
  search: Search?,
) -> Bool {
  search is none and every run in runs { has_no_gaps(dependencies, run) }
}
