// The waves that people make by hand.

import ./block { Block }
import ./dependencies { Dependencies }
import ./narrow { in_rounds }

// Runs together the steps that depend on none in the run, then those that depend only on them, and
// so on.
pub fn in_waves(dependencies: Dependencies, run: [Int]) -> Block {
  var wave_of = List.filled(run.size, 0)
  for link in dependencies.links_within(run) {
    wave_of[link.to] = max(wave_of[link.to], wave_of[link.from] + 1)
  }

  var waves = List<List<Block>>()
  for at, step in run {
    waves.grow_to(wave_of[at] + 1, [])
    waves[wave_of[at]].push(:step(step))
  }

  in_rounds(waves)
}
