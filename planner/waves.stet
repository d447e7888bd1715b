// The waves that people make by hand.

import ./block { Block }
import ./dependencies { Dependencies }
import ./narrow { pack }
import ./step { Step }
import ./weights { Weighing }

// Runs the waves in order, and packs each one's steps into the slots.
pub fn in_waves(
  steps: [Step],
  dependencies: Dependencies,
  run: [Int],
  limit: Int,
  weighing: Weighing,
) -> Block {
  waves = waves_of(dependencies, run)
  blocks = waves.map(wave => pack(wave.map(index => Block.step(index)), steps, limit, weighing))
  block.all_in_order(blocks)
}

// Returns the steps that depend on none in the run, then those that depend only on them, and so on.
fn waves_of(dependencies: Dependencies, run: [Int]) -> List<List<Int>> {
  var wave_of = List.filled(run.size, 0)
  for link in dependencies.links_within(run) {
    wave_of[link.to] = max(wave_of[link.to], wave_of[link.from] + 1)
  }

  var waves = List<List<Int>>()
  for at, index in run {
    waves.grow_to(wave_of[at] + 1, [])
    waves[wave_of[at]].push(index)
  }

  waves
}
