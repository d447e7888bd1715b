// Fits a crowded stretch by running it in the waves that people make by hand.

import ./arrange { can_arrange, is_plan_of }
import ./block { Block }
import ./dependencies { Dependencies }
import ./packing { pack }
import ./proofs/pieces { are_plans_of, pieces_in_order }
import ./runs { count_in_joined, joined }
import ./slots { peak, widest }
import ./step { Step, are_valid }
import ./weights { Weighing }

// Runs the waves in order, and packs each one's steps into the slots.
pub fn in_waves(
  steps: [Step],
  dependencies: Dependencies,
  run: [Int],
  limit: Int,
  weighing: Weighing,
) -> Block {
  proved require can_arrange(steps, dependencies, run)
    and are_valid(steps)
    and limit >= widest(steps)
  claim is_plan_of(result, dependencies, run) and peak(result, steps) <= limit

  waves = waves_of(dependencies, run)
  var blocks = List<Block>()
  for at, wave in waves {
    invariant are_plans_of(blocks, waves[..at])
    invariant every done in blocks { peak(done, steps) <= limit }

    prove every index in wave { joined(waves).has(index) and run.has(index) }
    blocks.push(pack(block.each_step(wave), steps, limit, weighing))
  }

  proof pieces_in_order(blocks, waves)
  block.all_in_order(blocks)
}

// Returns the steps that depend on none in the run, then those that depend only on them, and so on.
fn waves_of(dependencies: Dependencies, run: [Int]) -> List<List<Int>> {
  proved require dependencies.is_run(run)
  claim is_permutation(joined(result), run)
  claim every a in run {
    every b in run {
      if a != b and dependencies.is_needed(a, b) { is_in_earlier_wave(result, a, b) }
    }
  }

  links = dependencies.links_within(run)
  var wave_of = List.filled(run.size, 0)
  for at, link in links {
    invariant every done in links[..at] { wave_of[done.from] < wave_of[done.to] }

    wave_of[link.to] = max(wave_of[link.to], wave_of[link.from] + 1)
  }

  var waves = List<List<Int>>()
  for at, index in run {
    invariant every done in 0..at {
      wave_of[done] < waves.size and waves[wave_of[done]].has(run[done])
    }

    invariant every step: Int {
      waves.sum(wave => wave.count_of(step)) == run[..at].count_of(step)
    }

    waves.grow_to(wave_of[at] + 1, [])
    waves[wave_of[at]].push(index)
  }

  prove every step: Int { joined(waves).count_of(step) == run.count_of(step) } by {
    count_in_joined(waves, step)
  }

  waves
}

spec fn is_in_earlier_wave(waves: [List<Int>], a: Int, b: Int) -> Bool {
  any j in 0..waves.size {
    waves[j].has(b) and any i in 0..j { waves[i].has(a) }
  }
}
