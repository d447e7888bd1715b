// Long inputs, for checking how much stack planning takes.

import random
import regroup { Step }

// Each file is downloaded and then imported. However many there are, the blocks nest two deep.
pub fn pipeline(files: Int, first: Duration, second: Duration) -> List<Step> {
  var steps = List<Step>()
  for file in 0..files {
    name = "{file}"
    steps.push(Step { name, duration: first, writes: ["network", name] })
    steps.push(Step { name, duration: second, reads: [name], writes: ["database"] })
  }

  steps
}

// Each fetch is followed by a step that reads it and the fetch before.
pub fn fetches(count: Int, first: Duration, second: Duration) -> List<Step> {
  var steps = List<Step>()
  for fetch in 0..count {
    steps.push(Step { name: "fetch", duration: first, writes: ["{fetch}"] })
    steps.push(Step { name: "use", duration: second, reads: ["{fetch}", "{fetch - 1}"] })
  }

  steps
}

// Each fetch feeds one link of a chain, so the blocks nest as deep as the steps are many.
pub fn nest(size: Int) -> List<Step> {
  List.filled_by(size, index => Step {
    name: "",
    duration: 1us,
    reads: if index % 2 == 1 { ["{index - 1}", "{index - 2}"] } else { [] },
    writes: ["{index}"],
  })
}

// A few steps, repeated many times. Each reads from some of those just before it, which gives
// chains, nests, pipelines and other tangles.
pub fn drawn_pattern(seed: Int) -> List<Step> {
  var rng = random.new(u64(seed))
  period = 2 + rng.below(3)
  pattern = List.filled_by(period, _ => {
    (rng.below(3) * 1s, List.filled_by(1 + rng.below(2), _ => 1 + rng.below(2 * period)))
  })

  List.filled_by(700, index => {
    (duration, distances) = pattern[index % period]
    Step { name: "", duration, reads: distances.map(back => "{index - back}"), writes: ["{index}"] }
  })
}
