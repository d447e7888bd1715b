// Goes through the steps in their written order. It says when each is ready, and is then told when
// that step finishes.

part proofs/replay

import ./block { longest }
import ./dependencies { Dependencies }
import ./routes { leads_to }
import ./step { Step, barrier_between, must_precede }
import ./timing { ready_time }

pub type Replay {
  barriers: Set<Int>,
  finishes: List<Duration> = [],
  pub readonly latest: Duration = 0s,  // The latest finish so far.
  barrier_passed: Duration = 0s,       // When the last barrier so far was passed.
}

// How many steps have been replayed.
pub spec fn Replay.count(self) -> Int { @finishes.size }

pub fn Replay.new(barriers: [Int]) -> Replay { Replay { barriers: Set.of(barriers) } }

// When the next step is ready.
pub fn Replay.next_ready(self, dependencies: Dependencies) -> Duration {
  proved require @count() < dependencies.needs.size
  claim @is_next_ready(dependencies, result)

  needs = dependencies.needs[@finishes.size]
  var ready = @barrier_passed
  for needed in needs { ready = max(ready, @finishes[needed]) }
  ready
}

// Notes when the next step finishes.
pub fn Replay.add(edit self, finish: Duration) {
  @finishes.push(finish)
  @latest = max(@latest, finish)
  if @barriers.has(@finishes.size) { @barrier_passed = @latest }
}
