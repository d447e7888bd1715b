// What a replay has to remember, and why that's enough to know when a step is ready.

part of replay

// Whether this is the replay of the first steps, which finish at these microseconds.
pub spec fn Replay.follows(self, steps: [Step], barriers: [Int], finishes: [Int]) -> Bool {
  @finishes.size == finishes.size
    and (every at, finish in @finishes { finish.micros() == finishes[at] })
    and (every b in 0..finishes.size {
      every a in 0..b {
        if must_precede(steps, barriers, a, b) { finishes[a] <= finishes[b] }
      }
    })
    and (every at: Int { @barriers.has(at) == barriers.has(at) })
    and @is_past_barriers(barriers, finishes)
    and @latest.micros() == longest(finishes)
}

spec fn Replay.is_past_barriers(self, barriers: [Int], finishes: [Int]) -> Bool {
  passed = @barrier_passed.micros()
  (every a in 0..finishes.size {
    if barrier_between(barriers, a, finishes.size) { finishes[a] <= passed }
  })
    and passed >= 0
    and (passed == 0 or any a in 0..finishes.size {
      barrier_between(barriers, a, finishes.size) and finishes[a] == passed
    })
}

pub spec fn Replay.is_next_ready(self, dependencies: Dependencies, ready: Duration) -> Bool {
  @finishes.size < dependencies.needs.size
    and @is_latest_of(dependencies.needs[@finishes.size], ready)
}

// Whether this is when the last barrier and all these steps are behind us.
spec fn Replay.is_latest_of(self, needs: [Int], time: Duration) -> Bool {
  (every needed in needs { 0 <= needed < @finishes.size and @finishes[needed] <= time })
    and @barrier_passed <= time
    and (time == @barrier_passed or any needed in needs { @finishes[needed] == time })
}

// A conflict that a step's needs leave out has finished before one that they have.
pub proof fn needs_are_enough(
  replay: Replay,
  steps: [Step],
  dependencies: Dependencies,
  barriers: [Int],
  finishes: [Int],
  ready: Duration,
) {
  require dependencies.are_of(steps) and replay.follows(steps, barriers, finishes)
  require replay.is_next_ready(dependencies, ready)
  claim ready.micros() == ready_time(steps, barriers, finishes, finishes.size)

  prove every needed in dependencies.needs[finishes.size] {
    every a in 0..needed {
      if leads_to(dependencies.needs, a, needed) { finishes[a] <= finishes[needed] }
    }
  } by {
    finishes_along_route(replay, steps, dependencies, barriers, finishes, a, needed)
  }
}

proof fn finishes_along_route(
  replay: Replay,
  steps: [Step],
  dependencies: Dependencies,
  barriers: [Int],
  finishes: [Int],
  a: Int,
  b: Int,
) {
  require dependencies.are_of(steps) and replay.follows(steps, barriers, finishes)
  require 0 <= a < b < finishes.size <= steps.size
  claim if leads_to(dependencies.needs, a, b) { finishes[a] <= finishes[b] }
  decreases b

  prove every needed in dependencies.needs[b] {
    if leads_to(dependencies.needs, a, needed) { finishes[a] <= finishes[b] }
  } by {
    if a < needed {
      finishes_along_route(replay, steps, dependencies, barriers, finishes, a, needed)
    }
  }
}
