// Reads that add no dependency mustn't change a plan, or multiply the time that it takes to make.

import random
import regroup { Plan, Step }

// Each day's report reads either all the days so far, or just its own.
fn running_report(days: Int, reads_all: Bool) -> List<Step> {
  var steps = List<Step>(), so_far = List<Text>()
  for day in 0..days {
    today: List<Text> = ["day{day}"]
    so_far += today
    steps.push(Step { name: "day", duration: 1s, writes: today })
    reads = if reads_all { so_far } else { today }
    steps.push(Step { name: "report", duration: 1s, reads, writes: ["report"] })
  }

  steps
}

fn timed_plan(steps: [Step], limit: Int? = none) -> (Plan, Duration) {
  began = Clock.monotonic()
  plan = regroup.plan(steps, limit: limit)
  (plan, Clock.monotonic() - began)
}

fn check_running_report() {
  (plan, took) = timed_plan(running_report(2_000, reads_all: true))
  Console.print("a running report of 2,000 days is planned in {took}")

  if plan.duration != 2_001s or plan.peak != 2_000 or not plan.waits.is_empty() {
    panic("the plan is wrong")
  }

  if plan != regroup.plan(running_report(2_000, reads_all: false)) { panic("the plans differ") }
  if took > 3s { panic("that's too slow") }
}

// Draws a deep nest, and returns it without and with reads that add no dependency.
//
// Each day is fetched by a chain of steps. Then come its reports, side by side, and a chain of
// steps that the next day's reports wait for. The extra reads are of some or all of the earlier
// results.
fn drawn_nest(edit rng: random.Rng) -> (List<Step>, List<Step>) {
  (fetches, reports) = (1 + rng.below(3), 1 + rng.below(3))
  followers = [0, 1, 2, 10][rng.below(4)]
  (window, one_in) = ([1_500, 4_000][rng.below(2)], 1 + rng.below(3))

  var plain = List<Step>(), extra_reads = Map<Int, List<Text>>(), yesterday = List<Text>()
  while plain.size < 4_000 {
    var inputs = List<Text>()
    for _ in 0..fetches { inputs = add_steps(edit plain, 1, inputs) }

    first = plain.size
    for report in first..first + reports {
      earlier = List.filled_by(min(first, window), back => "{first - 1 - back}")
      extra_reads[report] = earlier.filter(_ => rng.below(one_in) == 0)
    }

    yesterday = add_steps(edit plain, reports, inputs + yesterday)
    for _ in 0..followers { yesterday = add_steps(edit plain, 1, yesterday) }
  }

  var reading = copy plain
  for report, reads in take extra_reads { reading[report].reads += reads }

  // Writing steps backward turns each dependency around.
  if rng.below(2) == 0 { (plain, reading) } else { (plain.reversed(), reading.reversed()) }
}

// Adds steps that can run side by side, and returns what they write.
fn add_steps(edit steps: List<Step>, count: Int, reads: [Text]) -> List<Text> {
  results = List.filled_by(count, at => "{steps.size + at}")
  for thing in results {
    steps.push(Step { name: thing, duration: 1s, reads, writes: [thing] })
  }

  results
}

fn check_drawn_nest(seed: u64) {
  var rng = random.new(seed)
  (plain, reading) = drawn_nest(edit rng)
  limit = if rng.below(3) == 0 { 8 } else { none }
  (expected, plain_time) = timed_plan(plain, limit)
  (plan, took) = timed_plan(reading, limit)
  Console.print("nest {seed} is planned in {plain_time}, and with the extra reads in {took}")

  if plan != expected { panic("the plans differ") }

  // This leaves room for a busy machine, but not for going through the reads at each level.
  if took > plain_time * 2 + 2s { panic("that's too slow") }
}

fn main() {
  for seed in 0..12 { check_drawn_nest(u64(seed)) }

  check_running_report()
}
