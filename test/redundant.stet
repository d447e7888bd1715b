// Reads that add no dependency mustn't change a plan, or multiply the time that it takes to make.

import regroup { Step }

// Each day's report reads either all the days so far, or just its own.
fn running_report(days: Int, reads_all: Bool) -> List<Step> {
  var steps = List<Step>(), so_far = List<Text>()
  for day in 0..days {
    today: List<Text> = ["day{day}"]
    so_far += today
    steps.push(Step { name: "day", duration: 1s, writes: today })
    reads = if reads_all { so_far } else { today }
    steps.push(Step { name: "report", duration: 1s, reads, writes: ["report"] })
  }

  steps
}

fn check_running_report() {
  steps = running_report(2_000, reads_all: true)
  began = Clock.monotonic()
  plan = regroup.plan(steps)
  took = Clock.monotonic() - began
  Console.print("a running report of 2,000 days is planned in {took}")

  if plan.duration != 2_001s or plan.peak != 2_000 or not plan.waits.is_empty() {
    panic("the plan is wrong")
  }

  if plan != regroup.plan(running_report(2_000, reads_all: false)) { panic("the plans differ") }
  if took > 3s { panic("that's too slow") }
}

fn main() { check_running_report() }
