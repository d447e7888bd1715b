// Plans tangles of 1,000 steps, which are the largest to get every order and the moments. They're
// too large for a test that isn't optimized.

import regroup { Step }
import ../tests/support/measures { steps_in_a_row }

// 333 jobs that share headers, as in samples.tests, and one more step that reads the last header.
fn jobs(unit: Duration) -> List<Step> {
  var steps = List<Step>()
  for job in 0..333 {
    inputs = ["source{job}", "header{job}", "header{job - 1}"]
    steps.push(Step { name: "source", duration: unit * 1_000 * (1 + job), writes: [inputs[0]] })
    steps.push(Step { name: "header", duration: unit, writes: [inputs[1]] })
    steps.push(Step { name: "build", duration: unit * 1_000 * (333 - job), reads: inputs })
  }

  steps + [Step { name: "index", duration: unit, reads: ["header332"] }]
}

// Two chains of 499 steps. It saves a microsecond to run one after the other, and costs 499
// moments.
fn chains() -> List<Step> {
  var steps = List.filled(499, Step { name: "a", duration: 0s, writes: ["a"] })
    + List.filled(499, Step { name: "b", duration: 0s, writes: ["b"] })
  steps[499].duration = 1us
  steps.push(Step { name: "use a", duration: 2us, reads: ["a"] })
  steps.push(Step { name: "use both", duration: 1us, reads: ["a", "b"] })
  steps
}

fn main() {
  // The larger unit brings the total to 35,000 years.
  for unit in [1ms, 10_000s] {
    for steps in [jobs(unit), jobs(unit).reversed()] {
      duration = regroup.plan(steps).duration
      if duration != unit * 334_001 { panic("the jobs take {duration}") }
    }
  }

  in_a_row = steps_in_a_row(regroup.plan(jobs(0s)).root)
  if in_a_row != 2 { panic("estimates of zero run {in_a_row} steps in a row") }
  if regroup.plan(chains()).duration != 2us { panic("moments outweighed a microsecond") }

  // With one step more, it's only searched in two orders. README.md gives this as a miss.
  larger = jobs(1ms) + [Step { name: "notes", duration: 1ms, reads: ["header0"] }]
  planned = regroup.plan(larger).duration
  best = regroup.plan(larger.sorted_by(step => step.name != "header"), barriers: [333]).duration
  if planned != 666s or best != 334s + 1ms {
    panic("1,001 steps take {planned} and not {best}, so README.md is out of date")
  }
}
