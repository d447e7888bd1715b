// Plans the most misleading input that's been found, which README.md mentions, at a size that gets
// every order and at one that doesn't. Both are too large for a test that isn't optimized.

import regroup { Step }

// There's a job for each way to divide its time into two or three stages. An instant step prepares
// each later stage, and another reports on each earlier one. Only those tie the jobs together, and
// each thing is written before it's read.
fn misleading_steps(job_seconds: Int) -> List<Step> {
  var steps = List<Step>()
  for a in 1..job_seconds {
    for b in a..job_seconds {
      for stage, seconds in [a, b - a, job_seconds - b] {
        if seconds == 0 { continue }
        ties = ["{a}.{b}.{stage}", "{a - 1}.{b}.{stage}", "{a}.{b - 1}.{stage}"]
        inputs = ties.map(tie => "in {tie}")
        outputs = ties.map(tie => "out {tie}")
        if stage > 0 {
          steps.push(Step { name: "prepare", duration: 1us, writes: [inputs[0]] })
        }

        steps.push(Step {
          name: "work",
          duration: seconds * 1s,
          reads: inputs,
          writes: ["job {a}.{b}", outputs[0]],
        })

        if stage < 2 {
          steps.push(Step { name: "report", duration: 1us, reads: outputs })
        }
      }
    }
  }

  steps
}

fn check(job_seconds: Int, size: Int, planned_seconds: Int) {
  steps = misleading_steps(job_seconds)
  planned = regroup.plan(steps).duration

  preparations = steps.filter(step => step.name == "prepare")
  before_reports = preparations + steps.filter(step => step.name == "work")
  phased = before_reports + steps.filter(step => step.name == "report")
  best = regroup.plan(phased, barriers: [preparations.size, before_reports.size]).duration

  Console.print("{steps.size} steps take {planned} as written, and {best} in three phases")
  if steps.size != size or planned.seconds() != planned_seconds or best.seconds() != job_seconds {
    panic("README.md is out of date")
  }
}

fn main() {
  check(job_seconds: 17, size: 904, planned_seconds: 34)
  check(job_seconds: 24, size: 1863, planned_seconds: 50)
}
