// How much memory planning takes.

import regroup { Plan, Step }
import tasks
import ./samples { Sample }

// Plans in a task that's stopped if it holds more than this many bytes.
fn plan_within(bytes: Int, sample: Sample) -> Plan {
  limits = tasks.Limits { memory: bytes }
  tasks.isolated(limits, () => regroup.plan(sample.steps, sample.barriers))
}

test "two steps that name a folder once for each of its files need little memory" {
  steps = [
    Step { name: "back up", duration: 1s, reads: List.filled(2_000, "out") },
    Step { name: "rebuild", duration: 1s, writes: List.filled(2_000, "out") },
  ]

  expect plan_within(1 << 20, Sample { steps }).root == :in_order([:step(0), :step(1)])
}
