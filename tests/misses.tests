// The plans that README.md gives as examples of how far from the best a plan can be. If the planner
// changes these, change README.md too.

import regroup
import ./samples { five_steps, step }

test "short steps of both kinds need moving both ways" {
  steps = five_steps()
  check = step(1, reads: "a b c")
  expect regroup.plan(steps[..3] + [check] + steps[3..]).duration == 400s

  shared_first = [steps[2], steps[0], steps[1]]
  expect regroup.plan(shared_first + [check] + steps[3..]).duration == 400s
  expect regroup.plan(shared_first + steps[3..] + [check]).duration == 302s
}
