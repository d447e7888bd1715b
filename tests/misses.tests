// The plans that README.md gives as examples of how far from the best a plan can be. If the planner
// changes these, change README.md too.

import regroup { Step }
import ./model
import ./samples { five_steps, jobs, step }

test "short steps of both kinds need moving both ways" {
  steps = five_steps()
  check = step(1, reads: "a b c")
  expect regroup.plan(steps[..3] + [check] + steps[3..]).duration == 400s

  shared_first = [steps[2], steps[0], steps[1]]
  expect regroup.plan(shared_first + [check] + steps[3..]).duration == 400s
  expect regroup.plan(shared_first + steps[3..] + [check]).duration == 302s
}

// Every cut of such a tangle ties, and the earliest only takes off one step at a time.
test "estimates of zero give a tangle little overlap, but any equal ones above zero are enough" {
  real = jobs(20).map(each_step => Step { ..each_step, duration: 1s })
  (estimate, taken) = each((0s, 40s), (1us, 2s))
  root = regroup.plan(real.map(each_step => Step { ..each_step, duration: estimate })).root
  pairs = model.ordered_pairs(root)
  expect model.latest(model.finishes(real, (a, b) => pairs.has((a, b)))) == taken
}
