// The plans that README.md gives as examples of how far from the best a plan can be. If the planner
// changes these, change README.md too.

import regroup { Block, Step }
import ./model
import ./samples { Sample, step }

fn five_steps() -> List<Step> {
  [
    step(100, writes: "a"),
    step(200, writes: "b"),
    step(1, writes: "c"),
    step(200, reads: "a c"),
    step(100, reads: "b c"),
  ]
}

test "five steps can take a third longer than the best blocks" {
  steps = five_steps()
  expect regroup.plan(steps).duration == 400s
  expect model.best_of_any_blocks(Sample { steps }) == 301s
  expect regroup.plan(steps.sorted_by(each_step => each_step.duration > 1s)).duration == 301s
}

fn six_steps() -> List<Step> {
  [
    step(10, writes: "a"),
    step(1, reads: "a", writes: "b"),
    step(1, writes: "c"),
    step(30, reads: "a b c"),
    step(20, writes: "e"),
    step(20, reads: "c e"),
  ]
}

test "a short step that two chains need isn't moved ahead of both" {
  plan = regroup.plan(six_steps())
  expect plan.duration == 50s and plan.delay() == 9s
  expect model.best_of_any_blocks(Sample { steps: six_steps() }) == 42s
}

test "writing that step first gets the best blocks" {
  var steps = six_steps()
  steps.insert(0, steps.remove(2))
  expect regroup.plan(steps).duration == 42s
}

// Each job fetches a source and a small header, and then builds from those and the last job's
// header. The jobs all take as long, but share that time out differently.
fn jobs(count: Int) -> List<Step> {
  List
    .filled_by(count, job => [
      step(1 + job, writes: "source{job}"),
      Step { name: "header", duration: 1ms, writes: ["header{job}"] },
      step(count - job, reads: "source{job} header{job} header{job - 1}"),
    ])
    .flat_map(job => job)
}

test "twenty jobs that share headers take nearly twice as long as they need to" {
  sample = Sample { steps: jobs(20) }
  expect regroup.plan(sample.steps).duration == 40s

  // It's valid to fetch all the headers first, and then do the jobs side by side.
  headers = List.filled_by(20, job => Block.step(3 * job + 1))
  builds = List.filled_by(20, job => Block.in_order([:step(3 * job), :step(3 * job + 2)]))
  pairs = model.ordered_pairs(:in_order([:together(headers), :together(builds)]))
  expect pairs.has_all(model.required_pairs(sample))
  expect model.latest(model.finishes(sample.steps, (a, b) => pairs.has((a, b)))) == 21s + 1ms
}

test "writing the headers first gets those blocks' time" {
  steps = jobs(20).sorted_by(each_step => each_step.name != "header")
  expect regroup.plan(steps).duration == 21s + 1ms
}

// Writing steps backward turns each dependency around, so that the short steps now need the chains.
test "short steps that need several chains mislead it just as much, unless they're written last" {
  (forward, planned, best) =
    each((five_steps(), 400s, 301s), (six_steps(), 50s, 42s), (jobs(20), 40s, 21s + 1ms))
  steps = forward.reversed()
  expect regroup.plan(steps).duration == planned

  shared_last = steps.sorted_by(each_step => each_step.name == "c" or each_step.name == "header")
  expect regroup.plan(shared_last).duration == best
}

test "short steps of both kinds need moving both ways" {
  steps = five_steps()
  check = step(1, reads: "a b c")
  expect regroup.plan(steps[..3] + [check] + steps[3..]).duration == 400s

  shared_first = [steps[2], steps[0], steps[1]]
  expect regroup.plan(shared_first + [check] + steps[3..]).duration == 400s
  expect regroup.plan(shared_first + steps[3..] + [check]).duration == 302s
}

// Every cut of such a tangle ties, and the earliest only takes off one step at a time.
test "estimates of zero give a tangle little overlap, but any equal ones above zero are enough" {
  real = jobs(20).map(each_step => Step { ..each_step, duration: 1s })
  (estimate, taken) = each((0s, 40s), (1us, 2s))
  root = regroup.plan(real.map(each_step => Step { ..each_step, duration: estimate })).root
  pairs = model.ordered_pairs(root)
  expect model.latest(model.finishes(real, (a, b) => pairs.has((a, b)))) == taken
}
