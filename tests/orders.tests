// Tangles that are only cut well in one of the orders by time.

import regroup { Block, Step }
import ./model
import ./samples { Sample, five_steps, jobs, six_steps }

// Writing steps backward turns each dependency around, so that the short steps now need the chains.
fn either_way(steps: [Step]) -> List<Step> { each(copy steps, steps.reversed()) }

test "a short step that two chains share is moved out of the way of both" {
  steps = either_way(five_steps())
  plan = regroup.plan(steps)
  expect plan.duration == 301s and plan.critical_path == 300s and plan.delay() == 1s
  expect model.best_of_any_blocks(Sample { steps }) == 301s
}

test "so is one that's written in the middle of a chain" {
  steps = either_way(six_steps())
  plan = regroup.plan(steps)
  expect plan.duration == 42s and plan.delay() == 1s
  expect model.best_of_any_blocks(Sample { steps }) == 42s
}

test "twenty jobs that share headers run side by side" {
  sample = Sample { steps: jobs(20) }
  expect regroup.plan(either_way(sample.steps)).duration == 21s + 1ms

  // It's valid to fetch all the headers first, and then do the jobs side by side.
  headers = List.filled_by(20, job => Block.step(3 * job + 1))
  builds = List.filled_by(20, job => Block.in_order([:step(3 * job), :step(3 * job + 2)]))
  by_hand: Block = :in_order([:together(headers), :together(builds)])
  expect model.ordered_pairs(by_hand).has_all(model.required_pairs(sample))
  expect model.time_of(by_hand, sample.steps) == 21s + 1ms
}

test "steps that were reordered by hand are just as quick" {
  (steps, best) = each((five_steps(), 301s), (six_steps(), 42s), (jobs(20), 21s + 1ms))
  shared_first = steps.sorted_by(step => step.name != "c" and step.name != "header")
  expect regroup.plan(either_way(shared_first)).duration == best
}

test "estimates that add up to nearly the limit are cut just as well" {
  unit = 1_918_338_609_994_753 * 1us
  steps = five_steps().map(step => Step { ..step, duration: unit * step.duration.seconds() })
  expect regroup.plan(either_way(steps)).duration.micros() == 577_419_921_608_420_653
}

test "each side of a barrier is cut just as well" {
  plan = regroup.plan(five_steps() + five_steps(), barriers: [5])
  expect plan.duration == 602s and plan.critical_path == 600s
}

// Steps that take these seconds. Each reads the results of the earlier ones that it lists.
fn numbered(seconds: [Int], needs: [Str]) -> List<Step> {
  List.filled_by(seconds.size, index => samples.step(seconds[index], needs[index], "{index}"))
}

// Random inputs hardly ever tell an order with moments from the same one without, so these were
// found by a long search. Those that need earliest finish need latest start when they're reversed.
test "a tangle is cut in order of its steps' middles, both with moments and without" {
  with_moments =
    numbered([3, 4, 7, 8, 8, 2, 9, 0, 8], ["", "", "", "", "1 2", "0 1", "1 5", "4 6", "0 4 5"])
  without = numbered([3, 0, 1, 1, 0, 3, 0, 0], ["", "", "0 1", "", "0 1 3", "1 3", "1 4 5", "0"])
  expect regroup.plan(either_way(with_moments)).duration == 23s
  expect regroup.plan(either_way(without)).duration == 4s
}

test "a tangle is cut in order of earliest finish, both with moments and without" {
  with_moments = numbered([2, 1, 0, 2, 0, 1, 0], ["", "", "", "1 2", "0 3", "0 2", "3 4"])
  without =
    numbered([1, 3, 1, 0, 2, 3, 1, 2, 2], ["", "", "0", "0", "", "2", "0 2 3 5", "0 1 3", "0 2 4"])
  expect regroup.plan(either_way(with_moments)).duration == 3s
  expect regroup.plan(either_way(without)).duration == 6s
}
