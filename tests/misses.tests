// The plans that README.md gives as examples of how far from the best a plan can be. If the planner
// changes these, change README.md too.

import regroup { Step }
import ./model
import ./samples { Sample, all_lasting, five_steps, jobs, packages, services, step }
import ./support/measures { steps_in_a_row }

test "short steps of both kinds need moving both ways" {
  steps = five_steps()
  check = step(1, reads: "a b c")
  sample = Sample { steps: steps[..3] + [check] + steps[3..] }
  expect regroup.plan(sample.steps).duration == 400s and model.best_of_any_blocks(sample) == 302s

  shared_first = [steps[2], steps[0], steps[1]]
  expect regroup.plan(shared_first + [check] + steps[3..]).duration == 400s
  expect regroup.plan(shared_first + steps[3..] + [check]).duration == 302s
}

// The moments only count along the slowest path, so the written order ties, and is taken.
test "instant steps can be left in sequence beside a long one" {
  var steps = all_lasting(0s, jobs(20))
  steps[2].duration = 5s
  expect model.time_of(regroup.plan(steps).root, all_lasting(1s, steps)) == 21s

  // All the fetches and then all the builds would be just as quick by the estimates.
  fetches_first = steps.sorted_by(each_step => each_step.writes.is_empty())
  expect regroup.plan(fetches_first, barriers: [40]).duration == regroup.plan(steps).duration
}

test "a tangle of over 1,000 steps hardly overlaps if just one has an estimate" {
  set_time_limit(120s)
  var steps = all_lasting(0s, packages(250))
  steps[0].duration = 10s
  expect steps_in_a_row(regroup.plan(steps).root) == 751
}

test "with a limit, six steps of one slot can take half as long again as they need to" {
  steps: List<Step> = [
    step(9, writes: "a"),
    step(4, writes: "b"),
    step(15, writes: "c"),
    step(1, reads: "a c"),
    step(5, writes: "e"),
    step(10, reads: "b e"),
  ]

  expect regroup.plan(steps, limit: 3).duration == 25s
  expect model.best_within(Sample { steps }, 3) == 16s
}

test "with a limit, wide steps can keep a long one from overlapping" {
  shapes = [
    (13, 1, ""),
    (4, 2, ""),
    (1, 8, ""),
    (4, 2, ""),
    (3, 5, "2"),
    (4, 7, "1 2"),
    (5, 2, "4 5"),
  ]
  steps = List.filled_by(shapes.size, index => {
    (seconds, slots, reads) = shapes[index]
    Step { ..step(seconds, reads, "{index}"), slots }
  })

  expect regroup.plan(steps, limit: 8).duration == 25s
  expect model.best_within(Sample { steps }, 8) == 14s
}

// Each service ends with a step of 1 s that holds every slot, so no two services share a turn.
test "with a limit, the miss can grow with the build" {
  (count, size, planned, better) = each((4, 34, 9_004s, 3_604s), (11, 4_105, 21_611s, 3_611s))
  shards = services(List.filled_by(count, service => 1 << service), shards: 2)
  steps = shards + List.filled_by(count, service => {
    last_stage = "{service} {(1 << service) - 1}"
    Step { ..step(1), reads: ["{last_stage} 0", "{last_stage} 1"], slots: 2 * count }
  })

  expect steps.size == size
  expect regroup.plan(steps, limit: 2 * count).duration == planned
  expect regroup.plan(steps, [shards.size], 2 * count).duration == better
}
