// Runs plans as real tasks, with estimates that are all wrong.

import random
import regroup { Block }
import tasks
import ./model
import ./samples { limited_sample, random_sample }

type Event = started(Int) | finished(Int)
type Events { events: List<Event> = [] }

fn Events.note(edit self, event: Event) { @events.push(event) }
fn Events.all_so_far(self) -> List<Event> { @events }

shared port Journal = Events { note, all_so_far }

fn run(block: Block, real_durations: [Duration]) {
  match block {
    :step(index) => {
      Journal.note(:started(index))
      _ = tasks.sleep(real_durations[index])
      Journal.note(:finished(index))
    }
    :in_order(parts) => for part in parts { run(part, real_durations) }
    :together(parts) => _ = tasks.map(parts, part => run(part, real_durations))
  }
}

test "no step starts too soon, however wrong the estimates are" (seed: u64)
    with Journal = Events {} {
  sample = random_sample(seed, 20)
  var rng = random.new(seed +% 1)
  run(regroup.plan(sample.steps, sample.barriers).root, sample.steps.map(_ => rng.below(50) * 1s))

  events = Journal.all_so_far()
  expect events.size == 2 * sample.steps.size
  for b in 0..sample.steps.size {
    start = events.find(:started(b)) else panic("step {b} never started")
    for a in 0..b {
      if model.must_precede(sample, a, b) { expect events[..start].has(:finished(a)) }
    }
  }
}

test "the running steps keep the limit, however wrong the estimates are" (seed: u64)
    with Journal = Events {} {
  sample = limited_sample(seed, 20)
  plan = regroup.plan(sample.steps, sample.barriers, sample.limit)
  var rng = random.new(seed +% 1), held = 0
  run(plan.root, sample.steps.map(_ => rng.below(50) * 1s))

  events = Journal.all_so_far()
  expect events.size == 2 * sample.steps.size
  for event in events {
    match event {
      :started(index) => held += sample.steps[index].slots
      :finished(index) => held -= sample.steps[index].slots
    }

    expect sample.limit is some(limit) and held <= plan.peak <= limit
  }
}
