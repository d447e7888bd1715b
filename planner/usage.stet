// How many slots the running steps hold as time goes by, if the estimates are right.

part proofs/usage

import ./block { Block }
import ./bounds { max_micros, max_slots }
import ./minimums { Minimums }
import ./step { Step, has_valid_slots }
import ./timing { held_at, held_by, start_of }
import ./starts { Start }

pub type Usage {
  times: List<Duration>,  // Zero, and each later time at which a step starts or finishes.
  held: Minimums,         // The slots that are held from each of those times until the next.
  changes: ProofOnly<List<Change>>,
}
  claim is_profile(@times, @held.numbers(), @changes)

data Change { time: Duration, slots: Int }

// The slots that are held at an instant, in microseconds.
pub spec fn Usage.at(self, time: Int) -> Int { total_by(@changes, time) }

// Whether this is the usage of these blocks.
pub spec fn Usage.is_of(self, root: Block, steps: [Step]) -> Bool {
  every time in 0..=max_micros { @at(time) == held_at(root, steps, time) }
}

pub fn Usage.new(steps: [Step], starts: [Start]) -> Usage {
  proved require has_valid_slots(steps) and can_time(steps, starts)
  claim every root: Block {
    if are_starts_in(starts, root, steps) { result.is_of(root, steps) }
  }

  var changes = List<Change>()
  for index, step in steps {
    invariant every time: Int {
      total_by(changes, time) == held_in(steps, starts, index, time)
    }

    changes.push(Change { time: starts[index].time, slots: step.slots })
    changes.push(Change { time: starts[index].time + step.duration, slots: -step.slots })
  }

  changes.sort_by(change => change.time)

  proof starts_are_enough(steps, starts)
  add_up(changes)
}

fn add_up(changes: [Change]) -> Usage {
  proved require are_in_range(changes) and are_in_order(changes)
  claim result.changes == changes

  var times: List<Duration> = [0s], held: List<i128> = [0]
  for at, change in changes {
    invariant is_profile(times, held, changes[..at])
    invariant times[times.size - 1] == if at == 0 { 0s } else { changes[at - 1].time }
    invariant -at * max_slots <= held[held.size - 1] <= at * max_slots

    if change.time > times[times.size - 1] {
      times.push(change.time)
      held.push(held[held.size - 1])
    }

    held[held.size - 1] += change.slots
  }

  Usage { times, held: Minimums(held), changes: proof_only(changes) }
}

// Whether more than this many slots are held at every instant from one time until a later one.
pub fn Usage.stays_above(self, slots: i128, from: Duration, until: Duration) -> Bool {
  proved require 0s <= from < until
  claim result == every time in from.micros()..until.micros() { @at(time) > slots }

  start = @times.partition_point(time => time <= from) - 1
  end = @times.partition_point(time => time < until)

  // Each instant is in one of those periods, and each of those has one of the instants.
  prove every time in from.micros()..until.micros() {
    any at in start..end { @at(time) == @held.numbers()[at] }
  } by {
    is_in_a_period(@times, start, end, time)
  }

  prove every at in start..end {
    @held.numbers()[at] == @at(max(from.micros(), @times[at].micros()))
  }

  @held.are_above(start, end, slots)
}

// Whether each step starts and finishes at times that a Duration can hold.
pub spec fn can_time(steps: [Step], starts: [Start]) -> Bool {
  starts.size == steps.size and every index, step in steps {
    starts[index].time >= 0s
      and step.duration >= 0s
      and starts[index].time.micros() + step.duration.micros() <= max_micros
  }
}

pub spec fn are_starts_in(starts: [Start], root: Block, steps: [Step]) -> Bool {
  every index, start in starts { start.time.micros() == start_of(root, steps, index) }
}
