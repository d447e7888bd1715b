// The terms and the lemmas that the usage is proved with.

part of usage

spec fn made_by(change: Change, time: Int) -> Int {
  if change.time.micros() <= time { change.slots } else { 0 }
}

spec fn total_by(changes: [Change], time: Int) -> Int {
  changes.sum(change => made_by(change, time))
}

spec fn are_in_range(changes: [Change]) -> Bool {
  every change in changes {
    change.time >= 0s and -max_slots <= change.slots <= max_slots
  }
}

spec fn are_in_order(changes: [Change]) -> Bool {
  every j in 0..changes.size {
    every i in 0..j { changes[i].time <= changes[j].time }
  }
}

// Whether the times rise from zero, and each has the total of the changes until the next.
spec fn is_profile(times: [Duration], held: [i128], changes: [Change]) -> Bool {
  times.size == held.size
    and times.size > 0
    and times[0] == 0s
    and (every j in 0..times.size {
      every i in 0..j { times[i] < times[j] }
    })
    and every at in 0..times.size {
      every time: Int {
        if is_in_period(times, at, time) { total_by(changes, time) == held[at] }
      }
    }
}

spec fn is_in_period(times: [Duration], at: Int, time: Int) -> Bool {
  0 <= at < times.size
    and times[at].micros() <= time
    and (at == times.size - 1 or time < times[at + 1].micros())
}

proof fn is_in_a_period(times: [Duration], start: Int, end: Int, time: Int) {
  require 0 <= start < end <= times.size and times[start].micros() <= time
  require end == times.size or time < times[end].micros()
  claim any at in start..end { is_in_period(times, at, time) }
  decreases end

  if not is_in_period(times, end - 1, time) { is_in_a_period(times, start, end - 1, time) }
}

// The slots that the first steps hold at an instant.
spec fn held_in(steps: [Step], starts: [Start], count: Int, time: Int) -> Int {
  if not 0 < count <= min(steps.size, starts.size) { return 0 }
  step = steps[count - 1]
  start = starts[count - 1].time.micros()
  held_in(steps, starts, count - 1, time)
    + if start <= time < start + step.duration.micros() { step.slots } else { 0 }
}

proof fn starts_are_enough(steps: [Step], starts: [Start]) {
  require starts.size == steps.size
  claim every root: Block {
    every time: Int {
      if are_starts_in(starts, root, steps) {
        held_in(steps, starts, steps.size, time) == held_at(root, steps, time)
      }
    }
  }
}
