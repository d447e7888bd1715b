// How many slots the running steps hold as time goes by, if the estimates are right.

import ./minimums { Minimums }
import ./step { Step }
import ./turns { Turn }

pub type Usage {
  times: List<Duration>,  // Zero, and each later time at which a step starts or finishes.
  held: Minimums,         // The slots that are held from each of those times until the next.
}

data Change { time: Duration, slots: Int }

pub fn Usage.new(steps: [Step], turns: [Turn]) -> Usage {
  var changes = List<Change>()
  for index, step in steps {
    changes.push(Change { time: turns[index].start, slots: step.slots })
    changes.push(Change { time: turns[index].start + step.duration, slots: -step.slots })
  }

  changes.sort_by(change => change.time)

  var times: List<Duration> = [0s], held: List<i128> = [0]
  for change in changes {
    if change.time > times[times.size - 1] {
      times.push(change.time)
      held.push(held[held.size - 1])
    }

    held[held.size - 1] += change.slots
  }

  Usage { times, held: Minimums(held) }
}

// Whether more than this many slots are held at every instant from one time until a later one.
pub fn Usage.stays_above(self, slots: i128, from: Duration, until: Duration) -> Bool {
  start = @times.partition_point(time => time <= from) - 1
  end = @times.partition_point(time => time < until)
  @held.are_above(start, end, slots)
}
