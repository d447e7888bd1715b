// How quick any blocks could be, if they can only hold so many slots.

import ./bounds { max_slots }
import ./slots { is_within }
import ./step { Step, are_valid, total_time }

// The sum of each estimate, in microseconds, times its slots.
pub spec fn total_work(steps: [Step]) -> Int {
  steps.sum(step => step.duration.micros() * step.slots)
}

// The microseconds that the steps would take if they kept every slot busy, or zero with no limit.
pub spec fn busy_time(steps: [Step], limit: Int?) -> Int {
  if limit is some(slots) and slots > 0 { total_work(steps).ceil_div(slots) } else { 0 }
}

pub fn floor_of(steps: [Step], critical_path: Duration, limit: Int?) -> Duration {
  proved require are_valid(steps) and critical_path >= 0s
  proved require is_within(1, limit) and every step in steps { is_within(step.slots, limit) }
  claim result.micros() == max(critical_path.micros(), busy_time(steps, limit))

  slots = limit else return critical_path
  var work = i128(0)
  for at, step in steps {
    invariant work == total_work(steps[..at])
    invariant 0 <= work <= total_time(steps[..at]) * min(slots, max_slots)

    prove total_time(steps[..at + 1]) <= total_time(steps)
    work += i128(step.duration.micros()) * step.slots
  }

  max(critical_path, Int((work + slots - 1) / slots) * 1us)
}
