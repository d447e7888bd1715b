// Lemmas that keep sums of weights from overflowing. Nothing here is compiled.

pub spec fn time_from(times: [Int], first: Int) -> Int {
  claim if every time in times { time >= 0 } { result >= 0 }

  if 0 <= first <= times.size { times[first..].sum() } else { 0 }
}

pub proof fn later_is_shorter(times: [Int], first: Int) {
  require every time in times { time >= 0 }
  require 0 <= first < times.size
  claim every later in first + 1..=times.size {
    times[first] + time_from(times, later) <= time_from(times, first)
  }

  claim times[first] <= time_from(times, first) <= times.sum()
}
