// Slow and plain answers, written from the specification. They call nothing of the package's.

import regroup { Block, Step }
import ./samples { Sample }

// Whether step a has to finish before step b starts, apart from any steps between them.
pub fn must_precede(sample: Sample, a: Int, b: Int) -> Bool {
  has_barrier = sample.barriers.any(at => a < at <= b)
  a < b and (has_barrier or clash(sample.steps[a], sample.steps[b]))
}

fn clash(a: Step, b: Step) -> Bool {
  a.writes.any(thing => b.reads.has(thing) or b.writes.has(thing))
    or b.writes.any(thing => a.reads.has(thing))
}

// Each pair of steps that has to be ordered, whether directly or by way of others.
pub fn required_pairs(sample: Sample) -> Set<(Int, Int)> {
  var pairs = Set<(Int, Int)>()
  for b in 0..sample.steps.size {
    for between in 0..b {
      if not must_precede(sample, between, b) { continue }
      pairs.add((between, b))
      for a in 0..between {
        if pairs.has((a, between)) { pairs.add((a, b)) }
      }
    }
  }

  pairs
}

// Blocks can give exactly the required order unless four steps form an N: c needs a, d needs both a
// and b, and there's no other order among them.
pub fn fits_in_blocks(sample: Sample) -> Bool {
  pairs = required_pairs(sample)
  not pairs.any(((a, c)) => pairs.any(((b, d)) => {
    pairs.has((a, d)) and are_free(pairs, a, b) and are_free(pairs, b, c) and are_free(pairs, c, d)
  }))
}

fn are_free(pairs: Set<(Int, Int)>, a: Int, b: Int) -> Bool {
  a != b and not pairs.has((a, b)) and not pairs.has((b, a))
}

pub fn steps_in(block: Block) -> List<Int> {
  match block {
    :step(index) => [index]
    :in_order(parts) | :together(parts) => parts.flat_map(part => steps_in(part))
  }
}

// Each pair of steps of which a runner finishes the first before it starts the second.
pub fn ordered_pairs(block: Block) -> Set<(Int, Int)> {
  var pairs = Set<(Int, Int)>()
  parts = match block {
    :step(_) => return pairs
    :in_order(inner) | :together(inner) => inner
  }

  for at, part in parts {
    pairs.add_all(ordered_pairs(part))
    if block is :together(_) { continue }
    for a in parts[..at].flat_map(earlier => steps_in(earlier)) {
      for b in steps_in(part) { pairs.add((a, b)) }
    }
  }

  pairs
}

// Whether blocks run each step once, keep every order that's required, and are within the limit.
pub fn is_usable(root: Block, sample: Sample) -> Bool {
  steps_in(root).sorted() == List.filled_by(sample.steps.size, index => index)
    and ordered_pairs(root).has_all(required_pairs(sample))
    and not (sample.limit is some(limit) and most_at_once(root, sample.steps) > limit)
}

// How long blocks take, if each step lasts as long as it says here.
pub fn time_of(root: Block, steps: [Step]) -> Duration {
  pairs = ordered_pairs(root)
  latest(finishes(steps, (a, b) => pairs.has((a, b))))
}

// When each step finishes, if it starts as soon as all that are ordered before it have finished.
pub fn finishes(steps: [Step], is_ordered: fn(Int, Int) -> Bool) -> List<Duration> {
  var times = steps.map(step => step.duration), has_changed = true
  while has_changed {
    has_changed = false
    for b, step in steps {
      for a in 0..steps.size {
        if times[a] + step.duration > times[b] and is_ordered(a, b) {
          times[b] = times[a] + step.duration
          has_changed = true
        }
      }
    }
  }

  times
}

pub fn latest(times: [Duration]) -> Duration { times.max() else 0s }

// The samples' estimates are whole seconds, so a microsecond can stand for a moment.
pub fn a_moment_longer(sample: Sample) -> Sample {
  Sample {
    ..sample,
    steps: sample.steps.map(step => Step { ..step, duration: step.duration + 1us }),
  }
}

// The steps' indexes as they're written, and in order of the middle of the time in which each could
// run, of earliest finish and of latest start. Steps that tie stay as they're written.
pub fn orders(sample: Sample) -> List<List<Int>> {
  steps = sample.steps
  earliest_finishes = finishes(steps, (a, b) => must_precede(sample, a, b))
  time_left = finishes(steps, (a, b) => must_precede(sample, b, a))
  latest_starts = time_left.map(left => latest(earliest_finishes) - left)
  written = List.filled_by(steps.size, index => index)
  [
    written,
    written.sorted_by(index => earliest_finishes[index] + latest_starts[index]),
    written.sorted_by(index => earliest_finishes[index]),
    written.sorted_by(index => latest_starts[index]),
  ]
}

// The shortest duration that cutting the steps in this order and splitting off groups can give.
pub fn best_by_cutting(sample: Sample, order: List<Int>) -> Duration {
  var known = Map<List<Int>, Duration>()
  best_of_run(sample, order, edit known)
}

fn best_of_run(sample: Sample, run: List<Int>, edit known: Map<List<Int>, Duration>) -> Duration {
  if run.size == 1 { return sample.steps[run[0]].duration }
  if known.get(run) is some(duration) { return duration }

  var choices = List<Duration>()
  for cut in 1..run.size {
    before = best_of_run(sample, copy run[..cut], edit known)
    choices.push(before + best_of_run(sample, copy run[cut..], edit known))
  }

  group = group_of_first(sample, run)
  if group.size < run.size {
    rest = best_of_run(sample, run.filter(index => not group.has(index)), edit known)
    choices.push(max(rest, best_of_run(sample, group, edit known)))
  }

  best = choices.min() else panic("two steps have a cut")
  known[run] = best
  best
}

fn group_of_first(sample: Sample, run: [Int]) -> List<Int> {
  var group: List<Int> = [run[0]]
  loop {
    grown = run.filter(a => group.any(b => a == b or must_precede(sample, min(a, b), max(a, b))))
    if grown == group { return group }
    group = grown
  }
}

// The shortest duration of any valid blocks, found by trying every way to divide the steps in two.
pub fn best_of_any_blocks(sample: Sample) -> Duration {
  count = sample.steps.size

  // A set of steps is a number, with a bit for each step.
  needs = List.filled_by(count, b => {
    List.filled_by(count, a => if must_precede(sample, a, b) { 1 << a } else { 0 }).sum()
  })

  var needed_by_set = List.filled(1 << count, 0), best = List.filled(1 << count, 0s)
  for newest in 0..count {
    for others in 0..(1 << newest) {
      set = (1 << newest) + others
      needed_by_set[set] = needed_by_set[others] | needs[newest]
      best[set] = best[others] + sample.steps[newest].duration

      var first = set
      loop {
        first = (first - 1) & set
        if first == 0 { break }
        second = set - first
        if (needed_by_set[first] & second) != 0 { continue }
        best[set] = min(best[set], best[first] + best[second])
        if (needed_by_set[second] & first) == 0 {
          best[set] = min(best[set], max(best[first], best[second]))
        }
      }
    }
  }

  best[best.size - 1]
}

// The same within a limit. At [set][slots], `best` has the time that a set of steps takes if it may
// hold that many slots, or none if they're too few.
pub fn best_within(sample: Sample, limit: Int) -> Duration {
  count = sample.steps.size
  needs = List.filled_by(count, b => {
    List.filled_by(count, a => if must_precede(sample, a, b) { 1 << a } else { 0 }).sum()
  })

  var needed_by_set = List.filled(1 << count, 0)
  var best = List.filled(1 << count, List<Duration?>.filled(limit + 1, none))
  for newest, step in sample.steps {
    for slots in step.slots..=limit { best[1 << newest][slots] = step.duration }
    for others in 0..(1 << newest) {
      set = (1 << newest) + others
      needed_by_set[set] = needed_by_set[others] | needs[newest]

      var first = set
      loop {
        first = (first - 1) & set
        if first == 0 { break }
        second = set - first
        if (needed_by_set[first] & second) != 0 { continue }
        for slots in 1..=limit {
          if best[first][slots] is some(a) and best[second][slots] is some(b) {
            best[set][slots] = lesser(best[set][slots], a + b)
          }

          if (needed_by_set[second] & first) != 0 { continue }
          for share in 1..slots {
            if best[first][share] is some(a) and best[second][slots - share] is some(b) {
              best[set][slots] = lesser(best[set][slots], max(a, b))
            }
          }
        }
      }
    }
  }

  best[best.size - 1][limit] else panic("a step is over the limit")
}

fn lesser(known: Duration?, found: Duration) -> Duration { min(known else found, found) }

// The most slots of any steps that the blocks leave unordered, found by trying every set of them.
pub fn most_at_once(root: Block, steps: [Step]) -> Int {
  most_among(steps_in(root), ordered_pairs(root), steps)
}

fn most_among(indexes: [Int], pairs: Set<(Int, Int)>, steps: [Step]) -> Int {
  first = indexes.first() else return 0
  beside = indexes.filter(other => are_free(pairs, first, other))
  with_first = steps[first].slots + most_among(beside, pairs, steps)
  if beside.size == indexes.size - 1 { return with_first }
  max(with_first, most_among(indexes[1..], pairs, steps))
}

// How long waves take, for steps of one slot each and no barriers.
pub fn time_of_waves(steps: [Step], limit: Int) -> Duration {
  var left = List.filled_by(steps.size, index => index), total = 0s
  while not left.is_empty() {
    wave = left.filter(b => not left.any(a => a < b and clash(steps[a], steps[b])))
    left.retain(index => not wave.has(index))

    var slots = List.filled(limit, 0s)
    for duration in wave.map(index => steps[index].duration).sorted().reversed() {
      slots.sort()
      slots[0] += duration
    }

    total += latest(slots)
  }

  total
}

// The duration and the peak of taking turns, starting from a stretch's usual blocks.
pub fn taking_turns(usual: Block, steps: [Step], limit: Int) -> (Duration, Int) {
  var turns = List<(Duration, Int)>()
  match usual {
    :step(index) => turns.push((steps[index].duration, steps[index].slots))
    :in_order(parts) => turns = parts.map(part => taking_turns(part, steps, limit))
    :together(parts) => {
      measures = parts.map(part => taking_turns(part, steps, limit))
      for (duration, peak) in measures.sorted().reversed() {
        if turns.last() is some((longest, held)) and held + peak <= limit {
          turns[turns.size - 1] = (max(longest, duration), held + peak)
        } else {
          turns.push((duration, peak))
        }
      }
    }
  }

  (turns.sum(turn => turn.0.micros()) * 1us, turns.map(turn => turn.1).max() else 0)
}
