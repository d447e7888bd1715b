// Lemmas about when a block's steps start and finish. Nothing here is compiled.

import ../block { Block, runs_before, steps_in, takes_at_most_its_work, time_taken }
import ../step { Step, is_upstream, must_precede }
import ../timing {
  finish_of, finishes_in, ideal_finishes, ideal_time, is_valid_plan, ready_in, start_of,
  time_of_all,
}
import ./ordering { in_one_part, orders_its_own }

// No valid blocks are quicker than starting each step as soon as it's ready.
pub proof fn takes_at_least_the_ideal(root: Block, steps: [Step], barriers: [Int]) {
  require every step in steps { step.duration >= 0s }
  require is_valid_plan(root, steps, barriers)
  claim ideal_time(steps, barriers) <= time_taken(root, steps)

  keeps_its_times(root, steps, barriers)
  finishes_no_sooner(root, steps, barriers, steps.size)
}

// Whether each step runs within the root's time, and after all that has to precede it.
pub spec fn has_valid_times(root: Block, steps: [Step], barriers: [Int]) -> Bool {
  time_taken(root, steps) >= 0 and every b in 0..steps.size {
    0 <= start_of(root, steps, b) <= finish_of(root, steps, b) <= time_taken(root, steps)
      and every a in 0..b {
        if must_precede(steps, barriers, a, b) {
          finish_of(root, steps, a) <= start_of(root, steps, b)
        }
      }
  }
}

pub proof fn keeps_its_times(root: Block, steps: [Step], barriers: [Int]) {
  require every step in steps { step.duration >= 0s }
  require is_valid_plan(root, steps, barriers)
  claim has_valid_times(root, steps, barriers)

  prove every b in 0..steps.size {
    0 <= start_of(root, steps, b) and finish_of(root, steps, b) <= time_taken(root, steps)
  } by {
    stays_within(root, steps, b)
  }

  prove every b in 0..steps.size {
    every a in 0..b {
      if runs_before(root, a, b) { finish_of(root, steps, a) <= start_of(root, steps, b) }
    }
  } by {
    finishes_first(root, steps, a, b)
  }
}

// A step isn't ready until even what it only depends on by way of others has finished.
pub proof fn waits_for_upstream(root: Block, steps: [Step], barriers: [Int], a: Int, b: Int) {
  require has_valid_times(root, steps, barriers)
  claim if is_upstream(steps, barriers, a, b) {
    finish_of(root, steps, a) <= ready_in(root, steps, barriers, b)
  }

  decreases b

  prove every last in 0..b {
    if must_precede(steps, barriers, last, b)
        and (last == a or is_upstream(steps, barriers, a, last)) {
      finish_of(root, steps, a) <= ready_in(root, steps, barriers, b)
    }
  } by {
    waits_for_upstream(root, steps, barriers, a, last)
  }
}

// If each step starts as soon as it's ready, the blocks take just the ideal time.
pub proof fn no_wait_means_no_delay(root: Block, steps: [Step], barriers: [Int]) {
  require every step in steps { step.duration >= 0s }
  require is_valid_plan(root, steps, barriers)
  require every index in 0..steps.size {
    start_of(root, steps, index) <= ready_in(root, steps, barriers, index)
  }

  claim time_taken(root, steps) <= ideal_time(steps, barriers)

  keeps_its_times(root, steps, barriers)
  finishes_ideally(root, steps, barriers, steps.size)
  ends_with_a_step(root, steps)
}

proof fn finishes_ideally(root: Block, steps: [Step], barriers: [Int], count: Int) {
  require has_valid_times(root, steps, barriers) and 0 <= count <= steps.size
  require every index in 0..steps.size {
    start_of(root, steps, index) <= ready_in(root, steps, barriers, index)
  }

  claim finishes_in(root, steps, count) == ideal_finishes(steps, barriers, count)

  if count > 0 { finishes_ideally(root, steps, barriers, count - 1) }
}

// Whether one of a block's steps finishes at this time.
spec fn has_finish_at(block: Block, steps: [Step], time: Int) -> Bool {
  any index in steps_in(block) { finish_of(block, steps, index) == time }
}

proof fn ends_with_a_step(block: Block, steps: [Step]) {
  require every index in steps_in(block) {
    0 <= index < steps.size and steps_in(block).count_of(index) <= 1
  }

  spec time = time_taken(block, steps)
  claim time == 0 or has_finish_at(block, steps, time)

  if block is :in_order(parts) | :together(parts) and time != 0 {
    ends_with_a_part(parts, steps, parts.size)
    prove any at in 0..parts.size { is_last_part(block, parts, steps, at) }
    prove every at in 0..parts.size {
      if is_last_part(block, parts, steps, at) { has_finish_at(block, steps, time) }
    } by {
      spec part = parts[at]
      prove every index in steps_in(part) { steps_in(block).has(index) }
      prove every index in steps_in(part) { steps_in(part).count_of(index) <= 1 } by {
        in_one_part(parts, index)
      }

      ends_with_a_step(part, steps)
      prove every index in steps_in(part) {
        finish_of(block, steps, index)
          == start_of_part(block, steps, at) + finish_of(part, steps, index)
      } by {
        starts_in_its_part(block, parts, steps, at, index)
      }
    }
  }
}

// Whether a part takes some time, and finishes just as its block does.
spec fn is_last_part(block: Block, parts: [Block], steps: [Step], at: Int) -> Bool {
  0 <= at < parts.size
    and time_taken(parts[at], steps) != 0
    and start_of_part(block, steps, at) + time_taken(parts[at], steps) == time_taken(block, steps)
}

proof fn ends_with_a_part(parts: [Block], steps: [Step], count: Int) {
  require 0 <= count <= parts.size

  spec total = time_of_all(parts[..count], steps)
  claim total == 0 or any at in 0..count {
    time_taken(parts[at], steps) != 0
      and time_of_all(parts[..at], steps) + time_taken(parts[at], steps) == total
  }

  if count > 0 { ends_with_a_part(parts, steps, count - 1) }
}

pub spec fn start_of_part(block: Block, steps: [Step], at: Int) -> Int {
  if block is :in_order(parts) and 0 <= at <= parts.size {
    time_of_all(parts[..at], steps)
  } else {
    0
  }
}

pub proof fn starts_in_its_part(block: Block, parts: [Block], steps: [Step], at: Int, index: Int) {
  require block is :in_order(inner) | :together(inner) and inner == parts
  require 0 <= at < parts.size and steps_in(parts[at]).has(index)
  require steps_in(block).count_of(index) <= 1
  claim steps_in(block).has(index)
  claim start_of(block, steps, index)
    == start_of_part(block, steps, at) + start_of(parts[at], steps, index)

  finds_its_part(parts, at, index)
}

proof fn finds_its_part(parts: [Block], at: Int, index: Int) {
  require 0 <= at < parts.size and steps_in(parts[at]).has(index)
  require parts.flat_map(part => steps_in(part)).count_of(index) <= 1
  claim parts.find_where(part => steps_in(part).has(index)) == at

  in_one_part(parts, index)
}

proof fn finishes_no_sooner(root: Block, steps: [Step], barriers: [Int], count: Int) {
  require has_valid_times(root, steps, barriers) and 0 <= count <= steps.size
  claim every index, ideal in ideal_finishes(steps, barriers, count) {
    ideal <= finish_of(root, steps, index)
  }

  if count > 0 { finishes_no_sooner(root, steps, barriers, count - 1) }
}

pub proof fn finishes_first(block: Block, real: [Step], a: Int, b: Int) {
  require every step in real { step.duration >= 0s }
  require steps_in(block).count_of(a) <= 1 and steps_in(block).count_of(b) <= 1
  claim if runs_before(block, a, b) { finish_of(block, real, a) <= start_of(block, real, b) }

  if block is :in_order(parts) | :together(parts) {
    in_one_part(parts, a)
    in_one_part(parts, b)
    if parts.first_where(part => runs_before(part, a, b)) is some(both) {
      orders_its_own(both, a, b)
      finishes_first(both, real, a, b)
    } else if parts.find_where(part => steps_in(part).has(a)) is some(i)
        and parts.find_where(part => steps_in(part).has(b)) is some(j)
        and i < j {
      // Step a finishes within part i, which finishes before part j and so before step b starts.
      stays_within(parts[i], real, a)
      stays_within(parts[j], real, b)
      starts_after(parts, real, i, j)
    }
  }
}

pub proof fn stays_within(block: Block, real: [Step], index: Int) {
  require every step in real { step.duration >= 0s }
  require steps_in(block).has(index)
  claim 0 <= start_of(block, real, index)
    and finish_of(block, real, index) <= time_taken(block, real)

  if block is :in_order(parts) | :together(parts)
      and parts.find_where(part => steps_in(part).has(index)) is some(at) {
    stays_within(parts[at], real, index)
    starts_after(parts, real, at, parts.size)
  }
}

// In order, part j starts no sooner than part i finishes.
pub proof fn starts_after(parts: [Block], real: [Step], i: Int, j: Int) {
  require every step in real { step.duration >= 0s }
  require 0 <= i < j <= parts.size
  claim 0 <= time_of_all(parts[..i], real)
  claim time_of_all(parts[..i], real) + time_taken(parts[i], real) <= time_of_all(parts[..j], real)

  prove every part in parts { time_taken(part, real) >= 0 } by {
    takes_at_most_its_work(part, real)
  }
}
