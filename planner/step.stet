// A step as its author wrote it.

import ./bounds { max_micros, max_slots }

pub data Step {
  name: Text,          // Only for people to read. A plan refers to a step by its index.
  duration: Duration,  // An estimate.

  // The things that the step touches. Two are the same thing only if they're spelled the same.
  reads: List<Text> = [],
  writes: List<Text> = [],

  slots: Int = 1,  // How many of the runner's slots it holds while it runs, from 1 to 1,000,000.
}

pub spec fn has_valid_slots(steps: [Step]) -> Bool {
  every step in steps { 1 <= step.slots <= max_slots }
}

// Whether two steps touch the same thing, and at least one of them writes it.
pub spec fn conflict(a: Step, b: Step) -> Bool {
  (any thing in a.writes { b.reads.has(thing) or b.writes.has(thing) })
    or any thing in b.writes { a.reads.has(thing) }
}

// Whether a barrier comes after step a, and no later than just before step b.
pub spec fn barrier_between(barriers: [Int], a: Int, b: Int) -> Bool {
  any at in barriers { a < at <= b }
}

// Whether step a has to finish before step b starts, apart from any steps between them.
pub spec fn must_precede(steps: [Step], barriers: [Int], a: Int, b: Int) -> Bool {
  0 <= a < b < steps.size and (conflict(steps[a], steps[b]) or barrier_between(barriers, a, b))
}

// Whether step b depends on step a, directly or by way of others.
pub spec fn is_upstream(steps: [Step], barriers: [Int], a: Int, b: Int) -> Bool {
  decreases b

  0 <= a < b and any last in a..b {
    must_precede(steps, barriers, last, b) and (last == a or is_upstream(steps, barriers, a, last))
  }
}

// The microseconds that the steps take one after another.
pub spec fn total_time(steps: [Step]) -> Int { steps.sum(step => step.duration.micros()) }

// Whether no estimate is negative, and their total fits in a Duration.
pub spec fn has_valid_estimates(steps: [Step]) -> Bool {
  (every step in steps { step.duration >= 0s }) and total_time(steps) <= max_micros
}

pub spec fn are_valid(steps: [Step]) -> Bool {
  has_valid_estimates(steps) and has_valid_slots(steps)
}

// Any set of steps, by their indexes.
pub spec data Subset { members: List<Int> }

pub spec fn Subset.has(self, index: Int) -> Bool { @members.has(index) }

// Whether it has some of a group's steps, but not all.
pub spec fn Subset.divides(self, group: [Int]) -> Bool {
  (any index in group { @has(index) }) and any index in group { not @has(index) }
}
