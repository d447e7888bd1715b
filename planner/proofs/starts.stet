// The terms and the lemma that the steps' starts are proved with.

part of starts

// Whether a block has each of its steps once, and finishes at a time that a Duration can hold.
spec fn can_schedule(block: Block, steps: [Step], start: Start) -> Bool {
  (every step in steps { step.duration >= 0s })
    and (every index in steps_in(block) { 0 <= index < steps.size })
    and (every index: Int { steps_in(block).count_of(index) <= 1 })
    and start.time >= 0s
    and start.time.micros() + time_taken(block, steps) <= max_micros
}

// Whether a start is the block's own, or comes just as one of the steps that are done finishes.
spec fn is_after_one_of(
  start: Start,
  done: [Int],
  block: Block,
  steps: [Step],
  first: Start,
) -> Bool {
  start == first
    or (start.behind is some(behind)
      and done.has(behind)
      and start.time.micros() == first.time.micros() + finish_of(block, steps, behind))
}

// Whether the steps that are done now have their starts, and no other start has changed.
spec fn notes_starts(
  before: [Start],
  after: [Start],
  done: [Int],
  block: Block,
  steps: [Step],
  first: Start,
) -> Bool {
  after.size == before.size and every index, start in after {
    if done.has(index) {
      is_start_of(start, block, steps, first, index)
    } else {
      start == before[index]
    }
  }
}

// What a part does is what its block does, once that part has started.
proof fn next_part(
  block: Block,
  parts: [Block],
  steps: [Step],
  first: Start,
  at: Int,
  start: Start,
) {
  require block is :in_order(inner) | :together(inner) and inner == parts
  require can_schedule(block, steps, first) and 0 <= at < parts.size

  spec offset = start_of_part(block, steps, at)

  require start.time.micros() == first.time.micros() + offset

  claim can_schedule(parts[at], steps, start)
  claim steps_of_all(parts[..at + 1]) == steps_of_all(parts[..at]) + steps_in(parts[at])
  claim every index in steps_in(parts[at]) {
    start_of(block, steps, index) == offset + start_of(parts[at], steps, index)
  } by {
    starts_in_its_part(block, parts, steps, at, index)
  }

  claim every a: Int {
    every b: Int {
      if runs_before(parts[at], a, b) { runs_before(block, a, b) and steps_in(parts[at]).has(a) }
    }
  } by {
    orders_its_own(parts[at], a, b)
  }

  claim if block is :in_order(_) {
    every a in steps_of_all(parts[..at]) {
      every b in steps_in(parts[at]) { runs_before(block, a, b) }
    }
  }

  prove every a in steps_of_all(parts[..at]) {
    every b in steps_in(parts[at]) { in_earlier_part(parts, a, b) }
  }

  starts_after(parts, steps, at, parts.size)
}
