// Makes blocks hold fewer slots, by putting in order some of what they run together.

part proofs/narrow

import ./block {
  Block, count_in_parts, duration_of, keeps_order_of, longest_sequence, runs_all_before,
  runs_before, steps_in, steps_of_all, times_in,
}
import ./bounds { max_weight }
import ./layout { Job, Layout, Place, Round, are_in_sequence, lay_out, width_at }
import ./slots { highest_peak, is_measurable, peak, peak_is_bounded, peak_of, total_peak, widest }
import ./step { Step, are_valid, has_valid_slots }
import ./weights { Weighing, weigh }

// Whether one block has just the steps of another, and keeps all of its order.
pub spec fn is_narrowing(narrowed: Block, wide: Block) -> Bool {
  is_permutation(steps_in(narrowed), steps_in(wide)) and keeps_order_of(narrowed, wide)
}

// Returns blocks that keep all of this one's order, and hold no more slots than the limit, unless
// one of its steps does by itself.
pub fn narrow(wide: Block, steps: [Step], limit: Int, weighing: Weighing) -> Block {
  proved require are_valid(steps) and is_measurable(wide, steps) and limit >= 0
  claim is_narrowing(result, wide) and peak(result, steps) <= max(limit, widest(steps))
  claim terminates

  proof peak_is_bounded(wide, steps)
  slots = peak_of(wide, steps)
  if slots <= limit { return wide }
  (:in_order(parts) | :together(parts)) = wide else return wide

  var narrowed = List<Block>()
  proof parts_are_measurable(wide, parts, steps)
  for at, part in parts {
    invariant narrowed.size == at
      and every done, inner in narrowed { is_narrowing(inner, parts[done]) }
    invariant every inner in narrowed { peak(inner, steps) <= max(limit, widest(steps)) }

    // Parts that run together each give up the same share of their slots.
    share = if wide is :together(_) { share_of(limit, peak_of(part, steps), slots) } else { limit }

    // allow(deep-input): this goes as deep as the blocks nest. README.md says how deep fits.
    narrowed.push(narrow(part, steps, share, weighing))
  }

  proof parts_keep_their_steps(narrowed, parts)
  if wide is :together(_) { return pack(narrowed, steps, limit, weighing) }
  spec stages = narrowed
  whole = block.all_in_order(narrowed)
  proof stages_keep_order(whole, stages, parts)
  whole
}

fn share_of(limit: Int, part: Int, whole: Int) -> Int {
  proved require 0 <= limit < whole and 0 <= part <= whole
  claim 0 <= result <= limit

  Int(i128(limit) * part / whole)
}

// Lays out blocks that don't depend on each other, longest first.
//
// If `narrow` were its only caller, this would be inlined there, and each level of a nest would
// take half as much stack again. test/depth.sh checks for that.
pub fn pack(take parts: List<Block>, steps: [Step], limit: Int, weighing: Weighing) -> Block {
  proved require are_valid(steps)
    and limit >= 0
    and every part in parts { is_measurable(part, steps) }
  claim is_permutation(steps_in(result), steps_of_all(old parts))
  claim every part in old parts { keeps_order_of(result, part) }
  claim peak(result, steps) <= max(limit, highest_peak(old parts, steps))

  var weighed = List<(Job, Block)>()
  for at, part in take parts {
    invariant weighed.map(pair => pair.1) == (old parts)[..at]
    invariant every pair in weighed { is_job_for(pair.0, pair.1, steps) }

    proof peak_is_bounded(part, steps)
    weight = weigh(duration_of(part, steps), longest_sequence(part), weighing)
    weighed.push((Job { weight, slots: peak_of(part, steps) }, part))
  }

  weighed.sort_by(((job, _)) => -job.weight)

  var jobs = List<Job>(), blocks = List<Block>(), room = limit
  spec sorted = weighed
  prove is_permutation(sorted.map(pair => pair.1), old parts)
  prove every pair in sorted {
    is_job_for(pair.0, pair.1, steps) and (old parts).has(pair.1)
  }

  for at, (job, part) in take weighed {
    invariant jobs == sorted[..at].map(pair => pair.0)
      and blocks == sorted[..at].map(pair => pair.1)
    invariant limit <= room <= max(limit, highest_peak(old parts, steps))

    room = max(room, job.slots)
    jobs.push(job)
    blocks.push(part)
  }

  proof reordering_keeps_steps(blocks, old parts)
  layout = lay_out(jobs, room)
  prove fit_their_lanes(blocks, layout, steps)
  assemble(blocks, layout)
}

pub spec fn fit_their_lanes(blocks: [Block], layout: Layout, steps: [Step]) -> Bool {
  has_valid_slots(steps) and blocks.size == layout.places.size and every at, part in blocks {
    peak(part, steps) <= width_at(layout.rounds, layout.places[at])
  }
}

// Puts each job's block in the place that a layout has for it.
pub fn assemble(take blocks: List<Block>, layout: Layout) -> Block {
  proved require blocks.size == layout.places.size
  claim is_permutation(steps_in(result), steps_of_all(old blocks))
  claim every part in old blocks { keeps_order_of(result, part) }
  claim every j in 0..layout.places.size {
    every i in 0..j {
      if are_in_sequence(layout.places[i], layout.places[j]) {
        runs_all_before(result, steps_in((old blocks)[i]), steps_in((old blocks)[j]))
      }
    }
  }

  claim every steps: List<Step> {
    if fit_their_lanes(old blocks, layout, steps) { peak(result, steps) <= layout.limit }
  }

  var rounds = layout.rounds.map(round => List.filled(round.lanes.size, block.empty()))
  for at, part in take blocks {
    invariant every index: Int {
      times_in_rounds(rounds, index) == times_in((old blocks)[..at], index)
    }

    invariant are_placed(rounds, (old blocks)[..at], layout.places)
    invariant every steps: List<Step> {
      if fit_their_lanes(old blocks, layout, steps) { are_no_wider(rounds, layout.rounds, steps) }
    }

    place = layout.places[at]
    edit lane = rounds[place.round][place.lane]
    lane = block.in_order(replace(edit lane, block.empty()), part)
  }

  prove every steps: List<Step> {
    if are_no_wider(rounds, layout.rounds, steps) {
      every round in rounds { total_peak(round, steps) <= layout.limit }
    }
  } by {
    rounds_are_within(rounds, layout, steps)
  }

  spec lanes = rounds
  whole = in_rounds(rounds)
  proof block.same_steps(whole, old blocks)
  prove every at, part in old blocks {
    every index in steps_in(part) { steps_of_all(lanes[layout.places[at].round]).has(index) }
  }

  whole
}

// Runs the rounds in order, and each one's blocks together.
fn in_rounds(take rounds: List<List<Block>>) -> Block {
  claim every index: Int {
    steps_in(result).count_of(index) == times_in_rounds(old rounds, index)
  }

  claim every round in old rounds {
    every lane in round { keeps_order_of(result, lane) }
  }

  claim every j in 0..(old rounds).size {
    every i in 0..j {
      runs_all_before(result, steps_of_all((old rounds)[i]), steps_of_all((old rounds)[j]))
    }
  }

  claim every steps: List<Step> {
    if has_valid_slots(steps) {
      peak(result, steps) == 0
        or any round in old rounds { peak(result, steps) == total_peak(round, steps) }
    }
  }

  var blocks = List<Block>()
  for at, round in take rounds {
    invariant blocks.size == at
      and every done, whole in blocks { runs_together(whole, (old rounds)[done]) }
    invariant every index: Int {
      times_in(blocks, index) == times_in_rounds((old rounds)[..at], index)
    }

    proof count_in_parts(round)
    blocks.push(block.together(round))
  }

  proof count_in_parts(blocks)
  block.all_in_order(blocks)
}
