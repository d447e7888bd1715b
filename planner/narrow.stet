// Makes blocks hold fewer slots, by putting in order some of what they run together.

import ./block { Block, duration_of, longest_sequence }
import ./layout { Job, Layout, lay_out }
import ./slots { peak_of }
import ./step { Step }
import ./weights { Weighing, weigh }

// Returns blocks that keep all of this one's order, and hold no more slots than the limit, unless
// one of its steps does by itself.
pub fn narrow(wide: Block, steps: [Step], limit: Int, weighing: Weighing) -> Block {
  slots = peak_of(wide, steps)
  if slots <= limit { return wide }
  (:in_order(parts) | :together(parts)) = wide else return wide

  var narrowed = List<Block>()
  for part in parts {
    // Parts that run together each give up the same share of their slots.
    share = if wide is :together(_) { share_of(limit, peak_of(part, steps), slots) } else { limit }

    // allow(deep-input): this goes as deep as the blocks nest. README.md says how deep fits.
    narrowed.push(narrow(part, steps, share, weighing))
  }

  if wide is :together(_) { return pack(narrowed, steps, limit, weighing) }
  block.all_in_order(narrowed)
}

fn share_of(limit: Int, part: Int, whole: Int) -> Int { Int(i128(limit) * part / whole) }

// Lays out blocks that don't depend on each other, longest first.
//
// If `narrow` were its only caller, this would be inlined there, and each level of a nest would
// take half as much stack again. test/depth.sh checks for that.
pub fn pack(take parts: List<Block>, steps: [Step], limit: Int, weighing: Weighing) -> Block {
  var weighed = List<(Job, Block)>()
  for part in take parts {
    weight = weigh(duration_of(part, steps), longest_sequence(part), weighing)
    weighed.push((Job { weight, slots: peak_of(part, steps) }, part))
  }

  weighed.sort_by(((job, _)) => -job.weight)

  var jobs = List<Job>(), blocks = List<Block>(), room = limit
  for (job, part) in take weighed {
    room = max(room, job.slots)
    jobs.push(job)
    blocks.push(part)
  }

  assemble(blocks, lay_out(jobs, room))
}

// Puts each job's block in the place that a layout has for it.
pub fn assemble(take blocks: List<Block>, layout: Layout) -> Block {
  var rounds = layout.rounds.map(round => List.filled(round.lanes.size, block.empty()))
  for at, part in take blocks {
    place = layout.places[at]
    edit lane = rounds[place.round][place.lane]
    lane = block.in_order(replace(edit lane, block.empty()), part)
  }

  in_rounds(rounds)
}

// Runs the rounds in order, and each one's blocks together.
fn in_rounds(take rounds: List<List<Block>>) -> Block {
  var blocks = List<Block>()
  for round in take rounds { blocks.push(block.together(round)) }
  block.all_in_order(blocks)
}
