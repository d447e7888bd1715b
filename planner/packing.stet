// Packs blocks that don't depend on each other into a limited number of slots.

import ./assembly { assemble, fit_their_lanes }
import ./block {
  Block, count_in_parts, duration_of, keeps_order_of, longest_sequence, steps_in, steps_of_all,
}
import ./bounds { max_weight }
import ./layout { Job, lay_out }
import ./slots { highest_peak, is_measurable, peak, peak_is_bounded, peak_of }
import ./step { Step, are_valid }
import ./weights { Weighing, weigh }

// Lays out the parts, longest first.
//
// If `narrow` were its only caller, this would be inlined there, and each level of a nest would
// take half as much stack again. test/readme_depths_fit.sh checks for that.
pub fn pack(take parts: List<Block>, steps: [Step], limit: Int, weighing: Weighing) -> Block {
  proved require are_valid(steps)
    and limit >= 0
    and every part in parts { is_measurable(part, steps) }
  claim is_permutation(steps_in(result), steps_of_all(old parts))
  claim every part in old parts { keeps_order_of(result, part) }
  claim peak(result, steps) <= max(limit, highest_peak(old parts, steps))

  var weighed = List<(Job, Block)>()
  for at, part in take parts {
    invariant weighed.map(pair => pair.1) == (old parts)[..at]
    invariant every pair in weighed { is_job_for(pair.0, pair.1, steps) }

    proof peak_is_bounded(part, steps)
    weight = weigh(duration_of(part, steps), longest_sequence(part), weighing)
    weighed.push((Job { weight, slots: peak_of(part, steps) }, part))
  }

  weighed.sort_by(((job, _)) => -job.weight)

  var jobs = List<Job>(), blocks = List<Block>(), room = limit
  spec sorted = weighed
  prove is_permutation(sorted.map(pair => pair.1), old parts)
  prove every pair in sorted {
    is_job_for(pair.0, pair.1, steps) and (old parts).has(pair.1)
  }

  for at, (job, part) in take weighed {
    invariant jobs == sorted[..at].map(pair => pair.0)
      and blocks == sorted[..at].map(pair => pair.1)
    invariant limit <= room <= max(limit, highest_peak(old parts, steps))

    room = max(room, job.slots)
    jobs.push(job)
    blocks.push(part)
  }

  proof reordering_keeps_steps(blocks, old parts)
  layout = lay_out(jobs, room)
  prove fit_their_lanes(blocks, layout, steps)
  assemble(blocks, layout)
}

spec fn is_job_for(job: Job, part: Block, steps: [Step]) -> Bool {
  0 <= job.weight <= max_weight and job.slots == peak(part, steps) and job.needs.is_empty()
}

proof fn reordering_keeps_steps(sorted: [Block], parts: [Block]) {
  require is_permutation(sorted, parts)
  claim every whole: Block {
    if is_permutation(steps_in(whole), steps_of_all(sorted)) {
      is_permutation(steps_in(whole), steps_of_all(parts))
    }
  } by {
    count_in_parts(sorted)
    block.same_steps(whole, parts)
  }
}
