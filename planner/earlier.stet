// Decides whether to keep the blocks from last time's plan.

import ./block { Block, duration_of, takes_at_most_its_work, time_taken }
import ./bounds { max_peak }
import ./dependencies { Dependencies }
import ./slots { is_within, peak, peak_is_bounded, peak_of }
import ./step { Step, are_valid, total_time }
import ./timing { is_valid_plan }
import ./validity { are_valid_blocks }

// Whether the earlier blocks are still valid and within the limit, and take at most 5% longer than
// the fresh ones.
pub fn should_keep(
  earlier: Block,
  fresh: Block,
  steps: [Step],
  dependencies: Dependencies,
  barriers: [Int],
  limit: Int?,
) -> Bool {
  proved require are_valid(steps) and dependencies.are_of(steps)
  proved require is_valid_plan(fresh, steps, barriers)
  claim result
    == (is_valid_plan(earlier, steps, barriers)
      and is_within(peak(earlier, steps), limit)
      and 100 * time_taken(earlier, steps) <= 105 * time_taken(fresh, steps))

  claim if result { peak(earlier, steps) <= max_peak }

  // This comes first, since blocks can only be measured if all their steps exist.
  if not are_valid_blocks(earlier, steps, dependencies, barriers) { return false }
  proof peak_is_bounded(earlier, steps)
  proof takes_at_most_its_work(earlier, steps)
  proof takes_at_most_its_work(fresh, steps)
  prove range_list(0, steps.size).sum(index => block.estimate(steps, index)) == total_time(steps)
  if limit is some(slots) and peak_of(earlier, steps) > slots { return false }
  100 * i128(duration_of(earlier, steps).micros()) <= 105 * i128(duration_of(fresh, steps).micros())
}
