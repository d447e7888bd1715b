// How large the planner's numbers can get. The proofs use these to show that nothing overflows.

import ./weights { moments_per_microsecond }

// The most slots that one step may hold. This is the only bound that the package chooses.
pub const max_slots = 1_000_000

// The microseconds in the longest Duration, which is about 36,000 years. Estimates that add up to
// more are refused, so no valid blocks take longer.
pub const max_micros = 1 << 60

// The most items that a List can hold.
pub const max_list_size = 1 << 48

// The most steps in a run. Their positions are kept in a Map, which has no room for more.
pub const max_steps = (1 << 32) - 1

// The highest peak, which is that of the most steps all holding the most slots at once.
pub const max_peak = max_steps * max_slots

// The heaviest weight. It's the longest Duration in moments, and as many more as an Int can count.
pub const max_weight = i128(max_micros) * moments_per_microsecond + Int.max_value()

// The most that a list of weights adds up to, which still fits in an i128.
pub const max_total_weight = max_weight * max_list_size
