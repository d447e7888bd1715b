// The plans that are made on a small stack. host.c calls the exports, and `main` is for JavaScript
// and Wasm. Zero slots stand for no limit, and a result of -1 means that something went wrong.

import regroup
import ./long_inputs { drawn_pattern, nest }
import ./measures { depth_of }

// Plans a nest, and then again with those blocks as the earlier ones. Returns the microseconds that
// the blocks take.
export fn nest_time(size: Int, slots: Int) -> Int {
  steps = nest(size)
  first = regroup.plan(steps, limit: limit_of(slots)) catch _ { return -1 }
  again = regroup.plan(steps, limit: limit_of(slots), earlier: first.root) catch _ { return -1 }
  if again.is_kept and again.duration == first.duration { first.duration.micros() } else { -1 }
}

// Returns how deep the blocks for a drawn pattern nest.
export fn pattern_depth(seed: Int, slots: Int) -> Int {
  plan = regroup.plan(drawn_pattern(seed), limit: limit_of(slots)) catch _ { return -1 }
  depth_of(plan.root)
}

fn limit_of(slots: Int) -> Int? {
  if slots > 0 { slots } else { none }
}

fn main() {
  size = Env.args()[0].to_int() else panic("no size")
  for slots in [0, size / 2 - 1] {
    if nest_time(size, slots) != size / 2 + 1 { panic("the plan is wrong") }
  }
}
