// Lemmas about the order in which a block runs its steps. Nothing here is compiled.

import ../arrange { meets_needs }
import ../block { Block, runs_before, steps_in }
import ../dependencies { Dependencies, covers }
import ../routes { leads_to }
import ../step { Step, conflict }

// A block that meets each step's needs also orders the conflicts that the needs leave out.
pub proof fn needs_order_conflicts(root: Block, steps: [Step], dependencies: Dependencies) {
  require is_permutation(steps_in(root), range_list(0, steps.size))
  require dependencies.needs.size == steps.size and covers(dependencies.needs, steps)
  require meets_needs(root, dependencies, range_list(0, steps.size))

  claim every b in 0..steps.size {
    every a in 0..b {
      if conflict(steps[a], steps[b]) { runs_before(root, a, b) }
    }
  } by {
    orders_route(root, dependencies, a, b)
  }
}

proof fn orders_route(root: Block, dependencies: Dependencies, a: Int, b: Int) {
  spec all = range_list(0, dependencies.needs.size)

  require is_permutation(steps_in(root), all) and meets_needs(root, dependencies, all)
  require 0 <= a < b < dependencies.needs.size

  claim if leads_to(dependencies.needs, a, b) { runs_before(root, a, b) }

  decreases b

  prove every needed in dependencies.needs[b] {
    if leads_to(dependencies.needs, a, needed) { runs_before(root, a, b) }
  } by {
    prove all[needed] == needed and all[b] == b
    if a < needed {
      orders_route(root, dependencies, a, needed)
      is_transitive(root, a, needed, b)
    }
  }
}

pub proof fn is_transitive(block: Block, a: Int, b: Int, c: Int) {
  claim if steps_in(block).count_of(b) <= 1
      and runs_before(block, a, b)
      and runs_before(block, b, c) {
    runs_before(block, a, c)
  }

  if steps_in(block).count_of(b) <= 1 and block is :in_order(parts) | :together(parts) {
    in_one_part(parts, b)
    prove every part in parts {
      if runs_before(part, a, b) { has_both(part, a, b) }
    } by {
      orders_its_own(part, a, b)
    }

    prove every part in parts {
      if runs_before(part, b, c) { has_both(part, b, c) }
    }

    prove every part in parts {
      if runs_before(part, a, b) and runs_before(part, b, c) { runs_before(part, a, c) }
    } by {
      is_transitive(part, a, b, c)
    }
  }
}

pub spec fn has_both(block: Block, a: Int, b: Int) -> Bool {
  steps_in(block).has(a) and steps_in(block).has(b)
}

pub proof fn orders_its_own(block: Block, a: Int, b: Int) {
  claim if runs_before(block, a, b) { has_both(block, a, b) }

  if block is :in_order(parts) | :together(parts) {
    prove every part in parts {
      if runs_before(part, a, b) { has_both(part, a, b) }
    } by {
      orders_its_own(part, a, b)
    }
  }
}

pub proof fn in_one_part(parts: [Block], index: Int) {
  require parts.flat_map(part => steps_in(part)).count_of(index) <= 1
  claim every part in parts { steps_in(part).count_of(index) <= 1 }
  claim every j in 0..parts.size {
    every i in 0..j {
      not (steps_in(parts[i]).has(index) and steps_in(parts[j]).has(index))
    }
  }

  if parts.size > 0 { in_one_part(parts[..parts.size - 1], index) }
}
