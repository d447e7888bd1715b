// Turns steps into blocks, by splitting runs until each is a single step.

part proofs/arrange

import ./block { Block, runs_before, steps_in }
import ./bounds { max_steps }
import ./dependencies { Dependencies }
import ./effort { effort_for }
import ./free_cuts { free_cuts }
import ./groups { independent_groups }
import ./orders { is_order_of, other_orders, search_in }
import ./proofs/needless { may_order, orders_by_groups, orders_sparingly }
import ./proofs/splits {
  are_apart, follow_each_other, free_pieces_follow, groups_have_no_gaps, has_no_gaps, is_knot,
  pieces_have_no_gaps, unsplit_run_is_knot,
}
import ./routes { leads_to }
import ./runs { cut_at, joined, largest_size }
import ./search { Search }
import ./slots { widest }
import ./step { Step, are_valid, has_valid_estimates }

// Arranges the steps between two barriers, for a runner that has no limit.
pub fn arrange_stretch(
  steps: [Step],
  dependencies: Dependencies,
  take stretch: List<Int>,
) -> Block {
  proved require can_arrange(steps, dependencies, stretch)
  claim is_plan_of(result, dependencies, old stretch) and (old stretch).size <= max_steps
  claim if has_no_gaps(dependencies, old stretch) {
    orders_sparingly(result, dependencies, old stretch)
  }

  arrange(steps, dependencies, stretch, none)
}

// If the run is part of a tangle, `search` is that tangle's.
//
// Each run is taken, and freed as soon as it's split. Otherwise every level of a deep nest would
// keep its own list, and memory would grow with the square of the depth.
fn arrange(
  steps: [Step],
  dependencies: Dependencies,
  take run: List<Int>,
  search: Search?,
) -> Block {
  proved require can_arrange(steps, dependencies, run) and is_search_for(search, run)
  claim is_permutation(steps_in(result), old run) and meets_needs(result, dependencies, old run)
  claim if search is none and has_no_gaps(dependencies, old run) {
    orders_sparingly(result, dependencies, old run)
  }

  claim (old run).size <= max_steps
  claim terminates

  // Each group or piece is shorter than its run, and a tangle comes back just once, with the search
  // that cuts it.
  decreases (run.size, if search is none { 2 } else { 0 })

  if run.is_empty() { return block.empty() }
  if run.size == 1 { return :step(run[0]) }

  // A tangle's pieces are often cut again, once for each stage of a long pipeline. That adds no
  // level to the blocks, so it mustn't add a call either. The next piece is the last of these.
  var pending: List<List<Int>> = [run], whole = block.empty()

  // For the proof, these are the steps that `whole` has, and the pending pieces in running order.
  spec var done = List<Int>()
  spec var ahead = pending
  spec is_outside_tangle = search is none and has_no_gaps(dependencies, old run)
  while pending.pop() is some(piece) {
    decreases (joined(ahead).size, size_of_first(ahead))
    invariant ahead == pending.reversed() and done + joined(ahead) == old run
    invariant every next in ahead { next.size > 0 and is_search_for(search, next) }
    invariant is_plan_of(whole, dependencies, done)
    invariant (old run).size <= max_steps or ahead == [old run]
    invariant if is_outside_tangle {
      orders_sparingly(whole, dependencies, old run) and are_free(dependencies, done, ahead)
    }

    spec this = piece
    prove ahead == [this] + pending.reversed()
    proof first_piece(dependencies, done, ahead)

    // allow(deep-input): this goes as deep as the blocks nest. README.md says how deep fits.
    stage: Block = match split(dependencies, piece, search) {
      :step(index) => :step(index)
      :groups(groups) => arrange_together(steps, dependencies, groups, search)
      :tangle(tangle) => untangle(steps, dependencies, tangle)
      :pieces(pieces) => {
        proof cut_again(dependencies, done, ahead, pieces)
        spec ahead = pieces + ahead[1..]
        push_reversed(edit pending, pieces)
        continue
      }
    }

    prove is_plan_of(stage, dependencies, this)
    prove if is_outside_tangle { orders_sparingly(stage, dependencies, this) }
    spec before = whole
    spec last = stage
    whole = block.in_order(whole, stage)
    proof one_more_stage(dependencies, done, ahead, before, last, whole)
    spec done = done + this
    spec ahead = ahead[1..]
  }

  whole
}

fn push_reversed(edit pending: List<List<Int>>, take pieces: List<List<Int>>) {
  claim pending.reversed() == old pieces + (old pending).reversed()

  pieces.reverse()
  pending.append(pieces)
}

type Split =
  | step(Int)                // The run is just this step.
  | groups(List<List<Int>>)  // These can run together.
  | pieces(List<List<Int>>)  // These run in order.
  | tangle(List<Int>)        // The run can't be split until it has been searched.

fn split(dependencies: Dependencies, take run: List<Int>, search: Search?) -> Split {
  proved require dependencies.is_run(run) and run.size > 0 and is_search_for(search, run)
  claim (old run).size <= max_steps
  claim if result is :groups(parts) | :pieces(parts) {
    every part in parts { part.size < (old run).size and is_search_for(search, part) }
  }

  claim if result is :pieces(pieces) {
    every piece in pieces { piece.size > 0 }
  }

  claim match result {
    :step(index) => old run == [index]
    :groups(groups) =>
      is_permutation(joined(groups), old run) and are_apart(dependencies, groups, old run)
    :pieces(pieces) => joined(pieces) == old run
    :tangle(tangle) => tangle == old run and search is none
  }

  // Outside a tangle, no split costs anything, and a run is only called a tangle if it is one.
  claim if search is none and has_no_gaps(dependencies, old run) {
    match result {
      :step(_) => true
      :groups(groups) => every group in groups { has_no_gaps(dependencies, group) }
      :pieces(pieces) => (every piece in pieces { has_no_gaps(dependencies, piece) })
        and follow_each_other(dependencies, pieces)
      :tangle(_) => is_knot(dependencies, old run)
    }
  }

  if run is [only] { return :step(only) }

  links = dependencies.links_within(run)
  groups = independent_groups(run, links)
  if groups.size > 1 {
    proof groups_have_no_gaps(dependencies, run, groups)
    return :groups(groups)
  }

  // A free cut is never worse than the search's, and stays right if the estimates are wrong.
  var cuts = free_cuts(run.size, links)
  if cuts.is_empty() {
    proof unsplit_run_is_knot(dependencies, run, links)
    found = search else return :tangle(run)
    cuts.push(found.cut_of(run))
  }

  pieces = cut_at(run, cuts)
  proof pieces_have_no_gaps(dependencies, run, cuts, pieces)
  prove if search is none { follow_each_other(dependencies, pieces) } by {
    free_pieces_follow(dependencies, run, links, cuts, pieces)
  }

  :pieces(pieces)
}

// Searches a tangle in several orders, and arranges it in the first of the quickest.
//
// If this were much shorter, it would be inlined into `arrange`, and each level of any nest would
// take twice the stack. test/readme_depths_fit.sh checks for that.
fn untangle(steps: [Step], dependencies: Dependencies, run: [Int]) -> Block {
  proved require can_arrange(steps, dependencies, run) and run.size > 1
  claim is_permutation(steps_in(result), run) and meets_needs(result, dependencies, run)
  decreases (run.size, 1)

  effort = effort_for(steps, run)
  var best_order = copy run, best = search_in(steps, dependencies, run, effort)
  for order in other_orders(steps, dependencies, run, effort) {
    invariant is_order_of(best_order, run, dependencies) and best.can_cut(best_order)

    search = search_in(steps, dependencies, order, effort)
    if search.duration < best.duration {
      best_order = order
      best = search
    }
  }

  arrange(steps, dependencies, best_order, best)
}

fn arrange_together(
  steps: [Step],
  dependencies: Dependencies,
  take groups: List<List<Int>>,
  search: Search?,
) -> Block {
  proved require every group in groups {
    can_arrange(steps, dependencies, group) and is_search_for(search, group)
  }

  claim is_permutation(steps_in(result), joined(old groups))
  claim every group in old groups { meets_needs(result, dependencies, group) }
  claim if are_outside_tangles(dependencies, old groups, search) {
    orders_by_groups(result, dependencies, old groups)
  }

  decreases (largest_size(groups), 3)

  var parts = List<Block>()
  for at, group in take groups {
    invariant parts.size == at
      and every done in 0..at { meets_needs(parts[done], dependencies, (old groups)[done]) }

    parts.push(arrange(steps, dependencies, group, search))
  }

  :together(parts)
}

pub spec fn can_arrange(steps: [Step], dependencies: Dependencies, run: [Int]) -> Bool {
  dependencies.is_run(run) and dependencies.needs.size == steps.size and has_valid_estimates(steps)
}

// Whether a stretch can also be fitted to this limit.
pub spec fn can_fit(steps: [Step], dependencies: Dependencies, stretch: [Int], limit: Int) -> Bool {
  can_arrange(steps, dependencies, stretch)
    and stretch.size <= max_steps
    and are_valid(steps)
    and widest(steps) <= limit
}

// Whether a block runs just the steps of a run, each once and after those that it needs.
pub spec fn is_plan_of(root: Block, dependencies: Dependencies, run: [Int]) -> Bool {
  is_permutation(steps_in(root), run) and meets_needs(root, dependencies, run)
}

// Whether a block runs each step of a run after the others in that run that it needs.
pub spec fn meets_needs(root: Block, dependencies: Dependencies, run: [Int]) -> Bool {
  every a in run {
    every b in run {
      if a != b and dependencies.is_needed(a, b) { runs_before(root, a, b) }
    }
  }
}
