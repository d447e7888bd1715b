// The terms and the lemmas that the splitting is proved with.

part of arrange

pub proof fn next_piece(dependencies: Dependencies, pieces: [List<Int>], at: Int) {
  require 0 <= at < pieces.size and dependencies.is_run(joined(pieces))
  claim dependencies.is_run(pieces[at])
  claim every a in joined(pieces[..at]) {
    every b in pieces[at] { not dependencies.is_needed(b, a) }
  }
}

spec fn is_search_for(search: Search?, run: [Int]) -> Bool {
  if search is some(found) { found.can_cut(run) }
}

spec fn are_outside_tangles(
  dependencies: Dependencies,
  runs: [List<Int>],
  search: Search?,
) -> Bool {
  search is none and every run in runs { has_no_gaps(dependencies, run) }
}

spec fn size_of_first(pieces: [List<Int>]) -> Int {
  if pieces.size == 0 { 0 } else { pieces[0].size }
}

// Whether it costs nothing to run these pieces in order, after the steps that are done.
spec fn are_free(dependencies: Dependencies, done: [Int], ahead: [List<Int>]) -> Bool {
  follow_each_other(dependencies, ahead) and every piece in ahead {
    has_no_gaps(dependencies, piece) and every a in done {
      every b in piece { a != b and leads_to(dependencies.needs, a, b) }
    }
  }
}

proof fn first_piece(dependencies: Dependencies, done: [Int], ahead: [List<Int>]) {
  require ahead.size > 0 and dependencies.is_run(done + joined(ahead))
  claim joined(ahead) == ahead[0] + joined(ahead[1..])
  claim dependencies.is_run(ahead[0])
  claim every a in done {
    every b in ahead[0] { not dependencies.is_needed(b, a) }
  }
}

// The first piece can give way to its own pieces.
proof fn cut_again(
  dependencies: Dependencies,
  done: [Int],
  ahead: [List<Int>],
  pieces: [List<Int>],
) {
  require ahead.size > 0 and joined(pieces) == ahead[0]
  claim joined(pieces + ahead[1..]) == joined(ahead)
  claim if are_free(dependencies, done, ahead)
      and follow_each_other(dependencies, pieces)
      and (every piece in pieces { has_no_gaps(dependencies, piece) }) {
    are_free(dependencies, done, pieces + ahead[1..])
  }

  prove every piece in pieces {
    every step in piece { ahead[0].has(step) }
  }
}

// The first piece's block can follow the block for the steps that are done.
proof fn one_more_stage(
  dependencies: Dependencies,
  done: [Int],
  ahead: [List<Int>],
  before: Block,
  stage: Block,
  whole: Block,
) {
  spec run = done + joined(ahead)

  require ahead.size > 0 and dependencies.is_run(run)
  require is_plan_of(before, dependencies, done) and is_plan_of(stage, dependencies, ahead[0])
  require steps_in(whole) == steps_in(before) + steps_in(stage)
  require block.keeps_order_of(whole, before) and block.keeps_order_of(whole, stage)
  require block.runs_all_before(whole, steps_in(before), steps_in(stage))
  require every a: Int {
    every b: Int {
      if runs_before(whole, a, b) {
        runs_before(before, a, b)
          or runs_before(stage, a, b)
          or (steps_in(before).has(a) and steps_in(stage).has(b))
      }
    }
  }

  claim is_plan_of(whole, dependencies, done + ahead[0])
  claim if are_free(dependencies, done, ahead) {
    are_free(dependencies, done + ahead[0], ahead[1..])
  }

  claim if are_free(dependencies, done, ahead)
      and orders_sparingly(before, dependencies, run)
      and orders_sparingly(stage, dependencies, ahead[0]) {
    orders_sparingly(whole, dependencies, run)
  }

  first_piece(dependencies, done, ahead)
  prove every step in ahead[0] { run.has(step) }
  prove every a in ahead[0] {
    every b in ahead[0] {
      if may_order(dependencies, ahead[0], a, b) { may_order(dependencies, run, a, b) }
    }
  }
}
