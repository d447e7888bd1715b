// The exact blocks that small inputs get.

import regroup { Block, Step, Wait }
import ./samples { step }

// Writes a plan with ";" between parts that run in order, and "|" between those that run together.
fn shape(steps: [Step], barriers: [Int] = []) -> Text {
  text_of(regroup.plan(steps, barriers).root)
}

fn text_of(block: Block) -> Text {
  match block {
    :step(index) => "{index}"
    :in_order(parts) => "({parts.map(part => text_of(part)).join(" ; ")})"
    :together(parts) => "({parts.map(part => text_of(part)).join(" | ")})"
  }
}

test "two steps keep their order only if one writes what the other touches" {
  expect shape([step(1, writes: "x"), step(1, reads: "x")]) == "(0 ; 1)"
  expect shape([step(1, reads: "x"), step(1, writes: "x")]) == "(0 ; 1)"
  expect shape([step(1, writes: "x"), step(1, writes: "x")]) == "(0 ; 1)"
  expect shape([step(1, reads: "x"), step(1, reads: "x")]) == "(0 | 1)"
  expect shape([step(1, writes: "x"), step(1, writes: "y")]) == "(0 | 1)"
  expect shape([step(1), step(1)]) == "(0 | 1)"
}

test "things are compared by their exact spelling" {
  expect shape([step(1, writes: "x"), step(1, writes: "X ./x x/y")]) == "(0 | 1)"

  paths = [step(2, writes: "out"), step(3, reads: "out/a.txt"), step(4, reads: "./out")]
  expect shape(paths) == "(0 | 1 | 2)" and regroup.plan(paths).duration == 4s
}

test "groups are split apart even if their steps were written alternately" {
  steps = [step(1, writes: "a"), step(1, writes: "b"), step(1, reads: "a"), step(1, reads: "b")]
  expect shape(steps) == "((0 ; 2) | (1 ; 3))"
}

test "a barrier orders steps that share nothing" {
  steps = [step(1), step(1), step(1), step(1), step(1)]
  expect shape(steps, [2]) == "((0 | 1) ; (2 | 3 | 4))"
  expect shape(steps, [3, 5, 2, 0, 3]) == "((0 | 1) ; 2 ; (3 | 4))"
}

test "a limit only changes the stretch that it crowds" {
  steps = [step(2), step(3), step(4), step(5, writes: "x"), step(1, reads: "x"), step(2)]
  plan = regroup.plan(steps, barriers: [3], limit: 2)
  expect text_of(plan.root) == "((2 | (1 ; 0)) ; ((3 ; 4) | 5))"
  expect plan.duration == 11s and plan.floor == 10s
  expect plan.waits == [Wait { step: 0, ready: 0s, start: 3s, behind: 1, is_for_slots: true }]
}

test "steps fan out from what they all read, and in to what reads them all" {
  steps = [
    step(1, writes: "config"),
    step(5, reads: "config", writes: "a"),
    step(3, reads: "config", writes: "b"),
    step(1, reads: "a b"),
  ]

  expect shape(steps) == "(0 ; (1 | 2) ; 3)"
}

test "a writer waits for all the readers before it" {
  steps = [
    step(1, reads: "x"),
    step(1, reads: "x"),
    step(1, reads: "x", writes: "x"),
    step(1, reads: "x x"),
  ]
  expect shape(steps) == "((0 | 1) ; 2 ; 3)"
}

// Step 2 needs step 0, and step 3 needs both 0 and 1. No blocks can say just that.
fn tangle(seconds: [Int]) -> List<Step> {
  [
    step(seconds[0], writes: "a"),
    step(seconds[1], writes: "b"),
    step(seconds[2], reads: "a"),
    step(seconds[3], reads: "a b"),
  ]
}

test "the estimates decide where a tangle is cut" {
  expect shape(tangle([5, 5, 5, 5])) == "((0 | 1) ; (2 | 3))"
  expect shape(tangle([1, 5, 9, 5])) == "(0 ; ((1 ; 3) | 2))"
  expect shape(tangle([5, 9, 4, 1])) == "(((0 ; 2) | 1) ; 3)"
}

test "a step moves ahead of one that was written before it, if that shortens a tangle" {
  steps = [step(5, writes: "a"), step(5, reads: "a"), step(5, writes: "b"), step(5, reads: "a b")]
  expect shape(steps) == "((0 | 2) ; (1 | 3))"
}

test "a tangle is cut in its written order if that's quicker" {
  steps = [
    step(6, writes: "a"),
    step(7, reads: "a", writes: "b"),
    step(8, writes: "c"),
    step(7, reads: "c"),
    step(3, reads: "b"),
    step(1, reads: "a c"),
  ]

  expect shape(steps) == "(((0 ; 1 ; 4) | (2 ; 3)) ; 5)"
}

test "a tangle is cut in its written order if that's just as quick" {
  steps = [step(5, writes: "a"), step(9, reads: "a"), step(1, writes: "b"), step(1, reads: "a b")]
  expect shape(steps) == "(0 ; (1 | (2 ; 3)))"
}

test "a piece of a tangle is cut where that's free, even if an earlier cut is as quick" {
  steps = [
    step(2, writes: "w"),
    step(0, reads: "w", writes: "x"),
    step(5, reads: "w", writes: "y"),
    step(5, reads: "x y", writes: "a"),
    step(12, writes: "b"),
    step(5, reads: "a"),
    step(5, reads: "a b"),
  ]

  expect shape(steps) == "(((0 ; (1 | 2) ; 3) | 4) ; (5 | 6))"
}

test "a tangle can have estimates of zero, or of thousands of years" {
  expect shape(tangle([0, 0, 0, 0])) == "((0 | 1) ; (2 | 3))"
  ages = 9_000 * 365 * 24 * 3600
  expect shape(tangle([ages, ages, ages, ages])) == "((0 | 1) ; (2 | 3))"
}
