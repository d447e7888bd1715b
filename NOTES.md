# Notes

## Rules that must always hold
1. Two steps that touch the same thing, with at least one writing, keep their written order, however
   wrong the estimates turn out to be.
2. Every step is in the plan exactly once.
3. Nothing crosses a barrier: every step before it has finished when the first one after it starts.
4. The plan is never slower than running the steps one after another.
5. The duration that a plan reports is what its blocks take, if the estimates are right.
6. A plan reports every wait that its nesting forces, and no wait that a dependency or a barrier
   explains.
7. The critical path is what the steps take if each starts as soon as it's ready. So no valid blocks
   are quicker, and the delay is never negative.
8. Outside a tangle, two steps are only ordered if one depends on the other.
9. Planning ends, and only panics if it runs out of stack or memory.
10. A tangle's plan is at least as quick as the best cuts of its steps in written order, and in
    order of the middle of the time in which each could run. If it has up to 1,000 steps, that also
    goes for the orders of earliest finish and of latest start. In each order, steps that tie stay
    as they're written.
11. Breaking a tie never costs any time by the estimates, and never shows in a time that's reported.

## Other rules that a user would notice
- Where ways of cutting a tangle of up to 1,000 steps are equally quick, the plan takes the one that
  would be quickest if every step took a moment longer. No number of moments outweighs a
  microsecond. The three orders by time in rule 10 are also tried with those moments added, so
  estimates that are all zero get the same blocks as any equal estimates above zero.
- A tie that remains goes to the first of these orders: as written; by middle, earliest finish and
  latest start, with the moments added; and by the same three without them. Within an order, it goes
  to a cut that forces no waiting, and then to the earliest cut. A larger tangle gets no moments, so
  all its ties go by this rule.
- Waits aren't minimized. Of two equally quick plans, the one chosen may have more.
- A block has at least two parts, and none of its own kind. So one step's plan is just that step.
  The exception is the plan for no steps, which is an empty `:in_order`.
- The parts of a `:together` aren't always in written order, but the same input gives the same plan.
- A step that reads and writes the same thing counts as writing it.
- Steps' names don't affect the plan, and needn't be different.
- A barrier at either end, or one that's repeated, is accepted and changes nothing.
- `waits` is in written order.
- An input with several faults is refused for the first, taking the steps before the barriers.
- `outline` writes a control character in a name as an escape, so each step stays on one line.
