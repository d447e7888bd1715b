# Notes
README.md defines the words that are used here.

## Rules that must always hold
For every plan, whether its blocks are fresh or kept:

1. The blocks are *valid*: they run every step exactly once, and after all that it depends on,
   however wrong the estimates are. So two steps that touch the same thing, with at least one
   writing, keep their written order, and nothing crosses a barrier.
2. The running steps never hold more slots than the plan's peak, however wrong the estimates are,
   and the peak is never above the limit.
3. The plan is never slower than running the steps one after another.
4. All that a plan reports is true of the blocks that it returns, if the estimates are right. That
   includes its duration, and whether it kept the earlier blocks. It reports every wait that the
   blocks force, and none that a dependency or a barrier explains. A wait is for slots just if, at
   every instant of it, the steps then running leave too few slots free for the step.
5. The critical path is what the steps take if each starts as soon as it's ready. The floor is the
   greater of that and the work divided by the limit, rounded up to a microsecond. So no valid
   blocks within the limit beat the floor, and the delay is never negative.
6. The earlier blocks are kept, whole and unchanged, just if they're valid, have a peak within the
   limit, and by the new estimates take at most 5% longer than the fresh ones, with no rounding.
   Otherwise the plan has the fresh blocks. Earlier blocks never cause or change a refusal.
7. Planning ends, and only panics if it runs out of stack or memory. It never runs out of stack if
   the usual blocks, and any earlier ones, nest no deeper than README.md allows.

For fresh blocks:

8. A stretch that isn't crowded gets its usual blocks, which slots don't affect. Outside a tangle,
   those only order two steps if one depends on the other.
9. A tangle's usual blocks are at least as quick as the best cuts of its steps in written order, and
   in order of the middle of the time in which each could run. If it has up to 1,000 steps, that
   also goes for the orders of earliest finish and of latest start. In each order, steps that tie
   stay as they're written.
10. A crowded stretch is never slower than taking turns. If its steps hold one slot each, it's never
    slower than waves either.
11. Breaking a tie never costs any time by the estimates.
12. Estimates that are all zero get the same blocks as any equal estimates above zero, with or
    without a limit. That also goes for the usual blocks of any one tangle, of any size.

## Other rules that a user would notice
The rules here on ties and on the order of steps and parts are about fresh blocks.

- Where ways of cutting a tangle of up to 1,000 steps are equally quick, the plan takes the one that
  would be quickest if every step took a *moment* longer. No number of moments outweighs a
  microsecond. The three orders by time in rule 9 are also tried with those moments added.
- A tie that remains goes to the first of these orders: as written; by middle, earliest finish and
  latest start, with the moments added; and by the same three without them. Within an order, it goes
  to a cut that forces no waiting, and then to the earliest cut. A larger tangle gets no moments
  unless all its estimates are zero, so otherwise all its ties go by this rule.
- A crowded stretch is planned with the moments and without, and only takes the second plan if it's
  quicker by the estimates. Within each, a tie goes to the blocks that run fewer steps in a row.
- A crowded stretch's unrelated steps may run in any order, and tend to run longest first.
- A higher limit usually gives a quicker plan, but that isn't promised.
- Waits aren't minimized. Of two equally quick plans, the one chosen may have more.
- A fresh block has at least two parts, and none of its own kind. So one step's plan is just that
  step. The exception is the plan for no steps, which is an empty `:in_order`.
- Earlier blocks needn't come from a plan. Ones that were written by hand are judged by rule 6 too,
  and are kept as they are, even if a block has under two parts or one of its own kind.
- The parts of a `:together` aren't always in written order, but the same input gives the same plan.
- A step that reads and writes the same thing counts as writing it.
- Steps' names don't affect the plan, and needn't be different.
- A barrier at either end, or one that's repeated, is accepted and changes nothing.
- An input with several faults is refused for the first, taking the estimates, then the barriers,
  then the limit, and then the steps' slots. A step whose slots are both out of range and above the
  limit is refused as out of range.
- A step holds its slots from its start until just before its finish. So one with an estimate of
  zero counts toward the peak, but never makes another's wait one for slots.
- `outline` writes a control character in a name as an escape, so each step stays on one line.
