# Notes

## Open questions
The spec is silent on these, so each is left as it was built.

1. **Is a better plan worth twice the planning time?** A tangle is searched in two orders, and its
   plan can take twice as long as the best blocks. Also searching it by earliest finish and by
   latest start never makes a plan slower. In a trial, that cut the misses among 40,000 small random
   inputs from 99 to 7, and mended the first three cases in README.md. But it doubles the searching,
   gained only 0.1% on inputs of 100 steps, and left the worst case as it was. Six steps could still
   get 400 s for 302 s.
2. **How large an input has to work?** None is refused. But a tangle of a few thousand steps can
   take a minute to plan, and a nest some thousands deep overflows a small stack. A large tangle
   could get a quicker and rougher cut instead, or `plan` could fail beyond a limit that the caller
   sets. Any depth could be planned without recursion, though a runner would have to cope too.
3. **Should a tie go to the plan that overlaps more?** Ties go to the earliest cut, so if the
   estimates are all zero, a tangle runs almost in sequence. Breaking ties as if every step took a
   moment longer would overlap it, but would change some of today's plans.
4. **Are things ever paths?** They're compared by exact spelling, so a step that writes `out` may
   overlap one that reads `out/a.txt` or `./out`. The alternative is to tidy paths and have a folder
   conflict with all that's in it, which would be wrong for names that aren't paths.

## Rules that must always hold
1. Two steps that touch the same thing, with at least one writing, keep their written order, however
   wrong the estimates turn out to be.
2. Every step is in the plan exactly once.
3. Nothing crosses a barrier: every step before it has finished when the first one after it starts.
4. The plan is never slower than running the steps one after another.
5. The duration that a plan reports is what its blocks take, if the estimates are right.
6. A plan reports every wait that its nesting forces, and no wait that a dependency or a barrier
   explains.
7. The critical path is what the steps take if each starts as soon as it's ready. So no valid blocks
   are quicker, and the delay is never negative.
8. Outside a tangle, two steps are only ordered if one depends on the other.
9. Planning ends, and only panics if it runs out of stack or memory.

## Other rules that a user would notice
- Only the finish time is minimized. Of two equally quick plans, the one chosen may have more waits.
  A tie goes to the written order, then to a cut that forces no waiting, and then to the earliest.
- A block has at least two parts, and none of its own kind. So one step's plan is just that step.
  The exception is the plan for no steps, which is an empty `:in_order`.
- The parts of a `:together` aren't always in written order, but the same input gives the same plan.
- A step that reads and writes the same thing counts as writing it.
- Steps' names don't affect the plan, and needn't be different.
- A barrier at either end, or one that's repeated, is accepted and changes nothing.
- `waits` is in written order.
- An input with several faults is refused for the first, taking the steps before the barriers.
- `outline` writes a control character in a name as an escape, so each step stays on one line.
