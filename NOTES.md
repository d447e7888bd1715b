# Notes

## Open questions
None.

## Rules that must always hold
1. Two steps that touch the same thing, with at least one writing, keep their written order, however
   wrong the estimates turn out to be.
2. Every step is in the plan exactly once.
3. Nothing crosses a barrier: every step before it has finished when the first one after it starts.
4. The plan is never slower than running the steps one after another.
5. The duration that a plan reports is what its blocks take, if the estimates are right.
6. A plan reports every wait that its nesting forces, and no wait that a dependency or a barrier
   explains.
