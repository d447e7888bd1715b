# regroup
People write fetches and build steps one after another, even when many could overlap. This package
takes those steps, with what each reads and writes and how long it should take, and regroups them
into nested *in order* and *together* blocks. It also says how long the plan takes, and what waiting
the nesting forces beyond the real dependencies.

Add it to a project with `stet add PATH/TO/regroup tools/regroup`.

```stet
import tools/regroup { Step }

fn main() {
  steps = [
    Step { name: "fetch code", duration: 5s, writes: ["code"] },
    Step { name: "compile", duration: 6s, reads: ["code"] },
    Step { name: "fetch pictures", duration: 7s, writes: ["pictures"] },
    Step { name: "build manual", duration: 4s, reads: ["code", "pictures"] },
    Step { name: "announce", duration: 1s },
  ]

  plan = regroup.plan(steps, barriers: [4])  // Everything else finishes before steps[4] starts.
  Console.print(regroup.outline(plan.root, steps))
  Console.print("takes {plan.duration}, of which the nesting adds {plan.delay()}")
  for wait in plan.waits {
    held_for = wait.start - wait.ready
    Console.print("{steps[wait.step].name} waits {held_for} for {steps[wait.behind].name}")
  }
}
```
```text
in order
  together
    fetch code (5s)
    fetch pictures (7s)
  together
    compile (6s)
    build manual (4s)
  announce (1s)

takes 14s, of which the nesting adds 2s
compile waits 2s for fetch pictures
```
[demo/main.stet](demo/main.stet) also runs its plan, with a runner of seven lines. Build it with
`stet build demo/main.stet -o tmp/demo`.

## Using it
`plan(steps, barriers)` returns a `Plan`:

| | |
|-|-|
| `root` | A `Block`, which is `:step(index)`, `:in_order(parts)` or `:together(parts)`. The index is into your list. |
| `duration` | How long the blocks take, if the estimates are right and any number of steps can run at once. |
| `critical_path` | How long the steps would take if they only waited for dependencies and barriers. |
| `delay()` | The difference between those two. |
| `waits` | Each step that the nesting holds up: when it's `ready` in this plan, when it gets to `start`, and an unrelated step that it's stuck `behind`. A wait doesn't always delay the end. |

- **List everything that a step touches.** Things are compared by their exact spelling, so `out`,
  `./out` and `out/a.txt` are three unrelated things.
- **Estimates may be zero.** A tangle (see below) of up to 1,000 steps then overlaps as much as it
  would with any equal estimates. A larger one hardly overlaps, so give its steps estimates above
  zero, even if they're all the same.
- **A barrier is an index** from 0 to `steps.size`. All the steps before that index finish before
  any of the rest start. Barriers are optional, and may come in any order.
- **It fails with a `PlanError`** for a negative estimate, a barrier outside the steps, or estimates
  that add up to more than a `Duration` holds (about 36,000 years).

## How it plans
Between barriers, it splits off groups that don't depend on each other, and cuts wherever all the
later steps depend on all the earlier ones anyway. If blocks can express the dependencies exactly,
that's all it takes, and nothing waits needlessly.

What's left is a *tangle*, where every cut orders some steps that needn't be. Dynamic programming
finds the quickest cuts for each of four orders, and the best result is kept. The orders are as
written, by earliest finish, by latest start, and by the middle of the time in which each step could
run.

Where cuts are equally quick, it takes those that would be quickest if every step took a moment
longer. No number of moments outweighs a microsecond, and they never show in a time that's reported.
NOTES.md gives the rule for the ties that remain.

**A tangle of more than 1,000 steps gets less:** it's only searched as written and by the middle,
and without the moments.

### How far off a plan can be
Other orders aren't tried, so **a tangle's plan can take more than twice as long as the best
blocks.** These are the misses that the tests record. Worse ones may exist, since no limit on the
ratio is proved.

| Steps | The plan | Better blocks |
|-|-|-|
| 6: two chains that need one short step, and are needed by another | 400 s | 302 s |
| 904, built to mislead it | 34 s | 17 s |
| 1,863, built the same way | 50 s | 24 s |
| 1,001: jobs that share small headers, just too many for all four orders | 666 s | 334 s |

Random inputs are kinder: of one draw of 300 with nine steps each, none missed.

To judge your own plan, look at `delay()`. No blocks can beat the plan by more than that, so if it's
zero, the plan is the best. If it's large, try writing first the short steps that several chains
need, and last the short steps that need several chains. That mends the first case.

The moments only count along the slowest path, so steps with estimates of zero can still be left in
sequence beside a long one. Sixty steps, of which only the third had an estimate, got blocks that
run 21 in a row where 2 would do.

### Size
| Steps | Planning took |
|-|-|
| 1,000,000 that are independent, or in one chain | 0.3 s |
| 8,000 or 70,000 that nest as deep as they are many (quadratic) | 0.5 s or 45 s |
| 500 or 1,000 in one tangle (cubic) | 0.2 s or 1 s |
| 2,000 or 4,000 in one tangle, which gets fewer orders | 2.5 s or 30 s |

No size is refused, but running out of memory or stack is a panic.
- **A tangle's memory grows with the square of its size,** and one step can make a whole build a
  tangle. 12,000 steps that all read two fetches, but for one that only read the first, took 60 s
  and 1.2 GB to plan.
- **Each level of nesting uses some stack.** 300,000 levels did fit on a Stet program's stack, and
  took about 20 minutes. In a JavaScript build, or on a host's thread with 1 MiB of stack, 4,000
  fit and 6,000 didn't.

A barrier in the middle of a huge tangle or nest makes it much cheaper to plan. If other people
write the steps, call `plan` inside `tasks.isolated`, with limits on its time and memory.

## What's proved
A step *depends on* an earlier one if they touch the same thing and at least one writes it, if
there's a barrier between them, or if a chain of such pairs leads from one to the other.

For every input:
- **`plan` ends, and doesn't panic** unless it runs out of stack or memory. It fails only for the
  three reasons above, and never accepts such input. The step or barrier that an error names really
  is at fault.
- **Nothing starts too soon.** Two steps that touch the same thing, with at least one writing, keep
  their written order, and nothing crosses a barrier. The earlier step finishes before the later one
  starts, however wrong the estimates are.
- **Every step is in the plan exactly once.**
- **Steps overlap.** The plan only orders two steps if one depends on the other, or if both are in a
  tangle. That's a set of steps that can't be divided in two, so that the parts are unrelated or all
  of one depends on all of the other. It follows that:
  - If some steps have no conflict with the rest, only a barrier makes one side wait for the other.
  - If any blocks can express the dependencies exactly, the plan's do. It then has no waits and no
    delay.
- **`duration` is what the blocks take,** and is never more than the steps take in sequence.
- **`critical_path` is exact.** `delay()` is never negative, and no valid blocks beat the plan by
  more than that.
- **`waits` is exact.** It lists, in written order, just the steps that start later than they're
  ready, with both times. The step that one is `behind` runs before it, finishes just as it starts,
  and isn't one that it depends on.
- **No number of moments outweighs a microsecond.** Of two chains of up to 1,000 steps, the one
  that's quicker by the estimates is still quicker with the moments added. That the search then
  finds the quickest cuts is only tested.

The claims are on `plan` in regroup.stet, in proved.stet, and in planner/weights.stet. Their terms
are defined in planner/, in step.stet, block.stet, timing.stet, overlap.stet and waiting.stet.

The proofs stop here:
- **Within a tangle, nothing is proved to overlap.** Running its steps one after another would meet
  every claim.
- They don't say how long planning takes, or how much stack or memory it uses.
- The times are those of a runner that has no overhead, and can run any number of steps at once.
- They take it that std and `graph` work as they say.

## What's only tested
- **How well a tangle is cut.** No way of cutting any of the four orders gives a quicker plan.
  That's compared with a slow, plain model, on every way that five steps can depend on each other
  and on random inputs. Tangles of 1,000 steps and more are only tested on fixed inputs.
- **Which of two equally quick plans is chosen.** That's compared with the same model on random
  inputs, where estimates of zero also have to get the same blocks as any equal ones.
- That a block has at least two parts and none of its own kind, and that names and idle barriers
  don't change a plan.
- Which `PlanError` an input with several faults gets, and each error's message.
- That repeating a read, a write or a barrier doesn't change a plan, and only takes memory in
  proportion to the repeats.
- `outline`. Its indexes are checked at run time, so it panics if a block names a step that isn't in
  the list.

The tests also check the order, the times and the waits against their own models, in case a claim's
terms are wrong.
