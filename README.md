# regroup
People write fetches and build steps one after another, even when many could overlap. This package
takes those steps, with what each reads and writes and how long it should take, and regroups them
into nested *in order* and *together* blocks. It also says how long the plan takes, and what waiting
the nesting forces beyond the real dependencies.

Add it to a project with `stet add PATH/TO/regroup tools/regroup`.

```stet
import tools/regroup { Step }

fn main() {
  steps = [
    Step { name: "fetch code", duration: 5s, writes: ["code"] },
    Step { name: "compile", duration: 6s, reads: ["code"] },
    Step { name: "fetch pictures", duration: 7s, writes: ["pictures"] },
    Step { name: "build manual", duration: 4s, reads: ["code", "pictures"] },
    Step { name: "announce", duration: 1s },
  ]

  plan = regroup.plan(steps, barriers: [4])  // Everything else finishes before steps[4] starts.
  Console.print(regroup.outline(plan.root, steps))
  Console.print("takes {plan.duration}, of which the nesting adds {plan.delay()}")
  for wait in plan.waits {
    held_for = wait.start - wait.ready
    Console.print("{steps[wait.step].name} waits {held_for} for {steps[wait.behind].name}")
  }
}
```
```text
in order
  together
    fetch code (5s)
    fetch pictures (7s)
  together
    compile (6s)
    build manual (4s)
  announce (1s)

takes 14s, of which the nesting adds 2s
compile waits 2s for fetch pictures
```
[demo/main.stet](demo/main.stet) also runs its plan, with a runner of seven lines. Build it with
`stet build demo/main.stet -o tmp/demo`.

## Using it
`plan(steps, barriers)` returns a `Plan`:

| | |
|-|-|
| `root` | A `Block`, which is `:step(index)`, `:in_order(parts)` or `:together(parts)`. The index is into your list. |
| `duration` | How long the blocks take, if the estimates are right and any number of steps can run at once. |
| `critical_path` | How long the steps would take if they only waited for dependencies and barriers. |
| `delay()` | The difference between those two. |
| `waits` | Each step that the nesting holds up: when it's `ready` in this plan, when it gets to `start`, and an unrelated step that it's stuck `behind`. A wait doesn't always delay the end. |

- **List everything that a step touches.** Things are compared by their exact spelling, so `out`,
  `./out` and `out/a.txt` are three unrelated things.
- **A barrier is an index** from 0 to `steps.size`. All the steps before that index finish before
  any of the rest start. Barriers are optional, and may come in any order.
- **It fails with a `PlanError`** for a negative estimate, a barrier outside the steps, or estimates
  that add up to more than a `Duration` holds (about 36,000 years).

## How it plans
Between barriers, it splits off groups that don't depend on each other, and cuts wherever all the
later steps depend on all the earlier ones anyway. If blocks can express the dependencies exactly,
that's all it takes, and nothing waits needlessly.

What's left is a *tangle*, where every cut orders some steps that needn't be. Dynamic programming
finds the quickest cuts, both for the written order and for the order in which the steps would
ideally happen, and the better result is kept.

### How far off a plan can be
Other orders aren't tried, so **a tangle's plan can take more than twice as long as the best
blocks.** These are the misses that the tests record. Worse ones may exist, since no limit on the
ratio is proved.

| Steps | The plan | Better blocks |
|-|-|-|
| 5: two chains whose second steps both need one short step | 400 s | 301 s |
| 6: much the same | 50 s | 42 s |
| 60: twenty jobs that share small headers | 40 s | 21 s |
| 1,863, built to mislead it | 50 s | 24 s |

Random inputs are kinder: of one draw of 300 with nine steps each, two missed, by under 3%.

To judge your own plan, look at `delay()`. No blocks can beat the plan by more than that, so if it's
zero, the plan is the best. If it's large, write the short steps that several chains need first. That
mends each of the first three cases.

### Size
| Steps | Planning took |
|-|-|
| 1,000,000 that are independent, or in one chain | 0.3 s |
| 8,000 or 70,000 that nest as deep as they are many (quadratic) | 0.5 s or 45 s |
| 500, 2,000 or 4,000 in one tangle (cubic) | 0.1 s, 5 s or 60 s |

There's no limit on size. A barrier in the middle of a huge tangle makes it much quicker to plan.

## What's proved
For every input, if `plan` returns a plan:
- Two steps that touch the same thing, with at least one writing, keep their written order, and
  nothing crosses a barrier. The earlier step finishes before the later one starts, however wrong
  the estimates are.
- Every step is in the plan exactly once.
- `duration` is what the blocks take, and is never more than the steps take in sequence.

It's also proved that `plan` fails only for the three reasons above, and never accepts such input.
The claims are on `plan` in regroup.stet, and in proved.stet.

## What's only tested
These are compared with slow, plain models, on every way that five steps can depend on each other
and on random inputs:
- Steps are ordered no more than they have to be, whenever blocks can express that.
- No way of cutting the written order gives a quicker plan.
- `critical_path` and `waits` are exact.

That `plan` ends without a panic is only tested too, as is `outline`. Indexes and sums that aren't
proved safe are checked at run time.
