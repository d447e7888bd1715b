# regroup
People write fetches and build steps one after another, even when many could overlap. This Stet
package takes those steps, with what each reads and writes and how long it should take, and regroups
them into nested *in order* and *together* blocks that finish sooner. Your runner only has to
understand those two kinds of block.

## Planning some steps
Add the package to a project with `stet add PATH/TO/regroup tools/regroup`. Each example here is a
whole program, and is followed by what it prints.

```stet
import tools/regroup { Step }

fn main() {
  steps = [
    Step { name: "fetch code", duration: 5s, writes: ["code"] },
    Step { name: "compile", duration: 6s, reads: ["code"] },
    Step { name: "fetch pictures", duration: 7s, writes: ["pictures"] },
    Step { name: "build manual", duration: 4s, reads: ["code", "pictures"] },
    Step { name: "announce", duration: 1s },
  ]

  plan = regroup.plan(steps, barriers: [4])  // Everything else finishes before steps[4] starts.
  Console.print(regroup.outline(plan.root, steps))
  Console.print("takes {plan.duration}, of which the nesting adds {plan.delay()}")
  for wait in plan.waits {
    held_for = wait.start - wait.ready
    Console.print("{steps[wait.step].name} waits {held_for} for {steps[wait.behind].name}")
  }
}
```
```text
in order
  together
    fetch code (5s)
    fetch pictures (7s)
  together
    compile (6s)
    build manual (4s)
  announce (1s)

takes 14s, of which the nesting adds 2s
compile waits 2s for fetch pictures
```
[demo/main.stet](demo/main.stet) also runs its plan, with a runner of seven lines.

A step *depends on* an earlier one if they touch the same thing and at least one writes it, if
there's a barrier between them, or if a chain of such pairs joins them.
- **List everything that a step touches.** Things are compared by their exact spelling, so `out`,
  `./out` and `out/a.txt` are unrelated.
- **A barrier is an index** from 0 to `steps.size`. All the steps before it finish before any of the
  rest start. Barriers are optional, and may come in any order.
- **A duration is an estimate,** and may be zero. A wrong one can cost time, but never lets a step
  start too soon.

`plan(steps, barriers, limit, earlier)` returns a `Plan`, whose times all go by the estimates.

| Name | Meaning |
|-|-|
| `root` | The `Block` to run, which is `:step(index)`, `:in_order(parts)` or `:together(parts)`. An index is into your list. |
| `duration` | How long the blocks take. |
| `critical_path` | How long the steps would take if each only waited for those that it depends on. |
| `floor` | The critical path, or the work divided by the limit and rounded up to a microsecond, if that's greater. The work is the sum of each estimate times its slots. |
| `delay()` | The duration less the floor. If it's zero, the plan is the best, but the floor can't always be reached. |
| `peak` | The most slots that the blocks could hold at once. It's the sum of the parts' peaks for a together block, and the highest of them for an in-order one. |
| `waits` | Each step that the blocks hold up, in written order: when it's `ready`, when it gets to `start`, and the step that it's stuck `behind`. A wait doesn't always delay the end. |
| `is_kept` | Whether `root` is the earlier blocks. |

It fails with a `PlanError` for a negative estimate, estimates that add up to more than a `Duration`
holds (about 36,000 years), a barrier outside the steps, a limit below 1, a step whose slots aren't
from 1 to 1,000,000, or a step that needs more slots than the limit. `outline` panics if a block
names a step that isn't in the list.

### With a limit
If your runner has only so many *slots*, pass that number as the `limit`. The blocks then keep it by
themselves, so the runner needn't count anything. A step holds one slot unless it says otherwise.

```stet
import tools/regroup { Step }

fn main() {
  steps = [
    Step { name: "compile", duration: 6s, slots: 2 },
    Step { name: "lint", duration: 4s },
    Step { name: "spell", duration: 3s },
  ]

  plan = regroup.plan(steps, limit: 2)
  Console.print("takes {plan.duration} in {plan.peak} slots, and the floor is {plan.floor}")
  for wait in plan.waits {
    detail = if wait.is_for_slots {
      "because of slots"
    } else {
      "with room for it during at least part of that"
    }

    Console.print("{steps[wait.step].name} waits {wait.start - wait.ready} {detail}")
  }
}
```
```text
takes 10s in 2 slots, and the floor is 9.5s
lint waits 6s because of slots
spell waits 6s because of slots
```
A wait `is_for_slots` if the running steps leave too few slots free for its step all that time.

### With last time's blocks
Estimates that move a little can give quite different blocks, for no real gain. To keep the runner's
script still, pass last time's `root` as the `earlier` blocks.

```stet
import tools/regroup { Step }

fn main() {
  var steps = [
    Step { name: "compile", duration: 5s },
    Step { name: "lint", duration: 4s },
    Step { name: "spell", duration: 3s },
  ]

  last_time = regroup.plan(steps, limit: 2).root
  for estimate in [5.2s, 6s] {
    steps[1].duration = estimate
    plan = regroup.plan(steps, limit: 2, earlier: last_time)
    blocks = if plan.is_kept { "earlier" } else { "fresh" }
    Console.print("with a lint of {estimate}, the {blocks} blocks take {plan.duration}")
  }
}
```
```text
with a lint of 5.2s, the earlier blocks take 8.2s
with a lint of 6s, the fresh blocks take 8s
```
The *fresh* blocks are those that the call would get without earlier ones, and here they take 8 s
both times. The earlier blocks are kept, whole and unchanged, just if all of these hold:
- They run each step of today's list once, and after all that it depends on.
- Their peak is within today's limit.
- By today's estimates, they take at most 5% longer than the fresh ones.

Otherwise you get the fresh blocks, and no error. Kept blocks may overlap less than fresh ones, so
if the estimates are wrong, they can really be far slower.

## How fresh blocks are chosen
A *stretch* is the steps between two barriers, or all of them if there are none. Each stretch is
planned by itself, and its *usual blocks* are those that it gets with no limit.

The planner splits a stretch in two wherever the parts are unrelated, or every step of one depends
on every step of the other, and then splits the parts. Steps that have no such split are a *tangle*,
and one step can make a whole build a tangle. Any cut in a tangle orders some steps that needn't be,
so dynamic programming finds the quickest cuts in each of four orders. Those are as written, by the
middle of the time in which each step could run, by earliest finish and by latest start. A tangle of
more than 1,000 steps only gets the first two.

A stretch is *crowded* if its usual blocks have a peak above the limit. It then gets the quickest
blocks of these four ways:
- **Narrowing.** In the usual blocks, parts that run together each give up the same share of their
  slots, and are then packed side by side.
- **Rounds of lanes.** Rounds run in order, a round's lanes run together, and a lane's steps run in
  order. Each step goes where it adds the least time, or starts a new round.
- **Waves.** The first wave has the steps that depend on none in the stretch, the second has those
  that depend only on the first, and so on. Each is dealt out to the slots longest first.
- **Taking turns.** Each together block of the usual blocks is treated like this, innermost first.
  Its parts stay whole, and are sorted by the longest duration, and then by the highest peak. Each
  part joins the latest *turn* if their peaks add up to no more than the limit, and otherwise starts
  a new one. A turn's parts run together, and the turns run in order.

[NOTES.md](NOTES.md) has the rules for ties and other details.

## Limits to know
### A plan can be far from the best
These are the worst known misses. Worse ones may exist.

| Steps | Limit | The plan | Better blocks |
|-|-|-|-|
| 6: two chains that need one short step, and are needed by another | none | 400 s | 302 s |
| 904, built to mislead the planner | none | 34 s | 17 s |
| 1,863, built the same way | none | 50 s | 24 s |
| 1,001: jobs that share small headers, just too many for all four orders | none | 666 s | 334 s |
| 6 of one slot each | 3 | 25 s | 16 s |
| 7 of up to eight slots each | 8 | 25 s | 14 s |
| 34: four services of an hour, each ending with a 1 s step that holds every slot | 8 | 9,004 s | 3,604 s |
| 4,105: eleven such services | 22 | 21,611 s | 3,611 s |

If your plan's `delay()` is large, try writing first the short steps that several chains need, and
last those that need several chains. That mends the first miss. The services' miss grows by half an
hour with each service, since their last steps keep any two from sharing a turn. Writing those steps
last, after a barrier, mends it.

### Estimates of zero
- If all the estimates are zero, as on a first run, you get the blocks that equal estimates would
  give. But any earlier blocks are then quick enough to keep, even a plain sequence.
- If only some are zero, those steps can be left in sequence beside a long one. Sixty steps with one
  estimate among them ran 21 in a row, where 2 would do.
- **In a tangle of over 1,000 steps, give estimates to all the steps or to none.** Otherwise they
  may hardly overlap, and may nest too deep for a small stack. One such build runs 12 steps in a row
  with no estimates, and 751 if only its first step has one.

### Size
No size is refused, but running out of memory or stack is a panic. If other people write the steps,
call `plan` inside `tasks.isolated`, with limits on its time and memory.

| Steps | Planning took |
|-|-|
| 1,000,000 that are unrelated, or in one chain | 0.3 s |
| 100,000 or 1,000,000 that are unrelated, with a limit | 1 s or 11 s |
| 100,000 in short chains that hold up to eight slots, with a limit | 5 s |
| 8,000 or 70,000 that nest as deep as they are many (quadratic) | 0.5 s or 45 s |
| 4,000 in a running report, where each day's report reads all the days so far | 0.4 s |
| 500 or 1,000 in one tangle (cubic) | 0.2 s or 1 s |
| 2,000 or 4,000 in one tangle | 2.5 s or 30 s |

A limit adds up to 1.5 s for 4,000 steps, and earlier blocks add about 0.1 s for 100,000. A deep
nest is slower if many of its steps each directly need many others. A tangle's memory grows with the
square of its size, and one of 12,000 steps took 1.2 GB. A barrier in the middle of a huge tangle or
nest makes it much cheaper to plan.

Each level of nesting takes stack, and more steps alone don't. The levels that count are those of
the usual blocks and of any earlier ones, kept or not. A caller's own stack counts too.

| Build | Levels that fit | Overflows at about |
|-|-|-|
| A native Stet program | 300,000, in about 20 minutes | not measured |
| Native, on a host's thread with 1 MiB of stack | 4,000 | 5,300, or 4,200 if the nest is over the limit |
| JavaScript | 2,000 | 3,500 to 4,000 |
| Wasm | 1,000 | 2,000 to 2,500 |

## What's proved
These hold for every input, with any limit and any earlier blocks:
- **`plan` ends, and doesn't panic** unless it runs out of stack or memory. It fails just for the
  reasons above, and the step, barrier or limit that an error names really is at fault.
- **Every step is in the plan exactly once.**
- **Nothing starts too soon.** A step starts after all that it depends on have finished, however
  wrong the estimates are.
- **The running steps never hold more slots than `peak`,** however wrong the estimates are, and
  `peak` is within the limit.
- **`duration` is what the blocks take,** and is never more than the steps take in sequence.
- **`critical_path` and `floor` are exact.** `delay()` is never negative, and no blocks that run
  each step once, and keep the dependencies and the limit, beat the plan by more than that.
- **`waits` is exact,** and so is `is_for_slots`. A waiting step doesn't depend on the one that it's
  `behind`, which runs before it and finishes just as the wait ends.
- **Earlier blocks are kept just by the rule above.** So they cost at most 5% by the estimates, and
  a plan's own blocks are kept if nothing has changed.
- **Fresh blocks only order two steps if one depends on the other,** or if both are in one tangle or
  crowded stretch. So if no stretch is crowded, and any blocks can express the dependencies exactly,
  the fresh ones do. They then have no waits, and take just the critical path.
- **In fresh blocks, a limit only reorders steps within a crowded stretch.** If no stretch is
  crowded, the blocks are the same as with no limit.

The claims are on `plan` in [regroup.stet](regroup.stet), and in [proved.stet](proved.stet). They
take it that Stet's libraries work as they say, and that the runner has no overhead.

## What's only tested
**Within a tangle or a crowded stretch, nothing is proved to overlap,** and that's often the whole
build. Running those steps one after another would meet every claim. Tests compare these with slow,
plain models, on small and random inputs:
- No way of cutting a tangle in any of its orders is quicker than its usual blocks. Tangles of 1,000
  steps and more are only tried on a few inputs.
- A crowded stretch's fresh blocks are never slower than taking turns. If its steps hold one slot
  each, they're never slower than waves either.
- A tangle's ties go as NOTES.md says, and cost no time. It's proved in planner/weights.stet that
  the *moments* which break them can't outweigh a microsecond in a chain of up to 1,000 steps, but
  not that `plan` uses them that way.

Other tests cover estimates of zero, the shape of blocks, the errors' order and messages, and
`outline`. They check that repeats and reads that add no dependency don't change a plan, and that
slots don't change the blocks if there's no limit. Planning time, memory and stack are only tried on
sample inputs, and the largest figures above were measured by hand.
[tests/README.md](tests/README.md) says where the tests are.
