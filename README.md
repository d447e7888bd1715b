# regroup
People write fetches and build steps one after another, even when many could overlap. This package
takes those steps, with what each reads and writes and how long it should take, and regroups them
into nested *in order* and *together* blocks. It also says how long the plan takes, and what waiting
the blocks force beyond the real dependencies. If your runner has only so many slots, the blocks
can keep that limit by themselves.

Add it to a project with `stet add PATH/TO/regroup tools/regroup`.

```stet
import tools/regroup { Step }

fn main() {
  steps = [
    Step { name: "fetch code", duration: 5s, writes: ["code"] },
    Step { name: "compile", duration: 6s, reads: ["code"] },
    Step { name: "fetch pictures", duration: 7s, writes: ["pictures"] },
    Step { name: "build manual", duration: 4s, reads: ["code", "pictures"] },
    Step { name: "announce", duration: 1s },
  ]

  plan = regroup.plan(steps, barriers: [4])  // Everything else finishes before steps[4] starts.
  Console.print(regroup.outline(plan.root, steps))
  Console.print("takes {plan.duration}, of which the nesting adds {plan.delay()}")
  for wait in plan.waits {
    held_for = wait.start - wait.ready
    Console.print("{steps[wait.step].name} waits {held_for} for {steps[wait.behind].name}")
  }
}
```
```text
in order
  together
    fetch code (5s)
    fetch pictures (7s)
  together
    compile (6s)
    build manual (4s)
  announce (1s)

takes 14s, of which the nesting adds 2s
compile waits 2s for fetch pictures
```
[demo/main.stet](demo/main.stet) also runs its plan, with a runner of seven lines. Build it with
`stet build demo/main.stet -o tmp/demo`.

### With a limit
Say that the runner has two slots, and that compiling holds both. The runner needn't count anything.

```stet
steps[1].slots = 2  // This needs `var steps`. A step holds one slot unless it says otherwise.
plan = regroup.plan(steps, barriers: [4], limit: 2)
Console.print(regroup.outline(plan.root, steps))
Console.print("takes {plan.duration} in {plan.peak} slots, and the floor is {plan.floor}")
for wait in plan.waits {
  detail = if wait.is_for_slots {
    "because of slots"
  } else {
    "with room for it during at least part of that"
  }

  Console.print("{steps[wait.step].name} waits {wait.start - wait.ready} {detail}")
}
```
```text
in order
  together
    fetch code (5s)
    fetch pictures (7s)
  compile (6s)
  build manual (4s)
  announce (1s)

takes 18s in 2 slots, and the floor is 14.5s
compile waits 2s because of slots
build manual waits 6s because of slots
```

### With last time's blocks
Estimates that move a little can give quite different blocks, for no real gain. To keep the runner's
script still, pass the earlier blocks. This starts from the first example's steps.

```stet
last_time = regroup.plan(steps, barriers: [4]).root
for estimate in [1.5s, 1s] {
  steps[3].duration = estimate  // The manual used to take 4s.
  plan = regroup.plan(steps, barriers: [4], earlier: last_time)
  blocks = if plan.is_kept { "earlier" } else { "fresh" }
  Console.print("with a manual of {estimate}, the {blocks} blocks take {plan.duration}")
}
```
```text
with a manual of 1.5s, the earlier blocks take 14s
with a manual of 1s, the fresh blocks take 13s
```
The first time, fresh blocks would take 13.5 s, so the earlier ones are within 5%.

## Using it
`plan(steps, barriers, limit, earlier)` returns a `Plan`:

| | |
|-|-|
| `root` | A `Block`, which is `:step(index)`, `:in_order(parts)` or `:together(parts)`. The index is into your list. |
| `duration` | How long the blocks take, if the estimates are right. |
| `critical_path` | How long the steps would take if they only waited for dependencies and barriers. |
| `floor` | A time that no valid blocks within the limit can beat. It's the critical path, or the work divided by the limit and rounded up to a microsecond, if that's greater. The work is the sum of each estimate times its slots. |
| `delay()` | The duration less the floor. |
| `peak` | The most slots that the blocks could hold at once, however long each step really takes. |
| `waits` | Each step that the blocks hold up: when it's `ready` in this plan, when it gets to `start`, and an unrelated step that it's stuck `behind`. It `is_for_slots` if the running steps leave too few slots free for it all that time. Otherwise all that's known is that there was room for it during at least part of the wait. A wait doesn't always delay the end. |
| `is_kept` | Whether `root` is the earlier blocks. Either way, the rest of the plan describes `root`, by the new estimates. |

- **List everything that a step touches.** Things are compared by their exact spelling, so `out`,
  `./out` and `out/a.txt` are three unrelated things.
- **Estimates may be zero.** If they all are, as on a first run, a tangle (see below) of any size
  gets the blocks that equal estimates would give it.
- **In a tangle of over 1,000 steps, give estimates to all the steps or to none.** If only some are
  zero, those steps may hardly overlap, and their blocks may nest too deep for a small stack.
- **A barrier is an index** from 0 to `steps.size`. All the steps before that index finish before
  any of the rest start. Barriers are optional, and may come in any order.
- **The limit is optional.** Without one, slots only affect the peak.
- **Earlier blocks are optional.** The *fresh blocks* are those that the call would get without
  them. The earlier ones are kept, whole and unchanged, if by the new estimates they take at most 5%
  longer than the fresh ones. They may then overlap less.
- **Earlier blocks that no longer suit the steps aren't kept,** however quick they are. They have to
  run each of today's steps once, keep its dependencies and barriers, and have a peak within today's
  limit. If they don't, you get the fresh blocks, and no error. Their indexes are into today's list.
- **It fails with a `PlanError`** for a negative estimate, estimates that add up to more than a
  `Duration` holds (about 36,000 years), a barrier outside the steps, a limit below 1, a step whose
  slots aren't from 1 to 1,000,000, or a step that needs more slots than the limit.

## How it plans
This section is about fresh blocks, which are worked out even if earlier ones are then kept.

Between barriers, it splits off groups that don't depend on each other, and cuts wherever all the
later steps depend on all the earlier ones anyway. If blocks can express the dependencies exactly,
that's all it takes, and nothing waits needlessly.

What's left is a *tangle*, where every cut orders some steps that needn't be. Dynamic programming
finds the quickest cuts for each of four orders, and the best result is kept. The orders are as
written, by earliest finish, by latest start, and by the middle of the time in which each step could
run.

Where cuts are equally quick, it takes those that would be quickest if every step took a moment
longer. No number of moments outweighs a microsecond, and they never show in a time that's reported.
NOTES.md gives the rule for the ties that remain.

**A tangle of more than 1,000 steps gets less:** it's only searched as written and by the middle,
and without the moments unless all its estimates are zero.

### A crowded stretch
Those are a stretch's *usual* blocks, and it keeps them if their peak is within the limit. Otherwise
the stretch is *crowded*, and gets the quickest of these:
- **The usual blocks, narrowed.** Parts that run together each give up the same share of their
  slots, and are then packed into lanes.
- **Rounds of lanes.** Rounds run in order, a round's lanes run together, and a lane's steps run in
  order. Each step goes where it adds the least time, or starts a new round. That's tried in each of
  the three orders by time.
- **Waves.** The first has the steps that depend on none in the stretch, the second those that
  depend only on the first, and so on. So steps of one slot each are never slower than waves that
  are dealt out longest first.
- **Taking turns.** This starts from the usual blocks, and treats each together block, innermost
  first, like this:
  - Its parts stay whole, and are sorted by the longest duration, and then by the highest peak.
  - Each part joins the latest turn if their peaks add up to no more than the limit. Otherwise it
    starts a new turn.
  - A turn's parts run together, and the turns run in order.

So **a crowded stretch is never slower than taking turns,** however many slots its steps hold.

### How far off a plan can be
Other orders aren't tried, so **a tangle's plan can take more than twice as long as the best
blocks.** These are the misses that the tests record. Worse ones may exist, since no limit on the
ratio is proved.

| Steps | The plan | Better blocks |
|-|-|-|
| 6: two chains that need one short step, and are needed by another | 400 s | 302 s |
| 904, built to mislead it | 34 s | 17 s |
| 1,863, built the same way | 50 s | 24 s |
| 1,001: jobs that share small headers, just too many for all four orders | 666 s | 334 s |

Random inputs are kinder: of one draw of 300 with nine steps each, none missed.

To judge your own plan, look at `delay()`. No blocks can beat the plan by more than that, so if it's
zero, the plan is the best. If it's large, try writing first the short steps that several chains
need, and last the short steps that need several chains. That mends the first case.

The moments only count along the slowest path, so steps with estimates of zero can still be left in
sequence beside a long one. Sixty steps, of which only the third had an estimate, got blocks that
run 21 in a row where 2 would do. A tangle of over 1,000 steps does worse, since one estimate above
zero takes its moments away. The build below, with 250 packages, runs 12 steps in a row if it has no
estimates, and 751 if only its first step has one.

**With a limit, a plan can take six times as long as the best blocks,** and nearly twice as long for
just a few steps. Again, worse cases may exist.

| Steps | Limit | The plan | Better blocks |
|-|-|-|-|
| 6 of one slot each | 3 | 25 s | 16 s |
| 7 of up to eight slots each | 8 | 25 s | 14 s |
| 34: four services that each end with a step that holds every slot | 8 | 9,004 s | 3,604 s |
| 4,105: eleven such services | 22 | 21,611 s | 3,611 s |

Those services take an hour each, in 1, 2, 4 and so on stages of two steps, and just fill the limit.
Their last steps only take 1 s, but keep any two services from sharing a turn. **That miss grows
with the build,** since each further service adds half an hour to the plan. Writing those steps
last, after a barrier, mends it.

Of one draw of 300 random inputs with seven steps and a limit of 2, 17 missed, by under 27%. Large
builds tend to come close to the floor if the limit is low. This one has 401 steps, which fetch,
compile, lint and test a hundred packages:

| Limit | The floor | The plan | Waves |
|-|-|-|-|
| 8 | 871 s | 876 s | 975 s |
| 16 | 435.5 s | 530 s | 598 s |
| 200, which its usual blocks keep | 305 s | 312 s | |

No blocks within the limit beat a plan by more than its `delay()`. But the floor can't always be
reached, since it takes no account of slots that a barrier or a dependency leaves idle.

### Size
| Steps | Planning took |
|-|-|
| 1,000,000 that are independent, or in one chain | 0.3 s |
| 8,000 or 70,000 that nest as deep as they are many (quadratic) | 0.5 s or 45 s |
| 4,000 in a running report, where each day's report reads all the days so far | 0.4 s |
| 500 or 1,000 in one tangle (cubic) | 0.2 s or 1 s |
| 2,000 or 4,000 in one tangle, which gets fewer orders | 2.5 s or 30 s |

Reads that add no dependency, as in that report, usually add little time. But each level of a nest
goes through the other dependencies inside it, so a deep one is slower if many of its steps each
directly need many others.

A limit adds about 1 s for 100,000 unrelated steps, and 11 s for 1,000,000. For 4,000 steps it adds
under 1 s, or 1.5 s if each depends on nearly all the earlier ones.

Passing earlier blocks adds about 0.1 s at most for 100,000 steps that each touch a few things.

No size is refused, but running out of memory or stack is a panic.
- **A tangle's memory grows with the square of its size,** and one step can make a whole build a
  tangle. 12,000 steps that all read two fetches, but for one that only read the first, took 60 s
  and 1.2 GB to plan.
- **Each level of nesting uses some stack,** and more steps alone don't. The levels are those of the
  usual blocks. 300,000 did fit on a Stet program's stack, and took about 20 minutes. Other builds
  have much less room, and a caller's own stack counts too. test/readme_depths_fit.sh checks the depths that
  fit, with a limit and without. They go for earlier blocks too, whether or not those are kept.

  | Build | Fits | Overflows at about |
  |-|-|-|
  | Native, on a host's thread with 1 MiB of stack | 4,000 | 5,500, or 4,200 if the nest is over the limit |
  | JavaScript | 2,000 | 3,500 to 4,000 |
  | Wasm | 1,000 | 2,000 to 2,500 |

A barrier in the middle of a huge tangle or nest makes it much cheaper to plan. If other people
write the steps, call `plan` inside `tasks.isolated`, with limits on its time and memory.

## What's proved
These words are used below:
- A step *depends on* an earlier one if they touch the same thing and at least one writes it, if
  there's a barrier between them, or if a chain of such pairs leads from one to the other.
- A *stretch* is the steps between two barriers, or all of them if there are none. It's *crowded* if
  the blocks that it would get with no limit have a peak above the limit.
- A *tangle* is a set of steps that has no clean split. A split in two is clean if the parts are
  unrelated, or if every step of one depends on every step of the other.

For every input, with or without a limit, and whatever earlier blocks are passed:
- **`plan` ends, and doesn't panic** unless it runs out of stack or memory. It fails only for the
  reasons under "Using it", and never accepts such input. The step, barrier or limit that an error
  names really is at fault.
- **Nothing starts too soon.** Two steps that touch the same thing, with at least one writing, keep
  their written order, and nothing crosses a barrier. The earlier step finishes before the later one
  starts, however wrong the estimates are.
- **Every step is in the plan exactly once.**
- **The running steps never hold more slots than `peak`,** however wrong the estimates are, and
  `peak` is within the limit. It's the sum of the parts' peaks for a together block, and the highest
  of them for an in-order block.
- **Earlier blocks are kept just if** they run each step once, keep the order above, have a peak
  within the limit, and take at most 5% longer than the fresh ones. `root` is then those blocks,
  unchanged, and is otherwise the fresh ones. `is_kept` says which. So:
  - A plan's `duration` is never more than 5% above what it would be without them, and its
    `critical_path` and `floor` are the same.
  - A plan's own blocks are always kept if nothing has changed.
- **In fresh blocks, a limit only reorders steps within a crowded stretch.** Any other pair of steps
  is ordered just as it is with no limit. If no stretch is crowded, the blocks are the same.
- **Fresh blocks only order two steps if one depends on the other,** or if both are in the same
  tangle or crowded stretch. So if no stretch is crowded:
  - If some steps have no conflict with the rest, only a barrier makes one side wait for the other.
  - If any blocks can express the dependencies exactly, the fresh ones do. They then have no waits,
    and take just the critical path.
- **`duration` is what the blocks take,** and is never more than the steps take in sequence.
- **`critical_path` and `floor` are exact.** `delay()` is never negative, and no valid blocks within
  the limit beat the plan by more than that.
- **`waits` is exact.** It lists, in written order, just the steps that start later than they're
  ready, with both times. A waiting step doesn't depend on the step that it's `behind`, which runs
  before it and finishes just as the wait ends. A wait `is_for_slots` just if too few are free for
  the step at every instant of it. Otherwise there was room for the step during at least part of it.
- **No number of moments outweighs a microsecond in a chain of up to 1,000 steps.** Of two such
  chains, the one that's quicker by the estimates is still quicker with the moments added. That
  `plan` uses the moments that way, so that breaking a tie costs no time, is only tested.

The claims are on `plan` in regroup.stet, in proved.stet, and in planner/weights.stet. Their terms
are defined in planner/, in step.stet, block.stet, slots.stet, timing.stet, floor.stet,
overlap.stet, stretches.stet and waiting.stet.

The proofs stop here:
- **Within a tangle or a crowded stretch, nothing is proved to overlap.** Running its steps one
  after another would meet every claim. That's often the whole build, since one step can make it a
  tangle, and a low limit makes it crowded.
- **Every time goes by the estimates, and so does the 5%.** If those are wrong, kept blocks can
  really be far slower than fresh ones. If they're all zero, even a plain sequence is kept.
- They don't say how long planning takes, or how much stack or memory it uses.
- The times are those of a runner that has no overhead, and starts a together block's parts at once.
- They take it that std and `graph` work as they say.

## What's only tested
What this says of cuts, ties, waves, turns and the shape of blocks is about fresh blocks.

- **How well a tangle is cut.** No way of cutting any of the four orders gives a quicker plan.
  That's compared with a slow, plain model, on every way that five steps can depend on each other
  and on random inputs. Tangles of 1,000 steps and more are only tested on a few inputs.
- **Which of two equally quick plans is chosen** for a tangle. That's compared with the same model
  on random inputs.
- **How quick a crowded stretch is.** It's compared with a plain model of waves, on every way that
  five steps can depend on each other and on random inputs. It's also compared with a plain model of
  taking turns, on random inputs at every limit that crowds them.
- That estimates of zero get the same blocks as any equal ones, and that slots don't affect the
  blocks if there's no limit.
- That a block has at least two parts and none of its own kind, and that names and idle barriers
  don't change a plan.
- Which `PlanError` an input with several faults gets, and each error's message.
- That repeating a read, a write or a barrier doesn't change a plan, and only takes memory in
  proportion to the repeats.
- That reads which add no dependency don't change a plan, and don't multiply the time that it takes.
- That the stack goes by the levels of nesting. That's tried on drawn patterns in a native build,
  and on fixed inputs in JavaScript and Wasm. The longest of those are in slow/, which is run by
  hand.
- `outline`. Its indexes are checked at run time, so it panics if a block names a step that isn't in
  the list.

The tests also check the order, the slots, the times, the waits and which earlier blocks are kept
against their own models, in case a claim's terms are wrong.
