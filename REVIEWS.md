# Reviews

## 2027-01-09, at 0615132
Two bugs were found, both on large input. No plan that was returned broke a rule in NOTES.md.

### What was tried
All of it was through a separate program that added the package.
- 40,000 random inputs of under 30 steps, with ties, zero and huge estimates, barriers, slots and
  limits, against a new model. It checked the order, the times, the peak, the waits, the shape of
  the blocks, and rules 10, 14 and 15. Each was planned again with changed estimates and earlier
  blocks, some of them damaged, to check rules 16 and 17.
- 30,000 inputs built from known blocks, and a search for bad plans with a limit.
- Chains, fans, pipelines, nests and builds of up to 100,000 steps, with and without a limit and
  earlier blocks. Pipelines and nests were also tried in Wasm and JavaScript.
- README.md's three examples, the refusals, odd names in `outline`, and saving blocks as JSON and
  passing them back.

### Bugs
**1. A plain pipeline overflows the stack, though its blocks nest only two deep.** Each of `count`
files is downloaded and then imported. There's no barrier and no limit.

```stet
var steps = List<Step>()
for i in 0..count {
  steps.push(Step { name: "download", duration: estimate, writes: ["network", "file{i}"] })
  steps.push(Step { name: "import", duration: estimate, reads: ["file{i}"], writes: ["database"] })
}
plan = regroup.plan(steps)
```
The right answer is what a native build gives: blocks two levels deep, which take 1,301 s for 1,300
files of 1 s a step. README.md says that no size is refused, that stack goes by the levels of
nesting, and that 1,000 levels fit in Wasm and 2,000 in JavaScript. But with `stet run --wasm` or
`--js`, the program ends with `stopped: Depth`, "The recursion is too deep".

| Build | `estimate` | `count` that's planned | `count` that panics |
|-|-|-|-|
| Wasm | 1 s | 1,200 | 1,300 |
| Wasm | 0 s | 600 | 650 and 700 |
| JavaScript | 0 s | 1,000 | 1,200 |

A native thread with 1 MiB of stack did plan 2,600 files.

**2. A running report takes minutes to plan, though it has no tangle.** For each of `days` days, one
step writes `day{i}`, and the next reads `day0` to `day{i}` and writes `report`. Each takes 1 s, and
there's no barrier and no limit.

| `days` | Steps | Planning took |
|-|-|-|
| 500 | 1,000 | 0.5 s |
| 1,000 | 2,000 | 5 s |
| 2,000 | 4,000 | 52 s |
| 3,000 | 6,000 | 142 s |

The plan is right, but it should take seconds at most. README.md calls a nest quadratic, and gives
0.5 s for 8,000 steps. If each report reads just its own day, the 4,000 steps depend on each other
in the same way, and get the very same blocks in 0.2 s. Nor is it the two million reads alone: if
every step also writes `report`, they're planned in 0.15 s.

### For the owner to decide
README.md or NOTES.md allows each of these, but they could hurt a user.
- **An ordinary large build takes minutes, since it's one tangle.** README.md's build of packages,
  with a limit of 8, took 16 s for 4,001 steps and 277 s for 10,001. The pipeline above took 89 s
  for 4,600 steps. Earlier blocks save none of that, and builds are planned before each run.
- **With a limit, a plan can take over twice as long as it needs to.** README.md's worst case is
  "nearly twice". Of 600 inputs of up to 200 steps that were built from known blocks, nine took over
  twice as long as those. The worst took 2.1 times as long with steps of one slot, and 2.5 with
  wider ones.
- **Kept blocks can hide nearly all the overlap.** A hundred unrelated steps with estimates of zero,
  once planned with a limit of 1, stay in sequence after the limit is lifted, and no wait is
  reported. That follows from case 8 of the request to keep earlier blocks, but such steps really
  do take time. Likewise, 1,000 steps of 1 s stay in sequence beside one of 1,000 s.
- **A tangle of over 1,000 steps with no estimates gets very deep blocks.** Take 700 fetches, each
  followed by a step that reads it and the fetch before. With estimates of zero they nest 1,399
  deep, where two levels would do, and a Wasm build panics.

## 2027-01-09, at 6803173
No new bug was found. The code hasn't changed since the review above, so its two bugs are still
open.

### What was tried
It was all through separate programs that added the package, except for the demo and the release.
- 20,000 random inputs of up to 200 steps, with no earlier blocks. Each got just the plan that it
  did at 499f9a0, before earlier blocks were added.
- 3,000 of those in native, Wasm and JavaScript builds, with and without earlier blocks. They had
  estimates that add up to nearly 2^60 microseconds, steps of up to 1,000,000 slots, and the largest
  limit. All three builds printed the same plans.
- Other shapes, for time: trees, grids, shuffles, shared locks, dense tangles, 5,000 barriers, and
  mixed slots or zero estimates under a limit. They had from 1,000 to 100,000 steps, and none took
  over 8 s. Each plan's own blocks were kept when they were passed back.
- README.md's depths for Wasm and JavaScript, with a nest that branches outward, low limits, earlier
  blocks written by hand, and `outline`. They all fit.
- `tasks.isolated`, as README.md advises. Its limits stopped builds of 10,001 and 100,001 steps
  promptly, and earlier blocks of 300,000 levels fit inside it.
- Replanning README.md's build 200 times at each of four limits, with estimates off by up to 2%. The
  blocks changed once in the 800 runs.
- Changing one argument: raising the limit a slot at a time, and adding short, unrelated steps.
- The demo, and `stet release`.

### For the owner to decide
README.md or NOTES.md allows each of these, but they could hurt a user.
- **With a limit, one unrelated step of 1 s can add an hour, and more can make a plan 4.5 times as
  long.** That's well past README.md's "nearly twice" and the 2.5 above, and there's no tangle. Each
  service below takes an hour, in stages of shards, and the services just fill the limit. Then some
  lint steps are added, which take 1 s each and touch nothing.

  ```stet
  var steps = List<Step>()
  for service, count in stages {
    for stage in 0..count {
      for shard in 0..shards {
        reads = List.filled_by(shards, other => "{service} {stage - 1} {other}")
        writes: List<Text> = ["{service} {stage} {shard}"]
        steps.push(Step { name: "shard", duration: 1h / count, reads, writes })
      }
    }
  }

  steps += List.filled(lints, Step { name: "lint", duration: 1s })
  plan = regroup.plan(steps, limit: stages.size * shards)
  ```

  | `stages` | `shards` | `lints` | The plan | With a barrier before the lints |
  |-|-|-|-|-|
  | 1, 2, 4, 8 | 2 | 0 | 3,600 s | |
  | 1, 2, 4, 8 | 2 | 1 | 7,200 s | 3,601 s |
  | 1, 3, 9, 30 | 4 | 30 | 10,920 s | 3,602 s |
  | 1, 2, 4, 8, 16, 32, 64, 128 | 8 | 1,000 | 16,200 s | 3,616 s |

  The second row has only 31 steps. Its plan holds 6 of the 8 slots, and is just 1 s quicker than
  with a limit of 4. Where services had six stages of random lengths, one step of 0.1 s made each of
  18 builds slower, by 10% to 57%. `delay()` does show the loss.
- **Many waits that only the limit causes are blamed on the nesting.** This bears on the first open
  question in NOTES.md. Take 200 steps, where step `i` takes `1 + i % 37` seconds and writes
  `"{i / 2}"`. With no limit, nothing waits. With a limit of 8, the plan is within 1 s of its floor,
  but 93 of its 192 waits aren't `is_for_slots`. For README.md's build, it's 248 of 370.
- **A limit costs more planning time than README.md's figures suggest.** Those are for unrelated
  steps: 1 s for 100,000, and 11 s for 1,000,000. Separate jobs of three steps in a row, whose
  middle step holds from 1 to 8 slots, took 7 s and 75 s with a limit of 8. With no limit, the
  100,000 steps took 0.05 s.
