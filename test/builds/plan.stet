// Plans one long input whose blocks should be just two levels deep, and prints the plan. The
// arguments are a count, and the seconds that its two kinds of step take.

import regroup { Block, Step }

// Each file is downloaded and then imported.
fn pipeline(files: Int, first: Duration, second: Duration) -> List<Step> {
  var steps = List<Step>()
  for file in 0..files {
    name = "{file}"
    steps.push(Step { name, duration: first, writes: ["network", name] })
    steps.push(Step { name, duration: second, reads: [name], writes: ["database"] })
  }

  steps
}

fn depth_of(block: Block) -> Int {
  (:in_order(parts) | :together(parts)) = block else return 0
  1 + (parts.map(part => depth_of(part)).max() else 0)
}

fn number(word: Str) -> Int { word.to_int() else panic("{word} isn't a number") }

fn main() {
  [count, first, second] = Env.args() else panic("there have to be three arguments")
  steps = pipeline(number(count), number(first) * 1s, number(second) * 1s)
  plan = regroup.plan(steps)
  Console.print("{plan.duration}, peak {plan.peak}, {depth_of(plan.root)} levels")
  Console.print(regroup.outline(plan.root, steps))
}
