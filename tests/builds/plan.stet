// Plans one long input whose blocks should be just two levels deep, and prints the plan. The
// arguments are a shape, a count, and the seconds that its two kinds of step take.

import regroup { Block, Step }

// Each file is downloaded and then imported.
fn pipeline(files: Int, first: Duration, second: Duration) -> List<Step> {
  var steps = List<Step>()
  for file in 0..files {
    name = "{file}"
    steps.push(Step { name, duration: first, writes: ["network", name] })
    steps.push(Step { name, duration: second, reads: [name], writes: ["database"] })
  }

  steps
}

// Each fetch is followed by a step that reads it and the fetch before.
fn fetches(count: Int, first: Duration, second: Duration) -> List<Step> {
  var steps = List<Step>()
  for fetch in 0..count {
    steps.push(Step { name: "fetch", duration: first, writes: ["{fetch}"] })
    steps.push(Step { name: "use", duration: second, reads: ["{fetch}", "{fetch - 1}"] })
  }

  steps
}

fn depth_of(block: Block) -> Int {
  (:in_order(parts) | :together(parts)) = block else return 0
  1 + (parts.map(part => depth_of(part)).max() else 0)
}

fn number(word: Str) -> Int { word.to_int() else panic("{word} isn't a number") }

fn main() {
  [shape, count, first, second] = Env.args() else panic("there have to be four arguments")
  steps = match shape {
    "pipeline" => pipeline(number(count), number(first) * 1s, number(second) * 1s)
    "fetches" => fetches(number(count), number(first) * 1s, number(second) * 1s)
    else => panic("{shape} isn't a shape")
  }

  plan = regroup.plan(steps)
  Console.print("{plan.duration}, peak {plan.peak}, {depth_of(plan.root)} levels")
  Console.print(regroup.outline(plan.root, steps))
}
