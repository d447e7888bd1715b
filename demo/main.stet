// Plans a small release, shows the plan, and then runs it.

import regroup { Block, Step }
import tasks

fn release_steps() -> List<Step> {
  [
    Step { name: "fetch code", duration: 200ms, writes: ["code"] },
    Step { name: "compile", duration: 550ms, reads: ["code"], writes: ["program"] },
    Step { name: "fetch pictures", duration: 300ms, writes: ["pictures"] },
    Step { name: "build manual", duration: 500ms, reads: ["code", "pictures"], writes: ["manual"] },
    Step { name: "upload program", duration: 200ms, reads: ["program"] },
    Step { name: "upload manual", duration: 100ms, reads: ["manual"] },
    Step { name: "announce", duration: 100ms },
  ]
}

// This is all that a runner has to understand.
fn run(block: Block, steps: [Step]) {
  match block {
    :step(index) => perform(steps[index])
    :in_order(parts) => for part in parts { run(part, steps) }
    :together(parts) => _ = tasks.map(parts, part => run(part, steps))
  }
}

// A real program would do the step's work here.
fn perform(step: Step) {
  if tasks.sleep(step.duration) is :woke { Console.print("finished: {step.name}") }
}

fn main() {
  steps = release_steps()

  // Announcing reads nothing, so only a barrier keeps it after the uploads.
  plan = regroup.plan(steps, barriers: [6])

  Console.print(regroup.outline(plan.root, steps))
  Console.print("takes {plan.duration}, of which the nesting adds {plan.delay()}")
  for wait in plan.waits {
    held_for = wait.start - wait.ready
    Console.print("{steps[wait.step].name} waits {held_for} for {steps[wait.behind].name}")
  }

  Console.print("")
  run(plan.root, steps)
}
