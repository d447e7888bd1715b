// Long inputs that are planned in more than one kind of build.

import regroup { Step }

// Each file is downloaded and then imported. However many there are, the blocks nest two deep.
pub fn pipeline(files: Int, first: Duration, second: Duration) -> List<Step> {
  var steps = List<Step>()
  for file in 0..files {
    name = "{file}"
    steps.push(Step { name, duration: first, writes: ["network", name] })
    steps.push(Step { name, duration: second, reads: [name], writes: ["database"] })
  }

  steps
}

// Each fetch is followed by a step that reads it and the fetch before.
pub fn fetches(count: Int, first: Duration, second: Duration) -> List<Step> {
  var steps = List<Step>()
  for fetch in 0..count {
    steps.push(Step { name: "fetch", duration: first, writes: ["{fetch}"] })
    steps.push(Step { name: "use", duration: second, reads: ["{fetch}", "{fetch - 1}"] })
  }

  steps
}
