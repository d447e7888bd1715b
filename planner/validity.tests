fn touching(reads: [Text] = [], writes: [Text] = []) -> Step {
  Step { name: "", duration: 0s, reads, writes }
}

fn accepts(root: Block, steps: [Step], barriers: [Int] = []) -> Bool {
  are_valid_blocks(root, steps, Dependencies.of(steps), barriers)
}

test "blocks have to run each step once, and nothing else" {
  steps = List.filled(2, touching())
  expect accepts(:together([:step(1), :step(0)]), steps)
  expect not accepts(:step(0), steps) and not accepts(:in_order([]), steps)

  other = each(0, 2, -1, Int.min_value(), Int.max_value())
  expect not accepts(:together([:step(0), :step(other)]), steps)
  expect not accepts(:together([:step(0), :step(1), :step(other)]), steps)
}

test "only blocks with no steps are valid for no steps" {
  expect accepts(:in_order([]), [], barriers: [0]) and not accepts(:step(0), [])
}

test "steps that conflict have to run in their written order, and not together" {
  writer = touching(writes: ["x"])
  reader = touching(reads: ["x"])
  steps = each([writer, reader], [reader, writer], [writer, writer])
  expect accepts(:in_order([:step(0), :step(1)]), steps)
  expect not accepts(:in_order([:step(1), :step(0)]), steps)
  expect not accepts(:together([:step(0), :step(1)]), steps)
  expect not accepts(:together([:step(1), :step(0)]), steps)
}

test "a step in an earlier round of another lane isn't ordered first" {
  steps = [touching(writes: ["x"]), touching(), touching(), touching(reads: ["x"])]
  expect not accepts(
    :together([:in_order([:step(0), :step(1)]), :in_order([:step(2), :step(3)])]),
    steps,
  )
  expect accepts(
    :in_order([:together([:step(0), :step(2)]), :together([:step(1), :step(3)])]),
    steps,
  )
}

test "nothing may cross a barrier" {
  steps = List.filled(3, touching())
  root: Block = :in_order([:together([:step(1), :step(0)]), :step(2)])
  expect accepts(root, steps, barriers: [3, 2, 0, 2])
  expect not accepts(root, steps, barriers: [1])
  expect not accepts(:in_order([:step(2), :step(0), :step(1)]), steps, barriers: [2])
}
