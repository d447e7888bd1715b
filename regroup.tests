import sim
import tasks

fn lasting(duration: Duration) -> Step { Step { name: "a", duration, writes: ["x"] } }

test "no steps make an empty plan" {
  planned = plan([], barriers: [0])
  expect planned.root == :in_order([]) and planned.duration == 0s and planned.peak == 0
}

test "no steps need no time and no slots, with a limit too" {
  planned = plan([], limit: 1)
  expect planned.duration == 0s and planned.floor == 0s and planned.peak == 0
}

test "one step needs no block around it" {
  planned = plan([lasting(3s)])
  expect planned.root == :step(0) and planned.duration == 3s
}

test "steps that write the same thing stay in one flat sequence" {
  planned = plan([lasting(1s), lasting(0s), lasting(2s)])
  expect planned.root == :in_order([:step(0), :step(1), :step(2)]) and planned.duration == 3s
}

test "a negative estimate is refused" {
  expect plan([lasting(1s), lasting(-1us)]) fails :negative_duration(1)
}

test "estimates may add up to the longest Duration, and no more" {
  longest = (1 << 60) * 1us
  expect plan([lasting(longest - 1us), lasting(1us)]).duration == longest
  expect plan([lasting(longest), lasting(1us)]) fails :too_long
}

test "a barrier outside the steps is refused" {
  expect plan([lasting(1s)], barriers: [0, 1]) succeeds
  expect plan([lasting(1s)], barriers: [1, 2]) fails :misplaced_barrier(2)
  expect plan([lasting(1s)], barriers: [-1]) fails :misplaced_barrier(-1)
}

fn holding(slots: Int) -> Step { Step { ..lasting(1s), slots } }

test "a step may hold from 1 to 1,000,000 slots" {
  expect plan([holding(1), holding(1_000_000)]).peak == 1_000_000
  slots = each(0, -1, 1_000_001, Int.min_value(), Int.max_value())
  expect plan([holding(1), holding(slots), holding(0)]) fails :slots_out_of_range(1)
}

test "a limit below 1 is refused, even with no steps" {
  limit = each(0, -1, Int.min_value())
  expect plan([], limit: limit) fails :limit_too_low(refused) and refused == limit
}

test "a step may need as many slots as the limit, and no more" {
  expect plan([holding(1), holding(3)], limit: 3).peak == 3
  expect plan([holding(1), holding(4)], limit: 3) fails :too_many_slots(1)
}

test "an input with several faults is refused for the first" {
  longest = lasting((1 << 60) * 1us)
  expect plan([lasting(-1s), lasting(-1s)], barriers: [9]) fails :negative_duration(0)
  expect plan([lasting(-1s), longest, longest]) fails :negative_duration(0)
  expect plan([longest, longest, lasting(-1s)], barriers: [9]) fails :too_long
  expect plan([lasting(1s)], barriers: [9, -1, 0]) fails :misplaced_barrier(9)
  expect plan([holding(0), lasting(-1s)]) fails :negative_duration(1)
  expect plan([holding(0)], barriers: [9]) fails :misplaced_barrier(9)
  expect plan([holding(0)], barriers: [9], limit: 0) fails :misplaced_barrier(9)
  expect plan([holding(0)], limit: 0) fails :limit_too_low(0)
  expect plan([holding(0), holding(4)], limit: 3) fails :slots_out_of_range(0)
  expect plan([holding(4), holding(0)], limit: 3) fails :too_many_slots(0)
  expect plan([holding(1_000_001)], limit: 3) fails :slots_out_of_range(0)
}

test "each refusal says what's wrong" {
  expect "{PlanError.negative_duration(4)}" == "step 4 has a negative duration"
  expect "{PlanError.too_long}" == "the steps' durations add up to more than 36,000 years"
  expect "{PlanError.misplaced_barrier(9)}" == "the barrier at 9 is outside the steps"
  expect "{PlanError.slots_out_of_range(2)}" == "step 2 has to hold from 1 to 1,000,000 slots"
  expect "{PlanError.limit_too_low(0)}" == "the limit of 0 slots is below 1"
  expect "{PlanError.too_many_slots(3)}" == "step 3 needs more slots than the limit"
}

test "an outline indents each block's parts" {
  steps = [lasting(1s), lasting(1.5s), Step { name: "b", duration: 20ms }]
  expect outline(plan(steps).root, steps)
    == "together\n  in order\n    a (1s)\n    a (1.5s)\n  b (20ms)\n"
  expect outline(plan([]).root, []) == "in order\n"
}

fn a_and_b() -> List<Step> {
  [Step { name: "a", duration: 1s }, Step { name: "b", duration: 0s }]
}

test "an outline shows blocks that were written by hand as they are" {
  root: Block = :in_order([:together([]), :in_order([:step(1)]), :step(0)])
  expect outline(root, a_and_b()) == """
    in order
      together
      in order
        b (0s)
      a (1s)

    """
}

test "an outline panics if a block names a step that isn't there" {
  index = each(2, -1)
  sim.allow_panics(1)
  expect tasks.isolated(f: () => outline(:step(index), a_and_b())) fails tasks.StopReport {
    reason: :panic,
    ..,
  }
}

test "an outline keeps each step on one line, whatever its name" {
  name = each("make\ntogether\n  make install", "make\r", "\u{1b}[2J", "a\u{2028}b")
  text = outline(:step(0), [Step { name, duration: 1s }])
  expect text.chars.filter(char => char.is_unsafe_to_print()) == ['\n']
}

test "an outline escapes a name's control characters, and keeps all the rest" {
  long = `é "C:\out" `.repeat(1_000)
  expect outline(:step(0), [Step { name: "{long}\n", duration: 1s }]) == long + `\u{a} (1s)` + "\n"
}
