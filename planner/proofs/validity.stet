// Why two runs of one step at a time show just what blocks order.

part of validity

// A block's steps one at a time. If it's mirrored, the parts of each :together go last to first.
spec fn order_of(block: Block, is_mirrored: Bool) -> [Int] {
  match block {
    :step(index) => [index]
    :together(parts) if is_mirrored => last_to_first(parts.map(part => order_of(part, is_mirrored)))
    :in_order(parts) | :together(parts) => parts.flat_map(part => order_of(part, is_mirrored))
  }
}

spec fn last_to_first(orders: [[Int]]) -> [Int] {
  last = orders.last() else return []
  last + last_to_first(orders[..orders.size - 1])
}

spec fn orders_of(parts: [Block], is_mirrored: Bool) -> [Int] {
  parts.flat_map(part => order_of(part, is_mirrored))
}

spec fn backward_orders_of(parts: [Block]) -> [Int] {
  last_to_first(parts.map(part => order_of(part, true)))
}

// Whether an order has each step after all that has to precede it.
spec fn meets_all(order: [Int], steps: [Step], barriers: [Int]) -> Bool {
  every b in 0..steps.size {
    every a in 0..b {
      if must_precede(steps, barriers, a, b) { comes_before(order, a, b) }
    }
  }
}

proof fn one_more_backward(parts: [Block], at: Int) {
  require 0 <= at < parts.size
  claim backward_orders_of(parts[at..])
    == backward_orders_of(parts[at + 1..]) + order_of(parts[at], true)

  if at < parts.size - 1 { one_more_backward(parts[..parts.size - 1], at) }
}

proof fn peels_the_last(parts: [Block]) {
  require parts.size > 0

  spec last = parts[parts.size - 1]
  spec others = parts[..parts.size - 1]
  claim backward_orders_of(parts) == order_of(last, true) + backward_orders_of(others)
}

// Whether both runs have just the block's steps.
spec fn runs_its_steps(block: Block) -> Bool {
  order_of(block, false) == steps_in(block)
    and is_permutation(order_of(block, true), steps_in(block))
}

proof fn has_the_same_steps(block: Block) {
  claim runs_its_steps(block)

  if block is :in_order(parts) | :together(parts) {
    prove every part in parts { runs_its_steps(part) } by { has_the_same_steps(part) }
    parts_have_the_same_steps(parts)
  }
}

proof fn parts_have_the_same_steps(parts: [Block]) {
  require every part in parts { runs_its_steps(part) }
  claim orders_of(parts, false) == steps_of_all(parts)
  claim is_permutation(orders_of(parts, true), steps_of_all(parts))
  claim is_permutation(backward_orders_of(parts), steps_of_all(parts))

  if parts.size > 0 {
    parts_have_the_same_steps(parts[..parts.size - 1])
    peels_the_last(parts)
  }
}

// Whether a block orders two steps just if both runs do.
spec fn is_shown(block: Block, a: Int, b: Int) -> Bool {
  runs_before(block, a, b)
    == (comes_before(steps_in(block), a, b) and comes_before(order_of(block, true), a, b))
}

proof fn both_runs_show_order(block: Block, a: Int, b: Int) {
  require steps_in(block).count_of(a) <= 1 and steps_in(block).count_of(b) <= 1
  claim is_shown(block, a, b)

  if block is :in_order(parts) | :together(parts) {
    in_one_part(parts, a)
    in_one_part(parts, b)
    prove every part in parts { is_shown(part, a, b) } by { both_runs_show_order(part, a, b) }
    prove every part in parts { runs_its_steps(part) } by { has_the_same_steps(part) }
    parts_show_order(parts, a, b)
  }
}

proof fn parts_show_order(parts: [Block], a: Int, b: Int) {
  require steps_of_all(parts).count_of(a) <= 1 and steps_of_all(parts).count_of(b) <= 1
  require every part in parts { is_shown(part, a, b) and runs_its_steps(part) }

  spec is_first = comes_before(steps_of_all(parts), a, b)
  claim stages_order(parts, a, b) == (is_first and comes_before(orders_of(parts, true), a, b))
  claim (any part in parts { runs_before(part, a, b) })
    == (is_first and comes_before(backward_orders_of(parts), a, b))

  if parts.last() is some(last) {
    spec others = parts[..parts.size - 1]
    peels_the_last(parts)
    parts_show_order(others, a, b)
    parts_have_the_same_steps(others)
    one_more_part(parts, a, b)
    joined_runs(
      steps_of_all(others),
      steps_in(last),
      orders_of(others, true),
      order_of(last, true),
      a,
      b,
    )
    joined_runs(
      steps_of_all(others),
      steps_in(last),
      backward_orders_of(others),
      order_of(last, true),
      a,
      b,
    )
  }
}

proof fn one_more_part(parts: [Block], a: Int, b: Int) {
  require parts.size > 0

  spec last = parts[parts.size - 1]
  spec others = parts[..parts.size - 1]
  claim stages_order(parts, a, b)
    == (stages_order(others, a, b)
      or runs_before(last, a, b)
      or (steps_of_all(others).has(a) and steps_in(last).has(b)))
  claim (any part in parts { runs_before(part, a, b) })
    == ((any part in others { runs_before(part, a, b) }) or runs_before(last, a, b))
}

spec fn both_order(one: [Int], other: [Int], a: Int, b: Int) -> Bool {
  comes_before(one, a, b) and comes_before(other, a, b)
}

// Two runs agree on a step from each of two parts just if they take the parts the same way round.
proof fn joined_runs(
  first: [Int],
  second: [Int],
  first_again: [Int],
  second_again: [Int],
  a: Int,
  b: Int,
) {
  require (first + second).count_of(a) <= 1 and (first + second).count_of(b) <= 1
  require is_permutation(first_again, first) and is_permutation(second_again, second)

  spec is_inside = both_order(first, first_again, a, b) or both_order(second, second_again, a, b)
  claim both_order(first + second, second_again + first_again, a, b) == is_inside
  claim both_order(first + second, first_again + second_again, a, b)
    == (is_inside or (first.has(a) and second.has(b)))

  prove not (first.has(a) and second.has(a)) and not (first.has(b) and second.has(b))

  // Both runs of a part have the same steps.
  prove first_again.has(a) == first.has(a) and first_again.has(b) == first.has(b)
  prove second_again.has(a) == second.has(a) and second_again.has(b) == second.has(b)

  // Each join orders what its halves do, and each step of one half before each of the other.
  joined_order(first, second, a, b)
  joined_order(first_again, second_again, a, b)  // The second run takes the parts the same way,
  joined_order(second_again, first_again, a, b)  // or else the other way round.
}

proof fn joined_order(first: [Int], second: [Int], a: Int, b: Int) {
  claim comes_before(first + second, a, b)
    == (comes_before(first, a, b) or comes_before(second, a, b) or (first.has(a) and second.has(b)))
}
