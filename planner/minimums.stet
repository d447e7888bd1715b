// Finds out quickly whether all the numbers in a range are above a given one.

// The numbers are the second half of `tree`. Each earlier entry, from 1, is the lesser of two later
// ones, so any range is covered by a few entries.
pub type Minimums { tree: List<i128> }
  claim @tree.size % 2 == 0
  claim every at in 1..@tree.size / 2 { @tree[at] == min(@tree[2 * at], @tree[2 * at + 1]) }

pub spec fn Minimums.numbers(self) -> [i128] { @tree[@tree.size / 2..] }

pub fn Minimums.new(numbers: [i128]) -> Minimums {
  claim result.numbers() == numbers

  var tree = numbers + numbers
  for at in reverse 1..numbers.size { tree[at] = min(tree[2 * at], tree[2 * at + 1]) }

  Minimums { tree }
}

// Whether all of numbers[start..end] are above the bound.
pub fn Minimums.are_above(self, start: Int, end: Int, bound: i128) -> Bool {
  proved require 0 <= start <= end <= @numbers().size
  claim result == every at in start..end { @numbers()[at] > bound }

  spec half = @tree.size / 2
  var low = @tree.size / 2 + start, high = @tree.size / 2 + end
  while low < high {
    decreases high
    invariant 0 <= high <= @tree.size and low >= min(1, high)
    invariant @is_above(low, high, bound) == @is_above(half + start, half + end, bound)

    // Apart from its two ends, the range is made of pairs, and each pair has an earlier entry.
    if @tree[low] <= bound or @tree[high - 1] <= bound { return false }
    (low, high) = ((low + 1) / 2, high / 2)
  }

  true
}

spec fn Minimums.is_above(self, low: Int, high: Int, bound: i128) -> Bool {
  every at in low..high { 0 <= at < @tree.size and @tree[at] > bound }
}
