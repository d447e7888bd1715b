// Finds out quickly whether all the numbers in a range are above a given one.

// The numbers are the second half of `tree`. Each earlier entry, from 1, is the lesser of two later
// ones, so any range is covered by a few entries.
pub type Minimums { tree: List<i128> }

pub fn Minimums.new(numbers: [i128]) -> Minimums {
  var tree = numbers + numbers
  for at in reverse 1..numbers.size { tree[at] = min(tree[2 * at], tree[2 * at + 1]) }
  Minimums { tree }
}

// Whether all of numbers[start..end] are above the bound.
pub fn Minimums.are_above(self, start: Int, end: Int, bound: i128) -> Bool {
  var low = @tree.size / 2 + start, high = @tree.size / 2 + end
  while low < high {
    if @tree[low] <= bound or @tree[high - 1] <= bound { return false }
    (low, high) = ((low + 1) / 2, high / 2)
  }

  true
}
