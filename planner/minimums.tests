test "one low number is found in just the ranges that have it" {
  size = each(1..=20)
  for low in 0..size {
    minimums = Minimums(List.filled_by(size, at => i128(if at == low { 5 } else { 6 })))
    for end in 0..=size {
      for start in 0..=end {
        expect minimums.are_above(start, end, 5) == not start <= low < end
      }
    }
  }
}
