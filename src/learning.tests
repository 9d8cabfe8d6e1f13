// Returns the start after each block, for blocks that need these numbers of slices.
fn starts_after(needs: [Int]) -> List<Int> {
  var start = Start.new(), starts = List<Int>()
  for need in needs {
    if need <= start.slices { start.learn(1, start.slices, 9) } else { start.learn(2, need, 9) }
    starts.push(start.slices)
  }

  starts
}

expect starts_after([9, 9, 9, 9, 9, 9, 9]) == [12, 12, 12, 11, 10, 9, 9]
expect starts_after([20, 20, 20, 20, 20, 20, 20, 20]) == [16, 18, 19, 20, 20, 20, 20, 19]
expect starts_after([500, 500]) == [24, 24]

test "a start that another upload raised comes back to what has just worked" {
  var start = Start.new()
  start.learn(5, 20, 9)
  start.learn(1, 12, 9)
  expect start.slices == 12
}

test "a late block that needed little, but not on its first try, leaves the start alone" {
  var start = Start.new()
  start.learn(5, 20, 9)
  start.learn(2, 13, 9)
  expect start.slices == 16
}
