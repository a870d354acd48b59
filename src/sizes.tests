test "sizes are counted in their greatest common divisor, thickest first" {
  sizes = Sizes([100, 250, 75, 100])
  expect sizes.step == 25
  expect sizes.in_steps == [10, 4, 3]
  expect sizes.in_microns() == [250, 100, 75]
}

test "a single size is its own step" {
  sizes = Sizes([max_size])
  expect sizes.step == max_size and sizes.in_steps == [1]
}
