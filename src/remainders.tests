import ./model { SmallSizes }
import ./sizes { Sizes }

test "repeat points, worked by hand" {
  expect repeat_point([1]) == 1
  expect repeat_point([5, 1]) == 5     // 4 is four ones.
  expect repeat_point([4, 3, 1]) == 7  // 6 is two threes, which beats a four and two ones.
  expect repeat_point([5, 3]) == 13    // 12 can only be four threes.
}

test "two sizes that are a step apart repeat late" {
  expect repeat_point([100_000, 99_999]) == 99_999 * 99_999 + 1
}

test "the point is just past the last best stack with no thickest plate" (microns: SmallSizes) {
  sizes = Sizes(model.widened(microns)).in_steps
  thickest = sizes[0]
  fewest = model.fewest_pieces(sizes, thickest * (thickest + 2))
  var last = 0
  for thickness in 0..fewest.size {
    if not model.is_in_a_best_stack(fewest, thickness, thickest) { last = thickness }
  }

  expect repeat_point(sizes) == last + 1
}
