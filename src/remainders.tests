import ./model { SmallSizes }
import ./sizes { Sizes }

test "repeat points, worked by hand" {
  expect repeat_point([1]) == 1
  expect repeat_point([5, 1]) == 5     // 4 is four ones.
  expect repeat_point([4, 3, 1]) == 7  // 6 is two threes, which beats a four and two ones.
  expect repeat_point([5, 3]) == 13    // 12 can only be four threes.
}

test "two sizes that are a step apart repeat late" {
  expect repeat_point([100_000, 99_999]) == 99_999 * 99_999 + 1
}

test "the point is just past the last best stack with no thickest plate" (microns: SmallSizes) {
  sizes = Sizes(model.widened(microns)).in_steps
  expect repeat_point(sizes) == model.repeat_point(sizes)
}

// Each thinner size shares a factor with 420, so the round robin has several cycles to go round.
test "many sizes, none of which reaches every remainder by itself" {
  factors: List<Int> = each([2, 3], [14, 15], [60, 70, 84, 105])
  all_sizes = List.filled_by(420, i => ShimSize(420 - i))
  multiples = all_sizes.filter(size => factors.any(factor => size % factor == 0))
  sizes = multiples.first_items(30)
  expect repeat_point(sizes) == model.repeat_point(sizes)
}
