import sim
import tasks
import ./model { SmallSizes }
import ./remainders { repeat_point }
import ./sizes { Sizes }

fn expect_the_models_choices(sizes: [ShimSize]) {
  point = repeat_point(sizes)
  choices = best_choices(sizes, point)
  expect choices.size() == point.round_up(64)

  fewest = model.fewest_pieces(sizes, point)
  for thickness in 0..point {
    position = sizes.find_where(size => model.is_in_a_best_stack(fewest, thickness, size))
    expect choices.at(thickness) == (position.map(found => found + 1) else 0)
  }
}

test "choices, worked by hand" {
  choices = best_choices([5, 3], 13)
  expect List.filled_by(13, at => choices.at(at)) == [0, 0, 0, 2, 0, 1, 2, 0, 1, 2, 1, 1, 2]
}

test "each choice is the thickest shim in any best stack" (microns: SmallSizes) {
  expect_the_models_choices(Sizes(model.widened(microns)).in_steps)
}

test "sizes at the edges of a block, and of the window's slide" {
  expect_the_models_choices([ShimSize(each(67, 4093, 4099)), ShimSize(each(63, 64, 65)), 31])
  expect_the_models_choices([129, 128, 64])
}

test "a choice takes only the bits that the number of sizes needs" {
  (count, width) = each((1, 1), (2, 2), (3, 2), (4, 3), (7, 3), (8, 4), (255, 8), (256, 9))
  sizes = List.filled_by(count, i => ShimSize(count - i))
  expect best_choices(sizes, count).width == width
  expect_the_models_choices(sizes)
}

test "a repeat point that's too early is caught" {
  sim.allow_panics(1)
  point = each(1..7)
  expect tasks.isolated(() => best_choices([4, 3, 1], point).size()) fails tasks.StopReport {
    reason: :panic,
    ..,
  }
}
