// Compiles sizes into a table, unless they break one of the limits that keep it small.
part of stacks

// The limits are for `compile` alone, so a saved table may be larger.
pub const max_steps = 10_000_000  // in the thickest size
pub const max_choices = 1_000_000_000

// The limit that some sizes break, and how many they have.
pub type TooLarge = steps(Int) | choices(Int)

pub fn compile(sizes: Sizes) -> Table {
  proved require has_no_common_divisor(sizes.in_steps)
  claim if succeeds { result.sizes == sizes and result.is_genuine() }

  // Rule 5: the table ends with the block that has the earliest repeat point.
  claim if succeeds {
    optimum.is_repeat_point(sizes.in_steps, result.repeat_point)
      and result.choices.size() < result.repeat_point + 64
      and result.choices.width == sizes.in_steps.size.bit_width()
  }

  // Rule 7: sizes are refused exactly when they break a limit. The limits are README.md's.
  claim every point: Int {
    if optimum.is_repeat_point(sizes.in_steps, point) {
      fails == (sizes.in_steps[0] > 10_000_000 or point > 1_000_000_000)
    }
  }

  // A refusal has the true number, for the first limit that's broken.
  claim if fails TooLarge(excess) {
    match excess {
      :steps(steps) => steps == sizes.in_steps[0] and steps > 10_000_000
      :choices(choices) => optimum.is_repeat_point(sizes.in_steps, choices)
        and choices > 1_000_000_000
        and sizes.in_steps[0] <= 10_000_000
    }
  }

  claim if sizes.in_steps[0] <= 31_622 { succeeds }  // Its square is within the limit on choices.
  claim never panics
  claim terminates

  // The search takes memory for each step of the thickest size, so that's checked before it.
  if sizes.in_steps[0] > max_steps { fail TooLarge.steps(sizes.in_steps[0]) }
  repeat_point = remainders.repeat_point(sizes.in_steps)
  proof optimum.repeat_point_is_unique(sizes.in_steps, repeat_point)
  if repeat_point > max_choices { fail TooLarge.choices(repeat_point) }
  Table { sizes, repeat_point, choices: sweep.best_choices(sizes.in_steps, repeat_point) }
}
