// What a best stack is, for claims. None of this runs.
import ./sizes { ShimSize, is_thickest_first }

// The fewest pieces that make a thickness, or none if it's impossible.
pub spec fn fewest(sizes: [ShimSize], thickness: Int) -> Int? {
  fewest_topped(sizes, thickness, sizes.size)
}

// The same, if the top shim has to be one of the first `tried` sizes.
pub spec fn fewest_topped(sizes: [ShimSize], thickness: Int, tried: Int) -> Int? {
  decreases (thickness, tried)
  claim if result is some(pieces) {
    0 <= pieces <= thickness and (pieces == 0) == (thickness == 0)
  }

  if thickness == 0 { return 0 }
  if thickness < 0 or tried <= 0 or tried > sizes.size { return none }
  others = fewest_topped(sizes, thickness, tried - 1)
  under = fewest_topped(sizes, thickness - sizes[tried - 1], sizes.size) else return others
  min(under + 1, others else (under + 1))
}

// Whether one of the best stacks for a thickness has a shim of this size on top.
pub spec fn is_best_top(sizes: [ShimSize], thickness: Int, size: Int) -> Bool {
  fewest(sizes, thickness - size) is some(under) and fewest(sizes, thickness) == under + 1
}

// Whether the size at this position is the thickest that any best stack can have on top.
pub spec fn is_thickest_top(sizes: [ShimSize], thickness: Int, position: Int) -> Bool {
  0 <= position < sizes.size
    and is_best_top(sizes, thickness, sizes[position])
    and fewest(sizes, thickness) is some(pieces)
    and if fewest_topped(sizes, thickness, position) is some(with_thicker) { with_thicker > pieces }
}

pub proof fn adding_a_shim(sizes: [ShimSize], thickness: Int, position: Int) {
  require 0 <= position < sizes.size
  claim if fewest(sizes, thickness) is some(under) {
    fewest(sizes, thickness + sizes[position]) is some(pieces) and pieces <= under + 1
  }

  adding_a_tried_shim(sizes, thickness, position, sizes.size)
}

proof fn adding_a_tried_shim(sizes: [ShimSize], thickness: Int, position: Int, tried: Int) {
  require 0 <= position < tried <= sizes.size
  claim if fewest(sizes, thickness) is some(under) {
    fewest_topped(sizes, thickness + sizes[position], tried) is some(pieces) and pieces <= under + 1
  }

  if tried > position + 1 { adding_a_tried_shim(sizes, thickness, position, tried - 1) }
}

// The position of a size that gives `fewest_topped` its result.
pub spec fn best_position(sizes: [ShimSize], thickness: Int, tried: Int) -> Int {
  claim if thickness > 0 and fewest_topped(sizes, thickness, tried) is some(pieces) {
    0 <= result < sizes.size and fewest(sizes, thickness - sizes[result]) == pieces - 1
  }

  if tried > 0
      and fewest_topped(sizes, thickness, tried) == fewest_topped(sizes, thickness, tried - 1) {
    best_position(sizes, thickness, tried - 1)
  } else {
    tried - 1
  }
}

// A best stack's top shim can change places with the one under it.
pub proof fn can_rise(sizes: [ShimSize], thickness: Int, top: Int, under: Int) {
  require 0 <= top < sizes.size, 0 <= under < sizes.size, is_best_top(sizes, thickness, sizes[top])
  claim if is_best_top(sizes, thickness - sizes[top], sizes[under]) {
    is_best_top(sizes, thickness, sizes[under])
  }

  adding_a_shim(sizes, thickness - sizes[top] - sizes[under], top)
  adding_a_shim(sizes, thickness - sizes[under], under)
}

pub proof fn no_thicker_top(sizes: [ShimSize], thickness: Int, position: Int) {
  require is_thickest_top(sizes, thickness, position)
  claim every thicker in 0..position { not is_best_top(sizes, thickness, sizes[thicker]) } by {
    adding_a_tried_shim(sizes, thickness - sizes[thicker], thicker, position)
  }
}

// Whether the thickest plate tops a best stack for one whole row of thicknesses from this point.
pub spec fn repeats_for_a_row(sizes: [ShimSize], point: Int) -> Bool {
  sizes.size > 0
    and every thickness in point..point + sizes[0] { is_best_top(sizes, thickness, sizes[0]) }
}

// Whether the best stacks repeat from this point, and from no earlier one.
pub spec fn is_repeat_point(sizes: [ShimSize], point: Int) -> Bool {
  repeats_for_a_row(sizes, point) and not is_best_top(sizes, point - 1, sizes[0])
}

pub proof fn repeats_forever(sizes: [ShimSize], point: Int, thickness: Int) {
  require is_thickest_first(sizes), repeats_for_a_row(sizes, point), thickness >= point
  decreases thickness - point
  claim is_best_top(sizes, thickness, sizes[0])

  if thickness >= point + sizes[0] {
    repeats_forever(sizes, point, thickness - sizes[0])
    adding_a_shim(sizes, thickness - sizes[0], 0)
    top = best_position(sizes, thickness, sizes.size)
    repeats_forever(sizes, point, thickness - sizes[top])
    can_rise(sizes, thickness, top, 0)
  }
}

pub proof fn repeat_point_is_unique(sizes: [ShimSize], point: Int) {
  require is_thickest_first(sizes), is_repeat_point(sizes, point)
  claim every other: Int {
    if is_repeat_point(sizes, other) { other == point }
  } by {
    // The stacks would already repeat just below the later of the two.
    if other != point {
      repeats_forever(sizes, min(point, other), max(point, other) - 1)
    }
  }
}

// From the last row below the point, each further row costs exactly one more piece.
pub proof fn each_row_is_one_plate(sizes: [ShimSize], point: Int, rest: Int, plates: Int) {
  require is_thickest_first(sizes),
    repeats_for_a_row(sizes, point),
    rest >= point - sizes[0],
    plates >= 0
  claim fewest(sizes, rest) is some(pieces)
    and fewest(sizes, plates * sizes[0] + rest) == plates + pieces

  if plates == 0 {
    repeats_forever(sizes, point, sizes[0] + rest)
  } else {
    each_row_is_one_plate(sizes, point, rest, plates - 1)
    repeats_forever(sizes, point, plates * sizes[0] + rest)
  }
}

pub proof fn few_thin_shims(sizes: [ShimSize], thickness: Int) {
  require is_thickest_first(sizes)
  decreases thickness
  claim if fewest(sizes, thickness) is some(pieces) { (pieces - sizes[0]) * sizes[0] <= thickness }

  if is_best_top(sizes, thickness, sizes[0]) {
    few_thin_shims(sizes, thickness - sizes[0])
  } else {
    thin_stacks_are_short(sizes, thickness)
  }
}

// A best stack has fewer thin shims than there are remainders. Otherwise two of its heights would
// have the same remainder, and thickest plates could replace the shims between them.
pub proof fn thin_stacks_are_short(sizes: [ShimSize], thickness: Int) {
  require is_thickest_first(sizes), not is_best_top(sizes, thickness, sizes[0])
  claim if fewest(sizes, thickness) is some(pieces) {
    pieces < sizes[0] and thickness <= pieces * sizes[0]
  }

  thickest = sizes[0]
  if fewest(sizes, thickness) is not none {
    levels = heights(sizes, thickness)
    thin_all_the_way(sizes, thickness)
    prove every high in 0..levels.size {
      every low in 0..high { levels[low] % thickest != levels[high] % thickest }
    } by {
      remainders_differ(sizes, levels[low], low, levels[high], high)
    }

    pigeonhole_in_range(levels, level => level % thickest, 0, thickest)
  }
}

// How high a best stack is after each of its shims, starting from 0.
spec fn heights(sizes: [ShimSize], thickness: Int) -> [Int] {
  decreases thickness

  if thickness <= 0 or fewest(sizes, thickness) is none { return [0] }
  heights(sizes, thickness - sizes[best_position(sizes, thickness, sizes.size)]) + [thickness]
}

proof fn thin_all_the_way(sizes: [ShimSize], thickness: Int) {
  require is_thickest_first(sizes), fewest(sizes, thickness) is not none
  require not is_best_top(sizes, thickness, sizes[0])
  decreases thickness

  spec levels = heights(sizes, thickness)
  claim fewest(sizes, thickness) == levels.size - 1 and levels.last() == thickness
  claim every i, level in levels {
    fewest(sizes, level) == i and not is_best_top(sizes, level, sizes[0])
  }

  claim every high in 0..levels.size {
    every low in 0..high { 0 < levels[high] - levels[low] <= (high - low) * sizes[0] }
  }

  if thickness > 0 {
    top = best_position(sizes, thickness, sizes.size)
    can_rise(sizes, thickness, top, 0)
    thin_all_the_way(sizes, thickness - sizes[top])
  }
}

proof fn remainders_differ(
  sizes: [ShimSize],
  low: Int,
  low_pieces: Int,
  high: Int,
  high_pieces: Int,
) {
  require sizes.size > 0, fewest(sizes, low) == low_pieces, fewest(sizes, high) == high_pieces
  require 0 < high - low <= (high_pieces - low_pieces) * sizes[0],
    not is_best_top(sizes, high, sizes[0])
  claim low % sizes[0] != high % sizes[0]

  if low % sizes[0] == high % sizes[0] {
    plates = high / sizes[0] - low / sizes[0]
    adding_shims(sizes, low, 0, plates - 1)
    adding_a_shim(sizes, high - sizes[0], 0)
  }
}

pub proof fn adding_shims(sizes: [ShimSize], thickness: Int, position: Int, count: Int) {
  require 0 <= position < sizes.size, count >= 0
  claim if fewest(sizes, thickness) is some(under) {
    fewest(sizes, thickness + count * sizes[position]) is some(pieces) and pieces <= under + count
  }

  if count > 0 {
    adding_shims(sizes, thickness, position, count - 1)
    adding_a_shim(sizes, thickness + (count - 1) * sizes[position], position)
  }
}

pub proof fn joining_stacks(sizes: [ShimSize], lower: Int, upper: Int) {
  decreases upper
  claim if fewest(sizes, lower) is some(under) and fewest(sizes, upper) is some(over) {
    fewest(sizes, lower + upper) is some(pieces) and pieces <= under + over
  }

  if upper > 0 and fewest(sizes, upper) is not none {
    top = best_position(sizes, upper, sizes.size)
    joining_stacks(sizes, lower, upper - sizes[top])
    adding_a_shim(sizes, lower + upper - sizes[top], top)
  }
}
