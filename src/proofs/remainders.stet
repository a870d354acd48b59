// Why the cheapest path to each column ends at its *base*: the last thickness there whose best
// stacks have no thickest plate.
part of remainders

spec fn can_search(sizes: [ShimSize]) -> Bool {
  is_thickest_first(sizes) and has_no_common_divisor(sizes)
}

// What a best stack for this thickness costs, as a path.
spec fn path_cost(sizes: [ShimSize], thickness: Int) -> Int {
  require sizes.size > 0

  rows = thickness / sizes[0]
  ((fewest(sizes, thickness) else 0) - rows) * spare_piece_cost + rows * row_cost
}

// Goes up a column from this row, for as long as the thickest plate tops a best stack.
spec fn last_thin_row(sizes: [ShimSize], remainder: Int, row: Int) -> Int {
  require sizes.size > 0, 0 <= remainder < sizes[0], row >= 0
  claim 0 <= result <= row and not is_best_top(sizes, result * sizes[0] + remainder, sizes[0])

  if row > 0 and is_best_top(sizes, row * sizes[0] + remainder, sizes[0]) {
    last_thin_row(sizes, remainder, row - 1)
  } else {
    row
  }
}

spec fn base(sizes: [ShimSize], remainder: Int) -> Int {
  opaque

  require sizes.size > 0, 0 <= remainder < sizes[0]
  claim remainder <= result < sizes[0] * sizes[0] and result % sizes[0] == remainder
  claim not is_best_top(sizes, result, sizes[0])

  row = last_thin_row(sizes, remainder, sizes[0] - 1)
  proof index_splits(row, remainder, sizes[0])
  row * sizes[0] + remainder
}

proof fn no_later_thin_row(sizes: [ShimSize], remainder: Int, row: Int, thin: Int) {
  require sizes.size > 0, 0 <= remainder < sizes[0], 0 <= thin <= row
  require not is_best_top(sizes, thin * sizes[0] + remainder, sizes[0])
  claim thin <= last_thin_row(sizes, remainder, row)

  if thin < row { no_later_thin_row(sizes, remainder, row - 1, thin) }
}

// A possible thickness shows that its column's base is possible, and it costs no less than that.
proof fn base_is_cheapest(sizes: [ShimSize], thickness: Int) {
  require is_thickest_first(sizes), fewest(sizes, thickness) is not none
  decreases thickness

  spec found = base(sizes, thickness % sizes[0])
  claim fewest(sizes, found) is not none and path_cost(sizes, found) <= path_cost(sizes, thickness)
  claim thickness <= found or is_best_top(sizes, thickness, sizes[0])

  thickest = sizes[0]
  if is_best_top(sizes, thickness, thickest) {
    adding_moves_along(thickest, thickest, thickness - thickest)
    base_is_cheapest(sizes, thickness - thickest)
  } else {
    halves_fit(sizes, thickness)
    no_later_thin_row(sizes, thickness % thickest, thickest - 1, thickness / thickest)
    if thickness < found {
      plates = found / thickest - thickness / thickest
      optimum.adding_shims(sizes, thickness, 0, plates - 1)
      optimum.adding_a_shim(sizes, found - thickest, 0)
    }
  }
}

// Neither half of a thin stack's cost can spill into the other.
proof fn halves_fit(sizes: [ShimSize], thickness: Int) {
  require is_thickest_first(sizes), not is_best_top(sizes, thickness, sizes[0])
  claim if fewest(sizes, thickness) is some(pieces) {
    0 <= thickness / sizes[0] <= pieces < sizes[0]
  }

  optimum.thin_stacks_are_short(sizes, thickness)
}

// What the search has to find for a column.
spec fn base_cost(sizes: [ShimSize], remainder: Int) -> Int {
  require can_search(sizes), 0 <= remainder < sizes[0]
  claim fewest(sizes, base(sizes, remainder)) is not none
  claim 0 <= result < unreached and result % spare_piece_cost == base(sizes, remainder) / sizes[0]

  proof base_is_cheapest(sizes, euclid.possible_with_remainder(sizes, remainder))
  proof halves_fit(sizes, base(sizes, remainder))

  path_cost(sizes, base(sizes, remainder))
}

// Whether a thickness is possible, and its best stacks have only thin shims from before `allowed`.
spec fn needs_only(sizes: [ShimSize], allowed: Int, thickness: Int) -> Bool {
  fewest(sizes, thickness) is not none and every position in 0..sizes.size {
    if is_best_top(sizes, thickness, sizes[position]) { 1 <= position < allowed }
  }
}

// Whether no cost is too low, and none is higher than that of a path of the sizes allowed so far.
spec fn has_searched(sizes: [ShimSize], allowed: Int, costs: [Int]) -> Bool {
  can_search(sizes)
    and costs.size == sizes[0]
    and (every remainder, cost in costs { base_cost(sizes, remainder) <= cost <= unreached })
    and every thickness in 0..sizes[0] * sizes[0] {
      if needs_only(sizes, allowed, thickness) {
        costs[thickness % sizes[0]] <= path_cost(sizes, thickness)
      }
    }
}

proof fn search_starts(sizes: [ShimSize], costs: [Int]) {
  require can_search(sizes), costs.size == sizes[0]
  require every remainder, cost in costs {
    cost == if remainder == 0 { 0 } else { unreached }
  }

  claim has_searched(sizes, 1, costs)

  base_is_cheapest(sizes, 0)
  prove every thickness in 1..sizes[0] * sizes[0] { not needs_only(sizes, 1, thickness) } by {
    if fewest(sizes, thickness) is not none {
      prove is_best_top(
        sizes,
        thickness,
        sizes[optimum.best_position(sizes, thickness, sizes.size)],
      )
    }
  }
}

proof fn search_goes_on(sizes: [ShimSize], position: Int, before: [Int], costs: [Int]) {
  require 1 <= position < sizes.size, has_searched(sizes, position, before)
  require is_settled(costs, sizes[position]), is_lowered(costs, before, sizes[position])
  claim has_searched(sizes, position + 1, costs)

  size = sizes[position]
  floor = Costs { costs: range_list(0, sizes[0]).map(remainder => base_cost(sizes, remainder)) }
  prove every remainder in 0..sizes[0] { is_settled_at(floor.costs, size, remainder) } by {
    bases_are_settled(sizes, position, remainder)
  }

  prove is_settled(floor.costs, size) and is_within(floor.costs, before)
  prove every thickness in 0..sizes[0] * sizes[0] {
    if needs_only(sizes, position + 1, thickness) {
      costs[thickness % sizes[0]] <= path_cost(sizes, thickness)
    }
  } by {
    path_was_tried(sizes, position, before, costs, thickness)
  }
}

proof fn bases_are_settled(sizes: [ShimSize], position: Int, remainder: Int) {
  require can_search(sizes), 1 <= position < sizes.size, 0 <= remainder < sizes[0]
  claim base_cost(sizes, next_remainder(sizes[position], sizes[0], remainder))
    <= base_cost(sizes, remainder) + step_cost(sizes[position], sizes[0], remainder)

  prove base_cost(sizes, remainder) >= 0

  under = base(sizes, remainder)
  optimum.adding_a_shim(sizes, under, position)
  base_is_cheapest(sizes, under + sizes[position])
}

// Shims of the new size come off the top, until a path of the earlier sizes is left.
proof fn path_was_tried(
  sizes: [ShimSize],
  position: Int,
  before: [Int],
  costs: [Int],
  thickness: Int,
) {
  require 1 <= position < sizes.size, has_searched(sizes, position, before)
  require is_settled(costs, sizes[position]), is_within(costs, before)
  require needs_only(sizes, position + 1, thickness), thickness < sizes[0] * sizes[0]
  decreases thickness
  claim costs[thickness % sizes[0]] <= path_cost(sizes, thickness)

  size = sizes[position]
  if is_best_top(sizes, thickness, size) {
    prove every under in 0..sizes.size {
      if is_best_top(sizes, thickness - size, sizes[under]) {
        is_best_top(sizes, thickness, sizes[under])
      }
    } by {
      optimum.can_rise(sizes, thickness, position, under)
    }

    path_was_tried(sizes, position, before, costs, thickness - size)
    adding_moves_along(size, sizes[0], thickness - size)
  }
}

proof fn search_finds_base(sizes: [ShimSize], costs: [Int], remainder: Int) {
  require has_searched(sizes, sizes.size, costs), 0 <= remainder < costs.size
  claim 0 <= costs[remainder] < unreached
  claim costs[remainder] % spare_piece_cost * sizes[0] + remainder == base(sizes, remainder)
}

proof fn repeats_past_bases(sizes: [ShimSize], point: Int) {
  require can_search(sizes),
    point >= 0,
    every remainder in 0..sizes[0] { base(sizes, remainder) < point }
  claim optimum.repeats_for_a_row(sizes, point)

  thickest = sizes[0]
  prove every thickness in point..point + thickest { is_best_top(sizes, thickness, thickest) } by {
    prove base_cost(sizes, thickness % thickest) >= 0
    found = base(sizes, thickness % thickest)
    plates = thickness / thickest - found / thickest
    optimum.adding_shims(sizes, found, 0, plates)
    base_is_cheapest(sizes, thickness)
  }
}
