// Why the round robin lowers each cost as far as one more size allows, and no further.
part of remainders

// A cost for each remainder.
spec data Costs { costs: List<Int> }

spec fn next_remainder(size: Int, columns: Int, remainder: Int) -> Int {
  if remainder + size >= columns { remainder + size - columns } else { remainder + size }
}

spec fn step_cost(size: Int, columns: Int, remainder: Int) -> Int {
  if remainder + size >= columns { row_cost } else { spare_piece_cost }
}

// Whether a shim on top of this remainder's path fails to improve on the one where it lands.
spec fn is_settled_at(costs: [Int], size: Int, remainder: Int) -> Bool {
  0 <= remainder < costs.size
    and 0 < size < costs.size
    and costs[next_remainder(size, costs.size, remainder)]
      <= costs[remainder] + step_cost(size, costs.size, remainder)
}

spec fn is_settled(costs: [Int], size: Int) -> Bool {
  every remainder in 0..costs.size { is_settled_at(costs, size, remainder) }
}

spec fn is_within(costs: [Int], limits: [Int]) -> Bool {
  costs.size == limits.size and every i in 0..costs.size { costs[i] <= limits[i] }
}

// Whether the costs have only come down, and by no more than this size accounts for.
spec fn is_lowered(costs: [Int], before: [Int], size: Int) -> Bool {
  is_within(costs, before) and (every cost in costs { cost >= 0 }) and every floor: Costs {
    if is_settled(floor.costs, size) and is_within(floor.costs, before) {
      is_within(floor.costs, costs)
    }
  }
}

proof fn lowering_one(costs: [Int], before: [Int], first: [Int], size: Int, from: Int) {
  require 0 < size < before.size, 0 <= from < before.size, is_lowered(before, first, size)

  spec to = next_remainder(size, before.size, from)

  require costs
    == before.with_item_at(to, min(before[to], before[from] + step_cost(size, before.size, from)))

  claim is_lowered(costs, first, size)
  claim every other in 0..costs.size {
    if other == from or (other != to and is_settled_at(before, size, other)) {
      is_settled_at(costs, size, other)
    }
  }
}

// The remainder that some shims lead to from `start`.
spec fn walked(size: Int, columns: Int, start: Int, added: Int) -> Int {
  opaque

  if columns > 0 { (start + added * size) % columns } else { 0 }
}

// Whether the walk has already gone on from this remainder.
spec fn is_passed(
  size: ShimSize,
  columns: ShimSize,
  start: Int,
  added: Int,
  remainder: Int,
) -> Bool {
  cycle = remainder % size.gcd(columns)
  cycle < start or (cycle == start and euclid.count_for(size, columns, remainder - start) < added)
}

proof fn walking_on(size: Int, columns: Int, start: Int, added: Int) {
  require 0 < size < columns, start >= 0, added >= 0
  claim walked(size, columns, start, added + 1)
    == next_remainder(size, columns, walked(size, columns, start, added))
}

proof fn adding_moves_along(size: Int, columns: Int, thickness: Int) {
  require 0 < size <= columns, thickness >= 0

  spec rows = thickness / columns + Int(thickness % columns + size >= columns)
  claim (thickness + size) % columns == next_remainder(size, columns, thickness % columns)
  claim (thickness + size) / columns == rows
}

// A lap passes every remainder of its cycle, and ends where it began.
proof fn cycle_is_whole(size: ShimSize, columns: ShimSize, start: Int) {
  require 0 <= start < size.gcd(columns)

  spec cycles = size.gcd(columns)
  spec lap = columns / cycles
  claim lap > 0 and start < columns
  claim walked(size, columns, start, 0) == start
  claim walked(size, columns, start, lap) == start
    and walked(size, columns, start, 2 * lap) == start
  claim every remainder in 0..columns {
    if remainder % cycles == start {
      walked(size, columns, start, euclid.count_for(size, columns, remainder - start)) == remainder
    }
  } by {
    prove start <= remainder and (remainder - start) % cycles == 0
    count = euclid.count_for(size, columns, remainder - start)
    division_is_unique(start + count * size, columns, count * size / columns, remainder)
  }

  division_is_unique(start + 2 * lap * size, columns, 2 * (size / cycles), start)
}
