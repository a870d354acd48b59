// Finds where the best stacks start to repeat, by shortest paths over remainders.
//
// Think of thicknesses as laid out in rows, each as long as the thickest plate, so that a column
// holds those with one remainder. The thickest plate moves a stack straight down a row. A thinner
// shim moves it to another column, and either reaches the next row too, or is a spare piece: one
// more than the rows alone would need. So far enough down a column, the best stack is the path of
// thinner shims that gets to that column with the fewest spare pieces, and then thickest plates.
part proofs/remainders, proofs/round_robin

import ./euclid
import ./optimum { fewest, is_best_top }
import ./sizes { ShimSize, has_no_common_divisor, is_thickest_first, max_size }

// A path's cost has its spare pieces in the high half and its rows in the low half. One comparison
// then picks the path with fewer spare pieces, and the thinner one if they tie.
const row_cost = 1
const spare_piece_cost = 1 << 32
const unreached = 1 << 62

// Returns the least thickness from which every thickness has a best stack with the thickest plate
// in it.
pub fn repeat_point(sizes: [ShimSize]) -> Int {
  proved require is_thickest_first(sizes), has_no_common_divisor(sizes)
  claim optimum.is_repeat_point(sizes, result)
  claim sizes[0] <= result <= sizes[0] * sizes[0]
  claim never panics
  claim terminates

  thickest = sizes[0]
  var costs = List.filled(thickest, unreached)
  costs[0] = 0
  proof search_starts(sizes, costs)
  for position in 1..sizes.size {
    invariant has_searched(sizes, position, costs)

    spec before = costs
    allow_size(edit costs, sizes[position])
    proof search_goes_on(sizes, position, before, costs)
  }

  var thickest_path = 0
  for remainder, cost in costs {
    // A column repeats from just past its base, so they all do from just past the thickest base.
    invariant every earlier in 0..remainder { base(sizes, earlier) <= thickest_path }
    invariant not is_best_top(sizes, thickest_path, thickest)

    proof search_finds_base(sizes, costs, remainder)
    if cost == unreached { panic("the sizes have a common divisor") }
    rows = cost % spare_piece_cost
    thickest_path = max(thickest_path, rows * thickest + remainder)
  }

  proof repeats_past_bases(sizes, thickest_path + 1)
  thickest_path + 1
}

// Lets the paths use one more size. This is Böcker and Lipták's round robin, which needs no
// priority queue: adding the size over and over leads around a cycle of remainders. One lap passes
// the cycle's cheapest, and the second only has to go on while it still finds something better.
fn allow_size(edit costs: [Int], size: ShimSize) {
  require size < costs.size
  proved require costs.size <= max_size, every cost in costs { 0 <= cost <= unreached }
  claim is_settled(costs, size) and is_lowered(costs, old costs, size)
  claim never panics
  claim terminates

  cycles = size.gcd(costs.size)
  lap = costs.size / cycles
  for start in 0..cycles {
    invariant every passed in 0..costs.size {
      if passed % cycles < start { is_settled_at(costs, size, passed) }
    }

    proof cycle_is_whole(size, costs.size, start)
    var remainder = start, cost = costs[start]
    for added in 0..2 * lap {
      invariant is_lowered(costs, old costs, size)
      invariant remainder == walked(size, costs.size, start, added)
        and 0 <= remainder < costs.size
        and cost == costs[remainder]
      invariant added < 2 * lap and if added >= lap { cost >= costs[start] }
      invariant every passed in 0..costs.size {
        if passed != remainder and is_passed(size, costs.size, start, added, passed) {
          is_settled_at(costs, size, passed)
        }
      }

      spec from = remainder
      spec before = costs
      proof walking_on(size, costs.size, start, added)
      remainder += size
      reaches_next_row = remainder >= costs.size
      if reaches_next_row { remainder -= costs.size }
      cost += if reaches_next_row { row_cost } else { spare_piece_cost }

      if added >= lap and cost >= costs[remainder] { break }
      cost = min(cost, costs[remainder])
      costs[remainder] = cost
      proof lowering_one(costs, before, old costs, size, from)
    }
  }
}
