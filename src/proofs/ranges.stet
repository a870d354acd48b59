// Why the best thickness in a window is the best in its whole range.
part of stacks

spec fn has_best_pile(sizes: Sizes, request: Request, made: Int) -> Bool {
  any pile: Pile {
    pile.is_from(sizes)
      and pile.shims.sum() == made
      and is_best_within(sizes, request, made, pile.shims.size)
  }
}

spec fn Table.can_search(self, window: Window) -> Bool {
  window.first < @repeat_point
    and 0 <= window.start < @sizes.step
    and 0 <= window.end <= @thickest() * @sizes.step
    and 0 <= window.aim <= 2 * @thickest() * @sizes.step
}

spec fn Table.is_window_on(self, request: Request, plates: Int, window: Window) -> Bool {
  low = request.low_value()
  row = @thickest() * @sizes.step
  @can_search(window)
    and @are_repeats(plates, window.first)
    and @height(plates, window.first) == low + window.start
    and window.aim == max(min(request.aim_value() - 2 * low, 2 * row), 0)
    and window.end == min(request.high_value() - low, row)
}

// How many microns a thickness is above the range's low end.
spec fn Table.rise(self, window: Window, steps: Int) -> Int {
  window.start + (steps - window.first) * @sizes.step
}

spec fn Table.is_in(self, window: Window, steps: Int) -> Bool {
  window.first <= steps < window.first + @thickest() and @rise(window, steps) <= window.end
}

spec fn Table.is_true_of(self, window: Window, best: Candidate?) -> Bool {
  if best is some(leader) {
    @fewest(leader.steps) == leader.pieces
      and leader.half_microns_off == (2 * @rise(window, leader.steps) - window.aim).abs()
  }
}

spec fn Table.is_no_better(self, window: Window, steps: Int, best: Candidate?) -> Bool {
  pieces = @fewest(steps) else return true
  leader = best else return false
  if leader.pieces != pieces { return leader.pieces < pieces }
  half_microns_off = (2 * @rise(window, steps) - window.aim).abs()
  leader.half_microns_off < half_microns_off
    or (leader.half_microns_off == half_microns_off and leader.steps <= steps)
}

spec fn Table.has_searched(self, window: Window, best: Candidate?) -> Bool {
  @is_true_of(window, best) and every steps in window.first..window.first + @thickest() {
    if @is_in(window, steps) { @is_no_better(window, steps, best) }
  }
}

spec fn Table.can_spare(self, steps: Int, extra: Int) -> Bool {
  any thinner in steps - extra..steps { @takes_fewer(thinner, steps) }
}

spec fn Table.takes_fewer(self, thinner: Int, steps: Int) -> Bool {
  @fewest(thinner) is some(fewer) and @fewest(steps) is some(pieces) and fewer < pieces
}

// Whether taking this many pieces off a best stack leaves a best stack for what's left.
spec fn Table.is_partway(self, steps: Int, left: Int, taken: Int) -> Bool {
  @fewest(left) is some(pieces)
    and @fewest(steps) == taken + pieces
    and @fewest(steps - left) is some(least)
    and least <= taken
}

proof fn one_plate_comes_off(compiled: Table, steps: Int) {
  require steps >= compiled.repeat_point
  claim if compiled.is_genuine() { compiled.is_partway(steps, steps - compiled.thickest(), 1) }

  if compiled.is_genuine() {
    optimum.repeats_forever(compiled.sizes.in_steps, compiled.repeat_point, steps)
    optimum.adding_a_shim(compiled.sizes.in_steps, 0, 0)
  }
}

proof fn top_can_come_off(compiled: Table, steps: Int, left: Int, taken: Int, position: Int) {
  require 0 <= left < compiled.repeat_point, 0 <= position < compiled.sizes.in_steps.size
  require compiled.choices.item(left) == position + 1
  claim if compiled.is_genuine() and compiled.is_partway(steps, left, taken) {
    compiled.takes_fewer(steps - compiled.sizes.in_steps[position], steps)
  }

  in_steps = compiled.sizes.in_steps
  optimum.joining_stacks(in_steps, steps - left, left - in_steps[position])
}

// Beyond the first row, any shim can be spared.
proof fn thicker_is_no_better(compiled: Table, window: Window, best: Candidate?, steps: Int) {
  require compiled.can_search(window), steps >= window.first
  require compiled.rise(window, steps) <= window.end
    or window.end == compiled.thickest() * compiled.sizes.step
  require compiled.has_searched(window, best)
  decreases steps
  claim if compiled.fewest(steps) is some(pieces) {
    best is some(leader)
      and leader.pieces <= pieces
      and if leader.pieces == pieces {
        compiled.is_in(window, steps) and compiled.is_no_better(window, steps, best)
      }
  }

  in_steps = compiled.sizes.in_steps
  if steps >= window.first + compiled.thickest() and compiled.fewest(steps) is not none {
    top = optimum.best_position(in_steps, steps, in_steps.size)
    thicker_is_no_better(compiled, window, best, steps - in_steps[top])
  }
}

proof fn plates_add_up(compiled: Table, plates: Int, rest: Int) {
  require compiled.is_genuine(), compiled.are_repeats(plates, rest)

  spec whole = compiled.fewest(plates * compiled.thickest() + rest)
  claim if compiled.fewest(rest) is some(pieces) { whole == plates + pieces } else { whole is none }

  if plates > 0 {
    optimum.each_row_is_one_plate(compiled.sizes.in_steps, compiled.repeat_point, rest, plates)
  }
}

proof fn rises_from_low(
  compiled: Table,
  request: Request,
  plates: Int,
  window: Window,
  steps: Int,
) {
  require compiled.is_window_on(request, plates, window)

  spec low = request.low_value()
  claim compiled.height(plates, steps) == low + compiled.rise(window, steps)
  claim (steps >= window.first) == (compiled.rise(window, steps) >= 0)
  claim (steps < window.first + compiled.thickest())
    == (compiled.rise(window, steps) < compiled.thickest() * compiled.sizes.step)
}

proof fn pile_is_no_better(
  compiled: Table,
  request: Request,
  plates: Int,
  window: Window,
  best: Candidate?,
  shims: [Int],
) {
  require compiled.is_genuine(), compiled.is_window_on(request, plates, window)
  require compiled.has_searched(window, best),
    if best is some(leader) { compiled.is_in(window, leader.steps) }
  require request.allows(shims.sum()), every shim in shims { compiled.sizes.has(shim) }
  claim best is some(leader)
    and is_as_good(
      request,
      compiled.height(plates, leader.steps),
      plates + leader.pieces,
      shims.sum(),
      shims.size,
    )

  no_pile_beats_fewest(compiled.sizes, shims)
  steps = steps_in(compiled.sizes, shims) - plates * compiled.thickest()
  plates_add_up(compiled, plates, steps)
  rises_from_low(compiled, request, plates, window, steps)
  thicker_is_no_better(compiled, window, best, steps)
  if best is some(leader) {
    made = compiled.height(plates, leader.steps)
    requests.half_microns_decide(request, made, shims.sum())
    requests.half_microns_decide(request, shims.sum(), made)
  }
}

proof fn window_decides(
  compiled: Table,
  request: Request,
  plates: Int,
  window: Window,
  best: Candidate?,
) {
  require compiled.is_window_on(request, plates, window)
  require if best is some(leader) { compiled.is_in(window, leader.steps) }
  require if compiled.is_genuine() { compiled.has_searched(window, best) }
  claim if best is some(leader) { request.allows(compiled.height(plates, leader.steps)) }
  claim if compiled.is_genuine() {
    match best {
      some(leader) => has_best_pile(compiled.sizes, request, compiled.height(plates, leader.steps))
      none => is_impossible_within(compiled.sizes, request)
    }
  }

  sizes = compiled.sizes
  if best is some(leader) {
    rises_from_low(compiled, request, plates, window, leader.steps)
    requests.ends_round_inward(request, compiled.height(plates, leader.steps))
    if compiled.is_genuine() {
      made = compiled.height(plates, leader.steps)
      prove every pile: Pile {
        if pile.is_from(sizes) and request.allows(pile.shims.sum()) {
          is_as_good(request, made, plates + leader.pieces, pile.shims.sum(), pile.shims.size)
        }
      } by {
        pile_is_no_better(compiled, request, plates, window, best, pile.shims)
      }

      plates_add_up(compiled, plates, leader.steps)
      winner = best_pile(sizes, plates * compiled.thickest() + leader.steps)
      prove winner.shims.sum() == made and is_best_within(sizes, request, made, winner.shims.size)
    }
  } else if compiled.is_genuine() {
    prove every pile: Pile {
      if pile.is_from(sizes) { not request.allows(pile.shims.sum()) }
    } by {
      if request.allows(pile.shims.sum()) {
        pile_is_no_better(compiled, request, plates, window, best, pile.shims)
      }
    }
  }
}

proof fn empty_range_is_impossible(sizes: Sizes, request: Request) {
  claim if request.high_value() < request.low_value() { is_impossible_within(sizes, request) }
}

proof fn neighbors_are_outside(compiled: Table, request: Request, nearest: Nearest) {
  spec below = nearest.below.value()
  spec above = nearest.above.value()

  require if compiled.is_genuine() {
    is_impossible_within(compiled.sizes, request)
      and are_neighbors(compiled.sizes, below, above)
      and below <= lengths.rounded(request.thickness.value(), request.places, :down) < above
  }

  claim if compiled.is_genuine() {
    request.ticks_in(below) < request.thickness.value() < request.ticks_in(above)
  }
}
