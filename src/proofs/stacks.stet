// Carries what's known of the table, which is in steps, over to piles of shims in microns.
part of stacks

spec fn Table.fewest(self, steps: Int) -> Int? { optimum.fewest(@sizes.in_steps, steps) }

// The microns in some thickest plates and a rest in steps.
spec fn Table.height(self, plates: Int, rest: Int) -> Int {
  (plates * @sizes.in_steps[0] + rest) * @sizes.step
}

// Counts a pile's steps, which shows that it can't do better than `fewest`.
spec fn steps_in(sizes: Sizes, shims: [Int]) -> Int {
  if shims.size == 0 { return 0 }
  steps_in(sizes, shims[1..]) + shims[0] / sizes.step
}

proof fn no_pile_beats_fewest(sizes: Sizes, shims: [Int]) {
  require every shim in shims { sizes.has(shim) }
  claim shims.sum() == steps_in(sizes, shims) * sizes.step
  claim optimum.fewest(sizes.in_steps, steps_in(sizes, shims)) is some(pieces)
    and pieces <= shims.size

  if shims.size > 0
      and sizes.in_steps.find_where(size => size * sizes.step == shims[0]) is some(position) {
    no_pile_beats_fewest(sizes, shims[1..])
    optimum.adding_a_shim(sizes.in_steps, steps_in(sizes, shims[1..]), position)
  }
}

spec fn best_pile(sizes: Sizes, steps: Int) -> Pile {
  decreases steps
  claim result.is_from(sizes)
  claim if optimum.fewest(sizes.in_steps, steps) is some(pieces) {
    result.shims.sum() == steps * sizes.step and result.shims.size == pieces
  }

  if steps <= 0 or optimum.fewest(sizes.in_steps, steps) is none { return Pile { shims: [] } }
  top = sizes.in_steps[optimum.best_position(sizes.in_steps, steps, sizes.in_steps.size)]
  Pile { shims: best_pile(sizes, steps - top).shims + [top * sizes.step] }
}

proof fn fewest_has_a_pile(sizes: Sizes, steps: Int) {
  require optimum.fewest(sizes.in_steps, steps) is not none
  claim can_make(sizes, steps * sizes.step)

  pile = best_pile(sizes, steps)
  prove pile.is_from(sizes) and pile.shims.sum() == steps * sizes.step
}

proof fn fewest_is_unbeaten(sizes: Sizes, steps: Int, pieces: Int) {
  require optimum.fewest(sizes.in_steps, steps) == pieces
  claim is_unbeaten(sizes, steps * sizes.step, pieces)

  prove every pile: Pile {
    if pile.is_from(sizes) and pile.shims.sum() == steps * sizes.step { pile.shims.size >= pieces }
  } by {
    no_pile_beats_fewest(sizes, pile.shims)
  }
}

proof fn a_gap_has_no_pile(sizes: Sizes, below: Int, above: Int) {
  require optimum.fewest(sizes.in_steps, below) is not none,
    optimum.fewest(sizes.in_steps, above) is not none
  require every steps in below + 1..above { optimum.fewest(sizes.in_steps, steps) is none }
  claim are_neighbors(sizes, below * sizes.step, above * sizes.step)

  fewest_has_a_pile(sizes, below)
  fewest_has_a_pile(sizes, above)  // Both ends of the gap can be made.
  prove every pile: Pile {
    if pile.is_from(sizes) {
      not (below * sizes.step < pile.shims.sum() < above * sizes.step)
    }
  } by {
    no_pile_beats_fewest(sizes, pile.shims)
  }
}

proof fn plates_and_rest_are_unbeaten(compiled: Table, plates: Int, rest: Int) {
  require compiled.are_repeats(plates, rest)
  claim if compiled.is_genuine() and compiled.fewest(rest) is some(pieces) {
    is_unbeaten(compiled.sizes, compiled.height(plates, rest), plates + pieces)
  }

  in_steps = compiled.sizes.in_steps
  if compiled.is_genuine() and compiled.fewest(rest) is some(pieces) {
    if plates > 0 {
      optimum.each_row_is_one_plate(in_steps, compiled.repeat_point, rest, plates)
    }

    fewest_is_unbeaten(compiled.sizes, plates * in_steps[0] + rest, plates + pieces)
  }
}

// With any plates at all, every step is possible, so the neighbors are just a step apart.
proof fn plates_keep_neighbors(compiled: Table, plates: Int, below: Int, rest: Int, above: Int) {
  require compiled.are_repeats(plates, rest)
  require below <= rest < above
  require if compiled.is_genuine() {
    compiled.fewest(below) is not none
      and (above >= compiled.repeat_point or compiled.fewest(above) is not none)
      and every steps in below + 1..above { compiled.fewest(steps) is none }
  }

  claim if compiled.is_genuine() {
    are_neighbors(compiled.sizes, compiled.height(plates, below), compiled.height(plates, above))
  }

  in_steps = compiled.sizes.in_steps
  if compiled.is_genuine() {
    if plates > 0 {
      optimum.each_row_is_one_plate(in_steps, compiled.repeat_point, rest, plates)
    }

    if plates > 0 {
      optimum.each_row_is_one_plate(in_steps, compiled.repeat_point, rest + 1, plates)
    }

    if above >= compiled.repeat_point {
      optimum.each_row_is_one_plate(in_steps, compiled.repeat_point, above, 0)
    }

    a_gap_has_no_pile(compiled.sizes, plates * in_steps[0] + below, plates * in_steps[0] + above)
  }
}
