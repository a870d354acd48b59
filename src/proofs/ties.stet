// Why following the choices gives the stack that wins every tie, with its layers in order.
part of stacks

// The best stack that always takes the thickest shim it can, in microns.
spec fn preferred(sizes: Sizes, steps: Int) -> [Int] {
  decreases steps

  if steps <= 0 { return [] }
  position = sizes.in_steps.find_where(size => optimum.is_best_top(sizes.in_steps, steps, size))
    else return []
  top = sizes.in_steps[position]
  [top * sizes.step] + preferred(sizes, steps - top)
}

spec fn Table.preferred(self, steps: Int) -> [Int] { preferred(@sizes, steps) }

spec fn Table.shim(self, position: Int) -> Int {
  (@sizes.in_steps.get(position) else 0) * @sizes.step
}

spec fn Table.run(self, position: Int, count: Int) -> [Int] { copies(@shim(position), count) }

// Whether the table's choice here, if it has one, is thinner than this shim.
spec fn Table.goes_on_thinner(self, steps: Int, microns: Int) -> Bool {
  @shim(@choices.item(steps) - 1) < microns
}

proof fn copies_add_up(shim: Int, count: Int, more: Int) {
  require count >= 0, more >= 0
  claim copies(shim, count) + copies(shim, more) == copies(shim, count + more)
}

proof fn choice_is_preferred(compiled: Table, steps: Int, position: Int, count: Int) {
  require 0 <= steps < compiled.repeat_point, 0 <= position < compiled.sizes.in_steps.size
  require compiled.choices.item(steps) == position + 1, count >= 0
  claim if compiled.is_genuine() {
    compiled.run(position, count) + compiled.preferred(steps)
      == compiled.run(position, count + 1)
        + compiled.preferred(steps - compiled.sizes.in_steps[position])
  }

  if compiled.is_genuine() {
    optimum.no_thicker_top(compiled.sizes.in_steps, steps, position)
  }
}

// A thicker shim further down could have been on top, and would have been chosen there.
proof fn choices_never_thicken(compiled: Table, steps: Int, position: Int) {
  require 0 <= position < compiled.sizes.in_steps.size, compiled.choices.item(steps) == position + 1
  require compiled.sizes.in_steps[position] <= steps < compiled.repeat_point

  spec under = steps - compiled.sizes.in_steps[position]
  claim if compiled.is_genuine() and compiled.choices.item(under) != position + 1 {
    compiled.goes_on_thinner(under, compiled.shim(position))
  }

  in_steps = compiled.sizes.in_steps
  next = compiled.choices.item(under) - 1
  if compiled.is_genuine() and next >= 0 {
    optimum.no_thicker_top(in_steps, steps, position)
    optimum.can_rise(in_steps, steps, position, next)
    prove every later in position + 1..in_steps.size { in_steps[later] < in_steps[position] }
  }
}

proof fn no_tie_starts_thicker(sizes: Sizes, shims: [Int]) {
  require every shim in shims { sizes.has(shim) }
  claim if optimum.fewest(sizes.in_steps, steps_in(sizes, shims)) == shims.size {
    not starts_thicker(shims, preferred(sizes, steps_in(sizes, shims)))
  }

  if shims.size > 0
      and optimum.fewest(sizes.in_steps, steps_in(sizes, shims)) == shims.size
      and sizes.in_steps.find_where(size => size * sizes.step == shims[0]) is some(position) {
    in_steps = sizes.in_steps
    steps = steps_in(sizes, shims)
    no_pile_beats_fewest(sizes, shims[1..])
    optimum.adding_a_shim(in_steps, steps_in(sizes, shims[1..]), position)
    no_tie_starts_thicker(sizes, shims[1..])
    if in_steps.find_where(size => optimum.is_best_top(in_steps, steps, size)) is some(first) {
      prove every later in first + 1..in_steps.size { in_steps[later] < in_steps[first] }
    }
  }
}

proof fn plates_are_preferred(compiled: Table, plates: Int, rest: Int) {
  require compiled.is_genuine(), compiled.are_repeats(plates, rest)
  claim compiled.preferred(plates * compiled.sizes.in_steps[0] + rest)
    == compiled.run(0, plates) + compiled.preferred(rest)

  in_steps = compiled.sizes.in_steps
  if plates > 0 {
    plates_are_preferred(compiled, plates - 1, rest)
    optimum.repeats_forever(in_steps, compiled.repeat_point, plates * in_steps[0] + rest)
  }
}

proof fn plates_and_rest_win_ties(compiled: Table, plates: Int, rest: Int) {
  require compiled.are_repeats(plates, rest)
  claim every pile: Pile {
    if compiled.is_genuine()
        and pile.is_from(compiled.sizes)
        and pile.shims.sum() == compiled.height(plates, rest)
        and compiled.fewest(rest) == pile.shims.size - plates {
      not starts_thicker(pile.shims, compiled.run(0, plates) + compiled.preferred(rest))
    }
  } by {
    if plates > 0 {
      optimum.each_row_is_one_plate(compiled.sizes.in_steps, compiled.repeat_point, rest, plates)
    }

    no_pile_beats_fewest(compiled.sizes, pile.shims)
    prove steps_in(compiled.sizes, pile.shims) == plates * compiled.sizes.in_steps[0] + rest
    no_tie_starts_thicker(compiled.sizes, pile.shims)
    plates_are_preferred(compiled, plates, rest)
  }
}
