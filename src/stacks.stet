// The compiled table, and how it answers one exact thickness. src/compiling.stet makes a table, and
// src/ranges.stet searches one within a tolerance.
part compiling, ranges, proofs/ranges, proofs/stacks, proofs/ties

import big { Nat }
import bytes { Bytes }
import ./answers {
  Answer, Layer, Nearest, Pile, adds_up, are_neighbors, can_make, copies, is_as_good,
  is_best_within, is_impossible_within, is_in_order, is_right, is_right_within, is_unbeaten,
  shims_in, starts_thicker, total_microns, total_pieces,
}
import ./choices { Choices }
import ./lengths
import ./naturals { divide, nat, rise_up_to }
import ./optimum
import ./remainders
import ./requests { Request }
import ./sizes { ShimSize, Sizes, has_no_common_divisor }
import ./sweep { no_shim }

pub type Table {
  pub readonly sizes: Sizes,
  pub readonly repeat_point: Size,  // in steps
  pub readonly choices: Choices,
}
  claim @sizes.in_steps[0] <= @repeat_point <= @choices.size()

pub Table is Bytes { is_saved = true }

// A table's choices don't lead down to 0, which can't happen to one that was compiled.
pub type BadChoice {}

// What `compile` guarantees. It isn't a claim on the type, since a reader could only test it by
// compiling the table again.
pub spec fn Table.is_genuine(self) -> Bool {
  optimum.repeats_for_a_row(@sizes.in_steps, @repeat_point) and every steps in 0..@choices.size() {
    sweep.is_best_choice(@sizes.in_steps, steps, @choices.item(steps))
  }
}

// Whether these thickest plates, if there are any, only repeat the best stack for this rest. They
// do if the first of them brings it to the repeat point or beyond.
spec fn Table.are_repeats(self, plates: Int, rest: Int) -> Bool {
  plates == 0 or (plates > 0 and rest >= @repeat_point - @thickest())
}

pub fn Table.answer(self, microns: Nat) -> Answer {
  claim if @is_genuine() { succeeds and is_right(result, @sizes, microns.value()) }

  // Not even a forged table can set a die at the wrong height.
  claim if succeeds and result is :stack(layers) { adds_up(layers, @sizes, microns.value()) }
  claim never panics except ["deep recursion"]  // big recurses, on halves of its numbers.
  claim terminates

  (steps, leftover) = divide(microns, @sizes.step)
  (plates, rest) = @take_off_repeats(steps)
  if leftover == 0 and @is_possible(rest) {
    proof plates_and_rest_are_unbeaten(self, plates.value(), rest)
    proof plates_and_rest_win_ties(self, plates.value(), rest)
    return :stack(@layers(plates, rest))
  }

  :impossible(@neighbors(plates, rest))
}

// The nearest possible thicknesses at or below some thickest plates and a rest, and above them.
fn Table.neighbors(self, plates: Nat, rest: Size) -> Nearest {
  proved require rest < @repeat_point, @are_repeats(plates.value(), rest)
  claim if @is_genuine() {
    are_neighbors(@sizes, result.below.value(), result.above.value())
      and result.below.value() <= @height(plates.value(), rest)
      and result.above.value() >= @height(plates.value(), rest + 1)
      and if @fewest(rest) is none { result.below.value() < @height(plates.value(), rest) }
  }

  below = @possible_through(rest)
  above = @possible_after(rest)
  proof plates_keep_neighbors(self, plates.value(), below, rest, above)
  Nearest { below: @in_microns(plates, below), above: @in_microns(plates, above) }
}

// Splits a thickness into some thickest plates, and a rest that's below the repeat point.
fn Table.take_off_repeats(self, steps: Nat) -> (Nat, Size) {
  claim result.0.value() * @thickest() + result.1 == steps.value() and result.1 < @repeat_point
  claim @are_repeats(result.0.value(), result.1)

  last_row = @repeat_point - @thickest()
  if steps.to_u64() is some(word) {
    if word < u64(last_row) { return (Nat.zero(), Size(word)) }
    past = word - u64(last_row)
    return (Nat.from_u64(past / u64(@thickest())), last_row + Size(past % u64(@thickest())))
  }

  beyond = steps.checked_sub(nat(last_row)) else panic("the repeat point fits in a word")
  (plates, remainder) = divide(beyond, @thickest())
  (plates, last_row + remainder)
}

// Returns these thickest plates and a best stack for the rest, thickest layer first.
fn Table.layers(self, plates: Nat, rest: Size) -> List<Layer> {
  proved require rest < @repeat_point
  claim if succeeds { adds_up(result, @sizes, @height(plates.value(), rest)) }
  claim if @is_genuine() and @fewest(rest) is some(pieces) {
    succeeds and total_pieces(result) == plates.value() + pieces
  }

  claim if @is_genuine() and succeeds {
    is_in_order(result) and shims_in(result) == @run(0, plates.value()) + @preferred(rest)
  }

  var layers = List<Layer>(), left = rest
  thickest_count = plates.add(nat(@take_run(0, edit left)))
  spec all_plates = thickest_count.value()
  proof copies_add_up(@shim(0), plates.value(), all_plates - plates.value())
  if not thickest_count.is_zero() { layers.push(@layer(0, thickest_count)) }
  prove shims_in(layers) == @run(0, all_plates)

  while left > 0 {
    decreases left
    invariant left <= rest and adds_up(layers, @sizes, @height(plates.value(), rest - left))
    invariant if @is_genuine() and @fewest(rest) is some(pieces) {
      @fewest(left) == plates.value() + pieces - total_pieces(layers)
    }

    invariant if @is_genuine() {
      shims_in(layers) + @preferred(left) == @run(0, plates.value()) + @preferred(rest)
    }

    invariant if @is_genuine() {
      is_in_order(layers)
        and if layers.last() is some(layer) { @goes_on_thinner(left, layer.microns) }
    }

    position = @chosen_position(left)
    layers.push(@layer(position, nat(@take_run(position, edit left))))
  }

  layers
}

// The position among the sizes of the shim that the table puts on top of this thickness.
fn Table.chosen_position(self, steps: Size) -> Size {
  proved require steps < @repeat_point
  claim succeeds == (1 <= @choices.item(steps) <= @sizes.in_steps.size)
  claim if succeeds { result == @choices.item(steps) - 1 }

  position = @choices.at(steps) - 1
  if not (0 <= position < @sizes.in_steps.size) { fail BadChoice {} }
  position
}

// Takes off shims of one size for as long as the table chooses that size, and counts them.
fn Table.take_run(self, position: Size, edit left: Size) -> Size {
  proved require position < @sizes.in_steps.size, left < @repeat_point
  claim if succeeds { left == old left - result * @sizes.in_steps[position] }
  claim if succeeds and @choices.item(old left) == position + 1 { left < old left }
  claim if @is_genuine() and @fewest(old left) is some(pieces) {
    succeeds and @fewest(left) == pieces - result
  }

  claim if @is_genuine() and succeeds {
    @preferred(old left) == @run(position, result) + @preferred(left)
  }

  claim if @is_genuine() and succeeds and result > 0 { @goes_on_thinner(left, @shim(position)) }

  size = @sizes.in_steps[position]
  var count: Size = 0
  while @choices.at(left) == position + 1 {
    // The shims that have come off and what's left still make the same thickness.
    invariant left == old left - count * size

    // They also still make the same stack.
    invariant if @is_genuine() {
      @preferred(old left) == @run(position, count) + @preferred(left)
    }

    invariant if @is_genuine() and count > 0 and @choices.item(left) != position + 1 {
      @goes_on_thinner(left, @shim(position))
    }

    if size > left { fail BadChoice {} }
    proof choice_is_preferred(self, left, position, count)
    proof choices_never_thicken(self, left, position)
    left -= size
    count += 1
  }

  count
}

fn Table.is_possible(self, steps: Size) -> Bool { steps == 0 or @choices.at(steps) != no_shim }

// With no choice at or below it, the nearest stack is the empty one.
fn Table.possible_through(self, steps: Size) -> Size { @choices.last_nonzero_through(steps) else 0 }

// Every thickness from the repeat point on is possible, so the first past the choices is too.
fn Table.possible_after(self, steps: Size) -> Size {
  @choices.first_nonzero_from(steps + 1) else @choices.size()
}

fn Table.layer(self, position: Size, take count: Nat) -> Layer {
  Layer { microns: @sizes.in_steps[position] * @sizes.step, count }
}

fn Table.in_microns(self, plates: Nat, rest: Size) -> Nat {
  claim result.value() == @height(plates.value(), rest)

  // Most thicknesses fit in a word, which saves making a big number for each part.
  if plates.to_u64() is some(count)
      and u64.of((i128(count) * @thickest() + rest) * @sizes.step) is some(word) {
    return Nat.from_u64(word)
  }

  plates.mul(nat(@thickest())).add(nat(rest)).mul(nat(@sizes.step))
}

// The thickest plate, in steps.
fn Table.thickest(self) -> ShimSize { @sizes.in_steps[0] }
