// The compiled table, and the answers that it gives.
import big { Nat }
import bytes { Bytes }
import ./choices { Choices }
import ./remainders
import ./sizes { ShimSize, Sizes }
import ./sweep { no_shim }

pub type Table {
  pub readonly sizes: Sizes,
  pub readonly repeat_point: Size,  // in steps
  pub readonly choices: Choices,
}
  claim @sizes.in_steps[0] <= @repeat_point <= @choices.size()

pub Table is Bytes { is_saved = true }

// Some shims of one size.
pub data Layer { microns: Int, count: Nat }

// The possible thicknesses on either side of an impossible one.
pub data Nearest { below: Nat, above: Nat }

pub type Answer = stack(List<Layer>) | impossible(Nearest)

// A table's choices don't lead down to 0, which can't happen to one that was compiled.
pub type BadChoice {}

pub fn compile(sizes: Sizes) -> Table {
  repeat_point = remainders.repeat_point(sizes.in_steps)
  Table { sizes, repeat_point, choices: sweep.best_choices(sizes.in_steps, repeat_point) }
}

pub fn Table.answer(self, microns: Nat) -> Answer {
  (steps, leftover) = divide(microns, @sizes.step)
  (plates, rest) = @take_off_repeats(steps)
  if leftover == 0 and @is_possible(rest) { return :stack(@layers(plates, rest)) }

  :impossible(Nearest {
    below: @in_microns(plates, @possible_through(rest)),
    above: @in_microns(plates, @possible_after(rest)),
  })
}

// Splits a thickness into some thickest plates, and a rest that's below the repeat point.
fn Table.take_off_repeats(self, steps: Nat) -> (Nat, Size) {
  last_row = @repeat_point - @thickest()
  beyond = steps.checked_sub(nat(last_row)) else return (Nat.zero(), small(steps))
  (plates, remainder) = divide(beyond, @thickest())
  (plates, last_row + remainder)
}

// Returns these thickest plates and a best stack for the rest, thickest layer first.
fn Table.layers(self, plates: Nat, rest: Size) -> List<Layer> {
  var layers = List<Layer>(), left = rest
  thickest_count = plates.add(nat(@take_run(0, edit left)))
  if not thickest_count.is_zero() { layers.push(@layer(0, thickest_count)) }

  while left > 0 {
    position = @choices.at(left) - 1
    if not (0 <= position < @sizes.in_steps.size) { fail BadChoice {} }
    layers.push(@layer(position, nat(@take_run(position, edit left))))
  }

  layers
}

// Takes off shims of one size for as long as the table chooses that size, and counts them.
fn Table.take_run(self, position: Size, edit left: Size) -> Size {
  size = @sizes.in_steps[position]
  var count: Size = 0
  while @choices.at(left) == position + 1 {
    if size > left { fail BadChoice {} }
    left -= size
    count += 1
  }

  count
}

fn Table.is_possible(self, steps: Size) -> Bool { steps == 0 or @choices.at(steps) != no_shim }

// With no choice at or below it, the nearest stack is the empty one.
fn Table.possible_through(self, steps: Size) -> Size { @choices.last_nonzero_through(steps) else 0 }

// Every thickness from the repeat point on is possible, so the first past the choices is too.
fn Table.possible_after(self, steps: Size) -> Size {
  @choices.first_nonzero_from(steps + 1) else @choices.size()
}

fn Table.layer(self, position: Size, take count: Nat) -> Layer {
  Layer { microns: @sizes.in_steps[position] * @sizes.step, count }
}

fn Table.in_microns(self, plates: Nat, rest: Size) -> Nat {
  plates.mul(nat(@thickest())).add(nat(rest)).mul(nat(@sizes.step))
}

fn Table.thickest(self) -> ShimSize { @sizes.in_steps[0] }

fn divide(number: Nat, divisor: ShimSize) -> (Nat, Size) {
  division = number.div_rem(nat(divisor)) else panic("a size is never 0")
  (division.quotient, small(division.remainder))
}

fn nat(number: Size) -> Nat { Nat.from_u64(u64(number)) }

fn small(number: Nat) -> Size {
  Size(number.to_u64() else panic("the number is known to be small"))
}
