// What a query asks for: a thickness, and how far from it a stack may be.
part proofs/requests

import big { Nat }
import ./lengths { Length, Unit }

pub data Tolerance { under: Length, over: Length }

// Its lengths are all in the same ticks, which are fine enough to keep each of them exact.
pub data Request {
  thickness: Nat,
  under: Nat,
  over: Nat,
  places: Size,
  label: Text? = none,  // the thickness as it was written, if it had a unit
}

pub fn Request.new(
  take thickness: Length,
  take tolerance: Tolerance,
  take label: Text?,
) -> Request {
  claim (old thickness).equals(result.thickness.value(), result.places)
  claim (old tolerance).under.equals(result.under.value(), result.places)
  claim (old tolerance).over.equals(result.over.value(), result.places)
  claim result.label == old label

  Tolerance { under, over } = take tolerance
  places = max(thickness.places, max(under.places, over.places))
  Request {
    thickness: thickness.ticks_at(places),
    under: under.ticks_at(places),
    over: over.ticks_at(places),
    places,
    label,
  }
}

pub spec fn Request.ticks_in(self, microns: Int) -> Int {
  microns * lengths.ticks_per_micron(@places)
}

// Whether a stack of this many microns is in the request's range.
pub spec fn Request.allows(self, made: Int) -> Bool {
  @thickness.value() - @under.value() <= @ticks_in(made) <= @thickness.value() + @over.value()
}

// How many ticks a stack of this many microns is from the thickness.
pub spec fn Request.ticks_off(self, made: Int) -> Int {
  (@ticks_in(made) - @thickness.value()).abs()
}

// Whether two requests have the same thickness and tolerance, whatever their ticks.
pub spec fn Request.has_lengths_of(self, other: Request) -> Bool {
  other.ticks_in(@thickness.value()) == @ticks_in(other.thickness.value())
    and other.ticks_in(@under.value()) == @ticks_in(other.under.value())
    and other.ticks_in(@over.value()) == @ticks_in(other.over.value())
}

// What `low`, `high` and `aim` have to give, as plain integers for claims.
pub spec fn Request.low_value(self) -> Int {
  lengths.rounded(max(@thickness.value() - @under.value(), 0), @places, :up)
}

pub spec fn Request.high_value(self) -> Int {
  lengths.rounded(@thickness.value() + @over.value(), @places, :down)
}

pub spec fn Request.aim_value(self) -> Int { lengths.rounded(2 * @thickness.value(), @places, :up) }

pub fn Request.has_tolerance(self) -> Bool { not (@under.is_zero() and @over.is_zero()) }

// The thickness, less any fraction of a micron.
pub fn Request.whole_microns(self) -> Nat { lengths.to_microns(@thickness, @places, :down) }

// The range's first and last whole microns. It stops at 0. If it holds none, `low` is above `high`.
pub fn Request.low(self) -> Nat {
  claim result.value() == @low_value()

  lengths.to_microns(@thickness.checked_sub(@under) else Nat.zero(), @places, :up)
}

pub fn Request.high(self) -> Nat {
  claim result.value() == @high_value()

  lengths.to_microns(@thickness.add(@over), @places, :down)
}

// The thickness in half microns, rounded up. Which of two stacks is nearer only changes at a half
// micron, where the thinner still wins, so this ranks them just as the exact thickness does.
pub fn Request.aim(self) -> Nat {
  claim result.value() == @aim_value()

  lengths.to_microns(@thickness.add(@thickness), @places, :up)
}

// Reads `800` or `0.8mm`, which get the given tolerance, or `800+5-10` or `0.81+0.02-0.01mm`, which
// have their own.
pub fn parse(word: Str, tolerance: Tolerance) -> Request? {
  spec unit = lengths.unit_of(word)
  spec numbers = lengths.without_unit(word)
  claim if lengths.is_number(numbers, unit) {
    result is some(request)
      and request.is_for(numbers, unit)
      and tolerance.under.equals(request.under.value(), request.places)
      and tolerance.over.equals(request.over.value(), request.places)
  }

  claim every plus in 0..numbers.size {
    every minus in plus + 1..numbers.size {
      if has_own_tolerance(numbers, unit, plus, minus) {
        result is some(request)
          and request.is_for(numbers[..plus], unit)
          and lengths.means(numbers[plus + 1..minus], unit, request.over.value(), request.places)
          and lengths.means(numbers[minus + 1..], unit, request.under.value(), request.places)
      }
    }
  }

  // Every other word is a bad one.
  claim result is none or lengths.is_number(numbers, unit) or any plus in 0..numbers.size {
    any minus in plus + 1..numbers.size { has_own_tolerance(numbers, unit, plus, minus) }
  }

  (before_unit, written_unit) = lengths.split_unit(word)
  (number, sides) = before_unit.cut('+')
  (over, under) = (sides else return with_thickness(number, written_unit, tolerance)).cut('-')
  own = Tolerance {
    under: try lengths.parse_number(try under, written_unit),
    over: try lengths.parse_number(over, written_unit),
  }

  proof lengths.finer_ticks_mean_the_same(over, unit, own.over)
  proof lengths.finer_ticks_mean_the_same(under else "", unit, own.under)  // Both are exact.
  with_thickness(number, written_unit, own)
}

fn with_thickness(number: Str, unit: Unit, take tolerance: Tolerance) -> Request? {
  claim (result is not none) == lengths.is_number(number, unit)
  claim if result is some(request) {
    request.is_for(number, unit)
      and (old tolerance).under.equals(request.under.value(), request.places)
      and (old tolerance).over.equals(request.over.value(), request.places)
  }

  thickness = try lengths.parse_number(number, unit)
  label: Text? = if unit is :micron { none } else { number + unit.suffix }
  Request(thickness, tolerance, label)
}

// Whether this number is the request's thickness, and with its unit, the label.
spec fn Request.is_for(self, number: [u8], unit: Unit) -> Bool {
  lengths.means(number, unit, @thickness.value(), @places) and match @label {
    some(label) => unit is not :micron and label == number + unit.suffix
    none => unit is :micron and @thickness.value() == @ticks_in(value_of_digits(number, 10))
  }
}

// Whether these are three numbers, with a plus and a minus between them at these positions.
spec fn has_own_tolerance(numbers: [u8], unit: Unit, plus: Int, minus: Int) -> Bool {
  0 <= plus < minus < numbers.size
    and numbers[plus] == '+'
    and numbers[minus] == '-'
    and lengths.is_number(numbers[..plus], unit)
    and lengths.is_number(numbers[plus + 1..minus], unit)
    and lengths.is_number(numbers[minus + 1..], unit)
}
