// Arithmetic that mixes big numbers with small ones.
import big { Nat }
import ./sizes { ShimSize }

pub fn divide(number: Nat, divisor: ShimSize) -> (Nat, Size) {
  claim result.0.value() * divisor + result.1 == number.value() and result.1 < divisor

  // Most thicknesses fit in a word, where dividing is much quicker.
  if number.to_u64() is some(word) {
    return (Nat.from_u64(word / u64(divisor)), Size(word % u64(divisor)))
  }

  division = number.div_rem(nat(divisor)) else panic("a size is never 0")
  (division.quotient, small(division.remainder))
}

pub fn nat(number: Size) -> Nat { Nat.from_u64(u64(number)) }

fn small(number: Nat) -> Size {
  Size(number.to_u64() else panic("the number is known to be small"))
}

// How far `high` is above `low`, or the limit if that's less. Returns none if it's below.
pub fn rise_up_to(limit: Int, low: Nat, high: Nat) -> Int? {
  proved require limit >= 0
  claim (result is none) == (high.value() < low.value())
  claim if result is some(rise) { rise == min(high.value() - low.value(), limit) }

  rise = try high.checked_sub(low)
  if rise.to_u64() is some(word) and word < u64(limit) { Int(word) } else { limit }
}
