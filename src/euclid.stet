// Facts about greatest common divisors, for proofs. None of this runs.
import ./sizes { ShimSize }

// A common divisor of two numbers that's also `x` of the first and `y` of the second.
spec data Bezout { divisor: Int, x: Int, y: Int }

spec fn bezout(a: Int, b: Int) -> Bezout {
  require a > 0, b >= 0
  decreases b
  claim 0 < result.divisor <= a and a % result.divisor == 0 and b % result.divisor == 0
  claim result.divisor == result.x * a + result.y * b

  if b == 0 { return Bezout { divisor: a, x: 1, y: 0 } }
  inner = bezout(b, a % b)
  Bezout { divisor: inner.divisor, x: inner.y, y: inner.x - a / b * inner.y }
}

// How many shims of one size leave this remainder.
pub spec fn count_for(size: ShimSize, modulus: ShimSize, remainder: Int) -> Int {
  claim 0 <= result < modulus / size.gcd(modulus)
  claim if 0 <= remainder < modulus and remainder % size.gcd(modulus) == 0 {
    result * size % modulus == remainder
  }

  found = bezout(size, modulus)
  divisor = size.gcd(modulus)
  prove divisor % found.divisor == 0
  proof count_is_right(size, modulus, divisor, found, remainder)
  (remainder / found.divisor * found.x).floor_mod(modulus / divisor)
}

proof fn count_is_right(size: Int, modulus: Int, divisor: Int, found: Bezout, remainder: Int) {
  require size > 0, modulus > 0, divisor > 0, size % divisor == 0, modulus % divisor == 0
  require found.divisor > 0,
    divisor % found.divisor == 0,
    found.divisor == found.x * size + found.y * modulus
  claim modulus / divisor > 0
  claim if 0 <= remainder < modulus and remainder % divisor == 0 {
    (remainder / found.divisor * found.x).floor_mod(modulus / divisor) * size % modulus == remainder
  }

  lap = modulus / divisor
  prove lap > 0
  if 0 <= remainder < modulus and remainder % divisor == 0 {
    times = remainder / found.divisor
    prove remainder % found.divisor == 0
    prove remainder == times * found.x * size + times * found.y * modulus
    laps = (times * found.x).floor_div(lap)
    count = (times * found.x).floor_mod(lap)
    prove count == times * found.x - laps * lap
    prove lap * size == size / divisor * modulus
    rows = 0 - times * found.y - laps * (size / divisor)
    prove count * size == rows * modulus + remainder
    division_is_unique(count * size, modulus, rows, remainder)
  }
}
