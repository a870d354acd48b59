// Facts about greatest common divisors, for proofs. None of this runs.
import ./optimum { fewest }
import ./sizes { ShimSize, divides_all, has_no_common_divisor }

// A common divisor of two numbers that's also `x` of the first and `y` of the second.
spec data Bezout { divisor: Int, x: Int, y: Int }

spec fn bezout(a: Int, b: Int) -> Bezout {
  require a > 0, b >= 0
  decreases b
  claim 0 < result.divisor <= a and a % result.divisor == 0 and b % result.divisor == 0
  claim result.divisor == result.x * a + result.y * b

  if b == 0 { return Bezout { divisor: a, x: 1, y: 0 } }
  inner = bezout(b, a % b)
  Bezout { divisor: inner.divisor, x: inner.y, y: inner.x - a / b * inner.y }
}

// How many shims of one size leave this remainder.
pub spec fn count_for(size: ShimSize, modulus: ShimSize, remainder: Int) -> Int {
  claim 0 <= result < modulus / size.gcd(modulus)
  claim if 0 <= remainder < modulus and remainder % size.gcd(modulus) == 0 {
    result * size % modulus == remainder
  }

  found = bezout(size, modulus)
  divisor = size.gcd(modulus)
  prove divisor % found.divisor == 0
  proof count_is_right(size, modulus, divisor, found, remainder)
  (remainder / found.divisor * found.x).floor_mod(modulus / divisor)
}

proof fn count_is_right(size: Int, modulus: Int, divisor: Int, found: Bezout, remainder: Int) {
  require size > 0, modulus > 0, divisor > 0, size % divisor == 0, modulus % divisor == 0
  require found.divisor > 0,
    divisor % found.divisor == 0,
    found.divisor == found.x * size + found.y * modulus
  claim modulus / divisor > 0
  claim if 0 <= remainder < modulus and remainder % divisor == 0 {
    (remainder / found.divisor * found.x).floor_mod(modulus / divisor) * size % modulus == remainder
  }

  if 0 <= remainder < modulus and remainder % divisor == 0 { prove remainder % found.divisor == 0 }
}

// A thickness that can be made, and that leaves this remainder of the thickest plate.
pub spec fn possible_with_remainder(sizes: [ShimSize], remainder: Int) -> Int {
  opaque

  require sizes.size > 0, has_no_common_divisor(sizes), 0 <= remainder < sizes[0]
  claim fewest(sizes, result) is not none and result % sizes[0] == remainder

  prove divides_all(divisor_of_first(sizes, sizes.size), sizes)

  reaching(sizes, sizes.size, remainder)
}

spec fn divisor_of_first(sizes: [ShimSize], count: Int) -> ShimSize {
  require 1 <= count <= sizes.size
  claim every i in 0..count { sizes[i] % result == 0 }

  if count == 1 { return sizes[0] }
  earlier = divisor_of_first(sizes, count - 1)
  smaller = sizes[count - 1].gcd(earlier)
  prove every i in 0..count - 1 { sizes[i] % smaller == 0 }
  smaller
}

// The last of these sizes makes up what the divisor of the others leaves over, and they do the
// rest.
spec fn reaching(sizes: [ShimSize], count: Int, remainder: Int) -> Int {
  require 1 <= count <= sizes.size, 0 <= remainder < sizes[0]
  require remainder % divisor_of_first(sizes, count) == 0
  decreases count
  claim fewest(sizes, result) is not none and result % sizes[0] == remainder

  if count == 1 { return 0 }
  size = sizes[count - 1]
  divisor = divisor_of_first(sizes, count - 1)
  shims = count_for(size, divisor, remainder % divisor)
  prove remainder % divisor % size.gcd(divisor) == 0
  rest = (remainder - shims * size).floor_mod(sizes[0])
  proof rest_is_a_multiple(remainder, shims * size, sizes[0], divisor)
  under = reaching(sizes, count - 1, rest)
  proof optimum.adding_shims(sizes, under, count - 1, shims)
  proof division_is_unique(
    under + shims * size,
    sizes[0],
    under / sizes[0] - (remainder - shims * size).floor_div(sizes[0]),
    remainder,
  )
  under + shims * size
}

proof fn rest_is_a_multiple(wanted: Int, made: Int, modulus: Int, divisor: Int) {
  require wanted >= 0, made >= 0, modulus > 0, divisor > 0
  require modulus % divisor == 0, made % divisor == wanted % divisor
  claim (wanted - made).floor_mod(modulus) % divisor == 0
}
