// What a query asks for: a thickness, and how far from it a stack may be.
import big { Nat }
import ./lengths { Length, Rounding }

pub data Tolerance { under: Length, over: Length }

// Its lengths are all in the same ticks, which are fine enough to keep each of them exact.
pub data Request { thickness: Nat, under: Nat, over: Nat, places: Size }

pub fn Request.new(take thickness: Length, take tolerance: Tolerance) -> Request {
  Tolerance { under, over } = take tolerance
  places = max(thickness.places, max(under.places, over.places))
  Request {
    thickness: thickness.ticks_at(places),
    under: under.ticks_at(places),
    over: over.ticks_at(places),
    places,
  }
}

pub spec fn Request.ticks_in(self, microns: Int) -> Int {
  microns * lengths.ticks_per_micron(@places)
}

// Whether a stack of this many microns is in the request's range.
pub spec fn Request.allows(self, made: Int) -> Bool {
  @thickness.value() - @under.value() <= @ticks_in(made) <= @thickness.value() + @over.value()
}

// How many ticks a stack of this many microns is from the thickness.
pub spec fn Request.distance(self, made: Int) -> Int {
  (@ticks_in(made) - @thickness.value()).abs()
}

// The range's first and last whole microns, and the thickness in half microns.
pub spec fn Request.thinnest(self) -> Int {
  lengths.rounded(max(@thickness.value() - @under.value(), 0), @places, :up)
}

pub spec fn Request.thickest(self) -> Int {
  lengths.rounded(@thickness.value() + @over.value(), @places, :down)
}

pub spec fn Request.aim(self) -> Int { lengths.rounded(2 * @thickness.value(), @places, :up) }

pub fn Request.is_exact(self) -> Bool { @under.is_zero() and @over.is_zero() }

pub fn Request.microns(self, rounding: Rounding) -> Nat {
  lengths.to_microns(@thickness, @places, rounding)
}

// The range's ends are in microns too. It stops at 0.
pub fn Request.low(self, rounding: Rounding) -> Nat {
  lengths.to_microns(@thickness.checked_sub(@under) else Nat.zero(), @places, rounding)
}

pub fn Request.high(self, rounding: Rounding) -> Nat {
  lengths.to_microns(@thickness.add(@over), @places, rounding)
}

// The thickness in half microns, rounded up. Which of two stacks is nearer only changes at a half
// micron, where the thinner still wins, so this ranks them just as the exact thickness does.
pub fn Request.half_microns(self) -> Nat {
  lengths.to_microns(@thickness.add(@thickness), @places, :up)
}

// Reads `800`, which gets the given tolerance, or `800+5-10`, which has its own.
pub fn parse(word: Str, tolerance: Tolerance) -> Request? {
  claim if is_digits(word) {
    result is some(request)
      and request.thickness.value() == request.ticks_in(value_of_digits(word, 10))
  }

  claim every plus in 0..word.size {
    every minus in plus + 1..word.size {
      if has_own_tolerance(word, plus, minus) {
        result is some(request)
          and request.thickness.value() == value_of_digits(word[..plus], 10)
          and request.over.value() == value_of_digits(word[plus + 1..minus], 10)
          and request.under.value() == value_of_digits(word[minus + 1..], 10)
      }
    }
  }

  // Every other word is a bad one.
  claim result is none or is_digits(word) or any plus in 0..word.size {
    any minus in plus + 1..word.size { has_own_tolerance(word, plus, minus) }
  }

  if parse_microns(word) is some(microns) { return Request(microns, tolerance) }
  (thickness, sides) = word.cut('+')
  (over, under) = (try sides).cut('-')
  Request(try parse_microns(thickness), Tolerance {
    under: try parse_microns(try under),
    over: try parse_microns(over),
  })
}

pub fn parse_microns(word: Str) -> Length? {
  claim (result is not none) == is_digits(word)
  claim if result is some(microns) { microns.ticks.value() == value_of_digits(word, 10) }

  lengths.parse_number(word, :micron)
}

spec fn is_digits(word: [u8]) -> Bool {
  word.size > 0 and every digit in word { '0' <= digit <= '9' }
}

// Whether a word is three numbers, with a plus and a minus between them at these positions.
spec fn has_own_tolerance(word: [u8], plus: Int, minus: Int) -> Bool {
  0 <= plus < minus < word.size
    and word[plus] == '+'
    and word[minus] == '-'
    and is_digits(word[..plus])
    and is_digits(word[plus + 1..minus])
    and is_digits(word[minus + 1..])
}
