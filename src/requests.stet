// What a query asks for: a thickness, and how far from it a stack may be. All of it is in microns.
import big { Nat }
import system

pub data Tolerance { under: Nat, over: Nat }

pub data Request { microns: Nat, tolerance: Tolerance }

// Whether a stack of this thickness is in the request's range.
pub spec fn Request.allows(self, made: Int) -> Bool {
  @microns.value() - @tolerance.under.value() <= made <= @microns.value() + @tolerance.over.value()
}

pub fn Request.is_exact(self) -> Bool { @tolerance.under.is_zero() and @tolerance.over.is_zero() }

// The range stops at 0.
pub fn Request.low(self) -> Nat { @microns.checked_sub(@tolerance.under) else Nat.zero() }

pub fn Request.high(self) -> Nat { @microns.add(@tolerance.over) }

// Reads `800`, which gets the given tolerance, or `800+5-10`, which has its own.
pub fn parse(word: Str, tolerance: Tolerance) -> Request? {
  claim if is_digits(word) {
    result is some(request)
      and request.microns.value() == value_of_digits(word, 10)
      and request.tolerance == tolerance
  }

  claim every plus in 0..word.size {
    every minus in plus + 1..word.size {
      if has_own_tolerance(word, plus, minus) {
        result is some(request)
          and request.microns.value() == value_of_digits(word[..plus], 10)
          and request.tolerance.over.value() == value_of_digits(word[plus + 1..minus], 10)
          and request.tolerance.under.value() == value_of_digits(word[minus + 1..], 10)
      }
    }
  }

  // Every other word is a bad one.
  claim result is none or is_digits(word) or any plus in 0..word.size {
    any minus in plus + 1..word.size { has_own_tolerance(word, plus, minus) }
  }

  if parse_microns(word) is some(microns) { return Request { microns, tolerance } }
  (thickness, sides) = word.cut('+')
  (over, under) = (try sides).cut('-')
  Request {
    microns: try parse_microns(thickness),
    tolerance: Tolerance { under: try parse_microns(try under), over: try parse_microns(over) },
  }
}

pub fn parse_microns(word: Str) -> Nat? {
  claim (result is not none) == is_digits(word)
  claim if result is some(microns) { microns.value() == value_of_digits(word, 10) }

  Nat.parse_decimal(word, max_digits: system.no_limit)
}

spec fn is_digits(word: [u8]) -> Bool {
  word.size > 0 and every digit in word { '0' <= digit <= '9' }
}

// Whether a word is three numbers, with a plus and a minus between them at these positions.
spec fn has_own_tolerance(word: [u8], plus: Int, minus: Int) -> Bool {
  0 <= plus < minus < word.size
    and word[plus] == '+'
    and word[minus] == '-'
    and is_digits(word[..plus])
    and is_digits(word[plus + 1..minus])
    and is_digits(word[minus + 1..])
}
