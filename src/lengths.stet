// Reads lengths in microns, millimeters and inches, and keeps them exact.
import big { Nat }
import system

pub table Unit | suffix: Str | microns: u64 {
  micron       | ""          | 1
  millimeter   | "mm"        | 1000
  inch         | "in"        | 25_400
}

// A tick is a micron, divided by 10 for each place. So 8128 ticks with one place are 812.8 microns.
pub data Length { ticks: Nat, places: Size }

pub type Rounding = down | up | nearest  // To the nearest, a half goes up.

pub spec fn ticks_per_micron(places: Int) -> Int {
  claim result >= 1

  Int(10).power(places)
}

pub spec fn Length.equals(self, ticks: Int, places: Int) -> Bool {
  @ticks.value() * ticks_per_micron(places) == ticks * ticks_per_micron(@places)
}

pub spec fn rounded(ticks: Int, places: Int, rounding: Rounding) -> Int {
  spec micron = ticks_per_micron(places)
  claim if ticks >= 0 {
    result >= 0 and match rounding {
      :down => 0 <= ticks - result * micron < micron
      :up => 0 <= result * micron - ticks < micron
      :nearest => -micron < 2 * (result * micron - ticks) <= micron
    }
  }

  divisor = ticks_per_micron(places)
  goes_up = match rounding {
    :down => false
    :up => ticks % divisor > 0
    :nearest => 2 * (ticks % divisor) >= divisor
  }

  ticks / divisor + if goes_up { 1 } else { 0 }
}

// Returns the same length in ticks that are at least as fine.
pub inline fn Length.ticks_at(take self, places: Size) -> Nat {
  proved require places >= @places
  claim result.value() == (old self).ticks.value() * ticks_per_micron(places - (old self).places)
  claim (old self).equals(result.value(), places)

  proof power_of_sum(10, places - @places, @places)
  if places == @places { take @ticks } else { @ticks.mul(one_micron(places - @places)) }
}

pub inline fn to_microns(take ticks: Nat, places: Size, rounding: Rounding) -> Nat {
  claim result.value() == rounded(old ticks.value(), places, rounding)

  if places == 0 { return ticks }

  micron = one_micron(places)
  division = ticks.div_rem(micron) else panic("a power of 10 is never 0")
  goes_up = match rounding {
    :down => false
    :up => not division.remainder.is_zero()
    :nearest => division.remainder.add(division.remainder).compare(micron) >= 0
  }

  if goes_up { division.quotient.add(Nat.from_u64(1)) } else { division.quotient }
}

fn one_micron(places: Size) -> Nat {
  claim result.value() == ticks_per_micron(places)

  proof powers_agree(places)
  Nat.from_u64(10).pow(places)
}

// Returns what comes before a word's unit, and the unit.
pub fn split_unit(word: Str) -> (Str, Unit) {
  claim result.0 == without_unit(word) and result.1 == unit_of(word)

  if word.strip_suffix(Unit.millimeter.suffix) is some(rest) { return (rest, :millimeter) }
  if word.strip_suffix(Unit.inch.suffix) is some(rest) { return (rest, :inch) }
  (word, :micron)
}

// Reads `800`, `0.8mm` or `.125in`.
pub fn parse(word: Str) -> Length? {
  claim (result is not none) == is_number(without_unit(word), unit_of(word))
  claim if result is some(length) {
    means(without_unit(word), unit_of(word), length.ticks.value(), length.places)
  }

  (number, unit) = split_unit(word)
  parse_number(number, unit)
}

pub fn parse_number(number: Str, unit: Unit) -> Length? {
  claim (result is not none) == is_number(number, unit)
  claim if result is some(length) { means(number, unit, length.ticks.value(), length.places) }

  if unit is :micron { return Length { ticks: try parse_digits(number), places: 0 } }

  (whole, after_point) = number.cut('.')
  if after_point == "" { return none }
  fraction = after_point else ""
  digits = try parse_digits(whole + fraction)
  Length { ticks: digits.mul(Nat.from_u64(unit.microns)), places: fraction.size }
}

fn parse_digits(digits: Str) -> Nat? { Nat.parse_decimal(digits, max_digits: system.no_limit) }

// The rest says what a word means. It has the units' own figures, so that a slip in Unit is caught.
pub spec fn unit_of(word: [u8]) -> Unit {
  if word.ends_with("mm") { :millimeter } else if word.ends_with("in") { :inch } else { :micron }
}

pub spec fn without_unit(word: [u8]) -> [u8] {
  if unit_of(word) is :micron { word } else { word[..word.size - 2] }
}

// With a unit, a number may have one point, which needs a digit after it.
pub spec fn is_number(number: [u8], unit: Unit) -> Bool {
  point = point_in(number)
  number.size > 0
    and (point == number.size or (unit is not :micron and point < number.size - 1))
    and every at, digit in number { at == point or '0' <= digit <= '9' }
}

// Whether a number in this unit is exactly these ticks.
pub spec fn means(number: [u8], unit: Unit, ticks: Int, places: Int) -> Bool {
  point = point_in(number)
  fraction = number[min(point + 1, number.size)..]
  microns = match unit {
    :micron => 1
    :millimeter => 1000
    :inch => 25_400
  }

  value_of_digits(number[..point] + fraction, 10) * microns * ticks_per_micron(places)
    == ticks * Int(10).power(fraction.size)
}

spec fn point_in(number: [u8]) -> Int { number.find('.') else number.size }

pub proof fn finer_ticks_mean_the_same(number: [u8], unit: Unit, length: Length) {
  require means(number, unit, length.ticks.value(), length.places)
  claim every ticks: Int {
    every places: Int {
      if length.equals(ticks, places) { means(number, unit, ticks, places) }
    }
  }
}

// big has its own definition of a power.
proof fn powers_agree(places: Int) {
  require places >= 0
  decreases places
  claim big.power(10, places) == Int(10).power(places)

  if places > 0 { powers_agree(places - 1) }
}
