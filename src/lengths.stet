// Reads lengths in microns, millimeters and inches, and keeps them exact.
import big { Nat }
import system

pub table Unit | suffix: Str | microns: u64 {
  micron       | ""          | 1
  millimeter   | "mm"        | 1000
  inch         | "in"        | 25_400
}

// A tick is a micron, divided by 10 for each place. So 8128 ticks with one place are 812.8 microns.
pub data Length { ticks: Nat, places: Size }

// Returns what comes before a word's unit, and the unit.
pub fn split_unit(word: Str) -> (Str, Unit) {
  if word.strip_suffix(Unit.millimeter.suffix) is some(rest) { return (rest, :millimeter) }
  if word.strip_suffix(Unit.inch.suffix) is some(rest) { return (rest, :inch) }
  (word, :micron)
}

// Reads `800`, `0.8mm` or `.125in`.
pub fn parse(word: Str) -> Length? {
  (number, unit) = split_unit(word)
  parse_number(number, unit)
}

pub fn parse_number(number: Str, unit: Unit) -> Length? {
  if unit is :micron { return Length { ticks: try parse_digits(number), places: 0 } }

  (whole, after_point) = number.cut('.')
  if after_point == "" { return none }
  fraction = after_point else ""
  digits = try parse_digits(whole + fraction)
  Length { ticks: digits.mul(Nat.from_u64(unit.microns)), places: fraction.size }
}

fn parse_digits(digits: Str) -> Nat? { Nat.parse_decimal(digits, max_digits: system.no_limit) }
