fn length(ticks: u64, places: Size) -> Length { Length { ticks: Nat.from_u64(ticks), places } }

test "a number with no unit is whole microns" {
  expect parse("0800") == length(800, 0)
  expect parse("0.8") is none
}

test "millimeters and inches are converted exactly" {
  expect parse("2mm") == length(2000, 0)
  expect parse("1in") == length(25_400, 0)
  expect parse("00.8mm") == length(8000, 1)
  expect parse(".032in") == length(812_800, 3)
}

test "a point needs a digit after it, and a unit comes once, in lower case" {
  for word in [
    "", "mm", ".in", "5.mm", "1.2.3mm", "..5mm", "0.8MM", "1In", "1 mm", "1mmmm", "1inmm",
  ] {
    expect parse(word) is none
  }
}

test "a number has no sign, comma or exponent" {
  for word in ["-1mm", "+1mm", "1.-5mm", "0,8mm", "1_0mm", "1e3mm", "١mm"] {
    expect parse(word) is none
  }
}

table microns_from(ticks: u64, rounding: Rounding) -> u64 {
  800       | _        => 8
  801..=899 | :down    => 8
  801..=849 | :nearest => 8
  _         | _        => 9
}

test "ticks are rounded down, up, or to the nearest micron with a half going up" {
  ticks = u64(each(800, 801, 849, 850, 899, 900))
  rounding = each(Rounding.all)
  expect to_microns(Nat.from_u64(ticks), 2, rounding).to_u64() == microns_from(ticks, rounding)
}
