import ./helpers { Small, number }

test "a decimal is read exactly, and printed without its trailing zeros" {
  expect "{number("-0012.500")}" == "-12.5"
  expect "{number("+7")} {number("-0.0")} {number("0.001")}" == "7 0 0.001"
  expect number("0.1").add(number("0.2")) == number("0.3")
}

test "only plain decimals are read" {
  expect Number.read(each("", "-", ".5", "-.5", "5.", "1.2.3", "1.-2", "1e3", " 1", "1,000"))
    is none
}

test "digits that never end are printed as a fraction" {
  expect "{number("-2/6")}" == "-1/3"
  expect number("1/3").places() is none and number("1/80").places() == 4
  expect number("-2/3").to_fixed(3, :half_even) == "-0.667"
  expect number("-0.001").to_fixed(2, :down) == "0.00"
}

test "a number's places are the fewest that hold it" (a: Small) {
  // A bottom below 256 has at most seven twos or fives.
  fewest = List.filled_by(8, n => n).find_where(n => a.top * Int(10).pow(n) % a.bottom == 0)
  expect a.number().places() == fewest
}

test "numbers may be wider than any machine word" {
  nines = number("9".repeat(40))
  expect "{nines.mul(nines)}" == "{"9".repeat(39)}8{"0".repeat(39)}1"
}

test "arithmetic agrees with fractions of Ints" (a: Small, b: Small) {
  left = Int(a.top) * b.bottom
  right = Int(b.top) * a.bottom
  bottom = Int(a.bottom) * b.bottom
  expect a.number().add(b.number()) == number("{left + right}/{bottom}")
  expect a.number().sub(b.number()) == number("{left - right}/{bottom}")
  expect a.number().mul(b.number()) == number("{Int(a.top) * b.top}/{bottom}")
  expect a.number().div(b.number()) == if right == 0 { none } else { number("{left}/{right}") }
  expect a.number().is_at_most(b.number()) == (left <= right)
  expect a.number().is_multiple_of(b.number())
    == if right == 0 { left == 0 } else { left % right == 0 }
  expect a.number().common_step(b.number()) == number("{left.gcd(right)}/{bottom}")
}

test "rounding agrees with that of Ints" (a: Small, mode: Round) {
  cents = Int(a.top).mul_div(100, a.bottom, mode) else panic("it's small")
  expect a.number().round_to(Number.unit(2), mode) == number("{cents}/100")
}

test "a printed decimal reads back as the same number" (count: Int, places: u8) {
  value = Number.from_int(count).mul(Number.unit(places))
  expect Number.read("{value}") == value and Number.read(value.to_fixed(places, :down)) == value
}
