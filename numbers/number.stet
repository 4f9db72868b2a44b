// Exact fractions of any size. Every range, step, error and result in the package is one of these.

part proofs/number

import big { Integer }

import ./ratio { Ratio }

// A Number is kept in lowest terms, with its sign on top, so `==` compares values.
pub type Number { pub readonly top: Integer, pub readonly bottom: Integer }
  claim @bottom.value() > 0

pub Number is Equal

// Prints every digit, as in 12.5. A number whose digits never end is printed as a fraction: 1/3.
pub Number is Shown {
  fn text(self) -> Text {
    places = @places() else return "{@top}/{@bottom}"
    @to_fixed(places, :down)
  }
}

pub spec fn Number.value(self) -> Ratio { Ratio { top: @top.value(), bottom: @bottom.value() } }

// The larger half of the fraction, which decides how long the number is.
pub spec fn Number.height(self) -> Int { max(@top.value().abs(), @bottom.value()) }

// One in the last of so many decimal places.
pub spec fn unit_of(places: Int) -> Ratio { Ratio { top: 1, bottom: big.power(10, places) } }

pub fn Number.from_int(n: Int) -> Number {
  claim result.value() == ratio.whole(n)

  Number.whole(Integer.from_int(n))
}

pub fn Number.whole(take n: Integer) -> Number {
  claim result.value() == ratio.whole((old n).value())

  Number { top: n, bottom: Integer.from_int(1) }
}

// Returns one in the last of so many decimal places, which is 0.01 for two.
pub fn Number.unit(places: Size) -> Number {
  claim result.value() == unit_of(places)

  Number { top: Integer.from_int(1), bottom: power_of_ten(places) }
}

// Reads a plain decimal, such as "12", "-0.50" or "+3.25". Returns none for anything else.
pub fn Number.read(text: Str) -> Number? {
  (whole, after_point) = text.cut('.')
  fraction = after_point else ""
  if after_point is not none and fraction.is_empty() { return none }
  if not (try whole.bytes.last()).is_digit() { return none }
  digits = try Integer.parse_decimal("{whole}{fraction}", text.size)
  lowest_terms(digits, power_of_ten(fraction.size))
}

pub fn Number.sign(self) -> Int {
  claim result == @value().top.sign()

  @top.sign()
}

pub fn Number.is_zero(self) -> Bool {
  claim result == (@value().top == 0)

  @top.is_zero()
}

pub fn Number.is_at_most(self, other: Number) -> Bool {
  claim result == @value().at_most(other.value())

  if @sign() != other.sign() { return @sign() < other.sign() }
  if @bottom.compare(other.bottom) == 0 { return @top.compare(other.top) <= 0 }
  @top.mul(other.bottom).compare(other.top.mul(@bottom)) <= 0
}

pub fn Number.is_below(self, other: Number) -> Bool {
  claim result == @value().below(other.value())

  not other.is_at_most(self)
}

pub fn Number.min(self, other: Number) -> Number {
  claim result.value() == @value().min(other.value())

  if @is_at_most(other) { self } else { other }
}

pub fn Number.max(self, other: Number) -> Number {
  claim result.value() == @value().max(other.value())

  if @is_at_most(other) { other } else { self }
}

pub fn Number.neg(self) -> Number {
  claim result.value() == @value().negated()

  Number { top: @top.neg(), bottom: copy @bottom }
}

pub fn Number.abs(self) -> Number {
  claim result.value() == @value().abs()

  Number { top: @top.abs(), bottom: copy @bottom }
}

pub fn Number.add(self, other: Number) -> Number {
  claim result.value().equal_to(@value().plus(other.value()))
  claim result.height() <= 2 * @height() * other.height() by { halves_multiply(self, other) }

  if @bottom.compare(other.bottom) == 0 { return lowest_terms(@top.add(other.top), copy @bottom) }
  lowest_terms(@top.mul(other.bottom).add(other.top.mul(@bottom)), @bottom.mul(other.bottom))
}

pub fn Number.sub(self, other: Number) -> Number {
  claim result.value().equal_to(@value().minus(other.value()))

  @add(other.neg())
}

pub fn Number.mul(self, other: Number) -> Number {
  claim result.value().equal_to(@value().times(other.value()))
  claim result.height() <= @height() * other.height() by { halves_multiply(self, other) }

  lowest_terms(@top.mul(other.top), @bottom.mul(other.bottom))
}

// Returns none if `other` is zero.
pub fn Number.div(self, other: Number) -> Number? {
  claim (result is none) == (other.value().top == 0)
  claim if result is some(quotient) {
    quotient.value().equal_to(@value().times(other.value().inverse()))
  }

  if other.is_zero() { none } else { @mul(other.inverse()) }
}

pub fn Number.inverse(self) -> Number {
  require not @is_zero()
  claim result.value() == @value().inverse()

  Number { top: if @top.negative { @bottom.neg() } else { @bottom }, bottom: @top.abs() }
}

// Returns how many times `step` goes into this number, rounded as `mode` says.
pub fn Number.count_of(self, step: Number, mode: Round) -> Integer {
  require step.sign() > 0
  claim result.value() == @value().count_of(step.value(), mode)

  (dividend, divisor) = (@top.mul(step.bottom), @bottom.mul(step.top))
  count = dividend.div_rounded(divisor, mode) else panic("the step isn't zero")
  proof ratio.rounded_quotient_is_unique(count.value(), dividend.value(), divisor.value(), mode)
  count
}

// Rounds to a multiple of `step`.
pub fn Number.round_to(self, step: Number, mode: Round) -> Number {
  require step.sign() > 0
  claim result.value().equal_to(@value().rounded(step.value(), mode))
  claim result.height() <= 2 * @height() * step.height() * step.height() by {
    count_is_short(self, step, mode)
  }

  Number.whole(@count_of(step, mode)).mul(step)
}

// Zero is a multiple of everything, and is the only multiple of zero.
pub fn Number.is_multiple_of(self, step: Number) -> Bool {
  claim result == @value().is_multiple_of(step.value())

  division = @top.mul(step.bottom).div_rem_floor(@bottom.mul(step.top)) else return @is_zero()
  proof if division.remainder.value() == 0 {
    ratio.multiple_by(@value(), division.quotient.value(), step.value())
  } else {
    prove every count: ratio.Whole { not ratio.is_count_of(@value(), count, step.value()) } by {
      scaling_keeps_order(
        count.value,
        division.quotient.value(),
        (@bottom.value() * step.top.value()).abs(),
      )
    }
  }

  division.remainder.is_zero()
}

// Returns the largest number that both are multiples of.
pub fn Number.common_step(self, other: Number) -> Number {
  claim @value().is_multiple_of(result.value()) and other.value().is_multiple_of(result.value())

  proof ratio.multiple_by(@value(), @value().top.sign(), @value().abs())
  if self == other { return @abs() }
  top = common_factor(@top.mul(other.bottom), other.top.mul(@bottom))
  step = lowest_terms(top, @bottom.mul(other.bottom))

  // The library's greatest common divisor isn't proved, so it's checked.
  if not (@is_multiple_of(step) and other.is_multiple_of(step)) {
    panic("a common factor divides both")
  }

  step
}

// Returns how many decimal places the number has, or none if its digits never end.
pub fn Number.places(self) -> Size? {
  claim if result is some(places) { @value().is_multiple_of(unit_of(places)) }

  twos = @bottom.magnitude.trailing_zeros() else panic("the bottom isn't zero")
  odd_part = @bottom.shr(twos)
  var fives = 0, power = Integer.from_int(1)
  while power.compare(odd_part) < 0 {
    invariant power.value() == big.power(5, fives)

    power = power.mul_int(5)
    fives += 1
  }

  if power.shl(twos) != @bottom { return none }
  proof places_are_enough(@value(), twos, fives, max(twos, fives))
  max(twos, fives)
}

// Returns how many digits come before the point, which is none for 0.5.
pub fn Number.whole_digits(self) -> Size {
  claim @value().abs().below(ratio.whole(big.power(10, result)))

  whole = @abs().count_of(Number.from_int(1), :floor)
  proof ratio.floor_is_within_one(@value().abs())
  proof digits_are_enough(whole.magnitude.value())
  if whole.is_zero() { 0 } else { whole.magnitude.decimal().size }
}

// Returns how many digits it takes to write the longer half of the fraction, or one fewer.
pub fn Number.length(self) -> Int {
  claim every digits: Size {
    if @height() <= big.power(10, digits) { result <= digits }
  } by {
    bits_for_digits(@top.magnitude.value(), digits)
    bits_for_digits(@bottom.magnitude.value(), digits)
  }

  max(@top.magnitude.bit_length(), @bottom.magnitude.bit_length()) * 301 / 1000
}

// Prints the number with exactly so many decimal places.
pub fn Number.to_fixed(self, places: Size, mode: Round) -> Text {
  count = @count_of(Number.unit(places), mode)
  sign = if count.negative { "-" } else { "" }
  digits = count.magnitude.decimal().pad_start(places + 1, '0')
  point = digits.size - places
  if places == 0 { "{sign}{digits}" } else { "{sign}{digits[..point]}.{digits[point..]}" }
}

fn power_of_ten(exponent: Size) -> Integer {
  claim result.value() == big.power(10, exponent)

  Integer.from_int(10).pow(exponent)
}

fn lowest_terms(take top: Integer, take bottom: Integer) -> Number {
  proved require bottom.value() > 0
  claim result.value().equal_to(Ratio { top: (old top).value(), bottom: (old bottom).value() })
  claim result.height() <= max((old top).value().abs(), (old bottom).value())

  if bottom.to_int() == 1 { return Number { top, bottom } }
  factor = common_factor(top, bottom)
  if factor.to_int() == 1 { return Number { top, bottom } }
  Number { top: exact_quotient(top, factor), bottom: exact_quotient(bottom, factor) }
}

fn common_factor(a: Integer, b: Integer) -> Integer {
  claim result.value() >= 0

  a.magnitude.gcd(b.magnitude).to_integer()
}

fn exact_quotient(n: Integer, factor: Integer) -> Integer {
  claim result.value() * factor.value() == n.value() and factor.value() != 0
  claim result.value().abs() <= n.value().abs()

  division = n.div_rem_floor(factor) else panic("a common factor isn't zero")
  if not division.remainder.is_zero() { panic("a common factor leaves no remainder") }
  division.quotient
}
