// Why a number has no more places and digits than it's said to.

part of number

proof fn places_are_enough(x: Ratio, twos: Int, fives: Int, places: Int) {
  require 0 <= twos <= places, 0 <= fives <= places
  require x.bottom == big.power(5, fives) * big.power(2, twos)
  claim x.is_multiple_of(unit_of(places))

  tens_are_twos_and_fives(places)
  big.exponents_add(2, twos, places - twos)
  big.exponents_add(5, fives, places - fives)
  rest = big.power(2, places - twos) * big.power(5, places - fives)
  ratio.multiple_by(x, x.top * rest, unit_of(places))
}

pub proof fn more_places_suffice(x: Ratio, places: Int, more: Int) {
  require 0 <= places <= more, x.is_multiple_of(unit_of(places))
  claim x.is_multiple_of(unit_of(more))

  big.exponents_add(10, places, more - places)
  ratio.multiple_by(unit_of(places), big.power(10, more - places), unit_of(more))
  ratio.multiples_chain(x, unit_of(places), unit_of(more))
}

proof fn tens_are_twos_and_fives(n: Int) {
  require n >= 0
  decreases n
  claim big.power(10, n) == big.power(2, n) * big.power(5, n)

  if n > 0 { tens_are_twos_and_fives(n - 1) }
}

proof fn digits_are_enough(n: Int) {
  require n >= 0
  decreases n
  claim n < big.power(10, decimal(n).size)

  if n >= 10 { digits_are_enough(n / 10) }
}

proof fn halves_multiply(a: Number, b: Number) {
  spec most = a.height() * b.height()

  claim (a.top.value() * b.top.value()).abs() <= most
  claim (a.top.value() * b.bottom.value()).abs() <= most
  claim (b.top.value() * a.bottom.value()).abs() <= most
  claim a.bottom.value() * b.bottom.value() <= most
  claim a.height() <= most and b.height() <= most

  // Each half of one, times each half of the other.
  product_is_bounded(a.top.value(), b.top.value(), a.height(), b.height())
  product_is_bounded(a.top.value(), b.bottom.value(), a.height(), b.height())     // the second pair
  product_is_bounded(a.bottom.value(), b.top.value(), a.height(), b.height())     // the third pair
  product_is_bounded(a.bottom.value(), b.bottom.value(), a.height(), b.height())  // the fourth pair
}

proof fn product_is_bounded(a: Int, b: Int, most_a: Int, most_b: Int) {
  require a.abs() <= most_a, b.abs() <= most_b
  claim (a * b).abs() <= most_a * most_b
}

proof fn count_is_short(x: Number, step: Number, mode: Round) {
  require step.top.value() > 0
  claim max(x.value().count_of(step.value(), mode).abs(), 1) <= 2 * x.height() * step.height()

  dividend = x.top.value() * step.bottom.value()
  quotient_is_no_larger(
    x.value().count_of(step.value(), mode),
    dividend,
    x.bottom.value() * step.top.value(),
  )
}

proof fn quotient_is_no_larger(quotient: Int, dividend: Int, divisor: Int) {
  require -divisor < quotient * divisor - dividend < divisor
  claim quotient.abs() <= dividend.abs()
}

// A digit takes less than 196/59 bits, since 10^59 is below 2^196.
proof fn bits_for_digits(n: Int, digits: Int) {
  require 0 <= n <= big.power(10, digits), digits >= 0
  claim 59 * (big.bit_size(n) - 1) <= 196 * digits

  if n > 0 {
    bits = big.bit_size(n) - 1
    big.bit_size_lower_bound(n)

    // The laws below are about `Int.power`, and the claim is about `big.power`.
    powers_agree(2, bits)
    powers_agree(10, digits)
    power_grows_with_base(Int(2).power(bits), Int(10).power(digits), 59)
    power_of_power(2, bits, 59)
    power_of_power(10, digits, 59)
    power_of_power(10, 59, digits)
    power_grows_with_base(Int(10).power(59), Int(2).power(196), digits)
    power_of_power(2, 196, digits)
    power_grows_with_exponent(2, 196 * digits, 59 * bits)
  }
}

proof fn powers_agree(base: Int, n: Int) {
  require n >= 0
  claim big.power(base, n) == base.power(n)
}
