// Fractions as the proofs see them, and the laws that they follow. None of this is compiled.
//
// A Ratio isn't reduced, so two of them can be `equal_to` each other without being `==`. Most
// definitions are opaque, so that other modules reason by the laws and not by cross-multiplying.

import big

pub spec data Ratio { top: Int, bottom: Int } where bottom > 0

pub spec fn whole(n: Int) -> Ratio { Ratio { top: n, bottom: 1 } }

pub spec fn Ratio.at_most(self, other: Ratio) -> Bool {
  opaque

  @top * other.bottom <= other.top * @bottom
}

pub spec fn Ratio.below(self, other: Ratio) -> Bool { not other.at_most(self) }

pub spec fn Ratio.equal_to(self, other: Ratio) -> Bool { @at_most(other) and other.at_most(self) }

pub spec fn Ratio.negated(self) -> Ratio { Ratio { top: -@top, bottom: @bottom } }

pub spec fn Ratio.abs(self) -> Ratio {
  if @top < 0 { @negated() } else { self }
}

pub spec fn Ratio.min(self, other: Ratio) -> Ratio {
  if @at_most(other) { self } else { other }
}

pub spec fn Ratio.max(self, other: Ratio) -> Ratio {
  if @at_most(other) { other } else { self }
}

pub spec fn Ratio.plus(self, other: Ratio) -> Ratio {
  opaque

  Ratio { top: @top * other.bottom + other.top * @bottom, bottom: @bottom * other.bottom }
}

pub spec fn Ratio.minus(self, other: Ratio) -> Ratio { @plus(other.negated()) }

pub spec fn Ratio.times(self, other: Ratio) -> Ratio {
  opaque

  claim (result.top == 0) == (@top == 0 or other.top == 0)
  claim if @top >= 0 and other.top >= 0 { result.top >= 0 }

  Ratio { top: @top * other.top, bottom: @bottom * other.bottom }
}

// Zero has no inverse, and whatever uses this tests for that.
pub spec fn Ratio.inverse(self) -> Ratio {
  if @top == 0 { return self }
  if @top > 0 {
    Ratio { top: @bottom, bottom: @top }
  } else {
    Ratio { top: -@bottom, bottom: -@top }
  }
}

// How many times a positive step goes into this, rounded as `mode` says.
pub spec fn Ratio.count_of(self, step: Ratio, mode: Round) -> Int {
  opaque

  if step.top <= 0 {
    0
  } else {
    rounded_quotient(@top * step.bottom, @bottom * step.top, mode)
  }
}

pub spec fn rounded_quotient(dividend: Int, divisor: Int, mode: Round) -> Int {
  opaque

  require divisor > 0
  claim big.is_rounded_quotient(result, dividend, divisor, mode)

  lower = dividend.floor_div(divisor)
  if big.is_rounded_quotient(lower, dividend, divisor, mode) { lower } else { lower + 1 }
}

pub spec fn Ratio.rounded(self, step: Ratio, mode: Round) -> Ratio {
  opaque

  whole(@count_of(step, mode)).times(step)
}

pub spec data Whole { value: Int }

pub spec fn Ratio.is_multiple_of(self, step: Ratio) -> Bool {
  opaque

  any count: Whole { is_count_of(self, count, step) }
}

pub spec fn is_count_of(x: Ratio, count: Whole, step: Ratio) -> Bool {
  opaque

  x.top * step.bottom == count.value * step.top * x.bottom
}

// The laws of order, which the prover applies by itself.

pub proof fn order_is_total(a: Ratio, b: Ratio) {
  about a.at_most(b)
  claim a.at_most(b) or b.at_most(a)
  claim if a.at_most(b) { (a.top < 0 or b.top >= 0) and (a.top <= 0 or b.top > 0) }
  claim if a.top <= 0 <= b.top { a.at_most(b) }
}

pub proof fn order_is_transitive(a: Ratio, b: Ratio, c: Ratio) {
  about a.at_most(b), b.at_most(c)
  claim if a.at_most(b) and b.at_most(c) { a.at_most(c) }
}

// The other laws are cited where they're needed.

pub proof fn negation_reverses(a: Ratio, b: Ratio) {
  claim a.at_most(b) == b.negated().at_most(a.negated())
  claim b.at_most(a) == a.negated().at_most(b.negated())
}

pub proof fn sum_grows(a: Ratio, b: Ratio, larger_a: Ratio, larger_b: Ratio) {
  claim if a.at_most(larger_a) and b.at_most(larger_b) {
    a.plus(b).at_most(larger_a.plus(larger_b))
  }
}

pub proof fn difference_has_sign(a: Ratio, b: Ratio) {
  claim (a.minus(b).top <= 0) == a.at_most(b)
  claim (a.minus(b).top >= 0) == b.at_most(a)
}

pub proof fn product_commutes(a: Ratio, b: Ratio) { claim a.times(b) == b.times(a) }

pub proof fn product_follows_sign(a: Ratio, b: Ratio, factor: Ratio) {
  claim if a.at_most(b) and factor.top >= 0 { a.times(factor).at_most(b.times(factor)) }
  claim if a.at_most(b) and factor.top <= 0 { b.times(factor).at_most(a.times(factor)) }
}

pub proof fn product_of_positives_grows(a: Ratio, b: Ratio, larger_a: Ratio, larger_b: Ratio) {
  require a.top >= 0, b.top >= 0, a.at_most(larger_a), b.at_most(larger_b)
  claim a.times(b).at_most(larger_a.times(larger_b))
}

pub proof fn inverse_reverses(a: Ratio, b: Ratio) {
  claim if a.top > 0 and a.at_most(b) { b.inverse().at_most(a.inverse()) }
}

// The laws of algebra.

pub proof fn sums_are_equal(a: Ratio, b: Ratio, x: Ratio, y: Ratio) {
  claim if a.equal_to(x) and b.equal_to(y) { a.plus(b).equal_to(x.plus(y)) }
}

pub proof fn products_are_equal(a: Ratio, b: Ratio, x: Ratio, y: Ratio) {
  claim if a.equal_to(x) and b.equal_to(y) { a.times(b).equal_to(x.times(y)) }
}

pub proof fn inverses_are_equal(a: Ratio, x: Ratio) {
  claim if a.equal_to(x) { a.inverse().equal_to(x.inverse()) }
}

pub proof fn sum_commutes(a: Ratio, b: Ratio) { claim a.plus(b) == b.plus(a) }

pub proof fn sums_regroup(a: Ratio, b: Ratio, c: Ratio) {
  claim a.plus(b).plus(c) == a.plus(b.plus(c)) and a.plus(b).plus(c) == a.plus(c).plus(b)
}

pub proof fn products_regroup(a: Ratio, b: Ratio, c: Ratio) {
  claim a.times(b).times(c) == a.times(b.times(c)) and a.times(b).times(c) == a.times(c).times(b)
}

pub proof fn product_distributes(factor: Ratio, a: Ratio, b: Ratio) {
  claim factor.times(a.plus(b)).equal_to(factor.times(a).plus(factor.times(b)))
}

pub proof fn zero_adds_nothing(a: Ratio) { claim a.plus(whole(0)) == a and whole(0).plus(a) == a }

pub proof fn adding_zero(a: Ratio, zero: Ratio) {
  claim if zero.top == 0 { a.plus(zero).equal_to(a) and zero.plus(a).equal_to(a) }
}

pub proof fn one_changes_nothing(a: Ratio) {
  claim whole(1).times(a) == a and whole(-1).times(a) == a.negated()
}

// The laws of multiples.

pub proof fn multiple_by(x: Ratio, count: Int, step: Ratio) {
  require x.top * step.bottom == count * step.top * x.bottom
  claim x.is_multiple_of(step)

  prove is_count_of(x, Whole { value: count }, step)
}

pub proof fn multiples_chain(x: Ratio, step: Ratio, unit: Ratio) {
  claim if x.is_multiple_of(step) and step.is_multiple_of(unit) { x.is_multiple_of(unit) }

  prove every m: Whole, n: Whole {
    if is_count_of(x, m, step) and is_count_of(step, n, unit) { x.is_multiple_of(unit) }
  } by {
    multiple_by(x, m.value * n.value, unit)
  }
}

pub proof fn equals_are_multiples(a: Ratio, b: Ratio) {
  claim if a.equal_to(b) { a.is_multiple_of(b) and b.is_multiple_of(a) }

  if a.equal_to(b) { multiple_by(a, 1, b) }
}

pub proof fn multiples_have_sizes(x: Ratio, step: Ratio) {
  claim if x.is_multiple_of(step) { x.abs().is_multiple_of(step) }

  multiple_by(x.abs(), x.top.sign(), x)
  multiples_chain(x.abs(), x, step)
}

// Multiples of a step are at least that step apart.
pub proof fn multiples_are_apart(a: Ratio, b: Ratio, step: Ratio) {
  claim if a.is_multiple_of(step) and b.is_multiple_of(step) and a.below(b) {
    a.plus(step).at_most(b)
  }

  prove every m: Whole, n: Whole {
    if is_count_of(a, m, step) and is_count_of(b, n, step) and a.below(b) {
      a.plus(step).at_most(b)
    }
  } by {
    (near, far) = (whole(m.value).times(step), whole(n.value).times(step))
    prove a.equal_to(near) and b.equal_to(far)
    prove (m.value + 1) * step.top <= n.value * step.top
    prove near.plus(step).at_most(far)
    sum_grows(a, step, near, step)
  }
}

// The laws of rounding.

proof fn rounded_quotient_grows(low: Int, high: Int, a: Int, b: Int, divisor: Int, mode: Round) {
  require a <= b, divisor > 0
  require big.is_rounded_quotient(low, a, divisor, mode),
    big.is_rounded_quotient(high, b, divisor, mode)
  claim low <= high
}

pub proof fn rounded_quotient_is_unique(quotient: Int, dividend: Int, divisor: Int, mode: Round) {
  require divisor > 0, big.is_rounded_quotient(quotient, dividend, divisor, mode)
  claim quotient == rounded_quotient(dividend, divisor, mode)
}

proof fn rounded_quotient_scales(
  quotient: Int,
  dividend: Int,
  divisor: Int,
  factor: Int,
  mode: Round,
) {
  require divisor > 0, factor > 0, big.is_rounded_quotient(quotient, dividend, divisor, mode)
  claim big.is_rounded_quotient(quotient, dividend * factor, divisor * factor, mode)
}

pub proof fn count_grows(a: Ratio, b: Ratio, step: Ratio, mode: Round) {
  require step.top > 0, a.at_most(b)
  claim a.count_of(step, mode) <= b.count_of(step, mode)

  (m, n) = (a.count_of(step, mode), b.count_of(step, mode))
  rounded_quotient_scales(m, a.top * step.bottom, a.bottom * step.top, b.bottom, mode)
  rounded_quotient_scales(n, b.top * step.bottom, b.bottom * step.top, a.bottom, mode)
  rounded_quotient_grows(
    m,
    n,
    a.top * step.bottom * b.bottom,
    b.top * step.bottom * a.bottom,
    a.bottom * step.top * b.bottom,
    mode,
  )
}

pub proof fn rounding_keeps_order(a: Ratio, b: Ratio, step: Ratio, mode: Round) {
  require step.top > 0
  claim if a.at_most(b) { a.rounded(step, mode).at_most(b.rounded(step, mode)) }

  if a.at_most(b) { count_grows(a, b, step, mode) }
}

pub proof fn rounding_gives_multiple(x: Ratio, step: Ratio, mode: Round) {
  claim x.rounded(step, mode).is_multiple_of(step)

  multiple_by(x.rounded(step, mode), x.count_of(step, mode), step)
}

pub proof fn floor_is_within_one(x: Ratio) {
  claim x.below(whole(x.count_of(whole(1), :floor) + 1))
}

pub proof fn ceiling_is_no_less(x: Ratio, step: Ratio) {
  require step.top > 0
  claim x.at_most(x.rounded(step, :ceiling))
}

pub proof fn count_is_exact(x: Ratio, count: Int, step: Ratio, mode: Round) {
  require step.top > 0, x.top * step.bottom == count * step.top * x.bottom
  claim x.count_of(step, mode) == count
}

pub proof fn rounding_keeps_multiple(x: Ratio, step: Ratio, mode: Round) {
  require step.top > 0
  claim if x.is_multiple_of(step) { x.rounded(step, mode).equal_to(x) }
}
