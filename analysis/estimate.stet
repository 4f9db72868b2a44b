// A value's extent, together with how far rounding may have moved it.

part proofs/estimate

import big

import ../formulas/meaning { binary_value, unary_value, unrounded_binary, unrounded_unary }
import ../formulas/program { Binary, Unary }
import ../numbers/extent { Extent }
import ../numbers/number { Number }
import ../numbers/range { Range }
import ../numbers/ratio { Ratio, Whole, is_count_of, whole }

pub data Estimate {
  extent: Extent,
  // The furthest that the value is from what its formula gives with no rounding. It's none if no
  // bound is known, as when the unrounded formula might divide by zero.
  error: Number?,
}

// Whether the estimate is right about a value x, which with no rounding would be `exact`.
pub spec fn Estimate.has(self, x: Ratio, exact: Ratio?) -> Bool {
  @extent.has(x) and is_within(x, exact, @error)
}

pub spec fn covers(estimate: Estimate?, x: Ratio, exact: Ratio?) -> Bool {
  estimate is some(known) and known.has(x, exact)
}

pub spec fn is_within(x: Ratio, exact: Ratio?, error: Number?) -> Bool {
  error is not some(most) or (exact is some(u) and is_near(x, u, most.value()))
}

pub spec fn is_near(x: Ratio, u: Ratio, error: Ratio) -> Bool { x.minus(u).abs().at_most(error) }

// An estimate for something that hasn't been rounded.
pub fn Estimate.exact(take range: Range) -> Estimate {
  claim every x: Ratio {
    if (old range).has(x) { result.has(x, x) }
  }

  Estimate { extent: :bounded(range), error: Number.from_int(0) }
}

pub fn join(take a: Estimate?, take b: Estimate?) -> Estimate? {
  claim every n: Ratio, u: Ratio? {
    if covers(old a, n, u) or covers(old b, n, u) { covers(result, n, u) }
  }

  x = a else return b
  y = b else return x
  Estimate { extent: try x.extent.join(y.extent), error: larger(x.error, y.error) }
}

// Combines two estimates of the same value.
pub fn Estimate.meet(self, newer: Estimate) -> Estimate? {
  claim every x: Ratio, u: Ratio? {
    if @has(x, u) and newer.has(x, u) { covers(result, x, u) }
  }

  claim if result is some(both) and both.extent is :unbounded(_) { @extent is :unbounded(_) }

  error = if @error is some(d) and newer.error is some(e) {
    d.min(e)
  } else {
    @error else newer.error
  }

  Estimate { extent: try @extent.meet(newer.extent), error }
}

pub fn Estimate.unary(self, unary: Unary) -> Estimate {
  claim every x: Ratio, u: Ratio? {
    if @has(x, u) { result.has(unary_value(unary, x), unrounded_unary(unary, u)) }
  } by {
    if u is some(exact) and @error is some(d) { signs_keep_distance(x, exact, d.value()) }
  }

  claim if @extent is :bounded(x) {
    result.extent is :bounded(z) and match unary {
      :round(step, _) => z.height() <= 2 * x.height() * step.height() * step.height()
      else => z.height() <= x.height()
    }
  }

  match unary {
    :negate => Estimate { extent: @extent.neg(), error: @error }
    :abs => Estimate { extent: @extent.abs(), error: @error }
    :round(step, mode) => @round_to(step, mode)
  }
}

fn Estimate.round_to(self, step: Number, mode: Round) -> Estimate {
  claim every x: Ratio, u: Ratio? {
    if @has(x, u) { result.has(x.rounded(step.value(), mode), u) }
  }

  added = worst_rounding(@extent, step, mode)
  prove every x: Ratio, u: Ratio, d: Ratio {
    if @extent.has(x) and is_near(x, u, d) {
      is_near(x.rounded(step.value(), mode), u, d.plus(added.value()))
    }
  } by {
    distances_add(x.rounded(step.value(), mode), x, u, d, added.value())
  }

  Estimate { extent: @extent.round_to(step, mode), error: sum(@error, added) }
}

// Returns none if there's no result, because the divisor is always zero.
pub fn Estimate.binary(self, binary: Binary, other: Estimate) -> Estimate? {
  claim every x: Ratio, u: Ratio?, y: Ratio, v: Ratio? {
    if @has(x, u) and other.has(y, v) and binary_value(binary, x, y) is some(z) {
      covers(result, z, unrounded_binary(binary, u, v))
    }
  }

  claim if @extent is :bounded(x)
      and other.extent is :bounded(y)
      and (binary is :add | :subtract | :multiply
        or (binary is :divide and y.is_just(y.low) and y.low.value().top != 0)) {
    result is some(known)
      and known.extent is :bounded(z)
      and z.height() <= 2 * x.height() * y.height()
  }

  match binary {
    :add => @add(other)
    :subtract => @add(other.unary(:negate))
    :multiply => @mul(other)
    :divide => @mul(try other.inverse())
    :min => Estimate {
      extent: try @extent.min(other.extent),
      error: extreme_error(@error, other.error),
    }
    :max => Estimate {
      extent: try @extent.max(other.extent),
      error: extreme_error(@error, other.error),
    }
  }
}

fn Estimate.add(self, other: Estimate) -> Estimate {
  claim every x: Ratio, u: Ratio?, y: Ratio, v: Ratio? {
    if @has(x, u) and other.has(y, v) { result.has(x.plus(y), unrounded_binary(:add, u, v)) }
  } by {
    if @error is some(d) and other.error is some(e) and u is some(exact_x) and v is some(exact_y) {
      distance_of_sums(x, exact_x, d.value(), y, exact_y, e.value())
    }
  }

  Estimate { extent: @extent.add(other.extent), error: sum(@error, other.error) }
}

fn Estimate.mul(self, other: Estimate) -> Estimate {
  claim every x: Ratio, u: Ratio?, y: Ratio, v: Ratio? {
    if @has(x, u) and other.has(y, v) { result.has(x.times(y), unrounded_binary(:multiply, u, v)) }
  }

  Estimate {
    extent: @extent.mul(other.extent),
    error: if @error is some(d) and other.error is some(e) {
      product_error(@extent.magnitude(), d, other.extent.magnitude(), e)
    } else {
      none
    },
  }
}

// Whether x is no further from zero than `most`, which is none for no limit.
spec fn is_limited(x: Ratio, most: Number?) -> Bool {
  most is not some(limit) or x.abs().at_most(limit.value())
}

// (x + d)(y + e) is xy + xe + (y + e)d.
fn product_error(most_x: Number?, d: Number, most_y: Number?, e: Number) -> Number? {
  claim every x: Ratio, u: Ratio, y: Ratio, v: Ratio {
    if is_limited(x, most_x)
        and is_near(x, u, d.value())
        and is_limited(y, most_y)
        and is_near(y, v, e.value())
        and result is some(error) {
      is_near(x.times(y), u.times(v), error.value())
    }
  } by {
    if most_y is some(most) { size_of_unrounded(y, v, most.value(), e.value()) }
    if scaled(e, most_x) is some(first) and scaled(d, sum(most_y, e)) is some(second) {
      distance_of_products(x, u, y, v, first.value(), second.value())
    }
  }

  sum(scaled(e, most_x), scaled(d, sum(most_y, e)))
}

// Returns what an error becomes when it's multiplied. No factor makes anything of an error of zero.
fn scaled(error: Number, most: Number?) -> Number? {
  claim every factor: Ratio, off: Ratio {
    if is_limited(factor, most) and off.abs().at_most(error.value()) and result is some(bound) {
      factor.times(off).abs().at_most(bound.value())
    }
  } by {
    if most is some(limit) { size_of_product(factor, off, limit.value(), error.value()) }
  }

  if error.is_zero() { error } else { (try most).mul(error) }
}

// The smaller or the larger of two numbers is off by no more than either may be.
fn extreme_error(d: Number?, e: Number?) -> Number? {
  claim every x: Ratio, u: Ratio?, y: Ratio, v: Ratio? {
    if is_within(x, u, d) and is_within(y, v, e) {
      is_within(x.min(y), unrounded_binary(:min, u, v), result)
        and is_within(x.max(y), unrounded_binary(:max, u, v), result)
    }
  } by {
    if result is some(error) and u is some(exact_x) and v is some(exact_y) {
      distance_of_extremes(x, exact_x, y, exact_y, error.value())
    }
  }

  larger(d, e)
}

fn Estimate.inverse(self) -> Estimate? {
  claim every x: Ratio, u: Ratio? {
    if @has(x, u) and x.top != 0 { covers(result, x.inverse(), unrounded_inverse(u)) }
  }

  inverse = try @extent.inverse()
  error = match (@error, inverse.magnitude()) {
    (some(e), some(most)) => inverse_error(most, e)
    (some(e), none) if e.is_zero() => e
    else => none
  }

  Estimate { extent: inverse, error }
}

spec fn unrounded_inverse(u: Ratio?) -> Ratio? {
  if u is some(exact) and exact.top != 0 { exact.inverse() } else { none }
}

// If 1/x is at most `most`, and x is off by `error`, then x is off by a share of at most
// `error * most`. Once that share reaches 1, the unrounded x could be zero.
fn inverse_error(most: Number, error: Number) -> Number? {
  claim every x: Ratio, u: Ratio {
    if x.top != 0
        and x.inverse().abs().at_most(most.value())
        and is_near(x, u, error.value())
        and result is some(bound) {
      u.top != 0 and is_near(x.inverse(), u.inverse(), bound.value())
    }
  } by {
    t = x.minus(u).times(x.inverse())
    share = error.mul(most)
    size_of_product(x.minus(u), x.inverse(), error.value(), most.value())
    size_of_product(x.inverse(), t.negated(), most.value(), share.value())
    ratio.negation_reverses(t, share.value())
    ratio.sum_grows(whole(1), share.value().negated(), whole(1), t.negated())
    distance_of_inverses(x, u, t, most.mul(share).value(), Number.from_int(1).sub(share).value())
  }

  share = error.mul(most)
  rest = Number.from_int(1).sub(share)
  if rest.sign() <= 0 { none } else { most.mul(share).mul(rest.inverse()) }
}

// Returns the furthest that rounding to `step` moves a number in the extent.
fn worst_rounding(extent: Extent, step: Number, mode: Round) -> Number {
  require step.sign() > 0
  claim every x: Ratio {
    if extent.has(x) { is_near(x.rounded(step.value(), mode), x, result.value()) }
  } by {
    ratio.rounding_keeps_multiple(x, step.value(), mode)
    ratio.difference_has_sign(x.rounded(step.value(), mode), x)
    rounding_moves_little(x, step.value(), mode)
  }

  if extent.is_multiple_of(step) { return Number.from_int(0) }
  if extent is :bounded(range) and range.is_point() { return rounding_of(range.low, step, mode) }
  is_to_nearest = mode is :half_up | :half_down | :half_even
  half = step.mul(Number.from_int(2).inverse())
  own_step = extent.step() else return if is_to_nearest { half } else { step }

  // The move is itself a multiple of this, so cutting four places to two loses 0.0099 and not 0.01.
  shared = own_step.common_step(step)
  prove every x: Ratio {
    if extent.has(x) {
      x.rounded(step.value(), mode).minus(x).abs().is_multiple_of(shared.value())
    }
  } by {
    ratio.multiples_chain(x, own_step.value(), shared.value())
    move_is_multiple(x, step.value(), mode, shared.value())
  }

  if is_to_nearest { largest_multiple(half, shared) } else { multiple_before(step, shared) }
}

fn rounding_of(value: Number, step: Number, mode: Round) -> Number {
  claim every x: Ratio {
    if x.equal_to(value.value()) { is_near(x.rounded(step.value(), mode), x, result.value()) }
  } by {
    rounded = x.rounded(step.value(), mode)
    ratio.rounding_keeps_order(x, value.value(), step.value(), mode)
    ratio.negation_reverses(x, value.value())
    ratio.sum_grows(
      rounded,
      x.negated(),
      value.round_to(step, mode).value(),
      value.value().negated(),
    )
    ratio.sum_grows(
      value.round_to(step, mode).value(),
      value.value().negated(),
      rounded,
      x.negated(),
    )
    size_of_equals(rounded.minus(x), value.round_to(step, mode).sub(value).value())
  }

  value.round_to(step, mode).sub(value).abs()
}

fn largest_multiple(limit: Number, step: Number) -> Number {
  claim every x: Ratio {
    if x.is_multiple_of(step.value()) and x.at_most(limit.value()) { x.at_most(result.value()) }
  } by {
    ratio.rounding_keeps_order(x, limit.value(), step.value(), :floor)
    ratio.rounding_keeps_multiple(x, step.value(), :floor)
  }

  limit.round_to(step, :floor)
}

fn multiple_before(limit: Number, step: Number) -> Number {
  claim every x: Ratio {
    if x.is_multiple_of(step.value())
        and limit.value().is_multiple_of(step.value())
        and x.below(limit.value()) {
      x.at_most(result.value())
    }
  } by {
    stays_a_step_below(x, limit.value(), step.value())
  }

  limit.sub(step)
}

fn sum(a: Number?, b: Number?) -> Number? { (try a).add(try b) }

fn larger(a: Number?, b: Number?) -> Number? { (try a).max(try b) }

// Keeps the estimate's numbers within `max_digits`, by knowing less.
pub fn Estimate.shortened(take self, max_digits: Size) -> Estimate {
  claim every x: Ratio, u: Ratio? {
    if (old self).has(x, u) { result.has(x, u) }
  }

  claim if (old self).extent is :bounded(range) and range.height() <= big.power(10, max_digits) {
    result.extent is :bounded(short) and short.low == range.low and short.high == range.high
  }

  Estimate {
    extent: @extent.shortened(max_digits),
    error: if @error is some(error) { short_error(error, max_digits) } else { none },
  }
}

// An error's fraction gets longer with each product, and nobody needs its later digits.
const error_digits = 30

fn short_error(error: Number, max_digits: Size) -> Number? {
  claim if result is some(short) { error.value().at_most(short.value()) }

  if error.length() <= error_digits { return error }
  leading_zeros = Number.whole(error.bottom).length() - Number.whole(error.top).length()
  last_place = Number.unit(max(leading_zeros + error_digits, 0))
  rounded = error.round_to(last_place, :ceiling)
  proof ratio.ceiling_is_no_less(error.value(), last_place.value())
  if rounded.length() > max_digits { none } else { rounded }
}
