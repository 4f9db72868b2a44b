// A value's range, together with how far rounding may have moved it.

import ../formulas/program { Binary, Unary }
import ../numbers/number { Number }
import ../numbers/range { Range, Unbounded }

pub data Estimate {
  range: Range,
  // The furthest that the value is from what its formula gives with no rounding. It's none if no
  // bound is known, as when the unrounded formula might divide by zero.
  error: Number?,
}

// An estimate for something that hasn't been rounded.
pub fn Estimate.exact(take range: Range) -> Estimate {
  Estimate { range, error: Number.from_int(0) }
}

pub fn join(take a: Estimate?, take b: Estimate?) -> Estimate? {
  x = a else return b
  y = b else return x
  Estimate { range: try range.join(x.range, y.range), error: larger(x.error, y.error) }
}

// Combines two estimates of the same value.
pub fn Estimate.meet(self, newer: Estimate) -> Estimate? {
  error = if @error is some(d) and newer.error is some(e) {
    d.min(e)
  } else {
    @error else newer.error
  }

  Estimate { range: try @range.meet(newer.range), error }
}

pub fn Estimate.unary(self, unary: Unary) -> Estimate {
  match unary {
    :negate => Estimate { range: @range.neg(), error: @error }
    :abs => Estimate { range: @range.abs(), error: @error }
    :round(step, mode) => Estimate {
      range: @range.round_to(step, mode),
      error: sum(@error, worst_rounding(@range, step, mode)),
    }
  }
}

// Returns none if there's no result, because the divisor is always zero.
pub fn Estimate.binary(self, binary: Binary, other: Estimate) -> Estimate? fails Unbounded {
  match binary {
    :add => Estimate { range: @range.add(other.range), error: sum(@error, other.error) }
    :subtract => Estimate { range: @range.sub(other.range), error: sum(@error, other.error) }
    :multiply => @mul(other)
    :divide => @mul(try other.inverse())
    :min => Estimate { range: try @range.min(other.range), error: larger(@error, other.error) }
    :max => Estimate { range: try @range.max(other.range), error: larger(@error, other.error) }
  }
}

fn Estimate.mul(self, other: Estimate) -> Estimate {
  Estimate { range: @range.mul(other.range), error: product_error(self, other) }
}

// (x + d)(y + e) is xy + xe + (y + e)d.
fn product_error(x: Estimate, y: Estimate) -> Number? {
  (d, e) = (try x.error, try y.error)
  x.range.magnitude().mul(e).add(y.range.magnitude().add(e).mul(d))
}

fn Estimate.inverse(self) -> Estimate? fails Unbounded {
  inverse = try @range.inverse()
  Estimate {
    range: inverse,
    error: if @error is some(e) { inverse_error(inverse.magnitude(), e) } else { none },
  }
}

// If 1/x is at most `most`, and x is off by `error`, then x is off by a share of at most
// `error * most`. Once that share reaches 1, the unrounded x could be zero.
fn inverse_error(most: Number, error: Number) -> Number? {
  share = error.mul(most)
  rest = Number.from_int(1).sub(share)
  if rest.sign() <= 0 { none } else { most.mul(share).mul(rest.inverse()) }
}

// Returns the furthest that rounding to `step` moves a number in the range.
fn worst_rounding(x: Range, step: Number, mode: Round) -> Number {
  if x.is_multiple_of(step) { return Number.from_int(0) }
  if x.is_point() { return x.low.round_to(step, mode).sub(x.low).abs() }
  is_to_nearest = mode is :half_up | :half_down | :half_even
  half = step.mul(Number.from_int(2).inverse())
  own_step = x.step() else return if is_to_nearest { half } else { step }

  // The move is itself a multiple of this, so cutting four places to two loses 0.0099 and not 0.01.
  shared = own_step.common_step(step)
  if is_to_nearest { half.round_to(shared, :floor) } else { step.sub(shared) }
}

fn sum(a: Number?, b: Number?) -> Number? { (try a).add(try b) }

fn larger(a: Number?, b: Number?) -> Number? { (try a).max(try b) }

// Keeps the estimate's numbers within `max_digits`, by knowing less. Returns none if the range's
// ends are too long, since those can't be dropped.
pub fn Estimate.shortened(take self, max_digits: Size) -> Estimate? {
  if max(@range.low.length(), @range.high.length()) > max_digits { return none }
  is_too_fine = @range.grain is some(grain) and grain.length() > max_digits
  Estimate {
    range: if is_too_fine { Range { ..@range, grain: none } } else { @range },
    error: if @error is some(error) { short_error(error, max_digits) } else { none },
  }
}

// An error's fraction gets longer with each product, and nobody needs its later digits.
const error_digits = 30

fn short_error(error: Number, max_digits: Size) -> Number? {
  if error.length() <= error_digits { return error }
  leading_zeros = Number.whole(error.bottom).length() - Number.whole(error.top).length()
  rounded = error.round_to(Number.unit(max(leading_zeros + error_digits, 0)), :ceiling)
  if rounded.length() > max_digits { none } else { rounded }
}
