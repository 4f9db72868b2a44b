// How finely a set of numbers is spaced.

part proofs/grain

import big { Integer }

import ./number { Number }
import ./ratio { Ratio, Whole, is_count_of, whole }

// Each number is a multiple of `step`, divided by a whole number from 1 to `max_divisor`.
//
// The divisor is 1 until something is divided by a value that varies. Such a quotient has no useful
// step, but the divisor still says how close to zero it can come, which bounds a division by it.
pub type Grain { step: Number, max_divisor: Integer }

pub spec fn Grain.has(self, x: Ratio) -> Bool {
  opaque

  any share: Share { is_share(x, share, self) }
}

spec data Share { count: Int, divisor: Int }

// Whether x is `count * step / divisor`.
spec fn is_share(x: Ratio, share: Share, grain: Grain) -> Bool {
  opaque

  step = grain.step.value()
  1 <= share.divisor <= grain.max_divisor.value()
    and x.top * step.bottom * share.divisor == share.count * step.top * x.bottom
}

// The multiples of one number.
pub fn Grain.of(step: Number) -> Grain {
  claim every x: Ratio {
    if x.is_multiple_of(step.value()) { result.has(x) }
  } by {
    ratio.multiple_by(step.value(), step.value().top.sign(), step.value().abs())
    ratio.multiples_chain(x, step.value(), step.value().abs())
    whole_grain_is_multiples(result, x)
  }

  Grain { step: step.abs(), max_divisor: Integer.from_int(1) }
}

// Returns what every number is a multiple of, if that's known. It's 0 if they're all 0.
pub fn Grain.whole_step(self) -> Number? {
  claim if result is some(step) {
    every x: Ratio {
      if @has(x) { x.is_multiple_of(step.value()) }
    }
  } by {
    whole_grain_is_multiples(self, x)
  }

  if @max_divisor.to_int() == 1 { @step } else { none }
}

// Apart from zero itself, no number is closer to zero than this.
pub fn Grain.gap(self) -> Number {
  claim every x: Ratio {
    if @has(x) and x.top > 0 { result.value().at_most(x) }
  } by {
    gap_is_kept(self, x)
  }

  @step.mul(Number.whole(@max_divisor).inverse())
}

pub fn Grain.join(self, other: Grain) -> Grain {
  claim every x: Ratio {
    if @has(x) or other.has(x) { result.has(x) }
  } by {
    finer_grain_covers(self, result, x)
  }

  max_divisor = if @max_divisor.compare(other.max_divisor) < 0 {
    other.max_divisor
  } else {
    @max_divisor
  }

  Grain { step: @step.common_step(other.step), max_divisor }
}

pub fn Grain.add(self, other: Grain) -> Grain {
  claim every x: Ratio, y: Ratio {
    if @has(x) and other.has(y) { result.has(x.plus(y)) }
  } by {
    sum_is_in_grain(self, other, result, x, y)
  }

  Grain { step: @step.common_step(other.step), max_divisor: @max_divisor.mul(other.max_divisor) }
}

pub fn Grain.mul(self, other: Grain) -> Grain {
  claim every x: Ratio, y: Ratio {
    if @has(x) and other.has(y) { result.has(x.times(y)) }
  } by {
    product_is_in_grain(self, other, result, x, y)
  }

  Grain { step: @step.mul(other.step), max_divisor: @max_divisor.mul(other.max_divisor) }
}

// Returns the grain of 1/x, for each positive x up to `high`. The inverse of `count * step /
// divisor` is `divisor * (1 / step) / count`, so the largest count becomes the largest divisor.
pub fn Grain.inverse(self, high: Number) -> Grain {
  claim every x: Ratio {
    if @has(x) and x.top > 0 and x.at_most(high.value()) { result.has(x.inverse()) }
  } by {
    inverse_is_in_grain(self, result, x, high.value())
  }

  if @step.is_zero() { return self }
  largest = high.mul(Number.whole(@max_divisor))
  max_count = largest.count_of(@step, :floor)
  proof ratio.count_grows(
    high.value().times(whole(@max_divisor.value())),
    largest.value(),
    @step.value(),
    :floor,
  )
  Grain {
    step: @step.inverse(),
    max_divisor: if max_count.sign() > 0 { max_count } else { Integer.from_int(1) },
  }
}

pub fn Grain.length(self) -> Int { max(@step.length(), Number.whole(@max_divisor).length()) }
