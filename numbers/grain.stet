// How finely a set of numbers is spaced.

import big { Integer }

import ./number { Number }

// Each number is a multiple of `step`, divided by a whole number from 1 to `max_divisor`.
//
// The divisor is 1 until something is divided by a value that varies. Such a quotient has no useful
// step, but the divisor still says how close to zero it can come, which bounds a division by it.
pub type Grain { step: Number, max_divisor: Integer }

// The multiples of one number.
pub fn Grain.of(step: Number) -> Grain {
  Grain { step: step.abs(), max_divisor: Integer.from_int(1) }
}

// Returns what every number is a multiple of, if that's known. It's 0 if they're all 0.
pub fn Grain.whole_step(self) -> Number? {
  if @max_divisor.to_int() == 1 { @step } else { none }
}

// Apart from zero itself, no number is closer to zero than this.
pub fn Grain.gap(self) -> Number { @step.mul(Number.whole(@max_divisor).inverse()) }

pub fn Grain.join(self, other: Grain) -> Grain {
  max_divisor = if @max_divisor.compare(other.max_divisor) < 0 {
    other.max_divisor
  } else {
    @max_divisor
  }

  Grain { step: @step.common_step(other.step), max_divisor }
}

pub fn Grain.add(self, other: Grain) -> Grain {
  Grain { step: @step.common_step(other.step), max_divisor: @max_divisor.mul(other.max_divisor) }
}

pub fn Grain.mul(self, other: Grain) -> Grain {
  Grain { step: @step.mul(other.step), max_divisor: @max_divisor.mul(other.max_divisor) }
}

// Returns the grain of 1/x, for each positive x up to `high`. The inverse of `count * step /
// divisor` is `divisor * (1 / step) / count`, so the largest count becomes the largest divisor.
pub fn Grain.inverse(self, high: Number) -> Grain {
  if @step.is_zero() { return self }
  max_count = high.mul(Number.whole(@max_divisor)).count_of(@step, :floor)
  Grain {
    step: @step.inverse(),
    max_divisor: if max_count.sign() > 0 { max_count } else { Integer.from_int(1) },
  }
}

pub fn Grain.length(self) -> Int { max(@step.length(), Number.whole(@max_divisor).length()) }
