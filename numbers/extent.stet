// Arithmetic on sets of numbers whose ends may not be known. Where they are, it's that of ranges.

import big

import ./grain { Grain }
import ./number { Number }
import ./range { Range, Unbounded, is_better_step }
import ./ratio { Ratio }

// An empty set has no Extent, and is written as none.
pub type Extent = bounded(Range) | unbounded(Spacing)

// What a Range says, apart from its ends.
pub data Spacing { grain: Grain?, skips_zero: Bool = false }

pub spec fn Spacing.has(self, x: Ratio) -> Bool {
  (@grain is not some(known) or known.has(x)) and not (@skips_zero and x.top == 0)
}

pub spec fn Extent.has(self, x: Ratio) -> Bool {
  match self {
    :bounded(range) => range.has(x)
    :unbounded(spacing) => spacing.has(x)
  }
}

pub spec fn covers(extent: Extent?, x: Ratio) -> Bool { extent is some(known) and known.has(x) }

pub proof fn spacing_has_equals(spacing: Spacing, x: Ratio, y: Ratio) {
  about spacing.has(x), spacing.has(y)
  claim if spacing.has(x) and x.equal_to(y) { spacing.has(y) }

  if spacing.grain is some(known) { grain.grain_has_equals(known, x, y) }
}

pub fn Extent.of(take range: Range?) -> Extent? { :bounded(try range) }

fn Extent.spacing(self) -> Spacing {
  claim every x: Ratio {
    if @has(x) { result.has(x) }
  }

  match self {
    :bounded(range) => Spacing { grain: copy range.grain, skips_zero: not range.may_be_zero() }
    :unbounded(spacing) => spacing
  }
}

pub fn Extent.may_be_zero(self) -> Bool {
  claim every x: Ratio {
    if @has(x) and x.top == 0 { result }
  }

  match self {
    :bounded(range) => range.may_be_zero()
    :unbounded(spacing) => not spacing.skips_zero
  }
}

// Returns what every number is a multiple of, if that's known.
pub fn Extent.step(self) -> Number? {
  claim every x: Ratio {
    if @has(x) and result is some(step) { x.is_multiple_of(step.value()) }
  }

  match self {
    :bounded(range) => range.step()
    :unbounded(spacing) => (try spacing.grain).whole_step()
  }
}

pub fn Extent.is_multiple_of(self, unit: Number) -> Bool {
  claim every x: Ratio {
    if result and @has(x) { x.is_multiple_of(unit.value()) }
  } by {
    if @step() is some(step) { ratio.multiples_chain(x, step.value(), unit.value()) }
  }

  @step() is some(step) and step.is_multiple_of(unit)
}

// Returns the furthest that a number is from zero, if that's known.
pub fn Extent.magnitude(self) -> Number? {
  claim every x: Ratio {
    if @has(x) and result is some(most) { x.abs().at_most(most.value()) }
  }

  if self is :bounded(range) { range.magnitude() } else { none }
}

// Returns about how many digits its longest number has.
pub fn Extent.length(self) -> Int {
  match self {
    :bounded(range) => max(ends_length(range), grain_length(range.grain))
    :unbounded(spacing) => grain_length(spacing.grain)
  }
}

fn ends_length(range: Range) -> Int { max(range.low.length(), range.high.length()) }

fn grain_length(grain: Grain?) -> Int {
  if grain is some(known) { known.length() } else { 0 }
}

// Keeps its numbers within `max_digits`, by knowing less.
pub fn Extent.shortened(take self, max_digits: Size) -> Extent {
  claim every x: Ratio {
    if (old self).has(x) { result.has(x) }
  }

  claim if old self is :bounded(range) and range.height() <= big.power(10, max_digits) {
    result is :bounded(short) and short.low == range.low and short.high == range.high
  }

  if self is :bounded(range) and ends_length(range) <= max_digits {
    if grain_length(range.grain) <= max_digits { return self }
    return :bounded(Range { ..range, grain: none })
  }

  spacing = @spacing()
  :unbounded(Spacing { ..spacing, grain: short_grain(spacing.grain, max_digits) })
}

// A step that's too large to keep still says how many places its multiples have.
fn short_grain(grain: Grain?, max_digits: Size) -> Grain? {
  claim every x: Ratio {
    if result is some(short) and (grain is not some(known) or known.has(x)) { short.has(x) }
  }

  known = try grain
  if known.length() <= max_digits { return known }
  finer = known.join(Grain.of(Number.from_int(1)))
  if finer.length() <= max_digits { finer } else { none }
}

pub fn Extent.sharpened(take self) -> Extent {
  claim every x: Ratio {
    if (old self).has(x) { result.has(x) }
  }

  match take self {
    :bounded(range) => :bounded(range.sharpened())
    :unbounded(spacing) => :unbounded(spacing)
  }
}

// Returns an extent that covers both.
pub fn Extent.join(self, other: Extent) -> Extent? {
  claim every x: Ratio {
    if @has(x) or other.has(x) { covers(result, x) }
  }

  if self is :bounded(a) and other is :bounded(b) { return Extent.of(range.join(a, b)) }
  (a, b) = (@spacing(), other.spacing())
  :unbounded(Spacing {
    grain: if a.grain is some(g) and b.grain is some(h) { g.join(h) } else { none },
    skips_zero: a.skips_zero and b.skips_zero,
  })
}

// Returns an extent that covers what's in both, with the more useful of their grains.
pub fn Extent.meet(self, newer: Extent) -> Extent? {
  claim every x: Ratio {
    if @has(x) and newer.has(x) { covers(result, x) }
  }

  claim if result is some(:unbounded(_)) { self is :unbounded(_) and newer is :unbounded(_) }

  match (self, newer) {
    (:bounded(a), :bounded(b)) => Extent.of(a.meet(b))
    (:bounded(range), :unbounded(spacing)) | (:unbounded(spacing), :bounded(range)) => {
      (low, high, grain) = (copy range.low, copy range.high, copy spacing.grain)
      Extent.of(range.meet(Range { low, high, grain, skips_zero: spacing.skips_zero }))
    }
    (:unbounded(a), :unbounded(b)) => :unbounded(Spacing {
      grain: if is_better_step(newer.step(), @step()) { copy b.grain } else { copy a.grain },
      skips_zero: a.skips_zero or b.skips_zero,
    })
  }
}

pub fn Extent.neg(self) -> Extent {
  claim every x: Ratio {
    if @has(x) { result.has(x.negated()) }
  } by {
    if @spacing().grain is some(known) { grain.grain_has_negations(known, x) }
  }

  if self is :bounded(range) { :bounded(range.neg()) } else { self }
}

pub fn Extent.abs(self) -> Extent {
  claim every x: Ratio {
    if @has(x) { result.has(x.abs()) }
  } by {
    if @spacing().grain is some(known) { grain.grain_has_negations(known, x) }
  }

  if self is :bounded(range) { :bounded(range.abs()) } else { self }
}

pub fn Extent.add(self, other: Extent) -> Extent {
  claim every x: Ratio, y: Ratio {
    if @has(x) and other.has(y) { result.has(x.plus(y)) }
  }

  if self is :bounded(a) and other is :bounded(b) { return :bounded(a.add(b)) }
  (a, b) = (@spacing(), other.spacing())
  :unbounded(Spacing {
    grain: if a.grain is some(g) and b.grain is some(h) { g.add(h) } else { none },
  })
}

pub fn Extent.mul(self, other: Extent) -> Extent {
  claim every x: Ratio, y: Ratio {
    if @has(x) and other.has(y) { result.has(x.times(y)) }
  }

  if self is :bounded(a) and other is :bounded(b) { return :bounded(a.mul(b)) }
  (a, b) = (@spacing(), other.spacing())
  :unbounded(Spacing {
    grain: if a.grain is some(g) and b.grain is some(h) { g.mul(h) } else { none },
    skips_zero: a.skips_zero and b.skips_zero,
  })
}

// Covers 1/x for each x but zero.
pub fn Extent.inverse(self) -> Extent? {
  claim every x: Ratio {
    if @has(x) and x.top != 0 { covers(result, x.inverse()) }
  }

  any_but_zero = Extent.unbounded(Spacing { grain: none, skips_zero: true })
  :bounded(range) = self else return any_but_zero
  Extent.of(range.inverse()) catch Unbounded(_) { any_but_zero }
}

pub fn Extent.min(self, other: Extent) -> Extent? {
  claim every x: Ratio, y: Ratio {
    if @has(x) and other.has(y) { covers(result, x.min(y)) }
  }

  if self is :bounded(a) and other is :bounded(b) { Extent.of(a.min(b)) } else { @join(other) }
}

pub fn Extent.max(self, other: Extent) -> Extent? {
  claim every x: Ratio, y: Ratio {
    if @has(x) and other.has(y) { covers(result, x.max(y)) }
  }

  if self is :bounded(a) and other is :bounded(b) { Extent.of(a.max(b)) } else { @join(other) }
}

pub fn Extent.round_to(self, step: Number, mode: Round) -> Extent {
  require step.sign() > 0
  claim every x: Ratio {
    if @has(x) { result.has(x.rounded(step.value(), mode)) }
  } by {
    ratio.rounding_keeps_multiple(x, step.value(), mode)
    ratio.rounding_gives_multiple(x, step.value(), mode)
  }

  if self is :bounded(range) { return :bounded(range.round_to(step, mode)) }
  if @is_multiple_of(step) { self } else { :unbounded(Spacing { grain: Grain.of(step) }) }
}
