// What's known about a set of numbers, and arithmetic on that knowledge. The result of each
// operation covers every result that numbers from its operands could give.

part proofs/range

import ./field { Field }
import ./grain { Grain }
import ./number { Number }
import ./ratio { Ratio }

// Both ends are included. An empty set has no Range, and is written as none.
pub data Range {
  low: Number,
  high: Number,
  grain: Grain?,             // none if it became too long to keep
  skips_zero: Bool = false,  // true if zero is left out, even though it's between the ends
}

pub spec fn Range.has(self, x: Ratio) -> Bool {
  @spans(x) and (@grain is not some(known) or known.has(x)) and not (@skips_zero and x.top == 0)
}

pub spec fn Range.spans(self, x: Ratio) -> Bool {
  @low.value().at_most(x) and x.at_most(@high.value())
}

// How long the longer end is.
pub spec fn Range.height(self) -> Int { max(@low.height(), @high.height()) }

pub spec fn Range.is_just(self, x: Number) -> Bool { @low == x and @high == x }

pub spec fn covers(range: Range?, x: Ratio) -> Bool { range is some(known) and known.has(x) }

// A divisor might come so close to zero that no bound on the quotient is known.
pub data Unbounded {}

pub fn Range.point(value: Number) -> Range {
  claim every x: Ratio {
    if x.equal_to(value.value()) { result.has(x) }
  } by {
    ratio.equals_are_multiples(x, value.value())
  }

  Range { low: value, high: value, grain: Grain.of(value) }
}

pub fn Range.of_field(field: Field) -> Range {
  claim every x: Ratio {
    if field.has(x) { result.has(x) }
  }

  Range { low: field.low, high: field.high, grain: Grain.of(field.step()) }
}

pub fn Range.is_point(self) -> Bool {
  claim result == @high.value().at_most(@low.value())

  @high.is_at_most(@low)
}

pub fn Range.may_be_zero(self) -> Bool {
  claim every x: Ratio {
    if @has(x) and x.top == 0 { result }
  }

  not @skips_zero and @low.sign() <= 0 <= @high.sign()
}

// Returns what every number is a multiple of, if that's known.
pub fn Range.step(self) -> Number? {
  claim every x: Ratio {
    if @has(x) and result is some(step) { x.is_multiple_of(step.value()) }
  }

  (try @grain).whole_step()
}

pub fn Range.is_multiple_of(self, unit: Number) -> Bool {
  claim every x: Ratio {
    if result and @has(x) { x.is_multiple_of(unit.value()) }
  }

  step = @step() else return false
  prove every x: Ratio {
    if @has(x) and step.value().is_multiple_of(unit.value()) { x.is_multiple_of(unit.value()) }
  } by {
    ratio.multiples_chain(x, step.value(), unit.value())
  }

  step.is_multiple_of(unit)
}

// Returns the furthest that a number is from zero.
pub fn Range.magnitude(self) -> Number {
  claim every x: Ratio {
    if @has(x) { x.abs().at_most(result.value()) }
  } by {
    ratio.negation_reverses(@low.value(), x)
  }

  @low.neg().max(@high)
}

// A single number is its own step, which may be much coarser than the one that was derived for it.
pub fn Range.sharpened(take self) -> Range {
  claim every x: Ratio {
    if (old self).has(x) { result.has(x) }
  }

  if @is_point() { Range.point(@low) } else { self }
}

// Returns a range that covers both.
pub fn join(take a: Range?, take b: Range?) -> Range? {
  claim every n: Ratio {
    if covers(old a, n) or covers(old b, n) { covers(result, n) }
  }

  x = a else return b
  y = b else return x
  Range {
    low: x.low.min(y.low),
    high: x.high.max(y.high),
    grain: if x.grain is some(g) and y.grain is some(h) { g.join(h) } else { none },
    skips_zero: not x.may_be_zero() and not y.may_be_zero(),
  }
}

// Returns a range that covers what's in both, with the more useful of their grains.
pub fn Range.meet(self, newer: Range) -> Range? {
  claim every x: Ratio {
    if @has(x) and newer.has(x) { covers(result, x) }
  }

  shared = if is_better_step(newer.step(), @step()) { newer.within(self) } else { @within(newer) }
  (try shared).sharpened()
}

// A step is better if it has fewer places, or else if it's larger.
pub fn is_better_step(own: Number?, other: Number?) -> Bool {
  step = own else return false

  // The quotients 1/1 to 1/99 do have a common step, but one so long is of no use to anyone.
  other_step = other else return step.length() <= 18 or step.places() is not none
  if step == other_step { return false }
  match (step.places(), other_step.places()) {
    (some(places), some(others)) if places != others => places < others
    (some(_), none) => true
    (none, some(_)) => false
    else => other_step.is_below(step)
  }
}

pub fn Range.within(self, other: Range) -> Range? {
  claim every x: Ratio {
    if @has(x) and other.has(x) { covers(result, x) }
  }

  part = try (try @at_least(other.low)).at_most(other.high)
  Range { ..part, skips_zero: @skips_zero or other.skips_zero }
}

// Returns the part of the range that's `limit` or more.
pub fn Range.at_least(self, limit: Number) -> Range? {
  claim every x: Ratio {
    if @has(x) and limit.value().at_most(x) { covers(result, x) }
  } by {
    if @step() is some(step) and step.value().top > 0 {
      ceiling_stays_below(limit.value(), step.value(), x)
    }
  }

  if limit.is_at_most(@low) { return self }
  low = if @step() is some(step) and step.sign() > 0 {
    limit.round_to(step, :ceiling)
  } else {
    copy limit
  }

  if @high.is_below(low) { return none }
  Range { low, high: copy @high, grain: copy @grain, skips_zero: @skips_zero }
}

// Returns the part of the range that's more than `limit`. If there's no step, the result may still
// start at the limit.
pub fn Range.above(self, limit: Number) -> Range? {
  claim every x: Ratio {
    if @has(x) and limit.value().below(x) { covers(result, x) }
  } by {
    if @step() is some(step) { ratio.multiples_are_apart(limit.value(), x, step.value()) }
  }

  if @high.is_at_most(limit) { return none }
  part = try @at_least(limit)
  if limit.is_below(part.low) { return part }
  if @step() is some(step) and limit.is_multiple_of(step) { return part.at_least(limit.add(step)) }
  if not limit.is_zero() { return part }
  positive = Range { ..part, skips_zero: true }
  if @grain is some(known) { positive.at_least(known.gap()) } else { positive }
}

pub fn Range.at_most(self, limit: Number) -> Range? {
  claim every x: Ratio {
    if @has(x) and x.at_most(limit.value()) { covers(result, x) }
  } by {
    ratio.negation_reverses(x, limit.value())
    prove x.negated().negated() == x
  }

  if @high.is_at_most(limit) { self } else { (try @neg().at_least(limit.neg())).neg() }
}

pub fn Range.below(self, limit: Number) -> Range? {
  claim every x: Ratio {
    if @has(x) and x.below(limit.value()) { covers(result, x) }
  } by {
    ratio.negation_reverses(x, limit.value())
    prove x.negated().negated() == x
  }

  (try @neg().above(limit.neg())).neg()
}

pub fn Range.neg(self) -> Range {
  claim every x: Ratio {
    if @has(x) { result.has(x.negated()) }
  } by {
    ratio.negation_reverses(@low.value(), x)
    ratio.negation_reverses(x, @high.value())
    if @grain is some(known) { grain.grain_has_negations(known, x) }
  }

  Range { ..self, low: @high.neg(), high: @low.neg() }
}

pub fn Range.abs(self) -> Range {
  claim every x: Ratio {
    if @has(x) { result.has(x.abs()) }
  } by {
    ratio.negation_reverses(x, @high.value())
    if @grain is some(known) { grain.grain_has_negations(known, x) }
  }

  Range { ..self, low: @low.max(@high.neg()).max(Number.from_int(0)), high: @magnitude() }
}

pub fn Range.add(self, other: Range) -> Range {
  claim every x: Ratio, y: Ratio {
    if @has(x) and other.has(y) { result.has(x.plus(y)) }
  } by {
    ratio.sum_grows(@low.value(), other.low.value(), x, y)
    ratio.sum_grows(x, y, @high.value(), other.high.value())
  }

  claim result.height() <= 2 * @height() * other.height() by { ends_multiply(self, other) }

  Range {
    low: @low.add(other.low),
    high: @high.add(other.high),
    grain: if @grain is some(g) and other.grain is some(h) { g.add(h) } else { none },
  }
}

pub fn Range.mul(self, other: Range) -> Range {
  claim every x: Ratio, y: Ratio {
    if @has(x) and other.has(y) { result.has(x.times(y)) }
  } by {
    product_is_between(self, other, x, y, result.low.value(), result.high.value())
  }

  claim result.height() <= @height() * other.height() by { ends_multiply(self, other) }

  (a, b) = (@low.mul(other.low), @low.mul(other.high))
  (c, d) = (@high.mul(other.low), @high.mul(other.high))
  Range {
    low: a.min(b).min(c.min(d)),
    high: a.max(b).max(c.max(d)),
    grain: if @grain is some(g) and other.grain is some(h) { g.mul(h) } else { none },
    skips_zero: not @may_be_zero() and not other.may_be_zero(),
  }
}

// Covers 1/x for each x but zero.
pub fn Range.inverse(self) -> Range? fails Unbounded {
  claim every x: Ratio {
    if succeeds and @has(x) and x.top != 0 { covers(result, x.inverse()) }
  }

  claim if @is_just(@low) and @low.value().top != 0 {
    succeeds and result is some(inverse) and inverse.height() <= @height()
  }

  join(@positive_inverse(), @neg().positive_inverse().map(part => part.neg()))
}

fn Range.positive_inverse(self) -> Range? fails Unbounded {
  claim every x: Ratio {
    if succeeds and @has(x) and x.top > 0 { covers(result, x.inverse()) }
  }

  part = try @above(Number.from_int(0))
  if part.low.sign() <= 0 { fail Unbounded {} }
  prove every x: Ratio {
    if part.has(x) {
      part.high.value().inverse().at_most(x.inverse())
        and x.inverse().at_most(part.low.value().inverse())
    }
  }

  Range {
    low: part.high.inverse(),
    high: part.low.inverse(),
    grain: part.grain.map(known => known.inverse(part.high)),
  }.sharpened()
}

pub fn Range.min(self, other: Range) -> Range? {
  claim every x: Ratio, y: Ratio {
    if @has(x) and other.has(y) { covers(result, x.min(y)) }
  }

  join(@at_most(other.high), other.at_most(@high))
}

pub fn Range.max(self, other: Range) -> Range? {
  claim every x: Ratio, y: Ratio {
    if @has(x) and other.has(y) { covers(result, x.max(y)) }
  }

  join(@at_least(other.low), other.at_least(@low))
}

pub fn Range.round_to(self, step: Number, mode: Round) -> Range {
  require step.sign() > 0
  claim every x: Ratio {
    if @has(x) { result.has(x.rounded(step.value(), mode)) }
  } by {
    ratio.rounding_keeps_multiple(x, step.value(), mode)
    ratio.rounding_gives_multiple(x, step.value(), mode)
    ratio.rounding_keeps_order(@low.value(), x, step.value(), mode)
  }

  claim result.height() <= 2 * @height() * step.height() * step.height()

  if @is_multiple_of(step) { return self }
  Range { low: @low.round_to(step, mode), high: @high.round_to(step, mode), grain: Grain.of(step) }
}
