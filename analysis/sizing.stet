// Recommends fields that are large enough.

import big

import ../numbers/field { Field, fits_decimal }
import ../numbers/number { Number, unit_of }
import ../numbers/range { Range }
import ../numbers/ratio { Ratio, whole }
import ./bounds { Bounds }
import ./estimate { covers }

// The size of a signed decimal field. As in SQL, its digits include those after the point.
pub data FieldSize { digits: Size, scale: Size }

pub FieldSize is Shown {
  fn text(self) -> Text { "decimal({@digits}, {@scale})" }
}

// Whether x has no more places than the field, and no more digits before the point.
pub spec fn FieldSize.has(self, x: Ratio) -> Bool { fits_decimal(x, @digits, @scale) }

// Whether it has a digit, and no fewer digits than places, as a model's `decimal` must.
pub spec fn FieldSize.is_well_formed(self) -> Bool { @digits >= 1 and @digits >= @scale }

// Returns the field that a model gets by declaring this size.
pub fn FieldSize.field(self) -> Field {
  claim result.scale == @scale
  claim every x: Ratio {
    if @is_well_formed() { result.has(x) == @has(x) }
  }

  Field.decimal(@digits, @scale)
}

// Returns a size that holds every result as it is, and has at least `min_scale` places. Returns
// none if a result's digits may never end, or it's unbounded.
pub fn exact_size(bounds: Bounds, min_scale: Size) -> FieldSize? {
  claim every n: Ratio, u: Ratio? {
    if covers(bounds.number, n, u) and result is some(size) { size.has(n) }
  }

  claim if result is some(size) { size.scale >= min_scale and size.is_well_formed() }

  x = bounds.number else return smallest_size(min_scale)
  :bounded(range) = x.extent else return none
  step = try range.step()
  places = try step.places()
  scale = max(places, min_scale)
  prove every n: Ratio {
    if range.has(n) {
      n.is_multiple_of(unit_of(scale)) and n.rounded(unit_of(scale), :floor).equal_to(n)
    }
  } by {
    ratio.multiples_chain(n, step.value(), unit_of(places))
    number.more_places_suffice(n, places, scale)
    ratio.rounding_keeps_multiple(n, unit_of(scale), :floor)
  }

  size_for(range, scale)
}

// Returns a size that holds every result once it's rounded to `scale` places, in any mode. Returns
// none if it's unbounded.
pub fn rounded_size(bounds: Bounds, scale: Size) -> FieldSize? {
  claim every n: Ratio, u: Ratio?, mode: Round {
    if covers(bounds.number, n, u) and result is some(size) {
      size.has(n.rounded(unit_of(scale), mode))
    }
  }

  claim (result is none) == bounds.is_unbounded()
  claim if result is some(size) { size.scale == scale and size.is_well_formed() }

  x = bounds.number else return smallest_size(scale)
  :bounded(range) = x.extent else return none
  size_for(range, scale)
}

fn smallest_size(scale: Size) -> FieldSize { FieldSize { digits: max(scale, 1), scale } }

fn size_for(range: Range, scale: Size) -> FieldSize {
  claim every x: Ratio, mode: Round {
    if range.has(x) { result.has(x.rounded(unit_of(scale), mode)) }
  } by {
    largest = range.magnitude().round_to(Number.unit(scale), :ceiling)
    ratio.rounding_gives_multiple(x, unit_of(scale), mode)
    rounding_stays_within(x, range.magnitude().value(), unit_of(scale), mode)
    prove whole(big.power(10, largest.whole_digits()))
      .at_most(whole(big.power(10, result.digits - scale)))
  }

  claim result.scale == scale and result.is_well_formed()

  // Rounding can add a digit, as when 9.999 becomes 10.00.
  largest = range.magnitude().round_to(Number.unit(scale), :ceiling)
  FieldSize { digits: max(largest.whole_digits() + scale, 1), scale }
}

// No mode takes a number further from zero than its limit's ceiling.
proof fn rounding_stays_within(x: Ratio, limit: Ratio, step: Ratio, mode: Round) {
  require step.top > 0, x.abs().at_most(limit)
  claim x.rounded(step, mode).abs().at_most(limit.rounded(step, :ceiling))

  ceiling = limit.rounded(step, :ceiling)
  count = limit.count_of(step, :ceiling)
  ratio.ceiling_is_no_less(limit, step)
  ratio.multiple_by(ceiling, count, step)
  ratio.multiple_by(ceiling.negated(), -count, step)
  ratio.rounding_keeps_multiple(ceiling, step, mode)
  ratio.rounding_keeps_multiple(ceiling.negated(), step, mode)
  ratio.negation_reverses(x.negated(), ceiling)
  ratio.rounding_keeps_order(x, ceiling, step, mode)
  ratio.rounding_keeps_order(ceiling.negated(), x, step, mode)
  ratio.negation_reverses(ceiling.negated(), x.rounded(step, mode))
}
