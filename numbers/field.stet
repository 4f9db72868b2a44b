// A place where a number is kept: a range, and a count of decimal places.

import big

import ./number { Number, unit_of }
import ./ratio { Ratio, whole }

pub type Field { pub readonly low: Number, pub readonly high: Number, pub readonly scale: Size }

pub Field is Equal

pub Field is Shown {
  fn text(self) -> Text {
    "{@low.to_fixed(@scale, :down)} to {@high.to_fixed(@scale, :down)} scale {@scale}"
  }
}

pub spec fn Field.has_in_range(self, x: Ratio) -> Bool {
  @low.value().at_most(x) and x.at_most(@high.value())
}

pub spec fn Field.has_on_scale(self, x: Ratio) -> Bool { x.is_multiple_of(unit_of(@scale)) }

pub spec fn Field.has(self, x: Ratio) -> Bool { @has_in_range(x) and @has_on_scale(x) }

// Returns none if the ends are in the wrong order, or if one has more places than the scale.
pub fn Field.between(take low: Number, take high: Number, scale: Size) -> Field? {
  claim if result is some(made) {
    made.low == old low and made.high == old high and made.scale == scale
  }

  field = Field { low, high, scale }
  if field.holds(field.low) and field.holds(field.high) { field } else { none }
}

// Whether x has at most `scale` places, and at most `digits - scale` digits before the point.
pub spec fn fits_decimal(x: Ratio, digits: Int, scale: Int) -> Bool {
  x.is_multiple_of(unit_of(scale)) and x.abs().below(whole(big.power(10, digits - scale)))
}

// The field that SQL calls DECIMAL(digits, scale). Its digits include those after the point.
pub fn Field.decimal(digits: Size, scale: Size) -> Field {
  claim result.scale == scale
  claim every x: Ratio {
    if scale <= digits { result.has(x) == fits_decimal(x, digits, scale) }
  } by {
    nines_are_the_last_step(x.abs(), result.high.value(), digits, scale)
    ratio.multiples_have_sizes(x, unit_of(scale))
    ratio.negation_reverses(x.negated(), result.high.value())
  }

  nines = Number.unit(digits).inverse().sub(Number.from_int(1))
  high = nines.mul(Number.unit(scale))
  Field { low: high.neg(), high, scale }
}

spec fn all_nines(digits: Int, scale: Int) -> Ratio {
  Ratio { top: big.power(10, digits) - 1, bottom: big.power(10, scale) }
}

// No multiple of the step lies between 99.99 and 100.
proof fn nines_are_the_last_step(x: Ratio, high: Ratio, digits: Int, scale: Int) {
  require 0 <= scale <= digits, high.equal_to(all_nines(digits, scale))
  claim if x.is_multiple_of(unit_of(scale)) {
    x.at_most(high) == x.below(whole(big.power(10, digits - scale)))
  }

  (nines, limit) = (all_nines(digits, scale), whole(big.power(10, digits - scale)))
  big.exponents_add(10, digits - scale, scale)
  prove nines.below(limit) and limit.at_most(nines.plus(unit_of(scale)))
  ratio.multiple_by(nines, nines.top, unit_of(scale))
  ratio.multiples_are_apart(nines, x, unit_of(scale))
}

pub fn Field.step(self) -> Number {
  claim result.value() == unit_of(@scale)

  Number.unit(@scale)
}

pub fn Field.spans(self, value: Number) -> Bool {
  claim result == @has_in_range(value.value())

  @low.is_at_most(value) and value.is_at_most(@high)
}

pub fn Field.has_places_for(self, value: Number) -> Bool {
  claim result == @has_on_scale(value.value())

  value.is_multiple_of(@step())
}

pub fn Field.holds(self, value: Number) -> Bool {
  claim result == @has(value.value())

  @spans(value) and @has_places_for(value)
}
