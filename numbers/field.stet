// A place where a number is kept: a range, and a count of decimal places.

import ./number { Number, unit_of }
import ./ratio { Ratio }

pub type Field { pub readonly low: Number, pub readonly high: Number, pub readonly scale: Size }

pub Field is Equal

pub Field is Shown {
  fn text(self) -> Text {
    "{@low.to_fixed(@scale, :down)} to {@high.to_fixed(@scale, :down)} scale {@scale}"
  }
}

pub spec fn Field.has_in_range(self, x: Ratio) -> Bool {
  @low.value().at_most(x) and x.at_most(@high.value())
}

pub spec fn Field.has_on_scale(self, x: Ratio) -> Bool { x.is_multiple_of(unit_of(@scale)) }

pub spec fn Field.has(self, x: Ratio) -> Bool { @has_in_range(x) and @has_on_scale(x) }

// Returns none if the ends are in the wrong order, or if one has more places than the scale.
pub fn Field.between(take low: Number, take high: Number, scale: Size) -> Field? {
  field = Field { low, high, scale }
  if field.holds(field.low) and field.holds(field.high) { field } else { none }
}

// The field that SQL calls DECIMAL(digits, scale). Its digits include those after the point.
pub fn Field.decimal(digits: Size, scale: Size) -> Field {
  nines = Number.unit(digits).inverse().sub(Number.from_int(1))
  high = nines.mul(Number.unit(scale))
  Field { low: high.neg(), high, scale }
}

pub fn Field.step(self) -> Number {
  claim result.value() == unit_of(@scale)

  Number.unit(@scale)
}

pub fn Field.spans(self, value: Number) -> Bool {
  claim result == @has_in_range(value.value())

  @low.is_at_most(value) and value.is_at_most(@high)
}

pub fn Field.has_places_for(self, value: Number) -> Bool {
  claim result == @has_on_scale(value.value())

  value.is_multiple_of(@step())
}

pub fn Field.holds(self, value: Number) -> Bool {
  claim result == @has(value.value())

  @spans(value) and @has_places_for(value)
}
