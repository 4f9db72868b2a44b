// The ways that storing a result in a field can go wrong.

import ../numbers/field { Field }
import ./program { Outcome }

pub type Hazard =
  | overflow  // The result is outside the field's range.
  | rounding  // The result has more decimal places than the field.
  | division_by_zero

pub fn occurs(hazard: Hazard, field: Field, outcome: Outcome) -> Bool {
  match hazard {
    :overflow => outcome is :number(value) and not field.spans(value)
    :rounding => outcome is :number(value) and not field.has_places_for(value)
    :division_by_zero => outcome is :divided_by_zero
  }
}
