// The ways that storing a result in a field can go wrong.

import ../numbers/field { Field }
import ./program { Outcome }

pub type Hazard =
  | overflow  // The result is outside the field's range.
  | rounding  // The result has more decimal places than the field.
  | division_by_zero

pub spec fn suffers(hazard: Hazard, field: Field, outcome: Outcome) -> Bool {
  match outcome {
    :number(x) => (hazard is :overflow and not field.has_in_range(x.value()))
      or (hazard is :rounding and not field.has_on_scale(x.value()))
    :divided_by_zero => hazard is :division_by_zero
    :truth(_) | :skipped => false
  }
}

pub fn occurs(hazard: Hazard, field: Field, outcome: Outcome) -> Bool {
  claim result == suffers(hazard, field, outcome)

  match hazard {
    :overflow => outcome is :number(value) and not field.spans(value)
    :rounding => outcome is :number(value) and not field.has_places_for(value)
    :division_by_zero => outcome is :divided_by_zero
  }
}
