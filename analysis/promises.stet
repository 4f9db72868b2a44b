// What it means for a report to be true, in the terms that the claims of `analyze` use. None of
// this runs, and it's kept apart from the code that it checks.

import ../formulas/meaning { at, unrounded }
import ../formulas/parser
import ../formulas/program { Outcome, Program }
import ../numbers/number { unit_of }
import ../numbers/ratio { Ratio }
import ./estimate { is_within }
import ./finding { Findings }
import ./report { Target, Value }

// Whether a Value is right about an outcome, whose number with no rounding would be `exact`.
pub spec fn describes(value: Value, outcome: Outcome, exact: Ratio?) -> Bool {
  match outcome {
    :number(x) => value.range is some(range)
      and range.has(x.value())
      and is_within(x.value(), exact, value.rounding_error)
    :divided_by_zero => value.may_divide_by_zero
    :truth(_) | :skipped => true
  }
}

// Whether a Value is right about an outcome, whose number with every `round` taken out of the model
// would be `ideal`. What a flag warns of is let off.
pub spec fn is_near_ideal(value: Value, outcome: Outcome, ideal: Ratio?) -> Bool {
  value.may_change_branch or match outcome {
    :number(x) => is_within(x.value(), ideal, value.rounding_error)
    :divided_by_zero => value.may_zero_a_divisor or ideal is none
    :truth(_) | :skipped => true
  }
}

// Whether all that a Target says of every run is true of this one.
pub spec fn is_true_of(
  reported: Target,
  target: parser.Target,
  program: Program,
  run: [Outcome],
) -> Bool {
  outcome = at(run, target.label.node)
  describes(reported.value, outcome, unrounded(program, run, target.label.node))
    and findings_of(reported).allow(target, run)
    and (outcome is not :number(x) or sizes_suffice(reported, x.value()))
}

pub spec fn findings_of(reported: Target) -> Findings {
  Findings {
    overflow: reported.overflow,
    rounding: reported.rounding,
    division_by_zero: reported.division_by_zero,
  }
}

pub spec fn sizes_suffice(reported: Target, x: Ratio) -> Bool {
  (reported.recommended is not some(size) or size.has(x)) and every mode: Round {
    reported.recommended_if_rounded is not some(size)
      or size.has(x.rounded(unit_of(reported.field.scale), mode))
  }
}

// Whether the recommended sizes can be declared, and keep the places of the target's own field. An
// unbounded target has neither. Otherwise only the one for the result as it is may be missing, and
// only if the range doesn't limit the places.
pub spec fn are_sizes_usable(reported: Target) -> Bool {
  if reported.value.is_unbounded() {
    return reported.recommended is none and reported.recommended_if_rounded is none
  }

  reported.recommended_if_rounded is some(rounded)
    and rounded.is_well_formed()
    and rounded.scale == reported.field.scale
    and match reported.recommended {
      some(size) => size.is_well_formed() and size.scale >= reported.field.scale
      none => reported.value.range is some(range) and range.places() is none
    }
}

// Whether each hazard that's left open is one that the target's own Value leaves room for.
pub spec fn are_doubts_grounded(reported: Target) -> Bool {
  (value, field) = (reported.value, reported.field)
  may_overflow = value.range is some(range)
    and not (range.low is some(low)
      and field.has_in_range(low.value())
      and range.high is some(high)
      and field.has_in_range(high.value()))
  may_need_rounding = value.range is some(range)
    and not (range.step is some(step) and field.has_on_scale(step.value()))

  (reported.overflow is not :possible or may_overflow)
    and (reported.rounding is not :possible or may_need_rounding)
    and (reported.division_by_zero is not :possible or value.may_divide_by_zero)
}

pub spec fn is_undecided(reported: Target) -> Bool {
  reported.overflow is :possible
    and reported.rounding is :possible
    and reported.division_by_zero is :possible
}

// Whether a Target is about this target, and each of its examples does what it says.
pub spec fn is_borne_out(reported: Target, target: parser.Target, program: Program) -> Bool {
  reported.name == target.name
    and reported.field == target.field
    and findings_of(reported).are_borne_out(program, target)
}
