// What the analysis tells its user. analyzer.stet works it out, and promises.stet says what it
// means.

import big

import ../formulas/hazard { Hazard }
import ../numbers/field { Field }
import ../numbers/number { Number, unit_of }
import ../numbers/ratio { Ratio }
import ./feasibility { Feasibility }
import ./finding { Finding }
import ./sizing { FieldSize }
import ./wording

pub data Report {
  values: List<Value>,  // each input and intermediate value, in the order that they're worked out
  targets: List<Target>,
  requirements: List<Requirement> = [],
  // Whether any inputs meet the requirements, or none if the model has none. Unless they're met,
  // every hazard of every target is left as possible.
  feasibility: Feasibility? = none,
}

pub data Requirement { name: Text, line: Int, condition: Text }

// Whether valid inputs are known to exist. With no requirements they do, as no field is empty.
pub spec fn Report.has_valid_inputs(self) -> Bool { @feasibility is none | some(:met(_)) }

pub spec fn Report.is_bounded(self) -> Bool {
  (every value in @values { not value.is_unbounded() })
    and every target in @targets { not target.value.is_unbounded() }
}

pub Report is Shown {
  fn text(self) -> Text { wording.report_text(self) }
}

// What's known about one value, for all valid inputs that lead to it.
pub data Value {
  name: Text?,    // Only an input, a `let` or a target has one.
  formula: Text,  // as written, but shortened in the middle if it's long
  line: Int,
  range: Range?,  // none if it never gives a number
  // The furthest that a result is from what the formula gives with no rounding, along the same
  // branches. It's none if no bound is known, as when rounding is all that keeps a divisor from
  // zero.
  rounding_error: Number?,
  // Whether it depends on a condition about a rounded value. Without the rounding another branch
  // might be taken, which `rounding_error` doesn't count.
  may_change_branch: Bool,
  may_divide_by_zero: Bool,
  may_zero_a_divisor: Bool,  // whether rounding may be the cause of a division by zero
}

// Whether it may give a number, but no ends for its range could be derived within `max_digits`.
pub fn Value.is_unbounded(self) -> Bool {
  @range is some(range) and (range.low is none or range.high is none)
}

// Every result is from `low` to `high`, though it needn't reach either. Both are none if the value
// is unbounded.
pub data Range {
  low: Number?,
  high: Number?,
  step: Number?,  // Every result is a multiple of this. A quotient may have none.
}

pub spec fn Range.has(self, x: Ratio) -> Bool {
  (@low is not some(low) or low.value().at_most(x))
    and (@high is not some(high) or x.at_most(high.value()))
    and (@step is not some(step) or x.is_multiple_of(step.value()))
}

// Returns how many digits a result may have before the point, or none if it's unbounded.
pub fn Range.whole_digits(self) -> Size? {
  claim (result is none) == (@low is none or @high is none)
  claim every x: Ratio {
    if @has(x) and result is some(digits) { x.abs().below(ratio.whole(big.power(10, digits))) }
  } by {
    if @low is some(low) { ratio.negation_reverses(low.value(), x) }
  }

  (try @low).abs().max((try @high).abs()).whole_digits()
}

// Returns how many decimal places a result may have, or none if its digits may never end.
pub fn Range.places(self) -> Size? {
  claim every x: Ratio {
    if @has(x) and result is some(places) { x.is_multiple_of(unit_of(places)) }
  } by {
    if @step is some(step) and result is some(places) {
      ratio.multiples_chain(x, step.value(), unit_of(places))
    }
  }

  (try @step).places()
}

// What happens when a formula's result is stored in a field.
pub data Target {
  name: Text,
  field: Field,
  value: Value,
  overflow: Finding,
  rounding: Finding,  // whether the store itself has to round, beyond any `round` in the formula
  division_by_zero: Finding,
  // A field that holds every result as it is, with at least this one's scale. It's none if a
  // result's digits may never end, or the value is unbounded. No field helps with a division by
  // zero.
  recommended: FieldSize?,
  // A field with this one's scale that holds every result, once it's rounded in any mode. It's none
  // if the value is unbounded.
  recommended_if_rounded: FieldSize?,
}

pub Target is Shown {
  fn text(self) -> Text { wording.target_text(self) }
}

pub type Verdict = safe | possibly_unsafe | shown_to_fail

pub fn Target.finding(self, hazard: Hazard) -> read Finding {
  match hazard {
    :overflow => @overflow
    :rounding => @rounding
    :division_by_zero => @division_by_zero
  }
}

pub fn Target.verdict(self) -> Verdict {
  claim (result is :safe)
    == (@overflow is :ruled_out and @rounding is :ruled_out and @division_by_zero is :ruled_out)
  claim (result is :shown_to_fail)
    == (@overflow is :shown(_) or @rounding is :shown(_) or @division_by_zero is :shown(_))

  if Hazard.all.any(each => @finding(each) is :shown(_)) { return :shown_to_fail }
  if Hazard.all.all(each => @finding(each) is :ruled_out) { :safe } else { :possibly_unsafe }
}

// Whether no rounding ever changes the result, either in the formula or when it's stored. An exact
// target can still overflow, or divide by zero where it would with no rounding too.
pub fn Target.is_exact(self) -> Bool {
  @rounding is :ruled_out
    and not @value.may_change_branch
    and not @value.may_zero_a_divisor
    and @value.rounding_error is some(error)
    and error.is_zero()
}

// Whether there are targets, each is safe, and no value may divide by zero, even one that no target
// uses.
pub fn Report.is_safe(self) -> Bool {
  claim result
    == (@targets.size > 0
      and (every target in @targets { target.verdict() is :safe })
      and every value in @values { not value.may_divide_by_zero })

  not @targets.is_empty()
    and @targets.all(target => target.verdict() is :safe)
    and not @values.any(value => value.may_divide_by_zero)
}

pub fn Report.target(self, name: Str) -> read Target? {
  claim (result is none) == every target in @targets { target.name != name }
  claim if result is some(found) {
    found.name == name and any target in @targets { identical(target, found) }
  }

  @targets.first_where(target => target.name == name)
}

// Finds an input, a `let` or a target's formula by its name.
pub fn Report.value(self, name: Str) -> read Value? {
  claim (result is none) == every value in @values { value.name is not some(own) or own != name }
  claim if result is some(found) {
    found.name is some(own) and own == name and @values.has(found)
  }

  @values.first_where(value => value.name is some(own) and own == name)
}
