// What the analysis tells its user.

import ../formulas/hazard { Hazard }
import ../formulas/parser { Definition, Label }
import ../formulas/program { TooManyDigits }
import ../numbers/field { Field }
import ../numbers/number { Number }
import ./bounds { Bounds }
import ./finding { Finding, investigate }
import ./table { Table }

pub data Report {
  values: List<Value>,  // each input and intermediate value, in the order that they're worked out
  targets: List<Target>,
}

// What's known about one value, for all valid inputs that lead to it.
pub data Value {
  name: Text?,    // Only an input, a `let` or a target has one.
  formula: Text,  // as written, but shortened in the middle if it's long
  line: Int,
  range: Range?,  // none if it never gives a number
  // The furthest that a result is from what the formula gives with no rounding, along the same
  // branches. It's none if no bound is known, as when rounding is all that keeps a divisor from
  // zero.
  rounding_error: Number?,
  // Whether it depends on a condition about a rounded value. Without the rounding another branch
  // might be taken, which `rounding_error` doesn't count.
  may_change_branch: Bool,
  may_divide_by_zero: Bool,
}

// Every result is from `low` to `high`, though it needn't reach either.
pub data Range {
  low: Number,
  high: Number,
  step: Number?,  // Every result is a multiple of this. A quotient may have none.
}

// Returns how many digits a result may have before the point.
pub fn Range.whole_digits(self) -> Size { max(@low.whole_digits(), @high.whole_digits()) }

// Returns how many decimal places a result may have, or none if its digits may never end.
pub fn Range.places(self) -> Size? { (try @step).places() }

// What happens when a formula's result is stored in a field.
pub data Target {
  name: Text,
  field: Field,
  value: Value,
  overflow: Finding,
  rounding: Finding,  // whether the store itself has to round, beyond any `round` in the formula
  division_by_zero: Finding,
}

pub type Verdict = safe | possibly_unsafe | shown_to_fail

pub fn Target.finding(self, hazard: Hazard) -> read Finding {
  match hazard {
    :overflow => @overflow
    :rounding => @rounding
    :division_by_zero => @division_by_zero
  }
}

pub fn Target.verdict(self) -> Verdict {
  if Hazard.all.any(each => @finding(each) is :shown(_)) { return :shown_to_fail }
  if Hazard.all.all(each => @finding(each) is :ruled_out) { :safe } else { :possibly_unsafe }
}

// Whether no rounding ever changes the result, either in the formula or when it's stored. An exact
// target can still overflow or divide by zero.
pub fn Target.is_exact(self) -> Bool {
  @rounding is :ruled_out
    and not @value.may_change_branch
    and @value.rounding_error is some(error)
    and error.is_zero()
}

// Whether every target is safe, and no value may divide by zero, even one that no target uses.
pub fn Report.is_safe(self) -> Bool {
  @targets.all(target => target.verdict() is :safe)
    and not @values.any(value => value.may_divide_by_zero)
}

pub fn Report.target(self, name: Str) -> read Target? {
  @targets.first_where(target => target.name == name)
}

// Finds an input, a `let` or a target's formula by its name.
pub fn Report.value(self, name: Str) -> read Value? {
  @values.first_where(value => value.name is some(own) and own == name)
}

pub fn analyze(definition: Definition, effort: Size) -> Report fails TooManyDigits {
  program = definition.program
  table = Table.of(program)
  tipped = table.tipped_nodes(program)
  Report {
    values: definition.labels.map(
      label => value_of(label, table.rows[label.node], tipped[label.node])
    ),
    targets: definition.targets.map(target => Target {
      name: target.name,
      field: target.field,
      value: value_of(target.label, table.rows[target.label.node], tipped[target.label.node]),
      overflow: investigate(program, table, target, :overflow, effort),
      rounding: investigate(program, table, target, :rounding, effort),
      division_by_zero: investigate(program, table, target, :division_by_zero, effort),
    }),
  }
}

fn value_of(label: Label, bounds: Bounds, may_change_branch: Bool) -> Value {
  Value {
    name: label.name,
    formula: label.formula,
    line: label.line,
    range: bounds.number.map(x => Range {
      low: x.range.low,
      high: x.range.high,
      step: x.range.step(),
    }),
    rounding_error: if bounds.number is some(x) { x.error } else { Number.from_int(0) },
    may_change_branch,
    may_divide_by_zero: bounds.may_divide_by_zero,
  }
}
