// What the analysis tells its user.

import ../formulas/parser { Definition, Label }
import ../formulas/program { TooManyDigits }
import ../numbers/number { Number }
import ./bounds { Bounds }
import ./table { Table }

pub data Report {
  values: List<Value>,  // each input and intermediate value, in the order that they're worked out
}

// What's known about one value, for all valid inputs that lead to it.
pub data Value {
  name: Text?,    // Only an input, a `let` or a target has one.
  formula: Text,  // as written, but shortened in the middle if it's long
  line: Int,
  range: Range?,  // none if it never gives a number
  // The furthest that a result is from what the formula gives with no rounding, along the same
  // branches. It's none if no bound is known, as when rounding is all that keeps a divisor from
  // zero.
  rounding_error: Number?,
  // Whether it depends on a condition about a rounded value. Without the rounding another branch
  // might be taken, which `rounding_error` doesn't count.
  may_change_branch: Bool,
  may_divide_by_zero: Bool,
}

// Every result is from `low` to `high`, though it needn't reach either.
pub data Range {
  low: Number,
  high: Number,
  step: Number?,  // Every result is a multiple of this. A quotient may have none.
}

// Returns how many digits a result may have before the point.
pub fn Range.whole_digits(self) -> Size { max(@low.whole_digits(), @high.whole_digits()) }

// Returns how many decimal places a result may have, or none if its digits may never end.
pub fn Range.places(self) -> Size? { (try @step).places() }

// Finds an input, a `let` or a target's formula by its name.
pub fn Report.value(self, name: Str) -> read Value? {
  @values.first_where(value => value.name is some(own) and own == name)
}

pub fn analyze(definition: Definition) -> Report fails TooManyDigits {
  table = Table.of(definition.program)
  tipped = table.tipped_nodes(definition.program)
  Report {
    values: definition.labels.map(
      label => value_of(label, table.rows[label.node], tipped[label.node])
    ),
  }
}

fn value_of(label: Label, bounds: Bounds, may_change_branch: Bool) -> Value {
  Value {
    name: label.name,
    formula: label.formula,
    line: label.line,
    range: bounds.number.map(x => Range {
      low: x.range.low,
      high: x.range.high,
      step: x.range.step(),
    }),
    rounding_error: if bounds.number is some(x) { x.error } else { Number.from_int(0) },
    may_change_branch,
    may_divide_by_zero: bounds.may_divide_by_zero,
  }
}
