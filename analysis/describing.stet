// Writes a finished table, and what the searches found, as a Report.

import ../formulas/hazard { Hazard }
import ../formulas/parser { Definition, Label }
import ../formulas/program { Outcome }
import ../numbers/extent { Extent }
import ../numbers/field { Field }
import ../numbers/number { Number }
import ../numbers/ratio { Ratio }
import ./bounds { Bounds }
import ./feasibility { Feasibility }
import ./finding { Finding, Findings }
import ./promises { are_doubts_grounded, are_sizes_usable, describes, is_undecided, sizes_suffice }
import ./report { Range, Report, Requirement, Target, Value }
import ./sizing
import ./table { Table }
import ./tipping { Tipping, tipped_nodes }

// `findings` has an entry for each target, or is none if they weren't looked into.
pub fn report_of(
  definition: Definition,
  table: Table,
  findings: List<Findings>?,
  take feasibility: Feasibility?,
) -> Report {
  program = definition.program
  tipped = tipped_nodes(table, program)
  Report {
    values: definition.labels.map(
      label => value_of(label, table.rows[label.node], tipped[label.node])
    ),
    targets: List.filled_by(definition.targets.size, i => {
      target = definition.targets[i]
      found = findings.map(all => all[i])
      target_of(target, found, table.rows[target.label.node], tipped[target.label.node])
    }),
    requirements: program.requirements.map(own => Requirement {
      name: own.name,
      line: own.line,
      condition: own.condition,
    }),
    feasibility,
  }
}

// `findings` is none if the target wasn't looked into.
fn target_of(
  target: parser.Target,
  findings: Findings?,
  bounds: Bounds,
  tipping: Tipping,
) -> Target {
  claim every x: Number, u: Ratio? {
    if bounds.allows(:number(x), u) { sizes_suffice(result, x.value()) }
  }

  claim are_sizes_usable(result)
  claim if findings is none { is_undecided(result) } else { are_doubts_grounded(result) }

  Target {
    name: target.name,
    field: target.field,
    value: value_of(target.label, bounds, tipping),
    overflow: updated(findings?.overflow, bounds, :overflow, target.field),
    rounding: updated(findings?.rounding, bounds, :rounding, target.field),
    division_by_zero: updated(findings?.division_by_zero, bounds, :division_by_zero, target.field),
    recommended: sizing.exact_size(bounds, target.field.scale),
    recommended_if_rounded: sizing.rounded_size(bounds, target.field.scale),
  }
}

// Bounds go on tightening after a search ends, which may settle what it left open.
fn updated(found: Finding?, bounds: Bounds, hazard: Hazard, field: Field) -> Finding {
  finding = found else return :possible
  if finding is :possible and bounds.rules_out(hazard, field) { :ruled_out } else { finding }
}

fn value_of(label: Label, bounds: Bounds, tipping: Tipping) -> Value {
  claim every outcome: Outcome, u: Ratio? {
    if bounds.allows(outcome, u) { describes(result, outcome, u) }
  }

  claim result.is_unbounded() == bounds.is_unbounded()

  Value {
    name: label.name,
    formula: label.formula,
    line: label.line,
    range: bounds.number.map(x => range_of(x.extent)),
    rounding_error: if bounds.number is some(x) { x.error } else { Number.from_int(0) },
    may_change_branch: tipping.branch,
    may_divide_by_zero: bounds.may_divide_by_zero,
    may_zero_a_divisor: tipping.divisor,
  }
}

fn range_of(extent: Extent) -> Range {
  :bounded(range) = extent else return Range { low: none, high: none, step: extent.step() }
  Range { low: range.low, high: range.high, step: extent.step() }
}
