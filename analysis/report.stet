// What the analysis tells its user.

import big

import ../formulas/digits { is_modest_arithmetic }
import ../formulas/hazard { Hazard }
import ../formulas/ideal { ideal_of, starts_from }
import ../formulas/meaning { at, is_valid_run, unrounded }
import ../formulas/parser { Definition, Label }
import ../formulas/program { NodeId, Outcome, Program }
import ../numbers/extent { Extent }
import ../numbers/field { Field }
import ../numbers/number { Number, unit_of }
import ../numbers/ratio { Ratio }
import ./bounds { Bounds }
import ./context { Context }
import ./estimate { is_within }
import ./example { replay }
import ./feasibility { Feasibility, investigate_requirements }
import ./finding { Finding, Findings }
import ./investigator { Investigator }
import ./sizing { FieldSize }
import ./table { Table }
import ./tipping { Tipping, tipped_nodes }
import ./wording

pub data Report {
  values: List<Value>,  // each input and intermediate value, in the order that they're worked out
  targets: List<Target>,
  requirements: List<Requirement> = [],
  // Whether any inputs meet the requirements, or none if the model has none. Unless they're met,
  // every hazard of every target is left as possible.
  feasibility: Feasibility? = none,
}

pub data Requirement { name: Text, line: Int, condition: Text }

// Whether valid inputs are known to exist. With no requirements they do, as no field is empty.
pub spec fn Report.has_valid_inputs(self) -> Bool { @feasibility is none | some(:met(_)) }

pub Report is Shown {
  fn text(self) -> Text { wording.report_text(self) }
}

// What's known about one value, for all valid inputs that lead to it.
pub data Value {
  name: Text?,    // Only an input, a `let` or a target has one.
  formula: Text,  // as written, but shortened in the middle if it's long
  line: Int,
  range: Range?,  // none if it never gives a number
  // The furthest that a result is from what the formula gives with no rounding, along the same
  // branches. It's none if no bound is known, as when rounding is all that keeps a divisor from
  // zero.
  rounding_error: Number?,
  // Whether it depends on a condition about a rounded value. Without the rounding another branch
  // might be taken, which `rounding_error` doesn't count.
  may_change_branch: Bool,
  may_divide_by_zero: Bool,
  may_zero_a_divisor: Bool,  // whether rounding may be the cause of a division by zero
}

// Whether it may give a number, but no ends for its range could be derived within `max_digits`.
pub fn Value.is_unbounded(self) -> Bool {
  @range is some(range) and (range.low is none or range.high is none)
}

// Every result is from `low` to `high`, though it needn't reach either. Both are none if the value
// is unbounded.
pub data Range {
  low: Number?,
  high: Number?,
  step: Number?,  // Every result is a multiple of this. A quotient may have none.
}

pub spec fn Range.has(self, x: Ratio) -> Bool {
  (@low is not some(low) or low.value().at_most(x))
    and (@high is not some(high) or x.at_most(high.value()))
    and (@step is not some(step) or x.is_multiple_of(step.value()))
}

// Returns how many digits a result may have before the point, or none if it's unbounded.
pub fn Range.whole_digits(self) -> Size? {
  claim (result is none) == (@low is none or @high is none)
  claim every x: Ratio {
    if @has(x) and result is some(digits) { x.abs().below(ratio.whole(big.power(10, digits))) }
  } by {
    if @low is some(low) { ratio.negation_reverses(low.value(), x) }
  }

  (try @low).abs().max((try @high).abs()).whole_digits()
}

// Returns how many decimal places a result may have, or none if its digits may never end.
pub fn Range.places(self) -> Size? {
  claim every x: Ratio {
    if @has(x) and result is some(places) { x.is_multiple_of(unit_of(places)) }
  } by {
    if @step is some(step) and result is some(places) {
      ratio.multiples_chain(x, step.value(), unit_of(places))
    }
  }

  (try @step).places()
}

// What happens when a formula's result is stored in a field.
pub data Target {
  name: Text,
  field: Field,
  value: Value,
  overflow: Finding,
  rounding: Finding,  // whether the store itself has to round, beyond any `round` in the formula
  division_by_zero: Finding,
  // A field that holds every result as it is, with at least this one's scale. It's none if a
  // result's digits may never end, or the value is unbounded. No field helps with a division by
  // zero.
  recommended: FieldSize?,
  // A field with this one's scale that holds every result, once it's rounded in any mode. It's none
  // if the value is unbounded.
  recommended_if_rounded: FieldSize?,
}

pub Target is Shown {
  fn text(self) -> Text { wording.target_text(self) }
}

pub type Verdict = safe | possibly_unsafe | shown_to_fail

pub fn Target.finding(self, hazard: Hazard) -> read Finding {
  match hazard {
    :overflow => @overflow
    :rounding => @rounding
    :division_by_zero => @division_by_zero
  }
}

pub fn Target.verdict(self) -> Verdict {
  claim (result is :safe)
    == (@overflow is :ruled_out and @rounding is :ruled_out and @division_by_zero is :ruled_out)
  claim (result is :shown_to_fail)
    == (@overflow is :shown(_) or @rounding is :shown(_) or @division_by_zero is :shown(_))

  if Hazard.all.any(each => @finding(each) is :shown(_)) { return :shown_to_fail }
  if Hazard.all.all(each => @finding(each) is :ruled_out) { :safe } else { :possibly_unsafe }
}

// Whether no rounding ever changes the result, either in the formula or when it's stored. An exact
// target can still overflow, or divide by zero where it would with no rounding too.
pub fn Target.is_exact(self) -> Bool {
  @rounding is :ruled_out
    and not @value.may_change_branch
    and not @value.may_zero_a_divisor
    and @value.rounding_error is some(error)
    and error.is_zero()
}

// Whether there are targets, each is safe, and no value may divide by zero, even one that no target
// uses.
pub fn Report.is_safe(self) -> Bool {
  claim result
    == (@targets.size > 0
      and (every target in @targets { target.verdict() is :safe })
      and every value in @values { not value.may_divide_by_zero })

  not @targets.is_empty()
    and @targets.all(target => target.verdict() is :safe)
    and not @values.any(value => value.may_divide_by_zero)
}

pub fn Report.target(self, name: Str) -> read Target? {
  claim (result is none) == every target in @targets { target.name != name }
  claim if result is some(found) {
    found.name == name and any target in @targets { identical(target, found) }
  }

  @targets.first_where(target => target.name == name)
}

// Finds an input, a `let` or a target's formula by its name.
pub fn Report.value(self, name: Str) -> read Value? {
  claim (result is none) == every value in @values { value.name is not some(own) or own != name }
  claim if result is some(found) {
    found.name is some(own) and own == name and @values.has(found)
  }

  @values.first_where(value => value.name is some(own) and own == name)
}

// Whether a Value is right about an outcome, whose number with no rounding would be `exact`.
pub spec fn describes(value: Value, outcome: Outcome, exact: Ratio?) -> Bool {
  match outcome {
    :number(x) => value.range is some(range)
      and range.has(x.value())
      and is_within(x.value(), exact, value.rounding_error)
    :divided_by_zero => value.may_divide_by_zero
    :truth(_) | :skipped => true
  }
}

// Whether a Value is right about an outcome, whose number with every `round` taken out of the model
// would be `ideal`. What a flag warns of is let off.
pub spec fn is_near_ideal(value: Value, outcome: Outcome, ideal: Ratio?) -> Bool {
  value.may_change_branch or match outcome {
    :number(x) => is_within(x.value(), ideal, value.rounding_error)
    :divided_by_zero => value.may_zero_a_divisor or ideal is none
    :truth(_) | :skipped => true
  }
}

// Whether all that a Target says of every run is true of this one.
pub spec fn is_true_of(
  reported: Target,
  target: parser.Target,
  program: Program,
  run: [Outcome],
) -> Bool {
  outcome = at(run, target.label.node)
  describes(reported.value, outcome, unrounded(program, run, target.label.node))
    and findings_of(reported).allow(target, run)
    and (outcome is not :number(x) or sizes_suffice(reported, x.value()))
}

pub spec fn findings_of(reported: Target) -> Findings {
  Findings {
    overflow: reported.overflow,
    rounding: reported.rounding,
    division_by_zero: reported.division_by_zero,
  }
}

pub spec fn sizes_suffice(reported: Target, x: Ratio) -> Bool {
  (reported.recommended is not some(size) or size.has(x)) and every mode: Round {
    reported.recommended_if_rounded is not some(size)
      or size.has(x.rounded(unit_of(reported.field.scale), mode))
  }
}

// Whether the recommended sizes can be declared, and keep the places of the target's own field. An
// unbounded target has neither. Otherwise only the one for the result as it is may be missing, and
// only if the range doesn't limit the places.
pub spec fn are_sizes_usable(reported: Target) -> Bool {
  if reported.value.is_unbounded() {
    return reported.recommended is none and reported.recommended_if_rounded is none
  }

  reported.recommended_if_rounded is some(rounded)
    and rounded.is_well_formed()
    and rounded.scale == reported.field.scale
    and match reported.recommended {
      some(size) => size.is_well_formed() and size.scale >= reported.field.scale
      none => reported.value.range is some(range) and range.places() is none
    }
}

// Whether each hazard that's left open is one that the target's own Value leaves room for.
pub spec fn are_doubts_grounded(reported: Target) -> Bool {
  (value, field) = (reported.value, reported.field)
  may_overflow = value.range is some(range)
    and not (range.low is some(low)
      and field.has_in_range(low.value())
      and range.high is some(high)
      and field.has_in_range(high.value()))
  may_need_rounding = value.range is some(range)
    and not (range.step is some(step) and field.has_on_scale(step.value()))

  (reported.overflow is not :possible or may_overflow)
    and (reported.rounding is not :possible or may_need_rounding)
    and (reported.division_by_zero is not :possible or value.may_divide_by_zero)
}

pub spec fn is_undecided(reported: Target) -> Bool {
  reported.overflow is :possible
    and reported.rounding is :possible
    and reported.division_by_zero is :possible
}

// Whether a Target is about this target, and each of its examples does what it says.
pub spec fn is_borne_out(reported: Target, target: parser.Target, program: Program) -> Bool {
  reported.name == target.name
    and reported.field == target.field
    and findings_of(reported).are_borne_out(program, target)
}

pub spec fn Report.is_bounded(self) -> Bool {
  (every value in @values { not value.is_unbounded() })
    and every target in @targets { not target.value.is_unbounded() }
}

pub fn analyze(definition: Definition, effort: Size) -> Report {
  claim result.values.size == definition.labels.size
    and result.targets.size == definition.targets.size

  claim every run: List<Outcome> {
    if is_valid_run(definition.program, run) {
      every i, label in definition.labels {
        describes(
          result.values[i],
          at(run, label.node),
          unrounded(definition.program, run, label.node),
        )
      }
    }
  }

  claim every run: List<Outcome> {
    if is_valid_run(definition.program, run) {
      every i, target in definition.targets {
        is_true_of(result.targets[i], target, definition.program, run)
      }
    }
  }

  claim every inputs: Map<Text, Number>, run: List<Outcome> {
    if is_valid_run(definition.program, run) and starts_from(definition.program, inputs, run) {
      (every i, label in definition.labels {
        is_near_ideal(
          result.values[i],
          at(run, label.node),
          ideal_of(definition.program, inputs, label.node).number,
        )
      })
        and every i, target in definition.targets {
          is_near_ideal(
            result.targets[i].value,
            at(run, target.label.node),
            ideal_of(definition.program, inputs, target.label.node).number,
          )
        }
    }
  }

  claim every i, target in definition.targets {
    is_borne_out(result.targets[i], target, definition.program)
  }

  claim (result.feasibility is none) == definition.program.requirements.is_empty()
  claim if result.feasibility is some(:met(example)) {
    replay(example, definition.program) returns _
  }

  claim every run: List<Outcome> {
    if is_valid_run(definition.program, run) { result.feasibility is not some(:impossible) }
  }

  claim every target in result.targets { are_sizes_usable(target) }
  claim every target in result.targets {
    if result.has_valid_inputs() { are_doubts_grounded(target) } else { is_undecided(target) }
  }

  claim every target in result.targets {
    target.overflow is not :ruled_out or not target.value.is_unbounded()
  }

  claim every longest: Size {
    if is_modest_arithmetic(definition.program, longest) { result.is_bounded() }
  }

  program = definition.program
  var table = Table.of(program)
  context = Context.of(program, table, effort)
  var known = Map<Text, Number>()
  feasibility = if program.requirements.is_empty() {
    none
  } else {
    some(investigate_requirements(context, edit table))
  }

  // Anything would be true of no inputs at all, so nothing is looked into until some are known.
  if feasibility is some(:met(example)) { known = example.inputs }
  var findings: List<Findings>? = none
  if feasibility is none | some(:met(_)) {
    investigator = Investigator { context, known }
    all = investigator.judge_targets(edit table, definition.targets)
    investigator.clear_flags(edit table, definition, all)
    findings = all
  }

  // What was learned about one value carries over to those that read it.
  for id in 0..program.nodes.size {
    invariant every run: List<Outcome> {
      if is_valid_run(program, run) { table.covers(program, run) }
    }

    // Modest arithmetic started with ends for every row, and keeps them.
    invariant every longest: Size {
      if is_modest_arithmetic(program, longest) { table.is_bounded() }
    }

    // A target whose overflow was ruled out has ends, and keeps them.
    invariant every i, target in definition.targets {
      findings is not some(all)
        or all[i].overflow is not :ruled_out
        or not table.is_unbounded_at(target.label.node)
    }

    table.update(program, id)
  }

  tipped = tipped_nodes(table, program)
  Report {
    values: definition.labels.map(
      label => value_of(label, table.rows[label.node], tipped[label.node])
    ),
    targets: List.filled_by(definition.targets.size, i => {
      target = definition.targets[i]
      found = findings.map(all => all[i])
      target_of(target, found, table.rows[target.label.node], tipped[target.label.node])
    }),
    requirements: program.requirements.map(own => Requirement {
      name: own.name,
      line: own.line,
      condition: own.condition,
    }),
    feasibility,
  }
}

// `findings` is none if the target wasn't looked into.
fn target_of(
  target: parser.Target,
  findings: Findings?,
  bounds: Bounds,
  tipping: Tipping,
) -> Target {
  claim every x: Number, u: Ratio? {
    if bounds.allows(:number(x), u) { sizes_suffice(result, x.value()) }
  }

  claim are_sizes_usable(result)
  claim if findings is none { is_undecided(result) } else { are_doubts_grounded(result) }

  Target {
    name: target.name,
    field: target.field,
    value: value_of(target.label, bounds, tipping),
    overflow: updated(findings?.overflow, bounds, :overflow, target.field),
    rounding: updated(findings?.rounding, bounds, :rounding, target.field),
    division_by_zero: updated(findings?.division_by_zero, bounds, :division_by_zero, target.field),
    recommended: sizing.exact_size(bounds, target.field.scale),
    recommended_if_rounded: sizing.rounded_size(bounds, target.field.scale),
  }
}

// Bounds go on tightening after a search ends, which may settle what it left open.
fn updated(found: Finding?, bounds: Bounds, hazard: Hazard, field: Field) -> Finding {
  finding = found else return :possible
  if finding is :possible and bounds.rules_out(hazard, field) { :ruled_out } else { finding }
}

fn value_of(label: Label, bounds: Bounds, tipping: Tipping) -> Value {
  claim every outcome: Outcome, u: Ratio? {
    if bounds.allows(outcome, u) { describes(result, outcome, u) }
  }

  claim result.is_unbounded() == bounds.is_unbounded()

  Value {
    name: label.name,
    formula: label.formula,
    line: label.line,
    range: bounds.number.map(x => range_of(x.extent)),
    rounding_error: if bounds.number is some(x) { x.error } else { Number.from_int(0) },
    may_change_branch: tipping.branch,
    may_divide_by_zero: bounds.may_divide_by_zero,
    may_zero_a_divisor: tipping.divisor,
  }
}

fn range_of(extent: Extent) -> Range {
  :bounded(range) = extent else return Range { low: none, high: none, step: extent.step() }
  Range { low: range.low, high: range.high, step: extent.step() }
}
