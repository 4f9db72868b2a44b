// Shows where a formula's result can overflow its field, need rounding or divide by zero.

pub module

import ./analysis/analyzer
import ./analysis/example as examples
import ./analysis/feasibility
import ./analysis/finding
import ./analysis/report
import ./analysis/sizing
import ./formulas/digits
import ./formulas/hazard
import ./formulas/ideal { ideal_of }
import ./formulas/parser { Definition }
import ./formulas/program
import ./numbers/field
import ./numbers/number
import ./numbers/ratio

pub type Number = number.Number
pub type Ratio = ratio.Ratio  // a Number's value, for claims only
pub type Field = field.Field
pub type Hazard = hazard.Hazard
pub type Report = report.Report
pub type Value = report.Value
pub type Range = report.Range
pub type Target = report.Target
pub type Verdict = report.Verdict
pub type Requirement = report.Requirement
pub type Feasibility = feasibility.Feasibility
pub type Finding = finding.Finding
pub type Example = examples.Example
pub type Unlisted = examples.Unlisted
pub type FieldSize = sizing.FieldSize
pub type ParseError = parser.ParseError
pub type InvalidInput = program.InvalidInput
pub type TooManyDigits = program.TooManyDigits

pub const default_max_digits = 10_000
pub const default_effort = 1_000_000

// Source fields, formulas and target fields, as read from the language that README.md describes.
pub type Model { definition: Definition }

// `max_digits` limits the length of each number, as it's read and whenever the model is used.
pub fn Model.parse(text: Str, max_digits: Size = default_max_digits) -> Model fails ParseError {
  Model { definition: parser.parse(text, max_digits) }
}

// Derives what's known about each value and each target, for all valid inputs. A value whose range
// can't be derived within `max_digits` is reported as unbounded.
//
// Where ranges alone can't rule out a failure, a search tries to settle it. `effort` is about how
// many operations that may take, for each target and each way of failing, for each `let` that may
// divide by zero, and for each group of requirements that share inputs. Nothing limits their total.
// With more, fewer targets are left as possibly unsafe. The same model and effort always give the
// same report.
pub fn Model.analyze(self, effort: Size = default_effort) -> Report fails nothing {
  claim every longest: Size {
    if digits.is_modest_arithmetic(@definition.program, longest) { result.is_bounded() }
  }

  analyzer.analyze(@definition, effort)
}

// Parses a model and analyzes it, with the default limits.
pub fn analyze(text: Str) -> Report fails ParseError { Model.parse(text).analyze() }

// What a model gave for one set of inputs.
pub data Results {
  // One for each of a Report's values. It's none for one that divided by zero, or that's in a
  // branch that wasn't taken.
  values: List<Number?>,
  targets: List<Stored>,
}

// `value` is the formula's result, whether or not it fits, or none if it divided by zero.
pub data Stored { name: Text, value: Number?, hazards: List<Hazard> }

// For claims: whether there's a value for each input that its field holds, and for nothing else.
pub spec fn Model.are_in_fields(self, inputs: Map<Text, Number>) -> Bool {
  @definition.program.are_in_fields(inputs)
}

// For claims: whether the inputs are in their fields, and make every requirement true.
pub spec fn Model.are_valid(self, inputs: Map<Text, Number>) -> Bool {
  @definition.program.are_valid(inputs)
}

pub spec fn Model.has_requirements(self) -> Bool { not @definition.program.requirements.is_empty() }

// For claims: whether the numbers in its formulas have at most so many digits, and no formula is
// longer than `max_digits` when it's written out in full. formulas/digits.stet says how to count.
pub spec fn Model.is_modest(self, longest: Size) -> Bool {
  digits.is_modest(@definition.program, longest)
}

// Whether a result is the number that was worked out, and is only missing if there wasn't one.
spec fn is_number_of(given: Number?, outcome: program.Outcome) -> Bool {
  if outcome is :number(x) { given == x } else { given is none }
}

// Works out every formula exactly, given a value for each input. It refuses inputs that are outside
// their fields, or that break a requirement.
pub fn Model.run(self, inputs: Map<Text, Number>) -> Results fails InvalidInput | TooManyDigits {
  claim (fails TooManyDigits) or (fails InvalidInput) == not @are_valid(inputs)
  claim (fails InvalidInput.missing(_)
      | InvalidInput.unknown(_)
      | InvalidInput.outside_its_field(_))
    == not @are_in_fields(inputs)
  claim if fails InvalidInput.breaks_requirement(name, line) {
    @definition.program.is_first_broken(name, line, inputs)
  }

  claim if succeeds and @definition.program.run_on(inputs) returns run {
    (every i, label in @definition.labels { is_number_of(result.values[i], run[label.node]) })
      and every i, target in @definition.targets {
        is_number_of(result.targets[i].value, run[target.label.node])
      }
  }

  claim every longest: Size {
    if @are_valid(inputs)
        and @is_modest(longest)
        and every _, x in inputs { digits.is_short(x, longest) } {
      succeeds
    }
  }

  @results(@definition.program.run_on(inputs))
}

// Runs the model on an example's inputs. The inputs that it doesn't list make no difference to its
// target. In a report's example, those that a requirement depends on get values that meet it. All
// others get their lowest values.
pub fn Model.replay(self, example: Example) -> Results fails InvalidInput | TooManyDigits {
  claim if succeeds { @definition.program.is_part_of_valid(example.inputs) }

  @results(examples.replay(example, @definition.program))
}

// For claims: what one of a Report's values would be with every `round` taken out of the model.
// It's none for a division by zero.
pub spec fn Model.ideal_value(self, inputs: Map<Text, Number>, at: Int) -> Ratio? {
  ideal_of(@definition.program, inputs, (try @definition.labels.get(at)).node).number
}

// The same, for one of its targets.
pub spec fn Model.ideal_result(self, inputs: Map<Text, Number>, at: Int) -> Ratio? {
  ideal_of(@definition.program, inputs, (try @definition.targets.get(at)).label.node).number
}

fn Model.results(self, outcomes: [program.Outcome]) -> Results {
  Results {
    values: @definition.labels.map(label => number_in(outcomes[label.node])),
    targets: @definition.targets.map(target => stored(target, outcomes[target.label.node])),
  }
}

fn number_in(outcome: program.Outcome) -> Number? {
  if outcome is :number(value) { value } else { none }
}

fn stored(target: parser.Target, outcome: program.Outcome) -> Stored {
  hazards = Hazard.all.filter(each => hazard.occurs(each, target.field, outcome))
  Stored { name: target.name, value: outcome.as_number(), hazards }
}
