// Shows where a formula's result can overflow its field, need rounding or divide by zero.

pub module

import ./analysis/report
import ./formulas/hazard
import ./formulas/parser { Definition }
import ./formulas/program
import ./numbers/field
import ./numbers/number

pub type Number = number.Number
pub type Field = field.Field
pub type Hazard = hazard.Hazard
pub type Report = report.Report
pub type Value = report.Value
pub type Range = report.Range
pub type ParseError = parser.ParseError
pub type TooManyDigits = program.TooManyDigits

pub const default_max_digits = 10_000

// Source fields, formulas and target fields, as read from the language that README.md describes.
pub type Model { definition: Definition }

// `max_digits` limits the length of each number, as it's read and whenever the model is used.
pub fn Model.parse(text: Str, max_digits: Size = default_max_digits) -> Model fails ParseError {
  Model { definition: parser.parse(text, max_digits) }
}

// Derives what's known about each value, for all valid inputs.
pub fn Model.analyze(self) -> Report fails TooManyDigits { report.analyze(@definition) }

// Parses a model and analyzes it, with the default limits.
pub fn analyze(text: Str) -> Report fails ParseError | TooManyDigits { Model.parse(text).analyze() }

// What a model gave for one set of inputs.
pub data Results {
  // One for each of a Report's values. It's none for one that divided by zero, or that's in a
  // branch that wasn't taken.
  values: List<Number?>,
  targets: List<Stored>,
}

// `value` is the formula's result, whether or not it fits, or none if it divided by zero.
pub data Stored { name: Text, value: Number?, hazards: List<Hazard> }

// Each case holds the name of the input.
pub type InvalidInput = missing(Text) | unknown(Text) | outside_its_field(Text)

pub InvalidInput is Shown {
  fn text(self) -> Text {
    match self {
      :missing(name) => "the input {name} has no value"
      :unknown(name) => "there's no input called {name}"
      :outside_its_field(name) => "the value of {name} doesn't fit its field"
    }
  }
}

// Works out every formula exactly, given a value for each input.
pub fn Model.run(self, inputs: Map<Text, Number>) -> Results fails InvalidInput | TooManyDigits {
  outcomes = @definition.program.run(@in_order(inputs))
  Results {
    values: @definition.labels.map(label => if outcomes[label.node] is :number(value) {
      value
    } else {
      none
    }),
    targets: @definition.targets.map(target => Stored {
      name: target.name,
      value: outcomes[target.node].as_number(),
      hazards: Hazard.all.filter(each => hazard.occurs(each, target.field, outcomes[target.node])),
    }),
  }
}

fn Model.in_order(self, inputs: Map<Text, Number>) -> List<Number> fails InvalidInput {
  declared = @definition.program.inputs
  names = Set.of(declared.map(input => input.name))
  for name, _ in inputs {
    if not names.has(name) { fail :unknown(name) }
  }

  var values = List<Number>()
  for input in declared {
    value = inputs.get(input.name) else fail :missing(input.name)
    if not input.field.holds(value) { fail :outside_its_field(input.name) }
    values.push(value)
  }

  values
}
