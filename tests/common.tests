// What several of the test files share. Like them, it sees only what a user of the package does.

import willfit { Example, Hazard, Model, Number, Report, Target, Value }

// Reads a model in which MONEY stands for a field, and `;` for the end of a line.
pub fn model_of(text: Str) -> Model {
  Model.parse(text.replace("MONEY", "0 to 99999.99 scale 2").replace("; ", "\n"))
}

// Returns the verdict that's printed for a target, such as "safe and exact".
pub fn label_of(target: Target) -> Text { "{target}".lines()[0].cut_text("): ").1 else "" }

pub fn labels(report: Report) -> List<Text> { report.targets.map(label_of) }

// Returns how a model's report labels each target, and the ends of its range.
pub fn summary(text: Str) -> Text {
  targets = model_of(text).analyze().targets
  targets.map(target => "{label_of(target)}, {ends(target.value)}").join("; ")
}

pub fn ends(value: Value) -> Text {
  range = value.range else return "no number"
  "{range.low else panic("it's bounded")} to {range.high else panic("it's bounded")}"
}

// Returns the example of one target's failure, or none if that isn't shown. An example that doesn't
// replay to its failure and its result is a panic.
pub fn replayed_example(model: Model, report: Report, at: Size, hazard: Hazard) -> Example? {
  :shown(example) = report.targets[at].finding(hazard) else return none
  stored = model.replay(example).targets[at]
  if not stored.hazards.has(hazard) or stored.value != example.result { panic("it doesn't replay") }
  example
}

// Returns the inputs that such an example lists, for the target with this name.
pub fn failing_inputs(text: Str, name: Str, hazard: Hazard) -> Map<Text, Number> {
  model = model_of(text)
  report = model.analyze()
  at = report.targets.find_where(target => target.name == name) else panic("it's a target")
  (replayed_example(model, report, at, hazard) else panic("it isn't shown: {text}")).inputs
}

// Whether a result is on a value's step, and within any ends that it has.
pub fn allows(value: Value, result: Number) -> Bool {
  range = value.range else return false
  (range.low is not some(low) or low.is_at_most(result))
    and (range.high is not some(high) or result.is_at_most(high))
    and (range.step is not some(step) or result.is_multiple_of(step))
}

// The same, of a value that has to have both ends.
pub fn has_ends_around(value: Value, result: Number) -> Bool {
  value.range?.low is not none and value.range?.high is not none and allows(value, result)
}
