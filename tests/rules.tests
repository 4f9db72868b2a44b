// Tries the rules in NOTES.md on small random models, with every valid input of each.

import willfit { Model, Number, Value }

import ./plain { Sample }

fn lies_in(value: Value, result: Number) -> Bool {
  range = value.range else return false
  range.low.is_at_most(result)
    and result.is_at_most(range.high)
    and (range.step is not some(step) or result.is_multiple_of(step))
}

test "a run gives what the plain evaluator gives" (seed: u32) {
  sample = Sample.of(seed)
  model = Model.parse(sample.source())
  for inputs in sample.valid_inputs() {
    expect model.run(inputs).targets[0].value == sample.result(inputs).actual
  }
}

test "every actual result lies within its derived range" (seed: u32) {
  sample = Sample.of(seed)
  model = Model.parse(sample.source())
  report = model.analyze()
  for inputs in sample.valid_inputs() {
    results = model.run(inputs)
    for at, value in report.values {
      expect results.values[at] is not some(result) or lies_in(value, result)
      expect results.values[at] is not none or value.name is none or value.may_divide_by_zero
    }
  }
}

test "no result is further from the unrounded one than its worst rounding error" (seed: u32) {
  sample = Sample.of(seed)
  target = willfit.analyze(sample.source()).value("t") else panic("it's defined")
  error = target.rounding_error else return
  for inputs in sample.valid_inputs() {
    worked = sample.result(inputs)
    actual = worked.actual else continue
    expect worked.unrounded is some(unrounded) and actual.sub(unrounded).abs().is_at_most(error)
  }
}
