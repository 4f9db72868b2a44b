// Models in which some value's range can't be derived within `max_digits`.

import willfit { FieldSize, Hazard, Model, TooManyDigits }

import ../numbers/helpers { number }
import ./plain { Sample, few_digits }

fn repeated(count: Size, line: fn(Int) -> Text) -> Text { List.filled_by(count, line).join("\n") }

fn present_value(ratio: Str) -> Model {
  months = repeated(120, n => """
    let d{n + 1} = d{n} * (1 + rate)
    let s{n + 1} = s{n} + cash / d{n + 1}
    """)

  Model.parse("""
    input rate: 0 to 0.02 scale 4
    input cash: 0 to 9999.99 scale 2
    input price: 0 to 999999.99 scale 2
    let d0 = 1
    let s0 = 0
    {months}
    target pv: decimal(10, 2) = round(s120, 2, half_up)
    target ratio: decimal(12, 4) = {ratio}
    """)
}

test "a division by a long present value is shown to divide by zero" {
  model = present_value("round(price / s120, 4, half_up)")
  [pv, ratio] = model.analyze().targets else panic("there are two")
  expect pv.verdict() == :safe and pv.recommended == FieldSize { digits: 9, scale: 2 }
  expect ratio.verdict() == :shown_to_fail
  expect ratio.rounding is :ruled_out and ratio.overflow is not :shown(_)

  :shown(example) = ratio.division_by_zero else panic("it divides by zero")
  expect example.inputs["cash"] == number("0")
  expect model.replay(example).targets[1].hazards == [:division_by_zero]
}

test "a long feedback chain keeps its step, and doesn't cost another target its answer" {
  steps = repeated(20, n => "let b{n + 1} = round(3.5 * b{n} * (1 - b{n}), 4, down)")
  report = willfit.analyze("""
    input b0: 0 to 1 scale 4
    {steps}
    target last: 0 to 1 scale 4 = b20
    target first: 0 to 1 scale 2 = b0
    """)

  [last, first] = report.targets else panic("there are two")
  expect last.verdict() is :safe | :possibly_unsafe
  expect last.rounding is :ruled_out and last.division_by_zero is :ruled_out
  expect last.value.range?.step == number("0.0001")
  expect first.rounding is :shown(_) and first.recommended == FieldSize { digits: 5, scale: 4 }
}

fn squarings(field: Str, count: Size, rest: Str) -> Model {
  steps = repeated(count, n => "let x{n + 1} = x{n} * x{n}")
  Model.parse("input x0: {field}\n{steps}\n{rest}")
}

test "a model whose every run is refused is still reported on" {
  model = squarings(
    "2 to 3 scale 0",
    20,
    "target big: decimal(10, 0) = x20\ntarget small: decimal(1, 0) = x0",
  )
  expect model.run(Map.of_pairs([("x0", number(each("2", "3")))])) fails TooManyDigits { .. }

  report = model.analyze()
  expect report.value("x3")?.range?.low == number("256")
  expect report.value("x3")?.range?.high == number("6561")
  expect report.value("x20")?.is_unbounded() == true

  [big, small] = report.targets else panic("there are two")
  expect big.verdict() == :possibly_unsafe
  expect big.recommended is none and big.recommended_if_rounded is none
  expect small.verdict() == :safe and small.is_exact() and not report.is_safe()
}

test "a model with values that are too long gets a report, whose findings are true" (seed: u32) {
  sample = Sample.long(seed)
  model = Model.parse(sample.source(), few_digits)
  report = model.analyze(effort: each(0, 10_000))
  valid = sample.valid_inputs()
  for at, target in sample.targets() {
    for hazard in Hazard.all {
      match report.targets[at].finding(hazard) {
        // The plain evaluator has no limit, so this covers the runs that are refused too.
        :ruled_out => expect not valid.any(inputs => sample.suffers(target, hazard, inputs))
        :possible => {}
        :shown(example) => expect model.replay(example).targets[at].hazards.has(hazard)
      }
    }
  }
}
