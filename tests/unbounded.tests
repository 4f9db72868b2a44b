// Models in which some value's range can't be derived within `max_digits`.

import willfit { FieldSize, Hazard, Model, Number, TooManyDigits, Value }

import ../numbers/helpers { number }
import ../test/lines { repeated }
import ./common { allows }
import ./plain { Sample, Span, Statement, few_digits }

fn present_value(ratio: Str) -> Model {
  months = repeated(120, n => """
    let d{n + 1} = d{n} * (1 + rate)
    let s{n + 1} = s{n} + cash / d{n + 1}
    """)

  Model.parse("""
    input rate: 0 to 0.02 scale 4
    input cash: 0 to 9999.99 scale 2
    input price: 0 to 999999.99 scale 2
    let d0 = 1
    let s0 = 0
    {months}
    target pv: decimal(10, 2) = round(s120, 2, half_up)
    target ratio: decimal(12, 4) = {ratio}
    """)
}

test "a division by a long present value is safe if the cash flow is tested for zero" {
  model = present_value("if cash == 0 then 0 else round(price / s120, 4, half_up)")
  report = model.analyze()
  [pv, ratio] = report.targets else panic("there are two")
  expect pv.verdict() == :safe and ratio.verdict() == :safe and report.is_safe()
  expect pv.recommended == FieldSize { digits: 9, scale: 2 }

  largest = number("2204809.6665")
  inputs: Map<Text, Number> = Map.of_pairs([
    ("rate", number("0.02")),
    ("cash", number("0.01")),
    ("price", number("999999.99")),
  ])
  expect model.run(inputs).targets[1].value == largest
  expect not ratio.value.is_unbounded() and allows(ratio.value, largest)
}

test "a long present value that's tested for zero isn't said to divide by it" {
  ratio =
    present_value("if s120 == 0 then 0 else round(price / s120, 4, half_up)").analyze().targets[1]
  expect ratio.division_by_zero is :ruled_out and ratio.rounding is :ruled_out
  expect ratio.verdict() is :safe | :possibly_unsafe
}

test "a division by a long present value is shown to divide by zero" {
  model = present_value("round(price / s120, 4, half_up)")
  [pv, ratio] = model.analyze().targets else panic("there are two")
  expect pv.verdict() == :safe and pv.recommended == FieldSize { digits: 9, scale: 2 }
  expect ratio.verdict() == :shown_to_fail
  expect ratio.rounding is :ruled_out and ratio.overflow is not :shown(_)

  :shown(example) = ratio.division_by_zero else panic("it divides by zero")
  expect example.inputs["cash"] == number("0")
  expect model.replay(example).targets[1].hazards == [:division_by_zero]
}

test "a long feedback chain keeps its step, and doesn't cost another target its answer" {
  steps = repeated(20, n => "let b{n + 1} = round(3.5 * b{n} * (1 - b{n}), 4, down)")
  report = willfit.analyze("""
    input b0: 0 to 1 scale 4
    {steps}
    target last: 0 to 1 scale 4 = b20
    target first: 0 to 1 scale 2 = b0
    """)

  [last, first] = report.targets else panic("there are two")
  expect last.verdict() is :safe | :possibly_unsafe
  expect last.rounding is :ruled_out and last.division_by_zero is :ruled_out
  expect last.value.range?.step == number("0.0001")
  expect first.rounding is :shown(_) and first.recommended == FieldSize { digits: 5, scale: 4 }
}

fn squarings(field: Str, count: Size, rest: Str) -> Model {
  steps = repeated(count, n => "let x{n + 1} = x{n} * x{n}")
  Model.parse("input x0: {field}\n{steps}\n{rest}")
}

test "a model whose every run is refused is still reported on" {
  model = squarings(
    "2 to 3 scale 0",
    20,
    "target big: decimal(10, 0) = x20\ntarget small: decimal(1, 0) = x0",
  )
  expect model.run(Map.of_pairs([("x0", number(each("2", "3")))])) fails TooManyDigits { .. }

  report = model.analyze()
  expect report.value("x3")?.range?.low == number("256")
  expect report.value("x3")?.range?.high == number("6561")
  expect report.value("x20")?.is_unbounded() == true

  [big, small] = report.targets else panic("there are two")
  expect big.verdict() == :possibly_unsafe
  expect big.recommended is none and big.recommended_if_rounded is none
  expect small.verdict() == :safe and small.is_exact() and not report.is_safe()
}

test "an example that can't be replayed is passed over for one that can" {
  // The first input that's tried is the highest, but only those up to 276 give short enough runs.
  model = squarings("1 to 1000 scale 0", 12, "target t: decimal(2, 0) = x0")
  :shown(example) = model.analyze().targets[0].overflow else panic("100 is an example")
  expect model.replay(example).targets[0].hazards == [:overflow]
}

test "a failure is left as possible if none of its examples can be replayed" {
  model = squarings("1 to 3 scale 0", 20, "target t: 0 to 1 scale 0 = x0")
  expect model.analyze(effort: 10_000).targets[0].overflow == :possible
}

fn reader_of_x20(formula: Str) -> Value {
  model = squarings("-3 to 3 scale 0", 20, "input y: 0 to 9 scale 1\nlet reader = {formula}")
  model.analyze(effort: 0).value("reader") else panic("it's defined")
}

test "an unbounded value's step and error are carried on" {
  (formula, step, error) = each(
    ("x20 / 4 + y", "0.05", "0"),
    ("round(x20 / 7, 4, half_up) * 2", "0.0002", "3/35000"),
    ("round(y, 0, down) - max(x20, 1)", "1", "0.9"),
  )

  value = reader_of_x20(formula)
  expect value.is_unbounded() and not value.may_divide_by_zero
  expect value.range?.step == number(step) and value.rounding_error == number(error)
}

test "an error has no bound once it's multiplied by an unbounded value" {
  expect reader_of_x20("round(y, 0, down) * x20").rounding_error is none
}

test "the usual tests for a zero divisor are understood of an unbounded one" {
  expect reader_of_x20("y / x20").may_divide_by_zero
  expect reader_of_x20("if x20 >= 0 then y / x20 else 0").may_divide_by_zero

  formula = each(
    "if x20 == 0 then 0 else y / (x20 * 2)",
    "if x20 > 5 then y / x20 else 0",
    "if x20 != y then 1 / (x20 - y) else 0",
  )

  expect not reader_of_x20(formula).may_divide_by_zero
}

test "a value that never gives a number isn't unbounded" {
  value = reader_of_x20(each("y / 0", "x20 / 0"))
  expect value.range is none and not value.is_unbounded()
}

test "a rounded value keeps its places, even if it's one number that's too long" {
  report = Model.parse("target t: decimal(4, 4) = round(7000 / 3, 4, up)", max_digits: 5).analyze()
  expect report.targets[0].value.is_unbounded() and report.targets[0].rounding is :ruled_out
}

test "a model with values that are too long gets a report, whose findings are true" (seed: u32) {
  sample = each(Sample.long(seed), Sample.long(seed).with_rules())
  model = Model.parse(sample.source(), few_digits)
  report = model.analyze(effort: each(0, 10_000))
  valid = sample.valid_inputs()
  for at, target in sample.targets() {
    for hazard in Hazard.all {
      match report.targets[at].finding(hazard) {
        // The plain evaluator has no limit, so this covers the runs that are refused too.
        :ruled_out => expect not valid.any(inputs => sample.suffers(target, hazard, inputs))
        :possible => {}
        :shown(example) => expect model.replay(example).targets[at].hazards.has(hazard)
      }
    }
  }
}

test "what's reported of a model with values that are too long is true of every result" (
  seed: u32,
) {
  sample = each(Sample.long(seed), Sample.long(seed).with_rules())
  report = Model.parse(sample.source(), few_digits).analyze(effort: each(0, 10_000))
  for inputs in sample.valid_inputs() {
    for name, worked in sample.results(inputs) {
      value = report.value(name) else panic("it's defined")
      expect worked.actual is not none or value.may_divide_by_zero
      actual = worked.actual else continue
      expect allows(value, actual)
      error = value.rounding_error else continue
      expect worked.unrounded is some(unrounded) and actual.sub(unrounded).abs().is_at_most(error)
    }
  }
}

test "a value that's too long has a step once it's rounded, and only a division is flagged" (
  seed: u32,
) {
  long = Sample.long(seed)
  last = long.statements[long.statements.size - 1]
  rounded = Statement {
    name: "rounded",
    formula: :rounded(:name(last.name), 2, :up),
    field: Span { low: 0, high: 1, scale: 2 },
  }

  source = Sample { ..long, statements: long.statements + [rounded] }.source()
  report = Model.parse(source, few_digits).analyze(effort: 0)
  expect report.target("rounded")?.rounding == :ruled_out
  expect source.has('/') or not report.values.any(value => value.may_divide_by_zero)
}
