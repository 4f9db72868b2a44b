// That ordinary models stay within their digits. It's only proved of plain arithmetic, so these
// have conditions, and divisions by values that vary.

import willfit { Model, Report }

import ../test/lines { repeated }
import ./plain { Sample }

fn unbounded_lines(report: Report) -> List<Int> {
  report.values.filter(value => value.is_unbounded()).map(value => value.line)
}

test "a random model needs only a small part of the default digits" (seed: u32) {
  sample = Sample.of(seed)
  model = Model.parse(sample.source(), max_digits: 500)
  expect unbounded_lines(model.analyze(effort: 1000)).is_empty()
  expect sample.valid_inputs().all(inputs => model.run(inputs).targets.size > 0)
}

test "digits don't pile up in a schedule that's rounded at each step" {
  months = repeated(120, n => """
    let due{n} = if left > {n} then round(owed{n} / (left - {n}), 2, half_even) else 0
    let owed{n + 1} = min(max(round(owed{n} * (1 + rate / 12), 2, up) - due{n}, 0), 9999999)
    """)

  model = Model.parse(
    """
      input owed0: 0 to 1000000 scale 2
      input rate: 0 to 0.15 scale 5
      input left: 0 to 120 scale 0
      {months}
      target last: decimal(9, 2) = owed120
      """,
    max_digits: 20,
  )

  report = model.analyze()
  expect report.is_safe() and unbounded_lines(report).is_empty()
}

test "the payment on a 30-year loan is analyzed with no rounding on the way" {
  powers = repeated(360, n => "let growth{n + 1} = growth{n} * (1 + rate / 12)")
  model = Model.parse("""
    input loan: 0 to 1000000 scale 2
    input rate: 0 to 0.15 scale 5
    let growth0 = 1
    {powers}
    let payment = if rate == 0 then loan / 360 else loan * rate / 12 / (1 - 1 / growth360)
    """)

  report = model.analyze()
  expect report.value("payment")?.range is not none and unbounded_lines(report).is_empty()
}

test "a quotient is bounded by its divisor's step, and is unbounded if that's too long to keep" {
  shares = repeated(30, n => "input x{n}: 1 to 999 scale 0")
  sum = repeated(30, n => "{if n % 2 == 0 { "+" } else { "-" }} 1 / x{n}")
  text = "{shares}\nlet quotient = 1 / (0 {sum})"
  expect unbounded_lines(Model.parse(text, max_digits: 100).analyze()).is_empty()
  expect unbounded_lines(Model.parse(text, max_digits: 50).analyze()) == [31]
}
