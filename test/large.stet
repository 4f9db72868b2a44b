// Analyzes models that are much larger than most real ones, and prints how long each took.
import willfit { Model, Verdict }

import ./lines { repeated }

data Mismatch { name: Text, verdict: Verdict }

fn check(name: Str, text: Str, expected: Verdict) {
  start = Clock.monotonic()
  report = Model.parse(text).analyze()
  printed = "{report}"
  Console.print("{name}: {printed.lines().size} lines in {Clock.monotonic() - start}")
  verdict = report.targets[report.targets.size - 1].verdict()
  if verdict != expected { fail Mismatch { name, verdict } }
}

fn long_sum(count: Size, field: Str) -> Text {
  inputs = repeated(count, n => "input x{n}: -9.99 to 9.99 scale 2")
  terms = repeated(count, n => "{if n % 3 == 0 { "-" } else { "+" }} x{n}")
  "{inputs}\ntarget total: {field} = 0 {terms}"
}

fn many_targets(count: Size) -> Text {
  repeated(count, n => """
    input price{n}: 0 to 999.9999 scale 4
    input quantity{n}: 0 to 500 scale 0
    target total{n}: decimal(7, 2) = if quantity{n} > 9 then price{n} * quantity{n} else 0
    """)
}

const loan: Str = """
  input balance0: 0 to 1000000 scale 2
  input rate: 0 to 0.15 scale 5
  input payment: 0 to 20000 scale 2

  """

fn schedule(months: Size, field: Str) -> Text {
  loan + repeated(months, n => """
    let interest{n} = round(balance{n} * rate / 12, 2, half_even)
    target balance{n + 1}: {field} = max(balance{n} + interest{n} - payment, 0)
    """)
}

fn compounding(months: Size) -> Text {
  steps = repeated(months, n => "let balance{n + 1} = balance{n} * (1 + rate / 12)")
  "{loan}{steps}\ntarget last: decimal(9, 2) = round(balance{months}, 2, half_even)"
}

fn brackets(count: Size) -> Text {
  rows = repeated(count, n => "if income < {n + 1}000 then round(income * 0.{n + 100}, 2, up) else")
  "input income: 0 to 999999.99 scale 2\ntarget tax: 0 to 400000 scale 2 = {rows} income / 2"
}

fn feedback(steps: Size) -> Text {
  chain = repeated(steps, n => "let b{n + 1} = round(3.5 * b{n} * (1 - b{n}), 4, down)")
  "input b0: 0 to 1 scale 4\n{chain}\ntarget last: 0 to 1 scale 4 = b{steps}"
}

fn covered_sum(count: Size) -> Text {
  inputs = repeated(count, n => "input x{n}: 0 to 99999.99 scale 2")
  """
    {inputs}
    input total: 0 to 99999.99 scale 2
    require covered: 0 {repeated(count, n => "+ x{n}")} <= total
    target rest: 0 to 99999.99 scale 2 = total {repeated(count, n => "- x{n}")}
    """
}

fn many_payments(count: Size) -> Text {
  repeated(count, n => """
    input billed{n}: 0.01 to 99999.99 scale 2
    input paid{n}: 0 to 99999.99 scale 2
    require covered{n}: paid{n} <= billed{n}
    target share{n}: decimal(4, 1) = round(100 * paid{n} / billed{n}, 1, half_up)
    """)
}

fn many_equations(count: Size) -> Text {
  repeated(count, n => """
    input net{n}: 100 to 99999.99 scale 2
    input tax{n}: 1 to 99999.99 scale 2
    input gross{n}: 0 to 99999.99 scale 2
    require adds_up{n}: gross{n} == net{n} + tax{n}
    target small{n}: decimal(6, 2) = net{n}
    """)
}

fn failing_terms(count: Size) -> Text {
  """
    {repeated(count, n => "input x{n}: 0 to 99999.99 scale 2")}
    input total: 0 to 99999.99 scale 2
    require adds_up: total == 0 {repeated(count, n => "+ x{n}")}
    {repeated(count, n => "target t{n}: decimal(6, 2) = x{n}")}
    """
}

fn shared_rate(count: Size) -> Text {
  "let vat = 21 / 100\n" + repeated(count, n => """
    input net{n}: 1 to 99999.99 scale 2
    input tax{n}: 0 to 99999.99 scale 2
    require taxed{n}: tax{n} == round(net{n} * vat, 2, half_up)
    target rest{n}: 0 to 99999.99 scale 2 = net{n} - tax{n}
    """)
}

fn main() {
  check("a sum of 50,000 fields", long_sum(50_000, "decimal(8, 2)"), :safe)
  check(
    "a sum of 100 fields, over by one step",
    long_sum(100, "-999 to 998.99 scale 2"),
    :shown_to_fail,
  )
  check("a sum of 5,000 fields, too large", long_sum(5000, "decimal(6, 2)"), :shown_to_fail)
  check("1,000 targets that fail", many_targets(1000), :shown_to_fail)
  check("a 30-year schedule that fits", schedule(360, "decimal(10, 2)"), :safe)
  check("a 30-year schedule that doesn't", schedule(360, "decimal(9, 2)"), :shown_to_fail)
  check("30 years with no rounding", compounding(360), :shown_to_fail)
  check("200 steps of feedback, with no bound", feedback(200), :possibly_unsafe)
  check("400 tax brackets", brackets(400), :shown_to_fail)
  check(
    "a question that stays open",
    "{loan}target zero: 0 to 0 scale 2 = balance0 + payment - balance0 - payment",
    :possibly_unsafe,
  )

  check("a requirement on a sum of 300 fields", covered_sum(300), :safe)
  check(
    "the same, beside a sum of 50,000",
    "{long_sum(50_000, "decimal(8, 2)").replace("x", "y").replace("total", "all")}\n{covered_sum(300)}",
    :safe,
  )
  check("300 terms of a required sum, each too large", failing_terms(300), :shown_to_fail)
  check("1,000 records that read one rate", shared_rate(1000), :safe)
  check("5,000 requirements", many_payments(5000), :safe)
  check("300 equations, each with a failure", many_equations(300), :shown_to_fail)
  check(
    "a requirement on a 30-year schedule",
    "{schedule(360, "decimal(10, 2)")}\nrequire paid_off: balance360 == 0",
    :safe,
  )
  check(
    "a sum of 5,000 fields, two of which are compared",
    "{long_sum(5000, "decimal(8, 2)")}\nrequire ordered: x0 <= x1",
    :safe,
  )
}
