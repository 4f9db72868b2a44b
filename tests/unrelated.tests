// Parts of a model that share no input have no effect on each other's verdicts.

import random

import ../test/lines { repeated }
import ./common { failing_inputs, labels, model_of }
import ./plain { Sample, pick }

// Few values of net give a gross of whole cents.
fn taxed(rate: Str) -> Text {
  records = repeated(2, n => """
    input net{n}: 10.01 to 9999.99 scale 2; input gross{n}: MONEY
    require taxed{n}: gross{n} == net{n} * {rate}
    """)

  "{records}; target t: decimal(7, 2) = net0"
}

const small: Str = "target small: decimal(5, 2) = gross0"

test "a rate that's worked out from plain numbers can be named" {
  text = "let rate = 1 + 8.25 / 100; {taxed("rate")}"
  report = model_of(text).analyze()
  expect report.feasibility is some(:met(_)) and report.is_safe()
  expect labels(report) == ["safe and exact"]
  expect failing_inputs("{text}; {small}", "small", :overflow).keys() == ["net0", "gross0"]
}

test "many records can read one such rate" {
  records = repeated(each(4, 300), n => """
    input net{n}: 1 to 99999.99 scale 2; input tax{n}: MONEY
    require taxed{n}: tax{n} == round(net{n} * vat, 2, half_up)
    target rest{n}: MONEY = net{n} - tax{n}
    """)

  expect model_of("let vat = 21 / 100; {records}").analyze().is_safe()
}

// Each of these takes some effort to settle. `#` stands for a record's number.
const kinds_of_record: List<Text> = [
  "require r#: b# == a# * rate; target t#: decimal(7, 2) = a#",
  "require r#: b# == round(a# * rate, 2, half_up); target t#: decimal(6, 2) = b# - a#",
  "require r#: b# + c# <= a# * rate; target t#: 0 to 300000 scale 6 = a# * rate - c# - b#",
  "require r#: c# > 7 or b# <= rate; target t#: 0 to 9 scale 2 = if c# <= 7 then b# else 0",
  "require r#: rate > 5 or b# < c#; target t#: decimal(9, 2) = round(rate / (c# - b#), 2, up)",
  "target t#: 0 to 99999 scale 6 = a# * rate - a#",
]

// Returns a few lines that share nothing with other records but `rate`.
fn any_record(edit rng: random.Rng, n: Int) -> Text {
  inputs = "input a#: 10.01 to 9999.99 scale 2; input b#: MONEY; input c#: MONEY"
  "{inputs}; {pick(edit rng, kinds_of_record)}".replace("#", "{n}")
}

// Returns lines that work out `rate`, which is a little over 1, from plain numbers.
fn any_rate(edit rng: random.Rng) -> Text {
  count = pick(edit rng, [1, 3, 200])
  step = pick(edit rng, ["# + 1 / 2000", "# * 1.001", "if # < 1.05 then # + 0.0025 else abs(#)"])
  steps = repeated(count, n => "let step{n + 1} = {step.replace("#", "step{n}")}")
  "let step0 = 1.04; {steps}; let rate = round(step{count}, 4, half_up)"
}

test "a value that reads no input gives the verdicts that its number does" (seed: u32) {
  var rng = random.new(seed)
  named = any_rate(edit rng)
  some(some(rate)) = model_of(named).run(Map()).values.last() else panic("it's a number")
  var records = List<Text>()
  for n in 0..rng.between(1, 4) { records.push(any_record(edit rng, n)) }

  verdicts = [named, "let rate = {rate}"].map(first => {
    report = model_of("{first}; {records.join("; ")}").analyze(effort: 50_000)
    report.targets.map(target => target.verdict())
  })

  expect verdicts[0] == verdicts[1]
}

// Its range can't be derived, though no run of it is too long.
fn feedback(start: Str) -> Text {
  steps = repeated(20, n => "let x{n + 1} = round(3.5 * x{n} * (1 - x{n}), 4, down)")
  "{start}; {steps}"
}

test "an unbounded value that nothing reads costs no verdict" {
  start = each("input x0: 0 to 1 scale 4", "let x0 = (net0 + net1) / 20000")
  text = "{taxed("1.0825")}; {feedback(start)}"
  report = model_of(text).analyze()
  expect report.feasibility is some(:met(_)) and report.is_safe()
  expect labels(report) == ["safe and exact"]
  expect failing_inputs("{text}; {small}", "small", :overflow).keys() == ["net0", "gross0"]
}

test "inputs that make a run too long are passed over, without upsetting other requirements" {
  // The first inputs that meet it are the highest, but only those up to 276 give short enough runs.
  squares = repeated(12, n => "let x{n + 1} = x{n} * x{n}")
  other = "input x0: 1 to 1000 scale 0; require some: x0 > 9; {squares}"
  expect model_of("{taxed("1.0825")}; {other}").analyze().is_safe()
}

test "two safe models are safe in one text" {
  months = repeated(120, n => """
    let d{n + 1} = d{n} * (1 + rate)
    let s{n + 1} = s{n} + cash / d{n + 1}
    """)

  report = model_of("""
    {taxed("1.0825")}
    input rate: 0 to 0.02 scale 4; input cash: 0 to 9999.99 scale 2
    input price: 0 to 999999.99 scale 2
    let d0 = 1; let s0 = 0; {months}
    target pv: decimal(10, 2) = round(s120, 2, half_up)
    target ratio: decimal(12, 4) = if cash == 0 then 0 else round(price / s120, 4, half_up)
    """)
    .analyze()

  expect labels(report) == ["safe and exact", "safe", "safe"] and report.is_safe()
}

// Returns a model whose verdicts take much of a small effort, in one of the ways that it's spent.
fn any_model(edit rng: random.Rng) -> Text {
  inputs = repeated(13, n => "input v{n}: MONEY")
  sum = repeated(8, n => "v{n}", " + ")
  match rng.below(6) {
    0 => Sample.wide(u32(rng.below(1_000_000))).with_rules().source()
    1 => chain(12)
    2 => """
      {inputs}; {repeated(8, n => "require r{n}: v12 != 1 or v{n} <= 5")}
      target t: 0 to 40 scale 2 = if v12 == 1 then {sum} else 0
      """
    3 => """
      {inputs}; input price: 1 to 999.99 scale 2
      let markup = price / (price - round(price * 0.9, 2, half_up))
      target t: decimal(12, 2) = round(markup + {sum}, 2, up)
      """
    else => "let rate = 1.08; {any_record(edit rng, 0)}; {any_record(edit rng, 1)}"
  }
}

// Returns lines whose requirements are easily met, and whose runs are short enough.
fn any_other_lines(edit rng: random.Rng) -> Text {
  match rng.below(4) {
    0 => feedback("input x0: 0 to 1 scale 4")
    1 => "input x: MONEY; let long = x{" + x".repeat(2000)}"
    2 => """
      input x0: MONEY; input y: 0 to 99 scale 0; require ordered: y <= x0
      {repeated(40, n => "let x{n + 1} = if y > {n} then x{n} + 1 else x{n}")}
      """
    else => "input x: 0 to 9 scale 0; let flagged = 1 / x"
  }
}

test "a model has the same verdicts beside lines that share no input with it" (seed: u32) {
  var rng = random.new(seed)
  (own, other) = (any_model(edit rng), any_other_lines(edit rng))
  joined = pick(edit rng, ["{other}; {own}", "{own}; {other}"])
  effort = pick(edit rng, [2000, 50_000])
  expect labels(model_of(joined).analyze(effort)) == labels(model_of(own).analyze(effort))
}

fn chain(count: Size) -> Text {
  """
    {repeated(count + 1, n => "input v{n}: MONEY")}
    {repeated(count, n => "require r{n}: v{n} <= v{n + 1}")}
    target t: MONEY = v{count} - v0
    """
}

test "a search has as many trials beside a very long formula" {
  other = "input x: MONEY; let long = x{" + x".repeat(100_000)}"
  expect model_of("{taxed("1.0825")}; {other}").analyze().is_safe()
}

test "a long formula costs a chain of comparisons no verdict, even if a third line reads both" {
  other = "input x: MONEY; let long = x{" + x".repeat(5000)}"
  expect model_of("{chain(20)}; {other}; let both = v0 + x").analyze().is_safe()
}

test "a value that stays flagged doesn't stop the search that settles another's division" {
  report = model_of("""
    input x: 0 to 9 scale 0; let flagged = 1 / x
    {repeated(30, n => "input v{n}: 0 to 9 scale 2")}; input price: 1 to 999.99 scale 2
    let markup = price / (price - round(price * 0.9, 2, half_up))
    target t: decimal(12, 2) = round(markup {repeated(30, n => "+ v{n}")}, 2, up)
    """)
    .analyze()

  expect labels(report) == ["safe"] and not report.is_safe()
}
