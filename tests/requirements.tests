// What requirements do to a run, to a report and to its examples.

import willfit { FieldSize, InvalidInput, Number, Requirement }

import ../numbers/helpers { number }
import ./common { failing_inputs, model_of, summary }

// Returns what a run stores in each target, given inputs such as "a = 1, b = 2".
fn stored(text: Str, values: Str) -> Text {
  var inputs = Map<Text, Number>()
  for value in values.split(',') {
    [name, "=", written] = value.words().list() else panic("not an input: {value}")
    inputs[name] = number(written)
  }

  targets = model_of(text).run(inputs).targets
  targets.map(target => "{target.value else panic("it has one")}").join(", ")
}

const payment: Str = """
  input billed: 0.01 to 99999.99 scale 2
  input paid: MONEY
  require covered: paid <= billed
  target due: MONEY = billed - paid
  target pct: 0 to 100 scale 1 = round(100 * paid / billed, 1, half_up)
  """

const refund: Str = """
  input billed: MONEY; input paid: MONEY; input credit: MONEY; input refunded: MONEY
  require covered: paid + credit <= billed
  require returned: refunded <= paid
  target due: MONEY = billed - paid - credit
  target kept: MONEY = billed - refunded
  target odd: MONEY = credit - refunded
  """

const capped: Str = """
  input kind: 1 to 2 scale 0
  input amount: 0 to 9999999 scale 0
  require capped: kind != 1 or amount <= 500
  target fee: decimal(7, 2) = if kind == 1 then amount * 150 else round(amount / 1000, 2, half_up)
  """

const quotient: Str = """
  input a: 0 to 9 scale 0; input b: 0 to 9 scale 0
  let r = a / b
  require modest: r <= 2
  target t: 0 to 2 scale 2 = round(r, 2, down)
  """

test "a run refuses inputs that break a requirement, with its name and line" {
  expect stored(payment, "billed = 10, paid = 2.5") == "7.5, 25"
  expect stored(payment, "billed = 10, paid = 10") == "0, 100"
  expect stored(payment, "billed = 10, paid = 10.01") fails InvalidInput.breaks_requirement(
    "covered",
    3,
  )
  expect "{InvalidInput.breaks_requirement("covered", 3)}"
    == "the inputs break the requirement covered on line 3"
}

test "a run names the first requirement that's broken" {
  expect stored(
    refund,
    "billed = 1, paid = 2, credit = 0, refunded = 3",
  ) fails InvalidInput.breaks_requirement("covered", 5)
  expect stored(
    refund,
    "billed = 2, paid = 2, credit = 0, refunded = 3",
  ) fails InvalidInput.breaks_requirement("returned", 6)
}

test "an input that's unknown, missing or outside its field is reported ahead of a requirement" {
  text = "{payment}; input late: 0 to 1 scale 0"
  expect stored(text, "billed = 1, paid = 2") fails InvalidInput.missing("late")
  expect stored(text, "billed = 1, paid = 2, late = 2") fails InvalidInput.outside_its_field("late")
  expect stored(text, "billed = 1, paid = 2, late = 1, covered = 1") fails InvalidInput.unknown(
    "covered"
  )
}

test "a limit may apply to only some records" {
  expect stored(capped, "kind = 2, amount = 501") == "0.5"
  expect stored(capped, "kind = 1, amount = 500") == "75000"
  expect stored(capped, "kind = 1, amount = 501") fails InvalidInput.breaks_requirement("capped", 3)
}

test "a condition that divides by zero isn't true, and nor is its opposite" {
  text = quotient.replace("r <= 2", each("r <= 2", "not r > 2", "r <= 2 or b == 0"))
  expect stored(text, "a = 1, b = 0") fails InvalidInput.breaks_requirement("modest", 4)
  expect stored(text, "a = 1, b = 3") == "0.33"
}

test "a requirement rounds as it's written" {
  text = "input a: MONEY; target t: MONEY = a; require small: round(a, 0, down) <= 5"
  expect stored(text, "a = 5.99") == "5.99"
  expect stored(text, "a = 6") fails InvalidInput.breaks_requirement("small", 3)
}

const cycle: Str = """
  input a: 1 to 9 scale 0; input b: 1 to 9 scale 0
  require rising: a < b
  require falling: b < a
  target t: decimal(1, 0) = a
  """

test "a report lists the requirements between its values and its targets" {
  report = model_of("""
    input a: 1 to 2 scale 0; input unused: 1 to 2 scale 0; input b: 1 to 2 scale 0
    target t: decimal(1, 0) = 10 * unused
    require odd: a + b == 3; require rising: a < b
    """)
    .analyze()

  expect report.requirements == [
    Requirement { name: "odd", line: 5, condition: "a + b == 3" },
    Requirement { name: "rising", line: 6, condition: "a < b" },
  ]

  expect "{report}".cut_text("\n\n").1 == """
    requires odd: a + b == 3
    requires rising: a < b
    met when a = 1, b = 2

    t (-9 to 9 scale 0): shown to fail
      overflows when unused = 2, giving 20
      decimal(2, 0) holds every result

    """
}

test "requirements that nothing meets don't pass as a clean result" {
  report = model_of(cycle).analyze()
  expect "{report}".contains("\nrequires falling: b < a\nno inputs meet the requirements\n")
  expect report.feasibility == :impossible and not report.is_safe()
  expect report.targets[0].verdict() is :possibly_unsafe and not report.targets[0].is_exact()
  expect report.targets[0].value.range?.high == number("9")
}

test "nor do requirements for which no inputs were found" {
  report = model_of("""
    input a: 2 to 9999999 scale 0; input b: 2 to 9999999 scale 0
    require factors: a * b == 1000003 * 1000033
    target t: decimal(7, 0) = a
    """)
    .analyze(effort: each(0, 1000))

  expect "{report}".contains("\nno inputs were found that meet the requirements\n")
  expect report.feasibility == :open and not report.is_safe()
  expect report.targets[0].verdict() is :possibly_unsafe and not report.targets[0].is_exact()
}

test "requirements that depend on no input are met or not, with nothing to list" {
  text = "input a: 1 to 9 scale 0; require sure: 1 < 2"
  expect "{model_of(text).analyze()}".ends_with(
    "\nrequires sure: 1 < 2\nmet\n\nno targets to check\n"
  )
  expect model_of("{text}; require never: {each("2 < 1", "1 / 0 > 0")}").analyze().feasibility
    == :impossible
}

test "an example of a failure lists what the requirements tie to it, and meets them all" {
  model = model_of(refund)
  :shown(example) = model.analyze().targets[2].overflow else panic("it overflows")
  expect example.inputs.keys() == ["billed", "paid", "credit", "refunded"]
  expect model.replay(example).targets[2].hazards == [:overflow]
}

test "a model with no requirements has nothing new in its report" {
  report = model_of("input require: 1 to 2 scale 0; let x = require + 1").analyze()
  expect report.requirements.is_empty() and report.feasibility is none
  expect "{report}" == """
    line  value    low  high  step  error
       1  require    1     2     1      0
       2  x          2     3     1      0

    no targets to check

    """
}

test "a comparison limits both of its sides, even on the lines above it" {
  text = cycle.replace("require falling: b < a", "")
  expect summary(text) == "safe and exact, 1 to 8"
  expect summary("input a: MONEY; target t: decimal(9, 2) = 2 * a; require r: a < 5 and a >= 1")
    == "safe and exact, 2 to 9.98"
}

test "a value that a requirement needs doesn't divide by zero" {
  report = model_of(quotient).analyze()
  expect report.value("r")?.may_divide_by_zero == false and report.is_safe()
  expect summary(quotient) == "safe, 0 to 2"
  expect summary("{quotient}; target u: 0 to 9 scale 0 = round(9 / b, 0, up)")
    .ends_with("safe, 1 to 9")
}

test "nor does a part of a requirement, even one that's only worked out for some records" {
  condition = each("a / b <= 2", "a < 5 or a / b <= 2", "(if a < 5 then 1 else 1 / (b - a)) > 0")
  text = "input a: MONEY; input b: MONEY; require r: {condition}; target t: MONEY = a"
  expect model_of(text).analyze().is_safe()
}

test "a value that a requirement only needs for some records may divide by zero for the others" {
  report = model_of(quotient.replace("r <= 2", "b == 0 or r <= 2")).analyze()
  expect report.value("r")?.may_divide_by_zero == true
  expect report.targets[0].division_by_zero is :shown(_)
}

test "a limit that applies to some records is used for those" {
  report = model_of(capped).analyze()
  expect report.is_safe()
  expect report.targets[0].value.range?.high == number("75000")
}

const invoice: Str = """
  input net: 100 to 99999.99 scale 2; input tax: 1 to 99999.99 scale 2; input gross: MONEY
  require adds_up: gross == net + tax
  target back: MONEY = gross - tax
  target small: decimal(6, 2) = net
  """

test "an example meets an equation between fields, however that's written" {
  equation = each("gross == net + tax", "net + tax == gross", "gross - net - tax == 0")
  inputs = failing_inputs(invoice.replace("gross == net + tax", equation), "small", :overflow)
  expect number("10000").is_at_most(inputs["net"])
  expect inputs["gross"] == inputs["net"].add(inputs["tax"])
}

test "an example meets several equations, and ones that multiply or round" {
  more = each(
    "require rated: tax == round(net * 0.175, 2, half_up)",
    "input price: 0.01 to 999.99 scale 2; input count: 3 to 500 scale 0; require priced: net == price * count",
    "input fee: 7 to 50 scale 2; input total: MONEY; require billed: total == gross + fee and fee != 7",
    "require doubled: net == 2 * tax + 0.03",
  )

  inputs = failing_inputs("{invoice}; {more}", "small", :overflow)
  expect number("10000").is_at_most(inputs["net"])
}

test "an example is found on the very limit that a requirement sets" {
  odds = "target odds: decimal(12, 2) = round(paid / (billed - paid), 2, half_up)"
  paid = each("paid: MONEY", "paid: 3 to 777.77 scale 2")
  inputs =
    failing_inputs("{payment.replace("paid: MONEY", paid)}; {odds}", "odds", :division_by_zero)
  expect inputs["paid"] == inputs["billed"]
}

test "amounts that requirements keep from going below zero are safe and exact" {
  expect summary(refund).starts_with("{"safe and exact, 0 to 99999.99; ".repeat(2)}shown to fail")
  expect summary(invoice) == "safe and exact, 100 to 99998.99; shown to fail, 100 to 99998.99"
}

test "a payment that's never above its bill leaves a due amount and a percentage that fit" {
  requirement = "require covered: paid <= billed"
  text = each("{payment}", "{payment.replace(requirement, "")}; {requirement}")
  expect summary(text) == "safe and exact, 0 to 99999.99; safe, 0 to 100"
  report = model_of(text).analyze()
  expect report.is_safe() and report.targets[1].recommended == FieldSize { digits: 4, scale: 1 }
  expect "{report}".contains("\nrequires covered: paid <= billed\nmet when billed = ")
}

test "a division by their difference is safe if they can't be equal" {
  odds = "target odds: decimal(12, 2) = round(paid / (billed - paid), 2, half_up)"
  expect model_of("{payment.replace("<=", "<")}; {odds}").analyze().is_safe()
}
