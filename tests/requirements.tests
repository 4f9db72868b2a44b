// The cases of the ticket that added requirements.

import willfit { InvalidInput, Model, Number }

import ../numbers/helpers { number }

// Reads a model in which MONEY stands for a field, and `;` for the end of a line.
pub fn model_of(text: Str) -> Model {
  Model.parse(text.replace("MONEY", "0 to 99999.99 scale 2").replace("; ", "\n"))
}

// Returns what a run stores in each target, given inputs such as "a = 1, b = 2".
fn stored(text: Str, values: Str) -> Text {
  var inputs = Map<Text, Number>()
  for value in values.split(',') {
    [name, "=", written] = value.words().list() else panic("not an input: {value}")
    inputs[name] = number(written)
  }

  targets = model_of(text).run(inputs).targets
  targets.map(target => "{target.value else panic("it has one")}").join(", ")
}

const payment: Str = """
  input billed: 0.01 to 99999.99 scale 2
  input paid: MONEY
  require covered: paid <= billed
  target due: MONEY = billed - paid
  target pct: 0 to 100 scale 1 = round(100 * paid / billed, 1, half_up)
  """

const refund: Str = """
  input billed: MONEY; input paid: MONEY; input credit: MONEY; input refunded: MONEY
  require covered: paid + credit <= billed
  require returned: refunded <= paid
  target due: MONEY = billed - paid - credit
  target kept: MONEY = billed - refunded
  target odd: MONEY = credit - refunded
  """

const capped: Str = """
  input kind: 1 to 2 scale 0
  input amount: 0 to 9999999 scale 0
  require capped: kind != 1 or amount <= 500
  target fee: decimal(7, 2) = if kind == 1 then amount * 150 else round(amount / 1000, 2, half_up)
  """

const quotient: Str = """
  input a: 0 to 9 scale 0; input b: 0 to 9 scale 0
  let r = a / b
  require modest: r <= 2
  target t: 0 to 2 scale 2 = round(r, 2, down)
  """

test "a run refuses inputs that break a requirement, with its name and line" {
  expect stored(payment, "billed = 10, paid = 2.5") == "7.5, 25"
  expect stored(payment, "billed = 10, paid = 10") == "0, 100"
  expect stored(payment, "billed = 10, paid = 10.01") fails InvalidInput.breaks_requirement(
    "covered",
    3,
  )
  expect "{InvalidInput.breaks_requirement("covered", 3)}"
    == "the inputs break the requirement covered on line 3"
}

test "a run names the first requirement that's broken" {
  expect stored(
    refund,
    "billed = 1, paid = 2, credit = 0, refunded = 3",
  ) fails InvalidInput.breaks_requirement("covered", 5)
  expect stored(
    refund,
    "billed = 2, paid = 2, credit = 0, refunded = 3",
  ) fails InvalidInput.breaks_requirement("returned", 6)
}

test "an input that's unknown, missing or outside its field is reported ahead of a requirement" {
  text = "{payment}; input late: 0 to 1 scale 0"
  expect stored(text, "billed = 1, paid = 2") fails InvalidInput.missing("late")
  expect stored(text, "billed = 1, paid = 2, late = 2") fails InvalidInput.outside_its_field("late")
  expect stored(text, "billed = 1, paid = 2, late = 1, covered = 1") fails InvalidInput.unknown(
    "covered"
  )
}

test "a limit may apply to only some records" {
  expect stored(capped, "kind = 2, amount = 501") == "0.5"
  expect stored(capped, "kind = 1, amount = 500") == "75000"
  expect stored(capped, "kind = 1, amount = 501") fails InvalidInput.breaks_requirement("capped", 3)
}

test "a condition that divides by zero isn't true, and nor is its opposite" {
  text = quotient.replace("r <= 2", each("r <= 2", "not r > 2", "r <= 2 or b == 0"))
  expect stored(text, "a = 1, b = 0") fails InvalidInput.breaks_requirement("modest", 4)
  expect stored(text, "a = 1, b = 3") == "0.33"
}

test "a requirement rounds as it's written" {
  text = "input a: MONEY; target t: MONEY = a; require small: round(a, 0, down) <= 5"
  expect stored(text, "a = 5.99") == "5.99"
  expect stored(text, "a = 6") fails InvalidInput.breaks_requirement("small", 3)
}
