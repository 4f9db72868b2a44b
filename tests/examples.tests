// Which inputs an example of a failure lists.

import willfit { Example, Hazard, InvalidInput, Model, Number, TooManyDigits }

import ../numbers/helpers { number }
import ./common { failing_inputs, model_of }

// Returns the names that an example lists, once it has been replayed to its failure.
fn listed(text: Str, name: Str, hazard: Hazard = :overflow) -> Text {
  failing_inputs(text, name, hazard).keys().join(", ")
}

const order: Str = """
  input price: 0 to 999.9999 scale 4; input quantity: 1 to 500 scale 0
  input billed: MONEY; input paid: MONEY
  require covered: paid <= billed
  target total: decimal(7, 2) = price * quantity
  """

test "an example leaves out the inputs of a requirement that has no bearing on it" {
  text = "{model_of(order).analyze()}"
  expect text.contains("  overflows when price = 999.9999, quantity = 500, giving 499999.95\n")
  expect text.contains("  needs rounding when price = 0.0001, quantity = 1, giving 0.0001\n")
  expect text.contains("\nmet when billed = 99999.99, paid = 99999.99\n")
  expect listed(order, "total", each(Hazard.overflow, Hazard.rounding)) == "price, quantity"
}

test "an example lists an input that's tied to its target's, and may list nothing" {
  text = "{order}; target small: decimal(6, 2) = paid; target ten: decimal(1, 0) = 10"
  expect listed(text, "small") == "billed, paid"
  expect listed(text, "ten") == ""
  expect "{model_of(text).analyze().targets[2]}".contains("\n  overflows, giving 10\n")
}

const fields: Str = """
  input billed: MONEY; input paid: MONEY; input refunded: MONEY
  input start: 1 to 366 scale 0; input end: 1 to 366 scale 0
  """

const stay: Str = """
  require covered: paid <= billed
  require returned: refunded <= paid
  require ordered: start <= end
  target back: decimal(6, 2) = refunded
  target daily: decimal(7, 2) = round(100 / (end - start), 2, half_up)
  """

test "ties carry along a chain" {
  expect listed("{fields}; {stay}", "back") == "billed, paid, refunded"
  expect listed("{fields}; {stay}", "daily", :division_by_zero) == "start, end"
}

test "a target that reads two groups lists both, and doesn't tie them" {
  text = "{fields}; {stay}; target both: decimal(7, 2) = billed * start"
  expect listed(text, "both") == "billed, paid, refunded, start, end"
  expect listed(text, "back") == "billed, paid, refunded"
  expect listed(text, "daily", :division_by_zero) == "start, end"
}

test "a requirement ties all that it depends on, even through a let or across an and" {
  text = """
    {fields}
    let due = billed - paid
    require sound: due >= 0 and start <= end
    require limited: refunded <= 50000
    target small: decimal(6, 2) = paid
    """

  expect listed(text, "small") == "billed, paid, start, end"
}

test "a value that reads no input ties nothing" {
  text = """
    {fields}
    let cap = {each("60000", "120 * 500", "if 1 < 2 then abs(-60000) else 0")}
    require most: paid <= cap
    require least: refunded >= cap
    target small: decimal(6, 2) = paid
    target scaled: decimal(6, 2) = cap * start
    target fixed: decimal(1, 0) = cap
    """

  expect listed(text, "small") == "paid"
  expect listed(text, "scaled") == "start"
  expect listed(text, "fixed") == ""
}

test "an example replays even if the lowest values of what it leaves out break a requirement" {
  requirement = each("start < end", "end == 2 * start + 7", "100 / refunded < 1")
  text = "{fields}; require other: {requirement}; target small: decimal(6, 2) = paid"
  expect listed(text, "small") == "paid"
}

test "a caller's own values for an example's inputs are used, and checked" {
  model = model_of("{fields}; require ordered: start < end; target small: decimal(6, 2) = paid")
  :shown(example) = model.analyze().targets[0].overflow else panic("it overflows")
  expect "{example}".starts_with("Example \{ inputs: ") and not "{example}".contains("start")

  var inputs: Map<Text, Number> = Map.of_pairs([("paid", number("5"))])
  expect model.replay(Example { ..example, inputs }).targets[0].value == number("5")
  expect model.replay(Example { inputs, result: none }) fails InvalidInput.breaks_requirement(_, 6)
  inputs["end"] = number("1")
  expect model.replay(Example { ..example, inputs }) fails InvalidInput.breaks_requirement(_, 6)
}

test "an example replays even if what it leaves out decides whether a run is too long" {
  // Only a run in which y is x + 3 is short enough, and no requirement says so.
  model = Model.parse(
    """
      input x: 0 to 9 scale 0
      input y: 0 to 9 scale 0
      let cap = {each("3 * 3", "9")}
      require one: x <= cap
      require other: y <= cap
      let long = (y - x - 3) * 9999 * 9999 * 9999
      target t: 0 to 0 scale 0 = if x == 2 then 1 else 0
      """,
    max_digits: 6,
  )

  :shown(example) = model.analyze().targets[0].overflow else panic("it overflows")
  expect example.inputs.keys() == ["x"]
  expect model.replay(example).values[..2] == [some(number("2")), some(number("5"))]
}

test "a run that breaks a requirement and needs too many digits reports the digits" {
  model = Model.parse("input a: 1 to 99 scale 0\nrequire r: a < 9\nlet b = a * a * a * a", 4)
  expect model.run(Map.of_pairs([("a", number("99"))])) fails TooManyDigits { line: 3, .. }
}
