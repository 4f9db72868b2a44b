import big { Integer }

import willfit { Model, Number, Report, Value }

const inputs: Str = """
  input price: 0 to 999.9999 scale 4
  input quantity: 0 to 500 scale 0
  input change: -50 to 50 scale 2
  """

fn value_of(formula: Str) -> Value {
  willfit.analyze("{inputs}\nlet x = {formula}").value("x") else panic("x is defined")
}

fn derived(formula: Str) -> Text { shown(value_of(formula)) }

fn shown(value: Value) -> Text {
  warning = if value.may_divide_by_zero { ", or division by zero" } else { "" }
  range = value.range else return "no number{warning}"
  step = if range.step is some(known) { " by {known}" } else { "" }
  ends = if range.low is some(low) and range.high is some(high) {
    "{low} to {high}"
  } else {
    "unbounded"
  }

  "{ends}{step}{warning}"
}

test "ranges and steps are carried through arithmetic" {
  expect derived("price * quantity") == "0 to 499999.95 by 0.0001"
  expect derived("quantity * 0.25 - change") == "-50 to 175 by 0.01"
  expect derived("abs(change) * 12 / 3") == "0 to 200 by 0.04"
  expect derived("min(max(change, -1), 2.5)") == "-1 to 2.5 by 0.01"
  expect derived("round(price, 2, half_up)") == "0 to 1000 by 0.01"
  expect derived("round(price, 2, down)") == "0 to 999.99 by 0.01"
}

test "a range has digit counts" {
  range = value_of("change * price").range else panic("it has one")
  expect range.whole_digits() == 5 and range.places() == 6
  expect (value_of("quantity / 3").range else panic("it has one")).places() is none
}

test "the whole digits are those of the end that's further from zero" {
  (formula, digits) = each(
    ("5 - quantity", 3),
    ("quantity - 5", 3),
    ("-quantity - 500", 4),
    ("change / 51", 0),
    ("change / 50", 1),
  )

  expect value_of(formula).range?.whole_digits() == digits
}

test "a quotient's range leaves out the division by zero, which is flagged" {
  expect derived("quantity / change") == "-50000 to 50000, or division by zero"
  expect derived("1 / (quantity + 1)") == "1/501 to 1"
  expect derived("1 + price / 0") == "no number, or division by zero"
}

test "a branch that can't be taken counts for nothing" {
  expect derived("if quantity > 500 then 1 / 0 else 7") == "7 to 7 by 7"
  expect derived("if quantity == 0.5 then 1 else 2") == "2 to 2 by 2"
  expect derived("if quantity > 5 then 10 else 25") == "10 to 25 by 5"
}

test "a condition narrows the values that it compares" {
  expect derived("if quantity < 100 then quantity * 2 else 0") == "0 to 198 by 2"
  expect derived("if 10 <= change then 10 else if change < 0 then 0 else change")
    == "0 to 10 by 0.01"
  expect derived("if change > 1 and change <= 2 then change else 2") == "1.01 to 2 by 0.01"
  expect derived("if change < 1 or not change < 2 then 1 else change") == "1 to 1.99 by 0.01"
  expect derived("if quantity == 100 then price * quantity else 0") == "0 to 99999.99 by 0.01"
}

test "the usual tests for a zero divisor are understood" {
  formula = each(
    "if quantity > 0 then price / quantity else 0",
    "if change == 0 then 0 else price / (change * 2)",
    "if change != 5 then price / (change - 5) else 0",
    "if price > change then 1 / (change - price) else 0",
    "if quantity > 0 and price * change + 1 != 0 then 1 / (price * change + 1) else 0",
    "if quantity == 0 or price / quantity > 1 then 1 else 0",
  )

  expect not value_of(formula).may_divide_by_zero
}

test "a condition says nothing outside its branch" {
  expect value_of("(if quantity > 0 then 1 / quantity else 0) + 1 / quantity").may_divide_by_zero
  expect value_of("if quantity > 0 or price > 0 then 1 / quantity else 0").may_divide_by_zero
  expect value_of("if quantity > 0 and price > 0 then 0 else 1 / quantity").may_divide_by_zero
}

fn error_of(formula: Str) -> Text { "{value_of(formula).rounding_error else return "unknown"}" }

test "a rounding point's error depends on its mode, and on the places that it drops" {
  expect error_of("price * quantity / 3") == "0" and error_of("round(change, 2, up)") == "0"
  expect error_of("round(price, 2, half_even)") == "0.005"
  expect error_of("round(price, 2, down)") == "0.0099"
  expect error_of("round(price / (quantity + 1), 2, floor)") == "0.01"
  expect error_of("round(quantity / 3, 0, half_up)") == "1/3"
  expect error_of("round(1.26, 1, half_up)") == "0.04"
}

test "an error is carried through what follows" {
  expect error_of("round(price, 2, half_up) * quantity") == "2.5"
  expect error_of("round(price, 2, half_up) - round(change, 0, half_up)") == "0.505"
  expect error_of("1 / round(price + 1, 0, half_up)") == "1"
  expect error_of("1 / (round(price, 0, floor) - price)") == "unknown"
}

test "a condition on a rounded value is flagged, since the error doesn't count the other branch" {
  cliff = value_of("1 + if round(price, 0, half_up) >= 100 then 0 else 5")
  expect cliff.may_change_branch and cliff.rounding_error == Number.from_int(0)
  expect not value_of("if price >= 100 then 0 else round(price, 0, up)").may_change_branch
}

test "a long error is rounded up" {
  error = value_of("round(price, 0, half_up){" / 7".repeat(50)}").rounding_error else panic("known")
  exact = Number.from_int(2).mul(Number.whole(Integer.from_int(7).pow(50))).inverse()
  expect exact.is_below(error) and error.sub(exact).is_below(exact.mul(Number.unit(25)))
}

fn squared_often(field: Str) -> Report {
  squarings = List.filled_by(60, n => "let x{n + 1} = x{n} * x{n}\n").join("")
  Model.parse("input x0: {field}\n{squarings}", max_digits: 100).analyze()
}

test "a range that's too long is unbounded, and a step that's too long is dropped" {
  values = squared_often("0 to 10 scale 0").values
  expect values.first_where(value => value.is_unbounded())?.line == 8
  expect shown(values[60]) == "unbounded by 1"
  expect shown(squared_often("0 to 1 scale 1").values[60]) == "0 to 1"
}
