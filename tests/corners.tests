// Answers that might surprise a user, and that are meant. README.md or NOTES.md has each rule.

import willfit { FieldSize, InvalidInput, Model, Number }

import ../numbers/helpers { number }
import ./common { ends, model_of }

test "a result just past a field's end overflows, though rounding would bring it back" {
  report = model_of("""
    input a: 99.99 to 99.994 scale 3
    target t: decimal(4, 2) = a
    target u: decimal(4, 2) = round(a, 2, half_up)
    """)
    .analyze()

  [t, u] = report.targets else panic("there are two")
  expect t.overflow is :shown(_) and t.rounding is :shown(_)
  expect u.verdict() is :safe and not u.is_exact()
}

test "a target is judged by an earlier one's result, and not by what its field would keep" {
  report = model_of("""
    input rate: 0.0001 to 1 scale 4
    target kept: decimal(3, 2) = rate
    target t: decimal(5, 0) = round(1 / kept, 0, up)
    """)
    .analyze()

  [kept, t] = report.targets else panic("there are two")
  expect kept.rounding is :shown(_)
  expect t.verdict() is :safe and ends(t.value) == "1 to 10000"
  expect not report.is_safe()
}

test "a let that may divide by zero doesn't fail a target that only uses it when it didn't" {
  model = model_of("""
    input a: 0 to 9 scale 0
    let share = 18 / a
    target t: decimal(2, 0) = if a > 0 then round(share, 0, down) else 0
    """)

  report = model.analyze()
  expect report.value("share")?.may_divide_by_zero == true
  expect report.targets[0].verdict() is :safe and not report.is_safe()

  (a, result) = each(("0", "0"), ("4", "4"))
  stored = model.run(inputs_of([("a", a)])).targets[0]
  expect stored.value == number(result) and stored.hazards.is_empty()
}

fn inputs_of(written: [(Str, Str)]) -> Map<Text, Number> {
  var inputs = Map<Text, Number>()
  for (name, value) in written { inputs[name] = number(value) }
  inputs
}

test "a repeated part is listed once, an if each time, and a requirement's values too" {
  choice = "if a < b then 1 else 2"
  report = model_of("""
    input a: 1 to 9 scale 0
    input b: 1 to 9 scale 0
    let twice = a * b + a * b
    let picked = ({choice}) + ({choice})
    require small: a + b <= 18
    """)
    .analyze()

  expect report.values.map(value => value.name else value.formula)
    == ["a", "b", "a * b", "twice", choice, choice, "picked", "a + b"]
  expect ends(report.values[7]) == "2 to 18"
}

test "an example lists an input that its target reads, even one that makes no difference" {
  report = model_of("""
    input a: 3 to 3 scale 0
    input b: 1 to 9 scale 0
    target t: decimal(1, 0) = 0 * a + 10
    """)
    .analyze()

  expect "{report}".contains("\n  overflows when a = 3, giving 10\n")
  expect report.targets[0].overflow is :shown(example) and example.inputs.keys() == ["a"]
}

fn refusal(model: Model, written: [(Str, Str)]) -> Text {
  _ = model.run(inputs_of(written)) catch InvalidInput(reason) { return "{reason}" }
  "accepted"
}

test "names are case-sensitive, and a refusal says which input is at fault" {
  model = model_of("""
    input a: 1 to 9 scale 0
    input A: 10 to 90 scale 0
    target t: decimal(2, 0) = A - a
    """)

  expect model.run(inputs_of([("a", "9"), ("A", "10")])).targets[0].value == number("1")
  expect refusal(model, [("a", "1")]) == "the input A has no value"
  expect refusal(model, [("a", "1"), ("A", "10"), ("b", "1")]) == "there's no input called b"
  expect refusal(model, [("a", "10"), ("A", "10")]) == "the value of a doesn't fit its field"
}

test "a recommended size may be too long to declare under the same max_digits" {
  text = "input a: decimal(4, 0)\ntarget t: decimal(4, 2) = a"
  target = Model.parse(text, max_digits: 4).analyze().targets[0]
  expect target.overflow is :shown(_) and target.recommended == FieldSize { digits: 6, scale: 2 }
  expect parse_error(text.replace("decimal(4, 2)", "decimal(6, 2)"), 4)
    == "line 2, column 19: this needs more digits than max_digits (4)"
}

fn parse_error(text: Str, max_digits: Size) -> Text {
  _ = Model.parse(text, max_digits) catch e { return "{e}" }
  "accepted"
}

test "a division by a rounded value can have a range, but no known step or error" {
  report = model_of("""
    input amount: 0 to 99999.99 scale 2
    input weight: 0.01 to 9999.99 scale 2
    input capacity: 1 to 500 scale 0
    let each = amount / round(weight / capacity, 0, up)
    """)
    .analyze()

  value = report.value("each") else panic("it's defined")
  expect ends(value) == "0 to 99999.99" and not value.may_divide_by_zero
  expect "{report}".lines().any(line => {
    line.words().list() is ["4", "each", "0", "99999.99", "-", "unknown"]
  })
}
