fn value_of(formula: Str) -> Text {
  definition = parse("let x = {formula}", 100) catch e { return "{e}" }
  outcomes = definition.program.run_on_some(Map(), Map()) catch e { return "{e}" }
  value = outcomes[definition.labels[definition.labels.size - 1].node].as_number()
  if value is some(number) { "{number}" } else { "division by zero" }
}

fn refusal(text: Str) -> Text {
  _ = parse(text, 100) catch e { return "{e}" }
  "accepted"
}

test "operators bind as they do in arithmetic" {
  expect value_of("1 + 2 * 3") == "7" and value_of("(1 + 2) * 3") == "9"
  expect value_of("8 - 2 - 1") == "5" and value_of("8 / 2 / 3") == "4/3"
  expect value_of("-(1 + 2) + 4") == "1" and value_of("2 - -1 -1") == "2"
  expect value_of("1 / (2 - 2)") == "division by zero"
}

test "a word may follow a number with no space, and may start the next statement" {
  expect value_of("if 1>0then 1else 0") == "1"
  expect value_of("if 1>0then 1else 0input a:decimal(2,2)") == "-0.99"  // a, at its lowest
}

test "the functions are round, abs, min and max" {
  expect value_of("round(2.345, 2, half_even)") == "2.34"
  expect value_of("round(-2.341, 2, floor)") == "-2.35"
  expect value_of("abs(-2) + min(1, 5) * max(10, 50)") == "52"
}

fn is_true(condition: Str) -> Bool { value_of("if {condition} then 1 else 0") == "1" }

test "each comparison accepts the orders that it should" (a: i8, b: i8) {
  for other in [b, a] {
    expect is_true("{a} < {other}") == (a < other) and is_true("{a} <= {other}") == (a <= other)
    expect is_true("{a} > {other}") == (a > other) and is_true("{a} >= {other}") == (a >= other)
    expect is_true("{a} == {other}") == (a == other) and is_true("{a} != {other}") == (a != other)
  }
}

test "not binds before and, which binds before or" {
  (a, b, c) = (each(0, 1), each(0, 1), each(0, 1))
  expect is_true("{a} > 0 or not {b} > 0 and {c} > 0") == (a > 0 or (b == 0 and c > 0))
  expect is_true("not ({a} > 0 or {b} > 0) or {c} > 0") == (a + b == 0 or c > 0)
}

test "a branch or a side that isn't needed can't divide by zero" {
  expect value_of("if 1 > 2 then 1 / 0 else if 1 < 2 then 5 else 1 / 0") == "5"
  expect value_of("if 1 > 2 and 1 / 0 > 0 then 1 else 2") == "2"
  expect value_of("if 1 < 2 or 1 / 0 > 0 then 1 else 2") == "1"
  expect value_of("if 1 / 0 > 0 {each("or", "and")} 1 < 2 then 1 else 2") == "division by zero"
}

test "numbers and conditions can't stand in for each other" {
  expect refusal("let x = 1 < 2") == "line 1, column 9: expected a number, and not a condition"
  expect refusal("let x = if 1 < 2 < 3 then 1 else 0").ends_with("and not a condition")
  expect refusal("let x = if 1 then 1 else 0").ends_with("expected a condition, such as a < b")
  expect refusal("let x = if 1 < 2 then 1") == "line 1, column 24: expected else"
}

test "every input and intermediate value gets a label" {
  definition = parse(
    """
      input price: 0 to 9.99 scale 2  # in euros
      let same = price
      target total: decimal(4, 1) = round(price   # before tax
        * 2, 1, up)
      """,
    100,
  )

  expect definition.labels.map(label => "{label.line} {label.name else "-"}: {label.formula}")
    == ["1 price: price", "2 same: price", "3 -: price * 2", "3 total: round(price * 2, 1, up)"]

  expect "{definition.program.inputs[0].field}" == "0.00 to 9.99 scale 2"
  expect definition.targets[0].field == Field.decimal(4, 1)
}

test "a long formula's label is shortened" {
  definition = parse("let x = 7{" + 1".repeat(1000)} + 9", 100)
  expect definition.labels[1000].formula
    == "7 + 1 + 1 + 1 + 1 + 1 + 1 + 1 + 1 + ... + 1 + 1 + 1 + 1 + 1 + 1 + 1 + 1 + 9"
}

test "a mistake is reported with its place" {
  expect refusal("let x = 1\nlet y = x + z") == "line 2, column 13: z isn't defined above"
  expect refusal("let x = x") == "line 1, column 9: x isn't defined above"
  expect refusal("let x = 1 let x = 2") == "line 1, column 15: x is already defined"
  expect refusal("let if = 1") == "line 1, column 5: if is a keyword, so it can't be a name"
  expect refusal("let x = 1 +\nlet y = 2") == "line 2, column 1: expected a value"
  expect refusal("let x = 1e3")
    == "line 1, column 10: expected an operator, or input, let, require or target"
  expect refusal("let x = (1") == "line 1, column 11: expected )"
  expect refusal("let x = sqrt(4)").ends_with("the functions are round, abs, min and max")
  expect refusal("let x = round(1, 2)").starts_with("line 1, column 19: expected a rounding mode")
  expect refusal("let x = round(1, -2, up)").ends_with("a whole number that isn't negative")
}

test "the error for an unknown statement offers each kind" {
  expect refusal("input a: 1 to 9 scale 0\nrequires r: a > 1")
    == "line 2, column 1: expected an operator, or input, let, require or target"
}

test "a requirement is a condition, with a name of its own that nothing reads" {
  a = "input a: 1 to 9 scale 0\n"
  unread = "r is a requirement, so a formula can't read it"
  expect refusal("{a}require r: a + 1") == "line 2, column 12: expected a condition, such as a < b"
  expect refusal("{a}require a: a > 1") == "line 2, column 9: a is already defined"
  expect refusal("{a}require r: b > 1") == "line 2, column 12: b isn't defined above"
  expect refusal("{a}require r a > 1") == "line 2, column 11: expected :"
  expect refusal("{a}require r: a > 1\nlet c = r") == "line 3, column 9: {unread}"
  expect refusal("{a}require r: a > 1\n{each("let c = if r then 1 else 0", "require s: not r")}")
    .ends_with(unread)
  expect refusal("{a}require r: a > 1\n{each("let r = 1", "require r: a > 2", "input r: 1")}")
    .ends_with("r is already defined")
}

test "require can still be a name" {
  definition = parse("input require: 1 to 2 scale 0\nlet x = require + 1\nlet y = require", 100)
  expect definition.labels.map(label => label.formula) == ["require", "require + 1", "require"]
  expect definition.program.requirements.is_empty()
  expect refusal("let require = 1 let x = require require r: require > 0") == "accepted"
  expect refusal("require require: 1 > 0") == "accepted"
}

test "a requirement's condition is kept whole, on one line" {
  long = "(1 < 2){" and 1 < 2".repeat(20)}"
  definition = parse("\nrequire r: {long}  # why\n  or 2 < 1\n\nlet x = 1", 100)
  expect definition.program.requirements.map(own => "{own.line} {own.name}: {own.condition}")
    == ["2 r: {long} or 2 < 1"]
}

test "a field that makes no sense is refused" {
  expect refusal("input x: 0 to 100") == "line 1, column 18: expected scale"
  expect refusal("input x: 5 to 1 scale 0").ends_with("the range ends before it starts")
  expect refusal("input x: 0 to 1.25 scale 1").ends_with("an end has more places than the scale")
  expect refusal("input x: decimal({each("2, 3", "0, 0")})")
    .ends_with("no fewer digits than places")
}

test "sizes that would exhaust the memory or the stack are refused" {
  too_long = "this needs more digits than max_digits (100)"
  expect refusal("input x: decimal({each("101", "9".repeat(30))}, 0)").ends_with(too_long)
  expect refusal("let x = {"9".repeat(101)}").ends_with(too_long)
  expect refusal("let x = {"(".repeat(499)}1{")".repeat(499)}") == "accepted"
  expect refusal("let x = {each("(", "-", "abs(", "not ", "if 1 < 2 then 1 else ").repeat(9999)}")
    .ends_with("more than 500 deep")
}

test "any text is either read or refused" (text: Text) { _ = refusal("let x = {text}") }
