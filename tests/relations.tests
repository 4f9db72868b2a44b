// The kinds of requirement that README.md says are put to use, with fields too wide to settle by
// cutting them.

import ./requirements { model_of, summary }

// Sums up the targets of a model whose inputs are a, b, c and d, from 0 to 99999.99.
fn given(conditions: Str, targets: Str) -> Text {
  var text = "input a: MONEY; input b: MONEY; input c: MONEY; input d: MONEY"
  for at, condition in conditions.split('&').list() { text.add("; require r{at}: {condition}") }
  summary("{text}; {targets}")
}

const all_money: Str = "safe and exact, 0 to 99999.99"

test "the difference of two values that are compared has a sign" {
  condition = each("a <= b", "b >= a", "not a > b", "b - a >= 0", "0 >= a - b", "2 * a <= b * 2")
  expect given(condition, "target t: MONEY = {each("b - a", "-a + b", "-(a - b)")}") == all_money
  expect given(condition, "target t: decimal(9, 2) = a - b") == "safe and exact, -99999.99 to 0"
}

test "it isn't zero if they differ" {
  expect given("a < b", "target t: MONEY = b - a") == "safe and exact, 0.01 to 99999.99"
  expect given("a != b", "target t: decimal(3, 0) = round(1 / ({each("a - b", "b - a")}), 0, up)")
    == "safe, -100 to 100"
}

test "a sum's terms can be moved across a comparison" {
  condition = each("a + b <= c", "a <= c - b", "c - b - a >= 0", "b + a - 5 <= c - 5")
  formula = each("c - a - b", "c - (b + a)", "-b + c - a", "c - a", "(2 * c - 2 * a) / 2 - b")
  expect given(condition, "target t: MONEY = {formula}") == all_money
}

test "a limit on a sum is a limit on its terms, and on the same sum elsewhere" {
  expect given("a + b <= 500", "target t: MONEY = b + a; target u: MONEY = a * 3")
    == "safe and exact, 0 to 500; safe and exact, 0 to 1500"
}

test "a value that equals another has its places" {
  expect summary(
    "input a: 0 to 9999 scale 4; input b: MONEY; require r: a == b; target t: MONEY = a"
  ) == "safe and exact, 0 to 9999"
}

test "a comparison that a requirement settles takes one branch" {
  expect given("a + b <= c", "target t: MONEY = if c - b < a then -1 else 1")
    == "safe and exact, 1 to 1"
}

test "it's established that two wide fields can't each be below the other" {
  text = "input a: MONEY; input b: MONEY; require r: a < b; require s: {each("b < a", "b <= a", "a == b")}"
  expect model_of(text).analyze().feasibility == :impossible
}
