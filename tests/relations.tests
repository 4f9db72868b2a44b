// The kinds of requirement that README.md says are put to use, with fields too wide to settle by
// cutting them.

import random

import willfit { InvalidInput, Number }

import ../test/lines { repeated }
import ./common { has_ends_around, model_of, summary }
import ./plain { pick }

const money_inputs: Str = "input a: MONEY; input b: MONEY; input c: MONEY; input d: MONEY"

// Sums up the targets of a model whose inputs are a, b, c and d, from 0 to 99999.99.
fn given(conditions: Str, targets: Str) -> Text {
  var text: Text = money_inputs
  for at, condition in conditions.split('&').list() { text.add("; require r{at}: {condition}") }
  summary("{text}; {targets}")
}

const all_money: Str = "safe and exact, 0 to 99999.99"

test "the difference of two values that are compared has a sign" {
  condition = each("a <= b", "b >= a", "not a > b", "b - a >= 0", "0 >= a - b", "2 * a <= b * 2")
  expect given(condition, "target t: MONEY = {each("b - a", "-a + b", "-(a - b)")}") == all_money
  expect given(condition, "target t: decimal(9, 2) = a - b") == "safe and exact, -99999.99 to 0"
}

test "it isn't zero if they differ" {
  expect given("a < b", "target t: MONEY = b - a") == "safe and exact, 0.01 to 99999.99"
  expect given("a != b", "target t: decimal(3, 0) = round(1 / ({each("a - b", "b - a")}), 0, up)")
    == "safe, -100 to 100"
}

test "a sum's terms can be moved across a comparison" {
  condition = each("a + b <= c", "a <= c - b", "c - b - a >= 0", "b + a - 5 <= c - 5")
  formula = each("c - a - b", "c - (b + a)", "-b + c - a", "c - a", "(2 * c - 2 * a) / 2 - b")
  expect given(condition, "target t: MONEY = {formula}") == all_money
}

test "a limit on a sum is a limit on its terms, and on the same sum elsewhere" {
  expect given("a + b <= 500", "target t: MONEY = b + a; target u: MONEY = a * 3")
    == "safe and exact, 0 to 500; safe and exact, 0 to 1500"
}

test "a value that equals another has its places" {
  expect summary(
    "input a: 0 to 9999 scale 4; input b: MONEY; require r: a == b; target t: MONEY = a"
  ) == "safe and exact, 0 to 9999"
}

test "a comparison that a requirement settles takes one branch" {
  expect given("a + b <= c", "target t: MONEY = if c - b < a then -1 else 1")
    == "safe and exact, 1 to 1"
}

test "it's established that two wide fields can't each be below the other" {
  text = "input a: MONEY; input b: MONEY; require r: a < b; require s: {each("b < a", "b <= a", "a == b")}"
  expect model_of(text).analyze().feasibility == :impossible
}

test "what follows from comparisons in a chain is used" {
  expect given("a <= b & b <= c", "target t: MONEY = c - a") == all_money
  expect given("c > b and b > a", "target t: MONEY = c - a") == "safe and exact, 0.02 to 99999.99"
  expect given("c <= d & a <= b & b == c", "target t: MONEY = d - a") == all_money
  expect given("a + b <= c & d <= a", "target t: MONEY = c - d - b") == all_money
  expect given("a <= b & c <= d", "target t: 0 to 199999.98 scale 2 = b + d - a - c")
    == "safe and exact, 0 to 199999.98"
}

test "so is a chain that comes back on itself" {
  text =
    "input a: MONEY; input b: MONEY; input c: MONEY; require r: a <= b and b <= c; require s: c < a"
  expect model_of(text).analyze().feasibility == :impossible
}

// Sums up a percentage, whose field is far wider than it needs.
fn percentage(conditions: Str, formula: Str) -> Text {
  given(conditions, "target t: decimal(12, 1) = round({formula}, 1, half_up)")
}

test "one value is no more than the whole of another that it's at most" {
  formula = each(
    "100 * a / b",
    "a * 100 / b",
    "a / b * 100",
    "100 * (a / b)",
    "a / (b / 100)",
    "100 / b * a",
    "100 * (b - a) / b",
    "100 - 100 * a / b",
    "100 * -a / -b",
  )

  conditions = each("a <= b & b > 0", "a < b", "a <= c & c < b", "a + c <= b & c > 0")
  expect percentage(conditions, formula) == "safe, 0 to 100"
}

test "a share follows the limit that's set, and scales what it's a share of" {
  expect percentage("a <= 0.35 * b & b > 0", "100 * a / b") == "safe, 0 to 35"
  expect percentage("a >= b / 8 & a <= 2 * b & a > 0", "100 * a / b") == "safe, 12.5 to 200"
  expect percentage("a < b & c <= 700", each("c * a / b", "a / b * c")) == "safe, 0 to 700"
}

test "a share of what may be zero is limited, and is shown to divide by it" {
  expect percentage("a <= b", "100 * a / b") == "shown to fail, 0 to 100"
}

test "a limit on a formula applies wherever that's written" {
  formula = each(
    "a * b",
    "round(a * b / 7, 2, up)",
    "max(a, b * c)",
    "(if a < 5 or b < 5 then c else a * d)",
  )
  expect given("{formula} <= 500", "target t: decimal(20, 4) = {formula}").ends_with(", 0 to 500")
  expect given("a * b <= c", "target t: 0 to 99999.99 scale 4 = c - b * a") == all_money
  expect given("a * b == 12", "target t: MONEY = a * b") == "safe and exact, 12 to 12"
}

test "but not to one that only looks like it" {
  (limited, other) = each(
    ("a * b", "a * c"),
    ("a / (b + 1)", "(b + 1) / a"),
    ("round(a, 0, down)", "round(a, 0, up)"),
    ("min(a, b)", "max(a, b)"),
    ("(if a < b then c else d)", "(if a <= b then c else d)"),
    ("(if a < b then c else d)", "(if a < b then d else c)"),
  )

  report = model_of(
    "{money_inputs}; require r: {limited} <= 500; target t: 0 to 500 scale 4 = {other}"
  ).analyze()
  expect report.targets[0].overflow is :shown(_)
}

test "a limit that applies to some records narrows the branch that they take" {
  (condition, branch) = each(
    ("a != 7 or d <= 500", "a == 7"),
    ("d <= 500 or not a == 7", "7 == a"),
    ("a == 7 or d <= 500", "a != 7"),
    ("not (a > b and d > 500)", "b < a"),
    ("a != 7 or b < 7 or d <= 500", "a == 7 and b > 9"),
    ("(a == 1 and d <= 500) or (a == 2 and d <= 900)", "a == 1"),
    ("d <= (if a < 7 then 500 else 900)", "a < 7"),
    ("a < 7 or b > 7 & b <= 7 or d <= 500", "a >= 7"),
  )

  expect given(condition, "target t: decimal(12, 2) = if {branch} then d * 150 else 0")
    == "safe and exact, 0 to 75000"
}

test "so does a comparison that applies to some, and it says nothing of the others" {
  formula = "if c == 1 then b - a else 0"
  expect given("c != 1 or a <= b", "target t: MONEY = {formula}") == all_money
  expect given("c == 1 or a <= b", "target t: MONEY = {formula}").starts_with("shown to fail")
}

test "such a limit also settles a target that has no branch of its own" {
  text = """
    input kind: 1 to 3 scale 0; input price: MONEY; input count: 0 to 9999 scale 0
    require small: kind != 2 or price * count <= 500
    let rate = if kind == 1 then 0 else if kind == 2 then 150 else 0
    target fee: 0 to 75000 scale 2 = price * count * rate
    """

  expect summary(text) == "safe and exact, 0 to 75000"
}

test "a division deep in a branch isn't flagged, if the branch's requirement rules it out" {
  report = model_of("""
    {money_inputs}; require r: c != 1 or b > 0
    target t: MONEY = if c == 1 then (if d > 0 and a / b > 1 then 1 else 0) else 0
    """)
    .analyze()

  expect report.is_safe()
}

test "many such limits are used together" {
  records = repeated(40, n => """
    input kind{n}: 1 to 2 scale 0; input amount{n}: MONEY
    require capped{n}: kind{n} != 1 or amount{n} <= 5
    let fee{n} = if kind{n} == 1 then amount{n} else 1
    """)

  total = repeated(40, n => "fee{n}", " + ")
  expect summary("{records}; target t: 0 to 200 scale 2 = {total}") == "safe and exact, 0 to 200"
}

test "a running balance that covers each withdrawal never goes below zero" {
  months = repeated(120, n => """
    input in{n}: 0 to 500 scale 2; input out{n}: MONEY; input fee{n}: MONEY
    require covered{n}: out{n} + fee{n} <= balance{n}
    target balance{n + 1}: MONEY = balance{n} + in{n} - out{n} - fee{n}
    """)

  expect model_of("input balance0: 0 to 500 scale 2; {months}").analyze().is_safe()
}

test "a name that stands for a sum is seen through" {
  text = "{money_inputs}; let e = a + b; let f = e + e; let g = f / 2; require r: g <= c and e > 0"
  expect given(
    "a != b",
    "let e = a - b; require near: e < 5; target t: decimal(3, 0) = round(1 / e, 0, up)",
  ) == "safe, -100 to 100"
  expect summary("{text}; target t: MONEY = c - a - b") == "safe and exact, 0 to 99999.98"
  expect summary("{text}; target t: decimal(9, 1) = round(100 * e / c, 1, up)")
    == "safe, 0.1 to 100"
}

const names: List<Text> = ["a", "b", "c", "d"]

const with_let: List<Text> = ["a", "b", "c", "d", "e"]

fn any_sum(edit rng: random.Rng, known: [Text] = with_let) -> Text {
  var text = pick(edit rng, known)
  for _ in 0..rng.below(3) {
    times = pick(edit rng, ["", "", "", "2 * ", "0.5 * "])
    text.add(" {pick(edit rng, ["+", "-"])} {times}{pick(edit rng, known + ["1"])}")
  }

  text
}

fn any_comparison(edit rng: random.Rng) -> Text {
  "{any_sum(edit rng)} {pick(edit rng, ["<", "<=", "<=", "==", "!=", ">=", ">"])} {any_sum(edit rng)}"
}

// The small models elsewhere have too few inputs for a chain.
test "what's derived from random sums of four inputs is true of every valid run" (seed: u32) {
  var rng = random.new(seed)
  var lines = names.map(name => "input {name}: {rng.between(-2, 0)} to {rng.between(1, 3)} scale 0")
  lines.push("let e = {any_sum(edit rng, names)}")
  for at in 0..rng.between(1, 4) {
    other = pick(edit rng, ["", "", "", " or {any_comparison(edit rng)}"])
    lines.push("require r{at}: {any_comparison(edit rng)}{other}")
  }

  (x, y) = (any_sum(edit rng), any_sum(edit rng))
  choice = "if {any_comparison(edit rng)} then {x} else 1 / ({y})"
  for at, formula in [choice, "{x}", "{x} - ({y})", "({x}) / ({y})", "a * ({x}) / ({y})"] {
    lines.push("target t{at}: -3 to 3 scale 1 = {formula}")
  }

  model = model_of(lines.join("; "))
  report = model.analyze(effort: each(0, 10_000))
  for count in 0..6 * 6 * 6 * 6 {
    inputs = Map.of_pairs(
      List.filled_by(4, at => (names[at], Number.from_int(count / Int(6).pow(at) % 6 - 2)))
    )
    results = model.run(inputs) catch InvalidInput(_) { continue }
    expect report.feasibility != :impossible
    for at, value in report.values {
      result = results.values[at] else {
        expect value.name is none or value.may_divide_by_zero
        continue
      }

      expect has_ends_around(value, result)
    }

    for at, target in report.targets {
      expect results.targets[at].hazards.all(hazard => target.finding(hazard) is not :ruled_out)
    }
  }
}
