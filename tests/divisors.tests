// A divisor that's written just as in a requirement that keeps it from zero.

import random

import ../numbers/helpers { number }
import ./common { failing_inputs, model_of }
import ./plain { pick }

test "a difference that a requirement keeps from zero can be divided by" {
  report = model_of("""
    input amount: MONEY; input start: 1 to 366 scale 0; input end: 1 to 366 scale 0
    require r: {each("end - start != 0", "amount / (end - start) <= 500")}
    target daily: decimal(7, 2) = round(amount / (end - start), 2, half_up)
    """)
    .analyze()

  expect report.targets[0].verdict() is :safe and report.is_safe()
}

test "so it can with wide fields, but not another that's close to it" {
  text = """
    input a: MONEY; input b: MONEY; require r: a - b != 0
    target t: decimal(9, 2) = round(100 / (a - b), 2, half_up)
    target u: decimal(9, 2) = round(100 / (a - b - 1), 2, half_up)
    """

  expect model_of(text).analyze().targets[0].verdict() is :safe
  inputs = failing_inputs(text, "u", :division_by_zero)
  expect inputs["a"] == inputs["b"].add(number("1"))
}

const shapes: List<Text> = [
  "(X + Y)",
  "(X - Y)",
  "(X - Y)",
  "(X * Y)",
  "(X / Y)",
  "abs(X)",
  "min(X, Y)",
  "max(X, Y)",
  "round(X, 1, down)",
  "(if X < 7 or not a > b then Y else c - a)",
]

fn any_formula(edit rng: random.Rng, depth: Int) -> Text {
  if depth == 0 {
    return pick(edit rng, ["a", "b", "c", "named", "3", "(1 / 8)"])
  }

  x = any_formula(edit rng, depth - 1)
  y = any_formula(edit rng, rng.below(depth))
  pick(edit rng, shapes).replace("X", x).replace("Y", y)
}

// D stands for the divisor. Each has a requirement, and a formula that it keeps from dividing by
// zero.
const uses: List<(Text, Text)> = [
  ("D != 0", "100 / D"),
  ("not 0 == D", "if kind == 1 then 100 / D else 1 / (2 * D)"),
  ("D > 0", "100 / D"),
  ("kind / D <= 500", "100 / D"),
  ("kind > 1 and abs(kind / D) >= 0", "100 / D"),
  ("kind != 1 or D != 0", "if kind == 1 then 100 / D else 0"),
  ("kind != 1 or kind / D <= 500", "if kind == 1 then 100 / D else 0"),
  ("(if kind == 1 then 9 / D else 0) <= 500", "if kind == 1 then 100 / D else 0"),
]

test "no formula is flagged as a divisor that a requirement keeps from zero" (seed: u32) {
  var rng = random.new(seed)
  tail = " - c + b".repeat(pick(edit rng, [0, 0, 0, 150]))
  divisor = "({any_formula(edit rng, rng.between(1, 4))} - a{tail})"
  (condition, formula) = pick(edit rng, uses)
  var lines: List<Text> = ["require r: {condition}", "let quotient = {formula}"]
  rng.shuffle(edit lines)
  report = model_of("""
    input a: MONEY; input b: decimal(12, 4); input c: MONEY; input kind: 1 to 3 scale 0
    let named = b - c
    {lines.join("; ").replace("D", divisor)}
    """)
    .analyze()

  // A formula such as `a - a` leaves no valid inputs.
  if report.feasibility is not some(:met(_)) { return }
  expect not report.values.any(value => value.may_divide_by_zero)
}
