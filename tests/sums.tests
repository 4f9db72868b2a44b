// A failure of one term in a long sum that a requirement limits.

import random

import willfit { Hazard }

import ../test/lines { repeated }
import ./common { model_of, replayed_example }
import ./plain { pick }

// Returns how many of a model's targets are shown to overflow, by examples that replay.
fn overflows(text: Str) -> Int {
  model = model_of(text)
  report = model.analyze()
  var count = 0
  for at in 0..report.targets.size {
    if replayed_example(model, report, at, :overflow) is not none { count += 1 }
  }

  count
}

fn required_sum(count: Size, relation: Str) -> Text {
  """
    {repeated(count, n => "input x{n}: MONEY")}; input total: MONEY
    require adds_up: total {relation} {repeated(count, n => "x{n}", " + ")}
    """
}

test "each of 100 terms is shown to overflow" {
  targets = repeated(100, n => "target t{n}: decimal(6, 2) = x{n}")
  expect overflows("{required_sum(100, each("==", ">="))}; {targets}") == 100
}

test "so are the first, a middle one and the last of 300" {
  targets = [0, 150, 299].map(n => "target t{n}: decimal(6, 2) = x{n}").join("; ")
  expect overflows("{required_sum(300, each("==", ">="))}; {targets}") == 3
}

// In each of these, any one term's input can be 10000.01 while the others are at 1.
test "a term's failure is shown wherever it stands, and however its sum is written" (seed: u32) {
  var rng = random.new(seed)
  count = rng.between(20, 60)
  field = pick(edit rng, ["MONEY", "1 to 99999.99 scale 2", "decimal(7, 2)"])
  term = pick(edit rng, ["x#", "x#", "2 * x#", "round(0.8 * x#, 2, half_up)", "x# * count#"])
  sum = repeated(count, n => term.replace("#", "{n}"), " + ")
  condition = pick(edit rng, ["total == #", "total >= #", "# <= total", "0 == total - (#)"])
  (one, other) = (rng.below(count), rng.below(count))
  (target, hazard) = pick(edit rng, [
    ("decimal(6, 2) = x{one}", Hazard.overflow),
    ("decimal(6, 2) = 2 * x{one} - x{other}", Hazard.overflow),
    ("decimal(8, 1) = x{one}", Hazard.rounding),
  ])

  model = model_of("""
    {repeated(count, n => "input x{n}: {field}; input count{n}: 1 to 3 scale 0")}
    input total: MONEY; require adds_up: {condition.replace("#", sum)}
    target t: {target}
    """)

  // The default effort is for 300 terms, and what a sum needs grows with the square of its length.
  report = model.analyze(effort: willfit.default_effort * count * count / (300 * 300))
  expect replayed_example(model, report, 0, hazard) is not none
}
