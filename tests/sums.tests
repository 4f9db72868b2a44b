// A failure of one term in a long sum that a requirement limits.

import ./requirements { model_of }

fn listed(count: Size, separator: Str, item: fn(Int) -> Text) -> Text {
  List.filled_by(count, item).join(separator)
}

// Returns how many of a model's targets are shown to overflow, by examples that replay.
fn overflows(text: Str) -> Int {
  model = model_of(text)
  var count = 0
  for at, target in model.analyze().targets {
    :shown(example) = target.overflow else continue
    if model.replay(example).targets[at].hazards.has(:overflow) { count += 1 }
  }

  count
}

fn required_sum(count: Size, relation: Str) -> Text {
  """
    {listed(count, "; ", n => "input x{n}: MONEY")}; input total: MONEY
    require adds_up: total {relation} {listed(count, " + ", n => "x{n}")}
    """
}

test "each of 100 terms is shown to overflow" {
  targets = listed(100, "; ", n => "target t{n}: decimal(6, 2) = x{n}")
  expect overflows("{required_sum(100, each("==", ">="))}; {targets}") == 100
}

test "so are the first, a middle one and the last of 300" {
  targets = [0, 150, 299].map(n => "target t{n}: decimal(6, 2) = x{n}").join("; ")
  expect overflows("{required_sum(300, each("==", ">="))}; {targets}") == 3
}
