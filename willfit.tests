import ./numbers/helpers { number }

const order: Str = """
  input price: 0 to 999.9999 scale 4
  input quantity: 0 to 500 scale 0
  target total: decimal(7, 2) = price * quantity
  target each: decimal(7, 4) = total / quantity
  """

fn ordered(price: Str, quantity: Str) -> Results {
  Model.parse(order).run(Map.of_pairs([("price", number(price)), ("quantity", number(quantity))]))
}

test "a run gives each value, and says what goes wrong in each target" {
  expect ordered("2.5", "3").values.map(value => "{value else panic("it has one")}")
    == ["2.5", "3", "7.5", "2.5"]

  expect ordered("2.5", "3").targets.all(target => target.hazards.is_empty())
  expect ordered("0.0001", "3").targets[0].hazards == [:rounding]
  expect ordered("200", "500").targets[0].hazards == [:overflow]
  expect ordered("999.9999", "499").targets[0].hazards == [:overflow, :rounding]
  expect ordered("1", "0").targets[1]
    == Stored { name: "each", value: none, hazards: [:division_by_zero] }
}

test "a formula reads an earlier target's result, even if that doesn't fit" {
  expect ordered("999.9999", "499").targets[1].value == number("999.9999")
}

test "a run accepts each input's ends, and inputs in any order" {
  (price, quantity) = (number(each("0", "0.0001", "999.9999")), number(each("0", "500")))
  results = Model.parse(order).run(Map.of_pairs([("quantity", quantity), ("price", price)]))
  expect results.values[..2] == [some(price), some(quantity)]
}

test "a replay gives the inputs that aren't listed their lowest values, and checks the others" {
  model = Model.parse("input a: 3 to 9 scale 0\ninput b: -2 to 9 scale 0")
  example = Example { inputs: Map.of_pairs([("a", number("7"))]), result: none }
  expect model.replay(example).values == [some(number("7")), some(number("-2"))]
  expect model.replay(Example {
    ..example,
    inputs: Map.of_pairs([("a", number("2"))]),
  }) fails InvalidInput.outside_its_field("a")
}

test "a run refuses inputs that aren't valid" {
  expect ordered(each("-1", "1000", "0.00001"), "1") fails InvalidInput.outside_its_field("price")
  model = Model.parse(order)
  expect model.run(Map.of_pairs([("price", number("1"))])) fails InvalidInput.missing("quantity")
  expect model.run(Map.of_pairs([("prize", number("1"))])) fails InvalidInput.unknown("prize")
}

test "a run is never refused for a number that has just max_digits digits" {
  digits = each(1..=120)
  model =
    Model.parse("input a: decimal({digits}, 0)\nlet b = -a\nlet c = 1 / a", max_digits: digits)
  inputs: Map<Text, Number> = Map.of_pairs([("a", number("9".repeat(digits)))])
  expect model.run(inputs).values[2] == number("1/{"9".repeat(digits)}")
  expect not model.analyze().values.any(value => value.is_unbounded())
}

test "a number with two digits more than max_digits is refused in a run, and is unbounded" {
  digits = each(2..=120)
  model = Model.parse("input a: decimal({digits}, 0)\nlet b = a * 10 * 10", max_digits: digits)
  expect model.run(Map.of_pairs([("a", number("9".repeat(digits)))])) fails TooManyDigits {
    line: 2,
    ..,
  }

  expect model.analyze().values.first_where(value => value.is_unbounded())?.line == 2
}
