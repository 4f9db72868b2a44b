import willfit { Hazard, Model, Target }

const inputs: Str = """
  input price: 0 to 999.9999 scale 4
  input quantity: 0 to 500 scale 0
  input change: -50 to 50 scale 2
  """

fn target_of(line: Str, effort: Size = willfit.default_effort) -> Target {
  Model.parse("{inputs}\ntarget t: {line}").analyze(effort).targets[0]
}

// Lists the hazards that aren't ruled out, with a question mark after each that isn't shown.
fn hazards_of(line: Str, effort: Size = willfit.default_effort) -> Text {
  target = target_of(line, effort)
  Hazard.all
    .filter_map(hazard => match target.finding(hazard) {
      :ruled_out => none
      :possible => "{hazard.name}?"
      :shown(_) => "{hazard.name}"
    })
    .join(" ")
}

test "a price with four places times a quantity doesn't go into a field with two" {
  expect hazards_of("decimal(8, 2) = price * quantity") == "rounding"
  expect hazards_of("decimal(7, 2) = price * quantity") == "overflow rounding"
  expect hazards_of("decimal(8, 2) = round(price * quantity, 2, half_up)") == ""
}

test "a target is safe, possibly unsafe or shown to fail" {
  expect target_of("decimal(10, 4) = price * quantity").verdict() is :safe
  expect target_of("decimal(9, 4) = price * quantity").verdict() is :shown_to_fail
  expect target_of("decimal(9, 4) = price * quantity", effort: 0).verdict() is :possibly_unsafe
}

test "a field's very last value fits, and one more step doesn't" {
  expect hazards_of("-50 to 550 scale 2 = quantity + change") == ""
  expect hazards_of("-50 to 549.99 scale 2 = quantity - change") == "overflow"
  expect hazards_of("-49.99 to 550 scale 2 = quantity - change") == "overflow"
}

test "rounding can carry a result out of its field" {
  expect hazards_of("decimal(5, 2) = round(price, 2, half_up)") == "overflow"
  expect hazards_of("decimal(5, 2) = round(price, 2, down)") == ""
}

test "a divisor near zero is tried" {
  expect hazards_of("decimal(6, 2) = round(price / change, 2, down)") == "overflow division_by_zero"
}

test "a target is exact only if no rounding changes it" {
  expect target_of("decimal(10, 4) = price * quantity").is_exact()
  expect target_of("decimal(9, 2) = round(quantity / 4, 2, up)").is_exact()
  expect not target_of("decimal(9, 2) = round(price, 2, up)").is_exact()
  expect not target_of("decimal(9, 2) = price").is_exact()
  expect not target_of("decimal(9, 2) = if round(price, 0, up) > 5 then 1 else 0").is_exact()
}

test "a report isn't safe if a value that no target needs may divide by zero" {
  report =
    willfit.analyze("{inputs}\nlet each = price / quantity\ntarget t: decimal(3, 0) = quantity")
  expect report.targets[0].verdict() is :safe and not report.is_safe()
  expect willfit.analyze("{inputs}\ntarget t: decimal(3, 0) = quantity").is_safe()
}

test "an overflow that needs the right end of each of many inputs is found" {
  fields = List.filled_by(40, n => "input x{n}: -9 to 9 scale 0\n").join("")
  terms = List.filled_by(40, n => " {if n % 3 == 0 { "-" } else { "+" }} x{n}").join("")
  report = willfit.analyze("{fields}target t: -360 to 359 scale 0 = 0{terms}")
  expect report.targets[0].overflow is :shown(_)
}
