import willfit { Hazard, Model, Number, Target }

const inputs: Str = """
  input price: 0 to 999.9999 scale 4
  input quantity: 0 to 500 scale 0
  input change: -50 to 50 scale 2
  """

fn target_of(line: Str, effort: Size = willfit.default_effort) -> Target {
  Model.parse("{inputs}\ntarget t: {line}").analyze(effort).targets[0]
}

// Lists the hazards that aren't ruled out, with a question mark after each that isn't shown.
fn hazards_of(line: Str, effort: Size = willfit.default_effort) -> Text {
  target = target_of(line, effort)
  Hazard.all
    .filter_map(hazard => match target.finding(hazard) {
      :ruled_out => none
      :possible => "{hazard.name}?"
      :shown(_) => "{hazard.name}"
    })
    .join(" ")
}

test "a price with four places times a quantity doesn't go into a field with two" {
  expect hazards_of("decimal(8, 2) = price * quantity") == "rounding"
  expect hazards_of("decimal(7, 2) = price * quantity") == "overflow rounding"
  expect hazards_of("decimal(8, 2) = round(price * quantity, 2, half_up)") == ""
}

test "a target is safe, possibly unsafe or shown to fail" {
  expect target_of("decimal(10, 4) = price * quantity").verdict() is :safe
  expect target_of("decimal(9, 4) = price * quantity").verdict() is :shown_to_fail
  expect target_of("decimal(9, 4) = price * quantity", effort: 0).verdict() is :possibly_unsafe
}

test "a field's very last value fits, and one more step doesn't" {
  expect hazards_of("-50 to 550 scale 2 = quantity + change") == ""
  expect hazards_of("-50 to 549.99 scale 2 = quantity - change") == "overflow"
  expect hazards_of("-49.99 to 550 scale 2 = quantity - change") == "overflow"
}

test "rounding can carry a result out of its field" {
  expect hazards_of("decimal(5, 2) = round(price, 2, half_up)") == "overflow"
  expect hazards_of("decimal(5, 2) = round(price, 2, down)") == ""
}

test "a divisor near zero is tried" {
  expect hazards_of("decimal(6, 2) = round(price / change, 2, down)") == "overflow division_by_zero"
}

test "a target is exact only if no rounding changes it" {
  expect target_of("decimal(10, 4) = price * quantity").is_exact()
  expect target_of("decimal(9, 2) = round(quantity / 4, 2, up)").is_exact()
  expect not target_of("decimal(9, 2) = round(price, 2, up)").is_exact()
  expect not target_of("decimal(9, 2) = price").is_exact()
  expect not target_of("decimal(9, 2) = if round(price, 0, up) > 5 then 1 else 0").is_exact()
}

test "a rounded value anywhere in a condition stops a target from being exact" {
  test_of =
    each("5 < ?", "? > 5", "5 < 1 + ?", "not 5 < ?", "change > 0 and 5 < ?", "change > 0 or 5 < ?")
  (rounded, plain) = (test_of.replace("?", "round(price, 0, up)"), test_of.replace("?", "price"))
  expect not target_of("decimal(9, 2) = 2 * (if {rounded} then 1 else 0)").is_exact()
  expect target_of("decimal(9, 2) = 2 * (if {plain} then 1 else 0)").is_exact()
}

test "a target isn't exact if rounding can make it divide by zero" {
  formula = each(
    "1 / round(0.5 + price / 10000, 0, down)",
    "0 / round(0.1 + price, 0, half_up)",
    "if 1 / round(0.5, 0, down) > change then 1 else 0",
  )

  target = target_of("decimal(9, 2) = {formula}")
  expect target.division_by_zero is :shown(_) and target.value.may_zero_a_divisor
  expect not target.is_exact()
}

test "a division by zero that rounding has no part in leaves a target exact" {
  formula =
    each("0 / quantity", "0 / round(quantity, 0, up)", "0 / quantity / round(price + 5, 0, up)")
  target = target_of("decimal(9, 2) = {formula}")
  expect target.division_by_zero is :shown(_) and target.is_exact()
}

test "a report isn't safe if a value that no target needs may divide by zero" {
  report =
    willfit.analyze("{inputs}\nlet each = price / quantity\ntarget t: decimal(3, 0) = quantity")
  expect report.targets[0].verdict() is :safe and not report.is_safe()
  expect willfit.analyze("{inputs}\ntarget t: decimal(3, 0) = quantity").is_safe()
}

test "a let that never divides by zero doesn't make a report unsafe" {
  report = willfit.analyze("""
    input price: 1 to 999.99 scale 2
    input taxed: 0 to 1 scale 0
    let net = price - round(price * 0.2, 2, half_up)
    let markup = price / net
    target shown: decimal(9, 2) = {each("if taxed == 1 then round(markup, 2, up) else 0", "net")}
    """)

  expect report.targets[0].verdict() is :safe
  expect report.value("markup")?.may_divide_by_zero == false and report.is_safe()
}

test "one target that's possibly unsafe or shown to fail is enough to make a report unsafe" {
  (fits, overflows) = ("decimal(3, 0) = quantity", "decimal(2, 0) = quantity")
  (first, second) = each((fits, overflows), (overflows, fits))
  model = Model.parse("{inputs}\ntarget t: {first}\ntarget u: {second}")
  (open, settled) = (model.analyze(effort: 0), model.analyze())
  expect open.targets.count(target => target.verdict() is :possibly_unsafe) == 1
  expect settled.targets.count(target => target.verdict() is :shown_to_fail) == 1
  expect not open.is_safe() and not settled.is_safe()
}

test "a target or a value is found by its name" {
  report = willfit.analyze("{inputs}\ntarget t: decimal(1, 0) = 1\ntarget u: decimal(1, 0) = 10")
  expect report.target("t")?.verdict() == :safe and report.target("u")?.verdict() == :shown_to_fail
  expect report.target("price") is none and report.value("price")?.line == 1
  expect report.value("Price") is none
}

test "an overflow that needs the right end of each of many inputs is found" {
  fields = List.filled_by(40, n => "input x{n}: -9 to 9 scale 0\n").join("")
  terms = List.filled_by(40, n => " {if n % 3 == 0 { "-" } else { "+" }} x{n}").join("")
  report = willfit.analyze("{fields}target t: -360 to 359 scale 0 = 0{terms}")
  expect report.targets[0].overflow is :shown(_)
}

test "a failure that ranges alone suggest is ruled out by cutting them" {
  net = "0 to 499999.99 scale 4 = price * quantity - round(price * quantity * 0.05, 2, down)"
  expect hazards_of(net, effort: 0) == "overflow?" and hazards_of(net) == ""
  expect hazards_of("0 to 2500 scale 4 = change * change") == ""
  expect hazards_of("decimal(9, 0) = if abs(change) > 1 then round(1 / change, 0, up) else 0") == ""
  expect hazards_of("decimal(9, 5) = price / (if quantity > 9 then 2 else 1)") == ""
  expect hazards_of("decimal(9, 4) = price / (quantity + 1) * (quantity + 1)") == ""
}

test "a failure at a single input among billions is found" {
  expect hazards_of("decimal(20, 0) = round(1 / (price * 3 - 1234.5678), 0, up)")
    == "division_by_zero"
  expect hazards_of("decimal(2, 0) = if price == 12.3456 and quantity == 77 then 100 else 0")
    == "overflow"
  expect hazards_of("decimal(2, 0) = if price * quantity == 1234.5 then 0.5 else 0") == "rounding"
}

test "what can't be settled is left as possible" {
  expect hazards_of("0 to 0 scale 4 = price + change - price - change", effort: 5000) == "overflow?"
}

test "what's learned about a target tightens the values that read it" {
  report = willfit.analyze("{inputs}\ntarget t: 0 to 2500 scale 4 = change * change\nlet u = t + 1")
  expect report.value("u")?.range?.low == Number.from_int(1)
}

test "an overflow isn't left open if a later search shows that the range fits" {
  report = willfit.analyze("""
    input a: 0 to 100000 scale 1
    input b: 0 to 100000 scale 1
    input c: 0 to 100000 scale 1
    input n: 20 to 30 scale 0
    let two = if n > n then a else 2
    target t: 0 to 100 scale 0 = if b > c then two else two
    """)

  expect report.value("t")?.range?.high == Number.from_int(2)
  expect report.targets[0].verdict() == :safe
}

fn sizes_of(line: Str) -> Text {
  target = target_of(line)
  exact = if target.recommended is some(size) { "{size}" } else { "none" }
  rounded = target.recommended_if_rounded else panic("it's bounded")
  "{exact}, or {rounded}"
}

test "a recommended size, once it's written in a model, is its field and makes the target safe" {
  formula = each("price * quantity", "-price", "change / 8", "price / 1000", "quantity * 2", "0")
  target = target_of("decimal(2, 1) = {formula}")
  size = target.recommended else panic("its digits end")
  mended = target_of("{size} = {formula}")
  expect mended.field == size.field() and mended.verdict() is :safe

  smaller = target.recommended_if_rounded else panic("it's bounded")
  rounded = target_of("{smaller} = round({formula}, 1, {each(Round.all).name})")
  expect rounded.field == smaller.field() and rounded.verdict() is :safe
}

test "a declared decimal ends at its nines, whatever its size" {
  (whole, scale) = (each(0, 1, 2, 19, 40), each(0, 1, 2, 19, 40))
  if whole + scale == 0 { return }
  size = willfit.FieldSize { digits: whole + scale, scale }
  field = target_of("{size} = 0").field
  nines = Number.read("0{"9".repeat(whole)}.{"9".repeat(scale)}0") else panic("it's a number")
  expect field.low == nines.neg() and field.high == nines and field.scale == scale
  expect field == size.field()
}

test "a field is recommended for the result as it is, and another for when it's rounded" {
  expect sizes_of("decimal(7, 2) = price * quantity") == "decimal(10, 4), or decimal(8, 2)"
  expect sizes_of("decimal(5, 2) = -price") == "decimal(7, 4), or decimal(6, 2)"
  expect sizes_of("decimal(18, 2) = quantity") == "decimal(5, 2), or decimal(5, 2)"
  expect sizes_of("decimal(5, 2) = change / 3") == "none, or decimal(4, 2)"
  expect sizes_of("decimal(5, 0) = 0") == "decimal(1, 0), or decimal(1, 0)"
}

test "a model with no targets has its values reported, but isn't safe" {
  last_line = each("", "# target t: decimal(1, 0) = b")
  report = willfit.analyze("input a: 1 to 9 scale 0\nlet b = a * 2\n{last_line}")
  expect report.value("b")?.range?.low == Number.from_int(2)
  expect report.value("b")?.range?.high == Number.from_int(18)
  expect not report.is_safe()
  expect "{report}".ends_with("\nno targets to check\n")
}

test "an empty model has no values, and isn't safe" {
  report = willfit.analyze("")
  expect report.values.is_empty() and not report.is_safe()
  expect "{report}".ends_with("\nno targets to check\n")
}
