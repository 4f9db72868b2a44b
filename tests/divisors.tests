// A divisor that's written just as in a requirement that keeps it from zero.

import ../numbers/helpers { number }
import ./requirements { example_of, model_of }

test "a difference that a requirement keeps from zero can be divided by" {
  report = model_of("""
    input amount: MONEY; input start: 1 to 366 scale 0; input end: 1 to 366 scale 0
    require r: {each("end - start != 0", "amount / (end - start) <= 500")}
    target daily: decimal(7, 2) = round(amount / (end - start), 2, half_up)
    """)
    .analyze()

  expect report.targets[0].verdict() is :safe and report.is_safe()
}

test "so it can with wide fields, but not another that's close to it" {
  text = """
    input a: MONEY; input b: MONEY; require r: a - b != 0
    target t: decimal(9, 2) = round(100 / (a - b), 2, half_up)
    target u: decimal(9, 2) = round(100 / (a - b - 1), 2, half_up)
    """

  expect model_of(text).analyze().targets[0].verdict() is :safe
  inputs = example_of(text, :division_by_zero)
  expect inputs["a"] == inputs["b"].add(number("1"))
}
