import ./helpers { number }

test "a decimal field's digits include those after the point" {
  expect "{Field.decimal(5, 2)}" == "-999.99 to 999.99 scale 2"
  expect "{Field.decimal(2, 2)}" == "-0.99 to 0.99 scale 2"
}

test "a field holds its ends, and nothing beyond them or between its steps" {
  field = Field.decimal(3, 1)
  expect field.holds(number(each("-99.9", "0", "0.1", "99.9")))
  expect not field.holds(number(each("-100", "100", "0.05", "1/3")))
}

test "a field's ends have to be in order, and to fit its scale" {
  expect Field.between(number("1"), number("1"), 0) is not none
  expect Field.between(number("2"), number("1"), 0) is none
  expect Field.between(number("0"), number("1.25"), 1) is none
}
