import ./helpers { Small, number }

fn span(low: Str, high: Str, scale: Size) -> Range {
  Range.of_field(Field.between(number(low), number(high), scale) else panic("a bad field"))
}

fn shown(range: Range?) -> Text {
  known = range else return "empty"
  step = known.step() else return "{known.low} to {known.high}"
  "{known.low} to {known.high} by {step}"
}

fn allows(range: Range?, x: Number) -> Bool {
  known = range else return false
  if x.is_zero() { return known.may_be_zero() }
  known.low.is_at_most(x)
    and x.is_at_most(known.high)
    and (known.step() is not some(step) or x.is_multiple_of(step))
    and (known.grain is not some(spacing) or spacing.gap().is_at_most(x.abs()))
}

test "a product has the places of both factors" {
  expect shown(span("-1", "9.99", 2).mul(span("0.5", "2.0", 1))) == "-2 to 19.98 by 0.001"
  expect shown(span("0", "9", 0).mul(Range.point(number("0.25")))) == "0 to 2.25 by 0.25"
}

test "a range is cut at its steps" {
  expect shown(span("0", "9", 1).at_least(number("2.51"))) == "2.6 to 9 by 0.1"
  expect shown(span("0", "9", 1).below(number("3"))) == "0 to 2.9 by 0.1"
  expect shown(span("0", "9", 1).above(number("9"))) == "empty"
}

test "a divisor is never closer to zero than its step" {
  expect shown(span("-5", "5", 2).inverse()) == "-100 to 100"
  expect shown(Range.point(number("8")).inverse()) == "0.125 to 0.125 by 0.125"
  expect shown(Range.point(number("0")).inverse()) == "empty"
}

test "a division by a difference of quotients is still bounded" {
  quotient = span("1", "10", 0).inverse() else panic("it isn't empty")
  difference = quotient.add(quotient.neg())
  expect shown(difference.inverse()) == "-100 to 100"
  expect Range { ..difference, grain: none }.inverse() fails Unbounded {}
}

test "where two ranges meet, the step with fewer places is kept" {
  (coarse, fine) = (span("0", "9", 1), span("0.25", "20", 2))
  expect shown(coarse.meet(fine)) == "0.3 to 9 by 0.1"
    and shown(fine.meet(coarse)) == "0.3 to 9 by 0.1"
  expect shown(coarse.meet(span("10", "11", 0))) == "empty"
}

// A few numbers, and the range that was derived for them.
type Sample { first: Small, others: List<Small>, is_inverted: Bool }

fn Sample.made(self) -> (List<Number>, Range?) {
  numbers = [@first.number()] + @others.first_items(3).map(small => small.number())
  var range: Range? = none
  for each in numbers { range = join(range, Range.point(each)) }
  if not @is_inverted { return (numbers, range) }
  (numbers.filter_map(each => number("1").div(each)), (range else panic("not empty")).inverse())
}

test "each operation covers every result" (left: Sample, right: Sample, mode: Round) {
  (xs, left_range) = left.made()
  (ys, right_range) = right.made()
  expect xs.all(x => allows(left_range, x))
  a = left_range else return
  b = right_range else return
  for x in xs {
    expect allows(a.neg(), x.neg()) and allows(a.abs(), x.abs())
    expect allows(a.round_to(number("0.1"), mode), x.round_to(number("0.1"), mode))
    expect x.is_zero() or allows(a.inverse(), x.inverse())
    for y in ys {
      expect allows(a.add(b), x.add(y))
        and allows(a.add(b.neg()), x.sub(y))
        and allows(a.mul(b), x.mul(y))
      expect allows(a.min(b), x.min(y)) and allows(a.max(b), x.max(y))
      expect allows(if x.is_below(y) { a.below(y) } else { a.at_least(y) }, x)
      expect allows(if y.is_below(x) { a.above(y) } else { a.at_most(y) }, x)
    }
  }
}
