import ./field { Field }
import ./helpers { Small, number }

fn span(low: Str, high: Str, scale: Size) -> Extent {
  :bounded(
    Range.of_field(Field.between(number(low), number(high), scale) else panic("a bad field"))
  )
}

fn multiples_of(step: Str) -> Extent { :unbounded(Spacing { grain: Grain.of(number(step)) }) }

fn shown(extent: Extent?) -> Text {
  known = extent else return "empty"
  ends = if known is :bounded(range) { "{range.low} to {range.high}" } else { "unbounded" }
  if known.step() is some(step) { "{ends} by {step}" } else { ends }
}

test "ends that are too long are dropped, and the step is kept" {
  extent = span("0.5", "99999", 1)
  expect shown(extent.shortened(5)) == "0.5 to 99999 by 0.1"
  expect shown(extent.shortened(4)) == "unbounded by 0.1" and not extent.shortened(4).may_be_zero()
}

test "a step that's too large to keep leaves its places" {
  expect shown(Extent.bounded(Range.point(number("123456.7"))).shortened(4)) == "unbounded by 0.1"
  expect shown(multiples_of("0.000001").shortened(4)) == "unbounded"
}

test "a step is carried through arithmetic with no ends" {
  expect shown(multiples_of("0.5").mul(span("0", "9", 1))) == "unbounded by 0.05"
  expect shown(multiples_of("0.5").add(multiples_of("0.2"))) == "unbounded by 0.1"
  expect shown(multiples_of("1").inverse()) == "unbounded"
  expect shown(multiples_of("1/3").round_to(number("0.01"), :up)) == "unbounded by 0.01"
  expect shown(multiples_of("5").round_to(number("0.01"), :up)) == "unbounded by 5"
}

test "where two extents meet, any ends and the better step are kept" {
  (ends, step) = (span("0.25", "20", 2), multiples_of("0.1"))
  expect shown(ends.meet(step)) == "0.25 to 20 by 0.1" and ends.meet(step) == step.meet(ends)
  expect shown(step.meet(multiples_of("0.01"))) == "unbounded by 0.1"
  expect shown(multiples_of("0.01").meet(step)) == "unbounded by 0.1"
}

fn allows(extent: Extent?, x: Number) -> Bool {
  known = extent else return false
  (known is not :bounded(range) or (range.low.is_at_most(x) and x.is_at_most(range.high)))
    and (known.step() is not some(step) or x.is_multiple_of(step))
    and (known.may_be_zero() or not x.is_zero())
}

// An extent that has both numbers, and may be too long for `max_digits`.
fn around(a: Small, b: Small, max_digits: Size) -> Extent {
  both = Extent.of(range.join(Range.point(a.number()), Range.point(b.number())))
  (both else panic("it isn't empty")).shortened(max_digits)
}

test "each operation covers every result" (a: Small, b: Small, c: Small, d: Small, mode: Round) {
  (x, y) = (a.number(), c.number())
  (left, right) = (around(a, b, each(0, 1, 9)), around(c, d, each(0, 1, 9)))
  expect allows(left, x) and allows(left.neg(), x.neg()) and allows(left.abs(), x.abs())
  expect allows(left.round_to(number("0.1"), mode), x.round_to(number("0.1"), mode))
  expect x.is_zero() or allows(left.inverse(), x.inverse())
  expect allows(left.add(right), x.add(y)) and allows(left.mul(right), x.mul(y))
  expect allows(left.min(right), x.min(y)) and allows(left.max(right), x.max(y))
  expect allows(left.join(right), x) and allows(left.join(right), y)
  expect allows(left.meet(around(a, d, each(0, 9))), x)
}
