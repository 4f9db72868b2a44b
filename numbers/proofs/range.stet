// Why each operation on ranges covers its results.

part of range

pub proof fn range_has_equals(range: Range, x: Ratio, y: Ratio) {
  about range.has(x), range.has(y)
  claim if range.has(x) and x.equal_to(y) { range.has(y) }

  if range.grain is some(known) { grain.grain_has_equals(known, x, y) }
}

proof fn ceiling_stays_below(limit: Ratio, step: Ratio, x: Ratio) {
  require step.top > 0
  claim if limit.at_most(x) and x.is_multiple_of(step) { limit.rounded(step, :ceiling).at_most(x) }

  ratio.rounding_keeps_order(limit, x, step, :ceiling)
  ratio.rounding_keeps_multiple(x, step, :ceiling)
}

// A product is between the products of its factors' ends.
proof fn product_is_between(a: Range, b: Range, x: Ratio, y: Ratio, low: Ratio, high: Ratio) {
  require a.spans(x), b.spans(y)
  require is_between(a.low.value().times(b.low.value()), low, high)
  require is_between(a.low.value().times(b.high.value()), low, high)
  require is_between(a.high.value().times(b.low.value()), low, high)
  require is_between(a.high.value().times(b.high.value()), low, high)
  claim is_between(x.times(y), low, high)

  // First x varies while y is at either end, and then y varies.
  scaled_is_between(a, x, b.low.value(), low, high)
  scaled_is_between(a, x, b.high.value(), low, high)  // the other end
  ratio.product_commutes(x, y)
  scaled_is_between(b, y, x, low, high)
}

proof fn scaled_is_between(range: Range, x: Ratio, factor: Ratio, low: Ratio, high: Ratio) {
  require range.spans(x)
  require is_between(range.low.value().times(factor), low, high)
  require is_between(range.high.value().times(factor), low, high)
  claim is_between(x.times(factor), low, high)

  ratio.product_follows_sign(range.low.value(), x, factor)
  ratio.product_follows_sign(x, range.high.value(), factor)
}

spec fn is_between(x: Ratio, low: Ratio, high: Ratio) -> Bool { low.at_most(x) and x.at_most(high) }

proof fn ends_multiply(a: Range, b: Range) {
  spec most = a.height() * b.height()

  claim a.low.height() * b.low.height() <= most and a.low.height() * b.high.height() <= most
  claim a.high.height() * b.low.height() <= most and a.high.height() * b.high.height() <= most
}
