// Why each operation on grains covers its results.

part of grain

proof fn share_is_in_grain(grain: Grain, x: Ratio, count: Int, divisor: Int) {
  require 1 <= divisor <= grain.max_divisor.value()
  require x.top * grain.step.value().bottom * divisor == count * grain.step.value().top * x.bottom
  claim grain.has(x)

  prove is_share(x, Share { count, divisor }, grain)
}

// A share of one step is a share of any step that goes into it.
proof fn share_of_finer_step(x: Ratio, share: Share, step: Ratio, times: Whole, finer: Ratio) {
  require x.top * step.bottom * share.divisor == share.count * step.top * x.bottom
  require is_count_of(step, times, finer)
  claim x.top * finer.bottom * share.divisor == share.count * times.value * finer.top * x.bottom
}

proof fn finer_grain_covers(grain: Grain, finer: Grain, x: Ratio) {
  require grain.step.value().is_multiple_of(finer.step.value())
  require grain.max_divisor.value() <= finer.max_divisor.value()
  claim if grain.has(x) { finer.has(x) }

  prove every share: Share, times: Whole {
    if is_share(x, share, grain) and is_count_of(grain.step.value(), times, finer.step.value()) {
      finer.has(x)
    }
  } by {
    share_of_finer_step(x, share, grain.step.value(), times, finer.step.value())
    share_is_in_grain(finer, x, share.count * times.value, share.divisor)
  }
}

pub proof fn whole_grain_is_multiples(grain: Grain, x: Ratio) {
  require grain.max_divisor.value() == 1
  claim grain.has(x) == x.is_multiple_of(grain.step.value())

  prove every share: Share {
    if is_share(x, share, grain) { x.is_multiple_of(grain.step.value()) }
  } by {
    ratio.multiple_by(x, share.count, grain.step.value())
  }

  prove every count: Whole {
    if is_count_of(x, count, grain.step.value()) { grain.has(x) }
  } by {
    share_is_in_grain(grain, x, count.value, 1)
  }
}

pub proof fn grain_has_equals(grain: Grain, x: Ratio, y: Ratio) {
  claim if grain.has(x) and x.equal_to(y) { grain.has(y) }

  step = grain.step.value()
  prove every share: Share {
    if is_share(x, share, grain) and x.equal_to(y) { grain.has(y) }
  } by {
    prove x.top * y.bottom == y.top * x.bottom
    prove y.top * step.bottom * share.divisor * x.bottom
      == share.count * step.top * y.bottom * x.bottom
    share_is_in_grain(grain, y, share.count, share.divisor)
  }
}

pub proof fn grain_has_negations(grain: Grain, x: Ratio) {
  claim if grain.has(x) { grain.has(x.negated()) }

  prove every share: Share {
    if is_share(x, share, grain) { grain.has(x.negated()) }
  } by {
    share_is_in_grain(grain, x.negated(), -share.count, share.divisor)
  }
}

proof fn gap_is_kept(grain: Grain, x: Ratio) {
  require grain.has(x), x.top > 0
  claim grain.step.value().times(whole(grain.max_divisor.value()).inverse()).at_most(x)

  step = grain.step.value()
  most = grain.max_divisor.value()
  prove every share: Share {
    if is_share(x, share, grain) {
      most >= 1 and step.top * x.bottom <= x.top * step.bottom * most
    }
  } by {
    prove x.top * step.bottom * share.divisor > 0
    prove step.top * x.bottom <= share.count * step.top * x.bottom
  }
}

proof fn sum_is_in_grain(a: Grain, b: Grain, sum: Grain, x: Ratio, y: Ratio) {
  require a.has(x), b.has(y)
  require a.step.value().is_multiple_of(sum.step.value()),
    b.step.value().is_multiple_of(sum.step.value())
  require sum.max_divisor.value() == a.max_divisor.value() * b.max_divisor.value()
  claim sum.has(x.plus(y))

  (finer_a, finer_b) = (Grain { ..a, step: sum.step }, Grain { ..b, step: sum.step })
  finer_grain_covers(a, finer_a, x)
  finer_grain_covers(b, finer_b, y)
  prove every m: Share, n: Share {
    if is_share(x, m, finer_a) and is_share(y, n, finer_b) { sum.has(x.plus(y)) }
  } by {
    share_is_in_grain(
      sum,
      x.plus(y),
      m.count * n.divisor + n.count * m.divisor,
      m.divisor * n.divisor,
    )
  }
}

proof fn product_is_in_grain(a: Grain, b: Grain, product: Grain, x: Ratio, y: Ratio) {
  require a.has(x), b.has(y), product.step.value().equal_to(a.step.value().times(b.step.value()))
  require product.max_divisor.value() == a.max_divisor.value() * b.max_divisor.value()
  claim product.has(x.times(y))

  step = a.step.value().times(b.step.value())
  prove every m: Share, n: Share {
    if is_share(x, m, a) and is_share(y, n, b) { product.has(x.times(y)) }
  } by {
    share = Share { count: m.count * n.count, divisor: m.divisor * n.divisor }
    share_of_finer_step(x.times(y), share, step, Whole { value: 1 }, product.step.value())
    share_is_in_grain(product, x.times(y), share.count, share.divisor)
  }
}

proof fn inverse_is_in_grain(grain: Grain, inverse: Grain, x: Ratio, high: Ratio) {
  require grain.has(x), x.top > 0, x.at_most(high)
  require grain.step.value().top > 0, inverse.step.value() == grain.step.value().inverse()
  require high.times(whole(grain.max_divisor.value())).count_of(grain.step.value(), :floor)
    <= inverse.max_divisor.value()
  claim inverse.has(x.inverse())

  step = grain.step.value()
  largest = high.times(whole(grain.max_divisor.value()))
  prove every share: Share {
    if is_share(x, share, grain) { inverse.has(x.inverse()) }
  } by {
    scaled = x.times(whole(share.divisor))
    ratio.count_is_exact(scaled, share.count, step, :floor)
    ratio.product_of_positives_grows(
      x,
      whole(share.divisor),
      high,
      whole(grain.max_divisor.value()),
    )
    ratio.count_grows(scaled, largest, step, :floor)
    share_is_in_grain(inverse, x.inverse(), share.divisor, share.count)
  }
}
