// Why each operation's error bound holds.

part of estimate

pub proof fn estimate_has_equals(estimate: Estimate, x: Ratio, y: Ratio, exact: Ratio?) {
  about estimate.has(x, exact), estimate.has(y, exact)
  claim if estimate.has(x, exact) and x.equal_to(y) { estimate.has(y, exact) }

  if exact is some(u) and estimate.error is some(error) {
    distance_of_equals(x, y, u, error.value())
  }
}

proof fn distance_of_equals(x: Ratio, y: Ratio, u: Ratio, error: Ratio) {
  claim if is_near(x, u, error) and x.equal_to(y) { is_near(y, u, error) }

  size_of_equals(x.minus(u), y.minus(u))
}

proof fn size_of_equals(a: Ratio, b: Ratio) {
  claim if a.equal_to(b) { a.abs().equal_to(b.abs()) }
}

proof fn size_of_sum(a: Ratio, b: Ratio, sum: Ratio, most_a: Ratio, most_b: Ratio) {
  require a.abs().at_most(most_a), b.abs().at_most(most_b), sum.equal_to(a.plus(b))
  claim sum.abs().at_most(most_a.plus(most_b))

  prove a.plus(b).abs().at_most(a.abs().plus(b.abs()))

  ratio.sum_grows(a.abs(), b.abs(), most_a, most_b)
  size_of_equals(sum, a.plus(b))
}

proof fn size_of_product(a: Ratio, b: Ratio, most_a: Ratio, most_b: Ratio) {
  require a.abs().at_most(most_a), b.abs().at_most(most_b)
  claim a.times(b).abs().at_most(most_a.times(most_b))

  ratio.product_of_positives_grows(a.abs(), b.abs(), most_a, most_b)
}

proof fn signs_keep_distance(x: Ratio, u: Ratio, error: Ratio) {
  require is_near(x, u, error)
  claim is_near(x.negated(), u.negated(), error) and is_near(x.abs(), u.abs(), error)
}

proof fn distances_add(moved: Ratio, x: Ratio, u: Ratio, d: Ratio, e: Ratio) {
  require is_near(x, u, d), is_near(moved, x, e)
  claim is_near(moved, u, d.plus(e))

  size_of_sum(x.minus(u), moved.minus(x), moved.minus(u), d, e)
}

proof fn distance_of_sums(x: Ratio, u: Ratio, d: Ratio, y: Ratio, v: Ratio, e: Ratio) {
  require is_near(x, u, d), is_near(y, v, e)
  claim is_near(x.plus(y), u.plus(v), d.plus(e))

  prove x.plus(y).minus(u.plus(v)).equal_to(x.minus(u).plus(y.minus(v)))

  size_of_sum(x.minus(u), y.minus(v), x.plus(y).minus(u.plus(v)), d, e)
}

// A number that's between two others is no further from zero than both.
proof fn size_between(low: Ratio, middle: Ratio, high: Ratio, most: Ratio) {
  claim if low.at_most(middle)
      and middle.at_most(high)
      and low.abs().at_most(most)
      and high.abs().at_most(most) {
    middle.abs().at_most(most)
  }
}

proof fn distance_of_extremes(x: Ratio, u: Ratio, y: Ratio, v: Ratio, error: Ratio) {
  require is_near(x, u, error), is_near(y, v, error)
  claim is_near(x.min(y), u.min(v), error) and is_near(x.max(y), u.max(v), error)

  if x.at_most(y) and v.at_most(u) { distance_when_crossed(x, u, y, v, error) }
}

proof fn distance_when_crossed(x: Ratio, u: Ratio, y: Ratio, v: Ratio, error: Ratio) {
  require is_near(x, u, error), is_near(y, v, error), x.at_most(y), v.at_most(u)
  claim is_near(x, v, error) and is_near(y, u, error)

  ratio.negation_reverses(v, u)
  ratio.sum_grows(x, u.negated(), x, v.negated())
  ratio.sum_grows(x, v.negated(), y, v.negated())
  size_between(x.minus(u), x.minus(v), y.minus(v), error)
  ratio.sum_grows(x, u.negated(), y, u.negated())
  ratio.sum_grows(y, u.negated(), y, v.negated())
  size_between(x.minus(u), y.minus(u), y.minus(v), error)
}

// xy - uv is x(y - v) + v(x - u).
proof fn distance_of_products(x: Ratio, u: Ratio, y: Ratio, v: Ratio, first: Ratio, second: Ratio) {
  require x.times(y.minus(v)).abs().at_most(first), v.times(x.minus(u)).abs().at_most(second)
  claim is_near(x.times(y), u.times(v), first.plus(second))

  product_distributes(x, y, v)
  product_distributes(v, x, u)

  // The second term is vx - vu, which is xv - uv.
  ratio.product_commutes(v, x)
  ratio.product_commutes(v, u)
  size_of_equals(x.times(y.minus(v)), x.times(y).minus(x.times(v)))
  distances_add(x.times(y), x.times(v), u.times(v), second, first)
  prove second.plus(first) == first.plus(second)
}

proof fn product_distributes(factor: Ratio, a: Ratio, b: Ratio) {
  claim factor.times(a.minus(b)).equal_to(factor.times(a).minus(factor.times(b)))
}

proof fn size_of_unrounded(y: Ratio, v: Ratio, most: Ratio, error: Ratio) {
  require y.abs().at_most(most), is_near(y, v, error)
  claim v.abs().at_most(most.plus(error))

  size_of_sum(y, y.minus(v).negated(), v, most, error)
}

// If u is x(1 - t), then 1/x - 1/u is (1/x)(-t) / (1 - t).
proof fn distance_of_inverses(x: Ratio, u: Ratio, t: Ratio, most: Ratio, rest: Ratio) {
  require x.top != 0, t == x.minus(u).times(x.inverse())
  require x.inverse().times(t.negated()).abs().at_most(most)
  require rest.top > 0, rest.at_most(whole(1).minus(t))
  claim u.top != 0 and is_near(x.inverse(), u.inverse(), most.times(rest.inverse()))

  kept = whole(1).minus(t)
  prove kept.equal_to(u.times(x.inverse()))
  difference = x.inverse().times(t.negated()).times(kept.inverse())
  difference_of_inverses(x, u)
  inverse_of_share(x, u, kept)
  ratio.product_follows_sign(u.inverse(), x.inverse().times(kept.inverse()), t.negated())
  ratio.product_follows_sign(x.inverse().times(kept.inverse()), u.inverse(), t.negated())
  prove x.inverse().times(kept.inverse()).times(t.negated()) == difference
  ratio.inverse_reverses(rest, kept)
  size_of_product(x.inverse().times(t.negated()), kept.inverse(), most, rest.inverse())
  size_of_equals(x.inverse().minus(u.inverse()), difference)
}

proof fn difference_of_inverses(x: Ratio, u: Ratio) {
  require x.top != 0, u.top != 0
  claim x.inverse()
    .minus(u.inverse())
    .equal_to(u.inverse().times(x.minus(u).times(x.inverse()).negated()))
}

proof fn inverse_of_share(x: Ratio, u: Ratio, share: Ratio) {
  require x.top != 0, share.top > 0, share.equal_to(u.times(x.inverse()))
  claim u.inverse().equal_to(x.inverse().times(share.inverse()))
}

proof fn rounding_moves_little(x: Ratio, step: Ratio, mode: Round) {
  require step.top > 0
  claim x.rounded(step, mode).minus(x).abs().below(step)
  claim if mode is :half_up | :half_down | :half_even {
    is_near(x.rounded(step, mode), x, step.times(whole(2).inverse()))
  }

  count = x.count_of(step, mode)
  (dividend, divisor) = (x.top * step.bottom, x.bottom * step.top)
  moved = x.rounded(step, mode).minus(x)
  prove moved == Ratio { top: count * divisor - dividend, bottom: step.bottom * x.bottom }
  scaling_keeps_order(2 * moved.top.abs(), divisor, step.bottom)
}

proof fn move_is_multiple(x: Ratio, step: Ratio, mode: Round, shared: Ratio) {
  require x.is_multiple_of(shared), step.is_multiple_of(shared)
  claim x.rounded(step, mode).minus(x).abs().is_multiple_of(shared)

  rounded = x.rounded(step, mode)
  ratio.rounding_gives_multiple(x, step, mode)
  ratio.multiples_chain(rounded, step, shared)
  prove every m: Whole, n: Whole {
    if is_count_of(rounded, m, shared) and is_count_of(x, n, shared) {
      rounded.minus(x).abs().is_multiple_of(shared)
    }
  } by {
    count = if rounded.minus(x).top < 0 { n.value - m.value } else { m.value - n.value }
    ratio.multiple_by(rounded.minus(x).abs(), count, shared)
  }
}

// A multiple that's below another is at least a whole step below it.
proof fn stays_a_step_below(move: Ratio, step: Ratio, shared: Ratio) {
  require move.is_multiple_of(shared), step.is_multiple_of(shared), move.below(step)
  claim move.at_most(step.minus(shared))

  ratio.multiples_are_apart(move, step, shared)
}
