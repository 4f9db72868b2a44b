// Why a sum can be taken apart, and a quotient written around a guess.

part of limits

// What's taken out of a sum is made up for by adding it to another.
proof fn multiple_moves(rest: Ratio, less: Ratio, taken: Ratio, k: Ratio, x: Ratio) {
  require less.equal_to(rest.plus(k.negated().times(x)))
  claim taken.plus(k.times(x)).plus(less).equal_to(taken.plus(rest))

  opposite = k.negated().times(x)
  ratio.sums_are_equal(taken.plus(k.times(x)), less, taken.plus(k.times(x)), rest.plus(opposite))
  ratio.sums_regroup(taken.plus(k.times(x)), rest, opposite)
  ratio.sums_regroup(taken, k.times(x), rest)
  ratio.sums_regroup(taken.plus(rest), k.times(x), opposite)
  ratio.adding_zero(taken.plus(rest), k.times(x).plus(opposite))
}

proof fn quotient_around(a: Ratio, b: Ratio, k: Ratio) {
  require b.top != 0
  claim a.plus(k.negated().times(b)).times(b.inverse()).plus(k).equal_to(a.times(b.inverse()))
}

proof fn factors_move(a: Ratio, b: Ratio, over: Ratio, left: Ratio, right: Ratio) {
  spec product = a.times(b.times(over))

  claim product == b.times(a.times(over))
  claim if left.equal_to(a.times(b)) { left.times(over).equal_to(product) }
  claim if right.equal_to(b.times(over)) { a.times(right).equal_to(product) }
  claim if left.equal_to(b.times(over)) { left.times(a).equal_to(product) }
}
