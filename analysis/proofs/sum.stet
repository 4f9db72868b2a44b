// Why moving and combining terms leaves a sum's value as it is.

part of sum

proof fn totals_add(a: [Term], b: [Term], run: [Outcome]) {
  claim total(a + b, run) == total(a, run).plus(total(b, run))

  if b.last() is some(last) {
    rest = b[..b.size - 1]
    totals_add(a, rest, run)
    ratio.sums_regroup(total(a, run), total(rest, run), last.value(run))
  }
}

// A term adds the same wherever it's put.
proof fn term_adds(before: [Term], term: Term, after: [Term], run: [Outcome]) {
  claim total(before + [term] + after, run) == total(before + after, run).plus(term.value(run))

  totals_add(before + [term], after, run)
  totals_add(before, after, run)
  last_term_adds(before, term, run)
}

pub proof fn last_term_adds(before: [Term], term: Term, run: [Outcome]) {
  claim total(before + [term], run) == total(before, run).plus(term.value(run))
}

pub proof fn next_term_adds(terms: [Term], done: Size, run: [Outcome]) {
  require done < terms.size
  claim total(terms[..done + 1], run) == total(terms[..done], run).plus(terms[done].value(run))
}

// If a running total is `start + k * done`, then adding `k * next` makes it
// `start + k * (done + next)`.
proof fn multiples_add(
  start: Ratio,
  k: Ratio,
  done: Ratio,
  next: Ratio,
  before: Ratio,
  added: Ratio,
) {
  require before.equal_to(start.plus(k.times(done))), added.equal_to(k.times(next))
  claim before.plus(added).equal_to(start.plus(k.times(done.plus(next))))
}

proof fn like_terms_combine(rest: Ratio, a: Ratio, b: Ratio, both: Ratio, x: Ratio) {
  require both.equal_to(a.plus(b))
  claim rest.plus(both.times(x)).equal_to(rest.plus(a.times(x)).plus(b.times(x)))

  ratio.product_distributes(x, a, b)
  ratio.sums_are_equal(rest, both.times(x), rest, a.times(x).plus(b.times(x)))
}

proof fn fixed_factor(k: Ratio, fixed: Ratio, x: Ratio) {
  claim if k.equal_to(fixed) {
    k.times(x).equal_to(fixed.times(x))
      and k.times(x).equal_to(x.times(fixed))
      and k.inverse().times(x).equal_to(x.times(fixed.inverse()))
  }

  ratio.product_commutes(x, fixed)
  ratio.inverses_are_equal(k, fixed)
}
