// Narrows a quotient by what the limits say of its two sides. If `paid` is at most `billed`, then
// `paid / billed` is at most 1, though their ranges overlap.

part of limits

// Returns the part of an extent that the limits leave to a quotient, or to a multiple of one.
fn Limits.quotient_within(
  self,
  table: Table,
  program: Program,
  id: NodeId,
  known: Extent,
) -> Extent? {
  claim every run: List<Outcome> {
    if table.covers(program, run)
        and @hold(run)
        and at(run, id) is :number(x)
        and known.has(x.value()) {
      covers(result, x.value())
    }
  }

  narrow = if program.nodes[id].operation is :binary(:divide, a, b) {
    share = @share(table, program, a, b)
    prove every run: List<Outcome> {
      if table.covers(program, run) and @hold(run) and at(run, id) is :number(x) {
        covers(share, x.value())
      }
    } by {
      meaning.step_of_run(program, run, id)
    }

    try known.meet(try share)
  } else {
    known
  }

  (a, b, divisor) = product_over(program, id) else return narrow
  by_a = try @share_of(table, program, a, b, divisor)
  by_b = try @share_of(table, program, b, a, divisor)
  narrow.meet(try by_a.meet(by_b))
}

// Whether x is `a * (b / c)`, and all three are numbers.
spec fn is_share_of(x: Ratio, a: NodeId, b: NodeId, c: NodeId, run: [Outcome]) -> Bool {
  at(run, a) is :number(p)
    and at(run, b) is :number(q)
    and at(run, c) is :number(r)
    and r.value().top != 0
    and x.equal_to(p.value().times(q.value().times(r.value().inverse())))
}

// Returns a, b and c, if a node is `a * b / c`, `a * (b / c)` or `b / c * a`.
fn product_over(program: Program, id: NodeId) -> (NodeId, NodeId, NodeId)? {
  claim every run: List<Outcome> {
    if is_run(program, run) and at(run, id) is :number(x) and result is some((a, b, c)) {
      is_share_of(x.value(), a, b, c, run) and is_share_of(x.value(), b, a, c, run)
    }
  } by {
    if program.nodes[id].operation is :binary(_, left, right) and result is some((a, b, c)) {
      meaning.step_of_run(program, run, left)
      meaning.step_of_run(program, run, right)
      factors_move(
        number_at(run, a),
        number_at(run, b),
        number_at(run, c).inverse(),
        number_at(run, left),
        number_at(run, right),
      )
    }
  }

  :binary(binary, x, y) = program.nodes[id].operation else return none
  match (binary, program.nodes[x].operation, program.nodes[y].operation) {
    (:divide, :binary(:multiply, a, b), _) => (a, b, y)
    (:multiply, _, :binary(:divide, b, c)) => (x, b, c)
    (:multiply, :binary(:divide, b, c), _) => (y, b, c)
    else => none
  }
}

// Returns an extent for `a * (b / c)`.
fn Limits.share_of(
  self,
  table: Table,
  program: Program,
  a: NodeId,
  b: NodeId,
  c: NodeId,
) -> Extent? {
  claim every run: List<Outcome>, x: Ratio {
    if table.covers(program, run) and @hold(run) and is_share_of(x, a, b, c, run) {
      covers(result, x)
    }
  }

  (try table.rows[a].number).extent.mul(try @share(table, program, b, c))
}

// Returns an extent for one node divided by another.
fn Limits.share(self, table: Table, program: Program, a: NodeId, b: NodeId) -> Extent? {
  claim every run: List<Outcome> {
    if table.covers(program, run)
        and @hold(run)
        and at(run, a) is :number(x)
        and at(run, b) is :number(y)
        and y.value().top != 0 {
      covers(result, x.value().times(y.value().inverse()))
    }
  }

  (x, y) = ((try table.rows[a].number).extent, (try table.rows[b].number).extent)
  plain = x.mul(try y.inverse())
  if table.rows[b].only_number() is not none { return plain }

  top = Limit { sum: @expanded(table, program, Sum.of(a)) else return plain, extent: x }
  bottom = Limit { sum: @expanded(table, program, Sum.of(b)) else return plain, extent: y }
  near = @near([top.sum, bottom.sum])
  if near.is_empty() { return plain }
  one_end = extreme_quotient(table, @all, near, top.sum, bottom.sum, 1, @work)
  other_end = extreme_quotient(table, @all, near, top.sum, bottom.sum, -1, @work)
  both = (try @around(table, top, bottom, one_end)).meet(try @around(table, top, bottom, other_end))
  plain.meet(try both)
}

// Returns an extent for a / b, by writing it as k + (a - k * b) / b. If k is an extreme of the
// quotient, the limits show that the second part has only one sign.
fn Limits.around(self, table: Table, a: Limit, b: Limit, k: Number) -> Extent? {
  claim every program: Program, run: List<Outcome>, x: Ratio, y: Ratio {
    if table.covers(program, run)
        and @hold(run)
        and a.sum.gives(run, x)
        and a.extent.has(x)
        and b.sum.gives(run, y)
        and b.extent.has(y)
        and y.top != 0 {
      covers(result, x.times(y.inverse()))
    }
  }

  (sum, known) = (a.sum.plus(k.neg(), b.sum), with_multiple(a.extent, k.neg(), b.extent))
  rest = @sum_within(table, sum, known)
  prove every program: Program, run: List<Outcome>, x: Ratio, y: Ratio {
    if table.covers(program, run)
        and @hold(run)
        and a.sum.gives(run, x)
        and a.extent.has(x)
        and b.sum.gives(run, y)
        and b.extent.has(y) {
      covers(rest, x.plus(k.value().negated().times(y)))
    }
  }

  quotient_from(try rest, b.extent, k)
}

// Returns an extent for a / b, given those of a - k * b and b.
fn quotient_from(rest: Extent, divisor: Extent, k: Number) -> Extent? {
  claim every x: Ratio, y: Ratio {
    if rest.has(x.plus(k.value().negated().times(y))) and divisor.has(y) and y.top != 0 {
      covers(result, x.times(y.inverse()))
    }
  } by {
    quotient_around(x, y, k.value())
    prove covers(result, x.plus(k.value().negated().times(y)).times(y.inverse()).plus(k.value()))
  }

  rest.mul(try divisor.inverse()).add(:bounded(Range.point(k)))
}
