// Sums of multiples of nodes, such as `billed - paid - 2 * fee`. Unlike ranges, they remember which
// values went into them, so that terms can cancel.

part proofs/sum

import ../formulas/meaning { at, number_at }
import ../formulas/program { Binary, NodeId, Outcome, Program }
import ../numbers/number { Number }
import ../numbers/ratio { Ratio, whole }
import ./bounds { Bounds }
import ./effort { cost_of_length }
import ./estimate
import ./table { Table }

pub data Term { node: NodeId, factor: Number }

// Its terms are in the order of their nodes, and none has a factor of zero.
pub data Sum { terms: List<Term> }

// Whether each of the sum's nodes gave a number in this run, and it comes to x.
pub spec fn Sum.gives(self, run: [Outcome], x: Ratio) -> Bool {
  @is_defined(run) and @value(run).equal_to(x)
}

pub spec fn Sum.is_defined(self, run: [Outcome]) -> Bool {
  every term in @terms { at(run, term.node) is :number(_) }
}

pub spec fn Sum.value(self, run: [Outcome]) -> Ratio { total(@terms, run) }

pub spec fn total(terms: [Term], run: [Outcome]) -> Ratio {
  opaque

  last = terms.last() else return whole(0)
  total(terms[..terms.size - 1], run).plus(last.value(run))
}

pub spec fn Term.value(self, run: [Outcome]) -> Ratio {
  @factor.value().times(number_at(run, @node))
}

pub fn Sum.zero() -> Sum {
  claim every run: List<Outcome> { result.is_defined(run) and result.value(run) == whole(0) }

  Sum { terms: [] }
}

pub fn Sum.of(node: NodeId) -> Sum {
  claim every run: List<Outcome> {
    if at(run, node) is :number(x) { result.gives(run, x.value()) }
  }

  Sum { terms: [Term { node, factor: Number.from_int(1) }] }
}

pub fn Sum.difference(a: NodeId, b: NodeId) -> Sum {
  claim every run: List<Outcome> {
    if at(run, a) is :number(x) and at(run, b) is :number(y) {
      result.gives(run, x.value().minus(y.value()))
    }
  }

  Sum.of(a).minus_node(b)
}

fn Sum.plus_node(take self, node: NodeId) -> Sum {
  claim every run: List<Outcome>, x: Ratio {
    if (old self).gives(run, x) and at(run, node) is :number(y) {
      result.gives(run, x.plus(y.value()))
    }
  } by {
    ratio.sums_are_equal((old self).value(run), number_at(run, node), x, number_at(run, node))
  }

  @add_term(node, Number.from_int(1))
  self
}

pub fn Sum.minus_node(take self, node: NodeId) -> Sum {
  claim every run: List<Outcome>, x: Ratio {
    if (old self).gives(run, x) and at(run, node) is :number(y) {
      result.gives(run, x.minus(y.value()))
    }
  } by {
    ratio.sums_are_equal(
      (old self).value(run),
      number_at(run, node).negated(),
      x,
      number_at(run, node).negated(),
    )
  }

  @add_term(node, Number.from_int(-1))
  self
}

pub fn Sum.factor_of(self, node: NodeId) -> Number? {
  term = try @terms.get(@terms.partition_point(term => term.node < node))
  if term.node == node { term.factor } else { none }
}

pub fn Sum.add_term(edit self, node: NodeId, factor: Number) {
  claim every run: List<Outcome> {
    if (old self).is_defined(run) and at(run, node) is :number(x) {
      @gives(run, (old self).value(run).plus(factor.value().times(x.value())))
    }
  }

  place = @terms.partition_point(term => term.node < node)
  if place == @terms.size or @terms[place].node != node {
    @insert(place, Term { node, factor })
    return
  }

  spec (before, after) = (@terms[..place], @terms[place + 1..])
  own = @terms.remove(place)
  combined = own.factor.add(factor)
  prove every run: List<Outcome> {
    @value(run)
      .plus(combined.value().times(number_at(run, node)))
      .equal_to((old self).value(run).plus(factor.value().times(number_at(run, node))))
  } by {
    term_adds(before, own, after, run)
    like_terms_combine(
      @value(run),
      own.factor.value(),
      factor.value(),
      combined.value(),
      number_at(run, node),
    )
  }

  @insert(place, Term { node, factor: combined })
}

fn Sum.insert(edit self, place: Size, take term: Term) {
  claim every run: List<Outcome> {
    if (old self).is_defined(run) and at(run, (old term).node) is :number(_) {
      @gives(run, (old self).value(run).plus((old term).value(run)))
    }
  } by {
    term_adds((old @terms)[..place], old term, (old @terms)[place..], run)
    ratio.adding_zero((old self).value(run), (old term).value(run))
  }

  require place <= @terms.size

  if not term.factor.is_zero() { @terms.insert(place, term) }
}

// Adds a multiple of another sum.
pub fn Sum.add(edit self, factor: Number, other: Sum) {
  claim every run: List<Outcome> {
    if (old self).is_defined(run) and other.is_defined(run) {
      @gives(run, (old self).value(run).plus(factor.value().times(other.value(run))))
    }
  }

  prove every run: List<Outcome> {
    @value(run).equal_to(@value(run).plus(factor.value().times(total(other.terms[..0], run))))
  }

  for done, term in other.terms {
    invariant every run: List<Outcome> {
      if (old self).is_defined(run) and other.is_defined(run) {
        @gives(
          run,
          (old self).value(run).plus(factor.value().times(total(other.terms[..done], run))),
        )
      }
    }

    product = factor.mul(term.factor)
    prove every run: List<Outcome> {
      if (old self).is_defined(run) and other.is_defined(run) {
        @value(run)
          .plus(product.value().times(number_at(run, term.node)))
          .equal_to(
            (old self).value(run).plus(factor.value().times(total(other.terms[..done + 1], run)))
          )
      }
    } by {
      x = number_at(run, term.node)
      next_term_adds(other.terms, done, run)
      ratio.products_are_equal(product.value(), x, factor.value().times(term.factor.value()), x)
      ratio.products_regroup(factor.value(), term.factor.value(), x)
      multiples_add(
        (old self).value(run),
        factor.value(),
        total(other.terms[..done], run),
        term.value(run),
        @value(run),
        product.value().times(x),
      )
    }

    @add_term(term.node, product)
  }
}

pub fn Sum.plus(take self, factor: Number, other: Sum) -> Sum {
  claim every run: List<Outcome>, x: Ratio, y: Ratio {
    if (old self).gives(run, x) and other.gives(run, y) {
      result.gives(run, x.plus(factor.value().times(y)))
    }
  } by {
    ratio.products_are_equal(factor.value(), other.value(run), factor.value(), y)
    ratio.sums_are_equal(
      (old self).value(run),
      factor.value().times(other.value(run)),
      x,
      factor.value().times(y),
    )
  }

  @add(factor, other)
  self
}

pub fn Sum.times(self, factor: Number) -> Sum {
  claim every run: List<Outcome>, x: Ratio {
    if @gives(run, x) { result.gives(run, factor.value().times(x)) }
  } by {
    ratio.zero_adds_nothing(factor.value().times(x))
  }

  Sum.zero().plus(factor, self)
}

// Returns about how many operations on short numbers it takes to go through the terms.
pub fn Sum.cost(self) -> Int { @terms.sum(term => cost_of_length(term.factor.length())) }

// Writes out each node that's itself a sum, unless it's to be kept. It's none if `work` runs out.
pub fn Sum.expanded(
  take self,
  table: Table,
  program: Program,
  kept: Set<NodeId>,
  work: Int,
) -> Sum? {
  claim every run: List<Outcome> {
    if table.covers(program, run) and (old self).is_defined(run) and result is some(sum) {
      sum.gives(run, (old self).value(run))
    }
  }

  var done = Sum.zero(), left = work
  while not @terms.is_empty() {
    invariant every run: List<Outcome> {
      if table.covers(program, run) and (old self).is_defined(run) {
        @is_defined(run)
          and done.is_defined(run)
          and @value(run).plus(done.value(run)).equal_to((old self).value(run))
      }
    }

    spec (whole_before, done_before) = (self, done)
    term = @terms.remove(@terms.size - 1)
    spec rest = self
    prove every run: List<Outcome> {
      whole_before.value(run) == rest.value(run).plus(term.value(run))
    }

    left -= cost_of_length(term.factor.length())
    if left < 0 { return none }
    if not kept.has(term.node) and as_sum(table, program, term.node) is some(parts) {
      @add(term.factor, parts)
      prove every run: List<Outcome> {
        if table.covers(program, run) and (old self).is_defined(run) {
          @value(run).plus(done.value(run)).equal_to(whole_before.value(run).plus(done.value(run)))
        }
      } by {
        ratio.products_are_equal(
          term.factor.value(),
          parts.value(run),
          term.factor.value(),
          number_at(run, term.node),
        )
        ratio.sums_are_equal(
          rest.value(run),
          term.factor.value().times(parts.value(run)),
          rest.value(run),
          term.value(run),
        )
        ratio.sums_are_equal(@value(run), done.value(run), whole_before.value(run), done.value(run))
      }
    } else {
      done.add_term(term.node, term.factor)
      prove every run: List<Outcome> {
        if table.covers(program, run) and (old self).is_defined(run) {
          @value(run)
            .plus(done.value(run))
            .equal_to(whole_before.value(run).plus(done_before.value(run)))
        }
      } by {
        ratio.sums_are_equal(
          @value(run),
          done.value(run),
          @value(run),
          done_before.value(run).plus(term.value(run)),
        )
        ratio.sums_regroup(@value(run), done_before.value(run), term.value(run))
      }
    }
  }

  done
}

// Returns a node as a sum of its operands, if it's one. A fixed node is left whole, like a number,
// since writing a sum out is a walk toward the inputs.
pub fn as_sum(table: Table, program: Program, id: NodeId) -> Sum? {
  claim every run: List<Outcome> {
    if table.covers(program, run) and at(run, id) is :number(x) and result is some(sum) {
      sum.gives(run, x.value())
    }
  } by {
    meaning.step_of_run(program, run, id)
    if program.nodes[id].operation is :unary(_, a) { ratio.one_changes_nothing(number_at(run, a)) }
  }

  if program.is_fixed(id) { return none }
  match program.nodes[id].operation {
    :unary(:negate, a) => Sum.of(a).times(Number.from_int(-1))
    :binary(:add, a, b) => Sum.of(a).plus_node(b)
    :binary(:subtract, a, b) => Sum.difference(a, b)
    :binary(:multiply, a, b) =>
      scaled(a, :multiply, table.rows[b]) else scaled(b, :multiply, table.rows[a])
    :binary(:divide, a, b) => scaled(a, :divide, table.rows[b])
    :choose(condition, a, _) if not table.rows[condition].may_be_false => Sum.of(a)
    :choose(condition, _, b) if not table.rows[condition].may_be_true => Sum.of(b)
    else => none
  }
}

// Returns a node times or over another, if that can only be one number.
fn scaled(node: NodeId, binary: Binary, other: Bounds) -> Sum? {
  claim every run: List<Outcome>, y: Ratio, u: Ratio? {
    if at(run, node) is :number(x) and estimate.covers(other.number, y, u) and result is some(sum) {
      if binary is :divide {
        sum.gives(run, x.value().times(y.inverse()))
      } else {
        sum.gives(run, x.value().times(y)) and sum.gives(run, y.times(x.value()))
      }
    }
  } by {
    if other.number is some(known) and known.extent is :bounded(range) {
      fixed_factor(range.low.value(), y, number_at(run, node))
    }
  }

  factor = try other.only_number()
  if binary is not :divide { return Sum.of(node).times(factor) }
  if factor.is_zero() { none } else { Sum.of(node).times(factor.inverse()) }
}
