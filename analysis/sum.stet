// Sums of multiples of nodes, such as `billed - paid - 2 * fee`. Unlike ranges, they remember which
// values went into them, so that terms can cancel.

import ../formulas/meaning { at }
import ../formulas/program { NodeId, Outcome, Program }
import ../numbers/number { Number }
import ../numbers/ratio { Ratio, whole }
import ./table { Table }

pub data Term { node: NodeId, factor: Number }

// Its terms are in the order of their nodes, and none has a factor of zero.
pub data Sum { terms: List<Term> = [] }

// Whether each of the sum's nodes gave a number in this run, and it comes to x.
pub spec fn Sum.gives(self, run: [Outcome], x: Ratio) -> Bool {
  @is_defined(run) and total(@terms, run).equal_to(x)
}

pub spec fn Sum.is_defined(self, run: [Outcome]) -> Bool {
  every term in @terms { at(run, term.node) is :number(_) }
}

pub spec fn total(terms: [Term], run: [Outcome]) -> Ratio {
  last = terms.last() else return whole(0)
  total(terms[..terms.size - 1], run).plus(last.factor.value().times(number_at(run, last.node)))
}

pub spec fn number_at(run: [Outcome], id: NodeId) -> Ratio {
  if at(run, id) is :number(x) { x.value() } else { whole(0) }
}

pub fn Sum.of(node: NodeId) -> Sum { Sum { terms: [Term { node, factor: Number.from_int(1) }] } }

pub fn Sum.difference(a: NodeId, b: NodeId) -> Sum {
  Sum.of(a).plus(Number.from_int(-1), Sum.of(b))
}

pub fn Sum.factor_of(self, node: NodeId) -> Number? {
  term = try @terms.get(@terms.partition_point(term => term.node < node))
  if term.node == node { term.factor } else { none }
}

pub fn Sum.add_term(edit self, node: NodeId, factor: Number) {
  place = @terms.partition_point(term => term.node < node)
  combined = if place < @terms.size and @terms[place].node == node {
    @terms.remove(place).factor.add(factor)
  } else {
    factor
  }

  if not combined.is_zero() { @terms.insert(place, Term { node, factor: combined }) }
}

// Adds a multiple of another sum.
pub fn Sum.add(edit self, factor: Number, other: Sum) {
  for term in other.terms { @add_term(term.node, factor.mul(term.factor)) }
}

pub fn Sum.plus(take self, factor: Number, other: Sum) -> Sum {
  @add(factor, other)
  self
}

// Returns about how many operations on short numbers it takes to go through the terms.
pub fn Sum.cost(self) -> Int { @terms.sum(term => 1 + term.factor.length() / 20) }

// Writes out each node that's itself a sum, unless it's to be kept. It's none if `work` runs out.
pub fn Sum.expanded(
  take self,
  table: Table,
  program: Program,
  kept: Set<NodeId>,
  work: Int,
) -> Sum? {
  var done = Sum {}, left = work
  while @terms.pop() is some(term) {
    left -= 1 + term.factor.length() / 20
    if left < 0 { return none }
    if not kept.has(term.node) and as_sum(table, program, term.node) is some(parts) {
      @add(term.factor, parts)
    } else {
      done.add_term(term.node, term.factor)
    }
  }

  done
}

// Returns a node as a sum of its operands, if it's one.
pub fn as_sum(table: Table, program: Program, id: NodeId) -> Sum? {
  one = Number.from_int(1)
  match program.nodes[id].operation {
    :unary(:negate, a) => Sum {}.plus(one.neg(), Sum.of(a))
    :binary(:add, a, b) => Sum.of(a).plus(one, Sum.of(b))
    :binary(:subtract, a, b) => Sum.difference(a, b)
    :binary(:multiply, a, b) => if table.rows[a].only_number() is some(factor) {
      Sum {}.plus(factor, Sum.of(b))
    } else {
      Sum {}.plus(try table.rows[b].only_number(), Sum.of(a))
    }
    :binary(:divide, a, b) => Sum {}.plus(try one.div(try table.rows[b].only_number()), Sum.of(a))
    :choose(condition, a, _) if not table.rows[condition].may_be_false => Sum.of(a)
    :choose(condition, _, b) if not table.rows[condition].may_be_true => Sum.of(b)
    else => none
  }
}
