// Narrows values by what comparisons say about sums. If `paid + credit - billed` is at most zero,
// then `billed - paid` is `credit` less that sum, and so it's no less than `credit`.

part shares, proofs/limits

import ../formulas/likeness { are_alike }
import ../formulas/meaning { at, is_run, number_at, relates }
import ../formulas/program { NodeId, Outcome, Program, Relation }
import ../numbers/extent { Extent, covers }
import ../numbers/number { Number }
import ../numbers/range { Range }
import ../numbers/ratio { Ratio, whole }
import ./bounds { Bounds, related }
import ./branch { Fact }
import ./scope { Scope }
import ./sum { Sum, as_sum, next_term_adds, total }
import ./table { Table, is_right }
import ./weighing { Weight, cancellations, extreme_quotient, maximize }

// That a sum's value is in an extent.
pub data Limit { sum: Sum, extent: Extent }

spec fn Limit.holds(self, run: [Outcome]) -> Bool {
  @sum.is_defined(run) and @extent.has(@sum.value(run))
}

// Returns none if the fact is seen to be impossible.
fn Limit.of(table: Table, fact: Fact) -> Limit? {
  claim every program: Program, run: List<Outcome> {
    if table.covers(program, run) and fact.holds(run) { result is some(limit) and limit.holds(run) }
  } by {
    (x, y) = (number_at(run, fact.left), number_at(run, fact.right))
    ratio.difference_has_sign(x, y)
    prove relates(x.minus(y), fact.relation, whole(0)) == relates(x, fact.relation, y)
  }

  extent = try related(try gap_of(table, fact.left, fact.right), fact.relation, zero())
  Limit { sum: Sum.difference(fact.left, fact.right), extent }
}

// Says that a node is the sum of its operands, if it is.
fn Limit.defining(table: Table, program: Program, id: NodeId) -> Limit? {
  claim every run: List<Outcome> {
    if table.covers(program, run) and at(run, id) is :number(_) and result is some(limit) {
      limit.holds(run)
    }
  } by {
    ratio.difference_has_sign(number_at(run, id), number_at(run, id))
  }

  Limit { sum: (try as_sum(table, program, id)).minus_node(id), extent: zero() }
}

pub type Limits {
  all: List<Limit> = [],
  // the limits that each node is in, unless it can't vary
  by_node: Map<NodeId, List<Size>> = Map(),
  formulas: Set<NodeId> = Set(),  // the limits' nodes that aren't inputs or constants
  // Sums that aren't written out, since several nodes read them. Each has a limit of its own that
  // says what it is, so that the limits on a running balance stay short.
  kept: Set<NodeId>,
  work: Int,  // about how many terms one question may go through
}

pub spec fn Limits.hold(self, run: [Outcome]) -> Bool {
  opaque

  (every limit in @all { limit.holds(run) }) and every id in @formulas { at(run, id) is :number(_) }
}

// Returns none if one of the facts is seen to be impossible.
pub fn Limits.of(
  table: Table,
  program: Program,
  scope: Scope,
  facts: [Fact],
  work: Int,
) -> Limits? {
  claim every run: List<Outcome> {
    if table.covers(program, run) and every fact in facts { fact.holds(run) } {
      result is some(limits) and limits.hold(run)
    }
  }

  shared = scope.readers(program).filter_map((id, count) => if count > 1 { some(id) } else { none })
  var limits = Limits { kept: Set.of(shared), work }
  var pending = List<Limit>()
  var defined = Set<NodeId>()
  for fact in reverse facts { pending.push(try Limit.of(table, fact)) }

  while pending.pop() is some(limit) {
    invariant every run: List<Outcome> {
      if table.covers(program, run) and every fact in facts { fact.holds(run) } {
        limits.hold(run) and every own in pending { own.holds(run) }
      }
    }

    sum = limits.expanded(table, program, limit.sum) else continue
    for term in sum.terms {
      if defined.has(term.node) { continue }
      pending.push(Limit.defining(table, program, term.node) else continue)
      defined.add(term.node)
    }

    limits.add(table, program, Limit { sum, extent: limit.extent })
  }

  limits.kept = defined
  limits
}

fn Limits.add(edit self, table: Table, program: Program, take limit: Limit) {
  claim every run: List<Outcome> {
    if (old self).hold(run) and (old limit).holds(run) { @hold(run) }
  }

  for term in limit.sum.terms {
    if is_formula(program, term.node) { @formulas.add(term.node) }
    if table.rows[term.node].only_number() is not none { continue }
    @by_node.get_or_insert(term.node, []).push(@all.size)
  }

  @all.push(limit)
}

fn zero() -> Extent {
  claim every x: Ratio {
    if x.top == 0 { result.has(x) }
  }

  :bounded(Range.point(Number.from_int(0)))
}

// Returns an extent for one node less another, or none if either never gives a number.
fn gap_of(table: Table, a: NodeId, b: NodeId) -> Extent? {
  claim every program: Program, run: List<Outcome> {
    if table.covers(program, run) and at(run, a) is :number(x) and at(run, b) is :number(y) {
      covers(result, x.value().minus(y.value()))
    }
  }

  (try table.rows[a].number).extent.add((try table.rows[b].number).extent.neg())
}

// Writes a sum out, in terms of the limits' own nodes where it has the same formulas. It's none if
// that's too much work.
fn Limits.expanded(self, table: Table, program: Program, take sum: Sum) -> Sum? {
  claim every run: List<Outcome> {
    if table.covers(program, run)
        and @hold(run)
        and (old sum).is_defined(run)
        and result is some(same) {
      same.gives(run, (old sum).value(run))
    }
  }

  @in_own_nodes(program, try sum.expanded(table, program, @kept, @work))
}

fn Limits.in_own_nodes(self, program: Program, written: Sum) -> Sum {
  claim every run: List<Outcome> {
    if is_run(program, run) and @hold(run) and written.is_defined(run) {
      result.gives(run, written.value(run))
    }
  }

  var same = Sum.zero()
  for done, term in written.terms {
    invariant every run: List<Outcome> {
      if is_run(program, run) and @hold(run) and written.is_defined(run) {
        same.gives(run, total(written.terms[..done], run))
      }
    }

    node = @own_node(program, term.node)
    prove every run: List<Outcome> {
      if is_run(program, run) and @hold(run) and written.is_defined(run) {
        same.value(run)
          .plus(term.factor.value().times(number_at(run, node)))
          .equal_to(total(written.terms[..done + 1], run))
      }
    } by {
      (k, x) = (term.factor.value(), number_at(run, node))
      next_term_adds(written.terms, done, run)
      ratio.products_are_equal(k, x, k, number_at(run, term.node))
      ratio.sums_are_equal(
        same.value(run),
        k.times(x),
        total(written.terms[..done], run),
        term.value(run),
      )
    }

    same.add_term(node, term.factor)
  }

  same
}

fn Limits.own_node(self, program: Program, id: NodeId) -> NodeId {
  claim every run: List<Outcome> {
    if is_run(program, run) and @hold(run) and at(run, id) is :number(x) {
      meaning.is_number(at(run, result), x.value())
    }
  }

  if @formulas.has(id) or not is_formula(program, id) { return id }
  for own in @formulas {
    if are_alike(program, id, own) { return own }
  }

  id
}

fn is_formula(program: Program, id: NodeId) -> Bool {
  program.nodes[id].operation is not (:input(_) | :constant(_))
}

// Returns a node's bounds, with what the limits add to them.
pub fn Limits.narrowed(self, table: Table, program: Program, id: NodeId) -> Bounds {
  claim every run: List<Outcome> {
    if table.covers(program, run) and @hold(run) { is_right(result, program, run, id) }
  } by {
    meaning.step_of_run(program, run, id)
  }

  bounds = table.rows[id].value
  if program.nodes[id].operation is :compare(relation, a, b) {
    gap = @gap_between(table, program, a, b)
    return Bounds {
      ..bounds,
      may_be_true: may_relate(gap, relation),
      may_be_false: may_relate(gap, relation.opposite()),
    }
  }

  x = bounds.number else return bounds
  narrow = @node_within(table, program, id, x.extent)
  bounds.with_extent(narrow.map(part => part.shortened(program.max_digits)))
}

fn Limits.gap_between(self, table: Table, program: Program, a: NodeId, b: NodeId) -> Extent? {
  claim every run: List<Outcome> {
    if table.covers(program, run)
        and @hold(run)
        and at(run, a) is :number(x)
        and at(run, b) is :number(y) {
      covers(result, x.value().minus(y.value()))
    }
  }

  gap = try gap_of(table, a, b)
  @sum_within(table, @expanded(table, program, Sum.difference(a, b)) else return gap, gap)
}

// Whether two numbers with this gap between them may be in the relation.
fn may_relate(gap: Extent?, relation: Relation) -> Bool {
  claim every x: Ratio, y: Ratio {
    if covers(gap, x.minus(y)) and relates(x, relation, y) { result }
  } by {
    ratio.difference_has_sign(x, y)
    prove x.equal_to(y) or relates(x.minus(y), Relation { ..relation, equal: false }, whole(0))
  }

  known = gap else return false
  (relation.equal and known.may_be_zero())
    or related(known, Relation { ..relation, equal: false }, zero()) is not none
}

// Returns the part of an extent that the limits leave to a node.
fn Limits.node_within(self, table: Table, program: Program, id: NodeId, known: Extent) -> Extent? {
  claim every run: List<Outcome> {
    if table.covers(program, run)
        and @hold(run)
        and at(run, id) is :number(x)
        and known.has(x.value()) {
      covers(result, x.value())
    }
  }

  sum = @expanded(table, program, as_sum(table, program, id) else Sum.of(id)) else return known
  @quotient_within(table, program, id, try @sum_within(table, sum, known))
}

// Returns the part of an extent that the limits leave to a sum.
fn Limits.sum_within(self, table: Table, sum: Sum, known: Extent) -> Extent? {
  claim every program: Program, run: List<Outcome> {
    if table.covers(program, run)
        and @hold(run)
        and sum.is_defined(run)
        and known.has(sum.value(run)) {
      covers(result, sum.value(run))
    }
  }

  near = @near([sum])
  if near.is_empty() { return known.meet(try @weighed(table, sum, [])) }
  var guesses = cancellations(table, @all, near, sum, @work)
  for direction in [1, -1] {
    match maximize(table, @all, near, sum, direction, @work) {
      :bounding(weights) => guesses.push(weights)
      :contradiction(weights) => if not (try @weighed(table, Sum.zero(), weights)).may_be_zero() {
        return none
      }
    }
  }

  var narrow = copy known
  for weights in guesses {
    invariant every program: Program, run: List<Outcome> {
      if table.covers(program, run)
          and @hold(run)
          and sum.is_defined(run)
          and known.has(sum.value(run)) {
        narrow.has(sum.value(run))
      }
    }

    narrow = try narrow.meet(try @weighed(table, sum, weights))
  }

  narrow
}

// Returns a sum's extent, by writing it as multiples of some limits and whatever is left over. Any
// weights give a true answer, and good ones give a tight one.
fn Limits.weighed(self, table: Table, sum: Sum, weights: [Weight]) -> Extent? {
  claim every program: Program, run: List<Outcome> {
    if table.covers(program, run) and @hold(run) and sum.is_defined(run) {
      covers(result, sum.value(run))
    }
  }

  var rest = copy sum, found = zero()
  for done, weight in weights {
    invariant every run: List<Outcome> {
      if @hold(run) and sum.is_defined(run) {
        rest.is_defined(run)
          and found.has(@weight_of(weights[..done], run))
          and @weight_of(weights[..done], run).plus(rest.value(run)).equal_to(sum.value(run))
      }
    }

    limit = @all[weight.limit]
    spec before = rest
    rest.add(weight.factor.neg(), limit.sum)
    found = with_multiple(found, weight.factor, limit.extent)
    prove every run: List<Outcome> {
      if @hold(run) and sum.is_defined(run) {
        found.has(@weight_of(weights[..done + 1], run))
          and @weight_of(weights[..done + 1], run).plus(rest.value(run)).equal_to(sum.value(run))
      }
    } by {
      prove weights[..done + 1][..done] == weights[..done]
      multiple_moves(
        before.value(run),
        rest.value(run),
        @weight_of(weights[..done], run),
        weight.factor.value(),
        limit.sum.value(run),
      )
    }
  }

  with_terms(found, table, rest)
}

// The total of some multiples of the limits' sums.
spec fn Limits.weight_of(self, weights: [Weight], run: [Outcome]) -> Ratio {
  opaque

  last = weights.last() else return whole(0)
  limit = @all.get(last.limit) else return whole(0)
  @weight_of(weights[..weights.size - 1], run).plus(last.factor.value().times(limit.sum.value(run)))
}

// Adds a sum to an extent, by the extents of its nodes.
fn with_terms(start: Extent, table: Table, sum: Sum) -> Extent? {
  claim every program: Program, run: List<Outcome>, x: Ratio {
    if table.covers(program, run) and sum.is_defined(run) and start.has(x) {
      covers(result, x.plus(sum.value(run)))
    }
  }

  var found = copy start
  for done, term in sum.terms {
    // The extent covers the start and the terms so far.
    invariant every program: Program, run: List<Outcome>, x: Ratio {
      if table.covers(program, run) and sum.is_defined(run) and start.has(x) {
        found.has(x.plus(total(sum.terms[..done], run)))
      }
    } by {
      ratio.zero_adds_nothing(x)  // There are no terms at first.
    }

    found = with_multiple(found, term.factor, (try table.rows[term.node].number).extent)
    prove every program: Program, run: List<Outcome>, x: Ratio {
      if table.covers(program, run) and sum.is_defined(run) and start.has(x) {
        found.has(x.plus(total(sum.terms[..done + 1], run)))
      }
    } by {
      next_term_adds(sum.terms, done, run)
      ratio.sums_regroup(x, total(sum.terms[..done], run), term.value(run))
    }
  }

  found
}

fn with_multiple(so_far: Extent, factor: Number, more: Extent) -> Extent {
  claim every x: Ratio, y: Ratio {
    if so_far.has(x) and more.has(y) { result.has(x.plus(factor.value().times(y))) }
  } by {
    ratio.adding_zero(factor.value().times(y), x)
  }

  multiple = Extent.bounded(Range.point(factor)).mul(more)

  // Adding zero would forget that the multiple skips zero.
  is_zero = so_far is :bounded(range) and range.low.is_zero() and range.high.is_zero()
  if is_zero { multiple } else { so_far.add(multiple) }
}

// Lists the limits that share a node with the sums, those that share one with them, and so on.
// There may not be time for all, so a node that's in few goes first.
fn Limits.near(self, sums: [Sum]) -> List<Size> {
  var near = Set<Size>(), seen = Set<NodeId>(), pending = Heap<(Size, NodeId)>(), left = @work
  for sum in sums { @add_nodes(sum, edit seen, edit pending) }
  while pending.pop((a, b) => a < b) is some((_, node)) {
    for at in @by_node[node] {
      if left <= 0 { return near.keys() }
      if near.has(at) { continue }
      near.add(at)
      left -= passes_per_limit * @all[at].sum.cost()
      @add_nodes(@all[at].sum, edit seen, edit pending)
    }
  }

  near.keys()
}

const passes_per_limit = 8

fn Limits.add_nodes(self, sum: Sum, edit seen: Set<NodeId>, edit pending: Heap<(Size, NodeId)>) {
  for term in sum.terms {
    limits = @by_node.get(term.node) else continue
    if seen.has(term.node) { continue }
    seen.add(term.node)
    pending.push((limits.size, term.node), (a, b) => a < b)
  }
}
