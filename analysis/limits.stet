// Narrows values by what comparisons say about sums. If `paid + credit - billed` is at most zero,
// then `billed - paid` is `credit` less that sum, and so it's no less than `credit`.

import ../formulas/meaning { at }
import ../formulas/program { NodeId, Outcome, Program, Relation }
import ../numbers/extent { Extent }
import ../numbers/number { Number }
import ../numbers/range { Range }
import ./bounds { Bounds, related }
import ./branch { Fact }
import ./likeness { are_alike }
import ./scope { Scope }
import ./sum { Sum, as_sum, total }
import ./table { Table, is_right }
import ./weighing { Weight, cancellations, extreme_quotient, maximize }

// That a sum's value is in an extent.
pub data Limit { sum: Sum, extent: Extent }

pub type Limits {
  all: List<Limit> = [],
  // the limits that each node is in, unless it can't vary
  by_node: Map<NodeId, List<Size>> = Map(),
  formulas: Set<NodeId> = Set(),  // the limits' nodes that aren't inputs or constants
  // Sums that aren't written out, since several nodes read them. Each has a limit of its own that
  // says what it is, so that the limits on a running balance stay short.
  kept: Set<NodeId>,
  work: Int,  // about how many terms one question may go through
}

// Returns none if one of the facts is seen to be impossible.
pub fn Limits.of(
  table: Table,
  program: Program,
  scope: Scope,
  facts: [Fact],
  work: Int,
) -> Limits? {
  shared = scope.readers(program).filter_map((id, count) => if count > 1 { some(id) } else { none })
  var limits = Limits { kept: Set.of(shared), work }
  var pending = List<Limit>()
  var defined = Set<NodeId>()
  for fact in reverse facts {
    extent = try related(try gap_of(table, fact.left, fact.right), fact.relation, zero())
    pending.push(Limit { sum: Sum.difference(fact.left, fact.right), extent })
  }

  while pending.pop() is some(limit) {
    sum = limits.expanded(table, program, limit.sum) else continue
    for term in sum.terms {
      if defined.has(term.node) { continue }
      parts = as_sum(table, program, term.node) else continue
      defined.add(term.node)
      pending.push(Limit {
        sum: parts.plus(Number.from_int(-1), Sum.of(term.node)),
        extent: zero(),
      })
    }

    limits.add(table, program, Limit { sum, extent: limit.extent })
  }

  limits.kept = defined
  limits
}

fn Limits.add(edit self, table: Table, program: Program, take limit: Limit) {
  for term in limit.sum.terms {
    if is_formula(program, term.node) { @formulas.add(term.node) }
    if table.rows[term.node].only_number() is not none { continue }
    @by_node.get_or_insert(term.node, []).push(@all.size)
  }

  @all.push(limit)
}

fn zero() -> Extent { :bounded(Range.point(Number.from_int(0))) }

// Returns an extent for one node less another, or none if either never gives a number.
fn gap_of(table: Table, a: NodeId, b: NodeId) -> Extent? {
  (try table.rows[a].number).extent.add((try table.rows[b].number).extent.neg())
}

// Writes a sum out, in terms of the limits' own nodes where it has the same formulas. It's none if
// that's too much work.
fn Limits.expanded(self, table: Table, program: Program, take sum: Sum) -> Sum? {
  var same = Sum {}
  for term in (try sum.expanded(table, program, @kept, @work)).terms {
    same.add_term(@own_node(program, term.node), term.factor)
  }

  same
}

fn Limits.own_node(self, program: Program, id: NodeId) -> NodeId {
  if @formulas.has(id) or not is_formula(program, id) { return id }
  for own in @formulas {
    if are_alike(program, own, id) { return own }
  }

  id
}

fn is_formula(program: Program, id: NodeId) -> Bool {
  program.nodes[id].operation is not (:input(_) | :constant(_))
}

// Returns a node's bounds, with what the limits add to them.
pub fn Limits.narrowed(self, table: Table, program: Program, id: NodeId) -> Bounds {
  bounds = table.rows[id].value
  if program.nodes[id].operation is :compare(relation, a, b) {
    gap = gap_of(table, a, b) else return bounds
    sum = @expanded(table, program, Sum.difference(a, b)) else return bounds
    narrow = @extent_of(table, sum, gap)
    return Bounds {
      ..bounds,
      may_be_true: may_relate(narrow, relation),
      may_be_false: may_relate(narrow, relation.opposite()),
    }
  }

  x = bounds.number else return bounds
  sum = @expanded(table, program, as_sum(table, program, id) else Sum.of(id)) else return bounds
  var narrow = @extent_of(table, sum, x.extent)
  if narrow is some(known) { narrow = @as_quotient(table, program, id, known) }
  bounds.with_extent(narrow.map(part => part.shortened(program.max_digits)))
}

// Returns the part of a node's extent that's left, if it's a quotient or a multiple of one.
fn Limits.as_quotient(
  self,
  table: Table,
  program: Program,
  id: NodeId,
  take known: Extent,
) -> Extent? {
  if program.nodes[id].operation is :binary(:divide, a, b) {
    known = try known.meet(try @share(table, program, a, b))
  }

  (a, b, divisor) = product_over(program, id) else return known
  for (factor, part) in [(a, b), (b, a)] {
    whole = (try table.rows[factor].number).extent
    known = try known.meet(whole.mul(try @share(table, program, part, divisor)))
  }

  known
}

// Returns a, b and c, if a node is `a * b / c`, `a * (b / c)` or `b / c * a`.
fn product_over(program: Program, id: NodeId) -> (NodeId, NodeId, NodeId)? {
  :binary(binary, x, y) = program.nodes[id].operation else return none
  match (binary, program.nodes[x].operation, program.nodes[y].operation) {
    (:divide, :binary(:multiply, a, b), _) => (a, b, y)
    (:multiply, _, :binary(:divide, b, c)) => (x, b, c)
    (:multiply, :binary(:divide, b, c), _) => (y, b, c)
    else => none
  }
}

// Returns an extent for one node divided by another. That's k + (a - k * b) / b for any k, and if k
// is the quotient's extreme, the limits show that the second part has only one sign.
fn Limits.share(self, table: Table, program: Program, a: NodeId, b: NodeId) -> Extent? {
  (x, y) = ((try table.rows[a].number).extent, (try table.rows[b].number).extent)
  inverse = try y.inverse()
  var known = x.mul(inverse)
  if table.rows[b].only_number() is not none { return known }

  top = @expanded(table, program, Sum.of(a)) else return known
  bottom = @expanded(table, program, Sum.of(b)) else return known
  near = @near([top, bottom])
  if near.is_empty() { return known }
  for direction in [1, -1] {
    k = extreme_quotient(table, @all, near, top, bottom, direction, @work)
    rest = try @extent_of(table, top.plus(k.neg(), bottom), with_multiple(x, k.neg(), y))
    known = try known.meet(rest.mul(inverse).add(:bounded(Range.point(k))))
  }

  known
}

// Whether a number in the extent may be in this relation to zero.
fn may_relate(gap: Extent?, relation: Relation) -> Bool {
  known = gap else return false
  (relation.equal and known.may_be_zero())
    or related(known, Relation { ..relation, equal: false }, zero()) is not none
}

// Returns the part of an extent that the limits leave to a sum.
fn Limits.extent_of(self, table: Table, sum: Sum, take known: Extent) -> Extent? {
  near = @near([sum])
  if near.is_empty() { return known.meet(try @weighed(table, sum, [])) }
  for weights in cancellations(table, @all, near, sum, @work) {
    known = try known.meet(try @weighed(table, sum, weights))
  }

  known = try known.meet(try @capped(table, near, sum, known))
  lowest = try @capped(table, near, Sum {}.plus(Number.from_int(-1), sum), known.neg())
  known.meet(lowest.neg())
}

// Returns an extent for a sum whose high end is as low as the `near` limits together can make it.
fn Limits.capped(self, table: Table, near: [Size], sum: Sum, known: Extent) -> Extent? {
  guess = maximize(table, @all, near, sum, @work) else return known
  match guess {
    :highest(weights) => @weighed(table, sum, weights)
    :contradiction(weights) => if (try @weighed(table, Sum {}, weights)).may_be_zero() {
      known
    } else {
      none
    }
  }
}

// Returns a sum's extent, by writing it as multiples of some limits and whatever is left over. Any
// weights give a true answer, and good ones give a tight one.
fn Limits.weighed(self, table: Table, sum: Sum, weights: [Weight]) -> Extent? {
  var rest = copy sum, found = zero()
  for weight in weights {
    limit = @all[weight.limit]
    rest.add(weight.factor.neg(), limit.sum)
    found = with_multiple(found, weight.factor, limit.extent)
  }

  for term in rest.terms {
    found = with_multiple(found, term.factor, (try table.rows[term.node].number).extent)
  }

  found
}

fn with_multiple(so_far: Extent, factor: Number, more: Extent) -> Extent {
  multiple = more.mul(:bounded(Range.point(factor)))

  // Adding zero would forget that the multiple skips zero.
  is_zero = so_far is :bounded(range) and range.low.is_zero() and range.high.is_zero()
  if is_zero { multiple } else { so_far.add(multiple) }
}

// Lists the limits that share a node with the sums, those that share one with them, and so on.
// There may not be time for all, so a node that's in few goes first.
fn Limits.near(self, sums: [Sum]) -> List<Size> {
  var near = Set<Size>(), seen = Set<NodeId>(), pending = Heap<(Size, NodeId)>(), left = @work
  for sum in sums { @add_nodes(sum, edit seen, edit pending) }
  while pending.pop((a, b) => a < b) is some((_, node)) {
    for at in @by_node[node] {
      if left <= 0 { return near.keys() }
      if near.has(at) { continue }
      near.add(at)
      left -= passes_per_limit * @all[at].sum.cost()
      @add_nodes(@all[at].sum, edit seen, edit pending)
    }
  }

  near.keys()
}

const passes_per_limit = 8

fn Limits.add_nodes(self, sum: Sum, edit seen: Set<NodeId>, edit pending: Heap<(Size, NodeId)>) {
  for term in sum.terms {
    limits = @by_node.get(term.node) else continue
    if seen.has(term.node) { continue }
    seen.add(term.node)
    pending.push((limits.size, term.node), (a, b) => a < b)
  }
}
