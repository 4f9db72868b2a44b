// Derives the bounds of every node in a program.

import ../formulas/program { Guard, NodeId, Program, TooManyDigits }
import ../numbers/number { Number }
import ../numbers/range { Range, Unbounded }
import ./bounds { Bounds, related }
import ./branch { Branch, Fact }
import ./estimate { Estimate }

// The bounds of each node, by its id. Copies of a table share the rows that they haven't changed.
pub data Table { rows: List<Frozen<Bounds>> }

// Divides an input's range into what's at most `limit`, and what's above it.
pub data Cut { input: NodeId, limit: Number }

// Returns a table that covers every run on valid inputs.
pub fn Table.of(program: Program) -> Table fails TooManyDigits {
  var table = Table { rows: [] }
  for id in 0..program.nodes.size { table.rows.push(Frozen.of(table.derive(program, id))) }
  table
}

// Returns a table for each side of a cut. Only the rows of `nodes` are brought up to date.
pub fn Table.halves(self, program: Program, nodes: [NodeId], cut: Cut) -> (Table, Table) {
  whole = @input_range(cut.input)
  (
    @limited(program, nodes, cut.input, whole.at_most(cut.limit)),
    @limited(program, nodes, cut.input, whole.above(cut.limit)),
  )
}

fn Table.limited(self, program: Program, nodes: [NodeId], input: NodeId, range: Range?) -> Table {
  var part = copy self
  part.learn(input, Bounds { number: range.map(known => Estimate.exact(known)) })
  var changed = Set.of([input])
  for node in nodes {
    if not program.nodes[node].sources().any(source => changed.has(source)) { continue }
    part.update(program, node)
    changed.add(node)
  }

  part
}

// Derives a node's bounds again, now that more may be known about its sources.
pub fn Table.update(edit self, program: Program, id: NodeId) {
  // If the new bounds are too long to keep, the old ones still hold.
  bounds = @derive(program, id) catch TooManyDigits(_) { return }
  @learn(id, bounds)
}

// Combines a node's bounds with others that also hold.
pub fn Table.learn(edit self, id: NodeId, bounds: Bounds) {
  @rows[id] = Frozen.of(@rows[id].meet(bounds))
}

pub fn Table.input_range(self, input: NodeId) -> Range {
  (@rows[input].number else panic("an input has a value")).range
}

// Says for each node whether it depends on a condition that rounding may have decided.
pub fn Table.tipped_nodes(self, program: Program) -> List<Bool> {
  var tipped = List<Bool>()
  for node in program.nodes {
    is_close_call = node.operation is :compare(_, a, b)
      and (@rows[a].may_be_rounded() or @rows[b].may_be_rounded())
    tipped.push(is_close_call or node.sources().any(source => tipped[source]))
  }

  tipped
}

// Works out one node's bounds from those of its sources.
fn Table.derive(self, program: Program, id: NodeId) -> Bounds fails TooManyDigits {
  if program.nodes[id].guard is some(guard) and not @may_meet(guard) { return Bounds {} }

  // A quotient is only unbounded once its divisor's grain has been dropped for its length.
  var bounds = @apply(program, id) catch Unbounded(_) { fail program.too_many_digits(id) }
  if bounds.number is some(x) {
    bounds.number = x.shortened(program.max_digits) else fail program.too_many_digits(id)
  }

  bounds
}

fn Table.apply(self, program: Program, id: NodeId) -> Bounds fails Unbounded {
  branch = Branch.of(program, program.nodes[id].guard)
  bounds = match program.nodes[id].operation {
    :input(position) => Bounds {
      number: Estimate.exact(Range.of_field(program.inputs[position].field)),
    }
    :constant(value) => Bounds { number: Estimate.exact(Range.point(value)) }
    :unary(unary, a) => @read(program, branch, a).unary(unary)
    :binary(binary, a, b) => @read(program, branch, a).binary(binary, @read(program, branch, b))
    :compare(relation, a, b) =>
      @read(program, branch, a).compare(relation, @read(program, branch, b))
    :opposite(a) => @rows[a].opposite()
    :both(a, b) => @rows[a].both(@rows[b])
    :choose(condition, a, b) => {
      if_true = @read_under(program, Guard { condition, is_true: true }, a)
      if_false = @read_under(program, Guard { condition, is_true: false }, b)
      if_true
        .join(if_false)
        .join(Bounds { may_divide_by_zero: @rows[condition].may_divide_by_zero })
    }
  }

  @narrowed(program, branch, id, bounds)
}

fn Table.read_under(self, program: Program, guard: Guard, id: NodeId) -> Bounds {
  if @may_meet(guard) { @read(program, Branch.of(program, guard), id) } else { Bounds {} }
}

// Returns a node's bounds, as they are inside a branch.
fn Table.read(self, program: Program, branch: Branch, id: NodeId) -> Bounds {
  @narrowed(program, branch, id, @rows[id])
}

fn Table.narrowed(
  self,
  program: Program,
  branch: Branch,
  id: NodeId,
  take bounds: Bounds,
) -> Bounds {
  x = bounds.number else return bounds
  var range = x.range
  for fact in branch.facts {
    range = @given(program, fact, id, range) else return Bounds { ..bounds, number: none }
  }

  Bounds { ..bounds, number: Estimate { range: range.sharpened(), error: x.error } }
}

// Returns the part of a node's range that a fact allows. `a > b` limits `a`, and also `a - b`.
fn Table.given(self, program: Program, fact: Fact, id: NodeId, take range: Range) -> Range? {
  if fact.left == id {
    return related(range, fact.relation, (try @rows[fact.right].number).range)
  }

  if program.nodes[id].operation is :binary(:subtract, a, b)
      and a == fact.left
      and b == fact.right {
    return related(range, fact.relation, Range.point(Number.from_int(0)))
  }

  range
}

fn Table.may_meet(self, guard: Guard) -> Bool { @rows[guard.condition].may_be(guard.is_true) }
