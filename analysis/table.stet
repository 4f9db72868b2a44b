// Derives the bounds of every node in a program.

part proofs/table

import ../formulas/digits { has_length, is_modest_arithmetic, written_length }
import ../formulas/meaning { at, is_met, is_run, is_valid_run, unrounded }
import ../formulas/program { Guard, Node, NodeId, Outcome, Program }
import ../numbers/extent { Extent }
import ../numbers/number { Number }
import ../numbers/range { Range }
import ../numbers/ratio
import ./assuming { assume_requirements }
import ./bounds { Bounds, related }
import ./branch { Branch, Fact }
import ./effort { cost_of_length }
import ./estimate { Estimate }
import ./fixed { hidden_sources }
import ./scope { Scope }

// The bounds of each node, or of each in one scope. Copies of a table share the rows that they
// haven't changed.
pub data Table { rows: Map<NodeId, Frozen<Bounds>> }

// Whether this is a run of the program on valid inputs, and every row is right about it.
pub spec fn Table.covers(self, program: Program, run: [Outcome]) -> Bool {
  is_valid_run(program, run) and every id, row in @rows { is_right(row, program, run, id) }
}

pub spec fn is_covered(table: Table?, program: Program, run: [Outcome]) -> Bool {
  table is some(known) and known.covers(program, run)
}

pub spec fn is_right(bounds: Bounds, program: Program, run: [Outcome], id: NodeId) -> Bool {
  bounds.allows(at(run, id), unrounded(program, run, id))
}

pub spec fn Table.is_unbounded_at(self, id: NodeId) -> Bool {
  @rows.get(id) is some(row) and row.is_unbounded()
}

pub spec fn Table.is_bounded(self) -> Bool {
  every id: NodeId { not @is_unbounded_at(id) }
}

// Whether each row that's unbounded was so in the earlier table too.
pub spec fn Table.keeps_ends_of(self, earlier: Table) -> Bool {
  every id: NodeId { earlier.is_unbounded_at(id) or not @is_unbounded_at(id) }
}

// Divides an input's range into what's at most `limit`, and what's above it.
pub data Cut { input: NodeId, limit: Number }

// Returns a table that covers every run on valid inputs.
pub fn Table.of(program: Program) -> Table {
  claim every run: List<Outcome> {
    if is_valid_run(program, run) { result.covers(program, run) }
  }

  claim every longest: Size {
    if is_modest_arithmetic(program, longest) { result.is_bounded() }
  }

  var table = Table { rows: Map() }
  for id in 0..program.nodes.size {
    invariant every longest: Size {
      if is_modest_arithmetic(program, longest) { table.is_short(program, longest) }
    }

    // Each row is derived from earlier ones, which are already right.
    invariant every run: List<Outcome> {
      if is_valid_run(program, run) { table.covers(program, run) }
    }

    table.rows[id] = Frozen.of(table.derive(program, id))
  }

  table
}

// Returns just the rows that a scope needs. A search makes many copies, and the rest of a large
// model mustn't add to their cost.
//
// It also has the rows behind the scope's fixed nodes. Narrowing reads the rows of a node's
// operands even if it's fixed, as it does those of `rate` and 5 for a requirement's `rate > 5`.
pub fn Table.within(self, program: Program, scope: Scope) -> Table {
  claim every run: List<Outcome> {
    if @covers(program, run) { result.covers(program, run) }
  }

  var part = Table { rows: Map() }, pending = copy scope.nodes
  while pending.pop() is some(id) {
    invariant every run: List<Outcome> {
      if @covers(program, run) { part.covers(program, run) }
    }

    if part.rows.has(id) { continue }
    part.rows[id] = @rows[id]
    pending.extend(hidden_sources(program, id))
  }

  part
}

// Returns a table for each side of a cut. Only the scope's rows are brought up to date. A side is
// none if it's seen to have no valid inputs.
pub fn Table.halves(self, program: Program, scope: Scope, cut: Cut) -> (Table?, Table?) {
  claim every run: List<Outcome> {
    if @covers(program, run) {
      is_covered(result.0, program, run) or is_covered(result.1, program, run)
    }
  }

  (lower, upper) = @rows[cut.input].cut_at(cut.limit)
  (@limited(program, scope, cut.input, lower), @limited(program, scope, cut.input, upper))
}

fn Table.limited(self, program: Program, scope: Scope, input: NodeId, bounds: Bounds) -> Table? {
  claim every run: List<Outcome> {
    if @covers(program, run) and is_right(bounds, program, run, input) {
      is_covered(result, program, run)
    }
  }

  var part = copy self
  part.learn(input, bounds)
  part.update_readers(program, scope.nodes, Set.of([input]))
  if assume_requirements(edit part, program, scope, :quick) { part } else { none }
}

// Carries what was learned about each value over to those that read it.
pub fn Table.update_all(edit self, program: Program) {
  claim every run: List<Outcome> {
    if (old self).covers(program, run) { @covers(program, run) }
  }

  claim @keeps_ends_of(old self)

  for id in 0..program.nodes.size { @update(program, id) }
}

// Updates those of `nodes` that depend on one that has changed.
pub fn Table.update_readers(
  edit self,
  program: Program,
  nodes: [NodeId],
  take changed: Set<NodeId>,
) {
  claim every run: List<Outcome> {
    if (old self).covers(program, run) { @covers(program, run) }
  }

  claim @keeps_ends_of(old self)

  for node in nodes {
    if not program.nodes[node].sources().any(source => changed.has(source)) { continue }
    @update(program, node)
    changed.add(node)
  }
}

// Whether the rows show that no inputs meet the scope's requirements.
pub fn Table.is_void(self, program: Program, scope: Scope) -> Bool {
  claim every run: List<Outcome> {
    if @covers(program, run) { not result }
  }

  scope.requirements.any(at => not @rows[program.requirements[at].node].may_be_true)
    or scope.nodes.any(
      id => @rows[id].number is none
        and program.nodes[id] is Node { operation: :input(_), guard: none, .. }
    )
}

// Derives a node's bounds again, now that more may be known about its sources.
pub fn Table.update(edit self, program: Program, id: NodeId) {
  claim every run: List<Outcome> {
    if (old self).covers(program, run) { @covers(program, run) }
  }

  claim @keeps_ends_of(old self)

  // If the new ends are too long to keep, the old bounds still hold.
  bounds = @derive(program, id)
  if bounds.is_unbounded() and not @rows[id].is_unbounded() { return }
  @learn(id, bounds)
}

// Combines a node's bounds with others that also hold.
pub fn Table.learn(edit self, id: NodeId, bounds: Bounds) {
  claim every program: Program, run: List<Outcome> {
    if (old self).covers(program, run) and is_right(bounds, program, run, id) {
      @covers(program, run)
    }
  }

  claim @keeps_ends_of(old self)

  @rows[id] = Frozen.of(@rows[id].meet(bounds))
}

// Returns about how much effort it takes to work out these nodes once.
pub fn Table.cost_of(self, nodes: [NodeId]) -> Int {
  nodes.sum(node => cost_of_length(@rows[node].length()))
}

pub fn Table.input_range(self, input: NodeId) -> Range {
  x = @rows[input].number else panic("an input has a value")
  :bounded(range) = x.extent else panic("an input's ends were short enough to be read")
  range
}

// Works out one node's bounds from those of its sources.
fn Table.derive(self, program: Program, id: NodeId) -> Bounds {
  claim every run: List<Outcome> {
    if @covers(program, run) { is_right(result, program, run, id) }
  }

  claim every longest: Size {
    if is_modest_arithmetic(program, longest) and @is_short(program, longest) {
      is_short_row(result, program, longest, id)
    }
  }

  if program.nodes[id].guard is some(guard) and not @may_meet(guard) { return Bounds {} }

  var bounds = @apply(program, id)
  if bounds.number.take() is some(x) { bounds.number = x.shortened(program.max_digits) }
  bounds
}

fn Table.apply(self, program: Program, id: NodeId) -> Bounds {
  claim every run: List<Outcome> {
    if @covers(program, run) { is_right(result, program, run, id) }
  } by {
    meaning.step_of_run(program, run, id)
    unfold unrounded(program, run, id)
  }

  claim every longest: Size {
    if is_modest_arithmetic(program, longest) and @is_short(program, longest) {
      is_short_row(result, program, longest, id)
    }
  } by {
    range_stays_short(program, longest, id)
  }

  branch = Branch.of(program, program.nodes[id].guard)
  bounds = match program.nodes[id].operation {
    :input(position) => Bounds {
      number: Estimate.exact(Range.of_field(program.inputs[position].field)),
    }
    :constant(value) => Bounds { number: Estimate.exact(Range.point(value)) }
    :unary(unary, a) => @read(program, branch, a).unary(unary)
    :binary(binary, a, b) => @read(program, branch, a).binary(binary, @read(program, branch, b))
    :compare(relation, a, b) =>
      @read(program, branch, a).compare(relation, @read(program, branch, b))
    :opposite(a) => @rows[a].opposite()
    :both(a, b) => @rows[a].both(@rows[b])
    :choose(condition, a, b) => {
      if_true = @read_under(program, Guard { condition, is_true: true }, a)
      if_false = @read_under(program, Guard { condition, is_true: false }, b)
      if_true
        .join(if_false)
        .join(Bounds { may_divide_by_zero: @rows[condition].may_divide_by_zero })
    }
  }

  @narrowed(program, branch, id, bounds)
}

fn Table.read_under(self, program: Program, guard: Guard, id: NodeId) -> Bounds {
  claim every run: List<Outcome> {
    if @covers(program, run) and is_met(guard, run) { is_right(result, program, run, id) }
  }

  if @may_meet(guard) { @read(program, Branch.of(program, guard), id) } else { Bounds {} }
}

// Returns a node's bounds, as they are inside a branch.
pub fn Table.read(self, program: Program, branch: Branch, id: NodeId) -> Bounds {
  claim every run: List<Outcome> {
    if @covers(program, run) and branch.holds(run) { is_right(result, program, run, id) }
  }

  @narrowed(program, branch, id, @rows[id])
}

fn Table.narrowed(
  self,
  program: Program,
  branch: Branch,
  id: NodeId,
  take bounds: Bounds,
) -> Bounds {
  claim every run: List<Outcome> {
    if @covers(program, run) and branch.holds(run) and is_right(old bounds, program, run, id) {
      is_right(result, program, run, id)
    }
  }

  claim if branch.facts.is_empty() and (old bounds).number is some(x) and x.extent is :bounded(a) {
    result.number is some(y)
      and y.extent is :bounded(b)
      and b.low == a.low
      and (b.high == a.high or b.high == a.low)
  }

  x = bounds.number else return bounds
  var extent = x.extent
  for fact in branch.facts {
    invariant every run: List<Outcome> {
      if @covers(program, run)
          and branch.holds(run)
          and at(run, id) is :number(value)
          and x.extent.has(value.value()) {
        extent.has(value.value())
      }
    }

    extent = @given(program, fact, id, extent) else return Bounds { ..bounds, number: none }
  }

  Bounds { ..bounds, number: Estimate { extent: extent.sharpened(), error: x.error } }
}

// Returns the part of a node's extent that a fact allows. `a > b` limits `a`, and also `a - b`.
fn Table.given(self, program: Program, fact: Fact, id: NodeId, take extent: Extent) -> Extent? {
  claim every run: List<Outcome> {
    if @covers(program, run)
        and fact.holds(run)
        and at(run, id) is :number(value)
        and (old extent).has(value.value()) {
      result is some(part) and part.has(value.value())
    }
  }

  if fact.left == id {
    return related(extent, fact.relation, (try @rows[fact.right].number).extent)
  }

  if program.nodes[id].operation is :binary(:subtract, a, b)
      and a == fact.left
      and b == fact.right {
    prove every run: List<Outcome> {
      if is_run(program, run) and fact.holds(run) and at(run, id) is :number(difference) {
        meaning.relates(difference.value(), fact.relation, ratio.whole(0))
      }
    } by {
      if at(run, a) is :number(x) and at(run, b) is :number(y) {
        ratio.difference_has_sign(x.value(), y.value())
      }
    }

    return related(extent, fact.relation, :bounded(Range.point(Number.from_int(0))))
  }

  extent
}

fn Table.may_meet(self, guard: Guard) -> Bool {
  claim every run: List<Outcome>, program: Program {
    if @covers(program, run) and is_met(guard, run) { result }
  }

  @rows[guard.condition].may_be(guard.is_true)
}
