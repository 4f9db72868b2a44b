// Narrows each `if` by taking its branches in turn, since a requirement may only apply to one.

import ../formulas/meaning { is_met }
import ../formulas/program { Guard, NodeId, Outcome, Program }
import ./assuming { assume_requirements }
import ./bounds { Bounds }
import ./context { Context }
import ./divisions { clear_operands }
import ./scope { Scope }
import ./table { Table, is_covered, is_right }

// Looking into an `if` takes about this many operations for each node in its scope. Each `if` may
// have a small scope for free, so that a model can have any number of those.
const cost_per_node = 100
const free_nodes = 50

// Brings these nodes up to date, and looks into each `if` among them that the effort pays for.
pub fn narrow_every_if(edit table: Table, context: Context, nodes: [NodeId]) {
  claim every run: List<Outcome> {
    if (old table).covers(context.program, run) { table.covers(context.program, run) }
  }

  claim table.keeps_ends_of(old table)

  var nodes_left = context.effort / cost_per_node
  for id in nodes {
    table.update(context.program, id)
    if context.program.nodes[id].operation is not :choose(_, _, _) { continue }
    nodes_left += free_nodes
    if nodes_left <= 0 { continue }
    scope = context.scope_of([id])
    nodes_left -= scope.nodes.size
    if not scope.requirements.is_empty() { join_branches(edit table, context.program, scope, id) }
  }

  // An `if` that no longer divides by zero mustn't leave a flag on a part that's nested in it.
  for id in reverse nodes { clear_operands(edit table, context.program, id, Set()) }
}

// Narrows one `if` to what its two branches give between them.
fn join_branches(edit table: Table, program: Program, scope: Scope, id: NodeId) {
  claim every run: List<Outcome> {
    if (old table).covers(program, run) { table.covers(program, run) }
  } by {
    if id < program.nodes.size { meaning.step_of_run(program, run, id) }  // One branch is taken.
  }

  claim table.keeps_ends_of(old table)

  :choose(condition, _, _) = program.nodes[id].operation else return
  spoiled = Bounds { may_divide_by_zero: table.rows[condition].may_divide_by_zero }
  if_true = assume_branch(edit table, program, scope, id, Guard { condition, is_true: true })
  if_false = assume_branch(edit table, program, scope, id, Guard { condition, is_true: false })
  table.learn(id, if_true.join(if_false).join(spoiled))
}

// Narrows the nodes in one branch, and returns the bounds of its `if` for the runs that take it.
fn assume_branch(
  edit table: Table,
  program: Program,
  scope: Scope,
  choice: NodeId,
  guard: Guard,
) -> Bounds {
  claim every run: List<Outcome> {
    if (old table).covers(program, run) {
      table.covers(program, run)
        and (not is_met(guard, run) or is_right(result, program, run, choice))
    }
  }

  claim table.keeps_ends_of(old table)

  inside = rows_under(table, program, scope, guard)
  for id in scope.nodes {
    invariant every run: List<Outcome> {
      if (old table).covers(program, run) { table.covers(program, run) }
    }

    if program.nodes[id].guard != guard { continue }
    row = row_of(inside, id)
    prove every run: List<Outcome> {
      if (old table).covers(program, run) { is_right(row, program, run, id) }
    } by {
      meaning.step_of_run(program, run, id)  // A run that doesn't meet the guard skips the node.
    }

    table.learn(id, row)
  }

  row_of(inside, choice)
}

// Returns a scope's rows for the runs that meet a guard, or none if no valid inputs do.
fn rows_under(table: Table, program: Program, scope: Scope, guard: Guard) -> Table? {
  claim every run: List<Outcome> {
    if table.covers(program, run) and is_met(guard, run) { is_covered(result, program, run) }
  }

  var inside = table.within(program, scope)
  if assume_requirements(edit inside, program, scope, :quick, guard) { inside } else { none }
}

fn row_of(table: Table?, id: NodeId) -> Bounds {
  if table is some(known) { known.rows[id].value } else { Bounds {} }
}
