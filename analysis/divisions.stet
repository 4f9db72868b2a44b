// Clears the divisions by zero that can't happen once some conditions are known to be met.

import ../formulas/likeness { are_alike, form_of }
import ../formulas/meaning { are_all_met, at, is_run }
import ../formulas/program { Guard, NodeId, Outcome, Program }
import ./bounds { Bounds }
import ./scope { Scope }
import ./table { Table, is_right }

// If a node can't divide by zero, then nor can what it's sure to use, and its divisor isn't zero.
pub fn clear_operands(edit table: Table, program: Program, id: NodeId, met: Set<Guard>) {
  claim every run: List<Outcome> {
    if (old table).covers(program, run) and are_all_met(met, run) { table.covers(program, run) }
  }

  claim table.keeps_ends_of(old table)

  if table.rows[id].may_divide_by_zero { return }
  for source in program.nodes[id].sources() {
    invariant every run: List<Outcome> {
      if (old table).covers(program, run) and are_all_met(met, run) {
        table.covers(program, run) and at(run, id) is not :divided_by_zero
      }
    }

    if not is_sure_to_use(program, id, source, met) { continue }
    bounds = Bounds { ..table.rows[source], may_divide_by_zero: false }
    is_divisor = program.nodes[id].operation is :binary(:divide, _, b) and b == source
    cleared = if is_divisor { bounds.without_zero() } else { bounds }
    prove every run: List<Outcome> {
      if (old table).covers(program, run) and are_all_met(met, run) {
        is_right(cleared, program, run, source)
      }
    } by {
      meaning.step_of_run(program, run, id)
    }

    table.learn(source, cleared)
  }
}

// If a formula is sure to be worked out without dividing by zero, then it doesn't do so wherever
// else it's written. If it isn't zero, then nor is it there.
pub fn clear_lookalikes(edit table: Table, program: Program, scope: Scope, met: Set<Guard>) {
  claim every run: List<Outcome> {
    if (old table).covers(program, run) and are_all_met(met, run) { table.covers(program, run) }
  }

  claim table.keeps_ends_of(old table)

  if not scope.nodes.any(id => table.rows[id].may_divide_by_zero) { return }
  worked_out = surely_worked_out(table, program, scope, met)
  var best = Map<NodeId, NodeId>()  // of each form, the node that the most is known of
  for id in worked_out {
    invariant every _, own in best { worked_out.has(own) }

    if table.rows[id].may_divide_by_zero { continue }
    edit known = best.get_or_insert(form_of(program, id), id)
    if table.rows[known].may_be_zero() { known = id }
  }

  for id in scope.nodes {
    invariant every run: List<Outcome> {
      if (old table).covers(program, run) and are_all_met(met, run) { table.covers(program, run) }
    }

    known = best.get(form_of(program, id)) else continue
    if known != id { table.learn(id, cleared_by(table, program, id, known)) }
  }
}

// Returns a node's bounds, with what's known of divisions from another that's worked out.
fn cleared_by(table: Table, program: Program, id: NodeId, known: NodeId) -> Bounds {
  claim every run: List<Outcome> {
    if table.covers(program, run) and at(run, known) is not :skipped {
      is_right(result, program, run, id)
    }
  }

  if table.rows[known].may_divide_by_zero or not are_alike(program, known, id) {
    return table.rows[id]
  }

  bounds = Bounds { ..table.rows[id], may_divide_by_zero: false }
  if table.rows[known].may_be_zero() { bounds } else { bounds.without_zero() }
}

fn surely_worked_out(table: Table, program: Program, scope: Scope, met: Set<Guard>) -> Set<NodeId> {
  claim every run: List<Outcome> {
    if table.covers(program, run) and are_all_met(met, run) {
      every id in result { at(run, id) is not :skipped }
    }
  }

  var found = Set<NodeId>()
  for id in scope.nodes {
    if program.nodes[id].guard is some(guard) and not met.has(guard) {
      condition = table.rows[guard.condition]
      is_sure = condition.number is none and condition.is_surely(guard.is_true)
      if not is_sure or not found.has(guard.condition) { continue }
    }

    found.add(id)
  }

  found
}

// Whether a node uses a source's outcome in every run that works the source out.
fn is_sure_to_use(program: Program, id: NodeId, source: NodeId, met: Set<Guard>) -> Bool {
  claim every run: List<Outcome> {
    if result and is_run(program, run) and are_all_met(met, run) {
      (at(run, source) is not :divided_by_zero or at(run, id) is :divided_by_zero)
        and (at(run, source) is :skipped or at(run, id) is not :skipped)
    }
  }

  node = program.nodes[id]
  used_under: Guard? = match node.operation {
    :unary(_, a) | :opposite(a) | :both(a, _) | :choose(a, _, _) if source == a => node.guard
    :binary(_, a, b) | :compare(_, a, b) if source == a or source == b => node.guard
    :both(condition, a) | :choose(condition, a, _)
      if source == a and program.nodes[condition].guard == node.guard => Guard {
        condition,
        is_true: true,
      }
    :choose(condition, _, b)
      if source == b and program.nodes[condition].guard == node.guard => Guard {
        condition,
        is_true: false,
      }
    else => return false
  }

  used_under is not some(guard) or met.has(guard) or program.nodes[source].guard == guard
}
