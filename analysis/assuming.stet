// Narrows a table by conditions that are known to hold, such as a model's requirements.

import ../formulas/likeness { are_alike, form_of }
import ../formulas/meaning { at, is_met, is_run }
import ../formulas/program { Guard, NodeId, Outcome, Program }
import ./bounds { Bounds }
import ./branch { Branch, Fact }
import ./context { Context }
import ./fixed { needed_for, with_readers }
import ./limits { Limits }
import ./scope { Scope }
import ./table { Table, is_covered, is_right }

// One requirement's limit can settle an `or` in another. Longer chains are left to the search.
const max_rounds = 8

// A scope's nodes share the effort, but however many there are, each can draw on a few short
// comparisons.
const min_work = 400

// Returns all that a scope's requirements say of its nodes, or none if no inputs can meet them.
// Requirements that the table already has as true are skipped, unless this `is_repeat`.
pub fn narrowed_by(
  take table: Table,
  context: Context,
  scope: Scope,
  is_repeat: Bool = false,
) -> Table? {
  claim every run: List<Outcome> {
    if (old table).covers(context.program, run) { is_covered(result, context.program, run) }
  }

  claim if result is some(narrowed) { narrowed.keeps_ends_of(old table) }

  if scope.requirements.is_empty() { return table }
  var narrowed =
    try given_requirements(table, context.program, scope, context.effort, none, is_repeat)
  narrow_branches(edit narrowed, context, scope.nodes)
  narrowed
}

// Returns what's known of the scope, given its requirements and that a guard is met. It's none if
// no inputs can meet them all.
pub fn given_requirements(
  take table: Table,
  program: Program,
  scope: Scope,
  effort: Size,
  assumed: Guard? = none,
  is_repeat: Bool = false,
) -> Table? {
  claim every run: List<Outcome> {
    if (old table).covers(program, run) and is_met(assumed, run) {
      is_covered(result, program, run)
    }
  }

  claim if result is some(narrowed) { narrowed.keeps_ends_of(old table) }

  if scope.requirements.is_empty() { return table }
  required = program.implied_guards(assumed) + scope.requirements.map(at => Guard {
    condition: program.requirements[at].node,
    is_true: true,
  })

  // What's learned late in a round may bear on an earlier node, so news is worth two rounds.
  var had_news = is_repeat
  for _ in 0..max_rounds {
    invariant every run: List<Outcome> {
      if (old table).covers(program, run) and is_met(assumed, run) {
        table.covers(program, run) and meaning.are_met(required, run)
      }
    }

    met = consequences(table, program, required)
    has_news = met.any(guard => not table.rows[guard.condition].is_surely(guard.is_true))
    changed = learn_conditions(edit table, program, met)
    if not has_news and not had_news {
      table.update_readers(program, scope.nodes, changed)
      break
    }

    for id in reverse scope.nodes { clear_divisions(edit table, program, id, met) }
    clear_lookalikes(edit table, program, scope, met)
    work = max(effort / scope.nodes.size, min_work)
    limits = try Limits.of(table, program, scope, facts_of(program, met), work)
    for id in affected(program, scope, met) {
      table.update(program, id)
      table.learn(id, limits.narrowed(table, program, id))
    }

    had_news = has_news
  }

  if table.is_void(program, scope) { none } else { table }
}

// Looking into an `if` takes about this many operations for each node in its scope. Each `if` may
// have a small scope for free, so that a model can have any number of those.
const cost_per_node = 100
const free_nodes = 50

// Narrows each `if` by taking its branches in turn, since a requirement may only apply to one.
fn narrow_branches(edit table: Table, context: Context, nodes: [NodeId]) {
  claim every run: List<Outcome> {
    if (old table).covers(context.program, run) { table.covers(context.program, run) }
  }

  claim table.keeps_ends_of(old table)

  var nodes_left = context.effort / cost_per_node
  for id in nodes {
    table.update(context.program, id)
    if context.program.nodes[id].operation is not :choose(_, _, _) { continue }
    nodes_left += free_nodes
    if nodes_left <= 0 { continue }
    scope = context.scope_of([id])
    nodes_left -= scope.nodes.size
    if not scope.requirements.is_empty() { narrow_choice(edit table, context.program, scope, id) }
  }

  // An `if` that no longer divides by zero mustn't leave a flag on a part that's nested in it.
  for id in reverse nodes { clear_divisions(edit table, context.program, id, Set()) }
}

fn narrow_choice(edit table: Table, program: Program, scope: Scope, id: NodeId) {
  claim every run: List<Outcome> {
    if (old table).covers(program, run) { table.covers(program, run) }
  } by {
    if id < program.nodes.size { meaning.step_of_run(program, run, id) }  // One branch is taken.
  }

  claim table.keeps_ends_of(old table)

  :choose(condition, _, _) = program.nodes[id].operation else return
  spoiled = Bounds { may_divide_by_zero: table.rows[condition].may_divide_by_zero }
  if_true = narrow_branch(edit table, program, scope, id, Guard { condition, is_true: true })
  if_false = narrow_branch(edit table, program, scope, id, Guard { condition, is_true: false })
  table.learn(id, if_true.join(if_false).join(spoiled))
}

// Narrows the nodes in one branch, and returns the bounds of its `if` for the runs that take it.
fn narrow_branch(
  edit table: Table,
  program: Program,
  scope: Scope,
  choice: NodeId,
  guard: Guard,
) -> Bounds {
  claim every run: List<Outcome> {
    if (old table).covers(program, run) {
      table.covers(program, run)
        and (not is_met(guard, run) or is_right(result, program, run, choice))
    }
  }

  claim table.keeps_ends_of(old table)

  inside = given_requirements(table.within(program, scope), program, scope, 0, guard)
  for id in scope.nodes {
    if program.nodes[id].guard == guard { table.learn(id, row_of(inside, id)) }
  }

  row_of(inside, choice)
}

fn row_of(table: Table?, id: NodeId) -> Bounds {
  if table is some(known) { known.rows[id].value } else { Bounds {} }
}

spec fn are_all_met(guards: Set<Guard>, run: [Outcome]) -> Bool {
  every guard in guards { is_met(guard, run) }
}

// Returns the guards that are met whenever these are. Unlike a program's `implied_guards`, it finds
// the side of an `or` that has to be true because the table says that the other isn't.
fn consequences(table: Table, program: Program, given: [Guard]) -> Set<Guard> {
  claim every run: List<Outcome> {
    if table.covers(program, run) and meaning.are_met(given, run) { are_all_met(result, run) }
  }

  var met = Set<Guard>(), pending = copy given
  while pending.pop() is some(guard) {
    invariant every run: List<Outcome> {
      if table.covers(program, run) and meaning.are_met(given, run) {
        are_all_met(met, run) and meaning.are_met(pending, run)
      }
    }

    if met.has(guard) { continue }
    met.add(guard)
    pending.extend(parts_of(table, program, guard))
  }

  met
}

fn parts_of(table: Table, program: Program, guard: Guard) -> List<Guard> {
  claim every run: List<Outcome> {
    if table.covers(program, run) and is_met(guard, run) { meaning.are_met(result, run) }
  }

  match program.nodes[guard.condition].operation {
    :opposite(a) => [Guard { condition: a, is_true: not guard.is_true }]
    :both(a, b) if guard.is_true or not table.rows[a].may_be_false => [
      Guard { condition: a, is_true: true },
      Guard { condition: b, is_true: guard.is_true },
    ]
    :both(a, b) if not table.rows[b].may_be_false => [Guard { condition: a, is_true: false }]
    else => []
  }
}

// Lists the nodes that the conditions depend on, and those that depend on any of them.
fn affected(program: Program, scope: Scope, met: Set<Guard>) -> List<NodeId> {
  with_readers(program, needed_for(program, met.map(guard => guard.condition)), scope.nodes)
}

fn facts_of(program: Program, met: Set<Guard>) -> List<Fact> {
  claim every run: List<Outcome> {
    if is_run(program, run) and are_all_met(met, run) {
      every fact in result { fact.holds(run) }
    }
  }

  var facts = List<Fact>()
  for guard in met {
    if Branch.of_comparison(program, guard).facts.first() is some(fact) { facts.push(fact) }
  }

  facts
}

// Learns how each condition came out, and what that says of the values that it compares. Returns
// the nodes whose rows changed.
fn learn_conditions(edit table: Table, program: Program, met: Set<Guard>) -> Set<NodeId> {
  claim every run: List<Outcome> {
    if (old table).covers(program, run) and are_all_met(met, run) { table.covers(program, run) }
  }

  claim table.keeps_ends_of(old table)

  var changed = Set<NodeId>()
  for guard in met {
    table.learn(guard.condition, Bounds {
      may_be_true: guard.is_true,
      may_be_false: not guard.is_true,
    })

    branch = Branch.of_comparison(program, guard)
    for fact in branch.facts {
      bounds = table.read(program, branch, fact.left)
      if table.rows[fact.left].number == bounds.number { continue }
      table.learn(fact.left, bounds)
      changed.add(fact.left)
    }
  }

  changed
}

// If a node can't divide by zero, then nor can what it's sure to use, and its divisor isn't zero.
fn clear_divisions(edit table: Table, program: Program, id: NodeId, met: Set<Guard>) {
  claim every run: List<Outcome> {
    if (old table).covers(program, run) and are_all_met(met, run) { table.covers(program, run) }
  }

  claim table.keeps_ends_of(old table)

  if table.rows[id].may_divide_by_zero { return }
  for source in program.nodes[id].sources() {
    if not is_sure_to_use(program, id, source, met) { continue }
    bounds = Bounds { ..table.rows[source], may_divide_by_zero: false }
    is_divisor = program.nodes[id].operation is :binary(:divide, _, b) and b == source
    table.learn(source, if is_divisor { bounds.without_zero() } else { bounds })
  }
}

// If a formula is sure to be worked out without dividing by zero, then it doesn't do so wherever
// else it's written. If it isn't zero, then nor is it there.
fn clear_lookalikes(edit table: Table, program: Program, scope: Scope, met: Set<Guard>) {
  claim every run: List<Outcome> {
    if (old table).covers(program, run) and are_all_met(met, run) { table.covers(program, run) }
  }

  claim table.keeps_ends_of(old table)

  if not scope.nodes.any(id => table.rows[id].may_divide_by_zero) { return }
  worked_out = surely_worked_out(table, program, scope, met)
  var best = Map<NodeId, NodeId>()  // of each form, the node that the most is known of
  for id in worked_out {
    invariant every _, own in best { worked_out.has(own) }

    if table.rows[id].may_divide_by_zero { continue }
    edit known = best.get_or_insert(form_of(program, id), id)
    if table.rows[known].may_be_zero() { known = id }
  }

  for id in scope.nodes {
    invariant every run: List<Outcome> {
      if (old table).covers(program, run) and are_all_met(met, run) { table.covers(program, run) }
    }

    known = best.get(form_of(program, id)) else continue
    if known != id { table.learn(id, cleared_by(table, program, id, known)) }
  }
}

// Returns a node's bounds, with what's known of divisions from another that's worked out.
fn cleared_by(table: Table, program: Program, id: NodeId, known: NodeId) -> Bounds {
  claim every run: List<Outcome> {
    if table.covers(program, run) and at(run, known) is not :skipped {
      is_right(result, program, run, id)
    }
  }

  if table.rows[known].may_divide_by_zero or not are_alike(program, known, id) {
    return table.rows[id]
  }

  bounds = Bounds { ..table.rows[id], may_divide_by_zero: false }
  if table.rows[known].may_be_zero() { bounds } else { bounds.without_zero() }
}

fn surely_worked_out(table: Table, program: Program, scope: Scope, met: Set<Guard>) -> Set<NodeId> {
  claim every run: List<Outcome> {
    if table.covers(program, run) and are_all_met(met, run) {
      every id in result { at(run, id) is not :skipped }
    }
  }

  var found = Set<NodeId>()
  for id in scope.nodes {
    if program.nodes[id].guard is some(guard) and not met.has(guard) {
      condition = table.rows[guard.condition]
      is_sure = condition.number is none and condition.is_surely(guard.is_true)
      if not is_sure or not found.has(guard.condition) { continue }
    }

    found.add(id)
  }

  found
}

// Whether a node uses a source's outcome in every run that works the source out.
fn is_sure_to_use(program: Program, id: NodeId, source: NodeId, met: Set<Guard>) -> Bool {
  claim every run: List<Outcome> {
    if result and is_run(program, run) and are_all_met(met, run) {
      (at(run, source) is not :divided_by_zero or at(run, id) is :divided_by_zero)
        and (at(run, source) is :skipped or at(run, id) is not :skipped)
    }
  }

  node = program.nodes[id]
  used_under: Guard? = match node.operation {
    :unary(_, a) | :opposite(a) | :both(a, _) | :choose(a, _, _) if source == a => node.guard
    :binary(_, a, b) | :compare(_, a, b) if source == a or source == b => node.guard
    :both(condition, a) | :choose(condition, a, _)
      if source == a and program.nodes[condition].guard == node.guard => Guard {
        condition,
        is_true: true,
      }
    :choose(condition, _, b)
      if source == b and program.nodes[condition].guard == node.guard => Guard {
        condition,
        is_true: false,
      }
    else => return false
  }

  used_under is not some(guard) or met.has(guard) or program.nodes[source].guard == guard
}
