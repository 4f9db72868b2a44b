// Narrows a table by conditions that are known to hold, such as a model's requirements.

import ../formulas/meaning { are_all_met, is_met, is_run }
import ../formulas/program { Guard, NodeId, Outcome, Program }
import ./bounds { Bounds }
import ./branch { Branch, Fact }
import ./divisions { clear_lookalikes, clear_operands }
import ./fixed { needed_for, with_readers }
import ./limits { Limits }
import ./scope { Scope }
import ./table { Table }

// One requirement's limit can settle an `or` in another. Longer chains are left to the search.
const max_rounds = 8

// What's learned late in a round may bear on an earlier node, so a condition that's news to the
// table is worth a second round.
const rounds_after_news = 2

// A scope's nodes share the effort, but however many there are, each can draw on a few short
// comparisons.
const min_work = 400

// How hard to work at a scope's requirements.
pub type Pass =
  // For the parts of a search and the branches of an `if`, of which there are many. Each node gets
  // the least work.
  | quick
  // The scope's nodes share this effort.
  | thorough(Size)
  // The same, for requirements that the table already has as true, which the others skip.
  | repeated(Size)

fn Pass.work_per_node(self, scope: Scope) -> Int {
  match self {
    :quick => min_work
    :thorough(effort) | :repeated(effort) => max(effort / scope.nodes.size, min_work)
  }
}

// Narrows a scope's rows to the runs that meet its requirements, and a guard if there is one.
// Returns false if no inputs can meet them all, and the table is then of no more use.
pub fn assume_requirements(
  edit table: Table,
  program: Program,
  scope: Scope,
  pass: Pass,
  assumed: Guard? = none,
) -> Bool {
  claim every run: List<Outcome> {
    if (old table).covers(program, run) and is_met(assumed, run) {
      table.covers(program, run) and result
    }
  }

  claim table.keeps_ends_of(old table)

  if scope.requirements.is_empty() { return true }
  required = program.implied_guards(assumed) + scope.requirements.map(at => Guard {
    condition: program.requirements[at].node,
    is_true: true,
  })

  var rounds_due = if pass is :repeated(_) { 1 } else { 0 }
  for _ in 0..max_rounds {
    invariant every run: List<Outcome> {
      if (old table).covers(program, run) and is_met(assumed, run) {
        table.covers(program, run) and meaning.are_met(required, run)
      }
    }

    met = consequences(table, program, required)
    if met.any(guard => not table.rows[guard.condition].is_surely(guard.is_true)) {
      rounds_due = rounds_after_news
    }

    changed = learn_conditions(edit table, program, met)
    if rounds_due == 0 {
      table.update_readers(program, scope.nodes, changed)
      break
    }

    for id in reverse scope.nodes { clear_operands(edit table, program, id, met) }
    clear_lookalikes(edit table, program, scope, met)
    work = pass.work_per_node(scope)
    limits = Limits.of(table, program, scope, facts_of(program, met), work) else return false
    for id in affected(program, scope, met) {
      table.update(program, id)
      table.learn(id, limits.narrowed(table, program, id))
    }

    rounds_due -= 1
  }

  not table.is_void(program, scope)
}

// Returns the guards that are met whenever these are. Unlike a program's `implied_guards`, it finds
// the side of an `or` that has to be true because the table says that the other isn't.
fn consequences(table: Table, program: Program, given: [Guard]) -> Set<Guard> {
  claim every run: List<Outcome> {
    if table.covers(program, run) and meaning.are_met(given, run) { are_all_met(result, run) }
  }

  var met = Set<Guard>(), pending = copy given
  while pending.pop() is some(guard) {
    invariant every run: List<Outcome> {
      if table.covers(program, run) and meaning.are_met(given, run) {
        are_all_met(met, run) and meaning.are_met(pending, run)
      }
    }

    if met.has(guard) { continue }
    met.add(guard)
    pending.extend(parts_of(table, program, guard))
  }

  met
}

fn parts_of(table: Table, program: Program, guard: Guard) -> List<Guard> {
  claim every run: List<Outcome> {
    if table.covers(program, run) and is_met(guard, run) { meaning.are_met(result, run) }
  }

  match program.nodes[guard.condition].operation {
    :opposite(a) => [Guard { condition: a, is_true: not guard.is_true }]
    :both(a, b) if guard.is_true or not table.rows[a].may_be_false => [
      Guard { condition: a, is_true: true },
      Guard { condition: b, is_true: guard.is_true },
    ]
    :both(a, b) if not table.rows[b].may_be_false => [Guard { condition: a, is_true: false }]
    else => []
  }
}

// Lists the nodes that the conditions depend on, and those that depend on any of them.
fn affected(program: Program, scope: Scope, met: Set<Guard>) -> List<NodeId> {
  with_readers(program, needed_for(program, met.map(guard => guard.condition)), scope.nodes)
}

fn facts_of(program: Program, met: Set<Guard>) -> List<Fact> {
  claim every run: List<Outcome> {
    if is_run(program, run) and are_all_met(met, run) {
      every fact in result { fact.holds(run) }
    }
  }

  var facts = List<Fact>()
  for guard in met {
    if Branch.of_comparison(program, guard).facts.first() is some(fact) { facts.push(fact) }
  }

  facts
}

// Learns how each condition came out, and what that says of the values that it compares. Returns
// the nodes whose rows changed.
fn learn_conditions(edit table: Table, program: Program, met: Set<Guard>) -> Set<NodeId> {
  claim every run: List<Outcome> {
    if (old table).covers(program, run) and are_all_met(met, run) { table.covers(program, run) }
  }

  claim table.keeps_ends_of(old table)

  var changed = Set<NodeId>()
  for guard in met {
    table.learn(guard.condition, Bounds {
      may_be_true: guard.is_true,
      may_be_false: not guard.is_true,
    })

    branch = Branch.of_comparison(program, guard)
    for fact in branch.facts {
      bounds = table.read(program, branch, fact.left)
      if table.rows[fact.left].number == bounds.number { continue }
      table.learn(fact.left, bounds)
      changed.add(fact.left)
    }
  }

  changed
}
