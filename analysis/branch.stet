// What the conditions around a formula say about its values.

import ../formulas/meaning { at, is_met, is_run, relates }
import ../formulas/program { Guard, NodeId, Outcome, Program, Relation }

pub data Fact { left: NodeId, relation: Relation, right: NodeId }

pub spec fn Fact.holds(self, run: [Outcome]) -> Bool {
  at(run, @left) is :number(x)
    and at(run, @right) is :number(y)
    and relates(x.value(), @relation, y.value())
}

// The comparisons that are true inside a branch. Each is listed from both of its sides.
pub data Branch { facts: List<Fact> }

pub spec fn Branch.holds(self, run: [Outcome]) -> Bool {
  every fact in @facts { fact.holds(run) }
}

pub fn Branch.of(program: Program, innermost: Guard?) -> Branch {
  claim every run: List<Outcome> {
    if is_run(program, run) and is_met(innermost, run) { result.holds(run) }
  }

  claim if innermost is none { result.facts.is_empty() }

  var branch = Branch { facts: [] }
  for guard in program.implied_guards(innermost) { branch.add(program, guard) }
  branch
}

// Returns just what one condition says, which is nothing unless it's a comparison.
pub fn Branch.of_comparison(program: Program, guard: Guard) -> Branch {
  claim every run: List<Outcome> {
    if is_run(program, run) and is_met(guard, run) { result.holds(run) }
  }

  var branch = Branch { facts: [] }
  branch.add(program, guard)
  branch
}

fn Branch.add(edit self, program: Program, guard: Guard) {
  claim every run: List<Outcome> {
    if is_run(program, run) and is_met(guard, run) and (old self).holds(run) { @holds(run) }
  }

  :compare(written, left, right) = program.nodes[guard.condition].operation else return
  relation = if guard.is_true { written } else { written.opposite() }

  @facts.push(Fact { left, relation, right })
  @facts.push(Fact { left: right, relation: relation.mirrored(), right: left })
}
