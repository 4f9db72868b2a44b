// What the conditions around a formula say about its values.

import ../formulas/program { Guard, NodeId, Program, Relation }

pub data Fact { left: NodeId, relation: Relation, right: NodeId }

// The comparisons that are true inside a branch. Each is listed from both of its sides.
pub data Branch { facts: List<Fact> }

pub fn Branch.of(program: Program, innermost: Guard?) -> Branch {
  var facts = List<Fact>()
  for guard in program.implied_guards(innermost) {
    :compare(written, left, right) = program.nodes[guard.condition].operation else continue
    relation = if guard.is_true { written } else { written.opposite() }
    facts.push(Fact { left, relation, right })
    facts.push(Fact { left: right, relation: relation.mirrored(), right: left })
  }

  Branch { facts }
}
