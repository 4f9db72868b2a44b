// Recognizes a formula that's written twice, as in a requirement on `price * quantity` and a target
// that works it out again. The parser only shares the parts of one formula.

import ../formulas/meaning { at, binary_value, is_run, number_at }
import ../formulas/program { Binary, NodeId, Outcome, Program }
import ../numbers/ratio { Ratio }

// Two long chains of names can be alike in far more ways than they have nodes.
const max_steps = 200

// Whether two nodes are seen to give the same number, in any run where both give one.
pub fn are_alike(program: Program, a: NodeId, b: NodeId) -> Bool {
  claim every run: List<Outcome> {
    if result and is_run(program, run) { agree(at(run, a), at(run, b)) }
  }

  var steps = max_steps
  compare(program, a, b, edit steps)
}

pub spec fn agree(a: Outcome, b: Outcome) -> Bool {
  (a is not :number(x) or b is not :number(y) or x.value().equal_to(y.value()))
    and (a is not :truth(p) or b is not :truth(q) or p == q)
}

// allow(may-not-terminate): each call takes one of the steps.
fn compare(program: Program, one: NodeId, other: NodeId, edit steps: Int) -> Bool {
  claim every run: List<Outcome> {
    if result and is_run(program, run) { agree(at(run, one), at(run, other)) }
  } by {
    if one < program.nodes.size { meaning.step_of_run(program, run, one) }
    if one != other {
      match (program.nodes[one].operation, program.nodes[other].operation) {
        (:unary(f, a), :unary(_, x)) =>
          meaning.unary_keeps_equals(f, number_at(run, a), number_at(run, x))
        (:binary(f, a, b), :binary(_, x, y)) => operands_swap(
          f,
          number_at(run, a),
          number_at(run, b),
          number_at(run, x),
          number_at(run, y),
        )
        else => {}
      }
    }
  }

  if one == other { return true }
  if steps <= 0 { return false }
  steps -= 1
  match (program.nodes[one].operation, program.nodes[other].operation) {
    (:unary(f, a), :unary(g, x)) => f == g and compare(program, a, x, edit steps)
    (:binary(f, a, b), :binary(g, x, y)) => f == g
      and (compare_pairs(program, (a, b), (x, y), edit steps)
        or (f is :add | :multiply | :min | :max
          and compare_pairs(program, (a, b), (y, x), edit steps)))
    (:compare(f, a, b), :compare(g, x, y)) =>
      f == g and compare_pairs(program, (a, b), (x, y), edit steps)
    (:opposite(a), :opposite(x)) => compare(program, a, x, edit steps)
    (:both(a, b), :both(x, y)) => compare_pairs(program, (a, b), (x, y), edit steps)
    (:choose(c, a, b), :choose(d, x, y)) =>
      compare(program, c, d, edit steps) and compare_pairs(program, (a, b), (x, y), edit steps)
    else => false
  }
}

fn compare_pairs(
  program: Program,
  one: (NodeId, NodeId),
  other: (NodeId, NodeId),
  edit steps: Int,
) -> Bool {
  claim every run: List<Outcome> {
    if result and is_run(program, run) {
      agree(at(run, one.0), at(run, other.0)) and agree(at(run, one.1), at(run, other.1))
    }
  }

  compare(program, one.0, other.0, edit steps) and compare(program, one.1, other.1, edit steps)
}

proof fn operands_swap(binary: Binary, a: Ratio, b: Ratio, x: Ratio, y: Ratio) {
  spec may_swap = binary is :add | :multiply | :min | :max

  claim if (a.equal_to(x) and b.equal_to(y)) or (may_swap and a.equal_to(y) and b.equal_to(x)) {
    binary_value(binary, a, b) is not some(one)
      or binary_value(binary, x, y) is not some(other)
      or one.equal_to(other)
  }

  meaning.binary_keeps_equals(binary, a, b, x, y)
  meaning.binary_keeps_equals(binary, a, b, y, x)
  ratio.sum_commutes(x, y)
}
