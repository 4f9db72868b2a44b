// What a program means, in exact fractions. The claims about runs and about the analysis are all
// written in these terms. None of this is compiled, and it calls none of the code that it judges.

import ../numbers/ratio { Ratio, whole }
import ./program { Binary, Guard, NodeId, Outcome, Program, Relation, Requirement, Unary }

// Whether these are the outcomes of the program's nodes, for some inputs in their fields.
pub spec fn is_run(program: Program, run: [Outcome]) -> Bool {
  opaque

  run.size == program.nodes.size and every id in 0..run.size { follows(program, id, run, run[id]) }
}

// The same, for valid inputs.
pub spec fn is_valid_run(program: Program, run: [Outcome]) -> Bool {
  is_run(program, run) and every requirement in program.requirements { meets(requirement, run) }
}

// A condition that divides by zero isn't true.
pub spec fn meets(requirement: Requirement, run: [Outcome]) -> Bool {
  is_truth(at(run, requirement.node), true)
}

// Whether a node gives this outcome, after the earlier ones in `run`.
pub spec fn follows(program: Program, id: NodeId, run: [Outcome], outcome: Outcome) -> Bool {
  opaque

  node = program.nodes.get(id) else return false
  if not is_met(node.guard, run) { return outcome is :skipped }
  match node.operation {
    :input(position) => outcome is :number(x)
      and program.inputs.get(position) is some(input)
      and input.field.has(x.value())
    :constant(x) => is_number(outcome, x.value())
    :unary(unary, a) => unary_gives(unary, at(run, a), outcome)
    :binary(binary, a, b) => binary_gives(binary, at(run, a), at(run, b), outcome)
    :compare(relation, a, b) => comparison_gives(relation, at(run, a), at(run, b), outcome)
    :opposite(a) => opposite_gives(at(run, a), outcome)
    :both(a, b) => both_gives(at(run, a), at(run, b), outcome)
    :choose(condition, a, b) => choice_gives(at(run, condition), at(run, a), at(run, b), outcome)
  }
}

pub spec fn at(run: [Outcome], id: NodeId) -> Outcome { run.get(id) else :skipped }

// It's zero for a node that gave no number.
pub spec fn number_at(run: [Outcome], id: NodeId) -> Ratio {
  if at(run, id) is :number(x) { x.value() } else { whole(0) }
}

pub spec fn is_met(guard: Guard?, run: [Outcome]) -> Bool {
  guard is not some(known) or is_truth(at(run, known.condition), known.is_true)
}

pub spec fn are_met(guards: [Guard], run: [Outcome]) -> Bool {
  every guard in guards { is_met(guard, run) }
}

pub spec fn are_all_met(guards: Set<Guard>, run: [Outcome]) -> Bool {
  every guard in guards { is_met(guard, run) }
}

pub spec fn is_number(outcome: Outcome, x: Ratio) -> Bool {
  outcome is :number(own) and own.value().equal_to(x)
}

pub spec fn is_truth(outcome: Outcome, is_true: Bool) -> Bool {
  outcome is :truth(own) and own == is_true
}

// An operation that doesn't get its operands passes on the division by zero that's to blame.
pub spec fn passes_on(a: Outcome, b: Outcome, outcome: Outcome) -> Bool {
  outcome is :divided_by_zero and (a is :divided_by_zero or b is :divided_by_zero)
}

pub spec fn unary_gives(unary: Unary, a: Outcome, outcome: Outcome) -> Bool {
  :number(x) = a else return passes_on(a, a, outcome)
  is_number(outcome, unary_value(unary, x.value()))
}

pub spec fn unary_value(unary: Unary, x: Ratio) -> Ratio {
  match unary {
    :negate => x.negated()
    :abs => x.abs()
    :round(step, mode) => x.rounded(step.value(), mode)
  }
}

pub spec fn binary_gives(binary: Binary, a: Outcome, b: Outcome, outcome: Outcome) -> Bool {
  :number(x) = a else return passes_on(a, b, outcome)
  :number(y) = b else return passes_on(a, b, outcome)
  value = binary_value(binary, x.value(), y.value()) else return outcome is :divided_by_zero
  is_number(outcome, value)
}

// It's none for a division by zero.
pub spec fn binary_value(binary: Binary, x: Ratio, y: Ratio) -> Ratio? {
  match binary {
    :add => x.plus(y)
    :subtract => x.minus(y)
    :multiply => x.times(y)
    :divide => if y.top == 0 { none } else { x.times(y.inverse()) }
    :min => x.min(y)
    :max => x.max(y)
  }
}

pub spec fn comparison_gives(relation: Relation, a: Outcome, b: Outcome, outcome: Outcome) -> Bool {
  :number(x) = a else return passes_on(a, b, outcome)
  :number(y) = b else return passes_on(a, b, outcome)
  is_truth(outcome, relates(x.value(), relation, y.value()))
}

pub spec fn relates(x: Ratio, relation: Relation, y: Ratio) -> Bool {
  (relation.below and x.below(y))
    or (relation.equal and x.equal_to(y))
    or (relation.above and y.below(x))
}

pub spec fn opposite_gives(a: Outcome, outcome: Outcome) -> Bool {
  if a is :truth(is_true) { is_truth(outcome, not is_true) } else { passes_on(a, a, outcome) }
}

pub spec fn both_gives(a: Outcome, b: Outcome, outcome: Outcome) -> Bool {
  :truth(first) = a else return passes_on(a, a, outcome)
  if not first { return is_truth(outcome, false) }
  if b is :truth(second) { is_truth(outcome, second) } else { passes_on(b, b, outcome) }
}

pub spec fn choice_gives(condition: Outcome, a: Outcome, b: Outcome, outcome: Outcome) -> Bool {
  :truth(is_true) = condition else return passes_on(condition, condition, outcome)
  chosen = if is_true { a } else { b }
  outcome == chosen and chosen is :number(_) | :divided_by_zero
}

// What a node would give with no rounding, along the branches that the run took. It's none if that
// would divide by zero.
pub spec fn unrounded(program: Program, run: [Outcome], id: NodeId) -> Ratio? {
  opaque

  decreases id

  node = try program.nodes.get(id)
  if not node.reads_below(id) { return none }
  match node.operation {
    :input(_) | :constant(_) => if at(run, id) is :number(x) { x.value() } else { none }
    :unary(unary, a) => unrounded_unary(unary, unrounded(program, run, a))
    :binary(binary, a, b) =>
      unrounded_binary(binary, unrounded(program, run, a), unrounded(program, run, b))
    :choose(condition, a, b) => if is_truth(at(run, condition), true) {
      unrounded(program, run, a)
    } else {
      unrounded(program, run, b)
    }
    :compare(_, _, _) | :opposite(_) | :both(_, _) => none
  }
}

pub spec fn unrounded_unary(unary: Unary, x: Ratio?) -> Ratio? {
  if unary is :round(_, _) { x } else { unary_value(unary, try x) }
}

pub spec fn unrounded_binary(binary: Binary, x: Ratio?, y: Ratio?) -> Ratio? {
  binary_value(binary, try x, try y)
}

// A node's outcome doesn't depend on later ones.
pub proof fn later_outcomes_are_ignored(
  program: Program,
  id: NodeId,
  run: [Outcome],
  next: Outcome,
  outcome: Outcome,
) {
  require id <= run.size, follows(program, id, run, outcome)
  claim follows(program, id, run + [next], outcome)
}

pub proof fn step_of_run(program: Program, run: [Outcome], id: NodeId) {
  require is_run(program, run), id < program.nodes.size
  claim run.size == program.nodes.size and follows(program, id, run, at(run, id))
}

// An operation gives equal results for equal numbers.
pub proof fn unary_keeps_equals(unary: Unary, x: Ratio, y: Ratio) {
  claim if x.equal_to(y) { unary_value(unary, x).equal_to(unary_value(unary, y)) }

  if unary is :round(step, mode) {
    if step.value().top > 0 { ratio.rounding_keeps_order(x, y, step.value(), mode) }
  }
}

pub proof fn binary_keeps_equals(binary: Binary, a: Ratio, b: Ratio, x: Ratio, y: Ratio) {
  claim if a.equal_to(x) and b.equal_to(y) {
    match binary_value(binary, a, b) {
      some(one) => binary_value(binary, x, y) is some(other) and one.equal_to(other)
      none => binary_value(binary, x, y) is none
    }
  }

  ratio.sums_are_equal(a, b, x, y)
  ratio.negation_reverses(b, y)
  ratio.sums_are_equal(a, b.negated(), x, y.negated())
  ratio.products_are_equal(a, b, x, y)
  ratio.inverses_are_equal(b, y)
  ratio.products_are_equal(a, b.inverse(), x, y.inverse())
}
