// What a program would give with every `round` taken out, which is what "exact" is measured
// against.
//
// Unlike `meaning.unrounded`, this looks at no run, and decides each condition for itself. None of
// this is compiled.

import ../numbers/number { Number }
import ../numbers/ratio { Ratio }
import ./meaning { at, is_run, number_at, relates, unrounded_binary, unrounded_unary }
import ./program { NodeId, Outcome, Program, Relation }

// Both are none for a division by zero.
pub spec data Ideal { number: Ratio? = none, truth: Bool? = none }

pub spec fn ideal_of(program: Program, inputs: Map<Text, Number>, id: NodeId) -> Ideal {
  opaque

  decreases id

  node = program.nodes.get(id) else return Ideal {}
  if not node.reads_below(id) { return Ideal {} }
  match node.operation {
    :input(position) => Ideal { number: input_value(program, inputs, position) }
    :constant(x) => Ideal { number: x.value() }
    :unary(unary, a) => Ideal {
      number: unrounded_unary(unary, ideal_of(program, inputs, a).number),
    }
    :binary(binary, a, b) => Ideal {
      number: unrounded_binary(
        binary,
        ideal_of(program, inputs, a).number,
        ideal_of(program, inputs, b).number,
      ),
    }
    :compare(relation, a, b) => Ideal {
      truth: compared(
        ideal_of(program, inputs, a).number,
        relation,
        ideal_of(program, inputs, b).number,
      ),
    }
    :opposite(a) => {
      is_true = ideal_of(program, inputs, a).truth else return Ideal {}
      Ideal { truth: not is_true }
    }
    :both(a, b) => {
      first = ideal_of(program, inputs, a).truth else return Ideal {}
      if first {
        Ideal { truth: ideal_of(program, inputs, b).truth }
      } else {
        Ideal { truth: false }
      }
    }
    :choose(condition, a, b) => {
      is_true = ideal_of(program, inputs, condition).truth else return Ideal {}
      Ideal { number: ideal_of(program, inputs, if is_true { a } else { b }).number }
    }
  }
}

pub spec fn input_value(program: Program, inputs: Map<Text, Number>, position: Size) -> Ratio? {
  (try inputs.get((try program.inputs.get(position)).name)).value()
}

pub spec fn compared(x: Ratio?, relation: Relation, y: Ratio?) -> Bool? {
  relates(try x, relation, try y)
}

// Whether a run started from these inputs, and from the program's constants as they're written.
pub spec fn starts_from(program: Program, inputs: Map<Text, Number>, run: [Outcome]) -> Bool {
  opaque

  every id, node in program.nodes {
    at(run, id) is not :number(x) or match node.operation {
      :input(position) => input_value(program, inputs, position) == x.value()
      :constant(written) => written.value() == x.value()
      else => true
    }
  }
}

// Two runs from the same inputs give the same outcomes, though a number may be spelled differently.
pub proof fn runs_agree(
  program: Program,
  inputs: Map<Text, Number>,
  one: [Outcome],
  other: [Outcome],
  id: NodeId,
) {
  require is_run(program, one), starts_from(program, inputs, one)
  require is_run(program, other), starts_from(program, inputs, other)
  decreases id
  claim is_same(at(one, id), at(other, id))

  node = program.nodes.get(id) else return
  meaning.step_of_run(program, one, id)
  meaning.step_of_run(program, other, id)
  if node.guard is some(guard) { runs_agree(program, inputs, one, other, guard.condition) }
  match node.operation {
    :input(_) | :constant(_) => {}
    :opposite(a) => runs_agree(program, inputs, one, other, a)
    :unary(unary, a) => {
      runs_agree(program, inputs, one, other, a)
      meaning.unary_keeps_equals(unary, number_at(one, a), number_at(other, a))
    }
    :binary(binary, a, b) => {
      runs_agree(program, inputs, one, other, a)
      runs_agree(program, inputs, one, other, b)
      meaning.binary_keeps_equals(
        binary,
        number_at(one, a),
        number_at(one, b),
        number_at(other, a),
        number_at(other, b),
      )
    }
    :compare(_, a, b) | :both(a, b) => {
      runs_agree(program, inputs, one, other, a)
      runs_agree(program, inputs, one, other, b)
    }
    :choose(condition, a, b) => {
      runs_agree(program, inputs, one, other, condition)
      runs_agree(program, inputs, one, other, a)
      runs_agree(program, inputs, one, other, b)
    }
  }
}

pub spec fn is_same(a: Outcome, b: Outcome) -> Bool {
  if a is :number(x) { meaning.is_number(b, x.value()) } else { a == b }
}
