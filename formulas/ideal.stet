// What a program would give with every `round` taken out, which is what "exact" is measured
// against.
//
// Unlike `meaning.unrounded`, this looks at no run, and decides each condition for itself. None of
// this is compiled.

import ../numbers/number { Number }
import ../numbers/ratio { Ratio }
import ./meaning { at, relates, unrounded_binary, unrounded_unary }
import ./program { NodeId, Outcome, Program, Relation }

// Both are none for a division by zero.
pub spec data Ideal { number: Ratio? = none, truth: Bool? = none }

pub spec fn ideal_of(program: Program, inputs: Map<Text, Number>, id: NodeId) -> Ideal {
  opaque

  decreases id

  node = program.nodes.get(id) else return Ideal {}
  if not node.reads_below(id) { return Ideal {} }
  match node.operation {
    :input(position) => Ideal { number: input_value(program, inputs, position) }
    :constant(x) => Ideal { number: x.value() }
    :unary(unary, a) => Ideal {
      number: unrounded_unary(unary, ideal_of(program, inputs, a).number),
    }
    :binary(binary, a, b) => Ideal {
      number: unrounded_binary(
        binary,
        ideal_of(program, inputs, a).number,
        ideal_of(program, inputs, b).number,
      ),
    }
    :compare(relation, a, b) => Ideal {
      truth: compared(
        ideal_of(program, inputs, a).number,
        relation,
        ideal_of(program, inputs, b).number,
      ),
    }
    :opposite(a) => {
      is_true = ideal_of(program, inputs, a).truth else return Ideal {}
      Ideal { truth: not is_true }
    }
    :both(a, b) => {
      first = ideal_of(program, inputs, a).truth else return Ideal {}
      if first {
        Ideal { truth: ideal_of(program, inputs, b).truth }
      } else {
        Ideal { truth: false }
      }
    }
    :choose(condition, a, b) => {
      is_true = ideal_of(program, inputs, condition).truth else return Ideal {}
      Ideal { number: ideal_of(program, inputs, if is_true { a } else { b }).number }
    }
  }
}

pub spec fn input_value(program: Program, inputs: Map<Text, Number>, position: Size) -> Ratio? {
  (try inputs.get((try program.inputs.get(position)).name)).value()
}

pub spec fn compared(x: Ratio?, relation: Relation, y: Ratio?) -> Bool? {
  relates(try x, relation, try y)
}

// Whether a run started from these inputs, and from the program's constants as they're written.
pub spec fn starts_from(program: Program, inputs: Map<Text, Number>, run: [Outcome]) -> Bool {
  opaque

  every id, node in program.nodes {
    at(run, id) is not :number(x) or match node.operation {
      :input(position) => input_value(program, inputs, position) == x.value()
      :constant(written) => written.value() == x.value()
      else => true
    }
  }
}
