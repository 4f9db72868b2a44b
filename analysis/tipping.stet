// Finds where rounding may do more than move a number, which a rounding error doesn't count.

import ../formulas/ideal { ideal_of, starts_from }
import ../formulas/meaning { at, unrounded }
import ../formulas/program { NodeId, Outcome, Program }
import ../numbers/number { Number }
import ./table { Table }

pub data Tipping {
  branch: Bool,   // The node depends on a condition that rounding may have decided.
  divisor: Bool,  // It may divide by a number that's only zero because it was rounded.
}

// Whether a node would take the same course with every `round` taken out, unless it's flagged.
pub spec fn Tipping.allows(
  self,
  program: Program,
  inputs: Map<Text, Number>,
  run: [Outcome],
  id: NodeId,
) -> Bool {
  ideal = ideal_of(program, inputs, id)
  @branch or match at(run, id) {
    :number(_) => ideal.number == unrounded(program, run, id)
    :truth(is_true) => ideal.truth == is_true
    :divided_by_zero => @divisor or (ideal.number is none and ideal.truth is none)
    :skipped => true
  }
}

pub spec fn all_allow(
  tipped: [Tipping],
  program: Program,
  inputs: Map<Text, Number>,
  run: [Outcome],
) -> Bool {
  every id, tipping in tipped { tipping.allows(program, inputs, run, id) }
}

// Returns each node's Tipping, by its id.
pub fn tipped_nodes(table: Table, program: Program) -> List<Tipping> {
  claim result.size == program.nodes.size
  claim every inputs: Map<Text, Number>, run: List<Outcome> {
    if table.covers(program, run) and starts_from(program, inputs, run) {
      all_allow(result, program, inputs, run)
    }
  }

  var tipped = List<Tipping>()
  for id in 0..program.nodes.size { tipped.push(tipping_of(table, program, id, tipped)) }

  tipped
}

fn tipping_of(table: Table, program: Program, id: NodeId, earlier: [Tipping]) -> Tipping {
  claim every inputs: Map<Text, Number>, run: List<Outcome> {
    if earlier.size == id
        and table.covers(program, run)
        and starts_from(program, inputs, run)
        and all_allow(earlier, program, inputs, run) {
      result.allows(program, inputs, run, id)
    }
  } by {
    meaning.step_of_run(program, run, id)
  }

  node = program.nodes[id]
  is_close_call = node.operation is :compare(_, a, b)
    and (table.rows[a].may_be_rounded() or table.rows[b].may_be_rounded())
  may_round_to_zero = node.operation is :binary(:divide, _, b)
    and table.rows[b].may_be_rounded()
    and table.rows[b].may_be_zero()

  sources = node.sources()
  Tipping {
    branch: is_close_call or sources.any(source => earlier[source].branch),
    divisor: table.rows[id].may_divide_by_zero
      and (may_round_to_zero or sources.any(source => earlier[source].divisor)),
  }
}
