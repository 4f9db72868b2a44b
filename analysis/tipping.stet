// Finds where rounding may do more than move a number, which a rounding error doesn't count.

import ../formulas/program { NodeId, Program }
import ./table { Table }

pub data Tipping {
  branch: Bool,   // The node depends on a condition that rounding may have decided.
  divisor: Bool,  // It may divide by a number that's only zero because it was rounded.
}

// Returns each node's Tipping, by its id.
pub fn tipped_nodes(table: Table, program: Program) -> List<Tipping> {
  var tipped = List<Tipping>()
  for id in 0..program.nodes.size { tipped.push(tipping_of(table, program, id, tipped)) }
  tipped
}

fn tipping_of(table: Table, program: Program, id: NodeId, earlier: [Tipping]) -> Tipping {
  node = program.nodes[id]
  is_close_call = node.operation is :compare(_, a, b)
    and (table.rows[a].may_be_rounded() or table.rows[b].may_be_rounded())
  may_round_to_zero = node.operation is :binary(:divide, _, b)
    and table.rows[b].may_be_rounded()
    and table.rows[b].may_be_zero()

  sources = node.sources()
  Tipping {
    branch: is_close_call or sources.any(source => earlier[source].branch),
    divisor: table.rows[id].may_divide_by_zero
      and (may_round_to_zero or sources.any(source => earlier[source].divisor)),
  }
}
