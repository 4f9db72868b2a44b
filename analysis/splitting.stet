// Tightens a table by cutting the inputs' ranges into parts, and analyzing each part by itself.
//
// Ranges forget how values are related, so `gross - gross * 0.05` seems able to go below zero. The
// smaller a part is, the less that matters. A search chooses the cuts, and the result covers every
// run whichever it chooses.

import ../formulas/program { Program }
import ./bounds { Bounds }
import ./search { Search }
import ./table { Table }

pub fn tighten(edit table: Table, program: Program, edit search: Search) {
  nodes = copy search.nodes
  var pending: List<Table> = [table]
  var finished = List.filled(nodes.size, Bounds {})  // each node's bounds over the parts so far
  while not pending.is_empty() {
    part = pending.remove(search.next_part(pending))
    if search.next_cut(part) is some(cut) {
      (lower, upper) = part.halves(program, nodes, cut)
      pending.push(lower)
      pending.push(upper)
    } else {
      for at, node in nodes { finished[at] = finished[at].join(part.rows[node]) }
    }
  }

  for at, node in nodes { table.learn(node, finished[at]) }
}
