// Tightens a table by cutting the inputs' ranges into parts, and analyzing each part by itself.
//
// Ranges forget how values are related, so `gross - gross * 0.05` seems able to go below zero. The
// smaller a part is, the less that matters. A Cutter chooses the cuts, and the result covers every
// run whichever it chooses.

import ../formulas/program { NodeId, Outcome, Program }
import ./bounds { Bounds }
import ./cutting { Cutter }
import ./search { Search }
import ./table { Table, is_right }

// Runs a search to its end, and keeps what that shows in the table. It only cuts if the likeliest
// inputs won't do, since a search that's found what it wants makes no cuts.
pub fn pursue(edit table: Table, program: Program, edit search: Search) {
  claim every run: List<Outcome> {
    if (old table).covers(program, run) { table.covers(program, run) }
  }

  claim table.keeps_ends_of(old table)

  search.probe(table)
  if not search.is_found() { tighten(edit table, program, edit search) }
}

fn tighten(edit table: Table, program: Program, edit search: Search) {
  claim every run: List<Outcome> {
    if (old table).covers(program, run) { table.covers(program, run) }
  }

  claim table.keeps_ends_of(old table)

  nodes = copy search.trial.scope.nodes
  var cutter = Cutter.new()
  var pending: List<Table> = [table.within(program, search.trial.scope)]
  var finished = List.filled(nodes.size, Bounds {})  // each node's bounds over the parts so far
  while not pending.is_empty() {
    invariant every run: List<Outcome> {
      if table.covers(program, run) {
        are_right(finished, nodes, program, run)
          or any part in pending { part.covers(program, run) }
      }
    }

    part = pending.remove(cutter.next_part(search, pending))
    if cutter.next_cut(edit search, part) is some(cut) {
      (lower, upper) = part.halves(program, search.trial.scope, cut)
      if lower is some(half) { pending.push(half) }
      if upper is some(half) { pending.push(half) }
    } else {
      finished = joined(finished, nodes, part)
    }
  }

  for at, node in nodes { table.learn(node, finished[at]) }
}

spec fn are_right(bounds: [Bounds], nodes: [NodeId], program: Program, run: [Outcome]) -> Bool {
  bounds.size == nodes.size and every at, node in nodes { is_right(bounds[at], program, run, node) }
}

fn joined(bounds: [Bounds], nodes: [NodeId], part: Table) -> List<Bounds> {
  claim every program: Program, run: List<Outcome> {
    if are_right(bounds, nodes, program, run) or part.covers(program, run) {
      are_right(result, nodes, program, run)
    }
  }

  List.filled_by(nodes.size, at => bounds[at].join(part.rows[nodes[at]]))
}
