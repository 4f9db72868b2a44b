// What the steps of one analysis all read, and none changes.

import ../formulas/program { NodeId, Program }
import ./fixed { FixedOutcomes }
import ./scope { Links, Scope }
import ./sections { Sections }
import ./table { Table }

pub data Context {
  program: read Program,
  effort: Size,  // for each question
  links: Links,
  sections: Sections,
  fixed_outcomes: FixedOutcomes,
  // Whether the fields alone leave some value unbounded, so that a run may well be too long. Ends
  // that are found later don't change it.
  expects_long_runs: Bool,
}

// `first` is the table from before any requirement or search has narrowed it.
pub fn Context.of(program: Program, first: Table, effort: Size) -> Context {
  from program

  claim identical(result.program, program)

  Context {
    program,
    effort,
    links: Links.of(program),
    sections: Sections.of(program),
    fixed_outcomes: FixedOutcomes.of(program),
    expects_long_runs: first.rows.any((_, row) => row.is_unbounded()),
  }
}

pub fn Context.scope_of(self, nodes: [NodeId]) -> Scope {
  claim every id in nodes { result.nodes.has(id) }

  @links.scope_of(@program, nodes)
}
