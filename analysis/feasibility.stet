// Decides whether any inputs meet a model's requirements.

import ../formulas/program { Outcome, Program }
import ../numbers/number { Number }
import ./assuming { given_requirements, narrow_branches }
import ./finding { Example, replay }
import ./scope { Links, Scope }
import ./search { Search }
import ./splitting { tighten }
import ./table { Table }

pub type Feasibility =
  | met(Example)  // It lists each input that a requirement depends on, and has no result.
  | impossible    // No inputs meet the requirements.
  | open          // None were found that do, with the effort that was allowed.

// What this learns about the values is kept in the table, unless there are no valid inputs.
pub fn investigate_requirements(
  program: Program,
  links: Links,
  edit table: Table,
  effort: Size,
) -> Feasibility {
  claim every run: List<Outcome> {
    if (old table).covers(program, run) { table.covers(program, run) and result is not :impossible }
  }

  claim if result is :met(example) { replay(example, program) returns _ }
  claim table.keeps_ends_of(old table)

  // With an unbounded value, one group's inputs may decide whether another's can be replayed.
  groups: List<Scope> = if table.had_unbounded {
    [links.scope_of(program, program.requirements.map(requirement => requirement.node))]
  } else {
    links.groups(program)
  }

  var narrowed =
    given_requirements(table, program, Scope.whole(program), effort) else return :impossible
  narrow_branches(edit narrowed, program, links, effort)
  var found = Map<Text, Number>()
  for group in groups {
    var search = Search.new(program, links, narrowed, group, none, Map(), effort)
    search.probe(narrowed)
    if not search.is_found { tighten(edit narrowed, program, edit search) }
    if narrowed.is_void(program, group) { return :impossible }
    for name, value in search.latest_inputs() { found[name] = value }
  }

  table = narrowed
  example = Example { inputs: as_declared(program, found), result: none }
  _ = replay(example, program) catch _ { return :open }
  :met(example)
}

// Puts values in the order that the model declares their inputs.
fn as_declared(program: Program, found: Map<Text, Number>) -> Map<Text, Number> {
  var inputs = Map<Text, Number>()
  for input in program.inputs {
    if found.get(input.name) is some(value) { inputs[input.name] = value }
  }

  inputs
}
