// Decides whether any inputs meet a model's requirements.

import ../formulas/program { Outcome, Program }
import ../numbers/number { Number }
import ./assuming { assume_requirements }
import ./choices { narrow_every_if }
import ./context { Context }
import ./example { Example, replay }
import ./long_runs { is_too_long, retry_in_section }
import ./search { Search }
import ./splitting { pursue }
import ./table { Table }
import ./trial { Trial }

pub type Feasibility =
  | met(Example)  // It lists each input that a requirement depends on, and has no result.
  | impossible    // No inputs meet the requirements.
  | open          // None were found that do, with the effort that was allowed.

// What this learns about the values is kept in the table, unless there are no valid inputs.
pub fn investigate_requirements(context: Context, edit table: Table) -> Feasibility {
  claim every run: List<Outcome> {
    if (old table).covers(context.program, run) {
      table.covers(context.program, run) and result is not :impossible
    }
  }

  claim if result is :met(example) { replay(example, context.program) returns _ }
  claim table.keeps_ends_of(old table)

  var narrowed = copy table
  if not narrow_sections(context, edit narrowed) { return :impossible }
  found = best_inputs(context, edit narrowed) else return :impossible
  table = narrowed
  example = Example { inputs: as_declared(context.program, found), result: none }
  _ = replay(example, context.program) catch _ { return :open }
  :met(example)
}

// Narrows each section by its requirements. Returns false if no inputs can meet those of one.
fn narrow_sections(context: Context, edit table: Table) -> Bool {
  claim every run: List<Outcome> {
    if (old table).covers(context.program, run) { table.covers(context.program, run) and result }
  }

  claim table.keeps_ends_of(old table)

  for section in context.sections.with_requirements() {
    scope = section.as_scope()
    if not assume_requirements(edit table, context.program, scope, :thorough(context.effort)) {
      return false
    }

    narrow_every_if(edit table, context, scope.nodes)
  }

  true
}

// Returns the values that each requirement's search ended on, which may not meet it. It's none if a
// search showed that no inputs can.
fn best_inputs(context: Context, edit table: Table) -> Map<Text, Number>? {
  claim every run: List<Outcome> {
    if (old table).covers(context.program, run) {
      table.covers(context.program, run) and result is not none
    }
  }

  claim table.keeps_ends_of(old table)

  var found = Map<Text, Number>()
  for scope in take context.links.requirement_scopes(context.program) {
    var search = Search.new(table, Trial.new(context, scope, Map()), none)
    pursue(edit table, context.program, edit search)
    if table.is_void(context.program, search.trial.scope) { return none }
    search.trial.save_values(edit found)
  }

  // A run's length can only be told once every requirement has its values.
  if not is_too_long(context.program, found) { return found }
  for section in context.sections.with_requirements() {
    search = retry_in_section(context, edit table, section, none, found)
    if table.is_void(context.program, search.trial.scope) { return none }
    search.trial.save_values(edit found)
  }

  found
}

// Puts values in the order that the model declares their inputs.
fn as_declared(program: Program, found: Map<Text, Number>) -> Map<Text, Number> {
  var inputs = Map<Text, Number>()
  for input in program.inputs {
    if found.get(input.name) is some(value) { inputs[input.name] = value }
  }

  inputs
}
