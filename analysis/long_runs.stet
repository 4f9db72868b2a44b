// Deals with inputs that suit a search's own scope, but make a run of the whole model too long.
// Such inputs can't be an example, since it couldn't be replayed.
//
// Whatever is searched for, it's in two steps. The first search keeps to its own scope. If what it
// finds is too long, the values that other requirements were given may be to blame, so
// `retry_in_section` moves those too.

import ../formulas/program { Outcome, Program, TooManyDigits }
import ../numbers/number { Number }
import ./context { Context }
import ./goal { Goal }
import ./scope { Scope }
import ./search { Search }
import ./sections { Section }
import ./splitting { pursue }
import ./table { Table }
import ./trial { Trial }

// Lets a search pass over such inputs, by running the section that its scope is in.
pub type LengthCheck {
  section: read Section,
  pub readonly cost: Int,  // how many of the search's trials a check is worth
}

pub fn LengthCheck.of(section: Section, table: Table, scope: Scope) -> LengthCheck {
  from section

  LengthCheck { section, cost: table.cost_of(section.nodes) / table.cost_of(scope.nodes) }
}

pub fn LengthCheck.passes(self, edit trial: Trial) -> Bool {
  trial.work_out(@section.nodes) catch _ { return false }
  true
}

// Whether a whole run is too long, with the lowest values for the inputs that aren't given.
pub fn is_too_long(program: Program, inputs: Map<Text, Number>) -> Bool {
  _ = program.run_on_some(inputs, Map()) catch e { return e is TooManyDigits(_) }
  false
}

// Searches again from `known`, with all of a section's requirements in its scope and each find's
// length checked. Returns the finished search.
pub fn retry_in_section(
  context: Context,
  edit table: Table,
  section: Section,
  take goal: Goal?,
  known: Map<Text, Number>,
) -> Search {
  from context, section

  claim every run: List<Outcome> {
    if (old table).covers(context.program, run) { table.covers(context.program, run) }
  }

  claim table.keeps_ends_of(old table)

  var nodes = section.conditions(context.program)
  if goal is some(own) { nodes.push(own.node) }
  scope = context.scope_of(nodes)
  check = LengthCheck.of(section, table, scope)
  var search = Search.new(table, Trial.new(context, scope, known), goal, check)

  // With no goal, what's known is already an answer, unless this is the section that's too long.
  if search.goal is none { search.try_known(table) }
  pursue(edit table, context.program, edit search)
  search
}
