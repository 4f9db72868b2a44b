// Looks for valid inputs that reach a goal. With no goal, any valid inputs will do.
//
// All of this is guesswork. A bad guess can only leave a question open, since an example is run
// before it's reported.

import ../numbers/number { Number }
import ./bounds { Bounds }
import ./context { Context }
import ./effort { cost_of_length }
import ./fixed { needed_for }
import ./goal { Goal }
import ./mending { Mender, Preference }
import ./scope { Scope }
import ./sections { Section }
import ./table { Table }
import ./trial { Spot, Trial }

// However large the formulas are, any effort at all pays for this many trials.
const min_trials = 12
const random_trials = 48

// With more inputs than this, there may not be time to mend a trial by trying each of them.
const few_inputs = 10

pub type Search {
  pub readonly goal: Goal?,
  pub readonly trial: Trial,
  mender: Mender,
  trials_left: Int,
  section: read Section,  // the one that the scope is in
  // How many trials a run of the section is worth. It's none if its length isn't to be checked.
  replay_cost: Int?,
  pub readonly is_found: Bool = false,     // Once this is true, the trial stays as it is.
  pub readonly was_refused: Bool = false,  // whether it passed over inputs for a run's length
}

// The effort is about how many operations on short numbers the search may do. It starts from the
// inputs in `known`, and the lowest values of the others. If it `checks_length`, it passes over
// inputs that make a run of its section too long.
pub fn Search.new(
  context: Context,
  table: Table,
  take scope: Scope,
  take goal: Goal?,
  known: Map<Text, Number>,
  checks_length: Bool,
) -> Search {
  from context

  section = context.sections.around(scope.nodes[scope.nodes.size - 1])
  cost = scope.nodes.sum(node => cost_of(table.rows[node]))
  trials = if context.effort == 0 { 0 } else { max(context.effort / cost, min_trials) }
  trial = Trial.new(context, scope, known)
  Search {
    goal,
    mender: Mender.new(trial, trials),
    trial,
    trials_left: trials,
    section,
    replay_cost: if checks_length {
      section.nodes.sum(node => cost_of(table.rows[node])) / cost
    } else {
      none
    },
  }
}

fn cost_of(bounds: Bounds) -> Int { cost_of_length(bounds.length()) }

pub fn Search.is_over(self) -> Bool { @is_found or @trials_left <= 0 }

pub fn Search.spend(edit self, trials: Int) { @trials_left -= trials }

// Tries the inputs that the search started from.
pub fn Search.try_known(edit self, table: Table) { _ = @run_trial(table) }

// Tries the likeliest inputs: the ends of their ranges, what's near zero, and some at random.
pub fn Search.probe(edit self, table: Table) {
  if @goal is some(goal)
      and @trial.inputs.size > few_inputs
      and not @trial.scope.requirements.is_empty() {
    @probe_own_inputs(table, goal)
  }

  for spot in Spot.all { @try_all_at(table, spot) }
  for direction in [1, -1] {
    if @goal is some(goal) and goal.may_overflow(table, direction) { @climb(table, direction) }
  }

  for _ in 0..random_trials { @try_all_at(table, none) }
}

// Moves just the inputs that the goal depends on, together and then one by one. Those that are only
// tied to them start nearest to zero, where a long sum needs the least mending.
fn Search.probe_own_inputs(edit self, table: Table, goal: Goal) {
  own = @trial.inputs_among(needed_for(@trial.context.program, [goal.node]))
  if own.size == @trial.inputs.size { return }

  // It works on a copy, so that it takes nothing from the trials that follow.
  var attempt = copy self
  for moved in [own] + own.map(at => List.filled(1, at)) {
    for spot in Spot.all {
      if attempt.is_over() { break }
      attempt.trial.move_all(table, :zero)
      for at in moved { attempt.trial.move(table, at, spot) }
      _ = attempt.run_trial(table, Preference { held: moved, first: :helpful })
    }
  }

  if attempt.is_found { self = attempt }
}

// Tries every input at the same spot in its range, or with none, each at a spot of its own.
pub fn Search.try_all_at(edit self, table: Table, spot: Spot?) {
  if @is_over() { return }
  @trial.move_all(table, spot)
  _ = @run_trial(table)
}

// Moves one input at a time, and keeps each move that takes the result further in this direction.
fn Search.climb(edit self, table: Table, direction: Int) {
  @try_all_at(table, :anywhere)
  var best = @run_trial(table)
  for round in 0..3 {
    for at in 0..@trial.inputs.size {
      // The ends alone are enough for most formulas, and with many inputs there's time for no more.
      for spot in if round == 0 { Spot.all[..2] } else { Spot.all } {
        if @is_over() { return }
        before = copy @trial.value(at)
        @trial.move(table, at, spot)
        if @trial.value(at) == before { continue }
        if @run_trial(table, Preference { held: [at] }) is some(result)
            and (best is not some(other) or result.sub(other).sign() == direction) {
          best = result
        } else if not @is_found {
          @mender.undo(edit @trial)
          @trial.set(at, before)
        }
      }
    }
  }
}

// Runs the trial, which is mended if it breaks a requirement. Returns the goal's result, if the
// inputs are then valid and give one.
fn Search.run_trial(edit self, table: Table, preference: Preference = Preference {}) -> Number? {
  @trials_left -= 1

  // Inputs that lead to too many digits can't serve as an example.
  if not (@mender.make_valid(edit @trial, table, preference) catch _ { false }) { return none }
  @is_found = (@goal is not some(goal) or goal.is_reached_by(@trial.outcomes)) and not @is_refused()
  @trial.outcomes[try @goal?.node].as_number()
}

// An unbounded value may be too long for a run on these inputs, even if the target doesn't read it.
// The search then has to go on, since its example couldn't be replayed.
fn Search.is_refused(edit self) -> Bool {
  cost = @replay_cost else return false
  @trials_left -= cost
  @trial.work_out(@section.nodes) catch _ {
    @was_refused = true
    return true
  }

  false
}
