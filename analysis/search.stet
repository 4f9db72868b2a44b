// Looks for valid inputs that reach a goal. With no goal, any valid inputs will do.
//
// All of this is guesswork. A bad guess can only leave a question open, since an example is run
// before it's reported.

import ../numbers/number { Number }
import ./fixed { needed_for }
import ./goal { Goal }
import ./long_runs { LengthCheck }
import ./mending { Mender, Preference }
import ./table { Table }
import ./trial { Spot, Trial }

// However large the formulas are, any effort at all pays for this many trials.
const min_trials = 12
const random_trials = 48

// With more inputs than this, there may not be time to mend a trial by trying each of them.
const few_inputs = 10

pub type Search {
  pub readonly goal: Goal?,
  pub readonly trial: Trial,
  mender: Mender,
  length_check: LengthCheck?,  // none if any length will do
  trials_left: Int,
  pub readonly progress: Progress = :nothing,
}

// The best that a search has come across.
pub type Progress =
  | nothing
  | too_long  // inputs that would do, but that failed its length check
  | found     // The trial has them, and stays as it is.

// It has as many trials as the effort pays for.
pub fn Search.new(
  table: Table,
  take trial: Trial,
  take goal: Goal?,
  take length_check: LengthCheck? = none,
) -> Search {
  from trial, length_check

  effort = trial.context.effort
  trials = if effort == 0 { 0 } else { max(effort / table.cost_of(trial.scope.nodes), min_trials) }
  Search { goal, mender: Mender.new(trial, trials), trial, length_check, trials_left: trials }
}

pub fn Search.is_found(self) -> Bool { @progress is :found }

pub fn Search.is_over(self) -> Bool { @is_found() or @trials_left <= 0 }

pub fn Search.spend(edit self, trials: Int) { @trials_left -= trials }

// Tries the inputs that the search started from.
pub fn Search.try_known(edit self, table: Table) { _ = @run_trial(table) }

// Tries the likeliest inputs: the ends of their ranges, what's near zero, and some at random.
pub fn Search.probe(edit self, table: Table) {
  if @goal is some(goal)
      and @trial.inputs.size > few_inputs
      and not @trial.scope.requirements.is_empty() {
    @probe_own_inputs(table, goal)
  }

  for spot in Spot.all { @try_all_at(table, spot) }
  for direction in [1, -1] {
    if @goal is some(goal) and goal.may_overflow(table, direction) { @climb(table, direction) }
  }

  for _ in 0..random_trials { @try_all_at(table, none) }
}

// Moves just the inputs that the goal depends on, together and then one by one. Those that are only
// tied to them start nearest to zero, where a long sum needs the least mending.
fn Search.probe_own_inputs(edit self, table: Table, goal: Goal) {
  own = @trial.inputs_among(needed_for(@trial.context.program, [goal.node]))
  if own.size == @trial.inputs.size { return }

  // It works on a copy, so that it takes nothing from the trials that follow.
  var attempt = copy self
  for moved in [own] + own.map(at => List.filled(1, at)) {
    for spot in Spot.all {
      if attempt.is_over() { break }
      attempt.trial.move_all(table, :zero)
      for at in moved { attempt.trial.move(table, at, spot) }
      _ = attempt.run_trial(table, Preference { held: moved, first: :helpful })
    }
  }

  if attempt.is_found() { self = attempt }
}

// Tries every input at the same spot in its range, or with none, each at a spot of its own.
pub fn Search.try_all_at(edit self, table: Table, spot: Spot?) {
  if @is_over() { return }
  @trial.move_all(table, spot)
  _ = @run_trial(table)
}

// Moves one input at a time, and keeps each move that takes the result further in this direction.
fn Search.climb(edit self, table: Table, direction: Int) {
  @try_all_at(table, :anywhere)
  var best = @run_trial(table)
  for round in 0..3 {
    for at in 0..@trial.inputs.size {
      // The ends alone are enough for most formulas, and with many inputs there's time for no more.
      for spot in if round == 0 { Spot.all[..2] } else { Spot.all } {
        if @is_over() { return }
        before = copy @trial.value(at)
        @trial.move(table, at, spot)
        if @trial.value(at) == before { continue }
        if @run_trial(table, Preference { held: [at] }) is some(result)
            and (best is not some(other) or result.sub(other).sign() == direction) {
          best = result
        } else if not @is_found() {
          @mender.undo(edit @trial)
          @trial.set(at, before)
        }
      }
    }
  }
}

// Runs the trial, which is mended if it breaks a requirement. Returns the goal's result, if the
// inputs are then valid and give one.
fn Search.run_trial(edit self, table: Table, preference: Preference = Preference {}) -> Number? {
  @trials_left -= 1

  // Inputs that lead to too many digits can't serve as an example.
  if not (@mender.make_valid(edit @trial, table, preference) catch _ { false }) { return none }
  if @goal is not some(goal) or goal.is_reached_by(@trial.outcomes) {
    @progress = if @is_short_enough() { :found } else { :too_long }
  }

  @trial.outcomes[try @goal?.node].as_number()
}

fn Search.is_short_enough(edit self) -> Bool {
  check = @length_check else return true
  @trials_left -= check.cost
  check.passes(edit @trial)
}
