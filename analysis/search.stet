// Looks for valid inputs that make a target fail in one way, and for cuts that would rule that out.
// With no such goal, any valid inputs will do.
//
// All of this is guesswork. A bad guess can only leave a question open, since an example is run
// before it's reported, and any cut is a valid one.

import ../numbers/number { Number }
import ./bounds { Bounds }
import ./context { Context }
import ./effort { cost_of_length }
import ./fixed { needed_for }
import ./goal { Goal }
import ./mending { Mender, Preference }
import ./scope { Scope }
import ./sections { Section }
import ./table { Cut, Table }
import ./trial { Spot, Trial, TrialInput }

// However large the formulas are, any effort at all pays for this many trials.
const min_trials = 12
const random_trials = 48

// With more inputs than this, there may not be time to mend a trial by trying each of them.
const few_inputs = 10

// Analyzing a part takes about as long as this many trials.
const trials_per_part = 4
const cuts_compared = 4
const parts_per_dive = 200

pub type Search {
  pub readonly goal: Goal?,
  pub readonly trial: Trial,
  mender: Mender,
  trials_left: Int,
  section: read Section,  // the one that the scope is in
  // How many trials a run of the section is worth. It's none if its length isn't to be checked.
  replay_cost: Int?,
  parts_seen: Int = 0,
  turn: Int = 0,  // which input is the first to be considered for the next cut
  pub readonly is_found: Bool = false,  // Once this is true, the trial stays as it is.
  pub readonly was_refused: Bool = false,  // whether it passed over inputs for a run's length
}

// The effort is about how many operations on short numbers the search may do. It starts from the
// inputs in `known`, and the lowest values of the others. If it `checks_length`, it passes over
// inputs that make a run of its section too long.
pub fn Search.new(
  context: Context,
  table: Table,
  take scope: Scope,
  take goal: Goal?,
  known: Map<Text, Number>,
  checks_length: Bool,
) -> Search {
  from context

  section = context.sections.around(scope.nodes[scope.nodes.size - 1])
  cost = scope.nodes.sum(node => cost_of(table.rows[node]))
  trials = if context.effort == 0 { 0 } else { max(context.effort / cost, min_trials) }
  trial = Trial.new(context, scope, known)
  Search {
    goal,
    mender: Mender.new(trial, trials),
    trial,
    trials_left: trials,
    section,
    replay_cost: if checks_length {
      section.nodes.sum(node => cost_of(table.rows[node])) / cost
    } else {
      none
    },
  }
}

fn cost_of(bounds: Bounds) -> Int { cost_of_length(bounds.length()) }

fn Search.is_over(self) -> Bool { @is_found or @trials_left <= 0 }

// Tries the inputs that the search started from.
pub fn Search.try_known(edit self, table: Table) { _ = @run_trial(table) }

// Tries the likeliest inputs: the ends of their ranges, what's near zero, and some at random.
pub fn Search.probe(edit self, table: Table) {
  if @goal is some(goal)
      and @trial.inputs.size > few_inputs
      and not @trial.scope.requirements.is_empty() {
    @probe_own_inputs(table, goal)
  }

  for spot in Spot.all { @try_all_at(table, spot) }
  for direction in [1, -1] {
    if @goal is some(goal) and goal.may_overflow(table, direction) { @climb(table, direction) }
  }

  for _ in 0..random_trials { @try_all_at(table, none) }
}

// Moves just the inputs that the goal depends on, together and then one by one. Those that are only
// tied to them start nearest to zero, where a long sum needs the least mending.
fn Search.probe_own_inputs(edit self, table: Table, goal: Goal) {
  own = @trial.inputs_among(needed_for(@trial.context.program, [goal.node]))
  if own.size == @trial.inputs.size { return }

  // It works on a copy, so that it takes nothing from the trials that follow.
  var attempt = copy self
  for moved in [own] + own.map(at => List.filled(1, at)) {
    for spot in Spot.all {
      if attempt.is_over() { break }
      attempt.trial.move_all(table, :zero)
      for at in moved { attempt.trial.move(table, at, spot) }
      _ = attempt.run_trial(table, Preference { held: moved, first: :helpful })
    }
  }

  if attempt.is_found { self = attempt }
}

// Chooses which part to look into next. That's usually the more doubtful half of the last cut. Now
// and then it's the oldest part, so that one hopeless corner doesn't take all the effort.
pub fn Search.next_part(edit self, pending: [Table]) -> Size {
  @parts_seen += 1
  last = pending.size - 1
  if last == 0 or @is_over() { return last }
  if @parts_seen % parts_per_dive == 0 { return 0 }
  if is_nearer(@excess(pending[last]), @excess(pending[last - 1])) { last - 1 } else { last }
}

// Chooses how to cut a part. Returns none if it's settled, or there's nothing more to try.
pub fn Search.next_cut(edit self, part: Table) -> Cut? {
  if @is_settled(part) { return none }
  @try_all_at(part, none)
  if @is_over() { return none }

  // Cutting an input that makes no difference doubles the work, so a few are tried. They take turns
  // to go first, which decides a tie.
  var best: (Cut, Doubt)? = none, compared = 0
  @turn += 1
  for offset in 0..@trial.inputs.size {
    input = @trial.inputs[(@turn + offset) % @trial.inputs.size]
    cut = cut_of(part, input) else continue
    doubt = @doubt_after(part, cut, input.step)
    if best is not some((_, least)) or doubt.is_below(least) { best = (cut, doubt) }
    compared += 1
    if doubt.open_halves == 0 or compared == cuts_compared { break }
  }

  @trials_left -= 2 * trials_per_part * (compared + 1)
  (try best).0
}

// Zero gets a part of its own, since it's what most conditions and all divisions turn on.
fn cut_of(part: Table, input: TrialInput) -> Cut? {
  range = part.input_range(input.node)
  if range.is_point() { return none }
  limit = if not range.may_be_zero() {
    range.low.add(range.high).mul(Number.from_int(2).inverse())
  } else if range.low.is_zero() {
    range.low
  } else {
    input.step.neg()
  }

  Cut { input: input.node, limit }
}

// What's left to settle after a cut.
data Doubt { open_halves: Int, distance: Number? }

fn Doubt.is_below(self, other: Doubt) -> Bool {
  if @open_halves != other.open_halves { return @open_halves < other.open_halves }
  is_nearer(@distance, other.distance)
}

// A distance of none has no limit.
fn is_nearer(a: Number?, b: Number?) -> Bool {
  a is some(own) and (b is not some(other) or own.is_below(other))
}

fn Search.doubt_after(self, part: Table, cut: Cut, step: Number) -> Doubt {
  (lower, upper) = part.halves(@trial.context.program, @trial.scope, cut)
  range = part.input_range(cut.input)
  distance: Number? = match @goal?.failure {
    some(:overflow(_)) => if @excess_in(lower) is some(a) and @excess_in(upper) is some(b) {
      a.add(b)
    } else {
      none
    }
    // A step only improves when an input is down to one value, so the nearest to that goes first.
    some(:rounding(_)) => range.high.sub(range.low).mul(step.inverse())
    some(:division_by_zero) | none => Number.from_int(0)
  }

  Doubt { open_halves: [@is_open(lower), @is_open(upper)].count(is_open => is_open), distance }
}

fn Search.is_settled(self, part: Table) -> Bool {
  @goal is some(goal) and goal.is_ruled_out_by(part)
}

fn Search.is_open(self, half: Table?) -> Bool { half is some(part) and not @is_settled(part) }

fn Search.excess_in(self, half: Table?) -> Number? {
  if half is some(part) { @excess(part) } else { Number.from_int(0) }
}

// Returns how far the target's range sticks out of its field, if the search is for an overflow.
// It's none if the target is unbounded.
fn Search.excess(self, part: Table) -> Number? {
  zero = Number.from_int(0)
  goal = @goal else return zero
  :overflow(field) = goal.failure else return zero
  x = part.rows[goal.node].number else return zero
  :bounded(range) = x.extent else return none
  range.high.sub(field.high).max(field.low.sub(range.low)).max(zero)
}

// Tries every input at the same spot in its range, or with none, each at a spot of its own.
fn Search.try_all_at(edit self, table: Table, spot: Spot?) {
  if @is_over() { return }
  @trial.move_all(table, spot)
  _ = @run_trial(table)
}

// Moves one input at a time, and keeps each move that takes the result further in this direction.
fn Search.climb(edit self, table: Table, direction: Int) {
  @try_all_at(table, :anywhere)
  var best = @run_trial(table)
  for round in 0..3 {
    for at in 0..@trial.inputs.size {
      // The ends alone are enough for most formulas, and with many inputs there's time for no more.
      for spot in if round == 0 { Spot.all[..2] } else { Spot.all } {
        if @is_over() { return }
        before = copy @trial.value(at)
        @trial.move(table, at, spot)
        if @trial.value(at) == before { continue }
        if @run_trial(table, Preference { held: [at] }) is some(result)
            and (best is not some(other) or result.sub(other).sign() == direction) {
          best = result
        } else if not @is_found {
          @mender.undo(edit @trial)
          @trial.set(at, before)
        }
      }
    }
  }
}

// Runs the trial, which is mended if it breaks a requirement. Returns the goal's result, if the
// inputs are then valid and give one.
fn Search.run_trial(edit self, table: Table, preference: Preference = Preference {}) -> Number? {
  @trials_left -= 1

  // Inputs that lead to too many digits can't serve as an example.
  if not (@mender.make_valid(edit @trial, table, preference) catch _ { false }) { return none }
  @is_found = (@goal is not some(goal) or goal.is_reached_by(@trial.outcomes)) and not @is_refused()
  @trial.outcomes[try @goal?.node].as_number()
}

// An unbounded value may be too long for a run on these inputs, even if the target doesn't read it.
// The search then has to go on, since its example couldn't be replayed.
fn Search.is_refused(edit self) -> Bool {
  cost = @replay_cost else return false
  @trials_left -= cost
  @trial.work_out(@section.nodes) catch _ {
    @was_refused = true
    return true
  }

  false
}
