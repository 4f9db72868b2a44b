// Looks for valid inputs that make a target fail in one way, and for cuts that would rule that out.
// With no such goal, any valid inputs will do.
//
// All of this is guesswork. A bad guess can only leave a question open, since an example is run
// before it's reported, and any cut is a valid one.

part mending

import random

import ../formulas/program { NodeId, Outcome, Program }
import ../numbers/number { Number }
import ../numbers/range { Range }
import ./bounds { Bounds }
import ./branch { Fact }
import ./context { Context }
import ./effort { cost_of_length }
import ./fixed { needed_for, varying }
import ./goal { Goal }
import ./scope { Scope }
import ./sections { Section }
import ./table { Cut, Table }

// However large the formulas are, any effort at all pays for this many trials.
const min_trials = 12
const random_trials = 48

// With more inputs than this, there may not be time to mend a trial by trying each of them.
const few_inputs = 10

// Analyzing a part takes about as long as this many trials.
const trials_per_part = 4
const cuts_compared = 4
const parts_per_dive = 200

pub type Search {
  program: read Program,
  context: read Context,
  goal: Goal?,
  pub readonly scope: Scope,
  inputs: List<Choice>,  // those in the scope
  values: List<Number>,  // for all of the program's inputs, as in the latest trial
  outcomes: List<Outcome>,
  trials_left: Int,
  section: read Section,  // the one that the scope is in
  // How many trials a run of the section is worth. It's none if its length isn't to be checked.
  replay_cost: Int?,
  // How many nodes mending may still work out. It has its own allowance, since requirements that
  // can't be mended would otherwise leave none for the cuts that show it.
  mending_left: Int,
  readers: Map<NodeId, Int>,
  mended: List<(Size, Number)> = [],  // each input that mending moved in this trial, and from where
  follows_pulls: Bool = false,        // whether mending starts with the inputs that seem to help
  parts_seen: Int = 0,
  turn: Int = 0,  // which input is the first to be considered for the next cut
  rng: random.Rng = random.new(1),
  pub readonly is_found: Bool = false,     // Once this is true, `values` stays as it is.
  pub readonly was_refused: Bool = false,  // whether it passed over inputs for a run's length
}

data Choice { node: NodeId, position: Size, step: Number }

// The effort is about how many operations on short numbers the search may do. It starts from the
// inputs in `known`, and the lowest values of the others. If it `checks_length`, it passes over
// inputs that make a run of its section too long.
pub fn Search.new(
  context: Context,
  table: Table,
  take scope: Scope,
  take goal: Goal?,
  known: Map<Text, Number>,
  checks_length: Bool,
) -> Search {
  from context

  program = context.program
  effort = context.effort
  nodes = scope.nodes
  section = context.sections.around(nodes[nodes.size - 1])
  worked_out = if checks_length { section.nodes[..] } else { nodes[..] }
  var inputs = List<Choice>()
  for node in nodes {
    :input(position) = program.nodes[node].operation else continue
    inputs.push(Choice { node, position, step: program.inputs[position].field.step() })
  }

  cost = nodes.sum(node => cost_of(table.rows[node]))
  trials = if effort == 0 { 0 } else { max(effort / cost, min_trials) }
  Search {
    program,
    context,
    goal,
    outcomes: List.filled(worked_out[worked_out.size - 1] + 1, Outcome.skipped),
    mending_left: trials * nodes.size,
    readers: if scope.requirements.is_empty() { Map() } else { scope.readers(program) },
    scope,
    inputs,
    values: program.inputs.map(input => {
      if not known.is_empty() and known.get(input.name) is some(value) {
        value
      } else {
        input.field.low
      }
    }),
    trials_left: trials,
    section,
    replay_cost: if checks_length {
      section.nodes.sum(node => cost_of(table.rows[node])) / cost
    } else {
      none
    },
  }
}

fn cost_of(bounds: Bounds) -> Int { cost_of_length(bounds.length()) }

// Returns the scope's inputs as they were last tried, which is an example if one was found.
pub fn Search.latest_inputs(self) -> Map<Text, Number> {
  Map.of(@inputs, input => (@program.inputs[input.position].name, @values[input.position]))
}

fn Search.is_over(self) -> Bool { @is_found or @trials_left <= 0 }

// Tries the inputs that the search started from.
pub fn Search.try_known(edit self, table: Table) { _ = @trial(table, []) }

// Tries the likeliest inputs: the ends of their ranges, what's near zero, and some at random.
pub fn Search.probe(edit self, table: Table) {
  if @goal is some(goal) and @inputs.size > few_inputs and not @scope.requirements.is_empty() {
    @probe_own_inputs(table, goal)
  }

  for spot in Spot.all { @try_all_at(table, spot) }
  for direction in [1, -1] {
    if @goal is some(goal) and goal.may_overflow(table, direction) { @climb(table, direction) }
  }

  for _ in 0..random_trials { @try_all_at(table, none) }
}

// Moves just the inputs that the goal depends on, together and then one by one. Those that are only
// tied to them start nearest to zero, where a long sum needs the least mending.
fn Search.probe_own_inputs(edit self, table: Table, goal: Goal) {
  own = @inputs_among(needed_for(@program, [goal.node]))
  if own.size == @inputs.size { return }

  // It works on a copy, so that it takes nothing from the trials that follow.
  var attempt = Search { ..self, follows_pulls: true }
  for moved in [own] + own.map(at => List.filled(1, at)) {
    for spot in Spot.all {
      if attempt.is_over() { break }
      for at in 0..@inputs.size { attempt.move(table, at, :zero) }
      for at in moved { attempt.move(table, at, spot) }
      _ = attempt.trial(table, moved)
    }
  }

  if attempt.is_found { self = attempt }
}

// Returns the places in `inputs` of those of these nodes that are inputs.
fn Search.inputs_among(self, nodes: [NodeId]) -> List<Size> {
  nodes
    .filter(node => @program.nodes[node].operation is :input(_))
    .map(node => @inputs.partition_point(input => input.node < node))
}

// Chooses which part to look into next. That's usually the more doubtful half of the last cut. Now
// and then it's the oldest part, so that one hopeless corner doesn't take all the effort.
pub fn Search.next_part(edit self, pending: [Table]) -> Size {
  @parts_seen += 1
  last = pending.size - 1
  if last == 0 or @is_over() { return last }
  if @parts_seen % parts_per_dive == 0 { return 0 }
  if is_nearer(@excess(pending[last]), @excess(pending[last - 1])) { last - 1 } else { last }
}

// Chooses how to cut a part. Returns none if it's settled, or there's nothing more to try.
pub fn Search.next_cut(edit self, part: Table) -> Cut? {
  if @is_settled(part) { return none }
  @try_all_at(part, none)
  if @is_over() { return none }

  // Cutting an input that makes no difference doubles the work, so a few are tried. They take turns
  // to go first, which decides a tie.
  var best: (Cut, Doubt)? = none, compared = 0
  @turn += 1
  for offset in 0..@inputs.size {
    input = @inputs[(@turn + offset) % @inputs.size]
    cut = cut_of(part, input) else continue
    doubt = @doubt_after(part, cut, input.step)
    if best is not some((_, least)) or doubt.is_below(least) { best = (cut, doubt) }
    compared += 1
    if doubt.open_halves == 0 or compared == cuts_compared { break }
  }

  @trials_left -= 2 * trials_per_part * (compared + 1)
  (try best).0
}

// Zero gets a part of its own, since it's what most conditions and all divisions turn on.
fn cut_of(part: Table, input: Choice) -> Cut? {
  range = part.input_range(input.node)
  if range.is_point() { return none }
  limit = if not range.may_be_zero() {
    range.low.add(range.high).mul(Number.from_int(2).inverse())
  } else if range.low.is_zero() {
    range.low
  } else {
    input.step.neg()
  }

  Cut { input: input.node, limit }
}

// What's left to settle after a cut.
data Doubt { open_halves: Int, distance: Number? }

fn Doubt.is_below(self, other: Doubt) -> Bool {
  if @open_halves != other.open_halves { return @open_halves < other.open_halves }
  is_nearer(@distance, other.distance)
}

// A distance of none has no limit.
fn is_nearer(a: Number?, b: Number?) -> Bool {
  a is some(own) and (b is not some(other) or own.is_below(other))
}

fn Search.doubt_after(self, part: Table, cut: Cut, step: Number) -> Doubt {
  (lower, upper) = part.halves(@program, @scope, cut)
  range = part.input_range(cut.input)
  distance: Number? = match @goal?.failure {
    some(:overflow(_)) => if @excess_in(lower) is some(a) and @excess_in(upper) is some(b) {
      a.add(b)
    } else {
      none
    }
    // A step only improves when an input is down to one value, so the nearest to that goes first.
    some(:rounding(_)) => range.high.sub(range.low).mul(step.inverse())
    some(:division_by_zero) | none => Number.from_int(0)
  }

  Doubt { open_halves: [@is_open(lower), @is_open(upper)].count(is_open => is_open), distance }
}

fn Search.is_settled(self, part: Table) -> Bool {
  @goal is some(goal) and goal.is_ruled_out_by(part)
}

fn Search.is_open(self, half: Table?) -> Bool { half is some(part) and not @is_settled(part) }

fn Search.excess_in(self, half: Table?) -> Number? {
  if half is some(part) { @excess(part) } else { Number.from_int(0) }
}

// Returns how far the target's range sticks out of its field, if the search is for an overflow.
// It's none if the target is unbounded.
fn Search.excess(self, part: Table) -> Number? {
  zero = Number.from_int(0)
  goal = @goal else return zero
  :overflow(field) = goal.failure else return zero
  x = part.rows[goal.node].number else return zero
  :bounded(range) = x.extent else return none
  range.high.sub(field.high).max(field.low.sub(range.low)).max(zero)
}

type Spot = high | low | zero | just_above_zero | just_below_zero | anywhere

// Tries every input at the same spot in its range, or with none, each at a spot of its own.
fn Search.try_all_at(edit self, table: Table, spot: Spot?) {
  if @is_over() { return }
  for at in 0..@inputs.size {
    @move(table, at, spot else Spot.all[@rng.below(Spot.all.size)])
  }

  _ = @trial(table, [])
}

// Moves one input at a time, and keeps each move that takes the result further in this direction.
fn Search.climb(edit self, table: Table, direction: Int) {
  @try_all_at(table, :anywhere)
  var best = @trial(table, [])
  for round in 0..3 {
    for at in 0..@inputs.size {
      // The ends alone are enough for most formulas, and with many inputs there's time for no more.
      for spot in if round == 0 { Spot.all[..2] } else { Spot.all } {
        if @is_over() { return }
        position = @inputs[at].position
        before = copy @values[position]
        @move(table, at, spot)
        if @values[position] == before { continue }
        if @trial(table, [at]) is some(result)
            and (best is not some(other) or result.sub(other).sign() == direction) {
          best = result
        } else if not @is_found {
          @undo_mending()
          @values[position] = before
        }
      }
    }
  }
}

fn Search.move(edit self, table: Table, at: Size, spot: Spot) {
  input = @inputs[at]
  range = table.input_range(input.node)
  @values[input.position] = match spot {
    :high => range.high
    :low => range.low
    :zero => clamped(Number.from_int(0), range)
    :just_above_zero => clamped(input.step, range)
    :just_below_zero => clamped(input.step.neg(), range)
    :anywhere => {
      share = Number.from_int(@rng.between(0, 1_000_000_000)).mul(Number.unit(9))
      range.low.add(range.high.sub(range.low).mul(share)).round_to(input.step, :half_even)
    }
  }
}

fn clamped(value: Number, range: Range) -> Number { value.max(range.low).min(range.high) }

// Runs the scope's formulas on `values`, which it mends if they break a requirement. Returns the
// goal's result, if they're then valid and give one.
fn Search.trial(edit self, table: Table, held: [Size]) -> Number? {
  @mended.clear()
  @trials_left -= 1

  // Inputs that lead to too many digits can't serve as an example.
  for node in @scope.nodes {
    @outcomes[node] = @outcome_of(node) catch _ { return none }
  }

  if not (@meet_requirements(table, held) catch _ { false }) { return none }
  @is_found = (@goal is not some(goal) or goal.is_reached_by(@outcomes)) and not @is_refused()
  @outcomes[try @goal?.node].as_number()
}

fn Search.outcome_of(self, node: NodeId) -> Outcome {
  @context.fixed_outcomes.outcome_of(@program, node, @values, @outcomes)
}

// An unbounded value may be too long for a run on these inputs, even if the target doesn't read it.
// The search then has to go on, since its example couldn't be replayed.
fn Search.is_refused(edit self) -> Bool {
  cost = @replay_cost else return false
  @trials_left -= cost
  for node in @section.nodes {
    @outcomes[node] = @outcome_of(node) catch _ {
      @was_refused = true
      return true
    }
  }

  false
}
