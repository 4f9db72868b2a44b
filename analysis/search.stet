// Looks for inputs that make a target fail in one way.
//
// All of this is guesswork. A bad guess can only leave a question open, since an example is run
// before it's reported.

import random

import ../formulas/hazard { Hazard, occurs }
import ../formulas/parser { Target }
import ../formulas/program { NodeId, Outcome, Program }
import ../numbers/number { Number }
import ../numbers/range { Range }
import ./table { Table }

// However large the formulas are, any effort at all pays for this many trials.
const min_trials = 12
const random_trials = 48

pub type Search {
  program: read Program,
  target: read Target,
  hazard: Hazard,
  pub readonly nodes: List<NodeId>,  // those that the target depends on, in order
  inputs: List<Choice>,              // the inputs among them
  values: List<Number>,              // for all of the program's inputs, as in the latest trial
  outcomes: List<Outcome>,
  trials_left: Int,
  rng: random.Rng = random.new(1),
  pub readonly is_found: Bool = false,  // Once this is true, `values` stays as it is.
}

data Choice { node: NodeId, position: Size, step: Number }

// `effort` is about how many operations on short numbers the search may do.
pub fn Search.new(
  program: Program,
  table: Table,
  target: Target,
  hazard: Hazard,
  effort: Size,
) -> Search {
  nodes = program.needed_for(target.label.node)
  var inputs = List<Choice>()
  for node in nodes {
    :input(position) = program.nodes[node].operation else continue
    inputs.push(Choice { node, position, step: program.inputs[position].field.step() })
  }

  cost = nodes.sum(node => 1 + table.rows[node].length() / 20)
  Search {
    program,
    target,
    hazard,
    nodes,
    inputs,
    values: program.inputs.map(input => clamped(Number.from_int(0), Range.of_field(input.field))),
    outcomes: List.filled(target.label.node + 1, Outcome.skipped),
    trials_left: if effort == 0 { 0 } else { max(effort / cost, min_trials) },
  }
}

pub fn Search.example(self) -> List<Number>? {
  if @is_found { @values } else { none }
}

fn Search.is_over(self) -> Bool { @is_found or @trials_left <= 0 }

// Tries the likeliest inputs: the ends of their ranges, what's near zero, and some at random.
pub fn Search.probe(edit self, table: Table) {
  for spot in Spot.all { @try_all_at(table, spot) }
  if @hazard is :overflow and table.rows[@target.label.node].number is some(x) {
    if @target.field.high.is_below(x.range.high) { @climb(table, 1) }
    if x.range.low.is_below(@target.field.low) { @climb(table, -1) }
  }

  for _ in 0..random_trials { @try_all_at(table, none) }
}

type Spot = high | low | zero | just_above_zero | just_below_zero | anywhere

// Tries every input at the same spot in its range, or with none, each at a spot of its own.
fn Search.try_all_at(edit self, table: Table, spot: Spot?) {
  if @is_over() { return }
  for at in 0..@inputs.size {
    @move(table, at, spot else Spot.all[@rng.below(Spot.all.size)])
  }

  _ = @trial()
}

// Moves one input at a time, and keeps each move that takes the result further in this direction.
fn Search.climb(edit self, table: Table, direction: Int) {
  @try_all_at(table, :anywhere)
  var best = @trial()
  for _ in 0..2 {
    for at in 0..@inputs.size {
      for spot in Spot.all {
        if @is_over() { return }
        position = @inputs[at].position
        before = @values[position]
        @move(table, at, spot)
        if @values[position] == before { continue }
        if @trial() is some(result)
            and (best is not some(other) or result.sub(other).sign() == direction) {
          best = result
        } else if not @is_found {
          @values[position] = before
        }
      }
    }
  }
}

fn Search.move(edit self, table: Table, at: Size, spot: Spot) {
  input = @inputs[at]
  range = table.input_range(input.node)
  @values[input.position] = match spot {
    :high => range.high
    :low => range.low
    :zero => clamped(Number.from_int(0), range)
    :just_above_zero => clamped(input.step, range)
    :just_below_zero => clamped(input.step.neg(), range)
    :anywhere => {
      share = Number.from_int(@rng.between(0, 1_000_000_000)).mul(Number.unit(9))
      range.low.add(range.high.sub(range.low).mul(share)).round_to(input.step, :half_even)
    }
  }
}

fn clamped(value: Number, range: Range) -> Number { value.max(range.low).min(range.high) }

// Runs the target's formulas on `values`, and returns the result if there is one.
fn Search.trial(edit self) -> Number? {
  @trials_left -= 1
  for node in @nodes {
    // Inputs that lead to too many digits can't serve as an example.
    @outcomes[node] = @program.outcome_of(node, @values, @outcomes) catch _ { return none }
  }

  outcome = @outcomes[@target.label.node]
  @is_found = occurs(@hazard, @target.field, outcome)
  outcome.as_number()
}
