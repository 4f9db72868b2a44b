// Chooses the cuts that seem likeliest to rule out a search's goal. It needs no proof, since any
// cut is a valid one.

import ../numbers/number { Number }
import ./goal { Goal }
import ./search { Search }
import ./table { Cut, Table }
import ./trial { TrialInput }

// Analyzing a part takes about as long as this many trials.
const trials_per_part = 4
const cuts_compared = 4
const parts_per_dive = 200

pub type Cutter {
  parts_seen: Int = 0,
  turn: Int = 0,  // which input is the first to be considered for the next cut
}

pub fn Cutter.new() -> Cutter { Cutter {} }

// Chooses which part to look into next. That's usually the more doubtful half of the last cut. Now
// and then it's the oldest part, so that one hopeless corner doesn't take all the effort.
pub fn Cutter.next_part(edit self, search: Search, pending: [Table]) -> Size {
  @parts_seen += 1
  last = pending.size - 1
  if last == 0 or search.is_over() { return last }
  if @parts_seen % parts_per_dive == 0 { return 0 }
  (newer, older) = (excess(search.goal, pending[last]), excess(search.goal, pending[last - 1]))
  if is_nearer(newer, older) { last - 1 } else { last }
}

// Gives the search one trial in a part, and then chooses how to cut it, at the search's expense.
// Returns none if the part is settled, or there's nothing more to try.
pub fn Cutter.next_cut(edit self, edit search: Search, part: Table) -> Cut? {
  if is_settled(search.goal, part) { return none }
  search.try_all_at(part, none)
  if search.is_over() { return none }

  // Cutting an input that makes no difference doubles the work, so a few are tried. They take turns
  // to go first, which decides a tie.
  var best: (Cut, Doubt)? = none, compared = 0
  inputs = search.trial.inputs
  @turn += 1
  for offset in 0..inputs.size {
    input = inputs[(@turn + offset) % inputs.size]
    cut = cut_of(part, input) else continue
    doubt = doubt_after(search, part, cut, input.step)
    if best is not some((_, least)) or doubt.is_below(least) { best = (cut, doubt) }
    compared += 1
    if doubt.open_halves == 0 or compared == cuts_compared { break }
  }

  search.spend(2 * trials_per_part * (compared + 1))
  (try best).0
}

// Zero gets a part of its own, since it's what most conditions and all divisions turn on.
fn cut_of(part: Table, input: TrialInput) -> Cut? {
  range = part.input_range(input.node)
  if range.is_point() { return none }
  limit = if not range.may_be_zero() {
    range.low.add(range.high).mul(Number.from_int(2).inverse())
  } else if range.low.is_zero() {
    range.low
  } else {
    input.step.neg()
  }

  Cut { input: input.node, limit }
}

// What's left to settle after a cut.
data Doubt { open_halves: Int, distance: Number? }

fn Doubt.is_below(self, other: Doubt) -> Bool {
  if @open_halves != other.open_halves { return @open_halves < other.open_halves }
  is_nearer(@distance, other.distance)
}

// A distance of none has no limit.
fn is_nearer(a: Number?, b: Number?) -> Bool {
  a is some(own) and (b is not some(other) or own.is_below(other))
}

fn doubt_after(search: Search, part: Table, cut: Cut, step: Number) -> Doubt {
  goal = search.goal
  (lower, upper) = part.halves(search.trial.context.program, search.trial.scope, cut)
  range = part.input_range(cut.input)
  distance: Number? = match goal?.failure {
    some(:overflow(_)) => if excess_in(goal, lower) is some(a)
        and excess_in(goal, upper) is some(b) {
      a.add(b)
    } else {
      none
    }
    // A step only improves when an input is down to one value, so the nearest to that goes first.
    some(:rounding(_)) => range.high.sub(range.low).mul(step.inverse())
    some(:division_by_zero) | none => Number.from_int(0)
  }

  Doubt { open_halves: [is_open(goal, lower), is_open(goal, upper)].count(open => open), distance }
}

fn is_settled(goal: Goal?, part: Table) -> Bool { goal is some(own) and own.is_ruled_out_by(part) }

fn is_open(goal: Goal?, half: Table?) -> Bool { half is some(part) and not is_settled(goal, part) }

fn excess_in(goal: Goal?, half: Table?) -> Number? {
  if half is some(part) { excess(goal, part) } else { Number.from_int(0) }
}

// Returns how far the goal's range sticks out of its field, if the goal is an overflow. It's none
// if the range is unbounded.
fn excess(goal: Goal?, part: Table) -> Number? {
  zero = Number.from_int(0)
  some(Goal { node, failure: :overflow(field) }) = goal else return zero
  x = part.rows[node].number else return zero
  :bounded(range) = x.extent else return none
  range.high.sub(field.high).max(field.low.sub(range.low)).max(zero)
}
