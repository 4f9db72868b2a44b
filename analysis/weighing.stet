// Guesses which multiples of the limits to take out of a sum, so that what's left says the most
// about it. None of this needs a proof, since any multiples give a true answer.

import ../numbers/number { Number }
import ../numbers/range { Range }
import ./limits { Limit }
import ./sum { Sum, Term }
import ./table { Table }

pub data Weight { limit: Size, factor: Number }

// Returns, for each of the `near` limits by itself, a multiple that cancels one of the sum's terms.
pub fn cancellations(
  table: Table,
  limits: [Limit],
  near: [Size],
  sum: Sum,
  work: Int,
) -> List<List<Weight>> {
  var found = List<List<Weight>>(), left = work
  for limit in near {
    if left <= 0 { break }
    for term in limits[limit].sum.terms {
      own = sum.factor_of(term.node) else continue
      if table.rows[term.node].only_number() is not none { continue }
      found.push([Weight { limit, factor: own.mul(term.factor.inverse()) }])
      left -= 4 * (sum.cost() + limits[limit].sum.cost())
      break
    }
  }

  found
}

pub type Guess =
  | bounding(List<Weight>)       // These give the sum one of its ends.
  | contradiction(List<Weight>)  // These show that the limits can't all hold.

// Returns the weights that best bound a sum from above, or with a `direction` of -1, from below. If
// `work` runs out, they're the best so far.
pub fn maximize(
  table: Table,
  limits: [Limit],
  near: [Size],
  sum: Sum,
  direction: Int,
  work: Int,
) -> Guess {
  sign = Number.from_int(direction)
  var tableau = Tableau.of(table, limits, near, sum.times(sign)) else return :bounding([])
  if tableau.solve(work) is some(row) { return :contradiction(tableau.weights_in(row.as_zero())) }
  :bounding(tableau.weights_in(tableau.goal.times(sign)))
}

const max_refinements = 6

// Guesses one extreme of `top / bottom`, and with the other `direction`, the other. Each guess is
// the quotient at the point that's furthest beyond the last guess, which is Dinkelbach's method.
pub fn extreme_quotient(
  table: Table,
  limits: [Limit],
  near: [Size],
  top: Sum,
  bottom: Sum,
  direction: Int,
  work: Int,
) -> Number {
  var guess = Number.from_int(0)
  for _ in 0..max_refinements {
    beyond = (copy top).plus(guess.neg(), bottom).times(Number.from_int(direction))
    var tableau = Tableau.of(table, limits, near, beyond) else break
    if not tableau.add_variables(table, top) or not tableau.add_variables(table, bottom) { break }
    if tableau.solve(work) is not none { break }
    next = tableau.solved_value(top).div(tableau.solved_value(bottom)) else break
    if next == guess { break }
    guess = next
  }

  guess
}

// The variable for the first limit is past all the nodes, as no list is this long.
const first_limit = 1 << 48

// A variable is a node, or the sum of a limit. Those that have no row are at an end of their range,
// and the goal and the rows are written in terms of them.
type Tableau { goal: Sum, rows: List<Row> = [], variables: Map<Size, Variable> = Map() }

data Variable { range: Range, is_high: Bool }

data Row { variable: Size, sum: Sum }

fn Row.as_zero(self) -> Sum { @sum.minus_node(@variable) }

// Returns none if one of the goal's nodes has no ends.
fn Tableau.of(table: Table, limits: [Limit], near: [Size], goal: Sum) -> Tableau? {
  var tableau = Tableau { goal }
  if not tableau.add_variables(table, goal) { return none }
  for at in near {
    :bounded(range) = limits[at].extent else continue
    if not tableau.add_variables(table, limits[at].sum) { continue }
    tableau.variables[first_limit + at] = Variable { range, is_high: false }
    tableau.rows.push(Row { variable: first_limit + at, sum: limits[at].sum })
  }

  tableau
}

// This is the dual simplex method. It starts with each node at the end of its range that favors the
// goal, and brings one row at a time back into its range, at the least loss. If that can't be done,
// it returns the row.
fn Tableau.solve(edit self, work: Int) -> Row? {
  var left = work
  while left > 0 {
    left -= @goal.cost() + @rows.sum(row => row.sum.cost())
    (at, is_high) = try @broken_row()
    entering = @cheapest_term(at, is_high) else return @rows[at]
    @exchange(at, is_high, entering)
  }

  none
}

// Returns false if one of the sum's nodes has no ends.
fn Tableau.add_variables(edit self, table: Table, sum: Sum) -> Bool {
  for term in sum.terms {
    if @variables.has(term.node) { continue }
    some(:bounded(range)) = table.rows[term.node].number?.extent else return false
    is_high = @goal.factor_of(term.node) is some(factor) and factor.sign() > 0
    @variables[term.node] = Variable { range, is_high }
  }

  true
}

fn Tableau.value_of(self, sum: Sum) -> Number {
  var value = Number.from_int(0)
  for term in sum.terms {
    variable = @variables[term.node]
    end = if variable.is_high { variable.range.high } else { variable.range.low }
    value = value.add(term.factor.mul(end))
  }

  value
}

// The same, of a sum that may have variables with rows of their own.
fn Tableau.solved_value(self, sum: Sum) -> Number {
  var written = copy sum
  for row in @rows {
    if sum.factor_of(row.variable) is some(factor) { written.add(factor, row.as_zero()) }
  }

  @value_of(written)
}

// Finds a row whose value is outside its variable's range, and says whether it's too high.
fn Tableau.broken_row(self) -> (Size, Bool)? {
  for at, row in @rows {
    (value, range) = (@value_of(row.sum), @variables[row.variable].range)
    if range.high.is_below(value) { return (at, true) }
    if value.is_below(range.low) { return (at, false) }
  }

  none
}

// Of the terms that can move a row back toward its range, returns the one that costs the goal
// least.
fn Tableau.cheapest_term(self, at: Size, is_high: Bool) -> Term? {
  var best: (Term, Number)? = none
  for term in @rows[at].sum.terms {
    variable = @variables[term.node]
    can_lower_row = variable.is_high == (term.factor.sign() > 0)
    if variable.range.is_point() or can_lower_row != is_high { continue }
    loss = (@goal.factor_of(term.node) else return term).mul(term.factor.inverse()).abs()
    if best is not some((_, least)) or loss.is_below(least) { best = (term, loss) }
  }

  (try best).0
}

// Holds a row's variable at the end that it passed, and gives the row to one of its terms.
fn Tableau.exchange(edit self, at: Size, is_high: Bool, entering: Term) {
  // This is zero, and has the entering variable with a factor of -1.
  swap = @rows[at].as_zero().times(entering.factor.inverse().neg())
  @variables[@rows[at].variable].is_high = is_high
  @rows[at] = Row { variable: entering.node, sum: Sum.of(entering.node) }
  if @goal.factor_of(entering.node) is some(factor) { @goal.add(factor, swap) }
  for edit row in @rows {
    if row.sum.factor_of(entering.node) is some(factor) { row.sum.add(factor, swap) }
  }
}

fn Tableau.weights_in(self, sum: Sum) -> List<Weight> {
  sum.terms
    .filter(term => term.node >= first_limit)
    .map(term => Weight { limit: term.node - first_limit, factor: term.factor })
}
