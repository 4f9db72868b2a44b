// Moves a trial's inputs until they meet the requirements. Inputs that are picked blindly would
// almost never meet an equation, or lie just on a limit, where many failures are.

import ../formulas/program { NodeId, Requirement }
import ../numbers/number { Number }
import ../numbers/range { Range }
import ./branch { Fact }
import ./fixed { needed_for, varying }
import ./table { Table }
import ./trial { Trial, clamped }

// Mending one requirement may break another, so they're gone through up to this many times.
const max_passes = 6

pub type Mender {
  // How many nodes it may still work out. It has its own allowance, since requirements that can't
  // be mended would otherwise leave none for the cuts that show it.
  work_left: Int,
  readers: Map<NodeId, Int>,         // how many of the scope's nodes read each one
  moved: List<(Size, Number)> = [],  // each input that it moved in this trial, and from where
}

// Its allowance is as much as working out the scope so many times.
pub fn Mender.new(trial: Trial, times: Int) -> Mender {
  scope = trial.scope
  Mender {
    work_left: times * scope.nodes.size,
    readers: if scope.requirements.is_empty() {
      Map()
    } else {
      scope.readers(trial.context.program)
    },
  }
}

// Which inputs to move first, in one trial.
pub data Preference {
  held: [Size] = [],  // These were moved on purpose, so they go after the others.
  first: First = :least_read,
}

pub type First =
  | least_read  // those that the fewest nodes read, as they upset the least
  | helpful     // likewise, but ahead of all else, those that have room to go the way that helps

// Works out the trial's scope, and mends each requirement that's broken. Returns whether all are
// met, and the outcomes are then those of the trial's values. It fails if a number is too long.
pub fn Mender.make_valid(
  edit self,
  edit trial: Trial,
  table: Table,
  preference: Preference,
) -> Bool {
  requirements = trial.context.program.requirements
  @moved.clear()
  trial.work_out_scope()
  for pass in 0..=max_passes {
    broken = trial.scope.requirements.filter(at => not requirements[at].is_met(trial.outcomes))
    if broken.is_empty() { return true }
    if pass == max_passes or @work_left <= 0 { break }
    for at in broken { @mend(edit trial, table, requirements[at], preference, pass) }
    @work_left -= trial.scope.nodes.size
    trial.work_out_scope()
  }

  false
}

// Puts back what was moved to mend the latest trial.
pub fn Mender.undo(edit self, edit trial: Trial) {
  while @moved.pop() is some((at, value)) { trial.set(at, value) }
}

fn Mender.mend(
  edit self,
  edit trial: Trial,
  table: Table,
  requirement: Requirement,
  preference: Preference,
  pass: Int,
) {
  program = trial.context.program
  nodes = needed_for(program, [requirement.node])
  @redo(edit trial, nodes)
  for _ in 0..nodes.count(node => program.nodes[node].operation is :compare(_, _, _)) {
    if requirement.is_met(trial.outcomes) { return }
    fact = missing_fact(edit trial, table, requirement.node)
    movable = @movable(edit trial, table, fact, preference, pass)

    // An input that stops at an end of its range leaves the rest of the gap to the next.
    for turn in 0..2 * movable.size {
      if @work_left <= 0 { return }
      @solve(edit trial, table, nodes, fact, movable[turn % movable.size])
      if requirement.is_met(trial.outcomes) or is_true(trial, fact) { break }
    }

    if not is_true(trial, fact) { return }
  }
}

// Picks a comparison that has to come out differently for a condition to be true.
fn missing_fact(edit trial: Trial, table: Table, condition: NodeId) -> Fact {
  var id = condition, wanted = true
  loop {
    match trial.context.program.nodes[id].operation {
      :compare(written, left, right) => return Fact {
        left,
        relation: if wanted { written } else { written.opposite() },
        right,
      }
      :opposite(a) => {
        id = a
        wanted = not wanted
      }
      :both(a, b) => {
        may_skip_b = not wanted and table.rows[a].may_be_false
        takes_a = trial.outcomes[a] is not :truth(true)
          or (may_skip_b and (not table.rows[b].may_be_false or trial.random_below(2) == 0))
        id = if takes_a { a } else { b }
      }
      else => panic("a condition is made of comparisons")
    }
  }
}

// Lists the inputs that a comparison depends on, in the order that they're to be moved. Each pass
// leaves more of that to chance.
fn Mender.movable(
  self,
  edit trial: Trial,
  table: Table,
  fact: Fact,
  preference: Preference,
  pass: Int,
) -> List<Size> {
  nodes = needed_for(trial.context.program, [fact.left, fact.right])
  pulls = if preference.first is :helpful { pulls_of(trial, nodes, fact) } else { none }
  held = Set.of(preference.held)
  var ranked = List<(Bool, Bool, Int, Size)>()
  for at in trial.inputs_among(nodes) {
    node = trial.inputs[at].node
    range = table.input_range(node)
    if range.is_point() { continue }
    is_stuck = pulls is some(all) and not can_go(trial.value(at), all[node], range)
    chance = trial.random_below(100 * (pass + 1))
    ranked.push((is_stuck, held.has(at), 100 * @readers[node] + chance, at))
  }

  ranked.sorted().map(entry => entry.3)
}

fn can_go(value: Number, pull: Int, range: Range) -> Bool {
  (pull > 0 and value != range.high) or (pull < 0 and value != range.low)
}

// Guesses which way each of a comparison's nodes should go to make it true: up for a positive
// number, and down for a negative one. It's none if the sides aren't both numbers, or are equal.
fn pulls_of(trial: Trial, nodes: [NodeId], fact: Fact) -> Map<NodeId, Int>? {
  side = (try gap_of(trial, fact)).sign()
  if side == 0 { return none }
  var pulls = Map.of(nodes, node => (node, 0))
  pulls[fact.left] -= side
  pulls[fact.right] += side
  for node in reverse varying(trial.context.program, nodes) {
    for (source, slope) in slopes_of(trial, node) { pulls[source] += pulls[node].sign() * slope }
  }

  pulls
}

// Returns a node's operands, each with the sign of what raising it would do.
fn slopes_of(trial: Trial, node: NodeId) -> List<(NodeId, Int)> {
  match trial.context.program.nodes[node].operation {
    :unary(:negate, a) => [(a, -1)]
    :unary(:abs, a) => [(a, if sign_of(trial, a) < 0 { -1 } else { 1 })]
    :unary(:round(_, _), a) => [(a, 1)]
    :binary(:add | :min | :max, a, b) | :choose(_, a, b) => [(a, 1), (b, 1)]
    :binary(:subtract, a, b) => [(a, 1), (b, -1)]
    :binary(:multiply, a, b) => [(a, sign_of(trial, b)), (b, sign_of(trial, a))]
    :binary(:divide, a, b) => [(a, sign_of(trial, b)), (b, -sign_of(trial, a))]
    else => []
  }
}

fn sign_of(trial: Trial, node: NodeId) -> Int {
  if trial.outcomes[node] is :number(x) { x.sign() } else { 0 }
}

// Moves one input just far enough to make a comparison true, supposing that the gap between its
// sides changes at a steady rate.
fn Mender.solve(edit self, edit trial: Trial, table: Table, nodes: [NodeId], fact: Fact, at: Size) {
  input = copy trial.inputs[at]
  range = table.input_range(input.node)
  (start, start_gap) = (copy trial.value(at), gap_of(trial, fact))
  @moved.push((at, start))
  trial.move(table, at, :anywhere)
  if trial.value(at) == start {
    trial.set(at, if start == range.low { range.high } else { range.low })
  }

  // With no rate to go by, as after a division by zero, the input stays where chance put it.
  @redo(edit trial, nodes)
  gap = start_gap else return
  moved = trial.value(at).sub(start)
  per_gap = moved.div((gap_of(trial, fact) else return).sub(gap)) else return

  even = start.sub(gap.mul(per_gap))
  is_upward = if not gap.is_zero() {
    start.is_below(even)
  } else if fact.relation.above and fact.relation.below {
    moved.sign() > 0
  } else {
    fact.relation.above == (per_gap.sign() > 0)
  }

  var value = even.round_to(input.step, if is_upward { :ceiling } else { :floor })
  if value == even and not fact.relation.equal {
    value = if is_upward { value.add(input.step) } else { value.sub(input.step) }
  }

  trial.set(at, clamped(value, range))
  @redo(edit trial, nodes)
}

// Returns how far the left side of a comparison is above the right, if both are numbers.
fn gap_of(trial: Trial, fact: Fact) -> Number? {
  :number(left) = trial.outcomes[fact.left] else return none
  :number(right) = trial.outcomes[fact.right] else return none
  left.sub(right)
}

fn is_true(trial: Trial, fact: Fact) -> Bool {
  gap_of(trial, fact) is some(gap) and fact.relation.apply(gap, Number.from_int(0))
}

// Works out some of the scope's nodes again, and pays for that.
fn Mender.redo(edit self, edit trial: Trial, nodes: [NodeId]) {
  @work_left -= nodes.size
  trial.work_out(nodes)
}
