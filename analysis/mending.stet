// Moves a trial's inputs until they meet the requirements. Inputs that are picked blindly would
// almost never meet an equation, or lie just on a limit, where many failures are.

part of search

// Mending one requirement may break another, so they're gone through up to this many times.
const max_passes = 6

// Mends each of the scope's requirements that the latest outcomes break. The inputs in `held` are
// the last to be moved. Returns whether all are met, and the outcomes are then those of `values`.
fn Search.meet_requirements(edit self, table: Table, held: [Size]) -> Bool {
  for pass in 0..=max_passes {
    broken = @scope.requirements.filter(at => not @program.requirements[at].is_met(@outcomes))
    if broken.is_empty() { return true }
    if pass == max_passes or @mending_left <= 0 { break }
    for at in broken { @mend(table, at, held, pass) }
    @redo(copy @scope.nodes)
  }

  false
}

fn Search.mend(edit self, table: Table, at: Size, held: [Size], pass: Int) {
  requirement = @program.requirements[at]
  nodes = needed_for(@program, [requirement.node])
  @redo(nodes)
  for _ in 0..nodes.count(node => @program.nodes[node].operation is :compare(_, _, _)) {
    if requirement.is_met(@outcomes) { return }
    fact = @missing_fact(table, requirement.node)
    movable = @movable(table, fact, held, pass)

    // An input that stops at an end of its range leaves the rest of the gap to the next.
    for turn in 0..2 * movable.size {
      if @mending_left <= 0 { return }
      @solve(table, nodes, fact, movable[turn % movable.size])
      if requirement.is_met(@outcomes) or @is_true(fact) { break }
    }

    if not @is_true(fact) { return }
  }
}

// Picks a comparison that has to come out differently for a condition to be true.
fn Search.missing_fact(edit self, table: Table, condition: NodeId) -> Fact {
  var id = condition, is_true = true
  loop {
    match @program.nodes[id].operation {
      :compare(written, left, right) => return Fact {
        left,
        relation: if is_true { written } else { written.opposite() },
        right,
      }
      :opposite(a) => {
        id = a
        is_true = not is_true
      }
      :both(a, b) => {
        may_skip_b = not is_true and table.rows[a].may_be_false
        takes_a = @outcomes[a] is not :truth(true)
          or (may_skip_b and (not table.rows[b].may_be_false or @rng.below(2) == 0))
        id = if takes_a { a } else { b }
      }
      else => panic("a condition is made of comparisons")
    }
  }
}

// Lists the inputs that a comparison depends on, by their places in `inputs`. Those that the fewest
// nodes read come first, as they upset the least, but each pass leaves more to chance.
fn Search.movable(edit self, table: Table, fact: Fact, held: [Size], pass: Int) -> List<Size> {
  nodes = needed_for(@program, [fact.left, fact.right])
  pulls = if @follows_pulls { @pulls(nodes, fact) } else { none }
  kept = Set.of(held)
  var ranked = List<(Bool, Bool, Int, Size)>()
  for at in @inputs_among(nodes) {
    input = @inputs[at]
    range = table.input_range(input.node)
    if range.is_point() { continue }
    is_stuck = pulls is some(all) and not can_go(@values[input.position], all[input.node], range)
    chance = @rng.below(100 * (pass + 1))
    ranked.push((is_stuck, kept.has(at), 100 * @readers[input.node] + chance, at))
  }

  ranked.sorted().map(entry => entry.3)
}

fn can_go(value: Number, pull: Int, range: Range) -> Bool {
  (pull > 0 and value != range.high) or (pull < 0 and value != range.low)
}

// Guesses which way each of a comparison's nodes should go to make it true: up for a positive
// number, and down for a negative one. It's none if the sides aren't both numbers, or are equal.
fn Search.pulls(self, nodes: [NodeId], fact: Fact) -> Map<NodeId, Int>? {
  side = (try @gap(fact)).sign()
  if side == 0 { return none }
  var pulls = Map.of(nodes, node => (node, 0))
  pulls[fact.left] -= side
  pulls[fact.right] += side
  for node in reverse varying(@program, nodes) {
    for (source, slope) in @slopes(node) { pulls[source] += pulls[node].sign() * slope }
  }

  pulls
}

// Returns a node's operands, each with the sign of what raising it would do in the latest trial.
fn Search.slopes(self, node: NodeId) -> List<(NodeId, Int)> {
  match @program.nodes[node].operation {
    :unary(:negate, a) => [(a, -1)]
    :unary(:abs, a) => [(a, if @sign_of(a) < 0 { -1 } else { 1 })]
    :unary(:round(_, _), a) => [(a, 1)]
    :binary(:add | :min | :max, a, b) | :choose(_, a, b) => [(a, 1), (b, 1)]
    :binary(:subtract, a, b) => [(a, 1), (b, -1)]
    :binary(:multiply, a, b) => [(a, @sign_of(b)), (b, @sign_of(a))]
    :binary(:divide, a, b) => [(a, @sign_of(b)), (b, -@sign_of(a))]
    else => []
  }
}

fn Search.sign_of(self, node: NodeId) -> Int {
  if @outcomes[node] is :number(x) { x.sign() } else { 0 }
}

// Moves one input just far enough to make a comparison true, supposing that the gap between its
// sides changes at a steady rate.
fn Search.solve(edit self, table: Table, nodes: [NodeId], fact: Fact, at: Size) {
  input = copy @inputs[at]
  range = table.input_range(input.node)
  (start, start_gap) = (copy @values[input.position], @gap(fact))
  @mended.push((input.position, start))
  @move(table, at, :anywhere)
  if @values[input.position] == start {
    @values[input.position] = if start == range.low { range.high } else { range.low }
  }

  // With no rate to go by, as after a division by zero, the input stays where chance put it.
  @redo(nodes)
  gap = start_gap else return
  moved = @values[input.position].sub(start)
  per_gap = moved.div((@gap(fact) else return).sub(gap)) else return

  even = start.sub(gap.mul(per_gap))
  is_upward = if not gap.is_zero() {
    start.is_below(even)
  } else if fact.relation.above and fact.relation.below {
    moved.sign() > 0
  } else {
    fact.relation.above == (per_gap.sign() > 0)
  }

  var value = even.round_to(input.step, if is_upward { :ceiling } else { :floor })
  if value == even and not fact.relation.equal {
    value = if is_upward { value.add(input.step) } else { value.sub(input.step) }
  }

  @values[input.position] = clamped(value, range)
  @redo(nodes)
}

// Returns how far the left side of a comparison is above the right, if both are numbers.
fn Search.gap(self, fact: Fact) -> Number? {
  :number(left) = @outcomes[fact.left] else return none
  :number(right) = @outcomes[fact.right] else return none
  left.sub(right)
}

fn Search.is_true(self, fact: Fact) -> Bool {
  @gap(fact) is some(gap) and fact.relation.apply(gap, Number.from_int(0))
}

// Works out some of the scope's nodes again.
fn Search.redo(edit self, nodes: [NodeId]) {
  @mending_left -= nodes.size
  for node in nodes { @outcomes[node] = @outcome_of(node) }
}

// Puts back what was moved to mend the latest trial.
fn Search.undo_mending(edit self) {
  while @mended.pop() is some((position, value)) { @values[position] = value }
}
