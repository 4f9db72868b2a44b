// Finds the requirements that bear on a value: those that share an input with it, those that share
// one with them, and so on. The others can be met whatever its inputs are.
//
// It's only proved that nothing a value depends on is missed. Missing a requirement can only leave
// a question open, or an input out of an example that's run before it's reported.

import ../formulas/program { NodeId, Program }

// The part of a program that one question is about.
pub data Scope {
  nodes: List<NodeId>,       // in order, and with all that they read
  requirements: List<Size>,  // positions in the program's requirements, in order
}

pub fn Scope.whole(program: Program) -> Scope {
  Scope {
    nodes: List.filled_by(program.nodes.size, id => id),
    requirements: List.filled_by(program.requirements.size, at => at),
  }
}

// Returns how many of the scope's nodes read each node.
pub fn Scope.readers(self, program: Program) -> Map<NodeId, Int> {
  var readers = Map<NodeId, Int>()
  for node in @nodes {
    for source in program.nodes[node].sources() { readers.increment(source) }
  }

  readers
}

pub type Links {
  readers: Map<NodeId, List<NodeId>>,  // only among the nodes that a requirement depends on
  positions: Map<NodeId, Size>,        // of the requirement whose condition each node is
  fixed: Set<NodeId> = Set(),          // those of the nodes with readers that no input affects
}

pub fn Links.of(program: Program) -> Links {
  var links = Links { readers: Map(), positions: Map() }
  for at, requirement in program.requirements { links.positions[requirement.node] = at }
  for id in reverse 0..program.nodes.size {
    if not links.positions.has(id) and not links.readers.has(id) { continue }
    for source in program.nodes[id].sources() {
      // Two formulas aren't related by having the same number in them.
      if program.nodes[source].operation is :constant(_) { continue }
      links.readers.get_or_insert(source, []).push(id)
    }
  }

  for id in links.readers.keys().sorted() {
    node = program.nodes[id]
    is_fixed = node.operation is not :input(_) and node.sources().all(source => {
      links.fixed.has(source) or program.nodes[source].operation is :constant(_)
    })

    if is_fixed { links.fixed.add(id) }
  }

  links
}

pub fn Links.scope_of(self, program: Program, nodes: [NodeId]) -> Scope {
  @reached_from(program, nodes, Set())
}

// Returns, in order, the nodes that this one depends on, and those of the requirements that tie
// other inputs to its own. Its scope can be larger, since that also takes in a requirement that
// only shares a value such as `let cap = 12 * 500`.
pub fn Links.tied_to(self, program: Program, node: NodeId) -> List<NodeId> {
  claim result.has(node) and program.is_self_contained(result)

  @reached_from(program, [node], @fixed).nodes
}

// Goes from each node to its sources, and to its readers unless it's among the `dead_ends`.
fn Links.reached_from(self, program: Program, nodes: [NodeId], dead_ends: Set<NodeId>) -> Scope {
  claim every id in nodes { result.nodes.has(id) }
  claim program.is_self_contained(result.nodes)

  var found = Set.of(nodes), pending = copy nodes, requirements = List<Size>()
  while pending.pop() is some(id) {
    invariant every start in nodes { found.has(start) }
    invariant every done: NodeId, source: NodeId {
      if found.has(done) and program.nodes.get(done) is some(node) and node.reads(source) {
        pending.has(done) or found.has(source)
      }
    }

    if @positions.get(id) is some(at) { requirements.push(at) }
    var neighbors = program.nodes[id].sources()
    if @readers.get(id) is some(readers) and not dead_ends.has(id) { neighbors.extend(readers) }
    for next, neighbor in neighbors {
      invariant every other in neighbors[..next] { found.has(other) }
      invariant every start in nodes { found.has(start) }
      invariant every done: NodeId, source: NodeId {
        if found.has(done) and program.nodes.get(done) is some(node) and node.reads(source) {
          done == id or pending.has(done) or found.has(source)
        }
      }

      if found.has(neighbor) { continue }
      found.add(neighbor)
      pending.push(neighbor)
    }
  }

  Scope { nodes: found.keys().sorted(), requirements: requirements.sorted() }
}

// Divides the requirements into groups that share no input.
pub fn Links.groups(self, program: Program) -> List<Scope> {
  var groups = List<Scope>(), done = Set<Size>()
  for at, requirement in program.requirements {
    if done.has(at) { continue }
    group = @scope_of(program, [requirement.node])
    done.extend(group.requirements)
    groups.push(group)
  }

  groups
}
