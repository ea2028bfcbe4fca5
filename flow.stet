// Turns a description into a graph, whose nodes are the points that the whole conversation can be
// at and whose edges are its messages. Loops become cycles, and the branches of a choice join again
// after it, so the graph is no larger than the description.
import ./description { Branch, Flaw, Malformed, Message, Name, Place, Step }

// An index into a Flow's nodes.
pub type NodeId = Size

// An index into a Flow's edges.
pub type EdgeId = Size

pub const start: NodeId = 0

// A message has one exit, a choice has one for each branch in order, and the end has none. All the
// exits of a node have the same sender.
pub data Node { exits: List<EdgeId>, trail: Trail }

// A Place, held from the inside out, so that the steps of a deeply nested description share what
// their places have in common.
pub type Trail = top | inside(Frozen<Trail>, Size)

pub fn Trail.place(self) -> Place {
  var place: Place = [], rest = self
  while rest is :inside(outer, index) {
    place.push(index)
    rest = outer.value
  }

  place.reverse()
  place
}

pub data Edge<Role, Label> { source: NodeId, message: Message<Role, Label>, target: NodeId }

pub type Flow<Role: Name, Label: Name> {
  pub readonly nodes: List<Node>,
  pub readonly edges: List<Edge<Role, Label>>,
}
  // A node's exits are the edges that start at it.
  claim every id, node in @nodes {
    every exit in node.exits { exit < @edges.size and @edges[exit].source == id }
  }

  claim every id, edge in @edges {
    edge.source < @nodes.size
      and @nodes[edge.source].exits.has(id)
      and edge.target < @nodes.size
      and edge.message.from != edge.message.to
  }

  // One role picks the way out of a node, and its message says which way that was.
  claim every i, one in @edges {
    every j, other in @edges {
      if one.source == other.source {
        one.message.from == other.message.from and (i == j or one.message != other.message)
      }
    }
  }

pub fn build<Role: Name, Label: Name>(steps: [Step<Role, Label>]) -> Flow<Role, Label> {
  claim never panics except ["deep recursion"]
  claim terminates
  claim if succeeds { start < result.nodes.size }

  var builder = Builder<Role, Label> { flow: Flow { nodes: [], edges: [] } }
  builder.add_steps(steps)
  _ = builder.add_node()
  take builder.flow
}

// Returns the roles in the order in which the description first mentions them.
pub fn Flow.roles(self) -> Set<Role> {
  claim every role: Role {
    result.has(role) == any edge in @edges { edge.message.involves(role) }
  }

  var roles = Set<Role>()
  for edge in @edges {
    roles.add(edge.message.from)
    roles.add(edge.message.to)
  }

  roles
}

// Whether the edges form a path that begins at the node.
pub spec fn Flow.allows(self, node: NodeId, run: [EdgeId]) -> Bool {
  first = run.first() else return true
  node < @nodes.size
    and @nodes[node].exits.has(first)
    and first < @edges.size
    and @allows(@edges[first].target, run[1..])
}

type Builder<Role: Name, Label: Name> {
  flow: Flow<Role, Label>,

  // The edges that lead to whatever comes next. Their targets are set when that's known.
  loose: List<EdgeId> = [],

  // The enclosing loops, outermost first. Each starts at the first node that's added inside it.
  loops: List<(Text, NodeId)> = [],
  trail: Trail = :top,
}
  claim every edge in @loose { edge < @flow.edges.size }
  claim every (_, first_node) in @loops { first_node <= @flow.nodes.size }

// What's been built stays, though an edge's target may be set later.
spec fn Builder.extends(self, before: Builder<Role, Label>) -> Bool {
  before.flow.nodes.is_prefix_of(@flow.nodes)
    and before.flow.edges.size <= @flow.edges.size
    and every id, edge in before.flow.edges {
      @flow.edges[id].source == edge.source and @flow.edges[id].message == edge.message
    }
}

fn Builder.add_steps(edit self, steps: [Step<Role, Label>]) {
  claim if succeeds { @extends(old self) }

  outer = Frozen.of(@trail)
  for index, step in steps {
    invariant @extends(old self)

    @trail = :inside(outer, index)
    if @loose.is_empty() and not @flow.nodes.is_empty() { fail @malformed(:unreachable_step) }

    match step {
      :message(from, to, label) => @add_edge(@add_node(), Message { from, to, label })
      :choice(chooser, branches) => @add_choice(chooser, branches)
      :loop(name, body) => {
        @loops.push((name, @flow.nodes.size))
        @add_steps(body)
        _ = @loops.pop()
      }
      :repeat(name) => @add_repeat(name)
    }
  }

  @trail = outer.value
}

fn Builder.add_choice(edit self, chooser: Role, branches: [Branch<Role, Label>]) {
  claim if succeeds { @extends(old self) }

  if branches.is_empty() { fail @malformed(:no_branches) }

  node = @add_node()
  var openings = Set<Message<Role, Label>>(), ends = List<EdgeId>()
  outer = Frozen.of(@trail)
  for index, branch in branches {
    invariant @extends(old self) and node < @flow.nodes.size
    invariant every edge in ends { edge < @flow.edges.size }
    invariant every exit in @flow.nodes[node].exits {
      @flow.edges[exit].message.from == chooser and openings.has(@flow.edges[exit].message)
    }

    @trail = :inside(outer, index)
    opening = Message { from: chooser, to: branch.to, label: branch.label }
    if not openings.add(opening) { fail @malformed(:duplicate_branch(opening)) }
    @add_edge(node, opening)
    @add_steps(branch.steps)
    ends.append(replace(edit @loose, []))
  }

  @trail = outer.value
  @loose = ends
}

fn Builder.add_repeat(edit self, name: Str) {
  (_, first_node) =
    @loops.last_where(((other, _)) => other == name) else fail @malformed(:unknown_loop(name))
  if first_node == @flow.nodes.size { fail @malformed(:empty_loop(name)) }
  @tie_loose_edges(first_node)
}

fn Builder.add_node(edit self) -> NodeId {
  claim result == old @flow.nodes.size and @flow.nodes.size == result + 1
  claim @extends(old self) and @flow.nodes[result].exits.is_empty()

  node = @flow.nodes.size
  @flow.nodes.push(Node { exits: [], trail: @trail })
  @tie_loose_edges(node)
  node
}

fn Builder.add_edge(edit self, node: NodeId, message: Message<Role, Label>) {
  proved require node < @flow.nodes.size and every exit in @flow.nodes[node].exits {
    @flow.edges[exit].message.from == message.from and @flow.edges[exit].message != message
  }

  if message.from == message.to { fail @malformed(:message_to_self(message)) }

  edge = @flow.edges.size
  @flow.edges.push(Edge { source: node, message, target: node })
  @flow.nodes[node].exits.push(edge)
  @loose.push(edge)
}

fn Builder.tie_loose_edges(edit self, target: NodeId) {
  proved require target < @flow.nodes.size
  claim @extends(old self) and identical(@flow.nodes, old @flow.nodes)

  for edge in @loose { @flow.edges[edge].target = target }
  @loose.clear()
}

fn Builder.malformed(self, take flaw: Flaw<Role, Label>) -> Malformed<Role, Label> {
  Malformed { place: @trail.place(), flaw }
}
