// Turns a description into a graph, whose nodes are the points that the whole conversation can be
// at and whose edges are its messages. Loops become cycles, and the branches of a choice join again
// after it, so the graph is no larger than the description.
import ./description { Branch, Flaw, Malformed, Message, Name, Place, Step }

// An index into a Flow's nodes.
pub type NodeId = Size

// An index into a Flow's edges.
pub type EdgeId = Size

pub const start: NodeId = 0

// A message has one exit, a choice has one for each branch in order, and the end has none. All the
// exits of a node have the same sender.
pub data Node { exits: List<EdgeId>, trail: Trail }

// A Place, held from the inside out, so that the steps of a deeply nested description share what
// their places have in common.
pub type Trail = top | inside(Frozen<Trail>, Size)

pub fn Trail.place(self) -> Place {
  var place: Place = [], rest = self
  while rest is :inside(outer, index) {
    place.push(index)
    rest = outer.value
  }

  place.reverse()
  place
}

pub data Edge<Role, Label> { source: NodeId, message: Message<Role, Label>, target: NodeId }

pub data Flow<Role, Label> { nodes: List<Node>, edges: List<Edge<Role, Label>> }

pub fn build<Role: Name, Label: Name>(steps: [Step<Role, Label>]) -> Flow<Role, Label> {
  var builder = Builder<Role, Label> { flow: Flow { nodes: [], edges: [] } }
  builder.add_steps(steps)
  _ = builder.add_node()
  take builder.flow
}

// Returns the roles in the order in which the description first mentions them.
pub fn Flow.roles<Role: Name, Label>(self) -> Set<Role> {
  var roles = Set<Role>()
  for edge in @edges {
    roles.add(edge.message.from)
    roles.add(edge.message.to)
  }

  roles
}

// Whether the edges form a path that begins at the node.
pub spec fn Flow.allows(self, node: NodeId, run: [EdgeId]) -> Bool {
  first = run.first() else return true
  node < @nodes.size
    and @nodes[node].exits.has(first)
    and first < @edges.size
    and @allows(@edges[first].target, run[1..])
}

type Builder<Role: Name, Label: Name> {
  flow: Flow<Role, Label>,

  // The edges that lead to whatever comes next. Their targets are set when that's known.
  loose: List<EdgeId> = [],

  // The enclosing loops, outermost first. Each starts at the first node that's added inside it.
  loops: List<(Text, NodeId)> = [],
  trail: Trail = :top,
}

fn Builder.add_steps(edit self, steps: [Step<Role, Label>]) {
  outer = Frozen.of(@trail)
  for index, step in steps {
    @trail = :inside(outer, index)
    if @loose.is_empty() and not @flow.nodes.is_empty() { fail @malformed(:unreachable_step) }

    match step {
      :message(from, to, label) => @add_edge(@add_node(), Message { from, to, label })
      :choice(chooser, branches) => @add_choice(chooser, branches)
      :loop(name, body) => {
        @loops.push((name, @flow.nodes.size))
        @add_steps(body)
        _ = @loops.pop()
      }
      :repeat(name) => @add_repeat(name)
    }
  }

  @trail = outer.value
}

fn Builder.add_choice(edit self, chooser: Role, branches: [Branch<Role, Label>]) {
  if branches.is_empty() { fail @malformed(:no_branches) }

  node = @add_node()
  var openings = Set<Message<Role, Label>>(), ends = List<EdgeId>()
  outer = Frozen.of(@trail)
  for index, branch in branches {
    @trail = :inside(outer, index)
    opening = Message { from: chooser, to: branch.to, label: branch.label }
    if not openings.add(opening) { fail @malformed(:duplicate_branch(opening)) }
    @add_edge(node, opening)
    @add_steps(branch.steps)
    ends.append(replace(edit @loose, []))
  }

  @trail = outer.value
  @loose = ends
}

fn Builder.add_repeat(edit self, name: Str) {
  (_, first_node) =
    @loops.last_where(((other, _)) => other == name) else fail @malformed(:unknown_loop(name))
  if first_node == @flow.nodes.size { fail @malformed(:empty_loop(name)) }
  @tie_loose_edges(first_node)
}

fn Builder.add_node(edit self) -> NodeId {
  node = @flow.nodes.size
  @flow.nodes.push(Node { exits: [], trail: @trail })
  @tie_loose_edges(node)
  node
}

fn Builder.add_edge(edit self, node: NodeId, message: Message<Role, Label>) {
  if message.from == message.to { fail @malformed(:message_to_self(message)) }

  edge = @flow.edges.size
  @flow.edges.push(Edge { source: node, message, target: node })
  @flow.nodes[node].exits.push(edge)
  @loose.push(edge)
}

fn Builder.tie_loose_edges(edit self, target: NodeId) {
  for edge in @loose { @flow.edges[edge].target = target }
  @loose.clear()
}

fn Builder.malformed(self, take flaw: Flaw<Role, Label>) -> Malformed<Role, Label> {
  Malformed { place: @trail.place(), flaw }
}
