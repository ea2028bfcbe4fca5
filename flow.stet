// Turns a description into a graph, whose nodes are the points that the whole conversation can be
// at and whose edges are its messages. Loops become cycles, and the branches of a choice join again
// after it, so the graph is no larger than the description. Parts that run side by side each have
// their own nodes, which a fork ties to the rest.
part proofs/flow

import ./description { Branch, Flaw, Malformed, Message, Name, Place, Step }
import ./runs { Rest, Run }

// An index into a Flow's nodes.
pub type NodeId = Size

// An index into a Flow's edges.
pub type EdgeId = Size

// An index into a Flow's forks.
pub type ForkId = Size

pub const start: NodeId = 0

// A message's node has one exit, and a choice's has one for each branch in order, all with the same
// sender. Three kinds of node have none: the conversation's end, a fork's node and a part's end.
// The way on from those last two is in their Fork, though a lane gives them exits too.
pub data Node { exits: List<EdgeId>, trail: Trail }

// A Place, held from the inside out, so that the steps of a deeply nested description share what
// their places have in common.
pub type Trail = top | inside(Frozen<Trail>, Size)

pub fn Trail.place(self) -> Place {
  var place: Place = [], rest = self
  while rest is :inside(outer, index) {
    place.push(index)
    rest = outer.value
  }

  place.reverse()
  place
}

pub data Edge<Role, Label> { source: NodeId, message: Message<Role, Label>, target: NodeId }

// A side-by-side step. No message leads from its node into a part, or from a part's end to `next`.
pub data Fork {
  node: NodeId,
  parts: List<Part> = [],

  // Where the later steps begin, or none if some part has no way to end.
  next: NodeId? = none,
}

// The ends of a fork's parts are numbered together, after all the other nodes in those parts.
pub data Part { first: NodeId, end: NodeId, edges: EdgeRange }

pub data EdgeRange { from: EdgeId, until: EdgeId }

pub fn EdgeRange.has(self, edge: EdgeId) -> Bool { @from <= edge < @until }

pub type Flow<Role: Name, Label: Name> {
  pub readonly nodes: List<Node>,
  pub readonly edges: List<Edge<Role, Label>>,
  pub readonly forks: List<Fork> = [],

  // The fork that each of these nodes begins, or ends a part of.
  pub readonly fork_at: Map<NodeId, ForkId> = Map(),
}
  // A node's exits are the edges that start at it.
  claim every id, node in @nodes {
    every exit in node.exits { exit < @edges.size and @edges[exit].source == id }
  }

  claim every id, edge in @edges {
    edge.source < @nodes.size
      and @nodes[edge.source].exits.has(id)
      and edge.target < @nodes.size
      and edge.message.from != edge.message.to
  }

  // One role picks the way out of a node, and its message says which way that was.
  claim every i, one in @edges {
    every j, other in @edges {
      if one.source == other.source {
        one.message.from == other.message.from and (i == j or one.message != other.message)
      }
    }
  }

  // A fork ties nodes together.
  claim every fork in @forks { fork.is_within(@nodes.size) }
  claim every _, fork in @fork_at { fork < @forks.size }

pub spec fn Fork.is_within(self, nodes: Int) -> Bool {
  @node < nodes
    and (if @next is some(next) { next < nodes } else { true })
    and every each in @parts { each.first < nodes and each.end < nodes }
}

pub fn build<Role: Name, Label: Name>(steps: [Step<Role, Label>]) -> Flow<Role, Label> {
  claim never panics except ["deep recursion"]
  claim terminates
  claim if succeeds { start < result.nodes.size }
  claim if succeeds and runs.is_sequential(steps) { result.forks.is_empty() }
  claim if succeeds and result.forks.is_empty() { result.has_runs_of(steps) }

  var builder = Builder<Role, Label> {
    flow: Flow { nodes: [], edges: [] },
    whole: proof_only(:steps(steps, :nothing)),
  }

  builder.add_steps(steps, proof_only(:nothing))
  _ = builder.add_node(proof_only(:nothing))
  prove every run: Run<Role, Label> {
    if builder.flow.forks.is_empty() {
      (builder.flow.after(start, run.messages) is not none) == runs.allows(steps, run.messages)
    }
  } by {
    follows_description(builder, steps, run.messages)
  }

  take builder.flow
}

// A search that visits each node once has only so many to visit.
pub proof fn Flow.has_few_nodes(self, nodes: [NodeId]) {
  require nodes.all_distinct(node => node), every node in nodes { node < @nodes.size }
  claim nodes.size <= @nodes.size

  pigeonhole_in_range(nodes, node => Int(node), 0, @nodes.size)
}

// The graph allows exactly the runs that the description does.
pub spec fn Flow.has_runs_of(self, steps: [Step<Role, Label>]) -> Bool {
  every run: Run<Role, Label> {
    (@after(start, run.messages) is not none) == runs.allows(steps, run.messages)
  }
}

// Where some messages lead from a node, or none if there's no such path.
pub spec fn Flow.after(self, node: NodeId, run: [Message<Role, Label>]) -> NodeId? {
  last = run.last() else return node
  @next(try @after(node, run[..run.size - 1]), last)
}

pub spec fn Flow.next(self, node: NodeId, message: Message<Role, Label>) -> NodeId? {
  opaque

  claim every edge in @edges {
    if edge.source == node and edge.message == message { result == edge.target }
  }

  claim if result is some(target) { @edges.has(Edge { source: node, message, target }) }

  @edges.first_where(edge => edge.source == node and edge.message == message)?.target
}

// Every sender and receiver is one of these.
pub spec fn Flow.is_among(self, roles: Set<Role>) -> Bool {
  every edge in @edges { roles.has(edge.message.from) and roles.has(edge.message.to) }
}

// Returns the roles in the order in which the description first mentions them.
pub fn Flow.roles(self) -> Set<Role> {
  claim every role: Role {
    result.has(role) == any edge in @edges { edge.message.involves(role) }
  }

  var roles = Set<Role>()
  for edge in @edges {
    roles.add(edge.message.from)
    roles.add(edge.message.to)
  }

  roles
}

// Numbers a role or a message, for code that holds those as bits or as indexes.
internal fn position_in<Item: Name>(items: Set<Item>, item: Item) -> Size {
  proved require items.has(item)

  items.position(item) else panic("it's one of them")
}

// Returns the same graph with another message on each edge.
internal fn with_messages<Role: Name, Label: Name, NewRole: Name, NewLabel: Name>(
  flow: Flow<Role, Label>,
  messages: [Message<NewRole, NewLabel>],
) -> Flow<NewRole, NewLabel> {
  proved require messages.size == flow.edges.size
  proved require every message in messages { message.from != message.to }
  proved require every i, one in flow.edges {
    every j, other in flow.edges {
      (one.message.from != other.message.from or messages[i].from == messages[j].from)
        and (one.message == other.message or messages[i] != messages[j])
    }
  }

  claim result.nodes.size == flow.nodes.size
  claim every edge in result.edges { messages.has(edge.message) }

  edges = List.filled_by(flow.edges.size, id => Edge {
    source: flow.edges[id].source,
    message: messages[id],
    target: flow.edges[id].target,
  })

  Flow { nodes: flow.nodes, edges, forks: flow.forks, fork_at: flow.fork_at }
}

internal fn Flow.add_edge(edit self, take edge: Edge<Role, Label>) {
  proved require edge.source < @nodes.size and edge.target < @nodes.size
  proved require edge.message.from != edge.message.to
  proved require every exit in @nodes[edge.source].exits {
    @edges[exit].message.from == edge.message.from and @edges[exit].message != edge.message
  }

  @nodes[edge.source].exits.push(@edges.size)
  @edges.push(edge)
}

type Builder<Role: Name, Label: Name> {
  flow: Flow<Role, Label>,

  // The edges that lead to whatever comes next. Their targets are set when that's known.
  loose: List<EdgeId> = [],

  // The same for forks.
  loose_forks: List<ForkId> = [],

  // The enclosing loops and parts, outermost first.
  loops: List<Loop<Role, Label>> = [],
  parts: List<OpenPart> = [],

  // The latest edge inside any part from each sender to each receiver.
  queues: Map<(Role, Role), EdgeId> = Map(),
  trail: Trail = :top,

  // For the proof: the whole description, and what's left of it at each node.
  whole: ProofOnly<Rest<Role, Label>>,
  points: ProofOnly<List<Rest<Role, Label>>> = proof_only([]),
}
  claim @points.size == @flow.nodes.size
  claim every edge in @loose { edge < @flow.edges.size }
  claim every enclosing in @loops { enclosing.first_node <= @flow.nodes.size }
  claim every fork in @loose_forks { fork < @flow.forks.size }
  claim @has_forks() or @parts.is_empty()

// A loop starts at the first node that's added inside it.
data Loop<Role, Label> { name: Text, first_node: NodeId, restart: ProofOnly<Rest<Role, Label>> }

// The edges from `fork_edge` up to `first_edge` are in the earlier parts that run beside this one.
data OpenPart { first_node: NodeId, first_edge: EdgeId, fork_edge: EdgeId }

// `outside` is what follows the steps.
fn Builder.add_steps(edit self, steps: [Step<Role, Label>], outside: ProofOnly<Rest<Role, Label>>) {
  proved require @is_at(:steps(steps, outside))
  claim if succeeds and runs.is_sequential(steps) { @flow.forks.size == old @flow.forks.size }
  claim identical(@whole, old @whole)
  claim if succeeds {
    @extends(old self) and identical(@loops, old @loops) and @is_at(outside)
  }

  claim if succeeds {
    @drops_no_edge(old self, []) and @is_complete_from(old @points.size)
  }

  outer = Frozen.of(@trail)
  for index, step in steps {
    invariant @extends(old self) and identical(@loops, old @loops)
    invariant @is_at(:steps(steps[index..], outside))

    // No edge has been forgotten, and each new node has all its exits.
    invariant @drops_no_edge(old self, []) and @is_complete_from(old @points.size)

    @trail = :inside(outer, index)
    if not @is_reachable() { fail @malformed(:unreachable_step) }

    spec here: Rest<Role, Label> = :steps(steps[index..], outside)
    spec later: Rest<Role, Label> = :steps(steps[index + 1..], outside)
    match step {
      :message(from, to, label) =>
        @add_message(Message { from, to, label }, proof_only(here), proof_only(later))
      :choice(chooser, branches) =>
        @add_choice(chooser, branches, proof_only(here), proof_only(later))
      :loop(name, body) => {
        spec end: Rest<Role, Label> = :loop_end(name, body, later)
        first_node = @flow.nodes.size
        @loops.push(Loop { name, first_node, restart: proof_only(:steps(body, end)) })
        @add_steps(body, proof_only(end))
        _ = @loops.pop()
      }
      :repeat(name) => @add_repeat(name, proof_only(here), proof_only(later))
      :side_by_side(parts) => @add_side_by_side(parts, proof_only(here))
    }
  }

  @trail = outer.value
}

// In this and the next two, `here` is what's left before the step, and `later` what's left after
// it.
fn Builder.add_message(
  edit self,
  message: Message<Role, Label>,
  here: ProofOnly<Rest<Role, Label>>,
  later: ProofOnly<Rest<Role, Label>>,
) {
  proved require @is_at(here) and (@has_forks() or @loose.size > 0 or @points.size == 0)
  proved require is_step(here, :message(message.from, message.to, message.label), later)
  claim @flow.forks.size == old @flow.forks.size
  claim identical(@whole, old @whole)
  claim if succeeds {
    @extends(old self) and identical(@loops, old @loops) and @is_at(later)
  }

  claim if succeeds {
    @drops_no_edge(old self, []) and @is_complete_from(old @points.size)
  }

  @add_edge(@add_node(here), message)
}

fn Builder.add_choice(
  edit self,
  chooser: Role,
  branches: [Branch<Role, Label>],
  here: ProofOnly<Rest<Role, Label>>,
  later: ProofOnly<Rest<Role, Label>>,
) {
  proved require @is_at(here) and (@has_forks() or @loose.size > 0 or @points.size == 0)
  proved require is_step(here, :choice(chooser, branches), later)

  spec is_sequential = every branch in branches { runs.is_sequential(branch.steps) }
  claim if succeeds and is_sequential { @flow.forks.size == old @flow.forks.size }
  claim identical(@whole, old @whole)
  claim if succeeds {
    @extends(old self) and identical(@loops, old @loops) and @is_at(later)
  }

  claim if succeeds {
    @drops_no_edge(old self, []) and @is_complete_from(old @points.size)
  }

  if branches.is_empty() { fail @malformed(:no_branches) }

  node = @add_node(here)
  var openings = Set<Message<Role, Label>>(), ends = List<EdgeId>()
  var fork_ends = List<ForkId>()
  outer = Frozen.of(@trail)
  for index, branch in branches {
    invariant @extends(old self) and identical(@loops, old @loops)
    invariant node < @flow.nodes.size and @points[node] == here
    invariant @loose.is_empty() and @is_at(later)
    invariant every edge in ends { @leads_to(edge, runs.settled(later, true)) }
    invariant every fork in fork_ends { fork < @flow.forks.size }
    invariant if is_sequential { @flow.forks.size == old @flow.forks.size }
    invariant @drops_no_edge(old self, ends) and @is_complete_from(node + 1)
    invariant every exit in @flow.nodes[node].exits {
      @flow.edges[exit].message.from == chooser and openings.has(@flow.edges[exit].message)
    }

    invariant every earlier in branches[..index] {
      message = Message { from: chooser, to: earlier.to, label: earlier.label }
      any edge in @flow.edges { edge.source == node and edge.message == message }
    }

    @trail = :inside(outer, index)
    opening = Message { from: chooser, to: branch.to, label: branch.label }
    if not openings.add(opening) { fail @malformed(:duplicate_branch(opening)) }
    prove runs.next(here, opening) == runs.settled(:steps(branch.steps, later), true)
    @add_edge(node, opening)
    @add_steps(branch.steps, later)
    ends.append(replace(edit @loose, []))
    fork_ends.append(replace(edit @loose_forks, []))
  }

  prove @is_complete(node)
  @trail = outer.value
  @loose = ends
  @loose_forks = fork_ends
}

fn Builder.add_repeat(
  edit self,
  name: Str,
  here: ProofOnly<Rest<Role, Label>>,
  later: ProofOnly<Rest<Role, Label>>,
) {
  proved require @is_at(here) and is_step(here, :repeat(name), later)
  claim @flow.forks.size == old @flow.forks.size
  claim identical(@whole, old @whole)
  claim if succeeds {
    @extends(old self) and identical(@loops, old @loops) and @is_at(later)
  }

  claim if succeeds {
    @drops_no_edge(old self, []) and @points.size == old @points.size
  }

  Loop { first_node, .. } =
    @loops.last_where(other => other.name == name) else fail @malformed(:unknown_loop(name))
  if first_node < @first_node_of_part() { fail @malformed(:repeat_out_of_part(name)) }

  // A side-by-side step adds nodes even if it has no message.
  has_sent = @flow.edges.last() is some(latest) and latest.source >= first_node
  if not has_sent { fail @malformed(:empty_loop(name)) }
  @tie_loose_edges(first_node)
}

// A part whose steps have been added, and what leads to its end.
data BuiltPart { first: NodeId?, edges: EdgeRange, loose: List<EdgeId>, loose_forks: List<ForkId> }

fn Builder.add_side_by_side(
  edit self,
  parts: [List<Step<Role, Label>>],
  here: ProofOnly<Rest<Role, Label>>,
) {
  proved require every edge in @loose { @leads_to(edge, here) }
  claim identical(@whole, old @whole)
  claim if succeeds {
    @has_forks() and @extends(old self) and identical(@loops, old @loops)
  }

  fork = @flow.forks.size
  node = @add_node(here)
  @flow.forks.push(Fork { node })
  @flow.fork_at[node] = fork

  var built = List<BuiltPart>(), can_end = true
  fork_edge = @flow.edges.size
  outer = Frozen.of(@trail)
  for index, steps in parts {
    @trail = :inside(outer, index)
    (first_node, first_edge) = (@flow.nodes.size, @flow.edges.size)
    @parts.push(OpenPart { first_node, first_edge, fork_edge })
    @add_steps(steps, proof_only(:nothing))
    if not @is_reachable() { can_end = false }
    _ = @parts.pop()
    built.push(BuiltPart {
      first: if first_node < @flow.nodes.size { first_node } else { none },
      edges: EdgeRange { from: first_edge, until: @flow.edges.size },
      loose: replace(edit @loose, []),
      loose_forks: replace(edit @loose_forks, []),
    })
  }

  @trail = outer.value
  for each in built {
    invariant every other in built { @has_built(other) }

    @loose = each.loose
    @loose_forks = each.loose_forks
    end = @add_node(proof_only(:nothing))
    @flow.fork_at[end] = fork
    @flow.forks[fork].parts.push(Part { first: each.first else end, end, edges: each.edges })
  }

  if can_end { @loose_forks.push(fork) }
}

// Whether anything leads to what's added next.
fn Builder.is_reachable(self) -> Bool {
  @loose.size > 0 or @loose_forks.size > 0 or @flow.nodes.size == @first_node_of_part()
}

fn Builder.first_node_of_part(self) -> NodeId { @parts.last()?.first_node else start }

fn Builder.add_node(edit self, here: ProofOnly<Rest<Role, Label>>) -> NodeId {
  proved require every edge in @loose { @leads_to(edge, here) }
  claim result == old @flow.nodes.size and @points == old @points + [here]
  claim @flow.forks.size == old @flow.forks.size
  claim @extends(old self) and @flow.nodes[result].exits.is_empty()
  claim @loose.is_empty() and @drops_no_edge(old self, [])
  claim identical(@loops, old @loops) and identical(@whole, old @whole)

  node = @flow.nodes.size
  @flow.nodes.push(Node { exits: [], trail: @trail })
  @points = proof_only(@points + [here])
  @tie_loose_edges(node)
  node
}

fn Builder.add_edge(edit self, node: NodeId, message: Message<Role, Label>) {
  proved require node < @flow.nodes.size and every exit in @flow.nodes[node].exits {
    @flow.edges[exit].message.from == message.from and @flow.edges[exit].message != message
  }

  if message.from == message.to { fail @malformed(:message_to_self(message)) }

  edge = @flow.edges.size
  if @parts.size > 0 {
    // An earlier use of the queue was checked against the ones before it, so the latest is enough.
    if @queues.get((message.from, message.to)) is some(latest)
        and @parts.any(open => open.fork_edge <= latest < open.first_edge) {
      fail @malformed(:shared_queue(message))
    }

    @queues[(message.from, message.to)] = edge
  }

  @flow.add_edge(Edge { source: node, message, target: node })
  @loose.push(edge)
}

fn Builder.tie_loose_edges(edit self, target: NodeId) {
  proved require target < @points.size and every edge in @loose { @leads_to(edge, @points[target]) }

  claim @keeps_edges(old self) and identical(@flow.nodes, old @flow.nodes)
  claim @flow.forks.size == old @flow.forks.size
  claim @loose.is_empty() and @drops_no_edge(old self, [])

  for edge in @loose { @flow.edges[edge].target = target }
  for fork in @loose_forks { @flow.forks[fork].next = target }
  @loose.clear()
  @loose_forks.clear()
}

fn Builder.malformed(self, take flaw: Flaw<Role, Label>) -> Malformed<Role, Label> {
  Malformed { place: @trail.place(), flaw }
}
