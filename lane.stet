// A lane is one role's way through a graph that has forks. It's the same graph, with extra messages
// called cues that lead into the parts and out again, so it can be projected like any other.
//
// A role that's in at most one of a fork's parts takes its own first and then the others, by cues
// that it doesn't see. A role that's in several sends a cue to pick one share, and another when
// that share is over. A role may only send what's right wherever the conversation is, so it has to
// know when the step has begun and when each share is over.
//
// Each share is in the lane just once, so their machines add up. Only the search for races has to
// know that they all run, and it goes by the forks and not by the cues.
part proofs/lane

import ./description { Message, Name }
import ./flow { Edge, EdgeId, Flow, Fork, ForkId, NodeId, Part, position_in, start }
import ./machine { Event }

// In a lane, a role is its position among the roles. These two are extra, and exchange the cues.
pub type Actor = Int

const stage: Actor = -1
const wings: Actor = -2

// Its lane goes through every part in turn.
pub const bystander: Actor = -3

// A lane's labels.
pub type Token =
  // One of the description's messages, by its position among them.
  | message(Size)
  // The role begins this one of its shares.
  | share(ForkId, Size)
  // One of this many shares is over.
  | join(ForkId, Size)
  | hidden

pub fn token_of(event: Event<Actor, Token>) -> Token {
  match event {
    :send(_, token) | :receive(_, token) => token
  }
}

pub type Lane = Flow<Actor, Token>

const hidden_cue = Message<Actor, Token> { from: wings, to: stage, label: :hidden }

// What all the roles' lanes have in common.
pub type Lanes<Role: Name, Label: Name> {
  pub readonly roles: Set<Role>,
  pub readonly actors: Set<Actor>,
  messages: Set<Message<Role, Label>>,
  without_cues: Lane,

  // For each node, those that lead straight to it, by a message or by a fork.
  earlier: List<List<NodeId>>,
}
  claim every actor in wings..@roles.size { @actors.has(actor) }
  claim every message in @messages { @roles.has(message.from) and @roles.has(message.to) }
  claim start < @without_cues.nodes.size and is_graph(@earlier, @without_cues.nodes.size)
  claim every edge in @without_cues.edges { is_numbered(edge.message, @roles.size, @messages.size) }

// The lane has the graph's nodes, and each of its messages is the description's or a cue.
pub spec fn Lanes.has_lane(self, lane: Lane, actor: Actor) -> Bool {
  lane.nodes.size == @without_cues.nodes.size and every edge in lane.edges {
    is_numbered(edge.message, @roles.size, @messages.size)
      or edge.message == hidden_cue
      or (edge.message.from == actor
        and edge.message.to == stage
        and edge.message.label is not :message(_))
  }
}

// The token is a cue, or there's a message that it stands for.
pub spec fn Lanes.knows(self, token: Token) -> Bool {
  if token is :message(position) { position < @messages.size } else { true }
}

internal fn Lanes.new(graph: Flow<Role, Label>, take roles: Set<Role>) -> Lanes<Role, Label> {
  proved require start < graph.nodes.size and graph.is_among(roles)
  claim never panics
  claim terminates
  claim identical(result.roles, old roles)

  messages = Set.of(graph.edges.map(edge => edge.message))
  numbered = graph.edges.map(edge => Message<Actor, Token> {
    from: position_in(roles, edge.message.from),
    to: position_in(roles, edge.message.to),
    label: :message(position_in(messages, edge.message)),
  })

  var actors = Set<Actor>()
  for actor in wings..roles.size { actors.add(actor) }

  without_cues = flow.with_messages(graph, numbered)
  Lanes { roles, actors, messages, without_cues, earlier: earlier_nodes(graph) }
}

// Returns the message that a token stands for, or none for a cue.
internal fn Lanes.message(self, token: Token) -> Message<Role, Label>? {
  proved require @knows(token)

  :message(position) = token else return none
  @messages.key_at(position)
}

// The way on from a fork's node, or from the end of a part.
type Cue = split(ForkId, List<NodeId>) | join(ForkId, Size, NodeId) | hidden(NodeId)

internal fn Lanes.of(self, actor: Actor) -> Lane {
  proved require actor != stage
  claim never panics
  claim terminates
  claim @has_lane(result, actor)

  var lane = @without_cues, own = List<EdgeId>()
  for id, edge in lane.edges {
    if edge.message.involves(actor) { own.push(id) }
  }

  needed = @leading_to(own)
  var cues = Map<NodeId, Cue>()
  for id, fork in lane.forks {
    add_cues(edit cues, id, fork, own, needed, proof_only(lane.nodes.size))
  }

  for source in 0..lane.nodes.size {
    invariant @has_lane(lane, actor)

    if lane.nodes[source].exits.size > 0 { continue }
    match cues.get(source) else continue {
      :split(fork, targets) => for index, target in targets {
        invariant every exit in lane.nodes[source].exits {
          lane.edges[exit].message is Message { from, label: :share(_, earlier), .. }
            and from == actor
            and earlier < index
        }

        message = Message<Actor, Token> { from: actor, to: stage, label: :share(fork, index) }
        lane.add_edge(Edge { source, message, target })
      }
      :join(fork, count, target) => {
        message = Message<Actor, Token> { from: actor, to: stage, label: :join(fork, count) }
        lane.add_edge(Edge { source, message, target })
      }
      :hidden(target) => lane.add_edge(Edge { source, message: hidden_cue, target })
    }
  }

  lane
}

// `own` is the role's edges in order, and `needed` the nodes from which one of them can be reached.
fn add_cues(
  edit cues: Map<NodeId, Cue>,
  id: ForkId,
  fork: Fork,
  own: [EdgeId],
  needed: Set<NodeId>,
  nodes: ProofOnly<Size>,
) {
  proved require fork.is_within(nodes) and every _, cue in cues { cue.is_within(nodes) }
  claim every _, cue in cues { cue.is_within(nodes) }

  var firsts = List<NodeId>(), ends = List<NodeId>(), others = List<Part>()
  for each in fork.parts {
    invariant (every first in firsts { first < nodes }) and every end in ends { end < nodes }
    invariant every other in others { other.first < nodes }

    first_own = own.get(own.partition_point(edge => edge < each.edges.from))
    if first_own is some(edge) and each.edges.has(edge) {
      firsts.push(each.first)
      ends.push(each.end)
    } else {
      others.push(each)
    }
  }

  is_split = firsts.size > 1
  if firsts is [first] { cues[fork.node] = :hidden(first) }
  if is_split { cues[fork.node] = :split(id, firsts) }

  // With nothing to go on to, a share that's over needn't be told from one that has been left
  // behind.
  var next = fork.next else return
  if is_split and not needed.has(next) { return }

  // The other parts are passed through, since one of them may turn out never to end.
  for other in reverse others {
    invariant next < nodes and every _, cue in cues { cue.is_within(nodes) }

    cues[other.end] = :hidden(next)
    next = other.first
  }

  last = ends.pop() else fork.node
  for end in ends {
    invariant every _, cue in cues { cue.is_within(nodes) }

    cues[end] = :hidden(last)
  }

  cues[last] = if is_split { :join(id, firsts.size, next) } else { :hidden(next) }
}

// Returns the nodes from which one of the edges can be reached.
fn Lanes.leading_to(self, edges: [EdgeId]) -> Set<NodeId> {
  proved require every edge in edges { edge < @without_cues.edges.size }
  claim never panics
  claim terminates

  var nodes = Set.of(edges.map(edge => @without_cues.edges[edge].source)), done = 0
  while done < nodes.size {
    invariant every node in nodes { node < @earlier.size }
    decreases @earlier.size - done

    proof @without_cues.has_few_nodes(nodes.keys())
    nodes.extend(@earlier[nodes.key_at(done)])
    done += 1
  }

  nodes
}

fn earlier_nodes<Role: Name, Label: Name>(graph: Flow<Role, Label>) -> List<List<NodeId>> {
  claim is_graph(result, graph.nodes.size)

  var earlier = List.filled(graph.nodes.size, List<NodeId>())
  for edge in graph.edges { earlier[edge.target].push(edge.source) }
  for fork in graph.forks {
    for each in fork.parts { earlier[each.first].push(fork.node) }
    next = fork.next else continue
    earlier[next].push(fork.node)
    for each in fork.parts { earlier[next].push(each.end) }
  }

  earlier
}
