// A lane is one role's way through a graph that has forks. It's the same graph, with extra messages
// called cues that lead into the parts and out again, so it can be projected like any other.
//
// A role that's in at most one of a fork's parts takes its own first and then the others, by cues
// that it doesn't see. A role that's in several sends a cue to pick one share, and another when
// that share is over. A role may only send what's right wherever the conversation is, so it has to
// know when the step has begun and when each share is over.
//
// Each share is in the lane just once, so their machines add up. Only the search for races has to
// know that they all run, and it goes by the forks and not by the cues.
import ./description { Message, Name }
import ./flow { Edge, EdgeId, Flow, Fork, ForkId, NodeId, Part }

// In a lane, a role is its position among the roles. These two are extra, and exchange the cues.
pub type Actor = Int

const stage: Actor = -1
const wings: Actor = -2

// Its lane goes through every part in turn.
pub const bystander: Actor = -3

// A lane's labels.
pub type Token =
  // One of the description's messages, by its position among them.
  | message(Size)
  // The role begins its share of the part with this index.
  | share(ForkId, Size)
  // One of this many shares is over.
  | join(ForkId, Size)
  | hidden

pub type Lane = Flow<Actor, Token>

// What all the roles' lanes have in common.
pub type Lanes<Role: Name, Label: Name> {
  messages: Set<Message<Role, Label>>,
  pub readonly actors: Set<Actor>,
  without_cues: Lane,

  // For each node, those that lead straight to it, by a message or by a fork.
  earlier: List<List<NodeId>>,
}

pub fn Lanes.new(graph: Flow<Role, Label>, roles: Set<Role>) -> Lanes<Role, Label> {
  messages = Set.of(graph.edges.map(edge => edge.message))
  numbered = graph.edges.map(edge => Message<Actor, Token> {
    from: position_in(roles, edge.message.from),
    to: position_in(roles, edge.message.to),
    label: :message(position_in(messages, edge.message)),
  })

  Lanes {
    messages,
    actors: Set.of(numbered.flat_map(message => [message.from, message.to]) + [stage, wings]),
    without_cues: flow.with_messages(graph, numbered),
    earlier: earlier_nodes(graph),
  }
}

// Returns the message that a token stands for, or none for a cue.
pub fn Lanes.message(self, token: Token) -> Message<Role, Label>? {
  :message(position) = token else return none
  @messages.key_at(position)
}

// The way on from a fork's node, or from the end of a part.
type Cue = split(ForkId, List<(Size, NodeId)>) | join(ForkId, Size, NodeId) | hidden(NodeId)

pub fn Lanes.of(self, actor: Actor) -> Lane {
  var lane = @without_cues, own = List<EdgeId>()
  for id, edge in lane.edges {
    if edge.message.involves(actor) { own.push(id) }
  }

  needed = @leading_to(own)
  var cues = Map<NodeId, Cue>()
  for id, fork in lane.forks { add_cues(edit cues, id, fork, own, needed) }

  for source, cue in cues {
    match cue {
      :split(fork, shares) => for (index, target) in shares {
        message = Message<Actor, Token> { from: actor, to: stage, label: :share(fork, index) }
        lane.add_edge(Edge { source, message, target })
      }
      :join(fork, count, target) => {
        message = Message<Actor, Token> { from: actor, to: stage, label: :join(fork, count) }
        lane.add_edge(Edge { source, message, target })
      }
      :hidden(target) => {
        message = Message<Actor, Token> { from: wings, to: stage, label: :hidden }
        lane.add_edge(Edge { source, message, target })
      }
    }
  }

  lane
}

// `own` is the role's edges in order, and `needed` the nodes from which one of them can be reached.
fn add_cues(
  edit cues: Map<NodeId, Cue>,
  id: ForkId,
  fork: Fork,
  own: [EdgeId],
  needed: Set<NodeId>,
) {
  var shares = List<(Size, NodeId)>(), ends = List<NodeId>(), others = List<Part>()
  for index, each in fork.parts {
    first_own = own.get(own.partition_point(edge => edge < each.edges.from))
    if first_own is some(edge) and each.edges.has(edge) {
      shares.push((index, each.first))
      ends.push(each.end)
    } else {
      others.push(each)
    }
  }

  is_split = shares.size > 1
  if shares is [(_, first)] { cues[fork.node] = :hidden(first) }
  if is_split { cues[fork.node] = :split(id, shares) }

  // With nothing to go on to, a share that's over needn't be told from one that has been left
  // behind.
  var next = fork.next else return
  if is_split and not needed.has(next) { return }

  // The other parts are passed through, since one of them may turn out never to end.
  for other in reverse others {
    cues[other.end] = :hidden(next)
    next = other.first
  }

  last = ends.pop() else fork.node
  for end in ends { cues[end] = :hidden(last) }
  cues[last] = if is_split { :join(id, shares.size, next) } else { :hidden(next) }
}

// Returns the nodes from which one of the edges can be reached.
fn Lanes.leading_to(self, edges: [EdgeId]) -> Set<NodeId> {
  var nodes = Set.of(edges.map(edge => @without_cues.edges[edge].source)), done = 0
  while done < nodes.size {
    nodes.extend(@earlier[nodes.key_at(done)])
    done += 1
  }

  nodes
}

fn earlier_nodes<Role: Name, Label: Name>(graph: Flow<Role, Label>) -> List<List<NodeId>> {
  var earlier = List.filled(graph.nodes.size, List<NodeId>())
  for edge in graph.edges { earlier[edge.target].push(edge.source) }
  for fork in graph.forks {
    for each in fork.parts { earlier[each.first].push(fork.node) }
    next = fork.next else continue
    earlier[next].push(fork.node)
    for each in fork.parts { earlier[next].push(each.end) }
  }

  earlier
}

pub fn position_in<Item: Name>(items: Set<Item>, item: Item) -> Size {
  items.position(item) else panic("it's one of them")
}
