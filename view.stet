// What one role knows about where the conversation is. It sees only the messages that it sends or
// receives, so any number of others may have gone by since its last one.
part proofs/view

import ./description { Message, Name }
import ./flow { EdgeId, Flow, NodeId }
import ./machine { Event }

// Returns what a message is to a role, or none if it's hidden from that role.
pub fn event_of<Role: Name, Label: Name>(
  role: Role,
  message: Message<Role, Label>,
) -> Event<Role, Label>? {
  if message.from == role { return :send(message.to, message.label) }
  if message.to == role { return :receive(message.from, message.label) }
  none
}

pub data View {
  // The nodes that the conversation may be at. Each lists those that lead to it by a hidden
  // message.
  nodes: Map<NodeId, List<NodeId>>,

  // The exits of those nodes that the role sees, in increasing order. One is the role's next event.
  visible: List<EdgeId>,
}

// Returns the role's view when its last event led to one of the seeds.
pub fn look<Role: Name, Label: Name>(flow: Flow<Role, Label>, role: Role, seeds: [NodeId]) -> View {
  claim result.is_closed(flow, role) and every seed in seeds { result.nodes.has(seed) }

  var view = View { nodes: Map(), visible: [] }, done = 0
  for at, seed in seeds {
    invariant every earlier in seeds[..at] { view.nodes.has(earlier) }

    view.nodes[seed] = []
  }

  while done < view.nodes.size {
    invariant every seed in seeds { view.nodes.has(seed) }

    // Each exit of a node that's done is either listed as visible or stays in view.
    invariant every i in 0..done { view.has_exits_of(flow, role, view.nodes.key_at(i)) }

    node = view.nodes.key_at(done)
    for at, exit in flow.nodes[node].exits {
      invariant done < view.nodes.size and view.nodes.key_at(done) == node
      invariant every i in 0..done { view.has_exits_of(flow, role, view.nodes.key_at(i)) }
      invariant every i in 0..at { view.has_edge(flow, role, flow.nodes[node].exits[i]) }

      edge = flow.edges[exit]
      if edge.message.involves(role) {
        view.visible.push(exit)
      } else {
        view.nodes.get_or_insert(edge.target, []).push(edge.source)
      }
    }

    done += 1
  }

  prove every node, _ in view.nodes { view.has_exits_of(flow, role, node) }
  view.visible.sort()
  view
}

// Returns a node in view from which no hidden messages lead to any of the goals, if there is one.
pub fn View.node_cut_off_from<Role: Name, Label: Name>(
  self,
  flow: Flow<Role, Label>,
  goals: [EdgeId],
) -> NodeId? {
  var leading = Set.of(goals.map(goal => flow.edges[goal].source)), done = 0
  while done < leading.size {
    leading.extend(@nodes[leading.key_at(done)])
    done += 1
  }

  for node, _ in @nodes {
    if not leading.has(node) { return node }
  }

  none
}

// Groups edges that the role sees by what they are to it.
pub fn by_event<Role: Name, Label: Name>(
  flow: Flow<Role, Label>,
  role: Role,
  visible: [EdgeId],
) -> Map<Event<Role, Label>, List<EdgeId>> {
  claim every edge in visible { is_grouped(flow, role, result, edge) }

  var groups = Map<Event<Role, Label>, List<EdgeId>>()
  for at, edge in visible {
    invariant every earlier in visible[..at] { is_grouped(flow, role, groups, earlier) }

    event = event_of(role, flow.edges[edge].message) else panic("the role sees a visible edge")
    groups.get_or_insert(event, []).push(edge)
  }

  groups
}

// The edge is listed under the event that it is to the role.
pub spec fn is_grouped<Role: Name, Label: Name>(
  flow: Flow<Role, Label>,
  role: Role,
  groups: Map<Event<Role, Label>, List<EdgeId>>,
  edge: EdgeId,
) -> Bool {
  edge < flow.edges.size
    and event_of(role, flow.edges[edge].message) is some(event)
    and groups.get(event) is some(group)
    and group.has(edge)
}

// The conversation can't leave the view without the role seeing it.
pub spec fn View.is_closed<Role: Name, Label: Name>(
  self,
  flow: Flow<Role, Label>,
  role: Role,
) -> Bool {
  every node, _ in @nodes { @has_exits_of(flow, role, node) }
}
