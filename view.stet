// What one role knows about where the conversation is. It sees only the messages that it sends or
// receives, so any number of others may have gone by since its last one.
import ./description { Message, Name }
import ./flow { EdgeId, Flow, NodeId }
import ./machine { Event }

// Returns what a message is to a role, or none if it's hidden from that role.
pub fn event_of<Role: Name, Label: Name>(
  role: Role,
  message: Message<Role, Label>,
) -> Event<Role, Label>? {
  if message.from == role { return :send(message.to, message.label) }
  if message.to == role { return :receive(message.from, message.label) }
  none
}

pub data View {
  // The nodes that the conversation may be at. Each lists those that lead to it by a hidden
  // message.
  nodes: Map<NodeId, List<NodeId>>,

  // The exits of those nodes that the role sees, in increasing order. One is the role's next event.
  visible: List<EdgeId>,
}

// Returns the role's view when its last event led to one of the seeds.
pub fn look<Role: Name, Label: Name>(flow: Flow<Role, Label>, role: Role, seeds: [NodeId]) -> View {
  var view = View { nodes: Map(), visible: [] }, done = 0
  for seed in seeds { view.nodes[seed] = [] }
  while done < view.nodes.size {
    for exit in flow.nodes[view.nodes.key_at(done)].exits {
      edge = flow.edges[exit]
      if edge.message.involves(role) {
        view.visible.push(exit)
      } else {
        view.nodes.get_or_insert(edge.target, []).push(edge.source)
      }
    }

    done += 1
  }

  view.visible.sort()
  view
}

// Returns a node in view from which no hidden messages lead to any of the goals, if there is one.
pub fn View.node_cut_off_from<Role, Label>(
  self,
  flow: Flow<Role, Label>,
  goals: [EdgeId],
) -> NodeId? {
  var leading = Set.of(goals.map(goal => flow.edges[goal].source)), done = 0
  while done < leading.size {
    leading.extend(@nodes[leading.key_at(done)])
    done += 1
  }

  for node, _ in @nodes {
    if not leading.has(node) { return node }
  }

  none
}

// Groups edges that the role sees by what they are to it.
pub fn by_event<Role: Name, Label: Name>(
  flow: Flow<Role, Label>,
  role: Role,
  visible: [EdgeId],
) -> Map<Event<Role, Label>, List<EdgeId>> {
  var groups = Map<Event<Role, Label>, List<EdgeId>>()
  for edge in visible {
    event = event_of(role, flow.edges[edge].message) else panic("the role sees a visible edge")
    groups.get_or_insert(event, []).push(edge)
  }

  groups
}
