// What one role knows about where the conversation is. It sees only the messages that it sends or
// receives, so any number of others may have gone by since its last one.
part proofs/view

import ./description { Message, Name }
import ./flow { Edge, EdgeId, Flow, NodeId }
import ./machine { Event }
import ./runs { Run, events_of }

// Returns what a message is to a role, or none if it's hidden from that role.
pub fn event_of<Role: Name, Label: Name>(
  role: Role,
  message: Message<Role, Label>,
) -> Event<Role, Label>? {
  if message.from == role { return :send(message.to, message.label) }
  if message.to == role { return :receive(message.from, message.label) }
  none
}

pub data View {
  // The nodes that the conversation may be at. Each lists those that lead to it by a hidden
  // message.
  nodes: Map<NodeId, List<NodeId>>,

  // The exits of those nodes that the role sees, in increasing order. One is the role's next event.
  visible: List<EdgeId>,
}

// Returns the role's view when its last event led to one of the seeds.
internal fn look<Role: Name, Label: Name>(
  flow: Flow<Role, Label>,
  role: Role,
  seeds: [NodeId],
) -> View {
  proved require every seed in seeds { seed < flow.nodes.size }
  claim never panics
  claim terminates
  claim result.is_closed(flow, role) and result.is_sound(flow, role)
  claim every seed in seeds { result.nodes.has(seed) }
  claim every node, _ in result.nodes {
    any seed in seeds { leads(flow, role, seed, [], node) }
  }

  var view = View { nodes: Map(), visible: [] }, done = 0
  for at, seed in seeds {
    invariant every earlier in seeds[..at] { view.nodes.has(earlier) }
    invariant every node, sources in view.nodes { seeds.has(node) and sources.is_empty() }

    view.nodes[seed] = []
  }

  prove every seed in seeds { leads(flow, role, seed, [], seed) } by { stays(flow, role, seed) }
  while done < view.nodes.size {
    invariant view.is_sound(flow, role) and view.comes_from(flow, role, seeds)

    // Each exit of a node that's done is either listed as visible or stays in view.
    invariant every i in 0..done { view.has_exits_of(flow, role, view.nodes.key_at(i)) }

    decreases flow.nodes.size - done

    proof flow.has_few_nodes(view.nodes.keys())
    node = view.nodes.key_at(done)
    for at, exit in flow.nodes[node].exits {
      invariant done < view.nodes.size and view.nodes.key_at(done) == node
      invariant view.is_sound(flow, role) and view.comes_from(flow, role, seeds)
      invariant every i in 0..done { view.has_exits_of(flow, role, view.nodes.key_at(i)) }
      invariant every i in 0..at { view.has_edge(flow, role, flow.nodes[node].exits[i]) }

      edge = flow.edges[exit]
      if edge.message.involves(role) {
        view.visible.push(exit)
      } else {
        prove every seed in seeds {
          if leads(flow, role, seed, [], node) { leads(flow, role, seed, [], edge.target) }
        } by {
          then_edge(flow, role, seed, [], exit)
        }

        view.nodes.get_or_insert(edge.target, []).push(edge.source)
      }
    }

    done += 1
  }

  view.visible.sort()
  view
}

// Returns a node in view from which no hidden messages lead to a visible edge, if there is one.
internal fn View.cut_off_node<Role: Name, Label: Name>(
  self,
  flow: Flow<Role, Label>,
  role: ProofOnly<Role>,
) -> NodeId? {
  proved require @is_closed(flow, role) and @is_sound(flow, role)
  claim never panics
  claim terminates
  claim if result is some(node) {
    @nodes.has(node) and not reaches(flow, role, node, @visible)
  } else {
    every node, _ in @nodes { reaches(flow, role, node, @visible) }
  }

  var leading = Set.of(@visible.map(goal => flow.edges[goal].source)), done = 0
  prove every node in leading { reaches(flow, role, node, @visible) } by { stays(flow, role, node) }
  while done < leading.size {
    invariant every goal in @visible { leading.has(flow.edges[goal].source) }
    invariant every node in leading { @nodes.has(node) and reaches(flow, role, node, @visible) }
    invariant every i in 0..done {
      every source in @nodes[leading.key_at(i)] { leading.has(source) }
    }

    decreases flow.nodes.size - done

    proof flow.has_few_nodes(leading.keys())
    prove every source in @nodes[leading.key_at(done)] {
      reaches(flow, role, source, @visible)
    } by {
      source_reaches(flow, role, source, leading.key_at(done), @visible)
    }

    leading.extend(@nodes[leading.key_at(done)])
    done += 1
  }

  prove every node in leading {
    every source in @nodes[node] { leading.has(source) }
  }

  for node, _ in @nodes {
    if not leading.has(node) {
      proof is_cut_off(flow, role, self, leading, node, @visible)
      return node
    }
  }

  none
}

// Groups edges that the role sees by what they are to it.
internal fn by_event<Role: Name, Label: Name>(
  flow: Flow<Role, Label>,
  role: Role,
  visible: [EdgeId],
) -> Map<Event<Role, Label>, List<EdgeId>> {
  proved require every edge in visible {
    edge < flow.edges.size and flow.edges[edge].message.involves(role)
  }

  claim never panics
  claim every edge in visible { is_grouped(flow, role, result, edge) }
  claim every event, group in result { is_group(flow, role, visible, event, group) }

  var groups = Map<Event<Role, Label>, List<EdgeId>>()
  for at, edge in visible {
    invariant every earlier in visible[..at] { is_grouped(flow, role, groups, earlier) }
    invariant every event, group in groups { is_group(flow, role, visible, event, group) }

    event = event_of(role, flow.edges[edge].message) else panic("the role sees a visible edge")
    groups.get_or_insert(event, []).push(edge)
  }

  groups
}

// The edge is listed under the event that it is to the role.
pub spec fn is_grouped<Role: Name, Label: Name>(
  flow: Flow<Role, Label>,
  role: Role,
  groups: Map<Event<Role, Label>, List<EdgeId>>,
  edge: EdgeId,
) -> Bool {
  edge < flow.edges.size
    and event_of(role, flow.edges[edge].message) is some(event)
    and groups.get(event) is some(group)
    and group.has(edge)
}

// The group has some of the visible edges, all of which are this event to the role.
pub spec fn is_group<Role: Name, Label: Name>(
  flow: Flow<Role, Label>,
  role: Role,
  visible: [EdgeId],
  event: Event<Role, Label>,
  group: [EdgeId],
) -> Bool {
  group.size > 0 and every edge in group {
    visible.has(edge)
      and edge < flow.edges.size
      and event_of(role, flow.edges[edge].message) == event
  }
}

// The conversation can't leave the view without the role seeing it.
pub spec fn View.is_closed<Role: Name, Label: Name>(
  self,
  flow: Flow<Role, Label>,
  role: Role,
) -> Bool {
  every node, _ in @nodes { @has_exits_of(flow, role, node) }
}

// All that the view lists is in the graph.
pub spec fn View.is_sound<Role: Name, Label: Name>(
  self,
  flow: Flow<Role, Label>,
  role: Role,
) -> Bool {
  (every id in @visible {
    id < flow.edges.size
      and flow.edges[id].message.involves(role)
      and @nodes.has(flow.edges[id].source)
  })
    and every node, sources in @nodes {
      node < flow.nodes.size and every source in sources {
        @nodes.has(source) and is_hidden_step(flow, role, source, node)
      }
    }
}

// Some path from one node to the other looks like these events to the role.
pub spec fn leads<Role: Name, Label: Name>(
  flow: Flow<Role, Label>,
  role: Role,
  from: NodeId,
  events: [Event<Role, Label>],
  to: NodeId,
) -> Bool {
  opaque
  any run: Run<Role, Label> {
    flow.after(from, run.messages) == to and events_of(role, run.messages) == events
  }
}

// One of the goals can be the first edge that the role sees after the node.
pub spec fn reaches<Role: Name, Label: Name>(
  flow: Flow<Role, Label>,
  role: Role,
  node: NodeId,
  goals: [EdgeId],
) -> Bool {
  any goal in goals {
    goal < flow.edges.size and leads(flow, role, node, [], flow.edges[goal].source)
  }
}
