// Why a machine accepts every run: its state always tracks the node that the conversation is at.
part of projection

// The node is in one of the views that the state stands for.
spec fn Found.tracks(
  self,
  flow: Flow<Role, Label>,
  role: Role,
  state: StateId,
  node: NodeId,
) -> Bool {
  state < @next_edges.size and covers(flow, role, @next_edges.key_at(state), node)
}

spec fn covers<Role: Name, Label: Name>(
  flow: Flow<Role, Label>,
  role: Role,
  next_edges: List<EdgeId>,
  node: NodeId,
) -> Bool {
  any seen: View {
    seen.visible == next_edges and seen.nodes.has(node) and is_checked(flow, role, seen)
  }
}

spec fn is_checked<Role: Name, Label: Name>(
  flow: Flow<Role, Label>,
  role: Role,
  seen: View,
) -> Bool {
  seen.is_closed(flow, role) and seen.is_sound(flow, role) and conflict.is_settled(flow, role, seen)
}

spec fn Found.tracks_target(
  self,
  flow: Flow<Role, Label>,
  role: Role,
  state: StateId,
  edge: EdgeId,
) -> Bool {
  edge < flow.edges.size and @tracks(flow, role, state, flow.edges[edge].target)
}

// No state has a conflict, each one's edges can follow its history, and the remembered answers are
// right.
spec fn Found.is_sound(self, flow: Flow<Role, Label>, role: Role) -> Bool {
  start < flow.nodes.size
    and (every edges in @next_edges { conflict.agree(flow, role, edges) })
    and (every id, history in @histories {
      every edge in @next_edges.key_at(id) {
        edge < flow.edges.size
          and flow.edges[edge].message.involves(role)
          and leads(flow, role, start, history, flow.edges[edge].source)
      }
    })
    and every seeds, state in @by_seeds {
      state < @next_edges.size and every seed in seeds { @tracks(flow, role, state, seed) }
    }
}

spec fn is_before<Role: Name, Label: Name>(arrival: Arrival<Role, Label>?, id: Int) -> Bool {
  if arrival is some(step) { step.from < id } else { true }
}

spec fn history_of<Role: Name, Label: Name>(
  histories: [[Event<Role, Label>]],
  arrival: Arrival<Role, Label>?,
) -> [Event<Role, Label>] {
  require is_before(arrival, histories.size)

  if arrival is some(step) { histories[step.from] + [step.event] } else { [] }
}

// States keep their numbers as more are found.
spec fn Found.extends(self, before: Found<Role, Label>) -> Bool {
  before.histories.is_prefix_of(@histories)
    and before.next_edges.size <= @next_edges.size
    and every id in 0..before.next_edges.size {
      identical(@next_edges.key_at(id), before.next_edges.key_at(id))
    }
}

// Each of a state's edges has a transition, to a state that tracks where the edge leads. It has no
// others.
spec fn Found.is_complete(
  self,
  flow: Flow<Role, Label>,
  role: Role,
  id: StateId,
  state: State<Role, Label>,
) -> Bool {
  id < @next_edges.size
    and (every event, next in state {
      next < @next_edges.size and any edge in @next_edges.key_at(id) {
        edge < flow.edges.size and view.event_of(role, flow.edges[edge].message) == event
      }
    })
    and every edge in @next_edges.key_at(id) {
      edge < flow.edges.size
        and view.event_of(role, flow.edges[edge].message) is some(event)
        and state.get(event) is some(next)
        and @tracks_target(flow, role, next, edge)
    }
}

proof fn run_is_followed<Role: Name, Label: Name>(
  flow: Flow<Role, Label>,
  role: Role,
  found: Found<Role, Label>,
  states: [State<Role, Label>],
  run: [Message<Role, Label>],
) {
  require states.size == found.next_edges.size, found.tracks(flow, role, 0, start)
  require found.is_sound(flow, role)
  require every edges in found.next_edges { conflict.has_no_race(flow, edges) }
  require every id, state in states { found.is_complete(flow, role, id, state) }
  claim follows(flow, role, states, run)

  run_is_tracked(flow, role, found, states, run)
  node = flow.after(start, run) else return
  id = state_after(states, events_of(role, run)) else return
  prove every edge in found.next_edges.key_at(id) {
    edge < flow.edges.size
      and view.event_of(role, flow.edges[edge].message) is some(event)
      and conflict.suits(flow, role, node, event)
  } by {
    covered_node_is_suited(flow, role, found.next_edges.key_at(id), node, edge)
  }
}

proof fn covered_node_is_suited<Role: Name, Label: Name>(
  flow: Flow<Role, Label>,
  role: Role,
  next_edges: List<EdgeId>,
  node: NodeId,
  edge: EdgeId,
) {
  require covers(flow, role, next_edges, node),
    conflict.agree(flow, role, next_edges),
    conflict.has_no_race(flow, next_edges),
    next_edges.has(edge)
  claim edge < flow.edges.size
    and view.event_of(role, flow.edges[edge].message) is some(event)
    and conflict.suits(flow, role, node, event)

  prove every seen: View {
    if seen.visible == next_edges and seen.nodes.has(node) and is_checked(flow, role, seen) {
      view.event_of(role, flow.edges[edge].message) is some(event)
        and conflict.suits(flow, role, node, event)
    }
  } by {
    conflict.event_suits(flow, role, seen, node, edge)
  }
}

proof fn run_is_tracked<Role: Name, Label: Name>(
  flow: Flow<Role, Label>,
  role: Role,
  found: Found<Role, Label>,
  states: [State<Role, Label>],
  run: [Message<Role, Label>],
) {
  require states.size == found.next_edges.size, found.tracks(flow, role, 0, start)
  require every id, state in states { found.is_complete(flow, role, id, state) }
  claim if flow.after(start, run) is some(node) {
    state_after(states, events_of(role, run)) is some(id) and found.tracks(flow, role, id, node)
  }

  last = run.last() else return
  earlier = run[..run.size - 1]
  run_is_tracked(flow, role, found, states, earlier)
  source = flow.after(start, earlier) else return
  id = state_after(states, events_of(role, earlier)) else return
  target = flow.next(source, last) else return
  edge = flow.edges.find(Edge { source, message: last, target }) else return
  edge_is_covered(flow, role, found.next_edges.key_at(id), edge)
}

proof fn edge_is_covered<Role: Name, Label: Name>(
  flow: Flow<Role, Label>,
  role: Role,
  next_edges: List<EdgeId>,
  edge: EdgeId,
) {
  require edge < flow.edges.size, covers(flow, role, next_edges, flow.edges[edge].source)
  claim if flow.edges[edge].message.involves(role) {
    next_edges.has(edge)
  } else {
    covers(flow, role, next_edges, flow.edges[edge].target)
  }
}
