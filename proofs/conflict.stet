// Why each event suits each node in view, if there's no conflict.
part of conflict

// The edges aren't a mix of sends and receives.
pub spec fn agree<Role: Name, Label: Name>(
  flow: Flow<Role, Label>,
  role: Role,
  next_edges: [EdgeId],
) -> Bool {
  every one in next_edges {
    every other in next_edges {
      one < flow.edges.size
        and other < flow.edges.size
        and (flow.edges[one].message.from != role or flow.edges[other].message.to != role)
    }
  }
}

pub spec fn are_edges<Role: Name, Label: Name>(flow: Flow<Role, Label>, edges: [EdgeId]) -> Bool {
  every edge in edges { edge < flow.edges.size }
}

// None of the edges' senders can overtake another.
pub spec fn has_no_race<Role: Name, Label: Name>(
  flow: Flow<Role, Label>,
  next_edges: [EdgeId],
) -> Bool {
  every awaited in next_edges { is_safe_to_await(flow, next_edges, awaited) }
}

// The awaited edge is listed with each of the state's other senders.
spec fn lists_rivals<Role: Name, Label: Name>(
  flow: Flow<Role, Label>,
  roles: Set<Role>,
  contested: Map<EdgeId, BitSet>,
  next_edges: [EdgeId],
  awaited: EdgeId,
) -> Bool {
  awaited < flow.edges.size and every other in next_edges {
    other < flow.edges.size
      and (flow.edges[other].message.from == flow.edges[awaited].message.from
        or (contested.get(awaited) is some(senders)
          and is_in(roles, senders, flow.edges[other].message.from)))
  }
}

spec fn is_safe_to_await<Role: Name, Label: Name>(
  flow: Flow<Role, Label>,
  next_edges: [EdgeId],
  awaited: EdgeId,
) -> Bool {
  awaited < flow.edges.size and every other in next_edges {
    other < flow.edges.size
      and (flow.edges[other].message.from == flow.edges[awaited].message.from
        or cannot_overtake(flow, flow.edges[awaited], flow.edges[other].message.from))
  }
}

// From every node in view, the role is needed if it is from any, and can make each of its sends.
pub spec fn is_settled<Role: Name, Label: Name>(
  flow: Flow<Role, Label>,
  role: Role,
  seen: View,
) -> Bool {
  (seen.visible.is_empty()
      or every node, _ in seen.nodes { reaches(flow, role, node, seen.visible) })
    and every edge in seen.visible { is_safe_to_send(flow, role, seen, edge) }
}

spec fn is_safe_to_send<Role: Name, Label: Name>(
  flow: Flow<Role, Label>,
  role: Role,
  seen: View,
  id: EdgeId,
) -> Bool {
  id < flow.edges.size
    and (flow.edges[id].message.from != role or every node, _ in seen.nodes {
      any edge in flow.edges {
        edge.message == flow.edges[id].message and leads(flow, role, node, [], edge.source)
      }
    })
}

pub proof fn event_suits<Role: Name, Label: Name>(
  flow: Flow<Role, Label>,
  role: Role,
  seen: View,
  node: NodeId,
  id: EdgeId,
) {
  require seen.is_closed(flow, role), seen.is_sound(flow, role), seen.nodes.has(node)
  require is_settled(flow, role, seen), agree(flow, role, seen.visible), seen.visible.has(id)
  require has_no_race(flow, seen.visible)
  claim id < flow.edges.size
    and view.event_of(role, flow.edges[id].message) is some(event)
    and suits(flow, role, node, event)

  reaching_is_needed(flow, role, seen, node)
  prove every exit, edge in flow.edges {
    if edge.source == node and edge.message.involves(role) { seen.visible.has(exit) }
  }

  prove every exit, edge in flow.edges {
    if edge.source == node and edge.message.from == role {
      flow.next(node, flow.edges[id].message) is not none
    }
  } by {
    prove every other in flow.edges {
      if leads(flow, role, node, [], other.source) { other.source == node }
    } by {
      sender_is_waited_for(flow, role, exit, other.source)
    }
  }
}

proof fn reaching_is_needed<Role: Name, Label: Name>(
  flow: Flow<Role, Label>,
  role: Role,
  seen: View,
  node: NodeId,
) {
  require seen.is_sound(flow, role), reaches(flow, role, node, seen.visible)
  claim is_needed(flow, role, node)

  goal = seen.visible.first_where(each => leads(flow, role, node, [], flow.edges[each].source))
    else return
  view.then_edge(flow, role, node, [], goal)
}

// Nothing happens behind the role's back while it's the role's turn to send.
proof fn sender_is_waited_for<Role: Name, Label: Name>(
  flow: Flow<Role, Label>,
  role: Role,
  id: EdgeId,
  to: NodeId,
) {
  require id < flow.edges.size, flow.edges[id].message.from == role
  require leads(flow, role, flow.edges[id].source, [], to)
  claim to == flow.edges[id].source

  prove every run: Run<Role, Label> {
    if flow.after(flow.edges[id].source, run.messages) is not none and run.messages.size > 0 {
      events_of(role, run.messages).size > 0
    }
  } by {
    sender_goes_first(flow, role, id, run.messages)
  }
}

proof fn sender_goes_first<Role: Name, Label: Name>(
  flow: Flow<Role, Label>,
  role: Role,
  id: EdgeId,
  run: [Message<Role, Label>],
) {
  require id < flow.edges.size, flow.edges[id].message.from == role
  claim if flow.after(flow.edges[id].source, run) is not none and run.size > 0 {
    events_of(role, run).size > 0
  }

  if run.size > 0 { sender_goes_first(flow, role, id, run[..run.size - 1]) }
}

proof fn cut_off_is_not_needed<Role: Name, Label: Name>(
  flow: Flow<Role, Label>,
  role: Role,
  seen: View,
  node: NodeId,
) {
  require seen.is_closed(flow, role),
    seen.nodes.has(node),
    not reaches(flow, role, node, seen.visible)
  claim not is_needed(flow, role, node)

  prove every run: Run<Role, Label> {
    if flow.after(node, run.messages) is not none { events_of(role, run.messages).is_empty() }
  } by {
    view.sees_nothing(flow, role, seen, node, run.messages)
  }
}
