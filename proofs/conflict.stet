// Why each event suits each node in view, if there's no conflict.
part of conflict

// The edges aren't a mix of sends and receives, and each send is allowed wherever another is.
pub spec fn agree<Role: Name, Label: Name>(
  flow: Flow<Role, Label>,
  role: Role,
  next_edges: [EdgeId],
) -> Bool {
  has_same_sends(flow, role, next_edges) and every one in next_edges {
    every other in next_edges {
      one < flow.edges.size
        and other < flow.edges.size
        and (flow.edges[one].message.from != role or flow.edges[other].message.to != role)
    }
  }
}

spec fn has_same_sends<Role: Name, Label: Name>(
  flow: Flow<Role, Label>,
  role: Role,
  next_edges: [EdgeId],
) -> Bool {
  every one in next_edges {
    every other in next_edges {
      one < flow.edges.size
        and other < flow.edges.size
        and (flow.edges[one].message.from != role
          or flow.edges[other].message.from != role
          or flow.next(flow.edges[other].source, flow.edges[one].message) is not none)
    }
  }
}

pub spec fn are_edges<Role: Name, Label: Name>(flow: Flow<Role, Label>, edges: [EdgeId]) -> Bool {
  every edge in edges { edge < flow.edges.size }
}

// None of the edges' senders can overtake another.
pub spec fn has_no_race<Role: Name, Label: Name>(
  flow: Flow<Role, Label>,
  next_edges: [EdgeId],
) -> Bool {
  every awaited in next_edges { is_safe_to_await(flow, next_edges, awaited) }
}

pub spec fn is_safe_to_await<Role: Name, Label: Name>(
  flow: Flow<Role, Label>,
  next_edges: [EdgeId],
  awaited: EdgeId,
) -> Bool {
  awaited < flow.edges.size and every other in next_edges {
    other < flow.edges.size
      and (flow.edges[other].message.from == flow.edges[awaited].message.from
        or cannot_overtake(flow, flow.edges[awaited], flow.edges[other].message.from))
  }
}

// From every node in view, the role is needed if it is from any.
pub spec fn is_settled<Role: Name, Label: Name>(
  flow: Flow<Role, Label>,
  role: Role,
  seen: View,
) -> Bool {
  seen.visible.is_empty() or every node, _ in seen.nodes { reaches(flow, role, node, seen.visible) }
}

pub proof fn event_suits<Role: Name, Label: Name>(
  flow: Flow<Role, Label>,
  role: Role,
  seen: View,
  node: NodeId,
  id: EdgeId,
) {
  require seen.is_closed(flow, role), seen.is_sound(flow, role), seen.nodes.has(node)
  require is_settled(flow, role, seen), agree(flow, role, seen.visible), seen.visible.has(id)
  require has_no_race(flow, seen.visible)
  claim id < flow.edges.size
    and view.event_of(role, flow.edges[id].message) is some(event)
    and suits(flow, role, node, event)

  reaching_is_needed(flow, role, seen, node)
  prove every exit, edge in flow.edges {
    if edge.source == node and edge.message.involves(role) { seen.visible.has(exit) }
  }
}

proof fn reaching_is_needed<Role: Name, Label: Name>(
  flow: Flow<Role, Label>,
  role: Role,
  seen: View,
  node: NodeId,
) {
  require seen.is_sound(flow, role), reaches(flow, role, node, seen.visible)
  claim is_needed(flow, role, node)

  goal = seen.visible.first_where(each => leads(flow, role, node, [], flow.edges[each].source))
    else return
  view.then_edge(flow, role, node, [], goal)
}

proof fn cut_off_is_not_needed<Role: Name, Label: Name>(
  flow: Flow<Role, Label>,
  role: Role,
  seen: View,
  node: NodeId,
) {
  require seen.is_closed(flow, role),
    seen.nodes.has(node),
    not reaches(flow, role, node, seen.visible)
  claim not is_needed(flow, role, node)

  prove every run: Run<Role, Label> {
    if flow.after(node, run.messages) is not none { events_of(role, run.messages).is_empty() }
  } by {
    view.sees_nothing(flow, role, seen, node, run.messages)
  }
}
