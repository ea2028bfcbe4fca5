// Why each event suits each node in view, if there's no conflict.
part of conflict

// The edges aren't a mix of sends and receives, and each send is allowed wherever another is.
pub spec fn agree<Role: Name, Label: Name>(
  flow: Flow<Role, Label>,
  role: Role,
  next_edges: [EdgeId],
) -> Bool {
  has_same_sends(flow, role, next_edges) and every one in next_edges {
    every other in next_edges {
      one < flow.edges.size
        and other < flow.edges.size
        and (flow.edges[one].message.from != role or flow.edges[other].message.to != role)
    }
  }
}

spec fn has_same_sends<Role: Name, Label: Name>(
  flow: Flow<Role, Label>,
  role: Role,
  next_edges: [EdgeId],
) -> Bool {
  every one in next_edges {
    every other in next_edges {
      one < flow.edges.size
        and other < flow.edges.size
        and (flow.edges[one].message.from != role
          or flow.edges[other].message.from != role
          or flow.next(flow.edges[other].source, flow.edges[one].message) is not none)
    }
  }
}

pub spec fn are_edges<Role: Name, Label: Name>(flow: Flow<Role, Label>, edges: [EdgeId]) -> Bool {
  every edge in edges { edge < flow.edges.size }
}

// None of the edges' senders can overtake another.
pub spec fn has_no_race<Role: Name, Label: Name>(
  flow: Flow<Role, Label>,
  next_edges: [EdgeId],
) -> Bool {
  every awaited in next_edges { is_safe_to_await(flow, next_edges, awaited) }
}

spec fn Waits.has(self, edge: EdgeId, state: Int) -> Bool {
  @states_by_edge.get(edge) is some(ids) and ids.has(state)
}

// Each state that's listed has the edge, and the senders that it's said to.
spec fn Waits.is_sound<Role: Name, Label: Name>(
  self,
  flow: Flow<Role, Label>,
  roles: Set<Role>,
  states: [List<EdgeId>],
) -> Bool {
  (every edge, ids in @states_by_edge {
    edge < flow.edges.size and every id in ids {
      @senders.has(id) and id < states.size and states[id].has(edge)
    }
  })
    and every id, senders in @senders {
      id < states.size and every role in roles {
        is_in(roles, senders, role) == any edge in states[id] {
          edge < flow.edges.size and flow.edges[edge].message.from == role
        }
      }
    }
}

// The state is listed for each of its edges, unless they all have the same sender.
spec fn Waits.lists<Role: Name, Label: Name>(
  self,
  flow: Flow<Role, Label>,
  state: Int,
  next_edges: [EdgeId],
) -> Bool {
  are_edges(flow, next_edges) and every edge in next_edges {
    @has(edge, state) or every other in next_edges {
      flow.edges[other].message.from == flow.edges[edge].message.from
    }
  }
}

proof fn waits_are_safe<Role: Name, Label: Name>(
  flow: Flow<Role, Label>,
  roles: Set<Role>,
  states: [List<EdgeId>],
  waits: Waits,
  state: StateId,
) {
  require flow.is_among(roles), state < states.size
  require waits.is_sound(flow, roles, states), waits.lists(flow, state, states[state])
  require every edge, ids in waits.states_by_edge {
    every id in ids { outruns(flow, roles, edge, waits.senders[id], []) }
  }

  claim has_no_race(flow, states[state])

  prove every awaited in states[state] { is_safe_to_await(flow, states[state], awaited) } by {
    if waits.has(awaited, state) {
      prove outruns(flow, roles, awaited, waits.senders[state], [])
      prove every other in states[state] {
        is_in(roles, waits.senders[state], flow.edges[other].message.from)
      }
    }
  }
}

// A state that has none of the rivals that its group's search found has none at all.
proof fn is_cleared<Role: Name, Label: Name>(
  flow: Flow<Role, Label>,
  roles: Set<Role>,
  awaited: EdgeId,
  everyone: BitSet,
  rivals: [Role],
  senders: BitSet,
) {
  require outruns(flow, roles, awaited, everyone, rivals)
  require every bit: Int { not senders.has(bit) or everyone.has(bit) }
  require every rival in rivals { not is_in(roles, senders, rival) }
  claim outruns(flow, roles, awaited, senders, [])
}

spec fn is_safe_to_await<Role: Name, Label: Name>(
  flow: Flow<Role, Label>,
  next_edges: [EdgeId],
  awaited: EdgeId,
) -> Bool {
  awaited < flow.edges.size and every other in next_edges {
    other < flow.edges.size
      and (flow.edges[other].message.from == flow.edges[awaited].message.from
        or cannot_overtake(flow, flow.edges[awaited], flow.edges[other].message.from))
  }
}

// From every node in view, the role is needed if it is from any.
pub spec fn is_settled<Role: Name, Label: Name>(
  flow: Flow<Role, Label>,
  role: Role,
  seen: View,
) -> Bool {
  seen.visible.is_empty() or every node, _ in seen.nodes { reaches(flow, role, node, seen.visible) }
}

pub proof fn event_suits<Role: Name, Label: Name>(
  flow: Flow<Role, Label>,
  role: Role,
  seen: View,
  node: NodeId,
  id: EdgeId,
) {
  require seen.is_closed(flow, role), seen.is_sound(flow, role), seen.nodes.has(node)
  require is_settled(flow, role, seen), agree(flow, role, seen.visible), seen.visible.has(id)
  require has_no_race(flow, seen.visible)
  claim id < flow.edges.size
    and view.event_of(role, flow.edges[id].message) is some(event)
    and suits(flow, role, node, event)

  reaching_is_needed(flow, role, seen, node)
  prove every exit, edge in flow.edges {
    if edge.source == node and edge.message.involves(role) { seen.visible.has(exit) }
  }
}

proof fn reaching_is_needed<Role: Name, Label: Name>(
  flow: Flow<Role, Label>,
  role: Role,
  seen: View,
  node: NodeId,
) {
  require seen.is_sound(flow, role), reaches(flow, role, node, seen.visible)
  claim is_needed(flow, role, node)

  goal = seen.visible.first_where(each => leads(flow, role, node, [], flow.edges[each].source))
    else return
  view.then_edge(flow, role, node, [], goal)
}

proof fn cut_off_is_not_needed<Role: Name, Label: Name>(
  flow: Flow<Role, Label>,
  role: Role,
  seen: View,
  node: NodeId,
) {
  require seen.is_closed(flow, role),
    seen.nodes.has(node),
    not reaches(flow, role, node, seen.visible)
  claim not is_needed(flow, role, node)

  prove every run: Run<Role, Label> {
    if flow.after(node, run.messages) is not none { events_of(role, run.messages).is_empty() }
  } by {
    view.sees_nothing(flow, role, seen, node, run.messages)
  }
}
