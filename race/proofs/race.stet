// Why no state has a race, if the search finds none.
part of race

spec fn Waits.has(self, edge: EdgeId, state: Int) -> Bool {
  @states_by_edge.get(edge) is some(ids) and ids.has(state)
}

// Each state that's listed has the edge, and the senders that it's said to.
spec fn Waits.is_sound<Role: Name, Label: Name>(
  self,
  flow: Flow<Role, Label>,
  roles: Set<Role>,
  states: [List<EdgeId>],
) -> Bool {
  (every edge, ids in @states_by_edge {
    edge < flow.edges.size and every id in ids {
      @senders.has(id) and id < states.size and states[id].has(edge)
    }
  })
    and every id, senders in @senders {
      id < states.size and every role in roles {
        is_in(roles, senders, role) == any edge in states[id] {
          edge < flow.edges.size and flow.edges[edge].message.from == role
        }
      }
    }
}

// The state is listed for each of its edges, unless they all have the same sender.
spec fn Waits.lists<Role: Name, Label: Name>(
  self,
  flow: Flow<Role, Label>,
  state: Int,
  next_edges: [EdgeId],
) -> Bool {
  are_edges(flow, next_edges) and every edge in next_edges {
    @has(edge, state) or every other in next_edges {
      flow.edges[other].message.from == flow.edges[edge].message.from
    }
  }
}

proof fn waits_are_safe<Role: Name, Label: Name>(
  flow: Flow<Role, Label>,
  roles: Set<Role>,
  states: [List<EdgeId>],
  waits: Waits,
  state: StateId,
) {
  require flow.is_among(roles), state < states.size
  require waits.is_sound(flow, roles, states), waits.lists(flow, state, states[state])
  require every edge, ids in waits.states_by_edge {
    every id in ids { outruns(flow, roles, edge, waits.senders[id], []) }
  }

  claim has_no_race(flow, states[state])

  prove every awaited in states[state] {
    conflict.is_safe_to_await(flow, states[state], awaited)
  } by {
    if waits.has(awaited, state) {
      prove outruns(flow, roles, awaited, waits.senders[state], [])
      prove every other in states[state] {
        is_in(roles, waits.senders[state], flow.edges[other].message.from)
      }
    }
  }
}

// A state that has none of the rivals that its group's search found has none at all.
proof fn is_cleared<Role: Name, Label: Name>(
  flow: Flow<Role, Label>,
  roles: Set<Role>,
  awaited: EdgeId,
  everyone: BitSet,
  rivals: [Role],
  senders: BitSet,
) {
  require outruns(flow, roles, awaited, everyone, rivals)
  require every bit: Int { not senders.has(bit) or everyone.has(bit) }
  require every rival in rivals { not is_in(roles, senders, rival) }
  claim outruns(flow, roles, awaited, senders, [])
}
