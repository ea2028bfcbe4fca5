// Why a machine accepts every run: its state always tracks the node that the conversation is at.
part of projection

// Whatever the role sees next from this node, the state has it among its edges.
spec fn Found.tracks(
  self,
  flow: Flow<Role, Label>,
  role: Role,
  state: StateId,
  node: NodeId,
) -> Bool {
  state < @next_edges.size and view.covers(flow, role, @next_edges.key_at(state), node)
}

spec fn Found.tracks_target(
  self,
  flow: Flow<Role, Label>,
  role: Role,
  state: StateId,
  edge: EdgeId,
) -> Bool {
  edge < flow.edges.size and @tracks(flow, role, state, flow.edges[edge].target)
}

// The remembered answers are right.
spec fn Found.is_sound(self, flow: Flow<Role, Label>, role: Role) -> Bool {
  every seeds, state in @by_seeds {
    state < @next_edges.size and every seed in seeds { @tracks(flow, role, state, seed) }
  }
}

// States keep their numbers as more are found.
spec fn Found.extends(self, before: Found<Role, Label>) -> Bool {
  before.next_edges.size <= @next_edges.size and every id in 0..before.next_edges.size {
    identical(@next_edges.key_at(id), before.next_edges.key_at(id))
  }
}

// Each of a state's edges has a transition, to a state that tracks where the edge leads.
spec fn Found.is_complete(
  self,
  flow: Flow<Role, Label>,
  role: Role,
  id: StateId,
  state: State<Role, Label>,
) -> Bool {
  id < @next_edges.size
    and (every _, next in state { next < @next_edges.size })
    and every edge in @next_edges.key_at(id) {
      edge < flow.edges.size
        and view.event_of(role, flow.edges[edge].message) is some(event)
        and state.get(event) is some(next)
        and @tracks_target(flow, role, next, edge)
    }
}

proof fn run_is_accepted<Role: Name, Label: Name>(
  flow: Flow<Role, Label>,
  role: Role,
  found: Found<Role, Label>,
  states: [State<Role, Label>],
  id: StateId,
  node: NodeId,
  run: List<EdgeId>,
) {
  require id < states.size and states.size == found.next_edges.size
  require every other, state in states { found.is_complete(flow, role, other, state) }
  require flow.allows(node, run), view.foresees(flow, role, found.next_edges.key_at(id), run)
  claim accepts(flow, role, states, id, run)
  decreases run.size

  first = run.first() else return
  edge = flow.edges[first]
  if view.event_of(role, edge.message) is some(event) {
    if states[id].get(event) is some(next) {
      // The transition keeps track of the run, so the rest of it is foreseen too.
      prove found.is_complete(flow, role, id, states[id]) and found.next_edges.key_at(id).has(first)
      prove found.tracks(flow, role, next, edge.target)
      covered_run_is_foreseen(flow, role, found.next_edges.key_at(next), edge.target, run[1..])
      run_is_accepted(flow, role, found, states, next, edge.target, run[1..])
    }
  } else {
    run_is_accepted(flow, role, found, states, id, edge.target, run[1..])
  }
}

proof fn covered_run_is_foreseen<Role: Name, Label: Name>(
  flow: Flow<Role, Label>,
  role: Role,
  listed: [EdgeId],
  node: NodeId,
  run: List<EdgeId>,
) {
  require view.covers(flow, role, listed, node), flow.allows(node, run)
  claim view.foresees(flow, role, listed, run)
}
