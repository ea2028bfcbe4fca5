// Derives a role's machine from the conversation's graph, by the subset construction: a state
// stands for all the edges that could be the role's next event. Branches therefore merge for as
// long as they look the same to the role.
import ./description { Name }
import ./flow { EdgeId, Flow, NodeId, start }
import ./machine { Machine, State, StateId }
import ./view

pub fn machine_for<Role: Name, Label: Name>(
  flow: Flow<Role, Label>,
  role: Role,
) -> Machine<Role, Label> {
  var found = Found {}, states = List<State<Role, Label>>()
  _ = found.state_at(flow, role, [start])
  while states.size < found.next_edges.size {
    var state: State<Role, Label> = Map()
    for event, edges in view.by_event(flow, role, found.next_edges.key_at(states.size)) {
      state[event] = found.state_at(flow, role, targets(flow, edges))
    }

    states.push(state)
  }

  machine.from_states(role, states)
}

// The states that have been found so far.
type Found {
  // For each state, in order, the edges that could be the role's next event.
  next_edges: Set<List<EdgeId>> = Set(),

  // Saves looking from the same nodes twice.
  by_seeds: Map<List<NodeId>, StateId> = Map(),
}

// Returns the state that the role is in when its last event led to one of the seeds.
fn Found.state_at<Role: Name, Label: Name>(
  edit self,
  flow: Flow<Role, Label>,
  role: Role,
  seeds: [NodeId],
) -> StateId {
  if @by_seeds.get(seeds) is some(state) { return state }

  seen = view.look(flow, role, seeds)
  state = @next_edges.position(seen.visible) else @next_edges.size
  @next_edges.add(seen.visible)
  @by_seeds[seeds] = state
  state
}

fn targets<Role, Label>(flow: Flow<Role, Label>, edges: [EdgeId]) -> List<NodeId> {
  var nodes = edges.map(edge => flow.edges[edge].target)
  nodes.sort()
  nodes.dedup()
  nodes
}
