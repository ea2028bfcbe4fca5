// Derives a role's machine from the conversation's graph, by the subset construction: a state
// stands for all the edges that could be the role's next event. Branches therefore merge for as
// long as they look the same to the role.
import ./conflict
import ./description { Name }
import ./flow { EdgeId, Flow, NodeId, start }
import ./machine { Event, Machine, State, StateId }
import ./unseen_choice
import ./view

// Fails if the role would have to act on a choice that it wasn't told about.
pub fn machine_for<Role: Name, Label: Name>(
  flow: Flow<Role, Label>,
  role: Role,
) -> Machine<Role, Label> {
  var found = Found<Role, Label> {}, states = List<State<Role, Label>>()
  _ = found.state_at(flow, role, [start], none)
  while states.size < found.next_edges.size {
    invariant 0 < found.next_edges.size and states.size <= found.next_edges.size
    invariant every state in states {
      every _, next in state { next < found.next_edges.size }
    }

    id = states.size
    var state: State<Role, Label> = Map()
    for event, edges in view.by_event(flow, role, found.next_edges.key_at(id)) {
      invariant id < found.next_edges.size
      invariant every other in states {
        every _, next in other { next < found.next_edges.size }
      }

      invariant every _, next in state { next < found.next_edges.size }

      state[event] = found.state_at(flow, role, targets(flow, edges), Arrival { from: id, event })
    }

    states.push(state)
  }

  machine.from_states(role, states)
}

data Arrival<Role, Label> { from: StateId, event: Event<Role, Label> }

// The states that have been found so far.
type Found<Role: Name, Label: Name> {
  // For each state, in order, the edges that could be the role's next event.
  next_edges: Set<List<EdgeId>> = Set(),

  // How each state was first reached. The first has no arrival.
  arrivals: List<Arrival<Role, Label>?> = [],

  // Saves looking from the same nodes twice.
  by_seeds: Map<List<NodeId>, StateId> = Map(),
}
  claim every _, state in @by_seeds { state < @next_edges.size }

// Returns the state that the role is in when its last event led to one of the seeds.
fn Found.state_at(
  edit self,
  flow: Flow<Role, Label>,
  role: Role,
  seeds: [NodeId],
  take arrival: Arrival<Role, Label>?,
) -> StateId {
  claim @next_edges.size >= old @next_edges.size
  claim if succeeds { result < @next_edges.size }

  if @by_seeds.get(seeds) is some(state) { return state }

  seen = view.look(flow, role, seeds)
  known = @next_edges.position(seen.visible)

  // A view is checked even if its state is known, since its nodes may not be the first view's.
  var doubt = conflict.within_view(flow, role, seen)
  if doubt is none and known is none { doubt = conflict.among(flow, role, seen.visible) }
  if doubt is some(futures) {
    fail unseen_choice.explain(flow, role, @history(arrival), futures)
  }

  state = known else @next_edges.size
  if @next_edges.add(seen.visible) { @arrivals.push(arrival) }
  @by_seeds[seeds] = state
  state
}

// Returns the role's events from the start up to an arrival.
fn Found.history(self, take arrival: Arrival<Role, Label>?) -> List<Event<Role, Label>> {
  var events = List<Event<Role, Label>>(), last = arrival
  while last is some(step) {
    events.push(step.event)
    last = @arrivals[step.from]
  }

  events.reverse()
  events
}

fn targets<Role, Label>(flow: Flow<Role, Label>, edges: [EdgeId]) -> List<NodeId> {
  var nodes = edges.map(edge => flow.edges[edge].target)
  nodes.sort()
  nodes.dedup()
  nodes
}
