// Derives a role's machine from a graph that has forks, by projecting the role's lane.
import ./description { Name }
import ./lane { Actor, Lanes, Token }
import ./machine { Gate, Machine, State, StateId }
import ./projection
import ./retelling
import ./view

// Fails if the role would have to act on a choice that it wasn't told about.
internal fn machine_for<Role: Name, Label: Name>(
  lanes: Lanes<Role, Label>,
  roles: Set<Role>,
  role: Role,
) -> Machine<Role, Label> {
  actor = lane.position_in(roles, role)
  own = lanes.of(actor)
  with_cues = projection.machine_for(own, lanes.actors, actor) catch unseen {
    fail retelling.retell(lanes, own, role, unseen)
  }

  // A state in which the role sends a cue has nothing else, and becomes a gate.
  var states = List<State<Role, Label>>(), gates = Map<StateId, Gate>()
  for id, state in with_cues.states {
    if gate_of(state) is some(gate) {
      gates[id] = gate
      states.push(Map())
    } else {
      states.push(events_of(lanes, role, state))
    }
  }

  machine.from_states(role, states, gates)
}

fn gate_of(state: State<Actor, Token>) -> Gate? {
  if state.is_empty() { return none }
  match state.key_at(0) {
    :send(_, :share(_, _)) => :split(state.values())
    :send(_, :join(_, count)) => :join(count, state.value_at(0))
    else => none
  }
}

fn events_of<Role: Name, Label: Name>(
  lanes: Lanes<Role, Label>,
  role: Role,
  state: State<Actor, Token>,
) -> State<Role, Label> {
  var events: State<Role, Label> = Map()
  for numbered, next in state {
    token = match numbered {
      :send(_, label) | :receive(_, label) => label
    }

    if lanes.message(token) is some(message) and view.event_of(role, message) is some(event) {
      events[event] = next
    }
  }

  events
}
