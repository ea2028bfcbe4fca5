// Derives a role's machine from a graph that has forks, by projecting the role's lane.
import ./description { Name }
import ./flow
import ./lane { Actor, Lanes, Token }
import ./machine { Gate, Machine, State, StateId }
import ./projection { TooManyStates }
import ./retelling
import ./unseen_choice { UnseenChoice }
import ./view

// Fails if the role would have to act on a choice that it wasn't told about, or would need more
// than `max_states` states.
internal fn machine_for<Role: Name, Label: Name>(
  lanes: Lanes<Role, Label>,
  role: Role,
  max_states: Size,
) -> Machine<Role, Label> {
  proved require lanes.roles.has(role)
  claim never panics
  claim terminates
  claim if fails TooManyStates(excess) { excess.role == role and excess.limit == max_states }
  claim if succeeds { result.states.size <= max_states }
  claim if succeeds { result.role == role and result.is_among(lanes.roles) }

  actor = flow.position_in(lanes.roles, role)
  own = lanes.of(actor)
  with_cues = projection.machine_for(own, lanes.actors, actor, max_states) catch e {
    match e {
      UnseenChoice(unseen) => fail retelling.retell(lanes, own, role, unseen)
      TooManyStates(_) => fail TooManyStates { role, limit: max_states }
    }
  }

  // A state in which the role sends a cue has nothing else, and becomes a gate.
  var states = List<State<Role, Label>>(), gates = Map<StateId, Gate>()
  for id, state in with_cues.states {
    invariant states.size == id
    invariant every done in states {
      every _, next in done { next < with_cues.states.size }
    }

    invariant every at, gate in gates {
      at < id and states[at].is_empty() and gate.is_within(with_cues.states.size)
    }

    if gate_of(state) is some(gate) {
      gates[id] = gate
      states.push(Map())
    } else {
      states.push(decoded_state(lanes, role, state))
    }
  }

  machine.from_states(role, states, gates)
}

fn gate_of(state: State<Actor, Token>) -> Gate? {
  if state.is_empty() { return none }
  match state.key_at(0) {
    :send(_, :share(_, _)) => :split(state.values())
    :send(_, :join(_, count)) => :join(count, state.value_at(0))
    else => none
  }
}

// Returns the state with the description's roles and labels in place of the lane's numbers.
fn decoded_state<Role: Name, Label: Name>(
  lanes: Lanes<Role, Label>,
  role: Role,
  state: State<Actor, Token>,
) -> State<Role, Label> {
  proved require every numbered, _ in state { lanes.knows(lane.token_of(numbered)) }
  claim machine.has_peers_among(result, lanes.roles)
  claim every _, next in result {
    any _, target in state { target == next }
  }

  var events: State<Role, Label> = Map()
  for numbered, next in state {
    token = lane.token_of(numbered)

    if lanes.message(token) is some(message) and view.event_of(role, message) is some(event) {
      events[event] = next
    }
  }

  events
}
