// One role's part in a conversation, as a state machine, and a monitor that follows it.
import ./description { Name }

// Something that a role does. It names the peer and the label.
pub type Event<Role, Label> = send(Role, Label) | receive(Role, Label)

Event<Role: Shown, Label: Shown> is Shown {
  fn text(self) -> Text {
    match self {
      :send(peer, label) => "send {label} to {peer}"
      :receive(peer, label) => "receive {label} from {peer}"
    }
  }
}

// An index into a Machine's states.
pub type StateId = Size

// The events that a state allows, and the state that each leads to. With none, the role is
// finished.
pub type State<Role: Name, Label: Name> = Map<Event<Role, Label>, StateId>

// A role starts in state 0.
pub type Machine<Role: Name, Label: Name> {
  pub readonly role: Role,
  pub readonly states: List<State<Role, Label>>,
}
  claim is_closed(@states)

// There's a state to start in, and every transition leads to a state.
pub spec fn is_closed<Role: Name, Label: Name>(states: [State<Role, Label>]) -> Bool {
  states.size > 0 and every state in states {
    every _, next in state { next < states.size }
  }
}

// The state that a role's events lead to from the start, or none if one of them isn't allowed.
pub spec fn state_after<Role: Name, Label: Name>(
  states: [State<Role, Label>],
  events: [Event<Role, Label>],
) -> StateId? {
  last = events.last() else return 0
  state = try states.get(try state_after(states, events[..events.size - 1]))
  state.get(last)
}

internal fn from_states<Role: Name, Label: Name>(
  take role: Role,
  take states: List<State<Role, Label>>,
) -> Machine<Role, Label> {
  proved require is_closed(states)

  Machine { role, states }
}

// Has a line for each transition, and one for a state that has none.
pub Machine<Role: Name + Shown, Label: Name + Shown> is Shown {
  fn text(self) -> Text {
    var lines = List<Text>()
    for id, state in @states {
      if state.is_empty() { lines.push("{id}: finished") }
      for event, next in state { lines.push("{id}: {event} -> {next}") }
    }

    lines.join("\n")
  }
}

// Monitors share their machine, so one is cheap to make or to copy.
pub type Monitor<Role: Name, Label: Name> {
  machine: Frozen<Machine<Role, Label>>,
  pub readonly state: StateId,
}
  claim @state < @machine.states.size

// A monitor's refusal. If the role had finished, `expected` is empty.
pub data Unexpected<Role, Label> {
  role: Role,
  event: Event<Role, Label>,
  expected: List<Event<Role, Label>>,
}

Unexpected<Role: Shown, Label: Shown> is Shown {
  fn text(self) -> Text {
    if @expected.is_empty() { return "{@role} can't {@event}: it has finished" }
    "{@role} can't {@event}: expected to {@expected.map(event => "{event}").join(" or ")}"
  }
}

// The monitor is where these events lead in this machine.
pub spec fn Monitor.is_after(
  self,
  machine: Machine<Role, Label>,
  events: [Event<Role, Label>],
) -> Bool {
  identical(@machine.value, machine) and state_after(machine.states, events) == @state
}

pub fn start_monitor<Role: Name, Label: Name>(
  take machine: Frozen<Machine<Role, Label>>,
) -> Monitor<Role, Label> {
  claim result.state == 0 and identical(result.machine, machine)

  Monitor { machine, state: 0 }
}

// Returns the events that would be accepted now. They're either all sends, of which the role picks
// one, or all receives.
pub fn Monitor.expected(self) -> List<Event<Role, Label>> {
  claim never panics
  claim every event: Event<Role, Label> { result.has(event) == @machine.states[@state].has(event) }

  @machine.states[@state].keys()
}

// Returns the peers to read from now, if it's the role's turn to receive. Leave anyone else's
// messages queued: they may have arrived early.
pub fn Monitor.waiting_for(self) -> List<Role> {
  claim terminates
  claim never panics
  claim every event in @expected() {
    if event is :receive(peer, _) { result.has(peer) }
  }

  claim every peer in result {
    any event in @expected() { event is :receive(from, _) and from == peer }
  }

  var peers = Set<Role>()
  for event in @expected() {
    if event is :receive(peer, _) { peers.add(peer) }
  }

  peers.keys()
}

// Whether the role's part is over. Others may still have more to do.
pub fn Monitor.is_finished(self) -> Bool {
  claim result == @expected().is_empty()

  @machine.states[@state].is_empty()
}

// Accepts an event and moves on, or refuses it and stays as it was.
pub fn Monitor.step(edit self, event: Event<Role, Label>) fails Unexpected<Role, Label> {
  claim never panics
  claim succeeds == (old self).expected().has(event)
  claim if succeeds { @has_followed(old self, event) }
  claim if fails refusal { @has_refused(old self, event, refusal) }

  next = @machine.states[@state].get(event)
    else fail Unexpected { role: @machine.role, event, expected: @expected() }

  @state = next
}

// Call this before you send a message, so that a wrong one never leaves.
pub fn Monitor.send(edit self, to: Role, label: Label) fails Unexpected<Role, Label> {
  claim never panics
  claim succeeds == (old self).expected().has(:send(to, label))
  claim if succeeds { @has_followed(old self, :send(to, label)) }
  claim if fails refusal { @has_refused(old self, :send(to, label), refusal) }

  @step(:send(to, label))
}

// Call this when you read a message, before you act on it.
pub fn Monitor.receive(edit self, from: Role, label: Label) fails Unexpected<Role, Label> {
  claim never panics
  claim succeeds == (old self).expected().has(:receive(from, label))
  claim if succeeds { @has_followed(old self, :receive(from, label)) }
  claim if fails refusal { @has_refused(old self, :receive(from, label), refusal) }

  @step(:receive(from, label))
}

// The monitor has taken its machine's transition for the event.
pub spec fn Monitor.has_followed(
  self,
  before: Monitor<Role, Label>,
  event: Event<Role, Label>,
) -> Bool {
  identical(@machine, before.machine) and @machine.states[before.state].get(event) == @state
}

// The monitor is as it was, and its refusal says what it expected.
pub spec fn Monitor.has_refused(
  self,
  before: Monitor<Role, Label>,
  event: Event<Role, Label>,
  refusal: Unexpected<Role, Label>,
) -> Bool {
  identical(self, before)
    and refusal.role == @machine.role
    and refusal.event == event
    and refusal.expected == @machine.states[@state].keys()
}
