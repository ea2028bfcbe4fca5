// One role's part in a conversation, as a state machine, and a monitor that follows it.
import ./description { Name }

// Something that a role does. It names the peer and the label.
pub type Event<Role, Label> = send(Role, Label) | receive(Role, Label)

Event<Role: Shown, Label: Shown> is Shown {
  fn text(self) -> Text {
    match self {
      :send(peer, label) => "send {label} to {peer}"
      :receive(peer, label) => "receive {label} from {peer}"
    }
  }
}

// An index into a Machine's states.
pub type StateId = Size

// The events that a state allows, and the state that each leads to. With none, the role is
// finished.
pub type State<Role: Name, Label: Name> = Map<Event<Role, Label>, StateId>

// A role starts in state 0.
pub type Machine<Role: Name, Label: Name> {
  pub readonly role: Role,
  pub readonly states: List<State<Role, Label>>,
}

pub fn from_states<Role: Name, Label: Name>(
  take role: Role,
  take states: List<State<Role, Label>>,
) -> Machine<Role, Label> {
  Machine { role, states }
}

// Has a line for each transition, and one for a state that has none.
pub Machine<Role: Name + Shown, Label: Name + Shown> is Shown {
  fn text(self) -> Text {
    var lines = List<Text>()
    for id, state in @states {
      if state.is_empty() { lines.push("{id}: finished") }
      for event, next in state { lines.push("{id}: {event} -> {next}") }
    }

    lines.join("\n")
  }
}

// Monitors share their machine, so one is cheap to make or to copy.
pub type Monitor<Role: Name, Label: Name> {
  machine: Frozen<Machine<Role, Label>>,
  pub readonly state: StateId,
}

// A monitor's refusal. If the role had finished, `expected` is empty.
pub data Unexpected<Role, Label> {
  role: Role,
  event: Event<Role, Label>,
  expected: List<Event<Role, Label>>,
}

Unexpected<Role: Shown, Label: Shown> is Shown {
  fn text(self) -> Text {
    if @expected.is_empty() { return "{@role} can't {@event}: it has finished" }
    "{@role} can't {@event}: expected to {@expected.map(event => "{event}").join(" or ")}"
  }
}

pub fn start_monitor<Role: Name, Label: Name>(
  take machine: Frozen<Machine<Role, Label>>,
) -> Monitor<Role, Label> {
  Monitor { machine, state: 0 }
}

// Returns the events that would be accepted now. They're either all sends, of which the role picks
// one, or all receives.
pub fn Monitor.expected(self) -> List<Event<Role, Label>> { @machine.states[@state].keys() }

// Returns the peers to read from now, if it's the role's turn to receive. Leave anyone else's
// messages queued: they may have arrived early.
pub fn Monitor.waiting_for(self) -> List<Role> {
  var peers = Set<Role>()
  for event, _ in @machine.states[@state] {
    if event is :receive(peer, _) { peers.add(peer) }
  }

  peers.into_list()
}

// Whether the role's part is over. Others may still have more to do.
pub fn Monitor.is_finished(self) -> Bool {
  claim result == @expected().is_empty()

  @machine.states[@state].is_empty()
}

// Accepts an event and moves on, or refuses it and stays as it was.
pub fn Monitor.step(edit self, event: Event<Role, Label>) fails Unexpected<Role, Label> {
  claim succeeds == (old self).expected().has(event)
  claim if fails { identical(self, old self) }

  next = @machine.states[@state].get(event)
    else fail Unexpected { role: @machine.role, event, expected: @expected() }

  @state = next
}

// Call this before you send a message, so that a wrong one never leaves.
pub fn Monitor.send(edit self, to: Role, label: Label) fails Unexpected<Role, Label> {
  @step(:send(to, label))
}

// Call this when you read a message, before you act on it.
pub fn Monitor.receive(edit self, from: Role, label: Label) fails Unexpected<Role, Label> {
  @step(:receive(from, label))
}
