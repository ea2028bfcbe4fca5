// One role's part in a conversation, as a state machine, and a monitor that follows it.
import ./casting
import ./description { Name }

// Something that a role does. It names the peer and the label.
pub type Event<Role, Label> = send(Role, Label) | receive(Role, Label)

Event<Role: Shown, Label: Shown> is Shown {
  fn text(self) -> Text {
    match self {
      :send(peer, label) => "send {label} to {peer}"
      :receive(peer, label) => "receive {label} from {peer}"
    }
  }
}

// An index into a Machine's states.
pub type StateId = Size

// The events that a state allows, and the state that each leads to. With none, and no gate, there's
// nothing more to do.
pub type State<Role: Name, Label: Name> = Map<Event<Role, Label>, StateId>

// How a role leaves a state with no event, where its shares of a side-by-side step begin or end.
pub type Gate =
  // The role is in all of these states at once, one for each share.
  | split(List<StateId>)
  // Once this many shares are here, they end, and the role goes on to the state.
  | join(Size, StateId)

// A role starts in state 0.
pub type Machine<Role: Name, Label: Name> {
  pub readonly role: Role,
  pub readonly states: List<State<Role, Label>>,

  // It's empty unless the role can be in two parts at once.
  pub readonly gates: Map<StateId, Gate>,
}
  claim is_closed(@states) and are_gates_of(@states, @gates)

// There's a state to start in, and every transition leads to a state.
pub spec fn is_closed<Role: Name, Label: Name>(states: [State<Role, Label>]) -> Bool {
  states.size > 0 and every state in states {
    every _, next in state { next < states.size }
  }
}

// A gate is at a state that has no events, and leads to states.
pub spec fn are_gates_of<Role: Name, Label: Name>(
  states: [State<Role, Label>],
  gates: Map<StateId, Gate>,
) -> Bool {
  every id, gate in gates {
    id < states.size and states[id].is_empty() and gate.is_within(states.size)
  }
}

pub spec fn Gate.is_within(self, states: Int) -> Bool {
  match self {
    :split(shares) => every share in shares { share < states }
    :join(_, next) => next < states
  }
}

// The state that a role's events lead to from the start, or none if one of them isn't allowed. It
// passes no gate.
pub spec fn state_after<Role: Name, Label: Name>(
  states: [State<Role, Label>],
  events: [Event<Role, Label>],
) -> StateId? {
  last = events.last() else return 0
  state = try states.get(try state_after(states, events[..events.size - 1]))
  state.get(last)
}

internal fn from_states<Role: Name, Label: Name>(
  take role: Role,
  take states: List<State<Role, Label>>,
  take gates: Map<StateId, Gate> = Map(),
) -> Machine<Role, Label> {
  proved require is_closed(states) and are_gates_of(states, gates)

  Machine { role, states, gates }
}

// Every peer is one of these roles.
pub spec fn Machine.is_among(self, roles: Set<Role>) -> Bool {
  every state in @states { has_peers_among(state, roles) }
}

pub spec fn has_peers_among<Role: Name, Label: Name>(
  state: State<Role, Label>,
  roles: Set<Role>,
) -> Bool {
  every event, _ in state { roles.has(peer_of(event)) }
}

pub spec fn peer_of<Role: Name, Label: Name>(event: Event<Role, Label>) -> Role {
  match event {
    :send(peer, _) | :receive(peer, _) => peer
  }
}

// A role that the table leaves out keeps its name.
internal fn new_name<Role: Name>(names: Map<Role, Role>, role: Role) -> Role {
  names.get(role) else role
}

// Returns the same machine, with its role and its peers under their new names.
internal fn Machine.cast(
  self,
  names: Map<Role, Role>,
  roles: ProofOnly<Set<Role>>,
) -> Machine<Role, Label> {
  proved require @is_among(roles) and casting.keeps_apart(names, roles)
  claim never panics
  claim terminates
  claim casting.is_cast_machine(result, self, names)

  states = @states.map(state => cast_state(state, names, roles))
  Machine { role: new_name(names, @role), states, gates: @gates }
}

fn cast_state<Role: Name, Label: Name>(
  state: State<Role, Label>,
  names: Map<Role, Role>,
  roles: ProofOnly<Set<Role>>,
) -> State<Role, Label> {
  proved require has_peers_among(state, roles) and casting.keeps_apart(names, roles)
  claim never panics
  claim casting.is_cast_state(result, state, names)

  var renamed: State<Role, Label> = Map()
  for at in 0..state.size {
    invariant renamed.size == at and every i in 0..at {
      renamed.key_at(i) == casting.cast_event(names, state.key_at(i))
        and renamed.value_at(i) == state.value_at(i)
    }

    event: Event<Role, Label> = match state.key_at(at) {
      :send(peer, label) => :send(new_name(names, peer), label)
      :receive(peer, label) => :receive(new_name(names, peer), label)
    }

    prove not renamed.has(event)
    renamed.put(event, state.value_at(at))
  }

  renamed
}

pub Gate is Shown {
  fn text(self) -> Text {
    match self {
      :split(shares) => "split -> {shares.map(share => "{share}").join(" and ")}"
      :join(count, next) => "join {count} shares -> {next}"
    }
  }
}

// Has a line for each transition or gate, and one for a state that has neither.
pub Machine<Role: Name + Shown, Label: Name + Shown> is Shown {
  fn text(self) -> Text {
    var lines = List<Text>()
    for id, state in @states {
      if @gates.get(id) is some(gate) {
        lines.push("{id}: {gate}")
      } else if state.is_empty() {
        lines.push("{id}: finished")
      }

      for event, next in state { lines.push("{id}: {event} -> {next}") }
    }

    lines.join("\n")
  }
}

// Monitors share their machine, so one is cheap to make or to copy.
pub type Monitor<Role: Name, Label: Name> {
  machine: Frozen<Machine<Role, Label>>,
  pub readonly state: StateId,

  // While `state` is a split, the state of each share, in increasing order. A share that has split
  // again is listed as its own shares.
  pub readonly shares: List<StateId>,
}
  claim @state < @machine.states.size and every share in @shares { share < @machine.states.size }
  claim if @machine.gates.is_empty() { @shares.is_empty() }

// A monitor's refusal. If the role had finished, `expected` is empty.
pub data Unexpected<Role, Label> {
  role: Role,
  event: Event<Role, Label>,
  expected: List<Event<Role, Label>>,
}

Unexpected<Role: Shown, Label: Shown> is Shown {
  fn text(self) -> Text {
    if @expected.is_empty() { return "{@role} can't {@event}: it has finished" }
    "{@role} can't {@event}: expected to {@expected.map(event => "{event}").join(" or ")}"
  }
}

// The monitor is where these events lead in this machine.
pub spec fn Monitor.is_after(
  self,
  machine: Machine<Role, Label>,
  events: [Event<Role, Label>],
) -> Bool {
  identical(@machine.value, machine) and state_after(machine.states, events) == @state
}

// The monitor is for this machine, and is at its start if it has no gates to go through.
pub spec fn Monitor.is_new(self, machine: Machine<Role, Label>) -> Bool {
  identical(@machine.value, machine) and (machine.gates.size > 0 or @is_after(machine, []))
}

// The machine's state has the event, or one of its shares' states does.
pub spec fn Monitor.allows(self, event: Event<Role, Label>) -> Bool {
  @machine.states[@state].has(event) or any share in @shares { @machine.states[share].has(event) }
}

pub fn start_monitor<Role: Name, Label: Name>(
  take machine: Frozen<Machine<Role, Label>>,
) -> Monitor<Role, Label> {
  claim never panics
  claim identical(result.machine, machine)
  claim if machine.gates.is_empty() { result.state == 0 }

  var monitor = Monitor { machine, state: 0, shares: [] }
  monitor.enter(0)
  monitor
}

// Returns the events that would be accepted now. They're either all sends, of which the role picks
// one, or all receives. In a side-by-side step that's so of each share, and they're listed
// together.
pub fn Monitor.expected(self) -> List<Event<Role, Label>> {
  claim never panics
  claim terminates
  claim every event: Event<Role, Label> { result.has(event) == @allows(event) }
  claim if @shares.is_empty() { result == @machine.states[@state].keys() }

  if @shares.is_empty() { return @machine.states[@state].keys() }
  @machine.states[@state].keys() + @shares.flat_map(share => @machine.states[share].keys())
}

// Returns the peers to read from now, which are the senders of the expected receives. Leave anyone
// else's messages queued: they may have arrived early.
pub fn Monitor.waiting_for(self) -> List<Role> {
  claim terminates
  claim never panics
  claim every event in @expected() {
    if event is :receive(peer, _) { result.has(peer) }
  }

  claim every peer in result {
    any event in @expected() { event is :receive(from, _) and from == peer }
  }

  var peers = Set<Role>()
  events = @expected()
  for at, event in events {
    invariant every earlier in events[..at] {
      if earlier is :receive(peer, _) { peers.has(peer) }
    }

    invariant every peer in peers {
      any other in events { other is :receive(from, _) and from == peer }
    }

    if event is :receive(peer, _) { peers.add(peer) }
  }

  peers.keys()
}

// Whether the role has nothing more to do. Others may still have more to do.
pub fn Monitor.is_finished(self) -> Bool {
  claim result == @expected().is_empty()

  @machine.states[@state].is_empty() and @shares.all(share => @machine.states[share].is_empty())
}

// Accepts an event and moves on, or refuses it and stays as it was.
pub fn Monitor.step(edit self, event: Event<Role, Label>) fails Unexpected<Role, Label> {
  claim never panics
  claim succeeds == (old self).allows(event)
  claim if succeeds { @has_followed(old self, event) }
  claim if fails refusal { @has_refused(old self, event, refusal) }

  if @machine.states[@state].get(event) is some(next) {
    if @machine.gates.is_empty() { @state = next } else { @enter(next) }
    return
  }

  // Parts share no queue, so at most one share has the event.
  at = @shares.find_where(share => @machine.states[share].has(event))
    else fail Unexpected { role: @machine.role, event, expected: @expected() }

  share = @shares.remove(at)
  @enter(@machine.states[share][event])
}

// Puts the role, or one of its shares, in a state, and takes it through any gates that are open.
fn Monitor.enter(edit self, state: StateId) {
  proved require state < @machine.states.size
  claim never panics
  claim identical(@machine, old @machine) and @keeps_shares_of(old @shares)
  claim @machine.gates.has(state) or @shares.has(state) or (@state == state and @shares.is_empty())

  var reached = state
  while @machine.gates.get(reached) is some(:join(count, next))
      and @shares.count(share => share == reached) + 1 == count {
    invariant reached < @machine.states.size and (reached == state or @machine.gates.has(state))
    invariant @keeps_shares_of(old @shares)

    @shares.retain(share => share != reached)
    reached = next
  }

  if @shares.is_empty() {
    @state = reached
    if not @machine.gates.has(reached) { return }
  }

  var starting: List<StateId> = [reached]
  while starting.pop() is some(id) {
    invariant every first in starting { first < @machine.states.size }
    invariant @keeps_shares_of(old @shares) and not @machine.gates.is_empty()
    invariant @machine.gates.has(state) or @shares.has(state) or starting.has(state)

    if @machine.gates.get(id) is some(:split(shares)) {
      starting.append(shares.reversed())
    } else {
      @shares.insert(@shares.partition_point(share => share < id), id)
    }
  }
}

// Call this before you send a message, so that a wrong one never leaves.
pub fn Monitor.send(edit self, to: Role, label: Label) fails Unexpected<Role, Label> {
  claim never panics
  claim succeeds == (old self).allows(:send(to, label))
  claim if succeeds { @has_followed(old self, :send(to, label)) }
  claim if fails refusal { @has_refused(old self, :send(to, label), refusal) }

  @step(:send(to, label))
}

// Call this when you read a message, before you act on it.
pub fn Monitor.receive(edit self, from: Role, label: Label) fails Unexpected<Role, Label> {
  claim never panics
  claim succeeds == (old self).allows(:receive(from, label))
  claim if succeeds { @has_followed(old self, :receive(from, label)) }
  claim if fails refusal { @has_refused(old self, :receive(from, label), refusal) }

  @step(:receive(from, label))
}

// The monitor has taken its machine's transition for the event. If there are gates, it has taken
// one share's, and no other share has lost its turn.
pub spec fn Monitor.has_followed(
  self,
  before: Monitor<Role, Label>,
  event: Event<Role, Label>,
) -> Bool {
  identical(@machine, before.machine)
    and if @machine.gates.is_empty() {
      @machine.states[before.state].get(event) == @state
    } else {
      (@has_left(before.state, event) or any share in before.shares { @has_left(share, event) })
        and every share in before.shares {
          @machine.states[share].has(event) or @machine.gates.has(share) or @shares.has(share)
        }
    }
}

// The state has a transition for the event, and the monitor is where that leads, unless it's a
// gate.
pub spec fn Monitor.has_left(self, state: StateId, event: Event<Role, Label>) -> Bool {
  @machine.states.get(state)?.get(event) is some(next)
    and (@machine.gates.has(next) or @shares.has(next) or (@state == next and @shares.is_empty()))
}

// Only a share that's at a gate may have gone.
spec fn Monitor.keeps_shares_of(self, earlier: [StateId]) -> Bool {
  every share in earlier { @machine.gates.has(share) or @shares.has(share) }
}

// The monitor is as it was, and its refusal says what it expected.
pub spec fn Monitor.has_refused(
  self,
  before: Monitor<Role, Label>,
  event: Event<Role, Label>,
  refusal: Unexpected<Role, Label>,
) -> Bool {
  identical(self, before)
    and refusal.role == @machine.role
    and refusal.event == event
    and (@shares.size > 0 or refusal.expected == @machine.states[@state].keys())
    and every other: Event<Role, Label> { refusal.expected.has(other) == @allows(other) }
}
