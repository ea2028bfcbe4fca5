// Describe a conversation among several roles once, and get a state machine and a monitor for each.

pub module

part proofs/conversation

import ./casting { goes_by }
import ./conflict
import ./description
import ./flow { Flow, start }
import ./lane { Lanes }
import ./machine
import ./network
import ./projection
import ./runs { Run, events_of }
import ./side_by_side
import ./unseen_choice

// Any type that can be a Map's key, and owns its data, can be a role or a label.
pub trait Name = description.Name

pub type Step<Role, Label> = description.Step<Role, Label>
pub type Branch<Role, Label> = description.Branch<Role, Label>
pub type Message<Role, Label> = description.Message<Role, Label>
pub type Place = description.Place
pub type Flaw<Role, Label> = description.Flaw<Role, Label>
pub type Malformed<Role, Label> = description.Malformed<Role, Label>
pub type UnseenChoice<Role, Label> = unseen_choice.UnseenChoice<Role, Label>
pub type Alternative<Role, Label> = unseen_choice.Alternative<Role, Label>
pub type Boundary = unseen_choice.Boundary
pub type TooManyStates<Role> = projection.TooManyStates<Role>

pub type Event<Role, Label> = machine.Event<Role, Label>
pub type State<Role: Name, Label: Name> = machine.State<Role, Label>
pub type Gate = machine.Gate
pub type Machine<Role: Name, Label: Name> = machine.Machine<Role, Label>
pub type Monitor<Role: Name, Label: Name> = machine.Monitor<Role, Label>
pub type Unexpected<Role, Label> = machine.Unexpected<Role, Label>

// A description that has been accepted, with a machine for each of its roles.
pub type Protocol<Role: Name, Label: Name> {
  roles_in_order: Set<Role>,
  machines: List<Frozen<Machine<Role, Label>>>,
} where roles_in_order.size == machines.size
  claim every position, each in @machines { each.role == @roles_in_order.key_at(position) }
  claim every own in @machines { own.is_among(@roles_in_order) }

// The machine that's for this role, if there is one.
pub spec fn Protocol.machine_of(self, role: Role) -> Machine<Role, Label>? {
  @machines.first_where(each => each.role == role)?.value
}

// Whether a role's machine allows these events, from its start. A role that has none does nothing.
// It's only for a machine that has no gates.
pub spec fn Protocol.accepts(self, role: Role, events: [Event<Role, Label>]) -> Bool {
  own = @machine_of(role) else return events.is_empty()
  machine.state_after(own.states, events) is not none
}

pub spec fn Protocol.has_no_gates(self) -> Bool {
  every own in @machines { own.gates.is_empty() }
}

pub spec fn Protocol.has_no_machine_over(self, max_states: Int) -> Bool {
  every own in @machines { own.states.size <= max_states }
}

// Why a description was turned away.
pub type Rejection<Role, Label> =
  | malformed(Malformed<Role, Label>)
  | unseen_choice(UnseenChoice<Role, Label>)
  | too_many_states(TooManyStates<Role>)

Rejection<Role: Shown, Label: Shown> is Shown {
  fn text(self) -> Text {
    match self {
      :malformed(malformed) => "{malformed}"
      :unseen_choice(unseen) => "{unseen}"
      :too_many_states(excess) => "{excess}"
    }
  }
}

// The protocol has no role of this name.
pub data UnknownRole<Role> { role: Role }

UnknownRole<Role: Shown> is Shown {
  fn text(self) -> Text { "{@role} has no part in this conversation" }
}

// Why a cast can't be made.
pub type Miscast<Role> = unknown_role(UnknownRole<Role>) | shared_name(SharedName<Role>)

// Two roles would go by one name. They're in the protocol's order, under the names that it has.
pub data SharedName<Role> { first: Role, second: Role, name: Role }

Miscast<Role: Shown> is Shown {
  fn text(self) -> Text {
    match self {
      :unknown_role(unknown) => "{unknown}"
      :shared_name(clash) => "{clash.first} and {clash.second} can't both go by {clash.name}"
    }
  }
}

// The most states that a role's machine may have, unless the caller gives another limit.
pub const default_max_states: Size = 1_000_000

// Checks a description, and derives each role's machine from it.
pub fn project<Role: Name, Label: Name>(
  steps: [Step<Role, Label>],
  max_states: Size = default_max_states,
) -> Protocol<Role, Label> fails Rejection<Role, Label> {
  // It ends with a protocol or a rejection, unless the steps are nested too deeply for the stack.
  claim never panics except ["deep recursion"]
  claim terminates

  claim if succeeds { result.has_no_machine_over(max_states) }
  claim if fails :too_many_states(excess) { excess.limit == max_states }

  // The rest is proved of descriptions that have no side-by-side step, and only tested of others.
  spec is_sequential = runs.is_sequential(steps)
  claim if succeeds and is_sequential { result.has_no_gates() }

  // Every role accepts its part of every run that the description allows, however long.
  claim if succeeds and is_sequential {
    every run: Run<Role, Label> {
      every role: Role {
        if runs.allows(steps, run.messages) { result.accepts(role, events_of(role, run.messages)) }
      }
    }
  }

  // Participants who follow their machines read nothing unexpected, keep to the description, and
  // never get stuck.
  claim if succeeds and is_sequential {
    network.has_no_surprises(result) and network.keeps_to(result, steps)
  }

  claim if succeeds and is_sequential {
    network.never_deadlocks(result) and network.never_sticks(result)
  }

  claim if fails :unseen_choice(unseen) and is_sequential { unseen.is_true_of(steps) }

  graph = flow.build(steps) catch e { fail :malformed(e) }
  roles = graph.roles()

  // Only a graph that has forks needs lanes.
  lanes = if graph.forks.is_empty() { none } else { Lanes(graph, roles) }
  machines = roles.map(role => Frozen.of(match lanes {
    none => projection.machine_for(graph, roles, role, max_states)
    some(all) => side_by_side.machine_for(all, role, max_states)
  })) catch e {
    match e {
      unseen_choice.UnseenChoice(unseen) => {
        // What's true of the graph's runs is true of the description's.
        proof if lanes is none { unseen_choice.is_true_of_description(unseen, graph, steps) }
        fail :unseen_choice(unseen)
      }
      projection.TooManyStates(excess) => fail :too_many_states(excess)
    }
  }

  protocol = Protocol { roles_in_order: roles, machines }
  proof if lanes is none { projection_keeps_promises(steps, graph, protocol) }
  protocol
}

// Returns the roles in the order in which the description first mentions them.
pub fn Protocol.roles(self) -> List<Role> {
  claim never panics
  claim every role: Role { result.has(role) == (@machine_of(role) is not none) }

  @roles_in_order.keys()
}

// Returns a role's machine, to print it or to generate code from it.
pub fn Protocol.machine(self, role: Role) -> Frozen<Machine<Role, Label>> fails UnknownRole<Role> {
  claim never panics
  claim succeeds == (@machine_of(role) is not none)
  claim if succeeds { identical(@machine_of(role), result.value) }
  claim if fails unknown { unknown.role == role }

  position = @roles_in_order.position(role) else fail UnknownRole { role }
  @machines[position]
}

// Returns a new monitor, for one role in one run of the conversation.
pub fn Protocol.monitor(self, role: Role) -> Monitor<Role, Label> fails UnknownRole<Role> {
  claim never panics
  claim succeeds == (@machine_of(role) is not none)
  claim if succeeds { @machine_of(role) is some(own) and result.is_new(own) }
  claim if fails unknown { unknown.role == role }

  machine.start_monitor(@machine(role))
}

// Returns a new protocol, in which each role in the table goes by its new name and the others keep
// theirs. The entries all apply at once, so two roles may change places.
pub fn Protocol.cast(self, names: Map<Role, Role>) -> Protocol<Role, Label> fails Miscast<Role> {
  claim never panics
  claim terminates

  // It fails just for an unknown role or a shared name, and what it says of them is true.
  spec are_known = every role, _ in names { @roles_in_order.has(role) }
  claim succeeds == (are_known and casting.keeps_apart(names, @roles_in_order))
  claim if fails :unknown_role(unknown) {
    names.has(unknown.role) and not @roles_in_order.has(unknown.role)
  }

  claim if fails :shared_name(SharedName { first, second, name }) {
    first != second and every role in [first, second] {
      @roles_in_order.has(role) and goes_by(names, role) == name
    }
  }

  // The names change, and nothing else does.
  claim if succeeds { result.roles() == @roles().map(role => goes_by(names, role)) }
  claim if succeeds { casting.has_cast_machines(result, self, names) }
  claim if succeeds {
    every limit: Int {
      result.has_no_machine_over(limit) or not @has_no_machine_over(limit)
    }
  }

  // It can't cause a surprise or a deadlock, or leave anyone behind.
  claim if succeeds { casting.is_as_safe(result, self) }

  for role, _ in names {
    invariant every listed, _ in names { _rest.has(listed) or @roles_in_order.has(listed) }

    if not @roles_in_order.has(role) { fail :unknown_role(UnknownRole { role }) }
  }

  var roles = Set<Role>()
  for at, own in @machines {
    invariant roles.size == at
      and every i in 0..at { roles.key_at(i) == goes_by(names, @roles_in_order.key_at(i)) }

    name = machine.new_name(names, own.role)
    if roles.position(name) is some(earlier) {
      fail :shared_name(SharedName { first: @machines[earlier].role, second: own.role, name })
    }

    roles.put(name)
  }

  old_roles: ProofOnly<Set<Role>> = proof_only(@roles_in_order)
  machines = @machines.map(own => Frozen.of(own.cast(names, old_roles)))
  prove every role in @roles_in_order { roles.has(goes_by(names, role)) }
  prove every at, own in machines { own.is_among(roles) } by {
    casting.peers_are_cast(own.value, @machines[at].value, names, @roles_in_order, roles)
  }

  protocol = Protocol { roles_in_order: roles, machines }
  proof casting.cast_is_as_safe(protocol, self, names, @roles_in_order)
  protocol
}
