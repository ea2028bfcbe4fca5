// What a cast means. Only claims use this.
part proofs/casting

import ./conversation { Protocol }
import ./description { Name }
import ./machine { Event, Machine, State, state_after }
import ./network {
  Execution, Move, first_unread, history, is_all_read, is_execution, is_finished, may_make,
  read_from, sent_to,
}

pub spec fn goes_by<Role: Name>(names: Map<Role, Role>, role: Role) -> Role {
  if names.has(role) { names[role] } else { role }
}

// No two of the roles would go by one name.
pub spec fn keeps_apart<Role: Name>(names: Map<Role, Role>, roles: Set<Role>) -> Bool {
  every one in roles {
    every other in roles { one == other or goes_by(names, one) != goes_by(names, other) }
  }
}

pub spec fn cast_event<Role: Name, Label: Name>(
  names: Map<Role, Role>,
  event: Event<Role, Label>,
) -> Event<Role, Label> {
  match event {
    :send(peer, label) => :send(goes_by(names, peer), label)
    :receive(peer, label) => :receive(goes_by(names, peer), label)
  }
}

// It has the original's events under the new names, in their order, and they lead where they did.
pub spec fn is_cast_state<Role: Name, Label: Name>(
  cast: State<Role, Label>,
  original: State<Role, Label>,
  names: Map<Role, Role>,
) -> Bool {
  cast.size == original.size and every i in 0..original.size {
    cast.key_at(i) == cast_event(names, original.key_at(i))
      and cast.value_at(i) == original.value_at(i)
  }
}

pub spec fn is_cast_machine<Role: Name, Label: Name>(
  cast: Machine<Role, Label>,
  original: Machine<Role, Label>,
  names: Map<Role, Role>,
) -> Bool {
  cast.role == goes_by(names, original.role)
    and identical(cast.gates, original.gates)
    and cast.states.size == original.states.size
    and every id, state in original.states { is_cast_state(cast.states[id], state, names) }
}

// Each role's machine is found under its new name, and only its names have changed.
pub spec fn has_cast_machines<Role: Name, Label: Name>(
  cast: Protocol<Role, Label>,
  original: Protocol<Role, Label>,
  names: Map<Role, Role>,
) -> Bool {
  every role: Role {
    if original.machine_of(role) is some(before) {
      cast.machine_of(goes_by(names, role)) is some(after) and is_cast_machine(after, before, names)
    }
  }
}

// If the original's participants are never surprised, deadlocked or left behind, nor are the
// cast's.
pub spec fn is_as_safe<Role: Name, Label: Name>(
  cast: Protocol<Role, Label>,
  original: Protocol<Role, Label>,
) -> Bool {
  (network.has_no_surprises(cast) or not network.has_no_surprises(original))
    and (network.never_deadlocks(cast) or not network.never_deadlocks(original))
    and (network.never_sticks(cast) or not network.never_sticks(original))
}
