// Why a cast's machines make up a protocol.
part of casting

internal proof fn peers_are_cast<Role: Name, Label: Name>(
  cast: Machine<Role, Label>,
  original: Machine<Role, Label>,
  names: Map<Role, Role>,
  roles: Set<Role>,
  new_roles: Set<Role>,
) {
  require is_cast_machine(cast, original, names), original.is_among(roles)
  require every role in roles { new_roles.has(goes_by(names, role)) }
  claim cast.is_among(new_roles)

  prove every id, state in cast.states { machine.has_peers_among(state, new_roles) } by {
    prove is_cast_state(state, original.states[id], names)
    prove machine.has_peers_among(original.states[id], roles)
  }
}
