// Why a cast protocol is as safe as the first. Its table extends to a renaming of every possible
// role, which can be undone, and that turns an execution of either protocol into one of the other.
part of casting

internal proof fn peers_are_cast<Role: Name, Label: Name>(
  cast: Machine<Role, Label>,
  original: Machine<Role, Label>,
  names: Map<Role, Role>,
  roles: Set<Role>,
  new_roles: Set<Role>,
) {
  require is_cast_machine(cast, original, names), original.is_among(roles)
  require every role in roles { new_roles.has(goes_by(names, role)) }
  claim cast.is_among(new_roles)
}

internal proof fn cast_is_as_safe<Role: Name, Label: Name>(
  cast: Protocol<Role, Label>,
  original: Protocol<Role, Label>,
  names: Map<Role, Role>,
  roles: Set<Role>,
) {
  require keeps_apart(names, roles), is_cast_among(cast, original, names, roles)
  claim is_as_safe(cast, original)

  renaming = Renaming { swaps: swaps_for(names, roles.keys()), is_undone: false }
  prove every role in roles { renaming.of(role) == goes_by(names, role) } by {
    swaps_give_names(names, roles, roles.keys(), role)
  }

  prove every own: History<Role, Label> { mirrors_history(renaming, original, cast, own) } by {
    cast_mirrors(renaming, cast, original, names, roles, own)
  }

  inverse_mirrors(renaming, original, cast)
  mirror_has_no_surprises(renaming.inverse(), cast, original)
  mirror_never_deadlocks(renaming.inverse(), cast, original)
  mirror_never_sticks(renaming.inverse(), cast, original)
}

// These are the original's roles and peers, and the cast has no machines but theirs.
internal spec fn is_cast_among<Role: Name, Label: Name>(
  cast: Protocol<Role, Label>,
  original: Protocol<Role, Label>,
  names: Map<Role, Role>,
  roles: Set<Role>,
) -> Bool {
  has_cast_machines(cast, original, names)
    and (every role: Role { roles.has(role) == (original.machine_of(role) is not none) })
    and (every role: Role {
      if original.machine_of(role) is some(own) { own.is_among(roles) }
    })
    and every name: Role {
      cast.machine_of(name) is none or any role in roles { goes_by(names, role) == name }
    }
}

spec data Swap<Role> { one: Role, other: Role }

// Makes the swaps in order, or undoes them.
spec data Renaming<Role> { swaps: List<Swap<Role>>, is_undone: Bool }

spec fn Swap.of<Role: Name>(self, role: Role) -> Role {
  if role == @one { @other } else if role == @other { @one } else { role }
}

spec fn swapped<Role: Name>(swaps: [Swap<Role>], role: Role) -> Role {
  last = swaps.last() else return role
  last.of(swapped(swaps[..swaps.size - 1], role))
}

spec fn unswapped<Role: Name>(swaps: [Swap<Role>], role: Role) -> Role {
  last = swaps.last() else return role
  unswapped(swaps[..swaps.size - 1], last.of(role))
}

// Each role in turn swaps whatever name it has by then for the one that it's to go by.
spec fn swaps_for<Role: Name>(names: Map<Role, Role>, roles: [Role]) -> [Swap<Role>] {
  last = roles.last() else return []
  earlier = swaps_for(names, roles[..roles.size - 1])
  earlier + [Swap { one: swapped(earlier, last), other: goes_by(names, last) }]
}

proof fn swaps_give_names<Role: Name>(
  names: Map<Role, Role>,
  roles: Set<Role>,
  done: [Role],
  role: Role,
) {
  require keeps_apart(names, roles), done.has(role), every each in done { roles.has(each) }
  claim swapped(swaps_for(names, done), role) == goes_by(names, role)

  last = done[done.size - 1]
  if last == role { return }
  earlier = done[..done.size - 1]
  swaps_give_names(names, roles, earlier, role)
  swaps_are_undone(swaps_for(names, earlier), role, goes_by(names, role))
  swaps_are_undone(swaps_for(names, earlier), last, goes_by(names, role))
}

proof fn swaps_are_undone<Role: Name>(swaps: [Swap<Role>], role: Role, name: Role) {
  claim (swapped(swaps, role) == name) == (unswapped(swaps, name) == role)

  if swaps.last() is some(last) {
    swaps_are_undone(swaps[..swaps.size - 1], role, last.of(name))
  }
}

spec fn Renaming.inverse<Role: Name>(self) -> Renaming<Role> {
  Renaming { swaps: @swaps, is_undone: not @is_undone }
}

spec fn Renaming.of<Role: Name>(self, role: Role) -> Role {
  opaque
  if @is_undone { unswapped(@swaps, role) } else { swapped(@swaps, role) }
}

spec fn Renaming.event<Role: Name, Label: Name>(
  self,
  event: Event<Role, Label>,
) -> Event<Role, Label> {
  match event {
    :send(peer, label) => :send(@of(peer), label)
    :receive(peer, label) => :receive(@of(peer), label)
  }
}

spec fn Renaming.events<Role: Name, Label: Name>(
  self,
  events: [Event<Role, Label>],
) -> [Event<Role, Label>] {
  claim result.size == events.size

  last = events.last() else return []
  @events(events[..events.size - 1]) + [@event(last)]
}

spec fn Renaming.move<Role: Name, Label: Name>(self, move: Move<Role, Label>) -> Move<Role, Label> {
  Move { role: @of(move.role), event: @event(move.event) }
}

spec fn Renaming.moves<Role: Name, Label: Name>(
  self,
  moves: [Move<Role, Label>],
) -> [Move<Role, Label>] {
  last = moves.last() else return []
  @moves(moves[..moves.size - 1]) + [@move(last)]
}

proof fn roles_come_back<Role: Name>(renaming: Renaming<Role>) {
  claim every role: Role { renaming.inverse().of(renaming.of(role)) == role } by {
    swaps_are_undone(renaming.swaps, role, renaming.of(role))
    swaps_are_undone(renaming.swaps, renaming.of(role), role)
  }
}

proof fn events_come_back<Role: Name, Label: Name>(
  renaming: Renaming<Role>,
  events: [Event<Role, Label>],
) {
  claim identical(renaming.inverse().events(renaming.events(events)), events)

  roles_come_back(renaming)
  if events.size > 0 { events_come_back(renaming, events[..events.size - 1]) }
}

proof fn moves_come_back<Role: Name, Label: Name>(
  renaming: Renaming<Role>,
  moves: [Move<Role, Label>],
) {
  claim identical(renaming.inverse().moves(renaming.moves(moves)), moves)

  roles_come_back(renaming)
  if moves.size > 0 { moves_come_back(renaming, moves[..moves.size - 1]) }
}

spec data History<Role, Label> { role: Role, events: List<Event<Role, Label>> }

// The second protocol accepts just what the first does, renamed.
spec fn mirrors<Role: Name, Label: Name>(
  renaming: Renaming<Role>,
  from: Protocol<Role, Label>,
  to: Protocol<Role, Label>,
) -> Bool {
  every own: History<Role, Label> { mirrors_history(renaming, from, to, own) }
}

spec fn mirrors_history<Role: Name, Label: Name>(
  renaming: Renaming<Role>,
  from: Protocol<Role, Label>,
  to: Protocol<Role, Label>,
  own: History<Role, Label>,
) -> Bool {
  opaque
  to.accepts(renaming.of(own.role), renaming.events(own.events))
    == from.accepts(own.role, own.events)
}

proof fn accepts_alike<Role: Name, Label: Name>(
  renaming: Renaming<Role>,
  from: Protocol<Role, Label>,
  to: Protocol<Role, Label>,
  role: Role,
  events: [Event<Role, Label>],
) {
  require mirrors(renaming, from, to)
  claim to.accepts(renaming.of(role), renaming.events(events)) == from.accepts(role, events)
}

proof fn cast_mirrors<Role: Name, Label: Name>(
  renaming: Renaming<Role>,
  cast: Protocol<Role, Label>,
  original: Protocol<Role, Label>,
  names: Map<Role, Role>,
  roles: Set<Role>,
  own: History<Role, Label>,
) {
  require is_cast_among(cast, original, names, roles)
  require every role in roles { renaming.of(role) == goes_by(names, role) }
  claim mirrors_history(renaming, original, cast, own)

  roles_come_back(renaming)
  before = original.machine_of(own.role) else {
    prove cast.machine_of(renaming.of(own.role)) is none
    return
  }

  after = cast.machine_of(renaming.of(own.role)) else return
  same_state_after(renaming, after, before, names, roles, own.events)
}

proof fn same_state_after<Role: Name, Label: Name>(
  renaming: Renaming<Role>,
  cast: Machine<Role, Label>,
  original: Machine<Role, Label>,
  names: Map<Role, Role>,
  roles: Set<Role>,
  events: [Event<Role, Label>],
) {
  require is_cast_machine(cast, original, names), original.is_among(roles)
  require every role in roles { renaming.of(role) == goes_by(names, role) }
  claim state_after(cast.states, renaming.events(events)) == state_after(original.states, events)

  last = events.last() else return
  earlier = events[..events.size - 1]
  same_state_after(renaming, cast, original, names, roles, earlier)
  id = state_after(original.states, earlier) else return
  if id < original.states.size {
    same_transition(renaming, cast.states[id], original.states[id], names, roles, last)
  }
}

proof fn same_transition<Role: Name, Label: Name>(
  renaming: Renaming<Role>,
  cast: State<Role, Label>,
  original: State<Role, Label>,
  names: Map<Role, Role>,
  roles: Set<Role>,
  event: Event<Role, Label>,
) {
  require is_cast_state(cast, original, names), machine.has_peers_among(original, roles)
  require every role in roles { renaming.of(role) == goes_by(names, role) }
  claim cast.get(renaming.event(event)) == original.get(event)

  roles_come_back(renaming)
}

proof fn inverse_mirrors<Role: Name, Label: Name>(
  renaming: Renaming<Role>,
  from: Protocol<Role, Label>,
  to: Protocol<Role, Label>,
) {
  require mirrors(renaming, from, to)
  claim mirrors(renaming.inverse(), to, from)

  back = renaming.inverse()
  prove every own: History<Role, Label> { mirrors_history(back, to, from, own) } by {
    roles_come_back(back)
    events_come_back(back, own.events)
    accepts_alike(renaming, from, to, back.of(own.role), back.events(own.events))
  }
}

proof fn same_history<Role: Name, Label: Name>(
  renaming: Renaming<Role>,
  role: Role,
  moves: [Move<Role, Label>],
) {
  claim identical(
    history(renaming.of(role), renaming.moves(moves)),
    renaming.events(history(role, moves)),
  )

  roles_come_back(renaming)
  if moves.size > 0 { same_history(renaming, role, moves[..moves.size - 1]) }
}

proof fn same_labels<Role: Name, Label: Name>(
  renaming: Renaming<Role>,
  peer: Role,
  events: [Event<Role, Label>],
) {
  claim identical(sent_to(renaming.of(peer), renaming.events(events)), sent_to(peer, events))
  claim identical(read_from(renaming.of(peer), renaming.events(events)), read_from(peer, events))

  roles_come_back(renaming)
  if events.size > 0 { same_labels(renaming, peer, events[..events.size - 1]) }
}

proof fn same_queue<Role: Name, Label: Name>(
  renaming: Renaming<Role>,
  from: Role,
  to: Role,
  moves: [Move<Role, Label>],
) {
  claim first_unread(renaming.of(from), renaming.of(to), renaming.moves(moves))
    == first_unread(from, to, moves)

  same_history(renaming, from, moves)
  same_history(renaming, to, moves)
  same_labels(renaming, to, history(from, moves))
  same_labels(renaming, from, history(to, moves))
}

proof fn move_is_mirrored<Role: Name, Label: Name>(
  renaming: Renaming<Role>,
  from: Protocol<Role, Label>,
  to: Protocol<Role, Label>,
  past: [Move<Role, Label>],
  move: Move<Role, Label>,
) {
  require mirrors(renaming, from, to), may_make(from, past, move)
  claim may_make(to, renaming.moves(past), renaming.move(move))

  own = history(move.role, past)
  same_history(renaming, move.role, past)
  accepts_alike(renaming, from, to, move.role, own + [move.event])
  :receive(peer, _) = move.event else return
  same_queue(renaming, peer, move.role, past)
  prove every awaited: Move<Role, Label> {
    if awaited.event is :receive(sender, _)
        and sender == peer
        and from.accepts(move.role, own + [awaited.event]) {
      may_make(to, renaming.moves(past), renaming.move(move))
    }
  } by {
    prove to.accepts(renaming.of(move.role), renaming.events(own) + [renaming.move(awaited).event])
  }
}

proof fn execution_is_mirrored<Role: Name, Label: Name>(
  renaming: Renaming<Role>,
  from: Protocol<Role, Label>,
  to: Protocol<Role, Label>,
  moves: [Move<Role, Label>],
) {
  require mirrors(renaming, from, to), is_execution(from, moves)
  claim is_execution(to, renaming.moves(moves))

  last = moves.last() else return
  execution_is_mirrored(renaming, from, to, moves[..moves.size - 1])
  move_is_mirrored(renaming, from, to, moves[..moves.size - 1], last)
}

proof fn mirror_is_finished<Role: Name, Label: Name>(
  renaming: Renaming<Role>,
  from: Protocol<Role, Label>,
  to: Protocol<Role, Label>,
  moves: [Move<Role, Label>],
  role: Role,
) {
  require mirrors(renaming, from, to), is_finished(to, renaming.moves(moves), renaming.of(role))
  claim is_finished(from, moves, role)

  own = history(role, moves)
  same_history(renaming, role, moves)
  prove every event: Event<Role, Label> { not from.accepts(role, own + [event]) } by {
    accepts_alike(renaming, from, to, role, own + [event])
  }
}

proof fn mirror_is_all_read<Role: Name, Label: Name>(
  renaming: Renaming<Role>,
  moves: [Move<Role, Label>],
) {
  require is_all_read(renaming.moves(moves))
  claim is_all_read(moves)

  prove every from: Role {
    every to: Role { first_unread(from, to, moves) is none }
  } by {
    same_queue(renaming, from, to, moves)
  }
}

proof fn prefix_is_mirrored<Role: Name, Label: Name>(
  renaming: Renaming<Role>,
  past: [Move<Role, Label>],
  future: [Move<Role, Label>],
) {
  require past.is_prefix_of(future)
  claim renaming.moves(past).is_prefix_of(renaming.moves(future))

  if past.size < future.size {
    prefix_is_mirrored(renaming, past, future[..future.size - 1])
  }
}

proof fn mirror_has_no_surprises<Role: Name, Label: Name>(
  renaming: Renaming<Role>,
  from: Protocol<Role, Label>,
  to: Protocol<Role, Label>,
) {
  require mirrors(renaming, from, to)
  claim if network.has_no_surprises(to) { network.has_no_surprises(from) }

  if not network.has_no_surprises(to) { return }
  prove every past: Execution<Role, Label> {
    every role: Role {
      if is_execution(from, past.moves) { from.accepts(role, history(role, past.moves)) }
    }
  } by {
    execution_is_mirrored(renaming, from, to, past.moves)
    same_history(renaming, role, past.moves)
    accepts_alike(renaming, from, to, role, history(role, past.moves))
  }
}

proof fn mirror_never_deadlocks<Role: Name, Label: Name>(
  renaming: Renaming<Role>,
  from: Protocol<Role, Label>,
  to: Protocol<Role, Label>,
) {
  require mirrors(renaming, from, to)
  claim if network.never_deadlocks(to) { network.never_deadlocks(from) }

  if not network.never_deadlocks(to) { return }
  inverse_mirrors(renaming, from, to)
  prove every past: Execution<Role, Label> {
    every role: Role {
      if is_execution(from, past.moves) and network.is_at_rest(from, past.moves) {
        is_finished(from, past.moves, role) and is_all_read(past.moves)
      }
    }
  } by {
    image = Execution { moves: renaming.moves(past.moves) }
    execution_is_mirrored(renaming, from, to, past.moves)
    moves_come_back(renaming, past.moves)
    prove every move: Move<Role, Label> { not may_make(to, image.moves, move) } by {
      if may_make(to, image.moves, move) {
        move_is_mirrored(renaming.inverse(), to, from, image.moves, move)
      }
    }

    mirror_is_finished(renaming, from, to, past.moves, role)
    mirror_is_all_read(renaming, past.moves)
  }
}

proof fn mirror_never_sticks<Role: Name, Label: Name>(
  renaming: Renaming<Role>,
  from: Protocol<Role, Label>,
  to: Protocol<Role, Label>,
) {
  require mirrors(renaming, from, to)
  claim if network.never_sticks(to) { network.never_sticks(from) }

  if not network.never_sticks(to) { return }
  prove every past: Execution<Role, Label> {
    every role: Role {
      if is_execution(from, past.moves) { network.can_go_on(from, past.moves, role) }
    }
  } by {
    execution_is_mirrored(renaming, from, to, past.moves)
    mirror_goes_on(renaming, from, to, past.moves, role)
  }
}

proof fn mirror_goes_on<Role: Name, Label: Name>(
  renaming: Renaming<Role>,
  from: Protocol<Role, Label>,
  to: Protocol<Role, Label>,
  past: [Move<Role, Label>],
  role: Role,
) {
  require mirrors(renaming, from, to),
    network.can_go_on(to, renaming.moves(past), renaming.of(role))
  claim network.can_go_on(from, past, role)

  back = renaming.inverse()
  image = renaming.moves(past)
  name = renaming.of(role)
  inverse_mirrors(renaming, from, to)

  // The image's way to go on, renamed back, begins with this past.
  moves_come_back(renaming, past)
  same_history(renaming, role, past)
  if is_finished(to, image, name) { mirror_is_finished(renaming, from, to, past, role) }
  prove every future: Execution<Role, Label> {
    if network.continues(to, image, future.moves)
        and is_all_read(future.moves)
        and (is_finished(to, image, name)
          or history(name, future.moves).size > history(name, image).size) {
      network.can_go_on(from, past, role)
    }
  } by {
    way = Execution { moves: back.moves(future.moves) }
    moves_come_back(back, future.moves)
    prefix_is_mirrored(back, image, future.moves)
    execution_is_mirrored(back, to, from, future.moves)
    mirror_is_all_read(renaming, way.moves)
    same_history(renaming, role, way.moves)
  }
}
