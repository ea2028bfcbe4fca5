// Why nobody gets stuck. An execution fits a run, and the participants can finish that run by
// making the moves that it still lacks, in its order.
part of network

pub proof fn projection_never_sticks<Role: Name, Label: Name>(
  graph: Flow<Role, Label>,
  protocol: Protocol<Role, Label>,
) {
  require protocol.is_projection_of(graph)
  claim never_sticks(protocol) and never_deadlocks(protocol)

  prove every past: Execution<Role, Label> {
    every role: Role {
      if is_execution(protocol, past.moves) { can_go_on(protocol, past.moves, role) }
    }
  } by {
    catches_up(graph, protocol, [], past.moves)
    prove every run: Run<Role, Label> {
      if is_run(graph, run.messages) and fits(past.moves, run.messages) {
        can_go_on(protocol, past.moves, role)
      }
    } by {
      role_goes_on(graph, protocol, run.messages, past.moves, role)
    }
  }

  prove every past: Execution<Role, Label> {
    every role: Role {
      if is_execution(protocol, past.moves) and is_at_rest(protocol, past.moves) {
        is_finished(protocol, past.moves, role) and is_all_read(past.moves)
      }
    }
  } by {
    prove can_go_on(protocol, past.moves, role)
    prove every future: Execution<Role, Label> {
      if continues(protocol, past.moves, future.moves) { identical(future.moves, past.moves) }
    } by {
      stays_at_rest(protocol, past.moves, future.moves)
    }
  }
}

proof fn stays_at_rest<Role: Name, Label: Name>(
  protocol: Protocol<Role, Label>,
  past: [Move<Role, Label>],
  future: [Move<Role, Label>],
) {
  require is_at_rest(protocol, past), continues(protocol, past, future)
  claim identical(future, past)

  if past.size < future.size { stays_at_rest(protocol, past, future[..future.size - 1]) }
}

// If the run has nothing more for a role that isn't finished, a longer one does.
proof fn role_goes_on<Role: Name, Label: Name>(
  graph: Flow<Role, Label>,
  protocol: Protocol<Role, Label>,
  run: [Message<Role, Label>],
  moves: [Move<Role, Label>],
  role: Role,
) {
  require protocol.is_projection_of(graph),
    is_execution(protocol, moves),
    is_run(graph, run),
    fits(moves, run)
  claim can_go_on(protocol, moves, role)

  node = graph.after(start, run) else return
  if is_finished(protocol, moves, role) or history(role, moves).size < events_of(role, run).size {
    // Finishing this run is enough.
    finishes_for(graph, protocol, run, moves, role)
    return
  }

  prove every event: Event<Role, Label> {
    if protocol.accepts(role, history(role, moves) + [event]) {
      conflict.is_needed(graph, role, node)
    }
  } by {
    conversation.expected_event_suits(graph, protocol, role, run, event)
  }

  prove every guide: Run<Role, Label> {
    if graph.after(node, guide.messages) is not none and events_of(role, guide.messages).size > 0 {
      can_go_on(protocol, moves, role)
    }
  } by {
    longer = run + guide.messages
    view.joins(graph, role, start, run, guide.messages)
    prove every other: Role { history(other, moves).is_prefix_of(events_of(other, longer)) } by {
      part_only_grows(other, run, longer)
    }

    finishes_for(graph, protocol, longer, moves, role)
  }
}

proof fn finishes_for<Role: Name, Label: Name>(
  graph: Flow<Role, Label>,
  protocol: Protocol<Role, Label>,
  run: [Message<Role, Label>],
  moves: [Move<Role, Label>],
  role: Role,
) {
  require protocol.is_projection_of(graph),
    is_execution(protocol, moves),
    is_run(graph, run),
    fits(moves, run)
  require is_finished(protocol, moves, role)
    or history(role, moves).size < events_of(role, run).size
  claim can_go_on(protocol, moves, role)

  finishes(graph, protocol, run, moves, 0)
  prove every future: Execution<Role, Label> {
    if fits(future.moves, run) and has_done(future.moves, run) { is_all_read(future.moves) }
  } by {
    prove every from: Role {
      every to: Role { first_unread(from, to, future.moves) is none }
    } by {
      run_reads_all(graph, run, from, to)
    }
  }
}

spec fn has_done<Role: Name, Label: Name>(
  moves: [Move<Role, Label>],
  run: [Message<Role, Label>],
) -> Bool {
  every role: Role { events_of(role, run).size <= history(role, moves).size }
}

// The run's first `done` messages have been sent and read, and the rest can be.
proof fn finishes<Role: Name, Label: Name>(
  graph: Flow<Role, Label>,
  protocol: Protocol<Role, Label>,
  run: [Message<Role, Label>],
  moves: [Move<Role, Label>],
  done: Int,
) {
  require protocol.is_projection_of(graph),
    is_execution(protocol, moves),
    is_run(graph, run),
    fits(moves, run)
  require 0 <= done <= run.size and has_done(moves, run[..done])
  claim any future: Execution<Role, Label> {
    continues(protocol, moves, future.moves)
      and fits(future.moves, run)
      and has_done(future.moves, run)
  }

  decreases run.size - done

  if done == run.size {
    future = Execution { moves }
    prove continues(protocol, moves, future.moves) and has_done(future.moves, run)
    return
  }

  Message { from, to, label } = run[done]
  earlier = run[..done]
  so_far = run[..done + 1]
  prove so_far == earlier + [run[done]]
  beginning_is_run(graph, so_far, run)
  prove from != to
  conversation.run_is_accepted(graph, protocol, from, so_far)
  conversation.run_is_accepted(graph, protocol, to, so_far)
  part_only_grows(from, so_far, run)
  part_only_grows(to, so_far, run)

  // The sender sends the message, unless it already has.
  send = Move { role: from, event: :send(to, label) }
  sent = if is_ahead(from, earlier, moves) { moves } else { moves + [send] }
  if not is_ahead(from, earlier, moves) {
    prove identical(history(from, moves), events_of(from, earlier))
  }

  prove is_execution(protocol, sent) and fits(sent, run)
  prove events_of(from, so_far).is_prefix_of(history(from, sent))

  // It's then first in its queue, unless it has been read.
  receive = Move { role: to, event: :receive(from, label) }
  delivered = if is_ahead(to, earlier, sent) { sent } else { sent + [receive] }
  if not is_ahead(to, earlier, sent) {
    prove identical(history(to, sent), events_of(to, earlier))
    run_reads_all(graph, earlier, from, to)
    labels_only_grow(to, events_of(from, so_far), history(from, sent))
    prove may_make(protocol, sent, receive)
  }

  prove is_execution(protocol, delivered) and fits(delivered, run) and has_done(delivered, so_far)
  finishes(graph, protocol, run, delivered, done + 1)
}
