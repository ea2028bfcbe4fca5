// Why every execution fits a run. The run is built one message at a time, so that it never
// contradicts what anyone has done. If the next sender has already moved, the run takes that
// message, and otherwise it heads for a role that's ahead of it.
part of network

// Each role has either done some of its part of the run, or all of it and more.
spec fn is_consistent<Role: Name, Label: Name>(
  run: [Message<Role, Label>],
  moves: [Move<Role, Label>],
) -> Bool {
  every role: Role { is_consistent_for(role, run, moves) }
}

spec fn is_consistent_for<Role: Name, Label: Name>(
  role: Role,
  run: [Message<Role, Label>],
  moves: [Move<Role, Label>],
) -> Bool {
  history(role, moves).is_prefix_of(events_of(role, run))
    or events_of(role, run).is_prefix_of(history(role, moves))
}

// The role has done more than its part of the run.
spec fn is_ahead<Role: Name, Label: Name>(
  role: Role,
  run: [Message<Role, Label>],
  moves: [Move<Role, Label>],
) -> Bool {
  history(role, moves).size > events_of(role, run).size
}

// How many of the moves the run has yet to account for.
spec fn lag<Role: Name, Label: Name>(
  run: [Message<Role, Label>],
  moves: [Move<Role, Label>],
) -> Int {
  claim result >= 0

  last = moves.last() else return 0
  lag(run, moves[..moves.size - 1]) + if is_ahead(last.role, run, moves) { 1 } else { 0 }
}

// The run can go on to one that the moves fit.
spec fn can_catch_up<Role: Name, Label: Name>(
  graph: Flow<Role, Label>,
  run: [Message<Role, Label>],
  moves: [Move<Role, Label>],
) -> Bool {
  any longer: Run<Role, Label> {
    run.is_prefix_of(longer.messages)
      and is_run(graph, longer.messages)
      and fits(moves, longer.messages)
  }
}

pub proof fn projection_is_safe<Role: Name, Label: Name>(
  steps: [Step<Role, Label>],
  graph: Flow<Role, Label>,
  protocol: Protocol<Role, Label>,
) {
  require graph.has_runs_of(steps), protocol.is_projection_of(graph)
  claim has_no_surprises(protocol) and keeps_to(protocol, steps)

  prove every past: Execution<Role, Label> {
    every role: Role {
      if is_execution(protocol, past.moves) { protocol.accepts(role, history(role, past.moves)) }
    }
  } by {
    nobody_is_surprised(graph, protocol, past.moves, role)
  }

  prove every past: Execution<Role, Label> {
    if is_execution(protocol, past.moves) {
      any run: Run<Role, Label> {
        runs.allows(steps, run.messages) and fits(past.moves, run.messages)
      }
    }
  } by {
    catches_up(graph, protocol, [], past.moves)
  }
}

// The run is accepted, so what the role has done of it is too.
proof fn nobody_is_surprised<Role: Name, Label: Name>(
  graph: Flow<Role, Label>,
  protocol: Protocol<Role, Label>,
  moves: [Move<Role, Label>],
  role: Role,
) {
  require protocol.is_projection_of(graph), is_execution(protocol, moves)
  claim protocol.accepts(role, history(role, moves))

  catches_up(graph, protocol, [], moves)
  prove every run: Run<Role, Label> {
    if is_run(graph, run.messages) and fits(moves, run.messages) {
      protocol.accepts(role, history(role, moves))
    }
  } by {
    // The role's history begins its part of a run, and its machine accepts all of that part.
    conversation.run_is_accepted(graph, protocol, role, run.messages)
    conversation.prefix_is_accepted(
      protocol,
      role,
      history(role, moves),
      events_of(role, run.messages),
    )
  }
}

proof fn catches_up<Role: Name, Label: Name>(
  graph: Flow<Role, Label>,
  protocol: Protocol<Role, Label>,
  run: [Message<Role, Label>],
  moves: [Move<Role, Label>],
) {
  require protocol.is_projection_of(graph), is_execution(protocol, moves)
  require is_run(graph, run), is_consistent(run, moves)
  claim can_catch_up(graph, run, moves)
  decreases (moves.size, 1, lag(run, moves), 1, 0)

  node = graph.after(start, run) else return
  if moves.first_where(move => is_ahead(move.role, run, moves)) is some(move) {
    next_move_suits(graph, protocol, run, moves, move.role)
    prove every guide: Run<Role, Label> {
      if graph.after(node, guide.messages) is not none
          and events_of(move.role, guide.messages).size > 0 {
        can_catch_up(graph, run, moves)
      }
    } by {
      follows_guide(graph, protocol, run, moves, move.role, guide.messages)
    }
  } else {
    prove every role: Role { not is_ahead(role, run, moves) } by { has_moved(role, moves) }
  }
}

// The guide goes on from the run to a message that involves a role which is ahead.
proof fn follows_guide<Role: Name, Label: Name>(
  graph: Flow<Role, Label>,
  protocol: Protocol<Role, Label>,
  run: [Message<Role, Label>],
  moves: [Move<Role, Label>],
  role: Role,
  guide: [Message<Role, Label>],
) {
  require protocol.is_projection_of(graph), is_execution(protocol, moves)
  require is_consistent(run, moves), is_ahead(role, run, moves), events_of(role, guide).size > 0
  require graph.after(start, run) is some(node) and graph.after(node, guide) is not none
  claim can_catch_up(graph, run, moves)
  decreases (moves.size, 1, lag(run, moves), 0, guide.size)

  node = graph.after(start, run) else return
  first = guide[0]
  view.joins(graph, role, node, [first], guide[1..])
  if is_ahead(first.from, run, moves) {
    next_move_suits(graph, protocol, run, moves, first.from)
    event = history(first.from, moves)[events_of(first.from, run).size]
    if event is :send(to, label) {
      sent = Message { from: first.from, to, label }
      stays_consistent(graph, protocol, run, sent, moves)
      lag_falls(run, sent, moves, first.from)
      catches_up(graph, protocol, run + [sent], moves)
    }
  } else {
    stays_consistent(graph, protocol, run, first, moves)
    lag_falls(run, first, moves, role)
    if first.involves(role) {
      catches_up(graph, protocol, run + [first], moves)
    } else {
      follows_guide(graph, protocol, run + [first], moves, role, guide[1..])
    }
  }
}

// If a message doesn't contradict its sender, it doesn't contradict its receiver either.
proof fn stays_consistent<Role: Name, Label: Name>(
  graph: Flow<Role, Label>,
  protocol: Protocol<Role, Label>,
  run: [Message<Role, Label>],
  message: Message<Role, Label>,
  moves: [Move<Role, Label>],
) {
  require protocol.is_projection_of(graph), is_execution(protocol, moves)
  require is_run(graph, run + [message]), is_consistent(run, moves)
  require not is_ahead(message.from, run, moves)
    or history(message.from, moves)[events_of(message.from, run).size]
      == :send(message.to, message.label)
  claim is_consistent(run + [message], moves)
  decreases (moves.size, 0, 0, 0, 0)

  Message { from, to, label } = message
  longer = run + [message]
  node = graph.after(start, run) else return
  target = graph.next(node, message) else return
  prove from != to
  prove every role: Role { role == to or is_consistent_for(role, longer, moves) }
  if not is_ahead(to, run, moves) { return }

  // The receiver has read something here. These are the moves before it did.
  count = events_of(to, run).size
  past = moves_before(to, count, moves)
  move_was_allowed(protocol, to, count, moves)
  next_move_suits(graph, protocol, run, moves, to)
  edge = Edge { source: node, message, target }
  prove history(to, past) == events_of(to, run)

  // The receiver's next move was to read, from this sender or from one that can't overtake it.
  prove history(to, moves)[count] is :receive(peer, _)
    and (peer == from or cannot_overtake(graph, edge, peer))
  if history(to, moves)[count] is :receive(peer, seen) {
    run_reads_all(graph, run, peer, to)

    // What it read was the first message from that peer that isn't in the run.
    prove sent_to(to, history(peer, past)).get(sent_to(to, events_of(peer, run)).size) == seen
    if peer == from {
      // It was this message, since the queue is in order.
      labels_only_grow(to, history(from, past), history(from, moves))
      if is_ahead(from, run, moves) {
        labels_only_grow(to, events_of(from, longer), history(from, moves))
      } else {
        labels_only_grow(to, history(from, moves), events_of(from, run))
      }
    } else {
      // It can't have come from a rival. The earlier moves fit a run that has this message, and in
      // that run the rival has to wait for the receiver.
      prove every role: Role { is_consistent_for(role, longer, past) } by {
        history_only_grows(role, past, moves)
      }

      catches_up(graph, protocol, longer, past)
      prove every whole: Run<Role, Label> {
        not (longer.is_prefix_of(whole.messages)
          and is_run(graph, whole.messages)
          and fits(past, whole.messages))
      } by {
        later = Run { messages: whole.messages[longer.size..] }
        view.joins(graph, to, start, longer, later.messages)

        // This is what `find_rival` checked.
        prove not overtakes(to, peer, later.messages)
        rival_waits(graph, protocol, longer, later.messages, whole.messages, past, to, peer)
        labels_only_grow(to, history(peer, past), events_of(peer, whole.messages))
      }
    }
  }
}

// The role has done nothing past `run`, so nor has anyone who waits for it in what comes later.
proof fn rival_waits<Role: Name, Label: Name>(
  graph: Flow<Role, Label>,
  protocol: Protocol<Role, Label>,
  run: [Message<Role, Label>],
  later: [Message<Role, Label>],
  whole: [Message<Role, Label>],
  moves: [Move<Role, Label>],
  role: Role,
  rival: Role,
) {
  require is_execution(protocol, moves), is_run(graph, whole), fits(moves, whole)
  require (run + later).is_prefix_of(whole), not is_ahead(role, run, moves)

  spec sent_in_run = sent_to(role, events_of(rival, run)).size
  claim every who: Role {
    if waits_for(role, who, later) { not is_ahead(who, run + later, moves) }
  }

  claim overtakes(role, rival, later)
    or sent_to(role, events_of(rival, run + later)).size == sent_in_run
    or sent_to(role, history(rival, moves)).size <= sent_in_run

  decreases later.size

  last = later.last() else return
  earlier = later[..later.size - 1]
  so_far = run + earlier
  rival_waits(graph, protocol, run, earlier, whole, moves, role, rival)
  if waits_for(role, last.from, earlier) {
    unsent_is_unread(graph, protocol, so_far, last, whole, moves)
  }
}

proof fn unsent_is_unread<Role: Name, Label: Name>(
  graph: Flow<Role, Label>,
  protocol: Protocol<Role, Label>,
  run: [Message<Role, Label>],
  message: Message<Role, Label>,
  whole: [Message<Role, Label>],
  moves: [Move<Role, Label>],
) {
  require is_execution(protocol, moves), is_run(graph, whole), fits(moves, whole)
  require (run + [message]).is_prefix_of(whole), not is_ahead(message.from, run, moves)
  claim sent_to(message.to, history(message.from, moves)).size
    <= sent_to(message.to, events_of(message.from, run)).size
  claim not is_ahead(message.to, run, moves)

  Message { from, to, .. } = message
  beginning_is_run(graph, run + [message], whole)
  part_only_grows(from, run, whole)
  part_only_grows(to, run + [message], whole)
  labels_only_grow(to, history(from, moves), events_of(from, run))
  run_reads_all(graph, run, from, to)
  reads_only_what_was_sent(protocol, moves, from, to)
  if is_ahead(to, run, moves) {
    labels_only_grow(from, events_of(to, run + [message]), history(to, moves))
  }
}

// The move that a role made after its part of the run suits the node that the run leads to.
proof fn next_move_suits<Role: Name, Label: Name>(
  graph: Flow<Role, Label>,
  protocol: Protocol<Role, Label>,
  run: [Message<Role, Label>],
  moves: [Move<Role, Label>],
  role: Role,
) {
  require protocol.is_projection_of(graph), is_execution(protocol, moves)
  require is_consistent_for(role, run, moves), is_ahead(role, run, moves)
  claim if graph.after(start, run) is some(node) {
    suits(graph, role, node, history(role, moves)[events_of(role, run).size])
  }

  node = graph.after(start, run) else return
  move_was_allowed(protocol, role, events_of(role, run).size, moves)
  event = history(role, moves)[events_of(role, run).size]

  // The machine accepted the event, and it accepts only what suits the node.
  conversation.expected_event_suits(graph, protocol, role, run, event)
  if event is :receive(peer, _) {
    prove every awaited: Move<Role, Label> {
      if awaited.event is :receive(from, _)
          and from == peer
          and protocol.accepts(role, events_of(role, run) + [awaited.event]) {
        suits(graph, role, node, event)
      }
    } by {
      // The role may have read a label that it didn't expect, but `suits` only looks at the peer.
      conversation.expected_event_suits(graph, protocol, role, run, awaited.event)
    }
  }
}

proof fn has_moved<Role: Name, Label: Name>(role: Role, moves: [Move<Role, Label>]) {
  claim history(role, moves).is_empty() or any move in moves { move.role == role }

  if moves.size > 0 { has_moved(role, moves[..moves.size - 1]) }
}

proof fn lag_falls<Role: Name, Label: Name>(
  run: [Message<Role, Label>],
  message: Message<Role, Label>,
  moves: [Move<Role, Label>],
  role: Role,
) {
  claim lag(run + [message], moves) <= lag(run, moves)
  claim if message.involves(role) and is_ahead(role, run, moves) {
    lag(run + [message], moves) < lag(run, moves)
  }

  if moves.size > 0 { lag_falls(run, message, moves[..moves.size - 1], role) }
}
