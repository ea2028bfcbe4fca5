// Facts about histories and queues, which hold for any protocol.
part of network

proof fn labels_only_grow<Role: Name, Label: Name>(
  peer: Role,
  some_events: [Event<Role, Label>],
  all_events: [Event<Role, Label>],
) {
  require some_events.is_prefix_of(all_events)
  claim sent_to(peer, some_events).is_prefix_of(sent_to(peer, all_events))
  claim read_from(peer, some_events).is_prefix_of(read_from(peer, all_events))

  if some_events.size < all_events.size {
    labels_only_grow(peer, some_events, all_events[..all_events.size - 1])
  }
}

proof fn history_only_grows<Role: Name, Label: Name>(
  role: Role,
  some_moves: [Move<Role, Label>],
  all_moves: [Move<Role, Label>],
) {
  require some_moves.is_prefix_of(all_moves)
  claim history(role, some_moves).is_prefix_of(history(role, all_moves))

  if some_moves.size < all_moves.size {
    history_only_grows(role, some_moves, all_moves[..all_moves.size - 1])
  }
}

proof fn part_only_grows<Role: Name, Label: Name>(
  role: Role,
  beginning: [Message<Role, Label>],
  run: [Message<Role, Label>],
) {
  require beginning.is_prefix_of(run)
  claim events_of(role, beginning).is_prefix_of(events_of(role, run))

  if beginning.size < run.size { part_only_grows(role, beginning, run[..run.size - 1]) }
}

spec fn is_run<Role: Name, Label: Name>(
  graph: Flow<Role, Label>,
  run: [Message<Role, Label>],
) -> Bool {
  graph.after(start, run) is not none
}

proof fn beginning_is_run<Role: Name, Label: Name>(
  graph: Flow<Role, Label>,
  beginning: [Message<Role, Label>],
  run: [Message<Role, Label>],
) {
  require beginning.is_prefix_of(run), is_run(graph, run)
  claim is_run(graph, beginning)

  if beginning.size < run.size { beginning_is_run(graph, beginning, run[..run.size - 1]) }
}

// In a run, each message is read as soon as it's sent.
proof fn run_reads_all<Role: Name, Label: Name>(
  graph: Flow<Role, Label>,
  run: [Message<Role, Label>],
  from: Role,
  to: Role,
) {
  require is_run(graph, run)
  claim sent_to(to, events_of(from, run)) == read_from(from, events_of(to, run))

  last = run.last() else return
  run_reads_all(graph, run[..run.size - 1], from, to)
  prove last.from != last.to
}

proof fn reads_only_what_was_sent<Role: Name, Label: Name>(
  protocol: Protocol<Role, Label>,
  moves: [Move<Role, Label>],
  from: Role,
  to: Role,
) {
  require is_execution(protocol, moves)
  claim read_from(from, history(to, moves)).size <= sent_to(to, history(from, moves)).size

  if moves.size > 0 {
    reads_only_what_was_sent(protocol, moves[..moves.size - 1], from, to)
  }
}

// The moves before the one that a role makes after `count` of its own.
spec fn moves_before<Role: Name, Label: Name>(
  role: Role,
  count: Int,
  moves: [Move<Role, Label>],
) -> [Move<Role, Label>] {
  if moves.is_empty() { return [] }
  earlier = moves[..moves.size - 1]
  if count < history(role, earlier).size { moves_before(role, count, earlier) } else { earlier }
}

proof fn move_was_allowed<Role: Name, Label: Name>(
  protocol: Protocol<Role, Label>,
  role: Role,
  count: Int,
  moves: [Move<Role, Label>],
) {
  require is_execution(protocol, moves), 0 <= count < history(role, moves).size

  spec past = moves_before(role, count, moves)
  claim past.size < moves.size and past.is_prefix_of(moves) and is_execution(protocol, past)
  claim history(role, past) == history(role, moves)[..count]
  claim may_make(protocol, past, Move { role, event: history(role, moves)[count] })

  earlier = moves[..moves.size - 1]
  if count < history(role, earlier).size { move_was_allowed(protocol, role, count, earlier) }
}
