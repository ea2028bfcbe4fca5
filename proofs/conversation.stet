// What a protocol has to do with the graph that it came from.
part of conversation

// Each machine follows the graph, and a role that has none isn't in the graph.
internal spec fn Protocol.is_projection_of(self, graph: Flow<Role, Label>) -> Bool {
  every role: Role {
    if @machine_of(role) is some(own) {
      projection.follows_every_run(graph, role, own.states)
    } else {
      every edge in graph.edges { not edge.message.involves(role) }
    }
  }
}

internal proof fn run_is_accepted<Role: Name, Label: Name>(
  graph: Flow<Role, Label>,
  protocol: Protocol<Role, Label>,
  role: Role,
  run: [Message<Role, Label>],
) {
  require protocol.is_projection_of(graph)
  claim if graph.after(start, run) is not none { protocol.accepts(role, events_of(role, run)) }

  if protocol.machine_of(role) is none and run.size > 0 {
    run_is_accepted(graph, protocol, role, run[..run.size - 1])
  }
}

internal proof fn prefix_is_accepted<Role: Name, Label: Name>(
  protocol: Protocol<Role, Label>,
  role: Role,
  beginning: [Event<Role, Label>],
  events: [Event<Role, Label>],
) {
  require beginning.is_prefix_of(events)
  claim if protocol.accepts(role, events) { protocol.accepts(role, beginning) }

  if beginning.size < events.size {
    prefix_is_accepted(protocol, role, beginning, events[..events.size - 1])
  }
}

internal proof fn expected_event_suits<Role: Name, Label: Name>(
  graph: Flow<Role, Label>,
  protocol: Protocol<Role, Label>,
  role: Role,
  run: [Message<Role, Label>],
  event: Event<Role, Label>,
) {
  require protocol.is_projection_of(graph)
  claim if graph.after(start, run) is some(node)
      and protocol.accepts(role, events_of(role, run) + [event]) {
    conflict.suits(graph, role, node, event)
  }
}
