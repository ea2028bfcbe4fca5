// What a protocol has to do with the graph that it came from.
part of conversation

// Each machine follows the graph, and a role that has none isn't in the graph.
internal spec fn Protocol.is_projection_of(self, graph: Flow<Role, Label>) -> Bool {
  every role: Role {
    if @machine_of(role) is some(own) {
      projection.follows_every_run(graph, role, own.states)
    } else {
      every edge in graph.edges { not edge.message.involves(role) }
    }
  }
}

// What `project` claims of a description that has no side-by-side step.
proof fn projection_keeps_promises<Role: Name, Label: Name>(
  steps: [Step<Role, Label>],
  graph: Flow<Role, Label>,
  protocol: Protocol<Role, Label>,
) {
  require start < graph.nodes.size,
    graph.has_runs_of(steps),
    graph.is_among(protocol.roles_in_order)
  require every own in protocol.machines {
    projection.follows_every_run(graph, own.role, own.states)
  }

  claim every run: Run<Role, Label> {
    every role: Role {
      if runs.allows(steps, run.messages) { protocol.accepts(role, events_of(role, run.messages)) }
    }
  } by {
    run_is_accepted(graph, protocol, role, run.messages)
  }

  claim network.has_no_surprises(protocol) and network.keeps_to(protocol, steps)
  claim network.never_deadlocks(protocol) and network.never_sticks(protocol)

  // Every role has a machine, and the lemmas all start from what follows from that.
  prove every role in protocol.roles_in_order { protocol.machine_of(role) is not none }
  prove protocol.is_projection_of(graph)

  network.projection_is_safe(steps, graph, protocol)
  network.projection_never_sticks(graph, protocol)
}

internal proof fn run_is_accepted<Role: Name, Label: Name>(
  graph: Flow<Role, Label>,
  protocol: Protocol<Role, Label>,
  role: Role,
  run: [Message<Role, Label>],
) {
  require protocol.is_projection_of(graph)
  claim if graph.after(start, run) is not none { protocol.accepts(role, events_of(role, run)) }

  if protocol.machine_of(role) is none and run.size > 0 {
    run_is_accepted(graph, protocol, role, run[..run.size - 1])
  }
}

internal proof fn prefix_is_accepted<Role: Name, Label: Name>(
  protocol: Protocol<Role, Label>,
  role: Role,
  beginning: [Event<Role, Label>],
  events: [Event<Role, Label>],
) {
  require beginning.is_prefix_of(events)
  claim if protocol.accepts(role, events) { protocol.accepts(role, beginning) }

  if beginning.size < events.size {
    prefix_is_accepted(protocol, role, beginning, events[..events.size - 1])
  }
}

internal proof fn expected_event_suits<Role: Name, Label: Name>(
  graph: Flow<Role, Label>,
  protocol: Protocol<Role, Label>,
  role: Role,
  run: [Message<Role, Label>],
  event: Event<Role, Label>,
) {
  require protocol.is_projection_of(graph)
  claim if graph.after(start, run) is some(node)
      and protocol.accepts(role, events_of(role, run) + [event]) {
    conflict.suits(graph, role, node, event)
  }
}
