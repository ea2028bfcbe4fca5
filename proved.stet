// Claims about several calls, made as a user would make them.
import ./conversation { Event, Monitor, Name, Protocol, Step }
import ./network
import ./runs

// A generic function is proved for the types that it's used with, and the demo only has three
// roles. Nothing calls this, so it has `project` proved for types that nothing is known about.
pub fn project_any<Role: Name, Label: Name>(
  steps: [Step<Role, Label>],
  max_states: Size,
) -> Protocol<Role, Label> {
  claim never panics except ["deep recursion"]
  claim terminates
  claim if succeeds { result.has_no_machine_over(max_states) }
  claim if succeeds and runs.is_sequential(steps) {
    network.has_no_surprises(result) and network.keeps_to(result, steps)
  }

  claim if succeeds and runs.is_sequential(steps) {
    network.never_deadlocks(result) and network.never_sticks(result)
  }

  conversation.project(steps, max_states)
}

// An importer that claims this much has all of `project` proved again, at its own types.
pub fn project_texts(steps: [Step<Text, Text>]) -> Protocol<Text, Text> {
  claim never panics except ["deep recursion"]

  conversation.project(steps)
}

// What `project` promises its participants survives a cast, at any types.
pub fn cast_any<Role: Name, Label: Name>(
  steps: [Step<Role, Label>],
  max_states: Size,
  names: Map<Role, Role>,
) -> Protocol<Role, Label> {
  claim never panics except ["deep recursion"]
  claim terminates
  claim if succeeds { result.has_no_machine_over(max_states) }
  claim if succeeds and runs.is_sequential(steps) {
    network.has_no_surprises(result)
      and network.never_deadlocks(result)
      and network.never_sticks(result)
  }

  conversation.project(steps, max_states).cast(names)
}

// Takes a new monitor through a role's events. The claims on `project` are about `accepts`, and
// this shows that it's what a real monitor does, if there are no gates.
pub fn replay<Role: Name, Label: Name>(
  protocol: Protocol<Role, Label>,
  role: Role,
  events: [Event<Role, Label>],
) -> Monitor<Role, Label> {
  spec is_ordinary = protocol.has_no_gates()
  claim if is_ordinary {
    succeeds == (protocol.roles().has(role) and protocol.accepts(role, events))
  }

  claim if succeeds and is_ordinary {
    every event: Event<Role, Label> {
      result.expected().has(event) == protocol.accepts(role, events + [event])
    }
  }

  // These are how the participants in network.stet know whom to read from, and when to stop.
  claim if succeeds and is_ordinary {
    every peer: Role {
      result.waiting_for().has(peer)
        == any label: Label { protocol.accepts(role, events + [:receive(peer, label)]) }
    }
  }

  claim if succeeds and is_ordinary {
    result.is_finished()
      == every event: Event<Role, Label> { not protocol.accepts(role, events + [event]) }
  }

  var monitor = protocol.monitor(role)
  for done, event in events {
    invariant if is_ordinary {
      protocol.machine_of(role) is some(own) and monitor.is_after(own, events[..done])
    }

    proof conversation.prefix_is_accepted(protocol, role, events[..done + 1], events)
    monitor.step(event)
  }

  monitor
}
