// The rules that decide whether a role knows enough to act.
//
// They follow the send and receive conditions of Li, Stutz, Wies and Zufferey, "Complete Multiparty
// Session Type Projection with Automata" (CAV 2023), and are stricter: a role must also know when
// it's finished, and must be able to take whatever comes from a peer that it's waiting for.
//
// `suits` states the rules, and each `doubt_about` function checks some of them in one view. The
// rule that no peer's message may overtake another's takes a search of the graph, which is in
// race/.
part proofs/conflict

import ./description { Message, Name }
import ./flow { EdgeId, Flow, NodeId }
import ./machine { Event }
import ./race/overtaking { cannot_overtake }
import ./runs { Run, events_of }
import ./view { View, leads, reaches }

// What may lie ahead of a role: an edge that's its next event, or a node after which it has none.
pub type Future = event_at(EdgeId) | finished_at(NodeId)

// Two futures that are both possible, where what's right for one is wrong for the other.
pub type Conflict = (Future, Future)

// A role may go ahead with the event if the conversation is at the node. Having no conflict comes
// to this, for every node in view and every event that may be next.
pub spec fn suits<Role: Name, Label: Name>(
  flow: Flow<Role, Label>,
  role: Role,
  node: NodeId,
  event: Event<Role, Label>,
) -> Bool {
  opaque
  is_needed(flow, role, node) and every edge in flow.edges {
    if edge.source == node and edge.message.from == role {
      event is :send(to, label) and flow.next(node, Message { from: role, to, label }) is not none
    } else if edge.source == node and edge.message.to == role {
      event is :receive(peer, _)
        and (peer == edge.message.from or cannot_overtake(flow, edge, peer))
    } else {
      true
    }
  }
}

// The conversation can go on from the node to something that the role takes part in.
pub spec fn is_needed<Role: Name, Label: Name>(
  flow: Flow<Role, Label>,
  role: Role,
  node: NodeId,
) -> Bool {
  any run: Run<Role, Label> {
    flow.after(node, run.messages) is not none and events_of(role, run.messages).size > 0
  }
}

// Both futures are possible in this view, and they call for different things.
pub spec fn is_real<Role: Name, Label: Name>(
  flow: Flow<Role, Label>,
  role: Role,
  seen: View,
  conflict: Conflict,
) -> Bool {
  are_distinct(flow, seen.visible, conflict)
    or (conflict is (:event_at(edge), :finished_at(node))
      and seen.visible.has(edge)
      and seen.nodes.has(node)
      and not is_needed(flow, role, node))
}

// The futures are two of the edges, with different messages and from different nodes.
pub spec fn are_distinct<Role: Name, Label: Name>(
  flow: Flow<Role, Label>,
  edges: [EdgeId],
  conflict: Conflict,
) -> Bool {
  conflict is (:event_at(one), :event_at(other))
    and edges.has(one)
    and edges.has(other)
    and one < flow.edges.size
    and other < flow.edges.size
    and flow.edges[one].message != flow.edges[other].message
    and flow.edges[one].source != flow.edges[other].source
}

// A role must know whether its next event is a send, and which sends it may make. Takes the edges
// that could be that event.
internal fn doubt_about_next_event<Role: Name, Label: Name>(
  flow: Flow<Role, Label>,
  role: Role,
  next_edges: [EdgeId],
) -> Conflict? {
  proved require are_edges(flow, next_edges)
  claim never panics
  claim terminates
  claim if result is none { agree(flow, role, next_edges) }
  claim if result is some(conflict) { are_distinct(flow, next_edges, conflict) }

  doubt_about_turn(flow, role, next_edges) else doubt_about_send(flow, role, next_edges)
}

// A role with something left to do must be needed wherever the conversation is. Otherwise it might
// wait forever, or send what nobody reads.
internal fn doubt_about_finishing<Role: Name, Label: Name>(
  flow: Flow<Role, Label>,
  role: Role,
  seen: View,
) -> Conflict? {
  proved require seen.is_closed(flow, role) and seen.is_sound(flow, role)
  claim never panics
  claim terminates
  claim if result is none { is_settled(flow, role, seen) }
  claim if result is some(conflict) { is_real(flow, role, seen, conflict) }

  next = try seen.visible.first()
  node = try seen.cut_off_node(flow, proof_only(role))
  proof cut_off_is_not_needed(flow, role, seen, node)
  (:event_at(next), :finished_at(node))
}

// A role must know whether to send or to wait.
fn doubt_about_turn<Role: Name, Label: Name>(
  flow: Flow<Role, Label>,
  role: Role,
  next_edges: [EdgeId],
) -> Conflict? {
  send = try next_edges.first_where(edge => flow.edges[edge].message.from == role)
  receive = try next_edges.first_where(edge => flow.edges[edge].message.to == role)
  (:event_at(send), :event_at(receive))
}

// Whatever a role may send must be right wherever the conversation is. Nothing happens behind its
// back once it's the sender, so each node at which it's next to send has to offer all its messages.
fn doubt_about_send<Role: Name, Label: Name>(
  flow: Flow<Role, Label>,
  role: Role,
  next_edges: [EdgeId],
) -> Conflict? {
  proved require are_edges(flow, next_edges)
  claim never panics
  claim terminates
  claim if result is some(conflict) { are_distinct(flow, next_edges, conflict) }
  claim if result is none { has_same_sends(flow, role, next_edges) }

  // The first send of each message, and the first from each node.
  var by_message = Map<Message<Role, Label>, EdgeId>(), by_node = Map<NodeId, EdgeId>()
  var offered = Set<(NodeId, Message<Role, Label>)>()
  for at, id in next_edges {
    invariant every message, send in by_message {
      next_edges.has(send)
        and flow.edges[send].message == message
        and offered.has((flow.edges[send].source, message))
    }

    invariant every node, send in by_node {
      next_edges.has(send)
        and flow.edges[send].source == node
        and offered.has((node, flow.edges[send].message))
    }

    invariant every offer in offered { flow.next(offer.0, offer.1) is not none }
    invariant every send in next_edges[..at] {
      flow.edges[send].message.from != role
        or (by_message.has(flow.edges[send].message) and by_node.has(flow.edges[send].source))
    }

    edge = flow.edges[id]
    if edge.message.from != role { continue }
    offered.add((edge.source, edge.message))
    _ = by_message.position_or_insert(edge.message, id)
    _ = by_node.position_or_insert(edge.source, id)
  }

  // This stops at the first pair that isn't offered, so it has no more steps than there are sends.
  for message, wanted in by_message {
    invariant every done, _ in by_message {
      _rest.has(done) or every node, _ in by_node { offered.has((node, done)) }
    }

    for node, instead in by_node {
      if not offered.has((node, message)) { return (:event_at(wanted), :event_at(instead)) }
    }
  }

  none
}
