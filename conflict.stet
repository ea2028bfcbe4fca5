// The rules that decide whether a role knows enough to act.
//
// They follow the send and receive conditions of Li, Stutz, Wies and Zufferey, "Complete Multiparty
// Session Type Projection with Automata" (CAV 2023), and are stricter: a role must also know when
// it's finished, and must be able to take whatever comes from a peer that it's waiting for.
import ./description { Name }
import ./flow { EdgeId, Flow, NodeId }
import ./overtaking
import ./view { View }

// What may lie ahead of a role: an edge that's its next event, or a node after which it has none.
pub type Future = event_at(EdgeId) | finished_at(NodeId)

// Two futures that are both possible, where what's right for one is wrong for the other.
pub type Conflict = (Future, Future)

// Looks for a conflict among the edges that could be a role's next event.
pub fn among<Role: Name, Label: Name>(
  flow: Flow<Role, Label>,
  role: Role,
  next_edges: [EdgeId],
) -> Conflict? {
  doubt_about_turn(flow, role, next_edges) else doubt_about_sender(flow, next_edges)
}

// Looks for a conflict between those edges and a node that the conversation may be at.
pub fn within_view<Role: Name, Label: Name>(
  flow: Flow<Role, Label>,
  role: Role,
  seen: View,
) -> Conflict? {
  proved require seen.is_closed(flow, role) and seen.is_sound(flow, role)

  if seen.visible.is_empty() { return none }
  doubt_about_finishing(flow, role, seen) else doubt_about_send(flow, role, seen)
}

// A role with something left to do must be needed wherever the conversation is. Otherwise it might
// wait forever, or send what nobody reads.
fn doubt_about_finishing<Role: Name, Label: Name>(
  flow: Flow<Role, Label>,
  role: Role,
  seen: View,
) -> Conflict? {
  proved require seen.is_closed(flow, role) and seen.is_sound(flow, role)

  node = try seen.node_cut_off_from(flow, proof_only(role), seen.visible)
  (:event_at(seen.visible[0]), :finished_at(node))
}

// A role must know whether to send or to wait.
fn doubt_about_turn<Role: Name, Label: Name>(
  flow: Flow<Role, Label>,
  role: Role,
  next_edges: [EdgeId],
) -> Conflict? {
  send = try next_edges.first_where(edge => flow.edges[edge].message.from == role)
  receive = try next_edges.first_where(edge => flow.edges[edge].message.to == role)
  (:event_at(send), :event_at(receive))
}

// Whatever a role may send must be right wherever the conversation is.
fn doubt_about_send<Role: Name, Label: Name>(
  flow: Flow<Role, Label>,
  role: Role,
  seen: View,
) -> Conflict? {
  proved require seen.is_closed(flow, role) and seen.is_sound(flow, role)

  for event, edges in view.by_event(flow, role, seen.visible) {
    if event is :send(_, _)
        and seen.node_cut_off_from(flow, proof_only(role), edges) is some(node) {
      instead = view.look(flow, role, [node]).visible.first() else panic("the role is needed there")
      return (:event_at(edges[0]), :event_at(instead))
    }
  }

  none
}

// A role may wait for several peers only if the first to reach it is sure to be the right one.
fn doubt_about_sender<Role: Name, Label: Name>(
  flow: Flow<Role, Label>,
  next_edges: [EdgeId],
) -> Conflict? {
  senders = Set.of(next_edges.map(edge => flow.edges[edge].message.from))
  if senders.size < 2 { return none }

  for awaited in next_edges {
    var rivals = copy senders
    rivals.swap_remove(flow.edges[awaited].message.from)
    rival = overtaking.find_rival(flow, awaited, rivals) else continue
    mistaken = next_edges.first_where(edge => flow.edges[edge].message.from == rival)
      else panic("a rival is one of the senders")
    return (:event_at(awaited), :event_at(mistaken))
  }

  none
}
