// The rules that decide whether a role knows enough to act.
//
// They follow the send and receive conditions of Li, Stutz, Wies and Zufferey, "Complete Multiparty
// Session Type Projection with Automata" (CAV 2023), and are stricter: a role must also know when
// it's finished, and must be able to take whatever comes from a peer that it's waiting for.
part proofs/conflict

import bitset { BitSet }
import ./description { Message, Name }
import ./flow { EdgeId, Flow, NodeId, position_in }
import ./machine { Event, StateId }
import ./overtaking { cannot_overtake, is_in, outruns }
import ./runs { Run, events_of }
import ./view { View, leads, reaches }

// What may lie ahead of a role: an edge that's its next event, or a node after which it has none.
pub type Future = event_at(EdgeId) | finished_at(NodeId)

// Two futures that are both possible, where what's right for one is wrong for the other.
pub type Conflict = (Future, Future)

// A role may go ahead with the event if the conversation is at the node. Having no conflict comes
// to this, for every node in view and every event that may be next.
pub spec fn suits<Role: Name, Label: Name>(
  flow: Flow<Role, Label>,
  role: Role,
  node: NodeId,
  event: Event<Role, Label>,
) -> Bool {
  opaque
  is_needed(flow, role, node) and every edge in flow.edges {
    if edge.source == node and edge.message.from == role {
      event is :send(to, label) and flow.next(node, Message { from: role, to, label }) is not none
    } else if edge.source == node and edge.message.to == role {
      event is :receive(peer, _)
        and (peer == edge.message.from or cannot_overtake(flow, edge, peer))
    } else {
      true
    }
  }
}

// The conversation can go on from the node to something that the role takes part in.
pub spec fn is_needed<Role: Name, Label: Name>(
  flow: Flow<Role, Label>,
  role: Role,
  node: NodeId,
) -> Bool {
  any run: Run<Role, Label> {
    flow.after(node, run.messages) is not none and events_of(role, run.messages).size > 0
  }
}

// Both futures are possible in this view, and they call for different things.
pub spec fn is_real<Role: Name, Label: Name>(
  flow: Flow<Role, Label>,
  role: Role,
  seen: View,
  conflict: Conflict,
) -> Bool {
  are_distinct(flow, seen.visible, conflict)
    or (conflict is (:event_at(edge), :finished_at(node))
      and seen.visible.has(edge)
      and seen.nodes.has(node)
      and not is_needed(flow, role, node))
}

// The futures are two of the edges, with different messages and from different nodes.
pub spec fn are_distinct<Role: Name, Label: Name>(
  flow: Flow<Role, Label>,
  edges: [EdgeId],
  conflict: Conflict,
) -> Bool {
  conflict is (:event_at(one), :event_at(other))
    and edges.has(one)
    and edges.has(other)
    and one < flow.edges.size
    and other < flow.edges.size
    and flow.edges[one].message != flow.edges[other].message
    and flow.edges[one].source != flow.edges[other].source
}

// A role must know whether its next event is a send, and which sends it may make. Takes the edges
// that could be that event.
internal fn doubt_about_next_event<Role: Name, Label: Name>(
  flow: Flow<Role, Label>,
  role: Role,
  next_edges: [EdgeId],
) -> Conflict? {
  proved require are_edges(flow, next_edges)
  claim never panics
  claim terminates
  claim if result is none { agree(flow, role, next_edges) }
  claim if result is some(conflict) { are_distinct(flow, next_edges, conflict) }

  doubt_about_turn(flow, role, next_edges) else doubt_about_send(flow, role, next_edges)
}

// A role with something left to do must be needed wherever the conversation is. Otherwise it might
// wait forever, or send what nobody reads.
internal fn doubt_about_finishing<Role: Name, Label: Name>(
  flow: Flow<Role, Label>,
  role: Role,
  seen: View,
) -> Conflict? {
  proved require seen.is_closed(flow, role) and seen.is_sound(flow, role)
  claim never panics
  claim terminates
  claim if result is none { is_settled(flow, role, seen) }
  claim if result is some(conflict) { is_real(flow, role, seen, conflict) }

  next = try seen.visible.first()
  node = try seen.cut_off_node(flow, proof_only(role))
  proof cut_off_is_not_needed(flow, role, seen, node)
  (:event_at(next), :finished_at(node))
}

// A role must know whether to send or to wait.
fn doubt_about_turn<Role: Name, Label: Name>(
  flow: Flow<Role, Label>,
  role: Role,
  next_edges: [EdgeId],
) -> Conflict? {
  send = try next_edges.first_where(edge => flow.edges[edge].message.from == role)
  receive = try next_edges.first_where(edge => flow.edges[edge].message.to == role)
  (:event_at(send), :event_at(receive))
}

// Whatever a role may send must be right wherever the conversation is. Nothing happens behind its
// back once it's the sender, so each node at which it's next to send has to offer all its messages.
fn doubt_about_send<Role: Name, Label: Name>(
  flow: Flow<Role, Label>,
  role: Role,
  next_edges: [EdgeId],
) -> Conflict? {
  proved require are_edges(flow, next_edges)
  claim never panics
  claim terminates
  claim if result is some(conflict) { are_distinct(flow, next_edges, conflict) }
  claim if result is none { has_same_sends(flow, role, next_edges) }

  // The first send of each message, and the first from each node.
  var by_message = Map<Message<Role, Label>, EdgeId>(), by_node = Map<NodeId, EdgeId>()
  var offered = Set<(NodeId, Message<Role, Label>)>()
  for at, id in next_edges {
    invariant every message, send in by_message {
      next_edges.has(send)
        and flow.edges[send].message == message
        and offered.has((flow.edges[send].source, message))
    }

    invariant every node, send in by_node {
      next_edges.has(send)
        and flow.edges[send].source == node
        and offered.has((node, flow.edges[send].message))
    }

    invariant every offer in offered { flow.next(offer.0, offer.1) is not none }
    invariant every send in next_edges[..at] {
      flow.edges[send].message.from != role
        or (by_message.has(flow.edges[send].message) and by_node.has(flow.edges[send].source))
    }

    edge = flow.edges[id]
    if edge.message.from != role { continue }
    offered.add((edge.source, edge.message))
    _ = by_message.position_or_insert(edge.message, id)
    _ = by_node.position_or_insert(edge.source, id)
  }

  // This stops at the first pair that isn't offered, so it has no more steps than there are sends.
  for message, wanted in by_message {
    invariant every done, _ in by_message {
      _rest.has(done) or every node, _ in by_node { offered.has((node, done)) }
    }

    for node, instead in by_node {
      if not offered.has((node, message)) { return (:event_at(wanted), :event_at(instead)) }
    }
  }

  none
}

// A role may wait for several peers only if the first to reach it is sure to be the right one.
// Takes each state's next edges, and returns the first state that has such a race.
internal fn find_race<Role: Name, Label: Name>(
  flow: Flow<Role, Label>,
  roles: Set<Role>,
  states: [List<EdgeId>],
) -> (StateId, Conflict)? {
  proved require flow.is_among(roles) and every next_edges in states { are_edges(flow, next_edges) }
  claim never panics
  claim terminates
  claim if result is some((id, conflict)) {
    id < states.size and are_distinct(flow, states[id], conflict)
  }

  claim if result is none and flow.forks.is_empty() {
    every next_edges in states { has_no_race(flow, next_edges) }
  }

  waits = contested_waits(flow, roles, states)
  var race: (StateId, Conflict)? = none
  edges = waits.states_by_edge.keys().sorted()
  for at, awaited in edges {
    invariant if race is some((id, conflict)) {
      id < states.size and are_distinct(flow, states[id], conflict)
    }

    invariant race is not none or flow.forks.size > 0 or every done in edges[..at] {
      every id in waits.states_by_edge[done] { outruns(flow, roles, done, waits.senders[id], []) }
    }

    // Once there's a race, only an earlier one matters.
    until = if race is some((id, _)) { id } else { states.size }
    earlier = waits.states_by_edge[awaited].filter(id => id < until)
    (id, rival) = first_overtaken(flow, roles, awaited, earlier, waits.senders) else continue
    mistaken = states[id].first_where(edge => flow.edges[edge].message.from == rival)
      else panic("a rival is one of the senders")
    race = (id, (:event_at(awaited), :event_at(mistaken)))
  }

  prove every id, next_edges in states {
    race is not none or flow.forks.size > 0 or has_no_race(flow, next_edges)
  } by {
    if race is none and flow.forks.is_empty() { waits_are_safe(flow, roles, states, waits, id) }
  }

  race
}

// The states in which a role waits for several peers.
data Waits {
  senders: Map<StateId, BitSet> = Map(),

  // For each edge, those in which it's awaited, in order.
  states_by_edge: Map<EdgeId, List<StateId>> = Map(),
}

fn contested_waits<Role: Name, Label: Name>(
  flow: Flow<Role, Label>,
  roles: Set<Role>,
  states: [List<EdgeId>],
) -> Waits {
  proved require flow.is_among(roles) and every next_edges in states { are_edges(flow, next_edges) }
  claim never panics
  claim terminates
  claim result.is_sound(flow, roles, states)
  claim every id, next_edges in states { result.lists(flow, id, next_edges) }

  var waits = Waits {}
  for id, next_edges in states {
    invariant waits.is_sound(flow, roles, states)
    invariant every earlier in 0..id { waits.lists(flow, earlier, states[earlier]) }

    senders = several_senders(flow, roles, next_edges) else continue
    waits.senders[id] = senders
    for at, awaited in next_edges {
      invariant waits.is_sound(flow, roles, states) and waits.senders.has(id)
      invariant every earlier in 0..id { waits.lists(flow, earlier, states[earlier]) }
      invariant every edge in next_edges[..at] { waits.has(edge, id) }

      waits.states_by_edge.get_or_insert(awaited, []).push(id)
    }
  }

  waits
}

// Returns the first of the states in which another sender may overtake the awaited edge, and who.
//
// An edge may be awaited in very many states, so one search takes the senders of a whole group of
// them, and clears each state that has none of the rivals that it finds. That search is more
// cautious than a state's own, since it goes on after that one would stop. So the states that it
// leaves in doubt are searched again, in a smaller group.
fn first_overtaken<Role: Name, Label: Name>(
  flow: Flow<Role, Label>,
  roles: Set<Role>,
  awaited: EdgeId,
  states: [StateId],
  senders: Map<StateId, BitSet>,
) -> (StateId, Role)? {
  proved require awaited < flow.edges.size and flow.is_among(roles)
  proved require every id in states { senders.has(id) }
  claim never panics
  claim terminates
  claim if result is some((id, rival)) {
    states.has(id)
      and is_in(roles, senders[id], rival)
      and rival != flow.edges[awaited].message.from
  }

  claim if result is none and flow.forks.is_empty() {
    every id in states { outruns(flow, roles, awaited, senders[id], []) }
  }

  var suspects = copy states, group = copy states
  while group.first() is some(first) {
    invariant (every id in suspects { states.has(id) }) and every id in group { suspects.has(id) }
    invariant group.size > 0 or suspects.is_empty()
    invariant flow.forks.size > 0 or every id in states {
      suspects.has(id) or outruns(flow, roles, awaited, senders[id], [])
    }

    decreases (suspects.size, group.size)

    everyone = all_senders(group, senders)
    rivals = overtaking.find_rivals(flow, roles, awaited, everyone)
    cleared = free_of(rivals, roles, group, senders)
    if cleared.size > 0 {
      prove every id in cleared {
        flow.forks.size > 0 or outruns(flow, roles, awaited, senders[id], [])
      } by {
        if flow.forks.is_empty() {
          is_cleared(flow, roles, awaited, everyone, rivals, senders[id])
        }
      }

      prove suspects.has(cleared.key_at(0))
      suspects = without(suspects, cleared)
      group = copy suspects
      continue
    }

    rival = rivals.first_where(each => senders[first].has(position_in(roles, each)))
      else panic("the state wasn't cleared")
    if group.size == 1 { return (first, rival) }

    // States that share a rival tend to be cleared together.
    bit = position_in(roles, rival)
    alike = group.filter(id => senders[id].has(bit))
    if alike.size < group.size { group = alike } else { group.truncate(group.size / 2) }
  }

  none
}

// Returns the states that have none of the rivals among their senders.
fn free_of<Role: Name>(
  rivals: [Role],
  roles: Set<Role>,
  states: [StateId],
  senders: Map<StateId, BitSet>,
) -> Set<StateId> {
  proved require every rival in rivals { roles.has(rival) }
  proved require every id in states { senders.has(id) }
  claim never panics
  claim every id in result {
    states.has(id) and every rival in rivals { not is_in(roles, senders[id], rival) }
  }

  claim every id in states {
    result.has(id) or any rival in rivals { is_in(roles, senders[id], rival) }
  }

  bits = BitSet.of(rivals.map(rival => position_in(roles, rival)))
  Set.of(states.filter(id => not senders[id].has_any(bits)))
}

fn without(states: [StateId], dropped: Set<StateId>) -> List<StateId> {
  claim every id: StateId { result.has(id) == (states.has(id) and not dropped.has(id)) }
  claim result.size <= states.size
  claim if any id in states { dropped.has(id) } { result.size < states.size }

  states.filter(id => not dropped.has(id))
}

fn all_senders(states: [StateId], senders: Map<StateId, BitSet>) -> BitSet {
  proved require every id in states { senders.has(id) }
  claim every bit: Int {
    result.has(bit) == any id in states { senders[id].has(bit) }
  }

  var all = BitSet()
  for id in states { all.add_all(senders[id]) }
  all
}

// Returns the edges' senders, or none if they all have the same one.
fn several_senders<Role: Name, Label: Name>(
  flow: Flow<Role, Label>,
  roles: Set<Role>,
  edges: [EdgeId],
) -> BitSet? {
  proved require flow.is_among(roles) and are_edges(flow, edges)
  claim never panics
  claim terminates
  claim if result is some(senders) {
    every role in roles {
      is_in(roles, senders, role) == any edge in edges { flow.edges[edge].message.from == role }
    }
  } else {
    every edge in edges {
      flow.edges[edge].message.from == flow.edges[edges[0]].message.from
    }
  }

  sender = flow.edges[try edges.first()].message.from
  if edges.all(edge => flow.edges[edge].message.from == sender) { return none }
  BitSet.of(edges.map(edge => position_in(roles, flow.edges[edge].message.from)))
}
