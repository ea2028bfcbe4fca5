// The search for a race. A role may wait for several peers only if the first message to reach it is
// sure to be the right one. The search has three layers, each of which calls the next:
// - This file finds the states in which a role waits for several peers, and decides which edges and
//   senders to ask about, so that few questions settle many states.
// - overtaking.stet answers one question, by walking the graph from an edge: which of these senders
//   could overtake that edge's message?
// - agenda.stet decides the order in which that walk visits the nodes.
part proofs/race

import bitset { BitSet }
import ../conflict { Conflict, are_distinct, are_edges, has_no_race }
import ../description { Name }
import ../flow { EdgeId, Flow, position_in }
import ../machine { StateId }
import ./overtaking { is_in, outruns }

// Takes each state's next edges, and returns the first state that has a race.
pub fn find_race<Role: Name, Label: Name>(
  flow: Flow<Role, Label>,
  roles: Set<Role>,
  states: [List<EdgeId>],
) -> (StateId, Conflict)? {
  proved require flow.is_among(roles) and every next_edges in states { are_edges(flow, next_edges) }
  claim never panics
  claim terminates
  claim if result is some((id, conflict)) {
    id < states.size and are_distinct(flow, states[id], conflict)
  }

  claim if result is none and flow.forks.is_empty() {
    every next_edges in states { has_no_race(flow, next_edges) }
  }

  waits = Waits(flow, roles, states)
  var race: (StateId, Conflict)? = none
  edges = waits.states_by_edge.keys().sorted()
  for at, awaited in edges {
    invariant if race is some((id, conflict)) {
      id < states.size and are_distinct(flow, states[id], conflict)
    }

    invariant race is not none or flow.forks.size > 0 or every done in edges[..at] {
      every id in waits.states_by_edge[done] { outruns(flow, roles, done, waits.senders[id], []) }
    }

    // Once there's a race, only an earlier one matters.
    until = if race is some((id, _)) { id } else { states.size }
    (id, rival) = waits.first_overtaken(flow, roles, awaited, until) else continue
    mistaken = states[id].first_where(edge => flow.edges[edge].message.from == rival)
      else panic("a rival is one of the senders")
    race = (id, (:event_at(awaited), :event_at(mistaken)))
  }

  prove every id, next_edges in states {
    race is not none or flow.forks.size > 0 or has_no_race(flow, next_edges)
  } by {
    if race is none and flow.forks.is_empty() { waits_are_safe(flow, roles, states, waits, id) }
  }

  race
}

// The states in which a role waits for several peers.
type Waits {
  // For each of them, the peers, as the bits of their positions among the roles.
  senders: Map<StateId, BitSet> = Map(),

  // For each edge, those in which it's awaited, in order.
  states_by_edge: Map<EdgeId, List<StateId>> = Map(),
}

fn Waits.new<Role: Name, Label: Name>(
  flow: Flow<Role, Label>,
  roles: Set<Role>,
  states: [List<EdgeId>],
) -> Waits {
  proved require flow.is_among(roles) and every next_edges in states { are_edges(flow, next_edges) }
  claim never panics
  claim terminates
  claim result.is_sound(flow, roles, states)
  claim every id, next_edges in states { result.lists(flow, id, next_edges) }

  var waits = Waits {}
  for id, next_edges in states {
    invariant waits.is_sound(flow, roles, states)
    invariant every earlier in 0..id { waits.lists(flow, earlier, states[earlier]) }

    senders = several_senders(flow, roles, next_edges) else continue
    waits.senders[id] = senders
    for at, awaited in next_edges {
      invariant waits.is_sound(flow, roles, states) and waits.senders.has(id)
      invariant every earlier in 0..id { waits.lists(flow, earlier, states[earlier]) }
      invariant every edge in next_edges[..at] { waits.has(edge, id) }

      waits.states_by_edge.get_or_insert(awaited, []).push(id)
    }
  }

  waits
}

// Returns the first state before `until` in which another sender may overtake the awaited edge, and
// who that is.
//
// An edge may be awaited in very many states, so one search takes the senders of a whole group of
// them, and clears each state that has none of the rivals that it finds. That search is more
// cautious than a state's own, since it goes on after that one would stop. So the states that it
// leaves in doubt are searched again, in a smaller group.
fn Waits.first_overtaken<Role: Name, Label: Name>(
  self,
  flow: Flow<Role, Label>,
  roles: Set<Role>,
  awaited: EdgeId,
  until: StateId,
) -> (StateId, Role)? {
  proved require awaited < flow.edges.size and flow.is_among(roles) and @states_by_edge.has(awaited)
  proved require every id in @states_by_edge[awaited] { @senders.has(id) }
  claim never panics
  claim terminates
  claim if result is some((id, rival)) {
    @has(awaited, id)
      and is_in(roles, @senders[id], rival)
      and rival != flow.edges[awaited].message.from
  }

  claim if result is none and flow.forks.is_empty() {
    every id in @states_by_edge[awaited] {
      id >= until or outruns(flow, roles, awaited, @senders[id], [])
    }
  }

  states = @states_by_edge[awaited].filter(id => id < until)
  var suspects = copy states, group = copy states
  while group.first() is some(first) {
    invariant (every id in suspects { states.has(id) }) and every id in group { suspects.has(id) }
    invariant group.size > 0 or suspects.is_empty()
    invariant flow.forks.size > 0 or every id in states {
      suspects.has(id) or outruns(flow, roles, awaited, @senders[id], [])
    }

    decreases (suspects.size, group.size)

    everyone = @all_senders(group)
    rivals = overtaking.find_rivals(flow, roles, awaited, everyone)
    cleared = @free_of(rivals, roles, group)
    if cleared.size > 0 {
      prove every id in cleared {
        flow.forks.size > 0 or outruns(flow, roles, awaited, @senders[id], [])
      } by {
        if flow.forks.is_empty() {
          is_cleared(flow, roles, awaited, everyone, rivals, @senders[id])
        }
      }

      prove suspects.has(cleared.key_at(0))
      suspects = without(suspects, cleared)
      group = copy suspects
      continue
    }

    rival = rivals.first_where(each => @senders[first].has(position_in(roles, each)))
      else panic("the state wasn't cleared")
    if group.size == 1 { return (first, rival) }

    // States that share a rival tend to be cleared together.
    bit = position_in(roles, rival)
    alike = group.filter(id => @senders[id].has(bit))
    if alike.size < group.size { group = alike } else { group.truncate(group.size / 2) }
  }

  none
}

// Returns the states that have none of the rivals among their senders.
fn Waits.free_of<Role: Name>(
  self,
  rivals: [Role],
  roles: Set<Role>,
  states: [StateId],
) -> Set<StateId> {
  proved require every rival in rivals { roles.has(rival) }
  proved require every id in states { @senders.has(id) }
  claim never panics
  claim every id in result {
    states.has(id) and every rival in rivals { not is_in(roles, @senders[id], rival) }
  }

  claim every id in states {
    result.has(id) or any rival in rivals { is_in(roles, @senders[id], rival) }
  }

  bits = BitSet.of(rivals.map(rival => position_in(roles, rival)))
  Set.of(states.filter(id => not @senders[id].has_any(bits)))
}

fn Waits.all_senders(self, states: [StateId]) -> BitSet {
  proved require every id in states { @senders.has(id) }
  claim every bit: Int {
    result.has(bit) == any id in states { @senders[id].has(bit) }
  }

  var all = BitSet()
  for id in states { all.add_all(@senders[id]) }
  all
}

fn without(states: [StateId], dropped: Set<StateId>) -> List<StateId> {
  claim every id: StateId { result.has(id) == (states.has(id) and not dropped.has(id)) }
  claim result.size <= states.size
  claim if any id in states { dropped.has(id) } { result.size < states.size }

  states.filter(id => not dropped.has(id))
}

// Returns the edges' senders, or none if they all have the same one.
fn several_senders<Role: Name, Label: Name>(
  flow: Flow<Role, Label>,
  roles: Set<Role>,
  edges: [EdgeId],
) -> BitSet? {
  proved require flow.is_among(roles) and are_edges(flow, edges)
  claim never panics
  claim terminates
  claim if result is some(senders) {
    every role in roles {
      is_in(roles, senders, role) == any edge in edges { flow.edges[edge].message.from == role }
    }
  } else {
    every edge in edges {
      flow.edges[edge].message.from == flow.edges[edges[0]].message.from
    }
  }

  sender = flow.edges[try edges.first()].message.from
  if edges.all(edge => flow.edges[edge].message.from == sender) { return none }
  BitSet.of(edges.map(edge => position_in(roles, flow.edges[edge].message.from)))
}
