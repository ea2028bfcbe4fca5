// Derives a role's machine from the conversation's graph, by the subset construction: a state
// stands for all the edges that could be the role's next event. Branches therefore merge for as
// long as they look the same to the role.
part proofs/projection

import ./conflict
import ./description { Message, Name }
import ./flow { Edge, EdgeId, Flow, NodeId, start }
import ./machine { Event, Machine, State, StateId, state_after }
import ./race/race
import ./runs { Run, events_of }
import ./unseen_choice { UnseenChoice }
import ./view { View, leads }

// A role's machine would have more states than the limit.
pub data TooManyStates<Role> { role: Role, limit: Size }

TooManyStates<Role: Shown> is Shown {
  fn text(self) -> Text {
    "{@role}'s machine would have more states than the limit of {@limit}"
  }
}

// Fails if the role would have to act on a choice that it wasn't told about, or would need more
// than `max_states` states.
internal fn machine_for<Role: Name, Label: Name>(
  flow: Flow<Role, Label>,
  roles: Set<Role>,
  role: Role,
  max_states: Size,
) -> Machine<Role, Label> {
  proved require start < flow.nodes.size and flow.is_among(roles)
  claim never panics
  claim terminates
  claim if fails UnseenChoice(unseen) { unseen.role == role and unseen.is_true_in(flow) }
  claim if fails TooManyStates(excess) { excess.role == role and excess.limit == max_states }
  claim if succeeds { result.states.size <= max_states }
  claim if succeeds { result.role == role and result.gates.is_empty() }
  claim if succeeds { result.is_among(roles) }
  claim if succeeds and flow.forks.is_empty() { follows_every_run(flow, role, result.states) }
  claim if succeeds {
    every state in result.states {
      every event, _ in state {
        any edge in flow.edges { view.event_of(role, edge.message) == event }
      }
    }
  }

  var found = Found<Role, Label> {}, states = List<State<Role, Label>>()
  proof view.stays(flow, role, start)
  _ = found.state_at(flow, role, [start], none)
  while states.size < found.next_edges.size {
    // The first state tracks the start, and no state that's done lacks a transition.
    invariant found.tracks(flow, role, 0, start)
      and every id, state in states { found.is_complete(flow, role, id, state) }

    // The last pass finds no new state, so the check below has seen them all.
    invariant states.size <= max_states
    decreases max_states - states.size

    if found.next_edges.size > max_states { fail TooManyStates { role, limit: max_states } }
    states.push(found.transitions(flow, role, states.size))
  }

  if race.find_race(flow, roles, found.next_edges.keys()) is some((id, futures)) {
    fail unseen_choice.explain(flow, role, found.history(found.arrivals[id]), futures)
  }

  prove every run: Run<Role, Label> {
    if flow.forks.is_empty() { follows(flow, role, states, run.messages) }
  } by {
    run_is_followed(flow, role, found, states, run.messages)
  }

  machine.from_states(role, states)
}

pub spec fn follows_every_run<Role: Name, Label: Name>(
  flow: Flow<Role, Label>,
  role: Role,
  states: [State<Role, Label>],
) -> Bool {
  every run: Run<Role, Label> { follows(flow, role, states, run.messages) }
}

// If the graph allows the run, the machine accepts the role's part of it. Whatever it would accept
// next suits the node that the run leads to.
pub spec fn follows<Role: Name, Label: Name>(
  flow: Flow<Role, Label>,
  role: Role,
  states: [State<Role, Label>],
  run: [Message<Role, Label>],
) -> Bool {
  node = flow.after(start, run) else return true
  state_after(states, events_of(role, run)) is some(id)
    and id < states.size
    and every event, _ in states[id] { conflict.suits(flow, role, node, event) }
}

data Arrival<Role, Label> { from: StateId, event: Event<Role, Label> }

// The states that have been found so far.
type Found<Role: Name, Label: Name> {
  // For each state, in order, the edges that could be the role's next event.
  next_edges: Set<List<EdgeId>> = Set(),

  // How each state was first reached. The first has no arrival.
  arrivals: List<Arrival<Role, Label>?> = [],

  // For the proof: the role's events up to each of those arrivals.
  histories: ProofOnly<List<List<Event<Role, Label>>>> = proof_only([]),

  // Saves looking from the same nodes twice.
  by_seeds: Map<List<NodeId>, StateId> = Map(),
}
  claim @arrivals.size == @next_edges.size and @histories.size == @next_edges.size
  claim every id, arrival in @arrivals {
    is_before(arrival, id) and @histories[id] == history_of(@histories, arrival)
  }

// Works out where each of a state's events leads, which may find more states.
fn Found.transitions(
  edit self,
  flow: Flow<Role, Label>,
  role: Role,
  id: StateId,
) -> State<Role, Label> {
  proved require @is_sound(flow, role) and id < @next_edges.size
  claim never panics
  claim terminates
  claim if fails unseen { unseen.role == role and unseen.is_true_in(flow) }
  claim @is_sound(flow, role) and @extends(old self)
  claim if succeeds { @is_complete(flow, role, id, result) }

  var state: State<Role, Label> = Map()
  groups = view.by_event(flow, role, @next_edges.key_at(id))
  for event, edges in groups {
    invariant every done, next in state { next < @next_edges.size and groups.has(done) }
    invariant every done, group in groups {
      _rest.has(done)
        or (state.get(done) is some(next)
          and every edge in group { @tracks_target(flow, role, next, edge) })
    }

    prove every edge in edges {
      leads(flow, role, start, @histories[id] + [event], flow.edges[edge].target)
    } by {
      view.then_edge(flow, role, start, @histories[id], edge)
    }

    state[event] = @state_at(flow, role, targets(flow, edges), Arrival { from: id, event })
  }

  state
}

// Returns the state that the role is in when its last event led to one of the seeds.
fn Found.state_at(
  edit self,
  flow: Flow<Role, Label>,
  role: Role,
  seeds: [NodeId],
  take arrival: Arrival<Role, Label>?,
) -> StateId {
  proved require @is_sound(flow, role) and is_before(arrival, @next_edges.size)
  proved require every seed in seeds { seed < flow.nodes.size }
  proved require every seed in seeds {
    leads(flow, role, start, history_of(@histories, arrival), seed)
  }

  claim never panics
  claim terminates
  claim if fails unseen { unseen.role == role and unseen.is_true_in(flow) }
  claim @is_sound(flow, role) and @extends(old self)
  claim if succeeds {
    result < @next_edges.size and every seed in seeds { @tracks(flow, role, result, seed) }
  }

  claim if succeeds and old @next_edges.size == 0 { result == 0 }

  if @by_seeds.get(seeds) is some(state) { return state }

  seen = view.look(flow, role, seeds)
  spec history = history_of(@histories, arrival)
  prove every node, _ in seen.nodes { leads(flow, role, start, history, node) } by {
    if seeds.first_where(each => leads(flow, role, each, [], node)) is some(seed) {
      view.leads_on(flow, role, start, history, seed, [], node)
    }
  }

  known = @next_edges.position(seen.visible)

  // A view is checked even if its state is known, since its nodes may not be the first view's.
  var doubt = conflict.doubt_about_finishing(flow, role, seen)
  if doubt is none and known is none {
    doubt = conflict.doubt_about_next_event(flow, role, seen.visible)
  }

  if doubt is some(futures) {
    fail unseen_choice.explain(flow, role, @history(arrival), futures)
  }

  state = known else @next_edges.size
  if @next_edges.add(seen.visible) {
    @arrivals.push(arrival)
    @histories = proof_only(@histories + [history])
  }

  @by_seeds[seeds] = state
  state
}

// Returns the role's events from the start up to an arrival.
fn Found.history(self, take arrival: Arrival<Role, Label>?) -> List<Event<Role, Label>> {
  proved require is_before(arrival, @arrivals.size)
  claim result == history_of(@histories, arrival)

  var events = List<Event<Role, Label>>(), last = arrival
  while last is some(step) {
    invariant history_of(@histories, last) + events.reversed()
      == history_of(@histories, old arrival)
    decreases if last is some(earlier) { earlier.from + 1 } else { 0 }

    events.push(step.event)
    last = @arrivals[step.from]
  }

  events.reverse()
  events
}

fn targets<Role: Name, Label: Name>(flow: Flow<Role, Label>, edges: [EdgeId]) -> List<NodeId> {
  claim every edge in edges {
    edge < flow.edges.size and result.has(flow.edges[edge].target)
  }

  claim every node in result {
    any edge in edges { flow.edges[edge].target == node }
  }

  var nodes = edges.map(edge => flow.edges[edge].target)
  nodes.sort()
  nodes.dedup()
  nodes
}
