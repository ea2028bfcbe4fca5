// A role that waits for several peers learns the branch from whichever it hears from first. That's
// only right if none of the others can get a later message to it before then.
part proofs/overtaking

import bitset { BitSet }
import ./agenda { Agenda }
import ../description { Message, Name }
import ../flow { Edge, EdgeId, Flow, Fork, ForkId, NodeId, position_in }
import ../runs { Run }

// Supposes that the awaited edge's message is slow. Returns the rivals among the other senders that
// could send to the same role in the meantime.
//
// Until the role reads that message it sends nothing, which holds up whoever waits for it, and so
// on. Where branches join, a role only counts as held up if it is in all of them. That may find a
// rival that no single run has, but tracking each run would take exponential time.
internal fn find_rivals<Role: Name, Label: Name>(
  flow: Flow<Role, Label>,
  roles: Set<Role>,
  awaited: EdgeId,
  senders: BitSet,
) -> List<Role> {
  proved require awaited < flow.edges.size and flow.is_among(roles)
  claim never panics
  claim terminates
  claim every rival in result {
    is_in(roles, senders, rival) and rival != flow.edges[awaited].message.from
  }

  claim if flow.forks.is_empty() { outruns(flow, roles, awaited, senders, result) }

  var search = Search(flow, roles, awaited, senders), previous: Visit = :messages
  while search.pending.pop() is some(node) {
    invariant search.is_sound(flow.nodes.size, roles.size)
    invariant search.is_for(flow, roles, awaited, senders)
    invariant flow.forks.size > 0 or every edge in flow.edges { search.is_on_track(roles, edge) }

    // A node is only queued if it's new, or if fewer roles are held up there.
    decreases (flow.nodes.size - search.held_up.size, search.work(roles.size))

    visit = visit_for(flow, node)
    match visit {
      :messages => search.follow_messages(flow, roles, node)
      :split(id) => search.enter_parts(
        flow.forks[id],
        node,
        proof_only(flow.nodes.size),
        proof_only(roles.size),
      )

      // The ends of a fork's parts come off the agenda together, and they only need joining once.
      :join(id) => if visit != previous {
        search.join_parts(flow.forks[id], node, proof_only(flow.nodes.size), proof_only(roles.size))
      }
    }

    previous = visit
    proof flow.has_few_nodes(search.held_up.keys())
  }

  proof search_misses_nobody(flow, roles, awaited, senders, search)
  take search.found
}

// What the search has to do at a node.
type Visit = messages | split(ForkId) | join(ForkId)

fn visit_for<Role: Name, Label: Name>(flow: Flow<Role, Label>, node: NodeId) -> Visit {
  id = flow.fork_at.get(node) else return :messages
  fork = flow.forks[id]
  if node == fork.node and fork.parts.size > 0 { :split(id) } else { :join(id) }
}

// A set of roles is copied at every step, so it's held as the bits of their positions in `roles`.
type Search<Role: Name> {
  awaited: EdgeId,
  receiver: Role,

  // The other senders that haven't overtaken so far, and those that have.
  rivals: BitSet,
  found: List<Role> = [],

  // For each node that has been reached, who is held up there by every way that has been tried.
  held_up: Map<NodeId, BitSet>,
  pending: Agenda,
}

fn Search.new<Role: Name, Label: Name>(
  flow: Flow<Role, Label>,
  roles: Set<Role>,
  awaited: EdgeId,
  senders: BitSet,
) -> Search<Role> {
  proved require awaited < flow.edges.size and flow.is_among(roles)

  Edge { message, target, .. } = flow.edges[awaited]
  var rivals = copy senders
  rivals.remove(position_in(roles, message.from))
  held_up = Map.of_pairs([(target, BitSet.of([position_in(roles, message.to)]))])
  Search { awaited, receiver: message.to, rivals, held_up, pending: Agenda(target) }
}

// A sender that's held up holds up whoever it writes to. A rival that isn't, and that writes to the
// receiver, overtakes.
fn Search.follow_messages<Role: Name, Label: Name>(
  edit self,
  flow: Flow<Role, Label>,
  roles: Set<Role>,
  node: NodeId,
) {
  proved require flow.is_among(roles) and @is_sound(flow.nodes.size, roles.size)
  proved require @held_up.has(node)
  claim never panics
  claim terminates
  claim @is_sound(flow.nodes.size, roles.size) and @continues(old self, roles.size)
  claim @has_senders_of(old self, roles)
  claim every edge in flow.edges {
    if edge.source == node or (old self).is_on_track(roles, edge) { @is_on_track(roles, edge) }
  }

  for at, exit in flow.nodes[node].exits {
    invariant @is_sound(flow.nodes.size, roles.size) and @continues(old self, roles.size)
    invariant @has_senders_of(old self, roles)
    invariant every id, edge in flow.edges {
      if flow.nodes[node].exits[..at].has(id) or (old self).is_on_track(roles, edge) {
        @is_on_track(roles, edge)
      }
    }

    edge = flow.edges[exit]
    sender = position_in(roles, edge.message.from)
    var held = @held_up[node]
    if held.has(sender) {
      held.add(position_in(roles, edge.message.to))
    } else if edge.message.to == @receiver and @rivals.has(sender) {
      @found.push(edge.message.from)
      @rivals.remove(sender)
    }

    spec before = self
    spec sent = held
    prove are_held(roles, held, @held_up[node], edge.message)
    @reach(node, edge.target, held, proof_only(flow.nodes.size), proof_only(roles.size))
    prove @is_on_track(roles, edge)
    prove every other in flow.edges {
      if before.is_on_track(roles, other) { @is_on_track(roles, other) }
    } by {
      stays_on_track(roles, before, self, other)
    }
  }
}

// Each part begins with just those who were held up before the step, since being held up in one
// part doesn't hold a role up in the others.
fn Search.enter_parts(
  edit self,
  fork: Fork,
  node: NodeId,
  nodes: ProofOnly<Size>,
  bits: ProofOnly<Size>,
) {
  proved require @is_sound(nodes, bits) and @held_up.has(node) and fork.is_within(nodes)
  claim @is_sound(nodes, bits) and @continues(old self, bits)

  held = copy @held_up[node]
  for each in fork.parts {
    invariant @is_sound(nodes, bits) and @continues(old self, bits)

    @reach(node, each.first, held, nodes, bits)
  }
}

// Whoever is held up in any part is held up in the later steps.
fn Search.join_parts(
  edit self,
  fork: Fork,
  node: NodeId,
  nodes: ProofOnly<Size>,
  bits: ProofOnly<Size>,
) {
  proved require @is_sound(nodes, bits) and @held_up.has(node) and fork.is_within(nodes)
  claim @is_sound(nodes, bits) and @continues(old self, bits)

  next = fork.next else return
  held = @held_after(fork, node, bits) else return
  @reach(node, next, held, nodes, bits)
}

// Returns none if the search hasn't come to an end that it needs. If it never does, that part holds
// up every rival.
fn Search.held_after(self, fork: Fork, node: NodeId, bits: ProofOnly<Size>) -> BitSet? {
  proved require @held_up.has(node) and every _, held in @held_up { is_below(held, bits) }
  claim if result is some(held) { is_below(held, bits) }

  // The parts beside the awaited message's own don't wait for it, so they hold nobody up.
  if fork.parts.first_where(each => each.edges.has(@awaited)) is some(own) {
    return try @held_up.get(own.end)
  }

  var held = @held_up[node]
  for each in fork.parts { held.add_all(try @held_up.get(each.end)) }
  held
}

// Records one way of reaching a node, on which these roles are held up. If that tells the search
// something new, the node needs a visit. It's inline because it runs for every edge.
inline fn Search.reach(
  edit self,
  from: NodeId,
  node: NodeId,
  take held: BitSet,
  nodes: ProofOnly<Size>,
  bits: ProofOnly<Size>,
) {
  proved require @is_sound(nodes, bits) and node < nodes and is_below(held, bits)
  claim never panics
  claim terminates
  claim @is_sound(nodes, bits) and @continues(old self, bits) and @requeues_changes(old self)
  claim is_within(@rivals, old held)
    or (@held_up.get(node) is some(known) and is_within(known, old held))

  // A role that's held up stays so, so once every rival is, none can overtake by this way. Dropping
  // it does more than save time. Where it joins another way, it could make a role seem free that's
  // held up on that one, and so find a race that no run has.
  if held.has_all(@rivals) { return }

  edit known = @held_up.get(node) else {
    @pending.add(from, node, held)
    @held_up[node] = held
    return
  }

  if held.has_all(known) { return }
  spec before = known
  known.retain_all(held)
  proof fewer_bits(known, before, bits)
  @pending.add(from, node, known)
}

pub spec fn is_in<Role: Name>(roles: Set<Role>, bits: BitSet, role: Role) -> Bool {
  roles.position(role) is some(bit) and bits.has(bit)
}

// None of the other senders can overtake the edge's message, but for the exceptions.
pub spec fn outruns<Role: Name, Label: Name>(
  flow: Flow<Role, Label>,
  roles: Set<Role>,
  awaited: EdgeId,
  senders: BitSet,
  exceptions: [Role],
) -> Bool {
  awaited < flow.edges.size and every rival in roles {
    if is_in(roles, senders, rival) and rival != flow.edges[awaited].message.from {
      exceptions.has(rival) or cannot_overtake(flow, flow.edges[awaited], rival)
    }
  }
}

// However the conversation goes on after the edge, the rival can't send to the edge's receiver
// before that has read the edge's message.
pub spec fn cannot_overtake<Role: Name, Label: Name>(
  flow: Flow<Role, Label>,
  awaited: Edge<Role, Label>,
  rival: Role,
) -> Bool {
  opaque
  every run: Run<Role, Label> {
    flow.after(awaited.target, run.messages) is none
      or not overtakes(awaited.message.to, rival, run.messages)
  }
}

// In this run, the rival sends to the role without having had to wait for it.
pub spec fn overtakes<Role: Name, Label: Name>(
  role: Role,
  rival: Role,
  run: [Message<Role, Label>],
) -> Bool {
  last = run.last() else return false
  earlier = run[..run.size - 1]
  overtakes(role, rival, earlier)
    or (last.from == rival and last.to == role and not waits_for(role, rival, earlier))
}

// If the role does nothing, `who` can't get to the end of this run.
pub spec fn waits_for<Role: Name, Label: Name>(
  role: Role,
  who: Role,
  run: [Message<Role, Label>],
) -> Bool {
  last = run.last() else return who == role
  earlier = run[..run.size - 1]
  waits_for(role, who, earlier) or (last.to == who and waits_for(role, last.from, earlier))
}
