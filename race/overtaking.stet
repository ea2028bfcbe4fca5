// A role that waits for several peers learns the branch from whichever it hears from first. That's
// only right if none of the others can get a later message to it before then.
part proofs/overtaking

import bitset { BitSet }
import ./agenda { Agenda }
import ../description { Message, Name }
import ../flow { Edge, EdgeId, Flow, Fork, NodeId, position_in }
import ../runs { Run }

// Supposes that the awaited edge's message is slow. Returns the rivals among the other senders that
// could send to the same role in the meantime.
//
// Until the role reads that message it sends nothing, which holds up whoever waits for it, and so
// on. Where branches join, a role only counts as held up if it is in all of them. That may find a
// rival that no single run has, but tracking each run would take exponential time.
//
// A set of roles is copied at every step, so it's held as the bits of their positions in `roles`.
internal fn find_rivals<Role: Name, Label: Name>(
  flow: Flow<Role, Label>,
  roles: Set<Role>,
  awaited: EdgeId,
  senders: BitSet,
) -> List<Role> {
  proved require awaited < flow.edges.size and flow.is_among(roles)
  claim never panics
  claim terminates
  claim every rival in result {
    is_in(roles, senders, rival) and rival != flow.edges[awaited].message.from
  }

  claim if flow.forks.is_empty() { outruns(flow, roles, awaited, senders, result) }

  var rivals = copy senders, found = List<Role>()
  rivals.remove(position_in(roles, flow.edges[awaited].message.from))
  role = flow.edges[awaited].message.to
  first = flow.edges[awaited].target
  var held_up = Map.of_pairs([(first, BitSet.of([position_in(roles, role)]))])
  var pending = Agenda(first)
  while pending.pop() is some(node) {
    invariant accounts_for(roles, senders, flow.edges[awaited].message.from, rivals, found)
    invariant held_up.get(first) is some(held) and every who in roles {
      if is_in(roles, held, who) { who == role }
    }

    invariant flow.forks.size > 0 or every edge in flow.edges {
      pending.has(edge.source) or is_handled(roles, held_up, role, rivals, edge)
    }

    // A node is only queued if it's new, or if fewer roles are held up there.
    invariant every id, held in held_up { id < flow.nodes.size and is_below(held, roles.size) }
    invariant every id: NodeId { not pending.has(id) or held_up.has(id) }
    decreases (flow.nodes.size - held_up.size, total_held(held_up, roles.size) + pending.entries())

    if flow.fork_at.get(node) is some(id) {
      fork = flow.forks[id]

      // The ends of a fork's parts come off together, and they only need joining once.
      if node != fork.node and pending.next_ahead() is some(next) and flow.fork_at.get(next) == id {
        continue
      }

      (targets, waiting) = past_fork(fork, node, held_up, awaited) else continue
      if waiting.has_all(rivals) { continue }
      spread(edit held_up, edit pending, node, targets, waiting, proof_only(roles.size))
      proof flow.has_few_nodes(held_up.keys())
      continue
    }

    spec reached = held_up.size
    spec work = total_held(held_up, roles.size) + pending.entries()
    for at, exit in flow.nodes[node].exits {
      invariant held_up.has(node)
      invariant accounts_for(roles, senders, flow.edges[awaited].message.from, rivals, found)
      invariant every id, held in held_up { id < flow.nodes.size and is_below(held, roles.size) }
      invariant every id: NodeId { not pending.has(id) or held_up.has(id) }
      invariant held_up.size > reached
        or (held_up.size == reached and total_held(held_up, roles.size) + pending.entries() <= work)
      invariant held_up.get(first) is some(held) and every who in roles {
        if is_in(roles, held, who) { who == role }
      }

      invariant flow.forks.size > 0 or every id, edge in flow.edges {
        pending.has(edge.source)
          or flow.nodes[node].exits[at..].has(id)
          or is_handled(roles, held_up, role, rivals, edge)
      }

      edge = flow.edges[exit]
      sender = position_in(roles, edge.message.from)
      var waiting = held_up[node]
      if waiting.has(sender) {
        waiting.add(position_in(roles, edge.message.to))
      } else if edge.message.to == role and rivals.has(sender) {
        found.push(edge.message.from)
        rivals.remove(sender)
      }

      prove are_held(roles, waiting, held_up[node], edge.message)
      if waiting.has_all(rivals) {
        prove is_handled(roles, held_up, role, rivals, edge)
        continue
      }

      spec before = held_up
      if narrow(edit held_up, edge.target, waiting, proof_only(roles.size)) {
        pending.add(node, edge.target, held_up)
      }

      prove pending.has(node) or is_handled(roles, held_up, role, rivals, edge) by {
        prove are_held(roles, held_up[edge.target], before[node], edge.message)
      }

      prove every other in flow.edges {
        if is_handled(roles, before, role, rivals, other) and not pending.has(other.source) {
          is_handled(roles, held_up, role, rivals, other)
        }
      } by {
        stays_handled(roles, before, held_up, role, rivals, other)
      }
    }

    proof flow.has_few_nodes(held_up.keys())
  }

  prove every rival in roles {
    if flow.forks.is_empty() and is_in(roles, rivals, rival) {
      cannot_overtake(flow, flow.edges[awaited], rival)
    }
  } by {
    prove every run: Run<Role, Label> {
      flow.after(first, run.messages) is none or not overtakes(role, rival, run.messages)
    } by {
      search_covers_run(flow, roles, held_up, role, rivals, first, rival, run.messages)
    }
  }

  found
}

// Returns where the search goes from a fork's node or a part's end, and who is held up there.
//
// Being held up in one part doesn't hold a role up in the others, but it does in the later steps.
fn past_fork(
  fork: Fork,
  node: NodeId,
  held_up: Map<NodeId, BitSet>,
  awaited: EdgeId,
) -> (List<NodeId>, BitSet)? {
  proved require held_up.has(node)
  claim if result is some((targets, waiting)) {
    (every target in targets {
      fork.next == target or any each in fork.parts { each.first == target }
    })
      and every bit: Int {
        if waiting.has(bit) {
          any _, held in held_up { held.has(bit) }
        }
      }
  }

  var waiting = held_up[node]
  if node == fork.node and fork.parts.size > 0 {
    return (fork.parts.map(each => each.first), waiting)
  }

  next = try fork.next

  // The parts beside the awaited message's own don't wait for it, so they hold nobody up.
  if fork.parts.first_where(each => each.edges.has(awaited)) is some(own) {
    return ([next], try held_up.get(own.end))
  }

  // If the search stopped short of a part's end, that part holds up every rival.
  for each in fork.parts { waiting.add_all(try held_up.get(each.end)) }

  ([next], waiting)
}

fn spread(
  edit held_up: Map<NodeId, BitSet>,
  edit pending: Agenda,
  from: NodeId,
  targets: [NodeId],
  waiting: BitSet,
  bits: ProofOnly<Size>,
) {
  proved require is_below(waiting, bits) and every _, held in held_up { is_below(held, bits) }
  proved require every id: NodeId { not pending.has(id) or held_up.has(id) }

  spec work = total_held(old held_up, bits) + (old pending).entries()
  claim has_spread(held_up, old held_up, targets)
  claim every id: NodeId { not pending.has(id) or held_up.has(id) }
  claim every _, held in held_up { is_below(held, bits) }
  claim held_up.size > old held_up.size or total_held(held_up, bits) + pending.entries() <= work

  for target in targets {
    if narrow(edit held_up, target, waiting, bits) { pending.add(from, target, held_up) }
  }
}

pub spec fn is_in<Role: Name>(roles: Set<Role>, bits: BitSet, role: Role) -> Bool {
  roles.position(role) is some(bit) and bits.has(bit)
}

// None of the other senders can overtake the edge's message, but for the exceptions.
pub spec fn outruns<Role: Name, Label: Name>(
  flow: Flow<Role, Label>,
  roles: Set<Role>,
  awaited: EdgeId,
  senders: BitSet,
  exceptions: [Role],
) -> Bool {
  awaited < flow.edges.size and every rival in roles {
    if is_in(roles, senders, rival) and rival != flow.edges[awaited].message.from {
      exceptions.has(rival) or cannot_overtake(flow, flow.edges[awaited], rival)
    }
  }
}

// However the conversation goes on after the edge, the rival can't send to the edge's receiver
// before that has read the edge's message.
pub spec fn cannot_overtake<Role: Name, Label: Name>(
  flow: Flow<Role, Label>,
  awaited: Edge<Role, Label>,
  rival: Role,
) -> Bool {
  opaque
  every run: Run<Role, Label> {
    flow.after(awaited.target, run.messages) is none
      or not overtakes(awaited.message.to, rival, run.messages)
  }
}

// In this run, the rival sends to the role without having had to wait for it.
pub spec fn overtakes<Role: Name, Label: Name>(
  role: Role,
  rival: Role,
  run: [Message<Role, Label>],
) -> Bool {
  last = run.last() else return false
  earlier = run[..run.size - 1]
  overtakes(role, rival, earlier)
    or (last.from == rival and last.to == role and not waits_for(role, rival, earlier))
}

// If the role does nothing, `who` can't get to the end of this run.
pub spec fn waits_for<Role: Name, Label: Name>(
  role: Role,
  who: Role,
  run: [Message<Role, Label>],
) -> Bool {
  last = run.last() else return who == role
  earlier = run[..run.size - 1]
  waits_for(role, who, earlier) or (last.to == who and waits_for(role, last.from, earlier))
}

// Records one way of reaching a node, and returns whether that changed what's known of it.
fn narrow(
  edit held_up: Map<NodeId, BitSet>,
  node: NodeId,
  take waiting: BitSet,
  bits: ProofOnly<Size>,
) -> Bool {
  proved require every _, held in held_up { is_below(held, bits) }
  proved require is_below(waiting, bits)
  claim every _, held in held_up { is_below(held, bits) }
  claim has_spread(held_up, old held_up, [node])
  claim held_up.size == old held_up.size + if (old held_up).has(node) { 0 } else { 1 }
  claim if (old held_up).has(node) {
    total_held(held_up, bits) + (if result { 1 } else { 0 }) <= total_held(old held_up, bits)
  }

  claim result or (old held_up).has(node)
  claim held_up.get(node) is some(known) and is_within(known, waiting)
  claim if (old held_up).get(node) is some(known) { is_within(held_up[node], known) }
  claim result or identical(held_up, old held_up)
  claim every other: NodeId {
    other == node or identical(held_up.get(other), (old held_up).get(other))
  }

  edit known = held_up.get(node) else {
    held_up[node] = waiting
    return true
  }

  if waiting.has_all(known) { return false }
  spec before = known
  known.retain_all(waiting)
  proof fewer_bits(known, before, bits)
  true
}
