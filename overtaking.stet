// A role that waits for several peers learns the branch from whichever it hears from first. That's
// only right if none of the others can get a later message to it before then.
part proofs/overtaking

import ./description { Message, Name }
import ./flow { Edge, EdgeId, Flow, NodeId }
import ./runs { Run }

// Supposes that the awaited edge's message is slow. Returns a rival that could send to the same
// role in the meantime, if there is one.
//
// Until the role reads that message it sends nothing, which holds up whoever waits for it, and so
// on. Where branches join, a role only counts as held up if it is in all of them. That may find a
// rival that no single run has, but tracking each run would take exponential time.
internal fn find_rival<Role: Name, Label: Name>(
  flow: Flow<Role, Label>,
  awaited: EdgeId,
  rivals: Set<Role>,
) -> Role? {
  proved require awaited < flow.edges.size
  claim never panics
  claim terminates
  claim if result is some(rival) { rivals.has(rival) }
  claim if result is none {
    awaited < flow.edges.size
      and every rival in rivals { cannot_overtake(flow, flow.edges[awaited], rival) }
  }

  role = flow.edges[awaited].message.to
  first = flow.edges[awaited].target
  var held_up = Map.of_pairs([(first, Set.of([role]))]), pending = Deque<NodeId>()
  pending.push_back(first)
  while pending.pop_front() is some(node) {
    invariant held_up.get(first) is some(held) and every who in held { who == role }
    invariant every edge in flow.edges {
      pending.has(edge.source) or is_handled(held_up, role, rivals, edge)
    }

    // A node is only queued if it's new, or if fewer roles are held up there.
    invariant every id, _ in held_up { id < flow.nodes.size }
    invariant every id in pending { held_up.has(id) }
    decreases (flow.nodes.size - held_up.size, total_held(held_up) + pending.size)

    spec reached = held_up.size
    spec work = total_held(held_up) + pending.size
    for at, exit in flow.nodes[node].exits {
      invariant held_up.has(node) and every id, _ in held_up { id < flow.nodes.size }
      invariant every id in pending { held_up.has(id) }
      invariant held_up.size > reached
        or (held_up.size == reached and total_held(held_up) + pending.size <= work)
      invariant held_up.get(first) is some(held) and every who in held { who == role }
      invariant every id, edge in flow.edges {
        pending.has(edge.source)
          or flow.nodes[node].exits[at..].has(id)
          or is_handled(held_up, role, rivals, edge)
      }

      edge = flow.edges[exit]
      var waiting = held_up[node]
      if waiting.has(edge.message.from) {
        waiting.add(edge.message.to)
      } else if edge.message.to == role and rivals.has(edge.message.from) {
        return edge.message.from
      }

      if waiting.has_all(rivals) { continue }
      if narrow(edit held_up, edge.target, waiting) { pending.push_back(edge.target) }
    }

    proof flow.has_few_nodes(held_up.keys())
  }

  prove every rival in rivals { cannot_overtake(flow, flow.edges[awaited], rival) } by {
    prove every run: Run<Role, Label> {
      flow.after(first, run.messages) is none or not overtakes(role, rival, run.messages)
    } by {
      search_covers_run(flow, held_up, role, rivals, first, rival, run.messages)
    }
  }

  none
}

// However the conversation goes on after the edge, the rival can't send to the edge's receiver
// before that has read the edge's message.
pub spec fn cannot_overtake<Role: Name, Label: Name>(
  flow: Flow<Role, Label>,
  awaited: Edge<Role, Label>,
  rival: Role,
) -> Bool {
  opaque
  every run: Run<Role, Label> {
    flow.after(awaited.target, run.messages) is none
      or not overtakes(awaited.message.to, rival, run.messages)
  }
}

// In this run, the rival sends to the role without having had to wait for it.
pub spec fn overtakes<Role: Name, Label: Name>(
  role: Role,
  rival: Role,
  run: [Message<Role, Label>],
) -> Bool {
  last = run.last() else return false
  earlier = run[..run.size - 1]
  overtakes(role, rival, earlier)
    or (last.from == rival and last.to == role and not waits_for(role, rival, earlier))
}

// If the role does nothing, `who` can't get to the end of this run.
pub spec fn waits_for<Role: Name, Label: Name>(
  role: Role,
  who: Role,
  run: [Message<Role, Label>],
) -> Bool {
  last = run.last() else return who == role
  earlier = run[..run.size - 1]
  waits_for(role, who, earlier) or (last.to == who and waits_for(role, last.from, earlier))
}

// Records one way of reaching a node, and returns whether that changed what's known of it.
fn narrow<Role: Name>(
  edit held_up: Map<NodeId, Set<Role>>,
  node: NodeId,
  take waiting: Set<Role>,
) -> Bool {
  claim held_up.size == old held_up.size + if (old held_up).has(node) { 0 } else { 1 }
  claim if (old held_up).has(node) {
    total_held(held_up) + (if result { 1 } else { 0 }) <= total_held(old held_up)
  }

  claim result or (old held_up).has(node)
  claim held_up.get(node) is some(known) and waiting.has_all(known)
  claim if (old held_up).get(node) is some(known) { known.has_all(held_up[node]) }
  claim result or ((old held_up).get(node) is some(known) and held_up[node].has_all(known))
  claim every other: NodeId {
    other == node or identical(held_up.get(other), (old held_up).get(other))
  }

  edit known = held_up.get(node) else {
    held_up[node] = waiting
    return true
  }

  before = known.size
  known.retain_all(waiting)
  known.size < before
}
