// A role that waits for several peers learns the branch from whichever it hears from first. That's
// only right if none of the others can get a later message to it before then.
import ./description { Name }
import ./flow { EdgeId, Flow, NodeId }

// Supposes that the awaited edge's message is slow. Returns a rival that could send to the same
// role in the meantime, if there is one.
//
// Until the role reads that message it sends nothing, which holds up whoever waits for it, and so
// on. Where branches join, a role only counts as held up if it is in all of them. That may find a
// rival that no single run has, but tracking each run would take exponential time.
pub fn find_rival<Role: Name, Label: Name>(
  flow: Flow<Role, Label>,
  awaited: EdgeId,
  rivals: Set<Role>,
) -> Role? {
  role = flow.edges[awaited].message.to
  first = flow.edges[awaited].target
  var held_up = Map.of_pairs([(first, Set.of([role]))]), pending = Deque<NodeId>()
  pending.push_back(first)
  while pending.pop_front() is some(node) {
    for exit in flow.nodes[node].exits {
      edge = flow.edges[exit]
      var waiting = held_up[node]
      if waiting.has(edge.message.from) {
        waiting.add(edge.message.to)
      } else if edge.message.to == role and rivals.has(edge.message.from) {
        return edge.message.from
      }

      if waiting.has_all(rivals) { continue }
      if narrow(edit held_up, edge.target, waiting) { pending.push_back(edge.target) }
    }
  }

  none
}

// Records one way of reaching a node, and returns whether that changed what's known of it.
fn narrow<Role: Name>(
  edit held_up: Map<NodeId, Set<Role>>,
  node: NodeId,
  take waiting: Set<Role>,
) -> Bool {
  edit known = held_up.get(node) else {
    held_up[node] = waiting
    return true
  }

  before = known.size
  known.retain_all(waiting)
  known.size < before
}
