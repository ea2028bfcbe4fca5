// Why the search misses no rival: whoever it counts as held up at a node is held up in every run
// that leads there.
part of overtaking

// The edge lets no rival overtake, and the search either went on past it or had no need to.
spec fn is_handled<Role: Name, Label: Name>(
  held_up: Map<NodeId, Set<Role>>,
  role: Role,
  rivals: Set<Role>,
  edge: Edge<Role, Label>,
) -> Bool {
  held = held_up.get(edge.source) else return true
  Message { from, to, .. } = edge.message
  (held.has(from) or to != role or not rivals.has(from))
    and (are_held(rivals, held, edge.message)
      or (held_up.get(edge.target) is some(later) and are_held(later, held, edge.message)))
}

// If the roles in `held` are held up before the message, these are after it.
spec fn are_held<Role: Name, Label: Name>(
  roles: Set<Role>,
  held: Set<Role>,
  message: Message<Role, Label>,
) -> Bool {
  every who in roles {
    held.has(who) or (who == message.to and held.has(message.from))
  }
}

proof fn search_covers_run<Role: Name, Label: Name>(
  flow: Flow<Role, Label>,
  held_up: Map<NodeId, Set<Role>>,
  role: Role,
  rivals: Set<Role>,
  first: NodeId,
  rival: Role,
  run: [Message<Role, Label>],
) {
  require rivals.has(rival), held_up.get(first) is some(held) and every who in held { who == role }
  require every edge in flow.edges { is_handled(held_up, role, rivals, edge) }
  claim if flow.after(first, run) is some(node) {
    not overtakes(role, rival, run)
      and (waits_for(role, rival, run)
        or (held_up.get(node) is some(held) and every who in held { waits_for(role, who, run) }))
  }

  if run.size > 0 {
    search_covers_run(flow, held_up, role, rivals, first, rival, run[..run.size - 1])
  }
}

spec fn total_held<Role: Name>(held_up: Map<NodeId, Set<Role>>) -> Int {
  claim result >= 0

  held_up.values().sum(held => held.size)
}
