// Why the search misses no rival: whoever it counts as held up at a node is held up in every run
// that leads there.
part of overtaking

// Each sender but the awaited one is still being watched for, or has been found to overtake.
spec fn accounts_for<Role: Name>(
  roles: Set<Role>,
  senders: BitSet,
  awaited: Role,
  rivals: BitSet,
  found: [Role],
) -> Bool {
  (every who in found { roles.has(who) }) and every who in roles {
    (is_in(roles, rivals, who) or found.has(who)) == (is_in(roles, senders, who) and who != awaited)
  }
}

// The edge lets no rival overtake, and the search either went on past it or had no need to.
spec fn is_handled<Role: Name, Label: Name>(
  roles: Set<Role>,
  held_up: Map<NodeId, BitSet>,
  role: Role,
  rivals: BitSet,
  edge: Edge<Role, Label>,
) -> Bool {
  held = held_up.get(edge.source) else return true
  Message { from, to, .. } = edge.message
  (is_in(roles, held, from) or to != role or not is_in(roles, rivals, from))
    and (are_held(roles, rivals, held, edge.message)
      or (held_up.get(edge.target) is some(later) and are_held(roles, later, held, edge.message)))
}

// If the roles in `held` are held up before the message, those in `later` are after it.
spec fn are_held<Role: Name, Label: Name>(
  roles: Set<Role>,
  later: BitSet,
  held: BitSet,
  message: Message<Role, Label>,
) -> Bool {
  every who in roles {
    if is_in(roles, later, who) {
      is_in(roles, held, who) or (who == message.to and is_in(roles, held, message.from))
    }
  }
}

// Holding fewer roles up elsewhere doesn't undo that.
proof fn stays_handled<Role: Name, Label: Name>(
  roles: Set<Role>,
  before: Map<NodeId, BitSet>,
  held_up: Map<NodeId, BitSet>,
  role: Role,
  rivals: BitSet,
  edge: Edge<Role, Label>,
) {
  require is_handled(roles, before, role, rivals, edge)
  require identical(held_up.get(edge.source), before.get(edge.source))
  require if before.get(edge.target) is some(held) {
    held_up.get(edge.target) is some(now) and is_within(now, held)
  }

  claim is_handled(roles, held_up, role, rivals, edge)
}

proof fn search_covers_run<Role: Name, Label: Name>(
  flow: Flow<Role, Label>,
  roles: Set<Role>,
  held_up: Map<NodeId, BitSet>,
  role: Role,
  rivals: BitSet,
  first: NodeId,
  rival: Role,
  run: [Message<Role, Label>],
) {
  require is_in(roles, rivals, rival)
  require held_up.get(first) is some(held) and every who in roles {
    if is_in(roles, held, who) { who == role }
  }

  require every edge in flow.edges { is_handled(roles, held_up, role, rivals, edge) }
  claim if flow.after(first, run) is some(node) {
    not overtakes(role, rival, run)
      and (waits_for(role, rival, run)
        or (held_up.get(node) is some(held) and every who in roles {
          if is_in(roles, held, who) { waits_for(role, who, run) }
        }))
  }

  if run.size > 0 {
    search_covers_run(flow, roles, held_up, role, rivals, first, rival, run[..run.size - 1])
  }
}

// The only new nodes are targets, and no more roles are held up at the others than were.
spec fn has_spread(
  held_up: Map<NodeId, BitSet>,
  before: Map<NodeId, BitSet>,
  targets: [NodeId],
) -> Bool {
  before.size <= held_up.size
    and (every id, _ in held_up { before.has(id) or targets.has(id) })
    and every id, held in before { held_up.get(id) is some(now) and is_within(now, held) }
}

spec fn is_within(inner: BitSet, outer: BitSet) -> Bool {
  every bit: Int {
    if inner.has(bit) { outer.has(bit) }
  }
}

spec fn is_below(set: BitSet, bits: Int) -> Bool {
  every bit: Int {
    if set.has(bit) { 0 <= bit < bits }
  }
}

spec fn total_held(held_up: Map<NodeId, BitSet>, bits: Int) -> Int {
  claim result >= 0

  held_up.values().sum(held => count_below(held, bits))
}

spec fn count_below(set: BitSet, bits: Int) -> Int {
  claim result >= 0

  if bits <= 0 {
    0
  } else {
    count_below(set, bits - 1) + if set.has(bits - 1) { 1 } else { 0 }
  }
}

proof fn fewer_bits(inner: BitSet, outer: BitSet, bits: Int) {
  require is_within(inner, outer)
  claim count_below(inner, bits) <= count_below(outer, bits)
  claim if any bit in 0..bits { outer.has(bit) and not inner.has(bit) } {
    count_below(inner, bits) < count_below(outer, bits)
  }

  if bits > 0 { fewer_bits(inner, outer, bits - 1) }
}
