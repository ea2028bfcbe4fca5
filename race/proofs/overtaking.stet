// Why the search misses no rival: whoever it counts as held up at a node is held up in every run
// that leads there.
part of overtaking

// All that the search lists is in the graph, and every node that it has yet to visit was reached.
spec fn Search.is_sound(self, nodes: Int, bits: Int) -> Bool {
  (every id, held in @held_up { id < nodes and is_below(held, bits) })
    and every id: NodeId { not @pending.has(id) or @held_up.has(id) }
}

// It began after the awaited edge with just the receiver held up. Each sender but the awaited one
// is still being watched for, or has been found to overtake.
spec fn Search.is_for<Role: Name, Label: Name>(
  self,
  flow: Flow<Role, Label>,
  roles: Set<Role>,
  awaited: EdgeId,
  senders: BitSet,
) -> Bool {
  Edge { message, target, .. } = flow.edges.get(awaited) else return false
  @receiver == message.to
    and @held_up.get(target) is some(held)
    and (every who in roles { not is_in(roles, held, who) or who == @receiver })
    and (every who in @found { roles.has(who) })
    and every who in roles {
      @has_sender(roles, who) == (is_in(roles, senders, who) and who != message.from)
    }
}

spec fn Search.has_sender(self, roles: Set<Role>, who: Role) -> Bool {
  is_in(roles, @rivals, who) or @found.has(who)
}

spec fn Search.has_senders_of(self, before: Search<Role>, roles: Set<Role>) -> Bool {
  (every who in @found { roles.has(who) or before.found.has(who) })
    and every who in roles { @has_sender(roles, who) == before.has_sender(roles, who) }
}

// No more roles are held up at any node than were, and there's no more work unless a node is new.
spec fn Search.continues(self, before: Search<Role>, bits: Size) -> Bool {
  @receiver == before.receiver
    and (every id, held in before.held_up {
      @held_up.get(id) is some(now) and is_within(now, held)
    })
    and (@held_up.size > before.held_up.size
      or (@held_up.size == before.held_up.size and @work(bits) <= before.work(bits)))
}

spec fn Search.work(self, bits: Size) -> Int { total_held(@held_up, bits) + @pending.entries() }

// A node that isn't on the agenda is as it was.
spec fn Search.requeues_changes(self, before: Search<Role>) -> Bool {
  every id: NodeId {
    @pending.has(id)
      or (not before.pending.has(id) and identical(@held_up.get(id), before.held_up.get(id)))
  }
}

spec fn Search.is_on_track<Role: Name, Label: Name>(
  self,
  roles: Set<Role>,
  edge: Edge<Role, Label>,
) -> Bool {
  @pending.has(edge.source) or is_handled(roles, @held_up, @receiver, @rivals, edge)
}

// The edge lets no rival overtake, and the search either went on past it or had no need to.
spec fn is_handled<Role: Name, Label: Name>(
  roles: Set<Role>,
  held_up: Map<NodeId, BitSet>,
  role: Role,
  rivals: BitSet,
  edge: Edge<Role, Label>,
) -> Bool {
  held = held_up.get(edge.source) else return true
  Message { from, to, .. } = edge.message
  (is_in(roles, held, from) or to != role or not is_in(roles, rivals, from))
    and (are_held(roles, rivals, held, edge.message)
      or (held_up.get(edge.target) is some(later) and are_held(roles, later, held, edge.message)))
}

// If the roles in `held` are held up before the message, those in `later` are after it.
spec fn are_held<Role: Name, Label: Name>(
  roles: Set<Role>,
  later: BitSet,
  held: BitSet,
  message: Message<Role, Label>,
) -> Bool {
  every who in roles {
    if is_in(roles, later, who) {
      is_in(roles, held, who) or (who == message.to and is_in(roles, held, message.from))
    }
  }
}

// Holding fewer roles up elsewhere doesn't undo that.
proof fn stays_on_track<Role: Name, Label: Name>(
  roles: Set<Role>,
  before: Search<Role>,
  search: Search<Role>,
  edge: Edge<Role, Label>,
) {
  require before.is_on_track(roles, edge), identical(search.rivals, before.rivals)
  require search.continues(before, roles.size), search.requeues_changes(before)
  claim search.is_on_track(roles, edge)
}

proof fn search_misses_nobody<Role: Name, Label: Name>(
  flow: Flow<Role, Label>,
  roles: Set<Role>,
  awaited: EdgeId,
  senders: BitSet,
  search: Search<Role>,
) {
  require search.is_for(flow, roles, awaited, senders)
  require flow.forks.size > 0 or every edge in flow.edges {
    is_handled(roles, search.held_up, search.receiver, search.rivals, edge)
  }

  claim if flow.forks.is_empty() { outruns(flow, roles, awaited, senders, search.found) }

  Search { held_up, receiver, rivals, .. } = search
  first = flow.edges[awaited].target
  prove every rival in roles {
    if flow.forks.is_empty() and is_in(roles, rivals, rival) {
      cannot_overtake(flow, flow.edges[awaited], rival)
    }
  } by {
    prove every run: Run<Role, Label> {
      flow.after(first, run.messages) is none or not overtakes(receiver, rival, run.messages)
    } by {
      search_covers_run(flow, roles, held_up, receiver, rivals, first, rival, run.messages)
    }
  }
}

proof fn search_covers_run<Role: Name, Label: Name>(
  flow: Flow<Role, Label>,
  roles: Set<Role>,
  held_up: Map<NodeId, BitSet>,
  role: Role,
  rivals: BitSet,
  first: NodeId,
  rival: Role,
  run: [Message<Role, Label>],
) {
  require is_in(roles, rivals, rival)
  require held_up.get(first) is some(held) and every who in roles {
    if is_in(roles, held, who) { who == role }
  }

  require every edge in flow.edges { is_handled(roles, held_up, role, rivals, edge) }
  claim if flow.after(first, run) is some(node) {
    not overtakes(role, rival, run)
      and (waits_for(role, rival, run)
        or (held_up.get(node) is some(held) and every who in roles {
          if is_in(roles, held, who) { waits_for(role, who, run) }
        }))
  }

  if run.size > 0 {
    search_covers_run(flow, roles, held_up, role, rivals, first, rival, run[..run.size - 1])
  }
}

spec fn is_within(inner: BitSet, outer: BitSet) -> Bool {
  every bit: Int {
    if inner.has(bit) { outer.has(bit) }
  }
}

spec fn is_below(set: BitSet, bits: Int) -> Bool {
  every bit: Int {
    if set.has(bit) { 0 <= bit < bits }
  }
}

spec fn total_held(held_up: Map<NodeId, BitSet>, bits: Size) -> Int {
  claim result >= 0

  held_up.values().sum(held => count_below(held, bits))
}

spec fn count_below(set: BitSet, bits: Size) -> Int {
  claim result >= 0

  if bits <= 0 {
    0
  } else {
    count_below(set, bits - 1) + if set.has(bits - 1) { 1 } else { 0 }
  }
}

proof fn fewer_bits(inner: BitSet, outer: BitSet, bits: Size) {
  require is_within(inner, outer)
  claim count_below(inner, bits) <= count_below(outer, bits)
  claim if any bit in 0..bits { outer.has(bit) and not inner.has(bit) } {
    count_below(inner, bits) < count_below(outer, bits)
  }

  if bits > 0 { fewer_bits(inner, outer, bits - 1) }
}
