// Why a view has just the nodes that the conversation may be at, and the edges that may come next.
part of view

spec fn View.has_edge<Role: Name, Label: Name>(
  self,
  flow: Flow<Role, Label>,
  role: Role,
  edge: EdgeId,
) -> Bool {
  edge < flow.edges.size
    and if flow.edges[edge].message.involves(role) {
      @visible.has(edge)
    } else {
      @nodes.get(flow.edges[edge].target) is some(sources) and sources.has(flow.edges[edge].source)
    }
}

spec fn View.has_exits_of<Role: Name, Label: Name>(
  self,
  flow: Flow<Role, Label>,
  role: Role,
  node: NodeId,
) -> Bool {
  node < flow.nodes.size and every exit in flow.nodes[node].exits { @has_edge(flow, role, exit) }
}

spec fn is_hidden_step<Role: Name, Label: Name>(
  flow: Flow<Role, Label>,
  role: Role,
  from: NodeId,
  to: NodeId,
) -> Bool {
  any edge in flow.edges {
    edge.source == from and edge.target == to and not edge.message.involves(role)
  }
}

spec fn View.comes_from<Role: Name, Label: Name>(
  self,
  flow: Flow<Role, Label>,
  role: Role,
  seeds: [NodeId],
) -> Bool {
  every node, _ in @nodes {
    any seed in seeds { leads(flow, role, seed, [], node) }
  }
}

pub proof fn run_leads<Role: Name, Label: Name>(
  flow: Flow<Role, Label>,
  role: Role,
  from: NodeId,
  run: Run<Role, Label>,
) {
  claim if flow.after(from, run.messages) is some(to) {
    leads(flow, role, from, events_of(role, run.messages), to)
  }
}

pub proof fn stays<Role: Name, Label: Name>(flow: Flow<Role, Label>, role: Role, node: NodeId) {
  claim leads(flow, role, node, [], node)

  run_leads(flow, role, node, Run<Role, Label> { messages: [] })
}

pub proof fn joins<Role: Name, Label: Name>(
  flow: Flow<Role, Label>,
  role: Role,
  from: NodeId,
  one: [Message<Role, Label>],
  other: [Message<Role, Label>],
) {
  claim events_of(role, one + other) == events_of(role, one) + events_of(role, other)
  claim flow.after(from, one + other)
    == if flow.after(from, one) is some(middle) { flow.after(middle, other) } else { none }

  if other.size > 0 { joins(flow, role, from, one, other[..other.size - 1]) }
}

pub proof fn leads_on<Role: Name, Label: Name>(
  flow: Flow<Role, Label>,
  role: Role,
  from: NodeId,
  events: [Event<Role, Label>],
  middle: NodeId,
  more: [Event<Role, Label>],
  to: NodeId,
) {
  require leads(flow, role, from, events, middle), leads(flow, role, middle, more, to)
  claim leads(flow, role, from, events + more, to)

  prove every one: Run<Role, Label> {
    every other: Run<Role, Label> {
      if flow.after(from, one.messages) == middle and flow.after(middle, other.messages) == to {
        leads(flow, role, from, events_of(role, one.messages) + events_of(role, other.messages), to)
      }
    }
  } by {
    joins(flow, role, from, one.messages, other.messages)
  }
}

pub proof fn then_edge<Role: Name, Label: Name>(
  flow: Flow<Role, Label>,
  role: Role,
  from: NodeId,
  events: [Event<Role, Label>],
  id: EdgeId,
) {
  require id < flow.edges.size, leads(flow, role, from, events, flow.edges[id].source)
  claim leads(
    flow,
    role,
    from,
    events + events_of(role, [flow.edges[id].message]),
    flow.edges[id].target,
  )

  Edge { source, message, target } = flow.edges[id]
  leads_on(flow, role, from, events, source, events_of(role, [message]), target)
}

proof fn source_reaches<Role: Name, Label: Name>(
  flow: Flow<Role, Label>,
  role: Role,
  source: NodeId,
  node: NodeId,
  goals: [EdgeId],
) {
  require is_hidden_step(flow, role, source, node), reaches(flow, role, node, goals)
  claim reaches(flow, role, source, goals)

  id = flow.edges.find_where(edge => {
    edge.source == source and edge.target == node and not edge.message.involves(role)
  }) else return

  goal = goals.first_where(each => {
    each < flow.edges.size and leads(flow, role, node, [], flow.edges[each].source)
  }) else return

  then_edge(flow, role, source, [], id)
  leads_on(flow, role, source, [], node, [], flow.edges[goal].source)
}

// Hidden messages stay in view. If they lead into a set that has all its nodes' sources, they began
// in it.
proof fn hidden_run_stays<Role: Name, Label: Name>(
  flow: Flow<Role, Label>,
  role: Role,
  view: View,
  leading: Set<NodeId>,
  from: NodeId,
  run: [Message<Role, Label>],
) {
  require view.is_closed(flow, role), view.nodes.has(from), not leading.has(from)
  require every node in leading {
    view.nodes.get(node) is some(sources) and every source in sources { leading.has(source) }
  }

  claim if flow.after(from, run) is some(to) and events_of(role, run).is_empty() {
    view.nodes.has(to) and not leading.has(to)
  }

  last = run.last() else return
  hidden_run_stays(flow, role, view, leading, from, run[..run.size - 1])
  source = flow.after(from, run[..run.size - 1]) else return
  target = flow.next(source, last) else return
  id = flow.edges.find(Edge { source, message: last, target }) else return
  prove if view.nodes.has(source) { view.has_edge(flow, role, id) }
}

proof fn is_cut_off<Role: Name, Label: Name>(
  flow: Flow<Role, Label>,
  role: Role,
  view: View,
  leading: Set<NodeId>,
  from: NodeId,
  goals: [EdgeId],
) {
  require view.is_closed(flow, role), view.nodes.has(from), not leading.has(from)
  require every node in leading {
    view.nodes.get(node) is some(sources) and every source in sources { leading.has(source) }
  }

  require every goal in goals {
    goal < flow.edges.size and leading.has(flow.edges[goal].source)
  }

  claim not reaches(flow, role, from, goals)

  prove every run: Run<Role, Label> {
    if flow.after(from, run.messages) is some(to) and events_of(role, run.messages).is_empty() {
      not leading.has(to)
    }
  } by {
    hidden_run_stays(flow, role, view, leading, from, run.messages)
  }
}

proof fn stays_in_view<Role: Name, Label: Name>(
  flow: Flow<Role, Label>,
  role: Role,
  view: View,
  from: NodeId,
  to: NodeId,
) {
  require view.is_closed(flow, role), view.nodes.has(from), leads(flow, role, from, [], to)
  claim view.nodes.has(to)

  prove every run: Run<Role, Label> {
    if flow.after(from, run.messages) == to and events_of(role, run.messages).is_empty() {
      view.nodes.has(to)
    }
  } by {
    hidden_run_stays(flow, role, view, Set<NodeId>(), from, run.messages)
  }
}

pub proof fn sees_nothing<Role: Name, Label: Name>(
  flow: Flow<Role, Label>,
  role: Role,
  view: View,
  from: NodeId,
  run: [Message<Role, Label>],
) {
  require view.is_closed(flow, role),
    view.nodes.has(from),
    not reaches(flow, role, from, view.visible)
  claim if flow.after(from, run) is not none { events_of(role, run).is_empty() }

  last = run.last() else return
  earlier = run[..run.size - 1]
  sees_nothing(flow, role, view, from, earlier)
  source = flow.after(from, earlier) else return
  target = flow.next(source, last) else return
  id = flow.edges.find(Edge { source, message: last, target }) else return
  stays_in_view(flow, role, view, from, source)
  prove view.has_edge(flow, role, id)
}
