// Why a view lists every edge that could be the role's next event.
part of view

spec fn View.has_edge<Role: Name, Label: Name>(
  self,
  flow: Flow<Role, Label>,
  role: Role,
  edge: EdgeId,
) -> Bool {
  edge < flow.edges.size
    and if flow.edges[edge].message.involves(role) {
      @visible.has(edge)
    } else {
      @nodes.has(flow.edges[edge].target)
    }
}

spec fn View.has_exits_of<Role: Name, Label: Name>(
  self,
  flow: Flow<Role, Label>,
  role: Role,
  node: NodeId,
) -> Bool {
  node < flow.nodes.size and every exit in flow.nodes[node].exits { @has_edge(flow, role, exit) }
}

// The conversation can't leave the view without the role seeing it.
spec fn View.is_closed<Role: Name, Label: Name>(self, flow: Flow<Role, Label>, role: Role) -> Bool {
  every node, _ in @nodes { @has_exits_of(flow, role, node) }
}

proof fn closed_view_covers<Role: Name, Label: Name>(
  flow: Flow<Role, Label>,
  role: Role,
  view: View,
  node: NodeId,
) {
  require view.is_closed(flow, role), view.nodes.has(node)
  claim covers(flow, role, view.visible, node)

  prove every run: List<EdgeId> {
    if flow.allows(node, run) { foresees(flow, role, view.visible, run) }
  } by {
    closed_view_foresees(flow, role, view, node, run)
  }
}

proof fn closed_view_foresees<Role: Name, Label: Name>(
  flow: Flow<Role, Label>,
  role: Role,
  view: View,
  node: NodeId,
  run: [EdgeId],
) {
  require view.is_closed(flow, role), view.nodes.has(node), flow.allows(node, run)
  claim foresees(flow, role, view.visible, run)

  if run.first() is some(first) and not flow.edges[first].message.involves(role) {
    closed_view_foresees(flow, role, view, flow.edges[first].target, run[1..])
  }
}
