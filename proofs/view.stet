// Why a view lists every edge that could be the role's next event.
part of view

spec fn View.has_edge<Role: Name, Label: Name>(
  self,
  flow: Flow<Role, Label>,
  role: Role,
  edge: EdgeId,
) -> Bool {
  edge < flow.edges.size
    and if flow.edges[edge].message.involves(role) {
      @visible.has(edge)
    } else {
      @nodes.has(flow.edges[edge].target)
    }
}

spec fn View.has_exits_of<Role: Name, Label: Name>(
  self,
  flow: Flow<Role, Label>,
  role: Role,
  node: NodeId,
) -> Bool {
  node < flow.nodes.size and every exit in flow.nodes[node].exits { @has_edge(flow, role, exit) }
}
