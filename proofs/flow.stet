// Why the graph allows just the runs that the description does. Each node stands for what's left of
// the description there, and each edge either leads to the right node or is still loose.
part of flow

// From its first fork on, nothing is claimed of the graph's runs.
spec fn Builder.has_forks(self) -> Bool { @flow.forks.size > 0 }

spec fn Builder.has_built(self, built: BuiltPart) -> Bool {
  (if built.first is some(first) { first < @flow.nodes.size } else { true })
    and (every edge in built.loose { edge < @flow.edges.size })
    and every fork in built.loose_forks { fork < @flow.forks.size }
}

// What's been built stays, though an edge's target may be set later.
spec fn Builder.extends(self, before: Builder<Role, Label>) -> Bool {
  before.flow.nodes.is_prefix_of(@flow.nodes) and @keeps_edges(before)
}

spec fn Builder.keeps_edges(self, before: Builder<Role, Label>) -> Bool {
  before.points.is_prefix_of(@points)
    and before.flow.edges.size <= @flow.edges.size
    and before.flow.forks.size <= @flow.forks.size
    and every id, edge in before.flow.edges {
      @flow.edges[id].source == edge.source and @flow.edges[id].message == edge.message
    }
}

// The description says that this is what's left after the edge.
spec fn Builder.leads_to(self, edge: EdgeId, point: Rest<Role, Label>) -> Bool {
  edge < @flow.edges.size
    and (@has_forks()
      or runs.next(@points[@flow.edges[edge].source], @flow.edges[edge].message) == point)
}

spec fn Builder.is_tied(self, edge: EdgeId) -> Bool {
  edge < @flow.edges.size and @leads_to(edge, @points[@flow.edges[edge].target])
}

// Each edge is tied or loose, unless it was already set aside at the end of an earlier branch.
spec fn Builder.drops_no_edge(self, before: Builder<Role, Label>, ends: [EdgeId]) -> Bool {
  every id in 0..@flow.edges.size {
    @is_tied(id)
      or @loose.has(id)
      or ends.has(id)
      or (id < before.flow.edges.size and not before.is_tied(id) and not before.loose.has(id))
  }
}

// The node has an exit for every message that the description allows there.
spec fn Builder.is_complete(self, node: NodeId) -> Bool {
  node < @points.size and every message: Message<Role, Label> {
    if not @has_forks() and runs.next(@points[node], message) is not none {
      any edge in @flow.edges { edge.source == node and edge.message == message }
    }
  }
}

spec fn Builder.is_complete_from(self, first: Int) -> Bool {
  every node in 0..@points.size { node < first or @is_complete(node) }
}

// This is what's left of the description to be built.
spec fn Builder.is_at(self, rest: Rest<Role, Label>) -> Bool {
  if @has_forks() { return true }
  (every edge in @loose { @leads_to(edge, runs.settled(rest, true)) })
    and @stands_for(start, @whole, rest)
    and every i, enclosing in @loops {
      @stands_for(enclosing.first_node, enclosing.restart, rest)
        and if (every j in i + 1..@loops.size { @loops[j].name != enclosing.name }) {
          runs.restart(rest, enclosing.name) == enclosing.restart
        }
    }
}

// The node stands for the point, or it will if it's the next one to be added.
spec fn Builder.stands_for(
  self,
  node: NodeId,
  point: Rest<Role, Label>,
  rest: Rest<Role, Label>,
) -> Bool {
  if node < @points.size { return @points[node] == runs.settled(point, false) }
  if @loose.is_empty() and @points.size > 0 { return true }
  runs.settled(rest, false) == runs.settled(point, false)
}

// A finished graph stays in step with the description, message by message.
proof fn follows_description<Role: Name, Label: Name>(
  builder: Builder<Role, Label>,
  steps: [Step<Role, Label>],
  run: [Message<Role, Label>],
) {
  require not builder.has_forks(), builder.points.size > 0, builder.is_complete_from(0)
  require builder.points[start] == runs.settled(:steps(steps, :nothing), false)
  require every id in 0..builder.flow.edges.size { builder.is_tied(id) }
  claim if builder.flow.after(start, run) is some(node) {
    node < builder.points.size and runs.rest_after(steps, run) == builder.points[node]
  } else {
    runs.rest_after(steps, run) is none
  }

  if run.size > 0 { follows_description(builder, steps, run[..run.size - 1]) }
}

spec fn is_step<Role: Name, Label: Name>(
  here: Rest<Role, Label>,
  step: Step<Role, Label>,
  later: Rest<Role, Label>,
) -> Bool {
  here is :steps(steps, outside)
    and steps.size > 0
    and identical(steps[0], step)
    and identical(later, :steps(steps[1..], outside))
}
