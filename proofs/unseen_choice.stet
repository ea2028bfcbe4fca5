// Why a conflict can always be traced back to a choice: the search finds a path to each future, and
// the two paths have to part.
part of unseen_choice

// Both futures can follow the history, and they call for different things.
pub spec fn can_explain<Role: Name, Label: Name>(
  flow: Flow<Role, Label>,
  role: Role,
  history: [Event<Role, Label>],
  conflict: Conflict,
) -> Bool {
  can_follow(flow, role, history, conflict.0)
    and can_follow(flow, role, history, conflict.1)
    and conflict.0 is :event_at(one)
    and if conflict.1 is :event_at(other) {
      flow.edges[one].message != flow.edges[other].message
        and flow.edges[one].source != flow.edges[other].source
    } else {
      true
    }
}

spec fn can_follow<Role: Name, Label: Name>(
  flow: Flow<Role, Label>,
  role: Role,
  history: [Event<Role, Label>],
  future: Future,
) -> Bool {
  node_of(flow, future) is some(node) and leads(flow, role, start, history, node) and match future {
    :event_at(edge) => flow.edges[edge].message.involves(role)
    :finished_at(_) => not is_needed(flow, role, node)
  }
}

spec fn node_of<Role: Name, Label: Name>(flow: Flow<Role, Label>, future: Future) -> NodeId? {
  match future {
    :event_at(edge) => flow.edges.get(edge)?.source
    :finished_at(node) => node
  }
}

spec fn messages<Role: Name, Label: Name>(
  flow: Flow<Role, Label>,
  path: [EdgeId],
) -> [Message<Role, Label>] {
  require every id in path { id < flow.edges.size }

  path.map(id => flow.edges[id].message)
}

// The path looks like the history, and then has the future's own edge if there is one.
spec fn is_path_to<Role: Name, Label: Name>(
  flow: Flow<Role, Label>,
  role: Role,
  history: [Event<Role, Label>],
  future: Future,
  path: [EdgeId],
) -> Bool {
  if not (every id in path { id < flow.edges.size }) { return false }
  if not is_linked(flow, start, path) { return false }
  if future is :event_at(edge) and path.last() != edge { return false }
  run = messages(flow, before_future(path, future))
  flow.after(start, run) is some(node)
    and node_of(flow, future) == node
    and events_of(role, run) == history
}

// Each edge starts where the one before it ends.
spec fn is_linked<Role: Name, Label: Name>(
  flow: Flow<Role, Label>,
  from: NodeId,
  path: [EdgeId],
) -> Bool {
  (every id in path { id < flow.edges.size }) and every i, id in path {
    flow.edges[id].source == if i == 0 { from } else { flow.edges[path[i - 1]].target }
  }
}

spec fn before_future(path: [EdgeId], future: Future) -> [EdgeId] {
  if future is :event_at(_) and path.size > 0 { path[..path.size - 1] } else { path }
}

// Each point but the start is one edge on from a point that was found earlier.
spec fn is_tree<Role: Name, Label: Name>(
  flow: Flow<Role, Label>,
  role: Role,
  history: [Event<Role, Label>],
  arrivals: Map<Point, (Point, EdgeId)?>,
) -> Bool {
  every point, arrival in arrivals {
    point.node < flow.nodes.size
      and point.events <= history.size
      and if arrival is some((before, edge)) {
        is_step(flow, role, history, before, edge, point)
          and arrivals.position(before) is some(earlier)
          and arrivals.position(point) is some(later)
          and earlier < later
      } else {
        point.node == start and point.events == 0
      }
  }
}

spec fn is_step<Role: Name, Label: Name>(
  flow: Flow<Role, Label>,
  role: Role,
  history: [Event<Role, Label>],
  before: Point,
  id: EdgeId,
  after: Point,
) -> Bool {
  edge = flow.edges.get(id) else return false
  edge.source == before.node
    and edge.target == after.node
    and if view.event_of(role, edge.message) is some(event) {
      history.get(before.events) == event and after.events == before.events + 1
    } else {
      after.events == before.events
    }
}

spec fn has_exit<Role: Name, Label: Name>(
  flow: Flow<Role, Label>,
  role: Role,
  history: [Event<Role, Label>],
  arrivals: Map<Point, (Point, EdgeId)?>,
  point: Point,
  id: EdgeId,
) -> Bool {
  edge = flow.edges.get(id) else return false
  event =
    view.event_of(role, edge.message) else return arrivals.has(Point { ..point, node: edge.target })
  history.get(point.events) != event
    or (point.events < 1 << 56
      and arrivals.has(Point { node: edge.target, events: point.events + 1 }))
}

spec fn has_exits_of<Role: Name, Label: Name>(
  flow: Flow<Role, Label>,
  role: Role,
  history: [Event<Role, Label>],
  arrivals: Map<Point, (Point, EdgeId)?>,
  point: Point,
) -> Bool {
  point.node < flow.nodes.size and every exit in flow.nodes[point.node].exits {
    has_exit(flow, role, history, arrivals, point, exit)
  }
}

proof fn search_covers_run<Role: Name, Label: Name>(
  flow: Flow<Role, Label>,
  role: Role,
  history: [Event<Role, Label>],
  arrivals: Map<Point, (Point, EdgeId)?>,
  run: [Message<Role, Label>],
) {
  require history.size <= 1 << 56, arrivals.has(Point { node: start, events: 0 })
  require every point, _ in arrivals { has_exits_of(flow, role, history, arrivals, point) }
  claim if flow.after(start, run) is some(node) and events_of(role, run).is_prefix_of(history) {
    arrivals.has(Point { node, events: events_of(role, run).size })
  }

  last = run.last() else return
  earlier = run[..run.size - 1]
  search_covers_run(flow, role, history, arrivals, earlier)
  if not events_of(role, run).is_prefix_of(history) { return }
  source = flow.after(start, earlier) else return
  target = flow.next(source, last) else return
  id = flow.edges.find(Edge { source, message: last, target }) else return
  prove events_of(role, earlier).is_prefix_of(history)
  prove has_exit(
    flow,
    role,
    history,
    arrivals,
    Point { node: source, events: events_of(role, earlier).size },
    id,
  )
}

// The search ends because there are only so many points.
spec fn all_points(nodes: Int, events: Int) -> [(Int, Int)] {
  decreases max(events + 1, 0)

  if events < 0 {
    []
  } else {
    all_points(nodes, events - 1) + range_list(0, nodes).map(node => (node, events))
  }
}

proof fn is_among_points(nodes: Int, most: Int, node: Int, events: Int) {
  require 0 <= node < nodes, 0 <= events <= most
  claim all_points(nodes, most).has((node, events))
  decreases most

  if events < most {
    is_among_points(nodes, most - 1, node, events)
  } else {
    prove range_list(0, nodes).map(each => (each, most))[node] == (node, events)
  }
}

proof fn few_points<Role: Name, Label: Name>(
  flow: Flow<Role, Label>,
  role: Role,
  history: [Event<Role, Label>],
  arrivals: Map<Point, (Point, EdgeId)?>,
) {
  require is_tree(flow, role, history, arrivals)
  claim arrivals.size <= all_points(flow.nodes.size, history.size).size

  points = all_points(flow.nodes.size, history.size)
  prove every point in arrivals.keys() { points.has((point.node, point.events)) } by {
    is_among_points(flow.nodes.size, history.size, point.node, point.events)
  }

  pigeonhole(arrivals.keys(), point => (Int(point.node), Int(point.events)), points)
}

proof fn step_back<Role: Name, Label: Name>(
  flow: Flow<Role, Label>,
  role: Role,
  history: [Event<Role, Label>],
  before: Point,
  id: EdgeId,
  point: Point,
  walked: [EdgeId],
) {
  require is_step(flow, role, history, before, id, point), point.events <= history.size
  require every other in walked { other < flow.edges.size }
  claim flow.after(before.node, messages(flow, [id] + walked))
    == flow.after(point.node, messages(flow, walked))
  claim history[..before.events] + events_of(role, messages(flow, [id] + walked))
    == history[..point.events] + events_of(role, messages(flow, walked))

  message = flow.edges[id].message
  prove messages(flow, [id] + walked) == [message] + messages(flow, walked)
  view.joins(flow, role, before.node, [message], messages(flow, walked))
}

proof fn paths_part<Role: Name, Label: Name>(
  flow: Flow<Role, Label>,
  role: Role,
  history: [Event<Role, Label>],
  conflict: Conflict,
  one: [EdgeId],
  other: [EdgeId],
) {
  require can_explain(flow, role, history, conflict)
  require is_path_to(flow, role, history, conflict.0, one),
    is_path_to(flow, role, history, conflict.1, other)
  claim not one.is_prefix_of(other) and not other.is_prefix_of(one)

  if conflict.0 is :event_at(edge) {
    has_one_more_event(flow, role, history, edge, one, conflict.1, other)
  }

  if conflict.1 is :event_at(edge) {
    has_one_more_event(flow, role, history, edge, other, conflict.0, one)
  }

  if conflict.1 is :finished_at(node) and other.is_prefix_of(one) {
    // The rest of the first path would show that the role is still needed.
    rest = Run { messages: messages(flow, one[other.size..]) }
    view.joins(flow, role, start, messages(flow, other), rest.messages)
  }
}

// A path that ends with an event has one more than the history, so it doesn't begin a path that has
// none more.
proof fn has_one_more_event<Role: Name, Label: Name>(
  flow: Flow<Role, Label>,
  role: Role,
  history: [Event<Role, Label>],
  edge: EdgeId,
  path: [EdgeId],
  future: Future,
  other: [EdgeId],
) {
  require can_follow(flow, role, history, :event_at(edge)),
    is_path_to(flow, role, history, :event_at(edge), path)
  require is_path_to(flow, role, history, future, other)
  claim flow.after(start, messages(flow, path)) is not none
  claim events_of(role, messages(flow, path)).size == history.size + 1
  claim not path.is_prefix_of(before_future(other, future))

  prove messages(flow, path) == messages(flow, path[..path.size - 1]) + [flow.edges[edge].message]

  longer = before_future(other, future)
  if path.is_prefix_of(longer) {
    view.joins(flow, role, start, messages(flow, path), messages(flow, longer[path.size..]))
  }
}

// The role would have seen its own choice, unless that's yet to come. But conflicting events are at
// different nodes.
proof fn choice_is_anothers<Role: Name, Label: Name>(
  flow: Flow<Role, Label>,
  role: Role,
  history: [Event<Role, Label>],
  conflict: Conflict,
  one: [EdgeId],
  other: [EdgeId],
  parting: Size,
  side: Alternative<Role, Label>,
  other_side: Alternative<Role, Label>,
) {
  require can_explain(flow, role, history, conflict)
  require is_path_to(flow, role, history, conflict.0, one),
    is_path_to(flow, role, history, conflict.1, other)
  require side.describes(flow, role, one, parting, conflict.0),
    other_side.describes(flow, role, other, parting, conflict.1)
  require one[..parting] == other[..parting], one[parting] != other[parting]
  claim side.is_found_in(flow, role) and other_side.is_found_in(flow, role)
  claim side.opening != other_side.opening and side.opening.from == other_side.opening.from
  claim side.opening.from != role

  own_opening_is_seen(flow, role, history, conflict.0, one, parting)
  own_opening_is_seen(flow, role, history, conflict.1, other, parting)
}

proof fn own_opening_is_seen<Role: Name, Label: Name>(
  flow: Flow<Role, Label>,
  role: Role,
  history: [Event<Role, Label>],
  future: Future,
  path: [EdgeId],
  parting: Size,
) {
  require is_path_to(flow, role, history, future, path), parting < path.size

  spec seen = events_of(role, messages(flow, path[..parting])).size
  spec opening = flow.edges[path[parting]].message
  claim if opening.from == role {
    history.get(seen) == :send(opening.to, opening.label)
      or (seen == history.size and future == :event_at(path[parting]))
  }

  run = before_future(path, future)
  if parting < run.size {
    prove messages(flow, path[..parting + 1]) == messages(flow, path[..parting]) + [opening]
    prove messages(flow, run)
      == messages(flow, path[..parting + 1]) + messages(flow, run[parting + 1..])
    view.joins(
      flow,
      role,
      start,
      messages(flow, path[..parting + 1]),
      messages(flow, run[parting + 1..]),
    )
  }
}

spec data Description<Role, Label> { steps: List<Step<Role, Label>> }

internal spec fn UnseenChoice.is_true_in<Role: Name, Label: Name>(
  self,
  flow: Flow<Role, Label>,
) -> Bool {
  opaque
  @is_found_in(flow) and every description: Description<Role, Label> {
    if flow.has_runs_of(description.steps) { @is_true_of(description.steps) }
  }
}

pub proof fn is_true_of_description<Role: Name, Label: Name>(
  unseen: UnseenChoice<Role, Label>,
  flow: Flow<Role, Label>,
  steps: [Step<Role, Label>],
) {
  require unseen.is_true_in(flow), flow.has_runs_of(steps)
  claim unseen.is_true_of(steps)
}

spec fn Alternative.describes<Role: Name, Label: Name>(
  self,
  flow: Flow<Role, Label>,
  role: Role,
  path: [EdgeId],
  parting: Size,
  future: Future,
) -> Bool {
  (every id in path { id < flow.edges.size })
    and parting < path.size
    and @opening == flow.edges[path[parting]].message
    and @run == messages(flow, before_future(path, future))
    and if future is :event_at(_) {
      @next == view.event_of(role, flow.edges[path[path.size - 1]].message)
    } else {
      @next is none
    }
}

proof fn alternative_is_true<Role: Name, Label: Name>(
  steps: [Step<Role, Label>],
  flow: Flow<Role, Label>,
  role: Role,
  history: [Event<Role, Label>],
  future: Future,
  path: [EdgeId],
  parting: Size,
  side: Alternative<Role, Label>,
) {
  require flow.has_runs_of(steps),
    can_follow(flow, role, history, future),
    is_path_to(flow, role, history, future, path)
  require side.describes(flow, role, path, parting, future)
  claim side.is_true_of(steps, role) and events_of(role, side.run) == history
  claim side.opens_after(steps, role, messages(flow, path[..parting]))

  common = messages(flow, path[..parting])
  linked_path_leads(flow, path, parting)
  prove runs.allows(steps, (Run { messages: side.run }).messages)
  prove runs.allows(steps, (Run { messages: common + [side.opening] }).messages)
  if future is :event_at(edge) {
    message = flow.edges[edge].message
    prove runs.allows(steps, (Run { messages: side.run + [message] }).messages)
    prove side.next is some(event) and events_of(role, [message]) == [event]
  } else {
    prove every later: Run<Role, Label> {
      if runs.allows(steps, side.run + later.messages) {
        events_of(role, later.messages).is_empty()
      }
    } by {
      prove flow.after(start, (Run { messages: side.run + later.messages }).messages) is not none
      view.joins(flow, role, start, side.run, later.messages)
    }
  }
}

proof fn linked_path_leads<Role: Name, Label: Name>(
  flow: Flow<Role, Label>,
  path: [EdgeId],
  size: Int,
) {
  require is_linked(flow, start, path), 0 <= size < path.size
  claim flow.after(start, messages(flow, path[..size])) == flow.edges[path[size]].source

  if size > 0 { linked_path_leads(flow, path, size - 1) }
}
