// Traces a role's conflict back to the choice that caused it, for the description's author.
import ./conflict { Conflict, Future }
import ./description { Message, Name, Place }
import ./flow { EdgeId, Flow, NodeId, start }
import ./machine { Event }
import ./view

// A role would have to act on a choice that it wasn't told about.
pub data UnseenChoice<Role, Label> {
  role: Role,
  chooser: Role,

  // Where the choice is.
  place: Place,

  // Two branches that the role can't tell apart, in the order in which they're written.
  first: Alternative<Role, Label>,
  second: Alternative<Role, Label>,
}

pub data Alternative<Role, Label> {
  // The branch's index in its choice, and the message that it begins with.
  branch: Size,
  opening: Message<Role, Label>,

  // A run from the conversation's start that takes this branch. Both alternatives' runs look the
  // same to the role.
  run: List<Message<Role, Label>>,

  // What the role has to do right after that run, or none if it's finished.
  next: Event<Role, Label>?,
}

UnseenChoice<Role: Shown, Label: Shown> is Shown {
  fn text(self) -> Text {
    is_race = @first.next is some(:receive(_, _)) and @second.next is some(:receive(_, _))
    why = if is_race { ", and a later message may arrive first" } else { "" }
    "{@role} can't tell which branch {@chooser} chose at {@place}: {@first}, but {@second}{why}"
  }
}

Alternative<Role: Shown, Label: Shown> is Shown {
  fn text(self) -> Text {
    outlook = if @next is some(event) { "may have to {event}" } else { "may be finished" }
    "after ({@opening}) it {outlook}"
  }
}

// `history` is the role's events up to the point at which it has the conflict.
pub fn explain<Role: Name, Label: Name>(
  flow: Flow<Role, Label>,
  role: Role,
  history: [Event<Role, Label>],
  conflict: Conflict,
) -> UnseenChoice<Role, Label> {
  runs = runs_that_look_like(flow, role, history)
  one = runs.path_to(flow, conflict.0)
  other = runs.path_to(flow, conflict.1)

  // Neither path is the start of the other, or the two futures wouldn't conflict.
  var fork: Size = 0
  while one[fork] == other[fork] { fork += 1 }

  a = alternative(flow, role, one, fork, conflict.0)
  b = alternative(flow, role, other, fork, conflict.1)
  chooser = a.opening.from
  place = flow.nodes[flow.edges[one[fork]].source].trail.place()
  (first, second) = if a.branch < b.branch { (a, b) } else { (b, a) }
  UnseenChoice { role, chooser, place, first, second }
}

fn alternative<Role: Name, Label: Name>(
  flow: Flow<Role, Label>,
  role: Role,
  path: [EdgeId],
  fork: Size,
  future: Future,
) -> Alternative<Role, Label> {
  opening = flow.edges[path[fork]]
  branch = flow.nodes[opening.source].exits.find(path[fork]) else panic("an edge exits its source")
  var run = path.map(edge => flow.edges[edge].message)
  next = match future {
    :event_at(_) => view.event_of(role, run.pop() else panic("the path ends with the event"))
    :finished_at(_) => none
  }

  Alternative { branch, opening: opening.message, run, next }
}

// A node, and how many of the role's events have happened by then.
data Point { node: NodeId, events: Size }

// One shortest run to each point. They form a tree, so two of them never meet again once they've
// parted, and an earlier choice whose branches have since joined isn't blamed.
type Runs {
  // For each point but the start, the point before it and the edge between them.
  arrivals: Map<Point, (Point, EdgeId)?>,

  // How many events the whole history has.
  events: Size,
}

fn runs_that_look_like<Role: Name, Label: Name>(
  flow: Flow<Role, Label>,
  role: Role,
  history: [Event<Role, Label>],
) -> Runs {
  var arrivals = Map<Point, (Point, EdgeId)?>(), done = 0
  arrivals[Point { node: start, events: 0 }] = none
  while done < arrivals.size {
    here = arrivals.key_at(done)
    for exit in flow.nodes[here.node].exits {
      edge = flow.edges[exit]
      var there = Point { ..here, node: edge.target }
      if view.event_of(role, edge.message) is some(event) {
        if history.get(here.events) != event { continue }
        there.events += 1
      }

      _ = arrivals.position_or_insert(there, (here, exit))
    }

    done += 1
  }

  Runs { arrivals, events: history.size }
}

// Returns the edges from the start to a future, including the event's own if it has one.
fn Runs.path_to<Role: Name, Label: Name>(
  self,
  flow: Flow<Role, Label>,
  future: Future,
) -> List<EdgeId> {
  var path = List<EdgeId>()
  node = match future {
    :event_at(edge) => {
      path.push(edge)
      flow.edges[edge].source
    }
    :finished_at(end) => end
  }

  var point = Point { node, events: @events }
  while @arrivals[point] is some((before, edge)) {
    path.push(edge)
    point = before
  }

  path.reverse()
  path
}
