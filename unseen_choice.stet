// Traces a role's conflict back to the choice that caused it, for the description's author.
part proofs/unseen_choice

import ./conflict { Conflict, Future, is_needed }
import ./description { Message, Name, Place, Step }
import ./flow { Edge, EdgeId, Flow, NodeId, start }
import ./machine { Event }
import ./runs { Run, events_of }
import ./view { leads }

// A role would have to act on a choice that it wasn't told about.
pub data UnseenChoice<Role, Label> {
  role: Role,
  chooser: Role,

  // Where the choice is.
  place: Place,

  // Two branches that the role can't tell apart, in the order in which they're written.
  first: Alternative<Role, Label>,
  second: Alternative<Role, Label>,
}

pub data Alternative<Role, Label> {
  // The branch's index in its choice, and the message that it begins with.
  branch: Size,
  opening: Message<Role, Label>,

  // A run from the conversation's start that takes this branch. Both alternatives' runs look the
  // same to the role.
  run: List<Message<Role, Label>>,

  // What the role has to do right after that run, or none if it's finished.
  next: Event<Role, Label>?,

  // What a role that's in several parts would have to know has happened before `next`.
  boundary: Boundary? = none,
}

pub type Boundary = step_begins | share_ends

// The two runs are real and look the same to the role, yet it has different things ahead of it.
// They part where the chooser sends one opening or the other.
pub spec fn UnseenChoice.is_true_of<Role: Name, Label: Name>(
  self,
  steps: [Step<Role, Label>],
) -> Bool {
  @first.is_true_of(steps, @role)
    and @second.is_true_of(steps, @role)
    and events_of(@role, @first.run) == events_of(@role, @second.run)
    and @first.next != @second.next
    and @first.opening != @second.opening
    and @first.opening.from == @chooser
    and @second.opening.from == @chooser
    and any common: Run<Role, Label> {
      @first.opens_after(steps, @role, common.messages)
        and @second.opens_after(steps, @role, common.messages)
    }
}

pub spec fn Alternative.is_true_of<Role: Name, Label: Name>(
  self,
  steps: [Step<Role, Label>],
  role: Role,
) -> Bool {
  runs.allows(steps, @run)
    and if @next is some(event) {
      any message: Message<Role, Label> {
        runs.allows(steps, @run + [message]) and events_of(role, [message]) == [event]
      }
    } else {
      every later: Run<Role, Label> {
        if runs.allows(steps, @run + later.messages) { events_of(role, later.messages).is_empty() }
      }
    }
}

// The opening is in the run, unless it's the very event that the role is in doubt about.
pub spec fn Alternative.opens_after<Role: Name, Label: Name>(
  self,
  steps: [Step<Role, Label>],
  role: Role,
  common: [Message<Role, Label>],
) -> Bool {
  runs.allows(steps, common + [@opening])
    and ((common + [@opening]).is_prefix_of(@run)
      or (common == @run and @next is some(event) and events_of(role, [@opening]) == [event]))
}

UnseenChoice<Role: Shown, Label: Shown> is Shown {
  fn text(self) -> Text {
    is_race = @first.next is some(:receive(_, _))
      and @second.next is some(:receive(_, _))
      and @first.boundary is none
      and @second.boundary is none
    why = if is_race { ", and a later message may arrive first" } else { "" }
    "{@role} can't tell which branch {@chooser} chose at {@place}: {@first}, but {@second}{why}"
  }
}

Alternative<Role: Shown, Label: Shown> is Shown {
  fn text(self) -> Text {
    outlook = if @next is some(event) { "may have to {event}" } else { "may be finished" }
    change = match @boundary {
      some(:step_begins) => "a side-by-side step may begin, and "
      some(:share_ends) => "its share of a part may be over, and "
      none => ""
    }

    "after ({@opening}) {change}it {outlook}"
  }
}

// What's known of an unseen choice in any graph, even one that isn't a description's.
internal spec fn UnseenChoice.is_found_in<Role: Name, Label: Name>(
  self,
  flow: Flow<Role, Label>,
) -> Bool {
  @chooser != @role
    and @first.opening != @second.opening
    and @first.opening.from == @chooser
    and @second.opening.from == @chooser
    and @first.is_found_in(flow, @role)
    and @second.is_found_in(flow, @role)
}

internal spec fn Alternative.is_found_in<Role: Name, Label: Name>(
  self,
  flow: Flow<Role, Label>,
  role: Role,
) -> Bool {
  flow.after(start, @run) is not none
    and (any edge in flow.edges { edge.message == @opening })
    and (@next is none or any edge in flow.edges { view.event_of(role, edge.message) == @next })
}

// `history` is the role's events up to the point at which it has the conflict.
internal fn explain<Role: Name, Label: Name>(
  flow: Flow<Role, Label>,
  role: Role,
  history: [Event<Role, Label>],
  conflict: Conflict,
) -> UnseenChoice<Role, Label> {
  proved require start < flow.nodes.size and can_explain(flow, role, history, conflict)
  claim never panics
  claim terminates
  claim result.role == role and result.is_true_in(flow)

  paths = runs_that_look_like(flow, role, history)
  one = paths.path_to(flow, proof_only(role), proof_only(history), conflict.0)
  other = paths.path_to(flow, proof_only(role), proof_only(history), conflict.1)

  // `parting` is the index at which the paths part. Neither is the start of the other, or the two
  // futures wouldn't conflict.
  proof paths_part(flow, role, history, conflict, one, other)
  var parting: Size = 0
  while one[parting] == other[parting] {
    invariant parting < one.size and parting < other.size and one[..parting] == other[..parting]
    decreases one.size - parting

    prove one[..parting + 1] == other[..parting + 1]
    parting += 1
  }

  a = alternative(flow, role, one, parting, conflict.0)
  b = alternative(flow, role, other, parting, conflict.1)
  chooser = a.opening.from
  place = flow.nodes[flow.edges[one[parting]].source].trail.place()
  spec (side, other_side) = (a, b)
  (first, second) = if a.branch < b.branch { (a, b) } else { (b, a) }
  unseen = UnseenChoice { role, chooser, place, first, second }
  prove every description: Description<Role, Label> {
    if flow.has_runs_of(description.steps) { unseen.is_true_of(description.steps) }
  } by {
    alternative_is_true(description.steps, flow, role, history, conflict.0, one, parting, side)
    alternative_is_true(
      description.steps, flow, role, history, conflict.1, other, parting, other_side,
    )
    common = Run { messages: messages(flow, one[..parting]) }
    prove common.messages == messages(flow, other[..parting])
    prove side.opens_after(description.steps, role, common.messages)
      and other_side.opens_after(description.steps, role, common.messages)
    prove flow.edges[one[parting]].source == flow.edges[other[parting]].source
  }

  proof choice_is_anothers(flow, role, history, conflict, one, other, parting, side, other_side)
  prove unseen.is_found_in(flow)
  unseen
}

fn alternative<Role: Name, Label: Name>(
  flow: Flow<Role, Label>,
  role: Role,
  path: [EdgeId],
  parting: Size,
  future: Future,
) -> Alternative<Role, Label> {
  claim result.describes(flow, role, path, parting, future)

  opening = flow.edges[path[parting]]
  branch =
    flow.nodes[opening.source].exits.find(path[parting]) else panic("an edge exits its source")
  var run = path.map(edge => flow.edges[edge].message)
  next = match future {
    :event_at(_) => view.event_of(role, run.pop() else panic("the path ends with the event"))
    :finished_at(_) => none
  }

  Alternative { branch, opening: opening.message, run, next }
}

// A node, and how many of the role's events have happened by then.
data Point { node: NodeId, events: Size }

// One shortest run to each point. They form a tree, so two of them never meet again once they've
// parted, and an earlier choice whose branches have since joined isn't blamed.
type Runs {
  // For each point but the start, the point before it and the edge between them.
  arrivals: Map<Point, (Point, EdgeId)?>,

  // How many events the whole history has.
  events: Size,
}

fn runs_that_look_like<Role: Name, Label: Name>(
  flow: Flow<Role, Label>,
  role: Role,
  history: [Event<Role, Label>],
) -> Runs {
  proved require start < flow.nodes.size
  claim result.events == history.size and is_tree(flow, role, history, result.arrivals)
  claim every node: NodeId {
    if leads(flow, role, start, history, node) {
      result.arrivals.has(Point { node, events: history.size })
    }
  }

  var arrivals = Map<Point, (Point, EdgeId)?>(), done = 0
  arrivals[Point { node: start, events: 0 }] = none
  while done < arrivals.size {
    invariant arrivals.has(Point { node: start, events: 0 })
      and is_tree(flow, role, history, arrivals)
    invariant every i in 0..done {
      has_exits_of(flow, role, history, arrivals, arrivals.key_at(i))
    }

    decreases all_points(flow.nodes.size, history.size).size - done

    proof few_points(flow, role, history, arrivals)
    here = arrivals.key_at(done)
    for at, exit in flow.nodes[here.node].exits {
      invariant done < arrivals.size and arrivals.key_at(done) == here
      invariant arrivals.has(Point { node: start, events: 0 })
        and is_tree(flow, role, history, arrivals)
      invariant every i in 0..done {
        has_exits_of(flow, role, history, arrivals, arrivals.key_at(i))
      }

      invariant every i in 0..at {
        has_exit(flow, role, history, arrivals, here, flow.nodes[here.node].exits[i])
      }

      edge = flow.edges[exit]
      var there = Point { ..here, node: edge.target }
      if view.event_of(role, edge.message) is some(event) {
        if history.get(here.events) != event { continue }
        there.events += 1
      }

      _ = arrivals.position_or_insert(there, (here, exit))
    }

    done += 1
  }

  prove every point, _ in arrivals { has_exits_of(flow, role, history, arrivals, point) }
  prove every run: Run<Role, Label> {
    if flow.after(start, run.messages) is some(node) and events_of(role, run.messages) == history {
      arrivals.has(Point { node, events: history.size })
    }
  } by {
    search_covers_run(flow, role, history, arrivals, run.messages)
  }

  Runs { arrivals, events: history.size }
}

// Returns the edges from the start to a future, including the event's own if it has one.
fn Runs.path_to<Role: Name, Label: Name>(
  self,
  flow: Flow<Role, Label>,
  role: ProofOnly<Role>,
  history: ProofOnly<List<Event<Role, Label>>>,
  future: Future,
) -> List<EdgeId> {
  proved require @events == history.size and is_tree(flow, role, history, @arrivals)
  proved require node_of(flow, future) is some(last)
    and @arrivals.has(Point { node: last, events: @events })
  claim is_path_to(flow, role, history, future, result)

  var path = List<EdgeId>()
  node = match future {
    :event_at(edge) => {
      path.push(edge)
      flow.edges[edge].source
    }
    :finished_at(end) => end
  }

  spec last_edge = path
  spec own = path.size
  spec var walked: [EdgeId] = []
  var point = Point { node, events: @events }
  while @arrivals[point] is some((before, edge)) {
    invariant @arrivals.has(point) and walked.size + own == path.size
    invariant path.reversed()[..walked.size] == walked and path[..own] == last_edge
    invariant is_linked(flow, point.node, path.reversed())
    invariant flow.after(point.node, messages(flow, walked)) == node
    invariant history[..point.events] + events_of(role, messages(flow, walked)) == history
    decreases @arrivals.position(point) else 0

    proof step_back(flow, role, history, before, edge, point, walked)
    path.push(edge)
    spec walked = [edge] + walked
    point = before
  }

  path.reverse()
  path
}
