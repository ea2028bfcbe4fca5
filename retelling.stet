// Turns an unseen choice that was found in a role's lane into one about the description. A lane's
// runs have cues, and go through only one of the role's shares of each step.
import ./description { Name }
import ./flow { Edge, EdgeId, ForkId, NodeId, Part, start }
import ./lane { Actor, Lane, Lanes, Token, bystander }
import ./machine { Event }
import ./unseen_choice { Alternative, Boundary, UnseenChoice }
import ./view

internal fn retell<Role: Name, Label: Name>(
  lanes: Lanes<Role, Label>,
  own: Lane,
  role: Role,
  unseen: UnseenChoice<Actor, Token>,
) -> UnseenChoice<Role, Label> {
  teller = Teller { lanes, own, in_turn: lanes.of(bystander), role, actor: unseen.role }

  // What lies beyond a share only shows once the role's other shares have ended too. But if that
  // looks just like more of the share, one of those has to supply the difference.
  ends_others =
    [unseen.first.next, unseen.second.next].any(next => next is none | some(:send(_, :join(_, _))))
  var (first, second) = teller.pair(unseen, ends_others)
  if first.next == second.next { (first, second) = teller.pair(unseen, ends_others: false) }

  UnseenChoice { role, chooser: first.opening.from, place: unseen.place, first, second }
}

type Teller<Role: Name, Label: Name> {
  lanes: read Lanes<Role, Label>,
  own: read Lane,
  in_turn: Lane,
  role: Role,
  actor: Actor,
}

// Retells both alternatives, with different next events if they can have them.
fn Teller.pair(
  self,
  unseen: UnseenChoice<Actor, Token>,
  ends_others: Bool,
) -> (Alternative<Role, Label>, Alternative<Role, Label>) {
  second = @alternative(unseen.second, ends_others, @alternative(unseen.first, ends_others).next)
  (@alternative(unseen.first, ends_others, second.next), second)
}

fn Teller.alternative(
  self,
  side: Alternative<Actor, Token>,
  ends_others: Bool,
  unwanted: Event<Role, Label>? = none,
) -> Alternative<Role, Label> {
  story = @story(side, ends_others)
  (tokens, next, boundary) = match side.next {
    some(:send(_, :share(_, _))) => @beyond(story, :step_begins, unwanted)
    some(:send(_, :join(_, _))) | none => @beyond(story, :share_ends, unwanted)
    some(:send(_, token) | :receive(_, token)) => (story.tokens, @event(token), none)
  }

  opening = @lanes.message(side.opening.label) else panic("runs don't part at a cue")
  run = tokens.filter_map(token => @lanes.message(token))
  Alternative { branch: side.branch, opening, run, next, boundary }
}

// Takes a story on to the role's next event, which is beyond a cue or in a share that the story
// hasn't begun. If there's no such event, the role is finished.
fn Teller.beyond(
  self,
  story: Story,
  boundary: Boundary,
  unwanted: Event<Role, Label>?,
) -> (List<Token>, Event<Role, Label>?, Boundary?) {
  for node in [story.node] + story.idle.reversed() {
    path = @to_event(node, story.may_join, unwanted) else @to_event(node, story.may_join, none)
    var tokens = path else continue
    last = tokens.pop() else panic("a path has its goal")
    return (story.tokens + tokens, @event(last), boundary)
  }

  (story.tokens, none, none)
}

// A run in a lane, with the role's other shares filled in.
data Story {
  tokens: List<Token> = [],

  // Where it has got to, and the starts of the shares that it hasn't begun.
  node: NodeId = start,
  idle: List<NodeId> = [],

  // The unfinished steps in which the role has only the one share left.
  may_join: List<ForkId> = [],
}

// The other shares go where the role picks one, so that both runs have them at the same point.
// Those of a step that's still under way are left out, unless `ends_others` asks for them.
fn Teller.story(self, side: Alternative<Actor, Token>, ends_others: Bool) -> Story {
  var under_way = List<(Size, ForkId)>()
  for at, message in side.run {
    if message.label is :share(fork, _) { under_way.push((at, fork)) }
    if message.label is :join(_, _) { _ = under_way.pop() }
  }

  var story = Story {}
  if ends_others { story.may_join = under_way.map(open => open.1) }
  for at, message in side.run {
    exits = @own.nodes[story.node].exits.map(exit => @own.edges[exit])
    for other in exits {
      :share(fork, index) = other.message.label else continue
      if other.message == message { continue }
      if (ends_others or not under_way.has((at, fork)))
          and @way_through(@own.forks[fork].parts[index]) is some(tokens) {
        story.tokens.append(tokens)
      } else {
        story.idle.push(other.target)
      }
    }

    story.tokens.push(message.label)
    story.node = exits.first_where(exit => exit.message == message)?.target
      else panic("the run is in the lane")
  }

  story
}

// Returns one whole run of a part that has a message, or none if it has no way to end.
fn Teller.way_through(self, whole: Part) -> List<Token>? {
  shortest_path(@in_turn, whole.first, _ => true, edge => edge.target == whole.end)
}

// Returns a path whose last edge is the role's first event on it.
fn Teller.to_event(
  self,
  node: NodeId,
  may_join: [ForkId],
  unwanted: Event<Role, Label>?,
) -> List<Token>? {
  shortest_path(
    @own,
    node,
    edge => match edge.message.label {
      :join(fork, _) => may_join.has(fork)
      else => @event(edge.message.label) is none
    },
    edge => @event(edge.message.label) is some(event) and event != unwanted,
  )
}

fn Teller.event(self, token: Token) -> Event<Role, Label>? {
  view.event_of(@role, try @lanes.message(token))
}

// Returns the labels of edges that may be passed, and then of one that's a goal.
fn shortest_path(
  lane: Lane,
  from: NodeId,
  may_pass: fn(Edge<Actor, Token>) -> Bool,
  is_goal: fn(Edge<Actor, Token>) -> Bool,
) -> List<Token>? {
  var arrivals = Map<NodeId, EdgeId?>(), done = 0
  arrivals[from] = none
  while done < arrivals.size {
    for exit in lane.nodes[arrivals.key_at(done)].exits {
      edge = lane.edges[exit]
      if is_goal(edge) { return path_ending(lane, arrivals, exit) }
      if may_pass(edge) { _ = arrivals.position_or_insert(edge.target, exit) }
    }

    done += 1
  }

  none
}

fn path_ending(lane: Lane, arrivals: Map<NodeId, EdgeId?>, last: EdgeId) -> List<Token> {
  var path: List<EdgeId> = [last], node = lane.edges[last].source
  while arrivals[node] is some(edge) {
    path.push(edge)
    node = lane.edges[edge].source
  }

  path.reversed().map(edge => lane.edges[edge].message.label)
}
