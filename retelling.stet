// Turns an unseen choice that was found in a role's lane into one about the description. A lane's
// runs have cues, and go through only one of the role's shares of each step.
//
// So each alternative's run is first filled in with the other shares, which makes it a Story. If
// the role's next event is a cue, the story then goes on to a real message, which makes an Outlook.
// There may be several, and the answer is the first two that show the role different messages.
part proofs/retelling

import ./description { Name }
import ./flow { Edge, EdgeId, ForkId, NodeId, start }
import ./lane { Actor, Lane, Lanes, Token, bystander }
import ./unseen_choice { Alternative, Boundary, UnseenChoice }
import ./view

internal fn retell<Role: Name, Label: Name>(
  lanes: Lanes<Role, Label>,
  own: Lane,
  role: Role,
  unseen: UnseenChoice<Actor, Token>,
) -> UnseenChoice<Role, Label> {
  proved require lanes.has_lane(own, unseen.role) and unseen.is_found_in(own)
  claim never panics
  claim terminates

  teller = Teller { lanes, own, in_turn: lanes.of(bystander), actor: unseen.role }
  (one, other) = teller.contrast(unseen)
  first = teller.alternative(role, unseen.first, one)
  second = teller.alternative(role, unseen.second, other)
  UnseenChoice { role, chooser: first.opening.from, place: unseen.place, first, second }
}

type Teller<Role: Name, Label: Name> {
  lanes: read Lanes<Role, Label>,
  own: read Lane,
  in_turn: Lane,
  actor: Actor,
}
  claim start < @own.nodes.size and @in_turn.nodes.size == @own.nodes.size
  claim every edge in @own.edges { @lanes.knows(edge.message.label) }
  claim every edge in @in_turn.edges { @lanes.knows(edge.message.label) }

// A run that's the description's once its cues are dropped, and the role's next message after it.
data Outlook { run: List<Token>, next: Token?, boundary: Boundary? = none }

fn Teller.alternative(
  self,
  role: Role,
  side: Alternative<Actor, Token>,
  outlook: Outlook,
) -> Alternative<Role, Label> {
  proved require @can_tell(side) and @knows_all_of(outlook)

  next = if outlook.next is some(token) { @lanes.message(token) } else { none }
  Alternative {
    branch: side.branch,
    opening: @lanes.message(side.opening.label) else panic("runs don't part at a cue"),
    run: outlook.run.filter_map(token => @lanes.message(token)),
    next: if next is some(message) { view.event_of(role, message) } else { none },
    boundary: outlook.boundary,
  }
}

// How far a run takes the role's other shares of a step that's still under way.
type OtherShares = ended | not_begun

// Returns an outlook for each alternative, with different next messages if they can have them.
fn Teller.contrast(self, unseen: UnseenChoice<Actor, Token>) -> (Outlook, Outlook) {
  proved require @can_tell(unseen.first) and @can_tell(unseen.second)
  claim @knows_all_of(result.0) and @knows_all_of(result.1)

  // What lies beyond a share only shows once the role's other shares have ended too.
  if (is_at_share_end(unseen.first) or is_at_share_end(unseen.second))
      and first_that_differ(@outlooks(unseen.first, :ended), @outlooks(unseen.second, :ended))
        is some(pair) {
    return pair
  }

  // Either no share is over, or what lies beyond it looks just like more of it. With the other
  // shares still to come, one of those can supply the difference.
  ones = @outlooks(unseen.first, :not_begun)
  others = @outlooks(unseen.second, :not_begun)
  first_that_differ(ones, others) else (ones[0], others[0])
}

fn is_at_share_end(side: Alternative<Actor, Token>) -> Bool {
  side.next is none | some(:send(_, :join(_, _)))
}

fn first_that_differ(ones: [Outlook], others: [Outlook]) -> (Outlook, Outlook)? {
  claim if result is some((one, other)) { ones.has(one) and others.has(other) }

  for one in ones {
    if others.first_where(each => each.next != one.next) is some(other) { return (one, other) }
  }

  none
}

// Returns the alternative's nearest outlook, and then the nearest with another message, if there's
// one. Two are enough, since the opposite alternative's message can't be the same as both.
fn Teller.outlooks(
  self,
  side: Alternative<Actor, Token>,
  other_shares: OtherShares,
) -> List<Outlook> {
  proved require @can_tell(side)
  claim result.size > 0 and every outlook in result { @knows_all_of(outlook) }

  story = @story(side, other_shares)
  next = side.next.map(event => lane.token_of(event))
  if next is some(:message(_)) { return [Outlook { run: story.tokens, next }] }

  // The role's next message is beyond a cue, or in a share that the story hasn't begun.
  boundary: Boundary = if next is some(:share(_, _)) { :step_begins } else { :share_ends }
  for node in [story.node] + story.idle.reversed() {
    nearest = @to_event(node, story.may_join, other_than: none) else continue
    var paths: List<List<Token>> = [nearest]
    if @to_event(node, story.may_join, other_than: nearest.last()) is some(path) {
      paths.push(path)
    }

    return paths.map(path => Outlook {
      run: story.tokens + path[..path.size - 1],
      next: path.last(),
      boundary,
    })
  }

  [Outlook { run: story.tokens, next: none }]
}

// A run in a lane, with the role's other shares filled in.
data Story {
  tokens: List<Token> = [],

  // Where it has got to, and the starts of the shares that it hasn't begun.
  node: NodeId = start,
  idle: List<NodeId> = [],

  // The unfinished steps in which the role has only the one share left.
  may_join: List<ForkId> = [],
}

// The other shares go where the role picks one, so that both runs have them at the same point.
fn Teller.story(self, side: Alternative<Actor, Token>, other_shares: OtherShares) -> Story {
  proved require @can_tell(side)
  claim never panics
  claim terminates
  claim @is_sound(result)

  var under_way = List<(Size, ForkId)>()
  for at, message in side.run {
    if message.label is :share(fork, _) { under_way.push((at, fork)) }
    if message.label is :join(_, _) { _ = under_way.pop() }
  }

  var story = Story {}
  if other_shares == :ended { story.may_join = under_way.map(open => open.1) }
  for at, message in side.run {
    invariant @is_sound(story) and @own.after(start, side.run[..at]) == story.node

    proof view.joins(@own, bystander, start, side.run[..at + 1], side.run[at + 1..])
    exits = @own.nodes[story.node].exits.map(exit => @own.edges[exit])
    for other in exits {
      invariant @is_sound(story)

      :share(fork, _) = other.message.label else continue
      if other.message == message { continue }
      if (other_shares == :ended or not under_way.has((at, fork)))
          and @way_through(fork, other.target) is some(tokens) {
        story.tokens.append(tokens)
      } else {
        story.idle.push(other.target)
      }
    }

    story.tokens.push(message.label)
    story.node = exits.first_where(exit => exit.message == message)?.target
      else panic("the run is in the lane")
  }

  story
}

// Returns one whole run of the fork's part that starts at `first`, or none if it has no way to end.
fn Teller.way_through(self, fork: ForkId, first: NodeId) -> List<Token>? {
  proved require first < @own.nodes.size
  claim if result is some(tokens) { @knows(tokens) }

  shortest_path(@in_turn, first, _ => true, edge => @in_turn.fork_at.get(edge.target) == fork)
}

// Returns a path whose last edge is the role's first event on it.
fn Teller.to_event(self, node: NodeId, may_join: [ForkId], other_than: Token?) -> List<Token>? {
  proved require node < @own.nodes.size
  claim if result is some(tokens) { tokens.size > 0 and @knows(tokens) }

  shortest_path(
    @own,
    node,
    edge => if edge.message.label is :join(fork, _) {
      may_join.has(fork)
    } else {
      not @is_event(edge)
    },
    edge => @is_event(edge) and edge.message.label != other_than,
  )
}

fn Teller.is_event(self, edge: Edge<Actor, Token>) -> Bool {
  edge.message.label is :message(_) and edge.message.involves(@actor)
}

// Returns the labels of edges that may be passed, and then of one that's a goal.
fn shortest_path(
  lane: Lane,
  from: NodeId,
  may_pass: fn(Edge<Actor, Token>) -> Bool,
  is_goal: fn(Edge<Actor, Token>) -> Bool,
) -> List<Token>? {
  proved require from < lane.nodes.size
  claim if result is some(tokens) { tokens.size > 0 and are_labels(lane, tokens) }

  var arrivals = Map<NodeId, EdgeId?>(), done = 0
  arrivals[from] = none
  while done < arrivals.size {
    invariant is_tree(lane, arrivals)
    decreases lane.nodes.size - done

    proof lane.has_few_nodes(arrivals.keys())
    node = arrivals.key_at(done)
    for exit in lane.nodes[node].exits {
      invariant is_tree(lane, arrivals) and arrivals.has(node)

      edge = lane.edges[exit]
      if is_goal(edge) { return path_ending(lane, arrivals, exit) }
      if may_pass(edge) { _ = arrivals.position_or_insert(edge.target, exit) }
    }

    done += 1
  }

  none
}

fn path_ending(lane: Lane, arrivals: Map<NodeId, EdgeId?>, last: EdgeId) -> List<Token> {
  proved require is_tree(lane, arrivals)
    and last < lane.edges.size
    and arrivals.has(lane.edges[last].source)
  claim result.size > 0 and are_labels(lane, result)

  var path: List<EdgeId> = [last], node = lane.edges[last].source
  while arrivals[node] is some(edge) {
    invariant arrivals.has(node) and path.size > 0 and every id in path { id < lane.edges.size }
    decreases arrivals.position(node) else 0

    path.push(edge)
    node = lane.edges[edge].source
  }

  path.reversed().map(edge => lane.edges[edge].message.label)
}
