// Participants who follow their machines, each at its own pace, with a queue from each to each.
import conversation { Event, Message, Monitor, Protocol }
import random { Rng }
import ./meaning { Meaning, events_of }
import ./parted_samples
import ./samples { Kind }

// A sender in a loop could run ahead without end, so a search has to stop somewhere.
const queue_capacity = 2

type Move = (Int, Event<Int, Int>)

type Network {
  monitors: Map<Int, Monitor<Int, Int>>,

  // The unread messages, ordered by sender and receiver, and then oldest first.
  unread: List<Message<Int, Int>> = [],
}

fn Network.new(protocol: Protocol<Int, Int>) -> Network {
  Network { monitors: Map.of(protocol.roles(), role => (role, protocol.monitor(role))) }
}

fn Network.queue(self, from: Int, to: Int) -> List<Message<Int, Int>> {
  @unread.filter(message => message.from == from and message.to == to)
}

// A participant reads whatever is first in a queue that it's waiting on, without peeking.
fn Network.moves(self) -> List<Move> {
  var moves = List<Move>()
  for role, monitor in @monitors {
    for event in monitor.expected() {
      if event is :send(to, _) and @queue(role, to).size < queue_capacity {
        moves.push((role, event))
      }
    }

    for from in monitor.waiting_for() {
      if @queue(from, role).first() is some(message) {
        moves.push((role, :receive(from, message.label)))
      }
    }
  }

  moves
}

// Fails if the role's monitor refuses the move.
fn Network.make(edit self, move: Move) {
  (role, event) = move
  @monitors[role].step(event)
  match event {
    :send(to, label) => {
      @unread.push(Message { from: role, to, label })
      @unread.sort_by(message => (message.from, message.to))
    }
    :receive(from, label) => {
      _ = @unread.remove(@unread.find(Message { from, to: role, label }) else panic("it was sent"))
    }
  }
}

type Snapshot = (List<(Size, List<Size>)>, List<Message<Int, Int>>)

fn Network.snapshot(self) -> Snapshot {
  (@monitors.map((_, monitor) => (monitor.state, monitor.shares)), @unread)
}

test "in every order of events, nobody is surprised or stuck, and nothing is unread" (seed: u64) {
  set_time_limit(120s)
  kind = each(Kind.all)
  var rng = random.new(seed)
  for _ in 0..3 { expect_safe(samples.accepted(edit rng, kind).1) }
}

test "nor with parts that run side by side" (seed: u64) {
  set_time_limit(120s)
  kind = each(parted_samples.Kind.all)
  var rng = random.new(seed)
  expect_safe(parted_samples.accepted(edit rng, kind).1)
}

// Tries every order of events. It asks more than that somebody can always move: whoever isn't
// finished must be able to move again, and whoever has a message waiting must be able to read it.
fn expect_safe(protocol: Protocol<Int, Int>) {
  var networks = [Network(protocol)].list(), known = Set.of([networks[0].snapshot()])
  var steps = List<(Size, Move, Size)>(), done: Size = 0
  while done < networks.size {
    for move in networks[done].moves() {
      var next = networks[done]
      expect next.make(move) succeeds
      snapshot = next.snapshot()
      if known.add(snapshot) { networks.push(next) }
      steps.push((done, move, known.position(snapshot) else panic("it was just added")))
    }

    done += 1
  }

  var earlier = List.filled(networks.size, List<Size>())
  for (before, _, after) in steps { earlier[after].push(before) }

  for role in protocol.roles() {
    can_move = leading_to(steps, earlier, move => move.0 == role)
    for id, network in networks {
      expect network.monitors[role].is_finished() or can_move.has(id)
    }

    for peer in protocol.roles() {
      can_read = leading_to(
        steps,
        earlier,
        move => move.0 == role and move.1 is :receive(from, _) and from == peer,
      )
      for id, network in networks {
        expect network.queue(peer, role).is_empty() or can_read.has(id)
      }
    }
  }
}

// Returns the networks from which a wanted move can be reached.
fn leading_to(
  steps: [(Size, Move, Size)],
  earlier: [List<Size>],
  is_wanted: fn(Move) -> Bool,
) -> Set<Size> {
  var found = Set.of(steps.filter(step => is_wanted(step.1)).map(step => step.0)), done = 0
  while done < found.size {
    found.extend(earlier[found.key_at(done)])
    done += 1
  }

  found
}

test "whatever the participants do is part of one run that the description allows" (seed: u64) {
  kind = each(Kind.all)
  var rng = random.new(seed)
  for _ in 0..10 {
    (steps, protocol) = samples.accepted(edit rng, kind)
    allowed = meaning.of(steps)
    for _ in 0..5 { expect fits_a_run(allowed, wander(protocol, edit rng)) }
  }
}

// Messages of different parts may cross, and then no one run has them in both roles' orders. So
// each role gets its own run, but that has to agree with all that anyone has sent.
test "with parts, whatever each participant does is part of a run that has everyone's messages" (
  seed: u64,
) {
  kind = each(parted_samples.Kind.all)
  var rng = random.new(seed)
  for _ in 0..3 {
    (steps, protocol) = parted_samples.accepted(edit rng, kind)
    allowed = meaning.of(steps)
    histories = wander(protocol, edit rng)
    for role in protocol.roles() { expect has_own_run(allowed, histories, role) }
  }
}

// Whether there's a run in which the role's events begin with its history, and each queue's
// messages begin with those that were sent.
fn has_own_run(allowed: Meaning, histories: Map<Int, List<Event<Int, Int>>>, role: Int) -> Bool {
  var sent = List<Message<Int, Int>>()
  for from, events in histories {
    for event in events {
      if event is :send(to, label) { sent.push(Message { from, to, label }) }
    }
  }

  var tried = Set.of([(Size(0), sent, histories[role])]), done = 0
  while done < tried.size {
    (point, unsent, unmatched) = copy tried.key_at(done)
    if unsent.is_empty() and unmatched.is_empty() { return true }
    for (message, next) in allowed.moves[point] {
      var rest = unsent
      if rest.find_where(other => other.from == message.from and other.to == message.to)
          is some(at) {
        if rest.remove(at) != message { continue }
      }

      if without(message, [role], [unmatched]) is some([events]) { tried.add((next, rest, events)) }
    }

    done += 1
  }

  false
}

// Makes random moves, and returns what each role did.
fn wander(protocol: Protocol<Int, Int>, edit rng: Rng) -> Map<Int, List<Event<Int, Int>>> {
  var network = Network(protocol)
  var histories = Map.of(protocol.roles(), role => (role, List<Event<Int, Int>>()))
  for _ in 0..40 {
    move = rng.choice(network.moves()) else break
    network.make(move)
    histories[move.0].push(move.1)
  }

  histories
}

// Whether there's a run in which each role's events begin with its history.
fn fits_a_run(allowed: Meaning, histories: Map<Int, List<Event<Int, Int>>>) -> Bool {
  var tried = Set.of([(Size(0), histories.values())]), done = 0
  while done < tried.size {
    (point, unmatched) = copy tried.key_at(done)
    if unmatched.all(events => events.is_empty()) { return true }
    for (message, next) in allowed.moves[point] {
      if without(message, histories.keys(), unmatched) is some(rest) { tried.add((next, rest)) }
    }

    done += 1
  }

  false
}

// Takes a message off the front of its two roles' events, or returns none if one did something
// else.
fn without(
  message: Message<Int, Int>,
  roles: [Int],
  take events: List<List<Event<Int, Int>>>,
) -> List<List<Event<Int, Int>>>? {
  var rest = events
  for index, role in roles {
    if events_of(role, [message]) is [event] and not rest[index].is_empty() {
      if rest[index].remove(0) != event { return none }
    }
  }

  rest
}
