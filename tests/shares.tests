// What one role's monitor and machine say, when parts run side by side.
import conversation { Branch, Event, Machine, Monitor, Protocol, Step }
import random
import ./meaning { Meaning, events_of }
import ./parted_samples { Kind }
import ./samples { Steps }

test "a monitor expects just what the description has next, and so does its machine" (seed: u64) {
  kind = each(Kind.all)
  var rng = random.new(seed)
  for _ in 0..3 {
    (steps, protocol) = parted_samples.accepted(edit rng, kind)
    allowed = meaning.of(steps)
    for role in protocol.roles() { expect_exact(allowed, protocol, role) }
  }
}

// Tries every history that the role can have.
fn expect_exact(allowed: Meaning, protocol: Protocol<Int, Int>, role: Int) {
  machine = protocol.machine(role)
  var pending = [([Size(0)].list(), protocol.monitor(role), settle(machine, :at(0)))].list()
  var seen = Set<(List<Size>, Position)>()
  while pending.pop() is some((points, monitor, position)) {
    if not seen.add((points, position)) { continue }
    next = next_events(allowed, points, role)
    moves = moves_from(machine, position)
    expect Set.of(monitor.expected()) == Set.of(next.keys())
      and monitor.expected().size == next.size
    expect Set.of(moves.keys()) == Set.of(next.keys())
    for event, targets in next {
      var after = monitor
      after.step(event)
      pending.push((targets.keys().sorted(), after, settle(machine, moves[event])))
    }
  }
}

// Returns the role's next events from any of the points, and the points that each leads to.
fn next_events(allowed: Meaning, from: [Size], role: Int) -> Map<Event<Int, Int>, Set<Size>> {
  var points = Set.of(from), next = Map<Event<Int, Int>, Set<Size>>(), done = 0
  while done < points.size {
    for (message, target) in allowed.moves[points.key_at(done)] {
      if events_of(role, [message]) is [event] {
        next.get_or_insert(event, Set()).add(target)
      } else {
        points.add(target)
      }
    }

    done += 1
  }

  next
}

// This and the next two read a machine as README.md says to, and share no code with its monitor.
type Position = at(Size) | shares(List<Position>)

fn settle(machine: Machine<Int, Int>, position: Position) -> Position {
  match position {
    :at(state) => {
      :split(starts) = machine.gates.get(state) else return position
      settle(machine, :shares(starts.map(first => Position.at(first))))
    }
    :shares(shares) => {
      settled = shares.map(share => settle(machine, share))
      if settled[0] is :at(state)
          and machine.gates.get(state) is some(:join(count, next))
          and settled.count(share => share == settled[0]) == count {
        expect count == settled.size
        return settle(machine, :at(next))
      }

      :shares(settled)
    }
  }
}

fn moves_from(machine: Machine<Int, Int>, position: Position) -> Map<Event<Int, Int>, Position> {
  var moves = Map<Event<Int, Int>, Position>()
  match position {
    :at(state) => for event, next in machine.states[state] { moves[event] = :at(next) }
    :shares(shares) => for index, share in shares {
      for event, next in moves_from(machine, share) {
        var after = shares
        after[index] = next
        moves[event] = :shares(after)
      }
    }
  }

  moves
}

test "two conversations with one role in common can run side by side, each as it does alone" (
  seed: u64,
) {
  var rng = random.new(seed)
  (left, left_alone) = samples.accepted(edit rng, each(samples.Kind.all))

  // Only role 0 keeps its name.
  right = samples.renamed(parted_samples.accepted(edit rng, each(Kind.all)).0, role => -role)
  right_alone = conversation.project(right)
  together = conversation.project<Int, Int>([:side_by_side([left, right])])

  // A role that's in one part has the machine that it had.
  for alone in [left_alone, right_alone] {
    for role in alone.roles() {
      if role != 0 { expect "{together.machine(role)}" == "{alone.machine(role)}" }
    }
  }

  if not (left_alone.roles().has(0) and right_alone.roles().has(0)) { return }
  expect together.machine(0).states.size
    <= 1 + left_alone.machine(0).states.size + right_alone.machine(0).states.size

  var both = together.monitor(0), apart = [left_alone.monitor(0), right_alone.monitor(0)]
  for _ in 0..30 {
    expect Set.of(both.expected()) == Set.of(apart[0].expected() + apart[1].expected())
    event = rng.choice(both.expected()) else break
    both.step(event)
    apart[if apart[0].expected().has(event) { 0 } else { 1 }].step(event)
  }
}

test "a role's machine has gates just if the role is in two parts of one step" (seed: u64) {
  kind = each(Kind.all)
  var rng = random.new(seed)
  (steps, protocol) = parted_samples.accepted(edit rng, kind)
  for role in protocol.roles() {
    splits = parted_samples.count(
      steps,
      step => step is :side_by_side(parts) and parts.count(own => mentions(own, role)) > 1,
    )
    expect protocol.machine(role).gates.count((_, gate) => gate is :split(_)) == splits
    expect protocol.machine(role).gates.is_empty() == (splits == 0)
  }
}

fn mentions(steps: Steps, role: Int) -> Bool {
  events_of(role, meaning.of(steps).messages_from(0)).size > 0
}

test "a description gets the same answer when it's the only part of a step" (seed: u64) {
  kind = each(samples.Kind.all)
  var rng = random.new(seed)
  for _ in 0..10 {
    steps = samples.description(edit rng, kind)
    expect answer([:side_by_side([steps])]) == answer([:loop("outer", [:loop("inner", steps)])])
  }
}

// The machines, or else which role is in doubt or which step is malformed.
fn answer(steps: Steps) -> Text {
  protocol = conversation.project(steps) catch e {
    return match e {
      :malformed(found) => "{found.place[2..]} is malformed"
      :unseen_choice(unseen) => "{unseen.role} is in doubt at {unseen.place[2..]}"
      :too_many_states(excess) => panic("{excess}")
    }
  }

  protocol.roles().map(role => "{protocol.machine(role)}").join("\n")
}
