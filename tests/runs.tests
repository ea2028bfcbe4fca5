// Checks what the package says about random descriptions against what they mean.
import conversation { Branch, Message, Protocol, Step, UnseenChoice }
import random
import ./meaning { Meaning, events_of }
import ./parted_samples
import ./samples { Kind, Steps }

test "every run that a description allows is accepted by all the monitors" (seed: u64) {
  kind = each(Kind.all)
  var rng = random.new(seed)
  for _ in 0..20 {
    (steps, protocol) = samples.accepted(edit rng, kind)
    expect_every_run_accepted(meaning.of(steps), protocol)
  }
}

test "so is every interleaving of parts that run side by side" (seed: u64) {
  kind = each(parted_samples.Kind.all)
  var rng = random.new(seed)
  for _ in 0..3 {
    (steps, protocol) = parted_samples.accepted(edit rng, kind)
    expect_every_run_accepted(meaning.of(steps), protocol)
  }
}

// There are only so many combinations of a point and the monitors' states, so this covers runs of
// every length.
fn expect_every_run_accepted(allowed: Meaning, protocol: Protocol<Int, Int>) {
  monitors = Map.of(protocol.roles(), role => (role, protocol.monitor(role)))
  var pending = [(Size(0), monitors)].list(), seen = Set<(Size, List<(Size, List<Size>)>)>()
  while pending.pop() is some((point, before)) {
    states = before.map((_, monitor) => (monitor.state, monitor.shares))
    if not seen.add((point, states)) { continue }

    // A monitor is finished exactly when its role has nothing more to do.
    ahead = allowed.messages_from(point)
    for role, monitor in before {
      expect monitor.is_finished() == events_of(role, ahead).is_empty()

      // A role never has to decide between sending and waiting, in any one share.
      for state in [monitor.state].list() + monitor.shares {
        events = protocol.machine(role).states[state].keys()
        expect events.all(event => event is :send(_, _))
          or events.all(event => event is :receive(_, _))
      }
    }

    for (message, next) in allowed.moves[point] {
      var after = before
      expect after[message.from].send(message.to, message.label) succeeds
      expect after[message.to].receive(message.from, message.label) succeeds
      pending.push((next, after))
    }
  }
}

test "a rejection names two branches that the role really can't tell apart" (seed: u64) {
  kind = each(Kind.all)
  var rng = random.new(seed)
  for _ in 0..100 {
    steps = samples.description(edit rng, kind)
    _ = conversation.project(steps) catch e {
      if e is :unseen_choice(unseen) { expect_true_account(steps, unseen) }
    }
  }
}

test "so does a rejection of parts that run side by side" (seed: u64) {
  kind = each(parted_samples.Kind.all)
  var rng = random.new(seed)
  for _ in 0..20 {
    steps = parted_samples.small(edit rng, kind)
    _ = conversation.project(steps) catch e {
      if e is :unseen_choice(unseen) { expect_true_account(steps, unseen) }
    }
  }
}

fn expect_true_account(steps: Steps, unseen: UnseenChoice<Int, Int>) {
  UnseenChoice { role, chooser, place, first, second } = unseen
  allowed = meaning.of(steps)
  :choice(owner, branches) = step_at(steps, place) else panic("the place isn't a choice")
  expect owner == chooser and chooser != role and first.branch < second.branch

  // The role has seen the same in both runs, and they call for different things.
  expect events_of(role, first.run) == events_of(role, second.run)
  expect first.next != second.next

  var parting = 0
  while parting < first.run.size and first.run.get(parting) == second.run.get(parting) {
    parting += 1
  }

  for side in [first, second] {
    branch = branches[side.branch]
    expect side.opening == Message { from: chooser, to: branch.to, label: branch.label }

    // An opening that's addressed to the role may be the very event that it's in doubt about.
    if side.run.get(parting) is some(message) {
      expect message == side.opening
    } else {
      expect side.next == :receive(chooser, branch.label) and branch.to == role
    }

    point = allowed.after(side.run) else panic("the description doesn't allow the run")
    if side.next is some(event) {
      expect events_of(role, allowed.moves[point].map(move => move.0)).has(event)
    } else {
      expect events_of(role, allowed.messages_from(point)).is_empty()
    }
  }
}

fn step_at(steps: Steps, place: [Size]) -> Step<Int, Int> {
  step = steps[place[0]]
  if place.size == 1 { return step }
  match step {
    :loop(_, body) => step_at(body, place[1..])
    :choice(_, branches) => step_at(branches[place[1]].steps, place[2..])
    :side_by_side(parts) => step_at(parts[place[1]], place[2..])
    else => panic("only loops, choices and parts hold steps")
  }
}

test "a description is accepted if every choice is announced to every role" (seed: u64) {
  kind = each(Kind.all)
  var rng = random.new(seed)
  for _ in 0..20 {
    _ = conversation.project(announced(samples.description(edit rng, kind))) catch e {
      expect e is :malformed(_)
    }
  }
}

test "so is one with parts, if that leaves each part its own queues" (seed: u64) {
  kind = each(parted_samples.Kind.all)
  var rng = random.new(seed)
  for _ in 0..20 {
    _ = conversation.project(announced(parted_samples.description(edit rng, kind))) catch e {
      expect e is :malformed(_)
    }
  }
}

// Has each chooser tell all the other roles which branch it took.
fn announced(steps: Steps) -> Steps {
  steps.map(step => match step {
    :loop(name, body) => :loop(name, announced(body))
    :choice(chooser, branches) => :choice(chooser, branches.map(branch => {
      others = [0, 1, 2, 3, 4, 5, 6].filter(role => role != chooser and role != branch.to)
      news: Steps = others.map(role => :message(chooser, role, 10 * (branch.to + 1) + branch.label))
      Branch { ..branch, steps: news + announced(branch.steps) }
    }))
    :side_by_side(parts) => :side_by_side(parts.map(own => announced(own)))
    else => step
  })
}
