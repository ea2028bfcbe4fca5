// Random descriptions with side-by-side steps. Each part is dealt its own queues, so that few of
// them are malformed.
import conversation { Branch, Protocol, Step }
import random { Rng }
import ./samples { Steps }

pub type Kind =
  // Parts, choices and loops, each inside the others.
  | mixed
  // A role hears of a choice from either of two peers, with parts beside that or after it.
  | race

// A sender and a receiver.
type Queue = (Int, Int)

// Most of these have an unseen choice.
pub fn description(edit rng: Rng, kind: Kind) -> Steps {
  roles = rng.between(3, 4)
  var queues = List<Queue>()
  for from in 0..roles {
    for to in 0..roles {
      if from != to { queues.push((from, to)) }
    }
  }

  var author = Author { rng: random.new(rng.next()) }
  match kind {
    :mixed => author.steps(depth: 3, queues, loops: [])
    :race => author.race(queues)
  }
}

// Draws descriptions until a small one is accepted that has a choice, and a role in several parts.
pub fn accepted(edit rng: Rng, kind: Kind) -> (Steps, Protocol<Int, Int>) {
  for _ in 0..10_000 {
    steps = small(edit rng, kind)
    if count(steps, step => step is :choice(_, _)) == 0 { continue }
    protocol = conversation.project(steps) catch _ { continue }
    if protocol.roles().any(role => protocol.machine(role).gates.size > 0) {
      return (steps, protocol)
    }
  }

  panic("nothing is being accepted")
}

// The orders of events multiply with the parts, so a test that tries them all needs one of these.
pub fn small(edit rng: Rng, kind: Kind) -> Steps {
  loop {
    steps = description(edit rng, kind)
    if count(steps, _ => true) <= 16 { return steps }
  }
}

// Counts steps at every depth.
pub fn count(steps: Steps, is_wanted: fn(Step<Int, Int>) -> Bool) -> Int {
  var pending = steps, found = 0
  while pending.pop() is some(step) {
    if is_wanted(step) { found += 1 }
    match step {
      :choice(_, branches) => for branch in branches { pending.extend(branch.steps) }
      :loop(_, body) => pending.extend(body)
      :side_by_side(parts) => for own in parts { pending.extend(own) }
      else => {}
    }
  }

  found
}

type Author { rng: Rng }

fn Author.steps(edit self, depth: Int, queues: [Queue], loops: [Text]) -> Steps {
  var steps: Steps = []
  if queues.is_empty() { return steps }
  for _ in 0..@rng.between(1, 2) {
    name: Text = "loop {@rng.below(2)}"
    steps.push(match if depth == 0 { 0 } else { @rng.below(12) } {
      0..=3 => @message(queues)
      4..=7 => :side_by_side(@deal(queues).map(own => @steps(depth - 1, own, [])))
      8..=9 => @choice(depth, queues, loops)
      else => :loop(name, @steps(depth - 1, queues, []) + [@choice(1, queues, loops + [name])])
    })
  }

  steps
}

// Deals the queues out to two or three parts.
fn Author.deal(edit self, queues: [Queue]) -> List<List<Queue>> {
  var hands = List.filled(if @rng.chance(0.2) { 3 } else { 2 }, List<Queue>())
  for queue in queues {
    hand = @rng.below(hands.size)
    hands[hand].push(queue)
  }

  hands
}

// The chooser tends to tell whoever it can, and the branches tend to share their steps.
fn Author.choice(edit self, depth: Int, queues: [Queue], loops: [Text]) -> Step<Int, Int> {
  (chooser, to) = @queue(queues)
  told = queues.filter(queue => queue.0 == chooser and queue.1 != to and @rng.chance(0.7))
  common = if @rng.chance(0.3) { @steps(depth - 1, queues, loops) } else { [] }
  :choice(chooser, List.filled_by(2, label => {
    var steps: Steps = told.map(queue => :message(chooser, queue.1, label))
    if @rng.chance(0.5) { steps += @steps(depth - 1, queues, loops) }
    steps += common
    if @rng.chance(0.4) and @rng.choice(loops) is some(name) {
      steps.push(:repeat(name))
    } else if @rng.chance(0.1) {
      steps.push(:loop("forever", [@message(queues), :repeat("forever")]))
    }

    Branch { to, label, steps }
  }))
}

// Role 0 hears from role 1, or else from role 2. What follows may hold them up, or overtake.
fn Author.race(edit self, queues: [Queue]) -> Steps {
  relay: List<Queue> = [(1, 0), (1, 2), (2, 0)]
  hands = @deal(queues.filter(queue => not relay.has(queue)))
  is_in_part = @rng.chance(0.5)
  own = if is_in_part { relay + hands[0] } else { copy queues }
  var steps: Steps = [
    :choice(1, [
      Branch { to: 0, label: 0, steps: [Step.message(1, 2, 0)] + @aftermath(own) },
      Branch { to: 2, label: 1, steps: [Step.message(2, 0, 1)] + @aftermath(own) },
    ]),
  ]

  if is_in_part { steps = [:side_by_side([steps, @chatter(hands[1])])] }
  steps += @aftermath(queues) + @chatter(queues)
  if @rng.chance(0.7) { steps } else { [:loop("race", steps + [:repeat("race")])] }
}

fn Author.aftermath(edit self, queues: [Queue]) -> Steps {
  if @rng.chance(0.5) { return [] }
  [:side_by_side(@deal(queues).map(own => @chatter(own)))]
}

// A few messages, which tend to involve role 0.
fn Author.chatter(edit self, queues: [Queue]) -> Steps {
  likely = queues.filter(queue => queue.0 == 0 or queue.1 == 0 or @rng.chance(0.3))
  if likely.is_empty() { [] } else { List.filled_by(@rng.below(3), _ => @message(likely)) }
}

fn Author.message(edit self, queues: [Queue]) -> Step<Int, Int> {
  (from, to) = @queue(queues)
  :message(from, to, @rng.below(2))
}

fn Author.queue(edit self, queues: [Queue]) -> Queue {
  @rng.choice(queues) else panic("there's a queue")
}

// The other tests say little unless descriptions like these get through.
test "accepted samples have joins, nested splits, loops, and shares that wait for two peers" {
  var rng = random.new(1)
  machines = List
    .filled_by(60, n => accepted(edit rng, Kind.all[n % 2]).1)
    .flat_map(protocol => protocol.roles().map(role => protocol.machine(role)))

  expect machines.any(
    machine => machine.gates.any((id, gate) => gate is :join(_, next) and next < id)
  )
  expect machines.any(
    machine => machine.gates.any(
      (_, gate) => gate is :split(shares) and shares.any(share => machine.gates.has(share))
    )
  )
  expect machines.any(
    machine => machine.gates.any(
      (_, gate) => gate is :split(shares)
        and shares.any(
          share => machine.states[share].has(:receive(1, 0))
            and machine.states[share].has(:receive(2, 1))
        )
    )
  )
}
