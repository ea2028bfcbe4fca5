// Random descriptions. They have few roles and labels, so that branches often look alike.
import conversation { Branch, Protocol, Step }
import random { Rng }

pub type Steps = List<Step<Int, Int>>

pub type Kind =
  // Nested choices and loops, among three or four roles.
  | nested
  // Shallower ones, among five to seven.
  | crowded
  // A role hears of a choice from one of three or four peers, and more messages follow.
  | race

// Some of these are malformed, and most have an unseen choice.
pub fn description(edit rng: Rng, kind: Kind) -> Steps {
  roles = match kind {
    :nested => rng.between(3, 4)
    :crowded => rng.between(5, 7)
    :race => rng.between(4, 5)
  }

  var author = Author { rng: random.new(rng.next()), roles }
  match kind {
    :nested => author.steps(depth: 2, loops: [])
    :crowded => author.messages(4) + author.steps(depth: 1, loops: [])
    :race => author.race()
  }
}

// Draws descriptions until one with a choice in it is accepted.
pub fn accepted(edit rng: Rng, kind: Kind) -> (Steps, Protocol<Int, Int>) {
  for _ in 0..10_000 {
    steps = description(edit rng, kind)
    if steps.all(step => step is :message(_, _, _)) { continue }
    protocol = conversation.project(steps) catch _ { continue }
    return (steps, protocol)
  }

  panic("nothing is being accepted")
}

// Returns the same description, with each role under the name that it's given.
pub fn renamed(steps: Steps, name: fn(Int) -> Int) -> Steps {
  steps.map(step => match step {
    :message(from, to, label) => :message(name(from), name(to), label)
    :choice(chooser, branches) => :choice(
      name(chooser),
      branches.map(branch => Branch {
        to: name(branch.to),
        label: branch.label,
        steps: renamed(branch.steps, name),
      }),
    )
    :loop(title, body) => :loop(title, renamed(body, name))
    :repeat(_) => step
    :side_by_side(parts) => :side_by_side(parts.map(own => renamed(own, name)))
  })
}

type Author { rng: Rng, roles: Int }

fn Author.steps(edit self, depth: Int, loops: [Text]) -> Steps {
  var steps: Steps = []
  for _ in 0..@rng.between(1, 2) {
    if depth == 0 or @rng.chance(0.3) {
      steps.push(@message())
    } else if @rng.chance(0.6) {
      steps.push(@choice(depth, loops))
    } else {
      name: Text = "loop {@rng.below(2)}"
      inner = loops + [name]
      steps.push(:loop(name, @messages(@rng.below(2)) + [@choice(depth, inner)]))
    }
  }

  steps
}

// The branches tend to share their steps, with a few messages of their own around them.
fn Author.choice(edit self, depth: Int, loops: [Text]) -> Step<Int, Int> {
  chooser = @rng.below(@roles)
  common = @steps(@rng.below(depth), loops)
  var branches = List<Branch<Int, Int>>(), to = @other_than(chooser)
  for index in 0..@rng.between(2, 3) {
    if @rng.chance(0.3) { to = @other_than(chooser) }

    // Branches that go to different roles may share a label.
    label = if @rng.chance(0.5) and branches.all(other => other.to != to) { 0 } else { index }
    var steps = @relay(to)
    if @rng.chance(0.5) { steps += common }
    if @rng.chance(0.2) { steps += @steps(depth - 1, loops) }
    if @rng.chance(0.4) and @rng.choice(loops) is some(name) { steps.push(:repeat(name)) }
    branches.push(Branch { to, label, steps })
  }

  :choice(chooser, branches)
}

// Role 1 tells everyone but role 0 which branch it took. In each branch, a different one of them
// tells role 0. What follows tends to involve role 0, to hold its peers up or to overtake.
fn Author.race(edit self) -> Steps {
  var branches = List<Branch<Int, Int>>()
  for informant in 1..@roles {
    var steps: Steps = []
    for other in 3..@roles { steps.push(:message(1, other, informant)) }
    steps.push(:message(informant, 0, 0))
    for _ in 0..@rng.below(4) {
      steps.push(match @rng.below(4) {
        0 | 1 => :message(0, @other_than(0), 0)
        2 => :message(@other_than(0), 0, @rng.below(2))
        else => @message()
      })
    }

    branches.push(Branch { to: 2, label: informant, steps })
  }

  choice: Steps = [:choice(1, branches)]
  if @rng.chance(0.8) { return choice }
  [:loop("race", choice + @relay(0) + [:repeat("race")])]
}

// Messages that pass the news on from one role to the next.
fn Author.relay(edit self, first: Int) -> Steps {
  var steps: Steps = [], from = first
  for _ in 0..@rng.below(4) {
    to = @other_than(from)
    steps.push(:message(from, to, @rng.below(3)))
    if @rng.chance(0.7) { from = to }
  }

  steps
}

fn Author.messages(edit self, count: Size) -> Steps { List.filled_by(count, _ => @message()) }

fn Author.message(edit self) -> Step<Int, Int> {
  from = @rng.below(@roles)
  :message(from, @other_than(from), @rng.below(2))
}

fn Author.other_than(edit self, role: Int) -> Int { (role + @rng.between(1, @roles - 1)) % @roles }

// The other tests say little unless descriptions like these get through.
test "accepted samples have many roles, waits for three peers, and one label to two roles" {
  var rng = random.new(1)
  expect any _ in 0..20 { accepted(edit rng, :crowded).1.roles().size >= 6 }
  expect any _ in 0..20 {
    accepted(edit rng, :race).1.monitor(0).waiting_for().size >= 3
  }

  expect any _ in 0..50 {
    accepted(edit rng, :nested).0.any(step => shares_a_label(step))
  }
}

fn shares_a_label(step: Step<Int, Int>) -> Bool {
  step is :choice(_, branches) and Set.of(branches.map(branch => branch.label)).size < branches.size
}
