// Random descriptions. They have few roles and labels, so that branches often look alike.
import conversation { Branch, Protocol, Step }
import random { Rng }

pub type Steps = List<Step<Int, Int>>

// Some of these are malformed, and most have an unseen choice.
pub fn description(edit rng: Rng) -> Steps {
  var author = Author { rng: random.new(rng.next()), roles: rng.between(3, 4) }
  author.steps(depth: 2, loops: [])
}

// Draws descriptions until one with a choice in it is accepted.
pub fn accepted(edit rng: Rng) -> (Steps, Protocol<Int, Int>) {
  for _ in 0..10_000 {
    steps = description(edit rng)
    if steps.all(step => step is :message(_, _, _)) { continue }
    protocol = conversation.project(steps) catch _ { continue }
    return (steps, protocol)
  }

  panic("nothing is being accepted")
}

type Author { rng: Rng, roles: Int }

fn Author.steps(edit self, depth: Int, loops: [Text]) -> Steps {
  var steps: Steps = []
  for _ in 0..@rng.between(1, 2) {
    if depth == 0 or @rng.chance(0.3) {
      steps.push(@message())
    } else if @rng.chance(0.6) {
      steps.push(@choice(depth, loops))
    } else {
      name: Text = "loop {@rng.below(2)}"
      inner = loops + [name]
      steps.push(:loop(name, @messages(@rng.below(2)) + [@choice(depth, inner)]))
    }
  }

  steps
}

// The branches tend to share their steps, with a few messages of their own around them.
fn Author.choice(edit self, depth: Int, loops: [Text]) -> Step<Int, Int> {
  chooser = @rng.below(@roles)
  common = @steps(@rng.below(depth), loops)
  var branches = List<Branch<Int, Int>>(), to = @other_than(chooser)
  for label in 0..@rng.between(2, 3) {
    if @rng.chance(0.3) { to = @other_than(chooser) }
    var steps = @relay(to)
    if @rng.chance(0.5) { steps += common }
    if @rng.chance(0.2) { steps += @steps(depth - 1, loops) }
    if @rng.chance(0.4) and @rng.choice(loops) is some(name) { steps.push(:repeat(name)) }
    branches.push(Branch { to, label, steps })
  }

  :choice(chooser, branches)
}

// Messages that pass the news on from one role to the next.
fn Author.relay(edit self, first: Int) -> Steps {
  var steps: Steps = [], from = first
  for _ in 0..@rng.below(4) {
    to = @other_than(from)
    steps.push(:message(from, to, @rng.below(3)))
    if @rng.chance(0.7) { from = to }
  }

  steps
}

fn Author.messages(edit self, count: Size) -> Steps { List.filled_by(count, _ => @message()) }

fn Author.message(edit self) -> Step<Int, Int> {
  from = @rng.below(@roles)
  :message(from, @other_than(from), @rng.below(2))
}

fn Author.other_than(edit self, role: Int) -> Int { (role + @rng.between(1, @roles - 1)) % @roles }
