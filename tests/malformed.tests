// Checks which descriptions are refused as malformed, against a plain reading of README.md. The
// proofs say nothing of that, so they'd allow a good description to be refused.
import conversation { Branch, Flaw, Malformed, Message, Step }
import random { Rng }
import ./samples { Steps }

test "the first malformed step is reported, and no other description is called malformed" (
  seed: u64,
) {
  has_parts = each(false, true)
  var rng = random.new(seed)
  for _ in 0..100 {
    steps = careless(edit rng, depth: 3, has_parts)
    expect reported(steps) == first_flaw(steps)
  }
}

test "careless descriptions have every kind of flaw, and some have none" {
  var rng = random.new(1)
  flaws =
    List.filled_by(1_000, _ => first_flaw(careless(edit rng, depth: 3, has_parts: true))?.flaw)
  expect flaws.any(flaw => flaw is none)
  expect flaws.any(flaw => flaw is some(:message_to_self(_)))
  expect flaws.any(flaw => flaw is some(:no_branches))
  expect flaws.any(flaw => flaw is some(:duplicate_branch(_)))
  expect flaws.any(flaw => flaw is some(:unknown_loop(_)))
  expect flaws.any(flaw => flaw is some(:empty_loop(_)))
  expect flaws.any(flaw => flaw is some(:unreachable_step))
  expect flaws.any(flaw => flaw is some(:shared_queue(_)))
  expect flaws.any(flaw => flaw is some(:repeat_out_of_part(_)))
}

test "a repeat that leaves its part is reported as that, even before its loop's first message" {
  steps: List<Step<Text, Text>> = [
    :loop("l", [:side_by_side([[:repeat("l")], [:message("a", "b", "x")]])]),
  ]

  var complaint = ""
  _ = conversation.project(steps) catch :malformed(found) { complaint = "{found}" }
  expect complaint == `the step at [0, 0, 0, 0] repeats "l", which is outside its part`
}

fn reported(steps: Steps) -> Malformed<Int, Int>? {
  _ = conversation.project(steps) catch e {
    return if e is :malformed(found) { found } else { none }
  }

  none
}

// Steps of any shape, including empty loops, and one branch or part or none.
fn careless(edit rng: Rng, depth: Int, has_parts: Bool) -> Steps {
  var steps: Steps = []
  for _ in 0..rng.below(4) {
    from = rng.below(3)
    name: Text = "loop {rng.below(2)}"
    steps.push(match rng.below(if depth == 0 { 4 } else if has_parts { 15 } else { 10 }) {
      0..=2 => :message(from, receiver(edit rng, from), 0)
      3 => :repeat(name)
      4..=7 => :loop(name, careless(edit rng, depth - 1, has_parts))
      10..=14 =>
        :side_by_side(List.filled_by(rng.below(4), _ => careless(edit rng, depth - 1, has_parts)))
      else => :choice(from, List.filled_by(rng.below(4), _ => Branch {
        to: receiver(edit rng, from),
        label: rng.below(3),
        steps: careless(edit rng, depth - 1, has_parts),
      }))
    })
  }

  steps
}

fn receiver(edit rng: Rng, from: Int) -> Int {
  if rng.chance(0.03) { from } else { (from + rng.between(1, 2)) % 3 }
}

// An enclosing loop, whether a message has been sent in it, and whether a part has begun in it.
data Scope { name: Text, has_sent: Bool, is_outside_part: Bool = false }

fn first_flaw(steps: Steps) -> Malformed<Int, Int>? {
  check_steps(steps, [], [], []) catch e { return e }
  none
}

// `beside` has the messages of the earlier parts that run beside these steps.
fn check_steps(steps: Steps, outer: [Size], scopes: [Scope], beside: [Message<Int, Int>])
    fails Malformed<Int, Int> {
  for index, step in steps {
    place = outer + [Size(index)]
    if not can_end(steps[..index]) { fail Malformed { place, flaw: :unreachable_step } }

    here = scopes.map(scope => Scope { ..scope, has_sent: scope.has_sent or sends(steps[..index]) })
    match step {
      :message(from, to, label) => check_message(Message { from, to, label }, place, beside)
      :choice(from, branches) => {
        if branches.is_empty() { fail Malformed { place, flaw: :no_branches } }
        for at, branch in branches {
          inner = place + [Size(at)]
          opening = Message { from, to: branch.to, label: branch.label }
          if branches[..at].any(other => other.to == branch.to and other.label == branch.label) {
            fail Malformed { place: inner, flaw: :duplicate_branch(opening) }
          }

          check_message(opening, inner, beside)
          opened = scopes.map(scope => Scope { ..scope, has_sent: true })
          check_steps(branch.steps, inner, opened, beside)
        }
      }
      :loop(name, body) =>
        check_steps(body, place, here + [Scope { name, has_sent: false }], beside)
      :repeat(name) => {
        scope = here.last_where(other => other.name == name)
          else fail Malformed { place, flaw: :unknown_loop(name) }
        if scope.is_outside_part { fail Malformed { place, flaw: :repeat_out_of_part(name) } }
        if not scope.has_sent { fail Malformed { place, flaw: :empty_loop(name) } }
      }
      :side_by_side(parts) => {
        outside = here.map(scope => Scope { ..scope, is_outside_part: true })
        for at, own in parts {
          earlier = parts[..at].flat_map(other => messages(other))
          check_steps(own, place + [Size(at)], outside, beside + earlier)
        }
      }
    }
  }
}

fn check_message(message: Message<Int, Int>, place: [Size], beside: [Message<Int, Int>])
    fails Malformed<Int, Int> {
  if message.from == message.to { fail Malformed { place, flaw: :message_to_self(message) } }
  if beside.any(other => other.from == message.from and other.to == message.to) {
    fail Malformed { place, flaw: :shared_queue(message) }
  }
}

// Whether there's a way through the steps that meets no repeat.
fn can_end(steps: [Step<Int, Int>]) -> Bool {
  steps.all(step => match step {
    :message(_, _, _) => true
    :choice(_, branches) => branches.any(branch => can_end(branch.steps))
    :loop(_, body) => can_end(body)
    :repeat(_) => false
    :side_by_side(parts) => parts.all(each => can_end(each))
  })
}

fn sends(steps: [Step<Int, Int>]) -> Bool {
  steps.any(step => match step {
    :loop(_, body) => sends(body)
    :repeat(_) => false
    :side_by_side(parts) => parts.any(each => sends(each))
    else => true
  })
}

fn messages(steps: [Step<Int, Int>]) -> List<Message<Int, Int>> {
  var found = List<Message<Int, Int>>()
  for step in steps {
    match step {
      :message(from, to, label) => found.push(Message { from, to, label })
      :choice(from, branches) => for branch in branches {
        found.push(Message { from, to: branch.to, label: branch.label })
        found += messages(branch.steps)
      }
      :loop(_, body) => found += messages(body)
      :repeat(_) => {}
      :side_by_side(parts) => found += parts.flat_map(each => messages(each))
    }
  }

  found
}
