// What a description means: the runs that it allows. Only claims use this. It reads the steps one
// message at a time, and knows nothing of graphs or machines. It has no reading of a side-by-side
// step, so the claims that use it are about descriptions that have none.
import ./description { Message, Name, Step }
import ./machine { Event }

// Messages in the order in which they're sent. It may be of any length.
pub spec data Run<Role, Label> { messages: List<Message<Role, Label>> }

// Whether there's no side-by-side step, at any depth.
pub spec fn is_sequential<Role: Name, Label: Name>(steps: [Step<Role, Label>]) -> Bool {
  every step in steps {
    match step {
      :message(_, _, _) | :repeat(_) => true
      :choice(_, branches) => every branch in branches { is_sequential(branch.steps) }
      :loop(_, body) => is_sequential(body)
      :side_by_side(_) => false
    }
  }
}

// Whether a conversation may begin with these messages.
pub spec fn allows<Role: Name, Label: Name>(
  steps: [Step<Role, Label>],
  run: [Message<Role, Label>],
) -> Bool {
  rest_after(steps, run) is not none
}

// A role's part of a run.
pub spec fn events_of<Role: Name, Label: Name>(
  role: Role,
  run: [Message<Role, Label>],
) -> [Event<Role, Label>] {
  Message { from, to, label } = run.last() else return []
  earlier = events_of(role, run[..run.size - 1])
  if from == role { return earlier + [:send(to, label)] }
  if to == role { return earlier + [:receive(from, label)] }
  earlier
}

// What's left of a description, partway through a conversation.
pub spec type Rest<Role, Label> =
  | nothing
  // These steps, and then what's outside them.
  | steps(List<Step<Role, Label>>, Rest<Role, Label>)
  // The end of the loop with this name and these steps, and then what's outside it.
  | loop_end(Text, List<Step<Role, Label>>, Rest<Role, Label>)

pub spec fn rest_after<Role: Name, Label: Name>(
  steps: [Step<Role, Label>],
  run: [Message<Role, Label>],
) -> Rest<Role, Label>? {
  last = run.last() else return settled(:steps(steps, :nothing), may_repeat: false)
  next(try rest_after(steps, run[..run.size - 1]), last)
}

// What's left after one more message, or none if that message can't come next.
pub spec fn next<Role: Name, Label: Name>(
  rest: Rest<Role, Label>,
  message: Message<Role, Label>,
) -> Rest<Role, Label>? {
  opaque
  :steps(steps, outside) = rest else return none
  match try steps.first() {
    :message(from, to, label) => {
      if message != (Message { from, to, label }) { return none }
      settled(:steps(steps[1..], outside), may_repeat: true)
    }
    :choice(chooser, branches) => {
      if message.from != chooser { return none }
      branch =
        try branches.first_where(each => each.to == message.to and each.label == message.label)
      settled(:steps(branch.steps, :steps(steps[1..], outside)), may_repeat: true)
    }
    else => none
  }
}

// Enters, leaves and repeats loops, until a message or a choice is next, or nothing is. A loop has
// to send a message before it repeats, so it takes at most one repeat.
pub spec fn settled<Role: Name, Label: Name>(
  rest: Rest<Role, Label>,
  may_repeat: Bool,
) -> Rest<Role, Label> {
  decreases (if may_repeat { 1 } else { 0 }, weight(rest))

  match rest {
    :nothing => :nothing
    :loop_end(_, _, outside) => settled(outside, may_repeat)
    :steps(steps, outside) if steps.is_empty() => settled(outside, may_repeat)
    :steps(steps, outside) => match steps[0] {
      :loop(name, body) =>
        settled(:steps(body, :loop_end(name, body, :steps(steps[1..], outside))), may_repeat)
      :repeat(name) => if may_repeat { settled(restart(outside, name), false) } else { :nothing }
      else => rest
    }
  }
}

// Goes back to the start of the nearest enclosing loop with the name.
pub spec fn restart<Role: Name, Label: Name>(
  rest: Rest<Role, Label>,
  name: Text,
) -> Rest<Role, Label> {
  match rest {
    :nothing => :nothing
    :steps(_, outside) => restart(outside, name)
    :loop_end(other, body, outside) => if other == name {
      :steps(body, rest)
    } else {
      restart(outside, name)
    }
  }
}

// These two only show that `settled` ends.
spec fn weight<Role: Name, Label: Name>(rest: Rest<Role, Label>) -> Int {
  claim result >= 0

  match rest {
    :nothing => 0
    :steps(steps, outside) => 1 + steps.sum(step => step_weight(step)) + weight(outside)
    :loop_end(_, _, outside) => 1 + weight(outside)
  }
}

spec fn step_weight<Role: Name, Label: Name>(step: Step<Role, Label>) -> Int {
  claim result >= 0

  if step is :loop(_, body) { 3 + body.sum(inner => step_weight(inner)) } else { 0 }
}
